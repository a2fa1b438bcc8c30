import ./helpers { day, money, monthly, order_of }

fn source() -> Source {
  Source { sender: "ann@example.com", sent: day("2026-12-01") }
}

fn rent() -> Order { order_of(monthly(31), amount: "900") }

fn due(order: Order, first: Str = "2026-01-01", last: Str = "2027-04-30") -> Text {
  payments = order.payments(Horizon { first: day(first), last: day(last) })
  payments.map(payment => "{payment.date} {payment.terms.amount}").join(", ")
}

test "the horizon includes both of its ends" {
  expect due(rent(), "2027-01-31", "2027-02-28") == "2027-01-31 900.00, 2027-02-28 900.00"
  expect due(rent(), "2027-02-01", "2027-02-27") == ""
  expect due(rent(), "9999-12-01", "9999-12-31") == "9999-12-31 900.00"
}

test "a cancellation keeps the payment on its own date" {
  var order = rent()
  order.cancel(day("2027-02-28"))
  expect due(order) == "2027-01-31 900.00, 2027-02-28 900.00"
}

test "the earliest cancellation counts, whichever came first" {
  var order = rent()
  for effective in ["2027-03-31", "2027-02-27", "2027-04-30"] { order.cancel(day(effective)) }
  expect due(order) == "2027-01-31 900.00"
  expect order.last_day() == day("2027-02-27")
}

test "an order that is cancelled before it starts yields nothing" {
  var order = rent()
  order.cancel(day("2026-12-15"))
  expect due(order) == ""
}

fn new_amount(effective: Str, amount: Str) -> Amendment {
  Amendment { effective: day(effective), amount: money(amount), source: source() }
}

fn new_rhythm(effective: Str, rhythm: schedule.Rhythm) -> Amendment {
  start = day(effective)
  Amendment { effective: start, schedule: Schedule { start, rhythm }, source: source() }
}

test "a new amount applies from its effective date, and day 31 survives it" {
  var order = rent()
  order.amend(new_amount("2027-02-28", "950"))
  expect due(order, last: "2027-03-31") == "2027-01-31 900.00, 2027-02-28 950.00, 2027-03-31 950.00"
}

test "a date on both the old schedule and the new has one payment" {
  var order = rent()
  order.amend(new_rhythm("2027-02-28", :months(1, 28)))
  expect due(order, last: "2027-03-31") == "2027-01-31 900.00, 2027-02-28 900.00, 2027-03-28 900.00"
}

test "a later amendment overrides only the terms that it gives" {
  var order = rent()
  order.amend(new_amount("2027-04-01", "999"))
  order.amend(new_rhythm("2027-04-01", :months(1, 2)))
  order.amend(new_amount("2027-03-01", "950"))
  expect due(order, "2027-02-01") == "2027-02-28 900.00, 2027-03-31 950.00, 2027-04-02 950.00"
}

test "an amendment neither starts an order early nor revives it" {
  var order = rent()
  order.cancel(day("2027-01-31"))
  order.amend(new_rhythm("2026-06-01", :months(1, 15)))
  order.amend(new_amount("2027-03-01", "950"))
  expect due(order) == "2027-01-15 900.00"
}

fn replaced(order: Order, first: Str, last: Str) -> Text {
  dates = order.replaced_changes(Horizon { first: day(first), last: day(last) })
  dates.map(date => "{date}").join(" ")
}

test "a replaced change is listed once, if it's within the horizon and not after a cancellation" {
  var order = rent()
  for effective in ["2027-05-01", "2027-04-01", "2027-04-01", "2027-02-01"] {
    order.amend(new_amount(effective, "950"))
  }

  expect replaced(order, "2027-04-01", "2027-05-01") == "2027-04-01 2027-05-01"
  expect replaced(order, "2027-04-02", "2027-04-30") == ""
  order.cancel(day("2027-04-01"))
  expect replaced(order, "2027-01-01", "2027-12-31") == "2027-04-01"
}

fn rent_with(given: [(Str, Str)]) -> Order {
  var order = rent()
  for (amount, date) in given {
    order.add_extra(Extra { amount: money(amount), date: day(date) })
  }

  order
}

test "extras go among the regular payments by date, and after one on the same date" {
  order =
    rent_with([("3", "2027-02-28"), ("1", "2027-01-05"), ("2", "2027-02-28"), ("3", "2027-02-28")])
  expect due(order, last: "2027-02-28")
    == "2027-01-05 1.00, 2027-01-31 900.00, 2027-02-28 900.00, 2027-02-28 3.00, 2027-02-28 2.00, 2027-02-28 3.00"
  expect due(order, "2027-01-05", "2027-01-05") == "2027-01-05 1.00"
  expect due(order, "2027-01-06", "2027-02-27") == "2027-01-31 900.00"
}

test "a cancellation keeps an extra on its own date, and stops a later one" {
  var order = rent_with([("1", "2027-01-10"), ("2", "2027-01-11")])
  order.cancel(day("2027-01-10"))
  expect due(order) == "2027-01-10 1.00"
}

test "a new amount leaves an extra's alone" {
  var order = rent_with([("1", "2027-01-10")])
  order.amend(new_amount("2027-01-02", "950"))
  expect due(order, last: "2027-01-31") == "2027-01-10 1.00, 2027-01-31 950.00"
}
