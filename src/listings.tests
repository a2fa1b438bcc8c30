import ./helpers { day, monthly, order_of }

// Each payment as its due date, its pay-by day and its reminder's date.
fn dates(order: Order, first: Str, last: Str, policy: Policy) -> List<Text> {
  Listing(order, Horizon { first: day(first), last: day(last) }, policy).payments.map(each => {
    "{each.payment.date} {each.pay_by.map(date => "{date}") else "-"} {each.remind_on}"
  })
}

test "notice counts back from the last working day on or before the due date" {
  (notice, expected): (NoticeDays?, Str) = each(
    (none, "2027-01-31 - 2027-01-31"),
    (0, "2027-01-31 2027-01-29 2027-01-29"),
    (2, "2027-01-31 2027-01-29 2027-01-27"),
    (5, "2027-01-31 2027-01-29 2027-01-22"),
  )
  expect dates(order_of(monthly(31)), "2027-01-01", "2027-01-31", Policy { notice }) == [expected]
}

test "the horizon starts by the due date, and ends by the reminder's" {
  policy = Policy { notice: 3 }
  february = "2027-02-02 2027-02-02 2027-01-28"
  march = "2027-03-02 2027-03-02 2027-02-25"
  expect dates(order_of(monthly(2)), "2027-02-02", "2027-02-25", policy) == [february, march]
  expect dates(order_of(monthly(2)), "2027-02-03", "2027-02-24", policy) == []
}

test "the longest notice reaches across the longest closures" {
  workdays = Workdays.parse("2027-01-04 to 2027-03-02\n2027-04-14 to 2027-06-10")
  policy = Policy { workdays, notice: 30 }
  listed = dates(order_of(:weeks(1, 4), start: "2027-06-01"), "2027-01-01", "2027-01-01", policy)
  expect listed == ["2027-06-03 2027-04-13 2027-01-01", "2027-06-10 2027-04-13 2027-01-01"]
}

test "a cancellation goes by the due date" {
  var order = order_of(monthly(1))
  order.cancel(day("2027-02-28"))
  expect dates(order, "2027-02-02", "2027-03-31", Policy { notice: 3 }) == []
}

test "a reminder can't be dated before the calendar starts, and it may run to its end" {
  order = order_of(monthly(4), start: "0000-01-01")
  expect dates(order, "0000-01-01", "0000-01-03", Policy { notice: 1 })
    == ["0000-01-04 0000-01-04 0000-01-03"]
  expect dates(order, "0000-01-01", "0000-01-03", Policy { notice: 2 }) fails TooEarly { .. }
  expect dates(order_of(monthly(31)), "9999-12-01", "9999-12-31", Policy { notice: 1 })
    == ["9999-12-31 9999-12-31 9999-12-30"]
}
