import time
import ./helpers { day }

const insurance =
  "New order: Insurance\nPayee: Safe Co\nAmount: 300\nSchedule: quarterly\nEffective: 2027-01-31\n"

// Applies an email that was sent on 2027-01-04, and lists the payments up to August.
fn due(body: Str) -> Text {
  var book = Book()
  for instruction in instructions.parse(body) {
    book.apply(instruction, Source { sender: "ann@example.com", sent: day("2027-01-04") })
  }

  horizon = orders.Horizon { first: day("2026-01-01"), last: day("2027-08-31") }
  payments = book.orders().flat_map(order => order.payments(horizon))
  payments.map(payment => "{payment.date} {payment.terms.amount}").join(", ")
}

expect due(insurance) == "2027-01-31 300.00, 2027-04-30 300.00, 2027-07-31 300.00"

test "a reference is matched whatever its case, and names one order for good" {
  expect due("{insurance}Cancel order: INSURANCE\nEffective: 2027-02-01") == "2027-01-31 300.00"
  expect due("{insurance}Cancel order: insurance\n{insurance}") fails :reference_in_use(_)
  expect due("{insurance}Cancel order: insurence") fails :unknown_order(_)
  expect due("Change order: insurance\nAmount: 5\n{insurance}") fails :unknown_order(_)
}

test "with no Effective line, an instruction applies from the day that it was sent" {
  weekly = "New order: a\nPayee: b\nAmount: 5\nSchedule: weekly\n"
  expect due("{weekly}Cancel order: a") == "2027-01-04 5.00"
}

test "a schedule that starts later leaves the old one running until then" {
  expect due("{insurance}Change order: insurance\nSchedule: monthly from 2027-07-15\nAmount: 100")
    == "2027-01-31 300.00, 2027-04-30 300.00, 2027-07-15 100.00, 2027-08-15 100.00"
}

test "repeating the schedule in a change doesn't move a payment" {
  schedule = each("quarterly", "every 3 months on the 31st")
  expect due(
    "{insurance}Change order: insurance\nAmount: 320\nSchedule: {schedule}\nEffective: 2027-02-01"
  ) == "2027-01-31 300.00, 2027-04-30 320.00, 2027-07-31 320.00"
}

test "a schedule that is changed before the order starts counts from the order's start" {
  expect due("{insurance}Change order: insurance\nSchedule: every 6 months")
    == "2027-01-31 300.00, 2027-07-31 300.00"
}

type Offset = Int where 0 <= it <= 150
type Months = Int where 1 <= it <= 4

// With no day, it only repeats the frequency.
data Move { day: time.Day?, effective: Offset }
type Moves = List<Move> where 1 <= it.size <= 5

fn winter_day(offset: Offset) -> Date { day("2027-11-15").plus_days(offset) else panic("in range") }

fn Book.dates_after(edit self, body: Str) -> List<Date> {
  source = Source { sender: "ann@example.com", sent: day("2027-11-01") }
  @apply(instructions.parse(body)[0], source)
  horizon = orders.Horizon { first: day("2027-10-01"), last: day("2028-12-31") }
  @orders()[0].payments(horizon).map(payment => payment.date)
}

test "no moves of the day alter the months that are paid, or anything before they take effect" (
  interval: Months,
  first_day: time.Day,
  start: Offset,
  from: Offset?,
  moves: Moves,
) {
  frequency = "Schedule: every {interval} months"
  from_words = if from is some(offset) { " from {winter_day(offset)}" } else { "" }
  schedule = "{frequency} on day {first_day}{from_words}\nEffective: {winter_day(start)}"
  var book = Book()
  var before = book.dates_after("New order: a\nPayee: b\nAmount: 5\n{schedule}")
  for move in moves {
    effective = winter_day(move.effective)
    day_words = if move.day is some(number) { " on day {number}" } else { "" }
    after = book.dates_after("Change order: a\n{frequency}{day_words}\nEffective: {effective}")
    expect after.map(date => date.year_month()) == before.map(date => date.year_month())
    expect after.filter(date => date < effective) == before.filter(date => date < effective)
    before = after
  }
}

test "a later change in the same month doesn't undo a move, or pay that month again" {
  gas = "New order: gas\nPayee: b\nAmount: 5\nSchedule: monthly on the 20th from 2027-07-01\n"
  moved = "{gas}Change order: gas\nSchedule: monthly on the 5th\nEffective: 2027-07-10\n"
  (schedule, effective, expected) = each(
    ("monthly", "07-12", "2027-07-20 5.00, 2027-08-05 5.00"),
    ("monthly on the 25th", "07-12", "2027-07-25 5.00, 2027-08-25 5.00"),
    ("monthly on the 25th", "07-21", "2027-07-20 5.00, 2027-08-25 5.00"),
  )
  expect due("{moved}Change order: gas\nSchedule: {schedule}\nEffective: 2027-{effective}")
    == expected
}

test "a cancellation applies to the day that a payment was moved to" {
  moved = "Change order: insurance\nSchedule: quarterly on the 5th\nEffective: 2027-02-01\n"
  expect due("{insurance}{moved}Cancel order: insurance\nEffective: 2027-04-10")
    == "2027-01-31 300.00, 2027-04-05 300.00"
}

test "a new frequency takes its day from the effective date only if the old one has none to give" {
  weekly = "New order: a\nPayee: b\nAmount: 5\nSchedule: every Monday from 2027-08-09\n"
  expect due("{weekly}Change order: a\nSchedule: monthly\nEffective: 2027-08-11")
    == "2027-08-09 5.00, 2027-08-11 5.00"
}

test "a new frequency keeps the day that an order was just moved to" {
  moved = "Change order: insurance\nSchedule: quarterly on the 5th\nEffective: 2027-07-10\n"
  expect due("{insurance}{moved}Change order: insurance\nSchedule: monthly\nEffective: 2027-07-12")
    == "2027-01-31 300.00, 2027-04-30 300.00, 2027-08-05 300.00"
}

test "an extra may be due on the first day that its change and its order are both in effect" {
  (terms, earliest, day_before) = each(
    ("", "2027-01-31", "2027-01-30"),
    ("Effective: 2026-06-01", "2027-01-31", "2027-01-30"),
    ("Effective: 2027-03-01", "2027-03-01", "2027-02-28"),
    ("Schedule: monthly from 2027-06-01", "2027-06-01", "2027-05-31"),
  )
  change = "{insurance}Change order: insurance"
  expect due("{change}\nExtra: 7 on {earliest}\n{terms}").contains("{earliest} 7.00")
  expect due("{change}\nExtra: 7 on {day_before}\n{terms}") fails :early_extra(_, _)
}

test "an extra that's due before its email was sent needs an Effective line" {
  change = "{insurance.replace("2027", "2026")}Change order: insurance\nExtra: 7 on 2027-01-03"
  expect due(change) fails :early_extra(_, _)
  expect due("{change}\nEffective: 2027-01-03").contains("2027-01-03 7.00")
}
