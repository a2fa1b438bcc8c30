import ./emails
import ./extras { Extra }
import ./helpers { day, money, monthly, order_of, saved_email }
import ./instructions
import ./listings { Policy }
import ./orders { Horizon, Order }
import ./workdays { Workdays }

// The mbox for February and March 2027.
fn written(
  all_orders: [Order],
  office: Zone = Zone.new_utc(),
  policy: Policy = Policy {},
) -> List<u8> {
  var file = List<u8>()
  horizon = Horizon { first: day("2027-02-01"), last: day("2027-03-31") }
  write_mbox(
    all_orders.map(order => Listing(order, horizon, policy)),
    office,
    bytes => file.extend(bytes),
  )
  file
}

fn headers(file: [u8], name: Str) -> List<Text> {
  mbox.parse(file).map(message => mime.Headers.parse(message.bytes).get_text(name) else "missing")
}

test "a reminder says what to pay, when, and who asked for it" {
  file = written([order_of(monthly(31))])
  message = mbox.parse(file)[0]
  expect is_reminder(message) and not file.has('\r')
  expect headers(file, "subject")[0] == "Due 2027-02-28: GBP 900.00 to Acme (rent)"
  expect mime.parse(message.bytes, mime.Limits {}).0.text_strict() == """
    A standing order is due on Sunday 28 February 2027.
    This month has no day 31, so it falls on the last day.

    Order:    rent
    Payee:    Acme
    Amount:   GBP 900.00
    Schedule: monthly on day 31

    The latest instruction in effect was sent by ann@example.com on 2027-01-01.

    """
}

test "the orders' reminders are merged by date" {
  file = written([
    order_of(monthly(31), "late"),
    order_of(monthly(1), "early"),
    order_of(monthly(28), "tied"),
  ])
  expect headers(file, order_header) == ["early", "late", "tied", "early", "tied", "late"]
}

test "a Message-ID is unique, and changes only with its reminder" {
  ids = headers(written([order_of(monthly(1), "a"), order_of(monthly(1), "b")]), "message-id")
  expect Set.of(ids).size == 4
  expect headers(written([order_of(monthly(1), "a")]), "message-id") == [ids[0], ids[2]]
  expect headers(written([order_of(monthly(1), "a", amount: "5")]), "message-id")[0] != ids[0]
}

test "a reminder shows on its due date in any time zone" {
  rule = each("UTC0", "LINT-14", "SST11", "NZST-12NZDT,M9.5.0,M4.1.0/3", "GMT0BST,M3.5.0/1,M10.5.0")
  office = zone.parse_posix(rule) else panic("valid")
  shown = headers(written([order_of(monthly(28))], office), "date").map(header => {
    office.to_local(zone.parse_email_date(header)?.moment() else panic("valid")).date
  })

  expect shown == [day("2027-02-28"), day("2027-03-28")]
}

fn check_name(text: Str) {
  found = instructions.parse("Cancel order: {text}") catch _ { return }
  name = found[0].reference
  file = written([order_of(monthly(1), name, payee: name)])
  expect headers(file, order_header) == [name, name]
  expect headers(file, "subject")[0] == "Due 2027-02-01: GBP 900.00 to {name} ({name})"
}

test "any name that an instruction may give is written intact" (text: Text) { check_name(text) }

test "awkward names are written intact" {
  check_name(each("Müller & Söhne 東京", "=?utf-8?Q?a=0AFrom_b?=", "x".repeat(5000), "From me"))
}

fn holds_only_reminders(file: [u8]) -> Bool {
  messages = mbox.parse(file) catch _ { return false }
  messages.all(is_reminder)
}

test "wherever other mail or a note lands in the file, it isn't taken for a reminder" {
  file = written([order_of(monthly(31), amount: each("GBP 900", "£900"))])
  email = saved_email("9 Jan 2027 09:00 +0000", "Paid today.", each("", "{order_header}: rent\n"))
  other = each(email, email.cut('\n').1 else "", "\n\nPaid today.\n")
  for at in 0..=file.size {
    expect not holds_only_reminders(concat([file[..at], other]))
    expect not holds_only_reminders(concat([file[..at], other, file[at..]]))
  }
}

fn check_recognized(name: Str, sender: Str) {
  file = written([order_of(monthly(31), name, payee: name, sender: sender)]).utf8_lossy()
  marked = file.replace("\nSubject:", "\nStatus: RO\nX-Mozilla-Status: 0001\nSubject:")
  for kept in [file, marked, marked.replace("\n", "\r\n"), "{file}\n", file.trim_suffix("\n")] {
    expect holds_only_reminders(kept)
  }
}

test "any reminder is recognized, however a mail program has kept it" (name: Text, from: Text) {
  found = instructions.parse("Cancel order: a{name}") catch _ { return }
  email = "From: <a{from}@example.com>\nDate: 4 Jan 2027 09:00 +0000\n\nCancel order: a\n"
  sender = (emails.parse(email) catch _ { return }).email.source.sender
  check_recognized(found[0].reference, sender)
}

test "a reminder with awkward names is recognized" {
  check_recognized(each("rent", "Müller 東京", "x".repeat(5000)), each("a@b", "a\u{0}\u{1b}\t@b"))
}

test "a month that kept its old date says so" {
  var order = order_of(monthly(20), "gas")
  effective = day("2027-02-10")
  terms = order.terms_on(effective)
  schedule = terms.schedule.moved_to(5, effective)
  order.amend(orders.Amendment { effective, schedule, source: terms.source })
  notes = mbox.parse(written([order])).map(message => {
    text = mime.parse(message.bytes, mime.Limits {}).0.text_strict()
    "{text.lines()[1]}"
  })

  expect notes == ["The move to day 5 came too late for this month, so it keeps its old date.", ""]
}

fn first_text(file: [u8]) -> Text {
  mime.parse(mbox.parse(file)[0].bytes, mime.Limits {}).0.text_strict()
}

test "with notice, a reminder comes early and gives the pay-by day" {
  file = written([order_of(monthly(31))], policy: Policy { notice: 2 })
  expect holds_only_reminders(file)
  expect headers(file, "subject")[0] == "Due 2027-02-28: GBP 900.00 to Acme (rent)"
  expect zone.parse_email_date(headers(file, "date")[0])?.moment()
    == time.parse("2027-02-24T12:00:00Z")
  expect first_text(file) == """
    A standing order is due on Sunday 28 February 2027.
    This month has no day 31, so it falls on the last day.
    Pay it by Friday 26 February 2027.

    Order:    rent
    Payee:    Acme
    Amount:   GBP 900.00
    Schedule: monthly on day 31

    The latest instruction in effect was sent by ann@example.com on 2027-01-01.

    This reminder is dated Wednesday 24 February 2027.

    """
}

test "payments of one order that share a reminder date go in one message" {
  var order = order_of(monthly(1))
  source = orders.Source { sender: "bob@example.com", sent: day("2027-01-05") }
  order.amend(orders.Amendment {
    effective: day("2027-03-01"),
    payee: "Newco",
    amount: money("5"),
    source,
  })

  policy = Policy { workdays: Workdays.parse("2027-02-02 to 2027-03-01"), notice: 1 }
  file = written([order, order_of(monthly(2), "gas")], policy: policy)
  expect holds_only_reminders(file)
  expect headers(file, "subject") == [
    "Due 2027-02-01: GBP 900.00 to Acme (rent) and 1 more",
    "Due 2027-02-02: GBP 900.00 to Acme (gas)",
    "Due 2027-03-02: GBP 900.00 to Acme (gas)",
    "Due 2027-04-01: 5.00 to Newco (rent)",
  ]

  expect first_text(file) == """
    A standing order is due on Monday 1 February 2027.
    Pay it by Monday 1 February 2027.

    Order:    rent
    Payee:    Acme
    Amount:   GBP 900.00
    Schedule: monthly on day 1

    The latest instruction in effect was sent by ann@example.com on 2027-01-01.

    A standing order is due on Monday 1 March 2027.
    Pay it by Monday 1 February 2027.

    Order:    rent
    Payee:    Newco
    Amount:   5.00
    Schedule: monthly on day 1

    The latest instruction in effect was sent by bob@example.com on 2027-01-05.

    This reminder is dated Friday 29 January 2027.

    """
}

test "a reminder whose date changes gets a new Message-ID, even if its pay-by day doesn't" {
  closed = Workdays.parse("2027-02-24")
  policies = [
    Policy {},
    Policy { notice: 0 },
    Policy { notice: 1 },
    Policy { notice: 2 },
    Policy { notice: 2, workdays: closed },
  ]

  ids = policies.map(
    policy => headers(written([order_of(monthly(28))], policy: policy), "message-id")[0]
  )
  expect Set.of(ids).size == policies.size
}

fn rent_with_extra(date: Str) -> Order {
  var order = order_of(monthly(31))
  order.add_extra(Extra { amount: money("GBP 200"), date: day(date) })
  order
}

test "an extra's reminder has the usual subject, and nothing about the schedule" {
  file = written([rent_with_extra("2027-02-14")], policy: Policy { notice: 1 })
  expect holds_only_reminders(file)
  expect headers(file, "subject")[0] == "Due 2027-02-14: GBP 200.00 to Acme (rent)"
  expect first_text(file) == """
    A standing order is due on Sunday 14 February 2027.
    This is a one-off extra payment.
    Pay it by Friday 12 February 2027.

    Order:    rent
    Payee:    Acme
    Amount:   GBP 200.00

    The latest instruction in effect was sent by ann@example.com on 2027-01-01.

    This reminder is dated Thursday 11 February 2027.

    """
}

test "an extra on a regular payment's date shares its reminder" {
  file = written([rent_with_extra("2027-02-28")])
  expect headers(file, "subject") == [
    "Due 2027-02-28: GBP 900.00 to Acme (rent) and 1 more",
    "Due 2027-03-31: GBP 900.00 to Acme (rent)",
  ]

  expect first_text(file) == """
    A standing order is due on Sunday 28 February 2027.
    This month has no day 31, so it falls on the last day.

    Order:    rent
    Payee:    Acme
    Amount:   GBP 900.00
    Schedule: monthly on day 31

    The latest instruction in effect was sent by ann@example.com on 2027-01-01.

    A standing order is due on Sunday 28 February 2027.
    This is a one-off extra payment.

    Order:    rent
    Payee:    Acme
    Amount:   GBP 200.00

    The latest instruction in effect was sent by ann@example.com on 2027-01-01.

    """
}
