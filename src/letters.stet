// Words each reminder as an email, and lays those out as an mbox.

import codec
import sha256
import smtp
import time { Date }
import zone { Zone }
import extra/mbox
import extra/mime
import ./cadence
import ./listings { Listed, Listing }
import ./orders { Payment }

// The domain .invalid is reserved, so a reply can't reach a stranger.
const own_domain = "standing-orders.invalid"
const own_address = "reminders@{own_domain}"
const order_header = "X-Standing-Order"

// The listed payments of one order that are reminded on one date, by due date.
data Reminder { reference: Str, date: Date, payments: List<Frozen<Listed>> }

// Passes `add` the mbox a message at a time, with all the orders' reminders in date order.
pub fn write_mbox<E>(listings: [Listing], office: Zone, add: fn([u8]) fails E) {
  for reminder in merged(listings) {
    var bytes = List<u8>()
    mbox.write(compose(reminder, office), edit bytes)
    add(bytes)
  }
}

// All the orders' reminders.
fn merged(listings: [Listing]) -> List<Reminder> {
  claim every i in 0..result.size {
    every j in 0..i { result[j].date <= result[i].date }
  }

  // None is lost, none is added, and none is there twice.
  claim is_permutation(result, listings.flat_map(listing => reminders_of(listing)))

  var reminders = listings.flat_map(listing => reminders_of(listing))
  reminders.sort_by(reminder => reminder.date)
  reminders
}

fn reminders_of(listing: Listing) -> List<Reminder> {
  // No two share a date.
  claim every i in 0..result.size {
    every j in 0..i { result[j].date != result[i].date }
  }

  // Each listed payment is in the one for its reminder date, and nothing else is.
  claim every listed in listing.payments {
    any reminder in result { reminder.date == listed.remind_on }
  }

  claim every reminder in result {
    reminder.reference == listing.order.reference
      and not reminder.payments.is_empty()
      and reminder.payments == listing.payments.filter(listed => listed.remind_on == reminder.date)
  }

  by_date = listing.payments.group_by(listed => listed.remind_on)
  by_date.map((date, payments) => Reminder { reference: listing.order.reference, date, payments })
}

// Whether this program wrote the message, and nothing has been added to its text. A mail program
// may have added headers or a blank line, or changed the line endings.
pub fn is_reminder(message: mbox.Message) -> Bool {
  letter = mime.parse(message.bytes, mime.Limits {}).0
  text = letter.text_strict() catch _ { return false }
  unique_id = id_for("{text.replace("\r\n", "\n").trim_end()}\n")
  letter.headers.get_text("message-id") == "<{unique_id}@{own_domain}>"
}

// Mail programs spot duplicates by the Message-ID, so it changes just when the text does.
fn id_for(text: Str) -> Text { codec.hex(sha256.sha256(text)[..16]) }

fn compose(reminder: Reminder, office: Zone) -> mbox.Message {
  address = smtp.Address.parse(own_address) else panic("our own address is valid")
  mail = smtp.Mail {
    sender: smtp.Mailbox { name: "Standing orders", address },
    subject: subject(reminder),
    text: body(reminder),
    headers: [smtp.Header { name: order_header, value: reminder.reference }],
  }

  dated = local_noon(reminder.date, office)
  var text = ""
  mail.write(dated, id_for(mail.text), edit text) catch e {
    panic("names with control characters are refused as they're read, but: {e}")
  }

  mbox.Message {
    bytes: text.replace("\r\n", "\n").into_bytes(),
    sender: own_address,
    received_at: dated,
  }
}

fn subject(reminder: Reminder) -> Text {
  first = reminder.payments[0].payment
  more = if reminder.payments.size > 1 { " and {reminder.payments.size - 1} more" } else { "" }
  "Due {first.date}: {first.terms.amount} to {first.terms.payee} ({reminder.reference}){more}"
}

// The text always gives the reminder's date, so that a new date gets a new Message-ID. With no
// notice, that's the due date.
fn body(reminder: Reminder) -> Text {
  var text = reminder.payments.map(listed => describe(reminder.reference, listed)).join("\n")
  if reminder.payments.any(listed => listed.has_notice()) {
    text.add("\nThis reminder is dated {in_words(reminder.date)}.\n")
  }

  text
}

fn describe(reference: Str, listed: Listed) -> Text {
  payment = listed.payment
  terms = payment.terms
  pay_by_line = if listed.pay_by is some(date) { "Pay it by {in_words(date)}.\n" } else { "" }
  (note, schedule_line) = if payment.is_extra {
    ("This is a one-off extra payment.\n", "")
  } else {
    (other_day_note(payment), "Schedule: {cadence.describe(terms.schedule.rhythm)}\n")
  }

  """
    A standing order is due on {in_words(payment.date)}.
    {note}{pay_by_line}
    Order:    {reference}
    Payee:    {terms.payee}
    Amount:   {terms.amount}
    {schedule_line}
    The latest instruction in effect was sent by {terms.source.sender} on {terms.source.sent}.

    """
}

fn in_words(date: Date) -> Text { zone.format("%A %-d %B %Y", date.start_of_day()) }

fn other_day_note(payment: Payment) -> Text {
  :months(_, day) = payment.terms.schedule.rhythm else return ""
  if payment.date != payment.date.with_day(day) {
    "The move to day {day} came too late for this month, so it keeps its old date.\n"
  } else if day != payment.date.day {
    "This month has no day {day}, so it falls on the last day.\n"
  } else {
    ""
  }
}

// A mail program shows dates in local time, and noon is safely inside the right day.
fn local_noon(date: Date, office: Zone) -> Moment {
  utc_noon = date.start_of_day() + 12h
  utc_noon - Duration.from_seconds(office.offset_at(utc_noon).seconds)
}
