// Words each reminder as an email, and lays those out as an mbox.

import codec
import sha256
import smtp
import time { Date }
import zone { Zone }
import extra/mbox
import extra/mime
import ./cadence
import ./orders { Horizon, Order, Payment }

// The domain .invalid is reserved, so a reply can't reach a stranger.
const own_domain = "standing-orders.invalid"
const own_address = "reminders@{own_domain}"
const order_header = "X-Standing-Order"

// Passes `add` the mbox a message at a time, with all the orders' reminders in date order.
pub fn write_mbox<E>(all_orders: [Order], horizon: Horizon, office: Zone, add: fn([u8]) fails E) {
  for (reference, payment) in merged(all_orders, horizon) {
    var bytes = List<u8>()
    mbox.write(compose(reference, payment, office), edit bytes)
    add(bytes)
  }
}

// All the orders' payments, each beside its order's reference.
fn merged(all_orders: [Order], horizon: Horizon) -> List<(Str, Payment)> {
  claim every i in 0..result.size {
    every j in 0..i { result[j].1.date <= result[i].1.date }
  }

  // Every payment that's due within the horizon is there, and nothing else is.
  claim every order in all_orders {
    every date: Date {
      if horizon.first <= date <= horizon.last and order.payment_on(date) is some(payment) {
        result.has((order.reference, payment))
      }
    }
  }

  claim every (reference, payment) in result {
    horizon.first <= payment.date <= horizon.last and any order in all_orders {
      order.reference == reference and order.payment_on(payment.date) == payment
    }
  }

  // None is there twice.
  claim result.size == all_orders.flat_map(order => order.payments(horizon)).size

  var due = List<(Str, Payment)>()
  for order in all_orders {
    for payment in order.payments(horizon) { due.push((order.reference, payment)) }
  }

  due.sort_by(((_, payment)) => payment.date)
  due
}

// Whether this program wrote the message, and nothing has been added to its text. A mail program
// may have added headers or a blank line, or changed the line endings.
pub fn is_reminder(message: mbox.Message) -> Bool {
  letter = mime.parse(message.bytes, mime.Limits {}).0
  text = letter.text_strict() catch _ { return false }
  unique_id = id_for("{text.replace("\r\n", "\n").trim_end()}\n")
  letter.headers.get_text("message-id") == "<{unique_id}@{own_domain}>"
}

// Mail programs spot duplicates by the Message-ID, so it changes just when the text does.
fn id_for(text: Str) -> Text { codec.hex(sha256.sha256(text)[..16]) }

fn compose(reference: Str, payment: Payment, office: Zone) -> mbox.Message {
  terms = payment.terms
  address = smtp.Address.parse(own_address) else panic("our own address is valid")
  mail = smtp.Mail {
    sender: smtp.Mailbox { name: "Standing orders", address },
    subject: "Due {payment.date}: {terms.amount} to {terms.payee} ({reference})",
    text: body(reference, payment),
    headers: [smtp.Header { name: order_header, value: reference }],
  }

  dated = local_noon(payment.date, office)
  var text = ""
  mail.write(dated, id_for(mail.text), edit text) catch e {
    panic("names with control characters are refused as they're read, but: {e}")
  }

  mbox.Message {
    bytes: text.replace("\r\n", "\n").into_bytes(),
    sender: own_address,
    received_at: dated,
  }
}

fn body(reference: Str, payment: Payment) -> Text {
  terms = payment.terms
  """
    A standing order is due on {zone.format("%A %-d %B %Y", payment.date.start_of_day())}.
    {other_day_note(payment)}
    Order:    {reference}
    Payee:    {terms.payee}
    Amount:   {terms.amount}
    Schedule: {cadence.describe(terms.schedule.rhythm)}

    The latest instruction in effect was sent by {terms.source.sender} on {terms.source.sent}.

    """
}

fn other_day_note(payment: Payment) -> Text {
  :months(_, day) = payment.terms.schedule.rhythm else return ""
  if payment.date != payment.date.with_day(day) {
    "The move to day {day} came too late for this month, so it keeps its old date.\n"
  } else if day != payment.date.day {
    "This month has no day {day}, so it falls on the last day.\n"
  } else {
    ""
  }
}

// A mail program shows dates in local time, and noon is safely inside the right day.
fn local_noon(date: Date, office: Zone) -> Moment {
  utc_noon = date.start_of_day() + 12h
  utc_noon - Duration.from_seconds(office.offset_at(utc_noon).seconds)
}
