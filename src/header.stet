// Reads an email's subject, sender, date and Message-ID.

import time { Date }
import zone
import extra/mime { Headers }

pub fn subject(bytes: [u8]) -> Text { Headers.parse(bytes).get_text("subject") else "" }

pub fn sender(headers: Headers) -> Text? {
  [value] = headers.get_all("from") else return none
  [mailbox] = mime.parse_mailboxes_strict(value) catch _ { return none } else return none
  if mailbox.address.is_empty() { none } else { mailbox.address }
}

// The day and the instant that it was sent. The day is the sender's own, which may not be UTC's.
pub fn sent(headers: Headers) -> (Date, Moment)? {
  date = try zone.parse_email_date(headers.get_text("date") else "")
  local = date.local_time()

  // RFC 5322 takes an unknown zone as UTC.
  (local.date, date.moment() else local.date.at(local.time))
}

// Some programs leave off the angle brackets. An empty Message-ID is the same as none.
pub fn message_id(headers: Headers) -> Text? {
  value = try headers.get("message-id")
  mime.parse_message_ids(if value.has('<') { value } else { concat(["<", value, ">"]) }).first()
}
