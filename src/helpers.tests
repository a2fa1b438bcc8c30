// Values, orders and saved emails for any test.

import time { Date }
import extra/mbox
import ./amount { Amount }
import ./book { Book }
import ./inbox { Inbox }
import ./orders { Order, Source, Terms }
import ./schedule { Rhythm, Schedule }

pub fn day(text: Str) -> Date { Date.parse(text) else panic("a test's date is valid") }

pub fn money(text: Str) -> Amount { Amount.parse(text) else panic("a test's amount is valid") }

// An order whose email was sent on the day that it starts.
pub fn order_of(
  rhythm: Rhythm,
  reference: Str = "rent",
  payee: Str = "Acme",
  amount: Str = "GBP 900",
  start: Str = "2027-01-01",
  sender: Str = "ann@example.com",
) -> Order {
  Order(reference, day(start), Terms {
    payee,
    amount: money(amount),
    schedule: Schedule { start: day(start), rhythm },
    source: Source { sender, sent: day(start) },
  })
}

pub fn monthly(month_day: time.Day) -> Rhythm { :months(1, month_day) }

// Reads the text of an mbox as the program does.
pub fn book_of(file: Str) -> Book {
  var inbox = Inbox()
  for message in mbox.parse(file) { inbox.add(message) }
  inbox.book()
}

// An email as it stands in an mbox file. `sent` is like "4 Jan 2027 09:00 +0000".
pub fn saved_email(sent: Str, body: Str, headers: Str = "") -> Text {
  separator = "From ann@example.com Thu Jan  7 09:00:00 2027\n"
  "{separator}From: Ann <ann@example.com>\nDate: {sent}\nSubject: Orders\n{headers}\n{body}\n\n"
}

pub fn quoted(text: Str) -> Text { text.lines().map(line => "> {line}\n").join("") }

// What Dovecot and Alpine put at the top of a folder.
pub const folder_data = """
  From MAILER_DAEMON  Thu Jan  7 09:00:00 2027
  From: Mail System Internal Data <MAILER-DAEMON@example.com>
  Subject: DON'T DELETE THIS MESSAGE -- FOLDER INTERNAL DATA
  X-IMAP: 1799312400 0000000002

  This text is part of the internal format of your mail folder.


  """
