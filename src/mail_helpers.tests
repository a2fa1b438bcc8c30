// Builds emails out of MIME parts, and reads them after a first email that sets up rent and gas.

import ./helpers { book_of, saved_email }
import ./inbox { Rejected }
import ./orders { Order }

// The header of an email that's forwarded or attached.
pub const header = "From: Lee <lee@example.com>\nDate: 2 Jan 2027 09:00 +0000\nSubject: Gas\n"

pub const rent_rise = "Change order: rent\nAmount: 950"

// A MIME part, or the end of an email.
pub data Content { headers: Text = "", body: Text }

pub type Multipart = mixed | alternative | related | signed

pub fn Multipart.of(self, parts: [Content], boundary: Str) -> Content {
  body = parts.map(part => "--{boundary}\n{part.headers}\n{part.body}\n").join("")
  Content {
    headers: "Content-Type: multipart/{self}; boundary={boundary}\n",
    body: "{body}--{boundary}--\n",
  }
}

pub fn attachment(content_type: Str, body: Str) -> Content {
  Content { headers: "Content-Type: {content_type}\nContent-Disposition: attachment\n", body }
}

// `depth` keeps the boundaries of nested multiparts apart.
pub fn with_attachment(text: Str, file: Content, depth: Int = 0) -> Content {
  Multipart.mixed.of([Content { body: text }, file], "b{depth}")
}

// As the body of an email that's attached to another.
pub fn Content.as_message(self) -> Text { "{header}{@headers}\n{@body}" }

// As an email in the mbox.
pub fn Content.email(self) -> Text { saved_email("3 Jan 2027 09:00 +0000", @body, @headers) }

pub fn plain_email(body: Str, sent: Str = "3 Jan 2027 09:00 +0000") -> Text {
  saved_email(sent, body)
}

// An email that raises the rent, and has the file attached.
pub fn carrying(file: Content) -> Text { with_attachment(rent_rise, file).email() }

const openings = """
  New order: rent
  Payee: Acme
  Amount: 900
  Schedule: monthly
  New order: gas
  Payee: Flame
  Amount: 90
  Schedule: monthly
  """

pub fn orders_after(saved: [Text]) -> List<Order> {
  book_of(saved_email("1 Jan 2027 09:00 +0000", openings) + saved.join("")).orders()
}

pub fn complaints_of(saved: [Text]) -> List<Text> {
  _ = orders_after(saved) catch Rejected(rejected) {
    return rejected.complaints.map(complaint => "{complaint}")
  }

  []
}

pub fn is_told(saved: [Text], email_number: Int, name: Str) -> Bool {
  complaints_of(saved) is [complaint]
    and complaint.starts_with("email {email_number} ")
    and complaint.contains(name)
}
