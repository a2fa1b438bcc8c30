// Decodes one saved email into its sender, its date and its instructions.

import html
import zone
import extra/mime
import ./instructions { Instruction }
import ./orders { Source }

pub data Email { source: Source, sent_at: Moment, instructions: List<Instruction> }

pub type Unreadable =
  | cut_short
  | damaged(Text)
  | bad_sender
  | bad_date
  | no_plain_text
  | instruction_in_html
  | joined_email
  | no_instruction
  | overridden_change(Text)
  | mistake(instructions.Mistake)

Unreadable is Shown {
  fn text(self) -> Text {
    match self {
      :cut_short => "its last line has no ending, so the mbox may have been cut short"
      :damaged(reason) => "the email is damaged: {reason}"
      :bad_sender => "its From header doesn't name one sender"
      :bad_date => "its Date header is missing or unreadable"
      :no_plain_text => "it has no plain text, and HTML and attachments aren't read"
      :instruction_in_html => "part of it is only in HTML, which isn't read, and has an instruction"
      :joined_email => "its text has a Message-ID line, so another email may have been joined to it"
      :no_instruction =>
        "it has no New order, Change order or Cancel order line, outside quoted or forwarded text"
      :overridden_change(reference) => "one change to \"{reference}\" undoes another above it: give each date once, and the earliest first"
      :mistake(mistake) => "{mistake}"
    }
  }
}

pub fn parse(bytes: [u8]) -> Email {
  if not bytes.ends_with("\n") { fail Unreadable.cut_short }

  (message, problems) = mime.parse(bytes, mime.Limits {})
  if problems.first() is some(problem) { fail Unreadable.damaged("{problem}") }
  if has_joined_email(message, bytes) { fail Unreadable.joined_email }

  sender = sender_of(message.headers) else fail Unreadable.bad_sender
  date =
    zone.parse_email_date(message.headers.get_text("date") else "") else fail Unreadable.bad_date
  body = plain_text(message)
  found = instructions.parse(body) catch mistake { fail Unreadable.mistake(mistake) }
  if found.is_empty() { fail Unreadable.no_instruction }

  // The day is the sender's own, which may not be UTC's. RFC 5322 takes an unknown zone as UTC.
  local = date.local_time()
  if instructions.find_overridden(found, local.date) is some(reference) {
    fail Unreadable.overridden_change(reference)
  }

  Email {
    source: Source { sender, sent: local.date },
    sent_at: date.moment() else local.date.at(local.time),
    instructions: found,
  }
}

pub fn subject(bytes: [u8]) -> Text { mime.Headers.parse(bytes).get_text("subject") else "" }

fn sender_of(headers: mime.Headers) -> Text? {
  [value] = headers.get_all("from") else return none
  [mailbox] = mime.parse_mailboxes_strict(value) catch _ { return none } else return none
  if mailbox.address.is_empty() { none } else { mailbox.address }
}

// An email that's added to the mbox without a separator line becomes the end of the one before it,
// where it would pass for forwarded text, or come after the last part.
fn has_joined_email(message: mime.Part, bytes: [u8]) -> Bool {
  ending = bytes[message.parts.last()?.end else message.body_start..]
  ending.split('\n').any(line => line.cut(':').0.equals_no_case_ascii("message-id"))
}

fn plain_text(message: mime.Part) -> Text {
  shown = message.body_parts("text/plain")
  parts = shown.filter(is_plain)
  if parts.is_empty() { fail Unreadable.no_plain_text }
  if shown.any(
    part => not is_plain(part) and instructions.mentions_instruction(without_markup(part))
  ) {
    fail Unreadable.instruction_in_html
  }

  // Lossy decoding could drop a digit or a currency sign.
  texts = parts.map(part => part.text_strict()) catch e { fail Unreadable.damaged("{e}") }
  texts.join("\n\n")
}

fn is_plain(part: mime.Part) -> Bool { part.headers.content_type() == "text/plain" }

fn without_markup(part: mime.Part) -> Text {
  var text = ""
  for token in html.tokens(part.text_lossy()) {
    if token is :text(piece) { text.add(piece) }
  }

  text
}
