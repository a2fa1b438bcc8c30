// Decodes one saved email into its sender, its date and its instructions.

import html
import time { Date }
import zone
import extra/mime
import html/appearance
import ./copies { Copied }
import ./flowed
import ./instructions { Instruction }
import ./lookalikes
import ./orders { Source }
import ./parts { Parts }

pub data Email {
  source: Source,
  sent_at: Moment,
  message_id: Text?,
  instructions: List<Instruction>,
}

// Copies aren't part of the Email, since they don't make it a different one.
pub data Reading { email: Email, copies: List<Copied> }

pub type Unreadable =
  | cut_short
  | damaged(Text)
  | bad_sender
  | bad_date
  | no_plain_text
  | instruction_in_html
  | joined_email
  | no_instruction(copied: List<Text>)
  | far_date(Date)
  | overridden_change(Text)
  | mistake(instructions.Mistake)

Unreadable is Shown {
  fn text(self) -> Text {
    match self {
      :cut_short => "its last line has no ending, so the mbox may have been cut short"
      :damaged(reason) => "the email is damaged: {reason}"
      :bad_sender => "its From header doesn't name one sender"
      :bad_date => "its Date header is missing or unreadable"
      :no_plain_text => "it has no plain text, and HTML and attachments aren't read"
      :instruction_in_html => "part of it is only in HTML, which isn't read, and has an instruction"
      :joined_email => "its text has a Message-ID line, so another email may have been joined to it"
      :no_instruction(copied) => {
        names = copied.map(name => "\"{name}\"").join(", ")
        ending = if copied.is_empty() { "" } else { ", so nothing is done about {names}" }
        "it has no New order, Change order or Cancel order line, outside quoted or forwarded text{ending}"
      }
      :far_date(date) => "\"{date}\" is more than {instructions.max_years_away} years from the year that the email was sent"
      :overridden_change(reference) => "one change to \"{reference}\" undoes another above it: give each date once, and the earliest first"
      :mistake(mistake) => "{mistake}"
    }
  }
}

pub fn parse(bytes: [u8]) -> Reading {
  if not bytes.ends_with("\n") { fail Unreadable.cut_short }

  (message, problems) = mime.parse(bytes, mime.Limits {})
  if problems.first() is some(problem) { fail Unreadable.damaged("{problem}") }
  if has_joined_email(message, bytes) { fail Unreadable.joined_email }

  sender = sender_of(message.headers) else fail Unreadable.bad_sender
  date =
    zone.parse_email_date(message.headers.get_text("date") else "") else fail Unreadable.bad_date
  body = plain_text(message)
  found = instructions.parse(body) catch mistake { fail Unreadable.mistake(mistake) }
  copied = copies.find(all_texts(message, bytes), found)
  if found.is_empty() {
    fail Unreadable.no_instruction(copied.map(each => each.reference))
  }

  // The day is the sender's own, which may not be UTC's. RFC 5322 takes an unknown zone as UTC.
  local = date.local_time()
  if instructions.find_far_date(found, local.date) is some(far) { fail Unreadable.far_date(far) }
  if instructions.find_overridden(found, local.date) is some(reference) {
    fail Unreadable.overridden_change(reference)
  }

  email = Email {
    source: Source { sender, sent: local.date },
    sent_at: date.moment() else local.date.at(local.time),
    message_id: message_id_of(message.headers),
    instructions: found,
  }

  Reading { email, copies: copied }
}

pub fn subject(bytes: [u8]) -> Text { mime.Headers.parse(bytes).get_text("subject") else "" }

fn sender_of(headers: mime.Headers) -> Text? {
  [value] = headers.get_all("from") else return none
  [mailbox] = mime.parse_mailboxes_strict(value) catch _ { return none } else return none
  if mailbox.address.is_empty() { none } else { mailbox.address }
}

// Some programs leave off the angle brackets. An empty Message-ID is the same as none.
fn message_id_of(headers: mime.Headers) -> Text? {
  value = try headers.get("message-id")
  mime.parse_message_ids(if value.has('<') { value } else { concat(["<", value, ">"]) }).first()
}

// An email that's added to the mbox without a separator line becomes the end of the one before it,
// where it would pass for forwarded text, or come after the last part.
fn has_joined_email(message: mime.Part, bytes: [u8]) -> Bool {
  ending(message, bytes).split('\n').any(line => line.cut(':').0.equals_no_case_ascii("message-id"))
}

// What follows the last part, or the whole body if there are no parts.
fn ending(message: mime.Part, bytes: [u8]) -> [u8] {
  bytes[message.parts.last()?.end else message.body_start..]
}

// The email's text, and that of each attachment that's plain text or an email.
fn all_texts(message: mime.Part, bytes: [u8], depth: Int = 0) -> List<Text> {
  if depth > mime.Limits {}.max_depth {
    fail Unreadable.damaged("{mime.RecoverableError.too_deep}")
  }

  parts = Parts(message)
  var texts = parts.own_text()
    .map(part => if is_plain(part) { shown_text(part) } else { without_markup(part) })

  for file in parts.attachments() {
    match file_type(file) {
      "text/plain" => texts.push(shown_text(file))
      "message/rfc822" | "message/global" => {
        raw = file.decoded_body_lossy()
        (attached, problems) = mime.parse(raw, mime.Limits {})
        texts.append(all_texts(attached, raw, depth + 1))
        if not problems.is_empty() { texts.push(raw.utf8_lossy()) }  // Parts may be missing.
      }
      else => {}
    }
  }

  if message.is_multipart { texts.push(ending(message, bytes).utf8_lossy()) }
  texts
}

// Some mail programs leave a file's type to its name.
fn file_type(file: mime.Part) -> Text {
  declared = file.headers.content_type()
  if declared != "application/octet-stream" { return declared }
  match (file.headers.file_name() else "").lower_ascii().cut_last('.').1 {
    some("txt") => "text/plain"
    some("eml") => "message/rfc822"
    else => declared
  }
}

fn plain_text(message: mime.Part) -> Text {
  parts = Parts(message)
  shown = parts.own_text()
  plain = shown.filter(is_plain)
  if plain.is_empty() { fail Unreadable.no_plain_text }
  if shown.any(part => not is_plain(part) and lookalikes.has_label_in_html(without_markup(part))) {
    fail Unreadable.instruction_in_html
  }

  // Lossy decoding could drop a digit or a currency sign.
  texts = plain.map(part => flowed.unwrapped(part.text_strict(), part.headers)) catch e {
    fail Unreadable.damaged("{e}")
  }

  texts.join("\n\n")
}

fn is_plain(part: mime.Part) -> Bool { part.headers.content_type() == "text/plain" }

fn shown_text(part: mime.Part) -> Text { flowed.unwrapped(part.text_lossy(), part.headers) }

// The text of an HTML part, in the lines that a mail program would show.
fn without_markup(part: mime.Part) -> Text {
  var text = "", is_preformatted = false
  for token in html.tokens(part.text_lossy()) {
    match token {
      :text(piece) => text.add(if is_preformatted { piece } else { piece.replace("\n", " ") })
      :start(html.Tag { name: "br", .. }) => text.push('\n')
      :start(html.Tag { name, .. }) | :end(name) => {
        if name == "pre" { is_preformatted = token is :start(_) }
        if appearance.separates_words(name) { end_line(edit text) }
      }
      :comment(_) => {}
    }
  }

  text
}

fn end_line(edit text: Text) {
  while text.ends_with(" ") { _ = text.pop() }
  if not text.ends_with("\n") { text.push('\n') }
}
