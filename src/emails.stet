// Decodes one saved email into its sender, its date and its instructions.

import time { Date }
import extra/mime
import ./copies { Copied }
import ./flowed
import ./header
import ./instructions { Instruction }
import ./lookalikes
import ./markup
import ./orders { Source }
import ./parts { Parts, is_plain }
import ./search

pub data Email {
  source: Source,
  sent_at: Moment,
  message_id: Text?,
  instructions: List<Instruction>,
}

// Copies aren't part of the Email, since they don't make it a different one.
pub data Reading { email: Email, copies: List<Copied> }

pub type Unreadable =
  | cut_short
  | damaged(Text)
  | bad_sender
  | bad_date
  | no_plain_text
  | instruction_in_html
  | joined_email
  | joined_to_folder_data
  | no_instruction(copied: List<Text>)
  | far_date(Date)
  | overridden_change(Text)
  | mistake(instructions.Mistake)

Unreadable is Shown {
  fn text(self) -> Text {
    match self {
      :cut_short => "its last line has no ending, so the mbox may have been cut short"
      :damaged(reason) => "the email is damaged: {reason}"
      :bad_sender => "its From header doesn't name one sender"
      :bad_date => "its Date header is missing or unreadable"
      :no_plain_text => "it has no plain text, and HTML and attachments aren't read"
      :instruction_in_html => "part of it is only in HTML, which isn't read, and has an instruction"
      :joined_email => "its text has a Message-ID line, so another email may have been joined to it"
      :joined_to_folder_data => "it's a mail folder's own message with more after it, so an email may have been joined to it"
      :no_instruction(copied) => {
        names = copied.map(name => "\"{name}\"").join(", ")
        ending = if copied.is_empty() { "" } else { ", so nothing is done about {names}" }
        "it has no New order, Change order or Cancel order line, outside quoted or forwarded text{ending}"
      }
      :far_date(date) => "\"{date}\" is more than {instructions.max_years_away} years from the year that the email was sent"
      :overridden_change(reference) => "one change to \"{reference}\" undoes another above it: give each date once, and the earliest first"
      :mistake(mistake) => "{mistake}"
    }
  }
}

pub fn parse(bytes: [u8]) -> Reading {
  if not bytes.ends_with("\n") { fail Unreadable.cut_short }

  (message, problems) = mime.parse(bytes, mime.Limits {})
  if problems.first() is some(problem) { fail Unreadable.damaged("{problem}") }
  parts = Parts(message, bytes)
  if has_joined_email(parts) { fail Unreadable.joined_email }

  sender = header.sender(message.headers) else fail Unreadable.bad_sender
  (sent, sent_at) = header.sent(message.headers) else fail Unreadable.bad_date
  own = parts.own_text()
  body = plain_text(own)
  found = instructions.parse(body) catch mistake { fail Unreadable.mistake(mistake) }
  texts = search.all_texts(own, parts) catch e { fail Unreadable.damaged("{e}") }
  copied = copies.find(texts, found)
  if found.is_empty() {
    fail Unreadable.no_instruction(copied.map(each => each.reference))
  }

  if instructions.find_far_date(found, sent) is some(far) { fail Unreadable.far_date(far) }
  if instructions.find_overridden(found, sent) is some(reference) {
    fail Unreadable.overridden_change(reference)
  }

  email = Email {
    source: Source { sender, sent },
    sent_at,
    message_id: header.message_id(message.headers),
    instructions: found,
  }

  Reading { email, copies: copied }
}

// An email that's added to the mbox without a separator line becomes the end of the one before it,
// where it would pass for forwarded text, or come after the last part.
fn has_joined_email(parts: Parts) -> Bool {
  parts.ending.split('\n').any(line => line.cut(':').0.equals_no_case_ascii("message-id"))
}

// The text that's acted on.
fn plain_text(own: [mime.Part]) -> Text {
  plain = own.filter(is_plain)
  if plain.is_empty() { fail Unreadable.no_plain_text }
  for part in own {
    if not is_plain(part) and lookalikes.has_label_in_html(markup.shown_text(part.text_lossy())) {
      fail Unreadable.instruction_in_html
    }
  }

  // Lossy decoding could drop a digit or a currency sign.
  texts = plain.map(part => flowed.unwrapped(part.text_strict(), part.headers)) catch e {
    fail Unreadable.damaged("{e}")
  }

  texts.join("\n\n")
}
