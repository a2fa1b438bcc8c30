// The headings and the fields that an instruction's lines begin with, and how to split one off.

import unicode
import ./orders { Term }

pub table Heading | label: Str {
  open            | "new order"
  change          | "change order"
  cancel          | "cancel order"
}

// `term` is the one that the field gives, if any.
pub table Field | term: Term? {
  payee         | :payee
  amount        | :amount
  schedule      | :schedule
  notice        | :notice
  extra         | none
  effective     | none
}

// Pasted text often brings a byte-order mark, a zero-width space or a soft hyphen, which nobody can
// see to remove.
pub fn tidied(line: Str) -> Text {
  unicode.words(line.replace("\u{feff}", "").replace("\u{200b}", "").replace("\u{ad}", ""))
    .join(" ")
}

// Without the characters that take up no room, which could otherwise break up a word unseen.
pub fn visible(text: Str) -> Text {
  if text.is_ascii() { return text }
  unicode.split_where(text, unicode.is_default_ignorable).join("")
}

// The label is in lower case, and is empty if the line has no colon.
pub fn split_label(line: Str) -> (Text, Str) {
  (label, some(value)) = line.cut(':') else return ("", line)
  (label.trim().lower_ascii(), value.trim())
}

pub fn heading_for(label: Str) -> Heading? {
  Heading.all.first_where(heading => heading.label == label)
}

// The heading that a tidied line appears to have, and the text after it.
pub fn split_heading(line: Str) -> (Heading, Str)? {
  (label, value) = split_label(line)
  (try heading_for(visible(label).trim()), value)
}

// The field that a tidied line appears to give, and its value.
pub fn split_field(line: Str) -> (Field, Str)? {
  (label, value) = split_label(line)
  (try Field.from_name(visible(label).trim()), value)
}
