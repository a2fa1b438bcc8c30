// Spots where a reply or a forward may begin a copy of an earlier email that has no > marks. Each
// mail program words that in its own way, and in its user's language, but nearly all of them say
// when the earlier email was sent.

import unicode

const date_separators = ascii_set("/.-")

// Returns the position of the first line that seems to introduce such a copy.
pub fn find_unquoted_copy(lines: [Text]) -> Int? {
  for at, line in lines {
    if not is_quoted(line) and is_introduction(line) and not leads_to_quote(lines[at..]) {
      return at
    }
  }

  none
}

pub fn is_quoted(line: Str) -> Bool { line.starts_with(">") }

fn is_introduction(line: Str) -> Bool {
  text = line.lower_ascii()
  has_address = text.has('<') and text.has('@')
  numbers = unicode.split_where(text, c => c is not '0'..='9' | ':' | '/' | '.' | '-')
  (numbers.any(is_date) and (has_address or numbers.any(is_time)))
    or text.ends_with("wrote:")
    or text.contains("original message")
    or text.contains("forwarded message")
}

// A year such as 2027, or a date such as 1/2/27 or 02.01.2027.
fn is_date(number: Str) -> Bool {
  parts = number.split_in(date_separators).filter(part => not part.is_empty())
  (parts.size == 3 and parts[1].size <= 2)
    or parts.any(part => part.size == 4 and part.starts_with("20"))
}

fn is_time(number: Str) -> Bool {
  number.cut(':') is (hour, some(rest)) and not hour.is_empty() and rest.size >= 2
}

// The introduction is the first of `lines`, and may have been wrapped onto the second.
fn leads_to_quote(lines: [Text]) -> Bool {
  is_wrapped = not is_finished(lines[0])
    and lines.get(1) is some(next)
    and is_finished(next)
    and not is_quoted(next)
  below = lines[if is_wrapped { 2 } else { 1 }..]
  below.first_where(line => not line.is_empty()) is some(line) and is_quoted(line)
}

fn is_finished(introduction: Str) -> Bool {
  [":", "：", "--"].any(ending => introduction.ends_with(ending))
}
