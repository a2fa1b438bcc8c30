// Tells the sender's own lines from the earlier emails that a reply or a forward carries. It reads
// tidied lines.

import unicode
import ./keywords { split_label }
import ./quoting { is_quoted }

const date_separators = ascii_set("/.-")

// Blanks each quoted line, since an earlier instruction mustn't be applied again. It also blanks
// the "--" above a signature, so that an instruction may end there. The signature itself is still
// read.
pub fn without_quotes_or_signature_marks(lines: [Text]) -> List<Text> {
  lines.map(line => if is_quoted(line) or quoting.starts_signature(line) { "" } else { line })
}

// Outlook doesn't quote an earlier email, and puts a copy of its header above it instead. Nothing
// below that is read, so it mustn't be confused with a range of dates, such as "From: 1 March".
pub fn starts_earlier_email(lines: [Text]) -> Bool {
  header = lines[..lines.find_where(line => line.is_empty()) else lines.size]
  sender = split_label(header[0]).1
  is_date = sender.get(0) is some('0'..='9') and not sender.has('@')
  not is_date and header.any(line => split_label(line).0 is "sent" | "date" | "subject")
}

// Returns the position of the first line that seems to introduce an earlier email with no > marks.
// Each mail program words that in its own way, and in its user's language, but nearly all of them
// say when the earlier email was sent.
pub fn find_unquoted_copy(lines: [Text]) -> Int? {
  for at, line in lines {
    if not is_quoted(line) and is_introduction(line) and not leads_to_quote(lines[at..]) {
      return at
    }
  }

  none
}

fn is_introduction(line: Str) -> Bool {
  text = line.lower_ascii()
  has_address = text.has('<') and text.has('@')
  numbers = unicode.split_where(text, c => c is not '0'..='9' | ':' | '/' | '.' | '-')
  (numbers.any(is_date) and (has_address or numbers.any(is_time)))
    or text.ends_with("wrote:")
    or text.contains("original message")
    or text.contains("forwarded message")
}

// A year such as 2027, or a date such as 1/2/27 or 02.01.2027.
fn is_date(number: Str) -> Bool {
  parts = number.split_in(date_separators).filter(part => not part.is_empty())
  (parts.size == 3 and parts[1].size <= 2)
    or parts.any(part => part.size == 4 and part.starts_with("20"))
}

fn is_time(number: Str) -> Bool {
  number.cut(':') is (hour, some(rest)) and not hour.is_empty() and rest.size >= 2
}

// The introduction is the first of `lines`, and may have been wrapped onto the second.
fn leads_to_quote(lines: [Text]) -> Bool {
  is_wrapped = not is_finished(lines[0])
    and lines.get(1) is some(next)
    and is_finished(next)
    and not is_quoted(next)
  below = lines[if is_wrapped { 2 } else { 1 }..]
  below.first_where(line => not line.is_empty()) is some(line) and is_quoted(line)
}

fn is_finished(introduction: Str) -> Bool {
  [":", "：", "--"].any(ending => introduction.ends_with(ending))
}
