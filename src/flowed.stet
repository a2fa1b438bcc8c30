// Undoes the wrapping of format=flowed (RFC 3676), in which a line that ends in a space goes on in
// the next. extra/mime leaves that to its caller.

import extra/mime { Headers }
import ./quoting { Line, signature_line }

// A part's text in the lines that a mail program shows, with any > marks still in front of them.
pub fn unwrapped(take text: Text, headers: Headers) -> Text {
  if not has_param(headers, "format", "flowed") { return text }

  deletes_space = has_param(headers, "delsp", "yes")
  var lines = List<Text>(), wrapped_depth: Int? = none
  for raw in text.lines() {
    line = Line(raw)
    (depth, content) = (line.depth(), line.text)
    is_wrapped = content.ends_with(" ") and content != signature_line
    piece = if is_wrapped and deletes_space { content.trim_suffix(" ") } else { content }

    // A stray space doesn't swallow the blank line that ends an instruction.
    if wrapped_depth == depth and not content.is_empty() and content != signature_line {
      lines[lines.size - 1].add(piece)
    } else {
      lines.push("{line.marks}{piece}")
    }

    wrapped_depth = if is_wrapped { depth } else { none }
  }

  lines.join("\n")
}

fn has_param(headers: Headers, name: Str, value: Str) -> Bool {
  headers.param_lossy("content-type", name) is some(given) and given.equals_no_case_ascii(value)
}
