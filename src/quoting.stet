// How plain-text mail marks a quote, and the start of a signature.
//
// Flowed text is read before its lines are tidied, because its spaces have meanings. There, a >
// after a space isn't a quote's mark, and a signature's line has to end in its space. Everything
// else reads tidied lines, so it takes an indented > for a mark, and a bare "--" for a signature's
// line.

pub const signature_line = "-- "

// Some programs write a quote of a quote as "> >", and not ">>".
const quote_marks = ascii_set("> ")

// `text` is the rest of the line, without the one space that may come before it.
pub data Line { marks: Str, text: Str }

pub fn Line.new(line: Str) -> Line {
  marks = if is_quoted(line) { line[..line.bytes.skip(0, quote_marks)].trim_end() } else { "" }
  Line { marks, text: line[marks.size..].trim_prefix(" ") }
}

// How many times the line has been quoted.
pub fn Line.depth(self) -> Int { @marks.count(">") }

pub fn is_quoted(line: Str) -> Bool { line.starts_with(">") }

pub fn starts_signature(tidied_line: Str) -> Bool { tidied_line == signature_line.trim_end() }
