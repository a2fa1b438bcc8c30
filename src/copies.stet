// Finds the instructions that an email quotes, forwards or has attached. They're never acted on,
// since they may be old ones, but one that's nowhere else mustn't be lost in silence.

import unicode
import ./instructions { Heading, Instruction }

const quote_marks = ascii_set("> ")

// `instruction` is none if the copy isn't well formed.
pub data Copied { reference: Text, instruction: Instruction? }

// `depth` counts the > marks that were in front of `text`.
type Line { depth: Int, text: Text }

// `texts` is all the text in an email, and `own` is the sender's own instructions. Anything with
// the heading and order of one of those is left out, since it's that one or is corrected by it.
pub fn find(texts: [Text], own: [Instruction]) -> List<Copied> {
  corrected = Set.of(own.map(each => (each.heading(), unicode.name_key(each.reference))))
  var found = Set<Copied>()
  for text in texts {
    lines = text.lines().map(unquoted)
    for at, line in lines {
      (heading, reference) = instructions.split_heading(line.text) else continue
      if reference.is_empty() or corrected.has((heading, unicode.name_key(reference))) { continue }
      found.add(Copied { reference, instruction: read_first(lines[at..]) })
    }
  }

  found.keys()
}

fn unquoted(line: Str) -> Line {
  text = instructions.tidied(line)
  start = text.bytes.skip(0, quote_marks)
  Line { depth: text[..start].count(">"), text: text[start..] }
}

// Reads the instruction whose heading is the first of `lines`.
fn read_first(lines: [Line]) -> Instruction? {
  size = lines[1..].find_where(line => line.depth != lines[0].depth or ends_instruction(line.text))
  paragraph = lines[..if size is some(fields) { 1 + fields } else { lines.size }]
  found = instructions.parse(paragraph.map(line => line.text).join("\n")) catch _ { return none }
  found.first()
}

fn ends_instruction(line: Str) -> Bool {
  line is "" | "--" or instructions.split_heading(line) is not none
}

// Two instructions are the same if these are equal, however they spell the order's name.
pub fn comparable(instruction: Instruction) -> Instruction {
  Instruction { ..instruction, reference: unicode.name_key(instruction.reference) }
}
