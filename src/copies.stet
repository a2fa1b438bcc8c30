// Finds the instructions that an email quotes, forwards or has attached. They're never acted on,
// since they may be old ones, but one that's nowhere else mustn't be lost in silence.

import time { Date }
import unicode
import ./amount { Amount }
import ./extras { Extra }
import ./instructions { Instruction }
import ./keywords { Heading }
import ./orders { Term }
import ./quoting { Line }

// `instruction` is none if the copy isn't well formed.
pub data Copied { reference: Text, instruction: Instruction? }

// Something that an email's own instructions give for an order.
type Given = heading(Heading) | term(Term) | any_extra | extra_of(Amount) | extra_on(Date)

// `texts` is all the text in an email, and `own` is the sender's own instructions. Those are left
// out, and so is any copy that they correct.
pub fn find(texts: [Text], own: [Instruction]) -> List<Copied> {
  var by_order = Map<Text, Set<Given>>()
  for each in own {
    by_order.get_or_insert(unicode.name_key(each.reference), Set()).extend(given_by(each))
  }

  var found = Set<Copied>()
  for text in texts {
    tidied = text.lines().map(keywords.tidied)
    lines = tidied.map(line => Line(line))
    for at, line in lines {
      (heading, reference) = keywords.split_heading(line.text) else continue
      if reference.is_empty() { continue }
      paragraph = first_paragraph(lines[at..])
      if by_order.get(unicode.name_key(reference)) is some(given)
          and is_corrected(heading, paragraph, given) {
        continue
      }

      found.add(Copied { reference, instruction: parse(paragraph) })
    }
  }

  found.keys()
}

fn given_by(instruction: Instruction) -> List<Given> {
  var given: List<Given> = [:heading(instruction.heading())]
  if instruction.action is :change(changes) {
    for term in changes.terms() { given.push(:term(term)) }
    if changes.extra is some(extra) {
      given.append([:any_extra, :extra_of(extra.amount), :extra_on(extra.date)])
    }
  }

  given
}

// A change goes by its lines, since one that's being corrected may not be well formed.
fn is_corrected(heading: Heading, paragraph: [Line], given: Set<Given>) -> Bool {
  given.has(:heading(heading))
    and (heading is not :change or paragraph.all(line => is_line_corrected(line.text, given)))
}

fn is_line_corrected(line: Str, given: Set<Given>) -> Bool {
  (field, value) = keywords.split_field(line) else return true
  if field.term is some(term) { return given.has(:term(term)) }
  if field is not :extra { return true }

  // Extras add up, so one with another amount and another date is a different payment.
  extra = Extra.parse(value) else return given.has(:any_extra)
  given.has(:extra_of(extra.amount)) or given.has(:extra_on(extra.date))
}

// The lines of the instruction whose heading is the first of `lines`.
fn first_paragraph(lines: [Line]) -> [Line] {
  depth = lines[0].depth()
  size = lines[1..].find_where(line => line.depth() != depth or ends_instruction(line.text))
  lines[..if size is some(fields) { 1 + fields } else { lines.size }]
}

fn parse(paragraph: [Line]) -> Instruction? {
  found = instructions.parse(paragraph.map(line => line.text).join("\n")) catch _ { return none }
  found.first()
}

fn ends_instruction(line: Str) -> Bool {
  line.is_empty() or quoting.starts_signature(line) or keywords.split_heading(line) is not none
}

// Two instructions are the same if these are equal, however they spell the order's name.
pub fn comparable(instruction: Instruction) -> Instruction {
  Instruction { ..instruction, reference: unicode.name_key(instruction.reference) }
}
