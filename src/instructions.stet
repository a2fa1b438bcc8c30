// Finds the instructions in an email's text. Each is a paragraph, with any prose around it:
//
//     Change order: rent
//     Amount: GBP 1,300
//     Effective: 2027-03-01
//
// Nothing that looks like part of an instruction is skipped, since a misspelled "Effective" would
// otherwise change a payment on the wrong day.

import time { Date }
import unicode
import ./amount { Amount }
import ./cadence { Cadence }
import ./extras { Extra }
import ./keywords { Field, Heading, heading_for, split_label, tidied }
import ./lookalikes
import ./notice { Notice }
import ./orders { Term }
import ./replies

pub const max_years_away = 50

pub data Instruction { reference: Text, effective: Date?, action: Action }

pub type Action =
  | open(payee: Text, amount: Amount, cadence: Cadence, notice: Notice)
  | change(Changes)
  | cancel

pub data Changes {
  payee: Text? = none,
  amount: Amount? = none,
  cadence: Cadence? = none,
  notice: Notice? = none,
  extra: Extra? = none,
}

// `line` is the line of the email that it's about, and `below` is a later one that it casts doubt
// on.
pub data Mistake { line: Text, problem: Problem, below: Text? = none }

Mistake is Shown {
  fn text(self) -> Text {
    ending = if @below is some(line) { ": \"{line}\"" } else { "" }
    "\"{@line}\": {@problem.message}{ending}"
  }
}

pub table Problem     | message: Str {
  unknown_heading     | "this looks like an instruction, which must begin with New order:, Change order: or Cancel order:"
  unknown_field       | "expected Payee, Amount, Schedule, Notice, Extra, Effective or a blank line"
  stray_field         | "this looks like a Payee, Amount, Schedule, Notice, Extra or Effective line, which must follow a New order, Change order or Cancel order line with no blank line between"
  stray_from          | "this isn't the header of an earlier email, and a date belongs on an instruction's Effective line"
  unquoted_copy       | "this seems to begin an earlier email with no > marks, so the instruction below it may be an old one"
  repeated_field      | "the instruction already has this field"
  bad_name            | "expected a name, with no control characters, and no other heading or field on its line"
  bad_amount          | "expected an amount above zero, such as GBP 1,250.00"
  bad_schedule        | "expected a schedule such as monthly on the 31st, every second Friday or quarterly"
  bad_notice          | "expected a notice of 0 to 30 working days, such as 3 working days, or default"
  bad_extra           | "expected an amount above zero and a real date, such as GBP 200.00 on 2027-03-15"
  bad_date            | "expected a real date, written as 2027-03-31"
  incomplete_order    | "a new order needs a Payee, an Amount and a Schedule"
  order_with_extra    | "a new order can't have an Extra, which belongs in a change"
  empty_change        | "a change needs a Payee, an Amount, a Schedule, a Notice or an Extra"
  cancel_with_changes | "a cancellation takes only an Effective date"
}

// An instruction whose paragraph is still being read.
type Draft {
  first_line: Text,
  heading: Heading,
  reference: Text,
  effective: Date? = none,
  changes: Changes = Changes {},
  seen: List<Field> = [],
}

pub fn parse(body: Str) -> List<Instruction> {
  all_lines = body.lines().map(tidied)
  copy_start = replies.find_unquoted_copy(all_lines)
  lines = replies.without_quotes_or_signature_marks(all_lines)
  var drafts = List<Draft>(), is_in_paragraph = false
  for at, line in lines {
    (label, value) = split_label(line)
    if heading_for(label) is some(heading) {
      if copy_start is some(start) and start < at {
        fail Mistake { line: lines[start], problem: :unquoted_copy, below: line }
      }

      reference = parse_name(value) else fail Mistake { line, problem: :bad_name }
      drafts.push(Draft { first_line: line, heading, reference })
      is_in_paragraph = true
    } else if line.is_empty() {
      is_in_paragraph = false
    } else if is_in_paragraph {
      drafts[drafts.size - 1].add(label, value) catch problem { fail Mistake { line, problem } }
    } else if label == "from" {
      if replies.starts_earlier_email(lines[at..]) { break }
      fail Mistake { line, problem: :stray_from }
    } else if lookalikes.classify(line, lines.get(at - 1) else "") is some(kind) {
      fail Mistake { line, problem: if kind is :heading { :unknown_heading } else { :stray_field } }
    }
  }

  drafts.map(draft => draft.finish() catch problem {
    fail Mistake { line: draft.first_line, problem }
  })
}

fn parse_name(text: Str) -> Text? {
  if lookalikes.has_label_in_name(text) { return none }

  chars = text.char_list()
  is_invisible = chars.all(c => c == ' ' or unicode.is_default_ignorable(c))
  if is_invisible or chars.any(c => c.is_unsafe_to_print()) { none } else { text }
}

fn Draft.add(edit self, label: Str, value: Str) {
  field = Field.from_name(label) else fail Problem.unknown_field
  if @seen.has(field) { fail Problem.repeated_field }
  @seen.push(field)

  match field {
    :payee => @changes.payee = parse_name(value) else fail Problem.bad_name
    :amount => @changes.amount = Amount.parse(value) else fail Problem.bad_amount
    :schedule => @changes.cadence = Cadence.parse(value) else fail Problem.bad_schedule
    :notice => @changes.notice = Notice.parse(value) else fail Problem.bad_notice
    :extra => @changes.extra = Extra.parse(value) else fail Problem.bad_extra
    :effective => @effective = Date.parse(value) else fail Problem.bad_date
  }
}

fn Draft.finish(self) -> Instruction {
  has_changes = @seen.any(field => field is not :effective)
  action: Action = match @heading {
    :open => {
      if @changes.extra is not none { fail Problem.order_with_extra }
      (some(payee), some(amount), some(cadence)) =
        (@changes.payee, @changes.amount, @changes.cadence) else fail Problem.incomplete_order
      :open(payee, amount, cadence, @changes.notice else :office_default)
    }
    :change => if has_changes { :change(@changes) } else { fail Problem.empty_change }
    :cancel => if has_changes { fail Problem.cancel_with_changes } else { :cancel }
  }

  Instruction { reference: @reference, effective: @effective, action }
}

pub fn Instruction.heading(self) -> Heading {
  match @action {
    :open(_, _, _, _) => :open
    :change(_) => :change
    :cancel => :cancel
  }
}

// With no Effective line, it's the day that the email was sent. A schedule that starts later delays
// that, or else "monthly from June" would stop the old schedule's payments in the meantime.
pub fn Instruction.effective_date(self, sent: Date) -> Date {
  @effective else max(sent, @schedule_start() else sent)
}

fn Instruction.schedule_start(self) -> Date? {
  match @action {
    :open(_, _, cadence, _) => cadence.start
    :change(changes) => changes.cadence?.start
    :cancel => none
  }
}

pub fn Instruction.extra_date(self) -> Date? {
  if @action is :change(changes) { changes.extra?.date } else { none }
}

// A date whose year is so far from the year sent that it must have been mistyped.
pub fn find_far_date(found: [Instruction], sent: Date) -> Date? {
  for instruction in found {
    for given in [instruction.effective, instruction.schedule_start(), instruction.extra_date()] {
      if given is some(date) and (date.year - sent.year).abs() > max_years_away { return date }
    }
  }

  none
}

// The name of an order whose change would never take effect, because one further down the same
// email gives the same term from the same day or an earlier one.
pub fn find_overridden(found: [Instruction], sent: Date) -> Str? {
  var last_given = Map<(Text, Term), Date>()
  for instruction in found {
    :change(changes) = instruction.action else continue
    effective = instruction.effective_date(sent)
    for term in changes.terms() {
      key = (unicode.name_key(instruction.reference), term)
      if last_given.get(key) is some(above) and effective <= above { return instruction.reference }
      last_given[key] = effective
    }
  }

  none
}

pub fn Changes.terms(self) -> List<Term> { Term.all.filter(term => @gives(term)) }

fn Changes.gives(self, term: Term) -> Bool {
  match term {
    :payee => @payee is not none
    :amount => @amount is not none
    :schedule => @cadence is not none
    :notice => @notice is not none
  }
}
