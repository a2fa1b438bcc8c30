import ./helpers { day, money }

fn cancel(reference: Str) -> Instruction {
  Instruction { reference, effective: none, action: :cancel }
}

test "a new order, with prose around it" {
  body = """
    Hello,
    please set up this order:
    NEW ORDER :  Office   rent
    payee: Acme: Lettings
    Effective: 2027-01-01
      Amount:\u{a0}£1,250
    Schedule: monthly on the 31st

    Tel: 555 0100
    """
  cadence = Cadence.parse("monthly on day 31") else panic("valid")
  expect parse(body) == [
    Instruction {
      reference: "Office rent",
      effective: day("2027-01-01"),
      action: :open("Acme: Lettings", money("£1250"), cadence, :office_default),
    },
  ]
}

test "one email may have several instructions" {
  change = Instruction {
    reference: "b",
    effective: none,
    action: :change(Changes { amount: money("5") }),
  }

  expect parse("Cancel order: a\r\nChange order: b\r\nAmount: 5\r\n-- \r\nAnn\r\n")
    == [cancel("a"), change]
}

test "an earlier email in a reply is left out" {
  earlier = each(
    "> Change order: b\n> Amount: 5",
    "\nOn Monday, Ann wrote:\n>> Cancel order: b",
    "\n-----Original Message-----\nFrom: Ann\nSent: Monday\n\nChange order: b\nAmount: 5",
    "\nFrom: 3M <ann@3m.example>\nTo: Bob\nCc: Cy\nSubject: Orders\n\nCancel order: b",
    "\nFrom: April Jones\nCc: Cy\nDate: 2027-01-04\n\nCancel order: b",
  )
  expect parse("Cancel order: a\n{earlier}") == [cancel("a")]
}

expect parse("\u{feff}Cancel order: \u{feff}rent\u{200b}") == [cancel("rent")]

test "a new order with no notice has the default" {
  opening = "New order: a\nPayee: b\nAmount: 5\nSchedule: weekly"
  expect parse("{opening}\nNotice: default") == parse(opening)
}

fn problem(body: Str) -> Problem? {
  _ = parse(body) catch mistake { return mistake.problem }
  none
}

expect problem("Cancel order: a\n\nCancle order: b") == :unknown_heading
expect problem("Cancel order: a\nEfective: 2027-03-01") == :unknown_field
expect problem("Cancel order: a\nFrom: 2027-03-01") == :unknown_field
expect problem("Cancel order: a\nbut not until March") == :unknown_field
expect problem("Cancel order: a\n\nEffective: 2027-03-01") == :stray_field
expect problem("Change order: a\nAmount: 5\nAmount: 6") == :repeated_field
expect problem("Cancel order:") == :bad_name
expect problem("Cancel order: \u{feff}") == :bad_name
expect problem("Cancel order: \u{2060}") == :bad_name
expect problem("Change order: a\nPayee: \u{1b}[2J") == :bad_name
expect problem("Change order: a\nAmount: 1,25") == :bad_amount
expect problem("Change order: a\nSchedule: often") == :bad_schedule
expect problem("Change order: a\nNotice: 3 days") == :bad_notice
expect problem("Cancel order: a\nEffective: 2027-02-31") == :bad_date
expect problem("New order: a\nPayee: Acme\nAmount: 5") == :incomplete_order
expect problem("Change order: a\nEffective: 2027-03-01") == :empty_change
expect problem("Cancel order: a\nAmount: 5") == :cancel_with_changes
expect problem("Cancel order: a\nNotice: default") == :cancel_with_changes

const extra_line = "Extra: 5 on 2027-03-15"

expect problem("Change order: a\nExtra: 5") == :bad_extra
expect problem("Change order: a\n{extra_line}\nExtra: 6 on 2027-04-15") == :repeated_field
expect problem("Cancel order: a\n{extra_line}") == :cancel_with_changes

expect problem("New order: a\nPayee: b\nAmount: 5\nSchedule: weekly\n{extra_line}")
  == :order_with_extra

test "a good instruction doesn't hide a bad paragraph" {
  good = "Change order: paper\nAmount: 5"
  heading = each("Cancel order rent", "Cancel: rent", "Cancel orders: rent")
  expect problem(each("{good}\n\n{heading}", "{heading}\n\n{good}")) == :unknown_heading
  expect problem("{good}\n\nEffective date: 2027-04-01") == :stray_field
}

test "a range of dates isn't taken for an earlier email's header" {
  range = each(
    "From: 2027-03-01\nTo: 2027-06-01",
    "From: March\nTo: June",
    "From: 1 March\nDate: 2027-03-01",
    "From: 2027-03-01",
  )
  expect problem("Change order: a\nAmount: 5\n{range}\n\nCancel order: b") == :unknown_field
  expect problem("Change order: a\nAmount: 5\n\n{range}\n\nCancel order: b") == :stray_from
}

expect problem("Cancel order: a\nFrom: Ann\nSent: Monday\n\nCancel order: b") == :unknown_field

// `has_meaning` is whether a sender would expect the line to be acted on.
table Line      | text: Str                    | has_meaning: Bool {
  blank         | ""                           | false
  prose         | "Thanks, Ann"                | false
  quoted        | "> Cancel order: old"        | false
  cancel        | "Cancel order: a"            | true
  change        | "Change order: b"            | true
  amount        | "Amount: 5"                  | true
  effective     | "Effective: 2027-04-01"      | true
  notice        | "Notice: 3 working days"     | true
  extra         | "Extra: 5 on 2027-05-01"     | true
  footer        | "Notice: this is private"    | false
  loose_heading | "Cancel order c"             | true
  loose_field   | "Effective date: 2027-05-01" | true
  range_start   | "From: 2027-03-01"           | true
  range_end     | "To: 2027-06-01"             | true
  dated         | "Date: 2027-07-01"           | true
}

fn written_out(instruction: Instruction) -> List<Line> {
  var lines: List<Line> = [if instruction.action is :cancel { :cancel } else { :change }]
  if instruction.action is :change(changes) {
    if changes.amount is not none { lines.push(:amount) }
    if changes.notice is not none { lines.push(:notice) }
    if changes.extra is not none { lines.push(:extra) }
  }

  if instruction.effective is not none { lines.push(:effective) }
  lines
}

test "in any short email that's accepted, every line with a meaning is acted on" {
  var accepted = 0
  for lines in all_emails(4) {
    found = parse(lines.map(line => line.text).join("\n")) catch _ { continue }
    accepted += 1
    expect found.flat_map(written_out).sorted_by(line => Int(line))
      == lines.filter(line => line.has_meaning).sorted_by(line => Int(line))
  }

  expect accepted > 4.pow(4)  // There are that many with no meaning at all.
}

fn all_emails(size: Int) -> List<List<Line>> {
  if size == 0 { return [[]] }
  all_emails(size - 1).flat_map(above => Line.all.map(line => above + [line]))
}

test "no text makes it panic" (reference: Text, value: Text, field: Field) {
  _ = problem("Change order: {reference}\n{field.name}: {value}")
}

test "an instruction or its date isn't passed over for being in the middle of a line" {
  expect problem("Change order: a\nAmount: 5\n\nPS: Cancel order: b") == :unknown_heading
  expect problem("Change order: a\nAmount: 5\n\nPlease make that effective: 2027-06-01")
    == :stray_field
  expect problem("Change order: a\nPayee: Newco Effective: 2027-06-01") is not none
}

test "a line that follows a finished sentence isn't taken for the rest of it" {
  above = "There is one more thing that we need you to do this week:"
  expect problem("Change order: a\nAmount: 5\n\n{above}\ncancel order b") == :unknown_heading
}

test "a heading or a field is never passed over, whatever is before it on its line" {
  before = each(
    "\nPS:",
    "\nP.S.",
    "\nRe: Fwd:",
    "\nAs we said at 10:30, there's one more thing, which is",
    "\nSee https://example.com/a, and then",
    "Payee: Acme",
    "New order: paper",
    "Effective: 2027-04-01",
  )
  part = each(
    "Cancel order: b",
    "CHANGE ORDER : b",
    "Effective: 1 June",
    "amount: 6",
    "Payee:B",
    "notice: 3 days",
    "Extra: GBP 5 on 2027-05-01",
  )
  line = "{before}{each(" ", "\t", "\r", "\u{2028}")}{part}"
  rest = if before.starts_with("New") { "Payee: p\nAmount: 1\nSchedule: weekly" } else { "" }
  expect problem("Change order: a\nAmount: 5\n{line}\n{rest}") is not none
}

test "a slip is noticed below any finished sentence, however long" (words: u8) {
  above = "One {"more ".repeat(words)}thing{each(".", ":", "!", "?")}"
  expect problem("{above}\n{each("cancel order b", "effective 1 June")}") is not none
}

test "the invisible characters that pasting brings are dropped, wherever they are" {
  mark = each("\u{ad}", "\u{200b}", "\u{feff}")
  body = "Change order: gas\nPayee: Flame\nAmount: 95\nSchedule: monthly\nEffective: 2027-03-01"
  expect parse(body.char_list().map(c => "{c}").join(mark)) == parse(body)
}

test "no invisible character hides a heading or a field" {
  for number in 0..0xe1000 {
    mark = Char.of(u32(number)) else continue
    if not unicode.is_default_ignorable(mark) { continue }

    for line in [
      "Can~cel or~der: b",
      "Ef~fec~tive: 1 June",
      "No~tice: ~3 working days",
      "Ex~tra: 5",
    ] {
      hidden = line.replace("~", "{mark}")
      expect lookalikes.has_label_in_html(hidden)
      found = parse("Cancel order: a\n\n{hidden}") catch _ { continue }
      expect found == [cancel("a"), cancel("b")]
    }
  }
}

test "a name may hold the word Extra and a colon, if no amount comes next" {
  expect problem("Change order: Tesco Extra: fuel\nPayee: Tesco Extra: Store 12") is none
  expect problem("Change order: a\nPayee: Tesco Extra: GBP 200") == :bad_name
}
