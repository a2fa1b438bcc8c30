import ./helpers { day }

fn number(date: Str) -> Int { day(date).day_number() }

const easter = "# Bank holidays\n2027-03-29  # Easter Monday\n\n2027-03-26\n"

test "counting skips weekends and closed days" {
  workdays = Workdays.parse(easter)
  expect workdays.on_or_before(number("2027-03-29")) == number("2027-03-25")
  expect workdays.on_or_before(number("2027-03-30")) == number("2027-03-30")
  expect workdays.before(number("2027-03-31"), 0) == number("2027-03-31")
  expect workdays.before(number("2027-03-31"), 3) == number("2027-03-24")
  expect workdays.after(number("2027-03-24"), 3) == number("2027-03-31")
}

test "a byte-order mark, line endings, spaces and a comment's encoding don't matter" {
  file = concat(["\u{feff}2027-03-26\r\n \t\r\n\t2027-03-29  to\t2027-03-29#P", [0xe2], "ques"])
  expect Workdays.parse(file) == Workdays.parse(easter)
}

test "any other line is refused by its number" {
  line = each(
    "29/03/2027",
    "2027-02-29",
    "2027-3-29",
    "2027-03-29 Easter Monday",
    "2027-03-26 2027-03-29",
    "2027-03-26 - 2027-03-29",
    "2027-03-26 to",
    "2027-03-26 to # 2027-03-29",
    "2027-03-26 to 2027-03-29 to 2027-03-30",
  )
  expect Workdays.parse("# Holidays\n\n{line}\n") fails BadLine { number: 3, problem: :bad_line }
}

expect Workdays.parse("2027-03-29 to 2027-03-28") fails BadLine { number: 1, problem: :backwards }

test "the office may be closed for 60 days and no more, counting the weekends at each end" {
  // 2027-01-02 is a Saturday, and 60 days from it end on 2 March.
  expect Workdays.parse("2027-01-04 to 2027-03-02").has(number("2027-03-03"))
  file = each(
    "2027-01-04 to 2027-03-03",
    "2027-01-06 to 2027-03-05",
    "2027-02-01 to 2027-03-03\n2027-01-04 to 2027-01-29",
    "0000-01-01 to 0000-12-31",
    "9999-01-01 to 9999-12-31",
  )
  expect Workdays.parse(file) fails BadLine { problem: :closed_too_long, .. }
}

type Offset = Int where 0 <= it <= 70
data Closure { start: Offset, more_days: Offset }
type Closures = List<Closure> where it.size <= 4

fn winter_day(offset: Int) -> Date { day("1969-11-01").plus_days(offset) else panic("in range") }

test "any ranges, in any order, close just their days, or else leave too long a gap" (
  closures: Closures,
) {
  lines =
    closures.map(each => "{winter_day(each.start)} to {winter_day(each.start + each.more_days)}")
  var open = List<Int>()
  for offset in -7..150 {
    is_closed = closures.any(each => each.start <= offset <= each.start + each.more_days)
    if winter_day(offset).weekday() <= 5 and not is_closed { open.push(offset) }
  }

  var longest_gap = 0
  for at in 1..open.size { longest_gap = max(longest_gap, open[at] - open[at - 1] - 1) }
  if longest_gap > 60 {
    expect Workdays.parse(lines.join("\n")) fails BadLine { problem: :closed_too_long, .. }
    return
  }

  workdays = Workdays.parse(lines.join("\n"))
  for offset in -7..150 {
    expect workdays.has(winter_day(offset).day_number()) == open.has(offset)
  }
}

test "no file makes it panic" (file: List<u8>) {
  _ = Workdays.parse(file) catch _ { return }
}
