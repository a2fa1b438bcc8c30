// The days on which the office is open. Days are given by their numbers, as from `Date.day_number`.

import time { Date }

const max_days_closed = 60

// Monday to Friday, except the days in `closed`.
pub type Workdays { closed: Set<Int> = Set() }

pub fn Workdays.new() -> Workdays { Workdays {} }

pub table Problem | message: Str {
  bad_line        | "expected a date such as 2027-03-26, or a range such as 2027-12-24 to 2028-01-03"
  backwards       | "the range ends before it starts"
  closed_too_long | "this makes over 60 days in a row without a working day"
}

pub data BadLine { number: Int, problem: Problem }

BadLine is Shown {
  fn text(self) -> Text { "line {@number}: {@problem.message}" }
}

// Reads a file of closed days. It's taken as bytes, since a comment may be in any encoding.
pub fn Workdays.parse(file: [u8]) -> Workdays {
  var workdays = Workdays()
  for at, line in (file.strip_prefix("\u{feff}") else file).split('\n').list() {
    workdays.add_line(line) catch problem { fail BadLine { number: at + 1, problem } }
  }

  workdays
}

fn Workdays.add_line(edit self, line: [u8]) {
  match line.cut('#').0.words().list() {
    [] => {}
    [date] => @close(parse_day(date), parse_day(date))
    [first, "to", last] => @close(parse_day(first), parse_day(last))
    else => fail Problem.bad_line
  }
}

fn parse_day(text: [u8]) -> Int { (Date.parse(text) else fail Problem.bad_line).day_number() }

fn Workdays.close(edit self, first: Int, last: Int) {
  if last < first { fail Problem.backwards }
  for day in first..last + 1 { @closed.add(day) }

  // Weekends and earlier lines may lengthen it at either end.
  days_closed = @next_after(last) - @on_or_before(first) - 1
  if days_closed > max_days_closed { fail Problem.closed_too_long }
}

// Day 0 was a Thursday.
fn Workdays.has(self, day: Int) -> Bool { (day + 3).floor_mod(7) < 5 and not @closed.has(day) }

// The last working day on or before `day`.
pub fn Workdays.on_or_before(self, day: Int) -> Int {
  var found = day
  while not @has(found) { found -= 1 }
  found
}

fn Workdays.next_after(self, day: Int) -> Int {
  var found = day + 1
  while not @has(found) { found += 1 }
  found
}

// The day that's `count` working days before the working day `day`.
pub fn Workdays.before(self, day: Int, count: Size) -> Int {
  var found = day
  for _ in 0..count { found = @on_or_before(found - 1) }
  found
}

// The day that's `count` working days after `day`.
pub fn Workdays.after(self, day: Int, count: Size) -> Int {
  var found = day
  for _ in 0..count { found = @next_after(found) }
  found
}
