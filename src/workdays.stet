// The days on which the office is open. Days are given by their numbers, as from `Date.day_number`.

import time { Date }

const max_days_closed = 60

// Monday to Friday, except the days in `closed`.
pub type Workdays { closed: Set<Int> = Set() }

pub fn Workdays.new() -> Workdays { Workdays {} }

pub table Problem | message: Str {
  bad_line        | "expected a date such as 2027-03-26, or a range such as 2027-12-24 to 2028-01-03"
  backwards       | "the range ends before it starts"
  closed_too_long | "this makes over 60 days in a row without a working day"
}

pub data BadLine { number: Int, problem: Problem }

BadLine is Shown {
  fn text(self) -> Text { "line {@number}: {@problem.message}" }
}

// Reads a file of closed days. It's taken as bytes, since a comment may be in any encoding.
pub fn Workdays.parse(file: [u8]) -> Workdays {
  var workdays = Workdays()
  for at, line in (file.strip_prefix("\u{feff}") else file).split('\n').list() {
    workdays.add_line(line) catch problem { fail BadLine { number: at + 1, problem } }
  }

  workdays
}

fn Workdays.add_line(edit self, line: [u8]) {
  match line.cut('#').0.words().list() {
    [] => {}
    [date] => @close(parse_day(date), parse_day(date))
    [first, "to", last] => @close(parse_day(first), parse_day(last))
    else => fail Problem.bad_line
  }
}

fn parse_day(text: [u8]) -> Int { (Date.parse(text) else fail Problem.bad_line).day_number() }

fn Workdays.close(edit self, first: Int, last: Int) {
  if last < first { fail Problem.backwards }
  for day in first..last + 1 { @closed.add(day) }

  // Weekends and earlier lines may lengthen it at either end.
  days_closed = @next_after(last) - @on_or_before(first) - 1
  if days_closed > max_days_closed { fail Problem.closed_too_long }
}

fn Workdays.has(self, day: Int) -> Bool {
  claim result == @is_working(day)

  (day + 3).floor_mod(7) < 5 and not @closed.has(day)  // Day 0 was a Thursday.
}

// The last working day on or before `day`.
pub fn Workdays.on_or_before(self, day: Int) -> Int {
  claim result <= day and @is_working(result) and @count_after(result, day) == 0

  var found = day
  while not @has(found) {
    proof counts_add_up(self, found - 1, found, day)
    found -= 1
  }

  found
}

fn Workdays.next_after(self, day: Int) -> Int {
  claim day < result and @count_after(day, result) == 1

  var found = day + 1
  while not @has(found) {
    invariant day < found and @count_after(day, found - 1) == 0

    found += 1
  }

  found
}

// The day that's `count` working days before the working day `day`.
pub fn Workdays.before(self, day: Int, count: Size) -> Int {
  proved require @is_working(day)
  claim result <= day and @is_working(result) and @count_after(result, day) == count

  var found = day
  for done in 0..count {
    invariant found <= day and @is_working(found) and @count_after(found, day) == done

    found = @on_or_before(found - 1)
  }

  found
}

// The day that's `count` working days after `day`.
pub fn Workdays.after(self, day: Int, count: Size) -> Int {
  claim day <= result and @count_after(day, result) == count

  var found = day
  for done in 0..count {
    invariant day <= found and @count_after(day, found) == done

    later = @next_after(found)
    proof counts_add_up(self, day, found, later)
    found = later
  }

  found
}

// What follows says what a working day is, for the claims.

// Day 4 was a Monday.
pub spec fn Workdays.is_working(self, day: Int) -> Bool {
  (day - 4).floor_mod(7) <= 4 and not @closed.has(day)
}

pub proof fn works_monday_to_friday(workdays: Workdays, date: Date) {
  claim workdays.is_working(date.day_number())
    == (date.weekday() <= 5 and not workdays.closed.has(date.day_number()))
}

// How many working days come after `day`, up to and including `last`.
pub spec fn Workdays.count_after(self, day: Int, last: Int) -> Int {
  decreases last - day
  claim result >= 0

  if last <= day { return 0 }
  @count_after(day, last - 1) + if @is_working(last) { 1 } else { 0 }
}

pub proof fn counts_add_up(workdays: Workdays, first: Int, middle: Int, last: Int) {
  decreases last - middle
  claim if first <= middle <= last {
    workdays.count_after(first, last)
      == workdays.count_after(first, middle) + workdays.count_after(middle, last)
  }

  if middle < last { counts_add_up(workdays, first, middle, last - 1) }
}

// So only one working day has a given number of them left until `last`.
pub proof fn later_leaves_fewer(workdays: Workdays, earlier: Int, later: Int, last: Int) {
  claim if earlier < later <= last and workdays.is_working(later) {
    workdays.count_after(later, last) < workdays.count_after(earlier, last)
  }
}
