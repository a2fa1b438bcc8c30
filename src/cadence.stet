// Schedules in words, such as "monthly on the 31st" or "every second Friday from 2027-01-08".

import time { Date }
import unicode
import ./schedule { Interval, Rhythm, Schedule, Weekday }

// A schedule as it was written, which may leave its day and its start to be filled in.
pub type Cadence { repeat: Repeat, pub readonly start: Date? }

type Repeat = weeks(Interval, Weekday?) | months(Interval, time.Day?)

const weekday_names: [Str; 7] = [
  "Monday", "Tuesday", "Wednesday", "Thursday", "Friday", "Saturday", "Sunday",
]

pub fn Cadence.parse(text: Str) -> Cadence? {
  (wording, start_text) = normalized(text).cut_text(" from ")
  start: Date? = if start_text is some(written) { try Date.parse(written) } else { none }

  (frequency, day_text) = wording.cut_text(" on ")
  repeat = try parse_frequency(frequency)
  day = day_text else return Cadence { repeat, start }
  match repeat {
    :weeks(interval, none) => Cadence { repeat: :weeks(interval, try parse_weekday(day)), start }
    :weeks(_, some(_)) => none
    :months(interval, _) => Cadence { repeat: :months(interval, try parse_month_day(day)), start }
  }
}

// Whether the rhythm has the interval that was written, and the day too if there was one.
pub spec fn Cadence.describes(self, rhythm: Rhythm) -> Bool {
  match rhythm {
    :weeks(interval, day) => @repeat == :weeks(interval, day) or @repeat == :weeks(interval, none)
    :months(interval, day) =>
      @repeat == :months(interval, day) or @repeat == :months(interval, none)
  }
}

// The interval that was written with the rhythm's day, if it gave no day and counts in the same
// unit.
pub spec fn Cadence.on_day_of(self, rhythm: Rhythm) -> Rhythm? {
  match rhythm {
    :weeks(_, weekday) if @repeat is :weeks(interval, none) => :weeks(interval, weekday)
    :months(_, day) if @repeat is :months(interval, none) => :months(interval, day)
    else => none
  }
}

// Starts on the date after "from", or else on `effective`. A day that was left out is that date's.
pub fn Cadence.schedule(self, effective: Date) -> Schedule {
  claim result.start == (@start else effective) and result.kept is none
  claim @describes(result.rhythm)
  claim match @repeat {
    :weeks(interval, none) => result.rhythm == :weeks(interval, result.start.weekday())
    :months(interval, none) => result.rhythm == :months(interval, result.start.day)
    else => true
  }

  start = @start else effective
  rhythm: Rhythm = match @repeat {
    :weeks(interval, weekday) => :weeks(interval, weekday else start.weekday())
    :months(interval, day) => :months(interval, day else start.day)
  }

  Schedule { start, rhythm }
}

// Whether these words only repeat what an order already does. Starting afresh then would move a
// fortnightly or quarterly payment, when the sender only meant to change its amount.
pub fn Cadence.restates(self, current: Rhythm) -> Bool {
  claim result == (@start is none and @describes(current))

  @start is none and match (@repeat, current) {
    (:weeks(interval, day), :weeks(old_interval, old_day)) =>
      interval == old_interval and (day else old_day) == old_day
    (:months(interval, day), :months(old_interval, old_day)) =>
      interval == old_interval and (day else old_day) == old_day
    else => false
  }
}

// The new day, if that's all that these words change in a rhythm by months.
pub fn Cadence.moved_day(self, current: Rhythm) -> time.Day? {
  claim every day: time.Day {
    (result == day)
      == (@start is none
        and not @describes(current)
        and current is :months(interval, _)
        and @describes(:months(interval, day)))
  }

  match (@repeat, current) {
    (:months(interval, some(day)), :months(old_interval, old_day))
      if @start is none and interval == old_interval and day != old_day => day
    else => none
  }
}

// Fills in a day that was left out from the rhythm that these words replace, unless they say
// "from".
pub fn Cadence.keeping_day(self, current: Rhythm) -> Cadence {
  if @start is not none { return self }
  repeat: Repeat = match (@repeat, current) {
    (:weeks(interval, none), :weeks(_, weekday)) => :weeks(interval, weekday)
    (:months(interval, none), :months(_, day)) => :months(interval, day)
    else => @repeat
  }

  Cadence { repeat, start: none }
}

pub fn describe(rhythm: Rhythm) -> Text {
  match rhythm {
    :weeks(1, weekday) => "every {weekday_names[weekday - 1]}"
    :weeks(interval, weekday) => "every {interval} weeks on {weekday_names[weekday - 1]}"
    :months(1, day) => "monthly on day {day}"
    :months(3, day) => "quarterly on day {day}"
    :months(12, day) => "yearly on day {day}"
    :months(interval, day) => "every {interval} months on day {day}"
  }
}

fn normalized(text: Str) -> Text { unicode.words(text).join(" ").lower_ascii() }

fn parse_frequency(text: Str) -> Repeat? {
  match text.words().list() {
    ["weekly"] => :weeks(1, none)
    ["fortnightly"] => :weeks(2, none)
    ["monthly"] => :months(1, none)
    ["quarterly"] => :months(3, none)
    ["yearly" | "annually"] => :months(12, none)
    ["every", unit] => parse_unit(1, unit)
    ["every", "second" | "other", unit] => parse_unit(2, unit)
    ["every", count, unit] => parse_unit(try Interval.of(try count.parse_digits(10)), unit)
    else => none
  }
}

fn parse_unit(interval: Interval, unit: Str) -> Repeat? {
  match unit {
    "week" | "weeks" => :weeks(interval, none)
    "month" | "months" => :months(interval, none)
    "year" | "years" => :months(try interval.checked_mul(12), none)
    else => :weeks(interval, try parse_weekday(unit))
  }
}

fn parse_weekday(word: Str) -> Weekday? {
  1 + try weekday_names.find_where(name => name.equals_no_case_ascii(word.trim_suffix("s")))
}

fn parse_month_day(text: Str) -> time.Day? {
  match text.words().list() {
    ["the", "last", "day"] => 31
    ["day", digits] => time.Day.of(try digits.parse_digits(10))
    ["the", ordinal] => {
      digits =
        try ["st", "nd", "rd", "th"].filter_map(suffix => ordinal.strip_suffix(suffix)).first()
      time.Day.of(try digits.parse_digits(10))
    }
    else => none
  }
}
