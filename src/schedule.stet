// The days on which a repeating payment falls.

import time { Date }

pub type Interval = Int where it >= 1

// 1 is Monday and 7 is Sunday.
pub type Weekday = Int where 1 <= it <= 7

pub type Rhythm = weeks(Interval, Weekday) | months(Interval, time.Day)

// The first payment is on the first matching day from `start` on, and intervals count from there.
// Each date is worked out from the requested day, and never from the payment before it, so a short
// month can't drag later ones back.
//
// After a move to another day of the month, `kept` is the old date of a month that it came too late
// for.
pub data Schedule { start: Date, rhythm: Rhythm, kept: Date? = none }

pub fn Schedule.falls_on(self, date: Date) -> Bool {
  match @rhythm {
    :weeks(interval, weekday) => {
      if date < @start { return false }
      whole_weeks = time.days_between(@start, date) / 7
      date.weekday() == weekday and whole_weeks % interval == 0
    }
    :months(interval, day) => {
      months = month_number(date) - month_number(@start) - if @start.day > day { 1 } else { 0 }
      months >= 0 and date == @payday_in_month(date, day) and months % interval == 0
    }
  }
}

fn Schedule.payday_in_month(self, date: Date, day: time.Day) -> Date {
  if @kept is some(kept) and month_number(kept) == month_number(date) { return kept }
  date.with_day(day)
}

// The schedule to follow from `effective` on, which pays in the same months, but on `day`.
pub fn Schedule.moved_to(self, day: time.Day, effective: Date) -> Schedule {
  // A payment takes the new day if that isn't before `effective`, and otherwise keeps its date.
  claim every due: Date {
    if due >= effective and @falls_on(due) {
      result.falls_on(if due.with_day(day) >= effective { due.with_day(day) } else { due })
    }
  }

  // There are no other payments: each is its month's only one, and stands for one that was to come.
  claim result.rhythm is :months(_, _)
  claim every date: Date {
    if date >= effective and result.falls_on(date) {
      any due: Date {
        due >= effective and is_same_month(due, date) and @falls_on(due)
      }
    }
  }

  // It's on the new day from then on, unless it starts too late ever to pay.
  claim @start.year == 9999
    or (@rhythm is :months(months, _) and result.rhythm == :months(months, day))
  claim @start.year == 9999 or if result.kept is some(kept) { is_same_month(kept, effective) }

  :months(interval, old_day) = @rhythm else panic("only a schedule by months has a day to move")
  old_date = @payday_in_month(effective, old_day)
  is_in_time = old_date >= effective and effective.with_day(day) >= effective

  // From the 1st, the same month comes first whatever the day. With no such month, it never pays.
  start = @start.with_day(1).plus_months(if @start.day > old_day { 1 } else { 0 }) else return self
  Schedule { start, rhythm: :months(interval, day), kept: if is_in_time { none } else { old_date } }
}

fn month_number(date: Date) -> Int { date.year * 12 + date.month }

pub spec fn is_same_month(a: Date, b: Date) -> Bool { a.year == b.year and a.month == b.month }

pub proof fn pays_once_a_month(schedule: Schedule, a: Date, b: Date) {
  require schedule.rhythm is :months(_, _), schedule.falls_on(a), schedule.falls_on(b)

  claim if is_same_month(a, b) { a == b }
}

// A month has its payment on the requested day, or on its last day if it's too short, whatever the
// months before it were like. The exception is a month that kept its date through a move.
pub proof fn lands_on_requested_or_last_day(
  start: Date,
  interval: Interval,
  day: time.Day,
  kept: Date?,
  date: Date,
) {
  require Schedule { start, rhythm: :months(interval, day), kept }.falls_on(date), kept != date

  claim if day <= time.month_length(date.year, date.month) {
    date.day == day
  } else {
    date.day == time.month_length(date.year, date.month)
  }
}

// A monthly payment never skips a month, however short.
pub proof fn monthly_skips_no_month(start: Date, day: time.Day, date: Date) {
  require start <= date, date.day == min(day, time.month_length(date.year, date.month))

  claim Schedule { start, rhythm: :months(1, day) }.falls_on(date)
}

// After a payment, the others are just those a whole number of intervals later. So a quarterly
// payment is neither skipped nor made twice in a quarter.
pub proof fn months_stay_in_step(
  start: Date,
  interval: Interval,
  day: time.Day,
  paid: Date,
  later: Date,
) {
  require Schedule { start, rhythm: :months(interval, day) }.falls_on(paid), paid <= later

  claim Schedule { start, rhythm: :months(interval, day) }.falls_on(later)
    == (((later.year - paid.year) * 12 + later.month - paid.month) % interval == 0
      and later.day == min(day, time.month_length(later.year, later.month)))
}

// The same holds for weeks, so a fortnightly payment comes every 14 days exactly.
pub proof fn weeks_stay_in_step(
  start: Date,
  interval: Interval,
  weekday: Weekday,
  paid: Date,
  later: Date,
) {
  require Schedule { start, rhythm: :weeks(interval, weekday) }.falls_on(paid), paid <= later

  claim paid.weekday() == weekday
  claim Schedule { start, rhythm: :weeks(interval, weekday) }.falls_on(later)
    == ((time.epoch_day(later) - time.epoch_day(paid)) % (7 * interval) == 0)
}

// Whether a date is the kind of day that was asked for, whatever the interval.
pub spec fn is_requested_day(rhythm: Rhythm, date: Date) -> Bool {
  match rhythm {
    :weeks(_, weekday) => date.weekday() == weekday
    :months(_, day) => date.day == min(day, time.month_length(date.year, date.month))
  }
}

// The first payment is on the first requested day from the start on.
pub proof fn pays_first_on_first_requested_day(schedule: Schedule, first: Date) {
  require schedule.kept is none, schedule.start <= first, is_requested_day(schedule.rhythm, first)
  require every date: Date {
    if schedule.start <= date < first { not is_requested_day(schedule.rhythm, date) }
  }

  claim schedule.falls_on(first)
  claim every date: Date {
    if date < first { not schedule.falls_on(date) }
  }

  near = nearest_requested_day(schedule)
  prove first <= near
}

// No schedule keeps its payee waiting: it pays within its first week, or its first 31 days. That
// leaves out one that starts as the calendar ends.
pub proof fn pays_soon_after_start(schedule: Schedule) {
  require schedule.kept is none, schedule.start.year < 9999

  claim any date: Date {
    schedule.falls_on(date)
      and time.days_between(schedule.start, date)
        < if schedule.rhythm is :weeks(_, _) { 7 } else { 31 }
  }

  near = nearest_requested_day(schedule)
  prove schedule.falls_on(near)
}

spec fn nearest_requested_day(schedule: Schedule) -> Date {
  start = schedule.start
  match schedule.rhythm {
    :weeks(_, weekday) =>
      time.date_of_epoch_day(time.epoch_day(start) + (weekday + 7 - start.weekday()) % 7)
    :months(_, day) => {
      (year, month) = if start.day <= day {
        (start.year, start.month)
      } else if start.month < 12 {
        (start.year, start.month + 1)
      } else {
        (start.year + 1, 1)
      }

      Date.of(year, month, min(day, time.month_length(year, month)))
        else Date { year: 9999, month: 12, day: 31 }
    }
  }
}
