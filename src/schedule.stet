// The days on which a repeating payment falls.

import time { Date }

pub type Interval = Int where it >= 1

// 1 is Monday and 7 is Sunday.
pub type Weekday = Int where 1 <= it <= 7

pub type Rhythm = weeks(Interval, Weekday) | months(Interval, time.Day)

// The first payment is on the first matching day from `start` on, and intervals count from there.
// Each date is worked out from the requested day, and never from the payment before it, so a short
// month can't drag later ones back.
pub data Schedule { start: Date, rhythm: Rhythm }

pub fn Schedule.falls_on(self, date: Date) -> Bool {
  if date < @start { return false }

  match @rhythm {
    :weeks(interval, weekday) => {
      whole_weeks = time.days_between(@start, date) / 7
      date.weekday() == weekday and whole_weeks % interval == 0
    }
    :months(interval, day) => {
      first_month = month_number(@start) + if @start.day > day { 1 } else { 0 }
      date == date.with_day(day) and (month_number(date) - first_month) % interval == 0
    }
  }
}

fn month_number(date: Date) -> Int { date.year * 12 + date.month }

// A month has its payment on the requested day, or on its last day if it's too short, whatever the
// months before it were like.
pub proof fn lands_on_requested_or_last_day(
  start: Date,
  interval: Interval,
  day: time.Day,
  date: Date,
) {
  require Schedule { start, rhythm: :months(interval, day) }.falls_on(date)

  claim if day <= time.month_length(date.year, date.month) {
    date.day == day
  } else {
    date.day == time.month_length(date.year, date.month)
  }
}

// A monthly payment never skips a month, however short.
pub proof fn monthly_skips_no_month(start: Date, day: time.Day, date: Date) {
  require start <= date, date.day == min(day, time.month_length(date.year, date.month))

  claim Schedule { start, rhythm: :months(1, day) }.falls_on(date)
}

// After a payment, the others are just those a whole number of intervals later. So a quarterly
// payment is neither skipped nor made twice in a quarter.
pub proof fn months_stay_in_step(
  start: Date,
  interval: Interval,
  day: time.Day,
  paid: Date,
  later: Date,
) {
  require Schedule { start, rhythm: :months(interval, day) }.falls_on(paid), paid <= later

  claim Schedule { start, rhythm: :months(interval, day) }.falls_on(later)
    == (((later.year - paid.year) * 12 + later.month - paid.month) % interval == 0
      and later.day == min(day, time.month_length(later.year, later.month)))
}

// The same holds for weeks, so a fortnightly payment comes every 14 days exactly.
pub proof fn weeks_stay_in_step(
  start: Date,
  interval: Interval,
  weekday: Weekday,
  paid: Date,
  later: Date,
) {
  require Schedule { start, rhythm: :weeks(interval, weekday) }.falls_on(paid), paid <= later

  claim paid.weekday() == weekday
  claim Schedule { start, rhythm: :weeks(interval, weekday) }.falls_on(later)
    == ((time.epoch_day(later) - time.epoch_day(paid)) % (7 * interval) == 0)
}

// Whether a date is the kind of day that was asked for, whatever the interval.
pub spec fn is_requested_day(rhythm: Rhythm, date: Date) -> Bool {
  match rhythm {
    :weeks(_, weekday) => date.weekday() == weekday
    :months(_, day) => date.day == min(day, time.month_length(date.year, date.month))
  }
}

// The first payment is on the first requested day from the start on.
pub proof fn pays_first_on_first_requested_day(schedule: Schedule, first: Date) {
  require schedule.start <= first, is_requested_day(schedule.rhythm, first)
  require every date: Date {
    if schedule.start <= date < first { not is_requested_day(schedule.rhythm, date) }
  }

  claim schedule.falls_on(first)
  claim every date: Date {
    if date < first { not schedule.falls_on(date) }
  }

  near = nearest_requested_day(schedule)
  prove first <= near
}

// No schedule keeps its payee waiting: it pays within its first week, or its first 31 days. That
// leaves out one that starts as the calendar ends.
pub proof fn pays_soon_after_start(schedule: Schedule) {
  require schedule.start.year < 9999

  claim any date: Date {
    schedule.falls_on(date)
      and time.days_between(schedule.start, date)
        < if schedule.rhythm is :weeks(_, _) { 7 } else { 31 }
  }

  near = nearest_requested_day(schedule)
  prove schedule.falls_on(near)
}

spec fn nearest_requested_day(schedule: Schedule) -> Date {
  start = schedule.start
  match schedule.rhythm {
    :weeks(_, weekday) =>
      time.date_of_epoch_day(time.epoch_day(start) + (weekday + 7 - start.weekday()) % 7)
    :months(_, day) => {
      (year, month) = if start.day <= day {
        (start.year, start.month)
      } else if start.month < 12 {
        (start.year, start.month + 1)
      } else {
        (start.year + 1, 1)
      }

      Date.of(year, month, min(day, time.month_length(year, month)))
        else Date { year: 9999, month: 12, day: 31 }
    }
  }
}
