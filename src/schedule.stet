// The days on which a repeating payment falls.

import time { Date }

pub type Interval = Int where it >= 1

// 1 is Monday and 7 is Sunday.
pub type Weekday = Int where 1 <= it <= 7

pub type Rhythm = weeks(Interval, Weekday) | months(Interval, time.Day)

// The first payment is on the first matching day from `start` on, and intervals count from there.
// Each date is worked out from the requested day, and never from the payment before it, so a short
// month can't drag later ones back.
pub data Schedule { start: Date, rhythm: Rhythm }

pub fn Schedule.falls_on(self, date: Date) -> Bool {
  if date < @start { return false }

  match @rhythm {
    :weeks(interval, weekday) => {
      whole_weeks = time.days_between(@start, date) / 7
      date.weekday() == weekday and whole_weeks % interval == 0
    }
    :months(interval, day) => {
      first_month = month_number(@start) + if @start.day > day { 1 } else { 0 }
      date == date.with_day(day) and (month_number(date) - first_month) % interval == 0
    }
  }
}

fn month_number(date: Date) -> Int { date.year * 12 + date.month }

// A month has its payment on the requested day, or on its last day if it's too short, whatever the
// months before it were like.
pub proof fn lands_on_requested_or_last_day(
  start: Date,
  interval: Interval,
  day: time.Day,
  date: Date,
) {
  require Schedule { start, rhythm: :months(interval, day) }.falls_on(date)

  claim if day <= time.month_length(date.year, date.month) {
    date.day == day
  } else {
    date.day == time.month_length(date.year, date.month)
  }
}

// A monthly payment never skips a month, however short.
pub proof fn monthly_skips_no_month(start: Date, day: time.Day, date: Date) {
  require start <= date, date.day == min(day, time.month_length(date.year, date.month))

  claim Schedule { start, rhythm: :months(1, day) }.falls_on(date)
}

// After a payment, the others are just those a whole number of intervals later. So a quarterly
// payment is neither skipped nor made twice in a quarter.
pub proof fn months_stay_in_step(
  start: Date,
  interval: Interval,
  day: time.Day,
  paid: Date,
  later: Date,
) {
  require Schedule { start, rhythm: :months(interval, day) }.falls_on(paid), paid <= later

  claim Schedule { start, rhythm: :months(interval, day) }.falls_on(later)
    == (((later.year - paid.year) * 12 + later.month - paid.month) % interval == 0
      and later.day == min(day, time.month_length(later.year, later.month)))
}

// The same holds for weeks, so a fortnightly payment comes every 14 days exactly.
pub proof fn weeks_stay_in_step(
  start: Date,
  interval: Interval,
  weekday: Weekday,
  paid: Date,
  later: Date,
) {
  require Schedule { start, rhythm: :weeks(interval, weekday) }.falls_on(paid), paid <= later

  claim paid.weekday() == weekday
  claim Schedule { start, rhythm: :weeks(interval, weekday) }.falls_on(later)
    == ((time.epoch_day(later) - time.epoch_day(paid)) % (7 * interval) == 0)
}
