// The days on which a repeating payment falls.

import time { Date }

pub type Interval = Int where it >= 1

// 1 is Monday and 7 is Sunday.
pub type Weekday = Int where 1 <= it <= 7

pub type Rhythm = weeks(Interval, Weekday) | months(Interval, time.Day)

// The first payment is on the first matching day from `start` on, and intervals count from there.
// Each date is worked out from the requested day, and never from the payment before it, so a short
// month can't drag later ones back.
pub data Schedule { start: Date, rhythm: Rhythm }

pub fn Schedule.falls_on(self, date: Date) -> Bool {
  if date < @start { return false }

  match @rhythm {
    :weeks(interval, weekday) => {
      whole_weeks = time.days_between(@start, date) / 7
      date.weekday() == weekday and whole_weeks % interval == 0
    }
    :months(interval, day) => {
      first_month = month_number(@start) + if @start.day > day { 1 } else { 0 }
      date == date.with_day(day) and (month_number(date) - first_month) % interval == 0
    }
  }
}

fn month_number(date: Date) -> Int { date.year * 12 + date.month }
