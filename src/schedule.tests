import ./helpers { day }

fn dates(rhythm: Rhythm, start: Str, last: Str) -> Text {
  schedule = Schedule { start: day(start), rhythm }
  due = day("2026-01-01").through(day(last)).filter(date => schedule.falls_on(date))
  due.map(date => "{date}").join(" ")
}

test "day 31 lands on the last day of a short month, and then returns" {
  expect dates(:months(1, 31), "2027-01-01", "2027-05-31")
    == "2027-01-31 2027-02-28 2027-03-31 2027-04-30 2027-05-31"
  expect dates(:months(1, 31), "2027-02-28", "2027-03-31") == "2027-02-28 2027-03-31"
  expect dates(:months(1, 30), "2028-01-01", "2028-03-31") == "2028-01-30 2028-02-29 2028-03-30"
}

test "February 29 returns in leap years, and 2100 isn't one" {
  expect dates(:months(12, 29), "2028-02-29", "2032-12-31")
    == "2028-02-29 2029-02-28 2030-02-28 2031-02-28 2032-02-29"
  expect dates(:months(1, 29), "2100-02-01", "2100-03-31") == "2100-02-28 2100-03-29"
}

test "intervals count from the first payment" {
  expect dates(:months(3, 15), "2027-02-15", "2027-09-30") == "2027-02-15 2027-05-15 2027-08-15"
  expect dates(:months(3, 15), "2027-02-16", "2027-09-30") == "2027-03-15 2027-06-15 2027-09-15"
  expect dates(:weeks(2, 5), "2027-01-08", "2027-02-11") == "2027-01-08 2027-01-22 2027-02-05"
  expect dates(:weeks(2, 5), "2027-01-09", "2027-02-11") == "2027-01-15 2027-01-29"
}

test "a huge interval pays once" {
  expect dates(:weeks(Int.max_value(), 1), "2027-01-01", "2030-01-01") == "2027-01-04"
  expect dates(:months(Int.max_value(), 1), "2027-01-02", "2030-01-01") == "2027-02-01"
}

type Offset = Int where 0 <= it <= 1500
type SmallInterval = Int where 1 <= it <= 13

// Walks a calendar, and keeps every nth day that matches.
fn every_nth(days: [Date], n: Int, matches: fn(Date) -> Bool) -> List<Date> {
  var kept = List<Date>()
  for index, date in days.filter(matches) {
    if index % n == 0 { kept.push(date) }
  }

  kept
}

test "agrees with counting off a calendar" (
  offset: Offset,
  interval: SmallInterval,
  weekday: Weekday,
  month_day: time.Day,
) {
  start = day("2026-01-01").plus_days(offset) else panic("in range")
  calendar = day("2025-12-01").through(day("2032-12-31"))
  days = calendar.filter(date => date >= start)

  weekly = Schedule { start, rhythm: :weeks(interval, weekday) }
  expect calendar.filter(date => weekly.falls_on(date))
    == every_nth(days, interval, date => date.weekday() == weekday)

  monthly = Schedule { start, rhythm: :months(interval, month_day) }
  expect calendar.filter(date => monthly.falls_on(date)) == every_nth(days, interval, date => {
    tomorrow = date.plus_days(1) else panic("in range")
    date.day == month_day or (tomorrow.day == 1 and date.day < month_day)
  })
}
