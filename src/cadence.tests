import ./helpers { day }

fn parsed(text: Str) -> Cadence { Cadence.parse(text) else panic("a test's schedule is valid") }

// 2027-01-07 is a Thursday.
fn rhythm(text: Str) -> Rhythm { parsed(text).schedule(day("2027-01-07")).rhythm }

test "each way of writing a schedule" {
  expect rhythm(each("monthly on the 31st", "Every  month on day 31", "monthly on the last day"))
    == :months(1, 31)
  expect rhythm(
    each(
      "every second Friday",
      "every other friday",
      "fortnightly on Fridays",
      "every 2 weeks on Friday",
    )
  ) == :weeks(2, 5)
  expect rhythm(each("every Tuesday", "weekly on Tuesday")) == :weeks(1, 2)
  expect rhythm("every 6 months on the 2nd") == :months(6, 2)
  expect rhythm("every 2 years on the 3rd") == :months(24, 3)
}

test "a day that is left out comes from the start" {
  expect rhythm("weekly") == :weeks(1, 4)
  expect rhythm("quarterly") == :months(3, 7)
  expect parsed("annually from 2028-02-29").schedule(day("2027-01-07"))
    == Schedule { start: day("2028-02-29"), rhythm: :months(12, 29) }
}

test "anything else is refused" {
  expect Cadence.parse(
    each(
      "",
      "sometimes",
      "biweekly",
      "every",
      "every 0 weeks",
      "every -1 weeks",
      "every 3 days",
      "every 999999999999999999 years",
      "every second Friday of the month",
      "every Friday on Monday",
      "monthly on Friday",
      "weekly on the 3rd",
      "monthly on the 32nd",
      "monthly on day 0",
      "monthly on the 1st and the 15th",
      "monthly from March",
      "monthly from 2027-02-30",
    )
  ) is none
}

test "only the same schedule, with no new start, is a restatement" {
  expect parsed(each("quarterly", "every 3 months on the 15th")).restates(:months(3, 15))
  expect parsed(each("fortnightly", "every second Friday")).restates(:weeks(2, 5))
  expect not parsed(
    each("monthly", "quarterly on the 16th", "every 3 weeks", "quarterly from 2027-02-15")
  ).restates(:months(3, 15))
  expect not parsed(each("weekly", "every second Monday")).restates(:weeks(2, 5))
}

test "a description reads back as the same rhythm" (original: Rhythm) {
  expect rhythm(describe(original)) == original
}
