// A standing order, and the reminders that it yields.

import time { Date }
import ./amount { Amount }
import ./schedule { Schedule }

// The email that an instruction came in.
pub data Source { sender: Text, sent: Date }

pub data Terms { payee: Text, amount: Amount, schedule: Schedule, source: Source }
pub data Reminder { date: Date, terms: Terms }

// The days to write reminders for, including both ends.
pub data Horizon { first: Date, last: Date }

pub type Order {
  pub readonly reference: Text,
  pub readonly start: Date,
  original: Terms,
  cancellations: List<Date> = [],
}

pub fn Order.new(reference: Str, start: Date, take terms: Terms) -> Order {
  Order { reference, start, original: terms }
}

pub fn Order.cancel(edit self, effective: Date) {
  claim @cancellations == old @cancellations + [effective]

  // It stops every later reminder, and touches no other.
  claim every date: Date {
    @reminder_on(date) == if date > effective { none } else { (old self).reminder_on(date) }
  }

  @cancellations.push(effective)
}

// The effective date of the earliest cancellation, which is the one that counts.
pub fn Order.last_day(self) -> Date? { @cancellations.min() }

fn Order.reminder_on(self, date: Date) -> Reminder? {
  if date < @start or @cancellations.any(effective => effective < date) { return none }
  if not @original.schedule.falls_on(date) { return none }
  Reminder { date, terms: @original }
}

pub fn Order.reminders(self, horizon: Horizon) -> List<Reminder> {
  // They're in date order, and no two share a date.
  claim every i in 0..result.size {
    every j in 0..i { result[j].date < result[i].date }
  }

  // None comes after any cancellation.
  claim every reminder in result {
    every effective in @cancellations { reminder.date <= effective }
  }

  // They're just the ones that are due within the horizon.
  claim every reminder in result {
    horizon.first <= reminder.date <= horizon.last and @reminder_on(reminder.date) == reminder
  }

  claim every date: Date {
    if horizon.first <= date <= horizon.last and @reminder_on(date) is some(due) { result.has(due) }
  }

  var due = List<Reminder>()
  for number in horizon.first.day_number()..horizon.last.day_number() + 1 {
    invariant every i in 0..due.size { time.epoch_day(due[i].date) < number }
    invariant every i in 0..due.size {
      every j in 0..i { due[j].date < due[i].date }
    }

    invariant every date: Date {
      if horizon.first <= date
          and time.epoch_day(date) < number
          and @reminder_on(date) is some(reminder) {
        due.has(reminder)
      }
    }

    today = Date.from_day_number(number)
    proof time.date_round_trip_from_day(number)
    prove every date: Date {
      if time.epoch_day(date) == number { date == today }
    } by {
      time.epoch_day_round_trip(date)
    }

    if @reminder_on(today) is some(reminder) { due.push(reminder) }
  }

  due
}
