// Which of an order's payments the horizon lists, and when each is reminded.

import time { Date }
import ./notice { NoticeDays }
import ./orders { Horizon, Order, Payment }
import ./workdays { Workdays }

// The office's working days, and its default notice if it has one.
pub data Policy { workdays: Workdays = Workdays(), notice: NoticeDays? = none }

// `pay_by` is none for a payment with no notice.
pub data Listed { payment: Payment, pay_by: Date?, remind_on: Date }

pub fn Listed.has_notice(self) -> Bool { @pay_by is not none }

// `payments` is by due date. Their reminder dates may be in another order, if the notice changes.
// They're frozen so that the reminders can share them.
pub data Listing { order: read Order, payments: List<Frozen<Listed>> }

// A payment whose reminder would come before the calendar's first day.
pub data TooEarly { due: Date }

const last_date = Date { year: 9999, month: 12, day: 31 }

pub fn Listing.new(order: Order, horizon: Horizon, policy: Policy) -> Listing {
  claim if succeeds { result.order == order }

  // Each is a payment that's due anyway, on the same terms, and has the dates that it should.
  claim if succeeds {
    every listed in result.payments {
      order.times_due(listed.payment) > 0
        and policy.has_right_dates(listed)
        and horizon.first <= listed.payment.date
        and listed.remind_on <= horizon.last
    }
  }

  // They're by due date, and none is there more often than it's due.
  claim if succeeds {
    every i in 0..result.payments.size {
      every j in 0..i {
        result.payments[j].payment.date <= result.payments[i].payment.date
      }
    }
  }

  claim if succeeds {
    every payment: Payment {
      times_listed(result.payments, payment) <= order.times_due(payment)
    }
  }

  // None is missed, however far beyond the horizon it's due.
  claim if succeeds {
    every payment: Payment {
      every remind_on: Date {
        if policy.reminds_on(payment, remind_on)
            and horizon.first <= payment.date
            and remind_on <= horizon.last {
          times_listed(result.payments, payment) == order.times_due(payment)
        }
      }
    }
  }

  // Whatever the notice and the closed days, nothing that's due within the horizon drops out.
  claim if succeeds {
    every payment: Payment {
      if horizon.first <= payment.date <= horizon.last {
        times_listed(result.payments, payment) == order.times_due(payment)
      }
    }
  }

  // No reminder comes too late or after a cancellation, and none with notice at a weekend.
  claim if succeeds {
    every listed in result.payments {
      listed.remind_on <= listed.payment.date
        and (every effective in order.cancellations { listed.remind_on <= effective })
        and if listed.pay_by is some(pay_by) {
          listed.remind_on.weekday() <= 5 and pay_by.weekday() <= 5
        }
    }
  }

  // It only fails for a payment that no date in the calendar could remind in time.
  claim if fails {
    any payment: Payment {
      horizon.first <= payment.date
        and order.times_due(payment) > 0
        and every date: Date { not policy.reminds_on(payment, date) }
    }
  }

  // Even with the longest notice, nothing that's due later is reminded within the horizon.
  reach = policy.workdays.after(horizon.last.day_number(), notice.max_days + 1)
  last = Date.from_day_number(min(reach, last_date.day_number()))

  prove every payment: Payment {
    every remind_on: Date {
      if policy.reminds_on(payment, remind_on) and remind_on <= horizon.last {
        payment.date <= last
      }
    }
  } by {
    due_within_reach(policy, horizon.last, reach, payment, remind_on)
  }

  candidates = order.payments(Horizon { first: horizon.first, last })
  var payments = List<Frozen<Listed>>()
  for done, payment in candidates {
    invariant every listed in payments {
      every later in candidates[done..] { listed.payment.date <= later.date }
    }

    invariant every other: Payment {
      times_listed(payments, other) <= candidates[..done].count(each => each == other)
    }

    invariant every other: Payment {
      every remind_on: Date {
        if policy.reminds_on(other, remind_on) and remind_on <= horizon.last {
          times_listed(payments, other) == candidates[..done].count(each => each == other)
        }
      }
    }

    invariant every other: Payment {
      if other.date <= horizon.last {
        times_listed(payments, other) == candidates[..done].count(each => each == other)
      }
    }

    listed = policy.with_dates(payment)
    if listed.remind_on <= horizon.last { payments.push(Frozen.of(listed)) }
  }

  Listing { order, payments }
}

fn Policy.with_dates(self, take payment: Payment) -> Listed {
  claim if succeeds { result.payment == payment and @has_right_dates(result) }

  // It only fails if no date would do, and otherwise no other would.
  claim every date: Date {
    if @reminds_on(payment, date) { succeeds and result.remind_on == date }
  }

  due = payment.date
  days = @notice_for(payment) else return Listed { payment, pay_by: none, remind_on: due }
  pay_by = @workdays.on_or_before(due.day_number())
  earlier = @workdays.before(pay_by, days)
  proof workdays.counts_add_up(@workdays, earlier, pay_by, time.epoch_day(due))
  prove every date: Date {
    if @leaves(date, days, due) { time.epoch_day(date) == earlier }
  } by {
    workdays.later_leaves_fewer(@workdays, earlier, time.epoch_day(date), time.epoch_day(due))
  }

  remind_on = time.DayNumber.of(earlier) else fail TooEarly { due }
  Listed {
    payment,
    pay_by: Date.from_day_number(pay_by),
    remind_on: Date.from_day_number(remind_on),
  }
}

fn Policy.notice_for(self, payment: Payment) -> NoticeDays? {
  match payment.terms.notice {
    :days(days) => days
    :office_default => @notice
  }
}

// What follows says when a payment is to be reminded, for the claims.

spec fn Policy.asked_notice(self, payment: Payment) -> NoticeDays? {
  if payment.terms.notice is :days(own) { own } else { @notice }
}

// Whether `date` is a working day that leaves just `days` more of them until `due`.
spec fn Policy.leaves(self, date: Date, days: Int, due: Date) -> Bool {
  date <= due
    and @workdays.is_working(time.epoch_day(date))
    and @workdays.count_after(time.epoch_day(date), time.epoch_day(due)) == days
}

spec fn Policy.reminds_on(self, payment: Payment, date: Date) -> Bool {
  days = @asked_notice(payment) else return date == payment.date
  @leaves(date, days, payment.date)
}

spec fn Policy.has_right_dates(self, listed: Listed) -> Bool {
  @reminds_on(listed.payment, listed.remind_on)
    and (listed.pay_by is none) == (@asked_notice(listed.payment) is none)
    and if listed.pay_by is some(pay_by) { @leaves(pay_by, 0, listed.payment.date) }
}

spec fn times_listed(payments: [Frozen<Listed>], payment: Payment) -> Int {
  payments.count(listed => listed.payment == payment)
}

proof fn due_within_reach(
  policy: Policy,
  last: Date,
  reach: Int,
  payment: Payment,
  remind_on: Date,
) {
  spec due = time.epoch_day(payment.date)

  require time.epoch_day(last) <= reach
  require policy.workdays.count_after(time.epoch_day(last), reach) > notice.max_days

  claim if policy.reminds_on(payment, remind_on) and remind_on <= last { due <= reach }

  workdays.counts_add_up(policy.workdays, time.epoch_day(remind_on), time.epoch_day(last), reach)

  // So a due date beyond `reach` would leave more working days than any notice asks for.
  workdays.counts_add_up(policy.workdays, time.epoch_day(remind_on), reach, due)
}
