// Which of an order's payments the horizon lists, and when each is reminded.

import time { Date }
import ./notice { NoticeDays }
import ./orders { Horizon, Order, Payment }
import ./workdays { Workdays }

// The office's working days, and its default notice if it has one.
pub data Policy { workdays: Workdays = Workdays(), notice: NoticeDays? = none }

// `pay_by` is none for a payment with no notice.
pub data Listed { payment: Payment, pay_by: Date?, remind_on: Date }

pub fn Listed.has_notice(self) -> Bool { @pay_by is not none }

// `payments` is by due date. Their reminder dates may be in another order, if the notice changes.
// They're frozen so that the reminders can share them.
pub data Listing { order: read Order, payments: List<Frozen<Listed>> }

// A payment whose reminder would come before the calendar's first day.
pub data TooEarly { due: Date }

const last_date = Date { year: 9999, month: 12, day: 31 }

pub fn Listing.new(order: Order, horizon: Horizon, policy: Policy) -> Listing {
  // Even with the longest notice, nothing that's due later is reminded within the horizon.
  reach = policy.workdays.after(horizon.last.day_number(), notice.max_days + 1)
  last = Date.from_day_number(min(reach, last_date.day_number()))

  var payments = List<Frozen<Listed>>()
  for payment in take order.payments(Horizon { first: horizon.first, last }) {
    listed = policy.with_dates(payment)
    if listed.remind_on <= horizon.last { payments.push(Frozen.of(listed)) }
  }

  Listing { order, payments }
}

fn Policy.with_dates(self, take payment: Payment) -> Listed {
  due = payment.date
  days = @notice_for(payment) else return Listed { payment, pay_by: none, remind_on: due }
  pay_by = @workdays.on_or_before(due.day_number())
  remind_on = time.DayNumber.of(@workdays.before(pay_by, days)) else fail TooEarly { due }
  Listed {
    payment,
    pay_by: Date.from_day_number(pay_by),
    remind_on: Date.from_day_number(remind_on),
  }
}

fn Policy.notice_for(self, payment: Payment) -> NoticeDays? {
  match payment.terms.notice {
    :days(days) => days
    :office_default => @notice
  }
}
