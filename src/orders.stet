// A standing order, and the payments that it yields.

import time { Date }
import ./amount { Amount }
import ./extras { Extra }
import ./notice { Notice }
import ./schedule { Schedule }

// The email that an instruction came in.
pub data Source { sender: Text, sent: Date }

pub data Terms {
  payee: Text,
  amount: Amount,
  schedule: Schedule,
  notice: Notice = :office_default,
  source: Source,
}

// An extra has the terms of its date, but for its own amount.
pub data Payment { date: Date, terms: Terms, is_extra: Bool = false }

// A term that is none stays as it was.
pub data Amendment {
  effective: Date,
  payee: Text? = none,
  amount: Amount? = none,
  schedule: Schedule? = none,
  notice: Notice? = none,
  source: Source,
}

// What a change can replace. An extra isn't a term, since extras add up and none replaces another.
pub type Term = payee | amount | schedule | notice

fn Amendment.gives(self, term: Term) -> Bool {
  match term {
    :payee => @payee is not none
    :amount => @amount is not none
    :schedule => @schedule is not none
    :notice => @notice is not none
  }
}

// The days to list payments for, including both ends.
pub data Horizon { first: Date, last: Date }

pub type Order {
  pub readonly reference: Text,
  pub readonly start: Date,
  original: Terms,
  amendments: List<Amendment> = [],       // in the order that they were sent
  pub readonly extras: List<Extra> = [],  // likewise
  pub readonly cancellations: List<Date> = [],
}

pub fn Order.new(reference: Str, start: Date, take terms: Terms) -> Order {
  claim result.reference == reference and result.start == start and result.cancellations.is_empty()
  claim result.extras.is_empty()
  claim every date: Date { result.terms_on(date) == terms }

  Order { reference, start, original: terms }
}

pub fn Order.amend(edit self, take amendment: Amendment) {
  // Before its effective date, no payment is added, removed or altered.
  claim every date: Date {
    if date < amendment.effective { @payment_on(date) == (old self).payment_on(date) }
  }

  // From then on, the terms that it gives apply, and the others are as they would have been.
  claim every date: Date {
    if date >= amendment.effective {
      @terms_on(date).payee == (amendment.payee else (old self).terms_on(date).payee)
        and @terms_on(date).amount == (amendment.amount else (old self).terms_on(date).amount)
        and @terms_on(date).schedule == (amendment.schedule else (old self).terms_on(date).schedule)
        and @terms_on(date).notice == (amendment.notice else (old self).terms_on(date).notice)
        and @terms_on(date).source == amendment.source
    }
  }

  // It can't undo a cancellation, or replace an extra.
  claim @cancellations == old @cancellations and @extras == old @extras

  @amendments.push(amendment)
}

pub fn Order.add_extra(edit self, take extra: Extra) {
  claim @extras == old @extras + [extra]

  // If the order is live that day, it has one more payment, on that day's terms but for the amount.
  claim every payment: Payment {
    @times_due(payment) - (old self).times_due(payment)
      == if payment.is_extra
          and payment.date == extra.date
          and payment.terms == Terms { ..@terms_on(extra.date), amount: extra.amount }
          and @is_live_on(extra.date) {
            1
          } else {
            0
          }
  }

  // No regular payment is added, removed or altered.
  claim every date: Date { @payment_on(date) == (old self).payment_on(date) }

  @extras.push(extra)
}

pub fn Order.cancel(edit self, effective: Date) {
  claim @cancellations == old @cancellations + [effective] and @extras == old @extras

  // It stops every later payment, and touches no other.
  claim every date: Date {
    @payment_on(date) == if date > effective { none } else { (old self).payment_on(date) }
  }

  claim every payment: Payment {
    @times_due(payment) == if payment.date > effective { 0 } else { (old self).times_due(payment) }
  }

  @cancellations.push(effective)
}

// The effective date of the earliest cancellation, which is the one that counts.
pub fn Order.last_day(self) -> Date? {
  claim (result is none) == @cancellations.is_empty()
  claim if result is some(last) {
    @cancellations.has(last) and every effective in @cancellations { last <= effective }
  }

  @cancellations.min()
}

// Each term comes from the last amendment that gives it and has taken effect.
pub fn Order.terms_on(self, date: Date) -> Terms {
  payee = @amendments.last_where(each => each.effective <= date and each.payee is not none)
  amount = @amendments.last_where(each => each.effective <= date and each.amount is not none)
  notice = @amendments.last_where(each => each.effective <= date and each.notice is not none)
  latest = @amendments.last_where(each => each.effective <= date)
  Terms {
    payee: payee?.payee else @original.payee,
    amount: amount?.amount else @original.amount,
    schedule: @schedule_on(date),
    notice: notice?.notice else @original.notice,
    source: latest?.source else @original.source,
  }
}

fn Order.schedule_on(self, date: Date) -> Schedule {
  latest = @amendments.last_where(each => each.effective <= date and each.schedule is not none)
  latest?.schedule else @original.schedule
}

// The effective dates, in order, of the changes that lost a term to a later one with an earlier
// date. A change that's after a cancellation had nothing to lose.
pub fn Order.replaced_changes(self, horizon: Horizon) -> List<Date> {
  last = min(horizon.last, @last_day() else horizon.last)
  var dates =
    Term.all.flat_map(term => @lost_dates(term)).filter(date => horizon.first <= date <= last)
  dates.sort()
  dates.dedup()
  dates
}

// The dates on which an amendment gives the term, and it comes from one with an earlier date.
//
// On any date, the term comes from the last amendment sent that has taken effect. So going from the
// last sent to the first, an amendment loses its date if one that's been passed starts earlier. The
// exception is a date that an even later amendment gave again, and so won back.
fn Order.lost_dates(self, term: Term) -> List<Date> {
  var lost = List<Date>(), won = Set<Date>(), earliest_won: Date? = none
  for amendment in reverse @amendments {
    date = amendment.effective
    if not amendment.gives(term) or won.has(date) { continue }
    if earliest_won is some(rival) and rival < date {
      lost.push(date)
    } else {
      won.add(date)
      earliest_won = date
    }
  }

  lost
}

fn Order.is_live_on(self, date: Date) -> Bool {
  @start <= date and @cancellations.all(effective => date <= effective)
}

// The regular payment. Asking about each date once is what keeps an old and a new schedule from
// both claiming it.
pub fn Order.payment_on(self, date: Date) -> Payment? {
  // A live order is due just when the schedule in effect says so, and on the terms in effect.
  claim (result is not none)
    == (@start <= date
      and (every effective in @cancellations { date <= effective })
      and @terms_on(date).schedule.falls_on(date))
  claim if result is some(payment) { payment == Payment { date, terms: @terms_on(date) } }

  if not @is_live_on(date) or not @schedule_on(date).falls_on(date) { return none }
  Payment { date, terms: @terms_on(date) }
}

// By due date. On one date, the regular payment comes first, and then the extras as they were sent.
pub fn Order.payments(self, horizon: Horizon) -> List<Payment> {
  claim every i in 0..result.size {
    every j in 0..i { result[j].date <= result[i].date }
  }

  // None comes after any cancellation.
  claim every payment in result {
    every effective in @cancellations { payment.date <= effective }
  }

  // They're just the ones that are due within the horizon, each as often as it's due.
  claim every payment: Payment {
    result.count(each => each == payment)
      == if horizon.first <= payment.date <= horizon.last { @times_due(payment) } else { 0 }
  }

  var due = @regular_payments(horizon)
  due.append(@extra_payments(horizon))
  due.sort_by(payment => payment.date)
  due
}

fn Order.extra_payments(self, horizon: Horizon) -> List<Payment> {
  claim every payment: Payment {
    result.count(each => each == payment)
      == if payment.is_extra and horizon.first <= payment.date <= horizon.last {
        @times_due(payment)
      } else {
        0
      }
  }

  var due = List<Payment>()
  for done, extra in @extras {
    invariant every payment: Payment {
      due.count(each => each == payment)
        == if @allows_extra(payment) and horizon.first <= payment.date <= horizon.last {
          times_asked(@extras[..done], payment)
        } else {
          0
        }
    }

    if horizon.first <= extra.date <= horizon.last and @is_live_on(extra.date) {
      terms = Terms { ..@terms_on(extra.date), amount: extra.amount }
      due.push(Payment { date: extra.date, terms, is_extra: true })
    }
  }

  due
}

fn Order.regular_payments(self, horizon: Horizon) -> List<Payment> {
  // They're in date order, and no two share a date.
  claim every i in 0..result.size {
    every j in 0..i { result[j].date < result[i].date }
  }

  // They're just the ones that are due within the horizon.
  claim every payment in result {
    horizon.first <= payment.date <= horizon.last and @payment_on(payment.date) == payment
  }

  claim every date: Date {
    if horizon.first <= date <= horizon.last and @payment_on(date) is some(due) { result.has(due) }
  }

  var due = List<Payment>()
  for number in horizon.first.day_number()..horizon.last.day_number() + 1 {
    // All that's found so far is earlier than today, and nothing earlier has been missed.
    invariant every i in 0..due.size { time.epoch_day(due[i].date) < number }

    invariant every date: Date {
      if horizon.first <= date
          and time.epoch_day(date) < number
          and @payment_on(date) is some(payment) {
        due.has(payment)
      }
    }

    today = Date.from_day_number(number)
    proof time.date_round_trip_from_day(number)

    if @payment_on(today) is some(payment) { due.push(payment) }
  }

  due
}

// What follows says what an order owes, for the claims.

// Two extras may be just alike, and then both are due.
pub spec fn Order.times_due(self, payment: Payment) -> Int {
  if @payment_on(payment.date) == payment { return 1 }
  if @allows_extra(payment) { times_asked(@extras, payment) } else { 0 }
}

// An extra is due while its order is live, and has that day's terms but for the amount.
spec fn Order.allows_extra(self, payment: Payment) -> Bool {
  payment.is_extra
    and @start <= payment.date
    and (every effective in @cancellations { payment.date <= effective })
    and payment.terms == Terms { ..@terms_on(payment.date), amount: payment.terms.amount }
}

spec fn times_asked(asked: [Extra], payment: Payment) -> Int {
  asked.count(extra => extra.date == payment.date and extra.amount == payment.terms.amount)
}
