// The office's standing orders, built up one instruction at a time.

import time { Date }
import unicode
import ./cadence { Cadence }
import ./extras { Extra }
import ./instructions { Changes, Instruction }
import ./orders { Amendment, Order, Payment, Source, Terms }
import ./schedule { Schedule, is_same_month }

// The keys are references, with differences of case taken out.
pub type Book { by_key: Map<Text, Order> = Map() }
  // No order is dropped, and a cancellation is final.
  claim every method {
    every key, was in old @by_key {
      @by_key.get(key) is some(order)
        and every effective in was.cancellations { order.cancellations.has(effective) }
    }
  }

pub type Conflict =
  | reference_in_use(Text)
  | unknown_order(Text)
  | early_extra(due: Date, earliest: Date)

Conflict is Shown {
  fn text(self) -> Text {
    match self {
      :reference_in_use(reference) => "there is already an order called \"{reference}\""
      :unknown_order(reference) => "no earlier email sets up an order called \"{reference}\""
      :early_extra(due, earliest) => "the extra on {due} is too early: the change and its order aren't both in effect until {earliest}"
    }
  }
}

pub fn Book.new() -> Book {
  claim result.by_key.is_empty()

  Book {}
}

// In the order that they were set up.
pub fn Book.orders(self) -> List<Order> {
  claim result.size == @by_key.size and every _, order in @by_key { result.has(order) }

  @by_key.values()
}

pub spec fn Book.order_called(self, reference: Str) -> Order? {
  @by_key.get(unicode.name_key(reference))
}

// The order is in the book, and if this cancels it, so is that.
pub spec fn Book.honors(self, instruction: Instruction, sent: Date) -> Bool {
  @order_called(instruction.reference) is some(order)
    and if instruction.action is :cancel {
      order.cancellations.has(instruction.effective else sent)
    }
}

// Instructions have to be applied in the order that they were sent.
pub fn Book.apply(edit self, instruction: Instruction, source: Source) {
  spec name = unicode.name_key(instruction.reference)
  spec day = takes_effect(instruction, source.sent)

  // A new order needs a free name, and anything else needs an order. An extra can't come before its
  // change or its order takes effect. Nothing else is refused.
  claim fails
    == ((instruction.action is :open(_, _, _, _)) == (old @by_key).has(name)
      or (instruction.action is :change(changes)
        and changes.extra is some(extra)
        and (old @by_key).get(name) is some(was)
        and (extra.date < day or extra.date < was.start)))
  claim if fails { identical(self, old self) }

  // The other orders are left alone.
  claim every other: Text {
    other == name or @by_key.get(other) == (old @by_key).get(other)
  }

  // The order that it names gets what it asks for, from its own effective date.
  claim if succeeds {
    @by_key.get(name) is some(order) and match instruction.action {
      :open(payee, amount, cadence, notice) => order.reference == instruction.reference
        and is_opened(order, day, Terms {
          payee,
          amount,
          schedule: cadence.schedule(day),
          notice,
          source,
        })
      :change(changes) =>
        (old @by_key).get(name) is some(was) and is_changed(was, order, day, changes, source)
      :cancel => (old @by_key).get(name) is some(was) and is_cancelled(was, order, day)
    }
  }

  reference = instruction.reference
  key = unicode.name_key(reference)
  effective = instruction.effective_date(source.sent)
  match instruction.action {
    :open(payee, amount, cadence, notice) => {
      if @by_key.has(key) { fail Conflict.reference_in_use(reference) }
      terms = Terms { payee, amount, schedule: cadence.schedule(effective), notice, source }
      @by_key[key] = Order(reference, effective, terms)
    }
    :change(changes) => {
      edit order = @by_key.get(key) else fail Conflict.unknown_order(reference)
      if changes.extra is some(extra) {
        earliest = max(effective, order.start)
        if extra.date < earliest { fail Conflict.early_extra(extra.date, earliest) }
        order.add_extra(extra)
      }

      schedule = changes.cadence.map(cadence => changed_schedule(order, cadence, effective))
      order.amend(Amendment {
        effective,
        payee: changes.payee,
        amount: changes.amount,
        schedule,
        notice: changes.notice,
        source,
      })
    }
    :cancel => {
      edit order = @by_key.get(key) else fail Conflict.unknown_order(reference)
      order.cancel(effective)
    }
  }
}

fn changed_schedule(order: Order, cadence: Cadence, effective: Date) -> Schedule {
  start = max(effective, order.start)
  current = order.terms_on(start).schedule
  if cadence.restates(current.rhythm) { return current }
  if cadence.moved_day(current.rhythm) is some(day) { return current.moved_to(day, start) }
  cadence.keeping_day(current.rhythm).schedule(start)
}

// What follows says what an instruction means, for the claims of `Book.apply`.

pub spec fn takes_effect(instruction: Instruction, sent: Date) -> Date {
  if instruction.effective is some(given) { return given }
  match instruction.action {
    :open(_, _, cadence, _) if cadence.start is some(start) and start > sent => start
    :change(changes) if changes.cadence?.start is some(start) and start > sent => start
    else => sent
  }
}

spec fn is_opened(order: Order, effective: Date, terms: Terms) -> Bool {
  order.start == effective
    and order.cancellations.is_empty()
    and order.extras.is_empty()
    and every date: Date {
      order.payment_on(date)
        == if date >= effective and terms.schedule.falls_on(date) {
          Payment { date, terms }
        } else {
          none
        }
    }
}

spec fn is_cancelled(was: Order, now: Order, effective: Date) -> Bool {
  now.reference == was.reference
    and now.start == was.start
    and now.cancellations == was.cancellations + [effective]
    and now.extras == was.extras
    and every date: Date {
      now.terms_on(date) == was.terms_on(date)
        and now.payment_on(date) == if date > effective { none } else { was.payment_on(date) }
    }
}

spec fn is_changed(
  was: Order,
  now: Order,
  effective: Date,
  changes: Changes,
  source: Source,
) -> Bool {
  now.reference == was.reference
    and now.start == was.start
    and now.cancellations == was.cancellations
    and (if changes.extra is some(extra) {
      now.extras == was.extras + [extra] and extra.date >= effective and extra.date >= was.start
    } else {
      now.extras == was.extras
    })
    and every date: Date {
      if date < effective {
        now.terms_on(date) == was.terms_on(date) and now.payment_on(date) == was.payment_on(date)
      } else {
        now.terms_on(date) == Terms {
          payee: changes.payee else was.terms_on(date).payee,
          amount: changes.amount else was.terms_on(date).amount,
          schedule: if changes.cadence is some(cadence) {
            schedule_after(was, cadence, effective)
          } else {
            was.terms_on(date).schedule
          },
          notice: changes.notice else was.terms_on(date).notice,
          source,
        }
      }
    }
}

// A schedule that's only repeated keeps its dates, and one with only a new day keeps its months.
// Any other starts afresh once the order has begun, on the old day if it gives no day or start.
spec fn schedule_after(was: Order, cadence: Cadence, effective: Date) -> Schedule {
  first_day = if effective < was.start { was.start } else { effective }
  in_effect = was.terms_on(first_day).schedule
  is_repeated = cadence.start is none and cadence.describes(in_effect.rhythm)
  if is_repeated { return in_effect }
  if cadence.moved_day(in_effect.rhythm) is some(day) { return in_effect.moved_to(day, first_day) }
  if cadence.start is none and cadence.on_day_of(in_effect.rhythm) is some(rhythm) {
    return Schedule { start: first_day, rhythm }
  }

  cadence.schedule(first_day)
}

// Whatever a change gives, no payment of either kind is added, removed or altered before its date.
pub proof fn change_leaves_earlier_payments(
  was: Order,
  now: Order,
  effective: Date,
  changes: Changes,
  source: Source,
  payment: Payment,
) {
  require is_changed(was, now, effective, changes, source), payment.date < effective

  claim now.times_due(payment) == was.times_due(payment)
}

// With or without its extra, a change gives the same regular payments.
pub proof fn extra_leaves_regular_payments(
  was: Order,
  with_extra: Order,
  without: Order,
  effective: Date,
  changes: Changes,
  source: Source,
  date: Date,
) {
  require is_changed(was, with_extra, effective, changes, source)
  require is_changed(was, without, effective, Changes { ..changes, extra: none }, source)

  claim with_extra.payment_on(date) == without.payment_on(date)
}

// An extra alone leaves each regular payment with its date, payee and amount.
pub proof fn lone_extra_moves_nothing(
  was: Order,
  now: Order,
  effective: Date,
  extra: Extra,
  source: Source,
  date: Date,
) {
  require is_changed(was, now, effective, Changes { extra }, source)

  claim (now.payment_on(date) is none) == (was.payment_on(date) is none)
  claim if now.payment_on(date) is some(later) and was.payment_on(date) is some(earlier) {
    later.terms.payee == earlier.terms.payee and later.terms.amount == earlier.terms.amount
  }
}

// Moving the day neither takes away a month's payment nor gives it one. That leaves out a month
// that a cancellation cuts short, and an order whose planned schedule the move replaces.
pub proof fn moving_the_day_keeps_each_month(
  was: Order,
  now: Order,
  effective: Date,
  changes: Changes,
  source: Source,
  new_day: time.Day,
  date: Date,
) {
  spec first_day = if effective < was.start { was.start } else { effective }
  spec in_effect = was.terms_on(first_day).schedule

  require is_changed(was, now, effective, changes, source)
  require changes.cadence is some(cadence) and cadence.moved_day(in_effect.rhythm) == new_day
  require every later: Date {
    if later >= first_day { was.terms_on(later).schedule == in_effect }
  }

  require every last in was.cancellations { date.with_day(31) <= last }

  claim if date < first_day { now.payment_on(date) == was.payment_on(date) }
  claim is_due_in_month(now, date, first_day) == is_due_in_month(was, date, first_day)

  // What's left of the month has just the one.
  claim every other: Date {
    if first_day <= date < other and is_same_month(date, other) {
      now.payment_on(date) is none or now.payment_on(other) is none
    }
  }

  moved = in_effect.moved_to(new_day, first_day)
  prove every due: Date {
    if due >= first_day and is_same_month(due, date) {
      (was.payment_on(due) is not none) == in_effect.falls_on(due)
        and (now.payment_on(due) is not none) == moved.falls_on(due)
    }
  }
}

spec fn is_due_in_month(order: Order, month: Date, first_day: Date) -> Bool {
  any date: Date {
    date >= first_day and is_same_month(date, month) and order.payment_on(date) is not none
  }
}
