// The office's standing orders, built up one instruction at a time.

import time { Date }
import unicode
import ./cadence { Cadence }
import ./instructions { Instruction }
import ./orders { Amendment, Order, Source, Terms }
import ./schedule { Schedule }

// The keys are references, with differences of case taken out.
pub type Book { by_key: Map<Text, Order> = Map() }

pub type Conflict = reference_in_use(Text) | unknown_order(Text)

Conflict is Shown {
  fn text(self) -> Text {
    match self {
      :reference_in_use(reference) => "there is already an order called \"{reference}\""
      :unknown_order(reference) => "no earlier email sets up an order called \"{reference}\""
    }
  }
}

pub fn Book.new() -> Book { Book {} }

// In the order that they were set up.
pub fn Book.orders(self) -> List<Order> { @by_key.values() }

// Instructions have to be applied in the order that they were sent.
pub fn Book.apply(edit self, instruction: Instruction, source: Source) {
  reference = instruction.reference
  key = unicode.name_key(reference)
  effective = effective_date(instruction, source.sent)
  match instruction.action {
    :open(payee, amount, cadence) => {
      if @by_key.has(key) { fail Conflict.reference_in_use(reference) }
      terms = Terms { payee, amount, schedule: cadence.schedule(effective), source }
      @by_key[key] = Order(reference, effective, terms)
    }
    :change(changes) => {
      edit order = @by_key.get(key) else fail Conflict.unknown_order(reference)
      schedule = changes.cadence.map(cadence => changed_schedule(order, cadence, effective))
      order.amend(Amendment {
        effective,
        payee: changes.payee,
        amount: changes.amount,
        schedule,
        source,
      })
    }
    :cancel => {
      edit order = @by_key.get(key) else fail Conflict.unknown_order(reference)
      order.cancel(effective)
    }
  }
}

// With no Effective line, it's the day that the email was sent. A schedule that starts later delays
// that, or else "monthly from June" would stop the old schedule's payments in the meantime.
fn effective_date(instruction: Instruction, sent: Date) -> Date {
  schedule_start: Date? = match instruction.action {
    :open(_, _, cadence) => cadence.start
    :change(changes) => changes.cadence?.start
    :cancel => none
  }

  instruction.effective else max(sent, schedule_start else sent)
}

fn changed_schedule(order: Order, cadence: Cadence, effective: Date) -> Schedule {
  start = max(effective, order.start)
  current = order.terms_on(start).schedule
  if cadence.restates(current.rhythm) { current } else { cadence.schedule(start) }
}
