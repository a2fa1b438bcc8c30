// The table of upcoming payments.

import time { Date }
import unicode
import zone
import ./listings { Listed, Listing }
import ./orders { Horizon }

table Column | title: Str | alignment: unicode.Align {
  order      | "Order"    | :left
  date       | "Date"     | :left
  remind     | "Remind"   | :left
  amount     | "Amount"   | :right
  payee      | "Payee"    | :left
}

pub fn table_of(listings: [Listing], horizon: Horizon) -> Text {
  if listings.is_empty() { return "There are no standing orders.\n" }

  has_notice = listings.any(listing => listing.payments.any(listed => listed.has_notice()))
  columns = Column.all.filter(column => has_notice or column is not :remind)
  var rows: List<List<Text>> = [columns.map(column => "{column.title}")]
  for listing in listings {
    rows.push([])
    rows.append(rows_of(listing, horizon, columns))
  }

  title = if has_notice { "Payments and reminders" } else { "Payments due" }
  lines = unicode.format_table(rows, columns.map(column => column.alignment))
  "{title} from {horizon.first} to {horizon.last}\n\n{lines}{notes_on(listings, horizon)}"
}

// These follow the table, after a blank line.
fn notes_on(listings: [Listing], horizon: Horizon) -> Text {
  var notes = ""
  for listing in listings {
    order = listing.order
    for date in order.replaced_changes(horizon) {
      notes.add("Note: a later email replaced the change to {order.reference} from {date}.\n")
    }
  }

  if notes.is_empty() { "" } else { "\n{notes}" }
}

// Every order has at least one row, so that staff can see that its emails were read.
fn rows_of(listing: Listing, horizon: Horizon, columns: [Column]) -> List<List<Text>> {
  order = listing.order
  var rows =
    listing.payments.map(listed => columns.map(column => column.cell(order.reference, listed)))
  if order.last_day() is some(last_day) and last_day <= horizon.last {
    rows.push([order.reference, "{last_day} cancelled"])
  } else if rows.is_empty() {
    rows.push([order.reference, "nothing due"])
  }

  rows
}

fn Column.cell(self, reference: Str, listed: Listed) -> Text {
  payment = listed.payment
  match self {
    :order => reference
    :date => with_weekday(payment.date)
    :remind => with_weekday(listed.remind_on)
    :amount => "{payment.terms.amount}"
    :payee => if payment.is_extra { "{payment.terms.payee} (extra)" } else { payment.terms.payee }
  }
}

fn with_weekday(date: Date) -> Text { zone.format("%F %a", date.start_of_day()) }
