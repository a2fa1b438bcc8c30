// The table of upcoming payments.

import time { Date }
import unicode
import zone
import ./listings { Listing }
import ./orders { Horizon }

const remind_column = 2

pub fn table_of(listings: [Listing], horizon: Horizon) -> Text {
  if listings.is_empty() { return "There are no standing orders.\n" }

  has_notice = listings.any(listing => listing.payments.any(listed => listed.has_notice()))
  var rows: List<List<Text>> = [["Order", "Date", "Amount", "Payee"]]
  var alignments: List<unicode.Align> = [:left, :left, :right, :left]
  if has_notice {
    rows[0].insert(remind_column, "Remind")
    alignments.insert(remind_column, :left)
  }

  for listing in listings {
    rows.push([])
    rows.append(rows_of(listing, horizon, has_notice))
  }

  title = if has_notice { "Payments and reminders" } else { "Payments due" }
  columns = unicode.format_table(rows, alignments)
  "{title} from {horizon.first} to {horizon.last}\n\n{columns}{notes_on(listings, horizon)}"
}

// These follow the table, after a blank line.
fn notes_on(listings: [Listing], horizon: Horizon) -> Text {
  var notes = ""
  for listing in listings {
    order = listing.order
    for date in order.replaced_changes(horizon) {
      notes.add("Note: a later email replaced the change to {order.reference} from {date}.\n")
    }
  }

  if notes.is_empty() { "" } else { "\n{notes}" }
}

// Every order has at least one row, so that staff can see that its emails were read.
fn rows_of(listing: Listing, horizon: Horizon, shows_remind: Bool) -> List<List<Text>> {
  order = listing.order
  var rows = List<List<Text>>()
  for listed in listing.payments {
    payment = listed.payment
    var row: List<Text> = [
      order.reference,
      with_weekday(payment.date),
      "{payment.terms.amount}",
      if payment.is_extra { "{payment.terms.payee} (extra)" } else { payment.terms.payee },
    ]
    if shows_remind { row.insert(remind_column, with_weekday(listed.remind_on)) }
    rows.push(row)
  }

  if order.last_day() is some(last_day) and last_day <= horizon.last {
    rows.push([order.reference, "{last_day} cancelled"])
  } else if rows.is_empty() {
    rows.push([order.reference, "nothing due"])
  }

  rows
}

fn with_weekday(date: Date) -> Text { zone.format("%F %a", date.start_of_day()) }
