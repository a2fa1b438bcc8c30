// The table of upcoming payments.

import unicode
import zone
import ./listings { Listing }
import ./orders { Horizon }

pub fn table_of(listings: [Listing], horizon: Horizon) -> Text {
  if listings.is_empty() { return "There are no standing orders.\n" }

  var rows: List<List<Text>> = [["Order", "Date", "Amount", "Payee"]]
  for listing in listings {
    rows.push([])
    rows.append(rows_of(listing, horizon))
  }

  columns = unicode.format_table(rows, [:left, :left, :right, :left])
  "Payments due from {horizon.first} to {horizon.last}\n\n{columns}{notes_on(listings, horizon)}"
}

// These follow the table, after a blank line.
fn notes_on(listings: [Listing], horizon: Horizon) -> Text {
  var notes = ""
  for listing in listings {
    order = listing.order
    for date in order.replaced_changes(horizon) {
      notes.add("Note: a later email replaced the change to {order.reference} from {date}.\n")
    }
  }

  if notes.is_empty() { "" } else { "\n{notes}" }
}

// Every order has at least one row, so that staff can see that its emails were read.
fn rows_of(listing: Listing, horizon: Horizon) -> List<List<Text>> {
  order = listing.order
  var rows = List<List<Text>>()
  for listed in listing.payments {
    payment = listed.payment
    date = zone.format("%F %a", payment.date.start_of_day())
    rows.push([order.reference, date, "{payment.terms.amount}", payment.terms.payee])
  }

  if order.last_day() is some(last_day) and last_day <= horizon.last {
    rows.push([order.reference, "{last_day} cancelled"])
  } else if rows.is_empty() {
    rows.push([order.reference, "nothing due"])
  }

  rows
}
