// A one-off payment beyond an order's schedule.

import time { Date }
import ./amount { Amount }

pub data Extra { amount: Amount, date: Date }

// Reads `GBP 200.00 on 2027-03-15`.
pub fn Extra.parse(text: Str) -> Extra? {
  (written, some(date)) = cut_at_on(text) else return none
  Extra { amount: try Amount.parse(written), date: try Date.parse(date) }
}

// The text before the word "on", and any after it.
pub fn cut_at_on(text: Str) -> (Str, Str?) {
  at = text.lower_ascii().find_bytes(" on ") else return (text, none)
  (text[..at], text[at + " on ".size..])
}
