// Sums of money, as people write them.

import unicode

type Value = Decimal(2)

// The currency is a code such as GBP, a sign such as £, or empty if the sender gave none.
pub type Amount { currency: Text, value: Value }

Amount is Shown {
  fn text(self) -> Text {
    space = if is_code(@currency) { " " } else { "" }
    "{@currency}{space}{@value.text().with_commas()}"
  }
}

// Reads `1250`, `£1,250.00`, `GBP 1250.50` or `1250 GBP`. Returns none unless it's above zero.
pub fn Amount.parse(text: Str) -> Amount? {
  (before, rest) = unicode.split_prefix_where(text, c => not is_in_number(c))
  (number, after) = unicode.split_prefix_where(rest, is_in_number)
  if not before.is_empty() and not after.is_empty() { return none }

  currency = unicode.trim(if before.is_empty() { after } else { before })
  if not (currency.is_empty() or is_code(currency) or is_sign(currency)) { return none }
  if not is_unambiguous(number) { return none }

  value = try Value.read(number.replace(",", ""))
  if value <= 0 { return none }
  Amount { currency, value }
}

fn is_in_number(c: Char) -> Bool { c is '0'..='9' | ',' | '.' }

fn is_code(currency: Str) -> Bool {
  currency.size == 3 and currency.bytes.all(b => b is 'A'..='Z')
}

fn is_sign(currency: Str) -> Bool {
  currency.char_list() is [sign] and unicode.category(sign).label == "Sc"
}

// Much of the world swaps the comma and the point, so 1,25 and 1.250 are refused and not guessed
// at.
fn is_unambiguous(number: Str) -> Bool {
  (whole, fraction) = number.cut('.')
  if fraction is some(digits) and (digits.size is not 1..=2 or digits.has(',')) { return false }

  groups = whole.split(',').list()
  if groups.size == 1 { return not whole.is_empty() }
  groups[0].size is 1..=3 and groups[1..].all(group => group.size == 3)
}
