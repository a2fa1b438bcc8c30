fn shown(text: Str) -> Text? { Amount.parse(text).map(amount => "{amount}") }

expect shown("1250") == "1,250.00"
expect shown("0.5") == "0.50"
expect shown("£1,250.00") == "£1,250.00"
expect shown("12.30 €") == "€12.30"
expect shown("GBP 1,234,567.89") == "GBP 1,234,567.89"
expect shown("1250 USD") == "USD 1,250.00"

test "an amount that is unclear, too large or not above zero is refused" {
  expect shown(each("1,25", "1.250", "1.250,00", "1 250", "1,2345", ",250", "1.", ".5", "1.2.3"))
    is none
  expect shown(each("", "GBP", "£5 GBP", "5k", "1e3", "5 mil", "ten", "5 or 6")) is none
  expect shown(each("0", "0.00", "-5", "£-5", "-£5", "99999999999999999999")) is none
}

test "a printed amount reads back the same" (cents: Int) {
  amount = Amount { currency: each("", "£", "GBP"), value: Value.units(cents) }
  expect Amount.parse("{amount}") == if cents > 0 { amount } else { none }
}
