import ./helpers { day, money }

test "an extra is any amount, then on, then a date" {
  amount = each("GBP 200.00", "£1,250", "75.5", "1250.50 EUR", "5 RON")
  expect Extra.parse("{amount} {each("on", "ON")} 2027-03-15")
    == Extra { amount: money(amount), date: day("2027-03-15") }
}

test "any other form is refused" {
  text = each(
    "",
    "GBP 200",
    "GBP 200 on",
    "on 2027-03-15",
    "GBP 200 2027-03-15",
    "GBP 200 from 2027-03-15",
    "GBP 0 on 2027-03-15",
    "GBP -5 on 2027-03-15",
    "1,25 on 2027-03-15",
    "GBP 200 on 15 March 2027",
    "GBP 200 on 2027-02-29",
    "GBP 200 on 2027-03-15 for repairs",
    "GBP 200 on 2027-03-15 on 2027-04-15",
  )
  expect Extra.parse(text) is none
}
