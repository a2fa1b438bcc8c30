expect Notice.parse("0 working days") == :days(0)
expect Notice.parse("1 working day") == :days(1)
expect Notice.parse("30 Working Days") == :days(30)
expect Notice.parse("Default") == :office_default

test "any other notice is refused" {
  text = each(
    "",
    "3",
    "3 days",
    "31 working days",
    "-1 working days",
    "1.5 working days",
    "three working days",
    "99999999999999999999 working days",
    "3 working days please",
    "none",
  )
  expect Notice.parse(text) is none
}
