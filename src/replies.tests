test "prose with a date, a time or an address isn't taken for an earlier email" {
  line = each(
    "Please set these up for 2027:",
    "The rent goes up to £1,300.00 in March 2027.",
    "As agreed at 10:30 this morning:",
    "From 2027, send invoices to ann@example.com.",
    "Ann Lee <ann@example.com>, Tel: 020-555-0100",
    "Open 9:00-17:00, since 1985",
  )
  expect find_unquoted_copy([line, "", "Cancel order: a"]) is none
}

test "no text makes it panic" (lines: List<Text>) { _ = find_unquoted_copy(lines) }
