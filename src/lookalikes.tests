test "a heading that's written wrongly is noticed" {
  line = each(
    "Cancel order rent",
    "Cancel: rent",
    "Cancel orders: rent",
    "Cancel order - rent",
    "Cancel order\u{ff1a}rent",
    "Cancel rent",
    "cancel the rent, please.",
    "Cancel:",
    "Cancle: rent",
    "Cancle order rent",
    "Cancel oder: rent",
    "Cancelorder: rent",
    "Cancellation: rent",
    "Canceled: rent",
    "Stop standing order rent",
    "Order: rent",
    "* Cancel order rent",
    "2. Cancel rent",
    "*Cancel order:* rent",
    "Please also cancel this order: rent",
    "Change rent to 1300",
    "New order paper",
  )
  expect classify(line, each("", "Hello,")) == :heading
}

test "a field that's written wrongly is noticed" {
  line = each(
    "Effective date: 2027-04-01",
    "Effective date:",
    "Date effective: 1 April",
    "Efective: April",
    "Effective 1 April",
    "- Effective: 2027-04-01",
    "With effect from: 2027-04-01",
    "Starting: 1 April",
    "To: 2027-06-01",
    "Until 1 June",
    "From 2027-03-01",
    "2027-04-01",
    "New amount: 5",
    "Amount 5",
    "Payee name: Acme",
    "Schedule weekly",
    "Notice: 3 working days",
    "NOTICE :45",
    "*Notice:* -1 days",
    "- Notice: Default.",
    "Extra: GBP 200.00 on 2027-03-15",
    "Extra: the service charge",
    "EXTRA :",
    "*Extra:* 200",
    "PS: one more extra: the service charge",
    "Extras: GBP 200 on 2027-03-15",
    "Exrta: £200 on 15 March",
    "Extra payment: GBP 200 on 2027-03-15",
    "Extra GBP 200 on 2027-03-15",
    "- Extra - GBP 200 on 2027-03-15",
  )
  expect classify(line, each("", "Hello,")) == :field
}

test "greetings, signatures and other prose are let through" {
  line = each(
    "",
    "Hello,",
    "Please set up this order:",
    "Please cancel the paper order, as below.",
    "Here is the new amount for this year: see below.",
    "The payment schedule:",
    "New prices apply this spring.",
    "New address: 12 Mount Street",
    "Order number: 1234",
    "Tel: 555 0100",
    "Confidentiality notice: this email is private",
    "NOTICE:",
    "Notice: we close at 12:30",
    "Notice: defaulters will be charged",
    "Copyright notice: © 2027 Acme",
    "Notice is hereby given",
    "Notice period: 30 days",
    "Note: 3 invoices are attached",
    "Extra copies are in the post",
    "Extra copies were sent on 2027-01-03",
    "Extra copies: 3",
    "Extras: none this month",
    "Extra £20 on top is fine by us",
    "Here is the extra:",
    "To whom it may concern",
    "Cancer Research",
    "Stop by any time.",
    "On 2027-01-04 at 09:00, Ann wrote:",
    "https://example.com/orders",
    "-----Original Message-----",
  )
  expect classify(line, "") is none
}

test "a sentence may wrap at any word, but a label still counts" {
  previous = "As we agreed on the telephone this morning, we would now like to"
  expect classify("cancel the paper order.", previous) is none
  expect classify(each("Cancel order rent", "cancel: rent"), previous) == :heading
}

test "a heading decides what a line is taken for, unless a field with its value is before it" {
  expect classify("PS: one more extra: soon, and then cancel order: gas", "") == :heading
  expect classify("PS: one more extra: GBP 5: cancel order: gas", "") == :field
}

test "a word is near another if one slip parts them" {
  expect is_near(
    each("order", "orders", "border", "orde", "oder", "older", "roder", "ordre"),
    "order",
  )
  expect not is_near(each("", "ord", "ordered", "borders", "elder", "rodre", "odrers"), "order")
}

test "no text makes it panic" (line: Text, previous: Text) { _ = classify(line, previous) }
