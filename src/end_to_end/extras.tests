// One-off payments.

import server/scenarios { CommandResult, write_file }
import ../helpers { quoted, saved_email }
import ../main { with_tool }
import ./office {
  change, extra, february_to_april, is_refused_for, march, new_order, rent, run_on, saved_digest,
  sent_on, service_charge,
}

test "an extra has a row among its order's others" with scenarios {
  printed = """
    Payments due from 2027-02-01 to 2027-04-30

    Order  Date                  Amount  Payee

    rent   2027-02-28 Sun  GBP 1,250.00  Acme
    rent   2027-03-15 Mon    GBP 200.00  Acme (extra)
    rent   2027-03-31 Wed  GBP 1,250.00  Acme
    rent   2027-04-30 Fri  GBP 1,250.00  Acme

    """
  with_tool(() => {
    expect run_on([sent_on(4, rent()), sent_on(5, service_charge())], february_to_april)
      == CommandResult { stdout: printed }
  })
}

test "extras add up in any order, go to that day's payee, and are never replaced" with scenarios {
  saved = [
    sent_on(4, rent()),
    sent_on(5, extra("rent", "GBP 75.5 on 2027-04-12") + extra("rent", "GBP 200 on 2027-02-10")),
    sent_on(
      6,
      change("rent", "Payee: Birch Estates\nExtra: GBP 2,000.00 on 2027-04-01", "2027-04-01"),
    ),
    sent_on(7, change("rent", "Amount: GBP 1,300.00", "2027-03-01")),
  ]

  printed = """
    Payments due from 2027-02-01 to 2027-04-30

    Order  Date                  Amount  Payee

    rent   2027-02-10 Wed    GBP 200.00  Acme (extra)
    rent   2027-02-28 Sun  GBP 1,250.00  Acme
    rent   2027-03-31 Wed  GBP 1,300.00  Acme
    rent   2027-04-01 Thu  GBP 2,000.00  Birch Estates (extra)
    rent   2027-04-12 Mon     GBP 75.50  Birch Estates (extra)
    rent   2027-04-30 Fri  GBP 1,300.00  Birch Estates

    """
  with_tool(() => {
    expect run_on(saved, february_to_april) == CommandResult { stdout: printed }
  })
}

test "an extra takes the notice of its due date" with scenarios {
  saved = [
    sent_on(4, rent("monthly on the 15th")),
    sent_on(
      5,
      extra("rent", "GBP 200.00 on 2027-03-28") + extra("rent", "GBP 40.00 on 2027-03-30"),
    ),
    sent_on(6, change("rent", "Notice: 3 working days", "2027-03-20")),
  ]

  printed = """
    Payments and reminders from 2027-03-01 to 2027-03-22

    Order  Date            Remind                Amount  Payee

    rent   2027-03-15 Mon  2027-03-12 Fri  GBP 1,250.00  Acme
    rent   2027-03-28 Sun  2027-03-22 Mon    GBP 200.00  Acme (extra)

    """
  with_tool(() => {
    write_file("closed", "2027-03-26\n2027-03-29\n")
    command = "in -o out --from 2027-03-01 --until 2027-03-22 --notice 1 --closed closed"
    expect run_on(saved, command) == CommandResult { stdout: printed }
  })
}

test "one date's extras stay as they were sent, and none comes after a cancellation"
    with scenarios {
  values: List<Text> = [
    "GBP 50 on 2027-03-16",
    "GBP 30 on 2027-02-28",
    "GBP 40 on 2027-03-15",
    "GBP 20 on 2027-02-28",
    "GBP 30 on 2027-02-28",
  ]

  saved = [
    sent_on(4, rent()),
    sent_on(5, "Cancel order: rent\nEffective: 2027-03-15"),
    sent_on(6, values.map(value => extra("rent", value)).join("")),
  ]

  printed = """
    Payments due from 2027-02-01 to 2027-03-31

    Order  Date                        Amount  Payee

    rent   2027-02-28 Sun        GBP 1,250.00  Acme
    rent   2027-02-28 Sun           GBP 30.00  Acme (extra)
    rent   2027-02-28 Sun           GBP 20.00  Acme (extra)
    rent   2027-02-28 Sun           GBP 30.00  Acme (extra)
    rent   2027-03-15 Mon           GBP 40.00  Acme (extra)
    rent   2027-03-15 cancelled

    """
  with_tool(() => {
    expect run_on(saved, "in -o out --from 2027-02-01 --until 2027-03-31")
      == CommandResult { stdout: printed }
    expect saved_digest() == "899fcc40330614d2"
  })
}

test "an extra with no date, or one before its change's, stops the run" with scenarios {
  with_tool(() => {
    for body in [
      extra("rent", "GBP 200.00"),
      change("rent", "Extra: GBP 200.00 on 2027-03-15", "2027-03-16"),
    ] {
      result = run_on([sent_on(4, rent()), sent_on(5, body)], february_to_april)
      expect is_refused_for(result, "email 2")
    }
  })
}

test "an extra outside an instruction stops the run" with scenarios {
  stray = "Change order: rent\nAmount: GBP 1,300.00\n\nExtra: GBP 200.00 on 2027-03-15"
  with_tool(() => {
    result = run_on([sent_on(4, rent()), sent_on(5, stray)], february_to_april)
    expect is_refused_for(result, "email 2")
  })
}

test "an extra counts once, though it's saved twice and quoted" with scenarios {
  body = "Extra copies are in the post.\n\n"
    + extra("cover", "GBP 10 on 2027-02-28")
    + extra("cover", "GBP 20 on 2027-03-01")
    + extra("cover", "GBP 30 on 2027-03-31")
    + extra("cover", "GBP 40 on 2027-04-01")
  rates = new_order("rates", "Council", "80.50", "yearly on the 15th")
  saved = [
    sent_on(4, new_order("cover", "Safe & Sound", "900.00", "yearly on the 15th")),
    sent_on(5, body),
    sent_on(5, body),
    sent_on(6, rates + quoted(extra("cover", "GBP 20.00 on 2027-03-01"))),
  ]

  printed = """
    Payments due from 2027-03-01 to 2027-03-31

    Order  Date               Amount  Payee

    cover  2027-03-01 Mon  GBP 20.00  Safe & Sound (extra)
    cover  2027-03-31 Wed  GBP 30.00  Safe & Sound (extra)

    rates  nothing due

    """
  with_tool(() => {
    expect run_on(saved, march) == CommandResult { stdout: printed }
  })
}

test "an extra that's saved twice counts once, though its From or its Date differs" with scenarios {
  id = "Message-ID: <1@example.com>\n"
  small = extra("rent", "GBP 10.00 on 2027-03-24")
  saved = [
    sent_on(4, rent()),
    sent_on(5, service_charge(), id),
    saved_email("5 Jan 2027 09:00:01 +0000", service_charge(), id)
      .replace("Ann <ann@", "Ann via Accounts <accounts@"),
    sent_on(6, extra("rent", "GBP 35.00 on 2027-03-22")),
    sent_on(6, extra("rent", "GBP 35.00 on 2027-03-22")).replace("<ann@example", "<Ann@Example"),
    sent_on(7, small, "Message-ID: <2@example.com>\n"),
    saved_email("7 Jan 2027 10:00 +0000", small, "Message-ID: <3@example.com>\n"),
  ]

  printed = """
    Payments due from 2027-03-01 to 2027-03-31

    Order  Date                  Amount  Payee

    rent   2027-03-15 Mon    GBP 200.00  Acme (extra)
    rent   2027-03-22 Mon     GBP 35.00  Acme (extra)
    rent   2027-03-24 Wed     GBP 10.00  Acme (extra)
    rent   2027-03-24 Wed     GBP 10.00  Acme (extra)
    rent   2027-03-31 Wed  GBP 1,250.00  Acme

    """
  with_tool(() => {
    expect run_on(saved, march) == CommandResult { stdout: printed }
  })
}
