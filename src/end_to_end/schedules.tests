// When payments are due, as their orders are set up, changed and cancelled.

import server/scenarios { CommandResult }
import ../helpers { saved_email }
import ../main { with_tool }
import ./office {
  april_rise, change, gas, january_to_april, march_to_april, new_order, rent, run_on, saved_digest,
  sent_on,
}

test "a leap year's February has the payments for the 29th, the 30th and the 31st" with scenarios {
  opened = rent()
    + new_order("rates", "Council", "200", "monthly on day 30")
    + new_order("licence", "Guild", "45", "yearly from 2028-02-29")
    + new_order("paper", "Quire", "80.50", "every second Friday")
  saved = [sent_on(4, opened)]
  printed = """
    Payments due from 2028-01-31 to 2028-03-31

    Order    Date                  Amount  Payee

    rent     2028-01-31 Mon  GBP 1,250.00  Acme
    rent     2028-02-29 Tue  GBP 1,250.00  Acme
    rent     2028-03-31 Fri  GBP 1,250.00  Acme

    rates    2028-02-29 Tue    GBP 200.00  Council
    rates    2028-03-30 Thu    GBP 200.00  Council

    licence  2028-02-29 Tue     GBP 45.00  Guild

    paper    2028-02-11 Fri     GBP 80.50  Quire
    paper    2028-02-25 Fri     GBP 80.50  Quire
    paper    2028-03-10 Fri     GBP 80.50  Quire
    paper    2028-03-24 Fri     GBP 80.50  Quire

    """
  with_tool(() => {
    expect run_on(saved, "in -o out --from 2028-01-31 --days 61")
      == CommandResult { stdout: printed }
    expect saved_digest() == "9834342c5c1cf4b8"
  })
}

test "moving the day neither doubles a month nor drops one" with scenarios {
  opened = rent("monthly on the 1st")
    + new_order("gas", "Flame", "90", "monthly on the 20th")
    + new_order("phone", "Ring", "40", "monthly on the 10th")
    + new_order("cover", "Safe", "312", "quarterly on the 15th")
  moved = change("rent", "Schedule: monthly on the 15th", "2027-03-10")
    + change("gas", "Schedule: monthly on the 5th", "2027-03-10")
    + change("phone", "Schedule: monthly on the 31st", "2027-03-10")
    + change("cover", "Schedule: quarterly on the 20th", "2027-03-10")
  printed = """
    Payments due from 2027-03-01 to 2027-04-30

    Order  Date                  Amount  Payee

    rent   2027-03-01 Mon  GBP 1,250.00  Acme
    rent   2027-04-15 Thu  GBP 1,250.00  Acme

    gas    2027-03-20 Sat     GBP 90.00  Flame
    gas    2027-04-05 Mon     GBP 90.00  Flame

    phone  2027-03-31 Wed     GBP 40.00  Ring
    phone  2027-04-30 Fri     GBP 40.00  Ring

    cover  2027-04-20 Tue    GBP 312.00  Safe

    """
  with_tool(() => {
    expect run_on([sent_on(4, opened), sent_on(5, moved)], march_to_april)
      == CommandResult { stdout: printed }
  })
}

test "a new frequency keeps the day, unless it says from" with scenarios {
  opened = new_order("cover", "Safe", "312", "quarterly on the 31st")
    + new_order("paper", "Quire", "80", "every Friday")
    + rent("monthly on the 1st")
  changed = change("cover", "Schedule: monthly", "2027-03-10")
    + change("paper", "Schedule: fortnightly", "2027-03-10")
    + change("rent", "Schedule: monthly from 2027-03-15", "2027-03-10")
  printed = """
    Payments due from 2027-03-01 to 2027-04-30

    Order  Date                  Amount  Payee

    cover  2027-03-31 Wed    GBP 312.00  Safe
    cover  2027-04-30 Fri    GBP 312.00  Safe

    paper  2027-03-05 Fri     GBP 80.00  Quire
    paper  2027-03-12 Fri     GBP 80.00  Quire
    paper  2027-03-26 Fri     GBP 80.00  Quire
    paper  2027-04-09 Fri     GBP 80.00  Quire
    paper  2027-04-23 Fri     GBP 80.00  Quire

    rent   2027-03-01 Mon  GBP 1,250.00  Acme
    rent   2027-03-15 Mon  GBP 1,250.00  Acme
    rent   2027-04-15 Thu  GBP 1,250.00  Acme

    """
  with_tool(() => {
    expect run_on([sent_on(4, opened), sent_on(5, changed)], march_to_april)
      == CommandResult { stdout: printed }
  })
}

test "a planned change that a later email replaced is noted" with scenarios {
  gas_rise = change("gas", "Amount: GBP 99", "2027-04-01")
  later = change("rent", "Amount: GBP 1,100", "2027-02-01")
    + change("gas", "Amount: GBP 80", "2027-03-01")
    + gas_rise
  printed = """
    Payments due from 2027-01-07 to 2027-04-30

    Order  Date                  Amount  Payee

    rent   2027-01-31 Sun  GBP 1,250.00  Acme
    rent   2027-02-28 Sun  GBP 1,100.00  Acme
    rent   2027-03-31 Wed  GBP 1,100.00  Acme
    rent   2027-04-30 Fri  GBP 1,100.00  Acme

    gas    2027-02-05 Fri     GBP 90.00  Flame
    gas    2027-03-05 Fri     GBP 80.00  Flame
    gas    2027-04-05 Mon     GBP 99.00  Flame

    Note: a later email replaced the change to rent from 2027-04-01.

    """
  with_tool(() => {
    saved = [sent_on(4, rent() + gas()), sent_on(5, april_rise() + gas_rise), sent_on(6, later)]
    expect run_on(saved, january_to_april) == CommandResult { stdout: printed }
  })
}

test "emails apply by the instant that they were sent, and from their sender's day" with scenarios {
  saved = [
    sent_on(20, "Cancel order: office rent\nEffective: 2027-04-30"),
    saved_email("31 Jan 2027 23:30 -0500", "Change order: OFFICE   RENT\nAmount: GBP 1,300"),
    saved_email("1 Feb 2027 09:00 +0900", "Change order: Office Rent\nAmount: GBP 1,400"),
    sent_on(10, "Cancel order: Office rent\nEffective: 2027-03-31"),
    sent_on(4, new_order("Office rent", "Acme", "1,250", "monthly on the 31st")),
  ]

  printed = """
    Payments due from 2027-01-07 to 2027-05-31

    Order        Date                        Amount  Payee

    Office rent  2027-01-31 Sun        GBP 1,300.00  Acme
    Office rent  2027-02-28 Sun        GBP 1,300.00  Acme
    Office rent  2027-03-31 Wed        GBP 1,300.00  Acme
    Office rent  2027-03-31 cancelled

    Note: a later email replaced the change to Office rent from 2027-02-01.

    """
  with_tool(() => {
    expect run_on(saved, "in -o out --from 2027-01-07 --until 2027-05-31")
      == CommandResult { stdout: printed }
    expect saved_digest() == "ee271c3c35e275f0"
  })
}
