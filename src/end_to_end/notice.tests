// When payments are reminded, with notice and closed days.

import server/scenarios { CommandResult, read_file, run_command, write_file }
import ../helpers { quoted }
import ../main { with_tool }
import ./office {
  change, february, gas, is_refused_for, january, january_to_april, march_to_april, new_order, rent,
  run_on, saved_subjects, sent_on,
}

fn with_notice(instruction: Str, notice: Str) -> Text {
  "{instruction.trim_end()}\nNotice: {notice}\n\n"
}

test "the office's notice adds a Remind column" with scenarios {
  printed = """
    Payments and reminders from 2027-01-07 to 2027-03-31

    Order  Date            Remind                Amount  Payee

    rent   2027-01-31 Sun  2027-01-27 Wed  GBP 1,250.00  Acme
    rent   2027-02-28 Sun  2027-02-24 Wed  GBP 1,250.00  Acme
    rent   2027-03-31 Wed  2027-03-29 Mon  GBP 1,250.00  Acme

    """
  with_tool(() => {
    expect run_on([sent_on(1, rent())], "in -o out --from 2027-01-07 --until 2027-03-31 --notice 2")
      == CommandResult { stdout: printed }

    // There's no such column when nothing is listed.
    expect run_command("in -o out --from 2027-01-07 --days 1 --notice 2").stdout
      == run_command("in -o out --from 2027-01-07 --days 1").stdout
  })
}

test "an order's own notice overrides the office's" with scenarios {
  opened = with_notice(rent(), "3 working days")
    + new_order("gas", "Flame", "50.00", "monthly on the 29th")
  printed = """
    Payments and reminders from 2027-03-01 to 2027-04-30

    Order  Date            Remind                Amount  Payee

    rent   2027-03-31 Wed  2027-03-24 Wed  GBP 1,250.00  Acme
    rent   2027-04-30 Fri  2027-04-27 Tue  GBP 1,250.00  Acme

    gas    2027-03-29 Mon  2027-03-25 Thu     GBP 50.00  Flame
    gas    2027-04-29 Thu  2027-04-29 Thu     GBP 50.00  Flame

    """
  with_tool(() => {
    write_file("closed", "# Bank holidays\n2027-03-29  # Easter Monday\n\n2027-03-26\n")
    saved = [sent_on(1, opened)]
    expect run_on(saved, "{march_to_april} --closed closed") == CommandResult { stdout: printed }
  })
}

test "a payment is listed from its due date, and until its reminder's" with scenarios {
  opened = new_order("rates", "Council", "200.00", "monthly on the 2nd")
    + new_order("water", "Aqua", "30.00", "monthly on the 4th").replace("01-01", "03-01")
    + rent()
  printed = """
    Payments and reminders from 2027-02-01 to 2027-02-26

    Order  Date            Remind                Amount  Payee

    rates  2027-02-02 Tue  2027-01-28 Thu    GBP 200.00  Council
    rates  2027-03-02 Tue  2027-02-25 Thu    GBP 200.00  Council

    water  nothing due

    rent   2027-02-28 Sun  2027-02-23 Tue  GBP 1,250.00  Acme

    """
  with_tool(() => {
    expect run_on([sent_on(1, opened)], "in -o out --from 2027-02-01 --until 2027-02-26 --notice 3")
      == CommandResult { stdout: printed }
  })
}

test "a payment takes the terms and the notice of its due date" with scenarios {
  opened = rent("monthly on the 1st") + new_order("gas", "Flame", "50.00", "monthly on the 1st")
  saved = [
    sent_on(1, opened),
    sent_on(
      4,
      change("rent", "Amount: GBP 1,300.00", "2027-03-01")
        + "Cancel order: gas\nEffective: 2027-02-28",
    ),
    sent_on(5, change("rent", "Notice: 10 working days", "2027-04-15")),
    sent_on(
      6,
      change("rent", "Notice: 5 working days", "2027-04-01")
        + change("rent", "Notice: default", "2027-06-01"),
    ),
  ]

  printed = """
    Payments and reminders from 2027-02-01 to 2027-06-01

    Order  Date                  Remind                Amount  Payee

    rent   2027-02-01 Mon        2027-01-27 Wed  GBP 1,250.00  Acme
    rent   2027-03-01 Mon        2027-02-24 Wed  GBP 1,300.00  Acme
    rent   2027-04-01 Thu        2027-03-25 Thu  GBP 1,300.00  Acme
    rent   2027-05-01 Sat        2027-04-23 Fri  GBP 1,300.00  Acme
    rent   2027-06-01 Tue        2027-05-27 Thu  GBP 1,300.00  Acme

    gas    2027-02-01 Mon        2027-01-27 Wed     GBP 50.00  Flame
    gas    2027-02-28 cancelled

    Note: a later email replaced the change to rent from 2027-04-15.

    """
  with_tool(() => {
    expect run_on(saved, "in -o out --from 2027-02-01 --until 2027-06-01 --notice 3")
      == CommandResult { stdout: printed }
  })
}

test "a longer notice may remind of a later payment first, or along with an earlier one"
    with scenarios {
  opened = new_order("paper", "Quire", "80", "every Friday")
  longer = change("paper", "Notice: 15 working days", "2027-02-20")
  with_tool(() => {
    saved = [sent_on(1, opened + longer)]
    expect run_on(saved, "in -o out --from 2027-02-01 --until 2027-02-12").exit_code == 0
    expect saved_subjects() == [
      "Due 2027-02-05: GBP 80.00 to Quire (paper) and 1 more",
      "Due 2027-02-12: GBP 80.00 to Quire (paper) and 1 more",
    ]

    file = read_file("out") else panic("the reminders were saved")
    expect file.contains("Pay it by Friday 5 March") and not file.contains("19 February")
  })
}

test "over Christmas, two payments share a reminder and keep their own rows" with scenarios {
  cleaner = new_order("cleaner", "Spick & Span", "90.00", "every Friday")
  printed = """
    Payments and reminders from 2027-12-13 to 2027-12-31

    Order    Date            Remind             Amount  Payee

    cleaner  2027-12-17 Fri  2027-12-16 Thu  GBP 90.00  Spick & Span
    cleaner  2027-12-24 Fri  2027-12-22 Wed  GBP 90.00  Spick & Span
    cleaner  2027-12-31 Fri  2027-12-22 Wed  GBP 90.00  Spick & Span

    """
  with_tool(() => {
    write_file("closed", "2027-12-24 to 2028-01-03\n2027-12-27\n")
    command = "in -o out --from 2027-12-13 --until 2027-12-31 --notice 1 --closed closed"
    expect run_on([sent_on(1, cleaner)], command) == CommandResult { stdout: printed }
    expect saved_subjects() == [
      "Due 2027-12-17: GBP 90.00 to Spick & Span (cleaner)",
      "Due 2027-12-24: GBP 90.00 to Spick & Span (cleaner) and 1 more",
    ]

    // The next run may replace them.
    expect run_command(january).exit_code == 0
  })
}

test "changes of notice are held to date order, and copies of them to their value" with scenarios {
  three_days = change("rent", "Notice: 3 working days", "2027-03-01")
  with_tool(() => {
    earlier = change("rent", "Notice: default", "2027-02-01")
    out_of_order = sent_on(4, rent() + gas() + three_days + earlier)
    expect is_refused_for(run_on([out_of_order], january_to_april), "undoes")

    saved = sent_on(4, rent() + gas() + three_days)
    reply = sent_on(5, change("gas", "Amount: GBP 95", "2027-03-01") + quoted(three_days))
    other_value = reply.replace("3 working", "4 working")
    expect is_refused_for(run_on([saved, other_value], january_to_april), "rent")
    same_value = reply.replace("working days", "WORKING DAY")
    expect run_on([saved, same_value], january_to_april).exit_code == 0
  })
}

test "a notice outside an instruction stops the run, and a footer doesn't" with scenarios {
  opened =
    with_notice(rent(), "1 working day") + new_order("gas", "Flame", "50.00", "monthly on the 20th")
  footer = """
    Thanks,
    Pat

    Confidentiality notice: this email is private.

    NOTICE: please consider the environment.

    Note: the lease was renewed.
    """
  printed = """
    Payments and reminders from 2027-02-01 to 2027-02-28

    Order  Date            Remind                Amount  Payee

    rent   2027-02-28 Sun  2027-02-25 Thu  GBP 1,250.00  Acme

    gas    2027-02-20 Sat  2027-02-20 Sat     GBP 50.00  Flame

    """
  with_tool(() => {
    stray = sent_on(1, "{rent()}Notice: 3 working days")
    result = run_on([stray], "in -o out --from 2027-01-07 --until 2027-03-31")
    expect is_refused_for(result, "Notice")
    expect run_on([sent_on(1, opened + footer)], february) == CommandResult { stdout: printed }
  })
}
