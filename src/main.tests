// Tests the command line, by running the real main on a simulated machine. The other tests that
// run it are in end_to_end/, by subject.

import time
import server/scenarios { CommandResult, read_file, run_command, write_file }
import ./end_to_end/office { january, office_mail, refusal, rent, run_on, sent_on }
import ./helpers { saved_email }

// Runs the scene on a machine whose file `in` starts out with `office_mail`.
pub fn with_tool(scene: fn()) {
  mail = office_mail()
  scenarios.run(main, autostart: false, files: [("in", mail.bytes)], scene)
}

const office_table = """
  Payments due from 2027-01-01 to 2027-03-31

  Order  Date                        Amount  Payee

  rent   2027-01-31 Sun        GBP 1,250.00  Acme
  rent   2027-02-28 Sun        GBP 1,250.00  Acme
  rent   2027-03-31 Wed        GBP 1,300.00  Acme

  paper  2027-01-08 Fri              £80.50  Quire Ltd
  paper  2027-01-22 Fri              £80.50  Quire Ltd
  paper  2027-01-22 cancelled

  cover  nothing due

  """

test "prints each order's dates and amounts" with scenarios {
  with_tool(() => {
    expect run_command("in -o out --from 2027-01-01 --until 2027-03-31")
      == CommandResult { stdout: office_table }
    expect run_command("in -o out --from 2027-01-01 --days 90")
      == CommandResult { stdout: office_table }
    write_file("empty", "")
    expect run_command("empty -o out")
      == CommandResult { stdout: "There are no standing orders.\n" }
  })
}

test "the horizon is a year from today unless it's chosen" with scenarios {
  with_tool(() => {
    today = time.date(Clock.now())
    last = today.plus_days(364) else panic("in range")
    expect run_command("in -o out").stdout.starts_with("Payments due from {today} to {last}\n")
  })
}

test "--closed alone means --notice 0" with scenarios {
  with_tool(() => {
    write_file("closed", "")
    result = run_command("{january} --closed closed")
    expect result.stdout.contains("2027-01-31 Sun        2027-01-29 Fri")
    expect result == run_command("{january} --notice 0")
  })
}

test "a bad horizon or input file exits with 2" with scenarios {
  with_tool(() => {
    expect run_command("in -o out --from 2027-02-01 --until 2027-01-31")
      == refusal(2, "--until is before the first day, 2027-02-01")
    expect run_command("in -o out --days 9223372036854775807")
      == refusal(2, "the horizon runs past the year 9999")
    expect run_command("in -o out --days 0").exit_code == 2
    expect run_command("in -o out --days 5 --until 2099-01-01").exit_code == 2
    expect run_command("absent -o out") == refusal(2, "absent: no such file or folder")
    write_file("notes", "Pay the rent.\n")
    expect run_command("notes -o out") == refusal(
      2,
      "notes: the file isn't an mbox, because it doesn't begin with a From line that ends in LF or CR LF",
    )
  })
}

test "a bad notice or file of closed days exits with 2, and writes nothing" with scenarios {
  with_tool(() => {
    for days in ["-1", "31", "2.5", "default", "99999999999999999999"] {
      expect run_command("{january} --notice {days}").exit_code == 2
    }

    command = "{january} --closed closed"
    expect run_command(command) == refusal(2, "closed: no such file or folder")
    write_file("closed", "# Bank holidays\n2027-03-26\n29/03/2027\n")
    expect run_command(command) == refusal(
      2,
      "closed: line 3: expected a date such as 2027-03-26, or a range such as 2027-12-24 to 2028-01-03",
    )
    write_file("closed", "2027-03-29 to 2027-03-26")
    expect run_command(command) == refusal(2, "closed: line 1: the range ends before it starts")
    write_file("closed", "2030-01-01 to 2030-01-31\n2030-02-01 to 2030-03-01")
    expect run_command(command)
      == refusal(2, "closed: line 2: this makes over 60 days in a row without a working day")

    ancient = saved_email("1 Jan 0000 09:00 +0000", rent().replace("2027", "0000"))
    expect run_on([ancient], "in -o out --from 0000-01-01 --notice 30")
      == refusal(2, "the reminder for 0000-01-31 would be dated before the year 0")
    expect read_file("out") is none
  })
}

test "an email that can't be used exits with 1, and leaves the reminders alone" with scenarios {
  with_tool(() => {
    expect run_command(january).exit_code == 0
    before = read_file("out")
    write_file("in", office_mail() + sent_on(7, "Cancel order: rent\nEffective: soon"))
    expect run_command("in -o out") == CommandResult {
      exit_code: 1,
      stderr: """
        reminders: email 4 ("Orders"): "Effective: soon": expected a real date, written as 2027-03-31
        reminders: nothing was written: correct or delete those emails, and run this again

        """,
    }

    expect read_file("out") == before
  })
}
