// These tests run the real main on a simulated machine.
import sim
import server/scenarios {
  CommandResult, check_all_or_nothing, check_concurrent, read_file, run_command, write_file,
}
import ./emails
import ./helpers { folder_data, quoted, saved_email }

fn office_mail() -> Text {
  paper = "New order: paper\nPayee: Quire Ltd\nAmount: £80.5\nSchedule: every second Friday"
  cover = "New order: cover\nPayee: Safe Co\nAmount: £300\nSchedule: quarterly from 2027-06-01"
  sent_on(4, "{rent()}{paper}\n\n{cover}")
    + sent_on(5, change("rent", "Amount: GBP 1,300", "2027-03-01"))
    + sent_on(6, "Cancel order: paper\nEffective: 2027-01-22")
}

fn with_tool(scene: fn()) {
  mail = office_mail()
  scenarios.run(main, autostart: false, files: [("in", mail.bytes)], scene)
}

fn refusal(exit_code: Int, message: Str) -> CommandResult {
  CommandResult { exit_code, stderr: "reminders: {message}\n" }
}

const january = "in -o out --from 2027-01-01 --until 2027-01-31"
const february = "in -o out --from 2027-02-01 --until 2027-02-28"
const march = "in -o out --from 2027-03-01 --until 2027-03-31"
const january_to_april = "in -o out --from 2027-01-07 --until 2027-04-30"
const february_to_april = "in -o out --from 2027-02-01 --until 2027-04-30"
const march_to_april = "in -o out --from 2027-03-01 --until 2027-04-30"

const office_table = """
  Payments due from 2027-01-01 to 2027-03-31

  Order  Date                        Amount  Payee

  rent   2027-01-31 Sun        GBP 1,250.00  Acme
  rent   2027-02-28 Sun        GBP 1,250.00  Acme
  rent   2027-03-31 Wed        GBP 1,300.00  Acme

  paper  2027-01-08 Fri              £80.50  Quire Ltd
  paper  2027-01-22 Fri              £80.50  Quire Ltd
  paper  2027-01-22 cancelled

  cover  nothing due

  """

test "prints each order's dates and amounts" with scenarios {
  with_tool(() => {
    expect run_command("in -o out --from 2027-01-01 --until 2027-03-31")
      == CommandResult { stdout: office_table }
    expect run_command("in -o out --from 2027-01-01 --days 90")
      == CommandResult { stdout: office_table }
    write_file("empty", "")
    expect run_command("empty -o out")
      == CommandResult { stdout: "There are no standing orders.\n" }
  })
}

test "the horizon is a year from today unless it's chosen" with scenarios {
  with_tool(() => {
    today = time.date(Clock.now())
    last = today.plus_days(364) else panic("in range")
    expect run_command("in -o out").stdout.starts_with("Payments due from {today} to {last}\n")
  })
}

test "a bad horizon or input file exits with 2" with scenarios {
  with_tool(() => {
    expect run_command("in -o out --from 2027-02-01 --until 2027-01-31")
      == refusal(2, "--until is before the first day, 2027-02-01")
    expect run_command("in -o out --days 9223372036854775807")
      == refusal(2, "the horizon runs past the year 9999")
    expect run_command("in -o out --days 0").exit_code == 2
    expect run_command("in -o out --days 5 --until 2099-01-01").exit_code == 2
    expect run_command("absent -o out") == refusal(2, "absent: no such file or folder")
    write_file("notes", "Pay the rent.\n")
    expect run_command("notes -o out") == refusal(
      2,
      "notes: the file isn't an mbox, because it doesn't begin with a From line that ends in LF or CR LF",
    )
  })
}

test "an email that can't be used exits with 1, and leaves the reminders alone" with scenarios {
  with_tool(() => {
    expect run_command(january).exit_code == 0
    before = read_file("out")
    write_file("in", office_mail() + sent_on(7, "Cancel order: rent\nEffective: soon"))
    expect run_command("in -o out") == CommandResult {
      exit_code: 1,
      stderr: """
        reminders: email 4 ("Orders"): "Effective: soon": expected a real date, written as 2027-03-31
        reminders: nothing was written: correct or delete those emails, and run this again

        """,
    }

    expect read_file("out") == before
  })
}

test "a paragraph that's nearly an instruction stops the run, even after a good one"
    with scenarios {
  with_tool(() => {
    for rest in [
      "\nCancel order rent",
      "\nCancel: rent",
      "\nCancel orders: rent",
      "\nEffective date: 2027-04-01",
      "From: 2027-03-01\nTo: 2027-06-01\n\nCancel order: rent",
    ] {
      body = "Change order: cover\nAmount: £310\n{rest}"
      write_file("in", office_mail() + sent_on(7, body))
      result = run_command(january)
      expect result.exit_code == 1 and result.stdout == "" and read_file("out") is none
      line = rest.trim().lines()[0]
      expect result.stderr.starts_with("reminders: email 4 (\"Orders\"): \"{line}\": ")
    }
  })
}

fn saved_subjects() -> List<Text> {
  file = read_file("out") else panic("the reminders were saved")
  mbox.parse(file).map(message => emails.subject(message.bytes))
}

test "each run replaces the last run's reminders" with scenarios {
  with_tool(() => {
    expect run_command(february).exit_code == 0
    expect saved_subjects() == ["Due 2027-02-28: GBP 1,250.00 to Acme (rent)"]
    expect run_command(january).exit_code == 0
    expect saved_subjects() == [
      "Due 2027-01-08: £80.50 to Quire Ltd (paper)",
      "Due 2027-01-22: £80.50 to Quire Ltd (paper)",
      "Due 2027-01-31: GBP 1,250.00 to Acme (rent)",
    ]
  })
}

test "a file that holds anything but reminders is never replaced" with scenarios {
  with_tool(() => {
    kept = "holds something other than reminders, so it wasn't replaced"
    expect run_command("in -o in") == refusal(3, "in {kept}")
    expect read_file("in") == office_mail()

    expect run_command(january).exit_code == 0
    reminders = read_file("out") else panic("the reminders were saved")
    for contents in [reminders + office_mail(), "my notes\n"] {
      write_file("out", contents)
      expect run_command(january) == refusal(3, "out {kept}")
      expect read_file("out") == contents
    }
  })
}

test "a reply to a reminder, or a forwarded one, counts as other mail" with scenarios {
  with_tool(() => {
    expect run_command(january).exit_code == 0
    reminders = read_file("out") else panic("the reminders were saved")
    reminder = mbox.parse(reminders)[0].bytes.utf8_lossy()
    for headers in ["", "Content-Type: message/rfc822\n", "X-Status: D\n"] {
      other = sent_on(9, reminder, headers)
      for contents in [other + reminders, reminders + other + reminders] {
        write_file("out", contents)
        expect run_command(january)
          == refusal(3, "out holds something other than reminders, so it wasn't replaced")
        expect read_file("out") == contents
      }
    }
  })
}

test "reminders that a mail program has marked are still replaced" with scenarios {
  with_tool(() => {
    expect run_command(january).exit_code == 0
    reminders = read_file("out") else panic("the reminders were saved")
    write_file("out", reminders.replace("\nSubject:", "\nStatus: RO\nSubject:"))
    expect run_command(january).exit_code == 0 and read_file("out") == reminders
  })
}

test "whatever fails, the reminders are the old ones or the new ones" with scenarios {
  with_tool(() => {
    expect run_command(january).exit_code == 0
    check_all_or_nothing(february)
  })
}

test "two runs at once act as if one ran after the other" with scenarios {
  with_tool(() => check_concurrent(january, february))
}

test "mail that was added to the reminders without a proper separator isn't destroyed"
    with scenarios {
  with_tool(() => {
    expect run_command(january).exit_code == 0
    reminders = read_file("out") else panic("the reminders were saved")
    contents = "{reminders}From root\nFrom: ann@example.com\nSubject: Receipt\n\nPaid today.\n"
    write_file("out", contents)
    expect run_command(january)
      == refusal(3, "out holds something other than reminders, so it wasn't replaced")
    expect read_file("out") == contents
  })
}

// Another program adds an email to the reminders just before the run's nth file operation. Returns
// whether it survived, or none if the run ended first.
fn survives_delivery(command: Str, operation: Int, reminders: Str) -> Bool? {
  email = sent_on(9, "Paid today.")
  write_file("out", reminders)
  (_, delivery) = sim.pause_at_file_operation(
    operation,
    1m,
    () => run_command(command),
    _ => write_file("out", ((read_file("out") else panic("it's always there")).bytes) + email),
  )

  if delivery is none { none } else { read_file("out")?.contains(email) == true }
}

test "mail that's delivered during a run survives, except just as the new file takes its place"
    with scenarios {
  with_tool(() => {
    expect run_command(january).exit_code == 0
    reminders = read_file("out") else panic("the reminders were saved")
    command = each(february, "in -o out --from 2027-01-01 --until 2046-12-31")
    var operation = 1, lost_at = List<Int>()
    while survives_delivery(command, operation, reminders) is some(survived) {
      if not survived { lost_at.push(operation) }
      operation += 1
    }

    // However many reminders there are, `io.save_with` takes five operations to finish the file and
    // rename it. Only a lock that the other program honors could close that gap.
    expect lost_at.size <= 5
  })
}

test "a folder's own data may be replaced, and an email with a header like it may not"
    with scenarios {
  with_tool(() => {
    write_file("out", folder_data)
    expect run_command(january).exit_code == 0
    write_file("out", sent_on(9, "Paid today.", "X-IMAP: 1 2\n"))
    expect run_command(january).exit_code == 3
  })
}

fn new_order(name: Str, payee: Str, pounds: Str, schedule: Str) -> Text {
  terms = "Payee: {payee}\nAmount: GBP {pounds}\nSchedule: {schedule}"
  "New order: {name}\n{terms}\nEffective: 2027-01-01\n\n"
}

fn change(name: Str, field: Str, effective: Str) -> Text {
  "Change order: {name}\n{field}\nEffective: {effective}\n\n"
}

fn rent(schedule: Str = "monthly on the 31st") -> Text {
  new_order("rent", "Acme", "1,250", schedule)
}

fn gas() -> Text { new_order("gas", "Flame", "90", "monthly on the 5th") }

fn rent_rise() -> Text { change("rent", "Amount: GBP 1,300", "2027-04-01") }

fn sent_on(january_day: Int, body: Str, headers: Str = "") -> Text {
  saved_email("{january_day} Jan 2027 09:00 +0000", body, headers)
}

// Saves the emails as the file `in`, and runs the command.
fn run_on(saved: [Text], command: Str) -> CommandResult {
  write_file("in", saved.join(""))
  run_command(command)
}

fn is_refused_for(result: CommandResult, words: Str) -> Bool {
  result.exit_code == 1
    and result.stdout == ""
    and result.stderr.contains(words)
    and read_file("out") is none
}

test "a forwarded cancellation that no email gives stops the run" with scenarios {
  forwarded = """
    Also see below.

    -----Original Message-----
    From: Lee <lee@office.example>
    Sent: 04 January 2027 15:00
    To: Pat
    Subject: Supplier

    Cancel order: gas
    Effective: 2027-02-10
    """
  with_tool(() => {
    saved = [sent_on(4, rent() + gas()), sent_on(5, rent_rise() + forwarded)]
    expect is_refused_for(run_on(saved, january_to_april), "gas")
  })
}

test "an attached change that differs from the saved one stops the run" with scenarios {
  parts = """
    --b
    Content-Type: text/plain

    {rent_rise()}--b
    Content-Type: message/rfc822
    Content-Disposition: attachment

    From: lee@office.example
    Date: 5 Jan 2027 15:00:00 +0000
    Subject: Supplier

    {change("gas", "Amount: GBP 99", "2027-03-01")}--b--
    """
  with_tool(() => {
    saved = [
      sent_on(4, rent() + gas()),
      sent_on(5, change("gas", "Amount: GBP 95", "2027-03-01")),
      sent_on(6, parts, "Content-Type: multipart/mixed; boundary=b\n"),
    ]
    expect is_refused_for(run_on(saved, january_to_april), "gas")
  })
}

test "a reply may quote a saved email, and the mistake that it corrects" with scenarios {
  earlier = change("rent", "Amount: GBP 1,30", "2027-04-01") + quoted(rent() + gas())
  reply = "{rent_rise()}On Tue, 5 Jan 2027 at 09:00, Pat <pat@office.example> wrote:\n"
  printed = """
    Payments due from 2027-01-07 to 2027-04-30

    Order  Date                  Amount  Payee

    rent   2027-01-31 Sun  GBP 1,250.00  Acme
    rent   2027-02-28 Sun  GBP 1,250.00  Acme
    rent   2027-03-31 Wed  GBP 1,250.00  Acme
    rent   2027-04-30 Fri  GBP 1,300.00  Acme

    gas    2027-02-05 Fri     GBP 90.00  Flame
    gas    2027-03-05 Fri     GBP 90.00  Flame
    gas    2027-04-05 Mon     GBP 90.00  Flame

    """
  with_tool(() => {
    saved = [sent_on(4, rent() + gas()), sent_on(6, reply + quoted(earlier))]
    expect run_on(saved, january_to_april) == CommandResult { stdout: printed }
  })
}

test "moving the day neither doubles a month nor drops one" with scenarios {
  opened = rent("monthly on the 1st")
    + new_order("gas", "Flame", "90", "monthly on the 20th")
    + new_order("phone", "Ring", "40", "monthly on the 10th")
    + new_order("cover", "Safe", "312", "quarterly on the 15th")
  moved = change("rent", "Schedule: monthly on the 15th", "2027-03-10")
    + change("gas", "Schedule: monthly on the 5th", "2027-03-10")
    + change("phone", "Schedule: monthly on the 31st", "2027-03-10")
    + change("cover", "Schedule: quarterly on the 20th", "2027-03-10")
  printed = """
    Payments due from 2027-03-01 to 2027-04-30

    Order  Date                  Amount  Payee

    rent   2027-03-01 Mon  GBP 1,250.00  Acme
    rent   2027-04-15 Thu  GBP 1,250.00  Acme

    gas    2027-03-20 Sat     GBP 90.00  Flame
    gas    2027-04-05 Mon     GBP 90.00  Flame

    phone  2027-03-31 Wed     GBP 40.00  Ring
    phone  2027-04-30 Fri     GBP 40.00  Ring

    cover  2027-04-20 Tue    GBP 312.00  Safe

    """
  with_tool(() => {
    expect run_on([sent_on(4, opened), sent_on(5, moved)], march_to_april)
      == CommandResult { stdout: printed }
  })
}

test "a new frequency keeps the day, unless it says from" with scenarios {
  opened = new_order("cover", "Safe", "312", "quarterly on the 31st")
    + new_order("paper", "Quire", "80", "every Friday")
    + rent("monthly on the 1st")
  changed = change("cover", "Schedule: monthly", "2027-03-10")
    + change("paper", "Schedule: fortnightly", "2027-03-10")
    + change("rent", "Schedule: monthly from 2027-03-15", "2027-03-10")
  printed = """
    Payments due from 2027-03-01 to 2027-04-30

    Order  Date                  Amount  Payee

    cover  2027-03-31 Wed    GBP 312.00  Safe
    cover  2027-04-30 Fri    GBP 312.00  Safe

    paper  2027-03-05 Fri     GBP 80.00  Quire
    paper  2027-03-12 Fri     GBP 80.00  Quire
    paper  2027-03-26 Fri     GBP 80.00  Quire
    paper  2027-04-09 Fri     GBP 80.00  Quire
    paper  2027-04-23 Fri     GBP 80.00  Quire

    rent   2027-03-01 Mon  GBP 1,250.00  Acme
    rent   2027-03-15 Mon  GBP 1,250.00  Acme
    rent   2027-04-15 Thu  GBP 1,250.00  Acme

    """
  with_tool(() => {
    expect run_on([sent_on(4, opened), sent_on(5, changed)], march_to_april)
      == CommandResult { stdout: printed }
  })
}

test "a planned change that a later email replaced is noted" with scenarios {
  gas_rise = change("gas", "Amount: GBP 99", "2027-04-01")
  later = change("rent", "Amount: GBP 1,100", "2027-02-01")
    + change("gas", "Amount: GBP 80", "2027-03-01")
    + gas_rise
  printed = """
    Payments due from 2027-01-07 to 2027-04-30

    Order  Date                  Amount  Payee

    rent   2027-01-31 Sun  GBP 1,250.00  Acme
    rent   2027-02-28 Sun  GBP 1,100.00  Acme
    rent   2027-03-31 Wed  GBP 1,100.00  Acme
    rent   2027-04-30 Fri  GBP 1,100.00  Acme

    gas    2027-02-05 Fri     GBP 90.00  Flame
    gas    2027-03-05 Fri     GBP 80.00  Flame
    gas    2027-04-05 Mon     GBP 99.00  Flame

    Note: a later email replaced the change to rent from 2027-04-01.

    """
  with_tool(() => {
    saved = [sent_on(4, rent() + gas()), sent_on(5, rent_rise() + gas_rise), sent_on(6, later)]
    expect run_on(saved, january_to_april) == CommandResult { stdout: printed }
  })
}

test "soft hyphens don't hide a heading, among mail that was discarded" with scenarios {
  printed = """
    Payments due from 2027-01-07 to 2027-04-30

    Order  Date                        Amount  Payee

    rent   2027-01-31 Sun        GBP 1,250.00  Acme
    rent   2027-02-28 Sun        GBP 1,250.00  Acme
    rent   2027-03-31 Wed        GBP 1,250.00  Acme
    rent   2027-04-30 Fri        GBP 1,300.00  Acme

    gas    2027-01-06 cancelled

    """
  with_tool(() => {
    saved = [
      sent_on(3, rent() + gas(), "X-Gmail-Labels: Inbox,Trash collection\n"),
      sent_on(4, "Cancel order: rent", "X-Gmail-Labels: Opened,Trash\n"),
      sent_on(5, change("rent", "Amount: GBP 5", "2027-02-01"), "X-Gmail-Labels: Drafts\n"),
      sent_on(6, "{rent_rise()}Can\u{ad}cel or\u{ad}der: gas"),
    ]
    expect run_on(saved, january_to_april) == CommandResult { stdout: printed }
  })
}

test "a cancellation with a mistyped year stops the run" with scenarios {
  with_tool(() => {
    saved = [sent_on(4, rent()), sent_on(5, "Cancel order: rent\nEffective: 2207-02-10")]
    expect is_refused_for(run_on(saved, january_to_april), "2207-02-10")
  })
}

test "the office's notice adds a Remind column" with scenarios {
  printed = """
    Payments and reminders from 2027-01-07 to 2027-03-31

    Order  Date            Remind                Amount  Payee

    rent   2027-01-31 Sun  2027-01-27 Wed  GBP 1,250.00  Acme
    rent   2027-02-28 Sun  2027-02-24 Wed  GBP 1,250.00  Acme
    rent   2027-03-31 Wed  2027-03-29 Mon  GBP 1,250.00  Acme

    """
  with_tool(() => {
    expect run_on([sent_on(1, rent())], "in -o out --from 2027-01-07 --until 2027-03-31 --notice 2")
      == CommandResult { stdout: printed }

    // There's no such column when nothing is listed.
    expect run_command("in -o out --from 2027-01-07 --days 1 --notice 2").stdout
      == run_command("in -o out --from 2027-01-07 --days 1").stdout
  })
}

test "a payment is listed from its due date, and until its reminder's" with scenarios {
  opened = new_order("rates", "Council", "200.00", "monthly on the 2nd")
    + new_order("water", "Aqua", "30.00", "monthly on the 4th").replace("01-01", "03-01")
    + rent()
  printed = """
    Payments and reminders from 2027-02-01 to 2027-02-26

    Order  Date            Remind                Amount  Payee

    rates  2027-02-02 Tue  2027-01-28 Thu    GBP 200.00  Council
    rates  2027-03-02 Tue  2027-02-25 Thu    GBP 200.00  Council

    water  nothing due

    rent   2027-02-28 Sun  2027-02-23 Tue  GBP 1,250.00  Acme

    """
  with_tool(() => {
    expect run_on([sent_on(1, opened)], "in -o out --from 2027-02-01 --until 2027-02-26 --notice 3")
      == CommandResult { stdout: printed }
  })
}

test "over Christmas, two payments share a reminder and keep their own rows" with scenarios {
  cleaner = new_order("cleaner", "Spick & Span", "90.00", "every Friday")
  printed = """
    Payments and reminders from 2027-12-13 to 2027-12-31

    Order    Date            Remind             Amount  Payee

    cleaner  2027-12-17 Fri  2027-12-16 Thu  GBP 90.00  Spick & Span
    cleaner  2027-12-24 Fri  2027-12-22 Wed  GBP 90.00  Spick & Span
    cleaner  2027-12-31 Fri  2027-12-22 Wed  GBP 90.00  Spick & Span

    """
  with_tool(() => {
    write_file("closed", "2027-12-24 to 2028-01-03\n2027-12-27\n")
    command = "in -o out --from 2027-12-13 --until 2027-12-31 --notice 1 --closed closed"
    expect run_on([sent_on(1, cleaner)], command) == CommandResult { stdout: printed }
    expect saved_subjects() == [
      "Due 2027-12-17: GBP 90.00 to Spick & Span (cleaner)",
      "Due 2027-12-24: GBP 90.00 to Spick & Span (cleaner) and 1 more",
    ]

    // The next run may replace them.
    expect run_command(january).exit_code == 0
  })
}

test "--closed alone means --notice 0" with scenarios {
  with_tool(() => {
    write_file("closed", "")
    result = run_command("{january} --closed closed")
    expect result.stdout.contains("2027-01-31 Sun        2027-01-29 Fri")
    expect result == run_command("{january} --notice 0")
  })
}

test "a bad notice or file of closed days exits with 2, and writes nothing" with scenarios {
  with_tool(() => {
    for days in ["-1", "31", "2.5", "default", "99999999999999999999"] {
      expect run_command("{january} --notice {days}").exit_code == 2
    }

    command = "{january} --closed closed"
    expect run_command(command) == refusal(2, "closed: no such file or folder")
    write_file("closed", "# Bank holidays\n2027-03-26\n29/03/2027\n")
    expect run_command(command) == refusal(
      2,
      "closed: line 3: expected a date such as 2027-03-26, or a range such as 2027-12-24 to 2028-01-03",
    )
    write_file("closed", "2027-03-29 to 2027-03-26")
    expect run_command(command) == refusal(2, "closed: line 1: the range ends before it starts")
    write_file("closed", "2030-01-01 to 2030-01-31\n2030-02-01 to 2030-03-01")
    expect run_command(command)
      == refusal(2, "closed: line 2: this makes over 60 days in a row without a working day")

    ancient = saved_email("1 Jan 0000 09:00 +0000", rent().replace("2027", "0000"))
    expect run_on([ancient], "in -o out --from 0000-01-01 --notice 30")
      == refusal(2, "the reminder for 0000-01-31 would be dated before the year 0")
    expect read_file("out") is none
  })
}

fn with_notice(instruction: Str, notice: Str) -> Text {
  "{instruction.trim_end()}\nNotice: {notice}\n\n"
}

test "an order's own notice overrides the office's" with scenarios {
  opened = with_notice(rent(), "3 working days")
    + new_order("gas", "Flame", "50.00", "monthly on the 29th")
  printed = """
    Payments and reminders from 2027-03-01 to 2027-04-30

    Order  Date            Remind                Amount  Payee

    rent   2027-03-31 Wed  2027-03-24 Wed  GBP 1,250.00  Acme
    rent   2027-04-30 Fri  2027-04-27 Tue  GBP 1,250.00  Acme

    gas    2027-03-29 Mon  2027-03-25 Thu     GBP 50.00  Flame
    gas    2027-04-29 Thu  2027-04-29 Thu     GBP 50.00  Flame

    """
  with_tool(() => {
    write_file("closed", "# Bank holidays\n2027-03-29  # Easter Monday\n\n2027-03-26\n")
    saved = [sent_on(1, opened)]
    expect run_on(saved, "{march_to_april} --closed closed") == CommandResult { stdout: printed }
  })
}

test "a payment takes the terms and the notice of its due date" with scenarios {
  opened = rent("monthly on the 1st") + new_order("gas", "Flame", "50.00", "monthly on the 1st")
  saved = [
    sent_on(1, opened),
    sent_on(
      4,
      change("rent", "Amount: GBP 1,300.00", "2027-03-01")
        + "Cancel order: gas\nEffective: 2027-02-28",
    ),
    sent_on(5, change("rent", "Notice: 10 working days", "2027-04-15")),
    sent_on(
      6,
      change("rent", "Notice: 5 working days", "2027-04-01")
        + change("rent", "Notice: default", "2027-06-01"),
    ),
  ]

  printed = """
    Payments and reminders from 2027-02-01 to 2027-06-01

    Order  Date                  Remind                Amount  Payee

    rent   2027-02-01 Mon        2027-01-27 Wed  GBP 1,250.00  Acme
    rent   2027-03-01 Mon        2027-02-24 Wed  GBP 1,300.00  Acme
    rent   2027-04-01 Thu        2027-03-25 Thu  GBP 1,300.00  Acme
    rent   2027-05-01 Sat        2027-04-23 Fri  GBP 1,300.00  Acme
    rent   2027-06-01 Tue        2027-05-27 Thu  GBP 1,300.00  Acme

    gas    2027-02-01 Mon        2027-01-27 Wed     GBP 50.00  Flame
    gas    2027-02-28 cancelled

    Note: a later email replaced the change to rent from 2027-04-15.

    """
  with_tool(() => {
    expect run_on(saved, "in -o out --from 2027-02-01 --until 2027-06-01 --notice 3")
      == CommandResult { stdout: printed }
  })
}

test "a longer notice may remind of a later payment first, or along with an earlier one"
    with scenarios {
  opened = new_order("paper", "Quire", "80", "every Friday")
  longer = change("paper", "Notice: 15 working days", "2027-02-20")
  with_tool(() => {
    saved = [sent_on(1, opened + longer)]
    expect run_on(saved, "in -o out --from 2027-02-01 --until 2027-02-12").exit_code == 0
    expect saved_subjects() == [
      "Due 2027-02-05: GBP 80.00 to Quire (paper) and 1 more",
      "Due 2027-02-12: GBP 80.00 to Quire (paper) and 1 more",
    ]

    file = read_file("out") else panic("the reminders were saved")
    expect file.contains("Pay it by Friday 5 March") and not file.contains("19 February")
  })
}

test "changes of notice are held to date order, and copies of them to their value" with scenarios {
  three_days = change("rent", "Notice: 3 working days", "2027-03-01")
  with_tool(() => {
    earlier = change("rent", "Notice: default", "2027-02-01")
    out_of_order = sent_on(4, rent() + gas() + three_days + earlier)
    expect is_refused_for(run_on([out_of_order], january_to_april), "undoes")

    saved = sent_on(4, rent() + gas() + three_days)
    reply = sent_on(5, change("gas", "Amount: GBP 95", "2027-03-01") + quoted(three_days))
    other_value = reply.replace("3 working", "4 working")
    expect is_refused_for(run_on([saved, other_value], january_to_april), "rent")
    same_value = reply.replace("working days", "WORKING DAY")
    expect run_on([saved, same_value], january_to_april).exit_code == 0
  })
}

test "a notice outside an instruction stops the run, and a footer doesn't" with scenarios {
  opened =
    with_notice(rent(), "1 working day") + new_order("gas", "Flame", "50.00", "monthly on the 20th")
  footer = """
    Thanks,
    Pat

    Confidentiality notice: this email is private.

    NOTICE: please consider the environment.

    Note: the lease was renewed.
    """
  printed = """
    Payments and reminders from 2027-02-01 to 2027-02-28

    Order  Date            Remind                Amount  Payee

    rent   2027-02-28 Sun  2027-02-25 Thu  GBP 1,250.00  Acme

    gas    2027-02-20 Sat  2027-02-20 Sat     GBP 50.00  Flame

    """
  with_tool(() => {
    stray = sent_on(1, "{rent()}Notice: 3 working days")
    result = run_on([stray], "in -o out --from 2027-01-07 --until 2027-03-31")
    expect is_refused_for(result, "Notice")
    expect run_on([sent_on(1, opened + footer)], february) == CommandResult { stdout: printed }
  })
}

fn extra(name: Str, value: Str) -> Text { "Change order: {name}\nExtra: {value}\n\n" }

fn service_charge() -> Text { extra("rent", "GBP 200.00 on 2027-03-15") }

test "an extra has a row among its order's others" with scenarios {
  printed = """
    Payments due from 2027-02-01 to 2027-04-30

    Order  Date                  Amount  Payee

    rent   2027-02-28 Sun  GBP 1,250.00  Acme
    rent   2027-03-15 Mon    GBP 200.00  Acme (extra)
    rent   2027-03-31 Wed  GBP 1,250.00  Acme
    rent   2027-04-30 Fri  GBP 1,250.00  Acme

    """
  with_tool(() => {
    expect run_on([sent_on(4, rent()), sent_on(5, service_charge())], february_to_april)
      == CommandResult { stdout: printed }
  })
}

test "extras add up in any order, go to that day's payee, and are never replaced" with scenarios {
  saved = [
    sent_on(4, rent()),
    sent_on(5, extra("rent", "GBP 75.5 on 2027-04-12") + extra("rent", "GBP 200 on 2027-02-10")),
    sent_on(
      6,
      change("rent", "Payee: Birch Estates\nExtra: GBP 2,000.00 on 2027-04-01", "2027-04-01"),
    ),
    sent_on(7, change("rent", "Amount: GBP 1,300.00", "2027-03-01")),
  ]

  printed = """
    Payments due from 2027-02-01 to 2027-04-30

    Order  Date                  Amount  Payee

    rent   2027-02-10 Wed    GBP 200.00  Acme (extra)
    rent   2027-02-28 Sun  GBP 1,250.00  Acme
    rent   2027-03-31 Wed  GBP 1,300.00  Acme
    rent   2027-04-01 Thu  GBP 2,000.00  Birch Estates (extra)
    rent   2027-04-12 Mon     GBP 75.50  Birch Estates (extra)
    rent   2027-04-30 Fri  GBP 1,300.00  Birch Estates

    """
  with_tool(() => {
    expect run_on(saved, february_to_april) == CommandResult { stdout: printed }
  })
}

test "an extra takes the notice of its due date" with scenarios {
  saved = [
    sent_on(4, rent("monthly on the 15th")),
    sent_on(
      5,
      extra("rent", "GBP 200.00 on 2027-03-28") + extra("rent", "GBP 40.00 on 2027-03-30"),
    ),
    sent_on(6, change("rent", "Notice: 3 working days", "2027-03-20")),
  ]

  printed = """
    Payments and reminders from 2027-03-01 to 2027-03-22

    Order  Date            Remind                Amount  Payee

    rent   2027-03-15 Mon  2027-03-12 Fri  GBP 1,250.00  Acme
    rent   2027-03-28 Sun  2027-03-22 Mon    GBP 200.00  Acme (extra)

    """
  with_tool(() => {
    write_file("closed", "2027-03-26\n2027-03-29\n")
    command = "in -o out --from 2027-03-01 --until 2027-03-22 --notice 1 --closed closed"
    expect run_on(saved, command) == CommandResult { stdout: printed }
  })
}

test "an extra counts once, though it's saved twice and quoted" with scenarios {
  body = "Extra copies are in the post.\n\n"
    + extra("cover", "GBP 10 on 2027-02-28")
    + extra("cover", "GBP 20 on 2027-03-01")
    + extra("cover", "GBP 30 on 2027-03-31")
    + extra("cover", "GBP 40 on 2027-04-01")
  rates = new_order("rates", "Council", "80.50", "yearly on the 15th")
  saved = [
    sent_on(4, new_order("cover", "Safe & Sound", "900.00", "yearly on the 15th")),
    sent_on(5, body),
    sent_on(5, body),
    sent_on(6, rates + quoted(extra("cover", "GBP 20.00 on 2027-03-01"))),
  ]

  printed = """
    Payments due from 2027-03-01 to 2027-03-31

    Order  Date               Amount  Payee

    cover  2027-03-01 Mon  GBP 20.00  Safe & Sound (extra)
    cover  2027-03-31 Wed  GBP 30.00  Safe & Sound (extra)

    rates  nothing due

    """
  with_tool(() => {
    expect run_on(saved, march) == CommandResult { stdout: printed }
  })
}

test "a copy of an extra with another date or amount stops the run" with scenarios {
  with_tool(() => {
    for value in ["GBP 200.00 on 2027-03-16", "GBP 200.01 on 2027-03-15"] {
      reply = new_order("paper", "Quire", "80.50", "weekly") + quoted(extra("rent", value))
      saved = [sent_on(4, rent()), sent_on(5, service_charge()), sent_on(6, reply)]
      expect is_refused_for(run_on(saved, february_to_april), "email 3")
    }
  })
}

test "an extra with no date, or one before its change's, stops the run" with scenarios {
  with_tool(() => {
    for body in [
      extra("rent", "GBP 200.00"),
      change("rent", "Extra: GBP 200.00 on 2027-03-15", "2027-03-16"),
    ] {
      result = run_on([sent_on(4, rent()), sent_on(5, body)], february_to_april)
      expect is_refused_for(result, "email 2")
    }
  })
}

test "an extra outside an instruction stops the run" with scenarios {
  stray = "Change order: rent\nAmount: GBP 1,300.00\n\nExtra: GBP 200.00 on 2027-03-15"
  with_tool(() => {
    result = run_on([sent_on(4, rent()), sent_on(5, stray)], february_to_april)
    expect is_refused_for(result, "email 2")
  })
}

test "a reply may correct an extra whose email was deleted" with scenarios {
  reply = extra("rent", "GBP 250.00 on 2027-03-15") + quoted(service_charge())
  saved = [sent_on(4, rent()), sent_on(5, service_charge(), "X-Status: D\n"), sent_on(6, reply)]
  with_tool(() => {
    expect run_on(saved, "in -o out --from 2027-03-01 --until 2027-03-30").exit_code == 0
    expect saved_subjects() == ["Due 2027-03-15: GBP 250.00 to Acme (rent)"]
  })
}

test "a quoted extra isn't corrected by a new amount, or by a different extra" with scenarios {
  own = each(
    change("rent", "Amount: GBP 1,100", "2027-03-01"),
    extra("rent", "GBP 35.00 on 2027-03-22"),
  )
  with_tool(() => {
    saved = [sent_on(4, rent()), sent_on(6, own + quoted(service_charge()))]
    expect is_refused_for(run_on(saved, march), "\"rent\"")
  })
}

test "a reply may correct an extra's amount or its date, or a mistyped amount" with scenarios {
  saved = [
    sent_on(4, rent()),
    sent_on(5, extra("rent", "GBP 250.00 on 2027-03-15") + quoted(service_charge())),
    sent_on(
      6,
      extra("rent", "GBP 35.00 on 2027-03-22") + quoted(extra("rent", "GBP 35.00 on 2027-03-19")),
    ),
    sent_on(
      7,
      change("rent", "Amount: GBP 1,100", "2027-03-01")
        + quoted(change("rent", "Amount: GBP 1,10", "2027-03-01")),
    ),
  ]

  printed = """
    Payments due from 2027-03-01 to 2027-03-31

    Order  Date                  Amount  Payee

    rent   2027-03-15 Mon    GBP 250.00  Acme (extra)
    rent   2027-03-22 Mon     GBP 35.00  Acme (extra)
    rent   2027-03-31 Wed  GBP 1,100.00  Acme

    """
  with_tool(() => {
    expect run_on(saved, march) == CommandResult { stdout: printed }
  })
}

test "an extra that's saved twice counts once, though its From or its Date differs" with scenarios {
  id = "Message-ID: <1@example.com>\n"
  small = extra("rent", "GBP 10.00 on 2027-03-24")
  saved = [
    sent_on(4, rent()),
    sent_on(5, service_charge(), id),
    saved_email("5 Jan 2027 09:00:01 +0000", service_charge(), id)
      .replace("Ann <ann@", "Ann via Accounts <accounts@"),
    sent_on(6, extra("rent", "GBP 35.00 on 2027-03-22")),
    sent_on(6, extra("rent", "GBP 35.00 on 2027-03-22")).replace("<ann@example", "<Ann@Example"),
    sent_on(7, small, "Message-ID: <2@example.com>\n"),
    saved_email("7 Jan 2027 10:00 +0000", small, "Message-ID: <3@example.com>\n"),
  ]

  printed = """
    Payments due from 2027-03-01 to 2027-03-31

    Order  Date                  Amount  Payee

    rent   2027-03-15 Mon    GBP 200.00  Acme (extra)
    rent   2027-03-22 Mon     GBP 35.00  Acme (extra)
    rent   2027-03-24 Wed     GBP 10.00  Acme (extra)
    rent   2027-03-24 Wed     GBP 10.00  Acme (extra)
    rent   2027-03-31 Wed  GBP 1,250.00  Acme

    """
  with_tool(() => {
    expect run_on(saved, march) == CommandResult { stdout: printed }
  })
}

fn inline_file_above(filed: Str, own: Str) -> Text {
  file = "Content-Type: text/plain; name=old.txt\nContent-Disposition: inline; filename=old.txt\n"
  parts = "--b\n{file}\n{filed}\n--b\nContent-Disposition: inline\n\n{own}\n--b--"
  sent_on(8, parts, "Content-Type: multipart/mixed; boundary=b\n")
}

test "a file that's marked inline and comes first isn't acted on" with scenarios {
  with_tool(() => {
    email = inline_file_above("Cancel order: rent", "Should we send this? Not yet.")
    expect is_refused_for(run_on([sent_on(4, rent()), email], march), "\"rent\"")
  })
}

test "an email that was joined to a folder's own data is neither destroyed nor passed over"
    with scenarios {
  joined = """
    {folder_data}From: ann@example.com
    Date: 5 Jan 2027 09:00 +0000
    Message-ID: <9@example.com>

    Cancel order: rent

    """
  with_tool(() => {
    expect is_refused_for(run_on([sent_on(4, rent()), joined], march), "email 2")

    write_file("out", joined)
    expect run_on([sent_on(4, rent())], march)
      == refusal(3, "out holds something other than reminders, so it wasn't replaced")
    expect read_file("out") == joined
  })
}

// What may be in a file already, when an email is appended to it.
type Kept = folder_message | bare_folder_header | a_reminder

// How the two meet: mid-line, on the next line, or after a blank line or a bad separator.
table Joint     | text: Str {
  mid_line      | ""
  next_line     | "\n"
  blank_line    | "\n\n"
  spaces        | "\n \t\n"
  bad_separator | "\nFrom root\n"
}

table Appended | text: Str {
  whole        | "From: bob@example.com\nDate: 5 Jan 2027 09:00 +0000\nMessage-ID: <9@x>\n\nPaid.\n"
  instruction  | "Subject: Rent\nFrom: bob@example.com\nDate: 5 Jan 2027 09:00 +0000\n\nCancel order: rent\n"
  only_header  | "FROM: bob@example.com\nSUBJECT: Please cancel the rent\n"
}

fn Kept.text(self) -> Text {
  match self {
    :folder_message => folder_data
    :bare_folder_header => folder_data.cut_text("\n\n").0
    :a_reminder => {
      expect run_on([sent_on(4, rent())], march).exit_code == 0
      read_file("out") else panic("the reminders were saved")
    }
  }
}

test "appended mail is never destroyed or passed over, whatever it's joined to and how" (
  kept: Kept,
  joint: Joint,
  appended: Appended,
  has_crlf: Bool,
) with scenarios {
  with_tool(() => {
    text = "{kept.text().trim_end()}{joint.text}{appended.text}"
    contents = if has_crlf { text.replace("\n", "\r\n") } else { text }
    write_file("out", contents)
    expect run_on([sent_on(4, rent())], march).exit_code == 3 and read_file("out") == contents
    expect run_on([sent_on(4, rent()), contents], march).exit_code == 1
  })
}

test "a folder's own message is one paragraph, however it's laid out" with scenarios {
  header = folder_data.cut_text("\n\n").0
  paragraph = each("", "\nThis text is part of the\ninternal format.\nNote: keep it.\n")
  ending = each("\n", "\r\n")
  message = "{header}\n\n{paragraph}{each("", "\n \n\n")}".replace("\n", ending)
  with_tool(() => {
    write_file("out", message)
    expect run_on([sent_on(4, rent()), message], march).exit_code == 0

    more = "{header}\n\nThis text is internal.\n\nCancel order: rent\n".replace("\n", ending)
    write_file("out", more)
    expect run_on([sent_on(4, rent())], march).exit_code == 3
      and run_on([sent_on(4, rent()), more], march).exit_code == 1
  })
}

const flowed = "Content-Type: text/plain; charset=utf-8; format=flowed\n"

test "a sentence that's wrapped just before a heading's words cancels nothing" with scenarios {
  body = "The landlord rang this morning, and asked us on no account to send \ncancel order: rent"
  with_tool(() => {
    saved = [sent_on(4, rent()), sent_on(5, body, flowed)]
    expect is_refused_for(run_on(saved, march), "send cancel order: rent")
  })
}

test "a wrapped payee is read whole, beside a folder's data and an inline file" with scenarios {
  trustees = "Payee: The Trustees of the Acme Lettings and Property Management"
  copied = quoted(change("rent", "{trustees} \nStaff Pension Scheme", "2027-03-20"))
  saved = [
    sent_on(4, rent()),
    folder_data,
    sent_on(5, service_charge()),
    sent_on(6, change("rent", "{trustees} Staff \nPension Scheme", "2027-03-20"), flowed),
    sent_on(7, gas() + copied, flowed),
    inline_file_above(service_charge(), change("gas", "Amount: GBP 95", "2027-03-01")),
  ]

  printed = """
    Payments due from 2027-03-01 to 2027-03-31

    Order  Date                  Amount  Payee

    rent   2027-03-15 Mon    GBP 200.00  Acme (extra)
    rent   2027-03-31 Wed  GBP 1,250.00  The Trustees of the Acme Lettings and Property Management Staff Pension Scheme

    gas    2027-03-05 Fri     GBP 95.00  Flame

    """
  with_tool(() => {
    expect run_on(saved, march) == CommandResult { stdout: printed }
  })
}
