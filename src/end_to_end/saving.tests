// Saving the reminders replaces the last run's, and never destroys other mail.

import sim
import extra/mbox
import server/scenarios {
  check_all_or_nothing, check_concurrent, read_file, run_command, write_file,
}
import ../main { with_tool }
import ./office { february, january, office_mail, refusal, saved_subjects, sent_on }

test "each run replaces the last run's reminders" with scenarios {
  with_tool(() => {
    expect run_command(february).exit_code == 0
    expect saved_subjects() == ["Due 2027-02-28: GBP 1,250.00 to Acme (rent)"]
    expect run_command(january).exit_code == 0
    expect saved_subjects() == [
      "Due 2027-01-08: £80.50 to Quire Ltd (paper)",
      "Due 2027-01-22: £80.50 to Quire Ltd (paper)",
      "Due 2027-01-31: GBP 1,250.00 to Acme (rent)",
    ]
  })
}

test "reminders that a mail program has marked are still replaced" with scenarios {
  with_tool(() => {
    expect run_command(january).exit_code == 0
    reminders = read_file("out") else panic("the reminders were saved")
    write_file("out", reminders.replace("\nSubject:", "\nStatus: RO\nSubject:"))
    expect run_command(january).exit_code == 0 and read_file("out") == reminders
  })
}

test "whatever fails, the reminders are the old ones or the new ones" with scenarios {
  with_tool(() => {
    expect run_command(january).exit_code == 0
    check_all_or_nothing(february)
  })
}

test "two runs at once act as if one ran after the other" with scenarios {
  with_tool(() => check_concurrent(january, february))
}

test "a file that holds anything but reminders is never replaced" with scenarios {
  with_tool(() => {
    kept = "holds something other than reminders, so it wasn't replaced"
    expect run_command("in -o in") == refusal(3, "in {kept}")
    expect read_file("in") == office_mail()

    expect run_command(january).exit_code == 0
    reminders = read_file("out") else panic("the reminders were saved")
    for contents in [reminders + office_mail(), "my notes\n"] {
      write_file("out", contents)
      expect run_command(january) == refusal(3, "out {kept}")
      expect read_file("out") == contents
    }
  })
}

test "a reply to a reminder, or a forwarded one, counts as other mail" with scenarios {
  with_tool(() => {
    expect run_command(january).exit_code == 0
    reminders = read_file("out") else panic("the reminders were saved")
    reminder = mbox.parse(reminders)[0].bytes.utf8_lossy()
    for headers in ["", "Content-Type: message/rfc822\n", "X-Status: D\n"] {
      other = sent_on(9, reminder, headers)
      for contents in [other + reminders, reminders + other + reminders] {
        write_file("out", contents)
        expect run_command(january)
          == refusal(3, "out holds something other than reminders, so it wasn't replaced")
        expect read_file("out") == contents
      }
    }
  })
}

test "mail that was added to the reminders without a proper separator isn't destroyed"
    with scenarios {
  with_tool(() => {
    expect run_command(january).exit_code == 0
    reminders = read_file("out") else panic("the reminders were saved")
    contents = "{reminders}From root\nFrom: ann@example.com\nSubject: Receipt\n\nPaid today.\n"
    write_file("out", contents)
    expect run_command(january)
      == refusal(3, "out holds something other than reminders, so it wasn't replaced")
    expect read_file("out") == contents
  })
}

// Another program adds an email to the reminders just before the run's nth file operation. Returns
// whether it survived, or none if the run ended first.
fn survives_delivery(command: Str, operation: Int, reminders: Str) -> Bool? {
  email = sent_on(9, "Paid today.")
  write_file("out", reminders)
  (_, delivery) = sim.pause_at_file_operation(
    operation,
    1m,
    () => run_command(command),
    _ => write_file("out", ((read_file("out") else panic("it's always there")).bytes) + email),
  )

  if delivery is none { none } else { read_file("out")?.contains(email) == true }
}

test "mail that's delivered during a run survives, except just as the new file takes its place"
    with scenarios {
  with_tool(() => {
    expect run_command(january).exit_code == 0
    reminders = read_file("out") else panic("the reminders were saved")
    command = each(february, "in -o out --from 2027-01-01 --until 2046-12-31")
    var operation = 1, lost_at = List<Int>()
    while survives_delivery(command, operation, reminders) is some(survived) {
      if not survived { lost_at.push(operation) }
      operation += 1
    }

    // However many reminders there are, `io.save_with` takes five operations to finish the file and
    // rename it. Only a lock that the other program honors could close that gap.
    expect lost_at.size <= 5
  })
}
