// Which emails and which lines are read as instructions.

import server/scenarios { CommandResult, read_file, run_command, write_file }
import ../helpers { folder_data, quoted }
import ../main { with_tool }
import ./office {
  april_rise, change, gas, inline_file_above, is_refused_for, january, january_to_april, march,
  office_mail, rent, run_on, sent_on, service_charge,
}

const flowed = "Content-Type: text/plain; charset=utf-8; format=flowed\n"

test "a paragraph that's nearly an instruction stops the run, even after a good one"
    with scenarios {
  with_tool(() => {
    for rest in [
      "\nCancel order rent",
      "\nCancel: rent",
      "\nCancel orders: rent",
      "\nEffective date: 2027-04-01",
      "From: 2027-03-01\nTo: 2027-06-01\n\nCancel order: rent",
    ] {
      body = "Change order: cover\nAmount: £310\n{rest}"
      write_file("in", office_mail() + sent_on(7, body))
      result = run_command(january)
      expect result.exit_code == 1 and result.stdout == "" and read_file("out") is none
      line = rest.trim().lines()[0]
      expect result.stderr.starts_with("reminders: email 4 (\"Orders\"): \"{line}\": ")
    }
  })
}

test "a cancellation with a mistyped year stops the run" with scenarios {
  with_tool(() => {
    saved = [sent_on(4, rent()), sent_on(5, "Cancel order: rent\nEffective: 2207-02-10")]
    expect is_refused_for(run_on(saved, january_to_april), "2207-02-10")
  })
}

test "soft hyphens don't hide a heading, among mail that was discarded" with scenarios {
  printed = """
    Payments due from 2027-01-07 to 2027-04-30

    Order  Date                        Amount  Payee

    rent   2027-01-31 Sun        GBP 1,250.00  Acme
    rent   2027-02-28 Sun        GBP 1,250.00  Acme
    rent   2027-03-31 Wed        GBP 1,250.00  Acme
    rent   2027-04-30 Fri        GBP 1,300.00  Acme

    gas    2027-01-06 cancelled

    """
  with_tool(() => {
    saved = [
      sent_on(3, rent() + gas(), "X-Gmail-Labels: Inbox,Trash collection\n"),
      sent_on(4, "Cancel order: rent", "X-Gmail-Labels: Opened,Trash\n"),
      sent_on(5, change("rent", "Amount: GBP 5", "2027-02-01"), "X-Gmail-Labels: Drafts\n"),
      sent_on(6, "{april_rise()}Can\u{ad}cel or\u{ad}der: gas"),
    ]
    expect run_on(saved, january_to_april) == CommandResult { stdout: printed }
  })
}

test "a sentence that's wrapped just before a heading's words cancels nothing" with scenarios {
  body = "The landlord rang this morning, and asked us on no account to send \ncancel order: rent"
  with_tool(() => {
    saved = [sent_on(4, rent()), sent_on(5, body, flowed)]
    expect is_refused_for(run_on(saved, march), "send cancel order: rent")
  })
}

test "a wrapped payee is read whole, beside a folder's data and an inline file" with scenarios {
  trustees = "Payee: The Trustees of the Acme Lettings and Property Management"
  copied = quoted(change("rent", "{trustees} \nStaff Pension Scheme", "2027-03-20"))
  saved = [
    sent_on(4, rent()),
    folder_data,
    sent_on(5, service_charge()),
    sent_on(6, change("rent", "{trustees} Staff \nPension Scheme", "2027-03-20"), flowed),
    sent_on(7, gas() + copied, flowed),
    inline_file_above(service_charge(), change("gas", "Amount: GBP 95", "2027-03-01")),
  ]

  printed = """
    Payments due from 2027-03-01 to 2027-03-31

    Order  Date                  Amount  Payee

    rent   2027-03-15 Mon    GBP 200.00  Acme (extra)
    rent   2027-03-31 Wed  GBP 1,250.00  The Trustees of the Acme Lettings and Property Management Staff Pension Scheme

    gas    2027-03-05 Fri     GBP 95.00  Flame

    """
  with_tool(() => {
    expect run_on(saved, march) == CommandResult { stdout: printed }
  })
}
