// Which emails and which lines are read as instructions.

import server/scenarios { CommandResult, read_file, run_command, write_file }
import ../helpers { folder_data, quoted, saved_email }
import ../mail_helpers { Content }
import ../main { with_tool }
import ./office {
  april_rise, change, gas, inline_file_above, is_refused_for, january, january_to_april, march,
  new_order, office_mail, rent, run_on, saved_digest, sent_in_parts, sent_on, service_charge,
}

const flowed = "Content-Type: text/plain; charset=utf-8; format=flowed\n"

fn html_part(body: Str) -> Content { Content { headers: "Content-Type: text/html\n", body } }

test "a paragraph that's nearly an instruction stops the run, even after a good one"
    with scenarios {
  with_tool(() => {
    for rest in [
      "\nCancel order rent",
      "\nCancel: rent",
      "\nCancel orders: rent",
      "\nEffective date: 2027-04-01",
      "From: 2027-03-01\nTo: 2027-06-01\n\nCancel order: rent",
    ] {
      body = "Change order: cover\nAmount: £310\n{rest}"
      write_file("in", office_mail() + sent_on(7, body))
      result = run_command(january)
      expect result.exit_code == 1 and result.stdout == "" and read_file("out") is none
      line = rest.trim().lines()[0]
      expect result.stderr.starts_with("reminders: email 4 (\"Orders\"): \"{line}\": ")
    }
  })
}

test "prose, a payee and a footer may say cancel, Extra and Notice" with scenarios {
  prose = """
    As we agreed on the telephone this morning, we shall not need to
    cancel anything else this year.

    Extras: none this month

    Notice period: 30 days
    """
  copied =
    html_part("<p>Change <b>order</b>: RENT<br>Effective: 2027-03-01<br>Amount: 1300.00 GBP</p>")
  parts = [
    Content { body: change("fuel", "Amount: GBP 65", "2027-03-01") },
    html_part("<p><b>Confidentiality notice:</b> this email is private.</p>"),
    Content { headers: "Content-Type: message/rfc822\n", body: copied.as_message() },
  ]

  saved = [
    sent_on(
      4,
      rent() + new_order("fuel", "Tesco Extra: Store 12", "60", "monthly on the 5th") + prose,
    ),
    sent_on(5, change("rent", "Amount: GBP 1,300", "2027-03-01")),
    sent_in_parts(6, parts),
  ]

  printed = """
    Payments due from 2027-03-01 to 2027-03-31

    Order  Date                  Amount  Payee

    rent   2027-03-31 Wed  GBP 1,300.00  Acme

    fuel   2027-03-05 Fri     GBP 65.00  Tesco Extra: Store 12

    """
  with_tool(() => {
    expect run_on(saved, march) == CommandResult { stdout: printed }
    expect saved_digest() == "522a3ff0a4287761"
  })
}

test "a notice in a part that's only HTML stops the run" with scenarios {
  parts = [
    Content { body: change("rent", "Amount: GBP 1,300", "2027-03-01") },
    html_part("<p><b>Notice</b>:&nbsp;3 working days</p>"),
  ]

  with_tool(() => {
    expect is_refused_for(
      run_on([sent_on(4, rent()), sent_in_parts(5, parts)], march),
      "email 2 (\"Orders\"): part of it is only in HTML, which isn't read, and has an instruction\n",
    )
  })
}

test "a cancellation with a mistyped year stops the run" with scenarios {
  with_tool(() => {
    saved = [sent_on(4, rent()), sent_on(5, "Cancel order: rent\nEffective: 2207-02-10")]
    expect is_refused_for(run_on(saved, january_to_april), "2207-02-10")
  })
}

test "only a mail program's marks delete an email, and linked duplicates count once"
    with scenarios {
  relayed =
    saved_email("9 Jan 2027 09:00:05 +0000", service_charge()).replace("<ann@", "<accounts@")
  saved = [
    sent_on(4, rent() + gas()),
    sent_on(5, change("rent", "Amount: GBP 1,300", "2027-03-01"), "X-Status: APPROVED\n"),
    sent_on(6, "Change order: gas\nAmount: GBP 95", "X-Gmail-Labels: Opened,\"Gas,Trash,Oil\"\n"),
    sent_on(7, "Cancel order: rent", "X-Status: AD\n"),
    sent_on(8, "Cancel order: gas", "X-Mozilla-Status: 0009\n"),
    sent_on(9, service_charge(), "Message-ID: <1@example.com>\n"),
    relayed,
    relayed.replace("Subject:", "Message-ID: 1@example.com\nSubject:"),
  ]

  printed = """
    Payments due from 2027-03-01 to 2027-03-31

    Order  Date                  Amount  Payee

    rent   2027-03-15 Mon    GBP 200.00  Acme (extra)
    rent   2027-03-31 Wed  GBP 1,300.00  Acme

    gas    2027-03-05 Fri     GBP 95.00  Flame

    """
  with_tool(() => {
    expect run_on(saved, march) == CommandResult { stdout: printed }
    expect saved_digest() == "5a66d7fc71b97038"
  })
}

test "soft hyphens don't hide a heading, among mail that was discarded" with scenarios {
  printed = """
    Payments due from 2027-01-07 to 2027-04-30

    Order  Date                        Amount  Payee

    rent   2027-01-31 Sun        GBP 1,250.00  Acme
    rent   2027-02-28 Sun        GBP 1,250.00  Acme
    rent   2027-03-31 Wed        GBP 1,250.00  Acme
    rent   2027-04-30 Fri        GBP 1,300.00  Acme

    gas    2027-01-06 cancelled

    """
  with_tool(() => {
    saved = [
      sent_on(3, rent() + gas(), "X-Gmail-Labels: Inbox,Trash collection\n"),
      sent_on(4, "Cancel order: rent", "X-Gmail-Labels: Opened,Trash\n"),
      sent_on(5, change("rent", "Amount: GBP 5", "2027-02-01"), "X-Gmail-Labels: Drafts\n"),
      sent_on(6, "{april_rise()}Can\u{ad}cel or\u{ad}der: gas"),
    ]
    expect run_on(saved, january_to_april) == CommandResult { stdout: printed }
  })
}

test "an email may be quoted-printable, in base64 or flowed" with scenarios {
  saved = [
    sent_on(
      4,
      "New order: rent\nPayee: M=FCller & S=F6hne\nAmount: =A31,2=\n50\nSchedule: monthly on the last day",
      "Content-Type: text/plain; charset=iso-8859-1\nContent-Transfer-Encoding: quoted-printable\n",
    ),
    sent_on(
      5,
      "Q2hhbmdlIG9yZGVyOiByZW50CkFtb3VudDogMTQ1MC41IEVVUgpFZmZlY3RpdmU6IDIwMjctMDMt\nMDEK",
      "Content-Transfer-Encoding: base64\nContent-Type: text/plain; charset=utf-8\n",
    ),
    sent_on(
      6,
      "New order: milk\nPayee: Green \nfield  \nDairy\nAmount: 12\nSchedule: every 4 weeks on Monday from 2027-02-02\n-- \nPat",
      "Content-Type: text/plain; format=flowed; delsp=yes\n",
    ),
  ]

  printed = """
    Payments due from 2027-02-01 to 2027-03-31

    Order  Date                  Amount  Payee

    rent   2027-02-28 Sun     £1,250.00  Müller & Söhne
    rent   2027-03-31 Wed  EUR 1,450.50  Müller & Söhne

    milk   2027-02-08 Mon         12.00  Greenfield Dairy
    milk   2027-03-08 Mon         12.00  Greenfield Dairy

    """
  with_tool(() => {
    expect run_on(saved, "in -o out --from 2027-02-01 --until 2027-03-31")
      == CommandResult { stdout: printed }
    expect saved_digest() == "a45429566452852a"
  })
}

test "a sentence that's wrapped just before a heading's words cancels nothing" with scenarios {
  body = "The landlord rang this morning, and asked us on no account to send \ncancel order: rent"
  with_tool(() => {
    saved = [sent_on(4, rent()), sent_on(5, body, flowed)]
    expect is_refused_for(run_on(saved, march), "send cancel order: rent")
  })
}

test "a wrapped payee is read whole, beside a folder's data and an inline file" with scenarios {
  trustees = "Payee: The Trustees of the Acme Lettings and Property Management"
  copied = quoted(change("rent", "{trustees} \nStaff Pension Scheme", "2027-03-20"))
  saved = [
    sent_on(4, rent()),
    folder_data,
    sent_on(5, service_charge()),
    sent_on(6, change("rent", "{trustees} Staff \nPension Scheme", "2027-03-20"), flowed),
    sent_on(7, gas() + copied, flowed),
    inline_file_above(service_charge(), change("gas", "Amount: GBP 95", "2027-03-01")),
  ]

  printed = """
    Payments due from 2027-03-01 to 2027-03-31

    Order  Date                  Amount  Payee

    rent   2027-03-15 Mon    GBP 200.00  Acme (extra)
    rent   2027-03-31 Wed  GBP 1,250.00  The Trustees of the Acme Lettings and Property Management Staff Pension Scheme

    gas    2027-03-05 Fri     GBP 95.00  Flame

    """
  with_tool(() => {
    expect run_on(saved, march) == CommandResult { stdout: printed }
  })
}
