// Instructions that are quoted, forwarded or attached.

import server/scenarios { CommandResult }
import ../helpers { quoted }
import ../mail_helpers { Content, attachment }
import ../main { with_tool }
import ./office {
  april_rise, change, extra, february_to_april, gas, inline_file_above, is_refused_for,
  january_to_april, march, new_order, rent, run_on, saved_subjects, sent_in_parts, sent_on,
  service_charge,
}

test "a forwarded cancellation that no email gives stops the run" with scenarios {
  forwarded = """
    Also see below.

    -----Original Message-----
    From: Lee <lee@office.example>
    Sent: 04 January 2027 15:00
    To: Pat
    Subject: Supplier

    Cancel order: gas
    Effective: 2027-02-10
    """
  with_tool(() => {
    saved = [sent_on(4, rent() + gas()), sent_on(5, april_rise() + forwarded)]
    expect is_refused_for(run_on(saved, january_to_april), "gas")
  })
}

test "an attached change that differs from the saved one stops the run" with scenarios {
  attached = Content { body: change("gas", "Amount: GBP 99", "2027-03-01") }.as_message()
  parts = [Content { body: april_rise() }, attachment("message/rfc822", attached)]
  with_tool(() => {
    saved = [
      sent_on(4, rent() + gas()),
      sent_on(5, change("gas", "Amount: GBP 95", "2027-03-01")),
      sent_in_parts(6, parts),
    ]
    expect is_refused_for(run_on(saved, january_to_april), "gas")
  })
}

test "a file that's marked inline and comes first isn't acted on" with scenarios {
  with_tool(() => {
    email = inline_file_above("Cancel order: rent", "Should we send this? Not yet.")
    expect is_refused_for(run_on([sent_on(4, rent()), email], march), "\"rent\"")
  })
}

test "a copy with no > marks stops the run, below an introduction in German" with scenarios {
  introduction = "Am 05.01.2027 um 09:00 schrieb Pat:"
  reply = "{change("rent", "Amount: GBP 1,300", "2027-03-01")}{introduction}\n\n{service_charge()}"
  with_tool(() => {
    expect is_refused_for(
      run_on([sent_on(4, rent()), sent_on(5, service_charge()), sent_on(6, reply)], march),
      "email 3 (\"Orders\"): \"{introduction}\": this seems to begin an earlier email with no > marks, so the instruction below it may be an old one: \"Change order: rent\"\n",
    )
  })
}

test "a copy of an extra with another date or amount stops the run" with scenarios {
  with_tool(() => {
    for value in ["GBP 200.00 on 2027-03-16", "GBP 200.01 on 2027-03-15"] {
      reply = new_order("paper", "Quire", "80.50", "weekly") + quoted(extra("rent", value))
      saved = [sent_on(4, rent()), sent_on(5, service_charge()), sent_on(6, reply)]
      expect is_refused_for(run_on(saved, february_to_april), "email 3")
    }
  })
}

test "a quoted extra isn't corrected by a new amount, or by a different extra" with scenarios {
  own = each(
    change("rent", "Amount: GBP 1,100", "2027-03-01"),
    extra("rent", "GBP 35.00 on 2027-03-22"),
  )
  with_tool(() => {
    saved = [sent_on(4, rent()), sent_on(6, own + quoted(service_charge()))]
    expect is_refused_for(run_on(saved, march), "\"rent\"")
  })
}

test "a reply may quote a saved email, and the mistake that it corrects" with scenarios {
  earlier = change("rent", "Amount: GBP 1,30", "2027-04-01") + quoted(rent() + gas())
  reply = "{april_rise()}On Tue, 5 Jan 2027 at 09:00, Pat <pat@office.example> wrote:\n"
  printed = """
    Payments due from 2027-01-07 to 2027-04-30

    Order  Date                  Amount  Payee

    rent   2027-01-31 Sun  GBP 1,250.00  Acme
    rent   2027-02-28 Sun  GBP 1,250.00  Acme
    rent   2027-03-31 Wed  GBP 1,250.00  Acme
    rent   2027-04-30 Fri  GBP 1,300.00  Acme

    gas    2027-02-05 Fri     GBP 90.00  Flame
    gas    2027-03-05 Fri     GBP 90.00  Flame
    gas    2027-04-05 Mon     GBP 90.00  Flame

    """
  with_tool(() => {
    saved = [sent_on(4, rent() + gas()), sent_on(6, reply + quoted(earlier))]
    expect run_on(saved, january_to_april) == CommandResult { stdout: printed }
  })
}

test "a reply may correct an extra's amount or its date, or a mistyped amount" with scenarios {
  saved = [
    sent_on(4, rent()),
    sent_on(5, extra("rent", "GBP 250.00 on 2027-03-15") + quoted(service_charge())),
    sent_on(
      6,
      extra("rent", "GBP 35.00 on 2027-03-22") + quoted(extra("rent", "GBP 35.00 on 2027-03-19")),
    ),
    sent_on(
      7,
      change("rent", "Amount: GBP 1,100", "2027-03-01")
        + quoted(change("rent", "Amount: GBP 1,10", "2027-03-01")),
    ),
  ]

  printed = """
    Payments due from 2027-03-01 to 2027-03-31

    Order  Date                  Amount  Payee

    rent   2027-03-15 Mon    GBP 250.00  Acme (extra)
    rent   2027-03-22 Mon     GBP 35.00  Acme (extra)
    rent   2027-03-31 Wed  GBP 1,100.00  Acme

    """
  with_tool(() => {
    expect run_on(saved, march) == CommandResult { stdout: printed }
  })
}

test "a reply may correct an extra whose email was deleted" with scenarios {
  reply = extra("rent", "GBP 250.00 on 2027-03-15") + quoted(service_charge())
  saved = [sent_on(4, rent()), sent_on(5, service_charge(), "X-Status: D\n"), sent_on(6, reply)]
  with_tool(() => {
    expect run_on(saved, "in -o out --from 2027-03-01 --until 2027-03-30").exit_code == 0
    expect saved_subjects() == ["Due 2027-03-15: GBP 250.00 to Acme (rent)"]
  })
}
