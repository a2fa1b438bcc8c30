#!/bin/sh
# Runs the README's examples through the built program, checks that it shows their emails and tables
# as they are, and opens the reminders with Python's mail reader.
set -eu
example=$(dirname "$0")/../examples/instructions.mbox

TZ=UTC "$PROGRAM" "$example" --out reminders.mbox --from 2027-01-07 --until 2027-04-30 > table
diff - table <<'END'
Payments due from 2027-01-07 to 2027-04-30

Order      Date                        Amount  Payee

rent       2027-01-31 Sun        GBP 1,250.00  Acme Lettings
rent       2027-02-28 Sun        GBP 1,250.00  Acme Lettings
rent       2027-03-31 Wed        GBP 1,300.00  Acme Lettings
rent       2027-04-30 Fri        GBP 1,300.00  Acme Lettings

paper      2027-01-08 Fri           GBP 80.50  Quire Supplies
paper      2027-01-22 Fri           GBP 80.50  Quire Supplies
paper      2027-02-05 Fri           GBP 80.50  Quire Supplies
paper      2027-02-10 cancelled

insurance  2027-01-15 Fri          GBP 312.00  Safe & Sound
insurance  2027-04-15 Thu          GBP 312.00  Safe & Sound
END

TZ=UTC "$PROGRAM" "$example" --out early.mbox --from 2027-01-25 --until 2027-02-25 --notice 2 > early_table

python3 - "$(dirname "$0")/../README.md" "$example" table early_table <<'END'
import sys
readme, *shown = [open(path).read() for path in sys.argv[1:]]
for text in shown:
    assert f"```\n{text.rstrip()}\n```" in readme, text
END

python3 - <<'END'
import email.utils, mailbox
rows = [line.split() for line in open("table") if " GBP " in line]
messages = list(mailbox.mbox("reminders.mbox"))
assert not any(message.defects for message in messages)
found = [
    (str(email.utils.parsedate_to_datetime(message["Date"]).date()), message["X-Standing-Order"], message["Subject"].split()[3])
    for message in messages
]
assert found == sorted((row[1], row[0], row[4]) for row in rows), found
END
