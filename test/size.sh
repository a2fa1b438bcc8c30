#!/bin/sh
# Runs far more than a small office has, checks how much comes out, and prints how long it took. The
# five runs load changes, quoted copies, notice, extras, and duplicates along with flowed text.
set -eu

# Prints an mbox from the awk statements in $1. They call email(second, body, header), where `second`
# counts from 09:00 on 4 January 2027, and `header` may be left out.
mbox() {
  awk 'function email(second, body, header) {
    printf "From a@b.example Mon Jan  4 09:00:00 2027\nFrom: a@b.example\n"
    if (header != "") print header
    printf "Date: 4 Jan 2027 %02d:%02d:%02d +0000\n\n", 9 + second / 3600, second / 60 % 60, second % 60
    printf "%s\n\n", body
  }
  function opening(name) {
    return "New order: " name "\nPayee: p\nAmount: 1\nSchedule: monthly on the 31st"
  }
  BEGIN {'"$1"'}'
}

# Runs the program on the file `in`. $1 names the run, and the rest are its options.
timed() {
  name=$1
  shift
  start=$(date +%s)
  "$PROGRAM" in --out out "$@" > table
  echo "$name took $(( $(date +%s) - start )) s"
}

# 1. A thousand orders have 20 changes each, and are listed for ten years.
mbox '
  for (n = 0; n < 1000; n++) {
    email(0, opening("o" n))
    for (k = 1; k <= 20; k++) email(k, "Change order: o" n "\nAmount: " k "\nEffective: " (2027 + k) "-01-01")
  }
' > in

timed "120,000 reminders" --from 2027-01-01 --until 2036-12-31
[ "$(grep -c '^From ' out)" = 120000 ]
[ "$(grep -c '^o' table)" = 120000 ]

# 2. Each change now moves the day, replaces the one before it and quotes the order's first email.
mbox '
  for (n = 0; n < 1000; n++) {
    copy = opening("o" n)
    email(0, copy)
    gsub(/\n/, "\n> ", copy)
    for (k = 1; k <= 20; k++) {
      email(k, "Change order: o" n "\nSchedule: monthly on day " k "\nEffective: 2028-01-" (30 - k) "\n> " copy)
    }
  }
' > in

timed "20,000 quoted orders and moves" --from 2027-01-01 --until 2036-12-31
[ "$(grep -c '^From ' out)" = 120000 ]
[ "$(grep -c '^Note: ' table)" = 19000 ]

# 3. The same emails have the longest notice, in an office that opens on just one day in eight weeks.
python3 - > closed <<'END'
from datetime import date, timedelta
for n in range(-40, 110):
    first = date(2027, 1, 5) + timedelta(weeks=8 * n)
    print(first, "to", first + timedelta(days=54))
END

timed "177,000 payments with the longest notice" --from 2027-01-01 --until 2036-12-31 --notice 30 --closed closed
[ "$(grep -c '^o' table)" = 177000 ]
[ "$(grep -c '^A standing order is due' out)" = 177000 ]
[ "$(grep -c '^From ' out)" = 96000 ]

# 4. Each order has 20 extras, out of date order and every other one on a regular payment's date, and
# the whole mbox is saved twice.
mbox '
  for (n = 0; n < 1000; n++) {
    email(0, opening("o" n))
    for (k = 0; k < 20; k++) {
      email(k + 1, "Change order: o" n "\nExtra: 5 on " (2036 - k % 10) "-03-" (30 + k % 2))
    }
  }
' > once
cat once once > in

timed "20,000 extras" --from 2027-01-01 --until 2036-12-31
[ "$(grep -c '^o' table)" = 140000 ]
[ "$(grep -c ' (extra)$' table)" = 20000 ]
[ "$(grep -c '^This is a one-off extra payment\.$' out)" = 20000 ]
[ "$(grep -c '^From ' out)" = 125000 ]

# 5. One extra is saved 20,000 times, and each duplicate shares its Message-ID or its Date with the
# next. Then one flowed email gives 20,000 more, and corrects a wrapped copy of each.
mbox '
  email(0, opening("rent"), "Subject: Rent")
  for (n = 0; n < 20000; n++) {
    email(1 + int(n / 2), "Change order: rent\nExtra: 5 on 2027-03-15", "Message-ID: <" int((n + 1) / 2) "@b.example>")
  }

  email(20000, "Here are the corrections.", "Content-Type: text/plain; format=flowed")
  for (n = 1; n <= 20000; n++) {
    print "Change order: rent\nExtra: " n " on 2030-01-01\n> Change \n> order: rent\n> Extra: " n " \n> on 2031-01-01\n"
  }
' > in

timed "20,000 duplicates and 20,000 corrections" --from 2027-03-01 --until 2027-03-31
[ "$(grep -c ' (extra)$' table)" = 1 ]
