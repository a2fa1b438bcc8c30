#!/bin/sh
# Runs far more than a small office has: 1,000 orders with 20 changes each, over ten years.
set -eu

awk 'function email(minute, body) {
  printf "From a@b.example Mon Jan  4 09:00:00 2027\nFrom: a@b.example\n"
  printf "Date: 4 Jan 2027 09:%02d +0000\n\n%s\n\n", minute, body
}
BEGIN {
  for (n = 0; n < 1000; n++) {
    email(0, "New order: o" n "\nPayee: p\nAmount: 1\nSchedule: monthly on the 31st")
    for (k = 1; k <= 20; k++) email(k, "Change order: o" n "\nAmount: " k "\nEffective: " (2027 + k) "-01-01")
  }
}' > in

start=$(date +%s)
"$PROGRAM" in --out out --from 2027-01-01 --until 2036-12-31 > table
[ "$(grep -c '^From ' out)" = 120000 ]
[ "$(grep -c '^o' table)" = 120000 ]
echo "120,000 reminders took $(( $(date +%s) - start )) s"

# Each change now moves the day, replaces the one before it and quotes the order's first email.
awk 'function email(minute, body) {
  printf "From a@b.example Mon Jan  4 09:00:00 2027\nFrom: a@b.example\n"
  printf "Date: 4 Jan 2027 09:%02d +0000\n\n%s\n\n", minute, body
}
BEGIN {
  for (n = 0; n < 1000; n++) {
    opening = "New order: o" n "\nPayee: p\nAmount: 1\nSchedule: monthly on the 31st"
    email(0, opening)
    gsub(/\n/, "\n> ", opening)
    for (k = 1; k <= 20; k++) {
      email(k, "Change order: o" n "\nSchedule: monthly on day " k "\nEffective: 2028-01-" (30 - k) "\n> " opening)
    }
  }
}' > in

start=$(date +%s)
"$PROGRAM" in --out out --from 2027-01-01 --until 2036-12-31 > table
[ "$(grep -c '^From ' out)" = 120000 ]
[ "$(grep -c '^Note: ' table)" = 19000 ]
echo "20,000 quoted orders and moves took $(( $(date +%s) - start )) s"

# The longest notice, in an office that opens on just one day in eight weeks.
python3 - > closed <<'END'
from datetime import date, timedelta
for n in range(-40, 110):
    first = date(2027, 1, 5) + timedelta(weeks=8 * n)
    print(first, "to", first + timedelta(days=54))
END

start=$(date +%s)
"$PROGRAM" in --out out --from 2027-01-01 --until 2036-12-31 --notice 30 --closed closed > table
[ "$(grep -c '^o' table)" = 177000 ]
[ "$(grep -c '^A standing order is due' out)" = 177000 ]
[ "$(grep -c '^From ' out)" = 96000 ]
echo "177,000 payments with the longest notice took $(( $(date +%s) - start )) s"

# Each order has 20 extras, out of date order and every other one on a regular payment's date, and
# the whole mbox is saved twice.
awk 'function email(minute, body) {
  printf "From a@b.example Mon Jan  4 09:00:00 2027\nFrom: a@b.example\n"
  printf "Date: 4 Jan 2027 09:%02d +0000\n\n%s\n\n", minute, body
}
BEGIN {
  for (n = 0; n < 1000; n++) {
    email(0, "New order: o" n "\nPayee: p\nAmount: 1\nSchedule: monthly on the 31st")
    for (k = 0; k < 20; k++) {
      email(k + 1, "Change order: o" n "\nExtra: 5 on " (2036 - k % 10) "-03-" (30 + k % 2))
    }
  }
}' > once
cat once once > in

start=$(date +%s)
"$PROGRAM" in --out out --from 2027-01-01 --until 2036-12-31 > table
[ "$(grep -c '^o' table)" = 140000 ]
[ "$(grep -c ' (extra)$' table)" = 20000 ]
[ "$(grep -c '^This is a one-off extra payment\.$' out)" = 20000 ]
[ "$(grep -c '^From ' out)" = 125000 ]
echo "20,000 extras took $(( $(date +%s) - start )) s"

# One extra is saved 20,000 times, and each copy shares its Message-ID or its Date with the next. Then
# one flowed email gives 20,000 more, and corrects a wrapped copy of each.
awk 'function email(second, header) {
  printf "From a@b.example Mon Jan  4 09:00:00 2027\nFrom: a@b.example\n%s\n", header
  printf "Date: 4 Jan 2027 %02d:%02d:%02d +0000\n\n", second / 3600, second / 60 % 60, second % 60
}
BEGIN {
  email(0, "Subject: Rent")
  print "New order: rent\nPayee: p\nAmount: 1\nSchedule: monthly on the 31st\n"
  for (n = 0; n < 20000; n++) {
    email(1 + int(n / 2), "Message-ID: <" int((n + 1) / 2) "@b.example>")
    print "Change order: rent\nExtra: 5 on 2027-03-15\n"
  }

  email(20000, "Content-Type: text/plain; format=flowed")
  for (n = 1; n <= 20000; n++) {
    print "Change order: rent\nExtra: " n " on 2030-01-01\n> Change \n> order: rent\n> Extra: " n " \n> on 2031-01-01\n"
  }
}' > in

start=$(date +%s)
"$PROGRAM" in --out out --from 2027-03-01 --until 2027-03-31 > table
[ "$(grep -c ' (extra)$' table)" = 1 ]
echo "20,000 saved copies and 20,000 corrections took $(( $(date +%s) - start )) s"
