# Notes

## Rules that must always hold
1. If a month lacks the day that I asked for, the payment is due on its last day, and the next month
   goes back to my day.
2. An order never reminds me twice on one date, and its reminders come in date order.
3. I'm never reminded of an order after the effective date of its cancellation, or of a payment that
   would be due after it.
4. An amendment, including a move of the day, changes nothing about a payment that's due before its
   effective date.
5. Every payment that's due within the horizon is listed, and every listed payment is in exactly one
   reminder. With notice, that's dated on a working day, with all the notice that I asked for, and never
   after the payment is due.
6. An email that can't be understood is never passed over in silence.
7. Writing the reminders never destroys other mail, or leaves half a file.
8. A quoted, forwarded or attached instruction is never acted on, and is never the only copy without my
   being told. A line of a copied change that's neither saved nor corrected is never lost in silence.
9. Moving a monthly or quarterly order's day never adds a payment to a month or takes one away. There are
   two exceptions: a month that a cancellation cuts short, since the cancellation goes by the date as it
   was moved, and a move that replaces a planned change of schedule.
10. Notice and closed days never change what is due, when, or to whom, and an extra never changes the
    date, payee or amount of a regular payment.
11. Saving an email twice never doubles its extra.

## Other rules

### Orders and their dates
- Emails that were sent at the same instant apply by their place in the mbox, and one email's
  instructions apply from the top down.
- Any sender may amend or cancel an order.
- The day that an email was sent is the one in its sender's time zone. "Today" is the machine's.
- An effective date may be in the past.
- Order names match whatever their case and spacing. A name can't be used for a second order, even
  after the first is cancelled.
- "Every second Friday" is fortnightly, and not the second Friday of each month.
- A new schedule is compared with the one in effect on the change's effective date, or on the order's
  if that's later. It only counts as repeating that one if it has no `from`.
- A replaced change is noted even if the later email gives the same value, or only repeats a schedule.
- An extra that's due after a cancellation isn't refused, whichever was sent first.
- The weekends in and beside a run of closed days count towards its 60 days. A longer run is refused
  even if it's outside the horizon.

### The table and the reminders
- The table has the orders in the order that they were set up, and so does the mbox for reminders that
  share a date. On one due date, an order's regular payment comes first, and then its extras as they were sent.
- A reminder is dated noon, local time. A run exits with 2 if one would be dated before the year 0.
- A reminder names the sender of the order's latest instruction in effect, even if that only gave an extra.
- The reminder for a month that kept its old date through a move says so.
- A payment with no notice has no pay-by day. With notice, the text gives the reminder's own date.
- A reminder keeps its Message-ID from run to run, unless its text changes. One whose text no longer
  matches its Message-ID counts as other mail, so `--out` isn't replaced.

### Values
- An amount is above zero, with at most two decimal places. `1,25` and `1.250` are refused as unclear. A
  change replaces the currency along with the number, and an extra's currency needn't be the order's.
- A Notice has its number in digits. It's read in any case, and so is an Extra's `on`.
- A name or a payee has to be visible, and can't hold control characters. Byte-order marks,
  zero-width spaces and soft hyphens are dropped. A heading or a field's label with any other invisible
  character in it is refused.

### Which emails are read
- An email needs one sender, a Date header, undamaged plain text and at least one instruction. It's
  refused if its text has a `Message-ID:` line, which suggests an email that was added to the mbox without
  a separator, or if its last line has no ending, since the mbox may have been cut short.
- Two emails with the same instructions are duplicates if they have the same Message-ID, which isn't
  empty. Its capitals count, and its angle brackets, spaces and comments don't. They also are if they have the
  same sender, whatever its capitals, and the same instant, and either give an extra or have the same day
  in their Date headers. Two that each duplicate a third count as one too. The first in the mbox is kept,
  with its own sender and date.
- A word, as in `X-Status: APPROVED`, isn't a mark of deletion. A Gmail label only counts if it's whole
  and in just the right case, and a comma inside quotes doesn't end one.
- A mail program's "FOLDER INTERNAL DATA" message is left out of the instructions, and may be replaced in
  `--out`. But if it has over one paragraph of text, or a second `From:`, it's refused, and counts as other
  mail.
- In flowed text, a line that ends in a space isn't joined to an empty line, to a signature's `-- ` or to a
  line with another number of `>` marks.

### Text that's nearly an instruction
- Outside an instruction, a line is refused if it opens with Cancel, Change, Amend, a field's name
  other than Notice or Extra, words like `Stop order` or `Until 1 June`, or a date like 2027-04-01, unless
  it goes on with a wrapped sentence. So is a `Label: value` line whose label is close to a heading or
  such a field, or whose value is such a date.
- A heading or a field, with its colon and a value, is refused in the middle of a line, as in
  `PS: Cancel order: gas`, and so in a name or a payee. A part that's only in HTML is refused for a
  heading's words or a field's label, even with no value.
- In all those places, `Notice:` only counts if a digit or the word `default` comes next on its line,
  after any sign or marks of emphasis.
- `Extra:` counts at the start of a line even with nothing after it, but in a name or a payee only if an
  amount comes next. A mistyped one, such as `Extras:`, `Extra payment:` or Extra with no colon, only counts
  if an amount, `on` and a digit come next.

### Copies of instructions
- An earlier email starts at a `From:` line outside an instruction, if that doesn't give a date and
  a `Sent:`, `Date:` or `Subject:` line follows in its paragraph. All below it is forwarded text. Any
  other `From:` line is refused.
- An instruction is refused if it's below any other line that seems to introduce an earlier email,
  unless `>` quoting comes straight after that line. Such a line ends in `wrote:`, says "original
  message" or "forwarded message", or has a date or a year along with a time or an `<address>`.
  That holds even if a saved email gives the same one, since it may be the sender's own.
- A copy starts at a correct heading with a name. Besides a blank line, it ends at a signature's `--`,
  another heading or a change in the number of `>` marks.
- A copy is compared with the saved instructions by value. So `1,250` matches `1250.00`, and in a new order
  `Notice: default` matches no Notice line, but a missing Effective line matches only a missing one. A copy
  that would be refused as an instruction matches none, and a deleted email gives none.
- A line of a copied change needs correcting if it has a field's label and its colon, whatever the value,
  unless the field is Effective. The email's own changes to the order count together, and one own Extra may
  correct several copied ones. The same amount means the same currency too.
- Any `filename` or `name` parameter makes a part an attachment, even if it's empty or can't be decoded.
  Each part of an attached multipart is an attachment of its own.
- An attachment is searched if its type is plain text or an email, or if it has no particular type and
  its name ends in `.txt` or `.eml`. So are an attached email's own attachments, its HTML if it has no
  plain text, and anything after an email's last part. Emails nested over 100 deep are refused.
