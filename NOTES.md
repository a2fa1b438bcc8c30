# Notes

## Open questions about the spec
- Should a copied change run on past a blank line? It ends there, so an Extra that's set apart from its
  quoted heading isn't seen, if the email has its own change to that order (rule 8).
- Should HTML files be searched? They aren't, and that includes one that's inline, or in an attached multipart.

## Rules that must always hold
1. If a month lacks the day that I asked for, the payment is due on its last day, and the next month
   goes back to my day.
2. An order never reminds me twice on one date, and its reminders come in date order.
3. I'm never reminded of an order after the effective date of its cancellation, or of a payment that
   would be due after it.
4. An amendment changes nothing about a payment that's due before its effective date.
5. No payment that's due within the horizon goes without a reminder.
6. An email that can't be understood is never passed over in silence.
7. Writing the reminders never destroys other mail, or leaves half a file.
8. A quoted, forwarded or attached instruction is never acted on, and is never the only copy without my
   being told. A copied term that's neither saved nor corrected is never lost in silence.
9. Moving a monthly or quarterly order's day never adds a payment to a month or takes one away, and
   changes nothing that's due before its effective date.
10. Every listed payment is in exactly one reminder. With notice, that's dated on a working day, with
    all the notice that I asked for, and never after the payment is due.
11. Notice and closed days never change what is due, when, or to whom.
12. An extra never changes the date, payee or amount of a regular payment.
13. Saving an email twice never doubles its extra.

## Other rules
- Emails apply in the order that they were sent, by their Date headers. Those sent at the same instant
  go by their place in the mbox.
- Any sender may amend or cancel an order. Each reminder names the sender of its latest instruction.
- "Every second Friday" is fortnightly, and not the second Friday of each month.
- Order names match whatever their case and spacing. A name can't be used for a second order, even
  after the first is cancelled.
- A cancellation is final. The earliest effective date counts, and no amendment revives the order.
- A change or a cancellation needs an order that was set up in an earlier email, or earlier in its own.
- Within one email, changes to the same term of an order have to be in date order, or it's refused.
- A replaced change is noted even if the later email gives the same value, or only repeats a schedule.
- A new schedule is compared with the one in effect on the change's effective date, or on the order's
  if that's later. If it only repeats that one, with no `from`, it keeps its dates.
- A cancellation applies to the dates as they were moved. So a move across its effective date decides
  whether that month's payment is still due.
- The reminder for a month that kept its old date through a move says so.
- An extra that's due after a cancellation's effective date is dropped, whichever was sent first, and
  isn't refused (rule 3).
- On one due date, the regular payment comes first, and then the extras in the order that they were
  sent. They share a reminder (rule 2). Two extras with the same amount and date are two payments.
- A change that only gives an extra is still the order's latest instruction. So from its effective date
  on, the regular reminders name its sender too, and get new Message-IDs.
- An extra has its own currency, which needn't be the order's. Its `on` is read in any case.
- With no Effective line, a schedule's `from` date is the effective date if it's after the day sent.
- The day that an email was sent is the one in its sender's time zone. "Today" is the machine's.
- An effective date may be in the past.
- An email that was saved twice counts once. Two with the same instructions count as one if they have the
  same Message-ID, which isn't empty. They also do if they have the same sender, whatever its capitals, and
  the same instant, and either give an extra or have the same day in their Date headers. Two that each
  count as one with a third are one too. The first in the mbox is kept, with its own sender and date.
- A Message-ID's capitals count, and its angle brackets, spaces and comments don't.
- An email that a mail program marked deleted is left out. A word, as in `X-Status: APPROVED`, isn't
  such a mark. One whose `X-Gmail-Labels` has the whole label Trash, Draft or Drafts, in just that
  case, is left out too. A comma inside quotes doesn't end a label.
- A mail program's "FOLDER INTERNAL DATA" message is left out of the instructions, and may be replaced in
  `--out`. But if it has over one paragraph of text, or a second `From:`, it's refused, and counts as other
  mail.
- An email needs one sender, a Date header, undamaged plain text and at least one instruction.
  It's refused if a part that's only in HTML has a heading's words or a field's label, or if its
  text has a `Message-ID:` line, which suggests an email that was added to the mbox without a
  separator.
- In flowed text, a line that ends in a space isn't joined to an empty line, to a signature's `-- ` or to a
  line with another number of `>` marks.
- An mbox whose last line has no line ending is refused, since it may have been cut short.
- Outside an instruction, a line is refused if it opens with Cancel, Change, Amend, a field's name
  other than Notice or Extra, words like `Stop order` or `Until 1 June`, or a date like 2027-04-01, unless
  it goes on with a wrapped sentence. So is a `Label: value` line whose label is close to a heading or
  such a field, or whose value is such a date.
- A heading or a field, with its colon and a value, is refused in the middle of a line, as in
  `PS: Cancel order: gas`. So a name or a payee can't hold one.
- An earlier email starts at a `From:` line outside an instruction, if that doesn't give a date and
  a `Sent:`, `Date:` or `Subject:` line follows in its paragraph. All below it is forwarded text. Any
  other `From:` line is refused.
- An instruction is refused if it's below any other line that seems to introduce an earlier email,
  unless `>` quoting comes straight after that line. Such a line ends in `wrote:`, says "original
  message" or "forwarded message", or has a date or a year along with a time or an `<address>`.
  That holds even if a saved email gives the same one, since it may be the sender's own.
- A copy of an instruction starts at a correct heading with a name, and ends at a blank line, another
  heading or a change in the number of `>` marks. Its fields are compared by value, so `1,250` matches
  `1250.00`, but a missing Effective line matches only a missing one. A copy that would be refused as
  an instruction matches none, and a deleted email gives none.
- A copied change has a line for a term if a line has that label and its colon, whatever the value. A
  mistyped label needs no correction, and nor does Effective. The email's own changes to the order count
  together, and one own Extra may correct several copied ones. The same amount means the same currency too.
- Any `filename` or `name` parameter makes a part an attachment, even if it's empty or can't be decoded.
- An attachment is searched if its type is plain text or an email, or if it has no particular type and
  its name ends in `.txt` or `.eml`. So are an attached email's own attachments, its HTML if it has no
  plain text, and anything after an email's last part. Emails nested over 100 deep are refused. Each part
  of an attached multipart is an attachment of its own.
- An amount is above zero, with at most two decimal places. `1,25` and `1.250` are refused as
  unclear. A change replaces the currency along with the number.
- A name or a payee has to be visible, and can't hold control characters. Byte-order marks,
  zero-width spaces and soft hyphens are dropped. A heading or a field's label with any other invisible
  character in it is refused.
- A Notice is read in any case, with its number in digits. In a new order, `Notice: default` is the same
  as no Notice line, so a copy with one matches an original with the other.
- Outside an instruction, `Notice:` is refused only if a digit or the word `default` comes next on its
  line, after any sign or marks of emphasis. That holds in the middle of a line, in a name or a payee,
  and in a part that's only HTML. Other labels, such as `Notice period:`, aren't taken for it.
- Outside an instruction, `Extra:` is refused at the start of a line even with nothing after it. A
  mistyped one, such as `Extras:`, `Extra payment:` or Extra with no colon, is refused only if an amount,
  `on` and a digit come next. A name or a payee may hold `Extra:`, unless an amount comes next.
- The weekends in and beside a run of closed days count towards its 60 days. A longer run is refused
  even if it's outside the horizon.
- A run exits with 2 if a reminder would be dated before the year 0.
- A reminder is dated noon, local time. The mbox is in order of reminder date, and then in the order
  that the orders were set up, which is also the table's order.
- A payment with no notice shares a message with any others of its order that are reminded on its due
  date. It has no pay-by day.
- A reminder keeps its Message-ID from run to run, unless its text changes. With notice, the text gives
  the reminder's own date. One whose text no longer matches its Message-ID counts as other mail, so
  `--out` isn't replaced.
