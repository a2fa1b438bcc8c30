# Reviews

## 2027-01-07, at d37ae0a, after extra payments
I tried the edges of an Extra line, emails saved twice, replies, forwards and attachments, deletion
marks, joined and cut mboxes, odd names and senders, the calendar's ends, links and pipes, `--out` on
its own input, and test/size.sh. On 1,500 random histories of monthly and quarterly orders, with extras,
changes, cancellations, notice and closed days, the table and the mbox's dates matched a model of my own.
I saw no panic and nothing slow. The four bugs are all in deciding which text to act on.

Each case is run with `--from 2027-03-01 --until 2027-03-31`, and exits with 0 and no warning. Its mbox
starts with an email of 4 January 2027 that sets up `rent`, to Acme, GBP 1,250, monthly on the 31st.
"The extra" is this email:

    From: ann@office.example
    Date: Tue, 5 Jan 2027 09:00:00 +0000
    Message-ID: <1@office.example>

    Change order: rent
    Extra: GBP 200.00 on 2027-03-15

### Bugs, worst first
**1. An email that's saved twice doubles its extra, if the copies spell the sender differently.**
- Input: the extra, and a copy that differs only in having `From: ann@Office.example`.
- Right: one extra. The ticket and rule 13 say that saving twice never doubles it, and these have the
  same sender, instant, instructions and Message-ID.
- Seen: two rows of GBP 200.00 on 15 March.
- It's the same with `Ann@office.example`. It also doubles if the copy came through a list that rewrote
  From, or if its Date is a second later, with the Message-ID unchanged. NOTES.md's test for "the same
  email" allows those last two, but the ticket doesn't.

**2. An attached text file is acted on, if it's marked inline and comes first.**
- Input: the extra, and then a `multipart/mixed` email of 6 January. Its second part is the plain text
  "For your records." Its first part is:

      Content-Type: text/plain; name=old.txt
      Content-Disposition: inline; filename=old.txt

      Change order: rent
      Extra: GBP 200.00 on 2027-03-15

- Right: exit 1, as with the same two parts in the other order. README.md says that an instruction in an
  attached text file is never acted on.
- Seen: two rows of GBP 200.00. It's the same if the file is the only part. A file with
  `Cancel order: rent`, above "Should we send this? Not yet.", cancelled the rent.

**3. A reply's unquoted copy is acted on, if its header's time is like `9.00` or `9h00`.**
- Input: the extra, and then this reply of 6 January, with an Outlook-style header in Finnish:

      Kiitos.

      ________________________________
      Lähettäjä: Ann <ann@office.example>
      Lähetetty: tiistai 5. tammikuuta 2027 9.00
      Vastaanottaja: Bob
      Aihe: rent

      Change order: rent
      Extra: GBP 200.00 on 2027-03-15

- Right: exit 1, as with `9:00`. Rule 8 says that a copy is never acted on, and NOTES.md refuses an
  instruction below a line that has a year along with a time.
- Seen: two rows of GBP 200.00. It's the same below `Le 5 janvier 2027 à 9h00, Ann a écrit :`. A reply
  that carried an old `Amount: GBP 1,300` undid a later correction to GBP 1,400.

**4. An email that's joined to a deleted one is lost.**
- Input: the extra, with `X-Status: D`. Then append an email with a Message-ID and `Cancel order: rent`,
  but with no separator line, as `cat cancel.eml >> in.mbox` does.
- Right: exit 1, as when the first isn't deleted. Nobody deleted the cancellation, and rule 6 says that no
  email is passed over in silence.
- Seen: the rent is still due on 31 March.

### For the owner to decide
I saw each of these, with exit 0. Most are deliberate, or are limits that README.md or NOTES.md gives.
1. **A forwarded extra can be lost.** An email changes the rent's Amount, and forwards the landlord's
   `Change order: rent` with an Extra that no saved email gives. The extra isn't listed, and nobody is
   told, since it counts as corrected. Yet a change never replaces an extra, and rule 8 promises a
   warning. Should it stop the run? A quoted cancellation likewise gives way to its email's own, later one.
2. **Other unquoted copies double an extra,** as in bug 3, but outside NOTES.md's rule of thumb. These
   introductions all did: `Ann wrote on 5 January 2027:`, `Quoting Ann <ann@office.example>:` and
   `Ann schrieb:`. Should two extras with one amount and date get a note?
3. **Deleting an email may not withdraw its extra.** It stays if the email was saved twice and only one
   copy is marked deleted. It also stays if the mark is `X-Mozilla-Status2: 00200000` or
   `X-Evolution: 00000001-0012`, which I believe mean deleted in Thunderbird's IMAP folders and Evolution.
4. **An extra that's due after a cancellation is dropped with no note,** even if it was sent after the
   cancellation, as a final service charge would be.
5. **Some requests pass as prose,** in an email that has another instruction:
   `Extra payment: GBP 200.00 due 2027-03-15`, `Extra GBP 200.00 on March 15` and `Notice: three days`.
   So does `Cancel order: rent` in the Subject, or in an attached HTML file.
6. **Anyone may add an extra or change a payee,** even in an email that Gmail labels Spam. An extra's
   reminder names the sender of the order's latest instruction, so a stranger's extra can bear Ann's name.
7. **An mbox that's cut just above an Effective line** makes June's new amount apply in March.
8. **A Date header that's a year ahead** makes its change win over a correction that was really sent later.
9. **`0,500` is read as 500.00,** though `1,25` and `1.250` are refused as unclear.

## 2027-01-07, at c5d497b, a second look
The code hasn't changed since the review above, so its findings stand, and aren't repeated here. I tried
wrapped text, nested and HTML attachments, character sets, odd Date headers, time zones, repeated options,
undoing a change, a folder's own data, an mbox cut at every byte, 20 runs at once, 20 MB attachments and a
horizon to the year 9999. On 1,500 random histories of weekly to yearly schedules, with `from` dates, missing
Effective lines and notice, the table, its notes and each reminder's date, subject and payments matched a
model of my own. I saw no panic. The slowest run was 11 s, for 20,000 extras on one order.

I found five more bugs, all in reading mail. Each case has the dates and the `rent` of the review above,
and exits with 0 and no warning.

### Bugs, worst first
**1. `--out` destroys an email that's joined to a folder's own data.**
- Input: an `--out` file with just the message that Dovecot or Alpine keeps in an empty folder, and an
  email that was appended with no separator line, as by `cat cancel.eml >> out.mbox`:

      From MAILER-DAEMON Mon Jan  4 09:00:00 2027
      Date: 4 Jan 2027 09:00 +0000
      From: Mail System Internal Data <MAILER-DAEMON@office.example>
      Subject: DON'T DELETE THIS MESSAGE -- FOLDER INTERNAL DATA
      X-IMAP: 1 2

      This text is part of the internal format.

      From: ann@office.example
      Date: 5 Jan 2027 09:00 +0000
      Message-ID: <9@office.example>

      Cancel order: rent

- Right: exit 3 and the file left alone, as when text is appended to a reminder. Rule 7 says that writing
  the reminders never destroys other mail.
- Seen: the file is replaced, and Ann's email is gone. With the same text at the top of the instructions,
  the cancellation is passed over and the rent is still due, much as in the first review's bug 4.

**2. An mbox that's cut in the middle of a line is accepted, if the cut is in a deleted email.**
- Input: the extra with `X-Status: D`, and then an email with `Cancel order: rent`. Cut the file just after
  `Extra: GBP 20`, as an interrupted copy might.
- Right: exit 1, as without the mark. NOTES.md says that an mbox whose last line has no ending is refused,
  and README.md's only exception is a cut exactly between two lines.
- Seen: the cancellation is lost, and the rent is due on 31 March. It's the same with
  `X-Mozilla-Status: 0009` or `X-Gmail-Labels: Trash`.

**3. A sentence cancels an order, if the mail program wraps it just before a heading's words.**
- Input: an email of 5 January with `Content-Type: text/plain; charset=utf-8; format=flowed`, as Thunderbird
  sends. Its first line ends in a space, so a mail program shows these two as one line:

      The landlord rang this morning, and asked us on no account to send
      cancel order: rent

- Right: exit 1, as when the sentence is on one line, or is wrapped there by quoted-printable. README.md
  says that prose isn't acted on, and NOTES.md refuses a heading in the middle of a line.
- Seen: `rent 2027-01-05 cancelled`. It's the same with a capital C.

**4. An attachment is acted on, if it has parts of its own.**
- Input: a `multipart/mixed` email whose first part is the plain text "Should we send this? Not yet."
  Its second part is:

      Content-Type: multipart/mixed; boundary=C
      Content-Disposition: attachment; filename=draft

      --C
      Content-Type: text/plain

      Cancel order: rent
      --C--

- Right: exit 1, as for an attached text file. README.md says that attachments aren't acted on.
- Seen: the rent is cancelled. It's the same if the attachment is `multipart/alternative`. Unlike in the
  first review's bug 2, it isn't inline or first, and the text has no file name.

**5. A cancellation in an attached HTML email can be lost.**
- Input: an order `gas`, and then an email that changes the rent's Amount. It has a `message/rfc822`
  attachment whose only text is this `text/html`:

      <html><head>
      <style>p { margin: 0 }</style>
      </head><body>
      Cancel order: gas
      </body></html>

- Right: exit 1, as without the `<style>` line, which nobody sees. Rule 8 promises a warning, and NOTES.md
  says that such an email's HTML is searched.
- Seen: gas is still due. It's the same if the heading is below a greeting in a
  `<div style="white-space: pre-wrap">`, or if `Cancel order:` and `gas` are two cells of a table's row.

### For the owner to decide
I saw each of these, with exit 0 and no note. Most follow from a rule or a limit in README.md or NOTES.md.
1. **Undoing a change of frequency moves a quarterly order's months.** It's paid on 15 January, April, July
   and October. One email says `monthly`, and the next puts back `quarterly`, both effective on
   1 February. It's then due on 15 February, May, August and November.
2. **Postponing by a second email does nothing.** A rise that's effective on 1 March, and is sent again for
   1 April, still applies in March. A cancellation that's sent again with a later date keeps the first.
3. **A replaced change has no note once its date has passed,** though it alters every payment to come. Rent
   of 1,300 from 15 February, and then of 1,100 from 1 February, shows 1,100 in March, with no note.
4. **With `--closed` given twice, only the last file counts.** A reminder fell on a day that the first
   file closed. Should it join them, or refuse?
5. **Some drafts and binned emails are acted on.** Each of these cancelled an order: `X-Status: T`,
   `X-Unsent: 1` and `X-Mozilla-Draft-Info`, which mark drafts, and `X-Gmail-Labels: Bin` or `Papierkorb`,
   which I believe are Gmail's Trash in British English and in German.
6. **A quoted cancellation is lost if it's in bold or in a list,** when the email has another instruction:
   `> *Cancel order: gas*`, `> - Cancel order: gas` and `> 1. Cancel order: gas`. Unquoted, those
   stop the run. One in an attached `.mbox`, or in an Outlook `.msg`, isn't looked for either.
7. **A forwarded change that goes back to an old amount is lost.** Rent goes to 1,300 and then to 1,400. A
   new request for 1,300, quoted in an email about another order, passes as a copy of the first, if neither
   has an Effective line.
8. **An extra may never be reminded.** One that's sent on 5 January for the 6th isn't mentioned by a run on
   the 7th, since the horizon starts today.
9. **An empty file of instructions empties `--out`,** and prints "There are no standing orders." A failed
   export would look like that.
10. **Any three capitals pass for a currency.** `Amount: 100 PCM` is PCM 100.00, and `Amount: ADD 100` is
    ADD 100.00.
