# Reviews

## 2027-01-07, at d37ae0a, after extra payments
I tried the edges of an Extra line, emails saved twice, replies, forwards and attachments, deletion
marks, joined and cut mboxes, odd names and senders, the calendar's ends, links and pipes, `--out` on
its own input, and test/size.sh. On 1,500 random histories of monthly and quarterly orders, with extras,
changes, cancellations, notice and closed days, the table and the mbox's dates matched a model of my own.
I saw no panic and nothing slow. The four bugs are all in deciding which text to act on.

Each case is run with `--from 2027-03-01 --until 2027-03-31`, and exits with 0 and no warning. Its mbox
starts with an email of 4 January 2027 that sets up `rent`, to Acme, GBP 1,250, monthly on the 31st.
"The extra" is this email:

    From: ann@office.example
    Date: Tue, 5 Jan 2027 09:00:00 +0000
    Message-ID: <1@office.example>

    Change order: rent
    Extra: GBP 200.00 on 2027-03-15

### Bugs, worst first
**1. An email that's saved twice doubles its extra, if the copies spell the sender differently.**
- Input: the extra, and a copy that differs only in having `From: ann@Office.example`.
- Right: one extra. The ticket and rule 13 say that saving twice never doubles it, and these have the
  same sender, instant, instructions and Message-ID.
- Seen: two rows of GBP 200.00 on 15 March.
- It's the same with `Ann@office.example`. It also doubles if the copy came through a list that rewrote
  From, or if its Date is a second later, with the Message-ID unchanged. NOTES.md's test for "the same
  email" allows those last two, but the ticket doesn't.

**2. An attached text file is acted on, if it's marked inline and comes first.**
- Input: the extra, and then a `multipart/mixed` email of 6 January. Its second part is the plain text
  "For your records." Its first part is:

      Content-Type: text/plain; name=old.txt
      Content-Disposition: inline; filename=old.txt

      Change order: rent
      Extra: GBP 200.00 on 2027-03-15

- Right: exit 1, as with the same two parts in the other order. README.md says that an instruction in an
  attached text file is never acted on.
- Seen: two rows of GBP 200.00. It's the same if the file is the only part. A file with
  `Cancel order: rent`, above "Should we send this? Not yet.", cancelled the rent.

**3. A reply's unquoted copy is acted on, if its header's time is like `9.00` or `9h00`.**
- Input: the extra, and then this reply of 6 January, with an Outlook-style header in Finnish:

      Kiitos.

      ________________________________
      Lähettäjä: Ann <ann@office.example>
      Lähetetty: tiistai 5. tammikuuta 2027 9.00
      Vastaanottaja: Bob
      Aihe: rent

      Change order: rent
      Extra: GBP 200.00 on 2027-03-15

- Right: exit 1, as with `9:00`. Rule 8 says that a copy is never acted on, and NOTES.md refuses an
  instruction below a line that has a year along with a time.
- Seen: two rows of GBP 200.00. It's the same below `Le 5 janvier 2027 à 9h00, Ann a écrit :`. A reply
  that carried an old `Amount: GBP 1,300` undid a later correction to GBP 1,400.

**4. An email that's joined to a deleted one is lost.**
- Input: the extra, with `X-Status: D`. Then append an email with a Message-ID and `Cancel order: rent`,
  but with no separator line, as `cat cancel.eml >> in.mbox` does.
- Right: exit 1, as when the first isn't deleted. Nobody deleted the cancellation, and rule 6 says that no
  email is passed over in silence.
- Seen: the rent is still due on 31 March.

### For the owner to decide
I saw each of these, with exit 0. Most are deliberate, or are limits that README.md or NOTES.md gives.
1. **A forwarded extra can be lost.** An email changes the rent's Amount, and forwards the landlord's
   `Change order: rent` with an Extra that no saved email gives. The extra isn't listed, and nobody is
   told, since it counts as corrected. Yet a change never replaces an extra, and rule 8 promises a
   warning. Should it stop the run? A quoted cancellation likewise gives way to its email's own, later one.
2. **Other unquoted copies double an extra,** as in bug 3, but outside NOTES.md's rule of thumb. These
   introductions all did: `Ann wrote on 5 January 2027:`, `Quoting Ann <ann@office.example>:` and
   `Ann schrieb:`. Should two extras with one amount and date get a note?
3. **Deleting an email may not withdraw its extra.** It stays if the email was saved twice and only one
   copy is marked deleted. It also stays if the mark is `X-Mozilla-Status2: 00200000` or
   `X-Evolution: 00000001-0012`, which I believe mean deleted in Thunderbird's IMAP folders and Evolution.
4. **An extra that's due after a cancellation is dropped with no note,** even if it was sent after the
   cancellation, as a final service charge would be.
5. **Some requests pass as prose,** in an email that has another instruction:
   `Extra payment: GBP 200.00 due 2027-03-15`, `Extra GBP 200.00 on March 15` and `Notice: three days`.
   So does `Cancel order: rent` in the Subject, or in an attached HTML file.
6. **Anyone may add an extra or change a payee,** even in an email that Gmail labels Spam. An extra's
   reminder names the sender of the order's latest instruction, so a stranger's extra can bear Ann's name.
7. **An mbox that's cut just above an Effective line** makes June's new amount apply in March.
8. **A Date header that's a year ahead** makes its change win over a correction that was really sent later.
9. **`0,500` is read as 500.00,** though `1,25` and `1.250` are refused as unclear.
