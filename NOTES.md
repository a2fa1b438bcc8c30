# Notes

## Open questions about the spec
1. **What does an instruction email look like?** The spec doesn't say. Guessing at payments from
   prose isn't safe, so an instruction is a short paragraph of `Name: value` lines.
2. **What is "in order"?** The order in which the emails were sent, by their Date headers, since
   staff may save them in any order. Emails sent at the same instant go by their place in the mbox.
3. **Which of two amendments wins?** The one sent later, from its own effective date on, even over
   an earlier email whose effective date is further off. That lets an email correct an earlier one.
4. **Is there a reminder on a cancellation's effective date?** Yes. The spec only rules out those
   after it.
5. **Is "every second Friday" fortnightly?** Yes. It isn't the second Friday of each month.
6. **Who may amend or cancel an order?** Any sender, since staff choose which emails to save and a
   From header proves nothing. Each reminder names the sender of its latest instruction.

## Rules that must always hold
1. If a month lacks the day that I asked for, I'm reminded on its last day, and the next month goes
   back to my day.
2. An order never reminds me twice on one date, and its reminders come in date order.
3. I'm never reminded of an order after the effective date of its cancellation.
4. An amendment changes nothing before its effective date.
5. No payment that's due within the horizon goes without a reminder.
6. An email that can't be understood is never passed over in silence.
7. Writing the reminders never destroys other mail, or leaves half a file.
