// Turns the emails of an mbox into a book of orders.

import time { Date }
import extra/mbox
import ./book { Book }
import ./emails { Email }

// Where to find an email in a mail program. `number` counts from 1, and leaves out deleted emails.
pub data Label { number: Int, subject: Text }

pub data Complaint { label: Label, reason: Text }

Complaint is Shown {
  fn text(self) -> Text { "email {@label.number} (\"{@label.subject}\"): {@reason}" }
}

// Lists everything that is wrong, so that it can all be mended at once.
pub data Rejected { complaints: List<Complaint> }

type Entry { label: Label, email: Email }

pub type Inbox {
  count: Int = 0,
  entries: List<Entry> = [],
  seen: Set<Email> = Set(),
  complaints: List<Complaint> = [],
}
  claim every email in @seen { @entries.any(entry => entry.email == email) }

pub fn Inbox.new() -> Inbox { Inbox {} }

pub fn Inbox.add(edit self, take message: mbox.Message) {
  // Mail programs keep a deleted email in the file, marked, until they compact it.
  if message.is_folder_data() or message.take_flags().standard.has(:deleted) { return }
  @add_email(message.bytes)
}

fn Inbox.add_email(edit self, bytes: [u8]) {
  // An email is either kept or complained of, and none that came before it is forgotten.
  claim if emails.parse(bytes) returns email {
    @entries.any(entry => entry.email == email) and @complaints == old @complaints
  }

  claim @complaints.size > old @complaints.size or emails.parse(bytes) returns _
  claim (old @entries).is_prefix_of(@entries) and (old @complaints).is_prefix_of(@complaints)

  @count += 1
  label = Label { number: @count, subject: emails.subject(bytes) }
  email = emails.parse(bytes) catch reason {
    @complaints.push(Complaint { label, reason: "{reason}" })
    return
  }

  // An email that was saved twice counts once.
  if @seen.has(email) { return }
  @seen.add(email)
  @entries.push(Entry { label, email })
}

// There's no book unless every email was understood, since the one that wasn't may be a
// cancellation.
pub fn Inbox.book(self) -> Book {
  claim if succeeds { @complaints.is_empty() }

  // Whatever else was sent, and in whatever order, a cancelled order has no later reminder.
  claim if succeeds {
    every entry in @entries {
      every instruction in entry.email.instructions {
        result.order_called(instruction.reference) is some(order) and every date: Date {
          if instruction.action is :cancel
              and date > (instruction.effective else entry.email.source.sent) {
            order.reminder_on(date) is none
          }
        }
      }
    }
  }

  var book = Book(), complaints = @complaints
  in_order = @entries.sorted_by(entry => entry.email.sent_at)
  for done, entry in in_order {
    invariant if complaints.is_empty() {
      every earlier in in_order[..done] {
        every each in earlier.email.instructions { book.honors(each, earlier.email.source.sent) }
      }
    }

    for at, instruction in entry.email.instructions {
      invariant if complaints.is_empty() {
        every earlier in in_order[..done] {
          every each in earlier.email.instructions { book.honors(each, earlier.email.source.sent) }
        }
      }

      invariant if complaints.is_empty() {
        every each in entry.email.instructions[..at] { book.honors(each, entry.email.source.sent) }
      }

      book.apply(instruction, entry.email.source) catch conflict {
        complaints.push(Complaint { label: entry.label, reason: "{conflict}" })
      }
    }
  }

  if not complaints.is_empty() {
    fail Rejected { complaints: complaints.sorted_by(complaint => complaint.label.number) }
  }

  book
}
