// Turns the emails of an mbox into a book of orders.

import extra/mbox
import ./book { Book }
import ./emails { Email }

// Where to find an email in a mail program. `number` counts from 1, and leaves out deleted emails.
pub data Label { number: Int, subject: Text }

pub data Complaint { label: Label, reason: Text }

Complaint is Shown {
  fn text(self) -> Text { "email {@label.number} (\"{@label.subject}\"): {@reason}" }
}

// Lists everything that is wrong, so that it can all be mended at once.
pub data Rejected { complaints: List<Complaint> }

type Entry { label: Label, email: Email }

pub type Inbox {
  count: Int = 0,
  entries: List<Entry> = [],
  seen: Set<Email> = Set(),
  complaints: List<Complaint> = [],
}

pub fn Inbox.new() -> Inbox { Inbox {} }

pub fn Inbox.add(edit self, take message: mbox.Message) {
  // Mail programs keep a deleted email in the file, marked, until they compact it.
  if message.is_folder_data() or message.take_flags().standard.has(:deleted) { return }

  @count += 1
  label = Label { number: @count, subject: emails.subject(message.bytes) }
  email = emails.parse(message.bytes) catch reason {
    @complaints.push(Complaint { label, reason: "{reason}" })
    return
  }

  // An email that was saved twice counts once.
  if @seen.has(email) { return }
  @seen.add(email)
  @entries.push(Entry { label, email })
}

// There's no book unless every email was understood, since the one that wasn't may be a
// cancellation.
pub fn Inbox.book(self) -> Book {
  claim if succeeds { @complaints.is_empty() }

  var book = Book(), complaints = @complaints
  for entry in @entries.sorted_by(entry => entry.email.sent_at) {
    for instruction in entry.email.instructions {
      book.apply(instruction, entry.email.source) catch conflict {
        complaints.push(Complaint { label: entry.label, reason: "{conflict}" })
      }
    }
  }

  if not complaints.is_empty() {
    fail Rejected { complaints: complaints.sorted_by(complaint => complaint.label.number) }
  }

  book
}
