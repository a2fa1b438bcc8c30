// Turns the emails of an mbox into a book of orders.

import time { Date }
import extra/mbox
import ./book { Book }
import ./emails { Email }
import ./instructions { Instruction }
import ./marks
import ./orders { Source }

// Where to find an email in a mail program. `number` counts from 1, and leaves out deleted emails.
pub data Label { number: Int, subject: Text }

pub data Complaint { label: Label, reason: Text }

Complaint is Shown {
  fn text(self) -> Text { "email {@label.number} (\"{@label.subject}\"): {@reason}" }
}

// Lists everything that is wrong, so that it can all be mended at once.
pub data Rejected { complaints: List<Complaint> }

type Entry { label: Label, email: Email }

pub type Inbox {
  count: Int = 0,
  entries: List<Entry> = [],
  seen: Set<Email> = Set(),
  complaints: List<Complaint> = [],
}
  claim every email in @seen { @entries.any(entry => entry.email == email) }
  claim every entry in @entries { @seen.has(entry.email) }

  // No email is kept twice, however often it was saved.
  claim every i in 0..@entries.size {
    every j in 0..i { @entries[j].email != @entries[i].email }
  }

pub fn Inbox.new() -> Inbox { Inbox {} }

pub fn Inbox.add(edit self, message: mbox.Message) {
  if marks.is_folder_data(message) or marks.is_deleted(message) { return }
  @add_email(message.bytes)
}

fn Inbox.add_email(edit self, bytes: [u8]) {
  // An email is either kept or complained of, and none that came before it is forgotten.
  claim if emails.parse(bytes) returns email {
    @entries.any(entry => entry.email == email) and @complaints == old @complaints
  }

  claim @complaints.size > old @complaints.size or emails.parse(bytes) returns _
  claim (old @entries).is_prefix_of(@entries) and (old @complaints).is_prefix_of(@complaints)

  @count += 1
  label = Label { number: @count, subject: emails.subject(bytes) }
  email = emails.parse(bytes) catch reason {
    @complaints.push(Complaint { label, reason: "{reason}" })
    return
  }

  // An email that was saved twice counts once.
  if @seen.has(email) { return }
  @seen.add(email)
  @entries.push(Entry { label, email })
}

// There's no book unless every email was understood, since the one that wasn't may be a
// cancellation.
pub fn Inbox.book(self) -> Book {
  claim succeeds == (@complaints.is_empty() and not Book.apply failed _)

  // The emails are applied in the order that they were sent.
  claim before apply_all(entries, _) {
    is_permutation(entries, @entries) and every i in 0..entries.size {
      every j in 0..i { entries[j].email.sent_at <= entries[i].email.sent_at }
    }
  }

  claim if succeeds { last apply_all returned book and identical(result, book) }

  // Whatever else was sent, and in whatever order, a cancelled order has no later reminder.
  claim if succeeds {
    every entry in @entries {
      every instruction in entry.email.instructions {
        result.order_called(instruction.reference) is some(order) and every date: Date {
          if instruction.action is :cancel
              and date > (instruction.effective else entry.email.source.sent) {
            order.reminder_on(date) is none
          }
        }
      }
    }
  }

  var complaints = @complaints
  book = apply_all(@entries.sorted_by(entry => entry.email.sent_at), edit complaints)
  if not complaints.is_empty() {
    fail Rejected { complaints: complaints.sorted_by(complaint => complaint.label.number) }
  }

  book
}

fn apply_all(entries: [Entry], edit complaints: List<Complaint>) -> Book {
  // Each instruction is applied once, in turn, as coming from its own email.
  claim before Book.apply(_, instruction, source) {
    instructions_of(entries).get(Book.apply.calls.size) == (instruction, source)
  }

  claim Book.apply.calls.size == instructions_of(entries).size

  claim complaints.is_empty() == ((old complaints).is_empty() and not Book.apply failed _)
  claim if complaints.is_empty() { honors_all(result, entries) }

  var book = Book()
  for done, entry in entries {
    invariant Book.apply.calls.size == instructions_of(entries[..done]).size
    invariant if complaints.is_empty() { honors_all(book, entries[..done]) }

    for at, instruction in entry.email.instructions {
      invariant Book.apply.calls.size == instructions_of(entries[..done]).size + at
      invariant complaints.is_empty() == ((old complaints).is_empty() and not Book.apply failed _)
      invariant if complaints.is_empty() { honors_all(book, entries[..done]) }
      invariant if complaints.is_empty() {
        every each in entry.email.instructions[..at] { book.honors(each, entry.email.source.sent) }
      }

      proof finds_instruction(entries, done, at)
      book.apply(instruction, entry.email.source) catch conflict {
        complaints.push(Complaint { label: entry.label, reason: "{conflict}" })
      }
    }
  }

  book
}

spec fn honors_all(book: Book, entries: [Entry]) -> Bool {
  every entry in entries {
    every instruction in entry.email.instructions {
      book.honors(instruction, entry.email.source.sent)
    }
  }
}

spec fn instructions_of(entries: [Entry]) -> [(Instruction, Source)] {
  entries.flat_map(entry => entry.email.instructions.map(each => (each, entry.email.source)))
}

proof fn finds_instruction(entries: [Entry], done: Int, at: Int) {
  require 0 <= done < entries.size, 0 <= at < entries[done].email.instructions.size

  claim instructions_of(entries).get(instructions_of(entries[..done]).size + at)
    == (entries[done].email.instructions[at], entries[done].email.source)

  if done + 1 < entries.size {
    shorter = entries[..entries.size - 1]
    finds_instruction(shorter, done, at)
  }
}
