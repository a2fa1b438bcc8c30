// Turns the emails of an mbox into a book of orders.

import unicode
import extra/mbox
import ./book { Book }
import ./copies { Copied }
import ./duplicates
import ./emails { Email, Unreadable }
import ./header
import ./instructions { Instruction }
import ./marks
import ./orders { Payment, Source }

// Where to find an email in a mail program. `number` counts from 1, and leaves out deleted emails.
pub data Label { number: Int, subject: Text }

pub data Complaint { label: Label, reason: Text }

Complaint is Shown {
  fn text(self) -> Text { "email {@label.number} (\"{@label.subject}\"): {@reason}" }
}

// Lists everything that is wrong, so that it can all be mended at once.
pub data Rejected { complaints: List<Complaint> }

type Entry { label: Label, email: Email }

pub type Inbox {
  count: Int = 0,
  entries: List<Entry> = [],
  copies: List<(Label, Copied)> = [],
  complaints: List<Complaint> = [],
}

pub fn Inbox.new() -> Inbox { Inbox {} }

pub fn Inbox.add(edit self, message: mbox.Message) {
  match marks.kind_of(message) {
    :email => @add_email(message.bytes)
    :folder_data_and_more => {
      label = @next_label(message.bytes)
      @complaints.push(Complaint { label, reason: "{Unreadable.joined_to_folder_data}" })
    }
    :deleted | :folder_data => {}
  }
}

fn Inbox.add_email(edit self, bytes: [u8]) {
  // An email is either stored or complained of, and none that came before it is forgotten.
  claim if emails.parse(bytes) returns reading {
    @entries.any(entry => entry.email == reading.email) and @complaints == old @complaints
  }

  // The same goes for the copies of instructions in it.
  claim if emails.parse(bytes) returns reading {
    every copied in reading.copies { @copies.any(each => each.1 == copied) }
  }

  claim (old @copies).is_prefix_of(@copies)

  claim @complaints.size > old @complaints.size or emails.parse(bytes) returns _
  claim (old @entries).is_prefix_of(@entries) and (old @complaints).is_prefix_of(@complaints)

  label = @next_label(bytes)
  reading = emails.parse(bytes) catch reason {
    @complaints.push(Complaint { label, reason: "{reason}" })
    return
  }

  for copied in reading.copies { @copies.push((label, copied)) }
  @entries.push(Entry { label, email: reading.email })
}

fn Inbox.next_label(edit self, bytes: [u8]) -> Label {
  @count += 1
  Label { number: @count, subject: header.subject(bytes) }
}

// There's no book unless every email was understood, since the one that wasn't may be a
// cancellation.
pub fn Inbox.book(self) -> Book {
  claim succeeds
    == (@complaints.is_empty()
      and (every (_, copied) in @copies { is_given(copied, @entries) })
      and not Book.apply failed _)

  // The emails are applied in the order that they were sent.
  claim before apply_all(entries, _) {
    is_permutation(entries, @originals()) and every i in 0..entries.size {
      every j in 0..i { entries[j].email.sent_at <= entries[i].email.sent_at }
    }
  }

  claim if succeeds { last apply_all returned book and identical(result, book) }

  // Whatever else was sent, and in whatever order, a cancelled order has no later payment.
  claim if succeeds {
    every entry in @originals() {
      every instruction in entry.email.instructions {
        result.order_called(instruction.reference) is some(order) and every payment: Payment {
          if instruction.action is :cancel
              and payment.date > (instruction.effective else entry.email.source.sent) {
            order.times_due(payment) == 0
          }
        }
      }
    }
  }

  var complaints = @complaints + @unsaved_copy_complaints()
  book = apply_all(@originals().sorted_by(entry => entry.email.sent_at), edit complaints)
  if not complaints.is_empty() {
    fail Rejected { complaints: complaints.sorted_by(complaint => complaint.label.number) }
  }

  book
}

// An email that was saved twice counts once.
fn Inbox.originals(self) -> List<Entry> {
  // No email is kept twice, however often it was saved.
  claim every i in 0..result.size {
    every j in 0..i {
      not duplicates.is_same_email(result[j].email, result[i].email)
    }
  }

  // None is made up, and none is left out unless one with the same instructions is kept.
  claim every kept in result { @entries.has(kept) }
  claim every entry in @entries {
    any kept in result { kept.email.instructions == entry.email.instructions }
  }

  // One that's sent afresh is kept, even if it asks for the same.
  claim every i in 0..@entries.size {
    result.has(@entries[i]) or any j in 0..@entries.size {
      j != i and duplicates.is_same_email(@entries[j].email, @entries[i].email)
    }
  }

  firsts = duplicates.first_saves(@entries.map(entry => entry.email))
  var kept = List<Entry>()
  for at, entry in @entries {
    invariant every each in kept {
      any i in 0..at { firsts[i] == i and @entries[i] == each }
    }

    if firsts[at] == at { kept.push(entry) }
  }

  kept
}

// A complaint for each copy of an instruction that no saved email gives as its own.
fn Inbox.unsaved_copy_complaints(self) -> List<Complaint> {
  claim result.is_empty() == every (_, copied) in @copies { is_given(copied, @entries) }

  if @copies.is_empty() { return [] }
  given = Set.of(@entries.flat_map(entry => entry.email.instructions.map(copies.comparable)))
  var complaints = List<Complaint>()
  for done, (label, copied) in @copies {
    invariant complaints.is_empty()
      == every (_, each) in @copies[..done] { is_given(each, @entries) }

    if copied.instruction is some(each) and given.has(copies.comparable(each)) { continue }
    reason = "it quotes, forwards or attaches an instruction for \"{copied.reference}\", which isn't acted on, and no saved email gives the same one"
    complaints.push(Complaint { label, reason })
  }

  complaints
}

spec fn is_given(copied: Copied, entries: [Entry]) -> Bool {
  copied.instruction is some(instruction) and any entry in entries {
    any own in entry.email.instructions {
      unicode.name_key(own.reference) == unicode.name_key(instruction.reference)
        and own.effective == instruction.effective
        and own.action == instruction.action
    }
  }
}

fn apply_all(entries: [Entry], edit complaints: List<Complaint>) -> Book {
  // Each instruction is applied once, in turn, as coming from its own email.
  claim before Book.apply(_, instruction, source) {
    instructions_of(entries).get(Book.apply.calls.size) == (instruction, source)
  }

  claim Book.apply.calls.size == instructions_of(entries).size

  claim complaints.is_empty() == ((old complaints).is_empty() and not Book.apply failed _)
  claim if complaints.is_empty() { honors_all(result, entries) }

  var book = Book()
  for done, entry in entries {
    invariant Book.apply.calls.size == instructions_of(entries[..done]).size
    invariant if complaints.is_empty() { honors_all(book, entries[..done]) }

    for at, instruction in entry.email.instructions {
      invariant Book.apply.calls.size == instructions_of(entries[..done]).size + at
      invariant complaints.is_empty() == ((old complaints).is_empty() and not Book.apply failed _)
      invariant if complaints.is_empty() { honors_all(book, entries[..done]) }
      invariant if complaints.is_empty() {
        every each in entry.email.instructions[..at] { book.honors(each, entry.email.source.sent) }
      }

      book.apply(instruction, entry.email.source) catch conflict {
        complaints.push(Complaint { label: entry.label, reason: "{conflict}" })
      }
    }
  }

  book
}

spec fn honors_all(book: Book, entries: [Entry]) -> Bool {
  every entry in entries {
    every instruction in entry.email.instructions {
      book.honors(instruction, entry.email.source.sent)
    }
  }
}

spec fn instructions_of(entries: [Entry]) -> [(Instruction, Source)] {
  entries.flat_map(entry => entry.email.instructions.map(each => (each, entry.email.source)))
}
