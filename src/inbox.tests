import codec
import time
import ./helpers { book_of, day, folder_data, saved_email }

fn rent() -> Text {
  saved_email(
    "1 Jan 2027 09:00 +0000",
    "New order: rent\nPayee: Acme\nAmount: 900\nSchedule: monthly on the 31st",
  )
}

fn new_amount(sent: Str, amount: Str, headers: Str = "") -> Text {
  saved_email(sent, "Change order: rent\nAmount: {amount}", headers)
}

fn march_rent(file: Str) -> Text {
  "{book_of(file).orders()[0].terms_on(day("2027-03-31")).amount}"
}

test "emails apply in the order that they were sent, allowing for time zones" {
  earlier = new_amount("2 Jan 2027 12:00 +0500", "910")
  later = new_amount("2 Jan 2027 09:00 +0000", "920")
  expect march_rent(each(rent() + earlier + later, later + earlier + rent())) == "920.00"
}

test "emails sent at the same instant apply in the file's order, and a duplicate is ignored" {
  first = new_amount("2 Jan 2027 09:00 +0000", "910")
  second = new_amount("2 Jan 2027 09:00 +0000", "920")
  expect march_rent(rent() + first + second + first + rent()) == "920.00"
}

test "an email that was deleted in the mail program is left out" {
  mark = each("X-Status: D\n", "X-Mozilla-Status: 0009\n")
  expect march_rent(rent() + new_amount("2 Jan 2027 09:00 +0000", "910", mark)) == "900.00"
}

test "every email that can't be used is reported" {
  unknown = saved_email("2 Jan 2027 09:00 +0000", "Cancel order: rnet")
  prose = saved_email("3 Jan 2027 09:00 +0000", "Please stop the rent.")
  expect book_of(rent() + unknown + prose) fails Rejected {
    complaints: [
      Complaint {
        label: Label { number: 2, subject: "Orders" },
        reason: "no earlier email sets up an order called \"rnet\"",
      },
      Complaint {
        label: Label { number: 3, subject: "Orders" },
        reason: "it has no New order, Change order or Cancel order line, outside quoted or forwarded text",
      },
    ],
  }
}

expect book_of("").orders().is_empty()

// Each way to drop, double or replace one character, swap it with the next, or break the line
// there.
fn slips(text: Str, at: Int) -> List<Text> {
  (before, char, after) = (text[..at], text[at..at + 1], text[at + 1..])
  var slipped =
    ["", "{char}{char}", "x", " ", "\n{char}", "\n\n{char}"].map(typed => "{before}{typed}{after}")
  if not after.is_empty() { slipped.push("{before}{after[..1]}{char}{after[1..]}") }
  slipped
}

test "one slip in a cancellation's labels is refused, or else changes nothing" {
  (above, label, below) = each(
    ("", "Cancel order: ", "rent"),
    ("Cancel order: rent\nEffective: 2027-04-01\n\n", "Cancel order: ", "rent"),
    ("Cancel order: rent\n", "Effective: ", "2027-04-01"),
  )
  meant = last_day_after("{above}{label}{below}") else panic("it's cancelled")
  for at in 0..label.size {
    for slipped in slips(label, at) {
      last_day = last_day_after("{above}{slipped}{below}") catch Rejected(_) { continue }
      expect last_day == meant
    }
  }
}

fn last_day_after(body: Str) -> time.Date? {
  book_of(rent() + saved_email("2 Jan 2027 09:00 +0000", body)).orders()[0].last_day()
}

test "a reply doesn't bring back the amount in its unquoted copy of an earlier email" {
  introduction = each(
    "On Saturday, January 2, 2027, 09:00:00 AM GMT, Ann <ann@example.com> wrote:",
    "*From:* Ann\n*Sent:* Saturday, January 2, 2027 9:00 AM\n*Subject:* Orders",
    "Von: Ann\nGesendet: Samstag, 2. Januar 2027 09:00\nBetreff: Orders",
  )
  earlier = new_amount("2 Jan 2027 09:00 +0000", "910")
  reply =
    new_amount("3 Jan 2027 09:00 +0000", "920\n\n{introduction}\n\nChange order: rent\nAmount: 910")
  expect book_of(rent() + earlier + reply) fails Rejected {
    complaints: [Complaint { label: Label { number: 3, .. }, .. }],
  }
}

test "June's rise isn't lost when an email lists it before March's" {
  june = "Change order: rent\nAmount: 1400\nEffective: 2027-06-01"
  march = "Change order: rent\nAmount: 1300\nEffective: 2027-03-01"
  expect book_of(
    rent() + saved_email("2 Jan 2027 09:00 +0000", "{june}\n\n{march}")
  ) fails Rejected { complaints: [Complaint { label: Label { number: 2, .. }, .. }] }
}

type Term = payee | amount | schedule
type Month = Int where 1 <= it <= 4

// With no month, it takes effect on the day that it's sent, which is January's date.
data Change { is_gas: Bool, is_shouted: Bool, term: Term, month: Month? }
type Changes = List<Change> where 1 <= it.size <= 5

fn Change.date(self) -> time.Date { day("2027-0{@month else 1}-02") }

fn Change.paragraph(self, value: Int) -> Text {
  name = if @is_gas { "gas" } else { "rent" }
  effective = if @month is none { "" } else { "Effective: {@date()}\n" }
  field = if @term is :schedule { "Schedule: every {value} weeks" } else { "{@term}: {value}" }
  "Change order: {if @is_shouted { name.upper_ascii() } else { name }}\n{effective}{field}\n\n"
}

// An order goes from months to weeks at its first change of schedule, and then keeps that weekday.
fn first_weekday(changes: [Change], change: Change) -> Int {
  first = changes.first_where(other => other.is_gas == change.is_gas and other.term is :schedule)
  (first else change).date().weekday()
}

test "every change in an email holds on its own date, or else the email is refused" (
  changes: Changes,
) {
  gas = rent().replace("rent", "gas")
  var body = "", is_in_date_order = true
  for at, change in changes {
    body.add(change.paragraph(at + 1))
    rivals =
      changes[..at].filter(other => other.is_gas == change.is_gas and other.term == change.term)
    if rivals.any(rival => rival.date() >= change.date()) { is_in_date_order = false }
  }

  book = book_of(rent() + gas + saved_email("2 Jan 2027 09:00 +0000", body)) catch Rejected(_) {
    expect not is_in_date_order
    return
  }

  for at, change in changes {
    terms = book.orders()[if change.is_gas { 1 } else { 0 }].terms_on(change.date())
    match change.term {
      :payee => expect terms.payee == "{at + 1}"
      :amount => expect "{terms.amount}" == "{at + 1}.00"
      :schedule => expect terms.schedule.rhythm == :weeks(at + 1, first_weekday(changes, change))
    }
  }
}

test "an mbox that's cut off inside an amount doesn't give a smaller amount" {
  whole = rent() + new_amount("2 Jan 2027 09:00 +0000", "1300")
  expect book_of(whole.trim_suffix("00\n\n")) fails Rejected {
    complaints: [Complaint { label: Label { number: 2, .. }, .. }],
  }
}

test "an mbox that's cut off inside any line is refused, and a whole one isn't" {
  change = "Change order: rent\nPayee: Newco\nAmount: 1300\nEffective: 2027-06-01\n\nThanks"
  (headers, body) = each(
    ("", change),
    ("Content-Transfer-Encoding: base64\n", codec.base64(change)),
    ("Content-Type: multipart/mixed; boundary=b\n", "--b\n\n{change}\n--b--"),
  )
  emails_in_file = rent() + saved_email("2 Jan 2027 09:00 +0000", body, headers) + rent()
  file = emails_in_file.replace("\n", each("\n", "\r\n"))
  expect book_of(file).orders()[0].terms_on(day("2027-06-30")).payee == "Newco"
  for size in 1..file.size {
    if file[size - 1] != '\n' { expect book_of(file[..size]) fails _ }
  }
}

test "a sender's own status header doesn't make their email count as deleted" {
  approved = new_amount("2 Jan 2027 09:00 +0000", "910", "X-Status: APPROVED\n")
  expect march_rent(rent() + approved) == "910.00"
}

test "an email is left out just when a mail program has marked it deleted" {
  name = each("Status", "X-Status", "x-status", "X-Keywords", "X-IMAP", "X-IMAPbase", "X-UID")
  value = each("", "A", "RO", "Delivered", "DONE", "PAID", "1 2", "$Deleted")
  mark = each("", "X-Status: D\n", "X-Status: AD  \n", "X-Mozilla-Status: 0009\n")
  headers = each("{name}: {value}\n{mark}", "{mark}{name}: {value}\n")
  expect march_rent(rent() + new_amount("2 Jan 2027 09:00 +0000", "910", headers))
    == if mark.is_empty() { "910.00" } else { "900.00" }
}

test "a folder's own data isn't an email" { expect march_rent(folder_data + rent()) == "900.00" }

test "an email in Gmail's bin, or a draft, is left out" {
  labels = each("X-Gmail-Labels: Opened,Trash\n", "X-Gmail-Labels: Drafts\n")
  expect march_rent(rent() + new_amount("2 Jan 2027 09:00 +0000", "5", labels)) == "900.00"
}

table GmailLabel | text: Str           | discards: Bool {
  trash          | "Trash"             | true
  draft          | "Draft"             | true
  drafts         | "Drafts"            | true
  opened         | "Opened"            | false
  longer         | "Trash collection"  | false
  bank           | "Bank Drafts"       | false
  nested         | "Bills/Trash"       | false
  accented       | "Geöffnet"          | false
  with_commas    | "\"Gas,Trash,Oil\"" | false
}

type GmailLabels = List<GmailLabel> where it.size <= 5

test "an email is left out just when one whole label discards it" (labels: GmailLabels) {
  value = labels.map(label => label.text).join(each(",", ", ", " ,\n "))
  encoded = "=?UTF-8?B?{codec.base64(value.replace("\n", ""))}?="
  headers = "{each("X-Gmail-Labels", "x-gmail-labels")}: {each(value, encoded)}\nKeywords: Trash\n"
  expect march_rent(rent() + new_amount("2 Jan 2027 09:00 +0000", "910", headers))
    == if labels.any(label => label.discards) { "900.00" } else { "910.00" }
}

fn extra_count(first_sent: Str, second_sent: Str) -> Int {
  body = "Change order: rent\nExtra: 200 on 2027-03-15"
  file = rent() + saved_email(first_sent, body) + saved_email(second_sent, body, "Status: RO\n")
  book_of(file).orders()[0].extras.size
}

test "an extra that's saved twice counts once, even if its Date is rewritten in another zone" {
  sent = "4 Jan 2027 23:30 -0500"
  expect extra_count(sent, each(sent, "4 Jan 2027 20:30 -0800", "5 Jan 2027 04:30 +0000")) == 1
  expect extra_count(sent, "4 Jan 2027 23:31 -0500") == 2
}

table Sender  | address: Str      | person: Str {
  ann         | "ann@example.com" | "Ann"
  shouted_ann | "ANN@Example.com" | "Ann"
  zoe         | "zoë@example.com" | "Zoë"
  shouted_zoe | "ZOË@example.com" | "Zoë"
}

table Sent   | text: Str                   | second: Int {
  at_first   | "4 Jan 2027 23:30:00 -0500" | 0
  in_utc     | "5 Jan 2027 04:30:00 +0000" | 0
  just_after | "4 Jan 2027 23:30:01 -0500" | 1
}

table IdLine | text: Str                       | id: Str? {
  missing    | ""                              | none
  blank      | "Message-ID: \n"                | none
  empty      | "Message-ID: <>\n"              | none
  first      | "Message-ID: <a@example.com>\n" | "a"
  folded     | "message-id:\n <a@example.com> (relayed)\n" | "a"
  bare       | "Message-ID: a@example.com\n"   | "a"
  second     | "Message-ID: <A@example.com>\n" | "A"
}

data Save { sender: Sender, sent: Sent, id_line: IdLine, is_large: Bool }
type Saves = List<Save> where it.size <= 6

fn Save.text(self) -> Text {
  body = "Change order: rent\nExtra: {if @is_large { 200 } else { 5 }} on 2027-03-15"
  saved_email(@sent.text, body, @id_line.text).replace("<ann@example.com>", "<{@sender.address}>")
}

fn Save.is_duplicate_of(self, other: Save) -> Bool {
  @is_large == other.is_large
    and ((@sender.person == other.sender.person and @sent.second == other.sent.second)
      or (@id_line.id is not none and @id_line.id == other.id_line.id))
}

// The first save of each email. A duplicate of a duplicate is the same email.
fn originals(saves: [Save]) -> List<Save> {
  var firsts = List<Save>(), known = List<Save>()
  for save in saves {
    if known.has(save) { continue }
    firsts.push(save)
    known.push(save)
    for _ in saves {
      known = saves.filter(each => known.any(other => each.is_duplicate_of(other)))
    }
  }

  firsts
}

fn check_saves(saves: [Save]) {
  firsts = originals(saves)
  order = book_of(rent() + saves.map(save => save.text()).join("")).orders()[0]
  expect order.extras.size == firsts.size
  expect [order] == book_of(rent() + firsts.map(save => save.text()).join("")).orders()
}

test "each email gives one extra, from its first save, however it was saved" (saves: Saves) {
  check_saves(saves)
}

test "two duplicates with nothing in common count as one if a third matches both" {
  original = Save { sender: :ann, sent: :at_first, id_line: :first, is_large: true }
  relayed = Save { ..original, sender: :zoe, sent: :just_after }
  var saves: List<Save> = [original, Save { ..relayed, id_line: :missing }]
  if each(true, false) { saves.reverse() }
  saves.insert(each(0..3), relayed)
  expect originals(saves).size == 1
  check_saves(saves)
}
