// Replays generated emails on a paper calendar, which has a page for each day, and compares that
// with the table and the mbox. The calendar is written from README.md and NOTES.md, and calls none
// of the program's code.

import time { Date }
import zone
import extra/mbox
import extra/mime
import ./helpers { book_of, day, saved_email }
import ./letters
import ./listings { Listing, Policy }
import ./orders { Horizon }
import ./report
import ./workdays { Workdays }

// From 2027-12-01, so it has a new year, a leap day and four quarters.
const calendar_size = 370

// There are pages beyond that, for the payments that are reminded within it.
const page_count = calendar_size + 130

type Page = Int where 0 <= it < calendar_size
type Pounds = Int where 1 <= it <= 999
type Weekday = monday | tuesday | wednesday | thursday | friday | saturday | sunday
type Name = a | b
type Payee = acme | quire | safe

table Frequency | is_by_weeks: Bool | interval: Int {
  weekly        | true              | 1
  fortnightly   | true              | 2
  monthly       | false             | 1
  quarterly     | false             | 3
}

// A schedule as it's written. Only the kind of day that suits the frequency is used.
data Wording { frequency: Frequency, on: (Weekday, time.Day)?, start: Page? }

type Days = Int where 0 <= it <= 30
type Notice = days(Days) | usual

data Opening { effective: Page?, wording: Wording, notice: Notice? }

// The pages from `first` to `first + more`. Three of them can't close the office for 60 days.
type MoreDays = Int where 0 <= it <= 14
data Closure { first: Page, more: MoreDays }
type Closures = List<Closure> where it.size <= 3

data Office { notice: Days?, closures: Closures }

// `page` is the due date's, and `remind` may be before the first page.
data Due { page: Int, entry: Entry, pay_by: Int?, remind: Int, is_extra: Bool = false }

type Delay = Int where 0 <= it <= 30

// It's due `days_later` than the first day that it may be.
data Extra { pounds: Pounds, days_later: Delay }

// A change with no payee, schedule or notice gives an amount, so that it's never empty.
type Edit =
  | change(Payee?, Pounds?, Wording?, Notice?, Extra?)
  | give_extra(Extra)
  | restate(Pounds)
  | give_notice(Notice)
  | move(Weekday, time.Day)
  | cancel

data Step { days_later: Delay, name: Name, is_shouted: Bool, effective: Page?, change: Edit }
type Steps = List<Step> where it.size <= 10

// `day` is a weekday's number or a day of the month.
data Plan { frequency: Frequency, day: Int, due_pages: List<Int> }
data Entry { payee: Payee, pounds: Int, plan: Int, notice: Notice, instructed: Int }
type Term = payee | pounds | plan | notice

// A change is pencilled in on its effective page, once for each term that it gives. It's struck out
// if the last change to write over it is from an earlier page.
data Pencilled { page: Int, term: Term, is_struck_out: Bool = false }

data Calendar {
  start: Int,
  last: Int?,
  plans: List<Plan>,
  pages: List<Entry>,
  pencilled: List<Pencilled> = [],
  extras: List<(Int, Pounds)> = [],  // each with its page
}

fn date_of(page: Int) -> Date { day("2027-12-01").plus_days(page) else panic("in range") }

fn asked_day(wording: Wording) -> Int? {
  (weekday, month_day) = try wording.on
  if wording.frequency.is_by_weeks { Int(weekday) + 1 } else { month_day }
}

// The page for a day of the month that `page` is in, or for its last day if it's too short.
fn page_in_month(page: Int, month_day: Int) -> Int {
  var found = page - date_of(page).day + 1
  while date_of(found).day < month_day and date_of(found + 1).day != 1 { found += 1 }
  found
}

// Leafs through the calendar, and marks the first matching day and every nth one after it. It goes
// on for a month past the end, since a payment there may be moved back.
fn plan_for(wording: Wording, effective: Int, old_day: Int? = none) -> Plan {
  frequency = wording.frequency
  start = wording.start else effective
  own_day = if frequency.is_by_weeks { date_of(start).weekday() } else { date_of(start).day }
  wanted = asked_day(wording) else old_day else own_day

  var due_pages = List<Int>(), matches = 0
  for page in start..page_count + 31 {
    date = date_of(page)
    is_match = if frequency.is_by_weeks {
      date.weekday() == wanted
    } else {
      date.day == wanted or (date.day < wanted and date_of(page + 1).day == 1)
    }

    if not is_match { continue }
    if matches % frequency.interval == 0 { due_pages.push(page) }
    matches += 1
  }

  Plan { frequency, day: wanted, due_pages }
}

fn effective_page(given: Page?, wording: Wording?, sent: Int) -> Int {
  if given is some(page) { return page }
  if wording?.start is some(page) and page > sent { page } else { sent }
}

fn Calendar.new(opening: Opening, sent: Int) -> Calendar {
  start = effective_page(opening.effective, opening.wording, sent)
  notice: Notice = opening.notice else :usual
  entry = Entry { payee: :acme, pounds: 100, plan: 0, notice, instructed: sent }
  plans: List<Plan> = [plan_for(opening.wording, start)]
  Calendar { start, last: none, plans, pages: List.filled(page_count, entry) }
}

fn Calendar.plan_on(self, page: Int) -> Int { @pages[max(page, @start)].plan }

fn Calendar.choose_plan(edit self, wording: Wording, effective: Int) -> Int {
  current = @plans[@plan_on(effective)]
  is_same_day = asked_day(wording) is none or asked_day(wording) == current.day
  if wording.start is none and wording.frequency == current.frequency and is_same_day {
    return @plan_on(effective)
  }

  first = max(effective, @start)
  is_alike =
    wording.start is none and wording.frequency.is_by_weeks == current.frequency.is_by_weeks
  is_move =
    is_alike and wording.frequency == current.frequency and not current.frequency.is_by_weeks
  if is_move and asked_day(wording) is some(new_day) {
    due_pages = current.due_pages.map(page => {
      moved = page_in_month(page, new_day)
      if page >= first and moved >= first { moved } else { page }
    })

    @plans.push(Plan { frequency: current.frequency, day: new_day, due_pages })
  } else {
    @plans.push(plan_for(wording, first, if is_alike { current.day } else { none }))
  }

  @plans.size - 1
}

fn Calendar.pencil_in(edit self, page: Int, term: Term) {
  for edit earlier in @pencilled {
    if earlier.term == term and earlier.page >= page { earlier.is_struck_out = earlier.page > page }
  }

  @pencilled.push(Pencilled { page, term })
}

// Writes the step on the calendar, and returns it as an instruction.
fn Calendar.record(edit self, step: Step, sent: Int) -> Text {
  name = if step.is_shouted { step.name.name.upper_ascii() } else { "{step.name}" }
  heading = "order: {name}\n{effective_line(step.effective)}"
  (payee, pounds, wording, notice): (Payee?, Pounds?, Wording?, Notice?) = match step.change {
    :change(none, none, none, none, _) => (none, 1, none, none)
    :change(payee, pounds, wording, notice, _) => (payee, pounds, wording, notice)
    :give_extra(_) => (none, none, none, none)
    :give_notice(notice) => (none, none, none, notice)
    :restate(pounds) => {
      frequency = @plans[@plan_on(step.effective else sent)].frequency
      (none, pounds, Wording { frequency, on: none, start: none }, none)
    }
    :move(weekday, month_day) => {
      frequency = @plans[@plan_on(step.effective else sent)].frequency
      (none, none, Wording { frequency, on: (weekday, month_day), start: none }, none)
    }
    :cancel => {
      page = step.effective else sent
      @last = min(page, @last else page)
      return "Cancel {heading}"
    }
  }

  effective = effective_page(step.effective, wording, sent)
  var plan: Int? = none, text = "Change {heading}{notice_line(notice)}"
  if payee is some(given) { text.add("Payee: {given}\n") }
  if pounds is some(given) { text.add("Amount: {given}\n") }
  if wording is some(given) {
    text.add(schedule_line(given))
    plan = @choose_plan(given, effective)
  }

  if step.change is :change(_, _, _, _, some(extra)) | :give_extra(extra) {
    page = max(effective, @start) + extra.days_later
    text.add("Extra: {extra.pounds} on {date_of(page)}\n")
    @extras.push((page, extra.pounds))
  }

  if payee is not none { @pencil_in(effective, :payee) }
  if pounds is not none { @pencil_in(effective, :pounds) }
  if wording is not none { @pencil_in(effective, :plan) }
  if notice is not none { @pencil_in(effective, :notice) }

  for edit entry in @pages[effective..] {
    entry = Entry {
      payee: payee else entry.payee,
      pounds: pounds else entry.pounds,
      plan: plan else entry.plan,
      notice: notice else entry.notice,
      instructed: sent,
    }
  }

  text
}

fn Calendar.due_on(self, page: Int, office: Office) -> List<Due> {
  is_live = @start <= page <= (@last else page)
  if not is_live { return [] }

  entry = @pages[page]
  var dues = List<Due>()
  if @plans[entry.plan].due_pages.has(page) { dues.push(office.due(page, entry)) }
  for (extra_page, pounds) in @extras {
    if extra_page != page { continue }
    dues.push(Due { ..office.due(page, Entry { ..entry, pounds }), is_extra: true })
  }

  dues
}

fn Office.is_open(self, page: Int) -> Bool {
  date_of(page).weekday() <= 5
    and not @closures.any(closure => closure.first <= page <= closure.first + closure.more)
}

// Leafs back from the due date. The first open day is the pay-by day.
fn Office.due(self, page: Int, entry: Entry) -> Due {
  notice: Days? = if entry.notice is :days(own) { own } else { @notice }
  days = notice else return Due { page, entry, pay_by: none, remind: page }
  var open_pages = List<Int>(), at = page
  while open_pages.size <= days {
    if @is_open(at) { open_pages.push(at) }
    at -= 1
  }

  Due { page, entry, pay_by: open_pages[0], remind: open_pages[days] }
}

fn Calendar.listed(self, office: Office, first: Int, last: Int) -> List<Due> {
  var listed = List<Due>()
  for page in first..page_count {
    listed.append(@due_on(page, office).filter(due => due.remind <= last))
  }

  listed
}

fn notice_line(notice: Notice?) -> Text {
  match notice {
    some(:days(days)) => "Notice: {days} working days\n"
    some(:usual) => "Notice: default\n"
    none => ""
  }
}

fn effective_line(page: Page?) -> Text { "Effective: {date_of(page else return "")}\n" }

fn schedule_line(wording: Wording) -> Text {
  var line = "Schedule: {wording.frequency}"
  if wording.on is some((weekday, month_day)) {
    line.add(if wording.frequency.is_by_weeks { " on {weekday}" } else { " on day {month_day}" })
  }

  if wording.start is some(page) { line.add(" from {date_of(page)}") }
  "{line}\n"
}

// `number` keeps the emails of one day in order.
fn email_on(page: Int, number: Int, body: Str) -> Text {
  saved_email(time.format_http(date_of(page).start_of_day() + 1s * number), body)
}

fn with_weekday(page: Int) -> Text {
  "{date_of(page)} {Weekday.all[date_of(page).weekday() - 1].name[..3]}"
}

// `listed` has each order's payments.
fn expected_rows(calendars: [Calendar], listed: [List<Due>], first: Int, last: Int) -> List<Text> {
  has_notice = listed.any(dues => dues.any(due => due.pay_by is not none))
  var rows = List<Text>()
  for name in Name.all {
    calendar = calendars[Int(name)]
    earlier_rows = rows.size
    for due in listed[Int(name)] {
      remind = if has_notice { " {with_weekday(due.remind)}" } else { "" }
      payee = "{due.entry.payee}{if due.is_extra { " (extra)" } else { "" }}"
      rows.push("{name} {with_weekday(due.page)}{remind} {due.entry.pounds}.00 {payee}")
    }

    if calendar.last is some(page) and page <= last {
      rows.push("{name} {date_of(page)} cancelled")
    }

    if rows.size == earlier_rows { rows.push("{name} nothing due") }
  }

  for name in Name.all {
    calendar = calendars[Int(name)]
    for page in first..=min(calendar.last else last, last) {
      if calendar.pencilled.any(each => each.page == page and each.is_struck_out) {
        rows.push("note: a later email replaced the change to {name} from {date_of(page)}.")
      }
    }
  }

  rows
}

fn printed_rows(printed: Str) -> List<Text> {
  rows = printed.lines().filter(line => not line.is_empty())[2..]
  rows.map(row => row.words().list().join(" ").lower_ascii())
}

// Each letter as its date, its subject and what its text says of each payment.
fn expected_letters(listed: [List<Due>]) -> List<Text> {
  var expected = List<Text>()
  for page in -page_count..calendar_size {
    for name in Name.all {
      dues = listed[Int(name)].filter(due => due.remind == page)
      first = dues.first() else continue
      subject = "Due {date_of(first.page)}: {first.entry.pounds}.00 to {first.entry.payee} ({name})"
      more = if dues.size == 1 { "" } else { " and {dues.size - 1} more" }
      expected.push("{date_of(page)} | {subject}{more} | {dues.flat_map(facts_of).join(" ")}")
    }
  }

  expected
}

// These words lead up to the facts of a payment, in this order.
const lead_ins: List<Text> = [
  "due on ", "This is a ", "Pay it by ", "Payee:", "Amount:", "@example.com on ",
]

fn facts_of(due: Due) -> List<Text> {
  var facts: List<Text> = [in_words(due.page)]
  if due.is_extra { facts.push("one-off extra payment.") }
  if due.pay_by is some(page) { facts.push(in_words(page)) }
  facts + ["{due.entry.payee}", "{due.entry.pounds}.00", "{date_of(due.entry.instructed)}."]
}

fn in_words(page: Int) -> Text { zone.format("%A %-d %B %Y.", date_of(page).start_of_day()) }

fn written_letters(file: [u8]) -> List<Text> {
  mbox.parse(file).map(message => {
    letter = mime.parse(message.bytes, mime.Limits {}).0
    dated = zone.parse_email_date(letter.headers.get_text("date") else "") else panic("it's dated")
    subject = letter.headers.get_text("subject") else ""
    var facts = List<Text>()
    for line in letter.text_strict().lines() {
      for words in lead_ins {
        if line.cut_text(words).1 is some(fact) { facts.push(fact.trim()) }
      }
    }

    "{dated.local_time().date} | {subject} | {facts.join(" ")}"
  })
}

test "any history agrees with the calendar, however its emails were saved" (
  openings: [Opening; 2],
  steps: Steps,
  office: Office,
  window: (Page, Page)?,
  is_reversed: Bool,
  is_saved_twice: Bool,
) {
  set_time_limit(120s)
  var sent = 30, calendars = List<Calendar>(), first_body = ""
  for name in Name.all {
    opening = openings[Int(name)]
    calendars.push(Calendar(opening, sent))
    first_body.add("New order: {name}\nPayee: acme\nAmount: 100\n{notice_line(opening.notice)}")
    first_body.add("{schedule_line(opening.wording)}{effective_line(opening.effective)}")
  }

  var emails: List<Text> = [email_on(sent, 0, first_body)]
  for step in steps {
    sent += step.days_later
    emails.push(email_on(sent, emails.size, calendars[Int(step.name)].record(step, sent)))
  }

  if is_reversed { emails.reverse() }
  book = book_of(emails.join("").repeat(if is_saved_twice { 2 } else { 1 }))

  (first, last) = if window is some((a, b)) {
    (min(a, b), max(a, b))
  } else {
    (0, calendar_size - 1)
  }

  listed = calendars.map(calendar => calendar.listed(office, first, last))

  horizon = Horizon { first: date_of(first), last: date_of(last) }
  closed = office.closures.map(each => "{date_of(each.first)} to {date_of(each.first + each.more)}")
  policy = Policy { workdays: Workdays.parse(closed.join("\n")), notice: office.notice }
  listings = book.orders().map(order => Listing(order, horizon, policy))
  expect printed_rows(report.table_of(listings, horizon))
    == expected_rows(calendars, listed, first, last)

  var file = List<u8>()
  letters.write_mbox(listings, zone.Zone.new_utc(), bytes => file.extend(bytes))
  expect written_letters(file) == expected_letters(listed)
}
