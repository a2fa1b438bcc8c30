// What the end-to-end tests share. Each runs the real main, inside main.tests's `with_tool`.

import codec
import sha256
import extra/mbox
import server/scenarios { CommandResult, read_file, run_command, write_file }
import ../header
import ../helpers { saved_email }
import ../mail_helpers { Content, Multipart }

// Instructions, each as a paragraph.

pub fn new_order(name: Str, payee: Str, pounds: Str, schedule: Str) -> Text {
  terms = "Payee: {payee}\nAmount: GBP {pounds}\nSchedule: {schedule}"
  "New order: {name}\n{terms}\nEffective: 2027-01-01\n\n"
}

pub fn change(name: Str, field: Str, effective: Str) -> Text {
  "Change order: {name}\n{field}\nEffective: {effective}\n\n"
}

pub fn extra(name: Str, value: Str) -> Text { "Change order: {name}\nExtra: {value}\n\n" }

pub fn rent(schedule: Str = "monthly on the 31st") -> Text {
  new_order("rent", "Acme", "1,250", schedule)
}

pub fn gas() -> Text { new_order("gas", "Flame", "90", "monthly on the 5th") }

pub fn april_rise() -> Text { change("rent", "Amount: GBP 1,300", "2027-04-01") }

pub fn service_charge() -> Text { extra("rent", "GBP 200.00 on 2027-03-15") }

// Emails, as they stand in an mbox.

pub fn sent_on(january_day: Int, body: Str, headers: Str = "") -> Text {
  saved_email("{january_day} Jan 2027 09:00 +0000", body, headers)
}

pub fn sent_in_parts(january_day: Int, parts: [Content]) -> Text {
  whole = Multipart.mixed.of(parts, "b")
  sent_on(january_day, whole.body, whole.headers)
}

// An email whose first part is a text file that's marked inline.
pub fn inline_file_above(filed: Str, own: Str) -> Text {
  headers =
    "Content-Type: text/plain; name=old.txt\nContent-Disposition: inline; filename=old.txt\n"
  text = Content { headers: "Content-Disposition: inline\n", body: own }
  sent_in_parts(8, [Content { headers, body: filed }, text])
}

pub fn office_mail() -> Text {
  paper = "New order: paper\nPayee: Quire Ltd\nAmount: £80.5\nSchedule: every second Friday"
  cover = "New order: cover\nPayee: Safe Co\nAmount: £300\nSchedule: quarterly from 2027-06-01"
  sent_on(4, "{rent()}{paper}\n\n{cover}")
    + sent_on(5, change("rent", "Amount: GBP 1,300", "2027-03-01"))
    + sent_on(6, "Cancel order: paper\nEffective: 2027-01-22")
}

// Commands, which read the file `in` and write the file `out`.

pub const january = "in -o out --from 2027-01-01 --until 2027-01-31"
pub const february = "in -o out --from 2027-02-01 --until 2027-02-28"
pub const march = "in -o out --from 2027-03-01 --until 2027-03-31"
pub const january_to_april = "in -o out --from 2027-01-07 --until 2027-04-30"
pub const february_to_april = "in -o out --from 2027-02-01 --until 2027-04-30"
pub const march_to_april = "in -o out --from 2027-03-01 --until 2027-04-30"

// Saves the emails as the file `in`, and runs the command.
pub fn run_on(saved: [Text], command: Str) -> CommandResult {
  write_file("in", saved.join(""))
  run_command(command)
}

// What a run leaves.

pub fn refusal(exit_code: Int, message: Str) -> CommandResult {
  CommandResult { exit_code, stderr: "reminders: {message}\n" }
}

pub fn is_refused_for(result: CommandResult, words: Str) -> Bool {
  result.exit_code == 1
    and result.stdout == ""
    and result.stderr.contains(words)
    and read_file("out") is none
}

pub fn saved_subjects() -> List<Text> {
  file = read_file("out") else panic("the reminders were saved")
  mbox.parse(file).map(message => header.subject(message.bytes))
}

// For pinning the reminders byte for byte. letters.tests has their wording.
pub fn saved_digest() -> Text {
  file = read_file("out") else panic("the reminders were saved")
  codec.hex(sha256.sha256(file)[..8])
}
