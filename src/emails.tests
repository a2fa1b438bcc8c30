import time
import ./helpers { day, money }

const sender = "From: Ann Lee <ann@example.com>\n"
const date = "Date: Mon, 4 Jan 2027 23:30:00 -0500\n"

fn mime_email(content_type: Str, encoding: Str, body: Str) -> Text {
  "{sender}{date}Content-Type: {content_type}\nContent-Transfer-Encoding: {encoding}\n\n{body}\n"
}

fn alternatives(ending: Str) -> Text {
  plain = "--b\nContent-Type: text/plain\n\nCancel order: a\n"
  html = "--b\nContent-Type: text/html\n\n<p>Cancel order: a</p>\n"
  mime_email("multipart/alternative; boundary=b", "7bit", "{plain}{html}{ending}")
}

test "the day is the sender's, and the instant allows for their zone" {
  email = parse("{sender}{date}\nCancel order: a\n").email
  expect email.source == Source { sender: "ann@example.com", sent: day("2027-01-04") }
  expect email.sent_at == time.parse("2027-01-05T04:30:00Z")
}

test "the body's encoding and character set are decoded" {
  email = parse(
    each(
      mime_email(
        "text/plain; charset=iso-8859-1",
        "quoted-printable",
        "Change order: a\nAmount: =A31=\n2",
      ),
      mime_email("text/plain; charset=utf-8", "base64", "Q2hhbmdlIG9yZGVyOiBhCkFtb3VudDogwqMxMgo="),
    )
  ).email
  expect email.instructions[0].action == :change(instructions.Changes { amount: money("£12") })
}

expect parse(alternatives("--b--")).email.instructions.size == 1
expect parse(alternatives("")) fails :damaged(_)

expect parse(
  mime_email("text/plain; charset=utf-8", "quoted-printable", "Cancel order: =A3")
) fails :damaged(_)

expect parse(mime_email("text/html", "7bit", "Cancel order: a")) fails :no_plain_text
expect parse("{date}\nCancel order: a\n") fails :bad_sender
expect parse("{sender}{sender}{date}\nCancel order: a\n") fails :bad_sender
expect parse("{sender}Date: yesterday\n\nCancel order: a\n") fails :bad_date
expect parse("{sender}{date}\nPlease cancel the rent.\n") fails :no_instruction([])
expect parse("{sender}{date}\nChange order: a\n") fails :mistake(_)

test "no damage makes it panic" (at: u8, noise: List<u8>) {
  whole = alternatives("--b--")
  cut = Int(at) % (whole.size + 1)
  bytes = concat([whole.bytes[..cut], noise, whole.bytes[cut..]])
  _ = header.subject(bytes)
  _ = parse(bytes) catch _ { return }
}

test "a forwarded instruction is refused, since its date isn't the email's" {
  forwarded = "---------- Forwarded message ---------\nFrom: Bob\nDate: Monday\n\nCancel order: a\n"
  expect parse("{sender}{date}\n{forwarded}") fails :no_instruction(["a"])
}

fn plain_beside(html: Str) -> Text {
  parts = "--b\n\nCancel order: a\n--b\nContent-Type: text/html\n\n{html}\n--b--"
  mime_email("multipart/mixed; boundary=b", "7bit", parts)
}

test "an instruction in a part that's only HTML is refused, and a footer isn't" {
  html = each("<p>Cancel order: b</p>", "<b>CHANGE&nbsp;ORDER</b>: b", "New\n  order: b")
  expect parse(plain_beside(html)) fails :instruction_in_html
  expect parse(plain_beside("<p>Registered in England</p>")).email.instructions.size == 1
}

test "an email that was joined to the one before it is refused" {
  first = each("{sender}{date}\nCancel order: a\n", alternatives("--b--"))
  second = "{sender}{date}Message-Id: <2@example.com>\n\nCancel order: b\n"
  expect parse("{first}{each("", "\n", "\nFrom root\n")}{second}") fails :joined_email
  expect parse(second).email.instructions.size == 1
}

test "markup doesn't hide an instruction or a field in a part that's only HTML" {
  html = each(
    "Cancel <b>order</b>: b",
    "<span>Can</span><span>cel</span><br>order: b",
    "Cancel&#160;order: b",
    "<p><b>Effective</b>: 2027-06-01</p>",
  )
  expect parse(plain_beside(html)) fails :instruction_in_html
}

// It's sent in the last hour of 2027, when it's 2028 in UTC.
fn check_year(year: time.Year) {
  written = "{year.zero_pad(4)}-06-01"
  opening = "New order: a\nPayee: b\nAmount: 5\nSchedule: monthly"
  for instruction in [
    "Cancel order: a\nEffective: {written}",
    "Change order: a\nAmount: 5\nEffective: {written}",
    "Change order: a\nExtra: 5 on {written}",
    "Change order: a\nSchedule: weekly from {written}",
    "Change order: a\nSchedule: weekly from {written}\nEffective: 2028-01-01",
    "Change order: a\nSchedule: weekly from 2028-01-01\nEffective: {written}",
    "{opening}\nEffective: {written}",
    "{opening} from {written}\nEffective: 2028-01-01",
  ] {
    email = "{sender}Date: 31 Dec 2027 23:30 -0500\n\nCancel order: z\n{instruction}\n"
    _ = parse(email) catch reason {
      expect year is not 1977..=2077 and "{reason}".contains(written)
      continue
    }

    expect year is 1977..=2077
  }
}

test "a date is refused just when its year is over 50 from the year sent" (year: time.Year) {
  check_year(year)
}

test "50 years either way is the limit" { check_year(each(27, 1976, 1977, 2077, 2078)) }

test "a part that's only HTML is refused for a notice, and not for a footer that says notice" {
  html = each("<p><b>Notice</b>:&nbsp;3 working days</p>", "<td>Notice:</td><td>default</td>")
  expect parse(plain_beside(html)) fails :instruction_in_html
  footer = each("<b>Confidentiality notice:</b> this email is private", "Notice: defaults apply")
  expect parse(plain_beside(footer)).email.instructions.size == 1
}

test "a part that's only HTML is refused for an extra, and not for a sentence that says extra" {
  expect parse(plain_beside("<p><b>Extra</b>: 5 on 2027-03-15</p>")) fails :instruction_in_html
  expect parse(plain_beside("<p>Extra copies are in the post</p>")).email.instructions.size == 1
}
