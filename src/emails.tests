import time
import ./helpers { day, money }

const sender = "From: Ann Lee <ann@example.com>\n"
const date = "Date: Mon, 4 Jan 2027 23:30:00 -0500\n"

fn mime_email(content_type: Str, encoding: Str, body: Str) -> Text {
  "{sender}{date}Content-Type: {content_type}\nContent-Transfer-Encoding: {encoding}\n\n{body}\n"
}

fn alternatives(ending: Str) -> Text {
  plain = "--b\nContent-Type: text/plain\n\nCancel order: a\n"
  html = "--b\nContent-Type: text/html\n\n<p>Cancel order: a</p>\n"
  mime_email("multipart/alternative; boundary=b", "7bit", "{plain}{html}{ending}")
}

test "the day is the sender's, and the instant allows for their zone" {
  email = parse("{sender}{date}\nCancel order: a\n").email
  expect email.source == Source { sender: "ann@example.com", sent: day("2027-01-04") }
  expect email.sent_at == time.parse("2027-01-05T04:30:00Z")
}

test "the body's encoding and character set are decoded" {
  email = parse(
    each(
      mime_email(
        "text/plain; charset=iso-8859-1",
        "quoted-printable",
        "Change order: a\nAmount: =A31=\n2",
      ),
      mime_email("text/plain; charset=utf-8", "base64", "Q2hhbmdlIG9yZGVyOiBhCkFtb3VudDogwqMxMgo="),
    )
  ).email
  expect email.instructions[0].action == :change(instructions.Changes { amount: money("£12") })
}

expect parse(alternatives("--b--")).email.instructions.size == 1
expect parse(alternatives("")) fails :damaged(_)

expect parse(
  mime_email("text/plain; charset=utf-8", "quoted-printable", "Cancel order: =A3")
) fails :damaged(_)

expect parse(mime_email("text/html", "7bit", "Cancel order: a")) fails :no_plain_text
expect parse("{date}\nCancel order: a\n") fails :bad_sender
expect parse("{sender}{sender}{date}\nCancel order: a\n") fails :bad_sender
expect parse("{sender}Date: yesterday\n\nCancel order: a\n") fails :bad_date
expect parse("{sender}{date}\nPlease cancel the rent.\n") fails :no_instruction([])
expect parse("{sender}{date}\nChange order: a\n") fails :mistake(_)

test "no damage makes it panic" (at: u8, noise: List<u8>) {
  whole = alternatives("--b--")
  cut = Int(at) % (whole.size + 1)
  bytes = concat([whole.bytes[..cut], noise, whole.bytes[cut..]])
  _ = subject(bytes)
  _ = parse(bytes) catch _ { return }
}

test "a forwarded instruction is refused, since its date isn't the email's" {
  forwarded = "---------- Forwarded message ---------\nFrom: Bob\nDate: Monday\n\nCancel order: a\n"
  expect parse("{sender}{date}\n{forwarded}") fails :no_instruction(["a"])
}

fn plain_beside(html: Str) -> Text {
  parts = "--b\n\nCancel order: a\n--b\nContent-Type: text/html\n\n{html}\n--b--"
  mime_email("multipart/mixed; boundary=b", "7bit", parts)
}

test "an instruction in a part that's only HTML is refused, and a footer isn't" {
  html = each("<p>Cancel order: b</p>", "<b>CHANGE&nbsp;ORDER</b>: b", "New\n  order: b")
  expect parse(plain_beside(html)) fails :instruction_in_html
  expect parse(plain_beside("<p>Registered in England</p>")).email.instructions.size == 1
}

test "an email that was joined to the one before it is refused" {
  first = each("{sender}{date}\nCancel order: a\n", alternatives("--b--"))
  second = "{sender}{date}Message-Id: <2@example.com>\n\nCancel order: b\n"
  expect parse("{first}{each("", "\n", "\nFrom root\n")}{second}") fails :joined_email
  expect parse(second).email.instructions.size == 1
}

test "markup doesn't hide an instruction or a field in a part that's only HTML" {
  html = each(
    "Cancel <b>order</b>: b",
    "<span>Can</span><span>cel</span><br>order: b",
    "Cancel&#160;order: b",
    "<p><b>Effective</b>: 2027-06-01</p>",
  )
  expect parse(plain_beside(html)) fails :instruction_in_html
}
