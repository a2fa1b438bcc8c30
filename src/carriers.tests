// Carries an instruction inside another email, in each way and in any nesting of them.

import codec
import ./helpers { quoted, saved_email }
import ./mail_helpers {
  Content, attachment, carrying, complaints_of, header, is_told, orders_after, plain_email,
  rent_rise, with_attachment,
}

type InText = quote | tight_quote | indented_quote | forward | outlook_reply
type InFile = text | encoded_text | untyped_text | html_email
type InEmail = email | encoded_email | untyped_email

// From the inside out: text within text, then perhaps a file, then emails within emails.
data Carrier { texts: Texts, file: InFile?, emails: Emails }
type Texts = List<InText> where it.size <= 3
type Emails = List<InEmail> where it.size <= 3

fn InText.around(self, text: Str) -> Text {
  match self {
    :quote => "Lee wrote:\n{quoted(text)}"
    :tight_quote => text.lines().map(line => ">{line}\n").join("")
    :indented_quote => text.lines().map(line => "  >\u{a0} {line}\r\n").join("")
    :forward => "---------- Forwarded message ---------\n{header}\n{text}"
    :outlook_reply => "________\nFrom: Lee\nSent: Saturday\n\n{text}"
  }
}

fn encoded(content_type: Str, body: Str) -> Content {
  attachment("{content_type}\nContent-Transfer-Encoding: base64", codec.base64(body))
}

fn InFile.around(self, text: Str) -> Content {
  match self {
    :text => attachment("text/plain", text)
    :encoded_text => encoded("text/plain; charset=utf-8", text)
    :untyped_text => encoded("application/octet-stream; name=Gas.TXT", text)
    :html_email => {
      lines = text.lines().map(line => line.replace("<", "&lt;").replace("order", "<b>order</b>"))
      html = "<div>\n{lines.join("<br></div>\n<div>")}</div>"
      attachment("message/rfc822", "{header}Content-Type: text/html; charset=utf-8\n\n{html}")
    }
  }
}

fn InEmail.around(self, content: Content) -> Content {
  email = content.as_message()
  match self {
    :email => attachment("message/rfc822", email)
    :encoded_email => encoded("message/rfc822", email)
    :untyped_email => encoded("application/octet-stream; name=gas.eml", email)
  }
}

fn Carrier.email(self, own: Str, instruction: Str) -> Text {
  var text = "Hello,\n\n{instruction}\n\nThanks\n"
  for layer in @texts { text = layer.around(text) }

  var content = Content { body: text }
  if @file is some(file) {
    content = with_attachment(own_if(@emails, own), file.around(text))
  }

  for at, layer in @emails {
    content = with_attachment(own_if(@emails[at + 1..], own), layer.around(content), at + 1)
  }

  if content.headers.is_empty() {
    content.body = "{own}\n\n{if @texts.is_empty() { quoted(text) } else { text }}"
  }

  content.email()
}

// The sender's own text is in the outermost email.
fn own_if(outer: [InEmail], own: Str) -> Text {
  if outer.is_empty() { own } else { "See below." }
}

// `same` is other words for `text`, and `other` has just its heading and order in common with it.
table Sample | name: Str | text: Str                                      | same: Str                                        | other: Str {
  cancel     | "gas"     | "Cancel order: gas\nEffective: 2027-02-10"     | "CANCEL ORDER : Gas\neffective:2027-02-10"       | "Cancel order: GAS"
  change     | "gas"     | "Change order: gas\nAmount: 1,000\nPayee: Jet" | "Change order: GAS\nPayee: Jet\nAmount: 1000.00" | "Change order: Gas\nAmount: 1,000"
  open       | "oil"     | "New order: oil\nPayee: Jet\nAmount: 5\nSchedule: yearly" | "New order: Oil\nPayee: Jet\nAmount: 5\nSchedule: annually" | "New order: OIL\nPayee: Jet\nAmount: 5\nSchedule: weekly"
}

test "we're told of the only copy of an instruction" (carrier: Carrier, sample: Sample) {
  email = carrier.email(rent_rise, sample.text)
  expect is_told([email], 2, sample.name)
  expect is_told([carrier.email("Please see below.", sample.text)], 2, sample.name)
  expect is_told([email, plain_email(sample.other)], 2, sample.name)

  // Nor is it given by a deleted email, and an email that counts as this one doesn't hide it.
  deleted = saved_email("2 Jan 2027 09:00 +0000", sample.text, "X-Status: D\n")
  expect is_told([deleted, email], 2, sample.name)
  expect is_told([plain_email(rent_rise), email], 3, sample.name)
}

test "a copy of a saved instruction changes nothing" (
  carrier: Carrier,
  sample: Sample,
  is_saved_later: Bool,
) {
  original = plain_email(sample.same, "{if is_saved_later { 4 } else { 2 }} Jan 2027 09:00 +0000")
  expect orders_after([carrier.email(rent_rise, sample.text), original])
    == orders_after([plain_email(rent_rise), original])
}

test "a copy that its email corrects changes nothing" (carrier: Carrier, sample: Sample) {
  own = if sample is :change { "{sample.other}\nPayee: Jet Ltd" } else { sample.other }
  for copied in [sample.text, "{sample.text}\nAmount: lots"] {
    expect orders_after([carrier.email(own, copied)]) == orders_after([plain_email(own)])
  }
}

// A line of a change. `field` is empty if it needs no correction, and `pounds` and `due` are those
// of an extra that can be read.
table ChangeLine | text: Str                     | field: Str | pounds: Int? | due: Str? {
  payee          | "Payee: Jet"                  | "payee"    | none         | none
  no_payee       | "Payee:"                      | "payee"    | none         | none
  amount         | "Amount: 1,000"               | "amount"   | none         | none
  bad_amount     | "AMOUNT : 1,00"               | "amount"   | none         | none
  schedule       | "Schedule: weekly"            | "schedule" | none         | none
  bad_schedule   | "Sche\u{2060}dule: often"     | "schedule" | none         | none
  notice         | "Notice: default"             | "notice"   | none         | none
  bad_notice     | "notice: soon"                | "notice"   | none         | none
  extra          | "Extra: 200.00 on 2027-03-15" | "extra"    | 200          | "March"
  later_extra    | "extra: 200 ON 2027-04-15"    | "extra"    | 200          | "April"
  other_extra    | "Extra: 35 on 2027-05-15"     | "extra"    | 35           | "May"
  bad_extra      | "Extra: 35 on 15 May"         | "extra"    | none         | none
  effective      | "Effective: 2027-03-01"       | ""         | none         | none
  bad_label      | "Amont: 5"                    | ""         | none         | none
}

table Correction | text: Str                  | field: Str | pounds: Int? | due: Str? {
  payee          | "Payee: Jet Ltd"           | "payee"    | none         | none
  amount         | "Amount: 100"              | "amount"   | none         | none
  schedule       | "Schedule: yearly"         | "schedule" | none         | none
  notice         | "Notice: 2 working days"   | "notice"   | none         | none
  march_extra    | "Extra: 250 on 2027-03-15" | "extra"    | 250          | "March"
  june_extra     | "Extra: 200 on 2027-06-15" | "extra"    | 200          | "June"
  small_extra    | "Extra: 35 on 2027-04-15"  | "extra"    | 35           | "April"
}

type ChangeLines = List<ChangeLine> where it.size <= 3
type Corrections = List<Correction> where it.size <= 5

fn Correction.answers(self, line: ChangeLine) -> Bool {
  @field == line.field and (line.due is none or @due == line.due or @pounds == line.pounds)
}

// Each is a change of its own, from a day of its own.
fn changes_to(name: Str, corrections: [Correction]) -> Text {
  var text = ""
  for at, each in corrections {
    text.add("Change order: {name}\n{each.text}\nEffective: 2027-02-0{at + 1}\n\n")
  }

  text
}

test "we're told of a copied change just when its email leaves one of its lines uncorrected" (
  carrier: Carrier,
  lines: ChangeLines,
  corrections: Corrections,
  to_rent: Corrections,
) {
  own = "{changes_to("GAS", corrections)}{changes_to("rent", to_rent)}Cancel order: gas"
  email = carrier.email(own, "Change order: gas{lines.map(line => "\n{line.text}").join("")}")
  is_corrected = not corrections.is_empty()
    and lines.all(line => line.field == "" or corrections.any(each => each.answers(line)))
  if is_corrected {
    expect orders_after([email]) == orders_after([plain_email(own)])
  } else {
    expect is_told([email], 2, "gas")
  }
}

test "each copied line is corrected just by its own field, whatever else is wrong with the copy" {
  line = each(ChangeLine.all)
  correction = each(Correction.all)
  copied = quoted("Change order: gas\n{each("", "Effective: soon\n")}{line.text}")
  email = plain_email(changes_to("gas", [correction]) + copied)
  expect complaints_of([email]).is_empty() == (line.field == "" or correction.answers(line))
}

test "only the same heading corrects a copy" (carrier: Carrier) {
  expect is_told([carrier.email("Change order: gas\nAmount: 5", "Cancel order: gas")], 2, "gas")
}

test "a copy that's badly formed matches no saved instruction" (carrier: Carrier) {
  for rest in ["\nEffective: June", "\nbut not until June", " Effective: 2027-06-01"] {
    email = carrier.email(rent_rise, "Cancel order: gas{rest}")
    expect is_told([email, plain_email("Cancel order: gas")], 2, "gas")
  }
}

test "copied text with no correct heading is passed over" (carrier: Carrier) {
  text = "Cancel order gas\nCancle order: gas\nPS: Cancel order: gas\nCancel order:\nAmount: 5"
  expect orders_after([carrier.email(rent_rise, text)]) == orders_after([plain_email(rent_rise)])
}

test "an email that was joined to another with no Message-ID is a copy too" {
  first = each(plain_email(rent_rise), carrying(attachment("image/png", "")))
  expect is_told(["{first}{header}\nCancel order: gas\n\n"], 2, "gas")
}

test "a copy with neither marks nor a header is refused by its order's name" {
  body = "{rent_rise}\n\nBegin forwarded message:\n\nCancel order: gas"
  expect is_told([plain_email(body)], 2, "gas")
}

test "other attachments aren't searched" {
  kind = each("application/pdf", "text/html", "application/octet-stream; name=gas.doc")
  expect complaints_of([carrying(attachment(kind, "Cancel order: gas"))]) == []
}

test "an attached email that's damaged is still searched" {
  start = each("", "{header}Content-Type: multipart/mixed; boundary=lost\n\n")
  expect is_told([carrying(encoded("message/rfc822", "{start}Cancel order: gas\n"))], 2, "gas")
  expect complaints_of([carrying(encoded("message/rfc822", "{start}Hello there\n"))]) == []
}

test "an attached email's HTML is read in the lines that it shows" {
  html = each(
    "<p>Hello</p><p>Cancel\norder: gas</p>\n<p>Effective: 2027-02-10</p>",
    "Hello<br>Cancel order: gas<br/>\nEffective: 2027-02-10<br><br>Thanks",
    "<pre>Hello\n{Sample.cancel.text}\n\nThanks</pre>",
  )
  email = carrying(attachment("message/rfc822", "{header}Content-Type: text/html\n\n{html}"))
  expect is_told([email], 2, "gas")
  expect complaints_of([email, plain_email(Sample.cancel.text)]) == []
}

test "emails that are nested too deeply to search are refused" {
  layer = "Content-Type: message/rfc822\nContent-Transfer-Encoding: quoted-printable\n"
  file = Content { headers: layer, body: "{"{layer}\n".repeat(200)}\nCancel order: gas" }
  expect is_told([carrying(file)], 2, "damaged")
}

test "an invisible character doesn't hide a copy" (carrier: Carrier) {
  for mark in ["\u{ad}", "\u{200e}", "\u{2060}"] {
    expect is_told([carrier.email(rent_rise, "{mark}Can{mark}cel or{mark}der: gas")], 2, "gas")
  }
}
