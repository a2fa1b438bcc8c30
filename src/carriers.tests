// Carries an instruction inside another email, in each way and in any nesting of them.

import codec
import ./helpers { book_of, quoted, saved_email }
import ./inbox { Rejected }
import ./orders { Order }

const header = "From: Lee <lee@example.com>\nDate: 2 Jan 2027 09:00 +0000\nSubject: Gas\n"

type InText = quote | tight_quote | indented_quote | forward | outlook_reply
type InFile = text | encoded_text | untyped_text | html_email
type InEmail = email | encoded_email | untyped_email

// From the inside out: text within text, then perhaps a file, then emails within emails.
data Carrier { texts: Texts, file: InFile?, emails: Emails }
type Texts = List<InText> where it.size <= 3
type Emails = List<InEmail> where it.size <= 3

// A MIME part, or the end of an email.
data Content { headers: Text = "", body: Text }

fn InText.around(self, text: Str) -> Text {
  match self {
    :quote => "Lee wrote:\n{quoted(text)}"
    :tight_quote => text.lines().map(line => ">{line}\n").join("")
    :indented_quote => text.lines().map(line => "  >\u{a0} {line}\r\n").join("")
    :forward => "---------- Forwarded message ---------\n{header}\n{text}"
    :outlook_reply => "________\nFrom: Lee\nSent: Saturday\n\n{text}"
  }
}

fn attachment(content_type: Str, body: Str) -> Content {
  Content { headers: "Content-Type: {content_type}\nContent-Disposition: attachment\n", body }
}

fn encoded(content_type: Str, body: Str) -> Content {
  attachment("{content_type}\nContent-Transfer-Encoding: base64", codec.base64(body))
}

fn InFile.around(self, text: Str) -> Content {
  match self {
    :text => attachment("text/plain", text)
    :encoded_text => encoded("text/plain; charset=utf-8", text)
    :untyped_text => encoded("application/octet-stream; name=Gas.TXT", text)
    :html_email => {
      lines = text.lines().map(line => line.replace("<", "&lt;").replace("order", "<b>order</b>"))
      html = "<div>\n{lines.join("<br></div>\n<div>")}</div>"
      attachment("message/rfc822", "{header}Content-Type: text/html; charset=utf-8\n\n{html}")
    }
  }
}

fn InEmail.around(self, content: Content) -> Content {
  email = "{header}{content.headers}\n{content.body}"
  match self {
    :email => attachment("message/rfc822", email)
    :encoded_email => encoded("message/rfc822", email)
    :untyped_email => encoded("application/octet-stream; name=gas.eml", email)
  }
}

fn with_attachment(text: Str, file: Content, depth: Int) -> Content {
  line = "--b{depth}"
  Content {
    headers: "Content-Type: multipart/mixed; boundary=b{depth}\n",
    body: "{line}\n\n{text}\n{line}\n{file.headers}\n{file.body}\n{line}--\n",
  }
}

fn Carrier.email(self, own: Str, instruction: Str) -> Text {
  var text = "Hello,\n\n{instruction}\n\nThanks\n"
  for layer in @texts { text = layer.around(text) }

  var content = Content { body: text }
  if @file is some(file) {
    content = with_attachment(own_if(@emails, own), file.around(text), 0)
  }

  for at, layer in @emails {
    content = with_attachment(own_if(@emails[at + 1..], own), layer.around(content), at + 1)
  }

  if content.headers.is_empty() {
    content.body = "{own}\n\n{if @texts.is_empty() { quoted(text) } else { text }}"
  }

  saved_email("3 Jan 2027 09:00 +0000", content.body, content.headers)
}

// The sender's own text is in the outermost email.
fn own_if(outer: [InEmail], own: Str) -> Text {
  if outer.is_empty() { own } else { "See below." }
}

const openings = """
  New order: rent
  Payee: Acme
  Amount: 900
  Schedule: monthly
  New order: gas
  Payee: Flame
  Amount: 90
  Schedule: monthly
  """

const rent_rise = "Change order: rent\nAmount: 950"

fn orders_after(saved: [Text]) -> List<Order> {
  book_of(saved_email("1 Jan 2027 09:00 +0000", openings) + saved.join("")).orders()
}

fn complaints_of(saved: [Text]) -> List<Text> {
  _ = orders_after(saved) catch Rejected(rejected) {
    return rejected.complaints.map(complaint => "{complaint}")
  }

  []
}

fn is_told(saved: [Text], email_number: Int, name: Str) -> Bool {
  complaints_of(saved) is [complaint]
    and complaint.starts_with("email {email_number} ")
    and complaint.contains(name)
}

// `same` is other words for `text`, and `other` has just its heading and order in common with it.
table Sample | name: Str | text: Str                                      | same: Str                                        | other: Str {
  cancel     | "gas"     | "Cancel order: gas\nEffective: 2027-02-10"     | "CANCEL ORDER : Gas\neffective:2027-02-10"       | "Cancel order: GAS"
  change     | "gas"     | "Change order: gas\nAmount: 1,000\nPayee: Jet" | "Change order: GAS\nPayee: Jet\nAmount: 1000.00" | "Change order: Gas\nAmount: 1,000"
  open       | "oil"     | "New order: oil\nPayee: Jet\nAmount: 5\nSchedule: yearly" | "New order: Oil\nPayee: Jet\nAmount: 5\nSchedule: annually" | "New order: OIL\nPayee: Jet\nAmount: 5\nSchedule: weekly"
}

fn plain_email(body: Str, sent: Str = "3 Jan 2027 09:00 +0000") -> Text { saved_email(sent, body) }

test "we're told of the only copy of an instruction" (carrier: Carrier, sample: Sample) {
  email = carrier.email(rent_rise, sample.text)
  expect is_told([email], 2, sample.name)
  expect is_told([carrier.email("Please see below.", sample.text)], 2, sample.name)
  expect is_told([email, plain_email(sample.other)], 2, sample.name)

  // Nor is it given by a deleted email, and an email that counts as this one doesn't hide it.
  deleted = saved_email("2 Jan 2027 09:00 +0000", sample.text, "X-Status: D\n")
  expect is_told([deleted, email], 2, sample.name)
  expect is_told([plain_email(rent_rise), email], 3, sample.name)
}

test "a copy of a saved instruction changes nothing" (
  carrier: Carrier,
  sample: Sample,
  is_saved_later: Bool,
) {
  original = plain_email(sample.same, "{if is_saved_later { 4 } else { 2 }} Jan 2027 09:00 +0000")
  expect orders_after([carrier.email(rent_rise, sample.text), original])
    == orders_after([plain_email(rent_rise), original])
}

test "a copy that its email corrects changes nothing" (carrier: Carrier, sample: Sample) {
  own = if sample is :change { "{sample.other}\nPayee: Jet Ltd" } else { sample.other }
  for copied in [sample.text, "{sample.text}\nAmount: lots"] {
    expect orders_after([carrier.email(own, copied)]) == orders_after([plain_email(own)])
  }
}

// A line of a change. `term` is empty if it isn't for one, and `pounds` and `due` are those of an
// extra that can be read.
table ChangeLine | text: Str                     | term: Str  | pounds: Int? | due: Str? {
  payee          | "Payee: Jet"                  | "payee"    | none         | none
  no_payee       | "Payee:"                      | "payee"    | none         | none
  amount         | "Amount: 1,000"               | "amount"   | none         | none
  bad_amount     | "AMOUNT : 1,00"               | "amount"   | none         | none
  schedule       | "Schedule: weekly"            | "schedule" | none         | none
  bad_schedule   | "Sche\u{2060}dule: often"     | "schedule" | none         | none
  notice         | "Notice: default"             | "notice"   | none         | none
  bad_notice     | "notice: soon"                | "notice"   | none         | none
  extra          | "Extra: 200.00 on 2027-03-15" | "extra"    | 200          | "March"
  later_extra    | "extra: 200 ON 2027-04-15"    | "extra"    | 200          | "April"
  other_extra    | "Extra: 35 on 2027-05-15"     | "extra"    | 35           | "May"
  bad_extra      | "Extra: 35 on 15 May"         | "extra"    | none         | none
  effective      | "Effective: 2027-03-01"       | ""         | none         | none
  bad_label      | "Amont: 5"                    | ""         | none         | none
}

table Correction | text: Str                  | term: Str  | pounds: Int? | due: Str? {
  payee          | "Payee: Jet Ltd"           | "payee"    | none         | none
  amount         | "Amount: 100"              | "amount"   | none         | none
  schedule       | "Schedule: yearly"         | "schedule" | none         | none
  notice         | "Notice: 2 working days"   | "notice"   | none         | none
  march_extra    | "Extra: 250 on 2027-03-15" | "extra"    | 250          | "March"
  june_extra     | "Extra: 200 on 2027-06-15" | "extra"    | 200          | "June"
  small_extra    | "Extra: 35 on 2027-04-15"  | "extra"    | 35           | "April"
}

type ChangeLines = List<ChangeLine> where it.size <= 3
type Corrections = List<Correction> where it.size <= 5

fn Correction.answers(self, line: ChangeLine) -> Bool {
  @term == line.term and (line.due is none or @due == line.due or @pounds == line.pounds)
}

// Each is a change of its own, from a day of its own.
fn changes_to(name: Str, corrections: [Correction]) -> Text {
  var text = ""
  for at, each in corrections {
    text.add("Change order: {name}\n{each.text}\nEffective: 2027-02-0{at + 1}\n\n")
  }

  text
}

test "we're told of a copied change just when its email leaves one of its terms uncorrected" (
  carrier: Carrier,
  lines: ChangeLines,
  corrections: Corrections,
  to_rent: Corrections,
) {
  own = "{changes_to("GAS", corrections)}{changes_to("rent", to_rent)}Cancel order: gas"
  email = carrier.email(own, "Change order: gas{lines.map(line => "\n{line.text}").join("")}")
  is_corrected = not corrections.is_empty()
    and lines.all(line => line.term == "" or corrections.any(each => each.answers(line)))
  if is_corrected {
    expect orders_after([email]) == orders_after([plain_email(own)])
  } else {
    expect is_told([email], 2, "gas")
  }
}

test "each copied line is corrected just by its own term, whatever else is wrong with the copy" {
  line = each(ChangeLine.all)
  correction = each(Correction.all)
  copied = quoted("Change order: gas\n{each("", "Effective: soon\n")}{line.text}")
  email = plain_email(changes_to("gas", [correction]) + copied)
  expect complaints_of([email]).is_empty() == (line.term == "" or correction.answers(line))
}

test "only the same heading corrects a copy" (carrier: Carrier) {
  expect is_told([carrier.email("Change order: gas\nAmount: 5", "Cancel order: gas")], 2, "gas")
}

test "a copy that's badly formed matches no saved instruction" (carrier: Carrier) {
  for rest in ["\nEffective: June", "\nbut not until June", " Effective: 2027-06-01"] {
    email = carrier.email(rent_rise, "Cancel order: gas{rest}")
    expect is_told([email, plain_email("Cancel order: gas")], 2, "gas")
  }
}

test "copied text with no correct heading is passed over" (carrier: Carrier) {
  text = "Cancel order gas\nCancle order: gas\nPS: Cancel order: gas\nCancel order:\nAmount: 5"
  expect orders_after([carrier.email(rent_rise, text)]) == orders_after([plain_email(rent_rise)])
}

test "an email that was joined to another with no Message-ID is a copy too" {
  first = each(plain_email(rent_rise), carrying(attachment("image/png", "")))
  expect is_told(["{first}{header}\nCancel order: gas\n\n"], 2, "gas")
}

test "a copy with neither marks nor a header is refused by its order's name" {
  body = "{rent_rise}\n\nBegin forwarded message:\n\nCancel order: gas"
  expect is_told([plain_email(body)], 2, "gas")
}

test "other attachments aren't searched" {
  kind = each("application/pdf", "text/html", "application/octet-stream; name=gas.doc")
  expect complaints_of([carrying(attachment(kind, "Cancel order: gas"))]) == []
}

fn carrying(file: Content) -> Text {
  parts = with_attachment(rent_rise, file, 0)
  saved_email("3 Jan 2027 09:00 +0000", parts.body, parts.headers)
}

test "an attached email that's damaged is still searched" {
  start = each("", "{header}Content-Type: multipart/mixed; boundary=lost\n\n")
  expect is_told([carrying(encoded("message/rfc822", "{start}Cancel order: gas\n"))], 2, "gas")
  expect complaints_of([carrying(encoded("message/rfc822", "{start}Hello there\n"))]) == []
}

test "an attached email's HTML is read in the lines that it shows" {
  html = each(
    "<p>Hello</p><p>Cancel\norder: gas</p>\n<p>Effective: 2027-02-10</p>",
    "Hello<br>Cancel order: gas<br/>\nEffective: 2027-02-10<br><br>Thanks",
    "<pre>Hello\n{Sample.cancel.text}\n\nThanks</pre>",
  )
  email = carrying(attachment("message/rfc822", "{header}Content-Type: text/html\n\n{html}"))
  expect is_told([email], 2, "gas")
  expect complaints_of([email, plain_email(Sample.cancel.text)]) == []
}

test "emails that are nested too deeply to search are refused" {
  layer = "Content-Type: message/rfc822\nContent-Transfer-Encoding: quoted-printable\n"
  file = Content { headers: layer, body: "{"{layer}\n".repeat(200)}\nCancel order: gas" }
  expect is_told([carrying(file)], 2, "damaged")
}

test "an invisible character doesn't hide a copy" (carrier: Carrier) {
  for mark in ["\u{ad}", "\u{200e}", "\u{2060}"] {
    expect is_told([carrier.email(rent_rise, "{mark}Can{mark}cel or{mark}der: gas")], 2, "gas")
  }
}

// What makes a part an attachment: the end of its Content-Type, and any header after that.
table FileMark    | text: Str {
  attached        | "\nContent-Disposition: attachment"
  shouted         | "\ncontent-disposition: (file) ATTACHMENT; size=9"
  named           | "; NAME=old.txt"
  inline_named    | "\nContent-Disposition: inline; filename=old.txt"
  encoded_name    | "\nContent-Disposition: inline;\n filename*0*=utf-8''%C3%A9; filename*1=.txt"
  unreadable_name | "\nContent-Disposition: inline; filename*=x-unknown''%FF"
  unusable_name   | "; name=\"..\""
}

type Multipart = mixed | alternative | related | signed

// A multipart that holds a part, and a picture before or after it.
data Wrapper { kind: Multipart, is_first: Bool }
type Wrappers = List<Wrapper> where it.size <= 2

fn Multipart.of(self, parts: [Content], boundary: Str) -> Content {
  body = parts.map(part => "--{boundary}\n{part.headers}\n{part.body}\n").join("")
  Content {
    headers: "Content-Type: multipart/{self}; boundary={boundary}\n",
    body: "{body}--{boundary}--\n",
  }
}

fn wrapped(part: Content, wrappers: [Wrapper], boundary: Str) -> Content {
  picture = Content { headers: "Content-Type: image/png\n", body: "" }
  var content = part
  for at, wrapper in wrappers {
    parts = if wrapper.is_first { [content, picture] } else { [picture, content] }
    content = wrapper.kind.of(parts, "{boundary}{at}")
  }

  content
}

// A text file, or a multipart that holds the text, wrapped in turn in parts that have no mark.
data File { inside: Wrappers, mark: FileMark, outside: Wrappers }

fn File.holding(self, text: Str) -> Content {
  var file = wrapped(Content { headers: "Content-Type: text/plain\n", body: text }, @inside, "in")
  file.headers = "{file.headers.trim_end()}{@mark.text}\n"
  wrapped(file, @outside, "out")
}

fn Content.email(self) -> Text { saved_email("3 Jan 2027 09:00 +0000", @body, @headers) }

test "an attachment is searched and never acted on, wherever it comes and whatever it holds" (
  file: File,
  is_first: Bool,
  is_alternative: Bool,
) {
  own = Content { headers: "Content-Disposition: inline\n", body: rent_rise }
  attached = file.holding(Sample.cancel.text)
  kind: Multipart = if is_alternative { :alternative } else { :mixed }
  email = kind.of(if is_first { [attached, own] } else { [own, attached] }, "b").email()
  expect is_told([email], 2, "gas")

  original = plain_email(Sample.cancel.text)
  expect orders_after([email, original]) == orders_after([plain_email(rent_rise), original])

  // A saved original doesn't hide that an attachment was acted on, if it gives a second extra.
  extra = "Change order: gas\nExtra: 5 on 2027-03-15"
  forwarded = kind.of([own, file.holding(extra)], "b").email()
  expect orders_after([forwarded, plain_email(extra)])[1].extras.size == 1
}

test "an email that's only an attachment is refused" (file: File) {
  expect is_told([file.holding(rent_rise).email()], 2, "no plain text")
}

// How a mail program lays out flowed text. `widths` are the sizes of its lines, in turn.
data Flow { widths: Widths, deletes_space: Bool, stuffs_all: Bool, has_crlf: Bool }
type Width = Int where 1 <= it <= 30
type Widths = List<Width> where 1 <= it.size <= 4

// With delsp a line may break anywhere, and otherwise only after a space.
fn Flow.pieces(self, line: Str) -> List<Text> {
  var pieces = List<Text>(), piece = ""
  for char in line.chars {
    is_full = piece.size >= @widths[pieces.size % @widths.size]
    if is_full and (@deletes_space or piece.ends_with(" ")) {
      pieces.push(if @deletes_space { "{piece} " } else { piece })
      piece = ""
    }

    piece.push_char(char)
  }

  pieces + [piece]
}

fn Flow.part(self, text: Str) -> Content {
  var body = ""
  for line in text.lines() {
    marks = line[..line.bytes.skip(0, ascii_set("> "))].trim_end()
    for piece in @pieces(line[marks.size..].trim()) {
      stuffing = if @stuffs_all or piece.starts_with(" ") { " " } else { "" }
      body.add("{marks}{stuffing}{piece}{if @has_crlf { "\r\n" } else { "\n" }}")
    }
  }

  format = if @deletes_space { "Format=\"Flowed\"; DelSp=Yes" } else { "format=flowed" }
  Content { headers: "Content-Type: text/plain; {format}\n", body }
}

table Paragraph | text: Str {
  warning       | "They asked us not to send cancel order: gas"
  greeting      | "Hello, here is the new amount and the schedule that we agreed."
  long_payee    | "Change order: gas\nPayee: The Trustees of the Café Pension Scheme\nAmount: GBP 1,000"
  extra         | "Change order: gas\nExtra: GBP 200.00 on 2027-03-15"
  cancellation  | "Cancel order: gas\nEffective: 2027-02-10"
}

type Place = own | quote | deep_quote | spaced_quote | text_file | attached_email

fn Place.email(self, text: Str, lay_out: fn(Str) -> Content) -> Text {
  match self {
    :own => lay_out("{text}\n\n{rent_rise}").email()
    :quote => lay_out("{rent_rise}\n{quoted(text)}").email()
    :deep_quote => lay_out("{rent_rise}\n>{quoted(text).replace("\n>", "\n>>")}").email()
    :spaced_quote => lay_out("{rent_rise}\n{quoted(quoted("Hello\n\n{text}\n\nThanks"))}").email()
    :text_file => {
      file = lay_out(text)
      carrying(Content { ..file, headers: "{file.headers}Content-Disposition: attachment\n" })
    }
    :attached_email => carrying(InEmail.email.around(lay_out(text)))
  }
}

test "flowed text gets the answer that it would unwrapped" (
  flow: Flow,
  paragraph: Paragraph,
  place: Place,
  is_saved_too: Bool,
) {
  others: List<Text> = if is_saved_too { [plain_email(paragraph.text)] } else { [] }
  flowed = [place.email(paragraph.text, text => flow.part(text))] + others
  unwrapped = [place.email(paragraph.text, text => Content { body: text })] + others
  expect complaints_of(flowed) == complaints_of(unwrapped)
  if complaints_of(unwrapped).is_empty() { expect orders_after(flowed) == orders_after(unwrapped) }
}

test "in text that isn't marked as flowed, each line stands alone" {
  headers = "Content-Type: text/plain{each("", "; format=fixed", "; delsp=yes")}\n"
  email = Content { headers, body: "Change order: rent \nAmount: 950 " }.email()
  expect orders_after([email]) == orders_after([plain_email(rent_rise)])
}
