import ./helpers { quoted }
import ./mail_helpers {
  Content, attachment, carrying, complaints_of, orders_after, plain_email, rent_rise,
}

fn shown(text: Str, params: Str = "") -> Text {
  unwrapped(text, Headers.parse("Content-Type: text/plain; format=flowed{params}\n\n"))
}

test "delsp takes away just the space that marks the wrap" {
  expect shown("a \nb  \nc\nd") == "a b  c\nd"
  expect shown("a \nb  \nc\nd", "; delsp=yes") == "ab c\nd"
  expect shown("a \nb", "; delsp=no") == "a b"
}

test "lines are only joined at one depth of quoting" {
  expect shown("> a \n> b \n>> c \n>> d \ne \n> f") == ">a b \n>>c d \ne \n>f"
  expect shown("a \n > b") == "a > b"
}

test "a quote of a quote may have spaces between its marks" {
  expect shown("> > a \n> > b \n> > \n> > c \n> d") == "> >a b \n> >\n> >c \n>d"
}

test "a blank line and a signature line stand alone" {
  expect shown("a \n\nb \n-- \nc") == "a \n\nb \n-- \nc"
  expect shown("> a \n> \n> b \n> -- \n> c") == ">a \n>\n>b \n>-- \n>c"
}

test "no text makes it panic" (text: Text) { _ = shown(text, each("", "; delsp=yes")) }

// How a mail program lays out flowed text. `widths` are the sizes of its lines, in turn.
data Flow { widths: Widths, deletes_space: Bool, stuffs_all: Bool, has_crlf: Bool }
type Width = Int where 1 <= it <= 30
type Widths = List<Width> where 1 <= it.size <= 4

// With delsp a line may break anywhere, and otherwise only after a space.
fn Flow.pieces(self, line: Str) -> List<Text> {
  var pieces = List<Text>(), piece = ""
  for char in line.chars {
    is_full = piece.size >= @widths[pieces.size % @widths.size]
    if is_full and (@deletes_space or piece.ends_with(" ")) {
      pieces.push(if @deletes_space { "{piece} " } else { piece })
      piece = ""
    }

    piece.push_char(char)
  }

  pieces + [piece]
}

fn Flow.part(self, text: Str) -> Content {
  var body = ""
  for line in text.lines() {
    marks = line[..line.bytes.skip(0, ascii_set("> "))].trim_end()
    for piece in @pieces(line[marks.size..].trim()) {
      stuffing = if @stuffs_all or piece.starts_with(" ") { " " } else { "" }
      body.add("{marks}{stuffing}{piece}{if @has_crlf { "\r\n" } else { "\n" }}")
    }
  }

  format = if @deletes_space { "Format=\"Flowed\"; DelSp=Yes" } else { "format=flowed" }
  Content { headers: "Content-Type: text/plain; {format}\n", body }
}

table Paragraph | text: Str {
  warning       | "They asked us not to send cancel order: gas"
  greeting      | "Hello, here is the new amount and the schedule that we agreed."
  long_payee    | "Change order: gas\nPayee: The Trustees of the Café Pension Scheme\nAmount: GBP 1,000"
  extra         | "Change order: gas\nExtra: GBP 200.00 on 2027-03-15"
  cancellation  | "Cancel order: gas\nEffective: 2027-02-10"
}

type Place = own | quote | deep_quote | spaced_quote | text_file | attached_email

fn Place.email(self, text: Str, lay_out: fn(Str) -> Content) -> Text {
  match self {
    :own => lay_out("{text}\n\n{rent_rise}").email()
    :quote => lay_out("{rent_rise}\n{quoted(text)}").email()
    :deep_quote => lay_out("{rent_rise}\n>{quoted(text).replace("\n>", "\n>>")}").email()
    :spaced_quote => lay_out("{rent_rise}\n{quoted(quoted("Hello\n\n{text}\n\nThanks"))}").email()
    :text_file => {
      file = lay_out(text)
      carrying(Content { ..file, headers: "{file.headers}Content-Disposition: attachment\n" })
    }
    :attached_email => carrying(attachment("message/rfc822", lay_out(text).as_message()))
  }
}

test "flowed text gets the answer that it would unwrapped" (
  flow: Flow,
  paragraph: Paragraph,
  place: Place,
  is_saved_too: Bool,
) {
  others: List<Text> = if is_saved_too { [plain_email(paragraph.text)] } else { [] }
  as_flowed = [place.email(paragraph.text, text => flow.part(text))] + others
  as_shown = [place.email(paragraph.text, text => Content { body: text })] + others
  expect complaints_of(as_flowed) == complaints_of(as_shown)
  if complaints_of(as_shown).is_empty() { expect orders_after(as_flowed) == orders_after(as_shown) }
}

test "in text that isn't marked as flowed, each line stands alone" {
  headers = "Content-Type: text/plain{each("", "; format=fixed", "; delsp=yes")}\n"
  email = Content { headers, body: "Change order: rent \nAmount: 950 " }.email()
  expect orders_after([email]) == orders_after([plain_email(rent_rise)])
}
