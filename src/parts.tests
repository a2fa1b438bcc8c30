import ./mail_helpers { Content, Multipart, is_told, orders_after, plain_email, rent_rise }

const cancellation = "Cancel order: gas\nEffective: 2027-02-10"

// What makes a part an attachment: the end of its Content-Type, and any header after that.
table FileMark    | text: Str {
  attached        | "\nContent-Disposition: attachment"
  shouted         | "\ncontent-disposition: (file) ATTACHMENT; size=9"
  named           | "; NAME=old.txt"
  inline_named    | "\nContent-Disposition: inline; filename=old.txt"
  encoded_name    | "\nContent-Disposition: inline;\n filename*0*=utf-8''%C3%A9; filename*1=.txt"
  unreadable_name | "\nContent-Disposition: inline; filename*=x-unknown''%FF"
  unusable_name   | "; name=\"..\""
}

// A multipart that holds a part, and a picture before or after it.
data Wrapper { kind: Multipart, is_first: Bool }
type Wrappers = List<Wrapper> where it.size <= 2

fn wrapped(part: Content, wrappers: [Wrapper], boundary: Str) -> Content {
  picture = Content { headers: "Content-Type: image/png\n", body: "" }
  var content = part
  for at, wrapper in wrappers {
    parts = if wrapper.is_first { [content, picture] } else { [picture, content] }
    content = wrapper.kind.of(parts, "{boundary}{at}")
  }

  content
}

// A text file, or a multipart that holds the text, wrapped in turn in parts that have no mark.
data File { inside: Wrappers, mark: FileMark, outside: Wrappers }

fn File.holding(self, text: Str) -> Content {
  var file = wrapped(Content { headers: "Content-Type: text/plain\n", body: text }, @inside, "in")
  file.headers = "{file.headers.trim_end()}{@mark.text}\n"
  wrapped(file, @outside, "out")
}

test "an attachment is searched and never acted on, wherever it comes and whatever it holds" (
  file: File,
  is_first: Bool,
  is_alternative: Bool,
) {
  own = Content { headers: "Content-Disposition: inline\n", body: rent_rise }
  attached = file.holding(cancellation)
  kind: Multipart = if is_alternative { :alternative } else { :mixed }
  email = kind.of(if is_first { [attached, own] } else { [own, attached] }, "b").email()
  expect is_told([email], 2, "gas")

  original = plain_email(cancellation)
  expect orders_after([email, original]) == orders_after([plain_email(rent_rise), original])

  // A saved original doesn't hide that an attachment was acted on, if it gives a second extra.
  extra = "Change order: gas\nExtra: 5 on 2027-03-15"
  forwarded = kind.of([own, file.holding(extra)], "b").email()
  expect orders_after([forwarded, plain_email(extra)])[1].extras.size == 1
}

test "an email that's only an attachment is refused" (file: File) {
  expect is_told([file.holding(rent_rise).email()], 2, "no plain text")
}
