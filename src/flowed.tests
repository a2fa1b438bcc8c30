fn shown(text: Str, params: Str = "") -> Text {
  unwrapped(text, Headers.parse("Content-Type: text/plain; format=flowed{params}\n\n"))
}

test "delsp takes away just the space that marks the wrap" {
  expect shown("a \nb  \nc\nd") == "a b  c\nd"
  expect shown("a \nb  \nc\nd", "; delsp=yes") == "ab c\nd"
  expect shown("a \nb", "; delsp=no") == "a b"
}

test "lines are only joined at one depth of quoting" {
  expect shown("> a \n> b \n>> c \n>> d \ne \n> f") == ">a b \n>>c d \ne \n>f"
  expect shown("a \n > b") == "a > b"
}

test "a quote of a quote may have spaces between its marks" {
  expect shown("> > a \n> > b \n> > \n> > c \n> d") == "> >a b \n> >\n> >c \n>d"
}

test "a blank line and a signature line stand alone" {
  expect shown("a \n\nb \n-- \nc") == "a \n\nb \n-- \nc"
  expect shown("> a \n> \n> b \n> -- \n> c") == ">a \n>\n>b \n>-- \n>c"
}

test "no text makes it panic" (text: Text) { _ = shown(text, each("", "; delsp=yes")) }
