import ./keywords

fn split(text: Str) -> (Int, Text) {
  line = Line(text)
  (line.depth(), line.text)
}

test "a line's marks may have spaces between them, and lose one space after them" {
  expect split(each(">>a", ">> a", "> > a")) == (2, "a")
  expect split(">  a > b ") == (1, " a > b ")
  expect split("> ") == (1, "")
}

test "a > after a space isn't a mark, until the line is tidied" {
  expect split(" > a") == (0, "> a")
  expect split(keywords.tidied(" > a")) == (1, "a")
}
