// Turns HTML into text, so that it can be searched for instructions.

import html
import html/appearance

// The text in the lines that a mail program would show.
pub fn shown_text(source: Str) -> Text {
  var text = "", is_preformatted = false
  for token in html.tokens(source) {
    match token {
      :text(piece) => text.add(if is_preformatted { piece } else { piece.replace("\n", " ") })
      :start(html.Tag { name: "br", .. }) => text.push('\n')
      :start(html.Tag { name, .. }) | :end(name) => {
        if name == "pre" { is_preformatted = token is :start(_) }
        if appearance.separates_words(name) { end_line(edit text) }
      }
      :comment(_) => {}
    }
  }

  text
}

fn end_line(edit text: Text) {
  while text.ends_with(" ") { _ = text.pop() }
  if not text.ends_with("\n") { text.push('\n') }
}
