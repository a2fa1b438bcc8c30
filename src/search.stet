// Gathers all the text in an email that might hold a copy of an instruction. None of it is acted on
// from here, so damaged text is decoded as well as it can be.

import extra/mime { Part }
import ./flowed
import ./markup
import ./parts { Parts, is_plain }

// The text of an email's `own` parts, and of each attachment that's plain text or an email. It
// fails if emails are nested too deeply.
pub fn all_texts(own: [Part], parts: Parts, depth: Int = 0) -> List<Text> {
  if depth > mime.Limits {}.max_depth { fail mime.RecoverableError.too_deep }

  var texts = own.map(part => if is_plain(part) {
    unwrapped(part)
  } else {
    markup.shown_text(part.text_lossy())
  })

  for file in parts.attachments() {
    match file_type(file) {
      "text/plain" => texts.push(unwrapped(file))
      "message/rfc822" | "message/global" => {
        raw = file.decoded_body_lossy()
        (attached, problems) = mime.parse(raw, mime.Limits {})
        inner = Parts(attached, raw)
        texts.append(all_texts(inner.own_text(), inner, depth + 1))
        if not problems.is_empty() { texts.push(raw.utf8_lossy()) }  // Parts may be missing.
      }
      else => {}
    }
  }

  if parts.is_multipart { texts.push(parts.ending.utf8_lossy()) }
  texts
}

// Some mail programs leave a file's type to its name.
fn file_type(file: Part) -> Text {
  declared = file.headers.content_type()
  if declared != "application/octet-stream" { return declared }
  match (file.headers.file_name() else "").lower_ascii().cut_last('.').1 {
    some("txt") => "text/plain"
    some("eml") => "message/rfc822"
    else => declared
  }
}

fn unwrapped(part: Part) -> Text { flowed.unwrapped(part.text_lossy(), part.headers) }
