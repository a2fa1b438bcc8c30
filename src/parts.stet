// Tells an email's own text from its attachments. extra/mime goes by what a mail program shows,
// which includes a file that comes first, and the text inside a multipart that's attached.

import extra/mime { Headers, Part }

pub type Parts {
  files: List<Part>,
  rest: Part,  // the email with its `files` blanked
  pub readonly is_multipart: Bool,
  pub readonly ending: [u8],  // what follows the last part, or the whole body if there are none
}

// `message` was parsed from `bytes`.
pub fn Parts.new(message: Part, bytes: [u8]) -> Parts {
  Parts {
    files: files_in(message),
    rest: with_files_blanked(message),
    is_multipart: message.is_multipart,
    ending: bytes[message.parts.last()?.end else message.body_start..],
  }
}

// The parts that hold the sender's own text, in plain text where there's a choice.
pub fn Parts.own_text(self) -> List<Part> { @rest.body_parts("text/plain") }

// In order, and with a multipart's files in its place. Some, such as pictures, have no name or
// mark.
pub fn Parts.attachments(self) -> List<Part> {
  unmarked = @rest.attachments().filter(part => not part.body.is_empty())
  (@files + unmarked).sorted_by(part => part.start)
}

pub fn is_plain(part: Part) -> Bool { part.headers.content_type() == "text/plain" }

fn is_attachment(headers: Headers) -> Bool {
  names = headers.params("content-disposition") + headers.params("content-type")

  // A name that can't be decoded is listed like "filename*0".
  names.any(((name, _)) => name.cut('*').0 is "filename" | "name")
    or headers.get_all("content-disposition")
      .any(value => value.cut(';').0.lower_ascii().contains("attachment"))
}

fn files_in(part: Part, is_attached: Bool = false) -> List<Part> {
  is_file = is_attached or is_attachment(part.headers)
  if part.is_multipart {
    return part.parts.flat_map(inner => files_in(inner, is_file))
  }

  if is_file { [part] } else { [] }
}

// Each attachment leaves an empty one behind. If it were removed, the next part might come first,
// and so be taken for the text.
fn with_files_blanked(part: Part) -> Part {
  if is_attachment(part.headers) {
    return mime.parse("Content-Disposition: attachment\n\n", mime.Limits {}).0
  }

  if part.is_multipart { Part { ..part, parts: part.parts.map(with_files_blanked) } } else { part }
}
