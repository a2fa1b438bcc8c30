// What mail programs keep in an mbox for themselves. A sender can write headers of the same names,
// so each mark has to be just as a mail program would write it.

import extra/mbox
import extra/mime

const status_letters = ascii_set("ADFT ")

// Mail programs keep a deleted email in the file, marked, until they compact it.
pub fn is_deleted(message: mbox.Message) -> Bool {
  headers = mime.Headers.parse(message.bytes)
  if headers.get_all("x-gmail-labels").any(has_discarding_label) { return true }

  var marked = mbox.Message { bytes: [] }
  for field in headers.fields() {
    if not is_senders_status(field) { marked.bytes.extend(field.raw) }
  }

  marked.take_flags().standard.has(:deleted)
}

fn has_discarding_label(value: [u8]) -> Bool {
  // Gmail puts quotes around a label that has a comma of its own.
  text = mime.decode_header_text(value)
  pieces = text.split('"').list()
  var labels = ""
  for at, piece in pieces {
    is_quoted = at % 2 == 1 and at + 1 < pieces.size
    labels.add(if is_quoted { "\"\"" } else { piece })
  }

  labels.split(',').any(label => label.trim() is "Trash" | "Draft" | "Drafts")
}

// Such as "X-Status: APPROVED", whose D doesn't mean deleted.
fn is_senders_status(field: mime.Field) -> Bool {
  field.name.equals_no_case_ascii("x-status")
    and not field.unfolded_value().all(letter => status_letters.has(letter))
}

// Whether this is the message in which Dovecot and Alpine keep a folder's own data, and no more.
pub fn is_folder_data(message: mbox.Message) -> Bool {
  starts_as_folder_data(message) and not has_more_than_folder_data(message.bytes)
}

pub fn starts_as_folder_data(message: mbox.Message) -> Bool {
  message.is_folder_data()
    and (mime.Headers.parse(message.bytes).get_text("subject") else "").ends_with(
      "FOLDER INTERNAL DATA"
    )
}

// Its own text is one paragraph. An email with no body could be appended without making a second,
// but would still bring a From field.
fn has_more_than_folder_data(bytes: [u8]) -> Bool {
  text = bytes[mime.Headers.parse(bytes).raw.size..].utf8_lossy()
  text.trim().lines().any(line => line.is_blank())
    or bytes.utf8_lossy().lower_ascii().count("from:") > 1
}
