// What mail programs keep in an mbox for themselves. A sender can write headers of the same names,
// so each mark has to be just as a mail program would write it.

import extra/mbox
import extra/mime
import ./header

const status_letters = ascii_set("ADFT ")

pub type Kind =
  | email
  | deleted
  | folder_data           // a folder's own message, and no more
  | folder_data_and_more  // the same, with what may be an email joined to it

// A folder's own message may be marked deleted too. It's still `folder_data`, so that `--out` may
// be replaced.
pub fn kind_of(message: mbox.Message) -> Kind {
  starts_as_data = starts_as_folder_data(message)
  if starts_as_data and not has_more_than_folder_data(message.bytes) { return :folder_data }
  if is_deleted(message) { return :deleted }
  if starts_as_data { :folder_data_and_more } else { :email }
}

// Mail programs keep a deleted email in the file, marked, until they compact it.
fn is_deleted(message: mbox.Message) -> Bool {
  headers = mime.Headers.parse(message.bytes)
  if headers.get_all("x-gmail-labels").any(has_discarding_label) { return true }

  // extra/mbox only reads flags from a whole Message, which it edits, and it trusts any X-Status.
  // So it's given one that has just the header, without a status that the sender wrote.
  var marked = mbox.Message { bytes: [] }
  for field in headers.fields() {
    if not is_senders_status(field) { marked.bytes.extend(field.raw) }
  }

  marked.take_flags().standard.has(:deleted)
}

fn has_discarding_label(value: [u8]) -> Bool {
  // Gmail puts quotes around a label that has a comma of its own, as in "Gas,Trash,Oil". What's
  // inside is dropped, so that it isn't split at those commas. The quotes stay, so that text on
  // either side of them can't pass for a whole label.
  text = mime.decode_header_text(value)
  pieces = text.split('"').list()
  var labels = ""
  for at, piece in pieces {
    is_quoted = at % 2 == 1 and at + 1 < pieces.size
    labels.add(if is_quoted { "\"\"" } else { piece })
  }

  labels.split(',').any(label => label.trim() is "Trash" | "Draft" | "Drafts")
}

// Such as "X-Status: APPROVED", whose D doesn't mean deleted.
fn is_senders_status(field: mime.Field) -> Bool {
  field.name.equals_no_case_ascii("x-status")
    and not field.unfolded_value().all(letter => status_letters.has(letter))
}

// Dovecot and Alpine keep a folder's own data in a message.
fn starts_as_folder_data(message: mbox.Message) -> Bool {
  message.is_folder_data() and header.subject(message.bytes).ends_with("FOLDER INTERNAL DATA")
}

// Its own text is one paragraph. An email with no body could be appended without making a second,
// but would still bring a From field.
fn has_more_than_folder_data(bytes: [u8]) -> Bool {
  text = bytes[mime.Headers.parse(bytes).raw.size..].utf8_lossy()
  text.trim().lines().any(line => line.is_blank())
    or bytes.utf8_lossy().lower_ascii().count("from:") > 1
}
