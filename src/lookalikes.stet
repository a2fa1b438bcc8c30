// Tells a line of prose from a part of an instruction that was written wrongly. It errs towards
// refusing, since an email can be sent again, and a cancellation that's passed over goes unnoticed.

import time { Date }
import unicode
import ./amount { Amount }
import ./extras
import ./keywords { Field, Heading, visible }

pub type Lookalike = heading | field

const verbs: List<Text> = ["cancel", "change", "amend"]

const other_heading_words: List<Text> = [
  "new", "stop", "cancelled", "cancellation", "amendment", "cancelorder",
]

const date_words: List<Text> = ["from", "to", "until", "date", "start", "starting", "end", "ending"]

const marks_before_value = ascii_set(" *_+-")

// Before a colon, more words than this are a sentence, and not a label.
const max_label_words = 3

// Mail programs wrap at about 70 columns, so a line shorter than this was ended on purpose.
const min_wrapped_size = 50

// Where a field's label may turn up, other than on its own line in an instruction.
type Place =
  | name      // with its colon, in an order's name or a payee
  | sentence  // with its colon, after other words in a line of prose
  | alone     // with its colon, in prose, and with no word since the line began or the last colon
  | html      // with its colon, in a part that's only in HTML
  | slip      // at the start of a line of prose, but mistyped, among other words or with no colon

// The one rule for when a label counts as its field, and so is refused. `value` is what follows it.
// Notice and Extra are everyday words, so they mostly need a value that looks like theirs.
fn counts(field: Field, place: Place, value: Str) -> Bool {
  match (field, place) {
    // A footer may say "Notice period: 30 days" or "Confidentiality notice: this is private".
    (:notice, :slip) => false
    (:notice, _) => starts_like_notice(value)

    // Prose may say "Extra copies: 3", and a payee may be "Tesco Extra: Store 12".
    (:extra, :slip) => starts_like_extra(value)
    (:extra, :name) => starts_with_amount(value)
    (:extra, :alone) => true

    (_, :html | :slip) => true
    (_, :name | :sentence | :alone) => not value.is_blank()
  }
}

// A heading, or else `field`, that's spelled right and has its colon. `value` ends at the next
// colon.
type Mention { field: Field?, is_alone: Bool, value: Str }

fn mentions_in(text: Str) -> List<Mention> {
  pieces = text.split(':').list()
  var mentions = List<Mention>()
  for at in 1..pieces.size {
    words = words_of(pieces[at - 1])
    field: Field? = match words {
      [.., "new" | "change" | "cancel", "order"] => none
      [.., word] if Field.from_name(word) is some(named) => named
      else => continue
    }

    mentions.push(Mention { field, is_alone: words.size == 1, value: pieces[at] })
  }

  mentions
}

fn Mention.counts_in(self, place: Place) -> Bool {
  if @field is some(field) { counts(field, place, @value) } else { not @value.is_blank() }
}

fn Mention.place_in_prose(self) -> Place {
  if @is_alone { :alone } else { :sentence }
}

pub fn has_label_in_name(name: Str) -> Bool {
  mentions_in(name).any(mention => mention.counts_in(:name))
}

// The lines and spaces in an HTML part's text can't be relied on, so a heading's words or a field's
// label are looked for with the spaces taken out.
pub fn has_label_in_html(text: Str) -> Bool {
  line = keywords.tidied(text)
  squeezed = visible(line).replace(" ", "").lower_ascii()
  Heading.all.any(heading => squeezed.contains(heading.label.replace(" ", "")))
    or Field.all.any(field => squeezed.contains("{field.name}:") and counts_in_html(field, line))
}

// A label only has to be found among the line's words if it needs a value.
fn counts_in_html(field: Field, line: Str) -> Bool {
  counts(field, :html, "")
    or mentions_in(line).any(mention => mention.field == field and mention.counts_in(:html))
}

// `line` is outside any instruction, and `previous` is the line above it.
pub fn classify(line: Str, previous: Str) -> Lookalike? {
  (label, value) = line.cut(':')
  if value is some(text) and not text.is_blank() and by_label(label, text.trim()) is some(kind) {
    return kind
  }

  if by_mention(line) is some(kind) { return kind }

  // Any word may land at the start of a line in the middle of a sentence.
  is_wrapped = is_unfinished(previous) and line.get(0) is some('a'..='z')
  if is_wrapped { none } else { by_opening(line) }
}

// Such as "PS: Cancel order: gas". A mention that would count even in a name is the best guide to
// what was meant, so it wins over an earlier one that only counts in prose.
fn by_mention(line: Str) -> Lookalike? {
  mentions = mentions_in(line)
  in_name = mentions.first_where(each => each.counts_in(:name))
  in_prose = mentions.first_where(each => each.counts_in(each.place_in_prose()))
  found = try (in_name else in_prose)
  if found.field is none { :heading } else { :field }
}

fn is_unfinished(line: Str) -> Bool {
  line.size >= min_wrapped_size and line.bytes.last() is not some('.' | ':' | '!' | '?')
}

// Such as "Cancel orders: rent", "Cancle: rent" or "Date effective: 1 April".
fn by_label(label: Str, value: Str) -> Lookalike? {
  words = words_of(label)
  if is_near(try words.last(), "order") { return :heading }
  if words is [word] and is_heading_word(word) { return :heading }
  if words.size > max_label_words { return none }

  names_field = Field.all.any(field => is_slip_for(field, words, value))
  if names_field or starts_with_date(value) { :field } else { none }
}

// Such as "Cancel rent", "Cancle order rent", "Effective 1 April" or "Until 1 June".
fn by_opening(line: Str) -> Lookalike? {
  if starts_with_date(line) { return :field }

  // With no colon, other fields have to be spelled right. Extra needn't, since its value is
  // distinct.
  (opening, rest) = line.trim_chars(marks_before_value).cut(' ')
  if rest is some(value) and is_slip_for(:extra, words_of(opening), value) { return :field }

  // This leaves out the number of an item in a list.
  all_words = words_of(line)
  words = all_words[(try all_words.find_where(word => not is_number(word)))..]
  first = words[0]
  second = words[1..].first_where(word => word != "standing") else ""
  if verbs.has(first) or (is_heading_word(first) and is_near(second, "order")) { return :heading }
  if Field.from_name(first) is some(field) and counts(field, :slip, "") { return :field }
  if date_words.has(first) and is_number(second) { :field } else { none }
}

fn is_slip_for(field: Field, label: [Text], value: Str) -> Bool {
  label.any(word => is_near(word, field.name)) and counts(field, :slip, value)
}

// In lower case, and without bullets or other punctuation.
fn words_of(text: Str) -> List<Text> {
  shown = visible(text)
  words = unicode.split_where(shown, c => not (unicode.is_letter(c) or c.is_digit()))
  words.filter(word => not word.is_empty()).map(word => word.lower_ascii())
}

fn is_heading_word(word: Str) -> Bool {
  verbs.any(verb => is_near(word, verb)) or other_heading_words.any(other => is_near(word, other))
}

// Allows for one letter that's added, dropped, wrong or swapped with the next.
fn is_near(word: [u8], intended: [u8]) -> Bool {
  var at = 0
  while at < word.size and word.get(at) == intended.get(at) { at += 1 }
  (typed, meant) = (word[at..], intended[at..])
  if typed.is_empty() or meant.is_empty() { return typed.size + meant.size <= 1 }

  is_swap = typed.get(1) == meant[0] and meant.get(1) == typed[0] and typed[2..] == meant[2..]
  is_swap or typed[1..] == meant or typed == meant[1..] or typed[1..] == meant[1..]
}

fn is_number(word: Str) -> Bool { word.get(0) is some('0'..='9') }

// Such as "3 working days" or "default".
fn starts_like_notice(value: Str) -> Bool {
  is_number(visible(value).trim_chars(marks_before_value)) or words_of(value) is ["default", ..]
}

// Such as "GBP 5 on 1 June".
fn starts_like_extra(value: Str) -> Bool {
  starts_with_amount(value) and extras.cut_at_on(value).1 is some(date) and is_number(date)
}

fn starts_with_amount(value: Str) -> Bool {
  Amount.parse(extras.cut_at_on(visible(value)).0.trim_chars(marks_before_value)) is not none
}

fn starts_with_date(text: Str) -> Bool { Date.parse(text.first_bytes(10)) is not none }
