// Tells a line of prose from a part of an instruction that was written wrongly. It errs towards
// refusing, since an email can be sent again, and a cancellation that's passed over goes unnoticed.

import time { Date }
import unicode
import ./amount { Amount }
import ./extras
import ./keywords { visible }

pub type Lookalike = heading | field

const verbs: List<Text> = ["cancel", "change", "amend"]

const other_heading_words: List<Text> = [
  "new", "stop", "cancelled", "cancellation", "amendment", "cancelorder",
]

const field_words: List<Text> = ["payee", "amount", "schedule", "effective"]
const date_words: List<Text> = ["from", "to", "until", "date", "start", "starting", "end", "ending"]

const marks_before_value = ascii_set(" *_+-")

// Before a colon, more words than this are a sentence, and not a label.
const max_label_words = 3

// Mail programs wrap at about 70 columns, so a line shorter than this was ended on purpose.
const min_wrapped_size = 50

// `line` is outside any instruction, and `previous` is the line above it.
pub fn classify(line: Str, previous: Str) -> Lookalike? {
  (label, value) = line.cut(':')
  if value is some(text) and not text.is_blank() and by_label(label, text.trim()) is some(kind) {
    return kind
  }

  if find_label(line) is some(kind) { return kind }
  if has_extra_label(line) { return :field }

  // Any word may land at the start of a line in the middle of a sentence.
  is_wrapped = is_unfinished(previous) and line.get(0) is some('a'..='z')
  if is_wrapped { none } else { by_opening(line) }
}

// A heading or a field, with its colon and a value, anywhere in the text. A name may be like
// "Tesco Extra: fuel", so that word only counts before an amount.
pub fn find_label(text: Str) -> Lookalike? {
  pieces = text.split(':').list()
  for at in 1..pieces.size {
    if pieces[at].is_blank() { continue }
    match words_of(pieces[at - 1]) {
      [.., "new" | "change" | "cancel", "order"] => return :heading
      [.., word] if field_words.has(word) => return :field
      [.., "notice"] if starts_like_notice(pieces[at]) => return :field
      [.., "extra"] if starts_with_amount(pieces[at]) => return :field
      else => {}
    }
  }

  none
}

// "Extra:" at the start of the line, or further on with any value.
fn has_extra_label(line: Str) -> Bool {
  pieces = line.split(':').list()
  for at in 1..pieces.size {
    words = words_of(pieces[at - 1])
    if words is [.., "extra"] and (words.size == 1 or not pieces[at].is_blank()) { return true }
  }

  false
}

// Extra is an everyday word, so a slip in its label only counts before a value like "5 on 1 June".
fn is_mistyped_extra(label: [Text], value: Str) -> Bool {
  label.any(word => is_near(word, "extra"))
    and starts_with_amount(value)
    and extras.cut_at_on(value).1 is some(date)
    and is_number(date)
}

fn starts_with_amount(value: Str) -> Bool {
  Amount.parse(extras.cut_at_on(visible(value)).0.trim_chars(marks_before_value)) is not none
}

pub fn has_notice_field(text: Str) -> Bool {
  pieces = text.split(':').list()
  for at in 1..pieces.size {
    if words_of(pieces[at - 1]) is [.., "notice"] and starts_like_notice(pieces[at]) { return true }
  }

  false
}

// Footers often say "notice:", so it only counts as a field before a number or "default".
fn starts_like_notice(value: Str) -> Bool {
  is_number(visible(value).trim_chars(marks_before_value)) or words_of(value) is ["default", ..]
}

fn is_unfinished(line: Str) -> Bool {
  line.size >= min_wrapped_size and line.bytes.last() is not some('.' | ':' | '!' | '?')
}

// Such as "Cancel orders: rent", "Cancle: rent" or "Date effective: 1 April".
fn by_label(label: Str, value: Str) -> Lookalike? {
  words = words_of(label)
  if is_near(try words.last(), "order") { return :heading }
  if words is [word] and is_heading_word(word) { return :heading }
  if words.size > max_label_words { return none }

  names_field = words.any(word => field_words.any(field => is_near(word, field)))
  if names_field or starts_with_date(value) or is_mistyped_extra(words, value) {
    :field
  } else {
    none
  }
}

// Such as "Cancel rent", "Cancle order rent", "Effective 1 April" or "Until 1 June".
fn by_opening(line: Str) -> Lookalike? {
  if starts_with_date(line) { return :field }

  (opening, rest) = line.trim_chars(marks_before_value).cut(' ')
  if rest is some(value) and is_mistyped_extra(words_of(opening), value) { return :field }

  // This leaves out the number of an item in a list.
  all_words = words_of(line)
  words = all_words[(try all_words.find_where(word => not is_number(word)))..]
  first = words[0]
  second = words[1..].first_where(word => word != "standing") else ""
  if verbs.has(first) or (is_heading_word(first) and is_near(second, "order")) { return :heading }
  if field_words.has(first) or (date_words.has(first) and is_number(second)) { return :field }
  none
}

// In lower case, and without bullets or other punctuation.
fn words_of(text: Str) -> List<Text> {
  shown = visible(text)
  words = unicode.split_where(shown, c => not (unicode.is_letter(c) or c.is_digit()))
  words.filter(word => not word.is_empty()).map(word => word.lower_ascii())
}

fn is_heading_word(word: Str) -> Bool {
  verbs.any(verb => is_near(word, verb)) or other_heading_words.any(other => is_near(word, other))
}

// Allows for one letter that's added, dropped, wrong or swapped with the next.
fn is_near(word: [u8], intended: [u8]) -> Bool {
  var at = 0
  while at < word.size and word.get(at) == intended.get(at) { at += 1 }
  (typed, meant) = (word[at..], intended[at..])
  if typed.is_empty() or meant.is_empty() { return typed.size + meant.size <= 1 }

  is_swap = typed.get(1) == meant[0] and meant.get(1) == typed[0] and typed[2..] == meant[2..]
  is_swap or typed[1..] == meant or typed == meant[1..] or typed[1..] == meant[1..]
}

fn is_number(word: Str) -> Bool { word.get(0) is some('0'..='9') }

fn starts_with_date(text: Str) -> Bool { Date.parse(text.first_bytes(10)) is not none }
