// A claim as it was written, and the grammar that tone and offset claims share.
import ./changes
import ./cues
import ./forms
import ./lists
import ./numbers
import ./tokens { Tokens }
import ./verdict { Statement }
import ./words

// The phrase is the tokens `start..end`. Its value begins at `value_at`, which decides the mention
// that it follows: in "the tone for W1ABC is 88.5", that's W1ABC.
pub data Phrase { start: Int, value_at: Int, end: Int, statement: Statement }

// In "changed from 100 Hz to 88.5", all but the new value only links.
fn skip_links(tokens: Tokens, from: Int) -> Int {
  var at = from
  while words.is_link(tokens, at) { at += 1 }
  changes.skip_old_value(tokens, at)
}

// Whether a word may come before a repeater's name, as in "the tone for our W1ABC machine".
fn is_subject_lead(word: Str) -> Bool { word is "the" | "our" | "this" | "that" }

// A subject that begins at `start` ends with its row of a list, unless it hasn't named anything
// yet.
fn leaves_row(tokens: Tokens, start: Int, at: Int) -> Bool {
  lists.begins_next_row(tokens, at)
    and any each in start..at { not is_subject_lead(tokens.word(each)) }
}

fn is_part_of_subject(tokens: Tokens, at: Int) -> Bool {
  word = tokens.word(at)
  is_subject_lead(word)
    or word is "mhz" | "/" | "r"
    or cues.repeater_words.has(word)
    or tokens.is_call_sign(at)
    or numbers.is_band_frequency(tokens, at)
}

// Whether a token may stand between the two parts of a name, as in "W1ABC (146.94)" or "W1ABC/R on
// 146.94".
pub fn is_name_joiner(tokens: Tokens, at: Int) -> Bool {
  word = tokens.word(at)
  word is "(" | ")" | "," | ":" | "/" | "'" | "’" | "s" | "r" | "mhz" | "on" | "at" | "@"
    or words.is_short_dash(tokens, at)
    or cues.repeater_words.has(word)
}

// Whether a token is a dash such as the one in "146.94- W1ABC", which is a claim of its own.
fn is_sign_suffix(tokens: Tokens, at: Int) -> Bool {
  words.is_short_dash(tokens, at)
    and tokens.is_attached(at)
    and not tokens.is_attached(at + 1)
    and not tokens.is_call_sign(at - 1)
}

fn is_part_of_pair(tokens: Tokens, at: Int) -> Bool {
  is_part_of_subject(tokens, at) or (is_name_joiner(tokens, at) and not is_sign_suffix(tokens, at))
}

fn closes_pair(tokens: Tokens, at: Int) -> Bool {
  tokens.word(at) is ")" | "," | "'" | "’" | "s"
    or (words.is_short_dash(tokens, at) and not tokens.is_attached(at))
}

// Returns the token after a subject that has both a call sign and a frequency, if one is at
// `start`.
fn pair_end(tokens: Tokens, start: Int) -> Int? {
  var at = start, has_call_sign = false, has_frequency = false
  while not (has_call_sign and has_frequency) {
    is_value = tokens.word(at - 1) == ":" and numbers.is_table_tone(tokens, at)
    if is_value or leaves_row(tokens, start, at) or not is_part_of_pair(tokens, at) { return none }

    if tokens.is_call_sign(at) { has_call_sign = true }
    if numbers.is_band_frequency(tokens, at) { has_frequency = true }
    at += 1
  }

  while (is_part_of_subject(tokens, at) or closes_pair(tokens, at))
      and not leaves_row(tokens, start, at) {
    at += 1
  }

  at
}

fn subject_end(tokens: Tokens, start: Int) -> Int {
  var at = start
  while is_part_of_subject(tokens, at) and not leaves_row(tokens, start, at) { at += 1 }
  at
}

// Returns the place of the value in "is 88.5", which needs at least one linking word.
fn linked_value(tokens: Tokens, from: Int) -> Int? {
  at = skip_links(tokens, from)
  if from < at and (tokens.has_digit(at) or words.is_sign(tokens, at)) { at } else { none }
}

// Returns the place of the value after a subject, as in "the W1ABC repeater on 146.94 is 88.5".
fn value_after_subject(tokens: Tokens, start: Int) -> Int? {
  pair = pair_end(tokens, start)
  if pair is some(end) and linked_value(tokens, end) is some(at) { return at }

  end = subject_end(tokens, start)
  at = try linked_value(tokens, end)

  // The brackets of "W1ABC (146.94)" hold part of the name, even if no value follows.
  is_name =
    pair is some(after) and tokens.word(after - 1) == ")" and numbers.is_clear_frequency(tokens, at)
  if start < end and not is_name { at } else { none }
}

// Returns where a label's value would be, given the token after the label. That's past any words
// such as "is now" or "for the W1ABC repeater is".
pub fn value_position(tokens: Tokens, after_label: Int) -> Int {
  if words.is_preposition(tokens, after_label)
      and value_after_subject(tokens, after_label + 1) is some(at) {
    return at
  }

  skip_links(tokens, after_label)
}

// The same, for a label that already has a value in front, and so needs none from the next row of a
// list.
pub fn second_value_position(tokens: Tokens, after_label: Int) -> Int {
  at = value_position(tokens, after_label)
  if lists.are_in_different_rows(tokens, after_label, at) { after_label } else { at }
}

// Returns the last token before a value and its linking words.
pub fn before_links(tokens: Tokens, value_at: Int) -> Int {
  var at = value_at - 1
  while words.is_link(tokens, at) { at -= 1 }
  at
}

// Returns where a value's label would be. That's back past the same words as `value_position`.
pub fn label_position(tokens: Tokens, value_at: Int) -> Int {
  at = before_links(tokens, value_at)
  var before = at
  while is_part_of_pair(tokens, before) { before -= 1 }

  // "On" and "at" have been passed, since they also join a pair.
  label = if words.is_preposition(tokens, before) { before - 1 } else { before }
  has_subject = label + 1 < at < value_at - 1
    and words.is_preposition(tokens, label + 1)
    and (pair_end(tokens, label + 2) else subject_end(tokens, label + 2)) == at + 1
  if has_subject { label } else { at }
}

const past_markers: List<Text> = [
  "formerly", "previously", "instead of", "no longer", "no longer uses",
]

pub fn Phrase.is_about_past(self, tokens: Tokens) -> Bool {
  // In "Linked: Previously  Tone: 67", the word belongs to the field before.
  not forms.follows_answer(tokens, @start)
    and past_markers.any(marker => tokens.follows_words(@start, marker))
}
