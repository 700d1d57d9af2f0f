// A claim as it was written, and the grammar that tone and offset claims share.
import ./cues
import ./forms
import ./offset
import ./tokens { Tokens }
import ./verdict { Statement }

// The phrase is the tokens `start..end`. Its value begins at `value_at`, which decides the mention
// that it follows: in "the tone for W1ABC is 88.5", that's W1ABC.
pub data Phrase { start: Int, value_at: Int, end: Int, statement: Statement }

// The words that may stand between a label and its value.
const links: List<Text> = [
  ":", "=", "(", "is", "was", "of", "to", "now", "still", "remains", "will", "should", "be", "has",
  "been", "set", "changed", "frequency", "code",
]

pub fn is_link(tokens: Tokens, at: Int) -> Bool {
  links.has(tokens.word(at)) or (tokens.word(at - 1), tokens.word(at)) == ("set", "at")
}

fn skip_links(tokens: Tokens, from: Int) -> Int {
  var at = from
  while is_link(tokens, at) { at += 1 }

  // In "changed from 100 Hz to 88.5", the claim is the new value.
  if tokens.word(at) == "from" {
    for to in at + 2..=at + 4 {
      if tokens.word(to) == "to" { return to + 1 }
    }
  }

  at
}

pub fn is_preposition(word: Str) -> Bool { word is "for" | "on" | "of" | "at" }

fn is_determiner(word: Str) -> Bool { word is "the" | "our" | "this" | "that" }

fn is_part_of_subject(tokens: Tokens, at: Int) -> Bool {
  // A subject ends with its row of a list, unless it hasn't named anything yet.
  if tokens.begins_next_row(at) {
    return is_preposition(tokens.word(at - 1)) or is_determiner(tokens.word(at - 1))
  }

  word = tokens.word(at)
  is_determiner(word)
    or word is "mhz" | "/" | "r"
    or cues.repeater_words.has(word)
    or tokens.is_call_sign(at)
    or tokens.is_band_frequency(at)
}

// Returns where a label's value would be, given the token after the label. That's past any words
// such as "is now" or "for the W1ABC repeater is".
pub fn value_position(tokens: Tokens, after_label: Int) -> Int {
  if is_preposition(tokens.word(after_label)) {
    var after_subject = after_label + 1
    while is_part_of_subject(tokens, after_subject) { after_subject += 1 }

    at = skip_links(tokens, after_subject)
    is_value = tokens.has_digit(at) or offset.signs.has(tokens.word(at))
    if after_label + 1 < after_subject < at and is_value { return at }
  }

  skip_links(tokens, after_label)
}

// Returns where a value's label would be. That's back past the same words.
pub fn label_position(tokens: Tokens, value_at: Int) -> Int {
  var at = value_at - 1
  while is_link(tokens, at) { at -= 1 }

  var before_subject = at
  while is_part_of_subject(tokens, before_subject) { before_subject -= 1 }

  has_subject = before_subject < at < value_at - 1 and is_preposition(tokens.word(before_subject))
  if has_subject { before_subject - 1 } else { at }
}

const past_markers: List<Text> = [
  "formerly", "previously", "instead of", "no longer", "no longer uses",
]

pub fn Phrase.is_about_past(self, tokens: Tokens) -> Bool {
  // In "Linked: Previously  Tone: 67", the word belongs to the field before.
  is_after_answer = tokens.word(@start - 1) == " " and forms.ends_answer(tokens, @start - 2)
  not is_after_answer and past_markers.any(marker => tokens.follows_words(@start, marker))
}
