// Finds where the old and new values are in a change from one tone or offset to another. It reads
// neither value, so the grammar of claims can build on it. change_phrase.stet says what's claimed.
import ./numbers
import ./tokens { Tokens, is_unit }
import ./words

// The old value's words begin at the token `start`, and end before `end`. The new value's begin at
// `new_at`, which comes first in "to PL 88.5 from PL 100".
pub data Change { start: Int, end: Int, new_at: Int }

// The words that may come before a value, as in "from its old PL 100 to using PL 88.5".
const value_leads: List<Text> = ["a", "an", "the", "its", "our", "their", "old", "new", "using"]

// How many tokens are searched for "from" or "to". Without this, a long run of labels would be
// searched whole for each of them.
const max_wording_tokens = 24

// The length of a short old value, such as "+600 kHz" or "the usual one".
const max_short_value_tokens = 3

// Whether a paragraph has a word that every change needs. Most don't, and needn't be searched.
pub fn are_possible(tokens: Tokens) -> Bool { tokens.contains("from") or tokens.contains("chang") }

fn is_name(tokens: Tokens, at: Int) -> Bool {
  tokens.is_call_sign(at) or numbers.is_clear_frequency(tokens, at)
}

// Whether a token is among the words that a tone or an offset is written in.
fn is_value_part(tokens: Tokens, at: Int) -> Bool {
  word = tokens.word(at)
  if tokens.has_digit(at) { return not is_name(tokens, at) }

  words.is_label(tokens, at)
    or words.is_sign(tokens, at)
    or words.is_long_dash(tokens, at)
    or is_unit(word)
    or word is "of" | ":" | "=" | "(" | ")" | "[" | "]" | "/"
    or word is "sub" | "audible" | "subaudible" | "access" | "digital" | "frequency" | "code"
    or (word == "set" and tokens.word(at + 1) == "at")
    or (word == "at" and tokens.word(at - 1) == "set")
}

// Whether a token only leads up to a value, as both words of "the usual" do.
fn is_lead(tokens: Tokens, at: Int) -> Bool {
  if value_leads.has(tokens.word(at)) { return true }
  value_leads.has(tokens.word(at - 1))
    and tokens.word(at) is not "from" | "to" | "no"
    and not (tokens.is_mark(at) or tokens.has_digit(at) or is_value_part(tokens, at))
}

fn is_joiner(tokens: Tokens, at: Int) -> Bool { tokens.word(at) is "," | "and" }

// Returns the first token after `at` that's no part of how values are written, or with a `step` of
// -1, the last one before it.
pub fn wording_edge(tokens: Tokens, at: Int, step: Int) -> Int {
  var edge = at + step
  while (edge - at).abs() < max_wording_tokens
      and (is_value_part(tokens, edge)
        or is_lead(tokens, edge)
        or is_joiner(tokens, edge)
        or tokens.word(edge) is "back" | "over" | "up" | "down") {
    edge += step
  }

  edge
}

pub fn is_no_tone(tokens: Tokens, at: Int) -> Bool {
  tokens.word(at) is "none" | "csq"
    or (tokens.word(at) == "no" and words.is_tone_label(tokens, at + 1))
}

pub fn is_no_offset(tokens: Tokens, at: Int) -> Bool { tokens.word(at) is "none" | "simplex" }

// Returns where a new value begins, if one may follow the token `to`.
fn new_value_at(tokens: Tokens, to: Int) -> Int? {
  var at = to + 1
  while is_lead(tokens, at) { at += 1 }

  if is_no_tone(tokens, at) or is_no_offset(tokens, at) { return at }
  if not is_value_part(tokens, at) { return none }
  if not tokens.has_digit(at) { return at }

  next = tokens.word(at + 1)
  if next != "hz" and numbers.marks_other_quantity(tokens, at + 1) { return none }

  // More is asked of the number in "to the 440 machine" or "up to 50 km".
  is_loose = at > to + 1 or tokens.word(to - 1) == "up"
  is_value = numbers.is_table_tone(tokens, at) or is_unit(next) or words.is_label(tokens, at + 1)
  if is_value or not is_loose { at } else { none }
}

// Returns the change whose old value follows "from", and has the token `at` among its words.
pub fn around(tokens: Tokens, at: Int) -> Change? {
  // The repeater may be named first, as in "from 147.000+" or "from W1ABC's PL 100".
  edge = wording_edge(tokens, at, -1)
  name = if tokens.word(edge) == "s" { edge - 2 } else { edge }
  is_named = is_name(tokens, name)
  from = if is_named { wording_edge(tokens, name, -1) } else { edge }
  if tokens.word(from) != "from" { return none }

  end = wording_edge(tokens, at, 1)
  has_value = any each in edge + 1..end { tokens.has_digit(each) or words.is_sign(tokens, each) }
  if not has_value { return none }

  var start = at
  while is_value_part(tokens, start - 1) { start -= 1 }

  is_named_again = is_named and tokens.word(end + 1) == tokens.word(name)
  if tokens.word(end) == "to"
      and new_value_at(tokens, if is_named_again { end + 1 } else { end }) is some(new_at) {
    // "From 146.94 PL 100 to 147.0" is a move to another frequency.
    is_move = is_named
      and numbers.is_band_frequency(tokens, new_at)
      and not numbers.is_table_tone(tokens, new_at)
    return if is_move { none } else { Change { start, end, new_at } }
  }

  // In "to PL 88.5 from PL 100, minus shift", the old value ends at the comma.
  to = wording_edge(tokens, from, -1)
  is_apart = is_named or any each in from..at { is_joiner(tokens, each) }
  if tokens.word(to) != "to" or is_apart { return none }
  Change { start, end, new_at: try new_value_at(tokens, to) }
}

// Returns the token after "to" in "the tone changed from 100 Hz to 88.5", or else `from` itself. A
// label has come first there, so less is asked than in `around`: a short old value may be any
// words.
pub fn skip_old_value(tokens: Tokens, from: Int) -> Int {
  if tokens.word(from) != "from" { return from }
  for to in from + 2..=from + 1 + max_short_value_tokens {
    if tokens.word(to) == "to" { return to + 1 }
  }

  // A longer old value that has its own label is left for `around`, and is quoted from there.
  to = wording_edge(tokens, from, 1)
  is_skipped = tokens.word(to) == "to" and not any each in from..to { words.is_label(tokens, each) }
  if is_skipped { to + 1 } else { from }
}

// Returns where the new value begins in "PL 100 was changed to 88.5". The tokens
// `old_end..links_end` are the linking words after the old value.
pub fn new_value_after_verb(tokens: Tokens, old_end: Int, links_end: Int) -> Int? {
  (verb, to) = if tokens.has_words(links_end, ["back", "to"]) {
    (links_end - 1, links_end + 1)
  } else {
    (links_end - 2, links_end - 1)
  }

  is_change = verb >= old_end and words.is_change_verb(tokens, verb) and tokens.word(to) == "to"
  if is_change { new_value_at(tokens, to) } else { none }
}

// Whether the old value that has the token `at` among its words follows "changed from".
pub fn is_announced(tokens: Tokens, at: Int) -> Bool {
  words.is_change_verb(tokens, wording_edge(tokens, at, -1) - 1)
}
