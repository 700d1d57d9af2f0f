// The words and marks that claims of every kind are written with.
import ./offset
import ./tokens { Tokens }
import ./tone

pub fn is_tone_label(tokens: Tokens, at: Int) -> Bool { tone.labels.has(tokens.word(at)) }

pub fn is_offset_label(tokens: Tokens, at: Int) -> Bool { offset.labels.has(tokens.word(at)) }

pub fn is_label(tokens: Tokens, at: Int) -> Bool {
  word = tokens.word(at)
  tone.labels.has(word) or offset.labels.has(word)
}

pub fn is_plural_label(tokens: Tokens, at: Int) -> Bool {
  singular = tokens.word(at).strip_suffix("s") else return false
  tone.labels.has(singular) or offset.labels.has(singular)
}

// Returns where the words that describe a label begin, as in "sub-audible access tone".
pub fn description_start(tokens: Tokens, label: Int) -> Int {
  at = if tokens.word(label - 1) == "access" { label - 1 } else { label }
  if tokens.has_words(at - 3, ["sub", "-", "audible"]) { return at - 3 }
  if tokens.word(at - 1) == "subaudible" { at - 1 } else { at }
}

// A sign is a mark or a word for a direction, as "+" and "minus" are.
pub fn is_sign(tokens: Tokens, at: Int) -> Bool { offset.signs.has(tokens.word(at)) }

// A hyphen, or the en dash that a word processor makes of one. It may be a minus sign, or just join
// or separate two words.
pub fn is_short_dash(tokens: Tokens, at: Int) -> Bool { tokens.word(at) is "-" | "\u{2013}" }

// An em dash only ever separates.
pub fn is_long_dash(tokens: Tokens, at: Int) -> Bool { tokens.word(at) == "\u{2014}" }

pub fn is_any_dash(tokens: Tokens, at: Int) -> Bool {
  is_short_dash(tokens, at) or is_long_dash(tokens, at)
}

pub fn is_time_zone(tokens: Tokens, at: Int) -> Bool { tokens.word(at) is "utc" | "gmt" }

pub fn is_preposition(tokens: Tokens, at: Int) -> Bool {
  tokens.word(at) is "for" | "on" | "of" | "at"
}

pub fn is_change_verb(tokens: Tokens, at: Int) -> Bool {
  tokens.word(at) is "change" | "changes" | "changed" | "changing"
}

// The words that may stand between a label and its value.
const links: List<Text> = [
  ":", "=", "(", "is", "was", "of", "to", "now", "still", "remains", "will", "should", "be", "has",
  "been", "set", "changed", "changes", "frequency", "code",
]

// "Change" links in "the tone will change", but not in "the tone change".
pub fn is_link(tokens: Tokens, at: Int) -> Bool {
  word = tokens.word(at)
  links.has(word)
    or (word == "at" and tokens.word(at - 1) == "set")
    or (is_change_verb(tokens, at) and links.has(tokens.word(at - 1)))
}
