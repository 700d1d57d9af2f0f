// Reads a number as an offset's size. The less that the words before it say, the more is asked:
// - `any_at` takes any number that could be one, as between the sign and the label of "+60 offset".
// - `has_usual_value` asks for a size that repeaters use, as in "the offset is -5 at night".
// - `self_evident_at` asks for a unit, or for such a size and no other word, as in "plus 5."
// - `has_unit_or_label` needs nothing before the number, as in "600 kHz" and "600 offset".
import ./frequency { Megahertz }
import ./numbers
import ./offset
import ./tokens { Tokens }
import ./words

// The number and any unit are the tokens `start..end`.
pub data Amount { size: Megahertz, has_unit: Bool, start: Int, end: Int }

// The sizes that are recognized with no unit. 100 isn't one, since "146.94+ 100" gives a tone.
const usual_sizes: List<Megahertz> = [0.2, 0.3, 0.4, 0.5, 0.6, 0.7, 0.8, 0.9, 1.6, 5, 7.6]

// Words that carry on after an offset. Most others say what a number counts: "plus 5 guests".
const followers: List<Text> = [
  "and", "with", "but", "as", "on", "for", "since", "now", "today", "too", "again", "instead",
]

pub fn Amount.is_usual(self) -> Bool { usual_sizes.has(@size) }

// Whether an offset could end just before `at`.
pub fn is_ending(tokens: Tokens, at: Int) -> Bool {
  word = tokens.word(at)
  if tokens.is_mark(at) {
    return not numbers.is_inside_number(tokens, at) and word is not "$" | "%" | "°"
  }

  followers.has(word)
    or words.is_label(tokens, at)
    or (numbers.is_table_tone(tokens, at) and not numbers.is_decibels(tokens, at + 1))
}

// Whether the next word can't be what the number counts.
pub fn Amount.is_complete(self, tokens: Tokens) -> Bool { @has_unit or is_ending(tokens, @end) }

pub fn any_at(tokens: Tokens, at: Int) -> Amount? {
  word = tokens.word(at)
  unit: offset.Unit? = match tokens.word(at + 1) {
    "khz" | "k" => :khz
    "mhz" => :mhz
    else => none
  }

  // A bare number may be the repeater's frequency or its tone.
  if numbers.is_band_frequency(tokens, at) and unit != :khz { return none }
  if unit is none and numbers.is_table_tone(tokens, at) { return none }

  // -0500 and "UTC -5" are time zones.
  if word.starts_with("0") and not word.has('.') { return none }
  if unit is none and words.is_sign(tokens, at - 1) and words.is_time_zone(tokens, at - 2) {
    return none
  }

  size = try offset.read_size(word, unit)
  end = if unit is none { at + 1 } else { at + 2 }
  Amount { size, has_unit: unit is not none, start: at, end }
}

pub fn is_complete_at(tokens: Tokens, at: Int) -> Bool {
  any_at(tokens, at) is some(amount) and amount.is_complete(tokens)
}

// Any word may follow, unless it shows that the number is some other quantity.
pub fn has_usual_value(tokens: Tokens, at: Int) -> Bool {
  amount = any_at(tokens, at) else return false
  amount.is_usual() and not numbers.marks_other_quantity(tokens, amount.end)
}

// Returns the amount at `at` if it needs just a sign or a label beside it, and not both. 600 is so
// common an offset that most words may follow it.
pub fn self_evident_at(tokens: Tokens, at: Int) -> Amount? {
  amount = try any_at(tokens, at)
  is_evident = if amount.has_unit {
    0.1 <= amount.size < 28
  } else if tokens.word(at) == "600" {
    not numbers.is_other_unit(tokens, amount.end)
  } else {
    amount.is_usual() and is_ending(tokens, amount.end)
  }

  if is_evident { amount } else { none }
}

// Returns a self-evident amount that ends just before `end`, and doesn't begin before `free`.
pub fn self_evident_before(tokens: Tokens, end: Int, free: Int) -> Amount? {
  for start in max(end - 2, free)..end {
    if self_evident_at(tokens, start) is some(amount) and amount.end == end { return amount }
  }

  none
}

pub fn has_unit_or_label(tokens: Tokens, at: Int) -> Bool {
  self_evident_at(tokens, at) is some(amount)
    and (amount.has_unit or words.is_offset_label(tokens, amount.end))
}
