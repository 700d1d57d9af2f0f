// Tells what a number is by how it's written: a frequency, a tone, a price or a measure.
import ./frequency { Megahertz }
import ./lists
import ./tokens { Tokens }
import ./tone

// The units that make a number neither a frequency nor an offset. The degree sign is tested apart,
// since "plus 600°" counts as an offset.
const units: List<Text> = [
  "%", "dollars", "feet", "foot", "ft", "meters", "metres", "miles", "watts", "volts", "ohms",
]

const decibels: List<Text> = ["db", "dbd", "dbi", "dbm"]

// More words rule out an offset, since a small signed number could count anything. "Plus 600
// members" is no offset, while "the 146.94 members" names a repeater.
const not_after_offsets: List<Text> =
  units + decibels + ["hz", "degrees", "members", "people", "contacts", "points", "more"]

pub fn is_decibels(tokens: Tokens, at: Int) -> Bool { decibels.has(tokens.word(at)) }

pub fn is_table_tone(tokens: Tokens, at: Int) -> Bool {
  tone.read(tokens.word(at), :pl) is not none
}

// Whether a number is a price or a measure, such as $1,147.00 or 52.5 feet. A unit has to be in
// lower case, since "146.94 Ft. Worth" is a repeater and its town.
fn is_price_or_measure(tokens: Tokens, at: Int) -> Bool {
  if tokens.decimals(at) > 2 { return false }

  has_thousands = tokens.word(at - 1) == "," and tokens.is_attached(at) and tokens.has_digit(at - 2)
  if tokens.word(if has_thousands { at - 3 } else { at - 1 }) is "$" | "£" | "€" { return true }

  is_hyphenated =
    tokens.word(at + 1) == "-" and tokens.is_attached(at + 1) and tokens.is_attached(at + 2)
  unit = tokens.written(if is_hyphenated { at + 2 } else { at + 1 })
  units.has(unit) or unit == "°"
}

// Returns the value of a number that's written as a frequency is: with a point, and not as a tone,
// a price or a measure.
pub fn frequency_at(tokens: Tokens, at: Int) -> Megahertz? {
  if not tokens.word(at).has('.') or is_price_or_measure(tokens, at) { return none }
  if tokens.word(at + 1) == "hz" and not lists.begins_next_row(tokens, at) { return none }
  frequency.read(tokens.word(at))
}

pub fn is_band_frequency(tokens: Tokens, at: Int) -> Bool {
  frequency_at(tokens, at) is some(value) and frequency.is_in_a_band(value)
}

// Whether a number is a frequency wherever it stands, as 147.33 is. 146.3 may be a mistyped tone.
pub fn is_clear_frequency(tokens: Tokens, at: Int) -> Bool {
  tokens.decimals(at) >= 2 and is_band_frequency(tokens, at) and not is_table_tone(tokens, at)
}

// Whether a token is a mark such as the one in 5-10 or 5:30.
pub fn is_inside_number(tokens: Tokens, at: Int) -> Bool {
  tokens.is_mark(at)
    and tokens.is_attached(at)
    and tokens.is_attached(at + 1)
    and tokens.has_digit(at + 1)
}

// Whether a word says what the number before it measures or counts, so that it's no offset.
pub fn is_other_unit(tokens: Tokens, at: Int) -> Bool { not_after_offsets.has(tokens.word(at)) }

// Whether the token at `at` shows that the number before it is no offset, as such a word does, and
// as the marks in "5°" and "5:30" do.
pub fn marks_other_quantity(tokens: Tokens, at: Int) -> Bool {
  // "+5/8" is a fraction, but "+5/100" gives a tone.
  if is_inside_number(tokens, at) {
    next = tokens.word(at + 1)
    return next.to_int() is not none and tone.read(next, :either) is none
  }

  // A line such as "Members: 40" doesn't carry on from the one above.
  tokens.word(at) == "°" or (is_other_unit(tokens, at) and not tokens.begins_capitalized_line(at))
}
