// Tells what a number is by how it's written: a frequency, a tone, a price or a measure.
import ./frequency { Megahertz }
import ./lists
import ./tokens { Tokens }
import ./tone

const measure_units: List<Text> = [
  "%", "°", "dollars", "feet", "foot", "ft", "meters", "metres", "miles", "watts", "volts", "ohms",
]

// Whether a number is a price or a measure, such as $1,147.00 or 52.5 feet. A unit has to be in
// lower case, since "146.94 Ft. Worth" is a repeater and its town.
fn is_quantity(tokens: Tokens, at: Int) -> Bool {
  if tokens.decimals(at) > 2 { return false }

  has_thousands = tokens.word(at - 1) == "," and tokens.is_attached(at) and tokens.has_digit(at - 2)
  if tokens.word(if has_thousands { at - 3 } else { at - 1 }) is "$" | "£" | "€" { return true }

  is_hyphenated =
    tokens.word(at + 1) == "-" and tokens.is_attached(at + 1) and tokens.is_attached(at + 2)
  measure_units.has(tokens.written(if is_hyphenated { at + 2 } else { at + 1 }))
}

// Returns the value of a number that's written as a frequency is: with a point, and not as a tone,
// a price or a measure.
pub fn frequency_at(tokens: Tokens, at: Int) -> Megahertz? {
  if not tokens.word(at).has('.') or is_quantity(tokens, at) { return none }
  if tokens.word(at + 1) == "hz" and not lists.begins_next_row(tokens, at) { return none }
  frequency.read(tokens.word(at))
}

pub fn is_band_frequency(tokens: Tokens, at: Int) -> Bool {
  frequency_at(tokens, at) is some(value) and frequency.is_in_a_band(value)
}

// Whether a number is a frequency wherever it stands, as 147.33 is. 146.3 may be a mistyped tone.
pub fn is_clear_frequency(tokens: Tokens, at: Int) -> Bool {
  is_band_frequency(tokens, at)
    and tokens.decimals(at) >= 2
    and tone.read(tokens.word(at), :pl) is none
}
