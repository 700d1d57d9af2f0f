// Reads an offset's direction from a sign, which is a mark such as "+" or a word such as "minus".
import ./amounts
import ./numbers
import ./offset { Direction }
import ./phrase
import ./tokens { Tokens }
import ./words

// A sign, with any brackets around it or comma before it, is the tokens `start..end`.
pub data Sign { direction: Direction, start: Int, end: Int }

fn is_frequency_end(tokens: Tokens, end: Int) -> Bool {
  numbers.is_band_frequency(tokens, if tokens.word(end - 1) == "mhz" { end - 2 } else { end - 1 })
}

// Unlike `lead_end`, this passes no [ or {, so "147.000 [+]" is no claim.
pub fn follows_frequency(tokens: Tokens, at: Int) -> Bool {
  is_frequency_end(tokens, if tokens.word(at - 1) is "," | "(" { at - 1 } else { at })
}

// Returns where the words before a sign end, leaving out a comma or an opening bracket.
fn lead_end(tokens: Tokens, sign: Int) -> Int {
  if tokens.word(sign - 1) is "," | "(" | "[" | "\{" { sign - 1 } else { sign }
}

// Returns the direction at `at`, unless the token is a hyphen, a bullet or part of "+/-".
pub fn direction_at(tokens: Tokens, at: Int) -> Direction? {
  direction = try offset.signs.get(tokens.word(at))
  is_either_way = (tokens.word(at - 1) is "/" | "or" and words.is_sign(tokens, at - 2))
    or (tokens.word(at + 1) is "/" | "or" and words.is_sign(tokens, at + 2))
  if is_either_way { return none }
  if not words.is_short_dash(tokens, at) { return direction }

  // "--" is one dash, but in "W1ABC - -600" the first only separates.
  if (words.is_short_dash(tokens, at - 1) and tokens.is_attached(at))
      or words.is_short_dash(tokens, at + 1) {
    return none
  }

  if tokens.is_attached(at) and not tokens.is_mark(at - 1) {
    return if follows_frequency(tokens, at) { direction } else { none }
  }

  if tokens.is_attached(at + 1) or tokens.word(at - 1) is ":" | "=" | "is" {
    direction
  } else {
    none
  }
}

// "(+)" is a bracket, a sign and a bracket.
const bracketed_sign_tokens = 3

// Returns the sign that's alone in the brackets that open at `start`, if there is one.
fn bracketed_at(tokens: Tokens, start: Int) -> Sign? {
  end = start + bracketed_sign_tokens
  brackets = (tokens.word(start), tokens.word(end - 1))
  if brackets is not ("(", ")") | ("[", "]") | ("\{", "}") { return none }
  Sign { direction: try offset.signs.get(tokens.word(start + 1)), start, end }
}

// The same, for brackets that close just before `end`.
pub fn bracketed_before(tokens: Tokens, end: Int) -> Sign? {
  bracketed_at(tokens, end - bracketed_sign_tokens)
}

// Returns the token after the sign at `at`. A word takes in the "(-)" of "minus (-) offset" and the
// hyphen of "minus-600", if a label or a size comes next.
pub fn end_of(tokens: Tokens, at: Int) -> Int {
  next = at + 1
  if tokens.is_mark(at) or words.is_time_zone(tokens, at - 1) { return next }

  end = if bracketed_at(tokens, next) is some(again)
      and offset.signs.get(tokens.word(at)) == again.direction {
    again.end
  } else if words.is_short_dash(tokens, next)
      and tokens.is_attached(next)
      and tokens.is_attached(next + 1) {
    next + 1
  } else {
    return next
  }

  leads_on = words.is_offset_label(tokens, end)
    or amounts.has_usual_value(tokens, end)
    or amounts.has_unit_or_label(tokens, end)
  if leads_on { end } else { next }
}

// Whether the token `at` is a mark against a usual size, as in "-0.6", or a word between a linking
// word and such a size, as in "is minus 5".
pub fn leads_usual_value(tokens: Tokens, at: Int) -> Bool {
  if not words.is_sign(tokens, at) { return false }

  is_tied = if tokens.is_mark(at) {
    tokens.is_attached(at + 1)
  } else {
    words.is_link(tokens, lead_end(tokens, at) - 1)
  }

  is_tied and amounts.has_usual_value(tokens, end_of(tokens, at))
}

// Whether the words before the sign at `at` call for an offset. `tone_end` is where the latest tone
// claim ends.
pub fn is_called_for(tokens: Tokens, at: Int, tone_end: Int?) -> Bool {
  end = lead_end(tokens, at)
  words.is_offset_label(tokens, phrase.label_position(tokens, end))
    or (tokens.is_mark(at) and (is_frequency_end(tokens, end) or tone_end == end))
}

// Returns the sign in "600 kHz (+)" or "600 kHz, minus", where the size ends just before `start`.
pub fn after_size(tokens: Tokens, start: Int) -> Sign? {
  if bracketed_at(tokens, start) is some(sign) { return sign }

  has_comma = tokens.word(start) == ","
  at = if has_comma { start + 1 } else { start }
  is_own_claim = amounts.self_evident_at(tokens, at + 1) is not none
    or (has_comma and words.is_offset_label(tokens, at + 1))
  if tokens.is_mark(at) or tokens.begins_line(at) or is_own_claim { return none }

  // "Plus" may mean "and", and any word after a comma may begin something else.
  is_last =
    tokens.ends_line_or_quote(at) or (tokens.is_mark(at + 1) and amounts.is_ending(tokens, at + 1))
  if (tokens.word(at) == "plus" or has_comma) and not is_last { return none }

  Sign { direction: try direction_at(tokens, at), start, end: at + 1 }
}
