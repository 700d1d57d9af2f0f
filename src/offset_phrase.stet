// Recognizes offset claims, such as "minus shift", "plus 600", "the offset is -0.6" and "146.94-".
//
// "Plus", "shift" and dashes are everyday English, so the less that a phrase says by itself, the
// more is asked of its number and of the word after it.
import ./amounts { Amount }
import ./frequency { Megahertz }
import ./numbers
import ./offset { Direction, Offset }
import ./phrase { Phrase }
import ./tokens { Tokens }
import ./words

fn is_frequency_end(tokens: Tokens, end: Int) -> Bool {
  numbers.is_band_frequency(tokens, if tokens.word(end - 1) == "mhz" { end - 2 } else { end - 1 })
}

fn follows_frequency(tokens: Tokens, at: Int) -> Bool {
  is_frequency_end(tokens, if tokens.word(at - 1) is "," | "(" { at - 1 } else { at })
}

// Returns where the words before a sign end, leaving out a comma or an opening bracket.
fn lead_end(tokens: Tokens, sign: Int) -> Int {
  if tokens.word(sign - 1) is "," | "(" | "[" | "\{" { sign - 1 } else { sign }
}

// Returns the token after a sign. A word takes in the "(-)" of "minus (-) offset" and the hyphen of
// "minus-600", if a label or a size comes next.
fn sign_end(tokens: Tokens, at: Int) -> Int {
  if tokens.is_mark(at) or words.is_time_zone(tokens, at - 1) { return at + 1 }

  is_repeated = bracketed_sign(tokens, at + 1) == offset.signs.get(tokens.word(at))
  is_hyphenated = words.is_short_dash(tokens, at + 1)
    and tokens.is_attached(at + 1)
    and tokens.is_attached(at + 2)
  end = if is_repeated { at + 4 } else if is_hyphenated { at + 2 } else { return at + 1 }
  leads_on = words.is_offset_label(tokens, end)
    or amounts.has_usual_value(tokens, end)
    or amounts.has_unit_or_label(tokens, end)
  if leads_on { end } else { at + 1 }
}

// Whether the sign at `at` belongs to a usual size, as in "-0.6" or "is minus 5".
pub fn is_signed_size(tokens: Tokens, at: Int) -> Bool {
  if not words.is_sign(tokens, at) { return false }

  is_sign = if tokens.is_mark(at) {
    tokens.is_attached(at + 1)
  } else {
    words.is_link(tokens, lead_end(tokens, at) - 1)
  }

  is_sign and amounts.has_usual_value(tokens, sign_end(tokens, at))
}

// Whether the words before the sign at `at` call for an offset.
fn is_expected(tokens: Tokens, at: Int, tone_end: Int?) -> Bool {
  end = lead_end(tokens, at)
  words.is_offset_label(tokens, phrase.label_position(tokens, end))
    or (tokens.is_mark(at) and (is_frequency_end(tokens, end) or tone_end == end))
}

// Returns the direction at `at`, unless the token is a hyphen, a bullet or part of "+/-".
fn sign_at(tokens: Tokens, at: Int) -> Direction? {
  direction = try offset.signs.get(tokens.word(at))
  is_either_way = (tokens.word(at - 1) is "/" | "or" and words.is_sign(tokens, at - 2))
    or (tokens.word(at + 1) is "/" | "or" and words.is_sign(tokens, at + 2))
  if is_either_way { return none }
  if not words.is_short_dash(tokens, at) { return direction }

  // "--" is one dash, but in "W1ABC - -600" the first only separates.
  if (words.is_short_dash(tokens, at - 1) and tokens.is_attached(at))
      or words.is_short_dash(tokens, at + 1) {
    return none
  }

  if tokens.is_attached(at) and not tokens.is_mark(at - 1) {
    return if follows_frequency(tokens, at) { direction } else { none }
  }

  if tokens.is_attached(at + 1) or tokens.word(at - 1) is ":" | "=" | "is" {
    direction
  } else {
    none
  }
}

// Returns the direction of the three tokens from `start`, if they're a sign alone in brackets.
fn bracketed_sign(tokens: Tokens, start: Int) -> Direction? {
  is_bracketed =
    (tokens.word(start), tokens.word(start + 2)) is ("(", ")") | ("[", "]") | ("\{", "}")
  if is_bracketed { offset.signs.get(tokens.word(start + 1)) } else { none }
}

// Returns the direction in "600 kHz (+)" or "600 kHz minus", where the size ends just before `end`,
// and the token after that direction.
fn direction_after(tokens: Tokens, end: Int) -> (Direction, Int)? {
  if bracketed_sign(tokens, end) is some(sign) { return (sign, end + 3) }

  at = if tokens.word(end) == "," { end + 1 } else { end }
  is_own_claim = amounts.self_evident_at(tokens, at + 1) is not none
    or (at > end and words.is_offset_label(tokens, at + 1))
  if tokens.is_mark(at) or tokens.begins_line(at) or is_own_claim { return none }

  // "Plus" may mean "and", and any word after a comma may begin something else.
  is_last =
    tokens.ends_line_or_quote(at) or (tokens.is_mark(at + 1) and amounts.is_ending(tokens, at + 1))
  if (tokens.word(at) == "plus" or at > end) and not is_last { return none }

  (try sign_at(tokens, at), at + 1)
}

// Matches the "600 kHz" or "600 kHz minus" at `at`, for a phrase that begins at `start`.
fn size_first(tokens: Tokens, start: Int, at: Int) -> Phrase? {
  amount = try amounts.any_at(tokens, at)
  is_likely = amounts.self_evident_at(tokens, at) is not none
  if direction_after(tokens, amount.end) is some((direction, end))
      and (is_likely or amount.is_usual()) {
    return phrase_of(start, at, end, direction, amount.size)
  }

  if is_likely { phrase_of(start, at, amount.end, none, amount.size) } else { none }
}

fn phrase_of(
  start: Int,
  value_at: Int,
  end: Int,
  direction: Direction?,
  size: Megahertz?,
) -> Phrase {
  Phrase { start, value_at, end, statement: :offset(Offset { direction, size }) }
}

// Matches "minus shift", which may have its size on either side.
fn sign_and_label(tokens: Tokens, at: Int, free: Int, direction: Direction) -> Phrase {
  end = sign_end(tokens, at) + 1
  if amounts.self_evident_before(tokens, at, free) is some(Amount { start, size, .. }) {
    return phrase_of(start, start, end, direction, size)
  }

  size_at = phrase.second_value_position(tokens, end)
  amount =
    amounts.self_evident_at(tokens, size_at) else return phrase_of(at, at, end, direction, none)
  phrase_of(at, size_at, amount.end, direction, amount.size)
}

// Returns the claim that the sign at `at` is part of. Tokens before `free` belong to earlier ones.
// `tone_end` is where the latest tone claim ends.
pub fn at_sign(tokens: Tokens, at: Int, free: Int, tone_end: Int?) -> Phrase? {
  is_plain = is_signed_size(tokens, at) and is_expected(tokens, at, tone_end)

  // The dash in "PL 88.5-0.6" isn't a hyphen.
  direction = try if is_plain and tone_end == at {
    offset.signs.get(tokens.word(at))
  } else {
    sign_at(tokens, at)
  }

  next = sign_end(tokens, at)
  if words.is_offset_label(tokens, next) { return sign_and_label(tokens, at, free, direction) }

  if amounts.any_at(tokens, next) is some(amount) and words.is_offset_label(tokens, amount.end) {
    return phrase_of(at, at, amount.end + 1, direction, amount.size)
  }

  likely = if is_plain {
    amounts.any_at(tokens, next)
  } else {
    amounts.self_evident_at(tokens, next)
  }

  if likely is some(amount) { return phrase_of(at, at, amount.end, direction, amount.size) }

  // As in "146.94-", "147.00 (+)" or "146.94, minus, PL 100".
  is_suffix = tokens.is_mark(at) and tokens.is_attached(at) and not tokens.is_attached(at + 1)
  if follows_frequency(tokens, at) and (is_suffix or amounts.is_ending(tokens, at + 1)) {
    return phrase_of(at, at, at + 1, direction, none)
  }

  none
}

// Returns the claim that the label at `at` is part of, where no sign came before it.
pub fn at_label(tokens: Tokens, at: Int, free: Int) -> Phrase? {
  if not words.is_offset_label(tokens, at) { return none }

  before = amounts.self_evident_before(tokens, at, free)
  value_at = if before is none {
    phrase.value_position(tokens, at + 1)
  } else {
    phrase.second_value_position(tokens, at + 1)
  }

  direction = sign_at(tokens, value_at)

  // "-600" needs no label, so it's left to be found and quoted by its sign.
  is_plain = is_signed_size(tokens, value_at) and tokens.word(value_at + 1) != "600"
  if direction is not none
      and amounts.any_at(tokens, sign_end(tokens, value_at)) is some(amount)
      and (is_plain or amount.is_complete(tokens)) {
    return phrase_of(at, value_at, amount.end, direction, amount.size)
  }

  // In "the offset plus a tone", the sign is just a word. After "is", it's the value.
  is_linked = value_at > at + 1 and not tokens.has_digit(value_at + 1)
  if direction is not none and (is_linked or amounts.is_ending(tokens, value_at + 1)) {
    return phrase_of(before?.start else at, value_at, value_at + 1, direction, before?.size)
  }

  if before is some(Amount { start, size, .. }) {
    if direction_after(tokens, at + 1) is some((later, end)) {
      return phrase_of(start, start, end, later, size)
    }

    // As in "a (+) 600 kHz offset".
    sign = if start - 3 >= free { bracketed_sign(tokens, start - 3) } else { none }
    return phrase_of(if sign is none { start } else { start - 3 }, start, at + 1, sign, size)
  }

  // As in "600 kHz (+) offset".
  if bracketed_sign(tokens, at - 3) is some(sign)
      and amounts.self_evident_before(tokens, at - 3, free) is some(Amount { start, size, .. }) {
    return phrase_of(start, start, at + 1, sign, size)
  }

  // A dash with a space after it only separates the label from its value.
  size_at = if direction is none and words.is_short_dash(tokens, value_at) {
    value_at + 1
  } else {
    value_at
  }

  size_first(tokens, at, size_at)
}

// Whether the token `at` begins an offset, even one that's too unusual to be a claim.
pub fn begins_value(tokens: Tokens, at: Int) -> Bool {
  words.is_sign(tokens, at)
    or amounts.has_usual_value(tokens, at)
    or (amounts.any_at(tokens, at) is some(amount) and (amount.is_complete(tokens)))
}

// Matches an offset at `at` that has no label, as it would be read after "the offset is".
pub fn without_label(tokens: Tokens, at: Int) -> Phrase? {
  direction = sign_at(tokens, at) else return size_first(tokens, at, at)
  if amounts.any_at(tokens, sign_end(tokens, at)) is some(amount)
      and (is_signed_size(tokens, at) or amount.is_complete(tokens)) {
    return phrase_of(at, at, amount.end, direction, amount.size)
  }

  is_alone = not tokens.has_digit(at + 1) or amounts.is_ending(tokens, at + 1)
  if is_alone { phrase_of(at, at, at + 1, direction, none) } else { none }
}
