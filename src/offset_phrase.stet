// Recognizes offset claims, such as "minus shift", "plus 600", "the offset is -0.6" and "146.94-".
// A claim is a sign, a size and a label in some order, with one or two of them left out. Each order
// has a function here, and in each, the tokens before `free` belong to earlier claims.
//
// "Plus", "shift" and dashes are everyday English, so the less that a phrase says by itself, the
// more is asked of its number and of the word after it.
import ./amounts { Amount }
import ./frequency { Megahertz }
import ./offset { Direction, Offset }
import ./phrase { Phrase }
import ./signs
import ./tokens { Tokens }
import ./words

fn phrase_of(
  start: Int,
  value_at: Int,
  end: Int,
  direction: Direction?,
  size: Megahertz?,
) -> Phrase {
  Phrase { start, value_at, end, statement: :offset(Offset { direction, size }) }
}

// ## Claims that are found at their sign

// Matches "minus shift", which may have its size on either side.
fn sign_label(tokens: Tokens, sign: Int, label: Int, free: Int, direction: Direction) -> Phrase {
  end = label + 1
  if amounts.self_evident_before(tokens, sign, free) is some(before) {
    return phrase_of(before.start, before.start, end, direction, before.size)
  }

  after = amounts.self_evident_at(tokens, phrase.second_value_position(tokens, end))
    else return phrase_of(sign, sign, end, direction, none)
  phrase_of(sign, after.start, after.end, direction, after.size)
}

// Matches "+60 offset" or "plus 600". The size in the second has to be self-evident, unless the
// words before the sign vouch for it.
fn sign_size(
  tokens: Tokens,
  sign: Int,
  size_at: Int,
  direction: Direction,
  is_vouched_for: Bool,
) -> Phrase? {
  amount = try amounts.any_at(tokens, size_at)
  has_label = words.is_offset_label(tokens, amount.end)
  is_claim = has_label or is_vouched_for or amounts.self_evident_at(tokens, size_at) is not none
  end = if has_label { amount.end + 1 } else { amount.end }
  if is_claim { phrase_of(sign, sign, end, direction, amount.size) } else { none }
}

// Matches "146.94-", "147.00 (+)" or "146.94, minus, PL 100".
fn sign_after_frequency(tokens: Tokens, at: Int, direction: Direction) -> Phrase? {
  is_suffix = tokens.is_mark(at) and tokens.is_attached(at) and not tokens.is_attached(at + 1)
  is_claim =
    signs.follows_frequency(tokens, at) and (is_suffix or amounts.is_ending(tokens, at + 1))
  if is_claim { phrase_of(at, at, at + 1, direction, none) } else { none }
}

// Returns the claim that the sign at `at` is part of. `tone_end` is where the latest tone claim
// ends.
pub fn at_sign(tokens: Tokens, at: Int, free: Int, tone_end: Int?) -> Phrase? {
  is_vouched_for = signs.leads_usual_value(tokens, at) and signs.is_called_for(tokens, at, tone_end)

  // The dash in "PL 88.5-0.6" isn't a hyphen.
  direction = try if is_vouched_for and tone_end == at {
    offset.signs.get(tokens.word(at))
  } else {
    signs.direction_at(tokens, at)
  }

  next = signs.end_of(tokens, at)
  if words.is_offset_label(tokens, next) { return sign_label(tokens, at, next, free, direction) }
  sign_size(tokens, at, next, direction, is_vouched_for)
    else sign_after_frequency(tokens, at, direction)
}

// ## Values that are known to be an offset's
// Each is at the token `at`, and is quoted from `start`, which may be its label.

// Matches "-0.6" or "minus 5 MHz".
fn signed_size(tokens: Tokens, start: Int, at: Int, direction: Direction) -> Phrase? {
  amount = try amounts.any_at(tokens, signs.end_of(tokens, at))
  is_size = signs.leads_usual_value(tokens, at) or amount.is_complete(tokens)
  if is_size { phrase_of(start, at, amount.end, direction, amount.size) } else { none }
}

// Whether the sign at `at` is the whole value. In "the offset plus a tone" it's just a word, but
// after a linking word such as "is", any word may follow it.
fn is_whole_value(tokens: Tokens, at: Int, is_linked: Bool) -> Bool {
  (is_linked and not tokens.has_digit(at + 1)) or amounts.is_ending(tokens, at + 1)
}

// Matches "600 kHz" or "600 kHz minus".
fn size_first(tokens: Tokens, start: Int, at: Int) -> Phrase? {
  amount = try amounts.any_at(tokens, at)
  is_evident = amounts.self_evident_at(tokens, at) is not none
  if signs.after_size(tokens, amount.end) is some(sign) and (is_evident or amount.is_usual()) {
    return phrase_of(start, at, sign.end, sign.direction, amount.size)
  }

  if is_evident { phrase_of(start, at, amount.end, none, amount.size) } else { none }
}

// Matches an offset at `at` that has no label, as it would be read after "the offset is".
pub fn without_label(tokens: Tokens, at: Int) -> Phrase? {
  direction = signs.direction_at(tokens, at) else return size_first(tokens, at, at)
  if signed_size(tokens, at, at, direction) is some(found) { return found }
  if is_whole_value(tokens, at, is_linked: true) {
    phrase_of(at, at, at + 1, direction, none)
  } else {
    none
  }
}

// Whether the token `at` begins an offset, even one that's too unusual to be a claim.
pub fn begins_value(tokens: Tokens, at: Int) -> Bool {
  words.is_sign(tokens, at)
    or amounts.has_usual_value(tokens, at)
    or amounts.is_complete_at(tokens, at)
}

// ## Claims that are found at their label

// Matches "offset is -0.6", "offset is minus" or "600 kHz offset is minus", whose size is `before`.
fn label_sign(tokens: Tokens, label: Int, sign: Int, before: Amount?) -> Phrase? {
  direction = try signs.direction_at(tokens, sign)

  // The "-600" of "offset is -600 at night" needs no label, so it's found and quoted at its sign.
  is_left_to_sign = tokens.word(sign + 1) == "600" and not amounts.is_complete_at(tokens, sign + 1)
  if not is_left_to_sign and signed_size(tokens, label, sign, direction) is some(found) {
    return found
  }

  if not is_whole_value(tokens, sign, is_linked: sign > label + 1) { return none }
  phrase_of(before?.start else label, sign, sign + 1, direction, before?.size)
}

// Matches "600 kHz offset", "600 kHz offset, minus" or "(+) 600 kHz offset".
fn size_label(tokens: Tokens, amount: Amount, label: Int, free: Int) -> Phrase {
  Amount { start, size, .. } = amount
  if signs.after_size(tokens, label + 1) is some(sign) {
    phrase_of(start, start, sign.end, sign.direction, size)
  } else if signs.bracketed_before(tokens, start) is some(sign) and sign.start >= free {
    phrase_of(sign.start, start, label + 1, sign.direction, size)
  } else {
    phrase_of(start, start, label + 1, none, size)
  }
}

// Matches "600 kHz (+) offset".
fn size_sign_label(tokens: Tokens, label: Int, free: Int) -> Phrase? {
  sign = try signs.bracketed_before(tokens, label)
  amount = try amounts.self_evident_before(tokens, sign.start, free)
  phrase_of(amount.start, amount.start, label + 1, sign.direction, amount.size)
}

// Matches "offset of 0.6", or "Offset - 600 kHz", where the dash only separates.
fn label_size(tokens: Tokens, label: Int, at: Int) -> Phrase? {
  is_separator = words.is_short_dash(tokens, at) and signs.direction_at(tokens, at) is none
  size_first(tokens, label, if is_separator { at + 1 } else { at })
}

// Returns the claim that the label at `at` is part of, where no sign came before it.
pub fn at_label(tokens: Tokens, at: Int, free: Int) -> Phrase? {
  if not words.is_offset_label(tokens, at) { return none }

  if amounts.self_evident_before(tokens, at, free) is some(before) {
    second_at = phrase.second_value_position(tokens, at + 1)
    return label_sign(tokens, at, second_at, before) else size_label(tokens, before, at, free)
  }

  value_at = phrase.value_position(tokens, at + 1)
  label_sign(tokens, at, value_at, none)
    else size_sign_label(tokens, at, free)
    else label_size(tokens, at, value_at)
}
