// Finds where a form's fields begin, so that one's answer isn't read as part of the next.
import ./numbers
import ./tokens { Tokens }
import ./words

// Whether a token is the colon of a field's heading, unlike those in "7:30" and "W1ABC: no tone".
fn ends_heading(tokens: Tokens, at: Int) -> Bool {
  if tokens.word(at) != ":" { return false }

  is_time = tokens.has_digit(at - 1) and tokens.is_attached(at + 1) and tokens.has_digit(at + 1)
  name = match tokens.word(at - 1) {
    ")" | "mhz" => at - 2
    "r" => at - 3
    else => at - 1
  }

  not is_time
    and not tokens.is_listed_call_sign(name)
    and not numbers.is_clear_frequency(tokens, name)
}

// Whether a token is the last of a field's one-word answer, such as "No" or "FM/Digital".
pub fn ends_answer(tokens: Tokens, last: Int) -> Bool {
  if tokens.word(last) == ":" or tokens.space_before(last + 1) is none { return false }

  var first = last
  while not ends_heading(tokens, first - 1) {
    if first == 0 or tokens.space_before(first) is not none { return false }
    first -= 1
  }

  true
}

// Whether a label has a colon of its own, as in "PL:", "CTCSS/DCS:" or "PL tone (Hz):".
fn has_colon(tokens: Tokens, label: Int) -> Bool {
  var at = label + 1
  if words.is_tone_label(tokens, label) {
    if tokens.word(at) is "/" | "or" and words.is_tone_label(tokens, at + 1) { at += 2 }
    if tokens.word(at) == "tone" { at += 1 }
    if tokens.word(at) is "frequency" | "code" { at += 1 }
  }

  if tokens.word(at) == "(" and tokens.word(at + 2) == ")" { at += 3 }
  tokens.word(at) == ":"
}

// Returns where a field begins, if the token `label` is its label and it follows an answer or a
// cell.
pub fn field_start(tokens: Tokens, label: Int) -> Int? {
  if not words.is_label(tokens, label) { return none }

  start = words.description_start(tokens, label)
  is_field = if has_colon(tokens, label) {
    tokens.begins_cell(start) or ends_answer(tokens, start - 1)
  } else {
    tokens.begins_line(start) and ends_answer(tokens, start - 1)
  }

  if is_field { start } else { none }
}
