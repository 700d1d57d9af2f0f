// Puts a break before each field of a form that may hold a claim, so that what ends one field isn't
// read as part of the next.
import ./numbers
import ./tokens { Tokens }
import ./words

// Returns the colon of the heading that the token `label` begins, as in "PL:", "CTCSS/DCS:" or "PL
// tone (Hz):".
fn heading_colon(tokens: Tokens, label: Int) -> Int? {
  is_tone = words.is_tone_label(tokens, label)
  if not is_tone and not words.is_offset_label(tokens, label) { return none }

  var at = label + 1
  if is_tone and tokens.word(at) is "/" | "or" and words.is_tone_label(tokens, at + 1) { at += 2 }
  if tokens.word(at) == "tone" { at += 1 }
  if is_tone and tokens.word(at) is "frequency" | "code" { at += 1 }
  if tokens.word(at) == "(" and tokens.word(at + 2) == ")" { at += 3 }
  if tokens.word(at) == ":" { at } else { none }
}

const emphasis = ascii_set("*_")

// What may follow the label in a plain heading.
const plain_endings: List<Text> = ["", "(hz)", " (hz)", " tone", " tone(hz)", " tone (hz)"]

// There's room for the longest usual heading in bold, but not for a long row of * or _ before one.
const max_plain_heading_bytes = "**CTCSS tone (Hz)**".size

// Whether the line at a byte offset begins with a heading that's too plain to be wrapped prose, as
// "Tone:" and "**PL tone (Hz)**:" are. Such a line is a field whatever is above it.
fn has_plain_heading(tokens: Tokens, line_start: Int) -> Bool {
  label_start = tokens.text.bytes.skip(line_start, emphasis)
  if tokens.text.get(label_start) is not some('A'..='Z') { return false }

  label = tokens.starting_at(label_start) else return false
  colon = heading_colon(tokens, label) else return false
  heading = tokens.text[line_start..tokens.spans[colon].start]
  heading.size <= max_plain_heading_bytes
    and heading.trim_chars(emphasis).lower_ascii().strip_prefix(tokens.word(label)) is some(ending)
    and plain_endings.has(ending)
}

// Whether a token is the colon of any field, unlike those in "7:30" and "W1ABC: no tone".
fn is_field_colon(tokens: Tokens, at: Int) -> Bool {
  if tokens.word(at) != ":" { return false }

  is_time = tokens.has_digit(at - 1) and tokens.is_attached(at + 1) and tokens.has_digit(at + 1)
  name = match tokens.word(at - 1) {
    ")" | "mhz" => at - 2
    "r" => at - 3
    else => at - 1
  }

  not is_time
    and not tokens.is_listed_call_sign(name)
    and not numbers.is_clear_frequency(tokens, name)
}

// Whether a token is the last of a field's one-word answer, such as "No" or "FM/Digital".
fn ends_answer(tokens: Tokens, last: Int) -> Bool {
  if tokens.word(last) == ":" { return false }

  var first = last
  while not is_field_colon(tokens, first - 1) {
    if first <= 0 or tokens.space_before(first) is not none { return false }
    first -= 1
  }

  true
}

// Returns the byte offset for a break, if the token `label` begins a field that's only known by the
// answer or the cell before it.
fn break_before_label(tokens: Tokens, label: Int) -> Int? {
  if not words.is_label(tokens, label) { return none }

  start = words.description_start(tokens, label)
  if tokens.is_break(start - 1) { return none }

  // In "minus shift tone: 100", the colon is the tone's.
  leads_to_tone = words.is_offset_label(tokens, label) and tokens.word(label + 1) == "tone"
  is_field = if heading_colon(tokens, label) is not none and not leads_to_tone {
    tokens.begins_cell(start) or ends_answer(tokens, start - 1)
  } else {
    tokens.begins_line(start) and ends_answer(tokens, start - 1)
  }

  if is_field { tokens.space_before(start) } else { none }
}

pub fn separate_fields(take tokens: Tokens) -> Tokens {
  if not tokens.text.has(':') { return tokens }

  // Plain headings come first, or the "PL" of "PL tone: 100" could be the answer to a field above.
  plain_lines = tokens.line_starts.filter(start => start > 0 and has_plain_heading(tokens, start))
  tokens.add_breaks(plain_lines.map(start => start - 1))

  var others = List<Int>()
  for at in 0..tokens.spans.size {
    if break_before_label(tokens, at) is some(offset) { others.push(offset) }
  }

  tokens.add_breaks(others)
  tokens
}

// Whether a token begins a field, straight after another field's one-word answer.
pub fn follows_answer(tokens: Tokens, at: Int) -> Bool {
  tokens.is_break(at - 1) and ends_answer(tokens, at - 2)
}
