// Recognizes tone claims, such as "PL 100", "the tone is now 88.5" and "a 100 Hz tone".
import ./amounts
import ./lists
import ./numbers
import ./phrase { Phrase }
import ./signs
import ./tokens { Tokens }
import ./tone { Tone }
import ./verdict { Statement }
import ./words

// Returns the word before a label, unless it's in another cell of a table.
fn word_before(tokens: Tokens, label: Int) -> Str {
  if tokens.begins_cell(label) { "" } else { tokens.word(label - 1) }
}

// Whether a label is about something else, as in "no tone", "courtesy tone" or a PL-259 plug.
fn is_not_an_access_tone(tokens: Tokens, label: Int) -> Bool {
  is_hyphenated = word_before(tokens, label) == "-" and tokens.is_attached(label - 1)
  before = word_before(tokens, if is_hyphenated { label - 1 } else { label })

  // An en dash doesn't join the plug's name, so "PL–259" is an unreadable tone.
  is_joined = tokens.word(label + 1) == "-" or words.is_long_dash(tokens, label + 1)
  after = if is_joined { label + 2 } else { label + 1 }
  before is "no" | "courtesy" | "touch" | "dtmf"
    or (tokens.word(label) == "pl"
      and tokens.is_attached(after)
      and tokens.word(after) is "258" | "259" | "259s")
}

fn is_value(tokens: Tokens, at: Int) -> Bool {
  tokens.has_digit(at) and not tokens.is_call_sign(at)
}

fn value_end(tokens: Tokens, value_at: Int) -> Int {
  if tokens.word(value_at + 1) == "hz" { value_at + 2 } else { value_at + 1 }
}

// The number at `value_at`, with any Hz that follows it.
spec fn written_value(tokens: Tokens, value_at: Int) -> [u8] {
  number = tokens.word(value_at).bytes
  (if tokens.word(value_at + 1) == "hz" { number + "hz".bytes } else { number }).lower_ascii()
}

// Whether the value at `value_at` is a way to write `stated`, which is a table value or a code.
spec fn writes(tokens: Tokens, value_at: Int, kind: tone.Kind, stated: Tone) -> Bool {
  stated.is_standard() and stated.is_written_as(written_value(tokens, value_at), kind)
}

// Whether the tone that a phrase states, if any, is a table value or a code, and is written in it.
pub spec fn is_faithful(tokens: Tokens, found: Phrase) -> Bool {
  if found.statement is :tone(stated) {
    found.start <= found.value_at < found.end and writes(tokens, found.value_at, :either, stated)
  } else {
    true
  }
}

// Whether `statement` is the tone that's written at `value_at`, or is unreadable since none is.
spec fn is_reading(tokens: Tokens, value_at: Int, kind: tone.Kind, statement: Statement) -> Bool {
  match statement {
    :tone(stated) => writes(tokens, value_at, kind, stated)
    :unreadable_tone => every other: Tone { not writes(tokens, value_at, kind, other) }
    :offset(_) => false
  }
}

fn read_value(tokens: Tokens, value_at: Int, kind: tone.Kind) -> Statement {
  claim is_reading(tokens, value_at, kind, result)

  unit = if tokens.word(value_at + 1) == "hz" { "hz" } else { "" }
  :tone(tone.read("{tokens.word(value_at)}{unit}", kind) else return :unreadable_tone)
}

// Matches "PL 100", where the label is the tokens `start..end`.
fn label_first(tokens: Tokens, start: Int, end: Int, kind: tone.Kind) -> Phrase? {
  claim if result is some(found) {
    found.start == start
      and end <= found.value_at < found.end
      and is_reading(tokens, found.value_at, kind, found.statement)
  }

  var value_at = phrase.value_position(tokens, end)

  // In "the tone for W1ABC on 146.94 (-600)", the dash is a sign.
  has_subject = words.is_preposition(tokens, end) and value_at > end + 1
  if has_subject and signs.leads_usual_value(tokens, value_at) { return none }

  if words.is_any_dash(tokens, value_at) { value_at += 1 }
  if not is_value(tokens, value_at) { return none }

  Phrase {
    start,
    value_at,
    end: value_end(tokens, value_at),
    statement: read_value(tokens, value_at, kind),
  }
}

// Returns where a claim's words end. In "PL 88.5 sub-audible access tone", that's past the phrase.
pub fn wording_end(tokens: Tokens, found: Phrase) -> Int {
  for at in found.end..=found.end + 4 {
    if tokens.word(at) == "tone" and words.description_start(tokens, at) == found.end {
      return at + 1
    }
  }

  found.end
}

// Matches "100 Hz tone" or "88.5 PL", where the label is the tokens `start..end`.
fn value_first(tokens: Tokens, start: Int, end: Int, kind: tone.Kind) -> Phrase? {
  last = words.description_start(tokens, start) - 1
  has_unit = tokens.word(last) == "hz"
  value_at = if has_unit { last - 1 } else { last }
  if not tokens.has_digit(value_at) { return none }

  // Without Hz, the number may just be the end of what came before: "in 2027 tone access ends".
  statement = read_value(tokens, value_at, kind)
  is_clear = match statement {
    :tone(:pl(_)) => true
    :tone(:dpl(_)) => kind == :dpl
    else => false
  }

  if has_unit or is_clear { Phrase { start: value_at, value_at, end, statement } } else { none }
}

// Whether the token `at` and the next are one label, as in "PL tone".
fn is_double_label(tokens: Tokens, at: Int) -> Bool {
  words.is_tone_label(tokens, at) and tokens.word(at) != "tone" and tokens.word(at + 1) == "tone"
}

// Whether the label at `at` is the second of two that offer both kinds, as in "CTCSS/DCS".
fn ends_mixed_label(tokens: Tokens, at: Int, free: Int) -> Bool {
  at - 2 >= free
    and tokens.word(at - 1) is "/" | "or"
    and tone.labels.get(tokens.word(at - 2)) is some(first)
    and tone.labels.get(tokens.word(at)) != first
}

// Returns the token after the label at `at`, which may be "PL tone" or be in parentheses.
fn label_end(tokens: Tokens, at: Int) -> Int {
  is_in_parentheses = tokens.word(at - 1) == "(" and tokens.word(at + 1) == ")"
  if is_in_parentheses or is_double_label(tokens, at) { at + 2 } else { at + 1 }
}

// Whether a label leads to a second one that has a readable tone, as in "Tone: PL 100".
fn leads_to_labeled_tone(tokens: Tokens, after_label: Int) -> Bool {
  is_joined = tokens.word(after_label) is "/" | "or"
  second = if is_joined { after_label + 1 } else { phrase.value_position(tokens, after_label) }
  words.is_tone_label(tokens, second)
    and label_first(tokens, second, label_end(tokens, second), :either) is some(found)
    and found.statement is :tone(_)
}

// What follows the label in "Tone (Hz): 103.5".
const hertz_heading: List<Text> = ["(", "hz", ")", ":"]

// The kind of tone that the label at `at` calls for, if it's a tone's label.
spec fn called_for(tokens: Tokens, at: Int, free: Int) -> tone.Kind? {
  own = try tone.labels.get(tokens.word(at))
  if word_before(tokens, at) == "digital" {
    :dpl
  } else if own == :dpl and not ends_mixed_label(tokens, at, free) {
    :dpl
  } else if tokens.has_words(label_end(tokens, at), hertz_heading) {
    :pl
  } else if ends_mixed_label(tokens, at, free) {
    :either
  } else {
    own
  }
}

// Returns that kind, if the token `at` begins the label of an access tone.
fn label_kind(tokens: Tokens, at: Int, free: Int) -> tone.Kind? {
  claim result is none or result == called_for(tokens, at, free)

  var kind = try tone.labels.get(tokens.word(at))
  if is_not_an_access_tone(tokens, at) { return none }

  // A double label was tried at its first word.
  if is_double_label(tokens, at - 1) and at > free { return none }

  if ends_mixed_label(tokens, at, free) { kind = :either }
  if word_before(tokens, at) == "digital" { kind = :dpl }
  if kind != :dpl and tokens.has_words(label_end(tokens, at), hertz_heading) { :pl } else { kind }
}

// Returns the kind of tone that a value is by how it's written, as 88.5, 100 Hz and D023N show.
fn evident_kind(tokens: Tokens, value_at: Int) -> tone.Kind? {
  if tokens.word(value_at).has('.') or tokens.word(value_at + 1) == "hz" { return :pl }
  if tokens.word(value_at).starts_with("d") { :dpl } else { none }
}

// Matches a tone at `value_at` that has no label of its own, and so borrows the one at `label`.
pub fn with_borrowed_label(tokens: Tokens, value_at: Int, label: Int, free: Int) -> Phrase? {
  claim if result is some(found) {
    found.start <= found.value_at < found.end
      and (evident_kind(tokens, found.value_at) else called_for(tokens, label, free)) is some(kind)
      and is_reading(tokens, found.value_at, kind, found.statement)
  }

  borrowed_kind = try label_kind(tokens, label, free)
  is_frequency =
    numbers.is_band_frequency(tokens, value_at) and words.is_tone_label(tokens, value_at + 1)
  if not is_value(tokens, value_at) or is_frequency or amounts.has_unit_or_label(tokens, value_at) {
    return none
  }

  Phrase {
    start: value_at,
    value_at,
    end: value_end(tokens, value_at),
    statement: read_value(tokens, value_at, evident_kind(tokens, value_at) else borrowed_kind),
  }
}

// Whether the last number in "88.5 tone -600" or "023 DCS 600 kHz" is an offset's size, though its
// digits would make a code. A long dash isn't a sign, but "88.5 tone—600" has no code either.
fn is_offset_size(tokens: Tokens, at: Int) -> Bool {
  is_after_long_dash = words.is_long_dash(tokens, at - 1) and tokens.is_attached(at)
  signs.leads_usual_value(tokens, at - 1)
    or amounts.has_unit_or_label(tokens, at)
    or (is_after_long_dash and amounts.has_usual_value(tokens, at))
}

// Returns the claim that the label at `at` is part of. Tokens before `free` belong to earlier ones.
pub fn at_label(tokens: Tokens, at: Int, free: Int) -> Phrase? {
  claim if result is some(found) {
    found.start <= found.value_at < found.end
      and called_for(tokens, at, free) is some(kind)
      and is_reading(tokens, found.value_at, kind, found.statement)
  }

  kind = try label_kind(tokens, at, free)
  end = label_end(tokens, at)
  is_in_hertz = kind != :dpl and tokens.has_words(end, hertz_heading)
  after = label_first(tokens, at, if is_in_hertz { end + hertz_heading.size } else { end }, kind)
  before = value_first(tokens, at, end, kind) else return after

  // 146.2 is also a frequency, and is taken for one if the label has another tone.
  if numbers.is_band_frequency(tokens, before.value_at) and leads_to_labeled_tone(tokens, end) {
    return after
  }

  // Neither an offset nor a tone on the next row of a list takes the first tone's place.
  is_tone_after = after is some(other)
    and other.statement is :tone(_)
    and not lists.are_in_different_rows(tokens, at, other.value_at)
    and not is_offset_size(tokens, other.value_at)
  is_only_readable = before.statement is :tone(_) and not is_tone_after
  if before.start < free {
    // In "a PL 103.5 tone 7 days a week", the word just ends the claim that's been found.
    return if is_only_readable and tokens.word(at) == "tone" { none } else { after }
  }

  // If both numbers can be read, or neither, only Hz shows that the first one is the tone.
  has_unit = tokens.word(before.value_at + 1) == "hz"
  if is_only_readable or has_unit { before } else { after }
}
