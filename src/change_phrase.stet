// Recognizes the claim in a change, such as "from PL 100 to 88.5". Only the new value is one.
import ./amounts
import ./changes { Change }
import ./cues { Cue }
import ./numbers
import ./offset_phrase
import ./phrase { Phrase }
import ./tokens { Tokens }
import ./tone_phrase
import ./words

// What stands where a change's new value should, and so what's quoted.
type NewValue =
  | claim_by_itself  // "from PL 100 to PL 88.5" quotes "PL 88.5", which is found at its own cue
  | bare(Phrase)     // "from PL 100 to 88.5" quotes "PL 100 to 88.5"
  | no_claim         // "from PL 100 to no tone" quotes nothing
  | unrelated        // "from PL 100 to plus shift" is no change, so "PL 100" is quoted as usual

// Returns the first claim that `claim_at` finds among a new value's words.
fn first_claim(tokens: Tokens, new_at: Int, claim_at: fn(Int) -> Phrase?) -> Phrase? {
  for at in new_at..changes.wording_edge(tokens, new_at, 1) {
    if claim_at(at) is some(found) { return found }
  }

  none
}

// What a new value is if it's neither bare nor begins a claim. `later` is the first claim in it.
fn by_later_claim(tokens: Tokens, new_at: Int, later: Phrase?) -> NewValue {
  // In "from PL 100 to 147.0 PL 88.5", the second tone is another repeater's.
  if later is none or numbers.is_band_frequency(tokens, new_at) {
    :unrelated
  } else {
    :claim_by_itself
  }
}

// `label` is the old tone's.
fn new_tone(tokens: Tokens, new_at: Int, label: Int, free: Int) -> NewValue {
  claim if result is :bare(found) { tone_phrase.is_faithful(tokens, found) }

  first = first_claim(tokens, new_at, at => tone_phrase.at_label(tokens, at, new_at))
  if first?.start == new_at { return :claim_by_itself }
  if tone_phrase.with_borrowed_label(tokens, new_at, label, free) is some(found) {
    return :bare(found)
  }

  if changes.is_no_tone(tokens, new_at) { :no_claim } else { by_later_claim(tokens, new_at, first) }
}

// Whether the token `at` of an old value, which is no claim by itself, still shows that `new` is an
// offset. It does in "changed from +5 to -5 today", but not in "went from -5 to +5 overnight".
fn shows_offset(tokens: Tokens, at: Int, new: Phrase) -> Bool {
  if words.is_offset_label(tokens, at) { return true }

  is_direction = new.statement is :offset(stated) and stated.size is none
  words.is_sign(tokens, at)
    and amounts.has_usual_value(tokens, at + 1)
    and (is_direction or changes.is_announced(tokens, at))
}

// `old_at` is the old offset's label or sign.
fn new_offset(tokens: Tokens, new_at: Int, old_at: Int, is_old_a_claim: Bool) -> NewValue {
  claim if result is :bare(found) { found.statement is :offset(_) }

  first = first_claim(tokens, new_at, at => {
    offset_phrase.at_label(tokens, at, new_at) else offset_phrase.at_sign(tokens, at, new_at, none)
  })

  if first?.start == new_at { return :claim_by_itself }
  if offset_phrase.without_label(tokens, new_at) is some(found) {
    return if is_old_a_claim or shows_offset(tokens, old_at, found) {
      :bare(found)
    } else {
      :no_claim
    }
  }

  is_unclaimed = changes.is_no_offset(tokens, new_at) or offset_phrase.begins_value(tokens, new_at)
  if is_unclaimed { :no_claim } else { by_later_claim(tokens, new_at, first) }
}

// Returns where the new value begins, if the words from `old_end` on say "changed to".
fn changed_to(tokens: Tokens, old_end: Int) -> Int? {
  changes.new_value_after_verb(tokens, old_end, phrase.value_position(tokens, old_end))
}

// Returns the change whose old value has the token `at` in it, and makes `old_claim` by itself.
fn change_at(tokens: Tokens, at: Int, old_claim: Phrase?) -> Change? {
  if changes.around(tokens, at) is some(change) { return change }

  found = try old_claim
  end = tone_phrase.wording_end(tokens, found)
  Change { start: found.start, end, new_at: try changed_to(tokens, end) }
}

// Returns the claim at a cue, given `old_claim`, which is what the cue gives by itself. That stands
// unless it's a change's old value. Tokens before `free` belong to earlier claims.
pub fn at_cue(tokens: Tokens, cue: Cue, free: Int, old_claim: Phrase?) -> Phrase? {
  claim if result is some(found) {
    result == old_claim or tone_phrase.is_faithful(tokens, found)
  }

  change = change_at(tokens, cue.at, old_claim) else return old_claim
  new_value = if cue.kind == :tone_label {
    new_tone(tokens, change.new_at, cue.at, free)
  } else {
    new_offset(tokens, change.new_at, cue.at, is_old_a_claim: old_claim is not none)
  }

  match new_value {
    :unrelated => old_claim
    :claim_by_itself | :no_claim => none
    :bare(found) if found.value_at < free => none
    :bare(found) => {
      // The quoted words take in the old value, whichever comes first.
      old_end = min(old_claim?.end else cue.at + 1, change.end)
      start = max(min(change.start, found.start), free)
      Phrase { ..found, start, end: max(old_end, found.end) }
    }
  }
}

// Whether a number that could be a frequency is the old tone, as in "from 146.2 to PL 88.5".
pub fn is_old_tone(tokens: Tokens, at: Int) -> Bool {
  if numbers.is_clear_frequency(tokens, at) { return false }

  start = if words.is_any_dash(tokens, at - 1) { at - 1 } else { at }
  follows_label = words.is_tone_label(tokens, phrase.before_links(tokens, start))
  end = if tokens.word(at + 1) == "tone" { at + 2 } else { at + 1 }
  if follows_label and changed_to(tokens, end) is not none { return true }

  change = changes.around(tokens, at) else return false
  if follows_label { return true }

  // In "from 146.2 PL 100 to 88.5", the label has another number.
  if words.is_tone_label(tokens, at + 1) {
    value_at = phrase.value_position(tokens, at + 2)
    return value_at >= change.end or not tokens.has_digit(value_at)
  }

  if numbers.is_table_tone(tokens, at) { return true }

  // As in "the tone changed from 146.3 to 88.5".
  from = changes.wording_edge(tokens, at, -1)
  words.is_tone_label(tokens, phrase.label_position(tokens, from))
}
