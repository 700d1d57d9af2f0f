// Finds all the claims in a paragraph.
import ./changes { Change }
import ./cues { Cue }
import ./numbers
import ./offset_phrase
import ./phrase { Phrase }
import ./tokens { Tokens }
import ./tone_phrase

// Whether the tone that a phrase states, if any, is a table value or a code, and is written in it.
pub spec fn is_faithful(tokens: Tokens, found: Phrase) -> Bool {
  if found.statement is :tone(stated) {
    found.start <= found.value_at < found.end
      and tone_phrase.writes(tokens, found.value_at, :either, stated)
  } else {
    true
  }
}

// Returns the claim that a cue is part of, if it's in no change.
fn at_cue(tokens: Tokens, cue: Cue, free: Int, tone_end: Int?) -> Phrase? {
  claim if result is some(found) { is_faithful(tokens, found) }

  match cue.kind {
    :tone_label => tone_phrase.at_label(tokens, cue.at, free)
    :offset_label => offset_phrase.at_label(tokens, cue.at, free)
    :sign => offset_phrase.at_sign(tokens, cue.at, free, tone_end)
    :call_sign | :frequency | :repeater_word => none
  }
}

// Returns the change whose old value has a cue in it. `alone` is what that cue gives by itself.
fn change_at(tokens: Tokens, cue: Cue, alone: Phrase?) -> Change? {
  if changes.around(tokens, cue.at) is some(change) { return change }

  found = try alone
  end = tone_phrase.wording_end(tokens, found)
  Change { start: found.start, end, new_at: try changes.new_value_after_verb(tokens, end) }
}

// Returns the first tone or offset among a new value's words that's a claim by itself.
fn own_claim(tokens: Tokens, new_at: Int, is_tone: Bool) -> Phrase? {
  for at in new_at..changes.wording_edge(tokens, new_at, 1) {
    found = if is_tone {
      tone_phrase.at_label(tokens, at, new_at)
    } else {
      offset_phrase.at_label(tokens, at, new_at)
        else offset_phrase.at_sign(tokens, at, new_at, none)
    }

    if found is not none { return found }
  }

  none
}

// Returns what a cue in a change's old value gives in place of `alone`. That's the new value,
// unless that has a cue of its own. `alone` only stands if the new value isn't of the cue's kind.
fn in_change(tokens: Tokens, cue: Cue, free: Int, change: Change, alone: Phrase?) -> Phrase? {
  claim if result is some(found) { result == alone or is_faithful(tokens, found) }

  is_tone = cue.kind == :tone_label
  own = own_claim(tokens, change.new_at, is_tone)
  if own?.start == change.new_at { return none }

  bare = if is_tone {
    tone_phrase.new_value(tokens, cue.at, free, change)
  } else {
    offset_phrase.new_value(tokens, change)
  }

  if bare is some(found) {
    is_claim = is_tone or alone is not none or offset_phrase.marks_old_offset(tokens, cue.at, found)
    if not is_claim or found.value_at < free { return none }

    // The quoted words take in the old value, even if it comes second.
    end = max(found.end, min(alone?.end else cue.at + 1, change.end))
    return Phrase { ..found, start: max(found.start, free), end }
  }

  is_replaced = if is_tone {
    changes.is_no_tone(tokens, change.new_at)
  } else {
    changes.is_no_offset(tokens, change.new_at) or offset_phrase.begins_value(tokens, change.new_at)
  }

  // In "from PL 100 to 147.0 PL 88.5", the second tone is another repeater's.
  if is_replaced or (own is not none and not numbers.is_band_frequency(tokens, change.new_at)) {
    none
  } else {
    alone
  }
}

// Returns the phrases in order. No two share a token.
pub fn find(tokens: Tokens, found: [Cue]) -> List<Phrase> {
  claim every each in result { is_faithful(tokens, each) }

  may_have_changes = changes.are_possible(tokens)
  var phrases = List<Phrase>(), tone_end: Int? = none
  for cue in found {
    free = phrases.last()?.end else 0
    if cue.at < free or cue.kind is :call_sign | :frequency | :repeater_word { continue }

    var next = at_cue(tokens, cue, free, tone_end)
    if may_have_changes and change_at(tokens, cue, next) is some(change) {
      next = in_change(tokens, cue, free, change, next)
    }

    claimed = next else continue
    if cue.kind == :tone_label { tone_end = tone_phrase.wording_end(tokens, claimed) }
    phrases.push(claimed)
  }

  phrases
}
