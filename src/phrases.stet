// Finds all the claims in a paragraph.
import ./change_phrase
import ./changes
import ./cues { Cue }
import ./offset_phrase
import ./phrase { Phrase }
import ./tokens { Tokens }
import ./tone_phrase

// Returns the claim that a cue is part of, if it's in no change.
fn at_cue(tokens: Tokens, cue: Cue, free: Int, tone_end: Int?) -> Phrase? {
  claim if result is some(found) { tone_phrase.is_faithful(tokens, found) }

  match cue.kind {
    :tone_label => tone_phrase.at_label(tokens, cue.at, free)
    :offset_label => offset_phrase.at_label(tokens, cue.at, free)
    :sign => offset_phrase.at_sign(tokens, cue.at, free, tone_end)
    :call_sign | :frequency | :repeater_word => none
  }
}

// Returns the phrases in order. No two share a token.
pub fn find(tokens: Tokens, found: [Cue]) -> List<Phrase> {
  claim every each in result { tone_phrase.is_faithful(tokens, each) }

  may_have_changes = changes.are_possible(tokens)
  var phrases = List<Phrase>(), tone_end: Int? = none
  for cue in found {
    free = phrases.last()?.end else 0
    if cue.at < free or cue.kind is :call_sign | :frequency | :repeater_word { continue }

    var next = at_cue(tokens, cue, free, tone_end)
    if may_have_changes { next = change_phrase.at_cue(tokens, cue, free, next) }

    claimed = next else continue
    if cue.kind == :tone_label { tone_end = tone_phrase.wording_end(tokens, claimed) }
    phrases.push(claimed)
  }

  phrases
}
