// Finds all the claims in a paragraph.
import ./cues { Cue }
import ./offset_phrase
import ./phrase { Phrase }
import ./tokens { Tokens }
import ./tone_phrase

// Returns the phrases in order. No two share a token.
pub fn find(tokens: Tokens, found: [Cue]) -> List<Phrase> {
  var phrases = List<Phrase>()
  for cue in found {
    free = phrases.last()?.end else 0
    if cue.at < free { continue }

    next = match cue.kind {
      :tone_label => tone_phrase.at_label(tokens, cue.at, free)
      :offset_label => offset_phrase.at_label(tokens, cue.at, free)
      :sign => offset_phrase.at_sign(tokens, cue.at, free)
      :call_sign | :frequency | :repeater_word => none
    }

    phrases.push(next else continue)
  }

  phrases
}
