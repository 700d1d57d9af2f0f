// Finds all the claims in a paragraph.
import ./cues { Cue }
import ./offset_phrase
import ./phrase { Phrase }
import ./tokens { Tokens }
import ./tone_phrase

// Whether the tone that a phrase states, if any, is a table value or a code, and is written in it.
pub spec fn is_faithful(tokens: Tokens, found: Phrase) -> Bool {
  if found.statement is :tone(stated) {
    found.start <= found.value_at < found.end
      and tone_phrase.writes(tokens, found.value_at, :either, stated)
  } else {
    true
  }
}

// Returns the token before a phrase and its article, if it has one.
fn word_before(tokens: Tokens, found: Phrase) -> Int {
  if tokens.word(found.start - 1) is "a" | "an" { found.start - 2 } else { found.start - 1 }
}

// Whether two phrases are the old and the new value of a change: "from PL 100 to an 88.5 Hz tone".
fn is_change(tokens: Tokens, first: Phrase, second: Phrase) -> Bool {
  (first.statement is :offset(_)) == (second.statement is :offset(_))
    and tokens.word(word_before(tokens, first)) == "from"
    and word_before(tokens, second) == first.end
    and tokens.word(first.end) == "to"
}

// Returns the phrases in order. No two share a token.
pub fn find(tokens: Tokens, found: [Cue]) -> List<Phrase> {
  claim every each in result { is_faithful(tokens, each) }

  var phrases = List<Phrase>(), tone_end: Int? = none
  for cue in found {
    free = phrases.last()?.end else 0
    if cue.at < free { continue }

    next = match cue.kind {
      :tone_label => tone_phrase.at_label(tokens, cue.at, free)
      :offset_label => offset_phrase.at_label(tokens, cue.at, free)
      :sign => offset_phrase.at_sign(tokens, cue.at, free, tone_end)
      :call_sign | :frequency | :repeater_word => none
    }

    claimed = next else continue
    if cue.kind == :tone_label { tone_end = tone_phrase.wording_end(tokens, claimed) }
    if phrases.last() is some(last) and is_change(tokens, last, claimed) { _ = phrases.pop() }
    phrases.push(claimed)
  }

  phrases
}
