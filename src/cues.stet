// Finds every place where a mention or a claim may be, in one pass over a paragraph.
import extra/multi_search
import ./call_sign
import ./directory { Directory }
import ./frequency
import ./offset
import ./tokens { Tokens }
import ./tone

pub type Kind = call_sign | frequency | repeater_word | tone_label | offset_label | sign

// `at` is a token that begins with a needle. It may be a longer word, as "toner" is.
pub data Cue { kind: Kind, at: Int }

pub const repeater_words: List<Text> = ["repeater", "machine"]

// `kinds` has an entry for each of the searcher's needles.
pub type Finder { searcher: multi_search.Searcher, kinds: List<Kind> }

pub fn Finder.new(listed: Directory) -> Finder {
  var needles = Map<Text, Kind>()
  for key, _ in listed.by_call_sign {
    for spelling in call_sign.spellings(key) { needles[spelling] = :call_sign }
  }

  // A frequency has many spellings, so only its whole megahertz are searched for.
  for each in listed.frequencies() { needles["{each.to_int(:down)}."] = :frequency }
  for (low, high) in frequency.bands {
    for megahertz in low..high { needles["{megahertz}."] = :frequency }
  }

  for word in repeater_words + ["/"] { needles[word] = :repeater_word }
  for label, _ in tone.labels { needles[label] = :tone_label }
  for label in offset.labels { needles[label] = :offset_label }
  for sign, _ in offset.signs { needles[sign] = :sign }

  texts = needles.keys()
  searcher = multi_search.compile(texts.map(text => text.bytes), :longest, ignore_case: true)
    else panic("no needle is empty, and a directory's call signs fit in the tables")
  Finder { searcher, kinds: needles.values() }
}

// Returns the cues in order, leaving out those in addresses. `tokens` are those of `paragraph`.
pub fn Finder.find(self, paragraph: Str, tokens: Tokens) -> List<Cue> {
  var cues = List<Cue>()
  @searcher.each_match(paragraph, found => {
    if tokens.starting_at(found.start) is some(at) and not tokens.is_in_address(at) {
      cues.push(Cue { kind: @kinds[found.index], at })
    }
  })

  cues
}
