// Finds the places where a paragraph names a repeater.
import ./call_sign
import ./change_phrase
import ./cues { Cue }
import ./directory { Directory, Repeater }
import ./lists
import ./numbers
import ./phrase
import ./tokens { Tokens }
import ./words

// `repeaters` are those that the token `at` could mean. It's empty for a repeater that isn't in the
// directory, whose claims mustn't be held against the one that was named before it.
pub data Mention { at: Int, repeaters: List<Repeater> }

fn listed_call_sign(tokens: Tokens, at: Int, listed: Directory) -> Mention? {
  Mention { at, repeaters: try listed.by_call_sign.get(call_sign.normalize(tokens.word(at))) }
}

// Most other call signs are members', so this is only for where the words call for a repeater.
fn unlisted_call_sign(tokens: Tokens, at: Int, listed: Directory) -> Mention? {
  if tokens.is_in_address(at) { return none }

  word = tokens.word(at)
  if not call_sign.has_usual_shape(word) or listed.by_call_sign.has(call_sign.normalize(word)) {
    return none
  }

  Mention { at, repeaters: [] }
}

fn is_repeater_word(tokens: Tokens, at: Int) -> Bool {
  cues.repeater_words.has(tokens.word(at).trim_suffix("s"))
}

const band_units: List<Text> = ["m", "cm", "meter"]

fn is_whole_number(word: Str) -> Bool {
  not word.is_empty() and word.bytes.all(byte => byte.is_digit())
}

// Returns where a band such as "VHF", "440", "2m" or "2-meter" begins, if one ends just before
// `end`.
fn band_start(tokens: Tokens, end: Int) -> Int? {
  last = tokens.word(end - 1)
  if last is "vhf" | "uhf" or band_units.any(unit => is_whole_number(last.trim_suffix(unit))) {
    return end - 1
  }

  number = if tokens.word(end - 2) == "-" { end - 3 } else { end - 2 }
  if band_units.has(last) and is_whole_number(tokens.word(number)) { number } else { none }
}

// Returns the call sign's place, if the token `at` ends "K9ZZZ repeater" or "K9ZZZ's 2m repeater",
// or is the slash of "K9ZZZ/R".
fn name_before(tokens: Tokens, at: Int) -> Int? {
  if tokens.word(at) == "/" {
    is_marked = tokens.is_attached(at + 1)
      and tokens.word(at + 1) is "r" | "rpt" | "rptr" | "repeater" | "repeaters"
    return if is_marked { at - 1 } else { none }
  }

  if not is_repeater_word(tokens, at) { return none }

  end = band_start(tokens, at) else at
  is_owner = tokens.word(end - 2) is "'" | "’" and tokens.word(end - 1) == "s"
  if is_owner { end - 3 } else { end - 1 }
}

// Whether the token `at` begins "repeater K9ZZZ". After a comma or a line break, a call sign is
// more likely to be a member who's being thanked, or who signs the message.
fn leads_name(tokens: Tokens, at: Int) -> Bool {
  is_repeater_word(tokens, at) and tokens.follows_only_spaces(at + 1)
}

fn by_repeater_word(tokens: Tokens, at: Int, listed: Directory) -> Mention? {
  if name_before(tokens, at) is some(name)
      and unlisted_call_sign(tokens, name, listed) is some(mention) {
    return mention
  }

  if leads_name(tokens, at) { unlisted_call_sign(tokens, at + 1, listed) } else { none }
}

// Whether the token `at` begins "tone for K9ZZZ". Its cue may be a longer word, such as "plan".
fn marks_repeater_after(tokens: Tokens, at: Int) -> Bool {
  words.is_preposition(tokens, at + 1)
    and (words.is_label(tokens, at) or words.is_plural_label(tokens, at))
}

// As in "146.94/146.34" or "input is 146.34", where the directory may not give the offset.
fn is_marked_as_input(tokens: Tokens, at: Int) -> Bool {
  (tokens.word(at - 1) == "/" and numbers.is_band_frequency(tokens, at - 2))
    or tokens.word(at - 1) == "input"
    or (tokens.word(at - 2) == "input" and tokens.word(at - 1) is ":" | "is" | "on" | "of")
}

fn by_frequency(tokens: Tokens, at: Int, listed: Directory) -> Mention? {
  if change_phrase.is_old_tone(tokens, at) { return none }

  repeaters = listed.on_frequency(try numbers.frequency_at(tokens, at))
  if lists.begins_next_row(tokens, at) { return Mention { at, repeaters } }

  is_input = is_marked_as_input(tokens, at)
  if repeaters.is_empty() and (is_input or not numbers.is_band_frequency(tokens, at)) {
    return none
  }

  Mention { at, repeaters }
}

// The directory's repeaters that have the token `at` as their call sign, if any do.
spec fn with_call_sign(tokens: Tokens, at: Int, listed: Directory) -> List<Repeater>? {
  listed.by_call_sign.get(call_sign.normalize(tokens.word(at)))
}

spec fn is_unlisted_call_sign(tokens: Tokens, at: Int, listed: Directory) -> Bool {
  call_sign.has_usual_shape(tokens.word(at))
    and with_call_sign(tokens, at, listed) is none
    and not tokens.is_in_address(at)
}

// Whether a cue shows that the token `at` names a repeater.
pub spec fn is_mention(tokens: Tokens, cue: Cue, listed: Directory, at: Int) -> Bool {
  match cue.kind {
    :call_sign => at == cue.at and with_call_sign(tokens, at, listed) is not none
    :frequency => at == cue.at
      and not change_phrase.is_old_tone(tokens, at)
      and numbers.frequency_at(tokens, at) is some(value)
      and (not listed.on_frequency(value).is_empty()
        or lists.begins_next_row(tokens, at)
        or (numbers.is_band_frequency(tokens, at) and not is_marked_as_input(tokens, at)))
    // With an unlisted call sign on each side, the first already keeps the claims from any other.
    :repeater_word => if name_before(tokens, cue.at) is some(first)
        and is_unlisted_call_sign(tokens, first, listed) {
      at == first
    } else {
      at == cue.at + 1 and leads_name(tokens, cue.at) and is_unlisted_call_sign(tokens, at, listed)
    }
    :tone_label | :offset_label => at == cue.at + 2
      and marks_repeater_after(tokens, cue.at)
      and is_unlisted_call_sign(tokens, at, listed)
    :sign => false
  }
}

// The repeaters that a cue's own call sign or frequency has in the directory.
pub spec fn looked_up(tokens: Tokens, cue: Cue, listed: Directory) -> [Repeater] {
  match cue.kind {
    :call_sign => with_call_sign(tokens, cue.at, listed) else []
    :frequency => if numbers.frequency_at(tokens, cue.at) is some(value) {
      listed.on_frequency(value)
    } else {
      []
    }
    else => []
  }
}

fn at_cue(tokens: Tokens, cue: Cue, listed: Directory) -> Mention? {
  claim every at: Int { (result?.at == at) == is_mention(tokens, cue, listed, at) }
  claim if result is some(mention) { mention.repeaters == looked_up(tokens, cue, listed) }

  match cue.kind {
    :call_sign => listed_call_sign(tokens, cue.at, listed)
    :frequency => by_frequency(tokens, cue.at, listed)
    :repeater_word => by_repeater_word(tokens, cue.at, listed)
    :tone_label | :offset_label if marks_repeater_after(tokens, cue.at) =>
      unlisted_call_sign(tokens, cue.at + 2, listed)
    :tone_label | :offset_label | :sign => none
  }
}

// Whether two tokens are parts of one name, as in "W1ABC (146.94)" or "W1ABC/R on 146.94".
fn are_one_name(tokens: Tokens, first: Int, second: Int) -> Bool {
  not lists.begins_next_row(tokens, second)
    and every at in first + 1..second { phrase.is_name_joiner(tokens, at) }
}

// Whether `both` is what a name means, if its two parts by themselves mean `first` and `second`.
spec fn is_narrowing(first: [Repeater], second: [Repeater], both: [Repeater]) -> Bool {
  every repeater: Repeater {
    both.has(repeater)
      == if second.is_empty() {
        first.has(repeater) and repeater.output is none
      } else {
        second.has(repeater)
          and (first.has(repeater) or not any other in first { second.has(other) })
      }
  }
}

// Uses the first part of a name to tell which repeaters its second part means.
fn narrow(first: [Repeater], second: [Repeater]) -> List<Repeater> {
  claim is_narrowing(first, second, result)

  // A frequency that isn't in the directory may be one that the directory leaves empty.
  if second.is_empty() { return first.filter(repeater => repeater.output is none) }

  shared = second.filter(repeater => first.has(repeater))
  if shared.is_empty() { second } else { shared }
}

// Returns the mentions in order.
pub fn find(tokens: Tokens, found: [Cue], listed: Directory) -> List<Mention> {
  claim are_in_order(result)

  // No mention is missed, so none of its claims can go to the repeater before it.
  claim every cue in found {
    every at: Int {
      if is_mention(tokens, cue, listed, at) {
        any mention in result { mention.at == at }
      }
    }
  }

  // None is made up, and each means what the directory has for it, unless it ends a longer name.
  claim every mention in result {
    any cue in found {
      is_mention(tokens, cue, listed, mention.at)
        and (mention.repeaters == looked_up(tokens, cue, listed) or any first in result {
          are_one_name(tokens, first.at, mention.at)
            and is_narrowing(first.repeaters, looked_up(tokens, cue, listed), mention.repeaters)
        })
    }
  }

  var mentions = List<Mention>()
  for cue in found {
    var mention = at_cue(tokens, cue, listed) else continue
    is_listed_or_frequency = cue.kind is :call_sign | :frequency
    if is_listed_or_frequency
        and mentions.last() is some(last)
        and are_one_name(tokens, last.at, mention.at) {
      mention.repeaters = narrow(last.repeaters, mention.repeaters)
    }

    mentions.push(mention)
  }

  mentions.sort_by(mention => mention.at)  // A cue may point at a token on either side of it.
  mentions
}

// Returns the nearest mention before the token `at`.
pub fn nearest_before(mentions: [Mention], at: Int) -> read Mention? {
  proved require are_in_order(mentions)
  claim (result is none) == every mention in mentions { mention.at >= at }
  claim if result is some(nearest) {
    mentions.has(nearest)
      and nearest.at < at
      and every mention in mentions { mention.at <= nearest.at or mention.at >= at }
  }

  mentions.get(mentions.partition_point(mention => mention.at < at) - 1)
}

pub spec fn are_in_order(mentions: [Mention]) -> Bool {
  every i in 0..mentions.size {
    every j in i..mentions.size { mentions[i].at <= mentions[j].at }
  }
}
