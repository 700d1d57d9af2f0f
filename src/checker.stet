// Checks a text's claims against the directory, a paragraph at a time.
import time { Date }
import ./cues { Cue }
import ./directory { Directory, Repeater }
import ./forms
import ./history { Occasion }
import ./mentions { Mention }
import ./numbers
import ./paragraphs { Paragraph }
import ./phrase { Phrase }
import ./phrases
import ./tokens { Tokens }
import ./tone_phrase
import ./verdict { Statement, Verdict }

// One claim and its verdict. `repeaters` are the rows that it could be about on its day.
pub type Finding {
  pub readonly statement: Statement,
  pub readonly repeaters: List<Repeater>,
  pub readonly verdict: Verdict,
  pub readonly right_until: Date?,
  pub readonly written: Text,
  pub readonly sentence: Text,
}
  claim (@verdict == :contradicts)
    == (not @repeaters.is_empty()
      and every repeater in @repeaters { verdict.conflicts(@statement, repeater) })
  claim (@verdict == :unreadable) == (@statement is :unreadable_tone)
  claim if @verdict == :out_of_date { @right_until is not none }
  claim if @statement is :tone(stated) { stated.is_standard() }
  claim @sentence.contains(@written)

pub type Checker { listed: Directory, finder: cues.Finder }

pub fn Checker.new(take listed: Directory) -> Checker {
  finder = cues.Finder(listed)
  Checker { listed, finder }
}

// Some tones, such as 146.2, look like frequencies. A tone claim's value only counts as one if it's
// no tone at all, and is either in the directory or clearly written as a frequency.
fn Checker.without_tone_values(self, tokens: Tokens, found: [Cue], claims: [Phrase]) -> List<Cue> {
  claim every cue in found {
    result.has(cue)
      or any each in claims { each.value_at == cue.at and each.statement is not :offset(_) }
  }

  claim every cue in result {
    found.has(cue)
      and not any each in claims { each.value_at == cue.at and each.statement is :tone(_) }
  }

  var values = Set<Int>()
  for at, each in claims {
    invariant every done in claims[..at] {
      if done.statement is :tone(_) { values.has(done.value_at) }
    }

    is_listed = numbers.frequency_at(tokens, each.value_at) is some(value)
      and not @listed.on_frequency(value).is_empty()
    is_mention = is_listed or numbers.is_clear_frequency(tokens, each.value_at)
    if each.statement is :tone(_) or (each.statement is :unreadable_tone and not is_mention) {
      values.add(each.value_at)
    }
  }

  found.filter(cue => not values.has(cue.at))
}

// Whether a finding is the ruling on a phrase, by the rows of the nearest mention before its value.
spec fn is_judged(
  finding: Finding,
  tokens: Tokens,
  named: [Mention],
  found: Phrase,
  day: Date?,
) -> Bool {
  mentioned = mentions.nearest_before(named, found.value_at)?.repeaters else []
  occasion = Occasion { day, is_about_past: found.is_about_past(tokens) }
  ruling = history.judge(found.statement, mentioned, occasion)
  finding.verdict == ruling.verdict
    and finding.repeaters == ruling.repeaters
    and finding.right_until == ruling.right_until
}

fn check_phrase(
  paragraph: Str,
  tokens: Tokens,
  named: [Mention],
  found: Phrase,
  day: Date?,
) -> Finding {
  proved require mentions.are_in_order(named)
  proved require tone_phrase.is_faithful(tokens, found)
  claim result.statement == found.statement
  claim is_judged(result, tokens, named, found, day)

  mentioned = mentions.nearest_before(named, found.value_at)?.repeaters else []
  occasion = Occasion { day, is_about_past: found.is_about_past(tokens) }
  ruling = history.judge(found.statement, mentioned, occasion)
  (start, end) = (tokens.spans[found.start].start, tokens.spans[found.end - 1].end)
  Finding {
    statement: found.statement,
    repeaters: ruling.repeaters,
    verdict: ruling.verdict,
    right_until: ruling.right_until,
    written: paragraph[start..end],
    sentence: paragraphs.sentence_around(paragraph, start, end),
  }
}

fn Checker.check_paragraph(self, paragraph: Paragraph, day: Date?) -> List<Finding> {
  spec words = forms.separate_fields(Tokens(paragraph, @listed))
  spec all_cues = @finder.find(paragraph.text, words)
  spec stated = phrases.find(words, all_cues)
  spec names = mentions.find(words, @without_tone_values(words, all_cues, stated), @listed)

  // Each claim gets one finding, against the nearest mention in its own paragraph.
  claim result.size == stated.size
  claim every at, each in stated {
    result[at].statement == each.statement and is_judged(result[at], words, names, each, day)
  }

  tokens = forms.separate_fields(Tokens(paragraph, @listed))
  found = @finder.find(paragraph.text, tokens)
  claims = phrases.find(tokens, found)
  named = mentions.find(tokens, @without_tone_values(tokens, found, claims), @listed)
  claims.map(each => check_phrase(paragraph.text, tokens, named, each, day))
}

// Returns a finding for each claim in a plain text, in order. `day` is its document's, if it has
// one.
pub fn Checker.check(self, text: Str, day: Date? = none) -> List<Finding> {
  claim every finding: Finding {
    result.has(finding)
      == any paragraph in paragraphs.split(text) { @check_paragraph(paragraph, day).has(finding) }
  }

  paragraphs.split(text).flat_map(paragraph => @check_paragraph(paragraph, day))
}

pub fn Checker.check_each(self, texts: [Text], day: Date?) -> List<Finding> {
  claim every finding: Finding {
    result.has(finding) == any text in texts { @check(text, day).has(finding) }
  }

  texts.flat_map(text => @check(text, day))
}

// Returns what a message's other version adds to its main one. The two may be laid out differently,
// so a statement that's in both only counts again where it contradicts other repeaters.
fn additions(other: [Finding], main: [Finding]) -> List<Finding> {
  // No contradiction is lost, and none is listed for both versions.
  claim every finding in other {
    result.has(finding) or any known in main {
      known.statement == finding.statement
        and (known.repeaters == finding.repeaters or finding.verdict != :contradicts)
    }
  }

  claim every finding in result {
    other.has(finding) and not any known in main {
      known.statement == finding.statement and known.repeaters == finding.repeaters
    }
  }

  var stated = Set<Statement>(), judged = Set<(Statement, List<Repeater>)>()
  for known in main {
    stated.add(known.statement)
    judged.add((known.statement, known.repeaters))
  }

  other.filter(finding => if finding.verdict == :contradicts {
    not judged.has((finding.statement, finding.repeaters))
  } else {
    not stated.has(finding.statement)
  })
}

// The findings in the texts before `end` that aren't subjects.
spec fn outside_subjects(by_text: [List<Finding>], subjects: Set<Int>, end: Int) -> [Finding] {
  require 0 <= end <= by_text.size

  if end == 0 { return [] }
  outside_subjects(by_text, subjects, end - 1)
    + if subjects.has(end - 1) { [] } else { by_text[end - 1] }
}

// Returns the findings in each of a document's texts, and then what its other version adds. A
// subject is in neither version, so it doesn't stand in for a claim in the other one.
pub fn merge(
  take by_text: List<List<Finding>>,
  subjects: Set<Int>,
  other: [Finding],
) -> List<Finding> {
  spec given = old by_text
  spec in_main = outside_subjects(given, subjects, given.size)
  spec in_texts = given.flat_map(findings => findings)
  claim if other.is_empty() {
    result == in_texts
  } else {
    in_main.size <= Size.max_items() and result == in_texts + additions(other, in_main)
  }

  // Findings are slow to copy, and most documents have no other version.
  var all = List<Finding>(), main = List<Finding>()
  for at, findings in take by_text {
    invariant all == given[..at].flat_map(each => each)
    invariant other.is_empty() or main == outside_subjects(given, subjects, at)

    if not other.is_empty() and not subjects.has(at) { main.extend(findings) }
    all.append(findings)
  }

  if not other.is_empty() { all.append(additions(other, main)) }
  all
}
