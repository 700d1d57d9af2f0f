// Collects the findings, and words them for the volunteer.
import printf
import ./checker { Finding }
import ./directory { Repeater }
import ./document { Document }
import ./verdict { Statement, Verdict }

data Entry { source: Text, finding: Finding }

pub type Report {
  entries: List<Entry> = [],  // all but the claims that agree
  agreeing: Int = 0,
  document_count: Int = 0,
  pub readonly problems: List<Text> = [],
}

pub fn Report.new() -> Report { Report {} }

pub fn Report.add(edit self, read: Document, findings: [Finding]) {
  @document_count += 1
  for problem in read.problems { @problems.push("{read.title}: {problem}") }
  for finding in findings {
    if finding.verdict == :agrees {
      @agreeing += 1
    } else {
      @entries.push(Entry { source: "{read.title} ({read.date})", finding })
    }
  }
}

pub fn Report.count(self, wanted: Verdict) -> Int {
  if wanted == :agrees { return @agreeing }
  @entries.count(entry => entry.finding.verdict == wanted)
}

fn stored_field(statement: Statement, repeater: Repeater) -> Text {
  value = if statement is :offset(_) { "{repeater.offset}" } else { "{repeater.access}" }
  "{if value.is_empty() { "nothing" } else { value }} for {repeater.name()}"
}

fn explain(finding: Finding) -> Text {
  said = "Says \"{finding.written}\""
  stored =
    finding.repeaters.map(repeater => stored_field(finding.statement, repeater)).join(" and ")
  match finding.verdict {
    :contradicts => "{said}, but the directory has {stored}."
    :agrees | :empty_field => "{said}, and the directory has {stored}."
    :no_repeater => "{said}, but not after a repeater that's in the directory."
    :unreadable if stored.is_empty() => "{said}, which can't be read as a tone."
    :unreadable => "{said}, which can't be read as a tone. The directory has {stored}."
  }
}

// Mail is other people's text, so it mustn't be able to send commands to the terminal.
fn line(text: Str) -> Text { "{printf.replace_control_chars(text)}\n" }

fn Report.section(self, heading: Str, wanted: [Verdict]) -> Text {
  var body = ""
  for entry in @entries {
    if not wanted.has(entry.finding.verdict) { continue }
    body.add(line(entry.source))
    body.add(line("  {explain(entry.finding)}"))
    body.add(line("  > {entry.finding.sentence}"))
    body.add("\n")
  }

  if body.is_empty() { "" } else { "== {heading} ==\n\n{body}" }
}

fn Report.summary(self) -> Text {
  counts: List<Text> = [
    @count(:contradicts).with_noun("contradiction", "contradictions"),
    "{@count(:unreadable).with_commas()} unreadable",
    "{@count(:agrees).with_commas()} correct",
    "{(@count(:empty_field) + @count(:no_repeater)).with_commas()} not checked",
  ]
  "Claims in {@document_count.with_noun("document", "documents")}: {counts.join(", ")}.\n"
}

pub fn Report.render(self, lists_unchecked: Bool) -> Text {
  var text = @section("Contradictions", [:contradicts])
  text += @section("Unreadable tones", [:unreadable])
  if lists_unchecked {
    text += @section("Not checked", [:empty_field, :no_repeater])
  }

  if not @problems.is_empty() {
    text += "== Not read ==\n\n{@problems.map(problem => line(problem)).join("")}\n"
  }

  text + @summary()
}
