// Collects the findings, and words them for the volunteer.
import printf
import ./checker { Finding }
import ./directory { Repeater }
import ./document { Dating, Document }
import ./verdict { Statement, Verdict }

pub data Entry { title: Text, date: Dating, finding: Finding }

pub data Problem { title: Text, reason: Text }

pub type Report {
  pub readonly entries: List<Entry> = [],  // all but the claims that agree
  agreeing: Int = 0,
  document_count: Int = 0,
  pub readonly problems: List<Problem> = [],
}

pub fn Report.new() -> Report {
  claim result.entries.is_empty() and result.problems.is_empty()

  Report {}
}

// Whether two reports have the same entries and totals, whatever their problems.
pub spec fn Report.has_claims_of(self, other: Report) -> Bool {
  @entries == other.entries
    and @agreeing == other.agreeing
    and @document_count == other.document_count
}

// Lists what couldn't be read in a document, without counting the document.
pub fn Report.add_problems(edit self, read: Document) {
  claim @problems
    == old @problems + read.problems.map(reason => Problem { title: read.title, reason })
  claim @has_claims_of(old self)

  for reason in read.problems { @problems.push(Problem { title: read.title, reason }) }
}

pub fn Report.add(edit self, read: Document, findings: [Finding]) {
  // Nothing is dropped, repeated or given another document's name.
  claim @entries
    == old @entries + findings
      .filter(finding => finding.verdict != :agrees)
      .map(finding => Entry { title: read.title, date: read.date, finding })
  claim @problems
    == old @problems + read.problems.map(reason => Problem { title: read.title, reason })
  claim @agreeing == old @agreeing + findings.count(finding => finding.verdict == :agrees)
  claim @document_count == old @document_count + 1

  @document_count += 1
  @add_problems(read)
  for finding in findings {
    if finding.verdict == :agrees {
      @agreeing += 1
    } else {
      @entries.push(Entry { title: read.title, date: read.date, finding })
    }
  }
}

pub fn Report.count(self, wanted: Verdict) -> Int {
  if wanted == :agrees { return @agreeing }
  @entries.count(entry => entry.finding.verdict == wanted)
}

fn stored_field(statement: Statement, repeater: Repeater) -> Text {
  value = if statement is :offset(_) { "{repeater.offset}" } else { "{repeater.access}" }
  "{if value.is_empty() { "nothing" } else { value }} for {repeater.name()}"
}

fn explain(finding: Finding) -> Text {
  said = "Says \"{finding.written}\""
  stored =
    finding.repeaters.map(repeater => stored_field(finding.statement, repeater)).join(" and ")
  match finding.verdict {
    :contradicts if finding.right_until is some(last) =>
      "{said}, but the directory has {stored}. That was right until {last}."
    :contradicts => "{said}, but the directory has {stored}."
    :agrees | :empty_field => "{said}, and the directory has {stored}."
    :no_repeater => "{said}, but not after a repeater that's in the directory."
    :not_that_day => "{said}, but that repeater isn't in the directory for that day."
    :out_of_date => {
      last = finding.right_until else panic("such a finding has its last day")
      "{said}, which the directory has only until {last}."
    }
    :unreadable if stored.is_empty() => "{said}, which can't be read as a tone."
    :unreadable => "{said}, which can't be read as a tone. The directory has {stored}."
  }
}

// Mail is other people's text, so it mustn't be able to send commands to the terminal.
fn line(text: Str) -> Text {
  claim text.chars.remaining().any(c => c.is_unsafe_to_print()) or result == "{text}\n"
  claim result.ends_with("\n")
    and every byte in result.bytes[..result.size - 1] { byte >= ' ' and byte != 127 }

  "{printf.replace_control_chars(text)}\n"
}

fn Entry.text(self) -> Text {
  claim result.starts_with(line("{@title} ({@date})"))
  claim result.contains(line("  {explain(@finding)}"))
  claim result.contains(line("  > {@finding.sentence}"))

  source = line("{@title} ({@date})")
  "{source}{line("  {explain(@finding)}")}{line("  > {@finding.sentence}")}\n"
}

fn Problem.text(self) -> Text {
  claim result.starts_with(line("{@title}: {@reason}"))

  line("{@title}: {@reason}")
}

// A heading and its entries, or nothing if it has none.
spec fn under(heading: [u8], entries: [Entry]) -> [u8] {
  if entries.is_empty() { return [] }
  "== ".bytes + heading + " ==\n\n".bytes + entries.flat_map(entry => entry.text().bytes)
}

fn Report.section(self, heading: Str, wanted: [Verdict]) -> Text {
  claim result.bytes
    == under(heading.bytes, @entries.filter(entry => wanted.has(entry.finding.verdict)))

  var body = ""
  for at, entry in @entries {
    invariant body.bytes
      == @entries[..at]
        .filter(each => wanted.has(each.finding.verdict))
        .flat_map(each => each.text().bytes)
    invariant body.is_empty()
      == @entries[..at].filter(each => wanted.has(each.finding.verdict)).is_empty()

    if wanted.has(entry.finding.verdict) { body.add(entry.text()) }
  }

  if body.is_empty() { "" } else { "== {heading} ==\n\n{body}" }
}

spec fn not_read(problems: [Problem]) -> [u8] {
  if problems.is_empty() { return [] }
  "== Not read ==\n\n".bytes + problems.flat_map(problem => problem.text().bytes) + "\n".bytes
}

fn Report.problem_section(self) -> Text {
  claim result.bytes == not_read(@problems)

  if @problems.is_empty() { return "" }

  var body = ""
  for problem in @problems { body.add(problem.text()) }
  "== Not read ==\n\n{body}\n"
}

fn Report.summary(self) -> Text {
  unchecked =
    @count(:empty_field) + @count(:no_repeater) + @count(:not_that_day) + @count(:out_of_date)
  counts: List<Text> = [
    @count(:contradicts).with_noun("contradiction", "contradictions"),
    "{@count(:unreadable).with_commas()} unreadable",
    "{@count(:agrees).with_commas()} correct",
    "{unchecked.with_commas()} not checked",
  ]
  "Claims in {@document_count.with_noun("document", "documents")}: {counts.join(", ")}.\n"
}

// The whole report, with each entry once, in order, and under the heading for its verdict.
pub spec fn Report.page(self, lists_unchecked: Bool) -> [u8] {
  wrong = @entries.filter(entry => entry.finding.verdict == :contradicts)
  unreadable = @entries.filter(entry => entry.finding.verdict == :unreadable)
  out_of_date = @entries.filter(entry => entry.finding.verdict == :out_of_date)
  unchecked =
    @entries.filter(entry => entry.finding.verdict is :empty_field | :no_repeater | :not_that_day)
  under("Contradictions".bytes, wrong)
    + under("Unreadable tones".bytes, unreadable)
    + under("May be out of date".bytes, out_of_date)
    + (if lists_unchecked { under("Not checked".bytes, unchecked) } else { [] })
    + not_read(@problems)
    + @summary().bytes
}

pub fn Report.render(self, lists_unchecked: Bool) -> Text {
  claim result.bytes == @page(lists_unchecked)

  var text = @section("Contradictions", [:contradicts])
  text += @section("Unreadable tones", [:unreadable])
  text += @section("May be out of date", [:out_of_date])
  if lists_unchecked {
    text += @section("Not checked", [:empty_field, :no_repeater, :not_that_day])
  }

  text + @problem_section() + @summary()
}
