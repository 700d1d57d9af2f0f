// Compares whole runs with plain models, which share no code with the program.
import time
import zone
import server/scenarios { CommandResult, run_command, write_file }
import /src/main { with_files }

// ## A model of a repeater's history

// Days on each side of the 60 days' notice. `number` counts from the first.
table Day | text: Str    | number: Int {
  jan_1   | "2024-01-01" | 0
  jan_2   | "2024-01-02" | 1
  mar_1   | "2024-03-01" | 60
  mar_2   | "2024-03-02" | 61
  may_1   | "2024-05-01" | 121
}

table ToneCell | text: Str | shown: Str {
  said         | "67.0"    | "PL 67.0"
  other        | "88.5"    | "PL 88.5"
  empty        | ""        | "nothing"
}

data DatedRow { tone: ToneCell, first: Day?, last: Day? }

type DatedRows = List<DatedRow> where 1 <= it.size <= 4

fn DatedRow.shown(self) -> Text {
  limits = [@first.map(day => "from {day.text}"), @last.map(day => "until {day.text}")].filter_map(
    limit => limit
  )
  "{@tone.shown} for K2XYZ{if limits.is_empty() { "" } else { " ({limits.join(" ")})" }}"
}

// Returns the heading that "K2XYZ PL 67" goes under and how its "Says" line ends, unless it's
// correct.
fn model_remark(rows: [DatedRow], day: Day?, is_about_past: Bool) -> (Text, Text)? {
  var counted = List<DatedRow>(), was_right = List<Text>()
  for row in rows {
    is_early = day is some(today) and row.first is some(first) and first.number - today.number > 60
    is_late = day is some(today) and row.last is some(last) and today.number > last.number
    if not is_early and (is_about_past or not is_late) { counted.push(row) }
    if row.tone == :said and (is_late or day is none) {
      was_right.push(row.last?.text else "never")
    }
  }

  stored = counted.map(row => row.shown()).join(" and ")
  latest = was_right.max() else "never"
  if counted.is_empty() {
    return ("Not checked", "but that repeater isn't in the directory for that day.")
  }

  if counted.any(row => row.tone == :said) {
    if day is not none or is_about_past or latest == "never" { return none }
    return ("May be out of date", "which the directory has only until {latest}.")
  }

  if counted.any(row => row.tone == :empty) {
    return ("Not checked", "and the directory has {stored}.")
  }

  more = if latest == "never" { "" } else { " That was right until {latest}." }
  ("Contradictions", "but the directory has {stored}.{more}")
}

test "any history gives the model's report, on any day or none" (
  drawn: DatedRows,
  is_about_past: Bool,
) with scenarios {
  rows = drawn.map(row => {
    is_backward = row.first is some(first) and row.last is some(last) and last.number < first.number
    if is_backward { DatedRow { ..row, first: row.last, last: row.first } } else { row }
  })

  cells =
    rows.map(row => "K2XYZ,,,{row.tone.text},{row.first?.text else ""},{row.last?.text else ""}\n")
  sentence = if is_about_past { "K2XYZ formerly PL 67" } else { "K2XYZ PL 67" }
  with_files([], "call,frequency,offset,tone,first day,last day\n{cells.join("")}", () => {
    for at in 0..=Day.all.size {
      day: Day? = Day.all.get(at)
      write_file("notes{at}/{day?.text else "handout"}", sentence)
      ran = run_command("list.csv --notes notes{at} --all")
      lines = ran.stdout.lines()
      remark = model_remark(rows, day, is_about_past)
      if remark is some((heading, ending)) {
        expect (day, lines[0], lines[3]) == (day, "== {heading} ==", "  Says \"PL 67\", {ending}")
      }

      is_wrong = remark?.0 == "Contradictions"
      totals = if is_wrong {
        "1 contradiction, 0 unreadable, 0 correct, 0"
      } else if remark is none {
        "0 contradictions, 0 unreadable, 1 correct, 0"
      } else {
        "0 contradictions, 0 unreadable, 0 correct, 1"
      }

      expect (day, lines.last()) == (day, "Claims in 1 document: {totals} not checked.")
      expect ran.exit_code == if is_wrong { 1 } else { 0 }
    }
  })
}

// ## A model of a whole report

// A document's text, the section that lists it, and what's said of it there.
pub table Sample | text: Str       | section: Str       | remark: Str {
  wrong          | "146.94 PL 67"  | "Contradictions"   | `Says "PL 67", but the directory has PL 100.0 for W1ABC 146.940.`
  odd            | "DPL 9"         | "Unreadable tones" | `Says "DPL 9", which can't be read as a tone.`
  stray          | "PL 67"         | "Not checked"      | `Says "PL 67", but not after a repeater that's in the directory.`
  unlisted       | "N3DEF PL 67"   | "Not checked"      | `Says "PL 67", and the directory has nothing for N3DEF 224.100.`
  garbled        | "\u{fffd}"      | "Not read"         | "some text may be missing: it has characters that couldn't be decoded"
  right          | "146.94 PL 100" | ""                 | ""
}

// `uncounted` is how many of them are skipped, and are only there for "Not read".
fn model_report(titled: [(Text, Text, Sample)], lists_unchecked: Bool, uncounted: Int) -> Text {
  var report = ""
  for heading in ["Contradictions", "Unreadable tones", "Not checked", "Not read"] {
    listed = titled.filter(each => each.2.section == heading)
    if listed.is_empty() or (heading == "Not checked" and not lists_unchecked) { continue }

    report.add("== {heading} ==\n\n")
    for (title, date, sample) in listed {
      if sample == :garbled {
        report.add("{title}: {sample.remark}\n")
      } else {
        report.add("{title} ({date})\n  {sample.remark}\n  > {sample.text}\n\n")
      }
    }

    if heading == "Not read" { report.add("\n") }
  }

  samples = titled.map(each => each.2)
  counts: List<Text> = [
    samples.count(each => each == :wrong).with_noun("contradiction", "contradictions"),
    "{samples.count(each => each == :odd)} unreadable",
    "{samples.count(each => each == :right)} correct",
    "{samples.count(each => each.section == "Not checked")} not checked",
  ]
  documents = (samples.size - uncounted).with_noun("document", "documents")
  "{report}Claims in {documents}: {counts.join(", ")}.\n"
}

// A document's text, and its day as YYYY-MM-DD if it has one.
data Written { sample: Sample, day: Text? }

// Writes the messages and the notes, and expects the model's report and exit code. `from_line`
// begins each message.
fn expect_model(
  from_line: Str,
  mailed: [Written],
  noted: [Written],
  since: Text?,
  lists_unchecked: Bool,
) {
  with_files([("notes/.keep", "")], () => {
    var documents = List<(Text, Text, Written)>(), mbox_text = ""
    for at, message in mailed {
      sent = message.day.map(day => time.Date.parse(day) else panic("a day is a date"))
      header = sent.map(date => zone.format("Date: %d %b %Y 12:00 +0000\n", date.start_of_day()))
      mbox_text.add("{from_line}\n{header else ""}\n{message.sample.text}\n\n")
      documents.push(("news.mbox, message {at + 1}", message.day else "undated", message))
    }

    write_file("news.mbox", mbox_text)
    for at, note in noted {
      name = "notes/{at}_{note.day else "handout"}"
      write_file(name, note.sample.text)
      documents.push((name, note.day else "modified {time.date(Clock.now())}", note))
    }

    var titled = List<(Text, Text, Sample)>(), uncounted = 0
    for (title, date, Written { sample, day }) in documents {
      is_old = day is some(known) and since is some(first) and known < first
      if not is_old or sample == :garbled { titled.push((title, date, sample)) }
      if is_old and sample == :garbled { uncounted += 1 }
    }

    samples = titled.map(each => each.2)
    since_flag = since.map(day => " --since {day}") else ""
    all_flag = if lists_unchecked { " --all" } else { "" }
    expect run_command("list.csv --archive news.mbox --notes notes{since_flag}{all_flag}")
      == CommandResult {
        exit_code: if samples.has(:wrong) { 1 } else if samples.has(:garbled) { 3 } else { 0 },
        stdout: model_report(titled, lists_unchecked, uncounted),
      }
  })
}

type Samples = List<Sample> where it.size <= 9

// Each is dated by its place, so that a title or a date can't go to another's entry unnoticed.
fn on_successive_days(samples: [Sample], month: Str) -> List<Written> {
  List.filled_by(samples.size, at => Written { sample: samples[at], day: "{month}-0{at + 1}" })
}

test "each entry has its own document's title and date, as in the model" (
  mailed: Samples,
  noted: Samples,
  lists_unchecked: Bool,
) with scenarios {
  expect_model(
    "From a@b Sun Feb  1 10:00:00 2026",
    on_successive_days(mailed, "2026-03"),
    on_successive_days(noted, "2026-04"),
    since: none,
    lists_unchecked: lists_unchecked,
  )
}

// They're in any order of date, and some have no day.
type DatedSamples = List<(Sample, Day?)> where it.size <= 9

fn on_drawn_days(samples: [(Sample, Day?)]) -> List<Written> {
  samples.map(((sample, day)) => Written { sample, day: day.map(known => "{known.text}") })
}

test "the report and the exit code match the model, with any --since or none" (
  mailed: DatedSamples,
  noted: DatedSamples,
  since: Day?,
  lists_unchecked: Bool,
) with scenarios {
  first_day = since.map(day => "{day.text}")
  expect_model("From a@b", on_drawn_days(mailed), on_drawn_days(noted), first_day, lists_unchecked)
}
