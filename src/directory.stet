// The club's directory of repeaters, and how it's read from a CSV file.
import csv
import time { Date }
import unicode
import ./call_sign
import ./frequency { Megahertz }
import ./offset { Offset }
import ./tone { Tone }

// An empty cell is `unstated`. `open` is a cell which says that there's no tone.
pub type Access = unstated | open | needs(Tone)

pub Access is Shown {
  fn text(self) -> Text {
    match self {
      :unstated => ""
      :open => "no tone"
      :needs(needed) => "{needed}"
    }
  }
}

// One row of the directory. A repeater that has changed has a row for each stretch of days.
pub data Repeater {
  call_sign: Text = "",
  output: Megahertz? = none,
  offset: Offset = Offset {},
  access: Access = :unstated,
  first_day: Date? = none,
  last_day: Date? = none,
}

pub fn Repeater.name(self) -> Text {
  name = "{@call_sign} {@output.map(output => frequency.show(output)) else ""}".trim()
  match (@first_day, @last_day) {
    (none, none) => name
    (some(first), none) => "{name} (from {first})"
    (none, some(last)) => "{name} (until {last})"
    (some(first), some(last)) => "{name} (from {first} until {last})"
  }
}

// One call sign may be on several repeaters, and so may one frequency.
pub type Directory {
  pub readonly by_call_sign: Map<Text, List<Repeater>> = Map(),
  by_output: Map<Megahertz, List<Repeater>> = Map(),
  by_input: Map<Megahertz, List<Repeater>> = Map(),
}
  // A name never leads to somebody else's repeater.
  claim every key, repeaters in @by_call_sign {
    every repeater in repeaters { call_sign.key_of(repeater.call_sign) == key }
  }
  claim every key, repeaters in @by_output {
    every repeater in repeaters { repeater.output == key }
  }
  claim every key, repeaters in @by_input {
    every repeater in repeaters { repeater.listens_on(key) }
  }

spec fn Repeater.listens_on(self, input: Megahertz) -> Bool {
  @output is some(output) and @offset.input_for(output) == input
}

fn Directory.add(edit self, repeater: Repeater) {
  // It joins the others that share its name, since leaving one out could correct a true claim.
  claim every key: Text {
    (@by_call_sign.get(key) else [])
      == ((old @by_call_sign).get(key) else [])
        + if call_sign.key_of(repeater.call_sign) == key { [repeater] } else { [] }
  }

  claim every key: Megahertz {
    (@by_output.get(key) else [])
      == ((old @by_output).get(key) else []) + if repeater.output == key { [repeater] } else { [] }
  }

  claim every key: Megahertz {
    (@by_input.get(key) else [])
      == ((old @by_input).get(key) else []) + if repeater.listens_on(key) { [repeater] } else { [] }
  }

  if call_sign.key_of(repeater.call_sign) is some(key) {
    @by_call_sign.get_or_insert(key, []).push(repeater)
  }

  output = repeater.output else return
  @by_output.get_or_insert(output, []).push(repeater)
  if repeater.offset.input_for(output) is some(input) {
    @by_input.get_or_insert(input, []).push(repeater)
  }
}

// Returns the repeaters that transmit on a frequency or, if none does, those that listen on it.
pub fn Directory.on_frequency(self, wanted: Megahertz) -> List<Repeater> {
  claim every repeater in result { repeater.output == wanted or repeater.listens_on(wanted) }
  claim if @by_output.get(wanted) is some(transmitting) { result == transmitting }

  @by_output.get(wanted) else @by_input.get(wanted) else []
}

pub fn Directory.frequencies(self) -> List<Megahertz> { @by_output.keys() + @by_input.keys() }

// Why a directory was refused, in words for the volunteer.
pub data Invalid { message: Text }

table Column | title: Str  | is_required: Bool | example: Str {
  call_sign  | "call sign" | true              | "W1ABC"
  frequency  | "frequency" | true              | "146.940"
  offset     | "offset"    | true              | "-0.6, +5 MHz, minus or simplex"
  tone       | "tone"      | true              | "100.0, D023 or none"
  first_day  | "first day" | false             | "2026-06-01"
  last_day   | "last day"  | false             | "2026-05-31"
}

// Maps the ways that people write a heading to its column's title.
fn standard_heading(heading: Str) -> Text {
  letters = heading.lower_ascii().cut('(').0.bytes.filter(byte => byte.is_letter())
  match letters.utf8_lossy() {
    "call" | "callsign" => Column.call_sign.title
    "frequency" | "freq" | "output" => Column.frequency.title
    "offset" | "shift" => Column.offset.title
    "tone" | "accesstone" | "pl" => Column.tone.title
    "firstday" => Column.first_day.title
    "lastday" => Column.last_day.title
    else => ""
  }
}

fn read_access(cell: Str) -> Access? {
  claim (result == :unstated) == cell.is_empty()
  claim if result is some(:needs(needed)) { needed.is_standard() }

  lower = cell.lower_ascii()
  if lower.is_empty() { return :unstated }
  if lower is "none" | "csq" { return :open }

  for label, kind in tone.labels {
    if lower.strip_prefix(label) is some(value) { return :needs(try tone.read(value.trim(), kind)) }
  }

  :needs(try tone.read(lower, :either))
}

fn cell(row: csv.Reader, column: Column) -> Str {
  if row.get(column.title) is some(text) { return unicode.trim(text) }
  if column.is_required { panic("the headings have been checked") }
  ""
}

// With no `advice`, the message gives an example of the column.
fn invalid_cell(row: csv.Reader, column: Column, advice: Str? = none) -> Invalid {
  found = "the {column.title} \"{cell(row, column)}\""
  usual_advice = "Write it like {column.example}"
  Invalid { message: "line {row.line}: can't read {found}. {advice else usual_advice}" }
}

fn read_day(row: csv.Reader, column: Column) -> Date? {
  text = cell(row, column)
  day = Date.parse(text)
  if not text.is_empty() and day is none { fail invalid_cell(row, column) }
  day
}

spec fn is_day_in(text: Str, day: Date?) -> Bool {
  day == Date.parse(text) and (day is none) == text.is_empty()
}

fn read_repeater(row: csv.Reader) -> Repeater {
  // An empty cell becomes a field that `verdict.judge` never contradicts.
  claim if succeeds { (result.access == :unstated) == cell(row, :tone).is_empty() }
  claim if succeeds and cell(row, :offset).is_empty() { result.offset == Offset {} }

  // A row has the days that its cells give, in order, and only an empty cell means no limit.
  claim if succeeds {
    is_day_in(cell(row, :first_day), result.first_day)
      and is_day_in(cell(row, :last_day), result.last_day)
  }

  claim if succeeds and result.first_day is some(first) and result.last_day is some(last) {
    not first.is_after(last)
  }

  name = cell(row, :call_sign)
  if call_sign.has_several(name) {
    fail invalid_cell(row, :call_sign, "There's more than one, so give each its own row")
  }

  if not name.is_empty() and not call_sign.is_readable(name) { fail invalid_cell(row, :call_sign) }

  digits = cell(row, :frequency).lower_ascii()
  output = frequency.read(digits.trim_suffix("mhz").trim())
  if not digits.is_empty() and output is none { fail invalid_cell(row, :frequency) }

  if name.is_empty() and output is none {
    fail Invalid { message: "line {row.line}: a repeater needs a call sign or a frequency" }
  }

  (first_day, last_day) = (read_day(row, :first_day), read_day(row, :last_day))
  if first_day is some(first) and last_day is some(last) and last.is_before(first) {
    fail Invalid { message: "line {row.line}: the last day, {last}, is before the first, {first}" }
  }

  Repeater {
    call_sign: name,
    output,
    offset: offset.read(cell(row, :offset)) else fail invalid_cell(row, :offset),
    access: read_access(cell(row, :tone)) else fail invalid_cell(row, :tone),
    first_day,
    last_day,
  }
}

fn read_rows(text: Str) -> Directory {
  var rows = csv.named_reader(text, csv.guess_separator(text)), directory = Directory {}
  rows.rename_columns(standard_heading)
  for column in Column.all {
    if column.is_required and not rows.names.has(column.title) {
      fail Invalid { message: "the first row has no \"{column.title}\" heading" }
    }
  }

  while rows.next() {
    if Column.all.all(column => cell(rows, column).is_empty()) { continue }
    directory.add(read_repeater(rows))
  }

  directory
}

// One bad cell refuses the whole file, since taking it for empty would hide contradictions.
pub fn read(text: Str) -> Directory {
  read_rows(text) catch csv.ParseError(e) { fail Invalid { message: "{e}" } }
}
