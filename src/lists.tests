import ./checker { Checker, checker_for, shared_rows, verdicts }
import ./directory { Repeater }

test "the end of one line of a list doesn't hide the repeater on the next" {
  ending = each("146.340 input", "146.340 /", "$", "W4GHI")
  expect verdicts("146.940 {ending}\n147.330 (+) PL 88.5") == ["no_repeater", "no_repeater"]
}

test "a line that's only wrapped carries on from the one above" {
  expect verdicts("Use 146.940, input\n147.330, PL 100") == ["agrees W1ABC"]
  expect verdicts("Use W4GHI\n147.330, PL 67") == ["agrees W4GHI"]
}

// How a line begins, and whose frequency that is in the directory.
table Output  | text: Str   | call_sign: Str {
  w1abc       | "146.940"   | "W1ABC"
  k2xyz       | "147.000"   | "K2XYZ"
  like_a_tone | "146.200"   | "N3DEF"
  unlisted    | "147.330"   | ""
  narrow_band | "446.00625" | ""
}

// The claims that are followed up. No other cell of a line has 71.9 or 1.6 in it.
const traced_claims: List<Text> = ["PL 71.9", "71.9 PL", "71.9 Hz tone", "(+1.6)", "-1.6 MHz"]

// Returns the rows that each of those claims is held against.
fn traced_in(against: Checker, text: Str) -> List<List<Repeater>> {
  against.check(text)
    .filter(finding => finding.written.contains("71.9") or finding.written.contains("1.6"))
    .map(finding => finding.repeaters)
}

const other_cells: List<Text> = [
  "PL",
  "103 PL",
  "100.0 PL",
  "146.2 PL",
  "tone:",
  "DCS -",
  "tone of",
  "PL for",
  "offset",
  "minus shift",
  "+",
  "(-)",
  "W1ABC",
  "W4GHI",
  "W4GHI/R,",
  "K9ZZZ repeater",
  "146.340 input",
  "input:",
  "146.340 /",
  "$",
  "Mt. Tom",
  "Tone (Hz):",
  "PL \u{2014}",
  "sub-audible tone",
]

data Line { output: Output, traced: u8, cells: List<u8> }

test "a claim in a list is about its own line, however the line above ends" (lines: List<Line>) {
  var text = "", expected = List<Text>()
  for line in lines {
    cells = line.cells.map(pick => other_cells[pick % other_cells.size]).join(" ")
    text.add("{line.output.text} {traced_claims[line.traced % traced_claims.size]} at {cells}\n")
    expected.push(line.output.call_sign)
  }

  held_against =
    traced_in(checker_for(), text).map(repeaters => repeaters.map(each => each.call_sign).join(" "))
  expect held_against == expected
}

table Opening | text: Str {
  usual       | "N3QQ"
  marked      | "**n3qq/r**"
  short       | "K1A"
  prefixed    | "VE3/K1A"
  gmrs        | "WQAB123"
}

table Ending | text: Str {
  nothing    | ""
  megahertz  | " MHz"
  bracket    | ")"
  comma      | ","
  dangling   | " on"
  repeater   | " repeater"
  label      | ", ask for the PL"
  subject    | ", ask about the tone for"
}

table Separator | text: Str {
  space         | " "
  colon         | ": "
  bracket       | " ("
}

const row_outputs: List<Text> = ["145.230", "444.5", "224.100", "146.94", "462.550", "147.330"]

data Row { opening: Opening, separator: Separator, traced: u8, output: u8, ending: Ending }

test "in a list of call signs, a claim is about what its line alone would pick" (list: List<Row>) {
  against = checker_for(shared_rows)
  lines = list.map(row => {
    traced = traced_claims[row.traced % traced_claims.size]
    output = row_outputs[row.output % row_outputs.size]
    "{row.opening.text}{row.separator.text}{traced} on {output}{row.ending.text}"
  })

  text = lines.join("\n")
  expect (text, traced_in(against, text))
    == (text, lines.flat_map(line => traced_in(against, line)))
}

test "a claim that has its value keeps to its row, even if the line is unfinished" {
  said = each("minus shift", "600 kHz offset", "a 100 tone")
  next = each("+5 MHz", "5 MHz offset", "023 DCS")
  expect verdicts("W1ABC {said} for\nK2XYZ: {next}") == verdicts("W1ABC {said}\n\nK2XYZ: {next}")
}

test "a label's subject doesn't run on into the next row, unless the line is unfinished" {
  expect verdicts(
    "W1ABC minus shift on {each("146.940", "the repeater", "146.940 at")}\nK2XYZ: 600 kHz offset"
  ) == ["agrees W1ABC", "agrees K2XYZ"]
  expect verdicts("K2XYZ is up, and the tone for{each("", " the")}\nW1ABC is 88.5")
    == ["contradicts W1ABC"]
}
