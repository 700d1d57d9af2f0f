import ./checker { checker_for, outcomes, verdicts }
import ./directory
import ./html_text
import ./paragraphs

// ## Where the breaks go

// Returns a text's tokens, with | for each break.
fn separated(text: Str) -> Text {
  [paragraph] = paragraphs.split(text) else panic("one paragraph")
  tokens = separate_fields(Tokens(paragraph, directory.read("call,frequency,offset,tone")))
  List
    .filled_by(tokens.spans.size, at => if tokens.is_break(at) { "|" } else { "{tokens.word(at)}" })
    .join(" ")
}

test "a line with a plain heading is a field, whatever is above it" {
  heading = each("Tone", "OFFSET", "_PL_", "PL(Hz)", "Shift tone", "**CTCSS tone (Hz)**")
  expect separated("has no\n{heading}: 100").starts_with("has no | ")
}

test "a line with any other heading is only a field after an answer" {
  heading = each("tone", "PL ", "CTCSS/DCS", "Access tone", "PL (CTCSS)", "***CTCSS tone (Hz)**")
  expect not separated("has no\n{heading}: 100").has('|')
  expect separated("Linked: no\n{heading}: 100").starts_with("linked : no | ")
}

test "a field gets one break, and no part of a plain heading is an answer" {
  expect separated("Linked: No\nTone: 100") == "linked : no | tone : 100"
  expect separated("Notes:\nPL tone: 100") == "notes : | pl tone : 100"
}

test "an offset's label doesn't take the colon of a tone's label after it" {
  expect separated("Note: minus shift tone: 100") == "note : minus shift tone : 100"
}

// ## The verdict on a field

test "the end of one field isn't read as the beginning of the next" {
  expect verdicts("W1ABC\nMode: Digital\nPL: 100") == ["agrees W1ABC"]
  expect verdicts("W1ABC\nLinked: No\nTone: 103.5") == ["contradicts W1ABC"]
  expect verdicts("W1ABC\nElevation: 500\nOffset: 600 kHz") == ["agrees W1ABC"]
}

test "a claim may still be wrapped before its label, and a dash may stand before a field" {
  expect verdicts("W1ABC has a 103.5\n{each("PL", "PL. Note: new", "tone: try it")}")
    == ["contradicts W1ABC"]
  expect verdicts("147.000 -\n**Tone:** 023") == ["agrees K2XYZ"]
}

const field_endings: List<Text> = [
  "No", "Digital", "DTMF", "courtesy", "67", "123", "023", "440 Hz", "500", "5 MHz", "+10", "+",
  "positive", "A-", "FM/Digital", "touch", "PL", "DCS", "DCS/", "offset", "minus", "7:30", "from",
  "**No**", "K9ZZZ",
]

const claim_fields: List<Text> = [
  "PL: 100",
  "Tone: 103.5",
  "Tone: 88",
  "Tone: none",
  "PL tone: 123",
  "DCS: 089",
  "Offset: 600 kHz",
  "Offset: minus",
  "Shift: -0.6",
  "OFFSET: standard",
  "Tone (Hz): 100",
  "**CTCSS tone(Hz)**: 88",
]

// These only stand apart from a field's answer, and not from whatever ends the line above.
const looser_fields: List<Text> = [
  "tone: 103.5",
  "pl : 100",
  "Access tone: 88",
  "Sub-audible tone: 103.5",
  "CTCSS/DCS: 100",
  "PL (CTCSS): 100",
  "PL frequency: 100",
  "DCS code: 089",
  "offset: 600 kHz",
]

const bare_fields: List<Text> = ["PL 100", "tone 88", "**PL** 103.5", "PL100", "Offset 600 kHz"]

test "a field is judged the same whatever one-word answer is before it" {
  against = checker_for()
  heading = each("Other: ", "**Other:** ", "other:", "Other : ", "C4FM: ", "Link 2: ")
  for (gap, fields) in [("  ", claim_fields + looser_fields), ("\n", looser_fields + bare_fields)] {
    for field in fields {
      alone = outcomes(against, "W1ABC {field}", :claim_words)
      for ending in field_endings.filter(each => not each.has(' ')) {
        text = "W1ABC {heading}{ending}{gap}{field}"
        expect (text, outcomes(against, text, :claim_words)) == (text, alone)
      }
    }
  }
}

test "a field is judged the same whatever is in the cell before it" {
  against = checker_for()
  (opening, between, closing) = each(
    ("<td>", "</td><td>", "</td>"),
    ("<th><p>", "<td><p>", ""),
    ("<td>", "<br><td>", ""),
    ("<td>", "<td><br>", ""),
  )
  answers: List<Text> = ["No", "Digital", "FM and digital", "DTMF"]
  for (endings, fields) in [(field_endings, claim_fields + looser_fields), (answers, bare_fields)] {
    for field in fields {
      alone = outcomes(against, "W1ABC {field}", :claim_words)
      for ending in endings {
        row = "<table><td>W1ABC{opening}{ending}{between}{field}{closing}"
        expect (row, outcomes(against, html_text.plain(row), :claim_words)) == (row, alone)
      }
    }
  }
}

test "a claim in a row of plain text with tabs is judged apart from the cell before it" {
  expect verdicts("W1ABC\t{each("No", "Digital")}\tPL 100") == ["agrees W1ABC"]
}

test "a word that isn't a field's whole answer still goes with the label after it" {
  expect verdicts("W1ABC Access: digital PL 023") == ["contradicts W1ABC"]
  expect verdicts("{each("K2XYZ", "K2XYZ/R", "(147.000)")}: digital PL: 023") == ["agrees K2XYZ"]
  expect verdicts("W1ABC Access: 103.5 PL Offset: -600") == ["contradicts W1ABC", "agrees W1ABC"]
  wording = each("has no\ntone 7", "has no\n\ttone 7", "has no\ttone 7", "Note: it has no tone: 7")
  expect verdicts("W1ABC {wording}").is_empty()
  expect verdicts("W1ABC is on at 7:30 Courtesy tone: 440").is_empty()
}

test "a claim may still be spread over cells" {
  row = html_text.plain("<td>W1ABC<td>{each("PL<td>103.5", "103.5<td>PL", "Tone:<td>103.5")}")
  expect verdicts(row) == ["contradicts W1ABC"]
}

test "a field is judged the same whatever field is above it" {
  against = checker_for()
  for field in claim_fields {
    alone = outcomes(against, "W1ABC\n{field}", :claim_words)
    for ending in field_endings {
      text = "W1ABC\nOther: {ending}\n{field}"
      expect (text, outcomes(against, text, :claim_words)) == (text, alone)
    }
  }
}
