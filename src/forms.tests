import ./directory
import ./paragraphs

// Returns a text's tokens, with | for each break.
fn separated(text: Str) -> Text {
  [paragraph] = paragraphs.split(text) else panic("one paragraph")
  tokens = separate_fields(Tokens(paragraph, directory.read("call,frequency,offset,tone")))
  List
    .filled_by(tokens.spans.size, at => if tokens.is_break(at) { "|" } else { "{tokens.word(at)}" })
    .join(" ")
}

test "a line with a plain heading is a field, whatever is above it" {
  heading = each("Tone", "OFFSET", "_PL_", "PL(Hz)", "Shift tone", "**CTCSS tone (Hz)**")
  expect separated("has no\n{heading}: 100").starts_with("has no | ")
}

test "a line with any other heading is only a field after an answer" {
  heading = each("tone", "PL ", "CTCSS/DCS", "Access tone", "PL (CTCSS)", "***CTCSS tone (Hz)**")
  expect not separated("has no\n{heading}: 100").has('|')
  expect separated("Linked: no\n{heading}: 100").starts_with("linked : no | ")
}

test "a field gets one break, and no part of a plain heading is an answer" {
  expect separated("Linked: No\nTone: 100") == "linked : no | tone : 100"
  expect separated("Notes:\nPL tone: 100") == "notes : | pl tone : 100"
}

test "an offset's label doesn't take the colon of a tone's label after it" {
  expect separated("Note: minus shift tone: 100") == "note : minus shift tone : 100"
}
