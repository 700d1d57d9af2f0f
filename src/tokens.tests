fn empty_directory() -> Directory { directory.read("call,frequency,offset,tone") }

fn cut(text: Str) -> Text {
  paragraph = Paragraph { text }
  tokens = Tokens(paragraph, empty_directory())
  List.filled_by(tokens.spans.size, at => "{tokens.word(at)}").join("|")
}

test "words, numbers and marks are tokens" {
  expect cut("WØABC/R (146.94\u{2212}), PL 88.5.") == "wØabc|/|r|(|146.94|\u{2212}|)|,|pl|88.5|."
  expect cut("a\n- b") == "a|\n|-|b"
}

test "a label or a unit is split from its number, but other letters aren't" {
  expect cut("PL100 100Hz 600-kHz 88.5PL") == "pl|100|100|hz|600|khz|88.5|pl"
  expect cut("2E0XYZ D023N PL1ABC 1A") == "2e0xyz|d023n|pl1abc|1a"
}

test "a number keeps its points and its comma" {
  expect cut("-.600 88,5 1.2.3 146.94,147.0 end.5") == "-|.600|88,5|1.2.3|146.94|,|147.0|end|.|5"
}

test "a comma before a frequency ends a number" { expect cut("100,147.0") == "100|,|147.0" }

test "emphasis and quotation marks are passed over" {
  expect cut("**PL:** _100_ “88.5” minus-shift") == "pl|:|100|88.5|minus|shift"
}

fn without_ignored(text: Str) -> List<Char> {
  text.char_list().filter(c => c is not ' ' | '-' | '*' | '_' | '"' | '“' | '”')
}

test "no text is lost but spaces, hyphens, emphasis and quotation marks" (text: Text) {
  paragraph = Paragraph { text }
  tokens = Tokens(paragraph, empty_directory())
  kept = tokens.spans.map(span => "{text[span.start..span.end]}").join("")
  expect without_ignored(kept) == without_ignored(text)
}

test "a break is a token with no text, and a line still begins at its first word" {
  [paragraph] = paragraphs.split("a b\nc d") else panic("one paragraph")
  var tokens = Tokens(paragraph, empty_directory())
  tokens.add_breaks([1, 3])
  expect List.filled_by(6, at => "{tokens.word(at)}").join("|") == "a||b||c|d"
  expect tokens.is_break(each(1, 3)) and not tokens.is_break(each(-1, 0, 2, 6))
  expect tokens.begins_line(4) and not tokens.begins_line(each(2, 3))
}
