fn texts_of(text: Str) -> List<Text> { split(text).map(paragraph => paragraph.text) }

fn sentence_with(paragraph: Str, part: Str) -> Text {
  start = paragraph.find_bytes(part) else panic("the part is in the paragraph")
  sentence_around(paragraph, start, start + part.size)
}

test "a blank line or a rule ends a paragraph" {
  expect texts_of("a{each("\n\n", "\r\n\r\n", "\r\r", "\n \t\u{a0}\n\n", "\n-----\n")}b")
    == ["a", "b"]
  expect texts_of("\n \n").is_empty()
}

test "wrapped lines are joined, and runs of spaces become one" {
  expect texts_of("  uses PL\r\n  100\u{a0}Hz \t now\n") == ["uses PL 100 Hz now"]
}

test "a paragraph remembers where its lines began" {
  expect split("a  b\n c\n- d\n\n> e\n> f").map(paragraph => paragraph.line_starts)
    == [[0, 4, 6], [0, 2]]
}

test "a quoted reply is a paragraph of its own" {
  expect texts_of("> a\n> b\n>\n> c\n> > d\ne") == ["a b", "c", "d", "e"]
}

test "the items of a list stay on their own lines" {
  expect texts_of("Nets:\n- a\nb\n* c\n1. d\n2) e") == ["Nets:\n- a b\n* c\n1. d\n2) e"]
  expect texts_of("with PL\n100. Then") == ["with PL 100. Then"]
}

test "a sentence ends at a period, but not at a decimal point or an abbreviation" {
  paragraph = "Hello! On Mt. Tom, 146.94 has PL 88.5 at 7 p.m. daily. \"Try it.\" Bye"
  expect sentence_with(paragraph, "PL") == "On Mt. Tom, 146.94 has PL 88.5 at 7 p.m. daily."
  expect sentence_with(paragraph, "Hello") == "Hello!"
  expect sentence_with(paragraph, "Try") == "\"Try it.\""
  expect sentence_with(paragraph, "Bye") == "Bye"
  expect sentence_with("- a\n- b\n- c", "b") == "- b"
}

test "a very long sentence is cut on each side, between characters" {
  expect sentence_with("{"é".repeat(500)} PL {"é".repeat(500)}", "PL")
    == "…{"é".repeat(149)} PL {"é".repeat(149)}…"
}
