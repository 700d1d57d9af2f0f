const rows = """
  call,frequency,offset,tone
  W1ABC,146.94,-600,100.0
  K2XYZ,147.00,+600,D023
  N3DEF,146.20,,
  """

fn check_text(text: Str) -> List<Finding> { Checker(directory.read(rows)).check(text) }

// Returns each claim's verdict, and the call signs that it was held against.
fn verdicts(text: Str) -> List<Text> {
  check_text(text).map(finding => {
    "{finding.verdict.name} {finding.repeaters.map(each => each.call_sign).join(" ")}".trim()
  })
}

test "a finding quotes the claim and its sentence" {
  [finding] =
    check_text("W1ABC is back. Use PL\n88.5 Hz to get in. Thanks!") else panic("one claim")
  expect finding.verdict == :contradicts
  expect finding.written == "PL 88.5 Hz"
  expect finding.sentence == "Use PL 88.5 Hz to get in."
}

test "a claim belongs to the nearest mention before it" {
  expect verdicts("PL 67. W1ABC and 147.0, DPL 023, unlike 146.94 (plus shift). K2XYZ")
    == ["no_repeater", "agrees K2XYZ", "contradicts W1ABC"]
}

test "a mention doesn't reach into the next paragraph" {
  expect verdicts("W1ABC\nPL 88.5\n\nPL 88.5") == ["contradicts W1ABC", "no_repeater"]
}

test "a repeater that's named between a label and its value is the nearest" {
  expect verdicts("K2XYZ is fine, and the tone for W1ABC is 100.") == ["agrees W1ABC"]
}

test "a claim about an unlisted repeater isn't held against the one before it" {
  expect verdicts("W1ABC is down, so use {each("147.33", "the K9ZZZ repeater")} with PL 88.5.")
    == ["no_repeater"]
}

test "a tone that looks like a frequency isn't a mention" {
  expect verdicts("W1ABC, PL 146.2, plus shift") == ["contradicts W1ABC", "contradicts W1ABC"]
  expect verdicts("W1ABC, PL 146.3, plus shift") == ["unreadable W1ABC", "contradicts W1ABC"]
  expect verdicts("W1ABC tone\n147.00 plus shift") == ["unreadable W1ABC", "agrees K2XYZ"]
}

test "nothing contradicts an empty field" {
  expect verdicts("N3DEF PL 100, minus 600") == ["empty_field N3DEF", "empty_field N3DEF"]
}
