import ./directory
import ./forms
import ./paragraphs { Paragraph }

// Returns what each claim in a paragraph states.
fn stated_in(paragraph: Str) -> List<Text> {
  listed = directory.read("call,frequency,offset,tone")
  tokens = forms.separate_fields(Tokens(Paragraph { text: paragraph }, listed))
  find(tokens, cues.Finder(listed).find(paragraph, tokens)).map(found => match found.statement {
    :tone(stated) => "{stated}"
    :offset(stated) => "{stated}"
    :unreadable_tone => "unreadable"
  })
}

test "the spec's tone phrases" {
  expect stated_in("PL 100, DPL 023, tone 88.5.") == ["PL 100.0", "DPL 023", "PL 88.5"]
}

test "a tone may follow its label" {
  paragraph = each(
    "pl100",
    "PL-100",
    "**PL:** 100",
    "PL (CTCSS) 100",
    "the tone is set at 100 Hz",
    "PL: 100.0",
    "PL - 100",
    "(PL=100Hz)",
    "PL (100.0)",
    "a PL tone of 100 Hz",
    "CTCSS frequency is now 100",
    "tone PL 100",
    "PL 100 Hz tone",
    "146.94 PL 100",
    "123 PL 100",
    "the tone has been changed from 88.5 Hz to 100",
    "the PL for the W1ABC repeater is 100",
    "a tone of 100 is required",
  )
  expect stated_in(paragraph) == ["PL 100.0"]
  expect stated_in(each("DCS code 023", "tone 023", "digital PL 023", "DPL D023N")) == ["DPL 023"]
  expect stated_in("a tone of 146.2 is required") == ["PL 146.2"]
}

test "a tone may come before its label" {
  paragraph =
    each("a 100 Hz tone", "100.0 PL", "100-Hz access tone", "100 Hz PL tone 24 hours a day")
  expect stated_in(paragraph) == ["PL 100.0"]
  expect stated_in("023 DCS") == ["DPL 023"]
}

test "a label that offers both kinds takes any value that the word tone does" {
  (analog, digital) = (each("PL", "CTCSS"), each("DPL", "DCS", "DTCS"))
  for joiner in ["/", " / ", " or "] {
    for value in ["100", "123", "103.5", "88.5 Hz", "023", "D100N", "88", "089"] {
      for label in ["{analog}{joiner}{digital}", "{digital}{joiner}{analog}"] {
        expect (label, stated_in("{label}: {value}")) == (label, stated_in("tone: {value}"))
      }
    }
  }
}

// Pairs of wordings that state the same tones.
const same_wordings: List<(Text, Text)> = [
  ("Tone (Hz): <value>", "PL: <value>"),
  ("**tone(HZ):** <value>", "PL: <value>"),
  ("PL tone (Hz): <value>", "PL tone: <value>"),
  ("<value> Hz sub-audible tone", "<value> Hz access tone"),
  ("<value> Subaudible PL", "<value> access PL"),
  ("<value> Hz sub-audible access tone", "<value> Hz access tone"),
  ("PL \u{2014} <value>", "PL - <value>"),
  ("PL\u{2014}<value>", "PL-<value>"),
  ("tone\u{2014}<value>", "tone-<value>"),
  ("DCS: \u{2014} <value>", "DCS: - <value>"),
]

fn tones_in(paragraph: Str) -> List<Text> {
  stated_in(paragraph).filter(stated => stated.contains("PL") or stated == "unreadable")
}

test "another wording of a tone reads any value the same, whatever is around it" {
  (wording, usual) = each(same_wordings)
  for around in [
    "<claim>",
    "146.94 <claim>.",
    "88.5 <claim>",
    "no <claim>",
    "<claim> 7 days",
    "from PL 67 to <claim>",
  ] {
    for value in ["100", "103.5", "146.2", "88", "88.5 Hz", "023", "D023N", "259", "600", "none"] {
      text = around.replace("<claim>", wording).replace("<value>", value)
      expect (text, tones_in(text))
        == (text, tones_in(around.replace("<claim>", usual).replace("<value>", value)))
    }
  }
}

test "Hz narrows a label that offers both kinds to the table" {
  value = each("100", "103.5", "146.2", "88", "023", "D023N")
  expect stated_in("{each("CTCSS/DCS", "DCS/CTCSS")} (Hz): {value}") == stated_in("CTCSS: {value}")
}

test "a heading with its unit needs a colon, and a long dash is no minus sign" {
  expect stated_in(each("Tone (Hz) 103.5", "Tone (Hz) 146.940", "146.94 \u{2014}600")).is_empty()
}

test "labels of one kind, or with a value each, keep their kind" {
  expect stated_in(each("PL/CTCSS 023", "DPL or DCS 88.5")) == ["unreadable"]
  expect stated_in("{each("PL 88.5", "88.5 PL")} / DPL 100") == ["PL 88.5", "DPL 100"]
}

test "a number belongs to one claim" {
  expect stated_in("PL 100 DPL 023") == ["PL 100.0", "DPL 023"]
  expect stated_in("PL 100 Hz tone 88.5") == ["PL 100.0", "PL 88.5"]
  expect stated_in("100 PL tone 88.5") == ["PL 88.5"]
}

// What may come before a label, and what the two state by themselves.
table Before | text: Str         | stated: Str {
  pl         | "103.5 PL"        | "PL 103.5"
  whole      | "67 CTCSS"        | "PL 67.0"
  tone       | "a 103.5 tone"    | "PL 103.5"
  two_labels | "103.5 PL tone"   | "PL 103.5"
  access     | "100 access tone" | "PL 100.0"
  both_sides | "PL 103.5 tone"   | "PL 103.5"
  hertz      | "146.2 Hz PL"     | "PL 146.2"
  in_a_band  | "146.2 PL"        | "PL 146.2"
  code       | "023 DCS"         | "DPL 023"
}

test "a tone before its label isn't lost to a number after it that's no tone" (
  before: Before,
  whole: u16,
  thousandths: u16,
) {
  // No tone or code has three decimals, a leading 9 and four digits, or fewer than two digits.
  number =
    each("{whole}.{(thousandths % 1000).zero_pad(3)}", "9{whole.zero_pad(3)}", "{whole % 10}")
  expect stated_in("{before.text}{each(" ", ": ", " (", " - ", " is ")}{number} days")
    == ["{before.stated}"]
}

test "with two readable tones or none, Hz decides, and otherwise the one after the label" {
  expect stated_in(each("103.5 PL 88.5", "88.5 Hz PL 103.5")) == ["PL 88.5"]
  expect stated_in(each("103 PL 7", "103 Hz PL 7", "023 tone 7")) == ["unreadable"]
}

test "a tone that has its own label doesn't hide an unreadable one after it" {
  expect stated_in(each("PL 100 DPL 089", "PL 100 PL 101", "PL 100, tone 88"))
    == ["PL 100.0", "unreadable"]
}

test "a value that's neither in the table nor a code is unreadable" {
  paragraph = each(
    "PL 101",
    "tone 88.6",
    "tone 88,5",
    "PL 100,000",
    "PL 100.5",
    "PL 1A",
    "DPL 089",
    "DPL 23",
    "DPL 0234",
    "DPL O23",
    "DPL 88.5",
    "PL tone 023",
    "a 1750 Hz tone",
    "PL 259",
  )
  expect stated_in(paragraph) == ["unreadable"]
}

test "other uses of the words aren't claims" {
  paragraph = each(
    "the tone of the meeting",
    "toner 100",
    "a stone 100 feet up",
    "apl 100",
    "a PL-259 plug",
    "no tone 146.94",
    "no PL tone 146.94",
    "touch-tone 123",
    "courtesy tone 440",
    "tone. 100 came",
    "tone W1ABC",
    "in 2027 tone access ends",
    "tone\n1. Next",
    "https://example.org/-600?pl=1",
  )
  expect stated_in(paragraph).is_empty()
}

test "the spec's offset phrases" {
  expect stated_in("minus shift or plus 600") == ["minus", "plus 600 kHz"]
}

test "an offset may give its direction and its size" {
  paragraph = each(
    "minus 600 these days",
    "-600",
    "\u{2212}600 kHz",
    "(\u{2013}0.6)",
    "-.600 MHz",
    "146.94-600",
    "a negative 600-kHz shift",
    "a 600 kHz minus offset",
    "minus offset of 600k",
    "offset -0.6",
    "Offset: - 600",
    "the shift on W1ABC is now minus 600 kHz",
    "the 600 kHz offset is negative",
    "the offset is minus 600 these days",
    "the offset changed from +600 to -600",
  )
  expect stated_in(paragraph) == ["minus 600 kHz"]
  expect stated_in(each("plus 5.", "+5 MHz", "plus 5 and", "+5000", "+5 offset")) == ["plus 5 MHz"]
  expect stated_in("offset +60") == ["plus 60 MHz"]
}

test "a signed size after a label, a frequency or a tone may be followed by any word" {
  paragraph = each(
    "the shift is plus 0.6 when you call",
    "offset = positive 0.6 at the site",
    "the offset changed from -5 MHz to +0.6 last week",
    "146.94+0.6 Mt. Tom",
  )
  expect stated_in(paragraph) == ["plus 600 kHz"]
  expect stated_in(each("PL 88.5-0.6 Mt. Tom", "88.5 tone -600")) == ["PL 88.5", "minus 600 kHz"]
}

test "elsewhere, or with a looser sign or an unusual size, the next word still counts" {
  paragraph = each(
    "it was -5 at the site",
    "the night shift plus 5 guests",
    "the night shift, plus 5 guests",
    "the night shift (plus 5 guests)",
    "the shift for W1ABC (plus 5 guests)",
    "the offset is + 5 at most",
    "the offset is -3 at most",
    "shift-5 workers",
    "146.94 plus 5 guests",
    "146.94 is plus 5 years old",
    "146.94 - 5 guests",
    "146.94. -5 outside",
    "14.230 +5 guests",
  )
  expect stated_in(paragraph).is_empty()
  expect stated_in(each("PL 88.5 plus 5 cakes", "PL 88.5 at -5 outside")) == ["PL 88.5"]
}

test "a dash that only separates doesn't hide the sign after it" {
  expect stated_in("{each("W1ABC", "146.94", "Offset:")} {each("-", "\u{2013}")} -600")
    == ["minus 600 kHz"]
  expect stated_in("146.94--600").is_empty()
}

test "a size with a unit or a label isn't the code of the tone label before it" {
  expect stated_in("023 DCS {each("600 kHz offset", "600 offset")}") == ["DPL 023", "600 kHz"]
  expect stated_in("88.5 tone 600 kHz minus shift") == ["PL 88.5", "minus 600 kHz"]
}

test "the word tone may end one claim and begin the next" {
  expect stated_in("a 100 Hz tone Tone 88.5") == ["PL 100.0", "PL 88.5"]
}

test "an offset label with a value on each side gives one claim" {
  expect stated_in(
    each("minus shift 600 kHz offset", "600 kHz offset minus shift", "5 MHz offset (-600)")
  ) == ["minus 600 kHz"]
}

test "an offset may give just its direction" {
  paragraph = each(
    "a negative offset",
    "minus-shift",
    "the shift is minus there",
    "offset (-)",
    "146.94-",
    "146.94- every night",
    "146.94 MHz (-)",
    "146.94, minus, as ever",
    "146.94- 100.0",
    "minus shift 146.94",
    "146.94 minus 100",
    "minus shift 5 days a week",
  )
  expect stated_in(paragraph) == ["minus"]
  expect stated_in("147.00 + PL 100") == ["plus", "PL 100.0"]
}

test "an offset may give just its size" {
  expect stated_in(each("a 600 kHz offset", "offset of 0.6", "Offset - 600 kHz")) == ["600 kHz"]
  expect stated_in("offset-5") == ["5 MHz"]  // The hyphen may not be a sign.
}

test "a sign in brackets after a size states what it would before the size" {
  wording = each(
    "the offset is <size>",
    "Offset: <size>.",
    "shift <size> at noon",
    "Offset - <size>",
    "a <size> offset",
  )
  for size in ["600", "600 kHz", "600k", "0.6", "5 MHz", "1.6"] {
    for sign in ["+", "-", "\u{2212}", "\u{2013}", "plus ", "negative "] {
      for brackets in [" (<sign>)", "(<sign>)", " ( <sign> )", " [<sign>]", " \{<sign>}"] {
        text = wording.replace("<size>", size + brackets.replace("<sign>", sign.trim()))
        expect (text, stated_in(text)) == (text, stated_in("offset {sign}{size}"))
      }
    }
  }
}

// Ways to give a direction, as a <word>, a <sign> or both.
const direction_wordings: List<Text> = [
  "offset is <size> <word>",
  "Offset: <size> <word>.",
  "(shift <size> <word>) tonight",
  "offset of <size>, <word>.",
  "a <size> offset, <word>.",
  "\"offset <size> <word>\" he said",
  "a <word> (<sign>) <size> offset",
  "a <word>(<sign>) <size> shift",
  "a <word> [<sign>] offset of <size>",
  "a <size> <word> (<sign>) offset",
  "a (<sign>) <size> offset",
  "a <word>-<size> offset",
  "the offset is <word>-<size> these days",
  "the offset is <word> (<sign>) <size> these days",
  "Offset: <word>-<size>.",
]

test "a direction states the same wherever it's written" {
  wording = each(direction_wordings)
  for (word, sign) in [("minus", "-"), ("Negative", "\u{2212}"), ("plus", "+"), ("positive", "+")] {
    for size in ["600", "600 kHz", "600k", "5 MHz", "0.6", "5"] {
      // With no unit, only 600 is a size in front of a direction.
      if wording.starts_with("a <size>") and size is "0.6" | "5" { continue }

      text = wording.replace("<word>", word).replace("<sign>", sign).replace("<size>", size)
      expect (text, stated_in(text)) == (text, stated_in("offset {sign}{size}"))
    }
  }
}

test "a direction may follow both the size and the label, whatever word comes next" {
  expect stated_in("a 600 kHz offset {each("minus", "negative")} from the output")
    == ["minus 600 kHz"]
  expect stated_in("a 600 kHz offset plus a tone") == ["600 kHz"]
}

test "a word after the size isn't a direction if it begins something else" {
  next =
    each("plus a tone", "plus *a* tone", "plus $5", "plus/minus", "minus or plus", ", minus a tone")
  expect stated_in("offset 600 kHz {next}") == ["600 kHz"]
  expect stated_in("offset 600 kHz minus 5 MHz") == ["600 kHz", "minus 5 MHz"]
  expect stated_in("600 kHz offset, minus-shift") == ["600 kHz", "minus"]
}

test "a sign gives no direction unless it's alone, straight after a size that has none" {
  next = each("(+/-)", "(+ tax)", "(+", "(+]", ", (+)", "wide (+)")
  expect stated_in("offset 600 kHz {next}") == ["600 kHz"]
  expect stated_in("{each("offset -600 kHz", "minus offset of 600 kHz")} (+)") == ["minus 600 kHz"]
}

test "everyday uses of plus, shift and dashes aren't claims" {
  paragraph = each(
    "20 members plus 5 guests",
    "plus 600 feet of coax",
    "the night shift",
    "shift 2 starts",
    "146.94 plus 147.00",
    "146.94 plus the 440 machine",
    "146.94 - our main machine",
    "146.94--ours",
    "146.94-146.34",
    "146.94-MHz",
    "-146.94 MHz",
    "500-600",
    "a - 600",
    "+/-600",
    "a surplus 600",
    "146.94 plus or minus 5 kHz",
    "10:00 -0500",
    "-120 dBm",
    "+1",
    "plus 5:30",
    "minus 5°",
    "the offset plus a tone",
    "Items:\n- offset errors",
    "a drift of -2 kHz",
  )
  expect stated_in(paragraph).is_empty()
}
