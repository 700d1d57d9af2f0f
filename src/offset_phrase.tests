import ./checker { checker_for, verdicts, wrong_offsets }

// The words that lead up to an offset of K2XYZ, which is plus 600. Only some take a sign in words.
table Lead     | text: Str                  | takes_words: Bool {
  offset       | "offset"                   | false
  shift        | "shift"                    | false
  colon        | "Offset:"                  | true
  linked       | "the shift is now"         | true
  set_at       | "the offset is set at"     | true
  with_subject | "the offset for K2XYZ is"  | true
  with_pair    | "shift on K2XYZ at 147.0:" | true
  after_claim  | "the plus offset is"       | true
  frequency    | "147.000"                  | false
  megahertz    | "147.0 MHz"                | false
  tone         | "PL 88.5"                  | false
  hertz        | "88.5 Hz tone"             | false
  tone_first   | "88.5 PL"                  | false
  any_tone     | "88.5 tone"                | false
  both_sides   | "PL 88.5 tone"             | false
  sub_audible  | "88.5 Hz subaudible tone"  | false
  described    | "PL 88.5 sub-audible tone" | false
  access       | "PL 88.5 access tone"      | false
  code         | "023 DCS"                  | false
  unreadable   | "PL 88"                    | false
}

table UsualSize | text: Str | stated: Str {
  tenths        | "0.6"     | "600 kHz"
  no_zero       | ".5"      | "500 kHz"
  thousandths   | "0.900"   | "900 kHz"
  six_hundred   | "600"     | "600 kHz"
  five_hundred  | "500"     | "500 kHz"
  one_six       | "1.6"     | "1.6 MHz"
  five          | "5"       | "5 MHz"
  seven_six     | "7.6"     | "7.6 MHz"
}

const continuations: List<Text> = [
  "",
  ".",
  " at the new site",
  " Mt. Tom",
  " guests",
  " 7 days a week",
  " W1ABC",
  "/100.0",
  ",W1ABC",
  "\nLocation: Water tower",
  "\n146.940 PL 100",
  "\nW1ABC 146.940",
  "\n$5 dues",
  "\nMembers: 40",
  "\nMore next month.",
]

test "a wrong offset in a plain form is listed, whatever comes next" (lead: Lead, size: UsualSize) {
  minus_signs: List<Text> = if lead.takes_words {
    ["-", "\u{2212}", "minus "]
  } else {
    ["-", "\u{2013}"]
  }

  for gap in [" ", "\n", ", ", " (", " ["] {
    for sign in minus_signs {
      text = "K2XYZ {lead.text}{gap}{sign}{size.text}"
      for next in continuations {
        expect (text + next, wrong_offsets(text + next)) == (text + next, ["minus {size.stated}"])
      }
    }
  }
}

test "a word that describes a tone doesn't hide the offset after it" {
  expect wrong_offsets("K2XYZ has a PL 88.5 sub-audible tone, -0.6 from Mt. Tom")
    == ["minus 600 kHz"]
}

test "a direction after the size has to be on its line, and plus has to end its words" {
  word = each("minus", "negative", "positive", "plus")
  expect verdicts("W1ABC offset 600 kHz\n{word}.") == ["agrees W1ABC"]
  expect verdicts("K2XYZ offset 600 kHz\n{word}.") == ["agrees K2XYZ"]
  expect wrong_offsets("W1ABC offset 5 MHz {word}\nand on") == wrong_offsets("W1ABC {word} 5 MHz")
  expect (wrong_offsets("W1ABC offset 5 MHz {word} and on") == ["5 MHz"]) == (word == "plus")
}

test "a signed number is no offset if it counts something" (lead: Lead) {
  next = each(" feet", "\nwatts", " Members", " more", "%", "°", ":30", "-10", "/8 wave")
  expect wrong_offsets("K2XYZ {lead.text} -5{next}").is_empty()
}

test "decibels and degrees rule out an offset of any size" (lead: Lead, size: UsualSize) {
  units = [
    " dB", "dB", " DB", "\ndB", " dBd", "dBd", " dBi", " DBI", " dBm", "\ndBm", " degrees",
    " Degrees F", "\ndegrees",
  ]
  for unit in units {
    for sign in [" -", ", \u{2212}", " (minus "] {
      text = "K2XYZ {lead.text}{sign}{size.text}{unit}"
      expect (text, wrong_offsets(text)) == (text, [])
    }
  }
}

test "a level in decibels is no direction, even if its number is a tone's" {
  text = "K2XYZ {each("147.000", "147.000,", "offset")} -{each("67", "88.5", "100", "123")}"
  expect verdicts("{text} {each("dB", "dBm", "dBd", "dBi")}").is_empty()
}

test "a time zone is no offset, whatever comes next" (size: UsualSize) {
  against = checker_for()
  for zone in ["UTC", "(gmt"] {
    for sign in ["+", "-", " +", " -", "\n\u{2212}", " \u{2013}", " minus ", " + "] {
      for next in ["", ")", ".", " and on", " offset", " shift"] {
        text = "K2XYZ meets at 8 PM {zone}{sign}{size.text}{next}"
        expect (text, against.check(text).size) == (text, 0)
      }
    }
  }
}

test "an offset near a time zone is still one if it has a unit, or isn't straight after it" {
  wording = each("UTC -5 MHz", "UTC, -5", "UTC offset -5", "UTC +1, offset -5", "UTC. It was -5.")
  expect wrong_offsets("K2XYZ meets at 8 PM {wording}") == ["minus 5 MHz"]
}
