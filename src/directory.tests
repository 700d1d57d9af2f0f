fn of_rows(rows: Str) -> Directory { read("call sign,frequency,offset,tone\n{rows}") }

fn refusal(text: Str) -> Text {
  _ = read(text) catch e { return e.message }
  "accepted"
}

fn names(repeaters: [Repeater]) -> List<Text> { repeaters.map(repeater => repeater.name()) }

test "a row is read into a repeater" {
  expect of_rows("W1ABC/R, 146.94 MHz ,-600,PL 100").by_call_sign["W1ABC"] == [
    Repeater {
      call_sign: "W1ABC/R",
      output: 146.94,
      offset: Offset { direction: :minus, size: 0.6 },
      access: :needs(:pl("100.0")),
    },
  ]
}

test "an empty cell states nothing, and an empty row is skipped" {
  expect of_rows("W1ABC,,,\n,,,\n").by_call_sign.values() == [[Repeater { call_sign: "W1ABC" }]]
}

test "a tone cell may have a label, or say that there's no tone" {
  expect read_access(each("023", "D023N", "DPL 023", "DCS023")) == :needs(:dpl("023"))
  expect read_access(each("None", "CSQ")) == :open
}

test "columns are found by heading, whatever else a spreadsheet adds" {
  directory =
    read("\u{feff}PL;Site;Output (MHz);Notes;Shift;Callsign\r\n88.5;Hill;147;;+;K2XYZ\r\n")
  expect names(directory.on_frequency(147.0)) == ["K2XYZ 147.000"]
}

test "repeaters may share a call sign or a frequency" {
  directory = of_rows("W1ABC,146.94,,\nW1ABC,444.5,,\nK2XYZ,146.940,,")
  expect names(directory.by_call_sign["W1ABC"]) == ["W1ABC 146.940", "W1ABC 444.500"]
  expect names(directory.on_frequency(146.94)) == ["W1ABC 146.940", "K2XYZ 146.940"]
}

test "an input frequency names its repeater, unless it's another's output" {
  directory = of_rows("W1ABC,146.94,-600,\nK2XYZ,147.0,+600,\nN3DEF,147.6,,")
  expect names(directory.on_frequency(146.34)) == ["W1ABC 146.940"]
  expect names(directory.on_frequency(147.6)) == ["N3DEF 147.600"]
  expect directory.on_frequency(146.52).is_empty()
}

test "a bad directory is refused, with the place" {
  headings = "call,frequency,offset,tone\n"
  expect refusal("") == `the first row has no "call sign" heading`
  expect refusal("call,frequency,tone\n") == `the first row has no "offset" heading`
  expect refusal("{headings}W1ABC,,,\nK2XYZ,,,23")
    == `line 3: can't read the tone "23". Write it like 100.0, D023 or none`
  expect refusal("{headings}hill,,,").starts_with("line 2: can't read the call sign")
  expect refusal("{headings}W1ABC,2m,,").starts_with("line 2: can't read the frequency")
  expect refusal("{headings}W1ABC,,up,").starts_with("line 2: can't read the offset")
  expect refusal("{headings},,-,100") == "line 2: a repeater needs a call sign or a frequency"
  expect refusal("{headings}W1ABC,146.94").contains("line 2")
}

const call_signs: List<Text> = ["K1A", "W1AW", "K2XYZ", "kbØqrs", "2E0XYZ", "GB100RSGB", "WQAB123"]

test "two different call signs in a cell are refused, whatever stands between them" {
  between = each("/", "/R/", "-", " ", ", ", " & ", " or ", " (", ";", "\n", "\u{a0}", "\u{2013}")
  for first in call_signs {
    for second in call_signs.filter(other => other != first) {
      name = "{first}{between}{second}"
      expect refusal("call,frequency,offset,tone\n\"{name}\",146.94,,")
        == "line 2: can't read the call sign \"{name}\". There's more than one, so give each its own row"
    }
  }
}

test "one call sign is read with any prefix or suffix, or written twice" {
  name = each(
    "W0ABC/R",
    "VE3/W0ABC",
    "W0ABC/KH6",
    "5B4/W0ABC/4",
    "W0ABC-10",
    "W0ABC 2m",
    "W0ABC 70cm",
    "W0ABC P25",
    "W0ABC/wØabc",
  )
  expect of_rows("{name},146.94,,").by_call_sign.keys() == ["W0ABC"]
}

test "a row is filed under its call sign, whatever band or prefix is beside it" (number: u16) {
  others = ["#MHz", "#GHz", "#cm", "#m", "#meter", "VE3", "5B4", "KH6", "Site2", "P25"]
  for name in call_signs {
    for other in others.map(each => each.replace("#", "{number}")) {
      for between in [" ", "/", "-"] {
        for text in ["{name}{between}{other}", "{other}{between}{name}"] {
          expect (text, of_rows("{text},146.94,,").by_call_sign.keys())
            == (text, [call_sign.normalize(name)])
        }
      }
    }
  }
}

// ## Rows with dates

const dated_headings = "call,frequency,offset,tone,first day,last day"

test "a row is named with its dates, in the directory's order" {
  rows = """
    K2XYZ,147,,,2026-06-01,
    K2XYZ,147,,,,
    ,147,,, 2020-01-01 ,2024-02-29
    K2XYZ,147,,,,2026-05-31
    K2XYZ,,,,2026-06-01,2026-06-01
    ,,,,,
    """
  directory = read("{dated_headings}\n{rows}")
  expect names(directory.on_frequency(147.0)) == [
    "K2XYZ 147.000 (from 2026-06-01)",
    "K2XYZ 147.000",
    "147.000 (from 2020-01-01 until 2024-02-29)",
    "K2XYZ 147.000 (until 2026-05-31)",
  ]
  expect names(directory.by_call_sign["K2XYZ"]).last() == "K2XYZ (from 2026-06-01 until 2026-06-01)"
}

test "either column of days may stand alone, under a loosely written heading" {
  (which, word) = each(("first", "from"), ("Last", "until"))
  heading = each("{which} day", "{which}_Day", " {which.upper_ascii()}DAY (YYYY-MM-DD)")
  directory = read("{heading},call,frequency,offset,tone\n2026-06-01,K2XYZ,,,")
  expect names(directory.by_call_sign["K2XYZ"]) == ["K2XYZ ({word} 2026-06-01)"]
}

test "a day that isn't a real date written YYYY-MM-DD is refused" {
  day = each(
    "2026-02-29",
    "2026-13-01",
    "2026-6-1",
    "6/1/2026",
    "20260601",
    "2026-06-01 12:00",
    "-",
  )
  expect refusal("{dated_headings}\nK2XYZ,,,,{day},")
    == "line 2: can't read the first day \"{day}\". Write it like 2026-06-01"
  expect refusal("{dated_headings}\nK2XYZ,,,,,{day}")
    == "line 2: can't read the last day \"{day}\". Write it like 2026-05-31"
}

test "a row that has only a date isn't skipped as an empty one" {
  expect refusal("{dated_headings}\n,,,,{each("2026-06-01,", ",2026-06-01", "soon,")}")
    == "line 2: a repeater needs a call sign or a frequency"
}
