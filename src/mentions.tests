import ./forms
import ./frequency
import ./paragraphs { Paragraph }

const rows = """
  call,frequency,offset,tone
  W1ABC,146.94,-600,
  W1ABC,444.5,,
  K0XYZ,146.94,,
  N3DEF,,,
  GB3AA,70.45,,
  """

// Returns each mention as the names of its repeaters, joined by "or".
fn named_in(paragraph: Str) -> List<Text> {
  listed = directory.read(rows)
  tokens = forms.separate_fields(Tokens(Paragraph { text: paragraph }, listed))
  find(tokens, cues.Finder(listed).find(paragraph, tokens), listed)
    .map(mention => mention.repeaters.map(repeater => repeater.name()).join(" or "))
}

test "a call sign is found however it's written" {
  expect named_in(
    each("K0XYZ", "(k0xyz)", "KØXYZ/R", "the K0XYZ repeater", "K0XYZ's", "K0XYZ. Net")
  ) == ["K0XYZ 146.940"]
}

test "a call sign isn't found inside a word or an address" {
  expect named_in(each("AK0XYZ", "K0XYZA", "k0xyz@example.org", "www.k0xyz.org")).is_empty()
}

test "only a whole word makes an unlisted call sign a repeater" (letters: List<u8>) {
  more = letters.map(pick => "{Char('a' + pick % 26)}").join("")
  for label in ["PL", "CTCSS", "DPL", "DCS", "DTCS", "tone", "offset", "shift"] {
    expect named_in("{label}{more} for K9ZZZ").is_empty() == (more is not "" | "s")
  }

  for word in ["repeater", "machine"] {
    expect named_in("K9ZZZ {word}{more}").is_empty() == (more is not "" | "s")
  }

  expect named_in("K9ZZZ/r{more}").is_empty()
    == (more is not "" | "pt" | "ptr" | "epeater" | "epeaters")
}

test "a cue doesn't hide a call sign that overlaps it" {
  listed = directory.read("call,frequency,offset,tone\nRA3AA,,,")
  tokens = Tokens(Paragraph { text: "146.94/RA3AA" }, listed)
  expect find(tokens, cues.Finder(listed).find("146.94/RA3AA", tokens), listed).last()?.at == 2
}

const addresses: List<Text> = [
  "<name>@example.org", "bob@<name>.us", "<name>.bob@example.ca", "<name>+club@example.org",
  "bob_<name>@example.org", "<name>.radio", "WWW.<name>.ORG", "<name>-club.org.uk",
  "qrz.com/db/<name>", "https://example.org/?call=<name>&page=2", "HTTP://10.0.0.1/<name>/INDEX",
]

test "nothing in an address is a mention, and the names around it still are" {
  (opening, closing) = each((" ", " "), (" (", ") "), ("<", ">"), (": ", ". "), (" ", ","))
  for address in addresses {
    for name in ["K0XYZ", "k0xyz", "444.500", "147.330", "k9zzz/r"] {
      if name.has('/') and not address.has('/') { continue }
      text = "N3DEF{opening}{address.replace("<name>", name)}{closing}GB3AA"
      expect (text, named_in(text)) == (text, ["N3DEF", "GB3AA 70.450"])
    }
  }
}

test "an address holds no mention, even where the words around it call for a repeater" {
  around = each(
    "tone for <address>",
    "offset on <address>",
    "<address> repeater",
    "<address>'s 2m machine",
    "repeater <address>",
  )
  for address in addresses {
    text = around.replace("<address>", address.replace("<name>", "K9ZZZ"))
    expect (text, named_in(text)) == (text, [])
  }
}

test "a name with no space after it isn't taken for an address" {
  next = each(".The net", "...and", ".PL 100", ".pl 100", "/R.", "@146.94", ":https://example.org")
  expect named_in("K0XYZ{next}").first() == "K0XYZ 146.940"
}

test "a frequency is found however it's written, even outside the usual bands" {
  expect named_in(each("444.5", "on 444.500.", "444.50MHz")) == ["W1ABC 444.500"]
  expect named_in("70.450") == ["GB3AA 70.450"]
  expect named_in(each("1444.5", "$444.50", "444", "70.46", "3.444.5")).is_empty()
}

test "a number in a band is no mention where it's a price or a measure" (hundredths: u8) {
  for (low, _) in frequency.bands {
    number = "{low}.{(hundredths % 100).zero_pad(2)}"
    for form in [
      "$<number>", "£<number>", "€ <number>", "$1,<number>", "<number>%", "<number>°",
      "<number> dollars", "<number> feet", "<number> ft.", "<number>-foot", "<number> meters",
      "<number> miles", "<number> watts", "<number> volts", "<number> ohms",
    ] {
      expect (form, named_in(form.replace("<number>", number))) == (form, [])
    }

    for form in [
      "<number> Ft. Worth",
      "<number> members",
      "<number>0 ft worth",
      "PL 100,<number>",
      "$5, <number>",
      "<number> - feet first",
    ] {
      expect (form, named_in(form.replace("<number>", number)).size) == (form, 1)
    }
  }
}

test "a name that's shared could mean any of its repeaters" {
  expect named_in("W1ABC") == ["W1ABC 146.940 or W1ABC 444.500"]
  expect named_in("W1ABC is near 146.94").last() == "W1ABC 146.940 or K0XYZ 146.940"
}

test "a call sign and a frequency together pick one repeater" {
  paragraph = each("W1ABC 146.94", "146.94 MHz (W1ABC)", "W1ABC/R on 146.94", "146.94/146.34")
  expect named_in(paragraph).last() == "W1ABC 146.940"
  expect named_in("N3DEF 147.33").last() == "N3DEF"
}

test "if a call sign and a frequency share no repeater, the nearer one counts" {
  expect named_in("K0XYZ, 444.5").last() == "W1ABC 444.500"
}

test "a repeater that isn't listed is a mention of nothing" {
  expect named_in(each("147.33", "the K9ZZZ machine", "K9ZZZ/R", "the tone on K9ZZZ")) == [""]
  expect named_in("W1ABC 147.33").last() == ""
}

test "a member's call sign or an unknown input isn't a mention" {
  expect named_in(each("444.5, says K9ZZZ", "444.5/449.5", "444.5 (input: 449.5)")).size == 1
}
