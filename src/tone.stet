// Access tones, and the rule for which written values count as one.

// The 50 CTCSS tones, in hertz.
const standard_tones: List<Text> = [
  "67.0", "69.3", "71.9", "74.4", "77.0", "79.7", "82.5", "85.4", "88.5", "91.5",
  "94.8", "97.4", "100.0", "103.5", "107.2", "110.9", "114.8", "118.8", "123.0", "127.3",
  "131.8", "136.5", "141.3", "146.2", "151.4", "156.7", "159.8", "162.2", "165.5", "167.9",
  "171.3", "173.8", "177.3", "179.9", "183.5", "186.2", "189.9", "192.8", "196.6", "199.5",
  "203.5", "206.5", "210.7", "218.1", "225.7", "229.1", "233.6", "241.8", "250.3", "254.1",
]

// Each tone has just one spelling here, so that `==` compares tones.
pub type Tone = pl(hertz: Text) | dpl(code: Text)

pub Tone is Shown {
  fn text(self) -> Text {
    match self {
      :pl(hertz) => "PL {hertz}"
      :dpl(code) => "DPL {code}"
    }
  }
}

// The kind of tone that the words around a value call for.
pub type Kind = pl | dpl | either

// The words that introduce a tone, in lower case.
pub const labels: Map<Text, Kind> = Map.of_pairs([
  ("pl", Kind.pl),
  ("ctcss", Kind.pl),
  ("dpl", Kind.dpl),
  ("dcs", Kind.dpl),
  ("dtcs", Kind.dpl),
  ("tone", Kind.either),
])

// Whether `digits` is a way to write a table's value, as 100, 100.0 and 100.00 are for 100.0.
fn spells(digits: Str, hertz: Str) -> Bool {
  digits == hertz or hertz.strip_suffix(".0") == digits or digits.strip_suffix("0") == hertz
}

spec fn is_same_number(digits: [u8], hertz: [u8]) -> Bool {
  digits == hertz or digits + ".0".bytes == hertz or digits == hertz + "0".bytes
}

spec fn is_octal_code(digits: Str) -> Bool {
  digits.size == 3 and every digit in digits.bytes { '0' <= digit <= '7' }
}

// Reads a bare number. 100 and 123 are both a table value and a code, and the table wins.
fn read_digits(digits: Str, kind: Kind) -> Tone? {
  claim if result is some(:pl(hertz)) {
    kind != :dpl and standard_tones.has(hertz) and is_same_number(digits.bytes, hertz.bytes)
  }

  claim if result is some(:dpl(code)) { kind != :pl and is_octal_code(code) and code == digits }
  claim if kind != :dpl
      and any hertz in standard_tones { is_same_number(digits.bytes, hertz.bytes) } {
    result is some(:pl(_))
  }

  claim if kind != :pl and is_octal_code(digits) { result is not none }

  if kind != :dpl and standard_tones.first_where(each => spells(digits, each)) is some(hertz) {
    return :pl(hertz)
  }

  if kind != :pl and digits.size == 3 and digits.bytes.all(digit => digit is '0'..='7') {
    return :dpl(digits)
  }

  none
}

pub spec fn Tone.is_standard(self) -> Bool {
  match self {
    :pl(hertz) => standard_tones.has(hertz)
    :dpl(code) => is_octal_code(code)
  }
}

// Whether `lower`, a value in lower case, is a way to write this tone under a label of that kind.
pub spec fn Tone.is_written_as(self, lower: [u8], kind: Kind) -> Bool {
  match self {
    :pl(hertz) => {
      digits = if lower.ends_with("hz") { lower[..lower.size - 2].trim() } else { lower }
      kind != :dpl and is_same_number(digits, hertz.bytes)
    }
    :dpl(code) => kind != :pl
      and (lower == code.bytes
        or lower == "d".bytes + code.bytes
        or lower == code.bytes + "n".bytes
        or lower == "d".bytes + code.bytes + "n".bytes)
  }
}

// Reads a value such as "88.5", "100 Hz", "023" or "D023N". Returns none if it's unreadable.
pub fn read(value: Str, kind: Kind) -> Tone? {
  claim if result is some(tone) {
    tone.is_standard() and tone.is_written_as(value.lower_ascii().bytes, kind)
  }

  // Every way to write a tone is read as that tone. If it could be either kind, the table wins.
  claim every tone: Tone {
    if tone.is_standard() and tone.is_written_as(value.lower_ascii().bytes, kind) {
      result == tone or (tone is :dpl(_) and result is some(:pl(_)))
    }
  }

  lower = value.lower_ascii()
  if lower.strip_suffix("hz") is some(digits) {
    return if kind == :dpl { none } else { read_digits(digits.trim(), :pl) }
  }

  // Radios show a code as D023N, where N means that it isn't inverted.
  code = lower.trim_prefix("d").trim_suffix("n")
  if code != lower {
    return if kind == :pl { none } else { read_digits(code, :dpl) }
  }

  read_digits(lower, kind)
}
