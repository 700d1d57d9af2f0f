// Frequencies and the sizes of offsets, held exactly.

pub type Megahertz = Decimal(6)

// The bands that have repeaters: 10 m to 23 cm, and GMRS. Each is from the first number of
// megahertz up to, but not including, the second.
pub const bands: List<(Int, Int)> = [
  (29, 30),
  (51, 54),
  (144, 148),
  (222, 225),
  (420, 450),
  (462, 468),
  (902, 928),
  (1240, 1300),
]

// Reads digits with at most one point, such as 146.94 or .6. It accepts no sign or exponent.
pub fn read(digits: Str) -> Megahertz? {
  if not digits.bytes.all(byte => byte.is_digit() or byte == '.') { return none }
  Megahertz.read(digits)
}

pub fn is_in_a_band(frequency: Megahertz) -> Bool {
  bands.any(((low, high)) => low <= frequency.to_int(:down) < high)
}

// Writes a frequency with three decimal places, or more if it needs them, as in 146.940.
pub fn show(frequency: Megahertz) -> Text {
  frequency.text().trim_suffix("0").trim_suffix("0").trim_suffix("0")
}

test "a frequency is the same however many zeros follow it" {
  expect read(each("146.94", "146.940", "146.9400000")) == 146.94
  expect read(each("", ".", "-146.94", "1e2", "1.2.3", "146,94", "99999999999999999999")) is none
}

test "a frequency is shown to the kilohertz at least" {
  expect show(147.0) == "147.000"
  expect show(446.00625) == "446.00625"
}

test "the bands include their lower edge only" {
  expect is_in_a_band(144.0) and is_in_a_band(147.999)
  expect not is_in_a_band(143.999) and not is_in_a_band(148.0)
}
