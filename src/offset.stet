// A repeater's offset: how far its input is from its output, and in which direction.
import ./frequency { Megahertz }

pub type Direction = plus | minus | simplex

// Either half may be unstated, as in "minus shift" or "600 kHz offset".
pub data Offset { direction: Direction? = none, size: Megahertz? = none }

pub type Unit = khz | mhz

pub Offset is Shown {
  fn text(self) -> Text {
    if @direction is some(:simplex) { return "simplex" }
    words: List<Text> = [@direction?.name else "", @size.map(size => show_size(size)) else ""]
    words.join(" ").trim()
  }
}

fn show_size(size: Megahertz) -> Text {
  if size >= 1 { return "{size.text().without_trailing_zeros()} MHz" }
  "{(size * 1000).text().without_trailing_zeros()} kHz"
}

pub const labels: List<Text> = ["offset", "shift"]

// The signs and words for a direction, in lower case. Word processors turn - into a dash.
pub const signs: Map<Text, Direction> = Map.of_pairs([
  ("+", Direction.plus),
  ("plus", Direction.plus),
  ("positive", Direction.plus),
  ("-", Direction.minus),
  ("\u{2212}", Direction.minus),
  ("\u{2013}", Direction.minus),
  ("minus", Direction.minus),
  ("negative", Direction.minus),
])

// Reads an offset's size. With no unit, 600 means kilohertz, while 0.6 and 5 mean megahertz.
pub fn read_size(digits: Str, unit: Unit?) -> Megahertz? {
  number = try frequency.read(digits)
  match unit else if number >= 100 { Unit.khz } else { Unit.mhz } {
    :khz => number.div(1000, :half_even)
    :mhz => number
  }
}

// Reads a value that's nothing but an offset, such as "-0.6", "+5 MHz", "minus" or "simplex".
pub fn read(value: Str) -> Offset? {
  claim if value.is_empty() { result == Offset {} }

  lower = value.lower_ascii()
  if lower is "simplex" | "none" { return Offset { direction: :simplex, size: 0 } }

  var direction: Direction? = none, rest: Str = lower
  for sign, meaning in signs {
    if lower.strip_prefix(sign) is some(after) {
      direction = meaning
      rest = after.trim()
    }
  }

  if rest.is_empty() { return Offset { direction } }

  unit = Unit.all.first_where(each => rest.ends_with(each.name))
  size = try read_size(rest.trim_suffix(unit?.name else "").trim(), unit)
  Offset { direction: if size == 0 { :simplex } else { direction }, size }
}

// Returns the frequency that a repeater listens on, if the offset says enough to tell.
pub fn Offset.input_for(self, output: Megahertz) -> Megahertz? {
  match try @direction {
    :plus => output.checked_add(try @size)
    :minus => output.checked_sub(try @size)
    :simplex => output
  }
}
