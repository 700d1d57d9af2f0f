test "an offset is the same in either unit" {
  value = each("-600", "-0.6", "-.600", "- 600 kHz", "-0.6MHz", "Minus 600", "\u{2212}600")
  expect read(value) == Offset { direction: :minus, size: 0.6 }
  expect read(each("+5", "+5000", "plus 5 MHz")) == Offset { direction: :plus, size: 5 }
}

test "an offset may give just one half, or neither" {
  expect read("+") == Offset { direction: :plus }
  expect read("0.6") == Offset { size: 0.6 }
  expect read("") == Offset {}
}

test "an offset of zero is simplex" {
  expect read(each("0", "+0.000", "Simplex", "none")) == Offset { direction: :simplex, size: 0 }
}

test "other values aren't offsets" {
  expect read(each("+-600", "600 Hz", "kHz", "sideways", "1e3")) is none
}

test "an offset is shown in the unit that people use" {
  expect "{Offset { direction: :minus, size: 0.6 }}" == "minus 600 kHz"
  expect "{Offset { size: 7.6 }}" == "7.6 MHz"
  expect "{Offset { direction: :plus }}" == "plus"
}

test "the input is known only if the whole offset is" {
  expect Offset { direction: :minus, size: 0.6 }.input_for(146.94) == 146.34
  expect Offset { direction: :minus }.input_for(146.94) is none
}
