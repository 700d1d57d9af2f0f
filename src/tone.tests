test "a table value is read with or without its zeros and its unit" {
  expect read(each("100", "100.0", "100.00", "100Hz", "100.0 hz"), each(Kind.pl, Kind.either))
    == :pl("100.0")
  expect read("88.50", :pl) == :pl("88.5")
}

test "the table has 50 rising values, and each reads as itself" {
  expect standard_tones.size == 50
  expect standard_tones.filter_map(hertz => hertz.to_float()).is_sorted()
  for hertz in standard_tones { expect read(hertz, :pl) == :pl(hertz) }
}

test "a code is three octal digits" {
  expect read(each("023", "D023", "d023n", "023N"), each(Kind.dpl, Kind.either)) == :dpl("023")
  expect List.filled_by(1000, n => n.zero_pad(3)).count(code => read(code, :dpl) is not none) == 512
}

test "a number that is both a table value and a code goes by its label" {
  expect read("123", :either) == :pl("123.0")
  expect read("123", :dpl) == :dpl("123")
}

test "anything else is unreadable" {
  value = each("", "88", "88.6", "88,5", "100.", "1000", "0100", "23", "089", "O23", "023I", "1A")
  expect read(value, each(Kind.all)) is none
}

test "a value of one kind isn't read under the other's label" {
  expect read(each("023", "131", "D023"), :pl) is none
  expect read(each("88.5", "100 Hz"), :dpl) is none
  expect read("440 Hz", :either) is none
}
