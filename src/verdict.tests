const pl_100 = Repeater { access: :needs(:pl("100.0")) }
const pl_88 = Repeater { access: :needs(:pl("88.5")) }

fn judge_offset(stated: Str, stored: Str) -> Verdict {
  judge(:offset(offset.read(stated) else panic("it's an offset")), [
    Repeater { offset: offset.read(stored) else panic("it's an offset") },
  ])
}

test "a tone is compared with the stored one" {
  expect judge(:tone(:pl("100.0")), [pl_100]) == :agrees
  expect judge(:tone(:pl("88.5")), [pl_100]) == :contradicts
  expect judge(:tone(:dpl("100")), [pl_100]) == :contradicts
  expect judge(:tone(:pl("88.5")), [Repeater { access: :open }]) == :contradicts
  expect judge(:tone(:pl("88.5")), [Repeater {}]) == :empty_field
}

test "each half of an offset is compared only if both sides give it" {
  expect judge_offset(each("minus", "600", "-600"), each("-600", "-0.6")) == :agrees
  expect judge_offset("-5", each("-", "5")) == :agrees
  expect judge_offset(each("plus", "+600", "-5", "5"), each("-600", "simplex")) == :contradicts
  expect judge_offset("minus", each("", "600")) == :empty_field
  expect judge_offset("600", "+") == :empty_field
}

test "a statement has to be wrong for every repeater that it could be about" {
  expect judge(:tone(:pl("88.5")), [pl_100, pl_88]) == :agrees
  expect judge(:tone(:pl("67.0")), [pl_100, pl_88]) == :contradicts
  expect judge(:tone(:pl("67.0")), [pl_100, Repeater {}]) == :empty_field
  expect judge(:tone(:pl("67.0")), []) == :no_repeater
}

test "an unreadable tone is reported even with no repeater" {
  expect judge(:unreadable_tone, [pl_100]) == :unreadable
  expect judge(:unreadable_tone, []) == :unreadable
}
