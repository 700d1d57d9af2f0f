import ./checker { Checker, checker_for, outcomes, verdicts }

test "the old value in a change isn't corrected, and doesn't hide the new one" {
  expect verdicts("W1ABC's tone changed from PL 88.5 to PL 100.") == ["agrees W1ABC"]
  expect verdicts("W1ABC's tone changed from 146.2 to 103.5.") == ["contradicts W1ABC"]
}

// Ways to write a tone. The bare ones are no claim by themselves.
const labeled_tones: List<Text> = [
  "PL <tone>",
  "a PL of <tone>",
  "PL <tone> Hz",
  "PL <tone> tone",
  "PL-<tone>",
  "PL (<tone>)",
  "a PL set at <tone>",
  "a <tone> Hz tone",
  "<tone> Hz PL",
  "the <tone> Hz sub-audible tone",
  "its old PL tone of <tone>",
  "the usual CTCSS <tone>",
  "a <tone> PL",
  "a <tone> tone",
]

const bare_tones: List<Text> = ["<tone>", "<tone> Hz"]

// Ways to write an offset, whose direction is a <word> or a <sign>.
const labeled_offsets: List<Text> = [
  "<sign>600",
  "<word> 600",
  "<sign>5 MHz",
  "<word> offset",
  "a <word> shift",
  "the old <word> 600 kHz offset",
  "a 5 MHz <word> offset",
  "an offset of <sign>0.6",
  "a <word> (<sign>) offset",
  "a 5 MHz offset",
  "offset 600 kHz (<sign>)",
]

const bare_offsets: List<Text> = ["<word>", "600 kHz", "600 kHz <word>", "<sign>0.6"]

// Ways to join an old value and a new one.
const change_frames: List<Text> = [
  "changed from <old> to <new>",
  "went from <old> back to <new>",
  "will move from <old>, over to <new>",
  "changed from\n<old>\nto\n<new>",
  "switched to <new> from <old>",
]

// Expects just the claim that "LABEL is" makes of the new value, and then the one that follows it.
fn expect_change(against: Checker, frame: Str, before: Str, after: Str, label: Str) {
  text = "W1ABC {frame.replace("<old>", before).replace("<new>", after)}. Use -1.6 MHz."
  expect (text, outcomes(against, text))
    == (text, outcomes(against, "W1ABC {label} is {after}. Use -1.6 MHz."))
}

test "a change of tone is judged by its new value, however each is written" {
  against = checker_for()
  (frame, (first, second)) =
    (each(change_frames), each(("88.5", "100"), ("146.2", "103.5"), ("146.3", "146.2")))
  for old_form in labeled_tones + bare_tones {
    for new_form in labeled_tones + bare_tones {
      // Nothing says that a bare number is a tone if the new one is bare too, or if it's only a
      // frequency.
      if bare_tones.has(old_form) and (bare_tones.has(new_form) or first == "146.3") { continue }

      expect_change(
        against,
        frame,
        old_form.replace("<tone>", first),
        new_form.replace("<tone>", second),
        "PL",
      )
    }
  }
}

test "a change of offset is judged by its new value, however each is written" {
  against = checker_for()
  frame = each(change_frames)
  (first, second) = each((("plus", "+"), ("minus", "-")), (("negative", "-"), ("positive", "+")))
  for old_form in labeled_offsets {
    for new_form in labeled_offsets + bare_offsets {
      before = old_form.replace("<word>", first.0).replace("<sign>", first.1)
      after = new_form.replace("<word>", second.0).replace("<sign>", second.1)
      expect_change(
        against,
        frame,
        before,
        after,
        if bare_offsets.has(new_form) { "offset" } else { "it" },
      )
    }
  }
}

test "a change is judged by its new value, even if the two are equal or either is unreadable" {
  against = checker_for()
  frame = each(
    "tone changed from <old> to <new>",
    "tone changed from <old> to PL <new>",
    "went from PL <old> to <new>",
    "tone changed from PL <old> to PL <new>",
    "went from a <old> Hz tone to a <new> Hz tone",
    "went from PL <old> to <new> Hz tone",
    "went from CTCSS <old> Hz to <new> Hz",
  )
  tones = ["100", "88.5", "146.2", "88"]
  for before in tones {
    for after in tones { expect_change(against, frame, before, after, "PL") }
  }
}

test "a change of offset is judged by its new value, even if the direction stays" {
  against = checker_for()
  (before, after) = (each("plus", "minus"), each("plus", "minus"))
  expect_change(
    against,
    "offset changed from <old> to <new>",
    "{before} 600",
    "{after} 600",
    "offset",
  )
  expect_change(
    against,
    "went from <old> to <new>",
    "{before} 600 kHz",
    "{after} 600 kHz",
    "offset",
  )
  expect_change(against, "went from a <old> shift to a <new> shift", before, after, "offset")
}

test "each form of the verb reads as changed does, after a label or after the old value" {
  against = checker_for()
  verb = each("changed", "changes", "will change", "is changing", "has been changed")
  for before in ["88.5", "146.2", "the old 146.3 Hz", "a PL of 100", "none"] {
    for after in ["100", "103.5", "88"] {
      expect_change(against, "tone {verb} from <old> to <new>", before, after, "PL")
      expect_change(against, "tone for W1ABC {verb} to <new>", before, after, "PL")
    }
  }

  for before in ["PL 100", "PL 146.2", "PL 88.5 tone", "88.5 Hz tone"] {
    for after in ["100", "103.5", "88", "PL 100", "a 103.5 Hz tone"] {
      expect_change(against, "<old> {verb} to <new>", before, after, "PL")
    }
  }

  for after in ["minus", "+600", "plus 5 MHz"] {
    expect_change(
      against,
      "offset {verb} from <old> to <new>",
      "the usual 600 kHz",
      after,
      "offset",
    )
    expect_change(against, "<old> {verb} back to <new>", "+600 offset", after, "offset")
  }
}

test "an old value that's no claim by itself still makes a change" {
  expect verdicts("K2XYZ changed from {each("+0.6", "plus 5")} to {each("minus", "-0.6")} today")
    == ["contradicts K2XYZ"]
  expect verdicts("K2XYZ went from +0.6 to minus last week") == ["contradicts K2XYZ"]
  expect verdicts("K2XYZ went from {each("-5 to +5 overnight", "positive to negative")}").is_empty()
}

test "the old value may come after its repeater's name" {
  change = each(
    "147.000+ to minus",
    "147.000 (+) to 147.000 (-)",
    "K2XYZ's DPL 023 to 025",
    "147.000 PL 100 to 147.000 PL 88.5",
  )
  expect verdicts("It changed from {change}.") == ["contradicts K2XYZ"]
}

test "a bare new tone is of the old one's kind, unless it shows its own" {
  expect verdicts("W1ABC went from DPL 023 to {each("100.0", "100 Hz")}") == ["agrees W1ABC"]
  expect verdicts("K2XYZ went from {each("PL 100 to D023N", "DCS 025 to 023")}") == ["agrees K2XYZ"]
  expect verdicts("W1ABC went from {each("PL 88.5 to 103", "DPL 023 to 89")}")
    == ["unreadable W1ABC"]
}

test "a tone and an offset may change together, or to none" {
  expect verdicts("W1ABC went from PL 88.5 and +600 to {each("PL 100", "100")} and -600.")
    == ["agrees W1ABC", "agrees W1ABC"]
  expect verdicts("W1ABC went from {each("PL 88.5 to no tone", "+600 to simplex")}.").is_empty()
}

test "a claim between from and to stands if no new value follows" {
  said = each("a 103.5 Hz tone", "PL 103.5", "a +600 offset")
  next =
    each("to keep out noise", "to 30 miles", "up to 50 km", "to the 440 machine", "to the hill")
  expect verdicts("W1ABC benefits from {said} {next}.") == ["contradicts W1ABC"]
}

test "there's no change from a tone to an offset, or from one repeater's tone to another's" {
  expect verdicts("W1ABC went from PL 88.5 to plus shift")
    == ["contradicts W1ABC", "contradicts W1ABC"]
  expect verdicts("Go from {each("146.94", "W1ABC")} PL 88.5 to {each("147.0", "K2XYZ")} DPL 023")
    == ["contradicts W1ABC", "agrees K2XYZ"]
  expect verdicts("It went from 146.94 PL 88.5 to 147.0, DPL 023")
    == ["contradicts W1ABC", "agrees K2XYZ"]
  expect verdicts("W1ABC has PL 88.5, and the net changed to 7 pm") == ["contradicts W1ABC"]
}

test "a move to another frequency isn't a change of tone" {
  expect verdicts("W1ABC went from PL 88.5 to 147.000, DPL 023")
    == ["contradicts W1ABC", "agrees K2XYZ"]
  expect verdicts("W1ABC links from 146.2 to the hill, PL 88.5") == ["empty_field N3DEF"]
}
