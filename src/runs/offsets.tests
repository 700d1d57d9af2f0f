// Whole runs on the ways to write an offset, and on numbers that only look like one.
import server/scenarios
import /src/main { expect_run }

test "an offset after its label is checked, whatever comes next" with scenarios {
  note = """
    On K2XYZ the offset is -0.6 at the new site.

    K2XYZ
    Offset: -5
    Location: Water tower

    On W1ABC the shift is plus 0.6 when you call in.
    """
  expected = """
    == Contradictions ==

    notes/2026-05-01.txt (2026-05-01)
      Says "offset is -0.6", but the directory has plus 600 kHz for K2XYZ 147.000.
      > On K2XYZ the offset is -0.6 at the new site.

    notes/2026-05-01.txt (2026-05-01)
      Says "Offset: -5", but the directory has plus 600 kHz for K2XYZ 147.000.
      > K2XYZ Offset: -5 Location: Water tower

    notes/2026-05-01.txt (2026-05-01)
      Says "shift is plus 0.6", but the directory has minus 600 kHz for W1ABC 146.940.
      > On W1ABC the shift is plus 0.6 when you call in.

    Claims in 1 document: 3 contradictions, 0 unreadable, 0 correct, 0 not checked.

    """
  expect_run(
    "--notes notes --all",
    [("notes/2026-05-01.txt", note)],
    exit_code: 1,
    stdout: expected,
  )
}

test "an offset after a frequency or a tone is checked, whatever comes next" with scenarios {
  note = """
    146.940 +0.6 Mt. Tom
    147.000 +0.6 Water tower

    K2XYZ 147.000 PL 88.5 -0.6
    KB0QRS 146.610 PL 131.8 -0.6
    """
  expected = """
    == Contradictions ==

    notes/2026-05-01.txt (2026-05-01)
      Says "+0.6", but the directory has minus 600 kHz for W1ABC 146.940.
      > 146.940 +0.6 Mt. Tom 147.000 +0.6 Water tower

    notes/2026-05-01.txt (2026-05-01)
      Says "-0.6", but the directory has plus 600 kHz for K2XYZ 147.000.
      > K2XYZ 147.000 PL 88.5 -0.6 KB0QRS 146.610 PL 131.8 -0.6

    Claims in 1 document: 2 contradictions, 0 unreadable, 4 correct, 0 not checked.

    """
  expect_run(
    "--notes notes --all",
    [("notes/2026-05-01.txt", note)],
    exit_code: 1,
    stdout: expected,
  )
}

test "a sign in brackets after an offset's size is its direction" with scenarios {
  note = """
    W1ABC: the offset is 600 kHz (+).

    K2XYZ: the offset is 600 kHz (+).
    """
  expected = """
    == Contradictions ==

    notes/2026-05-01.txt (2026-05-01)
      Says "offset is 600 kHz (+)", but the directory has minus 600 kHz for W1ABC 146.940.
      > W1ABC: the offset is 600 kHz (+).

    Claims in 1 document: 1 contradiction, 0 unreadable, 1 correct, 0 not checked.

    """
  expect_run("--notes notes", [("notes/2026-05-01.txt", note)], exit_code: 1, stdout: expected)
}

test "a direction is read after a size, or before brackets or a hyphen" with scenarios {
  note = """
    K2XYZ offset is 600 kHz minus.

    K2XYZ has a negative (-) 600 kHz offset.

    K2XYZ has a minus-600 kHz offset.

    K2XYZ has a minus (-) offset.

    W1ABC offset is 600 kHz plus.

    W1ABC offset is 600 kHz plus a tone.
    """
  expected = """
    == Contradictions ==

    notes/2026-03-01.txt (2026-03-01)
      Says "offset is 600 kHz minus", but the directory has plus 600 kHz for K2XYZ 147.000.
      > K2XYZ offset is 600 kHz minus.

    notes/2026-03-01.txt (2026-03-01)
      Says "negative (-) 600 kHz offset", but the directory has plus 600 kHz for K2XYZ 147.000.
      > K2XYZ has a negative (-) 600 kHz offset.

    notes/2026-03-01.txt (2026-03-01)
      Says "minus-600 kHz offset", but the directory has plus 600 kHz for K2XYZ 147.000.
      > K2XYZ has a minus-600 kHz offset.

    notes/2026-03-01.txt (2026-03-01)
      Says "minus (-) offset", but the directory has plus 600 kHz for K2XYZ 147.000.
      > K2XYZ has a minus (-) offset.

    notes/2026-03-01.txt (2026-03-01)
      Says "offset is 600 kHz plus", but the directory has minus 600 kHz for W1ABC 146.940.
      > W1ABC offset is 600 kHz plus.

    Claims in 1 document: 5 contradictions, 0 unreadable, 1 correct, 0 not checked.

    """
  expect_run("--notes notes", [("notes/2026-03-01.txt", note)], exit_code: 1, stdout: expected)
}

test "a sign may be in brackets or be any short dash, but a long dash only separates"
    with scenarios {
  note = """
    K2XYZ has a (-) 600 kHz offset.

    K2XYZ has a 600 kHz [minus] offset.

    K2XYZ has a 600 kHz offset negative from the output.

    The K2XYZ offset is -600 at night.

    K2XYZ 147.000 –600

    K2XYZ 147.000 −600

    K2XYZ 147.000 —600

    K2XYZ PL – 103.5

    K2XYZ Offset - 600 kHz
    """
  expected = """
    == Contradictions ==

    notes/2026-08-01.txt (2026-08-01)
      Says "(-) 600 kHz offset", but the directory has plus 600 kHz for K2XYZ 147.000.
      > K2XYZ has a (-) 600 kHz offset.

    notes/2026-08-01.txt (2026-08-01)
      Says "600 kHz [minus] offset", but the directory has plus 600 kHz for K2XYZ 147.000.
      > K2XYZ has a 600 kHz [minus] offset.

    notes/2026-08-01.txt (2026-08-01)
      Says "600 kHz offset negative", but the directory has plus 600 kHz for K2XYZ 147.000.
      > K2XYZ has a 600 kHz offset negative from the output.

    notes/2026-08-01.txt (2026-08-01)
      Says "-600", but the directory has plus 600 kHz for K2XYZ 147.000.
      > The K2XYZ offset is -600 at night.

    notes/2026-08-01.txt (2026-08-01)
      Says "–600", but the directory has plus 600 kHz for K2XYZ 147.000.
      > K2XYZ 147.000 –600

    notes/2026-08-01.txt (2026-08-01)
      Says "−600", but the directory has plus 600 kHz for K2XYZ 147.000.
      > K2XYZ 147.000 −600

    notes/2026-08-01.txt (2026-08-01)
      Says "PL – 103.5", but the directory has PL 88.5 for K2XYZ 147.000.
      > K2XYZ PL – 103.5

    Claims in 1 document: 7 contradictions, 0 unreadable, 1 correct, 0 not checked.

    """
  expect_run("--notes notes", [("notes/2026-08-01.txt", note)], exit_code: 1, stdout: expected)
}

// ## Numbers that aren't offsets

test "a signed number that counts something isn't an offset" with scenarios {
  note = """
    K2XYZ thanks the night shift plus 5 guests. It was -5 at the site. It has PL 88.5 plus 5 new batteries. We ran 147.000 +5 watts.
    """
  expected = """
    Claims in 1 document: 0 contradictions, 0 unreadable, 1 correct, 0 not checked.

    """
  expect_run("--notes notes --all", [("notes/2026-05-01.txt", note)], stdout: expected)
}

test "a time zone, a gain or a temperature isn't an offset" with scenarios {
  note = """
    The K2XYZ net is at 8 PM (UTC -5).

    On 147.000, -5 degrees was reported.

    W1ABC 146.940 +5 dB since the move.

    W1ABC 146.940 +5 since the move.
    """
  expected = """
    == Contradictions ==

    notes/2026-05-01.txt (2026-05-01)
      Says "+5", but the directory has minus 600 kHz for W1ABC 146.940.
      > W1ABC 146.940 +5 since the move.

    Claims in 1 document: 1 contradiction, 0 unreadable, 0 correct, 0 not checked.

    """
  expect_run("--notes notes", [("notes/2026-05-01.txt", note)], exit_code: 1, stdout: expected)
}

test "a gain or a signal level isn't an offset" with scenarios {
  note = """
    K2XYZ 147.000 +5 dBd gain

    K2XYZ 147.000 +5 dBi gain

    K2XYZ 147.000 -5 dBm
    """
  expected = "Claims in 1 document: 0 contradictions, 0 unreadable, 0 correct, 0 not checked.\n"
  expect_run("--notes notes", [("notes/2026-03-01.txt", note)], stdout: expected)
}
