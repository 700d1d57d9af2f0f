// Whole runs on changes from one tone or offset to another.
import server/scenarios
import /src/main { expect_run }

test "a change to a wrong value is listed, however the old one is written" with scenarios {
  note = """
    K2XYZ changed from a PL of 88.5 to 103.5.

    K2XYZ changed from an 88.5 Hz tone to 107.2.

    K2XYZ changed from PL 88.5 back to 67.

    K2XYZ changed from plus offset to minus.

    K2XYZ changed from +600 to minus.

    The W1ABC tone will change from 100 to 103.5.

    The W1ABC tone is changing to 107.2.

    K2XYZ benefits from a 103.5 Hz tone to keep out noise.
    """
  expected = """
    == Contradictions ==

    notes/2026-03-01.txt (2026-03-01)
      Says "PL of 88.5 to 103.5", but the directory has PL 88.5 for K2XYZ 147.000.
      > K2XYZ changed from a PL of 88.5 to 103.5.

    notes/2026-03-01.txt (2026-03-01)
      Says "88.5 Hz tone to 107.2", but the directory has PL 88.5 for K2XYZ 147.000.
      > K2XYZ changed from an 88.5 Hz tone to 107.2.

    notes/2026-03-01.txt (2026-03-01)
      Says "PL 88.5 back to 67", but the directory has PL 88.5 for K2XYZ 147.000.
      > K2XYZ changed from PL 88.5 back to 67.

    notes/2026-03-01.txt (2026-03-01)
      Says "plus offset to minus", but the directory has plus 600 kHz for K2XYZ 147.000.
      > K2XYZ changed from plus offset to minus.

    notes/2026-03-01.txt (2026-03-01)
      Says "+600 to minus", but the directory has plus 600 kHz for K2XYZ 147.000.
      > K2XYZ changed from +600 to minus.

    notes/2026-03-01.txt (2026-03-01)
      Says "tone will change from 100 to 103.5", but the directory has PL 100.0 for W1ABC 146.940.
      > The W1ABC tone will change from 100 to 103.5.

    notes/2026-03-01.txt (2026-03-01)
      Says "tone is changing to 107.2", but the directory has PL 100.0 for W1ABC 146.940.
      > The W1ABC tone is changing to 107.2.

    notes/2026-03-01.txt (2026-03-01)
      Says "103.5 Hz tone", but the directory has PL 88.5 for K2XYZ 147.000.
      > K2XYZ benefits from a 103.5 Hz tone to keep out noise.

    Claims in 1 document: 8 contradictions, 0 unreadable, 0 correct, 0 not checked.

    """
  expect_run("--notes notes", [("notes/2026-03-01.txt", note)], exit_code: 1, stdout: expected)
}

test "a change to the right value isn't corrected" with scenarios {
  note = """
    K2XYZ changed from a PL of 100 to 88.5.

    K2XYZ changed from a 100 Hz tone to 88.5 Hz.

    K2XYZ changed from the 100 Hz tone to the 88.5 Hz tone.

    K2XYZ changed from PL 100 tone to PL 88.5 tone.

    K2XYZ changed from 100 Hz PL to 88.5.

    K2XYZ changed from PL 100 back to PL 88.5.

    K2XYZ changed from negative offset to positive.

    The K2XYZ tone changes from 100 to 88.5 in June.
    """
  expected = """
    Claims in 1 document: 0 contradictions, 0 unreadable, 8 correct, 0 not checked.

    """
  expect_run("--notes notes", [("notes/2026-03-01.txt", note)], stdout: expected)
}

test "a change is quoted from its old value only if the new one has no label" with scenarios {
  note = """
    K2XYZ switched to PL 103.5 from PL 88.5.

    K2XYZ's 88.5 Hz tone changed to 107.2.

    K2XYZ went from DPL 023 to 88.5.

    K2XYZ went from PL 88.5 to 103.

    K2XYZ went from PL 100 to no tone.

    K2XYZ went from -5 to +5 overnight.

    K2XYZ changed from +5 to -5 last week.

    The K2XYZ tone changed from 146.2 to 88.5.
    """
  expected = """
    == Contradictions ==

    notes/2026-08-01.txt (2026-08-01)
      Says "PL 103.5", but the directory has PL 88.5 for K2XYZ 147.000.
      > K2XYZ switched to PL 103.5 from PL 88.5.

    notes/2026-08-01.txt (2026-08-01)
      Says "88.5 Hz tone changed to 107.2", but the directory has PL 88.5 for K2XYZ 147.000.
      > K2XYZ's 88.5 Hz tone changed to 107.2.

    notes/2026-08-01.txt (2026-08-01)
      Says "+5 to -5", but the directory has plus 600 kHz for K2XYZ 147.000.
      > K2XYZ changed from +5 to -5 last week.

    == Unreadable tones ==

    notes/2026-08-01.txt (2026-08-01)
      Says "PL 88.5 to 103", which can't be read as a tone. The directory has PL 88.5 for K2XYZ 147.000.
      > K2XYZ went from PL 88.5 to 103.

    Claims in 1 document: 3 contradictions, 1 unreadable, 2 correct, 0 not checked.

    """
  expect_run("--notes notes", [("notes/2026-08-01.txt", note)], exit_code: 1, stdout: expected)
}
