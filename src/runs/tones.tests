// Whole runs on the ways to write a tone.
import server/scenarios
import /src/main { expect_run }

test "a tone is found with its unit in brackets, as sub-audible, and after a long dash"
    with scenarios {
  note = """
    W1ABC
    Tone (Hz): 103.5

    W1ABC needs a 103.5 Hz sub-audible tone.

    W1ABC PL — 103.5

    K2XYZ needs an 88.5 Hz subaudible tone.
    """
  expected = """
    == Contradictions ==

    notes/2026-05-01.txt (2026-05-01)
      Says "Tone (Hz): 103.5", but the directory has PL 100.0 for W1ABC 146.940.
      > W1ABC Tone (Hz): 103.5

    notes/2026-05-01.txt (2026-05-01)
      Says "103.5 Hz sub-audible tone", but the directory has PL 100.0 for W1ABC 146.940.
      > W1ABC needs a 103.5 Hz sub-audible tone.

    notes/2026-05-01.txt (2026-05-01)
      Says "PL — 103.5", but the directory has PL 100.0 for W1ABC 146.940.
      > W1ABC PL — 103.5

    Claims in 1 document: 3 contradictions, 0 unreadable, 1 correct, 0 not checked.

    """
  expect_run("--notes notes", [("notes/2026-05-01.txt", note)], exit_code: 1, stdout: expected)
}

test "a number after a tone's label doesn't hide the tone" with scenarios {
  note = """
    Tune to 146.940 with a 103.5 tone 7 days a week.

    W1ABC has PL 146.3, plus shift.
    """
  expected = """
    == Contradictions ==

    notes/2026-05-01.txt (2026-05-01)
      Says "103.5 tone", but the directory has PL 100.0 for W1ABC 146.940.
      > Tune to 146.940 with a 103.5 tone 7 days a week.

    notes/2026-05-01.txt (2026-05-01)
      Says "plus shift", but the directory has minus 600 kHz for W1ABC 146.940.
      > W1ABC has PL 146.3, plus shift.

    == Unreadable tones ==

    notes/2026-05-01.txt (2026-05-01)
      Says "PL 146.3", which can't be read as a tone. The directory has PL 100.0 for W1ABC 146.940.
      > W1ABC has PL 146.3, plus shift.

    Claims in 1 document: 2 contradictions, 1 unreadable, 0 correct, 0 not checked.

    """
  expect_run(
    "--notes notes --all",
    [("notes/2026-05-01.txt", note)],
    exit_code: 1,
    stdout: expected,
  )
}

test "146.2 before a label is a tone, unless a tone follows" with scenarios {
  note = """
    K2XYZ uses a 146.2 tone and minus shift.

    N3QQ 145.230 146.2 PL minus 600

    K2XYZ is up. 146.2 PL 100 is the other club's.
    """
  expected = """
    == Contradictions ==

    notes/2026-03-01.txt (2026-03-01)
      Says "146.2 tone", but the directory has PL 88.5 for K2XYZ 147.000.
      > K2XYZ uses a 146.2 tone and minus shift.

    notes/2026-03-01.txt (2026-03-01)
      Says "minus shift", but the directory has plus 600 kHz for K2XYZ 147.000.
      > K2XYZ uses a 146.2 tone and minus shift.

    Claims in 1 document: 2 contradictions, 0 unreadable, 2 correct, 1 not checked.

    """
  expect_run("--notes notes", [("notes/2026-03-01.txt", note)], exit_code: 1, stdout: expected)
}
