// Whole runs on the ways to name the repeater that a claim is about.
import server/scenarios
import /src/main { expect_run }

test "an unlisted repeater is known by its owner, its band or the word before it" with scenarios {
  note = """
    W1ABC is down, so use K9ZZZ's repeater with PL 67.

    W1ABC is down, so use the K9ZZZ 2m repeater with PL 67.

    W1ABC is down, so use K9ZZZ's 70 cm machine with PL 67.

    W1ABC is down, so use repeater K9ZZZ with PL 67.

    Thanks for fixing the W1ABC repeater, K9ZZZ. It takes PL 67.
    """
  expected = """
    == Contradictions ==

    notes/2026-05-01.txt (2026-05-01)
      Says "PL 67", but the directory has PL 100.0 for W1ABC 146.940.
      > It takes PL 67.

    Claims in 1 document: 1 contradiction, 0 unreadable, 0 correct, 4 not checked.

    """
  expect_run("--notes notes", [("notes/2026-05-01.txt", note)], exit_code: 1, stdout: expected)
}

test "a repeater may be named twice between a label and its value" with scenarios {
  note = """
    The tone for K2XYZ on 147.000 is 103.5.

    The offset for K2XYZ on 147.000 is minus.

    The tone for N3QQ (444.500) is 146.2.

    The tone for K2XYZ (147.000) is 88.5.

    The tone for 146.940 (W1ABC) is 100.

    The tone for the N3QQ repeater at 145.230 MHz is 146.2.
    """
  expected = """
    == Contradictions ==

    notes/2026-03-01.txt (2026-03-01)
      Says "tone for K2XYZ on 147.000 is 103.5", but the directory has PL 88.5 for K2XYZ 147.000.
      > The tone for K2XYZ on 147.000 is 103.5.

    notes/2026-03-01.txt (2026-03-01)
      Says "offset for K2XYZ on 147.000 is minus", but the directory has plus 600 kHz for K2XYZ 147.000.
      > The offset for K2XYZ on 147.000 is minus.

    notes/2026-03-01.txt (2026-03-01)
      Says "tone for N3QQ (444.500) is 146.2", but the directory has PL 100.0 for N3QQ 444.500.
      > The tone for N3QQ (444.500) is 146.2.

    Claims in 1 document: 3 contradictions, 0 unreadable, 3 correct, 0 not checked.

    """
  expect_run("--notes notes", [("notes/2026-03-01.txt", note)], exit_code: 1, stdout: expected)
}

test "an input frequency is a mention, and an address, a price or a height isn't" with scenarios {
  note = """
    K2XYZ is down, so transmit on 146.340 with PL 88.5.

    W1ABC is back (see https://example.org/K2XYZ), with PL 100.

    W1ABC cost $147.00 and is 52.5 feet up. Use PL 100.

    K2XYZ links to 146.94 Ft. Worth, PL 100.

    K2XYZ thanks the 146.94 members, who use PL 100.

    W1ABC has 20 officers plus 600 members.
    """
  expected = """
    == Contradictions ==

    notes/2026-08-01.txt (2026-08-01)
      Says "PL 88.5", but the directory has PL 100.0 for W1ABC 146.940.
      > K2XYZ is down, so transmit on 146.340 with PL 88.5.

    Claims in 1 document: 1 contradiction, 0 unreadable, 4 correct, 0 not checked.

    """
  expect_run("--notes notes", [("notes/2026-08-01.txt", note)], exit_code: 1, stdout: expected)
}
