// Whole runs on lists of repeaters, tables and forms.
import server/scenarios
import /src/main { changed_tone, expect_run }

// ## Lists

test "a correct list isn't corrected" with scenarios {
  note = """
    146.940 (-) 100.0 PL
    147.330 (+) 67.0 PL
    """
  expected = """
    == Not checked ==

    notes/2026-05-01.txt (2026-05-01)
      Says "+", but not after a repeater that's in the directory.
      > 146.940 (-) 100.0 PL 147.330 (+) 67.0 PL

    notes/2026-05-01.txt (2026-05-01)
      Says "67.0 PL", but not after a repeater that's in the directory.
      > 146.940 (-) 100.0 PL 147.330 (+) 67.0 PL

    Claims in 1 document: 0 contradictions, 0 unreadable, 2 correct, 2 not checked.

    """
  expect_run("--notes notes --all", [("notes/2026-05-01.txt", note)], stdout: expected)
}

test "each wrong tone in a list is a contradiction" with scenarios {
  note = """
    146.940 (-) 103.5 PL
    147.000 (+) 67.0 PL
    146.610 (-) 131.8 PL
    """
  expected = """
    == Contradictions ==

    notes/2026-05-01.txt (2026-05-01)
      Says "103.5 PL", but the directory has PL 100.0 for W1ABC 146.940.
      > 146.940 (-) 103.5 PL 147.000 (+) 67.0 PL 146.610 (-) 131.8 PL

    notes/2026-05-01.txt (2026-05-01)
      Says "67.0 PL", but the directory has PL 88.5 for K2XYZ 147.000.
      > 146.940 (-) 103.5 PL 147.000 (+) 67.0 PL 146.610 (-) 131.8 PL

    Claims in 1 document: 2 contradictions, 0 unreadable, 4 correct, 0 not checked.

    """
  expect_run(
    "--notes notes --all",
    [("notes/2026-05-01.txt", note)],
    exit_code: 1,
    stdout: expected,
  )
}

test "an unlisted frequency after a tone label begins the next repeater" with scenarios {
  note = """
    146.940 (-) 103 PL
    147.330 (+) 67.0 PL
    """
  expected = """
    == Unreadable tones ==

    notes/2026-05-01.txt (2026-05-01)
      Says "PL 147.330", which can't be read as a tone. The directory has PL 100.0 for W1ABC 146.940.
      > 146.940 (-) 103 PL 147.330 (+) 67.0 PL

    == Not checked ==

    notes/2026-05-01.txt (2026-05-01)
      Says "+", but not after a repeater that's in the directory.
      > 146.940 (-) 103 PL 147.330 (+) 67.0 PL

    notes/2026-05-01.txt (2026-05-01)
      Says "67.0 PL", but not after a repeater that's in the directory.
      > 146.940 (-) 103 PL 147.330 (+) 67.0 PL

    Claims in 1 document: 0 contradictions, 1 unreadable, 1 correct, 2 not checked.

    """
  expect_run("--notes notes --all", [("notes/2026-05-01.txt", note)], stdout: expected)
}

test "a call sign isn't paired with the frequency that ends the row above" with scenarios {
  note = """
    N3QQ PL 146.2 on 145.230
    N3QQ PL 100 on 444.500
    K2XYZ PL 88.5 on 147.000

    444.500
    N3QQ PL 146.2
    """
  expected = """
    == Contradictions ==

    notes/2026-03-01.txt (2026-03-01)
      Says "PL 146.2", but the directory has PL 100.0 for N3QQ 444.500.
      > 444.500 N3QQ PL 146.2

    Claims in 1 document: 1 contradiction, 0 unreadable, 3 correct, 0 not checked.

    """
  expect_run("--notes notes", [("notes/2026-03-01.txt", note)], exit_code: 1, stdout: expected)
}

// ## Tables and forms

test "a table from Word is checked row by row" with scenarios {
  note = """
    <table>
    <tr>
     <td>
      <p class=MsoNormal>W1ABC<o:p></o:p></p>
     </td>
     <td>
      <p class=MsoNormal>146.940<o:p></o:p></p>
     </td>
     <td>
      <p class=MsoNormal>PL 103.5<o:p></o:p></p>
     </td>
    </tr>
    <tr>
     <td>
      <div>K2XYZ</div>
     </td>
     <td>
      <div>147.000</div>
     </td>
     <td>
      <div>PL 88.5</div>
     </td>
    </tr>
    <tr><td><p>Club news</p><p>K2XYZ is back.</p></td><td><p>The fox hunt uses PL 67.</p></td></tr>
    </table>
    """
  expected = """
    == Contradictions ==

    notes/2026-05-01.html (2026-05-01)
      Says "PL 103.5", but the directory has PL 100.0 for W1ABC 146.940.
      > W1ABC 146.940 PL 103.5

    Claims in 1 document: 1 contradiction, 0 unreadable, 1 correct, 1 not checked.

    """
  expect_run("--notes notes", [("notes/2026-05-01.html", note)], exit_code: 1, stdout: expected)
}

test "one field's answer doesn't change the next field" with scenarios {
  note = """
    K2XYZ  Autopatch: No  Tone: 103.5

    W1ABC  Mode: FM/Digital  PL: 100

    K2XYZ
    Autopatch: No
    PL 107.2

    W1ABC Access: digital PL 023

    K2XYZ has no
    tone 7 days a week.
    """
  page = """
    <table><tr><td>K2XYZ</td><td>No</td><td>PL 67</td></tr>
    <tr><td>W1ABC</td><td>Digital</td><td>PL 100</td></tr></table>
    """
  expected = """
    == Contradictions ==

    notes/2026-03-01.txt (2026-03-01)
      Says "Tone: 103.5", but the directory has PL 88.5 for K2XYZ 147.000.
      > K2XYZ Autopatch: No Tone: 103.5

    notes/2026-03-01.txt (2026-03-01)
      Says "PL 107.2", but the directory has PL 88.5 for K2XYZ 147.000.
      > K2XYZ Autopatch: No PL 107.2

    notes/2026-03-01.txt (2026-03-01)
      Says "PL 023", but the directory has PL 100.0 for W1ABC 146.940.
      > W1ABC Access: digital PL 023

    notes/2026-04-01.html (2026-04-01)
      Says "PL 67", but the directory has PL 88.5 for K2XYZ 147.000.
      > K2XYZ No PL 67

    Claims in 2 documents: 4 contradictions, 0 unreadable, 2 correct, 0 not checked.

    """
  expect_run(
    "--notes notes",
    [("notes/2026-03-01.txt", note), ("notes/2026-04-01.html", page)],
    exit_code: 1,
    stdout: expected,
  )
}

test "a field stands apart from an answer, a cell or a line before it" with scenarios {
  note = """
    W1ABC
    Mode: FM and Digital
    PL: 100

    K2XYZ
    Linked: no
    access tone: 103.5

    K2XYZ\tNo\tPL 107.2

    K2XYZ  Linked: Previously  Tone: 67

    K2XYZ
    Elevation: 500
    Offset: 600 kHz

    W1ABC  Mode: Digital  CTCSS/DCS: 100
    """
  expected = """
    == Contradictions ==

    notes/2026-08-01.txt (2026-08-01)
      Says "tone: 103.5", but the directory has PL 88.5 for K2XYZ 147.000 (from 2026-06-01).
      > K2XYZ Linked: no access tone: 103.5

    notes/2026-08-01.txt (2026-08-01)
      Says "PL 107.2", but the directory has PL 88.5 for K2XYZ 147.000 (from 2026-06-01).
      > K2XYZ No PL 107.2

    notes/2026-08-01.txt (2026-08-01)
      Says "Tone: 67", but the directory has PL 88.5 for K2XYZ 147.000 (from 2026-06-01). That was right until 2026-05-31.
      > K2XYZ Linked: Previously Tone: 67

    Claims in 1 document: 3 contradictions, 0 unreadable, 3 correct, 0 not checked.

    """
  expect_run(
    "--notes notes",
    [("notes/2026-08-01.txt", note)],
    exit_code: 1,
    stdout: expected,
    rows: changed_tone,
  )
}
