// Whole runs on what a directory may hold, and on the cells that stop a run.
import server/scenarios { run_command }
import /src/main { expect_run, with_files }

test "a directory may have other headings, other columns and words for its values" with scenarios {
  rows = """
    Call,Output (MHz),Shift,PL,Site
    KB0QRS/R,146.61 MHz,minus,D023,Water tower
    N3DEF,145.230,,,Hospital
    ,146.520,simplex,none,
    """
  note = """
    kbØqrs has DCS 025 and -600.

    N3DEF has PL 67.

    146.52 has PL 100 and a plus shift.
    """
  expected = """
    == Contradictions ==

    notes/2026-08-01.txt (2026-08-01)
      Says "DCS 025", but the directory has DPL 023 for KB0QRS/R 146.610.
      > kbØqrs has DCS 025 and -600.

    notes/2026-08-01.txt (2026-08-01)
      Says "PL 100", but the directory has no tone for 146.520.
      > 146.52 has PL 100 and a plus shift.

    notes/2026-08-01.txt (2026-08-01)
      Says "plus shift", but the directory has simplex for 146.520.
      > 146.52 has PL 100 and a plus shift.

    == Not checked ==

    notes/2026-08-01.txt (2026-08-01)
      Says "PL 67", and the directory has nothing for N3DEF 145.230.
      > N3DEF has PL 67.

    Claims in 1 document: 3 contradictions, 0 unreadable, 1 correct, 1 not checked.

    """
  expect_run(
    "--notes notes --all",
    [("notes/2026-08-01.txt", note)],
    exit_code: 1,
    stdout: expected,
    rows: rows,
  )
}

test "a directory's call sign is found beside a longer band or an equal prefix" with scenarios {
  rows = """
    call sign,frequency,offset,tone
    K2XYZ,147.000,+0.6,88.5
    W1AW 440MHz,444.500,+5,100.0
    70cm W2BX,443.100,+5,67.0
    VE3/K1A,224.100,-1.6,123.0
    """
  note = """
    K2XYZ is down. Use W1AW with PL 100.

    K2XYZ is down. Use W2BX with PL 67.

    K1A uses PL 67.
    """
  expected = """
    == Contradictions ==

    notes/2026-03-01.txt (2026-03-01)
      Says "PL 67", but the directory has PL 123.0 for VE3/K1A 224.100.
      > K1A uses PL 67.

    Claims in 1 document: 1 contradiction, 0 unreadable, 2 correct, 0 not checked.

    """
  expect_run(
    "--notes notes",
    [("notes/2026-03-01.txt", note)],
    exit_code: 1,
    stdout: expected,
    rows: rows,
  )
}

test "a tone or an offset contradicts a directory that says there's none" with scenarios {
  note = "146.52 has PL 67 and plus shift"
  with_files([("notes/a", note)], "call,freq,offset,tone\n,146.52,simplex,none", () => {
    ran = run_command("list.csv --notes notes")
    expect ran.exit_code == 1
    expect ran.stdout.contains(`Says "PL 67", but the directory has no tone for 146.520.`)
    expect ran.stdout.contains(`Says "plus shift", but the directory has simplex for 146.520.`)
  })
}

// ## Cells that stop the run

test "two call signs in a directory's cell stop the run" with scenarios {
  rows = """
    call sign,frequency,offset,tone
    VE3/N3DEF,145.230,-0.6,67.0
    W1ABC/K2XYZ,146.940,-0.6,100.0
    """
  expect_run(
    "--notes notes",
    [("notes/2026-05-01.txt", "K2XYZ has PL 100.\n")],
    exit_code: 2,
    stderr: "tonecheck: list.csv: line 3: can't read the call sign \"W1ABC/K2XYZ\". There's more than one, so give each its own row\n",
    rows: rows,
  )
}

test "a tone that isn't in the table stops the run, with its line number" with scenarios {
  rows = """
    call sign,frequency,offset,tone
    W1ABC,146.940,-0.6,100.0
    K2XYZ,147.000,+0.6,88
    """
  expect_run(
    "--notes notes",
    [("notes/2026-08-01.txt", "W1ABC has PL 100.\n")],
    exit_code: 2,
    stderr: "tonecheck: list.csv: line 3: can't read the tone \"88\". Write it like 100.0, D023 or none\n",
    rows: rows,
  )
}

test "a day that doesn't exist stops the run" with scenarios {
  rows = """
    call sign,frequency,offset,tone,last day
    W1ABC,146.940,-0.6,100.0,
    K2XYZ,147.000,+0.6,67.0,2026-02-30
    """
  expect_run(
    "--notes notes",
    [("notes/2026-01-01.txt", "W1ABC has PL 100.\n")],
    exit_code: 2,
    stderr: "tonecheck: list.csv: line 3: can't read the last day \"2026-02-30\". Write it like 2026-05-31\n",
    rows: rows,
  )
}

test "a last day before the first stops the run" with scenarios {
  rows = """
    call sign,frequency,offset,tone,first day,last day
    W1ABC,146.940,-0.6,100.0,2026-06-01,2026-06-01
    K2XYZ,147.000,+0.6,67.0,2026-06-01,2026-05-31
    """
  expect_run(
    "--notes notes",
    [("notes/2026-01-01.txt", "W1ABC has PL 100.\n")],
    exit_code: 2,
    stderr: "tonecheck: list.csv: line 3: the last day, 2026-05-31, is before the first, 2026-06-01\n",
    rows: rows,
  )
}
