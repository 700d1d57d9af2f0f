// Whole runs on directories whose rows have a first or a last day.
import server/scenarios { run_command }
import /src/main { changed_tone, expect_run, with_files }
import ./mail { remarks, said_in_versions }

test "a change may be announced 60 days ahead" with scenarios {
  expected = """
    == Contradictions ==

    notes/2026-04-01.txt (2026-04-01)
      Says "PL 88.5", but the directory has PL 67.0 for K2XYZ 147.000 (until 2026-05-31).
      > K2XYZ will use PL 88.5.

    notes/2026-04-02.txt (2026-04-02)
      Says "PL 100", but the directory has PL 67.0 for K2XYZ 147.000 (until 2026-05-31) and PL 88.5 for K2XYZ 147.000 (from 2026-06-01).
      > Bob says PL 100.

    Claims in 2 documents: 2 contradictions, 0 unreadable, 2 correct, 0 not checked.

    """
  expect_run(
    "--notes notes",
    [
      ("notes/2026-04-01.txt", "K2XYZ will use PL 88.5.\n"),
      ("notes/2026-04-02.txt", "K2XYZ will use PL 88.5. For now it has PL 67. Bob says PL 100.\n"),
    ],
    exit_code: 1,
    stdout: expected,
    rows: changed_tone,
  )
}

test "a repeater that has gone isn't checked, and its claims don't go to the one before it"
    with scenarios {
  rows = """
    call sign,frequency,offset,tone,first day,last day
    W1ABC,146.940,-0.6,100.0,,
    N3DEF,145.230,-0.6,67.0,2020-01-01,2024-12-31
    """
  expected = """
    == Contradictions ==

    notes/2024-12-31.txt (2024-12-31)
      Says "plus shift", but the directory has minus 600 kHz for N3DEF 145.230 (from 2020-01-01 until 2024-12-31).
      > N3DEF has a plus shift.

    == Unreadable tones ==

    notes/2025-01-01.txt (2025-01-01)
      Says "PL 68", which can't be read as a tone.
      > Bob says PL 68.

    == Not checked ==

    notes/2025-01-01.txt (2025-01-01)
      Says "PL 67", but that repeater isn't in the directory for that day.
      > N3DEF has PL 67.

    Claims in 2 documents: 1 contradiction, 1 unreadable, 0 correct, 1 not checked.

    """
  expect_run(
    "--notes notes --all",
    [
      ("notes/2024-12-31.txt", "N3DEF has a plus shift.\n"),
      ("notes/2025-01-01.txt", "W1ABC is fine. N3DEF has PL 67. Bob says PL 68.\n"),
    ],
    exit_code: 1,
    stdout: expected,
    rows: rows,
  )
}

test "a message with no Date header is judged by the day that it arrived" with scenarios {
  message = "From a@b Sun Feb  1 10:00:00 2026\nSubject: K2XYZ PL 88.5\n\nK2XYZ has PL 67.\n"
  with_files([("news.mbox", message)], changed_tone, () => {
    expect remarks("--archive news.mbox") == [
      `  Says "PL 88.5", but the directory has PL 67.0 for K2XYZ 147.000 (until 2026-05-31).`,
      "  > K2XYZ PL 88.5",
    ]
  })
}

test "both versions of a message are judged by its day" with scenarios {
  with_files([], changed_tone, () => {
    expect said_in_versions("K2XYZ has PL 88.5", each("K2XYZ has PL 88.5", "147.0: PL 88.5"))
      == said_in_versions("There's no news this month.", "K2XYZ has PL 88.5")
    expect said_in_versions("There's no news this month.", "K2XYZ has PL 88.5")
      == [`Says "PL 88.5", but the directory has PL 67.0 for K2XYZ 147.000 (until 2026-05-31).`]
  })
}

test "an old tone is corrected if only one version gives it as the past" with scenarios {
  (past, present) = ("K2XYZ was formerly PL 67", "K2XYZ still has PL 67")
  (plain, rich) = each((past, present), (present, past))
  with_files([], changed_tone.replace("2026-", "2025-"), () => {
    expect said_in_versions(plain, rich).size == 1
    expect run_command("list.csv --archive news.mbox").exit_code == 1
  })
}

test "an old tone is right through its last day, as the sender saw it" with scenarios {
  messages = """
    From ann@example.org Mon Jun  1 04:30:00 2026
    Date: Sun, 31 May 2026 23:30:00 -0500
    Subject: May

    K2XYZ has PL 67.

    From ann@example.org Mon Jun  1 15:00:00 2026
    Date: Mon, 1 Jun 2026 10:00:00 -0500
    Subject: June

    K2XYZ has PL 67.

    W1ABC has PL 67.

    From ann@example.org Wed Jul  1 15:00:00 2026
    Date: Wed, 1 Jul 2026 10:00:00 -0500
    Subject: July

    K2XYZ has PL 88.5.
    """
  expected = """
    == Contradictions ==

    news.mbox, message 2, "June" (2026-06-01)
      Says "PL 67", but the directory has PL 88.5 for K2XYZ 147.000 (from 2026-06-01). That was right until 2026-05-31.
      > K2XYZ has PL 67.

    news.mbox, message 2, "June" (2026-06-01)
      Says "PL 67", but the directory has PL 100.0 for W1ABC 146.940.
      > W1ABC has PL 67.

    Claims in 3 documents: 2 contradictions, 0 unreadable, 2 correct, 0 not checked.

    """
  expect_run(
    "--archive news.mbox",
    [("news.mbox", messages)],
    exit_code: 1,
    stdout: expected,
    rows: changed_tone,
  )
}

test "an old tone is correct only straight after a word such as formerly" with scenarios {
  note = """
    K2XYZ now uses PL 88.5 instead of
    PL 67.

    K2XYZ NO LONGER USES PL 67. It was previously PL 100.

    K2XYZ was formerly at the school, with PL 67.
    """
  expected = """
    == Contradictions ==

    notes/2026-08-01.txt (2026-08-01)
      Says "PL 100", but the directory has PL 67.0 for K2XYZ 147.000 (until 2026-05-31) and PL 88.5 for K2XYZ 147.000 (from 2026-06-01).
      > It was previously PL 100.

    notes/2026-08-01.txt (2026-08-01)
      Says "PL 67", but the directory has PL 88.5 for K2XYZ 147.000 (from 2026-06-01). That was right until 2026-05-31.
      > K2XYZ was formerly at the school, with PL 67.

    Claims in 1 document: 2 contradictions, 0 unreadable, 3 correct, 0 not checked.

    """
  expect_run(
    "--notes notes",
    [("notes/2026-08-01.txt", note)],
    exit_code: 1,
    stdout: expected,
    rows: changed_tone,
  )
}

test "an old value is put down to the latest row that had it" with scenarios {
  rows = """
    Call Sign,Frequency,Offset,Tone,First Day,Last Day
    K2XYZ,147.000,+0.6,88.5,2025-01-01,
    K2XYZ,147.000,-0.6,67.0,2022-01-01,2024-12-31
    K2XYZ,147.000,-0.6,,2020-01-01,2021-12-31
    K2XYZ,147.000,-0.6,67.0,,2019-12-31
    """
  expected = """
    == Contradictions ==

    notes/2026-01-01.txt (2026-01-01)
      Says "-", but the directory has plus 600 kHz for K2XYZ 147.000 (from 2025-01-01). That was right until 2024-12-31.
      > 147.000 (-) PL 67

    notes/2026-01-01.txt (2026-01-01)
      Says "PL 67", but the directory has PL 88.5 for K2XYZ 147.000 (from 2025-01-01). That was right until 2024-12-31.
      > 147.000 (-) PL 67

    == Not checked ==

    notes/2020-06-01.txt (2020-06-01)
      Says "PL 100", and the directory has nothing for K2XYZ 147.000 (from 2020-01-01 until 2021-12-31).
      > K2XYZ has PL 100.

    Claims in 2 documents: 2 contradictions, 0 unreadable, 0 correct, 1 not checked.

    """
  expect_run(
    "--notes notes --all",
    [
      ("notes/2020-06-01.txt", "K2XYZ has PL 100.\n"),
      ("notes/2026-01-01.txt", "147.000 (-) PL 67\n"),
    ],
    exit_code: 1,
    stdout: expected,
    rows: rows,
  )
}

// ## Documents with no day

test "a handout with no date may be out of date" with scenarios {
  rows = """
    call sign,frequency,offset,tone,first day,last day
    W1ABC,146.940,-0.6,100.0,,
    K2XYZ,147.000,+0.6,67.0,,2026-05-31
    K2XYZ,147.000,+0.6,88.5,2026-06-01,
    N3DEF,145.230,-0.6,131.8,2099-01-01,
    """
  messages = """
    From ann@example.org
    Subject: Handout

    K2XYZ has PL 67. It has a plus shift. Bob says PL 88.

    K2XYZ has PL 88.5 (formerly PL 67).
    """
  expected = """
    == Unreadable tones ==

    news.mbox, message 1, "Handout" (undated)
      Says "PL 88", which can't be read as a tone. The directory has PL 67.0 for K2XYZ 147.000 (until 2026-05-31) and PL 88.5 for K2XYZ 147.000 (from 2026-06-01).
      > Bob says PL 88.

    == May be out of date ==

    news.mbox, message 1, "Handout" (undated)
      Says "PL 67", which the directory has only until 2026-05-31.
      > K2XYZ has PL 67.

    Claims in 2 documents: 0 contradictions, 1 unreadable, 4 correct, 1 not checked.

    """
  expect_run(
    "--archive news.mbox --notes notes",
    [("news.mbox", messages), ("notes/plans.txt", "N3DEF will use PL 131.8.\n")],
    stdout: expected,
    rows: rows,
  )
}

test "a note with only a modified date may be out of date, and is listed before those not checked"
    with scenarios {
  with_files(
    [("notes/a", "PL 100. K2XYZ has PL 67. Or PL 88."), ("notes/b", "%PDF-")],
    changed_tone,
    () => {
      ran = run_command("list.csv --notes notes --all")
      expect ran.exit_code == 3
      expect ran.stdout.lines()
          .filter(line => line.starts_with("==") or line.starts_with("  Says"))
          .join("\n")
        == """
          == Unreadable tones ==
            Says "PL 88", which can't be read as a tone. The directory has PL 67.0 for K2XYZ 147.000 (until 2026-05-31) and PL 88.5 for K2XYZ 147.000 (from 2026-06-01).
          == May be out of date ==
            Says "PL 67", which the directory has only until 2026-05-31.
          == Not checked ==
            Says "PL 100", but not after a repeater that's in the directory.
          == Not read ==
          """
      expect ran.stdout.ends_with("0 contradictions, 1 unreadable, 0 correct, 2 not checked.\n")
    },
  )
}
