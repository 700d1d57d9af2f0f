// Whole runs with --since, which skips what's from before a day.
import file_details
import server/scenarios { CommandResult, main_host, run_command }
import /src/main { changed_tone, expect_run, with_files }

// The first was sent in May and arrived in June, and the second the other way around.
const three_issues = """
  From ann@example.org Mon Jun  1 04:30:00 2026
  Date: Sun, 31 May 2026 23:30:00 -0500
  Subject: May

  W1ABC has PL 103.5.

  From ann@example.org Sun May 31 22:30:00 2026
  Date: Mon, 1 Jun 2026 00:30:00 +0200
  Subject: June

  W1ABC has PL 107.2.

  From ann@example.org Wed Jul  1 15:00:00 2026
  Date: Wed, 1 Jul 2026 10:00:00 -0500
  Subject: July

  W1ABC has PL 100.
  """

test "--since checks a message from that very day, as its sender saw it" with scenarios {
  expected = """
    == Contradictions ==

    news.mbox, message 2, "June" (2026-06-01)
      Says "PL 107.2", but the directory has PL 100.0 for W1ABC 146.940.
      > W1ABC has PL 107.2.

    Claims in 2 documents: 1 contradiction, 0 unreadable, 1 correct, 0 not checked.

    """
  expect_run(
    "--archive news.mbox --since 2026-06-01",
    [("news.mbox", three_issues)],
    exit_code: 1,
    stdout: expected,
    rows: changed_tone,
  )
}

test "a skipped contradiction doesn't affect the exit code" with scenarios {
  expected = "Claims in 1 document: 0 contradictions, 0 unreadable, 1 correct, 0 not checked.\n"
  expect_run(
    "--archive news.mbox --since 2026-06-02",
    [("news.mbox", three_issues)],
    stdout: expected,
    rows: changed_tone,
  )
}

test "an archive needn't be in order, and its messages keep their numbers" with scenarios {
  messages = """
    From ann@example.org
    Date: Sat, 1 Aug 2026 10:00:00 -0500
    Subject: August

    K2XYZ has PL 67.

    From ann@example.org
    Date: Sun, 1 Mar 2026 10:00:00 -0500
    Subject: W1ABC now has PL 103.5

    W1ABC has plus shift.

    From ann@example.org Wed Apr  1 15:00:00 2026
    Subject: April

    W1ABC has PL 103.5.

    From ann@example.org Wed Jul  1 15:00:00 2026
    Subject: July

    W1ABC has PL 110.9.
    """
  expected = """
    == Contradictions ==

    news.mbox, message 1, "August" (2026-08-01)
      Says "PL 67", but the directory has PL 88.5 for K2XYZ 147.000 (from 2026-06-01). That was right until 2026-05-31.
      > K2XYZ has PL 67.

    news.mbox, message 4, "July" (2026-07-01)
      Says "PL 110.9", but the directory has PL 100.0 for W1ABC 146.940.
      > W1ABC has PL 110.9.

    Claims in 2 documents: 2 contradictions, 0 unreadable, 0 correct, 0 not checked.

    """
  expect_run(
    "--since 2026-07-01 --archive news.mbox",
    [("news.mbox", messages)],
    exit_code: 1,
    stdout: expected,
    rows: changed_tone,
  )
}

test "a skipped note's claims aren't listed, even with --all" with scenarios {
  expected = """
    == Unreadable tones ==

    notes/minutes-2026-04-07.txt (2026-04-07)
      Says "tone 99", which can't be read as a tone. The directory has PL 100.0 for W1ABC 146.940.
      > W1ABC has tone 99.

    == Not checked ==

    notes/minutes-2026-04-07.txt (2026-04-07)
      Says "PL 131.8", but not after a repeater that's in the directory.
      > Use PL 131.8.

    Claims in 1 document: 0 contradictions, 1 unreadable, 0 correct, 1 not checked.

    """
  expect_run(
    "--notes notes --since 2026-04-07 --all",
    [
      (
        "notes/minutes-2026-04-06.txt",
        "W1ABC has PL 103.5. K2XYZ has tone 88. It has plus shift.\n\nUse PL 123.\n",
      ),
      ("notes/minutes-2026-04-07.txt", "W1ABC has tone 99.\n\nUse PL 131.8.\n"),
    ],
    stdout: expected,
    rows: changed_tone,
  )
}

test "a message or a note with no day is never skipped" with scenarios {
  messages = """
    From ann@example.org
    Date: Wed, 1 Jul 2026 10:00:00 -0500
    Subject: July

    W1ABC has PL 107.2.

    From ann@example.org
    Subject: Reminder

    W1ABC has PL 103.5. K2XYZ has PL 67.
    """
  expected = """
    == Contradictions ==

    news.mbox, message 2, "Reminder" (undated)
      Says "PL 103.5", but the directory has PL 100.0 for W1ABC 146.940.
      > W1ABC has PL 103.5.

    == May be out of date ==

    news.mbox, message 2, "Reminder" (undated)
      Says "PL 67", which the directory has only until 2026-05-31.
      > K2XYZ has PL 67.

    Claims in 2 documents: 1 contradiction, 0 unreadable, 1 correct, 1 not checked.

    """
  expect_run(
    "--archive news.mbox --notes notes --since 2999-01-01",
    [("news.mbox", messages), ("notes/handout.txt", "W1ABC has PL 100.\n")],
    exit_code: 1,
    stdout: expected,
    rows: changed_tone,
  )
}

test "everything may be skipped" with scenarios {
  expected = "Claims in 0 documents: 0 contradictions, 0 unreadable, 0 correct, 0 not checked.\n"
  expect_run(
    "--archive news.mbox --notes notes --since 2026-07-02",
    [("news.mbox", three_issues), ("notes/2026-07-01/minutes.txt", "W1ABC has PL 103.5.\n")],
    stdout: expected,
    rows: changed_tone,
  )
}

test "--since takes only a real date, written YYYY-MM-DD" with scenarios {
  date = each(
    "2026-02-30",
    "6/1/2026",
    "2026-6-1",
    "20260601",
    "2026-06",
    "2026-06-01T00:00",
    "' 2026-06-01'",
    "''",
    "",
    "--all",
  )
  with_files([("news.mbox", three_issues)], () => {
    ran = run_command("list.csv --archive news.mbox --since {date}")
    expect (ran.exit_code, ran.stdout) == (2, "")
    expect ran.stderr.lines()[0].contains("--since")
  })
}

test "--help lists --since" with scenarios {
  with_files([], () => { expect run_command("--help").stdout.contains("--since DATE") })
}

// ## What can't be read is never skipped

test "a skipped message that's damaged is still listed, since a newer one may be inside it"
    with scenarios {
  messages = """
    From ann@example.org Fri May  1 10:00:00 2026
    Subject: May

    W1ABC has PL 67.

    Fr?m ann@example.org Wed Jul  1 10:00:00 2026
    Subject: July
    Content-Transfer-Encoding: base64

    VzFBQkMgUEwgNjc=
    """
  expected = """
    == Not read ==

    news.mbox, message 1, "May": some text may be missing: it holds mail that's still encoded

    Claims in 0 documents: 0 contradictions, 0 unreadable, 0 correct, 0 not checked.

    """
  expect_run(
    "--archive news.mbox --since 2026-06-01",
    [("news.mbox", messages)],
    exit_code: 3,
    stdout: expected,
    rows: changed_tone,
  )
}

test "an old note that can't be read is listed but not counted, and a folder has no day"
    with scenarios {
  expected = """
    == Not read ==

    notes/2026-03-01: access is denied
    notes/2026-01-01.pdf: it isn't plain text or HTML
    notes/2026-02-01.txt: access is denied
    notes/2026-06-01.txt: access is denied

    Claims in 2 documents: 0 contradictions, 0 unreadable, 0 correct, 0 not checked.

    """
  with_files(
    [
      ("notes/2026-01-01.pdf", "%PDF-1.7"),
      ("notes/2026-02-01.txt", ""),
      ("notes/2026-03-01/2026-07-01.txt", ""),
      ("notes/2026-06-01.txt", ""),
    ],
    () => {
      main_host().edit_disk(disk => {
        with Fs, Disk, FileInfo, FileControl = edit disk {
          for name in ["2026-02-01.txt", "2026-03-01", "2026-06-01.txt"] {
            file_details.chmod("notes/{name}", 0)
          }
        }
      })

      expect run_command("list.csv --notes notes --since 2026-06-01")
        == CommandResult { exit_code: 3, stdout: expected }
    },
  )
}

test "an old PDF is listed under Not read, whether it's attached or a note" with scenarios {
  messages = """
    From ann@example.org Sun Mar  1 15:00:00 2026
    Date: Sun, 1 Mar 2026 10:00:00 -0500
    Subject: March
    Content-Type: multipart/mixed; boundary=m

    --m

    W1ABC has PL 103.5.
    --m
    Content-Type: application/pdf
    Content-Disposition: attachment; filename=march.pdf

    %PDF-1.7
    --m--
    """
  expected = """
    == Not read ==

    news.mbox, message 1, "March": the attachment march.pdf isn't plain text or HTML
    notes/2026-03-03.pdf: it isn't plain text or HTML

    Claims in 1 document: 0 contradictions, 0 unreadable, 1 correct, 0 not checked.

    """
  expect_run(
    "--archive news.mbox --notes notes --since 2026-08-01",
    [
      ("news.mbox", messages),
      ("notes/2026-03-03.pdf", "%PDF-1.7\n"),
      ("notes/2026-08-01.txt", "W1ABC has PL 100.\n"),
    ],
    exit_code: 3,
    stdout: expected,
  )
}
