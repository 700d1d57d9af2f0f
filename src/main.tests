// These tests run the real main on a simulated machine, and cover the report and the command line.
// The files in runs/ use the same helpers, and each covers one subject.
import file_details
import server/scenarios { CommandResult, main_host, run_command, start_command, write_file }

// N3QQ has two repeaters, and N3DEF's fields are empty.
const club = """
  call sign,frequency,offset,tone
  W1ABC,146.940,-0.6,100.0
  K2XYZ,147.000,+0.6,88.5
  KB0QRS,146.610,-0.6,131.8
  N3QQ,145.230,-0.6,146.2
  N3QQ,444.500,+5,100.0
  W4GHI,443.100,+5,D023
  N3DEF,224.100,,
  """

pub const changed_tone = """
  call sign,frequency,offset,tone,first day,last day
  W1ABC,146.940,-0.6,100.0,,
  K2XYZ,147.000,+0.6,67.0,,2026-05-31
  K2XYZ,147.000,+0.6,88.5,2026-06-01,
  """

// Runs `scene` on a machine that has these files, and a directory of `rows` in list.csv.
pub fn with_files(files: [(Str, [u8])], rows: Str = club, scene: fn()) {
  scenarios.run(main, autostart: false, files: files, () => {
    write_file("list.csv", rows)
    scene()
  })
}

// Expects all that a run prints, and its exit code.
pub fn expect_run(
  options: Str,
  files: [(Str, [u8])],
  exit_code: u8 = 0,
  stdout: Str = "",
  stderr: Str = "",
  rows: Str = club,
) {
  with_files(files, rows, () => {
    expect run_command("list.csv {options}") == CommandResult { exit_code, stdout, stderr }
  })
}

test "the report has each contradiction and unreadable tone" with scenarios {
  rows = """
    call sign,frequency,offset,tone
    W1ABC,146.940,-0.6,100.0
    W1ABC,444.500,+5,D023
    N3DEF,145.230,,
    """
  minutes = """
    W1ABC 146.94 is back. Use PL 88.5 and minus shift. W1ABC has
    DPL 025! N3DEF is plus 600, tone 89.

    Someone asked about PL 67 and DPL 9.
    """
  expected = """
    == Contradictions ==

    notes/2026-03-04.txt (2026-03-04)
      Says "PL 88.5", but the directory has PL 100.0 for W1ABC 146.940.
      > Use PL 88.5 and minus shift.

    notes/2026-03-04.txt (2026-03-04)
      Says "DPL 025", but the directory has PL 100.0 for W1ABC 146.940 and DPL 023 for W1ABC 444.500.
      > W1ABC has DPL 025!

    == Unreadable tones ==

    notes/2026-03-04.txt (2026-03-04)
      Says "tone 89", which can't be read as a tone. The directory has nothing for N3DEF 145.230.
      > N3DEF is plus 600, tone 89.

    notes/2026-03-04.txt (2026-03-04)
      Says "DPL 9", which can't be read as a tone.
      > Someone asked about PL 67 and DPL 9.

    Claims in 1 document: 2 contradictions, 2 unreadable, 1 correct, 2 not checked.

    """
  expect_run(
    "--notes notes/",
    [("notes/2026-03-04.txt", minutes)],
    exit_code: 1,
    stdout: expected,
    rows: rows,
  )
}

test "--all adds the claims that couldn't be checked" with scenarios {
  expected = """
    == Not checked ==

    notes/2026-03-04 (2026-03-04)
      Says "PL 67", but not after a repeater that's in the directory.
      > PL 67 or N3DEF plus 600

    notes/2026-03-04 (2026-03-04)
      Says "plus 600", and the directory has nothing for N3DEF 224.100.
      > PL 67 or N3DEF plus 600

    Claims in 1 document: 0 contradictions, 0 unreadable, 0 correct, 2 not checked.

    """
  expect_run(
    "--notes notes --all",
    [("notes/2026-03-04", "PL 67 or N3DEF plus 600")],
    stdout: expected,
  )
}

test "a note that can't be read is listed, and the others are still checked" with scenarios {
  expected = """
    == Not read ==

    notes/a.pdf: it isn't plain text or HTML
    notes/b.txt: access is denied

    Claims in 3 documents: 0 contradictions, 0 unreadable, 1 correct, 0 not checked.

    """
  with_files([("notes/a.pdf", "%PDF-1.7"), ("notes/b.txt", ""), ("notes/old/c", "146.94-")], () => {
    write_file("notes/.hidden", "146.94+")
    main_host().edit_disk(disk => {
      with Fs, Disk, FileInfo, FileControl = edit disk { file_details.chmod("notes/b.txt", 0) }
    })

    expect run_command("list.csv --notes notes") == CommandResult { exit_code: 3, stdout: expected }
  })
}

test "control characters don't reach the terminal" with scenarios {
  with_files([("notes/a", "146.94 \u{1b}[2J PL 67")], () => {
    expect run_command("list.csv --notes notes").stdout.contains("> 146.94 \u{fffd}[2J PL 67\n")
  })
}

test "a missing or invalid input stops the run" with scenarios {
  with_files([("bad.csv", "call,tone")], () => {
    expect run_command(each("x --notes y", "list.csv --notes x"))
      == CommandResult { exit_code: 2, stderr: "tonecheck: x: no such file or folder\n" }
    expect run_command("bad.csv --notes x") == CommandResult {
      exit_code: 2,
      stderr: "tonecheck: bad.csv: the first row has no \"frequency\" heading\n",
    }

    expect run_command("list.csv").exit_code == 2
  })
}

test "a reader that goes away ends the tool with 141" with scenarios {
  with_files([("notes/a", "")], () => {
    process = start_command("list.csv --notes notes")
    process.close_output()
    expect process.wait_for_exit(1m) == 141
  })
}

const archive = """
  From ann@example.org Sun Feb  1 10:00:00 2026
  Subject: February

  All is well on 146.94 (minus shift).

  From ann@example.org Mon Mar  2 10:00:00 2026
  Subject: March
  Date: Sun, 1 Mar 2026 20:00:00 -0500
  Content-Type: text/html
  Content-Transfer-Encoding: quoted-printable

  <p>Try <b>146.9=
  4</b>, plus 600.</p>
  """

test "an archive is checked message by message, along with the notes" with scenarios {
  expected = """
    == Contradictions ==

    news.mbox, message 2, "March" (2026-03-01)
      Says "plus 600", but the directory has minus 600 kHz for W1ABC 146.940.
      > Try 146.94, plus 600.

    Claims in 3 documents: 1 contradiction, 0 unreadable, 2 correct, 0 not checked.

    """
  expect_run(
    "--archive news.mbox --notes notes",
    [("news.mbox", archive), ("notes/a", "443.1 DPL 023")],
    exit_code: 1,
    stdout: expected,
  )
}

test "a file that isn't an archive stops the run" with scenarios {
  expect_run(
    "--archive list.csv",
    [],
    exit_code: 2,
    stderr: "tonecheck: list.csv: it isn't an mbox file\n",
  )
}

test "a subfolder that can't be read is listed" with scenarios {
  with_files([("notes/old/a", "146.94+"), ("notes/z", "146.94-")], () => {
    main_host().edit_disk(disk => {
      with Fs, Disk, FileInfo, FileControl = edit disk { file_details.chmod("notes/old", 0) }
    })

    expected = """
      == Not read ==

      notes/old: access is denied

      Claims in 2 documents: 0 contradictions, 0 unreadable, 1 correct, 0 not checked.

      """
    expect run_command("list.csv --notes notes") == CommandResult { exit_code: 3, stdout: expected }
  })
}
