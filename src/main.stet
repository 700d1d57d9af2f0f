// tonecheck DIRECTORY [--archive MBOX]... [--notes FOLDER]... [--since DATE] [--all]
//
// Lists the tone and offset claims that contradict a directory of repeaters.
import cli
import io
import system
import time { Date }
import extra/mbox
import extra/mime
import ./checker { Checker }
import ./directory { Directory }
import ./document { Document }
import ./mail
import ./notes
import ./report { Report }

// Lists the tone and offset claims that contradict a directory of repeaters. DIRECTORY is a CSV
// file with the columns call sign, frequency, offset and tone, and optionally first day and last
// day.
data Options {
  directory: cli.File,
  archive: List<cli.File>,  // an mbox file of newsletters
  notes: List<cli.File>,    // a folder of notes
  since: Date?,             // skip messages and notes from before this day, written YYYY-MM-DD
  all: Bool,                // also list the claims that couldn't be checked
} where not (archive.is_empty() and notes.is_empty()), "give --archive, --notes or both"

Options is cli.Cli {
  directory as "DIRECTORY",
  archive as "--archive MBOX",
  notes as "--notes FOLDER",
  since as "--since DATE"
}

// The directory, the archive and the notes are never changed.
claim never uses files except [files.read]
claim never uses programs

// Why a run had to stop, in words for the volunteer.
data Failure { message: Text }

fn read_directory(file: cli.File) -> Directory {
  text = mime.decode_web_page_lossy(io.read(file.path()), "text/plain")
  directory.read(text) catch invalid {
    fail Failure { message: "{file.text()}: {invalid.message}" }
  }
}

fn check_all(options: Options) -> Report {
  claim if succeeds {
    mail.each_message.calls.size == options.archive.size
      and notes.each_note.calls.size == options.notes.size
  }

  claim if succeeds { mail.each_message never failed }

  // There's one report, and each message and note is checked for it, even one that couldn't be
  // read.
  claim Report.new.calls.size <= 1
  claim after mail.decode returned read { check(since: options.since, read: read) called }
  claim after notes.read_note returned read { check(since: options.since, read: read) called }
  claim after notes.unread returned read { check(since: options.since, read: read) called }

  against = Checker(read_directory(options.directory))
  var results = Report()
  for file in options.archive {
    mail.each_message(
      file.path(),
      file.text(),
      message => check(against, options.since, message, edit results),
    ) catch e {
      match e {
        io.Error(failure) => fail failure
        mbox.FormatError(_) => fail Failure { message: "{file.text()}: it isn't an mbox file" }
        mbox.TooLargeError(_) => panic("a message's size isn't limited")
      }
    }
  }

  for folder in options.notes {
    notes.each_note(
      folder.path(),
      folder.text(),
      note => check(against, options.since, note, edit results),
    )
  }

  results
}

fn check(against: Checker, since: Date?, read: Document, edit results: Report) {
  // A skipped document adds no entry, and changes no total.
  claim if read.is_before(since) {
    results.has_claims_of(old results)
  } else {
    Report.add(read: read) called and Report.add.calls.size == 1
  }

  // Nothing that couldn't be read is passed over, skipped or not.
  claim results.problems
    == old results.problems
      + read.problems.map(reason => report.Problem { title: read.title, reason })

  // A document that's added has the findings of its own texts and day, whatever `since` is.
  claim before Report.add(_, _, findings) {
    printed_day = if read.date is :written(date) { some(date) } else { none }
    by_text = read.texts.map(text => against.check(text, printed_day))
    findings
      == checker.merge(by_text, read.subjects, against.check_each(read.other_version, printed_day))
  }

  // A damaged message may have newer ones inside it, so its problems are listed however old it is.
  if read.is_before(since) {
    results.add_problems(read)
    return
  }

  day = read.date.day()
  by_text = read.texts.map(text => against.check(text, day))
  results.add(
    read,
    checker.merge(by_text, read.subjects, against.check_each(read.other_version, day)),
  )
}

fn exit_code(results: Report) -> u8 {
  spec has_contradiction = any entry in results.entries { entry.finding.verdict == :contradicts }
  claim (result == 1) == has_contradiction
  claim (result == 3) == (not has_contradiction and not results.problems.is_empty())
  claim (result == 0) == (not has_contradiction and results.problems.is_empty())

  if results.count(:contradicts) > 0 { return 1 }
  if results.problems.is_empty() { 0 } else { 3 }
}

fn stop(message: Str) -> u8 { io.report(2, "tonecheck: {system.unquoted_line(message)}") }

fn main() -> u8 {
  claim after cli.read<Options> returned options { check_all(options) called }
  claim if check_all failed _ { result == 2 }
  claim every check_all(options) returned results {
    if io.with_stdout failed _ {
      result == 2
    } else {
      io.printed() == results.page(options.all) and result == exit_code(results)
    }
  }

  options = cli.read<Options>("tonecheck") catch e { return cli.report(e) }
  results = check_all(options) catch e {
    return match e {
      Failure(failure) => stop(failure.message)
      io.Error(failure) => stop(failure.unquoted())
    }
  }

  io.with_stdout(add => add(results.render(options.all))) catch e {
    return stop("the report is incomplete: {e.unquoted()}")
  }

  exit_code(results)
}
