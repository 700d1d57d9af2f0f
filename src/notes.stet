// Reads a folder of notes.
import io
import time
import extra/mime
import ./document { Dating, Document }

fn is_hidden(name: Str) -> Bool { name.split('/').any(part => part.starts_with(".")) }

// Returns the last date in a path such as 2026/minutes-2026-03-04.txt.
fn date_in(name: Str) -> time.Date? {
  for at in reverse 0..name.size {
    if time.Date.parse(name.bytes[at..].first_items(10)) is some(date) { return date }
  }

  none
}

// `modified` is none for a note that couldn't be opened.
fn date_of(name: Str, modified: Moment?) -> Dating {
  if date_in(name) is some(date) { return :written(date) }
  if modified is some(moment) { :modified(time.date(moment)) } else { :undated }
}

fn is_web_page(name: Str, contents: [u8]) -> Bool {
  if name.lower_ascii().cut_last('.').1 is some("html" | "htm" | "xhtml") { return true }

  opening = mime.decode_web_page_lossy(contents.first_items(512), "text/plain").lower_ascii()
  opening.trim().starts_with("<")
    and (opening.contains("<html") or opening.contains("<!doctype html"))
}

fn decode(title: Str, name: Str, contents: [u8]) -> Document {
  is_html = is_web_page(name, contents)
  source = mime.decode_web_page_lossy(contents, if is_html { "text/html" } else { "text/plain" })
  if not is_html and document.is_other_format(source) {
    return Document { title, problems: ["it isn't plain text or HTML"] }
  }

  var note = Document { title }
  note.add_text(source, is_html)
  note
}

fn read_note(title: Str, entry: io.WalkEntry) -> Document {
  claim if succeeds {
    result.title == title and result.texts.size + result.problems.size > 0
  }

  // Unlike the entry's own stat, this follows a link. Reading a named pipe would wait forever.
  if io.stat(entry.path) is some(stat) and stat.kind == :file {
    date = date_of(entry.name, stat.modified.moment())
    return Document { ..decode(title, entry.name, io.read(entry.path)), date }
  }

  Document { title, date: date_of(entry.name, none), problems: ["it isn't a regular file"] }
}

fn unread(title: Str, date: Dating, failure: io.Error) -> Document {
  claim result.title == title and not result.problems.is_empty()

  Document { title, date, problems: ["{failure.reason}"] }
}

// Visits each note in a folder and the folders below it, in order of name. `shown` is the folder's
// name for titles.
pub fn each_note(folder: Path, shown: Str, visit: fn(Document)) {
  claim if succeeds {
    after io.walk returned entries {
      every entry in entries {
        entry.stat.kind == :folder or is_hidden(entry.name) or read_note(_, entry) called
      }
    }
  } except [visit]

  claim after read_note failed _ { unread called } except [visit]

  top = shown.trim_suffix("/")
  entries = io.walk(
    folder,
    enter: below => not is_hidden(below),
    // A folder's name doesn't date it, since a note in it may have a later date in its own name.
    on_failure: (below, failure) => visit(unread("{top}/{below}", :undated, failure)),
  )

  for entry in entries {
    if entry.stat.kind == :folder or is_hidden(entry.name) { continue }
    title = "{top}/{entry.name}"
    visit(read_note(title, entry) catch failure {
      unread(title, date_of(entry.name, none), failure)
    })
  }
}

test "a note's date is the last one in its path" {
  expect date_in("2025-01-01/minutes-2026-03-04.txt") == time.Date.of(2026, 3, 4)
  expect date_in(each("minutes.txt", "2026-02-30.txt", "2026-03")) is none
}

test "a note may be in UTF-8, UTF-16 or Windows-1252" {
  read = Document { title: "a", texts: ["WØ"] }
  expect decode("a", "a.txt", "WØ".bytes) == read
  expect decode("a", "a.txt", [0xff, 0xfe, 'W', 0, 0xd8, 0]) == read
  expect decode("a", "a.txt", ['W', 0xd8]) == read
  expect decode("a", "a.txt", each("%PDF-1.7", "PK\u{3}\u{4}\u{0}", `{\rtf1`).bytes)
    == Document { title: "a", problems: ["it isn't plain text or HTML"] }
}

test "a note may be a web page" {
  expect decode("a", "a.HTML", "<b>PL</b>&#32;100".bytes)
    == Document { title: "a", texts: ["PL 100"] }
}

test "a web page needn't be named .html" {
  expect decode("a", "a.xhtml", "<p>PL&#32;100".bytes).texts == ["\n\nPL 100"]
}

test "a whole web page is read the same under any name" {
  opening = each("<html>", "\u{feff}\n<!DOCTYPE html>", `<?xml version="1.0"?><HTML lang="en">`)
  page = "{opening}<p>W1ABC<p><b>PL</b>&#32;100"
  expect decode("a", each("a", "a.txt", "a.php", "a.shtml"), page.bytes)
    == decode("a", "a.html", page.bytes)
}

test "plain text that speaks of HTML is still plain" {
  text = each("<ann> PL 100", "Start the page with <html>.")
  expect decode("a", "a.txt", text.bytes).texts == [text]
}

test "a note that's only partly readable says so" {
  expect decode("a", "a.html", each("%PDF-1.7", "P\u{0}L\u{0}", "a<!-- PL 100").bytes).problems.size
    == 1
  expect decode("a", "a.txt", concat(["\u{feff}PL", [0xa0], "100"])).problems
    == ["some text may be missing: it has characters that couldn't be decoded"]
}
