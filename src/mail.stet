// Reads an mbox archive, and decodes each message into plain text.
import io
import system
import time
import zone
import extra/mbox
import extra/mime
import ./document { Document }
import ./flowed

fn check_encoding(edit into: Document, part: mime.Part) {
  _ = part.decoded_body_strict() catch e { into.add_loss("{e}") }
}

fn has_param(part: mime.Part, name: Str, value: Str) -> Bool {
  part.headers.param_lossy("content-type", name)?.lower_ascii() == value
}

fn add_text(edit into: Document, part: mime.Part) {
  check_encoding(edit into, part)
  is_html = part.headers.content_type() == "text/html"
  source = part.text_lossy()
  is_flowed = has_param(part, "format", "flowed") and has_param(part, "delsp", "yes")
  into.add_text(if is_flowed and not is_html { flowed.unwrap(source) } else { source }, is_html)
}

fn read_version(parts: [mime.Part]) -> Document {
  var version = Document { title: "" }
  for part in parts { add_text(edit version, part) }
  version
}

fn word_count(version: Document) -> Int { version.texts.sum(text => text.words().count()) }

// Adds both versions, since either may lack something. The plain one is the main one, unless it's a
// stub such as "view this newsletter in your browser". Returns the parts of both.
fn add_body(edit into: Document, message: mime.Part) -> List<mime.Part> {
  (plain_parts, rich_parts) = (message.body_parts("text/plain"), message.body_parts("text/html"))
  (plain, rich) = (read_version(plain_parts), read_version(rich_parts))
  for problem in plain.problems + rich.problems { into.problems.push_unique(problem) }

  is_stub = word_count(rich) > 2 * word_count(plain)
  (main, other) = if is_stub { (rich.texts, plain.texts) } else { (plain.texts, rich.texts) }
  into.texts.extend(main)
  if other != main { into.other_version.extend(other) }
  plain_parts + rich_parts
}

// Whether an attachment has no words that a volunteer would expect to have checked.
fn is_wordless(content_type: Str) -> Bool {
  content_type.cut('/').0 is "image" | "audio" | "video" or content_type.ends_with("-signature")
}

// Adds the text before a multipart's first part and after its last, which mail programs hide. A
// part ends up there if its boundary is damaged, and so does a message whose From line is.
fn add_margins(edit into: Document, whole: mime.Part) {
  if not whole.is_multipart { return }
  for part in whole.parts { add_margins(edit into, part) }

  first = whole.parts.first() else return
  last = whole.parts[whole.parts.size - 1]
  before = whole.body[..first.start - whole.body_start].trim_end().cut_last('\n')
  after = whole.body[last.end - whole.body_start..].trim_start().cut('\n')

  // `mime.parse` only reports this of the outermost message.
  if not after.0.trim_end().ends_with("--") {
    into.add_loss("{mime.RecoverableError.missing_final_boundary}")
  }

  for margin in [if before.1 is none { [] } else { before.0 }, after.1 else []] {
    if not margin.trim().is_empty() {
      into.add_text(mime.decode_web_page_lossy(margin, "text/plain"), is_html: false)
    }
  }
}

fn subject_of(message: mime.Part) -> Text { message.headers.get_text("subject") else "" }

// `mime.parse` limits how deeply messages can nest, and so how deep this goes.
fn add_message(edit into: Document, message: mime.Part) {
  into.add_subject(subject_of(message))
  body = add_body(edit into, message)
  add_margins(edit into, message)

  for part in message.attachments() {
    if body.any(shown => shown.start == part.start and shown.end == part.end) { continue }

    content_type = part.headers.content_type()
    name = part.headers.file_name()
    if part.parts.first() is some(forwarded) {
      add_message(edit into, forwarded)
    } else if content_type is "text/plain" | "text/html" {
      add_text(edit into, part)
    } else if is_wordless(content_type) {
      check_encoding(edit into, part)  // It may have run on into the next part.
    } else {
      into.problems.push("the attachment {name else content_type} isn't plain text or HTML")
    }
  }
}

// The date that the sender saw, or else the day that the message arrived.
fn date_of(headers: mime.Headers, received_at: Moment?) -> time.Date? {
  sent = zone.parse_email_date(headers.get_text("date") else "")
  sent?.local_time().date else received_at.map(moment => time.date(moment))
}

// `place` says where the message is in its archive.
fn decode(place: Str, message: mbox.Message) -> Document {
  (root, flaws) = mime.parse(message.bytes, mime.Limits {})
  subject = subject_of(root)

  var decoded = Document {
    title: if subject.is_blank() { place } else { "{place}, \"{subject}\"" },
  }

  if date_of(root.headers, message.received_at) is some(date) { decoded.date = :written(date) }
  for flaw in flaws { decoded.add_loss("{flaw}") }
  add_message(edit decoded, root)
  decoded
}

// Visits each message in turn. `shown` is the archive's name for titles.
pub fn each_message(archive: Path, shown: Str, visit: fn(Document)) {
  // The archive is read to its end.
  claim if succeeds { last mbox.Reader.next returned none } except [visit]

  // Only the first message may be passed over, and only if it's a mail program's own data.
  claim after mbox.Reader.next returned some(message) {
    mbox.Message.is_folder_data(message) returned true or decode(message: message) called
  } except [visit]

  claim before mbox.Message.is_folder_data(_) { mbox.Reader.next.calls.size == 1 } except [visit]

  var file = io.reader(archive), reader = mbox.Reader.new(), number = 0, is_first = true
  reader.max_message_bytes = system.no_limit
  while reader.next(() => {
    // The reader gets all of the file, and isn't told that it has ended before it has.
    claim if succeeds {
      io.Reader.next.calls.size == 1 and last io.Reader.next returned chunk and chunk == result
    }

    file.next()
  }) is some(message) {
    invariant if is_first { mbox.Reader.next.calls.size == 0 }

    if replace(edit is_first, false) and message.is_folder_data() { continue }
    number += 1
    visit(decode("{shown}, message {number}", message))
  }
}
