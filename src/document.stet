// A newsletter or a note, once it has been decoded.
import time { Date }
import unicode
import ./html_text

// What's known of when a document was written. The day that a file was modified doesn't say.
pub type Dating = written(Date) | modified(Date) | undated

pub Dating is Shown {
  fn text(self) -> Text {
    match self {
      :written(day) => "{day}"
      :modified(day) => "modified {day}"
      :undated => "undated"
    }
  }
}

pub fn Dating.day(self) -> Date? {
  match self {
    :written(day) => day
    :modified(_) | :undated => none
  }
}

pub data Document {
  title: Text,
  date: Dating = :undated,
  texts: List<Text> = [],          // its plain text, in parts that no paragraph spans
  subjects: Set<Int> = Set(),      // the places in `texts` of those that are subjects
  other_version: List<Text> = [],  // a message's second version, which should say the same
  problems: List<Text> = [],       // whatever in it couldn't be read, and why
}

// Whether a document is known to be from before `since`, and so is skipped.
pub fn Document.is_before(self, since: Date?) -> Bool {
  claim result
    == (@date is :written(day) and since is some(first) and day.day_number() < first.day_number())

  @date.day() is some(day) and since is some(first) and day.is_before(first)
}

// Whether a file that was decoded as text is something else, such as a PDF or a Word document.
pub fn is_other_format(source: Str) -> Bool {
  source.has(0) or source.starts_with("%PDF-") or source.starts_with(`{\rtf`)
}

// Whether a line is the header of some mail that can't be read as it stands.
fn is_encoding_header(line: Str) -> Bool {
  (name, some(value)) = line.cut(':') else return false
  if name.equals_no_case_ascii("content-type") { return value.lower_ascii().contains("text/html") }
  name.equals_no_case_ascii("content-transfer-encoding")
    and value.trim().lower_ascii() is "base64" | "quoted-printable"
}

fn is_base64_line(line: Str) -> Bool {
  line.size >= 60
    and line.bytes.all(byte => byte.is_letter() or byte.is_digit() or byte is '+' | '/' | '=')
    and line.bytes.any(byte => byte.is_letter())
}

// Damage to a boundary, a header or a From line leaves the mail after it in a text, undecoded.
fn has_encoded_mail(source: Str) -> Bool {
  var begins_paragraph = true, is_signature = false
  for raw_line in source.split('\n') {
    line = raw_line.trim()
    if line.starts_with("-----") { is_signature = line == "-----BEGIN PGP SIGNATURE-----" }
    if is_encoding_header(line) { return true }

    // Within a paragraph, such a line may be the rest of a web address.
    if begins_paragraph and not is_signature and is_base64_line(line) { return true }
    begins_paragraph = line.is_empty()
  }

  false
}

// Whether a decoded header still has a word such as =?x?b?UEw=?=, whose charset wasn't known.
fn has_encoded_word(header: Str) -> Bool {
  header.lower_ascii()
    .split_text("=?")
    .list()[1..]
    .any(rest => { rest.split('?').get(1) is some("b" | "q") })
}

const undecoded = "it has characters that couldn't be decoded"

// Records a reason why there may be more to a document than its texts, unless it's already known.
pub fn Document.add_loss(edit self, reason: Str) {
  @problems.push_unique("some text may be missing: {reason}")
}

// Adds all that can be read of some text or HTML, and records any sign that there was more.
pub fn Document.add_text(edit self, source: Str, is_html: Bool) {
  if is_other_format(source) {
    @add_loss("not all of it is plain text or HTML")
  } else if source.contains("\u{fffd}") {
    @add_loss(undecoded)
  }

  if has_encoded_mail(source) { @add_loss("it holds mail that's still encoded") }

  if is_html and html_text.ends_unseen(source) {
    @add_loss("its HTML ends inside a tag, a comment, a script, a style or a title")
  }

  @texts.push(if is_html { html_text.plain(source) } else { source })
}

// Adds a decoded subject as one paragraph, whatever line breaks it has.
pub fn Document.add_subject(edit self, subject: Str) {
  if subject.is_blank() { return }
  if subject.contains("\u{fffd}") or has_encoded_word(subject) { @add_loss(undecoded) }

  @subjects.add(@texts.size)
  @texts.push(unicode.words(subject).join(" "))
}
