// A newsletter or a note, once it has been decoded.
import ./html_text

pub data Document {
  title: Text,
  date: Text = "undated",
  texts: List<Text> = [],     // its plain text, in parts that no paragraph spans
  problems: List<Text> = [],  // whatever in it couldn't be read, and why
}

// Whether a file that was decoded as text is something else, such as a PDF or a Word document.
pub fn is_other_format(source: Str) -> Bool {
  source.has(0) or source.starts_with("%PDF-") or source.starts_with(`{\rtf`)
}

// Records a reason why there may be more to a document than its texts, unless it's already known.
pub fn Document.add_loss(edit self, reason: Str) {
  @problems.push_unique("some text may be missing: {reason}")
}

// Adds all that can be read of some text or HTML, and records any sign that there was more.
pub fn Document.add_text(edit self, source: Str, is_html: Bool) {
  if is_other_format(source) {
    @add_loss("not all of it is plain text or HTML")
  } else if source.contains("\u{fffd}") {
    @add_loss("it has characters that couldn't be decoded")
  }

  if is_html and html_text.ends_unseen(source) {
    @add_loss("its HTML ends inside a tag, a comment, a script, a style or a title")
  }

  @texts.push(if is_html { html_text.plain(source) } else { source })
}
