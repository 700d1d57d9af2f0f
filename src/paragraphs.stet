// Splits plain text into paragraphs, and finds the sentence around a place in one.
import unicode

// `line_starts` are the byte offsets in `text` at which the writer's lines began. Each of
// `cell_starts` is where a table's cell began, or is at the space before that.
pub data Paragraph { text: Text = "", line_starts: List<Int> = [], cell_starts: List<Int> = [] }

// Begins a table's cell in text that was made from HTML. It's a form feed, and so counts as a
// space.
pub const cell_mark: Ascii = '\u{c}'

// Removes the > marks of a quoted reply from a line, and returns how many there were.
fn unquote(line: Str) -> (Int, Str) {
  marks = unicode.split_prefix_where(line, c => c == '>' or c.is_space()).0
  last = marks.find_last('>') else return (0, line)
  (marks.count(">"), line[last + 1..])
}

// The ranges are the dashes and the characters for drawing boxes.
fn is_rule_char(c: Char) -> Bool {
  c is '-' | '=' | '_' | '*' | '~' | ' ' | '\u{c}' | '\u{2012}'..='\u{2015}'
    | '\u{2500}'..='\u{257f}'
}

// Whether a line separates paragraphs: it's empty, or it's a rule such as ----- or * * *.
fn is_separator(line: Str) -> Bool {
  line.is_empty() or (line.chars.all(is_rule_char) and line.char_count() >= 3)
}

fn is_bullet(line: Str) -> Bool { ["- ", "* ", "• "].any(mark => line.starts_with(mark)) }

fn is_numbered(line: Str, number: Int) -> Bool {
  line.starts_with("{number}. ") or line.starts_with("{number}) ")
}

// Returns a text as a reader sees it: with no invisible characters, such as soft hyphens, and with
// one kind of hyphen and of line ending.
fn as_seen(text: Str) -> Text {
  unified = text.replace("\r\n", "\n").replace("\r", "\n")
  if unified.is_ascii() { return unified }

  var seen = ""
  for c in unified.chars {
    match c {
      '\u{2010}' | '\u{2011}' => seen.push('-')
      '\u{2029}' => seen.add("\n\n")
      else => if not unicode.is_default_ignorable(c) { seen.push_char(c) }
    }
  }

  seen
}

fn Paragraph.add_line(edit self, line: Str) {
  // In plain text, a line with several tabs between its words is a row of a table too.
  is_tabbed = line.has('\t') and unicode.trim(line).count("\t") > 1
  start = @text.size
  @line_starts.push(start)

  var is_first = true
  for cell in line.split(if is_tabbed { '\t' } else { cell_mark }) {
    if not replace(edit is_first, false) { @cell_starts.push(@text.size) }

    words = unicode.words(cell).join(" ")
    if @text.size > start and not words.is_empty() { @text.push(' ') }
    @text.add(words)
  }
}

// Returns each paragraph with its lines joined, so that a phrase is found however it was wrapped.
// Words are one space apart, except that an item of a list begins after a line feed.
pub fn split(text: Str) -> List<Paragraph> {
  var paragraphs = List<Paragraph>(), current = Paragraph {}, current_depth = 0, next_number = 1
  for raw_line in as_seen(text).split('\n') {
    (depth, untrimmed) = unquote(raw_line)
    line = unicode.trim(untrimmed)
    if (is_separator(line) or depth != current_depth) and not current.text.is_empty() {
      paragraphs.push(replace(edit current, Paragraph {}))
    }

    current_depth = depth
    if is_separator(line) { continue }

    // Only the next number in turn starts an item, since "100. " may be the end of a sentence.
    if is_numbered(line, 1) { next_number = 1 }
    is_item = is_bullet(line) or is_numbered(line, next_number)
    if is_numbered(line, next_number) { next_number += 1 }

    if not current.text.is_empty() {
      current.text.add(if is_item { "\n" } else { " " })
    }

    current.add_line(untrimmed)
  }

  if not current.text.is_empty() { paragraphs.push(current) }

  paragraphs
}

// How much of a sentence is quoted on each side of a claim. Without this, a long table with no
// periods would be printed whole for each claim in it.
const max_context_bytes = 300

const abbreviations: List<Text> = ["mt", "st", "ft", "dr", "mr", "mrs", "ms", "approx", "freq"]

// Whether the space or line feed at `at` is between two sentences.
fn is_sentence_break(paragraph: Str, at: Int) -> Bool {
  if paragraph[at] != ' ' { return paragraph[at] == '\n' }

  var before = paragraph[..at].last_bytes(16)
  for closer in [")", "\"", "'", "”", "’"] { before = before.trim_suffix(closer) }
  if before.ends_with("!") or before.ends_with("?") { return true }

  word = (before.strip_suffix(".") else return false).words().last() else ""
  is_continued = paragraph.get(at + 1) is some('a'..='z')
  not is_continued and not abbreviations.has(word.lower_ascii())
}

// Returns the sentence that holds `start..end`, with … wherever it's been cut short.
pub fn sentence_around(paragraph: Str, start: Int, end: Int) -> Text {
  claim if start <= end { result.contains(paragraph[start..end]) }

  earliest = start - paragraph[..start].last_bytes(max_context_bytes).size
  latest = end + paragraph[end..].first_bytes(max_context_bytes).size

  var from = start, to = end
  while from > earliest and not is_sentence_break(paragraph, from - 1) { from -= 1 }
  while to < latest and not is_sentence_break(paragraph, to) { to += 1 }

  opening = if from == 0 or is_sentence_break(paragraph, from - 1) { "" } else { "…" }
  closing = if to == paragraph.size or is_sentence_break(paragraph, to) { "" } else { "…" }
  "{opening}{paragraph[from..to]}{closing}"
}
