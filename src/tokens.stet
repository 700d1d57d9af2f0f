// Cuts a paragraph into words, numbers and marks, so that phrases can be matched a token at a time.
import unicode
import ./address
import ./call_sign
import ./directory { Directory }
import ./offset
import ./paragraphs { Paragraph }
import ./tone

pub data Span { start: Int, end: Int }

// `spans`, `addresses` and the `_starts` are byte offsets, and are the same in the paragraph as in
// its lower-case copy. `listed_starts` has each call sign that's in the directory. `line_openers`
// and `cell_openers` have the first token of each of the writer's lines and cells.
pub type Tokens {
  pub readonly text: Str,
  lower: Text,
  pub readonly spans: List<Span>,
  pub readonly line_starts: [Int],
  cell_starts: [Int],
  addresses: List<(Int, Int)>,
  listed_starts: Set<Int>,
  line_openers: List<Int> = [],
  cell_openers: Set<Int> = Set(),
}

const digits = ascii_set("0123456789")
const letters = ascii_set_where(byte => byte.is_letter())

fn is_word_char(c: Char) -> Bool { unicode.is_letter(c) or c.is_digit() }

fn word_at(text: Str, at: Int) -> Str { unicode.split_prefix_where(text[at..], is_word_char).0 }

fn is_digit_at(text: Str, at: Int) -> Bool { text.get(at) is some('0'..='9') }

pub fn is_unit(word: Str) -> Bool { word is "hz" | "khz" | "k" | "mhz" }

// A number takes in one comma, so that 88,5 and 100,000 aren't mistaken for 88 and 100. But
// 100,147.0 is a tone and then a frequency.
fn number_end(text: Str, start: Int) -> Int {
  var end = text.bytes.skip(start, digits)
  if text.get(end) is some(',') and is_digit_at(text, end + 1) {
    after = text.bytes.skip(end + 1, digits)
    if text.get(after) is some('.') and is_digit_at(text, after + 1) { return end }
    end = after
  }

  while text.get(end) is some('.') and is_digit_at(text, end + 1) {
    end = text.bytes.skip(end + 1, digits)
  }

  end
}

// 100hz and pl100 are two tokens each, while 2e0xyz and d023n are one.
fn token_end(text: Str, start: Int) -> Int {
  follows_word = text.get(start - 1) is some(byte) and (byte.is_letter() or byte == '.')
  if is_digit_at(text, start)
      or (text[start] == '.' and is_digit_at(text, start + 1) and not follows_word) {
    end = number_end(text, start)
    suffix = word_at(text, end)
    return if is_unit(suffix) or tone.labels.has(suffix) { end } else { end + suffix.size }
  }

  letters_end = text.bytes.skip(start, letters)
  if is_digit_at(text, letters_end)
      and is_digit_at(text, letters_end + 1)
      and tone.labels.has(text[start..letters_end]) {
    return letters_end
  }

  start + max(word_at(text, start).size, text[start..].first_chars(1).size)
}

// Emphasis and quotation marks count as spaces, and so do the hyphens in 100-Hz and minus-shift.
fn is_ignored(text: Str, start: Int, end: Int) -> Bool {
  token = text[start..end]
  if token != "-" { return token is " " | "*" | "_" | "\"" | "“" | "”" }

  next = word_at(text, end)
  text.get(start - 1) is some(byte)
    and (byte.is_digit() or byte.is_letter())
    and (is_unit(next) or offset.labels.has(next))
}

// Few words have both a letter and a digit or a slashed zero, and only those are looked up.
fn is_listed(word: Str, listed: Directory) -> Bool {
  word.bytes.any(byte => byte.is_digit() or byte >= 0x80)
    and word.bytes.any(byte => byte.is_letter())
    and listed.by_call_sign.has(call_sign.normalize(word))
}

pub fn Tokens.new(paragraph: Paragraph, listed: Directory) -> Tokens {
  Paragraph { text, line_starts, cell_starts } = paragraph
  lower = text.lower_ascii()
  var spans = List<Span>(), listed_starts = Set<Int>(), start = 0
  while start < lower.size {
    end = token_end(lower, start)
    if not is_ignored(lower, start, end) {
      spans.push(Span { start, end })
      if is_listed(lower[start..end], listed) { listed_starts.add(start) }
    }

    start = end
  }

  addresses = address.find_all(text)
  var tokens = Tokens { text, lower, spans, line_starts, cell_starts, addresses, listed_starts }
  tokens.find_openers()
  tokens
}

fn Tokens.find_openers(edit self) {
  @line_openers = @line_starts.map(start => @first_from(start))
  @cell_openers = Set.of(@cell_starts.map(start => @first_from(start)))
}

// Puts a break at each of some byte offsets, which are in order and between tokens. A break is a
// token with no text. It reads as the edge of the paragraph does, so a phrase ends there.
pub fn Tokens.add_breaks(edit self, offsets: [Int]) {
  if offsets.is_empty() { return }

  var spans = List<Span>(), copied = 0
  for offset in offsets {
    next = @first_from(offset)
    spans.extend(@spans[copied..next])
    spans.push(Span { start: offset, end: offset })
    copied = next
  }

  spans.extend(@spans[copied..])
  @spans = spans
  @find_openers()
}

pub fn Tokens.is_break(self, at: Int) -> Bool {
  @spans.get(at) is some(span) and span.start == span.end
}

// Returns a token in lower case, or "" for a break or a place that's outside the paragraph.
pub fn Tokens.word(self, at: Int) -> Str {
  span = @spans.get(at) else return ""
  @lower[span.start..span.end]
}

// The same, in the writer's own case.
pub fn Tokens.written(self, at: Int) -> Str {
  span = @spans.get(at) else return ""
  @text[span.start..span.end]
}

// Whether the paragraph has some text, given in lower case, even as part of a word.
pub fn Tokens.contains(self, part: Str) -> Bool { @lower.contains(part) }

// Whether the tokens from `start` on begin with these.
pub fn Tokens.has_words(self, start: Int, words: [Text]) -> Bool {
  every at, word in words { @word(start + at) == word }
}

// Whether there's no space between a token and the one before it.
pub fn Tokens.is_attached(self, at: Int) -> Bool {
  if @word(at - 1).is_blank() or @word(at).is_blank() { return false }
  @spans[at - 1].end == @spans[at].start
}

// Returns the byte offset of the first space between a token and the one before it.
pub fn Tokens.space_before(self, at: Int) -> Int? {
  (start, end) = ((try @spans.get(at - 1)).end, (try @spans.get(at)).start)
  start + try @text[start..end].find(' ')
}

// Whether a token is punctuation, a line feed, a break or outside the paragraph, and not a word or
// a number.
pub fn Tokens.is_mark(self, at: Int) -> Bool { not @word(at).char_list().any(is_word_char) }

pub fn Tokens.has_digit(self, at: Int) -> Bool { @word(at).bytes.any(byte => byte.is_digit()) }

pub fn Tokens.is_listed_call_sign(self, at: Int) -> Bool {
  @spans.get(at) is some(span) and @listed_starts.has(span.start)
}

// Whether a token is shaped like an amateur's call sign, or is any other that's in the directory.
pub fn Tokens.is_call_sign(self, at: Int) -> Bool {
  @is_listed_call_sign(at) or call_sign.has_usual_shape(@word(at))
}

// Whether a token begins inside a mail or web address.
pub fn Tokens.is_in_address(self, at: Int) -> Bool {
  span = @spans.get(at) else return false
  next = @addresses.get(@addresses.partition_point(((_, end)) => end <= span.start))
  next is some((start, _)) and start <= span.start
}

pub fn Tokens.decimals(self, at: Int) -> Int { @word(at).cut('.').1?.size else 0 }

// Returns the index of the line that a token begins, if it begins one.
fn Tokens.line_opened_by(self, at: Int) -> Int? {
  line = @line_openers.partition_point(opener => opener < at)
  if @line_openers.get(line) == at { line } else { none }
}

pub fn Tokens.begins_line(self, at: Int) -> Bool { @line_opened_by(at) is not none }

// Returns the first token of the line above, if the token `at` begins a line.
pub fn Tokens.opener_above(self, at: Int) -> Int? {
  @line_openers.get((try @line_opened_by(at)) - 1)
}

pub fn Tokens.begins_cell(self, at: Int) -> Bool { @cell_openers.has(at) }

// Whether a token is the last of its line or its cell, or of some quoted or emphasized words.
pub fn Tokens.ends_line_or_quote(self, at: Int) -> Bool {
  is_closed = not @is_attached(at + 1) and @text.get(@spans[at].end) != ' '
  is_closed or @begins_line(at + 1) or @begins_cell(at + 1)
}

// Whether a token is on the same line as the one before it, with nothing but spaces between.
pub fn Tokens.follows_only_spaces(self, at: Int) -> Bool {
  not @begins_line(at)
    and @spans.get(at - 1) is some(before)
    and @spans.get(at) is some(span)
    and @text[before.end..span.start].is_blank()
}

// Whether a token comes straight after some whole words, given in lower case. Only spaces or a line
// break may stand between, and not the emphasis or quotation marks that tokens leave out.
pub fn Tokens.follows_words(self, at: Int, words: Str) -> Bool {
  before = @lower[..@spans[at].start].trim_end()
  before.ends_with(words) and @starting_at(before.size - words.size) is not none
}

pub fn Tokens.begins_capitalized_line(self, at: Int) -> Bool {
  @begins_line(at) and @spans.get(at) is some(span) and @text[span.start] is 'A'..='Z'
}

// Returns the first token that begins at a byte offset or after it.
fn Tokens.first_from(self, offset: Int) -> Int {
  @spans.partition_point(span => span.start < offset)
}

// Returns the token that begins at a byte offset, if one does.
pub fn Tokens.starting_at(self, offset: Int) -> Int? {
  at = @first_from(offset)
  if @spans.get(at)?.start == offset { at } else { none }
}
