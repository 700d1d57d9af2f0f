// Turns HTML into plain text that has the same paragraphs.
import html
import ./html_rows
import ./paragraphs

const blocks: List<Text> = [
  "p", "div", "blockquote", "pre", "listing", "hr", "table", "tr", "h1", "h2", "h3", "h4", "h5",
  "h6", "hgroup", "section", "article", "aside", "header", "footer", "main", "nav", "search",
  "center", "address", "figure", "figcaption", "details", "summary", "dialog", "form", "fieldset",
  "legend",
]

const lists: List<Text> = ["ul", "ol", "dl", "menu", "dir"]

// These stay in their paragraph, but no word runs into or out of them.
const boxes: List<Text> = [
  "br", "li", "dt", "dd", "td", "th", "caption", "button", "select", "optgroup", "option",
  "textarea",
]

const cell_opening: Text = " {Char(paragraphs.cell_mark)}"

fn text_for_start(tag: Str) -> Str {
  if tag == "li" { return "\n• " }
  if tag is "td" | "th" { return cell_opening }
  if tag is "br" | "dt" | "dd" { return "\n" }
  if blocks.has(tag) { return "\n\n" }
  if lists.has(tag) or boxes.has(tag) { " " } else { "" }
}

// A list is in one paragraph with the line that introduces it, but not with what follows it.
fn text_for_end(tag: Str) -> Str {
  if blocks.has(tag) or lists.has(tag) { return "\n\n" }
  if boxes.has(tag) { " " } else { "" }
}

// Writes digits as superscripts, so that a footnote's number isn't part of the word before it.
fn raise(words: Str) -> Text {
  var raised: Text = words
  for digit, superscript in "⁰¹²³⁴⁵⁶⁷⁸⁹".char_list() {
    raised = raised.replace("{digit}", "{superscript}")
  }

  raised
}

fn is_unseen(tag: Str) -> Bool { tag is "script" | "style" | "title" }

pub fn plain(source: Str) -> Text {
  wrappers = html_rows.wrappers(source)
  var text = "", is_hidden = false, keeps_lines = false, is_raised = false, at = -1
  for token in html.tokenizer(source) {
    at += 1
    match token {
      :start(tag) => {
        is_hidden = is_unseen(tag.name)
        if tag.name == "pre" { keeps_lines = true }
        if tag.name == "sup" { is_raised = true }
        text.add(if wrappers.has(at) { " " } else { text_for_start(tag.name) })
      }
      :end(name) => {
        is_hidden = false
        if name == "pre" { keeps_lines = false }
        is_raised = false  // At any end tag, in case a </sup> is missing.
        text.add(if wrappers.has(at) { " " } else { text_for_end(name) })
      }
      :text(words) if is_raised and words.bytes.all(byte => byte.is_digit()) =>
        text.add(raise(words))
      :text(words) if not is_hidden =>
        text.add(if keeps_lines { words } else { words.replace("\r", " ").replace("\n", " ") })
      :text(_) | :comment(_) => {}
    }
  }

  text
}

// Whether a page leaves something open that hides all the rest, as a comment with no --> does.
pub fn ends_unseen(source: Str) -> Bool {
  extended = "{source}<end-of-page>"
  not (html.tokenizer(extended).last() is some(:start(tag)) and tag.name == "end-of-page")
}
