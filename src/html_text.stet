// Turns HTML into plain text that has the same paragraphs.
import html

const blocks: List<Text> =
  "p div blockquote pre hr table tr h1 h2 h3 h4 h5 h6 section article".words().map(name => "{name}")

fn text_for_start(tag: Str) -> Str {
  match tag {
    "li" => "\n• "
    "br" | "dt" | "dd" => "\n"
    "td" | "th" => " "
    else => if blocks.has(tag) { "\n\n" } else { "" }
  }
}

// A list is in one paragraph with the line that introduces it, but not with what follows it.
fn text_for_end(tag: Str) -> Str {
  if blocks.has(tag) or tag is "ul" | "ol" | "dl" { "\n\n" } else { "" }
}

fn is_unseen(tag: Str) -> Bool { tag is "script" | "style" | "title" }

pub fn plain(source: Str) -> Text {
  var text = "", is_hidden = false, keeps_lines = false
  for token in html.tokenizer(source) {
    match token {
      :start(tag) => {
        is_hidden = is_unseen(tag.name)
        if tag.name == "pre" { keeps_lines = true }
        text.add(text_for_start(tag.name))
      }
      :end(name) => {
        is_hidden = false
        if name == "pre" { keeps_lines = false }
        text.add(text_for_end(name))
      }
      :text(words) if not is_hidden =>
        text.add(if keeps_lines { words } else { words.replace("\r", " ").replace("\n", " ") })
      :text(_) | :comment(_) => {}
    }
  }

  text
}

// Whether a page leaves something open that hides all the rest, as a comment with no --> does.
pub fn ends_unseen(source: Str) -> Bool {
  extended = "{source}<end-of-page>"
  not (html.tokenizer(extended).last() is some(:start(tag)) and tag.name == "end-of-page")
}
