// Undoes the wrapping of text that was sent with format=flowed and delsp=yes (RFC 3676).

const quote_mark = ascii_set(">")

// A space at the end of a line means that it carries straight on, even inside a word.
pub fn unwrap(source: Str) -> Text {
  var text = "", open_quotes: Str? = none
  for line in source.lines() {
    depth = line.bytes.skip(0, quote_mark)
    (quotes, words) = (line[..depth], line[depth..].trim_prefix(" "))
    if open_quotes == quotes and words is not "" | "-- " {
      _ = text.pop()
      text.add(words)
    } else {
      if not text.is_empty() { text.add("\n") }
      text.add(line)
    }

    open_quotes = if words.ends_with(" ") and words != "-- " { quotes } else { none }
  }

  text
}
