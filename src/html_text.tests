import html/appearance

fn paragraphs_of(source: Str) -> List<Text> {
  paragraphs.split(plain(source)).map(paragraph => paragraph.text)
}

test "blocks are paragraphs, and blank lines in the source aren't" {
  expect paragraphs_of("<h1>a</h1><p>b\n\nc<div>d<br>e<br><br>f</div>") == ["a", "b c", "d e", "f"]
  expect paragraphs_of("<pre>a\n\nb</pre>c\n\nd") == ["a", "b", "c d"]
}

test "a centered line or a footnote's number isn't joined to the word before it" {
  expect paragraphs_of("<center>PL 100</center><center>K2XYZ</center>") == ["PL 100", "K2XYZ"]
  expect paragraphs_of("K2XYZ<sup>1</sup> has PL 100<sup>23</sup> on the 1<sup>st</sup>")
    == ["K2XYZ¹ has PL 100²³ on the 1st"]
}

// The elements that a browser lays out as blocks, apart from lists and the parts of a table.
const block_elements = """
  address article aside blockquote center details dialog div fieldset figcaption figure footer form
  h1 h2 h3 h4 h5 h6 header hgroup legend listing main nav p pre search section summary table
  """

const other_elements = """
  a abbr b big br button caption cite code dd dir dl dt em font i ins label li mark menu ol optgroup
  option s select small span strong tbody td tfoot th thead tr u ul wbr
  """

test "each block is a paragraph" {
  for tag in block_elements.words() {
    expect (tag, paragraphs_of("a<{tag}>b</{tag}>c")) == (tag, ["a", "b", "c"])
  }
}

test "a tag parts two words exactly when a browser does" {
  for name in "{block_elements} {other_elements}".words() {
    for tag in ["<{name}>", "</{name}>"] {
      expect (tag, plain("a{tag}b") != "ab") == (tag, appearance.separates_words(name))
    }
  }
}

test "inline tags and references don't break a phrase" {
  expect paragraphs_of("P<b>L</b>&nbsp;<i>88</i>.5 &minus;600") == ["PL 88.5 \u{2212}600"]
}

test "each row of a table is a paragraph" {
  expect paragraphs_of("<table><tr><td>a<td>b<tr><td>c</table>") == ["a b", "c"]
}

test "a list goes with the line before it" {
  expect paragraphs_of("W1ABC:<ul><li>a</li><li>b</li></ul>c") == ["W1ABC:\n• a\n• b", "c"]
}

test "scripts, styles and comments aren't text" {
  expect paragraphs_of("<title>a</title><style>b</style><script>c</script><!-- d -->e") == ["e"]
}

test "a page ends unseen if it leaves a tag, a comment or a hidden element open" {
  opening = each("<!-- a", "<style>a", "<script>", "<title/>", `<p class="a>`)
  expect ends_unseen("<p>a{opening}<p>PL 100</p>")
  expect ends_unseen("PL 100 <a href")
  expect not ends_unseen(each("", "<p>a", "a <", "a &", "<style>a</style>", "<!-- a -->"))
}

// ## Tables

// What a cell holds, where # is its word. `apart` is how it reads in a row that isn't one line.
table Cell | source: Str                               | apart: Str        | is_simple: Bool {
  bare     | "#"                                       | "#"               | true
  word     | "\n<p class=MsoNormal>#<o:p></o:p></p>\n" | "\n\n#\n\n"       | true
  div      | "<DIV><b>#</b></DIV>"                     | "\n\n#\n\n"       | true
  unclosed | "<p>#"                                    | "\n\n#"           | true
  two      | "<p>#</p><p></p>"                         | "\n\n#\n\n"       | false
  nested   | "<div><p>#</p></div>"                     | "\n\n#\n\n"       | false
  inner    | "<table><td><p>#</p><td><div>x</div></table>" | "\n\n# x\n\n" | false
}

test "a row is one paragraph unless a cell has several blocks or a table" (
  rows: List<List<(Cell, Bool)>>,
  has_end_tags: Bool,
) {
  var source = "", expected = ""
  for row in rows {
    is_simple = row.all(((cell, _)) => cell.is_simple)
    source.add("<tr>")
    for at, (cell, is_heading) in row {
      tag = if is_heading { "th" } else { "td" }
      source.add("<{tag}>{cell.source.replace("#", "{at}")}")
      if has_end_tags { source.add("</{tag}>") }
      expected.add(if is_simple { " {at} " } else { " {cell.apart.replace("#", "{at}")} " })
    }

    if has_end_tags { source.add("</tr>") }
    expected.add("\n\n")
  }

  expect paragraphs_of("<div>a</div><table>{source}</table><div>b</div>c")
    == paragraphs.split("a\n\n{expected}b\n\nc").map(paragraph => paragraph.text)
}

test "a row needs no <tr>, and may be cut short" {
  expect paragraphs_of("<table>{each("", "<tr>")}<td><p>a</p><td><p>b") == ["a b"]
}

test "a cell's one block doesn't run words together, or hide another kind of break" {
  expect paragraphs_of("<table><tr><td>PL 100<p>K2XYZ</p>net</table>") == ["PL 100 K2XYZ net"]
  expect paragraphs_of("<table><tr><td><h1>a</h1><p>b<br><br>c</p><td><p>d</table>")
    == ["a", "b", "c d"]
}

test "a block that's in a table but in no cell is still a paragraph" {
  expect paragraphs_of("<table><caption>a<p>b</caption><tr><td>c</td><p>d</p><td>e</table>")
    == ["a", "b", "c", "d", "e"]
}
