import ./paragraphs

fn paragraphs_of(source: Str) -> List<Text> {
  paragraphs.split(plain(source)).map(paragraph => paragraph.text)
}

test "blocks are paragraphs, and blank lines in the source aren't" {
  expect paragraphs_of("<h1>a</h1><p>b\n\nc<div>d<br>e<br><br>f</div>") == ["a", "b c", "d e", "f"]
  expect paragraphs_of("<pre>a\n\nb</pre>c\n\nd") == ["a", "b", "c d"]
}

test "a centered line or a footnote's number isn't joined to the word before it" {
  expect paragraphs_of("<center>PL 100</center><center>K2XYZ</center>") == ["PL 100", "K2XYZ"]
  expect paragraphs_of("K2XYZ<sup>1</sup> has PL 100<sup>23</sup> on the 1<sup>st</sup>")
    == ["K2XYZ¹ has PL 100²³ on the 1st"]
}

test "inline tags and references don't break a phrase" {
  expect paragraphs_of("P<b>L</b>&nbsp;<i>88</i>.5 &minus;600") == ["PL 88.5 \u{2212}600"]
}

test "each row of a table is a paragraph" {
  expect paragraphs_of("<table><tr><td>a<td>b<tr><td>c</table>") == ["a b", "c"]
}

test "a list goes with the line before it" {
  expect paragraphs_of("W1ABC:<ul><li>a</li><li>b</li></ul>c") == ["W1ABC:\n• a\n• b", "c"]
}

test "scripts, styles and comments aren't text" {
  expect paragraphs_of("<title>a</title><style>b</style><script>c</script><!-- d -->e") == ["e"]
}

test "a page ends unseen if it leaves a tag, a comment or a hidden element open" {
  opening = each("<!-- a", "<style>a", "<script>", "<title/>", `<p class="a>`)
  expect ends_unseen("<p>a{opening}<p>PL 100</p>")
  expect ends_unseen("PL 100 <a href")
  expect not ends_unseen(each("", "<p>a", "a <", "a &", "<style>a</style>", "<!-- a -->"))
}
