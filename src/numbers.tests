import ./directory
import ./paragraphs { Paragraph }

test "a frequency has a point, and isn't a price or a tone" {
  text = "146.94 147 $146.94 146.2 Hz"
  tokens = Tokens(Paragraph { text }, directory.read("call,frequency,offset,tone"))
  expect frequency_at(tokens, 0) == 146.94
  expect frequency_at(tokens, each(1, 3, 4, 9)) is none
}
