// A newsletter or a note, once it has been decoded.

pub data Document {
  title: Text,
  date: Text = "undated",
  texts: List<Text> = [],     // its plain text, in parts that no paragraph spans
  problems: List<Text> = [],  // whatever in it couldn't be read, and why
}
