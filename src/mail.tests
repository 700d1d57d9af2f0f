import codec

fn decode_text(message: Str) -> Document { decode("here", mbox.Message { bytes: message.bytes }) }

fn texts_of(message: Str) -> List<Text> { decode_text(message).texts.map(text => "{text.trim()}") }

fn multipart(subtype: Str, parts: [Str]) -> Text {
  body = parts.map(part => "--{subtype}\n{part}\n").join("")
  "Content-Type: multipart/{subtype}; boundary={subtype}\n\n{body}--{subtype}--\n"
}

test "a message has its subject, and the date that its sender saw" {
  expect decode_text("Subject: =?utf-8?q?Caf=C3=A9?=\nDate: Sun, 1 Mar 2026 23:30 -0800\n\nHi")
    == Document { title: "here, \"Café\"", date: "2026-03-01", texts: ["Hi"] }
}

test "a message with no usable date has the day that it arrived, or none" {
  message = mbox.Message { bytes: "Date: soon\n\n".bytes, received_at: Moment.from_seconds(86400) }
  expect decode("here", message).date == "1970-01-02"
  expect decode_text("Date: soon\n\n").date == "undated"
}

test "transfer encodings and charsets are decoded" {
  expect texts_of("Content-Transfer-Encoding: base64\n\nUEwgMTAw") == ["PL 100"]
  expect texts_of(
    "Content-Type: text/plain; charset=iso-8859-1\nContent-Transfer-Encoding: quoted-printable\n\nW=D8 1=\n00"
  ) == ["WØ 100"]
}

test "one version of a message is read: the plain one, unless it's a stub" {
  rich = "Content-Type: text/html\n\n<p>W1ABC has PL 100 now"
  expect texts_of(multipart("alternative", ["\nW1ABC has PL 100", rich])) == ["W1ABC has PL 100"]
  expect texts_of(multipart("alternative", ["\nSee HTML", rich])) == ["W1ABC has PL 100 now"]
}

test "attached text and forwarded messages are read, once each" {
  message = multipart("mixed", [
    "Content-Disposition: inline; filename=a.txt\n\nbody",
    "Content-Disposition: attachment; filename=b.txt\n\nattached",
    "Content-Type: message/rfc822\n\nSubject: Old\n\nforwarded",
    "Content-Type: image/png\n\nxyz",
  ])
  expect texts_of(message) == ["body", "attached", "forwarded"]
  expect decode_text(message).problems.is_empty()
}

test "what can't be read is noted, and the rest is kept" {
  message = multipart("mixed", ["\nbody", "Content-Type: application/pdf; name=march.pdf\n\n%PDF"])
  expect decode_text(message).problems == ["the attachment march.pdf isn't plain text or HTML"]

  truncated = decode_text("Content-Type: multipart/mixed; boundary=b\n\n--b\n\nPL 100")
  expect truncated.texts == ["PL 100"] and truncated.problems.size == 1
  expect decode_text("Content-Transfer-Encoding: base64\n\nUEwg!!M").problems.size == 1
}

fn encoded(content_type: Str, body: [u8]) -> Text {
  "Content-Type: {content_type}\nContent-Transfer-Encoding: base64\n\n{codec.base64(body)}"
}

fn losses_in(message: Str) -> List<Text> {
  decode_text(message).problems
    .map(problem => "{problem.trim_prefix("some text may be missing: ")}")
}

test "a stub doesn't hide the damage that made the other version look shorter" {
  rich = "Content-Type: text/html\nContent-Transfer-Encoding: bose64\n\nPHA+UEwgMTAw"
  expect losses_in(multipart("alternative", ["\nSee HTML", rich]))
    == ["a part's Content-Transfer-Encoding isn't known"]
}

test "a part that's only labeled as text is noted" {
  body = each("%PDF-1.7", `{\rtf1 PL \b 100}`, "P\u{0}L\u{0}")
  expect losses_in(encoded("text/plain", body)) == ["not all of it is plain text or HTML"]
}

test "bytes that aren't in a part's charset are noted, but a part needn't name one" {
  body = concat(["PL", [0xa0], "100"])
  expect losses_in(encoded("text/plain; charset=utf-8", body))
    == ["it has characters that couldn't be decoded"]
  expect decode_text(encoded("text/plain", body))
    == Document { title: "here", texts: ["PL\u{a0}100"] }
}

test "HTML that hides the rest of itself is noted, and its beginning is kept" {
  message = "Content-Type: text/html\n\n<p>PL 100<!-- <p>PL 88.5"
  expect texts_of(message) == ["PL 100"] and losses_in(message).size == 1
}

test "a damaged message is decoded without a panic" (position: u16, new_byte: u8?) {
  var bytes = multipart("mixed", [
    "Content-Type: text/html; charset=utf-8\nContent-Transfer-Encoding: base64\n\nPHA+UEwgMTAw",
    "Content-Type: message/rfc822\n\nContent-Transfer-Encoding: quoted-printable\n\nPL=20100",
  ]).into_bytes()
  at = Int(position) % bytes.size
  if new_byte is some(byte) { bytes[at] = byte } else { bytes.truncate(at) }
  expect decode("here", mbox.Message { bytes }).title.starts_with("here")
}
