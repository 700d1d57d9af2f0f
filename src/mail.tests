import codec
import ./paragraphs

fn decode_text(message: Str) -> Document { decode("here", mbox.Message { bytes: message.bytes }) }

fn texts_of(message: Str) -> List<Text> { decode_text(message).texts.map(text => "{text.trim()}") }

fn multipart(subtype: Str, parts: [Str]) -> Text {
  body = parts.map(part => "--{subtype}\n{part}\n").join("")
  "Content-Type: multipart/{subtype}; boundary={subtype}\n\n{body}--{subtype}--\n"
}

test "a message has its subject, and the date that its sender saw" {
  expect decode_text("Subject: =?utf-8?q?Caf=C3=A9?=\nDate: Sun, 1 Mar 2026 23:30 -0800\n\nHi")
    == Document {
      title: "here, \"Café\"",
      date: :written(time.Date { year: 2026, month: 3, day: 1 }),
      texts: ["Café", "Hi"],
      subjects: Set.of([0]),
    }
}

test "a message with no usable date has the day that it arrived, or none" {
  message = mbox.Message { bytes: "Date: soon\n\n".bytes, received_at: Moment.from_seconds(86400) }
  expect decode("here", message).date == :written(time.Date { year: 1970, month: 1, day: 2 })
  expect decode_text("Date: soon\n\n").date == :undated
}

test "transfer encodings and charsets are decoded" {
  expect texts_of("Content-Transfer-Encoding: base64\n\nUEwgMTAw") == ["PL 100"]
  expect texts_of(
    "Content-Type: text/plain; charset=iso-8859-1\nContent-Transfer-Encoding: quoted-printable\n\nW=D8 1=\n00"
  ) == ["WØ 100"]
}

fn with_delsp(body: Str) -> Text {
  "Content-Type: text/plain; format=Flowed; DelSp=\"Yes\"\n\n{body}"
}

test "a word that the sender's mail program wrapped is put back together" {
  expect texts_of(with_delsp("K2X \nYZ has PL 10 \n3.5")) == ["K2XYZ has PL 103.5"]
}

// Wraps each line as RFC 3676 says, with `width` bytes of it to a line.
fn wrap(lines: [(Str, Str)], width: Int, line_ending: Str) -> Text {
  var body = ""
  for (quotes, line) in lines {
    pieces = line.bytes.chunks(width).map(piece => piece.utf8_lossy())
    stuffed = pieces.map(piece => {
      if piece.starts_with(" ") or piece.starts_with(">") {
        "{quotes} {piece}"
      } else {
        "{quotes}{piece}"
      }
    })

    body.add(stuffed.join(" {line_ending}") + line_ending)
  }

  body
}

test "flowed text has the same paragraphs wherever it's wrapped" {
  lines: List<(Str, Str)> = [
    ("", "K2XYZ is >100 feet up,  and has PL 103.5."),
    (">", "W1ABC has PL 100."),
    (">>", "Is it minus 600?"),
    ("", "146.940 PL 100"),
    ("", ""),
    ("", "147.000 PL 88.5"),
  ]
  [text] = texts_of(with_delsp(wrap(lines, each(1..45), each("\n", "\r\n")))) else panic("one part")
  expect paragraphs.split(text)
    == paragraphs.split(lines.map(((quotes, line)) => "{quotes}{line}").join("\n"))
}

test "a line isn't joined across a signature, a change of quoting or a blank line, or without delsp" {
  body = each("a \n-- \nb", "> a \nb", "a \n\nb")
  expect paragraphs.split(texts_of(with_delsp(body))[0]) == paragraphs.split(body)
  expect texts_of("Content-Type: text/plain; format=flowed\n\na \nb") == ["a \nb"]
}

test "the main version of a message is the plain one, unless it's a stub" {
  rich = "Content-Type: text/html\n\n<p>W1ABC has PL 100 now"
  expect texts_of(multipart("alternative", ["\nW1ABC has PL 100", rich])) == ["W1ABC has PL 100"]
  expect texts_of(multipart("alternative", ["\nSee HTML", rich])) == ["W1ABC has PL 100 now"]
}

test "attached text and forwarded messages are read, once each" {
  message = multipart("mixed", [
    "Content-Disposition: inline; filename=a.txt\n\nbody",
    "Content-Disposition: attachment; filename=b.txt\n\nattached",
    "Content-Type: message/rfc822\n\nSubject: Old\n\nforwarded",
    "Content-Type: image/png\n\nxyz",
  ])
  expect texts_of(message) == ["body", "attached", "Old", "forwarded"]
  expect decode_text(message).problems.is_empty()
}

test "what can't be read is noted, and the rest is kept" {
  message = multipart("mixed", ["\nbody", "Content-Type: application/pdf; name=march.pdf\n\n%PDF"])
  expect decode_text(message).problems == ["the attachment march.pdf isn't plain text or HTML"]

  truncated = decode_text("Content-Type: multipart/mixed; boundary=b\n\n--b\n\nPL 100")
  expect truncated.texts == ["PL 100"] and truncated.problems.size == 1
  expect decode_text("Content-Transfer-Encoding: base64\n\nUEwg!!M").problems.size == 1
}

fn encoded(content_type: Str, body: [u8]) -> Text {
  "Content-Type: {content_type}\nContent-Transfer-Encoding: base64\n\n{codec.base64(body)}"
}

fn losses_in(message: Str) -> List<Text> {
  decode_text(message).problems
    .map(problem => "{problem.trim_prefix("some text may be missing: ")}")
}

test "a stub doesn't hide the damage that made the other version look shorter" {
  rich = "Content-Type: text/html\nContent-Transfer-Encoding: bose64\n\nPHA+UEwgMTAw"
  expect losses_in(multipart("alternative", ["\nSee HTML", rich]))
    == ["a part's Content-Transfer-Encoding isn't known"]
}

test "a part that's only labeled as text is noted" {
  body = each("%PDF-1.7", `{\rtf1 PL \b 100}`, "P\u{0}L\u{0}")
  expect losses_in(encoded("text/plain", body)) == ["not all of it is plain text or HTML"]
}

test "bytes that aren't in a part's charset are noted, but a part needn't name one" {
  body = concat(["PL", [0xa0], "100"])
  expect losses_in(encoded("text/plain; charset=utf-8", body))
    == ["it has characters that couldn't be decoded"]
  expect decode_text(encoded("text/plain", body))
    == Document { title: "here", texts: ["PL\u{a0}100"] }
}

test "a subject that can't be decoded is noted, but one that speaks of mail isn't" {
  expect losses_in("Subject: {each("=?utf-8?q?PL=A0100?=", "=?x-lost?B?UEwgMTAw?=")}\n\nHi")
    == ["it has characters that couldn't be decoded"]
  expect losses_in("Subject: {each("Content-Type: text/html", "%PDF-1.7", "PL=? or ?=")}\n\nHi")
    .is_empty()
}

test "HTML that hides the rest of itself is noted, and its beginning is kept" {
  message = "Content-Type: text/html\n\n<p>PL 100<!-- <p>PL 88.5"
  expect texts_of(message) == ["PL 100"] and losses_in(message).size == 1
}

test "a damaged message is decoded without a panic" (position: u16, new_byte: u8?) {
  var bytes = multipart("mixed", [
    "Content-Type: text/html; charset=utf-8\nContent-Transfer-Encoding: base64\n\nPHA+UEwgMTAw",
    "Content-Type: message/rfc822\n\nContent-Transfer-Encoding: quoted-printable\n\nPL=20100",
  ]).into_bytes()
  at = Int(position) % bytes.size
  if new_byte is some(byte) { bytes[at] = byte } else { bytes.truncate(at) }
  expect decode("here", mbox.Message { bytes }).title.starts_with("here")
}

// ## Nothing is lost in silence

// Each text holds a word of its own. The word is in `content`, which is sent as it stands here.
data Sent { word: Text, header: Text, content: Text }

fn in_base64(word: Str, content_type: Str) -> Sent {
  Sent {
    word,
    header: "Content-Type: {content_type}\nContent-Transfer-Encoding: base64\n",
    content: codec.base64("<p>The {word} machine is back on the air, and sounds fine.</p>"),
  }
}

const sent: List<Sent> = [
  Sent { word: "alfa", header: "", content: "alfa" },
  in_base64("bravo", "text/html; charset=utf-8"),
  Sent {
    word: "delta",
    header: "Content-Transfer-Encoding: quoted-printable\n",
    content: "delta=21",
  },
  in_base64("golf", "text/plain"),
  Sent { word: "hotel", header: "", content: "hotel" },
  in_base64("india", "text/plain"),
]

const from_line = "From ann@example.org Sun Feb  1 10:00:00 2026\n"

// Two messages. The first has a stub, a picture and a forwarded message.
fn sample_archive() -> Text {
  parts = sent.map(each => "{each.header}\n{each.content}")
  first = multipart("mixed", [
    parts[0],
    multipart("alternative", ["\nSee HTML", parts[1]]),
    encoded("image/png", "pixels"),
    parts[2],
    "Content-Type: message/rfc822\n\n{multipart("report", [parts[3], parts[4]])}",
  ])
  "{from_line}Subject: One\n{first}\n{from_line}Subject: Two\n{parts[5]}\n"
}

// Returns the words that weren't read, or none if the run would stop or list something as not read.
fn lost_in_silence(archive: [u8]) -> List<Text>? {
  messages = mbox.parse(archive) catch _ { return none }
  documents = messages.map(message => decode("here", message))
  if documents.any(read => not read.problems.is_empty()) { return none }

  text = documents.flat_map(read => read.texts).join(" ")
  sent.map(each => each.word).filter(word => not text.contains(word))
}

test "an undamaged archive is read in full, with no notice" {
  expect lost_in_silence(sample_archive().replace("\n", each("\n", "\r\n"))) == []
}

// A text's own content may turn into any other, which no program could tell from what was sent.
fn expect_no_silent_loss(at: Int, new_byte: u8?) {
  archive = sample_archive()
  var bytes = copy archive.bytes
  if new_byte is some(byte) { bytes[at] = byte } else { bytes.remove(at) }

  rewritten = sent.first_where(each => {
    start = archive.find_bytes(each.content) else panic("it's in the archive")
    start <= at < start + each.content.size
  })

  lost = (lost_in_silence(bytes) else []).filter(word => word != rewritten?.word)
  expect (archive[..at].last_bytes(40), new_byte, lost)
    == (archive[..at].last_bytes(40), new_byte, [])
}

test "whichever byte of an archive is damaged, each text is read or there's a notice" {
  new_byte: u8? = each(none, 'x', ' ', '\n', '-', ':', 0, 0xff)
  for at in 0..sample_archive().size { expect_no_silent_loss(at, new_byte) }
}

test "no text is lost in silence, whatever value a byte of the archive is changed to" (
  position: u16,
  new_byte: u8,
) {
  expect_no_silent_loss(Int(position) % sample_archive().size, new_byte)
}

test "a message in parts has a notice wherever it's cut short" {
  archive = sample_archive()
  start = archive.find_bytes("; boundary=mixed") else panic("it's in the archive")
  end = archive.find_bytes("\n--mixed--") else panic("it's in the archive")
  for size in start..end + "\n--mixed--".size {
    expect (size, lost_in_silence(archive[..size])) == (size, none)
  }
}

test "a forwarded message that was cut short is noted" {
  forwarded =
    "Content-Type: message/rfc822\n\nContent-Type: multipart/mixed; boundary=b\n\n--b\n\nPL"
  expect losses_in(multipart("mixed", [forwarded]))
    == ["{mime.RecoverableError.missing_final_boundary}"]
}

test "text outside a message's parts is read" {
  message = "Content-Type: multipart/mixed; boundary=b\n\nbefore\n--b\n\nwithin\n--b--\nafter\n"
  expect texts_of(message) == ["within", "before", "after"] and losses_in(message).is_empty()
}

test "signatures, long addresses and a digest's headers aren't taken for encoded mail" {
  line = "aB3".repeat(25)
  body = each(
    "-----BEGIN PGP SIGNATURE-----\n\n{line}\n-----END PGP SIGNATURE-----",
    "See https://example.org/\n{line}",
    "Message: 1\nContent-Type: text/plain; charset=utf-8\n\nHi",
    "=".repeat(72),
  )
  expect losses_in("\n{body}").is_empty()
}

test "an empty part isn't taken for a cut" {
  parts = each("--b\n", "--b\n\n", "--b\n\na\n--b\n", "--b\nContent-Type: text/plain\n")
  expect losses_in("Content-Type: multipart/mixed; boundary=b\n\n{parts}--b--{each("", " \n")}")
    .is_empty()
}

test "an archive with lines lost or repeated is decoded without a panic" (edits: List<(u8, u8?)>) {
  archive = sample_archive()
  var lines = archive.lines()
  for (position, source) in edits.first_items(8) {
    at = 1 + Int(position) % (lines.size - 1)
    if source is some(from) {
      lines.insert(at, lines[Int(from) % lines.size])
    } else {
      lines.remove(at)
    }
  }

  expect mbox.parse(lines.join("\n"))
    .all(message => decode("here", message).title.starts_with("here"))
}
