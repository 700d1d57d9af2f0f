// Whole runs on an archive's messages, their versions and their subjects.
import server/scenarios { run_command, write_file }
import /src/main { expect_run, with_files }
import ./models { Sample }

// ## A message's versions

// Returns the "Says" lines for a message that has these two versions, and a mailing list's footer.
pub fn said_in_versions(
  plain: Str,
  rich: Str,
  footer: Str = "",
  rich_header: Str = "",
) -> List<Text> {
  message = """
    From a@b Sun Feb  1 10:00:00 2026
    Content-Type: multipart/mixed; boundary=m

    --m
    Content-Type: multipart/alternative; boundary=a

    --a

    {plain}
    --a
    Content-Type: text/html{rich_header}

    <p>{rich}</p>
    --a--
    --m

    {footer}
    --m--
    """
  write_file("news.mbox", message)
  run_command("list.csv --archive news.mbox --all").stdout
    .lines()
    .filter_map(line => if line.starts_with("  Says") { "{line.trim()}" } else { none })
}

const wrong_tone = `Says "PL 88.5", but the directory has PL 100.0 for W1ABC 146.940.`

test "each version of a message is decoded, and adds its own contradictions" with scenarios {
  messages = """
    From ann@example.org Sat Aug  1 15:00:00 2026
    Date: Sat, 1 Aug 2026 10:00:00 -0500
    Subject: August
    Content-Type: multipart/alternative; boundary=a

    --a
    Content-Type: text/plain; charset=utf-8
    Content-Transfer-Encoding: quoted-printable

    The club met at the caf=C3=A9. W1ABC has PL 10=
    3.5.
    --a
    Content-Type: text/html
    Content-Transfer-Encoding: base64

    PHA+VzFBQkMgaGFzIDxiPlBMIDEwMy41PC9iPi48L3A+PHA+SzJYWVogaGFzIG1pbnVzIHNoaWZ0
    LjwvcD4=
    --a--
    """
  expected = """
    == Contradictions ==

    news.mbox, message 1, "August" (2026-08-01)
      Says "PL 103.5", but the directory has PL 100.0 for W1ABC 146.940.
      > W1ABC has PL 103.5.

    news.mbox, message 1, "August" (2026-08-01)
      Says "minus shift", but the directory has plus 600 kHz for K2XYZ 147.000.
      > K2XYZ has minus shift.

    Claims in 1 document: 2 contradictions, 0 unreadable, 0 correct, 0 not checked.

    """
  expect_run("--archive news.mbox", [("news.mbox", messages)], exit_code: 1, stdout: expected)
}

test "a wordy stub doesn't hide a short newsletter" with scenarios {
  stub = "Your mail program can't show this. View it in your browser."
  with_files([], () => {
    expect said_in_versions(stub, "From Monday, 146.94 has PL 88.5.") == [wrong_tone]
  })
}

type Place = plain | rich | both

type WordCount = Int where 0 <= it <= 40

test "a wrong claim is listed once, whichever versions have it and however long they are" (
  place: Place,
  padding: (WordCount, WordCount, WordCount),
  is_named: Bool,
) with scenarios {
  (plain, rich) = (
    "word ".repeat(padding.0) + if place == :rich { "Hello" } else { "146.94 has PL 88.5" },
    "word ".repeat(padding.1) + if place == :plain { "Hello" } else { "146.94: <b>PL 88.5</b>" },
  )

  with_files([], () => {
    rich_header = if is_named { "; name=news.html" } else { "" }
    expect said_in_versions(plain, rich, "word ".repeat(padding.2), rich_header) == [wrong_tone]
  })
}

test "a tone that's right in one version doesn't excuse it in the other" with scenarios {
  with_files([], () => {
    expect said_in_versions("146.94 PL 100. N3DEF PL 88.5", "146.94 PL 88.5").has(wrong_tone)
  })
}

// ## Subjects

test "a subject is checked, as a paragraph before the body" with scenarios {
  messages = """
    From ann@example.org Fri May  1 10:00:00 2026
    Date: Fri, 1 May 2026 10:00:00 +0000
    Subject: =?utf-8?q?W1ABC_now_PL_103=2E5?=

    The fox hunt uses PL 67.

    K2XYZ has PL 100.

    From ann@example.org Sat May  2 10:00:00 2026
    Date: Sat, 2 May 2026 10:00:00 +0000
    Subject: Re: K2XYZ PL 88.5

    Thanks.
    """
  expected = """
    == Contradictions ==

    news.mbox, message 1, "W1ABC now PL 103.5" (2026-05-01)
      Says "PL 103.5", but the directory has PL 100.0 for W1ABC 146.940.
      > W1ABC now PL 103.5

    news.mbox, message 1, "W1ABC now PL 103.5" (2026-05-01)
      Says "PL 100", but the directory has PL 88.5 for K2XYZ 147.000.
      > K2XYZ has PL 100.

    Claims in 2 documents: 2 contradictions, 0 unreadable, 1 correct, 1 not checked.

    """
  expect_run("--archive news.mbox", [("news.mbox", "{messages}\n")], exit_code: 1, stdout: expected)
}

// A subject's header, and the text that it stands for.
table Subject | header: Str                      | text: Str {
  missing     | ""                               | ""
  blank       | "Subject: \n"                    | ""
  name_only   | "Subject: 146.94\n"              | "146.94"
  claim_only  | "Subject: PL 67\n"               | "PL 67"
  folded      | "Subject: Re: 146.94\n\tPL 67\n" | "Re: 146.94 PL 67"
  encoded     | "Subject: =?utf-8?b?MTQ2Ljk0IFBMIDEwMA==?=\n" | "146.94 PL 100"
  with_breaks | "Subject: =?utf-8?q?146.94=0A=0A---=E2=80=A9DPL_9?=\n" | "146.94 --- DPL 9"
}

type Forwards = List<(Subject, Sample)> where 1 <= it.size <= 4

// Returns what a run says of each claim, and the sentence that it quotes.
pub fn remarks(options: Str) -> List<Text> {
  run_command("list.csv {options} --all").stdout
    .lines()
    .filter_map(line => if line.starts_with("  ") { "{line}" } else { none })
}

// Each message of the chain holds the next.
test "subjects and bodies are judged as the paragraphs of a note would be" (chain: Forwards)
    with scenarios {
  var message = "", note = ""
  for at, (subject, body) in reverse chain {
    forwarded = if message.is_empty() {
      ""
    } else {
      "--b{at}\nContent-Type: message/rfc822\n\n{message}"
    }

    content_type = "Content-Type: multipart/mixed; boundary=b{at}"
    message = "{subject.header}{content_type}\n\n--b{at}\n\n{body.text}\n{forwarded}--b{at}--\n"
    note = "{subject.text}\n\n{body.text}\n\n{note}"
  }

  with_files([("news.mbox", "From a@b\n{message}"), ("notes/a", note)], () => {
    expect remarks("--archive news.mbox") == remarks("--notes notes")
  })
}

test "a subject doesn't hide what only a message's other version says" with scenarios {
  (said, remark) = each(("146.94 PL 67", Sample.wrong.remark), ("DPL 9", Sample.odd.remark))
  message = """
    From a@b
    Subject: {said}
    Content-Type: multipart/alternative; boundary=a

    --a

    There's no news this month.
    --a
    Content-Type: text/html

    <p>Try {said}</p>
    --a--
    """
  with_files([("news.mbox", message)], () => {
    expect remarks("--archive news.mbox")
      == ["  {remark}", "  > {said}", "  {remark}", "  > Try {said}"]
  })
}

// ## Every message is checked

test "a mail program's own data is only passed over at the top of an archive" with scenarios {
  message = "From a@b Sun Feb  1 10:00:00 2026\nX-IMAP: 1 2\n\n146.94 PL 100\n\n"
  with_files([("news.mbox", message.repeat(2))], () => {
    expect run_command("list.csv --archive news.mbox").stdout
      == "Claims in 1 document: 0 contradictions, 0 unreadable, 1 correct, 0 not checked.\n"
  })
}

test "a message that's only a picture doesn't hide the next" with scenarios {
  messages = """
    From ann@example.org Fri May  1 10:00:00 2026
    Date: Fri, 1 May 2026 10:00:00 +0000
    Subject: Field Day
    Content-Type: image/gif
    Content-Transfer-Encoding: base64

    R0lGODlhAQABAAAAACw=

    From ann@example.org Sat May  2 10:00:00 2026
    Date: Sat, 2 May 2026 10:00:00 +0000
    Subject: News

    W1ABC has PL 103.5.
    """
  expected = """
    == Contradictions ==

    news.mbox, message 2, "News" (2026-05-02)
      Says "PL 103.5", but the directory has PL 100.0 for W1ABC 146.940.
      > W1ABC has PL 103.5.

    Claims in 2 documents: 1 contradiction, 0 unreadable, 0 correct, 0 not checked.

    """

  // With no subject, the first message has no text at all.
  sent = messages.replace("Subject: Field Day\n", each("Subject: Field Day\n", ""))
  expect_run("--archive news.mbox", [("news.mbox", "{sent}\n")], exit_code: 1, stdout: expected)
}

// A message with no subject, and the sentences that are quoted from it.
table Mail   | source: Str                               | quoted: Str {
  wrong      | "\n146.94 PL 67"                          | "146.94 PL 67"
  right      | "\n146.94 PL 100"                         | ""
  empty      | ""                                        | ""
  picture    | "Content-Type: image/gif\nContent-Transfer-Encoding: base64\n\nR0lG" | ""
  pdf        | "Content-Type: application/pdf\n\n%PDF"   | ""
  damaged    | "Content-Transfer-Encoding: base64\n\n!"  | ""
  cut_short  | "Content-Type: multipart/mixed; boundary=b\n\n--b\n\n146.94+" | "146.94+"
  open_html  | "Content-Type: text/html\n\n<p>DPL 9<!--" | "DPL 9"
  forwarded  | "Content-Type: message/rfc822\n\nSubject: PL 67\n\nHi" | "PL 67"
  repeated   | "Message-ID: <1@b>\n\n146.94 PL 77"       | "146.94 PL 77"
  deleted    | "X-Status: D\n\n146.94 PL 123"            | "146.94 PL 123"
  wrong_size | "Content-Length: 99999\n\nHi"             | ""
}

// Each message may have a subject, which says its number.
test "every message and subject is checked, whatever comes before it" (messages: List<(Mail, Bool)>)
    with scenarios {
  var mbox_text = "", expected = List<Text>()
  for at, (sent, has_subject) in messages {
    subject = "Issue {at + 1} has 146.94 on PL 88.5"
    mbox_text.add(
      "From a@b\n{if has_subject { "Subject: {subject}\n" } else { "" }}{sent.source}\n\n"
    )
    place = "news.mbox, message {at + 1}"
    title = if has_subject { "{place}, \"{subject}\"" } else { place }
    if has_subject { expected.push("{title} (undated)  > {subject}") }
    if not sent.quoted.is_empty() { expected.push("{title} (undated)  > {sent.quoted}") }
  }

  with_files([("news.mbox", mbox_text)], () => {
    report = run_command("list.csv --archive news.mbox --all").stdout
    lines = report.lines()
    var listed = List<Text>()
    for at, line in lines {
      if line.starts_with("  > ") { listed.push("{lines[at - 2]}{line}") }
    }

    expect listed.sorted() == expected.sorted()
    expect report.contains("Claims in {messages.size.with_noun("document", "documents")}:")
  })
}
