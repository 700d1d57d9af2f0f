// The pub helpers here are shared with the tests of change_phrase, forms, lists and offset_phrase.

const rows = """
  call,frequency,offset,tone
  W1ABC,146.94,-600,100.0
  K2XYZ,147.00,+600,D023
  N3DEF,146.20,,
  W4GHI,,+600,67.0
  """

// Each call sign here has two repeaters.
pub const shared_rows = """
  call,frequency,offset,tone
  N3QQ,145.23,-600,146.2
  N3QQ,444.5,+5,100.0
  VE3/K1A,224.1,-1.6,123.0
  VE3/K1A,146.94,-600,67.0
  WQAB123,462.55,+5,141.3
  WQAB123,462.7,+5,88.5
  """

pub fn checker_for(csv: Str = rows) -> Checker { Checker(directory.read(csv)) }

// Returns each claim's verdict, and the call signs that it was held against.
pub fn verdicts(text: Str) -> List<Text> {
  checker_for().check(text).map(finding => {
    "{finding.verdict.name} {finding.repeaters.map(each => each.call_sign).join(" ")}".trim()
  })
}

pub fn wrong_offsets(text: Str) -> List<Text> {
  checker_for().check(text).filter_map(finding => {
    :offset(stated) = finding.statement else return none
    if finding.verdict == :contradicts { "{stated}" } else { none }
  })
}

// Which of its quotations an outcome has. Two wordings of one claim can only be compared with none.
pub type Quoting = nothing | claim_words | sentence

pub data Outcome { statement: Statement, repeaters: List<Repeater>, verdict: Verdict, quoted: Text }

pub fn outcomes(against: Checker, text: Str, quoting: Quoting = :nothing) -> List<Outcome> {
  against.check(text).map(finding => Outcome {
    statement: finding.statement,
    repeaters: finding.repeaters,
    verdict: finding.verdict,
    quoted: match quoting {
      :nothing => ""
      :claim_words => finding.written
      :sentence => finding.sentence
    },
  })
}

// ## Which repeater a claim is held against

test "a finding quotes the claim and its sentence" {
  [finding] =
    checker_for().check("W1ABC is back. Use PL\n88.5 Hz to get in. Thanks!") else panic("one claim")
  expect finding.verdict == :contradicts
  expect finding.written == "PL 88.5 Hz"
  expect finding.sentence == "Use PL 88.5 Hz to get in."
}

test "a claim belongs to the nearest mention before it" {
  expect verdicts("PL 67. W1ABC and 147.0, DPL 023, unlike 146.94 (plus shift). K2XYZ")
    == ["no_repeater", "agrees K2XYZ", "contradicts W1ABC"]
}

test "a mention doesn't reach into the next paragraph" {
  expect verdicts("W1ABC\nPL 88.5\n\nPL 88.5") == ["contradicts W1ABC", "no_repeater"]
}

test "a repeater that's named between a label and its value is the nearest" {
  expect verdicts("K2XYZ is fine, and the tone for W1ABC is 100.") == ["agrees W1ABC"]
}

// Ways to pair two parts of a name.
const pairings: List<Text> = [
  "<first> <second>",
  "<first> on <second>",
  "<first> at <second>",
  "<first> @ <second>",
  "<first>@<second>",
  "<first> (<second>)",
  "<first>, <second>",
  "<first>, <second>,",
  "<first>: <second>",
  "<first>/<second>",
  "<first> - <second>",
  "<first>-<second>",
  "<first> \u{2013} <second> \u{2013}",
  "<first>'s <second>",
  "the <first> repeater on <second>",
  "<first>’s machine (<second>)",
  "<first>\n(<second>)",
]

test "whatever pairs a call sign with a frequency also does between a label and its value" {
  against = checker_for(shared_rows)
  (call, output) =
    each(("N3QQ", "444.500"), ("N3QQ/R", "145.23 MHz"), ("WQAB123", "462.7"), ("K9ZZZ", "147.330"))
  for pairing in pairings {
    for (first, second) in [(call, output), (output, call)] {
      name = pairing.replace("<first>", first).replace("<second>", second)
      for (label, value) in [
        ("tone", "is 100"),
        ("PL", "is now 146.2"),
        ("tone", ": 88"),
        ("offset", "is minus"),
        ("shift", "is -0.6 at noon"),
        ("offset", "is (-0.6 at noon"),
      ] {
        text = "K1A is up. The {label} for {name} {value}."
        expect (text, outcomes(against, text))
          == (text, outcomes(against, "K1A is up. {name} has {label} {value}."))
      }
    }
  }
}

test "a value isn't taken for the second part of a name, nor that for a value" {
  expect verdicts("The tone for W1ABC{each(": 146.2", " (146.2)", ": 146.2 (100 watts)")}")
    == ["contradicts W1ABC"]
  expect verdicts("The tone for W1ABC: 146.3") == ["unreadable W1ABC"]
  expect verdicts("Ask about the tone for W1ABC (146.940).").is_empty()
  expect verdicts("I like the tone on W1ABC, K2XYZ is 5 miles off.").is_empty()
  expect wrong_offsets("Ask about the tone for K2XYZ on 147.000 (-600).") == ["minus 600 kHz"]
  expect wrong_offsets("The tone for 147.000- K2XYZ is 023.") == ["minus"]
}

test "a claim about an unlisted repeater isn't held against the one before it" {
  expect verdicts("W1ABC is down, so use {each("147.33", "the K9ZZZ repeater")} with PL 88.5.")
    == ["no_repeater"]
}

test "an unlisted repeater is known with an owner's mark or a band in its name" (number: u16) {
  against = checker_for()
  bands = [
    "", " VHF", " uhf", " <number>", " <number>m", " <number> m", " <number>cm", " <number> CM",
    " <number>-cm", " <number>-meter", " <number> meter", " <number>meter",
  ]
  for owner in ["", "'s", "’s"] {
    for band in bands {
      for word in [" repeater", "\nmachine"] {
        text = "W1ABC is down, so use K9ZZZ{owner}{band.replace("<number>", "{number}")}{word} with PL 67."
        expect (text, against.check(text).map(each => each.verdict)) == (text, [:no_repeater])
      }
    }
  }
}

test "an unlisted repeater is known by a call sign straight after repeater or machine" {
  name = "{each("repeater", "Machine", "K8YYY repeater")}{each(" ", "   ", "\u{a0}")}K9ZZZ"
  expect verdicts("W1ABC is down, so use {name} with PL 67.") == ["no_repeater"]
}

test "a member who's only near the word repeater doesn't take over the claims" {
  words = each(
    "repeater, K9ZZZ",
    "repeater. K9ZZZ",
    "repeater\nK9ZZZ",
    "repeater (K9ZZZ)",
    "repeater\" K9ZZZ",
    "repeater owner K9ZZZ",
    "K9ZZZ's old repeater",
    "K9ZZZ, 2m repeater",
    "K9ZZZ 2.5 repeater",
    "K9ZZZ 2nd machine",
    "K9ZZZ meter repeater",
    "K9ZZZ's 2m radio",
  )
  expect verdicts("W1ABC {words} has PL 67.") == ["contradicts W1ABC"]
}

test "a tone that looks like a frequency isn't a mention" {
  expect verdicts("W1ABC, PL 146.2, plus shift") == ["contradicts W1ABC", "contradicts W1ABC"]
  expect verdicts("W1ABC, PL 146.3, plus shift") == ["unreadable W1ABC", "contradicts W1ABC"]
  expect verdicts("W1ABC tone\n147.00 plus shift") == ["unreadable W1ABC", "agrees K2XYZ"]
}

test "before a label, 146.2 is read as any other tone is" {
  label = each("tone", "PL", "CTCSS tone", "sub-audible tone", "access tone")
  for lead in ["W1ABC uses a ", "W1ABC 146.94 ", "W1ABC PL "] {
    for next in ["", " and", " 7 days", ": 88", " -600", " 600 kHz offset", " board", "\nK2XYZ"] {
      text = "{lead}<tone> {label}{next}, plus shift"
      for spelling in ["146.2", "146.20"] {
        expect (text, verdicts(text.replace("<tone>", spelling)))
          == (text, verdicts(text.replace("<tone>", "103.5")))
      }
    }
  }
}

test "146.2 before a label is a frequency if a readable tone follows that label" {
  words =
    each("PL 100", "tone is 88.5", "DCS 023", "Tone: PL 100", "CTCSS/DCS 100", "PL (CTCSS) 67")
  expect verdicts("W1ABC is up. 146.2 {words}") == ["empty_field N3DEF"]
}

test "a frequency with two decimals is a mention even after a tone label, unless it's a tone" {
  expect verdicts("W1ABC PL {each("147.33", "147.330", "146.30", "446.00625")} plus shift")
    == ["unreadable W1ABC", "no_repeater"]
  expect verdicts("W1ABC PL 146.200 plus shift") == ["unreadable W1ABC", "empty_field N3DEF"]
  expect verdicts("W1ABC PL 146.20 plus shift") == ["contradicts W1ABC", "contradicts W1ABC"]
  expect verdicts("W1ABC PL {each("88.55", "147.33 Hz")} plus shift")
    == ["unreadable W1ABC", "contradicts W1ABC"]
}

test "a link to another repeater's page doesn't take over the claims after it" {
  expect verdicts("W1ABC is back (see https://qrz.com/db/K2XYZ), with PL 100.") == ["agrees W1ABC"]
}

test "a member's address doesn't become a repeater by the word beside it" {
  expect verdicts("W1ABC has a new tone for k9zzz@example.org to try: PL 88.5.")
    == ["contradicts W1ABC"]
}

test "a plaque for a member doesn't make the member a repeater" {
  expect verdicts("W1ABC has a plaque for K9ZZZ. It uses PL 88.5.") == ["contradicts W1ABC"]
}

test "a correct tone under the heading CTCSS/DCS isn't corrected" {
  expect verdicts("W1ABC CTCSS/DCS: 100") == ["agrees W1ABC"]
}

test "a height or a sum of money doesn't take over the claims after it" {
  expect verdicts("W1ABC is now 52.5 feet up. Use PL 88.5.") == ["contradicts W1ABC"]
  expect verdicts("W1ABC cost $1,147.00. Use PL 100.") == ["agrees W1ABC"]
}

test "nothing contradicts an empty field" {
  expect verdicts("N3DEF PL 100, minus 600") == ["empty_field N3DEF", "empty_field N3DEF"]
}

// ## A model of the spec
// Each table gives a piece of text beside what it means, so the model has nothing to parse.

// The directory in `rows`. "" is an empty field.
table Named       | text: Str           | tone: Str | sign: Str | khz: Str {
  w1abc           | "W1ABC"             | "100.0"   | "-"       | "600"
  w1abc_output    | "146.940 MHz"       | "100.0"   | "-"       | "600"
  k2xyz           | "k2xyz/r"           | "023"     | "+"       | "600"
  k2xyz_output    | "147.0"             | "023"     | "+"       | "600"
  n3def           | "N3DEF"             | ""        | ""        | ""
  unlisted        | "the K9ZZZ machine" | ""        | ""        | ""
  unlisted_output | "147.330"           | ""        | ""        | ""
}

// "?" is an unreadable tone.
table Said    | text: Str         | tone: Str | sign: Str | khz: Str {
  pl_100      | "PL 100"          | "100.0"   | ""        | ""
  tone_88     | "tone 88.5"       | "88.5"    | ""        | ""
  pl_146      | "a 146.2 Hz tone" | "146.2"   | ""        | ""
  dpl_023     | "DPL 023"         | "023"     | ""        | ""
  dpl_100     | "DPL 100"         | "100"     | ""        | ""
  pl_101      | "PL 101"          | "?"       | ""        | ""
  dpl_089     | "DPL 089"         | "?"       | ""        | ""
  minus_shift | "minus shift"     | ""        | "-"       | ""
  plus_600    | "plus 600"        | ""        | "+"       | "600"
  minus_5     | "-5 MHz"          | ""        | "-"       | "5000"
  size_600    | "600 kHz offset"  | ""        | ""        | "600"
  pl_103      | "103.5 PL"        | "103.5"   | ""        | ""
  dcs_023     | "023 DCS"         | "023"     | ""        | ""
  minus_06    | "offset is -0.6"  | ""        | "-"       | "600"
}

// Text that's neither a mention nor a claim.
table Chatter | text: Str {
  sentence    | "K1BOB brought 12 pies plus 5 cakes"
  word        | "nightly"
  capital     | "Sunday"
  count       | "12"
  year        | "2027"
  time        | "7:30"
  price       | "$5"
  measure     | "600 feet"
}

type Piece = name(Named) | say(Said) | chatter(Chatter) | new_paragraph

table Gap   | text: Str {
  semicolon | "; "
  space     | " "
  line      | "\n"
  comma     | ", "
  period    | ". "
  word      | " and "
  dash      | " - "
  bracket   | " ("
  slash     | " / "
}

fn Piece.text(self) -> Str {
  match self {
    :name(named) => named.text
    :say(said) => said.text
    :chatter(chatter) => chatter.text
    :new_paragraph => "\n\n"
  }
}

fn is_wrong(said: Said, about: Named) -> Bool {
  [(said.tone, about.tone), (said.sign, about.sign), (said.khz, about.khz)].any(
    ((stated, stored)) => stated != "" and stored != "" and stated != stored
  )
}

fn modeled(pieces: [Piece]) -> List<Text> {
  var last: Named? = none, expected = List<Text>()
  for piece in pieces {
    match piece {
      :name(named) => last = named
      :new_paragraph => last = none
      :say(said) if said.tone == "?" => expected.push("unreadable")
      :say(said) => expected.push(
        if last is some(about) and is_wrong(said, about) { "contradicts" } else { "passes" }
      )
      :chatter(_) => {}
    }
  }

  expected
}

fn reported(against: Checker, text: Str) -> List<Text> {
  against.check(text).map(finding => {
    "{if finding.verdict is :contradicts | :unreadable { finding.verdict.name } else { "passes" }}"
  })
}

// Whether NOTES.md or README.md reads two pieces together, mostly because a label stands between
// two values. Those pairs have their own tests, and here a semicolon keeps them apart.
fn are_read_together(first: Piece, gap: Gap, second: Piece) -> Bool {
  is_close = gap is :space | :line
  match (first, second) {
    (:name(:k2xyz_output | :unlisted_output), :name(:unlisted_output)) => gap == :slash
    (:say(:minus_shift), :say(:size_600))
      | (:say(:size_600), :say(:minus_shift | :plus_600 | :minus_5)) => is_close or gap == :bracket
    (:say(:pl_103 | :dcs_023), :say(:tone_88)) => is_close
    (:say(:pl_103), :say(:pl_103)) | (:say(:dcs_023), :say(:dcs_023) | :chatter(:measure)) =>
      is_close or gap is :bracket | :dash
    else => false
  }
}

// Each piece comes with the gap after it.
fn expect_model(against: Checker, pieces: [(Piece, Gap)], wraps: Bool) {
  var text = ""
  for at, (piece, gap) in pieces {
    is_joined = pieces.get(at + 1) is some(next) and are_read_together(piece, gap, next.0)
    text.add(if wraps { piece.text().replace(" ", "\n") } else { piece.text() })
    text.add(if is_joined { "; " } else { gap.text })
  }

  expect (text, reported(against, text)) == (text, modeled(pieces.map(each => each.0)))
}

test "contradictions and unreadable tones match the model" (
  pieces: List<(Piece, Gap)>,
  wraps: Bool,
) {
  expect_model(checker_for(), pieces, wraps)
}

// The two tones at the end show which repeater was named last.
test "any two pieces side by side match the model" {
  against = checker_for()
  (subject, gap) = (each(Named.w1abc, Named.k2xyz), each(Gap.all))
  pieces = Named.all.map(named => Piece.name(named))
    + Said.all.map(said => Piece.say(said))
    + Chatter.all.map(chatter => Piece.chatter(chatter))
  for first in pieces {
    for second in pieces {
      expect_model(
        against,
        [
          (:name(subject), :semicolon),
          (first, gap),
          (second, :semicolon),
          (:say(:pl_100), :semicolon),
          (:say(:dpl_023), :period),
        ],
        wraps: false,
      )
    }
  }
}

// ## Text that looks the same

test "a word processor's characters don't change a verdict" {
  expect verdicts("W1ABC is down. Use 147\u{200b}.000, DPL 023.") == ["agrees K2XYZ"]
  expect verdicts("K2XYZ has an off\u{ad}set of \u{2011}0.6") == ["contradicts K2XYZ"]
  expect verdicts("W1ABC\n{"\u{2014}".repeat(9)}\nPL 88.5") == ["no_repeater"]
}

const plain_newsletter = """
  W1ABC has PL-103.5, offset -0.6.

  PL 67 or 147.000- with DPL 023
  -----
  > PL 100
  """

test "an invisible character changes nothing, wherever it is" {
  against = checker_for()
  invisible = each("\u{ad}", "\u{200b}", "\u{200c}", "\u{200e}", "\u{2060}", "\u{feff}", "\u{34f}")
  for at in 0..=plain_newsletter.size {
    text = "{plain_newsletter[..at]}{invisible}{plain_newsletter[at..]}"
    expect (at, outcomes(against, text, :sentence))
      == (at, outcomes(against, plain_newsletter, :sentence))
  }
}

test "another kind of hyphen, rule or paragraph break changes no finding" {
  against = checker_for()
  (plain, fancy) = each(
    ("-", "\u{2010}"),
    ("-", "\u{2011}"),
    ("-----", "\u{2013} \u{2013} \u{2013}"),
    ("-----", "\u{2014}\u{2014}\u{2014}"),
    ("-----", "───"),
    ("-----", "═══"),
    ("\n\n", "\u{2029}"),
  )
  expect outcomes(against, plain_newsletter.replace(plain, fancy), :sentence)
    == outcomes(against, plain_newsletter, :sentence)
}

// ## Any text at all

const fragments: List<Text> = [
  "W1ABC",
  "146.94",
  "146.2",
  "K9ZZZ",
  "repeater",
  "PL",
  "DPL",
  "tone",
  "shift",
  "plus",
  "-",
  "+",
  "\u{2013}",
  "100",
  "023",
  "600",
  ".6",
  "Hz",
  "kHz",
  "MHz",
  "is",
  "for",
  "from",
  "to",
  "access",
  "(",
  ")",
  ",",
  ".",
  "/",
  "r",
  "Ø",
  "\n",
  "\n- ",
  "99999999999999999999.9",
  "changed",
  "back",
  "the",
  "on",
  ":",
  "minus",
  "(-)",
  "\t",
]

test "any jumble of phrases is quoted faithfully" (picks: List<(u8, Bool)>) {
  text = picks
    .map(((pick, is_spaced)) => fragments[pick % fragments.size] + if is_spaced { " " } else { "" })
    .join("")
  for finding in checker_for().check(text) {
    expect not finding.written.is_empty() and finding.sentence.contains(finding.written)
  }
}

// ## Rows with dates

const dated_rows = """
  call,frequency,offset,tone,first day,last day
  K2XYZ,147.00,+600,67.0,,2026-05-31
  K2XYZ,147.00,+600,88.5,2026-06-01,
  W1ABC,146.94,-600,100.0,,2025-12-31
  W1ABC,146.61,-600,123.0,2026-01-01,
  N3DEF,147.60,,131.8,,2020-12-31
  """

fn verdicts_in_august(text: Str) -> List<Verdict> {
  checker_for(dated_rows).check(text, Date.of(2026, 8, 1)).map(each => each.verdict)
}

test "a mention picks its rows before those that don't count are left out" {
  expect verdicts_in_august("W1ABC PL 67") == [:contradicts]
  expect verdicts_in_august("{each("W1ABC 146.94", "146.94 (W1ABC)")} PL 67") == [:not_that_day]

  // 147.6 is K2XYZ's input, but it was N3DEF's output.
  expect verdicts_in_august("147.6 PL 67") == [:not_that_day]
}

test "a claim is about the past straight after any of the markers, however they're wrapped" {
  marker = each("formerly", "Previously", "instead of", "NO LONGER", "no longer uses")
  for space in [" ", "   ", "\n", " \r\n  ", "\u{a0}"] {
    for opening in [" ", " (", " *", "\n"] {
      for said in ["PL 67", "67.0 Hz tone", "Tone: 67"] {
        text = "K2XYZ{opening}{marker.replace(" ", space)}{space}{said}"
        expect (text, verdicts_in_august(text)) == (text, [:agrees])
      }
    }
  }
}

test "only a marker straight before a claim makes it about the past" {
  lead = each(
    "formerly, ",
    "formerly: ",
    "formerly (",
    "formerly *",
    "_formerly_ ",
    "formerly \"",
    "formerly\n* ",
    "formerly a ",
    "formerly used ",
    "unformerly ",
    "éformerly ",
    "piano longer ",
    "no longer use ",
    "instead ",
    "uses ",
    "used to have ",
  )
  expect verdicts_in_august("K2XYZ {lead}PL 67") == [:contradicts]
}

test "another field's answer doesn't mark a claim as about the past" {
  expect verdicts_in_august("K2XYZ Linked: Previously{each(" ", "\n")}Tone: 67") == [:contradicts]
}

test "a marker covers an offset too, but only the one claim after it" {
  expect verdicts_in_august("146.94 formerly {each("-600", "minus shift", "offset -0.6")}, PL 100")
    == [:agrees, :not_that_day]
}
