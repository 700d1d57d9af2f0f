# Notes

## Open questions
None.

## Rules that must always hold
README.md's "Known limits" lists the wordings and the bugs for which the program falls short of these.

1. Every claim that contradicts the directory's rows that count for it is listed, with its message, its
   date and its sentence. That holds for every message and subject in an archive, whatever comes before
   it, unless `--since` skips its document.
2. Nobody is corrected for a claim that agrees with a row that counts for it. A row that their mention
   picks always counts if their document's day is within its dates.
3. A tone is read only as a value from the standard table or as three octal digits. Anything else is
   reported as unreadable, and never as a contradiction.
4. A claim belongs to the nearest repeater mention before it in the same paragraph, or to none.
5. Nothing contradicts a field that the directory leaves empty.
6. A message or a note that couldn't be read is never passed over in silence, even if `--since` skips it.
7. The directory, the archive and the notes are never changed.
8. In a list with one repeater to a line, only a claim's own line picks its repeater. That's a list where
   every line begins with a repeater-band frequency to three decimals, or every line with a call sign
   from the directory.
9. A wrong offset of a usual size, with its sign, straight after "offset", "shift", a frequency or a
   tone claim is listed, whatever ordinary word or line comes next. "Offsets" below has the details.
10. A table row with one line of text in each cell gives the same findings with or without a `<p>` or
    `<div>` around each.
11. A document that isn't skipped gets the same entries as it does without `--since`.
12. In a form, another field's one-word answer never changes the verdict on "Tone: 103.5" or any such
    field, unless it names a repeater.
13. In a change from one tone or offset to another, the old value never decides the verdict. "Changes" below
    says which wordings are known as one.

## Other rules
Tones
- The standard table is the 50 CTCSS tones from 67.0 to 254.1 Hz.
- PL, CTCSS or Hz calls for a table value, and DPL, DCS, DTCS or D calls for a code. So "PL 023" and
  "DPL 88.5" are unreadable. With just "tone", or with both kinds as in "CTCSS/DCS", 100 and 123 are
  table values, and 131 is a code.
- "Tone (Hz): 103.5" needs its colon, and calls for a table value. Any label that allows one may stand
  in place of "Tone". "Sub-audible" may be spelled "subaudible".
- A long dash separates a tone label from its value as a hyphen does. It's never a minus sign.
- Nothing is rounded, so "PL 88" is unreadable. So is an inverted code, such as 023I.
- An unreadable tone is listed even if it follows no repeater. It doesn't change the exit code.
- A label with no number isn't a claim. Nor are courtesy, touch and DTMF tones, or PL-259.
- Before a label and without Hz, only a table value or a code with DPL, DCS or DTCS is a claim. That
  includes 146.2, unless a readable tone follows the label, as in "146.2 PL 100" or "146.2 Tone: PL 100".
  Then it's a frequency.
- A label with a number on each side gives one claim. That's the first number if it has Hz, or if only it
  can be read as a tone. The second is then ordinary text, as in "a 103.5 tone 7 days a week". Otherwise
  the claim is the second, even if a word such as "feet" follows it or a dash comes before it.
- The second number is an offset, and not a code, if it's a usual size with a sign against it, or has its
  unit or "offset" after it. So "88.5 tone -600" and "023 DCS 600 kHz" each give the first tone.
- A tone that has a label in front also takes the label after it only if that's the word "tone". So "a PL
  103.5 tone 7 days a week" is one claim, while "PL 100 DPL 089" lists its unreadable tone.
- Any tone contradicts a directory's `none`.

Offsets
- Direction and size are compared separately, each only if both sides give it. A directory's `0.6`
  has no direction, and its `0`, `none` or `simplex` is contradicted by either direction.
- With no unit, a size of 100 or more is in kHz, and a smaller one is in MHz.
- With only a sign or only "offset" or "shift" beside it, a number has to look like an offset: 100 kHz
  to under 28 MHz with a unit, or else 200 to 900 kHz in hundreds, 1.6, 5 or 7.6 MHz. The next word
  counts too, so "plus 5 guests" and "plus 600 feet" aren't claims.
- One of those sizes with a + or - against it is a claim whatever word comes next, if it's straight
  after "offset" or "shift" (with any linking words, such as "is" or ":"), a repeater-band frequency
  (with any "MHz") or a tone claim, even an unreadable one. A comma or an opening bracket may stand
  between. After a linking word other than a bracket, "plus", "minus", "positive" and "negative" are
  signs too. Words such as "feet", "watts", "dB" and "degrees" still rule it out, as do "-5°", "+5:30"
  and "+5/8". "dBd", "dBi" and "dBm" count as "dB".
- Such a word doesn't rule out an offset if it has a capital and begins the next line. So "Offset: -5"
  above "Members: 40" is a claim, and "147.000 +5" above "watts" isn't.
- A signed number with no unit, straight after "UTC" or "GMT", isn't an offset. After "UTC," it may be.
- A sign alone in brackets, straight after an offset's size, is the direction of a claim that has no
  other. So "offset 600 kHz (+)" and "600 kHz [plus] offset" are plus, and "-600 (+)" is minus. So is
  one straight before the size in "(+) 600 kHz offset".
- So is "minus", "negative" or "positive" after the size and on its line, as in "offset is 600 kHz minus"
  or "600 kHz offset minus", unless it has a size of its own. "Plus" there, or any of them after a comma,
  counts only before punctuation or the end of its line or cell.
- A word for a direction may have its own sign in brackets after it, as in "minus (-) offset", or a hyphen
  before its size, as in "minus-600".
- The hyphen in "offset-5" isn't a sign, but those in "146.94-0.6" and "PL 88.5-0.6" are.
- A dash with a space on each side isn't a minus sign, except after ":", "=" or "is". "Up" and "down"
  aren't directions. Such a dash doesn't hide a sign after it, so "W1ABC - -600" is a claim.
- An offset label with a value on each side gives one claim. In "600 kHz offset minus" that has both,
  and in "5 MHz offset (-600)" it's the second.

Changes
- In "from OLD to NEW", "to NEW from OLD" and "OLD changed to NEW", only the new value is a claim, and an old
  tone isn't a frequency. The two have to be both tones or both offsets. A change to "no tone", "none" or
  "simplex" gives no claim.
- Either value may follow a word such as "a", "the", "its" or "old", and one other word after that. The old
  one may follow its repeater's name, and "back", "over", "up" or "down" may come before "to".
- A new value that's a claim by itself is quoted by itself. Any other is quoted with the old one, and an
  offset's is read as after "the offset is". It takes neither its size nor its direction from the old one.
- Such a tone is of the old label's kind, unless it has a decimal point, Hz or D. So "from PL 88.5 to 103"
  is unreadable, and "from DPL 023 to 103.5" is PL 103.5.
- A number with a word such as "miles" after it isn't a new value, and nor is a clear frequency. After
  "up to" or "to the", a number has to be a table tone, or have a unit or a label.
- An old "+5" or "+0.6", with no label, only makes a change after a form of "change", or before a bare
  direction. So "went from -5 to +5 overnight" gives no claim.
- "Changes" links a label to its value as "changed" does. So do "change" and "changing" after another
  linking word, as in "will change" and "is changing".

Mentions
- A repeater that isn't in the directory is a mention too, so that its claims aren't held against the
  repeater before it. That covers a frequency in a repeater band, and a call sign in "K9ZZZ/R" or
  "tone for K9ZZZ", or beside "repeater" or "machine". Any other unknown call sign is taken for a
  member's.
- Before either word, "'s", a band or both may stand between. A band is "VHF", "UHF", or a whole number
  with or without "m", "cm" or "meter". After either word, the call sign has to be on the same line,
  with only spaces between. So "repeater K9ZZZ" is a mention, and "the repeater, K9ZZZ" isn't.
- A call sign or a frequency that several repeaters share could mean any of them, and a claim has to be
  wrong for all of them. A call sign and a frequency side by side pick the repeater that has both.
- Only a repeater's name may stand between "the tone for" and its linking word, such as "is" or ":", so
  "the tone for K2XYZ on 147.000+ is 103.5" has no tone claim. That name may be a call sign and a
  repeater-band frequency that are paired in any of the usual ways. In "the tone for W1ABC: 146.2" the
  number is the tone, and in "the tone for W1ABC on 146.94 (-600)" it's an offset.
- A frequency needs a decimal point. With under three decimals, it isn't one after a currency sign, or
  before "%" or a lower-case unit such as "feet".
- A repeater's input frequency names it too, unless that's another's output. An unknown frequency
  that's marked as an input isn't a mention, but a listed one is.
- A number straight after a tone label is a mention if it isn't a table tone, and is either in the
  directory or in a repeater band with two or more decimals. So "PL 147.33" is both an unreadable tone
  and a mention, while "PL 146.3" is just unreadable, and "PL 146.2" is just a tone.
- Where two lines in a row begin with a repeater-band frequency to three or more decimals, the second
  begins a new mention, even if the first ends in "input" or a call sign.
- Where two lines in a row begin with a call sign, the second isn't paired with anything on the first.
  That call sign may be an amateur's or any in the directory, and may have a prefix, as in "VE3/K1A".
  In either kind of list, "the tone for" doesn't run on into the next line once it has named something,
  or if it has a value in front.
- Nothing in a mail or web address is a mention or a claim. An address is known by its "@", "://" or
  "www.", or by a common ending such as ".org" or ".us".

Dates
- A row that has nothing but dates stops the run.
- Mentions are found among all the rows, and only then are those that don't count left out. The rest are
  treated as repeaters that share a name.
- A marker of the past, such as "formerly", has to be whole words, and may be in any case.
- Wherever a row is named, its dates follow it. Rows keep the directory's order.
- A row that only leaves a field empty doesn't confirm a claim, so it gives no "was right until" day.
- A claim with no day "may be out of date" even if the last day of its rows is still to come.

Skipping
- A note that can't be opened still has the day in its path. A subfolder that can't be opened has none.
- The day of `--since` has to be a real date, and may be in the future. Anything else stops the run with
  exit code 2, no report, and a message that names `--since`. If the option is repeated, only the last is read.

Text
- A paragraph ends at a blank line, a rule such as `-----`, a change in `>` quoting, or an HTML block
  or table row. Claims in quoted replies are checked like any others.
- A row of an HTML table is one paragraph, even with a `<p>` or `<div>` in its cells, so long as each cell
  has at most one and holds no table. Those tags still part words. In any other row, each is a paragraph.
- A line that begins with a capitalized label and a colon, such as "Tone (Hz):" or "Offset:", is a field
  of a form. No claim reaches into it from the line above, though it's still about the same repeater.
- After a field's one-word answer, so is a label in any case that has its own colon or begins the next line.
  That answer is whatever has no space in it and follows a colon, unless the colon is in a time or comes
  after a listed call sign or a frequency. It doesn't make the field a claim about the past, either.
- So is a label that begins a table's cell and has its own colon. Other claims may span cells, but "no",
  "digital", "courtesy", "touch" and "DTMF" don't affect a label in the next. In plain text, a line with
  two or more tabs between its words is a row of cells.
- Invisible characters, such as soft hyphens, are left out, and a non-breaking hyphen is a hyphen.
- A quoted sentence is cut at 300 bytes on each side of the claim.
- A message's plain and HTML versions are both checked. The plain one is the main one, unless the other
  has over twice the words. The other adds only the tones and offsets that the main one doesn't state,
  and the contradictions that it doesn't have against the same rows. So a wrong claim that's about the
  past in just one version may be listed for each. A claim that may be out of date isn't a contradiction,
  so it's only added if the main one doesn't state that tone or offset.
- A subject is a paragraph of its own, before its message's body, and so is a forwarded message's. It's
  in neither version, so a claim that's in both the subject and the body is listed for each. A subject
  that can't all be decoded is listed under "Not read".
- Text attachments and forwarded messages are read as part of the message that holds them.
  Pictures, sound, video and signatures are passed over without a notice, unless their encoding is
  damaged. A forwarded message that's itself in Base64 is listed as not read.
- Text before a message's first part or after its last is read too. A mail program's own data (an
  X-IMAP header) is skipped only if it's the archive's first message.
- A Content-Length header is trusted if it ends exactly where a message begins, or at the end of the
  file, even if it's wrong and takes in the messages between.
- A text is still checked, but is also listed under "Not read", if either of its versions shows a sign
  of loss. The signs are a damaged encoding, a missing boundary, a character that couldn't be decoded
  (U+FFFD), a PDF, RTF or binary file labeled as text, HTML that ends inside a tag, comment, script,
  style or title, and mail that's still encoded. That last is a header line for HTML, Base64 or
  quoted-printable, or a paragraph that begins with 60 characters of Base64 and isn't a PGP signature.
  A sign is enough, even if no claim was lost.
- A message's date is its Date header's, or else the day that it arrived. A note's is the last
  YYYY-MM-DD in its path below the folder, or else the day that it was modified, in UTC.
- A note is HTML if it's named .html, .htm or .xhtml, or if it begins as a web page does.
- Subfolders of notes are read. Names that begin with a dot are skipped, and a link that leads out of
  the folder isn't followed.
- One cell of the directory that can't be read stops the run, with its line number. So does a cell with
  two different call signs, whatever is between them. A prefix or a suffix that's shaped like a call
  sign counts as one, so "VP2E/W1ABC" and "W1ABC C4FM" are refused too.
- A row's call sign is the word in its cell that's shaped like one, or else the longest. That longest word
  has to be letters and digits, with some of each, even if it isn't the call sign.
