# tonecheck

tonecheck is for the volunteer who keeps a radio club's directory of repeaters. It reads the club's
newsletters and notes, finds claims such as `PL 100`, `DPL 023` and `minus shift`, and lists those that
contradict the directory, so that a correction can go in the next issue. It never changes your files.

It matches phrases, and doesn't understand sentences. So read each quoted sentence before you print a
correction, and look over the first few of the [known limits](#known-limits).

## Running it

Build it with `stet build`, which writes the program to tmp/main. Then try it on the files in example/:

    $ tmp/main example/repeaters.csv --archive example/newsletters.mbox --notes example/notes
    == Contradictions ==

    example/newsletters.mbox, message 1, "March newsletter" (2026-03-01)
      Says "PL 103.5", but the directory has PL 100.0 for W1ABC 146.940.
      > Set your radio to minus shift and PL 103.5.

    example/notes/minutes-2026-04-07.txt (2026-04-07)
      Says "minus 600", but the directory has plus for K2XYZ 147.000.
      > Ann reported that K2XYZ is working well on minus 600, tone 88.

    == Unreadable tones ==

    example/notes/minutes-2026-04-07.txt (2026-04-07)
      Says "tone 88", which can't be read as a tone. The directory has PL 88.5 for K2XYZ 147.000.
      > Ann reported that K2XYZ is working well on minus 600, tone 88.

    Claims in 2 documents: 2 contradictions, 1 unreadable, 2 correct, 1 not checked.

- **The directory** is a CSV file with the headings `call sign`, `frequency`, `offset` and `tone`.
  It may also have `first day`, `last day` or both, as in "Recording a change" below.
  Most other columns are ignored, and a cell may be empty. Write an offset like `-0.6`, `+600`,
  `+5 MHz`, `minus` or `simplex`, and a tone like `100.0`, `D023` or `none`. Give each call sign its own
  row: `W1ABC/R`, `VE3/K1A` and `W1AW 440MHz` are read, but `W1ABC/K2XYZ` stops the run.
- **`--archive`** is an mbox file. **`--notes`** is a folder of text or HTML files. Give either or
  both, as often as you like. A message's subject is checked along with its body.
- **`--since`** skips the messages and notes from before a day, as in "A monthly run" below.
- **`--all`** also lists the claims that weren't checked, because they follow no repeater in the
  directory, or none that's there for their day, or because its field is empty.

What couldn't be read, such as a PDF or a damaged message, is listed under "Not read". The known limits
name the few kinds of text that are lost with no notice.

| Exit code | Meaning |
|-|-|
| 0 | No contradictions |
| 1 | At least one contradiction |
| 2 | It couldn't run, as with a missing file or a bad cell in the directory |
| 3 | No contradictions, but something wasn't read |

## A monthly run

To leave out what you've already dealt with, give `--since` the day of your last run, as YYYY-MM-DD.
Here that was April 1, so the March newsletter is skipped:

    $ tmp/main example/repeaters.csv --archive example/newsletters.mbox --notes example/notes \
        --since 2026-04-01
    == Contradictions ==

    example/notes/minutes-2026-04-07.txt (2026-04-07)
      Says "minus 600", but the directory has plus for K2XYZ 147.000.
      > Ann reported that K2XYZ is working well on minus 600, tone 88.

    == Unreadable tones ==

    example/notes/minutes-2026-04-07.txt (2026-04-07)
      Says "tone 88", which can't be read as a tone. The directory has PL 88.5 for K2XYZ 147.000.
      > Ann reported that K2XYZ is working well on minus 600, tone 88.

    Claims in 1 document: 1 contradiction, 1 unreadable, 0 correct, 0 not checked.

- **A message or a note from before that day** is skipped, wherever it is in the archive. Its claims aren't
  listed, even with `--all`, and don't affect the exit code. The summary counts neither them nor it.
  Messages keep the numbers that they have in the whole archive.
- **One from that very day** is checked. So is an undated message, or a note with only a "modified" date.
- **What couldn't be read** is listed under "Not read" even if its document is skipped, and can still
  give exit code 3. A damaged old message may have a newer one inside it.

It goes by a document's day, which is the date that the report prints, and not by when you added it. So
if you add April's minutes after your May run, or correct the directory, use an earlier day or none.

## Recording a change

When a repeater changes, keep its old row and give it a last day. Then add a whole new row, with a first
day, and fill in the frequency and offset of both. Write a day as YYYY-MM-DD, or leave it empty for no
limit. Any other cell stops the run, and so does a last day before the first. Here K2XYZ changed its tone
on June 1:

    call sign,frequency,offset,tone,first day,last day
    W1ABC,146.940,-0.6,100.0,,
    K2XYZ,147.000,+0.6,67.0,,2026-05-31
    K2XYZ,147.000,+0.6,88.5,2026-06-01,

Each claim is judged by the rows that count for its document's day, which is the date that the report
prints. A row counts from 60 days before its first day, since changes are announced ahead, through its
last day. So both tones are correct from April 2 to May 31, and after that the old one gets:

    Says "PL 67", but the directory has PL 88.5 for K2XYZ 147.000 (from 2026-06-01). That was right until 2026-05-31.

- **A repeater that has gone** just needs a last day. If no row counts, a claim isn't checked.
- **A claim about the past** may also agree with a row that has ended. Its quoted words have to come
  straight after "formerly", "previously", "instead of", "no longer" or "no longer uses", with only
  spaces or a line break between.
- **An undated message** has no day, and nor has a note with only a "modified" date, so every row counts.
  A claim there that only rows with a last day confirm is listed under "May be out of date", unless it's
  about the past. It counts as not checked, and doesn't change the exit code. To give a note a day, put
  it in the name, as in `minutes-2026-04-07.txt`.

## What it recognizes

Each claim is held against the nearest repeater that's named before it in the same paragraph. This table
shows the wordings that are known, and NOTES.md has the finer rules.

| | Examples |
|-|-|
| Repeaters | `W1ABC`, `wØabc/r`, `146.94`, `146.940 MHz`, `W1ABC on 146.94` |
| Repeaters that aren't in the directory | `147.33`, `K9ZZZ/R`, `K9ZZZ's 2m repeater`, `repeater K9ZZZ` |
| Tones | `PL 100`, `CTCSS: 88.5 Hz`, `a 100 Hz tone`, `the tone for W1ABC is now 88.5`, `the tone for W1ABC (146.94) is 88.5`, `DPL 023`, `DCS D023N`, `CTCSS/DCS: 100`, `Tone (Hz): 103.5`, `a 103.5 Hz sub-audible tone`, `PL — 103.5` |
| Offsets | `minus shift`, `plus 600`, `-600 kHz`, `a positive 5 MHz offset`, `offset is -0.6`, `146.94-`, `147.00 (+)`, `146.94 -0.6`, `PL 100 -0.6`, `offset is 600 kHz (+)`, `offset is 600 kHz minus`, `a minus (-) offset`, `a minus-600 kHz offset` |
| Changes, where only the new value counts | `from a PL of 88.5 to 103.5`, `from plus offset back to minus`, `the tone will change from 100 to 103.5`, `to PL 103.5 from PL 88.5`, `the 88.5 Hz tone is changing to 103.5` |

## Known limits

The likeliest come first. "Listed" means listed as a contradiction. A claim that's "not checked" still
shows with `--all`, while one that's "missed" doesn't show at all.

### Most clubs will meet these

1. **A tone with no label, as in "146.940 (103.5)", isn't checked,** and doesn't even show with `--all`. The
   same goes for "147.000 + 103.5", a bare value under a table's heading, and "needs no tone".
2. **A printed correction is itself listed.** In "PL 88.5, not PL 100", PL 100 counts as a claim.
3. **An old value is often judged as today's.** It is in "was PL 88.5, now PL 103.5", "PL 88.5 -> 103.5",
   "from PL 88.5 in March to 103.5", "used to have PL 67" and "formerly a 67 Hz tone". Even "no longer PL
   100" is listed, unless the directory has a row with that tone.
4. **Only a repeater before a claim counts.** "PL 103.5 on W1ABC" isn't held against W1ABC, and "N3QQ PL
   100 on 145.230" is correct if any of N3QQ's repeaters has that tone.
5. **Some everyday wordings are missed,** such as "tone is currently 103.5", "PL freq 103.5", "PL -- 103.5",
   "P.L. 103.5" and "the tone for K2XYZ on Mt. Tom is 103.5".
6. **Ordinary words can be taken for an offset,** as in "plus 5 on EchoLink", "plus 200 for shipping", "a
   positive shift in attendance" and "It was -5."
7. **A wrong frequency isn't reported.** "W1ABC 146.49 PL 88.5" is taken to be about a repeater that isn't
   in the directory, so its tone isn't checked either.
8. **A quoted reply or a forwarded message has the day of the message that holds it.**

### These depend on how your club writes

9. **HTML can part a claim from its repeater,** so that it isn't checked. A `<br>` in two cells can split a
   table's row, and one at the end of an item splits a list. A row is also split if a cell holds a table,
   or more than one `<p>` or `<div>`. Outside tables, a line in its own `<div>` is its own paragraph.
10. **A dash with no space after it can be taken for a minus shift,** as in a list's "-Offset: +600", in
    "-PL 88.5" below a frequency, and in "147.000–and it works".
11. **A mode or a model before "repeater" is taken for another repeater's call sign.** So the claims after
    "the K2XYZ C4FM repeater" or "a Yaesu DR2X repeater" aren't checked.
12. **Some cells and headings stop the run.** A column headed "output (W)" or "tone 2" isn't ignored, but
    is taken for a second frequency or tone column. A call sign such as "W1AW Hilltop" is refused.
13. **Others are misread with no warning.** A heading such as "last date" is ignored, so old tones pass. A
    bare tone of 123 is read as PL 123.0 and 107 as DPL 107, so write D123 or 107.2. An offset of 147.600
    is read as 147.6 kHz.
14. **A repeater's old row needs its frequency.** Without it, "K2XYZ 147.000" means just the new row, and the
    old tone is listed in the 60 days before the change.
15. **Emphasis keeps a claim from being about the past,** as in "formerly \*PL 67\*". Many mail programs
    write bold that way in a message's plain version.
16. **One field of a form can affect the next on its line,** if its answer is several words or its heading
    has no colon. "Mode: FM and Digital  PL: 100" is read as code 100, and the tone in "Autopatch? No  Tone:
    103.5" is missed.
17. **The last name decides, even against the call sign.** "K2XYZ 147.54 (input 146.94) PL 67" is held
    against whoever has 146.94, and "the K9ZZZ repeater on 147.000" against whoever has 147.000. If two
    repeaters share 147.000, "K2XYZ is on 147.000 with PL 100" is correct if either has that tone.
18. **`--since` trusts a document's day.** It skips `2026-01-01/minutes-April.txt` as January's, and a
    message with no Date header as 1970's if its From line says so.

### These are rare

19. **Three kinds of text are lost with no notice,** though NOTES.md's rule 6 forbids it:
    - In a UTF-8 note with one bad byte, claims that have a no-break space or an en dash are missed.
    - A line of a message that begins with "From" and has a time and a year can be taken for the start of
      another message, unless the archive writes it as ">From". Later messages then have the wrong number.
    - If a message has two plain versions, or two HTML ones, only the last is read.
20. **Some damage to an archive isn't noticed.** A message that has lost its From line, or that a wrong
    Content-Length takes in, is read as part of the one before, and `--since` skips it with that one. Text
    is lost if damage joins it to an unencoded picture, or leaves under 60 characters of Base64 with no header.
21. **HTML isn't always read as it looks.** Struck-out and hidden words count. A footnote mark such as
    `<sup>a</sup>` or `<sup>1,2</sup>` hides the call sign before it. A blank line in a `white-space:
    pre-wrap` block doesn't end a paragraph. A web page in a message with no Content-Type is read as plain text.
22. **Another number can be taken for the tone,** as in "an 88.5 tone 365 days a year", "a 103.5 tone 100
    feet up" and "the 146.2 tone board". "Benefits from a 103.5 Hz tone to 2m users" is called unreadable.
23. **A mistake in two sentences is listed once,** if the second is only in the message's other version.
24. **A line break or a next word can hide a direction.** Only the size is checked in "offset is 600 kHz
    plus on Sundays". "Note: minus" above "shift" is taken for two fields, and is missed. Two lines of
    wrapped prose that each begin with a call sign are taken for a list.
25. **A subject that's folded with a tab is printed with U+FFFD** in place of the tab.

## What's proved and what's tested

The proofs are mostly about what happens to a claim once it has been found. **Finding the claims is only
tested**, so a mistake can still be missed, or a true sentence corrected.

These things are proved:
- **Tones.** A claim's tone is the value that was written, and is one of the 50 standard tones or three
  octal digits. A value is unreadable only if it's no way to write the kind of tone that its label calls
  for. An unreadable tone is never a contradiction. Finding the label and its value is only tested,
  and so is the kind of tone that's called for where a change's new value has no label.
- **Mentions.** A call sign or frequency that's found is a mention exactly when the rules in NOTES.md say
  so. It means the rows that are looked up for it, narrowed down if it ends a longer name such as
  "W1ABC 146.94". Finding it is only tested. So are looking up an input frequency, and the checks that
  those rules use, such as whether a number is a price or a change's old tone, or two words are one name.
- **The directory.** A repeater is filed under one call sign, output and input, and under no other. An
  empty tone or offset cell becomes an empty field. A row has the first and last day that its cells give,
  and only an empty cell means no limit. The rest of reading it is only tested, including which part of a
  cell such as `W1ABC/R` is the call sign, and working out the input.
- **Verdicts.** Each claim is judged against the nearest mention before its value in the same paragraph,
  if there is one. It's a contradiction exactly when some of that mention's rows count for its day, and it
  differs from a filled-in field in every one of them. So an empty field is never contradicted. It's
  correct, or may be out of date, exactly when one of those rows confirms it.
- **Dates.** Which rows count, and which claims may be out of date, are exactly as "Recording a change"
  says. A claim is correct if one of its mention's rows confirms it and covers its document's day. A
  contradiction "was right until" a day exactly when an ended row confirms it, and that day is the latest
  such row's last. If a mention's rows have no dates, the document's day makes no difference. Finding that
  day, and which claims are about the past, is only tested.
- **Two versions.** Both the plain and the HTML version of a message count. A contradiction in the main
  one is always kept. One in the other is kept unless the main one, an attachment or a forwarded message
  already gives that value for the same rows, even in a different sentence. Those in a subject are always
  kept, and hide no others. Finding the versions and the subjects is only tested.
- **The whole archive.** Unless the run stops with an error, each archive is read to its end, and each
  message is read. Only the first can be passed over, and only if it's a mail program's own data.
  Finding where each message begins is only tested.
- **Skipping.** A document is skipped exactly when its day is before the day of `--since`, so none is
  skipped without that option. A skipped one adds nothing to the report except under "Not read". Any other
  gets the same findings whatever `--since` is. Reading the option and numbering messages are only tested.
- **The report.** Each message and note that's read and isn't skipped is added to the report, and so is
  each note that can't be opened. Everything in the report that's a contradiction, is unreadable, may be
  out of date or wasn't read is printed once, under the right heading, with its document's name. A claim
  also has its date, and a sentence that holds it. Only tested are the "Says" line, the totals, where a
  sentence ends, a line that has control characters, and that the report isn't changed before it's printed.
- **The exit code** is 1 exactly when the report has a contradiction, and otherwise 3 exactly when it
  has something that wasn't read. It's 2 if the run stops while reading your files, or can't write its
  report. That it's 2 for a bad option is only tested.
- **Your files.** The program has no code that changes a file or runs another program.

Decoding mail and notes is also only tested. So are noticing that they're damaged, splitting paragraphs,
reading offsets, and knowing a change, a form or a list. The tests:
- compare verdicts with a simple model on generated text, and on every pair of its pieces side by side
- compare whole reports and exit codes with a model, with and without `--since`
- draw a repeater's dated rows, and compare what's said of a claim on each day, and on none, with a model
- draw archives of pictures and of empty, damaged and forwarded messages, and expect every subject and
  body to be checked
- draw tables with any mix of cells, and expect the paragraphs that NOTES.md describes
- damage each byte of a sample archive, and expect each text to be read or a notice to be given. A
  text whose own content changes into other valid text can't be told from what was sent
- check on generated text that a claim in a list of repeaters is held against its own line, and that a
  wrong offset such as `offset is -0.6` is listed whatever ordinary word or line comes next
- mix the ways to write a change's old and new value, and expect what the new one gives alone
- put each one-word answer and each cell before each field of a form, and expect the field's own verdict
- put each pairing of a call sign and a frequency after a label, and each direction around a size
- expect the same findings whatever invisible characters a text has, wherever a flowed message is
  wrapped, and whatever field of a form is above a claim
- run the built program on 20,000 messages, with and without ten years of rows for each repeater, and
  expect `--since` to leave just the entries that a whole run has from that day on

While it runs, the program is kept from reading anything but the paths on its command line.

## Where the code is

`stet prove` checks the proofs, and `stet test --scripts` runs the tests. Each module in src/ begins by
saying what it does, and none imports another in a circle. A document passes through them in this order:

1. `mail` and `notes` decode it, `paragraphs` splits it, and `tokens` cuts each paragraph into words.
2. `forms` puts a break before each field, and `cues` finds where a claim or a mention may be.
3. `phrases` finds the claims, by `tone_phrase`, `offset_phrase` and `change_phrase`, and `mentions` finds
   the repeaters.
4. `checker` pairs them up, `history` and `verdict` judge each claim, and `report` prints the result.

A module's tests are beside it. Those that run the whole program are in src/main.tests and, by subject, in
src/runs/.
