# Reviews

## 2027-01-07, at bebe98a

Tried on the built program: about 300 wordings in text and HTML, odd directories, the edges of a row's
days, Date and From lines, encodings, digests and forwards, files cut short, links and pipes, the same
folder twice, and the report saved as a note. `--since` gave the right entries, count and exit code on
150 drawn archives, and refused each bad date. Nothing panicked or was slow: a 100,000-line note and a
280 MB archive each took under 2 seconds.

### Bugs, worst first

Each input is a note, checked against this directory unless it says otherwise. Rules are NOTES.md's.

    call sign,frequency,offset,tone
    K2XYZ,147.000,+0.6,88.5

1. **A change is read by its old value if "from" has "a" or "the" after it.**
   - `K2XYZ changed from a PL of 88.5 to 103.5.` should be a contradiction (rule 1, and in a change "only
     the new value is a claim"). The program counts 1 correct, and exits with 0. So it does for
     `from an 88.5 Hz tone to 103.5`.
   - `K2XYZ changed from a PL of 100 to 88.5.` is right, as `from PL 100 to 88.5` is (rule 2). The program
     lists "PL of 100" as a contradiction. It also corrects `from a 100 Hz tone to 88.5 Hz`,
     `from the 100 Hz tone to the 88.5 Hz tone` and `from negative offset to positive`.

2. **A wrong tone is missed if its repeater is named by both call sign and frequency.**
   - `The tone for K2XYZ on 147.000 is 103.5.` should be a contradiction (rule 1), since README.md lists
     both "W1ABC on 146.94" and "the tone for W1ABC is now 88.5". The program finds no claim, even with
     `--all`, and exits with 0. Without "on", it's listed. `The offset for K2XYZ on 147.000 is minus.` is
     missed too.
   - `The tone for K2XYZ (147.000) is 103.5.` gives no contradiction either, and exits with 0. It lists
     "tone for K2XYZ (147.000" as an unreadable tone, and does so even if the sentence ends in 88.5.

3. **A list's dash with no space after it is taken for a minus shift.** Everything here is right, so
   nothing should be listed (rule 2):

       K2XYZ
       -Offset: +600
       -Tone: 88.5

   The program prints `Says "-Offset", but the directory has plus 600 kHz`, and exits with 1. With
   `K2XYZ 147.000` above `-PL 88.5`, it prints `Says "-"`. With a space after each dash, both pass.

4. **An offset with the wrong direction is counted as correct.** `K2XYZ offset is 600 kHz minus.` and
   `K2XYZ has a negative (-) 600 kHz offset.` should each be a contradiction (rule 1), as
   `offset is 600 kHz (-)` and `a 600 kHz negative offset` are. The program counts 1 correct for each, and
   exits with 0. For `K2XYZ has a minus (-) offset.` it finds no claim.

5. **One bad byte in a UTF-8 note loses claims elsewhere in it, with no notice.** Make the note with
   `printf 'K2XYZ uses PL\302\240103.5 and \342\200\223600.\nCaf\351 at 7\n'`. Its first line is UTF-8, with
   a no-break space and an en dash, and its second was added in Windows-1252. That should give two
   contradictions, or else a line under "Not read" (rules 1 and 6). The program finds no claim, gives no
   notice, and exits with 0. The same happens if a UTF-8 note is cut short inside its last character.

6. **A call sign with a longer suffix is accepted, and then never matched.** Add the row
   `W1AW 440MHz,444.500,+5,100.0`. Then `K2XYZ is down. Use W1AW with PL 100.` is right (rules 2 and 4), or
   else the cell should stop the run. The program corrects it to K2XYZ's 88.5. `W1AW 2meter`, `W1AW Site2`
   and `70cm W1AW` do the same, while `W1AW 70cm` works. Wrong claims about such a repeater are missed:
   with `W1AW-10GHz` in the cell, `W1AW uses PL 67.` isn't checked.

7. **Some other columns stop the run.** With the headings `call sign,frequency,offset,tone,output (W)`, the
   last should be ignored, as README.md says. The program exits with 2 and "two columns have the same
   name", though none do. So it does for `tone 2`.

8. **A subject that's folded with a tab is shown as damaged.** For a message whose `Subject: a` goes on
   with a tab and `b` on the next line, the title should be "a b". The program prints U+FFFD for the tab.

### For the owner to decide

README.md or NOTES.md names each of these, and each did what it says.

- **`--since` can skip a new message with no notice, and exit with 0.** That happens if it's read as part
  of an old one: the old one has a wrong Content-Length, or two archives were joined and the first had no
  final line break. Without `--since`, its text is checked.
- **A day that isn't really the document's also skips it.** A message with no Date header, whose From line
  has the placeholder `Thu Jan  1 00:00:00 1970`, is skipped and not treated as undated. So is
  `2026-01-01/minutes-April.txt` with `--since 2026-04-01`.
- **An old PDF makes every monthly run that has no contradiction exit with 3.** That's NOTES.md's open question.
- **A true claim can be corrected** in `an 88.5 tone 365 days a year` (read as code 365), in
  `K2XYZ 147.54 (input 146.94) PL 67` (held against whoever has 146.94), and where an old row has no frequency.
- **A wrong claim shows only with `--all`** after a mistyped frequency, as in `K2XYZ 147.03 PL 67`, or in
  HTML that has each line in its own `<div>`.
- **The same mistake in two sentences is listed once** if the second is only in the message's other version.
- **`--since bad --since 2026-01-01` runs,** though the ticket says that a bad date stops the run.

These two aren't named, but an owner could want either answer:

- A directory's heading that's nearly right, such as `last date`, is ignored. Old tones then pass as correct.
- An offset cell may have any size. `147.600`, an input frequency, is read as 147.6 kHz, so a true
  `plus 600` is corrected.

## 2027-01-07, at e5197b9

A second look at the same code, in places that the first didn't report on. Tried on the built program:
about 450 inputs, among them forms and lists, HTML as mail editors write it, nested MIME parts, charsets,
From lines inside a body, repeaters that share a call sign or a frequency, and linked folders. Nothing
panicked or was slow: a 35,000-row directory, a 100,000-row table and 30 MB of inline picture each took
under 3 seconds. The eight bugs above aren't repeated here.

### Bugs, worst first

Each input is a note, checked against this directory unless it says otherwise. Rules are NOTES.md's.

    call sign,frequency,offset,tone
    W1ABC,146.940,-0.6,100.0
    K2XYZ,147.000,+0.6,88.5

1. **In a list, a call sign is joined to the frequency that ends the line above.** Add the row
   `K2XYZ,444.500,+5,100.0`. Both of these lines are right, so nothing should be listed (rules 2 and 4):

       K2XYZ PL 88.5 on 147.000
       K2XYZ PL 100 on 444.500

   The program prints `Says "PL 100", but the directory has PL 88.5 for K2XYZ 147.000`, and exits with 1.
   With a period after each line, both are correct.

2. **A `<br>` in a table's cells splits its row.** README.md says that a row is one paragraph, and the
   program takes a list for one too. So each of these three HTML notes should give a contradiction
   (rule 1). Editors often put a `<br>` in an empty cell.

       <table><tr><td>K2XYZ</td><td><br></td><td><br></td><td>PL 103.5</td></tr></table>
       <table><tr><td>K2XYZ<br></td><td><br></td><td>PL 103.5<br></td></tr></table>
       <ul><li>K2XYZ<br></li><li>PL 103.5</li></ul>

   The program counts 1 not checked, and exits with 0. Without the `<br>` tags, which don't change what a
   reader sees, it lists each one.

3. **The answer in one field changes the tone in the next.**
   - `K2XYZ  Autopatch: No  Tone: 103.5` should be a contradiction (rule 1), as it is with `Yes`. The
     program finds no claim, even with `--all`, and exits with 0. So it does for a line `PL 103.5` under
     `Autopatch: No`, and for the table cells `K2XYZ`, `No` and `PL 103.5`.
   - `W1ABC  Mode: FM/Digital  PL: 100` is right (rule 2). The program prints `Says "PL: 100", but the
     directory has PL 100.0`, and exits with 1. With 103.5, a table tone, it says that it can't be read.

4. **A change is still read by its old value in other wordings,** which have no "a" or "the" as the first
   review's bug 1 does. Only the new value should be a claim.
   - `K2XYZ changed from plus offset to minus.` should be a contradiction (rule 1). The program counts
     1 correct, and exits with 0. So it does for `from +600 to minus`, `from 88.5 Hz PL to 103.5` and
     `from PL 88.5 back to 103.5`.
   - `K2XYZ changed from PL 100 tone to PL 88.5 tone.` is right (rule 2), but the program corrects
     "PL 100". It also corrects `from 100 Hz PL to 88.5` and `from PL 100 back to PL 88.5`.

5. **A sentence that begins with "From" and has a time and a year is lost, with no notice.** This takes
   an archive that doesn't write such a line as `>From`:

       From ann@example.org Sun Mar  1 10:00:00 2026
       Subject: March

       Hello all.

       From 7:00 pm on March 3, 2026, K2XYZ uses PL 103.5.
       Note: W1ABC uses PL 67.

       Bye.

   That's one message with two contradictions, or else it needs a line under "Not read" (rules 1 and 6).
   The program counts 2 documents and no claims, and exits with 0. Later messages get the wrong number.

6. **A mode or a model before "repeater" is taken for another repeater.** `The K2XYZ C4FM repeater uses
   PL 103.5.` should be a contradiction (rules 1 and 4), as it is with `FM`. The program counts 1 not
   checked, and exits with 0. So it does for `K2XYZ is a Yaesu DR2X repeater with PL 103.5`.

7. **A hyphen after "minus" loses the direction.** `K2XYZ has a minus-600 kHz offset.` should be a
   contradiction (rule 1). The program counts 1 correct, and exits with 0.

8. **Two kinds of HTML send a claim to the wrong repeater.** Nothing should be listed for either (rules 2
   and 4), but the program gives a contradiction for each, and exits with 1.
   - `W1ABC is down. Use K2XYZ<sup>1,2</sup> with PL 88.5.` is held against W1ABC. So it is with
     `<sup>a</sup>`, though `<sup>1</sup>` works.
   - In a `<div style="white-space:pre-wrap">`, put `K2XYZ is up.`, a blank line and `Simplex uses PL 103.5`.
     A reader sees two paragraphs, but the tone is held against K2XYZ.

9. **A second version of the same type hides the first, with no notice.** Give a multipart/alternative
   message two text/plain parts, `K2XYZ uses PL 103.5.` and then `Footer`. That needs a contradiction or a
   line under "Not read" (rules 1 and 6), as a text/enriched part gets. The program finds no claim, and
   exits with 0. The same goes for two HTML parts. Such mail is rare.

### For the owner to decide

Each of these follows from a rule or a limit that README.md or NOTES.md gives.

- **A printed correction is itself corrected.** Next month's run lists `Correction: K2XYZ uses PL 88.5, not
  PL 103.5.` as a contradiction, even with `--since`.
- **A tone with no label isn't checked,** as in the usual listing `K2XYZ 147.000 + 103.5`. Nor is
  `K2XYZ needs no tone`. Neither tone shows with `--all`.
- **Common wordings give no claim:** `tone will change from 88.5 to 103.5`, `tone is changing to 103.5`,
  `tone is currently 103.5`, `PL freq 103.5`, `PL -- 103.5` and `P.L. 103.5`.
- **Ordinary sentences are corrected** after W1ABC: `12 check-ins, plus 5 on EchoLink`, `$400 plus 200 for
  shipping` and `a positive shift in attendance`. So is a dash in `147.000–and it works`.
- **A tone of 146.2 before its label hides the claims after it.** In `K2XYZ uses a 146.2 tone and minus
  shift`, the tone isn't found, and the wrong shift shows only with `--all`.
- **A directory's bare code may be the other kind of tone.** `123`, meant as DCS, corrects a true `DCS 123`.
  `107`, meant as 107.2, corrects a true `PL 107.2`.
- **Where two repeaters share 147.000,** `K2XYZ is on 147.000 with PL 100` is correct if the other has
  that tone. So is `K2XYZ | 147.000 | PL 100`, while `K2XYZ 147.000 PL 100` is listed.

These aren't named, but an owner could want either answer:

- Struck-out and hidden HTML is read as if it stood. `K2XYZ uses PL <s>88.5</s> 103.5` counts as correct,
  and `PL <s>100</s> 88.5` is corrected.
- A message that's a whole web page but has no Content-Type is read as plain text, so `PL <b>103.5</b>` is
  missed with no notice. The same text in a note is read as HTML.
- `The K9ZZZ repeater on 147.000 uses PL 67` is held against K2XYZ, though it names another repeater.
