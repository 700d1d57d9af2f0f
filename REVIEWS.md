# Reviews

## 2027-01-07, at bebe98a

Tried on the built program: about 300 wordings in text and HTML, odd directories, the edges of a row's
days, Date and From lines, encodings, digests and forwards, files cut short, links and pipes, the same
folder twice, and the report saved as a note. `--since` gave the right entries, count and exit code on
150 drawn archives, and refused each bad date. Nothing panicked or was slow: a 100,000-line note and a
280 MB archive each took under 2 seconds.

### Bugs, worst first

Each input is a note, checked against this directory unless it says otherwise. Rules are NOTES.md's.

    call sign,frequency,offset,tone
    K2XYZ,147.000,+0.6,88.5

1. **A change is read by its old value if "from" has "a" or "the" after it.**
   - `K2XYZ changed from a PL of 88.5 to 103.5.` should be a contradiction (rule 1, and in a change "only
     the new value is a claim"). The program counts 1 correct, and exits with 0. So it does for
     `from an 88.5 Hz tone to 103.5`.
   - `K2XYZ changed from a PL of 100 to 88.5.` is right, as `from PL 100 to 88.5` is (rule 2). The program
     lists "PL of 100" as a contradiction. It also corrects `from a 100 Hz tone to 88.5 Hz`,
     `from the 100 Hz tone to the 88.5 Hz tone` and `from negative offset to positive`.

2. **A wrong tone is missed if its repeater is named by both call sign and frequency.**
   - `The tone for K2XYZ on 147.000 is 103.5.` should be a contradiction (rule 1), since README.md lists
     both "W1ABC on 146.94" and "the tone for W1ABC is now 88.5". The program finds no claim, even with
     `--all`, and exits with 0. Without "on", it's listed. `The offset for K2XYZ on 147.000 is minus.` is
     missed too.
   - `The tone for K2XYZ (147.000) is 103.5.` gives no contradiction either, and exits with 0. It lists
     "tone for K2XYZ (147.000" as an unreadable tone, and does so even if the sentence ends in 88.5.

3. **A list's dash with no space after it is taken for a minus shift.** Everything here is right, so
   nothing should be listed (rule 2):

       K2XYZ
       -Offset: +600
       -Tone: 88.5

   The program prints `Says "-Offset", but the directory has plus 600 kHz`, and exits with 1. With
   `K2XYZ 147.000` above `-PL 88.5`, it prints `Says "-"`. With a space after each dash, both pass.

4. **An offset with the wrong direction is counted as correct.** `K2XYZ offset is 600 kHz minus.` and
   `K2XYZ has a negative (-) 600 kHz offset.` should each be a contradiction (rule 1), as
   `offset is 600 kHz (-)` and `a 600 kHz negative offset` are. The program counts 1 correct for each, and
   exits with 0. For `K2XYZ has a minus (-) offset.` it finds no claim.

5. **One bad byte in a UTF-8 note loses claims elsewhere in it, with no notice.** Make the note with
   `printf 'K2XYZ uses PL\302\240103.5 and \342\200\223600.\nCaf\351 at 7\n'`. Its first line is UTF-8, with
   a no-break space and an en dash, and its second was added in Windows-1252. That should give two
   contradictions, or else a line under "Not read" (rules 1 and 6). The program finds no claim, gives no
   notice, and exits with 0. The same happens if a UTF-8 note is cut short inside its last character.

6. **A call sign with a longer suffix is accepted, and then never matched.** Add the row
   `W1AW 440MHz,444.500,+5,100.0`. Then `K2XYZ is down. Use W1AW with PL 100.` is right (rules 2 and 4), or
   else the cell should stop the run. The program corrects it to K2XYZ's 88.5. `W1AW 2meter`, `W1AW Site2`
   and `70cm W1AW` do the same, while `W1AW 70cm` works. Wrong claims about such a repeater are missed:
   with `W1AW-10GHz` in the cell, `W1AW uses PL 67.` isn't checked.

7. **Some other columns stop the run.** With the headings `call sign,frequency,offset,tone,output (W)`, the
   last should be ignored, as README.md says. The program exits with 2 and "two columns have the same
   name", though none do. So it does for `tone 2`.

8. **A subject that's folded with a tab is shown as damaged.** For a message whose `Subject: a` goes on
   with a tab and `b` on the next line, the title should be "a b". The program prints U+FFFD for the tab.

### For the owner to decide

README.md or NOTES.md names each of these, and each did what it says.

- **`--since` can skip a new message with no notice, and exit with 0.** That happens if it's read as part
  of an old one: the old one has a wrong Content-Length, or two archives were joined and the first had no
  final line break. Without `--since`, its text is checked.
- **A day that isn't really the document's also skips it.** A message with no Date header, whose From line
  has the placeholder `Thu Jan  1 00:00:00 1970`, is skipped and not treated as undated. So is
  `2026-01-01/minutes-April.txt` with `--since 2026-04-01`.
- **An old PDF makes every monthly run that has no contradiction exit with 3.** That's NOTES.md's open question.
- **A true claim can be corrected** in `an 88.5 tone 365 days a year` (read as code 365), in
  `K2XYZ 147.54 (input 146.94) PL 67` (held against whoever has 146.94), and where an old row has no frequency.
- **A wrong claim shows only with `--all`** after a mistyped frequency, as in `K2XYZ 147.03 PL 67`, or in
  HTML that has each line in its own `<div>`.
- **The same mistake in two sentences is listed once** if the second is only in the message's other version.
- **`--since bad --since 2026-01-01` runs,** though the ticket says that a bad date stops the run.

These two aren't named, but an owner could want either answer:

- A directory's heading that's nearly right, such as `last date`, is ignored. Old tones then pass as correct.
- An offset cell may have any size. `147.600`, an input frequency, is read as 147.6 kHz, so a true
  `plus 600` is corrected.
