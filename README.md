# tonecheck

Scans a radio club's newsletters and notes for claims such as `PL 100`, `DPL 023` and `minus shift`,
and lists those that contradict the club's repeater directory. It only reads your files.

## Running it

Build it with `stet build`, which writes tmp/main. Then:

    $ tmp/main example/repeaters.csv --archive example/newsletters.mbox --notes example/notes
    == Contradictions ==

    example/newsletters.mbox, message 1, "March newsletter" (2026-03-01)
      Says "PL 103.5", but the directory has PL 100.0 for W1ABC 146.940.
      > Set your radio to minus shift and PL 103.5.

    example/notes/minutes-2026-04-07.txt (2026-04-07)
      Says "minus 600", but the directory has plus for K2XYZ 147.000.
      > Ann reported that K2XYZ is working well on minus 600, tone 88.

    == Unreadable tones ==

    example/notes/minutes-2026-04-07.txt (2026-04-07)
      Says "tone 88", which can't be read as a tone. The directory has PL 88.5 for K2XYZ 147.000.
      > Ann reported that K2XYZ is working well on minus 600, tone 88.

    Claims in 2 documents: 2 contradictions, 1 unreadable, 2 correct, 1 not checked.

- **The directory** is a CSV file with the headings `call sign`, `frequency`, `offset` and `tone`.
  Other columns are ignored, and a cell may be empty. Write an offset like `-0.6`, `+600`, `+5 MHz`,
  `minus` or `simplex`, and a tone like `100.0`, `D023` or `none`.
- **`--archive`** is an mbox file. **`--notes`** is a folder of text or HTML files. Give either or
  both, as often as you like.
- **`--all`** also lists the claims that weren't checked, because they follow no repeater in the
  directory or because its field is empty.

Whatever couldn't be read, such as a PDF, is listed under "Not read".

| Exit code | Meaning |
|-|-|
| 0 | No contradictions |
| 1 | At least one contradiction |
| 2 | It couldn't run, as with a missing file or a bad cell in the directory |
| 3 | No contradictions, but something wasn't read |

## What it recognizes

| | Examples |
|-|-|
| Repeaters | `W1ABC`, `wØabc/r`, `146.94`, `146.940 MHz`, `W1ABC on 146.94` |
| Tones | `PL 100`, `CTCSS: 88.5 Hz`, `a 100 Hz tone`, `the tone for W1ABC is now 88.5`, `DPL 023`, `DCS D023N` |
| Offsets | `minus shift`, `plus 600`, `-600 kHz`, `a positive 5 MHz offset`, `offset is -0.6`, `146.94-`, `147.00 (+)`, `146.94 -0.6`, `PL 100 -0.6` |

It matches phrases, and doesn't understand sentences: "no longer PL 100" counts as a claim of PL 100.
So read the quoted sentence before you print a correction. NOTES.md has the finer rules.

A label with a number on each side gives just one claim. If the first number and the label make a
readable claim by themselves, and the second can't be read as a tone, the claim is the first. The
second is then ordinary text, and isn't listed as unreadable, as in "a 103.5 tone 7 days a week". If
both can be read, or neither, the claim is the second, unless the first has Hz. So "a 103.5 tone 100
feet up" counts as a claim of 100.

## What's proved and what's tested

Proved, once the claims and mentions in a paragraph have been found:
- A tone that's read from a claim is a value from the table of 50, or three octal digits. An
  unreadable tone always gets the verdict "unreadable", and never "contradiction".
- A claim is judged against the nearest mention before its value, or against none if there's none.
- A claim is judged a contradiction exactly when its mention could mean at least one repeater, and
  the claim differs from a filled-in field of each of them. So an empty field is never contradicted.

Only tested: reading the directory, decoding mail and notes, splitting paragraphs, finding the
mentions and claims and reading their values, and writing the report. The tests compare verdicts with
a simple model on generated text, and run the built program on 20,000 messages. On generated text,
they also check that a claim in a list of repeaters is held against its own line, and that a wrong
offset such as `offset is -0.6` is listed whatever ordinary word or line comes next.

Checked at run time: the program can read only the paths on its command line, and can write to no file.
