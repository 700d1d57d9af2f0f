# Notes

## Open questions
- **Which tone table is "the standard" one?** We use the 50 CTCSS tones from 67.0 to 254.1 Hz.
- **What form does the directory have?** The spec doesn't say. We read a CSV file.

## Rules that must always hold
1. Every claim that contradicts the directory is listed, with its message, its date and its sentence.
2. Nobody is corrected for a claim that agrees with the directory.
3. A tone is read only as a value from the standard table or as three octal digits. Anything else is
   reported as unreadable, and never as a contradiction.
4. A claim belongs to the nearest repeater mention before it in the same paragraph, or to none.
5. Nothing contradicts a field that the directory leaves empty.
6. A message or a note that couldn't be read is never passed over in silence.
7. The directory, the archive and the notes are never changed.
