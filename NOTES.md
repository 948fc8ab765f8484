# Notes

## Rules that must always hold
1. No file is ever overwritten or deleted, while renaming or while undoing.
2. A batch in which two files would end up with one name is refused before anything moves, even if
   one of them is left out. A name that another file is about to vacate is no clash.
3. Files get exactly the names that the preview showed. A file that's left out keeps its name, and a
   batch never renames one that isn't picked.
4. No file moves before the journal is safely on the disk.
5. Wherever a run stops, undo can give every file its old name back. That includes a run of undo.
6. A batch with nothing red is never refused for its names, while the folder is unchanged and the
   disk takes them.
7. Undo never gives up on a file without warning the user first.
8. No rule about new names keeps a file from getting its old name back.
9. A step that goes on never changes the number that a file has in its series, and never hands out
   one that's in use there when the user says yes, or the same one twice.
10. On the same folder, with the same files left out, `s` gives exactly the last finished batch's
    preview.
11. A typed name never goes to any file but the one that it was typed for, and a file that's renamed
    by one gets just what was typed, with its extension.
12. What the user is told after an undo or a forget is true, and trying again never acts on another
    batch.
13. Typing in a form, or a file's being away, never changes what's left out.

## Other rules
These are the ones that neither SPEC.md nor README.md gives.

### Steps, order and picks
- The extension is what follows the last dot of the old name, if that has no space in it. A replace
  or case step can be set to work on it, and otherwise steps work on the rest of the name.
- Replace matches exact text, with its case, everywhere in the name.
- Names are ordered without case, with numbers by their value and other characters by their Unicode
  code, so "9" comes before "10". The extension only breaks ties, so "Scan.pdf" comes before
  "Scan 2.pdf".
- A file that's left out uses no number.
- A pick and a series ignore case letter by letter, so "ß" isn't "ss". They also ignore whether an
  accent is written as a character of its own, so files that are lookalikes are picked together.
- A series takes a name's extension as steps do, so "Invoice 001.pdf.bak" isn't in "Invoice". But if
  a file's whole name is in its own series, as "Invoice.001" can be, a step that goes on takes it to
  have no extension.

### Red files
- A new name can't be empty, start with a dot, have a slash, be over 255 bytes, or be one that the
  disk would give back in another spelling. README.md adds what a memory stick wouldn't keep, where
  the control characters are U+0000 to U+001F and U+007F to U+009F. The reason says which flaw it
  is. It counts even if the old name had it too, but never for a file that keeps its name.
- Names that differ only in case clash on a disk that ignores case, and in a folder where no name
  has a letter from A to Z to find that out by.
- A file that clashes with several others names one that isn't listed, if there is one.
- A file that would be renamed is red if undo couldn't tell its present name from another in the
  folder, as with "скан" and "СКАН" where case is ignored. Its reason gives the other name. It isn't
  red for that if it's left out, or in an undo.

### Typed names
- A typed name has effect only while its file is there, is picked and isn't left out. Both names of
  that file then count in a series. It knows its file by its name, size, date and inode, and a new
  inode is let off only if every file has one, or for `s`. A file that's marked "changed" starts
  with an empty line.
- For `s`, the files are the ones that the batch listed if the pick finds the same names, sizes and
  dates, and never if the batch is from before names could be typed. It says so if bringing back
  that batch's typed names costs one that was typed since.

### Batches
- Of the changes to the folder since the preview, these refuse a batch and refresh the preview: one
  of its files has changed or gone, or would now be red, or one of the very numbers that it takes
  from a series has come into use.
- No batch starts while any batch's last run is unfinished, even if that's the undo of an older
  batch, or while another renamer is moving files there.
- A batch doesn't start if it can't save its steps, order and pick. One that fails after that has
  used up its number.
- A batch is put back at once if a rename fails, or if a file with a typed name has another size or
  date when it leaves its old name. The message then names the first such file, which is put back
  too. A folder or a link that has taken its place isn't moved, and the file counts as gone. If
  putting back fails, or a file has gone or is in doubt, the batch is left to the undo screen.
- A finished batch switches the steps off.
- For `s`, a batch is finished if the journal shows its first run as done, and it wasn't put back
  for a failure. If the latest such batch kept nothing, `s` says so, and doesn't try an older one.

### Undo
- Undo goes back one batch at a time, newest first, and is blocked by clashes as renaming is. Files
  that are left out of it can be put back later, and the batch before is reached only once they
  are, or once their batch is forgotten. A run that stopped halfway can't be forgotten.
- An undo has taken effect once all of its files have moved, and a forget once it's in the journal.
  If the disk then fails, the message adds that it didn't confirm it, and the undo screen closes. If
  it goes on failing, that undo's run stays unfinished until `u`, `g` and `y` end it, and it may not
  be known whether a batch is forgotten, which the message then says.
- After any other failure the undo screen stays on its batch. It closes if the journal can't be
  read, or if that batch is no longer the next to undo, as when another renamer has undone it.
- What's left out of an undo, or taken in, stays so until the undo screen closes, even if a try
  fails. A file that changes in the meantime is left out.
- After a stop, undo prefers the file under the temporary name, unless that one has changed and the
  other has the size and date that the journal expects.
- A missing file has a row after the others, with the name that it should have and its old name.
  After a stop, selecting it gives both names that it may have. It isn't red, blocks nothing and
  can't be taken in. The question before an undo counts the missing files, and says that they can't
  be put back later. After a stop, it also warns of a changed file under its old name, which may be
  a newcomer that hides a missing one. A file that an earlier undo put back is never missing.
- A damaged journal file is reported, and stops undo until it's mended or moved away. It stops new
  batches only if its run was unfinished.

### The screen
- In a step's form or the pick, the mouse can scroll the list and select a file. While a name is
  typed, it can't.
- From 80 columns by 16 rows, every screen has room for two files, and the selected step is in
  sight, as is the file whose name is being typed. From 80 by 24, the selected file's new name is
  shown whole, up to 255 bytes.
