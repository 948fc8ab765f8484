# Notes

## Open questions
None.

## Rules that must always hold
1. No file is ever overwritten or deleted, while renaming or while undoing.
2. A batch in which two files would end up with one name is refused before anything moves, even if
   one of them is left out. A name that another file is about to vacate is no clash.
3. Files get exactly the names that the preview showed, and a file that's left out keeps its name.
4. No file moves before the journal is safely on the disk.
5. Wherever a run stops, undo can give every file its old name back. That includes a run of undo.
6. A batch with nothing red is never refused for its names, while the folder is unchanged and the
   disk takes them.
7. Undo never gives up on a file without warning the user first.
8. No rule about new names keeps a file from getting its old name back.
9. A batch never renames or overwrites a file that isn't picked.
10. A step that goes on never changes the number that a file has in its series, and never hands out
    one that's in use there when the user says yes, or the same one twice.
11. On the same folder, with the same files left out, `s` gives exactly the last finished batch's
    preview.
12. A file that's renamed by a typed name gets just what was typed, with its extension.
13. A typed name never goes to any file but the one that it was typed for.
14. What the user is told after an undo or a forget is true, and trying again never acts on another
    batch.
15. Typing in a form, or a file's being away, never changes what's left out.

## Other rules
- Steps leave the extension alone, unless a replace or case step is set to work on it. The
  extension is what follows the last dot of the old name, if that has no space in it.
- Replace matches exact text, with its case, everywhere in the name.
- Names are ordered as a person would, with "9" before "10", and "Scan.pdf" before "Scan 2.pdf". A
  file that's left out uses no number.
- A pick and a series ignore case letter by letter, so "ß" isn't "ss". They also ignore whether an
  accent is written as a character of its own, so files that are lookalikes are picked together.
- A file that clashes with several others names one that isn't listed, if there is one.
- A series takes a name's extension as steps do, so "Invoice 001.pdf.bak" isn't in "Invoice". But if
  a file's whole name is in its own series, as "Invoice.001" can be, a step that goes on takes it to
  have no extension.
- A file with a typed name uses no number. Both its present name and the typed one count in a series.
- A typed name stays through `l`, changes to the steps, order and pick, a batch that's refused or
  fails, and forgetting a batch. It has no effect while its file is left out or isn't picked. All
  are dropped when a batch or an undo finishes.
- A typed name knows its file by its name, size, date and inode, and has no effect while that file
  is away or has another name. A new inode is let off only if every file has one, or for `s`. A file
  that has the name but isn't the same, even if it was only edited, is named by the steps, is marked
  "changed", and starts with an empty line.
- For `s`, the files are the ones that the batch listed if the pick finds the same names, sizes and
  dates. It says so if that costs a name that was typed since. A batch from before names could be
  typed doesn't say which files it listed, so there typed names always stay.
- A new name can't be empty, start with a dot, have a slash, or be over 255 bytes. Nor can it have
  a NUL, or be one that the disk would give back in another spelling.
- On every disk, a new name can't end in a dot or a space, or have a control character (U+0000 to
  U+001F, or U+007F to U+009F) or any of `\ : * ? " < > |`, even if the old name did. The reason says
  which. That never applies to a file that keeps its name, or to an old name that undo gives back.
- Names that differ only in case clash on a disk that ignores case, and in a folder where no name
  has a letter from A to Z to find that out by.
- A file that would be renamed is red if undo couldn't tell its present name from another in the
  folder, as with "скан" and "СКАН" there. Its reason gives the other name. It isn't red for that if
  it's left out, or in an undo.
- If a file of the batch has changed or gone since the preview, or a new name has been taken, or a
  number that a step that goes on would hand out has come into use in its series, nothing is renamed
  and the preview is refreshed. Other new files are left alone, even those higher in the series.
- If a file with a typed name has another size or date when it leaves its old name, the batch is
  put back, newcomer and all, and the message names the first such file. A folder or a link that has
  taken its place isn't moved, and the file counts as gone.
- If a rename fails, the batch is put back at once. If that fails too, or one of its files has gone
  or is in doubt, it's left to the undo screen.
- No batch starts while any batch's last run is unfinished, even if that's the undo of an older
  batch, or while another renamer is moving files there.
- After a batch the steps are switched off, and the pick is cleared. A batch that doesn't finish
  leaves both as they are, and so does an undo.
- A batch saves its steps, order and pick before any file moves, and doesn't start if it can't. One
  that fails after that has used up its number.
- For `s`, a batch is finished if the journal shows its first run as done, and it wasn't put back
  for a failure. If the latest such batch kept nothing, `s` says so, and doesn't try an older one.
- Undo goes back one batch at a time, newest first, and is blocked by clashes as renaming is. Files
  that are left out of it can be put back later, and the batch before is reached only once they
  are, or once their batch is forgotten. A run that stopped halfway can't be forgotten.
- An undo has taken effect once all of its files have moved, and a forget once it's in the journal.
  If the disk then fails, the message adds that it didn't confirm it, and the undo screen closes. If
  it goes on failing, that undo's run stays unfinished until `u`, `g` and `y` end it, and it may not
  be known whether a batch is forgotten, which the message then says.
- After any other failure the undo screen stays on its batch. It closes if the journal can't be
  read, or if that batch is no longer the next to undo, as when another renamer has undone it.
- What's left out of an undo, or taken in, stays so until the undo screen closes, even if a try
  fails or the file is away for a while. A file that changes in the meantime is left out.
- Undo knows a file by its name, size and date. It can't tell that one was replaced by another with
  all three. After a stop it prefers the file under the temporary name, unless that one has changed
  and the other has the size and date that the journal expects.
- Each file that undo can't find has a row marked "missing", after the others, with the name that it
  should have and its old name. After a stop, selecting it gives both names that it may have. It
  isn't red, blocks nothing and can't be taken in, but it can be brought back, and `l` then finds it.
- The question before an undo says how many files are missing, and that they can't be put back
  later. Once she goes on, undo doesn't look for them again. A file that an earlier undo put back
  isn't missing, wherever it has gone since.
- After a stop, a changed file under its old name may be a newcomer that hides a missing one. The
  question before the undo warns of that too.
- A damaged journal file is reported, and stops undo until it's mended or moved away. It stops new
  batches only if its run was unfinished.
- On a disk that renames by linking, such as NFS, a crash can leave one file with a spare
  `renaming-…` name beside its real one. The program never deletes it.
- While a step's form, the pick or a file's name is open, keys go to it alone, and Tab goes round
  its own fields. The mouse can scroll the list and select a file, except while a name is typed.
- From 80 columns by 16 rows, every screen has room for two files, and the selected step is in
  sight, as is the file whose name is being typed. From 80 by 24, the selected file's new name is
  shown whole, up to 255 bytes.
