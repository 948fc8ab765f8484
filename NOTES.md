# Notes

## Open questions
- Should undo rename a file that was edited or replaced after the batch? The program can't tell
  the two apart, so it marks such a file and leaves it out until the user takes it in.
- Should subfolders, links and hidden files be renamed too? For now they aren't listed, but their
  names count as taken.
- Should a file be renamed if the folder has another name that differs only in case or in how an
  accent is written, on a disk that otherwise ignores case? Undo would take its old name for a
  clash, so for now the batch is refused, with the file's name, until that file is left out. The
  same goes on any disk if no name has a letter from A to Z, as with just "Скан" and "скан". The
  program could find out there by making the journal's folder, but it writes nothing for a preview.
- Should names that Windows' disks don't take be red everywhere? For now they're allowed. A memory
  stick refuses a colon, and the batch is put back. But it may drop a final dot, as in "Acme Inc."
  with no extension, and then undo can't find the file.
- Will two computers rename in one shared folder? The folder's lock may not reach from one to the
  other, so the second could take a run that's under way for a stopped one, and undo it. A lock on a
  file would reach, but needs a file that all of its users may write.
- Should undo go on looking for a file that it couldn't find? For now it doesn't, so one that was
  only lent to another folder keeps its new name. Otherwise a deleted file would hold up the undo of
  earlier batches until its own was forgotten.
- Should undo know files by their contents too? If two with one size and date are swapped by hand,
  it gives each the other's old name. Telling them apart would mean reading every file of a batch.
- Should undo work on a full disk? For now it needs room for its own journal first, so that it can
  be stopped safely too. Each batch could set that room aside.

## Rules that must always hold
1. No file is ever overwritten or deleted, while renaming or while undoing.
2. A batch in which two files would end up with one name is refused before anything moves, even if
   one of them is left out. A name that another file is about to vacate is no clash.
3. Files get exactly the names that the preview showed, and a file that's left out keeps its name.
4. No file moves before the journal is safely on the disk.
5. Wherever a run stops, undo can give every file its old name back. That includes a run of undo.

## Other rules
- Steps leave the extension alone, unless a replace or case step is set to work on it. The
  extension is what follows the last dot of the old name, if that has no space in it.
- Replace matches exact text, with its case, everywhere in the name.
- Names are ordered as a person would, with "9" before "10", and "Scan.pdf" before "Scan 2.pdf". A
  file that's left out uses no number.
- A new name can't be empty, start with a dot, have a slash, or be over 255 bytes. Nor can it have
  a NUL, or be one that the disk would give back in another spelling.
- Names that differ only in case clash on a disk that ignores case, and in a folder where no name
  has a letter from A to Z to find that out by.
- If a file of the batch has changed or gone since the preview, or a new name has been taken,
  nothing is renamed and the preview is refreshed. Other new files are left alone.
- If a rename fails, the batch is put back at once. If that fails too, or one of its files has gone
  or is in doubt, it's left to the undo screen.
- No batch starts while any batch's last run is unfinished, even if that's the undo of an older
  batch, or while another renamer is moving files there.
- After a batch the steps are switched off. They aren't kept when the program ends.
- Undo goes back one batch at a time, newest first, and is blocked by clashes as renaming is. Files
  that are left out of it can be put back later, and the batch before is reached only once they
  are, or once their batch is forgotten. A run that stopped halfway can't be forgotten.
- What's left out of an undo, or taken in, stays so until the undo screen closes, even if a try
  fails. A file that changes in the meantime is left out.
- Undo knows a file by its name, size and date. It can't tell that one was replaced by another with
  all three. After a stop it prefers the file under the temporary name, unless that one has changed
  and the other has the size and date that the journal expects.
- Undo names the files that it can't find, skips them, and doesn't look for them again.
- A damaged journal file is reported, and stops undo until it's mended or moved away. It stops new
  batches only if its run was unfinished.
- On a disk that renames by linking, such as NFS, a crash can leave one file with a spare
  `renaming-…` name beside its real one. The program never deletes it.
