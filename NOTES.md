# Notes

## Open questions
- Should undo rename a file that was edited or replaced after the batch? The program can't tell
  the two apart, so it marks such a file and leaves it out until the user takes it in.
- Should subfolders, links and hidden files be renamed too? For now they aren't listed, but their
  names count as taken.

## Rules that must always hold
1. No file is ever overwritten or deleted, while renaming or while undoing.
2. A batch in which two files would end up with one name is refused before anything moves, even if
   one of them is left out. A name that another file is about to vacate is no clash.
3. Files get exactly the names that the preview showed, and a file that's left out keeps its name.
4. No file moves before the journal is safely on the disk.
5. Wherever a run stops, undo can give every file its old name back. That includes a run of undo.
