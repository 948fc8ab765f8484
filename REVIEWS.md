# Reviews

## 2027-01-06, at 06873d2
Three bugs, none of which loses or overwrites a file. All were seen in the built program, in a
terminal of 80 by 16. "The usual steps" are the whole name `Invoice`, and then a number step with
"Go on" set to yes.

### Bugs, worst first
**1. "Go on" hands out a number that has come into use since the preview, with no warning.**
- Input: the folder has `Invoice 001.pdf` and `SCAN_1.PDF`. Pick `scan` and add the usual steps, so
  the scan is to become `Invoice 002.PDF`. From outside, add `Invoice 002.pdf`. Press `g` and `y`.
- Two renamers do it with no outside help. Add `photo.jpg` to the first folder, and open it twice.
  Pick `scan` in one and `photo` in the other, add the usual steps in both, and then confirm each.
- Right: rule 10 says that a number in use is never handed out, and a series ignores extensions.
  Rule 3 rules out another name than the preview's, so the later batch should be refused, as it is
  when the very same name has been taken. NOTES.md's "Other new files are left alone" doesn't lift
  rule 10.
- Seen: "Renamed 1 file." The folder has `Invoice 002.PDF` beside `Invoice 002.pdf`, or beside
  `Invoice 002.jpg`. Two documents have one number.

**2. The mouse takes the screen off the file whose name is being typed.**
- Input: the folder has `SCAN_1.PDF` to `SCAN_40.PDF`. Press Enter on the first and type `Memo`. Turn
  the wheel four notches down over the list (`ESC [<65;5;8M`), and type `s`.
- Right: the ticket and NOTES.md say that at 80 by 16 the file that's being typed for stays in
  sight, and the ticket has the preview follow each key.
- Seen: the list shows `SCAN_2.PDF` to `SCAN_5.PDF`, and typing doesn't bring the first back. The
  line below it says `Stays "SCAN_5.PDF".`, so neither the new name nor a red reason can be read.
- One notch, or a click on `SCAN_2.PDF`, is enough to select another file while the keys still name
  `SCAN_1.PDF`. After Enter, Space then leaves out `SCAN_2.PDF`. The typed name itself always went
  to the file in the panel's title.

**3. A batch that another renamer is still running is reported as stopped, with files missing.**
- Input: in a folder of 60,000 files, add `X` to each name and confirm. While that runs, open the
  folder in a second terminal.
- Right: nothing has stopped and nothing is missing. It should say that another renamer is at work,
  as it does when a job is refused. README.md gives the undo screen for a run that's interrupted.
- Seen: it opens on undo, with "It stopped halfway. Put its files back before you rename any more."
  and "840 files are missing." Both stay after the first has renamed all 60,000. `g` and `y` are
  refused, and the screen then offers to undo the other person's good batch. A renamer that's open
  already, and is refused because another is at work, says "The last run stopped halfway" as well.

### Gaps for the owner to decide
README.md or NOTES.md names these, but they could hurt. Each was tried. A *twin* is another file with
the same name, size and date, as from a scanner with no clock that writes files of one size.
- **A typed name goes to a twin,** against the ticket's second "must hold", in three ways:
  - Pick `scan`, add the usual steps, type `Credit note` for `SCAN_2.PDF` of three, and rename. Move
    `Credit note.PDF` to another folder. When twins of all three arrive, `s` names the new
    `SCAN_2.PDF` `Credit note.PDF`. So it does if the first was edited and renamed in the folder.
    This follows from the answer to NOTES.md's first open question.
  - Type a name, delete the file, create its twin, and press `l`. On ext4 the twin got the freed
    inode, and so the name. README.md's limits didn't have this case.
  - Type a name, put a twin in the file's place, and press `g` and `y` with no `l`.
- **A typed name can lapse out of sight.** Type `Credit note` for the 20th of 40 scans, scroll back
  to the top, and let another program edit that file. The batch is refused as "the folder has
  changed". Only the row says "changed", and the summary and the question don't, so a second `g` and
  `y` make it `Invoice 020.PDF`. This is NOTES.md's second open question.
- **A batch of one typed name becomes "last time".** Correct one name after the day's batch, and
  tomorrow's `s` gives the steps switched off and no pick.
- **Numbers are given twice** if a step follows the one that goes on: two days gave
  `Invoice 001 paid.PDF` and `Invoice 001 paid.jpg`, with nothing red. The same happens past 15
  digits, which the owner has accepted.
- **Undo gives two files each other's old names** if they have one size and date, and were swapped
  by hand. The owner has accepted that too.

### What else was tried, and held
- Typing: pastes with line breaks and tabs, Tab, Space and `i` in the line, the line's cursor and
  undo from one file to the next, a name of 248 bytes, and a window shrunk to 3 by 3 and back.
- A typed batch, its undo and `s`, in a folder reached through a link, with hard links in a swap, a
  dangling link, a pipe, a name that isn't UTF-8, and dates in 1969 and 2445.
- A journal and kept steps that were cut short, a file or a link in the journal's place, a folder
  replaced while it was open, one renamed folder inside another, and pipes in place of a terminal.
- Files that come and go during a listing and a batch. Two renamers confirming at once. A newcomer
  taking a new name halfway through 30,000 files: all were put back, and the typed name stayed.
- 100,000 names of 254 bytes: the batch and its undo took 10 s each, and every name came back.

Not tried: a real disk that ignores case, a shared folder, a full disk and a power cut.
