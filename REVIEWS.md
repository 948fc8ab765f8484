# Reviews
Each review is as it was written. Of their bugs, 3 and 6 are still open. The others are fixed, and
so is the gap "Typing in a form can invert what's left out".

## 2027-01-06, at 06873d2
Three bugs, none of which loses or overwrites a file. All were seen in the built program, in a
terminal of 80 by 16. "The usual steps" are the whole name `Invoice`, and then a number step with
"Go on" set to yes.

### Bugs, worst first
**1. "Go on" hands out a number that has come into use since the preview, with no warning.**
- Input: the folder has `Invoice 001.pdf` and `SCAN_1.PDF`. Pick `scan` and add the usual steps, so
  the scan is to become `Invoice 002.PDF`. From outside, add `Invoice 002.pdf`. Press `g` and `y`.
- Two renamers do it with no outside help. Add `photo.jpg` to the first folder, and open it twice.
  Pick `scan` in one and `photo` in the other, add the usual steps in both, and then confirm each.
- Right: rule 10 says that a number in use is never handed out, and a series ignores extensions.
  Rule 3 rules out another name than the preview's, so the later batch should be refused, as it is
  when the very same name has been taken. NOTES.md's "Other new files are left alone" doesn't lift
  rule 10.
- Seen: "Renamed 1 file." The folder has `Invoice 002.PDF` beside `Invoice 002.pdf`, or beside
  `Invoice 002.jpg`. Two documents have one number.

**2. The mouse takes the screen off the file whose name is being typed.**
- Input: the folder has `SCAN_1.PDF` to `SCAN_40.PDF`. Press Enter on the first and type `Memo`. Turn
  the wheel four notches down over the list (`ESC [<65;5;8M`), and type `s`.
- Right: the ticket and NOTES.md say that at 80 by 16 the file that's being typed for stays in
  sight, and the ticket has the preview follow each key.
- Seen: the list shows `SCAN_2.PDF` to `SCAN_5.PDF`, and typing doesn't bring the first back. The
  line below it says `Stays "SCAN_5.PDF".`, so neither the new name nor a red reason can be read.
- One notch, or a click on `SCAN_2.PDF`, is enough to select another file while the keys still name
  `SCAN_1.PDF`. After Enter, Space then leaves out `SCAN_2.PDF`. The typed name itself always went
  to the file in the panel's title.

**3. A batch that another renamer is still running is reported as stopped, with files missing.**
- Input: in a folder of 60,000 files, add `X` to each name and confirm. While that runs, open the
  folder in a second terminal.
- Right: nothing has stopped and nothing is missing. It should say that another renamer is at work,
  as it does when a job is refused. README.md gives the undo screen for a run that's interrupted.
- Seen: it opens on undo, with "It stopped halfway. Put its files back before you rename any more."
  and "840 files are missing." Both stay after the first has renamed all 60,000. `g` and `y` are
  refused, and the screen then offers to undo the other person's good batch. A renamer that's open
  already, and is refused because another is at work, says "The last run stopped halfway" as well.

### Gaps for the owner to decide
README.md or NOTES.md names these, but they could hurt. Each was tried. A *twin* is another file with
the same name, size and date, as from a scanner with no clock that writes files of one size.
- **A typed name goes to a twin,** against the ticket's second "must hold", in three ways:
  - Pick `scan`, add the usual steps, type `Credit note` for `SCAN_2.PDF` of three, and rename. Move
    `Credit note.PDF` to another folder. When twins of all three arrive, `s` names the new
    `SCAN_2.PDF` `Credit note.PDF`. So it does if the first was edited and renamed in the folder.
    This follows from the answer to NOTES.md's first open question.
  - Type a name, delete the file, create its twin, and press `l`. On ext4 the twin got the freed
    inode, and so the name. README.md's limits didn't have this case.
  - Type a name, put a twin in the file's place, and press `g` and `y` with no `l`.
- **A typed name can lapse out of sight.** Type `Credit note` for the 20th of 40 scans, scroll back
  to the top, and let another program edit that file. The batch is refused as "the folder has
  changed". Only the row says "changed", and the summary and the question don't, so a second `g` and
  `y` make it `Invoice 020.PDF`. This is NOTES.md's second open question.
- **A batch of one typed name becomes "last time".** Correct one name after the day's batch, and
  tomorrow's `s` gives the steps switched off and no pick.
- **Numbers are given twice** if a step follows the one that goes on: two days gave
  `Invoice 001 paid.PDF` and `Invoice 001 paid.jpg`, with nothing red. The same happens past 15
  digits, which the owner has accepted.
- **Undo gives two files each other's old names** if they have one size and date, and were swapped
  by hand. The owner has accepted that too.

### What else was tried, and held
- Typing: pastes with line breaks and tabs, Tab, Space and `i` in the line, the line's cursor and
  undo from one file to the next, a name of 248 bytes, and a window shrunk to 3 by 3 and back.
- A typed batch, its undo and `s`, in a folder reached through a link, with hard links in a swap, a
  dangling link, a pipe, a name that isn't UTF-8, and dates in 1969 and 2445.
- A journal and kept steps that were cut short, a file or a link in the journal's place, a folder
  replaced while it was open, one renamed folder inside another, and pipes in place of a terminal.
- Files that come and go during a listing and a batch. Two renamers confirming at once. A newcomer
  taking a new name halfway through 30,000 files: all were put back, and the typed name stayed.
- 100,000 names of 254 bytes: the batch and its undo took 10 s each, and every name came back.

Not tried: a real disk that ignores case, a shared folder, a full disk and a power cut.

## 2027-01-06, second review, at 61c3bb4
Four more bugs, numbered on from those above, which still stand. None loses or overwrites a file,
but bug 4 can lose a batch's undo. All were seen in the built program, in a terminal. To make its
Nth sync fail, as a failing stick or a shared folder might, it was run as:

    strace -f -o /dev/null -e inject=fsync:error=EIO:when=N tmp/main FOLDER

### Bugs, worst first
**4. An undo or a forget that took effect is reported as failed, and a retry hits the batch before.**
- Input: pick `scan`, and rename `SCAN_1.PDF` and `SCAN_2.PDF` by the usual steps. Add `SCAN_3.PDF`
  and `SCAN_4.PDF`, and press `l`, `s`, `g` and `y`. Open the folder again with N = 10, which is a
  job's last sync, and press `u`, `g` and `y`.
- Right: it should say that batch 2's files are back, though the disk didn't confirm it. What it
  calls trying again must never act on another batch.
- Seen: "Undo stopped halfway: … It's safe to try again." But batch 2 is wholly undone, and the
  screen behind the message has gone on to batch 1. Enter and `g` ask "Put back 2 files?" as before,
  and `y` undoes batch 1 too. Only the heading and the rows show the change.
- With `u`, `f` and `y`, it says "The journal couldn't be finished", and goes on to batch 1 in the
  same way. A second `f` and `y` forget that one for good, and leave "There's nothing to undo."
- With N = 4, `u`, `f` and `y` say "The batch is kept", and it isn't. Batch 2 has "no files to put
  back", even after a restart, and they stay `Invoice 003.PDF` and `Invoice 004.PDF`.

**5. A typed name goes to another file, of any size and date, that takes its place during the run.**
- Input: of `SCAN_1.PDF` to `SCAN_500.PDF`, type `Credit note` for the last. Add the usual steps and
  confirm. As soon as `.renamer-journal/0001.steps.json` appears, have a script move `SCAN_500.PDF`
  away, and put a longer file under that name.
- Right: by rule 13 and the ticket, the newcomer never gets the typed name. README.md's limits let
  off only a twin, and it calls it proved that the text goes only to the same name, size and date.
- Seen, three times of three: "Renamed 500 files.", and the newcomer is `Credit note.PDF`. The time
  in which this can happen grows with the batch. On a fast local disk it was about 12 ms for 500
  files, and 0.3 s for 20,000.

**6. A batch that fails can cost its typed names, with no warning.**
- Input: of `SCAN_1.PDF` to `SCAN_3.PDF`, type `Credit note` for the second. Add the usual steps,
  and confirm with N = 7. It says "Nothing was renamed", and then "Press u to put its files back."
  Press `u`, `g` and `y`, since no batch can start until then. Try the batch again with `g` and `y`.
- Right: "A batch that's refused or fails leaves them in place", says the ticket. It also has an
  undo drop them, but this undo only clears up the failure, and she can't decline it. When the
  program puts a failed batch back by itself, they stay. At the least, it should say they're gone.
- Seen: "Put back 0 files.", with the steps still on and the typed name gone. The second try makes
  the credit note `Invoice 002.PDF`. With N = 8 the batch stops halfway, and ends the same way.

**7. A file that's left out of an undo is taken in again, if it's away for one look.**
- Input: in bug 4's folder, with no fault, press `u`, and Space on `Invoice 003.PDF`. Move that file
  out of the folder and press `l`. Bring it back, as the screen suggests, and press `l`, `g` and `y`.
- Right: it keeps its name. NOTES.md says that what's left out of an undo stays so until the undo
  screen closes.
- Seen: it comes back taken in, and is renamed to `SCAN_3.PDF`.

### Gaps for the owner to decide
Each was tried. For the first three, strace had the disk refuse the calls that such a disk lacks,
and slowed or killed the program at the moment that matters.
- **A file is lost on a disk that can neither link nor refuse to overwrite,** as README.md warns. A
  newcomer made as `Invoice 001.PDF` just before that rename was replaced, under "Renamed 1 file."
  The program doesn't tell her that she's on such a disk.
- **A save is lost on a disk that renames by linking,** as README.md warns too. A new `SCAN_1.PDF`,
  saved between the link and the unlink, was deleted, under the same message.
- **A spare name becomes a second invoice.** On that disk, a kill leaves `renaming-1-1 SCAN_1.PDF`
  beside `SCAN_1.PDF`, as NOTES.md says. Undo doesn't mention it, and the pick `scan` lists it, so
  one scan became both `Invoice 001.PDF` and `Invoice 002.PDF`.
- **Typing in a form can invert what's left out.** Leave out one file, press `w`, click on the list
  and type `Invoice`. The `i` takes that file in and leaves out all the others, and Esc doesn't
  bring them back. Tab and `i` in a pick do the same. Neither form names that key.
- **Being left out passes to the next file of that name.** Leave out `SCAN_2.PDF`, rename the rest,
  delete it and press `l`. If the program stays open, the next `SCAN_2.PDF` starts left out.
- **Accented letters sort after Z,** though NOTES.md says "as a person would". The numbers went to
  `Adam`, `Frank`, `Myers`, `Müller`, `Zoe` and `Émile` in that order. An `Éva` whose accent is a
  character of its own came after `Adam`.

### What else was tried, and held
- An error at each sync and each rename, and a full disk at each write, in a batch, an undo and a
  forget. No file was lost. A lock that the disk doesn't support, and a file that can't be looked
  up, are reported before anything moves.
- A kill at each rename of a chain of three, and then at four points of its undo: all 40 came back.
  So did the files after a kill or an error at each unlink on a disk that renames by linking.
- Ctrl-C, Ctrl-Z and SIGHUP during a slow batch, which finishes. SIGTERM during one that outlasts
  its five seconds, which undo puts back. A parked file that's given its old name by hand.
- Names with direction marks, line separators, joined emoji, a leading accent, 255 stray bytes and
  the runtime's own escape characters. Dates in 1601, in 10000 and at both ends of 64 bits.
- 50,000 files: under 0.1 s a key, even while all clash, and about 2 s each for a batch and its
  undo. A paste of 200,000 characters as the whole name of 500 files took 5 s.

Not tried: a real disk that ignores case, a real shared folder, two users and a power cut.
