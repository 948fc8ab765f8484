# Careful Batch Renamer

A full-screen terminal program that renames the files in a folder by a stack of steps. It shows
every new name, clash and swap before anything moves, and keeps a journal so that a batch can be
undone another day, even if it stopped halfway.

    stet build
    tmp/main FOLDER

To turn `SCAN_1.PDF`, `SCAN_2.PDF` … into `Invoice 001.PDF`, `Invoice 002.PDF` …, press `w`, type
`Invoice` and press Enter, press `n` and Enter, and then `g` and `y`. To undo it: `u`, `g`, `y`.

To add new scans to a folder that's already tidy, first press `/`, type `scan` and press Enter, and
set the number step's "Go on" to yes. On later days, `s`, `g` and `y` do it all again.

## Keys
| Key | What it does |
|-|-|
| `r` `w` `a` `x` `c` `n` | Add a step: replace text, set the whole name, add text, cut characters, change case, number |
| Tab, arrows | Go between the steps and the files, and through them |
| Enter, Space, `[` `]`, `d` | On a step: edit it, switch it on or off, move it up or down, delete it |
| Space, `i` | On a file: leave it out or take it in, or do that to every picked file |
| Enter | On a file: type its name. Enter keeps it, and Esc brings back the one before |
| `/` | Pick files by name. Enter keeps the pick, and Esc brings back the one before |
| `s` | Same as last time: bring back the steps, order and pick of the last finished batch |
| `o` | Order the files, and so their numbers, by name or by date, in either direction |
| `p` | Go to the next red file |
| `g` | Go ahead, after asking |
| `u` | Preview the undo of the latest batch. There `g` does it, `f` forgets the batch, and Esc goes back |
| `l` | Look at the folder again |
| `q` | Quit |

While a step's form, the pick or a file's name is open, the keys go to it alone, and Tab goes round
its fields.

`→` is a plain rename, `⇄` a swap, and `↪` takes a name that another file is giving up. A red `✗`
is a clash, an impossible name, or a file whose present name undo couldn't tell from another's, and
blocks the whole batch. In an undo, `?` is a missing file. Bring it back and press `l` before you go
on, since it can't be put back later.

## Picking files
A pick such as `scan` lists the files that have it anywhere in their names, ignoring case. One with
a `*`, such as `*.pdf`, has to match the whole name, and each `*` stands for any characters or none.
The other files keep their names, which stay taken. Undo ignores the pick, and a finished batch
clears it.

## Typing one file's name
Enter on a file lets you type its name, without the extension. It gets just that text and its
present extension, whatever the steps are, and its row says "typed". It uses no number, and its new
name counts in a series. Empty the line to leave the file to the steps again.

Typed names are dropped once a batch or an undo finishes. Only if `s` finds the very files that the
last batch listed, as it does after undoing it, do they get that batch's typed names again.

## Numbers that go on
With "Go on", a file's *series* is its name as the earlier steps leave it, such as `Invoice`. Any
name in the folder that's this text with a number, joined as the step would join them, is in the
series, whatever its case or extension. That includes subfolders, and files that aren't picked or
are left out. A file that's in its own series already keeps its number. The others follow the
series' highest number, or start at "First number" if that's greater. Gaps aren't filled.

If one of the new numbers has come into use in its series by the time you say yes, nothing is
renamed, and the preview is refreshed.

## The journal
It's in `.renamer-journal`, inside the folder, as one JSON file for each run. A run saves its
journal, moves each file to a name such as `renaming-1-7 SCAN_7.PDF`, and only then to its new
name. If it's interrupted, open the folder again: the program starts on the undo screen.

A batch's steps, order and pick are there too, in a file such as `0007.steps.json`, along with its
typed names. They stay when the batch is undone or forgotten, and undo doesn't need them.

## Limits
- Steps after one that goes on don't affect its series. If they turn `Invoice 001` into
  `Invoice 001 paid`, the next batch won't see that number, so put the number step last.
- Whether a number is in use is judged when you say yes. A file that arrives with it after that,
  while the batch is running, stops the batch only if it has the very same name.
- A number in a series has at most 15 digits, apart from leading zeros. A series runs on past
  999,999,999,999,999, but later batches don't see those longer numbers, and may give them again.
- A file that was edited or replaced after its batch starts left out of an undo, since the program
  can't tell which happened. Space takes it in.
- A file that's edited or replaced after you type its name is marked "changed", and the steps name
  it until you type its name again. If that happens during the batch, before the file has left its
  old name, the batch is put back. A replacement with the same size and date isn't noticed once
  you've had the last look, and gets the typed name.
- A file with the same name, size and date as one with a typed name is told from it only by its
  inode, the disk's own number for it, at `l` or another look at the folder. That doesn't work if it
  got the inode of a deleted file, or if every inode is new, as on a memory stick that was plugged
  in again. `s` notices only if the first file is still in the folder, unedited.
- Subfolders, links and hidden files aren't renamed, and their names are taken.
- Only one computer may rename in a folder at a time. On a shared folder, the lock may keep out only
  the renamers on the same computer.
- Undo doesn't read contents. It knows a file by its name, size and date, so two with one size and
  date that are swapped by hand get each other's old names.
- Undo needs a little free space, for its own journal.
- On every disk, a new name can't end in a dot or a space, or have a control character or any of
  `\ : * ? " < > |`, since a memory stick wouldn't keep it. Other rules of a disk, such as Windows'
  reserved names, aren't checked.

## What's proved
Reading the folder, and finding out which names the disk treats as one, are only tested.

What's proved about the preview, typed names and numbers holds for the folder as it was at the last
look. When you say yes, the files' names, sizes and dates are checked again, and so are the new
numbers. Inodes aren't, so if a file with a typed name may have been replaced, press `l` first.

**Nothing is overwritten.** The only calls that change the disk make a folder, save a new file or
rename one, and each is the kind that fails if the name is taken.

**The preview is true.**
- It's given each picked file once, and a file that's left out keeps its present name in it.
- A file that isn't picked has no row, and any file that would take its name is marked as a problem.
  Which names a pick matches is only tested.
- It marks as a problem every file that would land on a name that something else will have, and
  every clash that it reports is real.
- A file that's to get a new name is marked as a problem if undo would take its present name for
  another in the folder, and that other name is given. No other file is marked for that.
- A swap really trades names with another file, and a chain takes a name that another gives up for
  a different one. A plain rename only respells the file's own name, or takes one that nothing has.
- A new name is marked as impossible just if it's empty, starts with a dot, has a slash or a NUL, is
  over 255 bytes, has stray bytes that wouldn't read back as written, ends in a dot or a space, or
  has a control character or any of `\ : * ? " < > |`. The flaw that's given is one that it has. A
  file that keeps its name is never marked so.
- An old name that undo gives back is held to none of those rules but the ones that every listed
  name meets: it isn't empty or hidden, has no slash or NUL, and reads back as written.

The proof stops at the preview's rows. That the screen draws them, and that the keys hand over the
undo that's shown, is only tested.

**A typed name is exact, and stays with its file.**
- A picked file that isn't left out gets just the text that's typed for it, with its extension,
  whatever the steps are.
- The text goes only to a file with the same name, size and date. That it goes to the very same file
  is proved only in part, and Limits says when another can pass for it.
- No file of a batch gets its new name until each that's renamed by a typed name has left its old
  one, and been seen under its temporary name with the size and date that the preview had.

These are only tested: which part of a name is its extension, that Enter types for the selected
file, when typed names are kept, dropped, brought back or moved to a new inode, and that a batch is
put back if such a file has changed.

**A run does what was previewed.**
- Its plan has exactly the preview's names. It's checked again after the folder is locked and read,
  never sends two files to one name, and moves no file whose size or date had changed by then. A
  batch with nothing red passes that check, if the folder is as it was listed.
- That plan is what's saved in the journal, and no file moves until the save has reached the disk.
- A run has two stages: to the temporary names, and then to the new ones. Every move is one that the
  journal has for the present stage. A stage ends only once all of its moves are made and on the
  disk, and a run that reports success has made them all.
- No file of a batch moves until its steps, order and pick are saved.
- No batch starts while the journal shows any batch's last run as unfinished.
- A job takes the lock before it lists the folder or the journal.
- A failed batch counts as put back only if undo found all of its files, and its run for those that
  had moved succeeded.

The proof stops at the calls to the disk. These are only tested: that a journal's file name and JSON
read back as they were written, that the lock keeps other renamers out until the run ends, and that
a good batch meets no other refusal.

**Numbers that go on aren't reused.**
- A file that's found in its own series keeps its number.
- Any other gets a number above all that were found in its series, and above those given to the
  files before it there. It's at least "First number".
- No batch starts if one of its new numbers is found in its series, once the folder is locked and
  read again.

These are only tested: finding the series and numbers in present and typed names, writing the number
into the new name, that the numbers which are checked again are the ones that were written, and that
no number is skipped. Limits says which numbers aren't found.

**Undo can put everything back** (src/recovery.stet). Whichever of a stage's moves were made, undo
finds each file, even if it has been edited or others have arrived. With every file taken in, its
plan is accepted and sends each to its old name. The same holds if that undo stops in its turn. The
proof assumes that:
- a stop leaves each file under just one name, either from before its move or after it. That's up
  to the disk, and the tests check it on a fake one.
- nobody has moved or deleted the files since.
- nothing else has taken an old name or a temporary name. A taken old name is a clash, as usual.
- if a file has been edited under its temporary name, no newcomer under its old or new name has its
  earlier size and date.
- the old names are ones that a listed file can have.

It's about one run at a time. Going back through several batches is only tested.

**Undo overlooks no file.** Whatever has become of the folder, each file of a run is found, or is
listed as missing or maybe missing, or else has its old name as far as names, sizes and dates can
tell. That the screen warns of the missing ones before undoing is only tested.

**Trying again keeps to its batch.** However an undo or a forget ends, the undo screen is then
closed or on the same batch. That the message says truly whether it took effect is only tested.

## What's checked at run time
Every plan checks that its temporary names differ from each other and from its other names, and
panics before anything moves if they don't. The proof about undo rests on that check.

## What's only tested
- What the steps do to a name, the order of the files, the screen and the keys. That includes room
  for two files from 80 columns by 16 rows, and for the whole new name from 80 by 24.
- Picks, series and typed names, against slow models.
- That `s` gives the last finished batch's preview, and that a batch counts for it only if it
  finished, with a kill, a power cut or a disk error at every point.
- Whole histories of a folder, on a fake disk. Drawn batches are renamed, undone in whole or in part
  and forgotten, with a power cut, a kill or a disk error at any point, while files arrive and are
  edited. The disk may ignore case, or rename by linking. Other tests stop one batch at every point,
  and its undo too.
- That a changed file is refused or doubted, that a damaged journal is reported, and that the undo
  screen keeps the user's choices when it's refreshed, while files come and go.
- That no key in a form reaches the list, and what the mouse does there.
- A script kills the built program during a batch of 20,000 files, and while it undoes an older one.

Refusing to overwrite is up to the disk. A few, such as some shared folders, can't check a name and
rename in one step, so there a file that another program creates in that instant could be replaced.
One that renames by linking can lose a save to the old name in that instant.

## The code
| In src/ | What it has |
|-|-|
| steps, series, pick, typed, recipe | What the steps do, which files are picked, and which name each is to get |
| listing, clashes, preview | What the folder holds, and what would become of each file |
| journal, undo, batch | The journal, finding files by it, and the runs that move them |
| routine | The steps, order, pick and typed names that each batch keeps |
| recovery | The proof that undo can put everything back |
| app, view, step_form, file_table, main | The interface |
