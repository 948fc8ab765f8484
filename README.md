# Careful Batch Renamer

This is a full-screen terminal program for tidying a folder of badly named files, such as scans. You
stack up steps, such as replacing text or adding numbers, and it shows every new name, clash and
swap before anything moves. The files that you rename in one go are a *batch*. The program keeps a
journal, so that a batch can be undone another day, even if it stopped halfway.

## Try it
From the top of this project, build the program, make a small folder and open it:

    stet build
    mkdir tmp/scans
    touch tmp/scans/SCAN_1.PDF tmp/scans/SCAN_2.PDF tmp/scans/SCAN_3.PDF
    tmp/main tmp/scans

1. Press `w`, type `Invoice` and press Enter. The files turn red, since all three would have one
   name.
2. Press `n` and Enter to number them. The new names are now `Invoice 001.PDF` to `Invoice 003.PDF`.
3. Press `g` and then `y`. The program says "Renamed 3 files."
4. To undo the batch, press `u`, `g` and `y`. It says "Put back 3 files."
5. Press `q` to quit.

To add new scans to a folder that's already tidy, first press `/`, type `scan` and press Enter, and
set the number step's "Go on" to yes. On later days, `s`, `g` and `y` do it all again.

## Keys
| Key | What it does |
|-|-|
| `r` `w` `a` `x` `c` `n` | Add a step: replace text, set the whole name, add text, cut characters, change case, number |
| Tab, arrows | Go between the steps and the files, and through them |
| Enter, Space, `[` `]`, `d` | On a step: edit it, switch it on or off, move it up or down, delete it |
| Space, `i` | On a file: leave it out or take it in, or do that to every picked file |
| Enter | On a file: type its name. Enter keeps it, and Esc brings back the one before |
| `/` | Pick files by name. Enter keeps the pick, and Esc brings back the one before |
| `s` | Same as last time: bring back the steps, order and pick of the last finished batch |
| `o` | Order the files, and so their numbers, by name or by date, in either direction |
| `p` | Go to the next red file |
| `g` | Go ahead, after asking |
| `u` | Preview the undo of the latest batch. There `g` does it, `f` forgets the batch, and Esc goes back |
| `l` | Look at the folder again |
| `q` | Quit |

While a step's form, the pick or a file's name is open, the keys go to it alone, and Tab goes round
its fields.

`→` is a plain rename, `⇄` a swap, and `↪` takes a name that another file is giving up. A red `✗`
is a clash, an impossible name, or a file whose present name undo couldn't tell from another's, and
blocks the whole batch. In an undo, `?` is a missing file. Bring it back and press `l` before you go
on, since it can't be put back later.

## Picking files
A pick such as `scan` lists the files that have it anywhere in their names, ignoring case. One with
a `*`, such as `*.pdf`, has to match the whole name, and each `*` stands for any characters or none.
The other files keep their names, which stay taken. Undo ignores the pick, and a finished batch
clears it.

## Typing one file's name
Enter on a file lets you type its name, without the extension. It gets just that text and its
present extension, whatever the steps are, and its row says "typed". It uses no number, and its new
name counts in a series. Empty the line to leave the file to the steps again.

Typed names last until a batch or an undo finishes. Only if `s` finds the very files that the last
batch listed, as it does after undoing it, do they get that batch's typed names again.

## Numbers that go on
With "Go on", a file's *series* is its name as the earlier steps leave it, such as `Invoice`. Any
name in the folder that's this text with a number, joined as the step would join them, is in the
series, whatever its case or extension. That includes subfolders, and files that aren't picked or
are left out. A file that's in its own series already keeps its number. The others follow the
series' highest number, or start at "First number" if that's greater. Gaps aren't filled.

If one of the new numbers has come into use in its series by the time you say yes, nothing is
renamed, and the preview is refreshed.

## The journal
The journal is in `.renamer-journal`, inside the folder. It has one JSON file for each *run*, which
is one try at renaming a batch or at undoing it. A run saves that file, moves each of your files to a
temporary name such as `renaming-1-7 SCAN_7.PDF`, and only then moves each to its new name. If it's
interrupted, open the folder again, and the program starts on the undo screen.

A batch's steps, order and pick are there too, in a file such as `0007.steps.json`, along with its
typed names. They stay when the batch is undone or forgotten, and undo doesn't need them.

## Limits
**Files and names**
- Subfolders, links and hidden files aren't renamed, and their names are taken.
- On every disk, a new name can't end in a dot or a space, or have a control character or any of
  `\ : * ? " < > |`, since a memory stick wouldn't keep it. Other rules of a disk, such as Windows'
  reserved names, aren't checked.
- Accented letters, as in `Émile`, sort after Z.
- Being left out passes to the next file of that name while the program stays open.

**Numbers that go on**
- Steps after one that goes on don't affect its series. If they turn `Invoice 001` into
  `Invoice 001 paid`, the next batch won't see that number, so put the number step last.
- Whether a number is in use is judged when you say yes. A file that arrives with it after that,
  while the batch is running, stops the batch only if it has the very same name.
- A number in a series has at most 15 digits, apart from leading zeros. A series runs on past
  999,999,999,999,999, but later batches don't see those longer numbers, and may give them again.

**Typed names**
- A batch of typed names alone becomes "last time", so `s` then brings back no working steps and no
  pick.
- The undo that clears up a failed batch drops typed names, as any undo does.
- If a file is edited or replaced after you type its name, the steps name it until you type its name
  again. Only its row says so, with the mark "changed". If that happens during the batch, before the
  file has left its old name, the batch is put back.
- A replacement with the same name, size and date is told from the first file only by its inode,
  which is the disk's own number for it. Inodes aren't checked when you say yes, so press `l` first
  if the file may have been replaced. Even that doesn't work if it got the inode of a deleted file,
  or if every inode is new, as on a memory stick that was plugged in again. `s` notices only if the
  first file is still in the folder, unedited.

**Undo**
- Undo doesn't read contents. It knows a file by its name, size and date, so it takes a replacement
  with all three for the file itself. Two files with one size and date that are swapped by hand get
  each other's old names.
- A file that was edited or replaced after its batch starts left out of an undo, since the program
  can't tell which happened. Space takes it in.
- Undo needs a little free space, for its own journal.
- If the disk fails again while a failed batch is put back, the message may say "stopped halfway"
  though the files are back.

**Shared folders**
- A batch that another renamer is still running is shown as stopped halfway.
- Only one computer may rename in a folder at a time. The program locks the folder, but that may
  keep out only the renamers on the same computer.
- Refusing to overwrite is up to the disk. A few, such as some shared folders, can't check a name
  and rename in one step, so there a file that another program creates in that instant could be
  replaced.
- A disk that renames by linking, such as NFS, can lose a save to the old name in that instant. A
  crash there can also leave one file with a spare `renaming-…` name beside its real one. The
  program never deletes that name, and it can be picked and numbered as a scan.

## What's proved
`stet prove` shows that these hold for every input. The proofs stop at the calls to the disk, which
are trusted to do what they say. Those about the preview hold for the folder as it was last read.

- **Nothing is overwritten.** The program changes the disk only by making a folder, saving a new
  file or renaming one, and always by a call that refuses to replace what's there.
- **The preview's marks are true.** A file is marked as a problem if it would get an impossible
  name, or one that something else will have. Every clash, swap and chain that's marked is real. A
  file that's left out or isn't picked gets no new name.
- **A batch does what was previewed.** It uses exactly the preview's names, and reports success only
  once all of its files have moved. First it locks the folder and reads it again, and it doesn't
  start if there's a clash by then, or if one of its files has another size or date. A preview with
  no problem passes that check if the folder is unchanged.
- **The journal comes first.** No file moves until the journal that lists the move is on the disk,
  and no batch starts while the journal shows any batch's last run as unfinished.
- **A typed name is exact.** A picked file that isn't left out gets just the text that was typed for
  it, with its extension. That text goes only to a file with the same name, size and date.
- **Numbers that go on aren't reused.** A file that's found in its series keeps its number. Any
  other gets one above all that were found or given there, and the batch doesn't start if that
  number is found there when the folder is read again.
- **Undo can put everything back,** wherever a run stopped, even if that run was itself an undo. The
  proof is about one run, with every file taken in. It assumes that the stop left each file under
  just one name, and that none has been moved or deleted since. It also assumes that the old names
  are possible ones, that nothing else has taken an old or a temporary name, and that no newcomer
  passes for an edited file by having its earlier size and date.
- **Undo overlooks no file.** Each file of a run is found, or is listed as missing or maybe missing,
  or already had its old name as far as the journal, sizes and dates can tell.
- **Trying again keeps to its batch.** However an undo or a forget ends, the undo screen is then
  closed or on the same batch.

One thing is checked on every run instead: that its temporary names differ from each other and from
its other names. If they don't, it panics before anything moves. The proof about undo rests on that.

## What's only tested
Everything else is only tested, by `stet test --scripts`. That includes:

- The screen, the keys and the mouse, and that the warnings and messages are true.
- What the steps do to a name, which part of it is the extension, the order of the files, and which
  names a pick matches.
- Finding the numbers of a series in names, writing the new ones into names, and that those are the
  ones that are checked again.
- When typed names are kept, dropped or brought back, and that `s` gives the last batch's preview.
- Reading the folder, finding out which names the disk treats as one, reading the journal back, and
  that the lock keeps other renamers out.
- That a good batch meets no other refusal, that a failed one is put back, and that undo goes back
  through several batches.

Most tests use a fake disk, where they cut the power, kill the program or fail a call at each point
of a run. A script also kills the built program during a batch of 20,000 files, and during an undo.

## The code
| In src/ | What it has |
|-|-|
| steps, series, pick, typed, recipe | What the steps do, which files are picked, and which name each is to get |
| listing, clashes, preview | What the folder holds, and what would become of each file |
| batch | The three *jobs* that a user can confirm: renaming a batch, undoing one and forgetting one |
| planning, temporary_names | A run's *plan*, which lists each file's present, temporary and new name |
| moving | The two stages in which a run moves its files |
| journal, undo | The journal, and finding files by it |
| routine | The steps, order, pick and typed names that each batch keeps |
| recovery | The proof that undo can put everything back |
| app, view, step_form, file_table, main | The interface |
| NAME.tests | The tests of the module with that name |
| view_tests/ | The tests that press keys, with a file for each subject and their helpers in screen.tests |
| histories.tests | Random histories of a folder, with batches, undos and crashes |
| helpers.tests, stops.tests | The tests' shared helpers, and the points at which they stop a run |

test/run.py is the script that types into the built program, on a real terminal and disk.
