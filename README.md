# Careful Batch Renamer

A full-screen terminal program that renames the files in a folder by a stack of steps. It shows
every new name, clash and swap before anything moves, and keeps a journal so that a batch can be
undone another day, even if it stopped halfway.

    stet build
    tmp/main FOLDER

To turn `SCAN_1.PDF`, `SCAN_2.PDF` … into `Invoice 001.PDF`, `Invoice 002.PDF` …, press `w`, type
`Invoice` and press Enter, press `n` and Enter, and then `g` and `y`. To undo it: `u`, `g`, `y`.

## Keys
| Key | What it does |
|-|-|
| `r` `w` `a` `x` `c` `n` | Add a step: replace text, set the whole name, add text, cut characters, change case, number |
| Tab, arrows | Go between the steps and the files, and through them |
| Enter, Space, `[` `]`, `d` | On a step: edit it, switch it on or off, move it up or down, delete it |
| Space, `i` | On a file: leave it out or take it in, or do that to every file |
| `o` | Order the files, and so their numbers, by name or by date, in either direction |
| `p` | Go to the next red file |
| `g` | Go ahead, after asking |
| `u` | Preview the undo of the latest batch. There `g` does it, `f` forgets the batch, and Esc goes back |
| `l` | Look at the folder again |
| `q` | Quit |

`→` is a plain rename, `⇄` a swap, and `↪` takes a name that another file is giving up. A red `✗`
is a clash or an impossible name, and blocks the whole batch.

## The journal
It's in `.renamer-journal`, inside the folder, as one JSON file for each run. A run saves its
journal, moves each file to a name such as `renaming-1-7 SCAN_7.PDF`, and only then to its new
name. If it's interrupted, open the folder again: the program starts on the undo screen.

## What's proved
- The only calls that change the disk make a folder, save a new file or rename one, and each is
  the kind that fails if the name is taken. Nothing replaces or deletes a file.
- No file is moved before its run's journal has been saved.
- The preview marks as a problem every file that would land on a name that something else will
  have, and every clash that it reports is real. That takes as given which names the disk treats as
  one, which is only tested.
- The preview gives a file that's left out of a batch its present name.
- Clashes are checked again at the start of every run, against the folder as it is then, so a run's
  plan never sends two files to one name. The plan has exactly the names that it was asked for.

## What's only tested
- What the steps do to a name, the marks for swaps and chains, the screen and the keys.
- That a run carries out its plan, and that undo puts everything back. The tests cut the power, kill
  the program and fail the disk at each point of a run, and stop its undo too. A script kills the
  built program during a batch of 20,000 files.

Refusing to overwrite is up to the disk. A few, such as some shared folders, can't check a name and
rename in one step, so there a file that another program creates in that instant could be replaced.

## The code
| In src/ | What it has |
|-|-|
| steps, recipe | What the steps do, and which name each file is to get |
| listing, clashes, preview | What the folder holds, and what would become of each file |
| journal, undo, batch | The journal, finding files by it, and the runs that move them |
| app, view, step_form, file_table, main | The interface |
