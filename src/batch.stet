// The three jobs that change the folder: renaming a batch, undoing one and forgetting one. Each
// locks the folder, and checks that it's still as the user saw it.
part planning, temporary_names, moving, recovery

import io
import ./journal { Entry, Heading, Record, Run, Stage }
import ./listing { File, Listing, Stamp }
import ./preview { Preview, Wish }
import ./routine { Routine }
import ./series { NewNumber }
import ./undo { Truth, Undo, is_left_by }

// Why a run didn't start. Nothing has moved.
pub table Refusal | message: Str {
  in_use          | "another renamer is at work in this folder"
  unfinished      | "the last run stopped halfway, and has to be undone first"
  folder_changed  | "the folder has changed since the preview"
  out_of_numbers  | "a file in the journal has too large a number"
}

// The run began, but didn't finish. The journal says where each file is.
pub data Stopped { batch: Int, cause: io.Error, has_moved_all: Bool = false }

// The forget failed, and so did the look at whether it took effect.
pub data MaybeForgotten { cause: io.Error }

// The run didn't finish, and its files have their old names again.
pub data RolledBack { cause: io.Error }

// What the disk said of an undo or a forget that has taken effect. One that's unconfirmed may not
// last through a power cut.
pub type Confirmation = confirmed | unconfirmed(cause: io.Error)

// The entries are for the rows that get a new name, and for no others.
spec fn follows_preview(entries: [Entry], shown: Preview) -> Bool {
  rows =
    shown.rows.filter(row => not row.wish.is_left_out and row.wish.new_name != row.wish.file.name)
  entries.size == rows.size and every at, entry in entries {
    entry.original == rows[at].wish.file.name
      and entry.from == rows[at].wish.file.name
      and entry.to == rows[at].wish.new_name
  }
}

// Each file goes back to its original name, or stays where it is if it's left out.
spec fn follows_undo(entries: [Entry], shown: Undo) -> Bool {
  entries.size == shown.strays.size and every at, stray in shown.strays {
    entries[at].original == stray.entry.original
      and entries[at].from == stray.file.name
      and entries[at].to == if stray.is_left_out { stray.file.name } else { stray.entry.original }
  }
}

// The run is the one after `last` in its batch, so it takes that one's place in the journal.
spec fn comes_after(run: Run, last: Run) -> Bool {
  run.heading.batch == last.heading.batch and run.heading.run == last.heading.run + 1
}

// The job has taken the folder's lock, and shares it with nobody.
spec fn is_locked() -> Bool { io.Folder.lock(shared: false) returned _ }

// The batch's own run has failed, so a run that starts now is the one that puts its files back. The
// claims about a new batch let that run off, and those on `roll_back` say what it does.
spec fn is_rolling_back() -> Bool { carry_out failed _ }

// Gives the files the names that `shown` has for them. If one can't be renamed, it tries to put the
// others back. `used` is what the preview was made by, and is kept for another day.
// `new_numbers` are those that its steps hand out.
pub fn rename(
  folder: io.Folder,
  shown: Preview,
  used: Routine,
  new_numbers: [NewNumber],
  now: Moment,
) {
  // `undo_restores` takes over from here.
  claim before carry_out(_, run) {
    is_rolling_back()
      or any Listing.read(_) returned listing {
        can_be_undone(run.record.entries, listing)
          and leaves_old_names_free(run.record.entries, listing)
      }
  }

  // The only run that isn't the preview's is the one that puts its files back.
  claim before carry_out(_, run) {
    if is_rolling_back() {
      any find_undo(_, _) returned some(found) { follows_undo(run.record.entries, found) }
    } else {
      follows_preview(run.record.entries, shown) and journal.is_unfinished returned false
    }
  }

  // No number is handed out that's in use in the folder, as it was read under the lock.
  claim before carry_out(_, _) {
    is_rolling_back()
      or (last Listing.read returned listing
        and not series.is_any_in_use(new_numbers, listing.names()))
  }

  // The run knows which files have typed names, and the size and date that each was shown with.
  claim before carry_out(_, run, typed) {
    is_rolling_back() or every entry in run.record.entries {
      any row in shown.rows {
        row.wish.file.name == entry.from
          and row.wish.file.stamp == entry.stamp
          and (not row.wish.is_typed or typed.has(entry.from))
      }
    }
  }

  // A new batch comes after every other, so it's the first that undo reaches, and hides none.
  claim before carry_out(_, run) {
    is_rolling_back() or any journal.headings(_) returned found {
      every last in found { last.batch < run.heading.batch }
    }
  }

  // A batch that finishes has kept its routine, wherever the program stops.
  claim before carry_out(_, run) {
    routine.keep(batch: run.heading.batch, used: used) returned _
  }

  claim if succeeds {
    any carry_out(_, run) returned _ { follows_preview(run.record.entries, shown) }
  }

  claim before Listing.read(_) { is_locked() }
  claim before journal.headings(_) { is_locked() }

  _lock = lock(folder)
  if journal.is_unfinished(folder) { fail Refusal.unfinished }

  listing = Listing.read(folder)
  if series.is_any_in_use(new_numbers, listing.names()) { fail Refusal.folder_changed }

  entries = plan(listing, requests_in(shown))
  newest = max(journal.headings(folder).first()?.batch else 0, routine.newest_batch(folder))
  batch = newest.checked_add(1) else fail Refusal.out_of_numbers
  routine.keep(folder, batch, used)
  run = Run { heading: Heading { batch, run: 1 }, record: Record { renamed_at: now, entries } }
  typed = Set.of(shown.rows.filter(row => row.wish.is_typed).map(row => row.wish.file.name))
  carry_out_or_roll_back(folder, run, typed)
}

fn carry_out_or_roll_back(folder: io.Folder, run: Run, typed: Set<Text>) {
  proved require run.heading.stage is :parking
  claim if fails RolledBack(_) { roll_back returned true }

  carry_out(folder, run, typed) catch Stopped(stopped) {
    // The user needs to hear of the first failure. If the second lasts, she meets it in undo.
    is_back = roll_back(folder, run.heading.batch) catch _ { false }
    if is_back { fail RolledBack { cause: stopped.cause } }
    fail stopped
  }
}

// Returns false, and moves nothing, if that would take a decision from the user.
fn roll_back(folder: io.Folder, batch: Int) -> Bool {
  claim before carry_out(_, run) {
    run.heading.batch == batch and any find_undo(_, _) returned some(found) {
      follows_undo(run.record.entries, found) and comes_after(run, found.run)
    }
  }

  // It says that the files are back only if every one was found and sent home.
  claim if succeeds and result {
    any find_undo(_, _) returned some(found) {
      found.gone.is_empty()
        and found.maybe_gone.is_empty()
        and (every stray in found.strays { not stray.is_left_out })
        and put_back(chosen: found) returned _
    }
  }

  listing = Listing.read(folder)
  found = find_undo(folder, listing) else return false
  if found.run.heading.batch != batch { return false }
  if not found.gone.is_empty() or not found.maybe_gone.is_empty() { return false }
  if found.strays.any(stray => stray.is_left_out) { return false }

  // If only its very last sync failed, the batch would look like one that finished and was undone.
  if found.run.heading.stage is :done { routine.withdraw(folder, batch) }
  put_back(folder, listing, found)
  true
}

// Returns what undo would do now, or none if there's nothing to undo.
pub fn find_undo(folder: io.Folder, listing: Listing) -> Undo? {
  Undo.of(try journal.run_to_undo(folder), listing)
}

// Gives their original names back to the files that `shown` doesn't leave out. The others stay in
// the journal, for another day. It takes a path, since it may have to open the folder again after a
// failed sync.
pub fn undo(path: Path, shown: Undo) -> Confirmation {
  // The only other undo that it makes is the one that finishes this, and that moves nothing.
  claim before run_undo(_, chosen) {
    if run_undo called { only_finishes(chosen, shown.run) } else { chosen == shown }
  }

  claim if succeeds { run_undo(shown: shown) returned result }

  confirmation = run_undo(io.Folder.open_to_edit(path), shown)

  // She hears of the first failure. If this fails too, the screen says that a run is unfinished.
  if confirmation is :unconfirmed(_) {
    finish_undo(io.Folder.open_to_edit(path), shown.run) catch _ {}
  }

  confirmation
}

fn run_undo(folder: io.Folder, shown: Undo) -> Confirmation {
  claim before carry_out(_, run) {
    follows_undo(run.record.entries, shown)
      and comes_after(run, shown.run)
      and journal.run_to_undo returned shown.run
  }

  // It returns only if every file has moved, and is confirmed only if the run then ended.
  claim if succeeds {
    if result is :confirmed {
      carry_out returned _
    } else {
      carry_out failed Stopped { has_moved_all: true, .. }
    }
  }

  claim before Listing.read(_) { is_locked() }
  claim before journal.headings(_) { is_locked() }

  _lock = lock(folder)
  listing = Listing.read(folder)
  fresh = find_undo(folder, listing) else fail Refusal.folder_changed
  if fresh.run != shown.run or fresh.whereabouts() != shown.whereabouts() {
    fail Refusal.folder_changed
  }

  put_back(folder, listing, shown) catch Stopped(stopped) {
    if stopped.has_moved_all { return :unconfirmed(stopped.cause) }
    fail stopped
  }

  :confirmed
}

// It's an undo of the run after `undone`, which moves no file and gives up on none.
spec fn only_finishes(chosen: Undo, undone: Run) -> Bool {
  comes_after(chosen.run, undone)
    and chosen.gone.is_empty()
    and chosen.maybe_gone.is_empty()
    and every stray in chosen.strays { stray.is_left_out }
}

// An unconfirmed undo of `undone` may have left its run unfinished, which would block new batches.
// This ends it by a run that moves nothing, unless that would give up on a file.
fn finish_undo(folder: io.Folder, undone: Run) {
  claim before run_undo(_, chosen) { only_finishes(chosen, undone) }

  var found = find_undo(folder, Listing.read(folder)) else return
  next = undone.followed_by([]) else return
  if found.run.heading != (Heading { ..next.heading, stage: :placing }) { return }
  if not found.gone.is_empty() or not found.maybe_gone.is_empty() { return }
  for edit stray in found.strays { stray.is_left_out = true }
  _ = run_undo(folder, found)
}

// Leaves the batch's files as they are for good, so that undo can reach the batch before it.
pub fn forget(folder: io.Folder, shown: Run) -> Confirmation {
  claim before journal.begin(_, run) {
    run.record.entries.is_empty()
      and run.heading.stage is :done
      and comes_after(run, shown)
      and journal.run_to_undo returned shown
      and shown.heading.stage is :done
      and is_locked()
  }

  claim before journal.headings(_) { is_locked() }

  _lock = lock(folder)
  if journal.run_to_undo(folder) != shown { fail Refusal.folder_changed }
  if shown.heading.stage is not :done { fail Refusal.unfinished }

  // Its run is saved as done, so no stop can leave the batch half forgotten.
  var next = shown.followed_by([]) else fail Refusal.out_of_numbers
  next.heading.stage = :done
  journal.begin(folder, next) catch cause {
    lasts = journal.headings(folder) catch _ { fail MaybeForgotten { cause } }
    if lasts.has(next.heading) { return :unconfirmed(cause) }
    fail cause
  }

  :confirmed
}

fn put_back(folder: io.Folder, listing: Listing, chosen: Undo) {
  claim before carry_out(_, run) {
    follows_undo(run.record.entries, chosen) and comes_after(run, chosen.run)
  }

  claim if succeeds { carry_out returned _ }

  entries = plan(listing, requests_for(chosen))
  next = chosen.run.followed_by(entries) else fail Refusal.out_of_numbers
  carry_out(folder, next, typed: Set())
}

fn lock(folder: io.Folder) -> io.Lock {
  folder.lock(wait: 0s) catch io.Error { reason: :busy, .. } { fail Refusal.in_use }
}
