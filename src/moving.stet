// Carries out a run: it parks each file under a temporary name, and then places each under its new
// one. Nothing else in the program renames a user's file.
part of batch

// The journal has been told that every file is parked.
spec fn is_placing() -> Bool { journal.advance(stage: :placing) returned _ }

// `typed` has the present names of the files that are to get typed ones.
fn carry_out(folder: io.Folder, run: Run, typed: Set<Text>) {
  proved require run.heading.stage is :parking

  // No file moves before the run's journal is saved.
  claim before io.Folder.rename_new(_, _, _, _, _) { journal.begin(run: run) returned _ }

  // Each move is one that the journal has, for the stage that the journal is at.
  claim before move_file(_, from, to) {
    any entry in run.record.entries {
      entry.from != entry.to
        and if is_placing() {
          from == entry.via and to == entry.to and journal.advance(stage: :done) never called
        } else {
          from == entry.from and to == entry.via and journal.advance never called
        }
    }
  }

  // No file gets its new name until each with a typed one is seen, parked, with its size and date.
  claim before journal.advance(_, _, _) {
    every entry in run.record.entries {
      entry.from == entry.to
        or not typed.has(entry.from)
        or Stamp.read(name: entry.via) returned entry.stamp
    }
  }

  // The journal goes on to the next stage only once all of this one's moves are made.
  claim before journal.advance(_, heading, stage) {
    heading == Heading { ..run.heading, stage: if is_placing() { :placing } else { :parking } }
      and stage == (if is_placing() { Stage.done } else { Stage.placing })
      and every entry in run.record.entries {
        entry.from == entry.to
          or if is_placing() {
            move_file(from: entry.via, to: entry.to) returned _
          } else {
            move_file(from: entry.from, to: entry.via) returned _
          }
      }
  }

  claim if succeeds { journal.advance(stage: :done) returned _ }
  claim if fails Stopped { has_moved_all: true, .. } { journal.advance(stage: :done) called }

  journal.begin(folder, run)
  moves = run.record.entries.filter(entry => entry.from != entry.to)
  var heading = run.heading
  {
    park(folder, moves, typed)
    check_typed_files(folder, moves, typed)
    journal.advance(folder, edit heading, :placing)
    place(folder, moves)
  } catch cause {
    fail Stopped { batch: run.heading.batch, cause }
  }

  journal.advance(folder, edit heading, :done) catch cause {
    fail Stopped { batch: run.heading.batch, cause, has_moved_all: true }
  }
}

// The first stage gives each file its temporary name.
fn park(folder: io.Folder, moves: [Entry], typed: Set<Text>) {
  for at, entry in moves {
    invariant every made in moves[..at] { move_file(from: made.from, to: made.via) returned _ }

    if typed.has(entry.from) { refuse_folder_or_link(folder, entry.from) }
    move_file(folder, entry.from, entry.via)
  }
}

// The second stage gives each file its new name.
fn place(folder: io.Folder, moves: [Entry]) {
  for at, entry in moves {
    invariant every made in moves[..at] { move_file(from: made.via, to: made.to) returned _ }

    move_file(folder, entry.via, entry.to)
  }
}

// Fails unless each file with a typed name is parked with the size and date that it was shown with.
// A file can be replaced up to the instant when it moves, so no earlier look at it is final.
fn check_typed_files(folder: io.Folder, moves: [Entry], typed: Set<Text>) {
  for at, entry in moves {
    invariant every seen in moves[..at] {
      not typed.has(seen.from) or Stamp.read(name: seen.via) returned seen.stamp
    }

    if typed.has(entry.from) and Stamp.read(folder, entry.via) != entry.stamp {
      fail changed(entry.from)
    }
  }
}

// This can't wait for `check_typed_files`, since undo wouldn't bring back a parked folder or link.
fn refuse_folder_or_link(folder: io.Folder, name: Str) {
  if folder.stat(name) is some(stat) and stat.kind is not :file { fail changed(name) }
}

fn changed(name: Str) -> io.Error { io.Error { path: name, reason: :changed } }

// `journal.advance` syncs the folder, which is much quicker than a sync for each file.
fn move_file(folder: io.Folder, from: Str, to: Str) {
  claim before io.Folder.rename_new(_, old_name, new_name, _, into) {
    old_name == from and new_name == to and into is none
  }

  claim if succeeds { io.Folder.rename_new returned _ }

  folder.rename_new(from, to, durable: false)
}
