// Carries out a run: it parks each file under a temporary name, and then places each under its new
// one. Nothing else in the program renames a user's file.
part of batch

// The journal has been told that every file is parked.
spec fn is_placing() -> Bool { journal.advance(stage: :placing) returned _ }

// `typed` has the present names of the files that are to get typed ones.
fn carry_out(folder: io.Folder, run: Run, typed: Set<Text> = Set()) {
  proved require run.heading.stage is :parking

  // No file moves before the run's journal is saved.
  claim before io.Folder.rename_new(_, _, _, _, _) { journal.begin(run: run) returned _ }

  // Each move is one that the journal has, for the stage that the journal is at.
  claim before move_file(_, from, to) {
    any entry in run.record.entries {
      entry.from != entry.to
        and if is_placing() {
          from == entry.via and to == entry.to and journal.advance(stage: :done) never called
        } else {
          from == entry.from and to == entry.via and journal.advance never called
        }
    }
  }

  // No file gets its new name until each with a typed one is seen, parked, with its size and date.
  claim before journal.advance(_, _, _) {
    every entry in run.record.entries {
      entry.from == entry.to
        or not typed.has(entry.from)
        or Stamp.read(name: entry.via) returned entry.stamp
    }
  }

  // The journal goes on to the next stage only once all of this one's moves are made.
  claim before journal.advance(_, heading, stage) {
    heading == Heading { ..run.heading, stage: if is_placing() { :placing } else { :parking } }
      and stage == (if is_placing() { Stage.done } else { Stage.placing })
      and every entry in run.record.entries {
        entry.from == entry.to
          or if is_placing() {
            move_file(from: entry.via, to: entry.to) returned _
          } else {
            move_file(from: entry.from, to: entry.via) returned _
          }
      }
  }

  claim if succeeds { journal.advance(stage: :done) returned _ }
  claim if fails Stopped { has_moved_all: true, .. } { journal.advance(stage: :done) called }

  journal.begin(folder, run)
  moves = run.record.entries.filter(entry => entry.from != entry.to)
  var heading = run.heading
  {
    for at, entry in moves {
      invariant every made in moves[..at] { move_file(from: made.from, to: made.via) returned _ }

      // Undo wouldn't bring back a folder or a link that has taken the file's place.
      if typed.has(entry.from)
          and folder.stat(entry.from) is some(stat)
          and stat.kind is not :file {
        fail changed(entry.from)
      }

      move_file(folder, entry.from, entry.via)
    }

    // A file can be replaced up to the instant when it moves, so only now is a look at it final.
    for at, entry in moves {
      invariant every seen in moves[..at] {
        not typed.has(seen.from) or Stamp.read(name: seen.via) returned seen.stamp
      }

      if typed.has(entry.from) and Stamp.read(folder, entry.via) != entry.stamp {
        fail changed(entry.from)
      }
    }

    journal.advance(folder, edit heading, :placing)
    for at, entry in moves {
      invariant every made in moves[..at] { move_file(from: made.via, to: made.to) returned _ }

      move_file(folder, entry.via, entry.to)
    }
  } catch cause {
    fail Stopped { batch: run.heading.batch, cause }
  }

  journal.advance(folder, edit heading, :done) catch cause {
    fail Stopped { batch: run.heading.batch, cause, has_moved_all: true }
  }
}

fn changed(name: Str) -> io.Error { io.Error { path: name, reason: :changed } }

// `journal.advance` syncs the folder, which is much quicker than a sync for each file.
fn move_file(folder: io.Folder, from: Str, to: Str) {
  claim before io.Folder.rename_new(_, old_name, new_name, _, into) {
    old_name == from and new_name == to and into is none
  }

  claim if succeeds { io.Folder.rename_new returned _ }

  folder.rename_new(from, to, durable: false)
}
