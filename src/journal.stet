// The journal, which is a hidden folder among the files, so that it goes wherever they go.
//
// A *batch* is what the user confirmed once. It has one *run* that renames its files, and one more
// for each try at undoing it. A run first parks each file under a temporary name, and only then
// gives any its new name. So a file is always under its temporary name or under one other, and the
// run's stage says which, without a write for each file.
//
// Each run has a file such as 0007-1.placing.json, which is written once and never changed. The
// stage is in its name, so that moving on to the next needs no free space.
import io
import json { Json }
import ./listing { Stamp }

pub const folder_name = ".renamer-journal"

pub type Stage =
  // Each file is at `from` or at `via`.
  | parking
  // Each file is at `via` or at `to`.
  | placing
  // Each file is at `to`.
  | done

// One file's way through a run. `original` is its name before the batch. If the run leaves it where
// it is, `from`, `via` and `to` are the same.
pub data Entry { original: Text, from: Text, via: Text, to: Text, stamp: Stamp }

// A run lists all of its batch's files that are away from their original names, so only a batch's
// last run is ever read.
pub data Record { renamed_at: Moment, entries: List<Entry> }

pub Record is Json { is_saved = true }

pub data Heading { batch: Int, run: Int, stage: Stage = :parking }

pub data Run { heading: Heading, record: Record }

pub data Damaged { path: Text, cause: json.Error }

pub Damaged is Shown {
  fn text(self) -> LogLine { "{@path} is damaged: {@cause}" }
}

// Returns the next run of the same batch.
pub fn Run.followed_by(self, take entries: List<Entry>) -> Run {
  Run {
    heading: Heading { batch: @heading.batch, run: @heading.run + 1 },
    record: Record { renamed_at: @record.renamed_at, entries },
  }
}

fn Heading.file_name(self) -> Text { "{@batch.zero_pad(4)}-{@run}.{@stage.name}.json" }

fn Heading.path(self) -> Text { "{folder_name}/{@file_name()}" }

fn Heading.parse(file_name: Str) -> Heading? {
  [numbers, stage, _] = file_name.split('.').list() else return none
  (batch, some(run)) = numbers.cut('-') else return none
  heading = Heading {
    batch: try batch.to_int(),
    run: try run.to_int(),
    stage: try Stage.from_name(stage),
  }

  if heading.file_name() == file_name { heading } else { none }
}

// Returns the last run of each batch, the newest batch first.
pub fn headings(folder: io.Folder) -> List<Heading> {
  names = folder.list_names(folder_name) catch io.Error { reason: :missing, .. } { return [] }
  var found = names.filter_map(name => Heading.parse(name))
  found.sort_by(heading => (heading.batch, heading.run, Int(heading.stage)))
  found.reverse()
  found.dedup_by(heading => heading.batch)
  found
}

// Undo reaches back to older batches, so the run that stopped needn't be the newest batch's.
pub fn is_unfinished(folder: io.Folder) -> Bool {
  headings(folder).any(heading => heading.stage is not :done)
}

// Returns the last run of the newest batch that isn't wholly undone.
pub fn run_to_undo(folder: io.Folder) -> Run? {
  for heading in headings(folder) {
    saved = folder.read(heading.path())
    record = json.decode_saved<Record>(saved) catch cause {
      fail Damaged { path: heading.path(), cause }
    }

    if heading.stage is not :done or record.entries.any(entry => entry.to != entry.original) {
      return Run { heading, record }
    }
  }

  none
}

// Once this returns, the run survives a power cut.
pub fn begin(folder: io.Folder, run: Run) {
  claim if succeeds { io.Folder.save_new returned _ }

  folder.make_folders(folder_name)

  // A run that was killed may have left renames that aren't on the disk yet, and this run's record
  // takes them for granted.
  folder.sync()
  folder.save_new(run.heading.path(), json.pretty(json.encode(run.record)))
}

// The renames so far have to be on the disk before the journal says that they're made.
pub fn advance(folder: io.Folder, edit heading: Heading, stage: Stage) {
  claim before io.Folder.rename_new(_, _, _, _, _) { io.Folder.sync returned _ }

  next = Heading { ..heading, stage }
  folder.sync()
  folder.rename_new(heading.path(), next.path())
  heading = next
}
