// The journal, which is a hidden folder among the files, so that it goes wherever they go.
//
// A *batch* is what the user confirmed once. It has one *run* that renames its files, and one more
// for each try at undoing it. A run first parks each file under a temporary name, and only then
// gives any its new name. So a file is always under its temporary name or under one other, and the
// run's stage says which, without a write for each file.
//
// Each run has a file such as 0007-1.placing.json, which is written once and never changed. The
// stage is in its name, so that moving on to the next needs no free space.
import io
import json { Json }
import ./listing { Listing, Stamp }

pub const folder_name = ".renamer-journal"

pub type Stage =
  // Each file is at `from` or at `via`.
  | parking
  // Each file is at `via` or at `to`.
  | placing
  // Each file is at `to`.
  | done

// One file's way through a run. `original` is its name before the batch. If the run leaves it where
// it is, `from`, `via` and `to` are the same.
pub data Entry { original: Text, from: Text, via: Text, to: Text, stamp: Stamp }

// No temporary name can be mistaken for any other name in the run.
pub spec fn is_traceable(entries: [Entry], listing: Listing) -> Bool {
  every at, entry in entries {
    if entry.from == entry.to {
      entry.via == entry.from
    } else {
      every other_at, other in entries {
        listing.key(entry.via) != listing.key(other.from)
          and listing.key(entry.via) != listing.key(other.to)
          and (other_at == at or listing.key(entry.via) != listing.key(other.via))
      }
    }
  }
}

// A run lists all of its batch's files that are away from their original names, so only a batch's
// last run is ever read.
pub data Record { renamed_at: Moment, entries: List<Entry> }

pub Record is Json { is_saved = true }

pub data Heading { batch: Int, run: Int, stage: Stage = :parking }

pub data Run { heading: Heading, record: Record }

pub data Damaged { path: Text, cause: json.Error }

pub Damaged is Shown {
  fn text(self) -> LogLine { "{@path} is damaged: {@cause}" }
}

// Returns the next run of the same batch, or none if there's no number left for it.
pub fn Run.followed_by(self, take entries: List<Entry>) -> Run? {
  Run {
    heading: Heading { batch: @heading.batch, run: try @heading.run.checked_add(1) },
    record: Record { renamed_at: @record.renamed_at, entries },
  }
}

fn Heading.file_name(self) -> Text { "{@batch.zero_pad(4)}-{@run}.{@stage.name}.json" }

fn Heading.path(self) -> Text { "{folder_name}/{@file_name()}" }

pub fn Heading.parse(file_name: Str) -> Heading? {
  [numbers, stage, _] = file_name.split('.').list() else return none
  (batch, some(run)) = numbers.cut('-') else return none
  heading = Heading {
    batch: try batch.to_int(),
    run: try run.to_int(),
    stage: try Stage.from_name(stage),
  }

  if heading.file_name() == file_name { heading } else { none }
}

// Returns the last run of each batch, the newest batch first.
pub fn headings(folder: io.Folder) -> List<Heading> {
  claim if succeeds {
    every last in result { last.batch <= result[0].batch }
  }

  // No run in the journal's folder is overlooked.
  claim if succeeds {
    io.Folder.list_names(path: folder_name) failed io.Error { reason: :missing, .. }
      or any io.Folder.list_names(_, path) returned listed {
        path == folder_name
          and are_last_runs(result, listed.filter_map(name => Heading.parse(name)))
      }
  }

  names = folder.list_names(folder_name) catch io.Error { reason: :missing, .. } { return [] }
  last_runs(names.filter_map(name => Heading.parse(name)))
}

spec fn is_no_later(a: Heading, b: Heading) -> Bool {
  (a.batch, a.run, Int(a.stage)) <= (b.batch, b.run, Int(b.stage))
}

spec fn are_last_runs(lasts: [Heading], all: [Heading]) -> Bool {
  (every last in lasts { all.has(last) })
    and (every at in 1..lasts.size { lasts[at - 1].batch > lasts[at].batch })
    and every heading in all {
      any last in lasts { last.batch == heading.batch and is_no_later(heading, last) }
    }
}

fn last_runs(take found: List<Heading>) -> List<Heading> {
  claim are_last_runs(result, old found)

  found.sort_by(heading => (heading.batch, heading.run, Int(heading.stage)))
  found.reverse()
  proof first_of_each_batch(found)
  found.dedup_by(heading => heading.batch)
  found
}

proof fn first_of_each_batch(found: [Heading]) {
  require every at in 1..found.size { is_no_later(found[at], found[at - 1]) }

  spec lasts = found.deduped_by(heading => heading.batch)
  claim are_last_runs(lasts, found)
  claim if found.last() is some(oldest) {
    lasts.last() is some(last) and last.batch == oldest.batch and is_no_later(oldest, last)
  }

  if found.size > 0 { first_of_each_batch(found[..found.size - 1]) }
}

// Undo reaches back to older batches, so the run that stopped needn't be the newest batch's.
pub fn is_unfinished(folder: io.Folder) -> Bool {
  claim if succeeds {
    any headings(_) returned found {
      result == not every last in found { last.stage is :done }
    }
  }

  headings(folder).any(heading => heading.stage is not :done)
}

// Returns the last run of the newest batch that isn't wholly undone.
pub fn run_to_undo(folder: io.Folder) -> Run? {
  // The run is what its file says.
  claim if succeeds and result is some(run) {
    any io.Folder.read(_, path, _) returned saved {
      path == run.heading.path() and json.decode_saved<Record>(saved) returns run.record
    }
  }

  // Undo always has something to offer while new batches are refused.
  claim if succeeds and result is none {
    any headings(_) returned found {
      every last in found { last.stage is :done }
    }
  }

  for heading in headings(folder) {
    saved = folder.read(heading.path())
    record = json.decode_saved<Record>(saved) catch cause {
      fail Damaged { path: heading.path(), cause }
    }

    if heading.stage is not :done or record.entries.any(entry => entry.to != entry.original) {
      return Run { heading, record }
    }
  }

  none
}

// Once this returns, the run survives a power cut.
pub fn begin(folder: io.Folder, run: Run) {
  claim if succeeds { io.Folder.save_new returned _ }

  // What's saved is this run, and the save waits for the disk.
  claim before io.Folder.save_new(_, path, saved, _, is_durable) {
    path == run.heading.path()
      and saved == json.pretty(json.encode(run.record)).bytes
      and is_durable
      and io.Folder.sync(path: "") returned _
  }

  folder.make_folders(folder_name)

  // A run that was killed may have left renames that aren't on the disk yet, and this run's record
  // takes them for granted.
  folder.sync()
  folder.save_new(run.heading.path(), json.pretty(json.encode(run.record)))
}

// The renames so far have to be on the disk before the journal says that they're made.
pub fn advance(folder: io.Folder, edit heading: Heading, stage: Stage) {
  claim before io.Folder.rename_new(_, from, to, is_durable, into) {
    io.Folder.sync(path: "") returned _
      and from == (old heading).path()
      and to == Heading { ..old heading, stage }.path()
      and is_durable
      and into is none
  }

  claim if succeeds {
    io.Folder.rename_new returned _ and heading == Heading { ..old heading, stage }
  }

  next = Heading { ..heading, stage }
  folder.sync()
  folder.rename_new(heading.path(), next.path())
  heading = next
}
