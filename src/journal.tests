import system { FakeDisk }
import ./helpers { open_folder, stamp_of }

with Fs, Disk, FileInfo, FileControl = FakeDisk.new()

// A run that leaves the file that was called "a" at `to`.
fn run_of(batch: Int, run: Int, to: Str) -> Run {
  stamp = stamp_of(size: 1, time: 5, nanos: 6)
  entry = Entry { original: "a", from: "a", via: "parked", to, stamp }
  Run {
    heading: Heading { batch, run },
    record: Record { renamed_at: Moment.epoch(), entries: [entry] },
  }
}

fn finish(folder: io.Folder, take run: Run) -> Run {
  begin(folder, run)
  advance(folder, edit run.heading, :done)
  run
}

test "a run reads back after a power cut, whatever its names" (name: List<u8>) {
  run = run_of(1, 1, system.decode_file_name(name))
  begin(open_folder(), run)
  Disk.restart(0)
  expect run_to_undo(open_folder()) == run
}

test "a run reads back whatever its numbers, its stage and its files' sizes and dates" (
  batch: u32,
  number: u32,
  size: Size,
  seconds: Int,
  nanos: u32,
) {
  var run = run_of(batch, number, "b")
  run.heading.stage = each(Stage.all)
  run.record.entries[0].stamp = stamp_of(size, seconds, nanos % 1_000_000_000)
  begin(open_folder(), run)
  expect run_to_undo(open_folder()) == run
}

test "batches are undone newest first, and a finished undo uncovers the one before" {
  folder = open_folder()
  expect run_to_undo(folder) is none
  earlier = finish(folder, run_of(9_999, 1, "b"))
  later = finish(folder, run_of(10_000, 9, "c"))
  expect run_to_undo(folder) == later

  var undo = run_of(10_000, 10, "a")
  begin(folder, undo)
  expect run_to_undo(folder) == undo
  advance(folder, edit undo.heading, :done)
  expect run_to_undo(folder) == earlier
}

test "other files in the journal's folder are ignored" {
  folder = open_folder()
  run = finish(folder, run_of(1, 1, "b"))
  for name in [".DS_Store", "0002-1.done.bak", "2-1.done.json", "0002-1.done (copy).json"] {
    folder.save_new("{folder_name}/{name}", "")
  }

  expect headings(folder) == [run.heading]
}

test "a damaged journal is reported, and not skipped" {
  folder = open_folder()
  _ = finish(folder, run_of(1, 1, "b"))
  folder.save_new("{folder_name}/0002-1.done.json", "\{")
  expect run_to_undo(folder) fails Damaged { path: ".renamer-journal/0002-1.done.json", .. }
}
