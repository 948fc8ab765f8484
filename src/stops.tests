// Names the points at which tests stop a job. Each is a count of changes to the disk since the job
// began, for the fake disk's `snapshot_at`, `power_loss_after` or `failing_changes`. They don't fit
// a disk that renames by linking, which makes more changes.
import system { FakeDisk }
import ./helpers { add_files, folder_with, open_folder, rename_as, undo_last }
import ./journal { Stage }
import ./listing { Listing }

with Fs, Disk, FileInfo, FileControl = FakeDisk.new()

// A batch's routine is in the journal's folder, and its run hasn't begun.
pub const routine_saved = 6

// The first batch also has to make the journal's folder.
pub table RunKind | start: Int {
  first_batch     | routine_saved + 1
  later_batch     | routine_saved
  undo            | 0
}

const changes_to_begin = 7

// To go on to its next stage, the journal syncs twice, renames its file and syncs again.
const changes_to_advance = 4

// This many files have just got their temporary names.
pub fn after_parking(files: Int, kind: RunKind = :first_batch) -> Int {
  kind.start + changes_to_begin + files
}

// All of the run's files have their temporary names, and would keep them through a power cut.
pub fn parked_and_synced(files: Int, kind: RunKind = :first_batch) -> Int {
  after_parking(files, kind) + 1
}

// All have their temporary names, and the next change takes the journal out of its first stage.
pub fn end_of_parking(files: Int, kind: RunKind = :first_batch) -> Int {
  after_parking(files, kind) + 2
}

// The journal is at its second stage. `placed` files have their new names, and the rest are parked.
pub fn after_placing(placed: Int, of: Int, kind: RunKind = :first_batch) -> Int {
  after_parking(of, kind) + changes_to_advance + placed
}

// The run has made its last change, which is a sync.
pub fn end_of_run(files: Int, kind: RunKind = :first_batch) -> Int {
  after_placing(files, files, kind) + changes_to_advance
}

test "each stop is where its name says" {
  kind = each(RunKind.all)
  parked = "renaming renaming"
  (stop, names, stage) = each(
    (after_parking(0, kind), "a b", Stage.parking),
    (after_parking(1, kind), "b renaming", Stage.parking),
    (parked_and_synced(2, kind), parked, Stage.parking),
    (end_of_parking(2, kind), parked, Stage.parking),
    (end_of_parking(2, kind) + 1, parked, Stage.placing),
    (after_placing(0, 2, kind), parked, Stage.placing),
    (after_placing(1, 2, kind), "renaming x", Stage.placing),
  )

  // Whatever its kind, the run takes a to x and b to y.
  folder = if kind is :first_batch { folder_with(["a", "b"]) } else { folder_with(["x", "y"]) }
  if kind is not :first_batch { rename_as(folder, "x>a y>b") }

  start = Disk.changes_tried
  Disk.snapshot_at = stop
  if kind is :undo { undo_last(folder) } else { rename_as(folder, "a>x b>y") }
  expect Disk.changes_tried - start == end_of_run(2, kind)
  with Fs, Disk, FileInfo, FileControl = Disk.at_snapshot() {
    stopped = open_folder()
    expect Listing.read(stopped).files.map(file => copy file.name.cut('-').0).join(" ") == names
    expect journal.headings(stopped)[0].stage == stage
  }
}
