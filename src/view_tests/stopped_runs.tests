// Opening a folder after a run has stopped, or with a damaged journal.
import system { FakeDisk }
import ../helpers { folder_with, open_folder }
import ../journal
import ../stops { end_of_parking, parked_and_synced }
import ./screen { Screen, escape, files }

with Fs, Disk, FileInfo, FileControl = FakeDisk.new()

test "after a crash it opens on undo, and renames nothing else first" {
  var crashed = Screen.of(["a", "b"])
  Disk.power_loss_after = end_of_parking(files: 2)
  crashed.run("n\rgy")
  Disk.restart(0)
  expect files() == "renaming-1-1 a=a renaming-1-2 b=b"

  var screen = Screen.of([])
  expect screen.shows("It stopped halfway.") and screen.shows("renaming-1-1 a → a")
  screen.run("{escape}n\rgy")
  expect screen.shows("Nothing can be renamed") and screen.shows("Press u")
  screen.run("\rugy")
  expect files() == "a=a b=b" and screen.shows("a → a 001")
}

test "it opens on undo too if it was killed while undoing an earlier batch" {
  var killed = Screen.of(["a", "b"])
  killed.run("n\rgy")
  killed.run(" gy")
  killed.run("ugy")
  Disk.snapshot_at = parked_and_synced(files: 2, kind: :undo)
  killed.run("ugy")
  with Fs, Disk, FileInfo, FileControl = Disk.at_snapshot() {
    expect files() == "renaming-1-1 a=a renaming-1-2 b=b"
    var screen = Screen.of([])
    expect screen.shows("batch 1") and screen.shows("It stopped halfway.")
    screen.run("{escape}n\rgy")
    expect screen.shows("Nothing can be renamed") and screen.shows("Press u")
    screen.run("\rugy")
    expect files() == "a=a b=b"
  }
}

// Earlier versions let this happen.
test "a batch on top of an unfinished one is undone first" {
  var killed = Screen.of(["a", "b"])
  Disk.snapshot_at = end_of_parking(files: 2)
  killed.run("n\rgy")
  with Fs, Disk, FileInfo, FileControl = Disk.at_snapshot() {
    folder = open_folder()
    stopped = "{journal.folder_name}/0001-1.parking.json"
    finished = "{journal.folder_name}/0001-1.done.json"
    folder.rename_new(stopped, finished)
    var careless = Screen.of([])
    careless.run("x\rgy")
    folder.rename_new(finished, stopped)
    expect files() == "enaming-1-1 a=a enaming-1-2 b=b"

    var screen = Screen.of([])
    expect screen.shows("batch 2") and screen.shows("An earlier batch stopped halfway.")
    screen.run("gy")
    screen.run("ugy")
    expect files() == "a=a b=b"
  }
}

test "a damaged journal is named, and doesn't stop new batches" {
  var screen = Screen.of(["a"])
  screen.run("n\rgy")
  open_folder().save("{journal.folder_name}/0001-1.done.json", "oops")
  screen.press("u")
  expect screen.shows("0001-1.done.json")
  screen.run("\r gy")
  expect files() == "a 001 001=a"
}

test "a damaged journal stops new batches if its run was unfinished, until it's moved away" {
  folder = folder_with(["a"])
  folder.make_folders(journal.folder_name)
  damaged = "{journal.folder_name}/0001-1.{each("parking", "placing")}.json"
  folder.save_new(damaged, "oops")
  var screen = Screen.of([])
  expect screen.shows("The journal can't be read")
  screen.run("\rn\rgy")
  expect screen.shows("Nothing can be renamed") and files() == "a=a"
  folder.rename_new(damaged, ".damaged")
  screen.run("\rlgy")
  expect files() == "a 001=a"
}
