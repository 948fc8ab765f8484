import system { FakeDisk, FileTime }
import ./helpers { open_folder }

with Fs, Disk, FileInfo, FileControl = FakeDisk.new()

test "any routine reads back after a power cut, once its batch has finished" (
  drawn: Routine,
  batch: u32,
) {
  // A FileTime's fields are drawn freely, but a real one has less than a second of nanoseconds.
  var used = drawn
  for edit typed in used.typed {
    edit time = typed.file.stamp.modified
    time = FileTime.from_seconds(time.seconds, time.subsecond_nanos.floor_mod(1_000_000_000))
  }

  keep(open_folder(), batch, used)
  Disk.restart(0)
  folder = open_folder()
  expect latest(folder) is none and newest_batch(folder) == batch
  folder.save_new("{folder_name}/{batch.zero_pad(4)}-1.done.json", "")
  expect latest(folder) == used
}

test "the last finished batch is the highest whose first run is done" {
  expect last_finished(["10000-1.done.json", "10000-2.parking.json", "9999-1.done.json"]) == 10_000
  expect last_finished(["0001-1.done.json", "0002-1.placing.json", "0002-2.done.json"]) == 1
}

test "a routine from before names could be typed still reads" {
  folder = open_folder()
  folder.make_folders(folder_name)
  folder.save_new("{folder_name}/0001.steps.json", `{"steps": [], "order": "name", "pick": "a"}`)
  folder.save_new("{folder_name}/0001-1.done.json", "")
  expect latest(folder) == Routine { steps: [], order: :name, pick: "a" }
}
