import system { FakeDisk }
import ./helpers { contents, folder_with, preview_of }

with Fs, Disk, FileInfo, FileControl = FakeDisk.new()

fn rename_as(folder: io.Folder, renames: Str) {
  rename(folder, preview_of(folder, renames), Moment.epoch())
}

test "swaps, chains and rings go through, and survive a power cut" {
  Fs.supports_new_renames = each(true, false)
  folder = folder_with(["a", "b", "c", "d", "e", "f", "g", "h"])
  rename_as(folder, "a>b b>a c>d d>z e>f f>g g>e h>h")
  Disk.restart(0)
  expect contents(folder_with([])) == "a=b b=a d=c e=g f=e g=f h=h z=d"
}

test "a name can change just its case on a disk that ignores case" {
  Fs.ignores_case = true
  folder = folder_with(["a", "b", "c"])
  rename_as(folder, "a>A b>C c>B")
  expect contents(folder) == "A=a B=c C=b"
}

test "temporary names keep clear of real ones" {
  folder = folder_with(["a", "b", "renaming-1-1 a"])
  var wishes = preview_of(folder, "a>x b>y").rows.map(row => row.wish)
  wishes[0].new_name = "renaming-2-2 b"
  rename(folder, Preview.of(Listing.read(folder), wishes), Moment.epoch())
  expect contents(folder) == "renaming-1-1 a=renaming-1-1 a renaming-2-2 b=a y=b"
}

test "the longest names can be swapped" {
  folder = folder_with([])
  (first, second) = ("é".repeat(127) + "1", "x".repeat(255))
  for name in [first, second] { folder.create_new(name, replacing: none).add(name) }
  rename_as(folder, "{first}>{second} {second}>{first}")
  expect folder.read_text(first) == second and folder.read_text(second) == first
}

test "a batch with a clash is refused before anything is written" {
  folder = folder_with(["a", "b", "c"])
  expect rename_as(folder, each("a>x b>c", "a>x b>x", "a>x b>y/z")) fails Refusal.folder_changed
  expect folder.list_names() == ["a", "b", "c"]
}

test "a batch is refused if a file has arrived, changed or gone since the preview" {
  folder = folder_with(["a", "b"])
  shown = preview_of(folder, "a>x b>y")
  match each(0..3) {
    0 => folder.save_new("y", "new")
    1 => folder.save("b", "another scan")
    else => folder.remove("b")
  }

  before = contents(folder)
  expect rename(folder, shown, Moment.epoch()) fails Refusal.folder_changed
  expect contents(folder) == before
}

test "a new file that's in nobody's way doesn't stop a batch" {
  folder = folder_with(["a"])
  shown = preview_of(folder, "a>x")
  folder.save_new("b", "b")
  rename(folder, shown, Moment.epoch())
  expect contents(folder) == "b=b x=a"
}

test "nothing moves if the journal can't be written" {
  folder = folder_with(["a"])
  Fs.free_bytes = 0
  expect rename_as(folder, "a>x") fails io.Error { reason: :full, .. }
  expect contents(folder) == "a=a"
}

test "nothing moves while another renamer is at work" {
  folder = folder_with(["a"])
  _other = folder_with([]).lock()
  expect rename_as(folder, "a>x") fails Refusal.in_use
}

test "no batch starts on top of one that stopped" {
  folder = folder_with(["a", "b", "c"])
  record = Record { renamed_at: Moment.epoch(), entries: [] }
  journal.begin(folder, Run { heading: Heading { batch: 1, run: 1 }, record })
  expect rename_as(folder, "c>z") fails Refusal.unfinished
}

fn pending_undo(folder: io.Folder) -> Undo {
  find_undo(folder, Listing.read(folder)) else panic("there's nothing to undo")
}

fn undo_last(folder: io.Folder) { undo(folder, pending_undo(folder)) }

test "undo goes back a batch at a time" {
  Fs.ignores_case = each(false, true)
  folder = folder_with(["a", "b", "c"])
  rename_as(folder, "a>b b>a c>C")
  rename_as(folder, "a>b b>C C>d")
  undo_last(folder)
  expect contents(folder) == "C=c a=b b=a"
  undo_last(folder)
  expect contents(folder) == "a=a b=b c=c" and journal.run_to_undo(folder) is none
}

test "undo won't overwrite a file that has taken an old name, and can finish later" {
  folder = folder_with(["a", "b"])
  rename_as(folder, "a>x b>y")
  folder.save_new("a", "newcomer")
  expect undo_last(folder) fails Refusal.folder_changed
  expect contents(folder) == "a=newcomer x=a y=b"

  var partial = pending_undo(folder)
  partial.strays[0].is_left_out = true
  undo(folder, partial)
  expect contents(folder) == "a=newcomer b=b x=a"

  rename_as(folder, "a>kept")
  folder.remove("kept")
  undo_last(folder)  // This batch's only file is gone.
  undo_last(folder)
  expect contents(folder) == "a=a b=b"
}

test "a file that has changed is left out each time, until it's taken in" {
  folder = folder_with(["a", "b"])
  rename_as(folder, "a>x b>y")
  folder.save("x", "edited")
  for _ in 0..2 { undo_last(folder) }
  expect contents(folder) == "b=b x=edited"

  var chosen = pending_undo(folder)
  chosen.strays[0].is_left_out = false
  undo(folder, chosen)
  expect contents(folder) == "a=edited b=b"
}

test "a file that's gone doesn't hold up the others" {
  folder = folder_with(["a", "b"])
  rename_as(folder, "a>b b>a")
  folder.remove("b")
  expect pending_undo(folder).gone == ["a"]
  undo_last(folder)
  expect contents(folder) == "b=b" and journal.run_to_undo(folder) is none
}

test "an undo that was previewed before someone else's run is refused" {
  folder = folder_with(["a", "b"])
  rename_as(folder, "a>b b>a")
  shown = pending_undo(folder)
  if each(true, false) { undo_last(folder) } else { rename_as(folder, "a>b b>a") }
  expect undo(folder, shown) fails Refusal.folder_changed
  expect contents(folder) == "a=a b=b"
}

test "an edited journal can't send a file out of the folder, or onto another" {
  folder = folder_with(["a", "b"])
  rename_as(folder, "a>x")
  path = "{journal.folder_name}/0001-1.done.json"
  original = each("../a", "sub/a", "b", "", journal.folder_name)
  folder.save(
    path,
    folder.read_text(path).replace(`"original": "a"`, `"original": "` + original + `"`),
  )
  expect undo_last(folder) fails Refusal.folder_changed
  expect contents(folder) == "b=b x=a"
}
