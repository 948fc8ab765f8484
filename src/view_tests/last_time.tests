// The key s, which brings back what the last batch kept.
import io
import json
import system { FakeDisk }
import ../helpers { add_files, folder_with, open_folder }
import ../journal
import ../listing { Listing }
import ../recipe { Order }
import ../steps { Step }
import ../stops { end_of_parking }
import ./screen { Screen, escape, files, usual_steps }

with Fs, Disk, FileInfo, FileControl = FakeDisk.new()

test "each day's scans are added to a tidy folder, the same way as last time" {
  var tidy: List<Text> = ["notes.txt", "Thumbs.db"]
  for number in 1..=300 {
    if number != 17 { tidy.push("Invoice {number.zero_pad(3)}.pdf") }
  }

  for name in tidy + List.filled_by(40, at => "SCAN_{at + 1}.PDF") { add_files([name]) }
  var screen = Screen.of([])
  screen.press("/scan\r{usual_steps}")
  expect screen.shows("40 of 341 files")
  expect screen.final_names() == List.filled_by(40, at => "Invoice {301 + at}.PDF")
  screen.press("g")
  expect screen.shows("Rename 40 files?")
  screen.run("y")
  folder = open_folder()
  expect screen.listed().size == 341 and tidy.all(name => folder.read_text(name) == name)
  expect folder.list_names().size == 342  // The other is the journal.

  var later = Screen.of(["SCAN_1.PDF", "SCAN_2.PDF"])
  expect later.app.recipe.steps.is_empty() and later.listed().size == 343
  expect later.shows("/ pick s same as last time") and later.shows("l look again q quit")
  later.press("s")
  expect later.shows("2 of 343 files") and folder.exists("SCAN_1.PDF")
  expect later.final_names() == ["Invoice 341.PDF", "Invoice 342.PDF"]
  later.run("gy")
  later.press("/notes\ru")
  expect later.listed() == ["Invoice 341.PDF", "Invoice 342.PDF"]
  later.run("gy")
  later.press("s")
  expect later.shows("SCAN_1.PDF → Invoice 341.PDF") and later.shows("SCAN_2.PDF → Invoice 342.PDF")
}

fn Screen.settings(self) -> (List<Step>, Order, Text) {
  (@app.recipe.steps, @app.recipe.order, @app.recipe.pick)
}

test "s replaces the steps, the order and the pick, but not what's left out" {
  var screen = Screen.of(["a1", "a2", "a3", "b"])
  screen.press(" /a\rox\r n\r")
  ran = screen.settings()
  screen.run("gy")
  screen.run(each("", "ugy", "ufy"))

  var later = Screen.of([])
  later.press("/b\r c\roos")
  expect later.settings() == ran and later.app.recipe.left_out.keys() == ["b"]
  expect later.shows("1. [off] Cut") and later.shows("a1 → a1 003")
}

test "a batch that's refused or fails leaves the pick and s as they were" {
  var screen = Screen.of(["a", "b"])
  screen.run("/a\rn\rgy")
  screen.press("/b\rax\rg")
  if each(true, false) { Fs.free_bytes = 0 } else { open_folder().save("b", "edited") }
  screen.run("y")
  expect screen.shows("Nothing was renamed") and screen.listed() == ["b"]
  screen.press("\rs")
  expect screen.final_names() == ["a 001 001"]
}

// It's as the program wrote it before it kept any steps, but for the stamp.
fn save_old_journal(folder: io.Folder) {
  stamp = json.encode(Listing.read(folder).files[0].stamp)
  entry =
    `{"original": "a", "from": "a", "via": "renaming-1-1 a", "to": "b", "stamp": ` + stamp + "}"
  folder.make_folders(journal.folder_name)
  folder.save_new(
    "{journal.folder_name}/0001-1.done.json",
    `{"renamed_at": "2026-01-01T00:00:00Z", "entries": [` + entry + "]}",
  )
}

test "an old journal has kept nothing, and is undone as before" {
  save_old_journal(folder_with(["b"]))
  var screen = Screen.of([])
  screen.press("n\rs")
  expect screen.shows("Nothing was kept") and screen.shows("1. [on ] Number")
  screen.run("ugy")
  expect files() == "a=b"
}

test "s says that nothing was kept even while a run is unfinished" {
  var crashed = Screen.of(["a", "b"])
  Disk.power_loss_after = end_of_parking(files: 2)
  crashed.run("n\rgy")
  Disk.restart(0)
  var screen = Screen.of([])
  screen.press("{escape}s")
  expect screen.shows("Nothing was kept") and screen.shows("Press u")
}

test "if the latest steps can't be read, s says so, and renaming and undoing go on" {
  var screen = Screen.of(["a"])
  screen.run("ax\rgy")
  screen.run("n\rgy")
  (folder, path) = (open_folder(), "{journal.folder_name}/0002.steps.json")
  too_wide = folder.read_text(path).replace(`"digits": 3`, `"digits": 999`)
  folder.save(path, each(too_wide, "", "oops", "\{}"))
  before = screen.settings()
  screen.press("s")
  expect screen.shows("steps can't be read") and screen.settings() == before
  screen.run("\rugy")
  screen.run("az\rgy")
  screen.press("s")
  expect files() == "zxa=a" and screen.shows("zxa → zzxa")
}

test "steps whose journal was moved away aren't in the next batch's way" {
  var screen = Screen.of(["a"])
  screen.run("ax\rgy")
  io.rename("scans/{journal.folder_name}/0001-1.done.json", "away")
  screen.run("az\rgy")
  screen.press("s")
  expect screen.shows("zxa → zzxa")
}

test "once a batch is undone its typed names are gone, but s gives its whole preview again" {
  var screen = Screen.of(["a", "b", "c"])
  screen.press("\rMemo\rn\r")
  rows = copy screen.app.preview.rows
  screen.run("gy")
  screen.run("ugy")
  expect screen.final_names() == ["a", "b", "c"]

  if each(true, false) { screen = Screen.of([]) }
  (name, text) = each(("a", ""), ("a", "Other"), ("b", "Other"))
  screen.type_name(name, text)
  screen.press("s")
  expect screen.app.preview.rows == rows
  expect screen.shows("Typed names are as in the last batch") == not text.is_empty()
}

test "s brings no typed name back once another file has arrived" {
  var screen = Screen.of(["a"])
  screen.run("\rMemo\rn\rgy")
  screen.run("ugy")
  var later = Screen.of(["b"])
  later.press("s")
  expect later.final_names() == ["a 001", "b 002"]
}
