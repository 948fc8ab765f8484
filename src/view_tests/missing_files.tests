// Files that undo can't find.
import system { FakeDisk }
import ../helpers { add_files, open_folder }
import ../listing { Listing }
import ../stops { after_parking, end_of_parking, end_of_run }
import ./screen { Screen, down, files, move_away, move_back, scans }

with Fs, Disk, FileInfo, FileControl = FakeDisk.new()

test "undo warns of a missing file, which can be brought back" {
  var screen = Screen.of(["scan1.pdf", "scan2.pdf", "scan3.pdf"])
  start = files()
  screen.run("wInvoice\rn\rgy")
  move_away("Invoice 002.pdf")
  screen.press("u")
  expect screen.shows("Invoice 002.pdf ? scan2.pdf missing") and not screen.is_red("Invoice")
  expect screen.shows("Invoice 001.pdf → scan1.pdf") and screen.shows("Invoice 003.pdf → scan3.pdf")
  expect screen.shows("2 files to put back") and screen.shows("bring it back and press l")
  screen.press("g")
  expect screen.shows("Put back 2 files?") and screen.shows("│ 1 file is missing. │")
  expect screen.shows("it can't be put back later")

  screen.press("n")
  move_back("Invoice 002.pdf")
  screen.press("lg")
  expect screen.shows("Put back 3 files?") and not screen.shows("missing")
  screen.run("y")
  expect files() == start
}

test "each of many missing files can be reached, and none can be taken in" {
  for name in scans(40) { add_files([name]) }
  var screen = Screen.of([])
  screen.run("wInvoice\rn\rgy")
  for number in 1..=30 { move_away("Invoice {number.zero_pad(3)}.pdf") }
  screen.press("u{down.repeat(9)}")
  for number in 1..=30 {
    for key in [down, " ", "i", "i"] {
      screen.press(key)
      expect screen.shows("Invoice {number.zero_pad(3)}.pdf ? scan{number}.pdf missing")
    }
  }

  screen.press("g")
  expect screen.shows("│ 30 files are missing. │") and screen.shows("they can't be put back later")
  screen.run("y")
  expect files() == scans(40)[30..].map(name => "{name}={name}").join(" ")
  screen.press("u")
  expect screen.shows("There's nothing to undo.")
}

test "a missing file's name is free for another, and p goes on from its row" {
  var screen = Screen.of(["002", "003", "x", "y", "z"])
  screen.run("w\rn\rgy")
  move_away("002")
  add_files(["x", "y"])
  screen.press("u")
  expect screen.shows("001 → 002") and screen.shows("002 ? 003 missing")
  expect screen.shows("Blocked by 2 files")
  screen.press("{down.repeat(4)}p")
  expect screen.shows(`"x" is taken`)
}

test "a file that has been put back isn't missed by the rest of the undo" {
  var screen = Screen.of(["a", "b"])
  screen.run("n\rgy")
  screen.run("u gy")
  move_away("b")
  screen.press("ug")
  expect screen.shows("Put back 1 file?") and not screen.shows("missing")
}

test "after a stop, a newcomer under a missing file's old name doesn't hide its loss" {
  var killed = Screen.of(["a", "b"])
  Disk.snapshot_at = end_of_parking(files: 2)
  killed.run("n\rgy")
  with Fs, Disk, FileInfo, FileControl = Disk.at_snapshot() {
    move_away("renaming-1-1 a")
    open_folder().save_new("a", "another scan")
    var screen = Screen.of([])
    screen.press("g")
    expect screen.shows(`"renaming-1-1 a"`) and screen.shows("can't be put back later")
    screen.press("n")
    move_away("a")
    move_back("renaming-1-1 a")
    screen.run("lgy")
    expect files() == "a=a b=b"
  }
}

test "after a stop, the question counts the newcomers, and the batch can't be forgotten" {
  var killed = Screen.of(["a.pdf", "b.pdf", "c.pdf"])
  Disk.snapshot_at = end_of_parking(files: 3)
  killed.run("n\rgy")
  with Fs, Disk, FileInfo, FileControl = Disk.at_snapshot() {
    for name in ["renaming-1-1 a.pdf", "renaming-1-2 b.pdf"] { move_away(name) }
    for name in ["a.pdf", "b.pdf"] { open_folder().save_new(name, "a longer newcomer") }
    var screen = Screen.of([])
    screen.press("g")
    expect screen.shows("Put back 1 file?")
    expect screen.unwrapped()
      .contains(`"a.pdf" has changed. If it's another file, then "renaming-1-1 a.pdf" has gone.`)
    expect screen.unwrapped().contains("The same goes for 1 more file. y yes")
    screen.run("nfy")
    expect screen.message()
      == "The batch is kept, because the last run stopped halfway, and has to be undone first."
  }
}

test "undo gives up only on files that it has named and counted, wherever the batch stopped" {
  set_time_limit(120s)
  originals: List<Text> = ["002", "003", "004"]
  var killed = Screen.of(["002", "003", "004"])
  Disk.snapshot_at = each(after_parking(1)..=end_of_run(files: 3))
  killed.run("w\rn\rgy")
  with Fs, Disk, FileInfo, FileControl = Disk.at_snapshot() {
    folder = open_folder()
    names = Map.of(Listing.read(folder).files, file => (folder.read_text(file.name), file.name))
    var moved = List<Text>()
    for original in originals {
      if each(false, true) { moved.push(original) }
    }

    for original in moved { move_away(names[original]) }

    var screen = Screen.of([])
    if screen.app.mode is :browsing { screen.press("u") }
    seen = screen.read_through(originals.size)
    for original in moved {
      expect seen.contains(names[original]) and seen.contains("? {original} missing")
    }

    screen.press("g")
    expect screen.shows("can't be put back later") == not moved.is_empty()
    expect moved.is_empty()
      or screen.shows("│ {moved.size.with_noun("file is", "files are")} missing.")
    screen.run("y")
    expect files()
      == originals.filter(name => not moved.has(name)).map(name => "{name}={name}").join(" ")
  }
}
