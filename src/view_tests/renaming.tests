// The preview's marks, what blocks a batch, and going ahead with one.
import system { FakeDisk }
import ../helpers { open_folder }
import ./screen { Screen, down, escape, files, up }

with Fs, Disk, FileInfo, FileControl = FakeDisk.new()

test "the screen lists the files, and shows no control characters" {
  screen = Screen.of(["a.pdf", "b\x1b[2J"])
  expect screen.shows("a.pdf = a.pdf") and screen.shows("b\u{fffd}[2J")
}

test "a clash turns red until one of its files is left out" {
  var screen = Screen.of(["0z", "1a", "2a"])
  screen.press("x\r")
  expect screen.shows("1a ✗ a CLASH") and screen.is_red("2a") and not screen.is_red("0z")
  expect screen.shows("Blocked by 2 files")
  screen.press("p")
  expect screen.shows(`Clashes with "2a": both would be called "a".`)
  screen.press(" ")
  expect screen.shows("1a - 1a left out") and screen.shows("2 files to rename, 1 left out")
  screen.press("i")
  expect screen.shows("1a → a") and screen.shows("1 file to rename, 2 left out")
}

test "a swap has its own mark, and clashes if one side is left out" {
  var screen = Screen.of(["001", "002"])
  screen.press("w\rn\ro")
  expect screen.shows("002 ⇄ 001 swap") and screen.shows("001 ⇄ 002 swap")
  screen.press("\t{down} ")
  expect screen.shows("002 ✗ 001 CLASH") and screen.shows("Blocked by 2 files")
}

test "a chain has its own mark, and is counted and explained" {
  var screen = Screen.of(["001.pdf", "002.pdf", "003.pdf"])
  screen.press("w\rn2\r")
  expect screen.shows("001.pdf ↪ 002.pdf chain") and screen.shows("002.pdf ↪ 003.pdf chain")
  expect screen.shows("003.pdf → 004.pdf │") and screen.shows("3 files to rename, 2 in chains")
  expect screen.shows(`Becomes "002.pdf", which another file is giving up.`)
}

test "files are renamed only after a yes, and one that's left out isn't" {
  var screen = Screen.of(["a", "b", "c"])
  screen.run("n\r\t{down} g")
  expect screen.shows("Rename 2 files?")
  screen.run(each("n", escape, "\rg n"))
  expect files() == "a=a b=b c=c"
  screen.run("gy")
  expect files() == "a 001=a b=b c 002=c"
  expect screen.shows("Renamed 2 files.")
    and screen.shows("a 001 = a 001")
    and screen.shows("[off]")
}

test "a clash blocks the whole batch" {
  var screen = Screen.of(["0z", "1a", "2a"])
  screen.run("x\rgy")
  expect screen.shows("while a file is red") and files() == "0z=0z 1a=1a 2a=2a"
}

test "an empty folder has nothing to rename" {
  var screen = Screen.of([])
  screen.run(" in\r\t gy")
  expect screen.shows("There are no files to rename.") and screen.shows("No name would change.")
}

test "a file that arrives after the preview stops the batch, and shows up" {
  var screen = Screen.of(["1a"])
  screen.press("x\rg")
  open_folder().make_folders("a")
  screen.run("y")
  expect screen.shows("Nothing was renamed, because the folder has changed")
  screen.press("\r")
  expect screen.shows("1a ✗ a CLASH")
  open_folder().remove("a")
  screen.press("l")
  expect screen.shows("1a → a")
}

test "a full disk is reported, and the batch can be tried again" {
  var screen = Screen.of(["a"])
  Fs.free_bytes = 0
  screen.run("n\rgy")
  expect screen.shows("Nothing was renamed") and files() == "a=a"
  Fs.free_bytes = 100_000
  screen.run("\rgy")
  expect files() == "a 001=a"
}

test "a file whose name looks like another's is named, and can be left out" {
  Fs.ignores_case = true
  var screen = Screen.of(["a", "α", "Α"])
  screen.run("n\rgy")
  expect screen.shows("while a file is red") and files() == "a=a Α=Α α=α"
  screen.press("\rp")
  expect screen.shows("Α ✗ Α 002 ALIKE") and screen.shows(`couldn't tell its name from "α"`)
  screen.run("{up} igy")
  expect files() == "a 001=a Α=Α α=α"
}

test "a lookalike is named along with a clash or a bad name" {
  var screen = Screen.of(["α", "Α"])
  (name, reason) = each(("x", "Clashes with"), ("x.", "Can't be renamed"))
  screen.press("w{name}\r")
  expect screen.read_through(1).contains(`couldn't tell its name from "α". ` + reason)
}

test "a lookalike that arrives after the preview stops the batch, and shows up" {
  var screen = Screen.of(["α"])
  screen.press("n\rg")
  open_folder().make_folders("Α")
  screen.run("y")
  expect screen.shows("Nothing was renamed, because the folder has changed") and screen.is_red("α")
  screen.press("\r")
  expect screen.shows("α ✗ α 001 ALIKE") and screen.shows(`from "Α"`)
}

test "a file that undo couldn't tell from another is red until it's left out" {
  var screen = Screen.of(["Акт", "СКАН", "скан"])
  expect not screen.is_red("")
  screen.press("n\r")
  expect screen.is_red("СКАН 00") and screen.is_red("скан 00") and not screen.is_red("Акт")
  expect screen.shows("Blocked by 2 files")

  (first, second) =
    (screen.app.preview.rows[1].wish.file.name, screen.app.preview.rows[2].wish.file.name)
  screen.press("p")
  expect screen.shows("couldn't tell its name from \"{second}\"")
  screen.press(" ")
  expect screen.shows("{first} - {first} left out") and screen.shows("Blocked by 1 file")
  screen.press("p")
  expect screen.shows("couldn't tell its name from \"{first}\"")
  screen.run(" gy")
  expect files() == "Акт 001=Акт СКАН=СКАН скан=скан"
}

test "a name that a memory stick won't keep is red, and says why" {
  (name, reason) = each(
    ("Acme Inc.", "can't end in a dot"),
    ("Acme ", "can't end in a space"),
    ("Acme?", "can't have a question mark (?)"),
  )

  var screen = Screen.of(["scan1"])
  screen.press("w{name}\r")
  expect screen.is_red("scan1") and screen.shows("BAD NAME") and screen.shows(reason)
  screen.run("gy")
  expect files() == "scan1=scan1"
}

test "a dot before the extension isn't the end of the name" {
  var screen = Screen.of(["scan1.pdf"])
  screen.run("wAcme Inc.\rgy")
  expect files() == "Acme Inc..pdf=scan1.pdf"
}

test "a colon may stay in a name or come back to it, but can't be in a new one" {
  var screen = Screen.of(["b.pdf", "Scan 12:30.pdf"])
  expect not screen.is_red("")
  screen.press("n\r\t{down}")
  expect screen.shows("b.pdf → b 001.pdf") and screen.is_red("Scan 12:30 002.pdf")
  expect screen.shows("can't have a colon (:)")
  screen.run("r:{down}-\rgy")
  expect files() == "Scan 12-30 002.pdf=Scan 12:30.pdf b 001.pdf=b.pdf"
  screen.press("u")
  expect not screen.is_red("")
  screen.run("gy")
  expect files() == "Scan 12:30.pdf=Scan 12:30.pdf b.pdf=b.pdf"
}
