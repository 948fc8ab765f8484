// Picking files by name.
import system { FakeDisk }
import ../helpers { open_folder }
import ./screen { Screen, backspace, down, escape, files }

with Fs, Disk, FileInfo, FileControl = FakeDisk.new()

fn mixed_folder() -> Screen {
  Screen.of(["a.pdf", "a.pdf.bak", "B.PDF", "c[1].txt", "Скан.jpg"])
}

test "the list follows each key of a pick, Enter keeps it, and Esc brings back the one before" {
  var screen = mixed_folder()
  expect screen.shows("/ pick") and screen.shows("q quit")
  screen.press("/.")
  expect screen.shows("5 of 5 files")
  screen.press("pdf")
  expect screen.listed() == ["a.pdf", "a.pdf.bak", "B.PDF"] and not screen.shows("c[1].txt")
  screen.press("\r/q")
  expect screen.shows(`0 of 5 files match ".pdfq"`) and not screen.session.has_quit()
  screen.press(escape)
  expect screen.shows(`3 of 5 files match ".pdf", by name, in scans`) and screen.shows("New step")
  screen.press("/{backspace.repeat(4)}[1]")
  expect screen.listed() == ["c[1].txt"]
  screen.press("{backspace.repeat(3)}скан")
  expect screen.listed() == ["Скан.jpg"]
}

test "a pick that lists no file renames nothing" {
  var screen = mixed_folder()
  start = files()
  screen.run("/pdf*\r in\rgy")
  expect screen.shows("0 of 5 files") and screen.shows("No name would change.") and files() == start
  expect screen.app.recipe.left_out.is_empty()
}

test "only picked files are left out, and they stay so when the pick changes" {
  var screen = mixed_folder()
  screen.press("/*.pdf\r")
  expect screen.listed() == ["a.pdf", "B.PDF"]
  screen.press(each("i", " {down} "))
  screen.press("/{backspace.repeat(5)}\r")
  expect screen.shows("a.pdf - a.pdf left out") and screen.shows("B.PDF - B.PDF left out")
  expect screen.shows("2 left out") and screen.shows(" 5 files, by name,")
}

test "a batch renames only picked files and clears the pick, and undo ignores it" {
  var screen = Screen.of(["notes.txt", "scan1.pdf", "scan2.pdf"])
  screen.run("/scan\rwInvoice\rn\rgy")
  expect screen.listed() == ["Invoice 001.pdf", "Invoice 002.pdf", "notes.txt"]
  screen.press("/notes\ru")
  expect screen.shows(" 2 files in scans") and screen.shows("Invoice 002.pdf → scan2.pdf")
  screen.run("gy")
  expect files() == "notes.txt=notes.txt scan1.pdf=scan1.pdf scan2.pdf=scan2.pdf"
  expect screen.listed() == ["notes.txt"]
}

test "a file that isn't picked keeps its name taken, but doesn't count as red" {
  var screen = Screen.of(["Invoice 001.pdf", "scan1.pdf"])
  screen.press("/scan\rwInvoice\rn\r")
  expect screen.is_red("scan1.pdf") and screen.shows(`"Invoice 001.pdf" is taken`)
  expect screen.shows("Blocked by 1 file")
  screen.run("gy")
  expect files() == "Invoice 001.pdf=Invoice 001.pdf scan1.pdf=scan1.pdf"
}

test "files that clash with each other and with one that isn't picked name that one" {
  Fs.ignores_case = true
  var screen = Screen.of(["INVOICE.pdf", "scan1.pdf", "scan2.pdf"])
  screen.press("/scan\rwInvoice\r\t{each("", down)}")
  expect screen.shows(`Clashes with "INVOICE.pdf"`) and screen.shows("Blocked by 2 files")
}

test "a picked file is red for a lookalike that isn't listed" {
  open_folder().make_folders("СКАН")
  var screen = Screen.of(["акт", "скан"])
  screen.press("/скан\rn\r")
  expect screen.shows("скан ✗ скан 001 ALIKE") and screen.shows(`from "СКАН"`)
}
