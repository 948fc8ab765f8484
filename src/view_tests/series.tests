// Numbers that go on from those in the folder.
import random
import system { FakeDisk }
import ../helpers { add_files, open_folder }
import ../listing { Listing }
import ../steps { Number, Side }
import ./screen { Screen, backspace, down, files, go_on, left, right, usual_steps }

with Fs, Disk, FileInfo, FileControl = FakeDisk.new()

test "a number step goes on only once it's told to, and its line says so" {
  var screen = Screen.of(["Invoice 001.pdf", "scan1.pdf"])
  screen.press("/scan\rwInvoice\rn\r")
  expect screen.shows("Blocked by 1 file") and not screen.shows("going on")
  screen.press("\r{go_on}")
  expect screen.shows("Go on no yes") and screen.shows("scan1.pdf → Invoice 002.pdf")
  screen.press("\r\r50\r")
  expect screen.shows("scan1.pdf → Invoice 050.pdf") and screen.shows("2. [on ] Number, going on,")
}

test "files in the series keep their numbers, and a subfolder's counts" {
  open_folder().make_folders("Invoice 012")
  var screen = Screen.of(["a.pdf", "invoice 7.jpg", "Invoice 009.pdf", "Invoice 99 copy.pdf"])
  screen.press(usual_steps)
  expect screen.final_names()
    == ["Invoice 013.pdf", "Invoice 007.jpg", "Invoice 009.pdf", "Invoice 014.pdf"]
  expect screen.shows("Invoice 009.pdf = Invoice 009.pdf")
  screen.run("gy")
  screen.press("sg")
  expect screen.shows("2. [on ]") and screen.shows("No name would change.")
}

test "the number of a file that's left out stays in use" {
  var screen = Screen.of(["Invoice 5.jpg", "scan.pdf"])
  screen.press(" {usual_steps}")
  expect screen.final_names() == ["Invoice 5.jpg", "Invoice 006.pdf"]
}

test "each series is numbered apart" {
  var screen = Screen.of(["04_Acme.pdf", "new Acme.jpg", "new acme.pdf", "new Bolt.pdf"])
  screen.press("/new\rrnew \rn{down}2{down}{backspace}_{down}{left}{down}{right}\r")
  expect screen.final_names() == ["05_Acme.jpg", "06_acme.pdf", "01_Bolt.pdf"]
}

test "bare numbers go on too, in the list's order" {
  var screen = Screen.of(["007.pdf", "scan1.pdf", "scan2.pdf", "scan3.pdf"])
  screen.press("/scan\r{down} ow\rn{go_on}\r")
  expect screen.shows("scan3.pdf → 008.pdf") and screen.shows("scan1.pdf → 009.pdf")
  expect screen.shows("scan2.pdf - scan2.pdf left out")
}

fn scan_after_one_invoice() -> Screen {
  var screen = Screen.of(["Invoice 001.pdf", "SCAN_1.PDF"])
  screen.press("/scan\r{usual_steps}")
  expect screen.final_names() == ["Invoice 002.PDF"]
  screen
}

test "a number that has come into use since the preview stops the batch, and isn't offered again" {
  add_files(["photo.jpg"])
  var screen = scan_after_one_invoice()
  newcomer: Str? = each("Invoice 002.pdf", "invoice 2.jpg", none)
  if newcomer is some(name) {
    add_files([name])
  } else {
    var other = Screen.of([])
    other.run("/photo\r{usual_steps}gy")
    expect files().contains("Invoice 002.jpg=photo.jpg")
  }

  before = files()
  screen.run("gy")
  expect files() == before and screen.shows("Nothing was renamed, because the folder has changed")
  expect screen.final_names() == ["Invoice 003.PDF"]
  screen.run("\rgy")
  expect files().contains("Invoice 003.PDF=SCAN_1.PDF")
}

test "a higher number, or one in another series, doesn't stop a batch" {
  var screen = scan_after_one_invoice()
  add_files(["Invoice 009.pdf", "Receipt 002.pdf"])
  screen.run("gy")
  expect files().contains("Invoice 002.PDF=SCAN_1.PDF")
}

// A name in a series, by its parts, so that the test needn't read any name.
data Document { series: Text, number: Int }

fn Document.name(self, step: Number, digits: Int) -> Text {
  (series, joint, number) = (@series, step.separator, @number.zero_pad(digits))
  if step.side is :start { "{number}{joint}{series}" } else { "{series}{joint}{number}" }
}

test "whatever arrives before the yes, a batch is refused just if it would share a number" (
  seed: u32,
) {
  set_time_limit(120s)
  var rng = random.new(seed)
  step = Number {
    first: rng.below(4),
    separator: ["", " ", "_"][rng.below(3)],
    side: Side.all[rng.below(2)],
    goes_on: true,
  }

  // Each series may have a number already, and gets up to two scans.
  var handed_out = List<Document>()
  for series in ["Acme", "Bolt"] {
    var next: Int = step.first
    if rng.chance(0.5) {
      number = rng.below(3)
      add_files(["{Document { series, number }.name(step, 3)}.old"])
      next = max(next, number + 1)
    }

    for at in 0..rng.below(3) {
      add_files(["{series}.scan{at}"])
      handed_out.push(Document { series, number: next + at })
    }
  }

  add_files(["Cogs.scan"])
  var screen = Screen.of([])
  screen.press("/.scan\r")
  screen.type_name("Cogs.scan", "Memo")
  screen.app.add_step(:number(step))
  screen.press("\r{each("", "apaid \r")}g")

  var is_shared = false
  for at in 0..2 {
    newcomer = Document { series: ["Acme", "Bolt", "Cogs"][rng.below(3)], number: rng.below(6) }
    if handed_out.has(newcomer) { is_shared = true }
    spelling = newcomer.name(step, 1 + rng.below(4))
    name = "{if rng.chance(0.5) { spelling.upper_ascii() } else { spelling }}.new{at}"
    if rng.chance(0.2) { open_folder().make_folders(name) } else { add_files([name]) }
  }

  before = Listing.read(open_folder()).files
  screen.run("y")
  expect screen.shows("Nothing was renamed") == is_shared
  expect (Listing.read(open_folder()).files == before) == is_shared
  if is_shared { screen.run("\rgy") }
  expect screen.shows("Renamed {(handed_out.size + 1).with_noun("file", "files")}.")
}
