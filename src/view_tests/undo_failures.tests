// What's said and offered when an undo or a forget fails.
import random
import system { FakeDisk }
import ../helpers { add_files }
import ../stops { end_of_parking, end_of_run }
import ./screen { Screen, files, offer_after_reopening, usual_steps }

with Fs, Disk, FileInfo, FileControl = FakeDisk.new()

fn two_batches() -> Screen {
  var screen = Screen.of(["SCAN_1.PDF", "SCAN_2.PDF"])
  screen.run("/scan\r{usual_steps}gy")
  add_files(["SCAN_3.PDF", "SCAN_4.PDF"])
  screen.run("lsgy")
  screen
}

const first_batch = "Invoice 001.PDF=SCAN_1.PDF Invoice 002.PDF=SCAN_2.PDF"
const both_batches: Text = "{first_batch} Invoice 003.PDF=SCAN_3.PDF Invoice 004.PDF=SCAN_4.PDF"
const second_undone: Text = "{first_batch} SCAN_3.PDF=SCAN_3.PDF SCAN_4.PDF=SCAN_4.PDF"

// How many changes to the disk an undo of two files makes. The last is a sync.
const undo_changes = end_of_run(files: 2, kind: :undo)

test "an undo whose last sync fails says that the files are back, and closes its screen" {
  var screen = two_batches()
  Fs.failing_changes = [undo_changes - 1]
  screen.run("ugy")
  expect files() == second_undone
  expect screen.shows("Put back 2 files, but the disk didn't confirm it")
  screen.press("\rg")
  expect screen.shows("No name would change.")
}

test "a forget that meets a disk error says whether the batch is forgotten or kept" {
  var screen = two_batches()
  Fs.failing_changes = [each(0..undo_changes)]
  screen.run("ufy")
  Fs.failing_changes = []
  is_forgotten = screen.shows("Batch 2 is forgotten")
  expect files() == both_batches and is_forgotten != screen.shows("The batch is kept")
  expect is_forgotten == (screen.app.mode is :browsing)

  if screen.app.dialog is not none { screen.press("\r") }
  if each(true, false) { screen = Screen.of([]) }
  if screen.app.mode is :browsing { screen.press("u") }
  if is_forgotten {
    expect screen.listed() == ["Invoice 001.PDF", "Invoice 002.PDF"]
  } else {
    screen.run("gy")
    expect files() == second_undone
  }
}

// Such an undo, and the look at the folder after it, end within this many calls to the disk.
const max_calls = 80

// Draws calls to the disk that are to fail: one, two, or all from there on.
fn drawn_failures(edit rng: random.Rng) -> List<Int> {
  [rng.below(max_calls)] + match rng.below(4) {
    0 | 1 => List<Int>()
    2 => [rng.below(max_calls)]
    else => List.filled(500, 0)
  }
}

test "whatever fails, what's said of an undo or a forget is true, and a retry keeps to its batch" (
  seed: u32,
) {
  set_time_limit(120s)
  var rng = random.new(seed), screen = two_batches()
  (keys, wanted) = each(
    ("ugy", second_undone),
    ("u gy", "{first_batch} Invoice 003.PDF=SCAN_3.PDF SCAN_4.PDF=SCAN_4.PDF"),
    ("ufy", both_batches),
  )

  failures = drawn_failures(edit rng)
  screen.press(keys)
  Fs.failing_calls = copy failures
  screen.run("")
  Fs.failing_calls = []

  (message, offer) = (screen.message(), screen.batch_on_offer())
  is_put_back = keys != "ufy" and files() == wanted
  is_forgotten = offer_after_reopening().0 == 1 and files() == both_batches
  expect message.starts_with("Put back") == is_put_back
  expect not message.starts_with("Nothing was") or files() == both_batches
  if message.starts_with("Batch 2 is forgotten") { expect is_forgotten }
  if message.starts_with("The batch is kept") { expect offer_after_reopening() == (2, 2) }
  expect offer == 2 or (offer is none and not message.contains("try again"))

  // After just one failure, the program can always find out what happened.
  if failures.size == 1 {
    expect message.starts_with("Batch 2 is forgotten") == is_forgotten
    expect (offer is none) == (is_put_back or is_forgotten) or message.contains("can't be read")
  }

  if offer is none { return }
  screen.run("\r{keys.last_bytes(2)}")
  expect files() == wanted and screen.app.mode is :browsing and not screen.app.is_unfinished
  expect offer_after_reopening() == if keys == "u gy" { (2, 1) } else { (1, 2) }
}

test "an undo or a forget that another renamer has overtaken doesn't go on to another batch" {
  var screen = two_batches()
  screen.press("u{each("g", "f")}")
  var other = Screen.of([])
  other.run(each("ugy", "ufy", "ax\rgy"))
  before = (files(), offer_after_reopening())
  screen.run("y")
  expect screen.message().starts_with("Nothing was") and screen.app.mode is :browsing
  expect (files(), offer_after_reopening()) == before
}

test "however putting back a failed batch fails, no other batch is offered in its place" {
  set_time_limit(120s)
  var screen = two_batches()
  screen.press("/004\rax\rgy")
  Fs.failing_changes = [end_of_parking(files: 1, kind: :later_batch), each(0..=undo_changes)]
  screen.run("")
  Fs.failing_changes = []
  offer = screen.batch_on_offer()
  expect offer == 3 or (offer is none and files() == both_batches)
  expect screen.message().contains("Undo can put") == (offer == 3)
}
