// Rules that hold whatever keys are pressed.
import system { FakeDisk }
import ../helpers { open_folder }
import ../journal
import ../listing { Listing }
import ./screen { Screen, backspace, down, escape, files, go_on, left, right, up }

with Fs, Disk, FileInfo, FileControl = FakeDisk.new()

// Single keys, and a few runs of them that random keys would seldom find.
const moves: List<Text> = [
  "r",
  "w",
  "a",
  "x",
  "c",
  "n",
  "o",
  "i",
  "p",
  "d",
  "l",
  "s",
  "u",
  "g",
  "y",
  "[",
  "]",
  " ",
  "1",
  "/",
  ".",
  "\r",
  "\t",
  up,
  down,
  left,
  right,
  escape,
  backspace,
  "w\rn\r",
  "x\r",
  "n2\r",
  "\rgy",
  "gy",
  "gy",
  "ugy",
  "/00\r",
  "/*1\r",
  "w\rn{go_on}\r",
  "\r002\r",
  "\t\rMemo\r",
]

test "whatever is typed, no file is lost, and undo brings every name back" (choices: List<u8>) {
  set_time_limit(120s)
  Fs.ignores_case = choices.size % 2 == 0
  var screen = Screen.of(["001", "002", "003", "a001", "B.pdf"])
  start = files()
  for choice in choices.first_items(40) {
    screen.press(moves[choice % moves.size])
    if screen.app.dialog is not some(:working(_)) { continue }

    // The job does exactly what the screen showed, and nothing to a file that wasn't listed.
    folder = open_folder()
    shown = Map.of(screen.app.preview.rows, row => (row.wish.file.name, copy row.wish.final_name()))
    expected = Listing.read(folder).files
      .map(file => (copy (shown.get(file.name) else file.name), folder.read_text(file.name)))
    screen.run("")
    for (name, text) in expected {
      expect folder.list_names().has(name) and folder.read_text(name) == text
    }
  }

  var later = Screen.of([])
  for _ in journal.headings(open_folder()) { later.run("ugy") }
  expect files() == start
}

test "whatever was typed, s gives the batch's preview again once it's undone" (choices: List<u8>) {
  set_time_limit(120s)
  var screen = Screen.of(["001", "002", "003", "a001", "B.pdf"])
  screen.press("n\r")
  for keys in choices.first_items(20).map(choice => copy moves[choice % moves.size])
      + ["\rgy", "\rgy"] {
    screen.press(keys)
    if screen.app.dialog is not some(:working(_)) { continue }

    (rows, left_out) = (copy screen.app.preview.rows, screen.app.recipe.left_out.keys())
    screen.run("")
    screen.run("ugy")
    var later = Screen.of([])
    for name in later.listed() {
      later.press(if left_out.has(name) { " {down}" } else { down })
    }

    later.press("s")
    expect later.app.preview.rows == rows
    return
  }
}
