// What stays in sight in a small window, and with long names.
import random
import system { FakeDisk }
import ../helpers { add_files, open_folder }
import ../steps { Step }
import ../stops { after_placing }
import ./screen { Screen, down, files, move_away, scans, up }

with Fs, Disk, FileInfo, FileControl = FakeDisk.new()

// Counts the rows of the list of files, by the sign between the two names.
fn Screen.files_in_sight(self) -> Size {
  @frame.text()
    .lines()
    .count(line => line.words().any(word => ["=", "-", "→", "⇄", "↪", "✗", "?"].has(word)))
}

// Looks for the name across the ends of lines, where a space can't be seen.
fn Screen.shows_whole(self, name: Str) -> Bool {
  @frame.text().replace("│", " ").words().list().join("").contains(name.replace(" ", ""))
}

test "a long name keeps both of its ends" {
  screen = Screen.of(["start {"x".repeat(99)} 7.pdf"])
  expect screen.shows("x 7.pdf = start x")
}

test "eight steps leave room for two files in 16 rows" {
  for name in scans(39) { add_files([name]) }
  var screen = Screen.of([])
  screen.resize(80, 16)
  screen.press("r\rwInvoice\ra\rx\rc\rn\rn\rn\r")
  for number in reverse 1..9 {
    expect screen.files_in_sight() >= 2 and screen.shows("{number}. [on ]")
    screen.press("\r")
    expect screen.files_in_sight() >= 2 and screen.shows("Step {number}:")
    screen.press("\r{up}")
  }
}

test "a pick of any length leaves room for two files in 16 rows" {
  var screen = Screen.of(["a", "scan1", "scan2", "scan3"])
  screen.resize(80, 16)
  screen.press("{"n\r".repeat(each(0, 8))}/scan{"*".repeat(each(0, 100))}")
  expect screen.files_in_sight() >= 2 and screen.shows(`3 of 4 files match "scan`)
  screen.press("\r")
  expect screen.files_in_sight() >= 2 and screen.shows(`3 of 4 files match "scan`)
}

test "the key is named at 80 columns, and the file stays in sight in 16 rows" {
  for name in scans(40) { add_files([name]) }
  var screen = Screen.of([])
  screen.resize(80, 16)
  screen.press("a\r".repeat(each(0, 8)))
  name = each("scan1.pdf", "scan20.pdf", "scan40.pdf")
  screen.select(name)
  expect screen.shows("enter type name space leave out/take in i invert") and screen.shows("q quit")
  for keys in ["\rx", down.repeat(9), "\t{up.repeat(9)} i", "\x1b[6~", "long ".repeat(60), "\r"] {
    screen.press(keys)
    expect screen.files_in_sight() >= 2 and not screen.shows("left out")
    expect screen.shows("{name} → x") or screen.shows("{name} ✗ x")
  }

  expect screen.app.recipe.typed.keys() == [name]
}

test "the undo of a stopped run leaves room for two files in 16 rows, with all of its warnings" {
  var killed = Screen.of(["a", "b", "c"])
  Disk.snapshot_at = after_placing(3, of: 3)
  killed.run("n\rgy")
  with Fs, Disk, FileInfo, FileControl = Disk.at_snapshot() {
    open_folder().save("a 001", "edited")
    move_away("b 002")
    var screen = Screen.of([])
    screen.resize(80, 16)
    for _ in 0..3 {
      expect screen.shows("It stopped halfway") and screen.shows("have changed since")
      expect screen.shows("1 file is missing") and screen.files_in_sight() >= 2
      screen.press(down)
    }

    expect screen.shows(`"b 002" or "renaming-1-2 b"`)
  }
}

test "a long new name can be read whole in 24 rows" {
  var screen = Screen.of(["scan1.pdf"])
  name = "Minutes of the meeting ".repeat(10) + "end"
  screen.press("w{name}\r\t")
  expect screen.shows_whole("{name}.pdf")
}

test "a long typed name can be read whole in 24 rows" {
  var screen = Screen.of(["scan1.pdf"])
  name = "Minutes of the meeting ".repeat(10) + "end"
  screen.press("\r{name}")
  expect screen.shows_whole("{name}.pdf") and screen.shows("end.pdf typed")
  screen.press("\r")
  expect screen.shows_whole("{name}.pdf") and screen.shows("end.pdf typed")
}

test "the selection stays in sight when a long name or a smaller window takes its room" {
  for name in scans(20) { add_files([name]) }
  add_files(["scan9 {"x".repeat(200)} long.pdf"])
  var screen = Screen.of([])
  screen.press("{"a\r".repeat(8)}\t")
  for row in copy screen.app.preview.rows {
    expect screen.shows("{row.wish.file.name.last_bytes(9)} =")
    screen.press(down)
  }

  screen.resize(80, 16)
  expect screen.shows("8. [on ]") and screen.shows("scan20.pdf =")
}

// Returns words of any length, in letters of any width, that come to just this many bytes.
fn long_name(edit rng: random.Rng, size: Size) -> Text {
  letters: List<Text> = ["a", "b", "c", "d", "e", "ж", "語", "e\u{301}"]
  (variety, word_size) = (if rng.chance(0.7) { 5 } else { letters.size }, 1 + rng.below(80))
  var name = ""
  while name.size < size - 10 {
    for _ in 0..word_size { name.add(letters[rng.below(variety)]) }
    name.add(" ")
  }

  start = name.first_bytes(size - 1)
  start + "z".repeat(size - start.size)
}

// Selects each of three files in turn. `new_names` has what each row's file is to be called.
fn Screen.expect_in_sight(edit self, new_names: [Text], rows: Int) {
  for at, name in new_names {
    @app.selected_file = at
    @press("")
    expect @files_in_sight() >= 2
    expect rows < 24 or @shows_whole(name)
  }
}

test "whatever the steps and the names, the preview is in sight" (seed: u32) {
  set_time_limit(120s)
  var rng = random.new(seed)
  (columns, rows) = (
    if rng.chance(0.7) { 80 } else { 80 + rng.below(60) },
    each(16, 24) + rng.below(2) * rng.below(8),
  )
  Fs.ignores_case = true
  stem = long_name(edit rng, 253)
  for end in ["α", if rng.chance(0.5) { "Α" } else { "β" }, "γ"] {
    _ = open_folder().create_new(stem + end, replacing: none)
  }

  var screen = Screen.of([])
  screen.resize(columns, rows)
  for _ in 0..rng.below(9) {
    screen.press("{rng.choice("rwaxcn".char_list()) else 'n'}\r")
  }

  screen.app.add_step(:set_name(long_name(edit rng, 251) + if rng.chance(0.3) { "?" } else { "" }))
  screen.press("\r")
  if rng.chance(0.3) { screen.press("\t \t") }
  screen.expect_in_sight(screen.final_names(), rows)
  screen.press("n")
  screen.expect_in_sight(screen.final_names(), rows)
  screen.press("\r")
  screen.expect_in_sight(screen.final_names(), rows)
  expect screen.shows("{screen.app.recipe.steps.size}. [on ] Number")
  if screen.app.preview.move_count() < 3 or screen.app.preview.problem_count() > 0 { return }

  originals = screen.app.preview.rows.map(row => row.wish.file.name)
  new_names = screen.final_names()
  Disk.snapshot_at = after_placing(3, of: 3)
  screen.run("gy")
  with Fs, Disk, FileInfo, FileControl = Disk.at_snapshot() {
    open_folder().open_to_write(new_names[0]).add("edited")
    move_away(new_names[1])
    var later = Screen.of([])
    later.resize(columns, rows)
    expect later.shows("It stopped halfway") and later.shows("have changed since")
    later.expect_in_sight([originals[0], originals[2], originals[1]], rows)
    expect rows < 24 or later.shows_whole(new_names[1])
  }
}

test "it works in a window of any size" {
  var screen = Screen.of(["a rather long name.pdf"])
  screen.session.resize((each(1, 12, 20, 40, 300), each(1, 5, 12, 100)))
  screen.run("n\rgy")
  expect files().starts_with("a rather long name 001.pdf=")
  screen.run("ugy")
  expect files().starts_with("a rather long name.pdf=")
}
