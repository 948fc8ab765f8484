import file_details
import io
import random
import sim
import system { FakeDisk, FileTime }
import ./helpers { folder_with, routine_changes }
import ./journal
import ./listing { Listing }
import ./view_tests/screen {
  Screen, backspace, down, escape, files, go_on, left, move_away, move_back, offer_after_reopening,
  right, scans, shift_tab, up, usual_steps,
}

with Fs, Disk, FileInfo, FileControl = FakeDisk.new()

test "a long name keeps both of its ends" {
  screen = Screen.of(["start {"x".repeat(99)} 7.pdf"])
  expect screen.shows("x 7.pdf = start x")
}

test "a pick of any length leaves room for two files in 16 rows" {
  var screen = Screen.of(["a", "scan1", "scan2", "scan3"])
  screen.resize(80, 16)
  screen.press("{"n\r".repeat(each(0, 8))}/scan{"*".repeat(each(0, 100))}")
  expect screen.files_in_sight() >= 2 and screen.shows(`3 of 4 files match "scan`)
  screen.press("\r")
  expect screen.files_in_sight() >= 2 and screen.shows(`3 of 4 files match "scan`)
}

test "one scan gets a typed name, and tomorrow's is named like any other" {
  var screen = Screen.of(["Invoice 001.pdf", "SCAN_1.PDF", "SCAN_2.PDF", "SCAN_3.PDF"])
  screen.press("/scan\r{usual_steps}")
  screen.type_name("SCAN_2.PDF", "Credit note")
  expect screen.final_names() == ["Invoice 002.PDF", "Credit note.PDF", "Invoice 003.PDF"]
  expect screen.shows("SCAN_2.PDF → Credit note.PDF typed")
  expect screen.frame.text().count("typed") == 1
  screen.press("g")
  expect screen.shows("Rename 3 files?")
  screen.run("y")
  expect files()
    == [
      "Credit note.PDF=SCAN_2.PDF",
      "Invoice 001.pdf=Invoice 001.pdf",
      "Invoice 002.PDF=SCAN_1.PDF",
      "Invoice 003.PDF=SCAN_3.PDF",
    ].join(" ")

  for name in ["SCAN_1.PDF", "SCAN_2.PDF"] { folder_with([]).save_new(name, "another day's") }
  screen.press("ls")
  expect screen.final_names() == ["Invoice 004.PDF", "Invoice 005.PDF"]
  expect not screen.shows("typed") and not screen.shows("changed")
}

test "typed names clash, swap and are undone as any others are" {
  var screen = Screen.of(["a.pdf", "b.pdf"])
  screen.type_name("a.pdf", "b")
  expect screen.shows("a.pdf ✗ b.pdf typed CLASH") and screen.shows("b.pdf ✗ b.pdf CLASH")
  screen.run("gy")
  expect screen.shows("while a file is red")
  screen.press("\r")
  screen.type_name("b.pdf", "a")
  expect screen.shows("a.pdf ⇄ b.pdf typed swap") and screen.shows("b.pdf ⇄ a.pdf typed swap")
  screen.run("gy")
  expect files() == "a.pdf=b.pdf b.pdf=a.pdf" and screen.app.notice == "Renamed 2 files."
  screen.run("ugy")
  screen.press("g")
  expect files() == "a.pdf=a.pdf b.pdf=b.pdf" and screen.shows("No name would change.")
}

test "the preview follows each key of a name, Esc brings back the one before, and it can be emptied" {
  var screen = Screen.of(["a.pdf", "b.pdf", "c.pdf"])
  screen.press("n\r\t\rq")
  expect screen.shows("a.pdf → q.pdf typed") and not screen.session.has_quit()
  screen.press("{escape}")
  expect screen.final_names() == ["a 001.pdf", "b 002.pdf", "c 003.pdf"]
  screen.press("\rMemo\r")
  expect screen.final_names() == ["Memo.pdf", "b 001.pdf", "c 002.pdf"]
  screen.press("\rs")
  expect screen.shows("a.pdf → Memos.pdf")
  screen.press(escape)
  expect screen.shows("a.pdf → Memo.pdf")
  screen.press("\r{backspace.repeat(4)}")
  expect screen.shows("a.pdf → a 001.pdf")
  screen.press("\r")
  expect screen.final_names() == ["a 001.pdf", "b 002.pdf", "c 003.pdf"]
    and not screen.shows("typed")
}

test "no step touches a typed name, but the rules for new names do" {
  var screen = Screen.of(["a.pdf", "b.pdf", "README"])
  screen.press("c{right}{down}{right}\r")
  for name in ["a.pdf", "README"] { screen.type_name(name, "quote v1.2") }
  expect screen.final_names() == ["quote v1.2.pdf", "b.PDF", "quote v1.2"]
  screen.type_name("b.pdf", "Q1: totals")
  expect screen.is_red("Q1: totals.pdf") and screen.shows("can't have a colon (:)")
}

test "a typed name waits while its file is left out or isn't picked" {
  var screen = Screen.of(["a.pdf", "b.pdf"])
  screen.press("\rMemo\r \r")
  expect screen.shows("a.pdf - a.pdf left out") and screen.app.mode is :browsing
  screen.press(" /b\rg")
  expect screen.shows("No name would change.")
  screen.press("/{backspace}\rol")
  expect screen.shows("a.pdf → Memo.pdf typed") and screen.shows("b.pdf = b.pdf")
}

test "a typed name counts in a series, unless its file is left out" {
  var screen = Screen.of(["Invoice 001.pdf", "scan1.pdf", "scan2.jpg"])
  screen.press("/scan\r{usual_steps}")
  screen.type_name("scan2.jpg", "Invoice 5")
  expect screen.final_names() == ["Invoice 006.pdf", "Invoice 5.jpg"]
  screen.press(" ")
  expect screen.final_names() == ["Invoice 002.pdf", "scan2.jpg"]
}

test "Enter types no name on the undo screen, in another form, or where there's no file" {
  var screen = Screen.of(["a"])
  screen.run("n\rgy")
  screen.press("u\r")
  expect screen.app.mode is :undoing(_)
  screen.press("{escape}{each("w\t", "/\t", "/z\r\t")}\r")
  expect screen.app.mode is not :typing(_, _)
}

test "a typed name stays through other keys, and through a batch that's refused or fails" {
  var screen = Screen.of(["a", "b"])
  screen.run("n\rgy")
  screen.type_name("a 001", "Memo")
  screen.run(each("l", "s", "x\rd", "u{escape}", "ufy"))
  screen.press("n\rg")
  setback = each("full", "changed", "failing")
  match setback {
    "full" => Fs.free_bytes = 0
    "changed" => folder_with([]).save("b 002", "edited")
    else => Fs.failing_changes = [routine_changes + 10]
  }

  screen.run("y")
  expect screen.shows(if setback == "failing" { "Renaming failed" } else { "Nothing was renamed" })
  screen.press("\r")
  expect screen.shows("a 001 → Memo typed")
}

test "a batch or an undo drops every typed name, even of a file that it didn't move" {
  var screen = Screen.of(["a"])
  screen.run("n\rgy")
  _ = folder_with(["b"])
  screen.press("l")
  screen.type_name("b", "Memo")
  screen.run(" x\r{each("gy", "ugy")}")
  screen.press("d")
  screen.select("b")
  screen.press(" ")
  expect screen.shows("b = b") and screen.app.recipe.typed.is_empty()
}

test "a file that replaces one with a typed name is marked as changed, and named by the steps" {
  var screen = Screen.of(["scan.pdf"])
  screen.press("\rMemo\rn\r")
  move_away("scan.pdf")
  folder_with([]).save_new("scan.pdf", "another scan")
  screen.run(each("l", "gy"))
  screen.press(escape)
  expect screen.shows("scan.pdf → scan 001.pdf changed") and screen.shows("Was edited or replaced")
  expect files() == "scan.pdf=another scan"
  screen.select("scan.pdf")
  screen.press("\rx")
  expect screen.shows("scan.pdf → x.pdf typed") and not screen.shows("changed")
  screen.press(escape)
  move_back("scan.pdf")
  screen.press("l")
  expect screen.shows("scan.pdf → Memo.pdf typed")
}

// Says yes, and has another program act at the batch's first wait after this many changes.
fn Screen.confirm_beside(edit self, changes: Int, intrude: concurrent fn() fails io.Error) {
  due = Disk.changes_tried + changes
  _ = tasks.all(
    () => @run("y"),
    () => {
      while Disk.changes_tried < due { _ = tasks.sleep(10us) }
      sim.set_max_delay(0ms)  // So the batch can't go on in the middle.
      intrude()
    },
  )
}

fn replace_with_longer(name: Str) {
  io.rename("scans/{name}", "./{name}", durable: false)
  Fs.files["scans/{name}"] = copy "a longer newcomer".bytes
}

test "a batch is put back if a newcomer takes the place of a file with a typed name" {
  names = List.filled_by(500, at => "SCAN_{at + 1}.PDF")
  for name in names { Fs.files["scans/{name}"] = copy name.bytes }
  var screen = Screen.of([])
  screen.press("\x1b[F\rCredit note\r{usual_steps}g")
  screen.confirm_beside(routine_changes, () => replace_with_longer("SCAN_500.PDF"))

  folder = folder_with([])
  expect not folder.exists("Credit note.PDF")
  expect screen.listed() == names and names[..499].all(name => folder.read_text(name) == name)
  expect folder.read_text("SCAN_500.PDF") == "a longer newcomer"
  expect screen.shows("given their old names") and screen.shows("SCAN_500.PDF\"")
  screen.press("\r")
  expect screen.shows("2. [on ]") and screen.shows("SCAN_500.PDF → Invoice 500.PDF changed")
}

test "whenever files are replaced during a batch, no typed name goes to a newcomer" {
  set_time_limit(120s)
  names: List<Text> = ["a", "b", "c"]
  var screen = Screen.of(["a", "b", "c"])
  screen.type_name("a", "b")
  screen.type_name("b", each("a", "Memo"))
  screen.press("n\rg")
  typed = screen.final_names()

  // A newcomer differs in its size or in its date, and comes only while its file is still there.
  (targets, is_longer) = (each("a", "b", "c", "a b", "b c", "a b c"), each(true, false))
  folder = folder_with([])
  screen.confirm_beside(
    routine_changes + each(0..=20),
    () => for name in targets.words() {
      if Fs.files.get("scans/{name}") != (copy name.bytes) { continue }
      modified = folder.stat(name)?.modified
      replace_with_longer(name)
      if not is_longer { Fs.files["scans/{name}"] = copy "?".bytes }
      date: FileTime? = if is_longer { modified } else { FileTime.from_seconds(1) }
      file_details.set_metadata(folder, name, modified: date)
    },
  )

  held = names.map(name => {
    if not io.exists("./{name}") {
      copy name
    } else if is_longer {
      "a longer newcomer"
    } else {
      "?"
    }
  })

  if held[..2] == names[..2] {
    expect screen.shows("Renamed 3 files.") and typed.map(name => folder.read_text(name)) == held
  } else {
    expect screen.listed() == names and names.map(name => folder.read_text(name)) == held
    expect screen.message().contains("\"{if held[0] == "a" { "b" } else { "a" }}\"")
    expect offer_after_reopening() == (none, 3)
  }
}

test "a folder that takes the place of a file with a typed name isn't moved" {
  var screen = Screen.of(["a", "b"])
  screen.type_name("b", "Memo")
  screen.press("n\rg")
  screen.confirm_beside(routine_changes, () => {
    io.rename("scans/b", "./b", durable: false)
    Fs.files["scans/b/page"] = []
  })

  expect screen.message().contains(`"b": it has changed`) and screen.batch_on_offer() == 1
  screen.run("\rgy")
  expect screen.listed() == ["a"] and io.exists("scans/b/page")
}

// Makes files that have one size and date, and new inodes. None is freed until all are made.
fn make_twins(names: [Str]) {
  for name in names { Fs.files[name] = copy name.bytes }
  for name in names { move_back(name) }
}

test "a typed name doesn't pass to a file with its size and date, once its own is gone" {
  _ = folder_with([])
  make_twins(["a", "b"])
  var screen = Screen.of([])
  screen.type_name("a", "Memo")
  io.rename("scans/b", "scans/a")
  screen.press("l")
  expect screen.shows("a = a changed")
}

test "a typed name stays when the disk gives every file a new inode" {
  _ = folder_with([])
  make_twins(["a", "b"])
  var screen = Screen.of([])
  screen.type_name("a", "Memo")
  inode = screen.app.preview.rows[0].wish.file.inode
  make_twins(["a", "b"])
  screen.press("l")
  expect screen.shows("a → Memo typed") and screen.app.preview.rows[0].wish.file.inode != inode
}

test "wherever a swap of files with one size and date fails, a typed name goes only to its own" {
  set_time_limit(120s)
  for name in ["a", "b"] { Fs.files["scans/{name}"] = copy name.bytes }
  var screen = Screen.of([])
  expect screen.app.preview.rows[0].wish.file.stamp == screen.app.preview.rows[1].wish.file.stamp
  screen.type_name("a", "b")
  screen.type_name("b", "a")

  // If the disk goes on failing, the files can't be put back.
  Fs.failing_changes = [routine_changes + each(0..24)] + List.filled(each(0, 50), 0)
  screen.run("gy")
  Fs.failing_changes = []
  screen.press("{escape}{escape}l")
  for row in screen.app.preview.rows {
    text = folder_with([]).read_text(row.wish.file.name)
    expect not row.wish.is_typed or row.wish.new_name == if text == "a" { "b" } else { "a" }
  }

  if files() == "a=a b=b" { expect screen.final_names() == ["b", "a"] }
}

test "the key is named at 80 columns, and the file stays in sight in 16 rows" {
  for name in scans(40) { _ = folder_with([name]) }
  var screen = Screen.of([])
  screen.resize(80, 16)
  screen.press("a\r".repeat(each(0, 8)))
  name = each("scan1.pdf", "scan20.pdf", "scan40.pdf")
  screen.select(name)
  expect screen.shows("enter type name space leave out/take in i invert") and screen.shows("q quit")
  for keys in ["\rx", down.repeat(9), "\t{up.repeat(9)} i", "\x1b[6~", "long ".repeat(60), "\r"] {
    screen.press(keys)
    expect screen.files_in_sight() >= 2 and not screen.shows("left out")
    expect screen.shows("{name} → x") or screen.shows("{name} ✗ x")
  }

  expect screen.app.recipe.typed.keys() == [name]
}

fn Screen.row_of(self, text: Str) -> Size {
  @frame.text().lines().find_where(line => line.contains(text)) else panic("no {text} shows")
}

// Returns what a terminal sends for a button of the mouse.
fn mouse(button: Int, row: Size) -> Text { "\x1b[<{button};5;{row + 1}M" }

fn Screen.click(edit self, text: Str) {
  press = mouse(0, @row_of(text))
  @press(press + press.replace("M", "m"))
}

fn Screen.wheel_down(edit self, notches: Size) {
  @press(mouse(65, @row_of("New name") + 1).repeat(notches))
}

fn four_scans_but_the_first() -> Screen {
  var screen = Screen.of(["SCAN_1.PDF", "SCAN_2.PDF", "SCAN_3.PDF", "SCAN_4.PDF"])
  screen.press(" ")
  screen
}

test "after Tab or a click on the list, what's typed still goes to the step" {
  var screen = four_scans_but_the_first()
  screen.press("w")
  if each(true, false) { screen.press("\t") } else { screen.click("SCAN_3.PDF") }
  for keys in ["Big invoice", escape] {
    screen.press(keys)
    expect screen.shows(`whole name to "Big invoice"`) == (keys != escape)
    expect screen.app.recipe.left_out.keys() == ["SCAN_1.PDF"]
  }
}

test "after Tab, what's typed still goes to the pick" {
  var screen = four_scans_but_the_first()
  screen.press("/\tinv")
  expect screen.app.recipe.pick == "inv"
  screen.press(escape)
  expect screen.app.recipe.left_out.keys() == ["SCAN_1.PDF"]
}

test "Tab goes round a form's own fields" {
  var screen = four_scans_but_the_first()
  screen.press("r{each("\t\t\t", shift_tab.repeat(3))}i")
  expect screen.shows(`Replace "i" with ""`)
}

test "the mouse does nothing to the list while a name is typed" {
  for number in 1..=40 { _ = folder_with(["SCAN_{number}.PDF"]) }
  var screen = Screen.of([])
  screen.resize(80, 16)
  screen.press("\rMemo")
  screen.wheel_down(4)
  expect screen.shows("SCAN_1.PDF → Memo.PDF")
  screen.click("SCAN_2.PDF")
  screen.press("s")
  expect screen.shows("SCAN_1.PDF → Memos.PDF") and screen.shows(`Becomes "Memos.PDF".`)
  screen.press("\r ")
  expect screen.app.recipe.left_out.keys() == ["SCAN_1.PDF"]
}

// Letters that are shortcuts elsewhere, and every key that moves in a list or a form.
const form_keys: List<Text> = [
  "i",
  " ",
  "d",
  "p",
  "2",
  "\t",
  shift_tab,
  up,
  down,
  left,
  right,
  backspace,
] + ["\x1b[H", "\x1b[F", "\x1b[5~", "\x1b[6~"]

test "in any form, keys never reach the list, and the mouse there never changes where they go" (
  seed: u32,
) {
  set_time_limit(120s)
  var rng = random.new(seed)
  for name in scans(30) { Fs.files["scans/{name} id p2"] = [] }

  // Both get the same keys, and only the first gets the mouse.
  var screen = Screen.of([]), twin = Screen.of([])
  opening = "{down} {down.repeat(rng.below(20) + 1)}{each("r", "w", "a", "x", "c", "n", "/", "\r")}"
  screen.press(opening)
  twin.press(opening)
  (left_out, is_naming) = (screen.app.recipe.left_out.keys(), screen.app.mode is :typing(_, _))

  for _ in 0..12 {
    (selected, pick) = (screen.app.selected_file, copy screen.app.recipe.pick)
    if rng.chance(0.3) and screen.shows("New name") {
      if rng.chance(0.5) {
        screen.wheel_down(1 + rng.below(9))
      } else {
        screen.press(mouse(0, screen.row_of("New name") + rng.below(6)))
      }
    } else {
      key = form_keys[rng.below(form_keys.size)]
      screen.press(key)
      twin.press(key)
      expect screen.app.selected_file == selected or screen.app.recipe.pick != pick
    }

    expect screen.app.recipe.left_out.keys() == left_out and screen.app.recipe == twin.app.recipe
    expect screen.session.focused_name() == twin.session.focused_name()
    expect screen.session.focused_name() != "files"
    expect not is_naming or screen.frame.text() == twin.frame.text()
  }
}

test "in a step's form or the pick, the mouse still scrolls the list and selects a file" {
  for name in scans(40) { _ = folder_with([name]) }
  var screen = Screen.of([])
  screen.press(each("n", "/"))
  screen.click("scan3.pdf")
  expect screen.app.selected_file == 2 and screen.shows(`"scan3`)
  screen.wheel_down(40)
  expect screen.shows("scan40.pdf") and not screen.shows("scan3.pdf")
}

// Single keys, and a few runs of them that random keys would seldom find.
const moves: List<Text> = [
  "r",
  "w",
  "a",
  "x",
  "c",
  "n",
  "o",
  "i",
  "p",
  "d",
  "l",
  "s",
  "u",
  "g",
  "y",
  "[",
  "]",
  " ",
  "1",
  "/",
  ".",
  "\r",
  "\t",
  up,
  down,
  left,
  right,
  escape,
  backspace,
  "w\rn\r",
  "x\r",
  "n2\r",
  "\rgy",
  "gy",
  "gy",
  "ugy",
  "/00\r",
  "/*1\r",
  "w\rn{go_on}\r",
  "\r002\r",
  "\t\rMemo\r",
]

test "whatever is typed, no file is lost, and undo brings every name back" (choices: List<u8>) {
  set_time_limit(120s)
  Fs.ignores_case = choices.size % 2 == 0
  var screen = Screen.of(["001", "002", "003", "a001", "B.pdf"])
  start = files()
  for choice in choices.first_items(40) {
    screen.press(moves[choice % moves.size])
    if screen.app.dialog is not some(:working(_)) { continue }

    // The job does exactly what the screen showed, and nothing to a file that wasn't listed.
    folder = folder_with([])
    shown = Map.of(screen.app.preview.rows, row => (row.wish.file.name, copy row.wish.final_name()))
    expected = Listing.read(folder).files
      .map(file => (copy (shown.get(file.name) else file.name), folder.read_text(file.name)))
    screen.run("")
    for (name, text) in expected {
      expect folder.list_names().has(name) and folder.read_text(name) == text
    }
  }

  var later = Screen.of([])
  for _ in journal.headings(folder_with([])) { later.run("ugy") }
  expect files() == start
}

test "whatever was typed, s gives the batch's preview again once it's undone" (choices: List<u8>) {
  set_time_limit(120s)
  var screen = Screen.of(["001", "002", "003", "a001", "B.pdf"])
  screen.press("n\r")
  for keys in choices.first_items(20).map(choice => copy moves[choice % moves.size])
      + ["\rgy", "\rgy"] {
    screen.press(keys)
    if screen.app.dialog is not some(:working(_)) { continue }

    (rows, left_out) = (copy screen.app.preview.rows, screen.app.recipe.left_out.keys())
    screen.run("")
    screen.run("ugy")
    var later = Screen.of([])
    for name in later.listed() {
      later.press(if left_out.has(name) { " {down}" } else { down })
    }

    later.press("s")
    expect later.app.preview.rows == rows
    return
  }
}

type Event =
  | types(u8)
  | cancels
  | toggles
  | adds_step
  | reorders
  | replaced
  | swapped
  | runs
  | undoes

// Each file is known by what it holds, which the program never reads.
test "whatever happens, a file gets just what was typed for it, and no other does" (
  events: List<(Event, u8)>,
) {
  set_time_limit(120s)
  for at, name in ["a.pdf", "b.pdf", "c"] { Fs.files["scans/{name}"] = copy "{at}".bytes }
  var screen = Screen.of([])
  folder = folder_with([])

  // For each name, what its file held and what was typed.
  var typed = Map<Text, (Text, Text)>()
  for at, (event, choice) in events.first_items(12) {
    listed = screen.listed()
    (name, next) = (listed[choice % 3], listed[(Int(choice) + 1) % 3])
    is_left_out = screen.app.recipe.left_out.has(name)
    screen.select(name)
    match event {
      :types(which) => {
        text = ["a", "b", "Memo 2", "v1.2"][which % 4]
        screen.press(if is_left_out { "\r" } else { "\r{backspace.repeat(6)}{text}\r" })
        if not is_left_out { typed[name] = (folder.read_text(name), text) }
      }
      :cancels => screen.press("\rz{escape}")
      :toggles => screen.press(" ")
      :adds_step => screen.press("n{go_on}\r")
      :reorders => screen.press("o")
      :replaced => folder.save(name, "new".repeat(at + 1))
      :swapped => for (from, to) in [(name[..], "t"), (next[..], name[..]), ("t", next[..])] {
        folder.rename_new(from, to)
      }
      :runs | :undoes => {
        if event is :undoes { screen.press("u") }
        if event is :runs or screen.app.mode is :undoing(_) { screen.press("g") }
        if screen.app.dialog is some(:asking(_)) {
          shown = screen.app.preview.rows.map(
            row => (copy row.wish.final_name(), folder.read_text(row.wish.file.name))
          )
          screen.run("y")
          for (new_name, held) in shown { expect folder.read_text(new_name) == held }
          typed.clear()
        }
      }
    }

    screen.press("{escape}{escape}l")
    for row in screen.app.preview.rows {
      present = row.wish.file.name
      if typed.get(present) is some((held, text))
          and held == folder.read_text(present)
          and not row.wish.is_left_out {
        expect row.wish.is_typed and row.wish.new_name == text + extension_of(present)
      } else {
        expect not row.wish.is_typed
      }
    }
  }
}

fn extension_of(name: Str) -> Text {
  (_, some(end)) = name.cut_last('.') else return ""
  if end.has(' ') { "" } else { ".{end}" }
}

// Counts the rows of the list of files, by the sign between the two names.
fn Screen.files_in_sight(self) -> Size {
  @frame.text()
    .lines()
    .count(line => line.words().any(word => ["=", "-", "→", "⇄", "↪", "✗", "?"].has(word)))
}

// Looks for the name across the ends of lines, where a space can't be seen.
fn Screen.shows_whole(self, name: Str) -> Bool {
  @frame.text().replace("│", " ").words().list().join("").contains(name.replace(" ", ""))
}

test "eight steps leave room for two files in 16 rows" {
  for name in scans(39) { _ = folder_with([name]) }
  var screen = Screen.of([])
  screen.resize(80, 16)
  screen.press("r\rwInvoice\ra\rx\rc\rn\rn\rn\r")
  for number in reverse 1..9 {
    expect screen.files_in_sight() >= 2 and screen.shows("{number}. [on ]")
    screen.press("\r")
    expect screen.files_in_sight() >= 2 and screen.shows("Step {number}:")
    screen.press("\r{up}")
  }
}

test "the undo of a stopped run leaves room for two files in 16 rows, with all of its warnings" {
  var killed = Screen.of(["a", "b", "c"])
  Disk.snapshot_at = routine_changes + 18
  killed.run("n\rgy")
  with Fs, Disk, FileInfo, FileControl = Disk.at_snapshot() {
    folder_with([]).save("a 001", "edited")
    move_away("b 002")
    var screen = Screen.of([])
    screen.resize(80, 16)
    for _ in 0..3 {
      expect screen.shows("It stopped halfway") and screen.shows("have changed since")
      expect screen.shows("1 file is missing") and screen.files_in_sight() >= 2
      screen.press(down)
    }

    expect screen.shows(`"b 002" or "renaming-1-2 b"`)
  }
}

test "a long new name can be read whole in 24 rows" {
  var screen = Screen.of(["scan1.pdf"])
  name = "Minutes of the meeting ".repeat(10) + "end"
  screen.press("w{name}\r\t")
  expect screen.shows_whole("{name}.pdf")
}

test "a long typed name can be read whole in 24 rows" {
  var screen = Screen.of(["scan1.pdf"])
  name = "Minutes of the meeting ".repeat(10) + "end"
  screen.press("\r{name}")
  expect screen.shows_whole("{name}.pdf") and screen.shows("end.pdf typed")
  screen.press("\r")
  expect screen.shows_whole("{name}.pdf") and screen.shows("end.pdf typed")
}

test "the selection stays in sight when a long name or a smaller window takes its room" {
  for name in scans(20) { _ = folder_with([name]) }
  _ = folder_with(["scan9 {"x".repeat(200)} long.pdf"])
  var screen = Screen.of([])
  screen.press("{"a\r".repeat(8)}\t")
  for row in copy screen.app.preview.rows {
    expect screen.shows("{row.wish.file.name.last_bytes(9)} =")
    screen.press(down)
  }

  screen.resize(80, 16)
  expect screen.shows("8. [on ]") and screen.shows("scan20.pdf =")
}

// Returns words of any length, in letters of any width, that come to just this many bytes.
fn long_name(edit rng: random.Rng, size: Size) -> Text {
  letters: List<Text> = ["a", "b", "c", "d", "e", "ж", "語", "e\u{301}"]
  (variety, word_size) = (if rng.chance(0.7) { 5 } else { letters.size }, 1 + rng.below(80))
  var name = ""
  while name.size < size - 10 {
    for _ in 0..word_size { name.add(letters[rng.below(variety)]) }
    name.add(" ")
  }

  start = name.first_bytes(size - 1)
  start + "z".repeat(size - start.size)
}

// Selects each of three files in turn. `new_names` has what each row's file is to be called.
fn Screen.expect_in_sight(edit self, new_names: [Text], rows: Int) {
  for at, name in new_names {
    @app.selected_file = at
    @press("")
    expect @files_in_sight() >= 2
    expect rows < 24 or @shows_whole(name)
  }
}

test "whatever the steps and the names, the preview is in sight" (seed: u32) {
  set_time_limit(120s)
  var rng = random.new(seed)
  (columns, rows) = (
    if rng.chance(0.7) { 80 } else { 80 + rng.below(60) },
    each(16, 24) + rng.below(2) * rng.below(8),
  )
  Fs.ignores_case = true
  stem = long_name(edit rng, 253)
  for end in ["α", if rng.chance(0.5) { "Α" } else { "β" }, "γ"] {
    _ = folder_with([]).create_new(stem + end, replacing: none)
  }

  var screen = Screen.of([])
  screen.resize(columns, rows)
  for _ in 0..rng.below(9) {
    screen.press("{rng.choice("rwaxcn".char_list()) else 'n'}\r")
  }

  screen.app.add_step(:set_name(long_name(edit rng, 251) + if rng.chance(0.3) { "?" } else { "" }))
  screen.press("\r")
  if rng.chance(0.3) { screen.press("\t \t") }
  screen.expect_in_sight(screen.final_names(), rows)
  screen.press("n")
  screen.expect_in_sight(screen.final_names(), rows)
  screen.press("\r")
  screen.expect_in_sight(screen.final_names(), rows)
  expect screen.shows("{screen.app.recipe.steps.size}. [on ] Number")
  if screen.app.preview.move_count() < 3 or screen.app.preview.problem_count() > 0 { return }

  originals = screen.app.preview.rows.map(row => row.wish.file.name)
  new_names = screen.final_names()
  Disk.snapshot_at = routine_changes + 18  // Two files have their new names by then.
  screen.run("gy")
  with Fs, Disk, FileInfo, FileControl = Disk.at_snapshot() {
    folder_with([]).open_to_write(new_names[0]).add("edited")
    move_away(new_names[1])
    var later = Screen.of([])
    later.resize(columns, rows)
    expect later.shows("It stopped halfway") and later.shows("have changed since")
    later.expect_in_sight([originals[0], originals[2], originals[1]], rows)
    expect rows < 24 or later.shows_whole(new_names[1])
  }
}

test "it works in a window of any size" {
  var screen = Screen.of(["a rather long name.pdf"])
  screen.session.resize((each(1, 12, 20, 40, 300), each(1, 5, 12, 100)))
  screen.run("n\rgy")
  expect files().starts_with("a rather long name 001.pdf=")
  screen.run("ugy")
  expect files().starts_with("a rather long name.pdf=")
}
