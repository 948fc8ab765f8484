// Undoing and forgetting a batch, and which files an undo takes in.
import io
import system { FakeDisk }
import tasks
import ../helpers { add_files, open_folder }
import ../stops { end_of_run }
import ./screen { Screen, down, escape, files, move_away, move_back }

with Fs, Disk, FileInfo, FileControl = FakeDisk.new()

test "a batch is undone on another day, after its own preview" {
  var first_day = Screen.of(["001", "002"])
  first_day.run("w\rn\rogy")
  expect files() == "001=002 002=001"

  _ = tasks.sleep(72h)
  var later = Screen.of([])
  later.press("u")
  expect later.shows("batch 1, from 3 days ago") and later.shows("001 ⇄ 002 swap")
  later.press(escape)
  expect later.shows("001 = 001")
  later.run("ugy")
  expect files() == "001=001 002=002" and later.shows("Put back 2 files.")
  later.press("u")
  expect later.shows("There's nothing to undo.")
}

test "the undo screen gives a batch's age" {
  (minutes, age) = each(
    (0, "just now"),
    (1, "1 minute ago"),
    (119, "119 minutes ago"),
    (120, "2 hours ago"),
    (2_879, "47 hours ago"),
    (2_880, "2 days ago"),
  )

  var screen = Screen.of(["a"])
  screen.run("n\rgy")
  _ = tasks.sleep(1m * minutes)
  screen.press("u")
  expect screen.shows("batch 1, from {age}.")
}

test "the undo screen says so if a batch is dated ahead of the clock" {
  var screen = Screen.of(["a"])
  screen.press("n\rgy")
  screen.app.work(now: Clock.now() + 5m)
  screen.press("u")
  expect screen.unwrapped().contains("from a time that this computer's clock hasn't reached.")
}

test "a clash blocks an undo until its file is left out" {
  var screen = Screen.of(["a", "b"])
  screen.run("n\rgy")
  open_folder().save_new("a", "new")
  screen.run("ugy")
  expect screen.is_red("a 001") and files() == "a=new a 001=a b 002=b"
  screen.run("\r gy")
  expect files() == "a=new a 001=a b=b"
}

test "forgetting a batch moves nothing, and uncovers the one before" {
  var screen = Screen.of(["a"])
  screen.run("n\rgy")
  add_files(["b"])
  screen.run("l \t gy")
  screen.run("ufy")
  expect files() == "a 001=a b 001=b"
  screen.run("ugy")
  expect files() == "a=a b 001=b"
}

test "undo points out files that have changed or gone" {
  var screen = Screen.of(["a", "b", "c"])
  screen.run("n\rgy")
  folder = open_folder()
  folder.save("a 001", "edited")
  folder.remove("c 003")
  screen.press("u")
  expect screen.shows("a 001 - a 001 changed") and screen.shows("c 003 ? c missing")
  screen.run(" gy")
  expect files() == "a=edited b=b"
}

test "a changed file in a swap says why it's left out, and has the swap's mark once it's in" {
  var screen = Screen.of(["001", "002"])
  screen.run("w\rn\rogy")
  open_folder().save("001", "edited")
  screen.press("u")
  expect screen.shows("001 ✗ 001 CLASH") and screen.shows("Was edited or replaced")
  screen.press(" ")
  expect screen.shows("001 ⇄ 002 changed")
}

test "a file that's left out stays so when undo renames it" {
  var screen = Screen.of(["001", "002"])
  screen.run("w\rn\rogy")
  screen.run("\t ugy")
  expect screen.shows("001 - 001 left out") and screen.shows("002 = 002")
}

test "a file that's left out of an undo is still left out when it's tried again" {
  var screen = Screen.of(["a", "b"])
  screen.run("n\rgy")
  Fs.free_bytes = 0
  screen.run("u gy")
  expect screen.shows("Nothing was put back")
  Fs.free_bytes = 100_000
  screen.run("\rgy")
  expect files() == "a 001=a b=b"
}

test "looking again leaves out a file that has changed since it was taken in" {
  var screen = Screen.of(["a"])
  screen.run("n\rgy")
  screen.press("u")
  for text in ["edited", "edited again"] {
    open_folder().save("a 001", text)
    screen.press("l")
    expect screen.shows("a 001 - a 001 changed")
    screen.press(" ")
  }
}

test "what's left out of one batch's undo isn't left out of another's" {
  var screen = Screen.of(["a"])
  screen.run("n\rgy")
  screen.press("u ")
  var other = Screen.of(["a"])
  other.run("ax\rgy")
  screen.press("l")
  expect screen.shows("batch 2") and screen.shows("xa → a")
}

test "a file that's left out of an undo stays so, though it's away for a look" {
  var screen = Screen.of(["a.pdf", "b.pdf"])
  screen.run("n\rgy")
  screen.press("u ")
  move_away("a 001.pdf")
  screen.press("l")
  move_back("a 001.pdf")
  screen.press("l")
  expect screen.shows("a 001.pdf - a 001.pdf left out")
  screen.run("gy")
  expect files() == "a 001.pdf=a.pdf b.pdf=b.pdf"
}

test "an edited file that's taken in stays so while it's away, unless it's edited again" {
  var screen = Screen.of(["a.pdf", "b.pdf"])
  screen.run("n\rgy")
  open_folder().save("a 001.pdf", "edited")
  screen.press("u ")
  move_away("a 001.pdf")
  screen.press("l")
  is_edited_again = each(false, true)
  if is_edited_again { io.save("a 001.pdf", "edited again") }
  move_back("a 001.pdf")
  screen.press("l")
  expect screen.final_names() == [if is_edited_again { "a 001.pdf" } else { "a.pdf" }, "b.pdf"]
}

type Setback = look_again | in_use | forget_in_use | disk_error(changes: u8)

test "only the user changes which files an undo takes in" (
  toggles: [Bool; 3],
  setbacks: List<Setback>,
) {
  set_time_limit(120s)
  var screen = Screen.of(["a", "b", "c"])
  screen.run("n\rgy")
  open_folder().save("c 003", "edited")
  screen.press("u")
  for is_toggled in toggles {
    screen.press(if is_toggled { " {down}" } else { down })
  }

  chosen = screen.final_names()

  for setback in setbacks.first_items(3) {
    match setback {
      :look_again => screen.press("l")
      :in_use | :forget_in_use => {
        _other = open_folder().lock()
        screen.run(if setback is :in_use { "gy" } else { "fy" })
      }
      :disk_error(changes) => {
        Fs.failing_changes = [changes % (end_of_run(files: 2, kind: :undo) + 1)]
        screen.run("gy")
        Fs.failing_changes = []
      }
    }

    if screen.app.mode is not :undoing(_) { break }
    screen.press("\r")
  }

  if screen.app.mode is :undoing(_) { screen.run("gy") }
  expect Screen.of([]).final_names() == chosen
}

type Happening = toggles | inverts | comes_or_goes | edited | refused | other_batch

// `is_in` is her choice, or the one that she was last shown.
data Tracked { is_in: Bool = true, is_away: Bool = false, is_edited: Bool = false }

test "whatever comes and goes, a file of an undo is in or out as she chose, until it's edited" (
  happenings: List<(Happening, u8)>,
) {
  set_time_limit(120s)
  names: List<Text> = ["a 001", "b 002", "c 003"]
  var screen = Screen.of(["a", "b", "c"]), tracked = List.filled(3, Tracked {})
  screen.run("n\rgy")
  screen.press("u")
  for turn, (happening, choice) in happenings.first_items(12) {
    (at, name) = (choice % 3, names[choice % 3])
    match happening {
      :toggles => if not tracked[at].is_away {
        screen.select(name)
        screen.press(" ")
        tracked[at].is_in = not tracked[at].is_in
      }
      :inverts => {
        screen.press("i")
        for edit file in tracked { file.is_in = file.is_in == file.is_away }
      }
      :comes_or_goes => {
        if tracked[at].is_away { move_back(name) } else { move_away(name) }
        tracked[at].is_away = not tracked[at].is_away
      }
      :edited => {
        text = "edit".repeat(turn + 1)
        if tracked[at].is_away { io.save("./{name}", text) } else { io.save("scans/{name}", text) }
        tracked[at].is_edited = true
      }
      :refused => {
        _other = open_folder().lock()
        screen.run("gy")
        screen.press("\r")
      }
      :other_batch => {
        var other = Screen.of(["z{turn}"])
        other.run("/z{turn}\rax\rgy")
        screen.press("l")
        other.run("ugy")
      }
    }

    screen.press("l")
    var expected = List<(Text, Bool)>()
    for position, edit file in tracked {
      if file.is_away { continue }
      if replace(edit file.is_edited, false) { file.is_in = false }
      expected.push((names[position], file.is_in))
    }

    expect screen.app.preview.rows.map(row => (row.wish.file.name, row.wish.moves())) == expected
  }
}
