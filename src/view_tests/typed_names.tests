// Typing one file's name, and how long that name lasts.
import system { FakeDisk }
import ../helpers { add_files, open_folder }
import ../stops { parked_and_synced }
import ./screen { Screen, backspace, down, escape, files, go_on, right, usual_steps }

with Fs, Disk, FileInfo, FileControl = FakeDisk.new()

test "one scan gets a typed name, and tomorrow's is named like any other" {
  var screen = Screen.of(["Invoice 001.pdf", "SCAN_1.PDF", "SCAN_2.PDF", "SCAN_3.PDF"])
  screen.press("/scan\r{usual_steps}")
  screen.type_name("SCAN_2.PDF", "Credit note")
  expect screen.final_names() == ["Invoice 002.PDF", "Credit note.PDF", "Invoice 003.PDF"]
  expect screen.shows("SCAN_2.PDF → Credit note.PDF typed")
  expect screen.frame.text().count("typed") == 1
  screen.press("g")
  expect screen.shows("Rename 3 files?")
  screen.run("y")
  expect files()
    == [
      "Credit note.PDF=SCAN_2.PDF",
      "Invoice 001.pdf=Invoice 001.pdf",
      "Invoice 002.PDF=SCAN_1.PDF",
      "Invoice 003.PDF=SCAN_3.PDF",
    ].join(" ")

  for name in ["SCAN_1.PDF", "SCAN_2.PDF"] { open_folder().save_new(name, "another day's") }
  screen.press("ls")
  expect screen.final_names() == ["Invoice 004.PDF", "Invoice 005.PDF"]
  expect not screen.shows("typed") and not screen.shows("changed")
}

test "typed names clash, swap and are undone as any others are" {
  var screen = Screen.of(["a.pdf", "b.pdf"])
  screen.type_name("a.pdf", "b")
  expect screen.shows("a.pdf ✗ b.pdf typed CLASH") and screen.shows("b.pdf ✗ b.pdf CLASH")
  screen.run("gy")
  expect screen.shows("while a file is red")
  screen.press("\r")
  screen.type_name("b.pdf", "a")
  expect screen.shows("a.pdf ⇄ b.pdf typed swap") and screen.shows("b.pdf ⇄ a.pdf typed swap")
  screen.run("gy")
  expect files() == "a.pdf=b.pdf b.pdf=a.pdf" and screen.app.notice == "Renamed 2 files."
  screen.run("ugy")
  screen.press("g")
  expect files() == "a.pdf=a.pdf b.pdf=b.pdf" and screen.shows("No name would change.")
}

test "the preview follows each key of a name, Esc brings back the one before, and it can be emptied" {
  var screen = Screen.of(["a.pdf", "b.pdf", "c.pdf"])
  screen.press("n\r\t\rq")
  expect screen.shows("a.pdf → q.pdf typed") and not screen.session.has_quit()
  screen.press("{escape}")
  expect screen.final_names() == ["a 001.pdf", "b 002.pdf", "c 003.pdf"]
  screen.press("\rMemo\r")
  expect screen.final_names() == ["Memo.pdf", "b 001.pdf", "c 002.pdf"]
  screen.press("\rs")
  expect screen.shows("a.pdf → Memos.pdf")
  screen.press(escape)
  expect screen.shows("a.pdf → Memo.pdf")
  screen.press("\r{backspace.repeat(4)}")
  expect screen.shows("a.pdf → a 001.pdf")
  screen.press("\r")
  expect screen.final_names() == ["a 001.pdf", "b 002.pdf", "c 003.pdf"]
    and not screen.shows("typed")
}

test "no step touches a typed name, but the rules for new names do" {
  var screen = Screen.of(["a.pdf", "b.pdf", "README"])
  screen.press("c{right}{down}{right}\r")
  for name in ["a.pdf", "README"] { screen.type_name(name, "quote v1.2") }
  expect screen.final_names() == ["quote v1.2.pdf", "b.PDF", "quote v1.2"]
  screen.type_name("b.pdf", "Q1: totals")
  expect screen.is_red("Q1: totals.pdf") and screen.shows("can't have a colon (:)")
}

test "a typed name waits while its file is left out or isn't picked" {
  var screen = Screen.of(["a.pdf", "b.pdf"])
  screen.press("\rMemo\r \r")
  expect screen.shows("a.pdf - a.pdf left out") and screen.app.mode is :browsing
  screen.press(" /b\rg")
  expect screen.shows("No name would change.")
  screen.press("/{backspace}\rol")
  expect screen.shows("a.pdf → Memo.pdf typed") and screen.shows("b.pdf = b.pdf")
}

test "a typed name counts in a series, unless its file is left out" {
  var screen = Screen.of(["Invoice 001.pdf", "scan1.pdf", "scan2.jpg"])
  screen.press("/scan\r{usual_steps}")
  screen.type_name("scan2.jpg", "Invoice 5")
  expect screen.final_names() == ["Invoice 006.pdf", "Invoice 5.jpg"]
  screen.press(" ")
  expect screen.final_names() == ["Invoice 002.pdf", "scan2.jpg"]
}

test "Enter types no name on the undo screen, in another form, or where there's no file" {
  var screen = Screen.of(["a"])
  screen.run("n\rgy")
  screen.press("u\r")
  expect screen.app.mode is :undoing(_)
  screen.press("{escape}{each("w\t", "/\t", "/z\r\t")}\r")
  expect screen.app.mode is not :typing(_, _)
}

test "a typed name stays through other keys, and through a batch that's refused or fails" {
  var screen = Screen.of(["a", "b"])
  screen.run("n\rgy")
  screen.type_name("a 001", "Memo")
  screen.run(each("l", "s", "x\rd", "u{escape}", "ufy"))
  screen.press("n\rg")
  setback = each("full", "changed", "failing")
  match setback {
    "full" => Fs.free_bytes = 0
    "changed" => open_folder().save("b 002", "edited")
    else => Fs.failing_changes = [parked_and_synced(files: 2, kind: :later_batch)]
  }

  screen.run("y")
  expect screen.shows(if setback == "failing" { "Renaming failed" } else { "Nothing was renamed" })
  screen.press("\r")
  expect screen.shows("a 001 → Memo typed")
}

test "a batch or an undo drops every typed name, even of a file that it didn't move" {
  var screen = Screen.of(["a"])
  screen.run("n\rgy")
  add_files(["b"])
  screen.press("l")
  screen.type_name("b", "Memo")
  screen.run(" x\r{each("gy", "ugy")}")
  screen.press("d")
  screen.select("b")
  screen.press(" ")
  expect screen.shows("b = b") and screen.app.recipe.typed.is_empty()
}

type Event =
  | types(u8)
  | cancels
  | toggles
  | adds_step
  | reorders
  | replaced
  | swapped
  | runs
  | undoes

fn extension_of(name: Str) -> Text {
  (_, some(end)) = name.cut_last('.') else return ""
  if end.has(' ') { "" } else { ".{end}" }
}

// Each file is known by what it holds, which the program never reads.
test "whatever happens, a file gets just what was typed for it, and no other does" (
  events: List<(Event, u8)>,
) {
  set_time_limit(120s)
  for at, name in ["a.pdf", "b.pdf", "c"] { Fs.files["scans/{name}"] = copy "{at}".bytes }
  var screen = Screen.of([])
  folder = open_folder()

  // For each name, what its file held and what was typed.
  var typed = Map<Text, (Text, Text)>()
  for at, (event, choice) in events.first_items(12) {
    listed = screen.listed()
    (name, next) = (listed[choice % 3], listed[(Int(choice) + 1) % 3])
    is_left_out = screen.app.recipe.left_out.has(name)
    screen.select(name)
    match event {
      :types(which) => {
        text = ["a", "b", "Memo 2", "v1.2"][which % 4]
        screen.press(if is_left_out { "\r" } else { "\r{backspace.repeat(6)}{text}\r" })
        if not is_left_out { typed[name] = (folder.read_text(name), text) }
      }
      :cancels => screen.press("\rz{escape}")
      :toggles => screen.press(" ")
      :adds_step => screen.press("n{go_on}\r")
      :reorders => screen.press("o")
      :replaced => folder.save(name, "new".repeat(at + 1))
      :swapped => for (from, to) in [(name[..], "t"), (next[..], name[..]), ("t", next[..])] {
        folder.rename_new(from, to)
      }
      :runs | :undoes => {
        if event is :undoes { screen.press("u") }
        if event is :runs or screen.app.mode is :undoing(_) { screen.press("g") }
        if screen.app.dialog is some(:asking(_)) {
          shown = screen.app.preview.rows.map(
            row => (copy row.wish.final_name(), folder.read_text(row.wish.file.name))
          )
          screen.run("y")
          for (new_name, held) in shown { expect folder.read_text(new_name) == held }
          typed.clear()
        }
      }
    }

    screen.press("{escape}{escape}l")
    for row in screen.app.preview.rows {
      present = row.wish.file.name
      if typed.get(present) is some((held, text))
          and held == folder.read_text(present)
          and not row.wish.is_left_out {
        expect row.wish.is_typed and row.wish.new_name == text + extension_of(present)
      } else {
        expect not row.wish.is_typed
      }
    }
  }
}
