// Where keys and the mouse go while a form is open.
import random
import system { FakeDisk }
import ../helpers { add_files }
import ./screen { Screen, backspace, down, escape, left, right, scans, shift_tab, up }

with Fs, Disk, FileInfo, FileControl = FakeDisk.new()

fn Screen.row_of(self, text: Str) -> Size {
  @frame.text().lines().find_where(line => line.contains(text)) else panic("no {text} shows")
}

// Returns what a terminal sends for a button of the mouse.
fn mouse(button: Int, row: Size) -> Text { "\x1b[<{button};5;{row + 1}M" }

fn Screen.click(edit self, text: Str) {
  press = mouse(0, @row_of(text))
  @press(press + press.replace("M", "m"))
}

fn Screen.wheel_down(edit self, notches: Size) {
  @press(mouse(65, @row_of("New name") + 1).repeat(notches))
}

fn four_scans_but_the_first() -> Screen {
  var screen = Screen.of(["SCAN_1.PDF", "SCAN_2.PDF", "SCAN_3.PDF", "SCAN_4.PDF"])
  screen.press(" ")
  screen
}

test "after Tab or a click on the list, what's typed still goes to the step" {
  var screen = four_scans_but_the_first()
  screen.press("w")
  if each(true, false) { screen.press("\t") } else { screen.click("SCAN_3.PDF") }
  for keys in ["Big invoice", escape] {
    screen.press(keys)
    expect screen.shows(`whole name to "Big invoice"`) == (keys != escape)
    expect screen.app.recipe.left_out.keys() == ["SCAN_1.PDF"]
  }
}

test "after Tab, what's typed still goes to the pick" {
  var screen = four_scans_but_the_first()
  screen.press("/\tinv")
  expect screen.app.recipe.pick == "inv"
  screen.press(escape)
  expect screen.app.recipe.left_out.keys() == ["SCAN_1.PDF"]
}

test "Tab goes round a form's own fields" {
  var screen = four_scans_but_the_first()
  screen.press("r{each("\t\t\t", shift_tab.repeat(3))}i")
  expect screen.shows(`Replace "i" with ""`)
}

test "the mouse does nothing to the list while a name is typed" {
  for number in 1..=40 { add_files(["SCAN_{number}.PDF"]) }
  var screen = Screen.of([])
  screen.resize(80, 16)
  screen.press("\rMemo")
  screen.wheel_down(4)
  expect screen.shows("SCAN_1.PDF → Memo.PDF")
  screen.click("SCAN_2.PDF")
  screen.press("s")
  expect screen.shows("SCAN_1.PDF → Memos.PDF") and screen.shows(`Becomes "Memos.PDF".`)
  screen.press("\r ")
  expect screen.app.recipe.left_out.keys() == ["SCAN_1.PDF"]
}

// Letters that are shortcuts elsewhere, and every key that moves in a list or a form.
const form_keys: List<Text> = [
  "i",
  " ",
  "d",
  "p",
  "2",
  "\t",
  shift_tab,
  up,
  down,
  left,
  right,
  backspace,
] + ["\x1b[H", "\x1b[F", "\x1b[5~", "\x1b[6~"]

test "in any form, keys never reach the list, and the mouse there never changes where they go" (
  seed: u32,
) {
  set_time_limit(120s)
  var rng = random.new(seed)
  for name in scans(30) { Fs.files["scans/{name} id p2"] = [] }

  // Both get the same keys, and only the first gets the mouse.
  var screen = Screen.of([]), twin = Screen.of([])
  opening = "{down} {down.repeat(rng.below(20) + 1)}{each("r", "w", "a", "x", "c", "n", "/", "\r")}"
  screen.press(opening)
  twin.press(opening)
  (left_out, is_naming) = (screen.app.recipe.left_out.keys(), screen.app.mode is :typing(_, _))

  for _ in 0..12 {
    (selected, pick) = (screen.app.selected_file, copy screen.app.recipe.pick)
    if rng.chance(0.3) and screen.shows("New name") {
      if rng.chance(0.5) {
        screen.wheel_down(1 + rng.below(9))
      } else {
        screen.press(mouse(0, screen.row_of("New name") + rng.below(6)))
      }
    } else {
      key = form_keys[rng.below(form_keys.size)]
      screen.press(key)
      twin.press(key)
      expect screen.app.selected_file == selected or screen.app.recipe.pick != pick
    }

    expect screen.app.recipe.left_out.keys() == left_out and screen.app.recipe == twin.app.recipe
    expect screen.session.focused_name() == twin.session.focused_name()
    expect screen.session.focused_name() != "files"
    expect not is_naming or screen.frame.text() == twin.frame.text()
  }
}

test "in a step's form or the pick, the mouse still scrolls the list and selects a file" {
  for name in scans(40) { add_files([name]) }
  var screen = Screen.of([])
  screen.press(each("n", "/"))
  screen.click("scan3.pdf")
  expect screen.app.selected_file == 2 and screen.shows(`"scan3`)
  screen.wheel_down(40)
  expect screen.shows("scan40.pdf") and not screen.shows("scan3.pdf")
}
