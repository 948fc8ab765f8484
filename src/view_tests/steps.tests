// Adding, editing and stacking steps, and the order in which they number the files.
import file_details
import system { FakeDisk, FileTime }
import ../helpers { folder_with }
import ./screen { Screen, backspace, delete, down, escape, left, right, up }

with Fs, Disk, FileInfo, FileControl = FakeDisk.new()

test "the new names follow as steps are added, moved, switched off and deleted" {
  var screen = Screen.of(["ab.pdf"])
  screen.press("n\rx\r")
  expect screen.shows("ab.pdf → b 001.pdf") and screen.shows("2. [on ] Cut 1 character")
  screen.press("[")
  expect screen.shows("1. [on ] Cut 1 character")
  screen.press(" ")
  expect screen.shows("ab.pdf → ab 001.pdf") and screen.shows("1. [off] Cut")
  screen.press("]dd")
  expect screen.shows("ab.pdf = ab.pdf")
}

test "a step stays off while it's edited, and doesn't move past an end of the stack" {
  var screen = Screen.of(["a.pdf"])
  screen.press("aX\rn\r]")
  expect screen.shows(`1. [on ] Add "X"`) and screen.shows("2. [on ] Number")
  screen.press(" \r")
  expect screen.shows("Step 2 (off):")
  screen.press("5\r")
  expect screen.shows("2. [off] Number") and screen.shows("a.pdf → Xa.pdf")
  screen.press(" ")
  expect screen.shows("a.pdf → Xa 005.pdf")
  for key in [delete, "["] {
    screen.press(key)
    expect screen.shows(`1. [on ] Add "X"`) and not screen.shows("2. [")
    expect screen.shows("a.pdf → Xa.pdf")
  }
}

test "the preview follows each key that's typed into a step" {
  var screen = Screen.of(["scan.pdf"])
  screen.press("rs")
  expect screen.shows("→ can.pdf")
  screen.press("{down}q")
  expect screen.shows("→ qcan.pdf") and not screen.session.has_quit()
  screen.press("{up}{backspace}d\t\t{right}")
  expect screen.shows("→ scan.pqf")
  screen.press("\r")
  expect screen.shows(`1. [on ] Replace "d" with "q" in the extension`)
}

test "Esc drops a new step, and puts an old one back as it was" {
  var screen = Screen.of(["a"])
  screen.press("ax{escape}")
  expect screen.shows("a = a") and screen.app.recipe.steps.is_empty()
  screen.press("ax\r\ry")
  expect screen.shows("a → xya")
  screen.press(escape)
  expect screen.shows("a → xa")
}

test "a number is typed or stepped, and stays in its range" {
  var screen = Screen.of(["a"])
  screen.press("n42{right}")
  expect screen.shows("a → a 043")
  screen.press("{down}999")
  expect screen.shows("Digits ‹ 99 ›")
  screen.press("{backspace}{backspace}{left}{down}{backspace}-{down}{left}")
  expect screen.shows("a → 43-a")
}

test "a number's last digit can be corrected" {
  var screen = Screen.of(["a"])
  screen.press("n2026\r\r{backspace}7")
  expect screen.shows("a → a 2027")
}

test "a number is edited as a text is, but a digit as the first key replaces it" (keys: List<u8?>) {
  var screen = Screen.of(["a"]), text = "2026"
  screen.press("n{text}\r\r")
  for at, key in keys.first_items(8) {
    if key is some(number) {
      if at == 0 { text.clear() }
      text.add("{number % 10}")
      screen.press("{number % 10}")
    } else {
      _ = text.pop()
      screen.press(backspace)
    }

    expect screen.shows("First number ‹ {text.to_int() else 0} ›")
  }
}

test "case is chosen with the arrows" {
  var screen = Screen.of(["tAx form.pdf"])
  screen.press("c{right}{right}\r")
  expect screen.shows("→ Tax Form.pdf")
}

test "o goes round the four orders, and the numbers follow" {
  folder = folder_with(["a.pdf", "b.pdf", "c.pdf"])
  for (name, time) in [("a.pdf", 2), ("b.pdf", 2), ("c.pdf", 1)] {
    file_details.set_metadata(folder, name, modified: FileTime.from_seconds(time))
  }

  var screen = Screen.of([])
  screen.press("n\r")
  for (title, stems) in [
    ("by name, backwards", ["c", "b", "a"]),
    ("oldest first", ["c", "a", "b"]),
    ("newest first", ["b", "a", "c"]),
    ("by name", ["a", "b", "c"]),
  ] {
    screen.press("o")
    expect screen.shows("3 files, {title}, in scans")
    for at, stem in stems { expect screen.shows("{stem}.pdf → {stem} 00{at + 1}.pdf") }
  }
}
