// Adding, editing and stacking steps.
import system { FakeDisk }
import ./screen { Screen, backspace, down, escape, left, right, up }

with Fs, Disk, FileInfo, FileControl = FakeDisk.new()

test "the new names follow as steps are added, moved, switched off and deleted" {
  var screen = Screen.of(["ab.pdf"])
  screen.press("n\rx\r")
  expect screen.shows("ab.pdf → b 001.pdf") and screen.shows("2. [on ] Cut 1 character")
  screen.press("[")
  expect screen.shows("1. [on ] Cut 1 character")
  screen.press(" ")
  expect screen.shows("ab.pdf → ab 001.pdf") and screen.shows("1. [off] Cut")
  screen.press("]dd")
  expect screen.shows("ab.pdf = ab.pdf")
}

test "the preview follows each key that's typed into a step" {
  var screen = Screen.of(["scan.pdf"])
  screen.press("rs")
  expect screen.shows("→ can.pdf")
  screen.press("{down}q")
  expect screen.shows("→ qcan.pdf") and not screen.session.has_quit()
  screen.press("{up}{backspace}d\t\t{right}")
  expect screen.shows("→ scan.pqf")
  screen.press("\r")
  expect screen.shows(`1. [on ] Replace "d" with "q" in the extension`)
}

test "Esc drops a new step, and puts an old one back as it was" {
  var screen = Screen.of(["a"])
  screen.press("ax{escape}")
  expect screen.shows("a = a") and screen.app.recipe.steps.is_empty()
  screen.press("ax\r\ry")
  expect screen.shows("a → xya")
  screen.press(escape)
  expect screen.shows("a → xa")
}

test "a number is typed or stepped, and stays in its range" {
  var screen = Screen.of(["a"])
  screen.press("n42{right}")
  expect screen.shows("a → a 043")
  screen.press("{down}999")
  expect screen.shows("Digits ‹ 99 ›")
  screen.press("{backspace}{backspace}{left}{down}{backspace}-{down}{left}")
  expect screen.shows("a → 43-a")
}

test "a number's last digit can be corrected" {
  var screen = Screen.of(["a"])
  screen.press("n2026\r\r{backspace}7")
  expect screen.shows("a → a 2027")
}

test "a number is edited as a text is, but a digit as the first key replaces it" (keys: List<u8?>) {
  var screen = Screen.of(["a"]), text = "2026"
  screen.press("n{text}\r\r")
  for at, key in keys.first_items(8) {
    if key is some(number) {
      if at == 0 { text.clear() }
      text.add("{number % 10}")
      screen.press("{number % 10}")
    } else {
      _ = text.pop()
      screen.press(backspace)
    }

    expect screen.shows("First number ‹ {text.to_int() else 0} ›")
  }
}

test "case is chosen with the arrows" {
  var screen = Screen.of(["tAx form.pdf"])
  screen.press("c{right}{right}\r")
  expect screen.shows("→ Tax Form.pdf")
}
