fn picked(text: Str) -> List<Text> {
  names: List<Text> = ["a.pdf", "a.pdf.bak", "B.PDF", "c[1].txt", "Скан.jpg"]
  names.filter(name => Pick.of(text).has(name))
}

test "a pick is found anywhere in a name, in any case" {
  expect picked(".pdf") == ["a.pdf", "a.pdf.bak", "B.PDF"]
  expect picked("скан") == ["Скан.jpg"]
  expect picked("").size == 5
}

test "a pick with a star has to match the whole name" {
  expect picked("*.pdf") == ["a.pdf", "B.PDF"]
  expect picked("A*.*.*") == ["a.pdf.bak"]
  expect picked(each("pdf*", "a.p*pdf")).is_empty()
  expect picked(each("*", "**")).size == 5
}

test "no other character is special" {
  expect picked("[1]") == ["c[1].txt"]
  expect picked(each("?", "[ab]", " ", `\*`)).is_empty()
}

test "an accent counts, however it's written, and a final sigma is a sigma" {
  name = each("café", "cafe\u{301}")
  expect Pick.of(each("É", "E\u{301}")).has(name) and not Pick.of("cafe").has(name)
  expect Pick.of("ΟΣ").has(each("λογος", "ποσο"))
}

// Tries every length for every star.
fn matches_whole(pattern: [Char], name: [Char]) -> Bool {
  first = pattern.first() else return name.is_empty()
  if first == '*' and matches_whole(pattern[1..], name) { return true }
  if name.is_empty() { return false }
  if first == '*' { return matches_whole(pattern, name[1..]) }
  first.lower_ascii() == name[0].lower_ascii() and matches_whole(pattern[1..], name[1..])
}

// Returns every text of up to this many of the letters.
fn texts(letters: Str, length: Size) -> List<Text> {
  var all: List<Text> = [""]
  if length == 0 { return all }
  for rest in texts(letters, length - 1) {
    for letter in letters.chars { all.push("{letter}{rest}") }
  }

  all
}

test "every short pick agrees with a slow search" {
  names = texts("Aж*", 4)
  for text in texts("aж*", 5) {
    pick = Pick.of(text)
    for name in names {
      expect pick.has(name)
        == if text.has('*') {
          matches_whole(text.char_list(), name.char_list())
        } else {
          name.lower_ascii().contains(text)
        }
    }
  }
}

test "many stars don't make a pick slow" {
  expect not Pick.of("*a".repeat(100) + "*b*").has("a".repeat(255))
}
