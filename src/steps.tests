const no_files = Listing { files: [] }

fn after(action: Action, name: Str, position: Size = 0) -> Text {
  run([Step { action }], List.filled(position + 1, name), no_files).names[position]
}

test "replace changes every match, in one part of the name" {
  expect after(:replace(Replace { find: "p", replacement: "b" }), "pop.pdf") == "bob.pdf"
  expect after(:replace(Replace { find: "e", part: :extension }), "me.jpeg") == "me.jpg"
  expect after(:replace(Replace { find: "tmp", part: :extension }), "a.tmp") == "a"
  expect after(:replace(Replace { replacement: "x" }), "a.pdf") == "a.pdf"
}

test "only the text after the last dot is an extension, and only if it's one word" {
  expect after(:set_name("x"), "a.tar.gz") == "x.gz"
  expect after(:set_name("x"), each("README", "Minutes 3.5 final", "etc.")) == "x"
}

test "text is added at either end" {
  expect after(:add(Add { text: "old " }), "a.pdf") == "old a.pdf"
  expect after(:add(Add { text: " v1.2", side: :end }), "a.pdf") == "a v1.2.pdf"
}

test "cut removes whole characters" {
  expect after(:cut(Cut { count: 2 }), "e\u{301}té.pdf") == "é.pdf"
  expect after(:cut(Cut { count: 1, side: :end }), "cafe\u{301}.pdf") == "caf.pdf"
  expect after(:cut(Cut { count: 9, side: each(Side.all) }), "abc.pdf") == ".pdf"
}

test "case changes beyond ASCII" {
  expect after(:change_case(ChangeCase {}), "ÉTÉ.PDF") == "été.PDF"
  expect after(:change_case(ChangeCase { part: :extension }), "ÉTÉ.PDF") == "ÉTÉ.pdf"
  expect after(:change_case(ChangeCase { case: :upper }), "straße.pdf") == "STRASSE.pdf"
  expect after(:change_case(ChangeCase { case: :title }), "ΩΣ ΣΟΦΟΣ.pdf") == "Ως Σοφος.pdf"
  expect after(:change_case(ChangeCase { case: :title }), "ANN'S 2ND 'e\u{301}te'_x.pdf")
    == "Ann's 2nd 'E\u{301}te'_X.pdf"
}

test "title case keeps a capital İ as it's written" {
  expect after(:change_case(ChangeCase { case: :title }), each("İzmir.pdf", "İZMiR.pdf"))
    == "İzmir.pdf"
}

test "title case leaves alone a word that starts with any capital" {
  for code in 0..0x20000 {
    capital = Char.of(u32(code)) else continue

    // Ǆ and the like have a form of their own for titles.
    if unicode.lower_char(capital) == capital or unicode.title_char(capital) != capital { continue }
    if unicode.is_letter(capital) { expect in_title_case("{capital}bc") == "{capital}bc" }
  }
}

test "numbers count up from the first, and outgrow their digits" {
  expect after(:number(Number {}), "a.pdf", 6) == "a 007.pdf"
  number = Number { first: 98, digits: 2, separator: "-", side: :start }
  expect after(:number(number), "a.pdf", 2) == "100-a.pdf"
}

test "steps run in order, and a number by itself has no separator" {
  clear = Step { action: :set_name("") }
  number = Step { action: :number(Number {}) }
  expect run([clear, number], ["scan.pdf"], no_files).names == ["001.pdf"]
  expect run([number, clear], ["scan.pdf"], no_files).names == [".pdf"]
}

test "a step that's switched off does nothing" (steps: List<Step>, texts: List<Text>) {
  listing = Listing { files: [], other_names: texts }
  var names = List<Str>()
  for text in texts { names.push(text) }
  expect run(steps, names, listing).names
    == run(steps.filter(step => step.is_on), names, listing).names
  expect run(steps.map(step => Step { ..step, is_on: false }), names, listing).names == texts
}
