import random
import ./listing { Listing }
import ./steps { Add, Step }

fn going_on(stem: Str, step: Number = Number {}) -> List<Step> {
  [Step { action: :set_name(stem) }, Step { action: :number(Number { ..step, goes_on: true }) }]
}

// Returns the new names of a batch, in a folder that has `others` too.
fn renamed(stack: [Step], batch: [Str], others: [Text] = []) -> List<Text> {
  other_names = batch.map(name => copy name) + others
  steps.run(stack, batch, Listing { files: [], other_names }).names
}

test "a series starts after its highest number, or at the first if that's greater" {
  (first, next) = each((0, "008"), (8, "008"), (9, "009"))
  expect renamed(going_on("x", Number { first }), ["a"], ["X 7.jpg", "x 0002"]) == ["x {next}"]
  expect renamed(going_on("x", Number { first }), ["a"]) == ["x 00{first}"]
}

test "a name is in a series only if it's joined as the step would join it" {
  other =
    each("x7", "x  7", "7 x", "ax 7", "x 7 copy", "x 7.pdf.bak", "x -7", "x +7", "x ٧", "x ", "7")
  expect renamed(going_on("x"), ["a"], [other]) == ["x 001"]
}

test "a series ignores case beyond ASCII, and how an accent is written" {
  expect renamed(going_on("Счёт"), ["a"], ["СЧЕ\u{308}Т 4"]) == ["Счёт 005"]
}

test "a number has up to 15 digits, apart from its padding" {
  expect renamed(going_on("x"), ["a"], ["x 999999999999998"]) == ["x 999999999999999"]
  expect renamed(going_on("x"), ["a"], ["x 999999999999999"]) == ["x 1000000000000000"]
  expect renamed(going_on("x"), ["a"], ["x 1{"0".repeat(each(15, 30))}"]) == ["x 001"]
  expect renamed(going_on("x"), ["a", "x {7.zero_pad(30)}"]) == ["x 008", "x 007"]
}

test "a series may end in a digit, and have no separator" {
  stack = going_on("2026", Number { separator: "" })
  expect renamed(stack, ["a.pdf", "20267.pdf"], ["2025099.pdf"]) == ["2026008.pdf", "2026007.pdf"]
}

test "a number after a dot isn't kept a second time as an extension" {
  stack = going_on("v1.2", Number { separator: "_" })
  expect renamed(stack, ["a", "v1.2_7", "v1.2_3.pdf"]) == ["v1.2_008", "v1.2_007", "v1.2_003.pdf"]
}

test "later steps don't affect the series" {
  stack = going_on("x") + [Step { action: :add(Add { text: " paid", side: :end }) }]
  expect renamed(stack, ["a", "x 2"], ["x 009 paid"]) == ["x 003 paid", "x 002 paid"]
}

test "each step that goes on has series of its own" {
  stack = going_on("x") + going_on("", Number { digits: 1, separator: "-" })[1..]
  expect renamed(stack, ["a", "b"], ["x 1", "x 003-4"]) == ["x 002-1", "x 003-5"]
}

// The rest is a slow model of the rules.
fn joined(stem: Str, digits: Str, step: Number) -> Text {
  if stem.is_empty() { return digits }
  (if step.side is :start { [digits, stem] } else { [stem, digits] }).join(step.separator)
}

// Tries each run of the name's characters as its number.
fn number_in(name: Str, stem: Str, step: Number) -> Int? {
  for from in 0..name.size {
    for to in from + 1..=name.size {
      number = name[from..to].parse_digits(10) else break
      whole = joined(stem, name[from..to], step)
      if whole.equals_no_case_ascii(name) or whole.equals_no_case_ascii(Name.split(name).stem) {
        return number
      }
    }
  }

  none
}

fn drawn(edit rng: random.Rng, texts: [Str]) -> Text { texts[rng.below(texts.size)] }

fn drawn_stem(edit rng: random.Rng) -> Text { drawn(edit rng, ["", "a", "A", "a1", "1a", "a.b"]) }

test "numbers agree with a slow model" (seed: u32) {
  var rng = random.new(seed)
  step = Number {
    first: rng.below(12),
    separator: each("", " ", ".", "1", "X"),
    side: each(Side.all),
  }

  var names = List<Text>()
  for _ in 0..12 {
    stem = drawn_stem(edit rng)
    digits = drawn(edit rng, ["", "0", "1", "02", "007", "11", "x"])
    names.push(joined(stem, digits, step) + drawn(edit rng, ["", ".pdf", ".5", ".b c"]))
  }

  stems = List.filled_by(8, _ => drawn_stem(edit rng))
  var expected = List<Int>()
  for at, stem in stems {
    var taken = names.filter_map(name => number_in(name, stem, step))
    for earlier in 0..at {
      if stems[earlier].equals_no_case_ascii(stem) { taken.push(expected[earlier]) }
    }

    var next: Int = step.first
    while taken.any(number => number >= next) { next += 1 }
    expected.push(number_in(names[at], stem, step) else next)
  }

  members = List.filled_by(stems.size, at => Member.of(stems[at], names[at], step))
  expect numbers(members, names, step) == expected
}
