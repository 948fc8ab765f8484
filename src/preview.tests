import ./helpers { does_stick_keep, file_of }

fn wish(from: Str, to: Str, is_left_out: Bool = false) -> Wish {
  Wish { file: file_of(from), new_name: to, is_left_out }
}

fn marks(wishes: [Wish], other_names: [Text] = [], ignores_case: Bool = false) -> List<Mark> {
  listing = Listing { files: wishes.map(each => each.file), other_names, ignores_case }
  Preview.of(listing, wishes).rows.map(row => row.mark)
}

test "swaps, chains and rings aren't clashes" {
  expect marks([wish("a", "b"), wish("b", "a"), wish("c", "c")]) == [:swap, :swap, :same]
  expect marks([wish("a", "b"), wish("b", "c"), wish("c", "d")]) == [:chain, :chain, :renamed]
  expect marks([wish("a", "b"), wish("b", "c"), wish("c", "a")]) == [:chain, :chain, :chain]
}

test "two files can't take one name, even one that's vacated" {
  expect marks([wish("a", "c"), wish("b", "c"), wish("c", "d")])
    == [:clash("b"), :clash("a"), :renamed]
}

test "a file that's left out holds on to its name, and lays no claim to another" {
  expect marks([wish("a", "b"), wish("b", "a", is_left_out: true)]) == [:clash("b"), :clash("a")]
  expect marks([wish("a", "c"), wish("b", "c", is_left_out: true)]) == [:renamed, :left_out]
}

test "a folder's name is taken" {
  expect marks([wish("a", "old")], other_names: ["old"]) == [:clash("old")]
}

test "names that differ in case clash only on a disk that ignores it" {
  wishes = [wish("a", "B"), wish("b", "b"), wish("c", "C")]
  expect marks(wishes) == [:renamed, :same, :renamed]
  expect marks(wishes, ignores_case: true) == [:clash("b"), :clash("a"), :renamed]
}

test "a name that the disk can't take, or that would hide the file, is refused" {
  expect marks([wish("a", "")]) == [:invalid(:empty)]
  expect marks([wish("a", each(".", "..", ".pdf"))]) == [:invalid(:hidden)]
  expect marks([wish("a", "x/y")]) == [:invalid(:slash)]
  expect marks([wish("a", "x\u{0}")]) == [:invalid(:unwritable)]
  expect marks([wish("a", "é".repeat(128))]) == [:invalid(:too_long)]
  expect marks([wish("a", "x".repeat(255))]) == [:renamed]
}

test "a name that a memory stick won't keep is refused for the right reason" {
  expect marks([wish("a", "x.")]) == [:invalid(:final_dot)]
  expect marks([wish("a", "x ")]) == [:invalid(:final_space)]
  expect marks([wish("a", "x{each("\t", "\n", "\u{7f}", "\u{85}")}y")]) == [:invalid(:control)]
  sign = each(`\`, ":", "*", "?", `"`, "<", ">", "|")
  expect marks([wish("a", "x{sign}y")]) is [:invalid(flaw)] and flaw.message().ends_with("({sign})")
}

test "a name that would read back differently is refused" {
  broken = system.decode_file_name([0xef, 0xbf, 'x', 0xbd])
  expect marks([wish(broken, broken.replace("x", "y"))]) == [:renamed]
  expect marks([wish(broken, broken.replace("x", ""))]) == [:invalid(:unwritable)]
}

test "a new name is green just if a memory stick keeps it, and any name may stay or come back" {
  char = Char.of(u32(each(1..0x180))) else panic("it's below the surrogates")
  name = each("a{char}", "a{char}b")
  expect marks([wish(each("old", "old{char}"), name)])[0].is_problem() == not does_stick_keep(name)
  expect marks([wish(name, name)]) == [:same]
  expect marks([wish(name, "new")]) == [:renamed]
  expect char == '/' or marks([Wish { ..wish("new", name), is_old_name: true }]) == [:renamed]
}

type Letter = a | b | c | d | e | f

test "a batch is blocked exactly when it would leave fewer names than it found" (
  choices: [(Letter, Bool); 4],
) {
  var wishes = List<Wish>(), names_after = Set.of(["f"])
  for at, (target, is_left_out) in choices {
    wishes.push(wish(Letter.all[at].name, target.name, is_left_out))
    _ = names_after.add(if is_left_out { Letter.all[at].name } else { target.name })
  }

  expect marks(wishes, other_names: ["f"]).any(mark => mark.is_problem()) == (names_after.size < 5)
}
