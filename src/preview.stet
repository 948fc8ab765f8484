// Says what would become of each file in a batch, and whether the batch may go ahead. Renaming and
// undoing both go through here.
import system
import ./clashes { Outcome }
import ./listing { File, Listing }
import ./steps { max_name_bytes }

pub data Wish {
  file: File,
  new_name: Text,
  is_left_out: Bool = false,
  // It may not be the file that the name is meant for.
  is_doubtful: Bool = false,
  // The file has had this name before, so the disk takes it, and the rules for new names don't
  // apply.
  is_old_name: Bool = false,
  // The user typed the name, and the steps had no part in it.
  is_typed: Bool = false,
}

// The signs that a memory stick refuses in a name.
pub table Sign  | char: Char | title: Str {
  backslash     | '\\'       | "a backslash"
  colon         | ':'        | "a colon"
  asterisk      | '*'        | "an asterisk"
  question_mark | '?'        | "a question mark"
  quote         | '"'        | "a quotation mark"
  less_than     | '<'        | "a less-than sign"
  greater_than  | '>'        | "a greater-than sign"
  bar           | '|'        | "a vertical bar"
}

pub type Flaw =
  | empty
  | hidden
  | slash
  | too_long
  | unwritable
  | final_dot
  | final_space
  | control
  | sign(Sign)

pub fn Flaw.message(self) -> Text {
  match self {
    :empty => "the name is empty"
    :hidden => "a dot at the start would hide it"
    :slash => "a name can't have a /"
    :too_long => "the name is too long"
    :unwritable => "it has a character that no name can have"
    :final_dot => "a name can't end in a dot"
    :final_space => "a name can't end in a space"
    :control => "a name can't have a control character"
    :sign(sign) => "a name can't have {sign.title} ({sign.char})"
  }
}

pub type Mark =
  | same
  | left_out
  | renamed
  // It takes a name that another file gives up.
  | chain
  // It trades names with another file.
  | swap
  // `rival` is the present name of something that would end up with the same name.
  | clash(rival: Text)
  | invalid(Flaw)
  // Its row has a `lookalike`, and nothing else is wrong.
  | lookalike

pub fn Mark.is_problem(self) -> Bool { self is :clash(_) | :invalid(_) | :lookalike }

// `lookalike` is a name that undo couldn't tell from the file's present one. It's apart from the
// mark, since it stays a problem whatever the new name is, and so is told along with any other.
pub data Row { wish: Wish, mark: Mark, lookalike: Text? = none }

pub type Preview { pub readonly rows: List<Row> }

pub fn Wish.final_name(self) -> Str {
  if @is_left_out { @file.name } else { @new_name }
}

pub fn Wish.moves(self) -> Bool { @final_name() != @file.name }

// The name reads back from the disk as it was written.
spec fn is_writable(name: Str) -> Bool {
  system.encode_file_name(name) is some(bytes)
    and not bytes.has(0)
    and system.escaped_name(bytes) == name.bytes
}

spec fn has_flaw(wish: Wish, flaw: Flaw) -> Bool {
  name = wish.new_name
  match flaw {
    :empty => name.size == 0
    :hidden => name.size > 0 and name[0] == '.'
    :slash => name.bytes.has('/')
    :too_long =>
      not wish.is_old_name and system.encode_file_name(name) is some(bytes) and bytes.size > 255
    :unwritable => not is_writable(name)
    :final_dot => name.size > 0 and name[name.size - 1] == '.'
    :final_space => name.size > 0 and name[name.size - 1] == ' '
    :control => any char in name.char_list() { Int(char) < 0x20 or 0x7f <= Int(char) <= 0x9f }
    :sign(sign) => name.char_list().has(sign.char)
  }
}

spec fn suits_a_stick(wish: Wish) -> Bool {
  not (has_flaw(wish, :final_dot) or has_flaw(wish, :final_space) or has_flaw(wish, :control))
    and every char in wish.new_name.char_list() {
      char is not '\\' | ':' | '*' | '?' | '"' | '<' | '>' | '|'
    }
}

pub spec fn is_possible(wish: Wish) -> Bool {
  not (has_flaw(wish, :empty)
      or has_flaw(wish, :hidden)
      or has_flaw(wish, :slash)
      or has_flaw(wish, :too_long)
      or has_flaw(wish, :unwritable))
    and (wish.is_old_name or suits_a_stick(wish))
}

// `taker` is to get the name that `giver` moves away from.
spec fn takes_from(listing: Listing, taker: Wish, giver: Wish) -> Bool {
  giver.moves() and listing.key(giver.file.name) == listing.key(taker.new_name)
}

// What each mark tells the user, apart from a clash or a lookalike.
spec fn is_true(mark: Mark, listing: Listing, wish: Wish, wishes: [Wish]) -> Bool {
  is_renamed = not wish.is_left_out and wish.new_name != wish.file.name
  is_respelled = listing.key(wish.new_name) == listing.key(wish.file.name)
  match mark {
    :same => not wish.is_left_out and wish.new_name == wish.file.name
    :left_out => wish.is_left_out
    :renamed => is_renamed
      and (is_respelled or every other in wishes { not takes_from(listing, wish, other) })
    :swap => is_renamed and not is_respelled and any other in wishes {
      takes_from(listing, wish, other) and takes_from(listing, other, wish)
    }
    :chain => is_renamed and not is_respelled and any other in wishes {
      takes_from(listing, wish, other) and not takes_from(listing, other, wish)
    }
    :invalid(flaw) => is_renamed and has_flaw(wish, flaw) and not is_possible(wish)
    :clash(_) | :lookalike => true
  }
}

// `name` is the present name of something other than the file at `at`, and has the same key.
pub spec fn looks_like(name: Str, at: Int, listing: Listing, wishes: [Wish]) -> Bool {
  0 <= at < wishes.size
    and listing.key(name) == listing.key(wishes[at].file.name)
    and ((any other in 0..wishes.size { other != at and wishes[other].file.name == name })
      or (listing.names().has(name) and not wishes.any(wish => wish.file.name == name)))
}

// Whatever the folder holds that has no wish stays where it is.
pub fn Preview.of(listing: Listing, wishes: [Wish]) -> Preview {
  claim result.rows.size == wishes.size
  claim every at, row in result.rows { row.wish == wishes[at] }

  // A file that would land on another's name is marked as a problem, and so is the other.
  claim every a in 0..wishes.size {
    every b in 0..wishes.size {
      if a != b
          and wishes[a].moves()
          and listing.key(wishes[a].final_name()) == listing.key(wishes[b].final_name()) {
        result.rows[a].mark.is_problem() and result.rows[b].mark.is_problem()
      }
    }
  }

  // So is one that would land on something outside the batch.
  claim every name in listing.names() {
    every row in result.rows {
      if row.wish.moves() and listing.key(row.wish.new_name) == listing.key(name) {
        row.mark.is_problem() or wishes.any(wish => wish.file.name == name)
      }
    }
  }

  // A clash is never a false alarm: the rival that it names would really have that name too.
  claim every at, row in result.rows {
    if row.mark is :clash(rival) {
      key = listing.key(row.wish.final_name())
      (any other in 0..wishes.size {
        other != at
          and wishes[other].file.name == rival
          and listing.key(wishes[other].final_name()) == key
      })
        or (listing.names().has(rival)
          and listing.key(rival) == key
          and not wishes.any(wish => wish.file.name == rival))
    }
  }

  // Nor is a lookalike. It's a problem just for a file that's to get a new name, and none is
  // missed.
  claim every at, row in result.rows {
    is_renamed = row.wish.moves() and not row.wish.is_old_name
    if row.lookalike is some(name) {
      is_renamed and looks_like(name, at, listing, wishes) and row.mark.is_problem()
    } else {
      row.mark is not :lookalike
        and if is_renamed {
          (every other in wishes { not looks_like(other.file.name, at, listing, wishes) })
            and every name in listing.names() { not looks_like(name, at, listing, wishes) }
        }
    }
  }

  // Nor is any other mark, and no impossible name goes unmarked.
  claim every row in result.rows { is_true(row.mark, listing, row.wish, wishes) }
  claim every row in result.rows {
    if row.wish.moves() and not is_possible(row.wish) { row.mark is :invalid(_) }
  }

  bystanders = names_outside(listing, wishes)
  rivals = clashes.find_rivals(outcomes(listing, wishes, bystanders))
  lookalikes = find_lookalikes(listing, wishes, bystanders)
  vacated = vacated_names(listing, wishes)
  var rows = List<Row>()
  for at, wish in wishes {
    invariant every a in 0..at {
      if rivals[a] is not none { rows[a].mark.is_problem() }
    }

    lookalike: Text? = if lookalikes[at] is some(other) and wish.moves() and not wish.is_old_name {
      name_at(other, wishes, bystanders)
    } else {
      none
    }

    mark: Mark = if wish.moves() and flaw_in(wish) is some(flaw) {
      :invalid(flaw)
    } else if rivals[at] is some(rival) {
      :clash(name_at(rival, wishes, bystanders))
    } else if lookalike is not none {
      :lookalike
    } else {
      harmless_mark(listing, wish, vacated)
    }

    rows.push(Row { wish, mark, lookalike })
  }

  Preview { rows }
}

pub fn Preview.problem_count(self) -> Size { @rows.count(row => row.mark.is_problem()) }

pub fn Preview.move_count(self) -> Size { @rows.count(row => row.wish.moves()) }

// For each name that the folder has now, returns the position of another with the same key. That
// happens on a disk that ignores case but keeps apart two ways of writing an accent, as a memory
// stick does, and in a folder that's only taken to ignore case. If such a file were renamed, undo
// would take its old name for a clash.
fn find_lookalikes(listing: Listing, wishes: [Wish], bystanders: [Text]) -> List<Size?> {
  clashes.find_twins(
    wishes.map(wish => listing.key(wish.file.name)) + bystanders.map(name => listing.key(name))
  )
}

// Positions count the wishes first, and then the bystanders.
fn name_at(position: Size, wishes: [Wish], bystanders: [Text]) -> Text {
  if position < wishes.size {
    wishes[position].file.name
  } else {
    bystanders[position - wishes.size]
  }
}

fn names_outside(listing: Listing, wishes: [Wish]) -> List<Text> {
  claim every name in listing.names() {
    result.has(name) or wishes.any(wish => wish.file.name == name)
  }

  claim every name in result {
    listing.names().has(name) and not wishes.any(wish => wish.file.name == name)
  }

  inside = Set.of(wishes.map(wish => wish.file.name))
  listing.names().filter(name => not inside.has(name))
}

fn outcomes(listing: Listing, wishes: [Wish], bystanders: [Text]) -> List<Outcome> {
  wishes.map(wish => Outcome { key: listing.key(wish.final_name()), moves: wish.moves() })
    + bystanders.map(name => Outcome { key: listing.key(name), moves: false, is_bystander: true })
}

spec fn lists_vacated(vacated: Map<Text, Text>, listing: Listing, wishes: [Wish]) -> Bool {
  (every wish in wishes {
    if wish.moves() { vacated.has(listing.key(wish.file.name)) }
  })
    and every from, to in vacated {
      any wish in wishes {
        wish.moves() and listing.key(wish.file.name) == from and listing.key(wish.new_name) == to
      }
    }
}

// Maps the key of each name that's given up to the key of the name that its file takes.
fn vacated_names(listing: Listing, wishes: [Wish]) -> Map<Text, Text> {
  claim lists_vacated(result, listing, wishes)

  var vacated = Map<Text, Text>()
  for wish in wishes {
    if wish.moves() {
      vacated[listing.key(wish.file.name)] = listing.key(wish.new_name)
    }
  }

  vacated
}

fn harmless_mark(listing: Listing, wish: Wish, vacated: Map<Text, Text>) -> Mark {
  if wish.is_left_out { return :left_out }
  if not wish.moves() { return :same }

  (from, to) = (listing.key(wish.file.name), listing.key(wish.new_name))
  onward = vacated.get(to) else return :renamed
  if from == to { :renamed } else if onward == from { :swap } else { :chain }
}

fn flaw_in(wish: Wish) -> Flaw? {
  claim if result is some(flaw) {
    has_flaw(wish, flaw) and not is_possible(wish)
  } else {
    is_possible(wish)
  }

  name = wish.new_name
  if name.is_empty() { return :empty }
  if name.starts_with(".") { return :hidden }
  if name.has('/') { return :slash }
  bytes = system.encode_file_name(name) else return :unwritable

  // If the disk gave the name back in another spelling, undo wouldn't find the file.
  if bytes.has(0) or system.decode_file_name(bytes) != name { return :unwritable }
  if wish.is_old_name { return none }
  if bytes.size > max_name_bytes { return :too_long }

  // A memory stick refuses or respells these. They're refused on every disk.
  if name.ends_with(".") { return :final_dot }
  if name.ends_with(" ") { return :final_space }
  for char in name.chars {
    if char is '\u{0}'..='\u{1f}' | '\u{7f}'..='\u{9f}' { return :control }
    if Sign.all.first_where(sign => sign.char == char) is some(sign) { return :sign(sign) }
  }

  none
}
