// What the user has asked for: the steps, the order of the files, which are picked or left out, and
// the names that she has typed.
import ./listing { File, Listing, fingerprint_of }
import ./pick { Pick }
import ./preview { Preview, Wish }
import ./routine { Routine }
import ./series { NewNumber }
import ./steps { Step }
import ./typed { TypedName, is_text_with_extension }

// The order in which files are shown and numbered.
pub table Order | title: Str {
  name          | "by name"
  name_reversed | "by name, backwards"
  oldest_first  | "oldest first"
  newest_first  | "newest first"
}

pub data Recipe {
  steps: List<Step> = [],
  order: Order = :name,
  pick: Text = "",
  // The present names of the files that are left out.
  left_out: Frozen<Set<Text>> = Frozen.of(Set()),
  // Each is under its file's name.
  typed: Frozen<Map<Text, TypedName>> = Frozen.of(Map()),
}

fn Recipe.picked(self, listing: Listing) -> List<File> {
  pick = Pick.of(@pick)
  listing.files.filter(file => pick.has(file.name))
}

fn Recipe.typed_for(self, file: File) -> read TypedName? {
  typed = try @typed.get(file.name)
  if typed.file == file { typed } else { none }
}

// A typed name has no effect while its file is left out.
fn Recipe.typed_in_effect(self, file: File) -> read TypedName? {
  typed = try @typed_for(file)
  if @left_out.has(file.name) { none } else { typed }
}

// It's empty if nothing is typed for the file.
pub fn Recipe.typed_text(self, file: File) -> Text { @typed_for(file)?.text else "" }

// An empty text leaves the file to the steps.
pub fn Recipe.type_name(edit self, file: File, text: Str) {
  claim if @typed.get(file.name) is some(typed) {
    typed.file == file and typed.text == text
  } else {
    text.is_empty()
  }

  claim every other: Text {
    other == file.name or @typed.get(other) == (old @typed).get(other)
  }

  @typed.edit_value((edit typed) => if text.is_empty() {
    _ = typed.swap_remove(file.name)
  } else {
    typed[file.name] = TypedName { file, text }
  })
}

pub fn Recipe.drop_typed(edit self) { @typed = Frozen.of(Map()) }

// Keeps typed names with their files if every inode has changed between two listings. While any
// file keeps its inode, one with a new inode is another file.
pub fn Recipe.follow_inodes(edit self, before: Listing, now: Listing) {
  if @typed.is_empty() { return }
  known = Set.of(before.files.map(file => file.identity()))
  if now.files.any(file => known.has(file.identity())) { return }
  for file in before.files {
    if @typed_for(file)?.with_inode_in(now) is some(found) { @type_name(found.file, found.text) }
  }
}

// Only the picked files get a wish. One that's left out, or has a typed name, uses up no number.
pub fn Recipe.wishes(self, listing: Listing) -> List<Wish> {
  claim is_permutation(result.map(wish => wish.file), @picked(listing))
  claim every wish in result {
    if @left_out.has(wish.file.name) { wish.final_name() == wish.file.name }
  }

  claim every wish in result { Pick.of(@pick).has(wish.file.name) }

  // A typed name goes only to the file that it was typed for. It's just the text, with the
  // extension.
  claim every wish in result {
    if wish.is_typed {
      @typed.get(wish.file.name) is some(typed)
        and typed.file == wish.file
        and is_text_with_extension(wish.final_name(), typed.text, wish.file.name)
    }
  }

  // And that file does get it, whatever the steps are, unless it's left out.
  claim every wish in result {
    if @typed.get(wish.file.name) is some(typed) and typed.file == wish.file {
      wish.is_typed == not @left_out.has(wish.file.name)
    }
  }

  // So every rule about new names applies.
  claim every wish in result { not wish.is_old_name }

  @naming(listing).wishes
}

// Returns the numbers that those wishes take from their series.
pub fn Recipe.new_numbers(self, listing: Listing) -> List<NewNumber> {
  @naming(listing).new_numbers
}

data Naming { wishes: List<Wish>, new_numbers: List<NewNumber> }

fn Recipe.naming(self, listing: Listing) -> Naming {
  files = in_order(@picked(listing), @order)
  var wishes = files.map(file => @wish_before_steps(file))
  positions = left_to_steps(wishes)
  old_names = positions.map(at => files[at].name[..])
  typed_names = wishes.filter(wish => wish.is_typed).map(wish => wish.new_name)
  var output = steps.run(@steps, old_names, listing, typed_names)
  for index, at in positions {
    invariant wishes.map(wish => wish.file) == files

    wishes[at].new_name = replace(edit output.names[index], "")
  }

  Naming { wishes, new_numbers: output.new_numbers }
}

// Returns the positions of the wishes that the steps are to name.
fn left_to_steps(wishes: [Wish]) -> List<Int> {
  List
    .filled_by(wishes.size, at => at)
    .filter(at => not wishes[at].is_left_out and not wishes[at].is_typed)
}

// If it's for the steps to name the file, its new name is still empty.
fn Recipe.wish_before_steps(self, file: File) -> Wish {
  if @typed_in_effect(file) is some(typed) {
    Wish { file, new_name: typed.new_name(), is_typed: true }
  } else if @left_out.has(file.name) {
    Wish { file, new_name: file.name, is_left_out: true }
  } else {
    // If a name was typed for a file like this one, she has to see that it isn't used.
    Wish { file, new_name: "", is_doubtful: @typed.has(file.name) }
  }
}

// A file that isn't picked has no row, so no batch moves it, and a row that wants its name is red.
pub proof fn unpicked_is_safe(recipe: Recipe, listing: Listing, name: Text) {
  require listing.names().has(name), not Pick.of(recipe.pick).has(name)

  spec key = listing.key(name)
  claim if recipe.wishes(listing) returns wishes and Preview.of(listing, wishes) returns shown {
    every row in shown.rows {
      row.wish.file.name != name
        and if row.wish.moves() and listing.key(row.wish.new_name) == key { row.mark.is_problem() }
    }
  }
}

pub fn Recipe.routine(self, listing: Listing) -> Routine {
  files = @picked(listing)
  typed = files.filter_map(file => copy @typed_in_effect(file))
  Routine { steps: @steps, order: @order, pick: @pick, typed, fingerprint: fingerprint_of(files) }
}

// Typed names stay as they are, unless the files are the very ones that the kept batch listed, as
// they are after its undo. Then the preview has to be that batch's, typed names and all.
pub fn Recipe.with_routine(self, kept: Routine, listing: Listing) -> Recipe {
  var recipe = Recipe { ..self, steps: kept.steps, order: kept.order, pick: kept.pick }
  files = recipe.picked(listing)
  if kept.fingerprint != fingerprint_of(files) { return recipe }

  found = kept.typed.filter_map(typed => typed.with_inode_in(listing))
  texts = Map.of(found, typed => (typed.file.name, typed.text))
  for file in files {
    if not @left_out.has(file.name) { recipe.type_name(file, texts.get(file.name) else "") }
  }

  recipe
}

// Leaves out each of these files that was in, and takes in each that was out.
pub fn Recipe.toggle_files(edit self, names: [Text]) {
  @left_out.edit_value(
    (edit left_out) => for name in names {
      if not left_out.add(name) { _ = left_out.swap_remove(name) }
    }
  )
}

// Keeps the same files left out once they've been renamed.
pub fn Recipe.follow(edit self, moves: [Wish]) {
  new_names = Map.of(moves, wish => (wish.file.name, wish.new_name))
  @left_out = Frozen.of(Set.of(@left_out.keys().map(name => copy (new_names.get(name) else name))))
}

pub fn Order.next(self) -> Order { Order.all[(Int(self) + 1) % Order.all.size] }

fn in_order(take files: List<File>, order: Order) -> List<File> {
  match order {
    :name => files
    :name_reversed => files.reversed()
    :oldest_first => files.sorted_by(file => file.stamp.modified)
    :newest_first => files.sorted_by(file => file.stamp.modified).reversed()
  }
}
