// What the user has asked for: the steps, the order of the files, which are picked or left out, and
// the names that she has typed.
import ./listing { File, Listing, fingerprint_of }
import ./pick { Pick }
import ./preview { Preview, Wish }
import ./routine { Routine }
import ./series { NewNumber }
import ./steps { Step }
import ./typed { TypedName, is_text_with_extension }

// The order in which files are shown and numbered.
pub table Order | title: Str {
  name          | "by name"
  name_reversed | "by name, backwards"
  oldest_first  | "oldest first"
  newest_first  | "newest first"
}

pub data Recipe {
  steps: List<Step> = [],
  order: Order = :name,
  pick: Text = "",
  // The present names of the files that are left out.
  left_out: Frozen<Set<Text>> = Frozen.of(Set()),
  // Each is under its file's name.
  typed: Frozen<Map<Text, TypedName>> = Frozen.of(Map()),
}

fn Recipe.picked(self, listing: Listing) -> List<File> {
  pick = Pick.of(@pick)
  listing.files.filter(file => pick.has(file.name))
}

fn Recipe.typed_for(self, file: File) -> read TypedName? {
  typed = try @typed.get(file.name)
  if typed.file == file { typed } else { none }
}

// It's empty if nothing is typed for the file.
pub fn Recipe.typed_text(self, file: File) -> Text { @typed_for(file)?.text else "" }

// An empty text leaves the file to the steps.
pub fn Recipe.type_name(edit self, file: File, text: Str) {
  claim if @typed.get(file.name) is some(typed) {
    typed.file == file and typed.text == text
  } else {
    text.is_empty()
  }

  claim every other: Text {
    other == file.name or @typed.get(other) == (old @typed).get(other)
  }

  @typed.edit_value((edit typed) => if text.is_empty() {
    _ = typed.swap_remove(file.name)
  } else {
    typed[file.name] = TypedName { file, text }
  })
}

pub fn Recipe.drop_typed(edit self) { @typed = Frozen.of(Map()) }

// Keeps typed names with their files if every inode has changed between two listings. While any
// file keeps its inode, one with a new inode is another file.
pub fn Recipe.follow_inodes(edit self, before: Listing, now: Listing) {
  if @typed.is_empty() { return }
  known = Set.of(before.files.map(file => file.identity()))
  if now.files.any(file => known.has(file.identity())) { return }
  for file in before.files {
    if @typed_for(file)?.with_inode_in(now) is some(found) { @type_name(found.file, found.text) }
  }
}

// Only the picked files get a wish. One that's left out, or has a typed name, uses up no number.
pub fn Recipe.wishes(self, listing: Listing) -> List<Wish> {
  claim is_permutation(result.map(wish => wish.file), @picked(listing))
  claim every wish in result {
    if @left_out.has(wish.file.name) { wish.final_name() == wish.file.name }
  }

  claim every wish in result { Pick.of(@pick).has(wish.file.name) }

  // A typed name goes only to the file that it was typed for. It's just the text, with the
  // extension.
  claim every wish in result {
    if wish.is_typed {
      @typed.get(wish.file.name) is some(typed)
        and typed.file == wish.file
        and is_text_with_extension(wish.final_name(), typed.text, wish.file.name)
    }
  }

  // And that file does get it, whatever the steps are, unless it's left out.
  claim every wish in result {
    if @typed.get(wish.file.name) is some(typed) and typed.file == wish.file {
      wish.is_typed == not @left_out.has(wish.file.name)
    }
  }

  // So every rule about new names applies.
  claim every wish in result { not wish.is_old_name }

  files = in_order(@picked(listing), @order)
  (old_names, typed_names) = @names_for_steps(files)
  var new_names = steps.new_names(@steps, old_names, listing, typed_names)
  var wishes = List<Wish>(), position = 0
  for at, file in files {
    invariant wishes.map(wish => wish.file) == files[..at]

    if @left_out.has(file.name) {
      wishes.push(Wish { file, new_name: file.name, is_left_out: true })
    } else if @typed_for(file) is some(typed) {
      wishes.push(Wish { file, new_name: typed.new_name(), is_typed: true })
    } else {
      // If a name was typed for a file like this one, she has to see that it isn't used.
      is_doubtful = @typed.has(file.name)
      wishes.push(Wish { file, new_name: replace(edit new_names[position], ""), is_doubtful })
      position += 1
    }
  }

  wishes
}

// Returns the numbers that those wishes take from their series.
pub fn Recipe.new_numbers(self, listing: Listing) -> List<NewNumber> {
  files = in_order(@picked(listing), @order)
  (old_names, typed_names) = @names_for_steps(files)
  steps.new_numbers(@steps, old_names, listing, typed_names)
}

// Returns the present names of the files that the steps name, and the typed names of the others.
fn Recipe.names_for_steps(self, files: [File]) -> (List<Str>, List<Text>) {
  var old_names = List<Str>(), typed_names = List<Text>()
  for file in files {
    if @left_out.has(file.name) { continue }
    if @typed_for(file) is some(typed) {
      typed_names.push(typed.new_name())
    } else {
      old_names.push(file.name)
    }
  }

  (old_names, typed_names)
}

// A file that isn't picked has no row, so no batch moves it, and a row that wants its name is red.
pub proof fn unpicked_is_safe(recipe: Recipe, listing: Listing, name: Text) {
  require listing.names().has(name), not Pick.of(recipe.pick).has(name)

  spec key = listing.key(name)
  claim if recipe.wishes(listing) returns wishes and Preview.of(listing, wishes) returns shown {
    every row in shown.rows {
      row.wish.file.name != name
        and if row.wish.moves() and listing.key(row.wish.new_name) == key { row.mark.is_problem() }
    }
  }
}

pub fn Recipe.routine(self, listing: Listing) -> Routine {
  files = @picked(listing)
  var typed = List<TypedName>()
  for file in files {
    if not @left_out.has(file.name) and @typed_for(file) is some(name) {
      typed.push(TypedName { file, text: name.text })
    }
  }

  Routine { steps: @steps, order: @order, pick: @pick, typed, fingerprint: fingerprint_of(files) }
}

// Typed names stay as they are, unless the files are the very ones that the kept batch listed, as
// they are after its undo. Then the preview has to be that batch's, typed names and all.
pub fn Recipe.with_routine(self, kept: Routine, listing: Listing) -> Recipe {
  var recipe = Recipe { ..self, steps: kept.steps, order: kept.order, pick: kept.pick }
  files = recipe.picked(listing)
  if kept.fingerprint != fingerprint_of(files) { return recipe }

  found = kept.typed.filter_map(typed => typed.with_inode_in(listing))
  texts = Map.of(found, typed => (typed.file.name, typed.text))
  for file in files {
    if not @left_out.has(file.name) { recipe.type_name(file, texts.get(file.name) else "") }
  }

  recipe
}

// Leaves out each of these files that was in, and takes in each that was out.
pub fn Recipe.toggle_files(edit self, names: [Text]) {
  @left_out.edit_value(
    (edit left_out) => for name in names {
      if not left_out.add(name) { _ = left_out.swap_remove(name) }
    }
  )
}

// Keeps the same files left out once they've been renamed.
pub fn Recipe.follow(edit self, moves: [Wish]) {
  new_names = Map.of(moves, wish => (wish.file.name, wish.new_name))
  @left_out = Frozen.of(Set.of(@left_out.keys().map(name => copy (new_names.get(name) else name))))
}

pub fn Order.next(self) -> Order { Order.all[(Int(self) + 1) % Order.all.size] }

fn in_order(take files: List<File>, order: Order) -> List<File> {
  match order {
    :name => files
    :name_reversed => files.reversed()
    :oldest_first => files.sorted_by(file => file.stamp.modified)
    :newest_first => files.sorted_by(file => file.stamp.modified).reversed()
  }
}
