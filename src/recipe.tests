import ./helpers { file_of }
import ./steps { Number }

// Numbers the files a, b and c, of which b is the oldest and a the newest.
fn numbered(order: Order, toggled: [Text] = [], pick: Str = "") -> List<Text> {
  files = [file_of("a", time: 3), file_of("b", time: 1), file_of("c", time: 2)]
  var recipe = Recipe { steps: [Step { action: :number(Number { digits: 1 }) }], order, pick }
  recipe.toggle_files(toggled)
  recipe.wishes(Listing { files }).map(wish => wish.new_name)
}

test "files are numbered in the chosen order" {
  expect numbered(:name) == ["a 1", "b 2", "c 3"]
  expect numbered(:name_reversed) == ["c 1", "b 2", "a 3"]
  expect numbered(:oldest_first) == ["b 1", "c 2", "a 3"]
  expect numbered(:newest_first) == ["a 1", "c 2", "b 3"]
}

test "a file that's left out leaves no gap in the numbers" {
  expect numbered(:name, ["b"]) == ["a 1", "b", "c 2"]
  expect numbered(:name, ["b", "b"]) == ["a 1", "b 2", "c 3"]
}

test "a file that isn't picked gets no wish, and uses no number" {
  expect numbered(each(Order.all), pick: "C") == ["c 1"]
  expect numbered(:name, ["a"], pick: "b") == ["b 1"]
}

fn Recipe.names_for(self, files: [File]) -> List<Text> {
  @wishes(Listing { files }).map(wish => wish.new_name)
}

test "a typed name gets the file's extension, whatever the steps are" (steps: List<Step>) {
  (name, expected) = each(
    ("a.PDF", "v1.2 .PDF"),
    ("a.tar.gz", "v1.2 .gz"),
    ("README", "v1.2 "),
    ("Minutes 3.5 final", "v1.2 "),
  )

  var recipe = Recipe { steps }
  recipe.type_name(file_of(name), "v1.2 ")
  expect recipe.names_for([file_of(name)]) == [expected]
}

test "a typed name uses no number, and counts in a series only while it has effect" {
  files = [file_of("a.jpg"), file_of("b"), file_of("x 2")]
  var recipe = Recipe {
    steps: [Step { action: :set_name("x") }, Step { action: :number(Number {}) }],
  }

  recipe.type_name(files[0], "X 7")
  recipe.type_name(files[2], "Memo")
  expect recipe.names_for(files) == ["X 7.jpg", "x 001", "Memo"]
  recipe.steps[1].action = :number(Number { goes_on: true })
  expect recipe.names_for(files) == ["X 7.jpg", "x 008", "Memo"]
  expect Recipe { ..recipe, pick: "b" }.names_for(files) == ["x 003"]
  recipe.toggle_files(["a.jpg"])
  expect recipe.names_for(files) == ["a.jpg", "x 003", "Memo"]
}

// Types "Memo" for a, whose size and date are b's too, and then looks at the folder again.
fn names_after(files: [File]) -> List<Text> {
  before = Listing { files: [file_of("a", inode: 1), file_of("b", inode: 2)] }
  var recipe = Recipe {}
  recipe.type_name(before.files[0], "Memo")
  recipe.follow_inodes(before, Listing { files })
  recipe.names_for(files)
}

test "a typed name isn't for a file that has only taken its file's name" {
  expect names_after([file_of("a", inode: each(1, 3), size: 1)]) == ["a"]
  expect names_after([file_of("a", inode: each(1, 3), time: 1)]) == ["a"]
  expect names_after([file_of("a", inode: 2), file_of("b", inode: 1)]) == ["a", "b"]
  expect names_after([file_of("a", inode: 2)]) == ["a"]
  expect names_after([file_of("a", inode: 3), file_of("b", inode: 2)]) == ["a", "b"]
}

test "a typed name stays with a file that has a second link, or whose inode is renumbered" {
  expect names_after([file_of("a", inode: 1), file_of("b", inode: 1)]) == ["Memo", "b"]
  expect names_after([file_of("a", inode: 3), file_of("b", inode: 4)]) == ["Memo", "b"]
}

// A batch of the files with "scan" in their names, in which the first is to become "Memo".
fn kept_batch(files: [File]) -> Routine {
  var recipe = Recipe { pick: "scan" }
  recipe.type_name(files[0], "Memo")
  recipe.routine(Listing { files })
}

test "on the files that a batch listed, its routine brings back its typed names and no others" {
  kept = kept_batch([file_of("scan1", inode: 1), file_of("scan2", inode: 2)])
  files = [file_of("scan1", inode: each(1, 5)), file_of("scan2", inode: 2), file_of("x")]
  var recipe = Recipe {}
  for file in files { recipe.type_name(file, "new") }
  recipe = recipe.with_routine(kept, Listing { files })
  expect recipe.names_for(files) == ["Memo", "scan2"]
  expect Recipe { ..recipe, pick: "x" }.names_for(files) == ["new"]
}

test "on any other files, a routine leaves typed names as they are" {
  kept = kept_batch([file_of("scan1"), file_of("scan2")])
  other = each(file_of("scan3"), file_of("scan2", size: 1), file_of("scan2", time: 1))
  files = [file_of("scan1"), other]
  var recipe = Recipe {}
  recipe.type_name(other, "new")
  expect recipe.with_routine(kept, Listing { files }).names_for(files) == ["scan1", "new"]
}

test "a routine's typed name doesn't go to the other file of a swap, with one size and date" {
  kept = kept_batch([file_of("scan1", inode: 1), file_of("scan2", inode: 2)])
  files = [file_of("scan1", inode: 2), file_of("scan2", inode: 1)]
  expect Recipe {}.with_routine(kept, Listing { files }).typed.is_empty()
}

test "a routine doesn't keep a typed name that had no effect" {
  files = [file_of("a"), file_of("scan1"), file_of("scan2", size: 1)]
  var recipe = Recipe { pick: "scan" }
  for file in files { recipe.type_name(file_of(file.name), "Memo") }
  recipe.toggle_files(["scan1"])
  expect recipe.routine(Listing { files }).typed.is_empty()
}
