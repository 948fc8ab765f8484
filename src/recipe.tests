import system { FileTime }
import ./listing { Stamp }
import ./steps { Number }

// Numbers the files a, b and c, of which b is the oldest and a the newest.
fn numbered(order: Order, toggled: [Text] = [], pick: Str = "") -> List<Text> {
  files = [("a", 3), ("b", 1), ("c", 2)].map(((name, time)) => File {
    name,
    stamp: Stamp { size: 0, modified: FileTime.from_seconds(time) },
  })

  var recipe = Recipe { steps: [Step { action: :number(Number { digits: 1 }) }], order, pick }
  recipe.toggle_files(toggled)
  recipe.wishes(Listing { files }).map(wish => wish.new_name)
}

test "files are numbered in the chosen order" {
  expect numbered(:name) == ["a 1", "b 2", "c 3"]
  expect numbered(:name_reversed) == ["c 1", "b 2", "a 3"]
  expect numbered(:oldest_first) == ["b 1", "c 2", "a 3"]
  expect numbered(:newest_first) == ["a 1", "c 2", "b 3"]
}

test "a file that's left out leaves no gap in the numbers" {
  expect numbered(:name, ["b"]) == ["a 1", "b", "c 2"]
  expect numbered(:name, ["b", "b"]) == ["a 1", "b 2", "c 3"]
}

test "a file that isn't picked gets no wish, and uses no number" {
  expect numbered(each(Order.all), pick: "C") == ["c 1"]
  expect numbered(:name, ["a"], pick: "b") == ["b 1"]
}
