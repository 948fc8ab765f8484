import ./helpers { file_of }
import ./preview { Wish }

// Returns the row's four cells, and then its explanation, each on a line.
fn lines_for(row: Row) -> List<Text> {
  var session = ui.Session.new((200, 5))
  frame = session.render((edit provider) => with ui.View = edit provider {
    for column in 0..columns.size { cell(row, column) }
    ui.label(explanation(row, none))
  })

  frame.text().lines().map(line => copy line.trim())
}

test "a row shows its names, its mark, and whether it's left out or in doubt" {
  (mark, sign, is_left_out) = each(
    (Mark.renamed, "→", false),
    (Mark.swap, "⇄", false),
    (Mark.chain, "↪", false),
    (Mark.invalid(:slash), "✗", false),
    (Mark.lookalike, "✗", false),
    (Mark.clash("b"), "✗", false),
    (Mark.clash("c"), "✗", false),
    (Mark.clash("c"), "✗", true),
    (Mark.left_out, "-", true),
  )

  file = file_of("a")
  wish = Wish { file, new_name: "b", is_left_out, is_doubtful: each(true, false) }
  lines = lines_for(Row { wish, mark })
  expect lines[..3] == ["a", sign, if is_left_out { "a" } else { "b" }]
  expect lines[4].contains("left out") == is_left_out
  expect lines[4].contains("edited or replaced") == wish.is_doubtful
}
