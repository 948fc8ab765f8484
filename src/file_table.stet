// Draws a preview: the old and new names side by side, with a mark for each file.
import printf
import unicode
import extra/term_ui as ui
import extra/tui { Style }
import ./preview { Mark, Preview, Row }
import ./undo { Missing }

const columns = [
  ui.TableColumn { title: "Now" },
  ui.TableColumn { title: "", width: :fixed(1) },
  ui.TableColumn { title: "New name" },
  ui.TableColumn { title: "", width: :fixed(8) },
]

// The headings and two files.
const min_table_height = 3

pub const problem_style = Style { color: :red, bold: true }

// Each mark has a sign and a word, so that it can be read without colors.
data Look { sign: Str, word: Str, style: Style }

pub const missing_style = Style { bold: true }

fn look_of(row: Row) -> Look {
  look = look_of_mark(row.mark)
  if not row.wish.is_doubtful or row.mark.is_problem() { return look }
  Look { ..look, word: "changed", style: Style { color: :yellow } }
}

fn look_of_mark(mark: Mark) -> Look {
  match mark {
    :same => Look { sign: "=", word: "", style: Style {} }
    :left_out => Look { sign: "-", word: "left out", style: Style { dim: true } }
    :renamed => Look { sign: "→", word: "", style: Style { color: :green } }
    :chain => Look { sign: "↪", word: "chain", style: Style { color: :cyan } }
    :swap => Look { sign: "⇄", word: "swap", style: Style { color: :magenta, bold: true } }
    :clash(_) => Look { sign: "✗", word: "CLASH", style: problem_style }
    :invalid(_) => Look { sign: "✗", word: "BAD NAME", style: problem_style }
    :lookalike => Look { sign: "✗", word: "ALIKE", style: problem_style }
  }
}

// Returns the row that's selected now. Missing files come after the preview's rows, and are no part
// of it, so they can't clash or be taken in. `verb` is what's to be done to the files.
pub fn show(
  preview: Preview,
  gone: [Missing],
  selected: Size,
  verb: Str,
  takes_focus: Bool,
) -> Size {
  rows = preview.rows
  if rows.is_empty() and gone.is_empty() {
    ui.text("There are no files to {verb}.")
    ui.spacer()
    return 0
  }

  var now_selected = selected
  ui.with_size((width, height) => {
    now_selected = ui.table_list(
      "files",
      columns,
      rows.size + gone.size,
      selected,
      takes_focus: takes_focus,
      (at, column) => {
        if at < rows.size {
          cell(rows[at], column)
        } else {
          missing_cell(gone[at - rows.size], column)
        }
      },
    )

    room = max(height - min_table_height, 0)
    if now_selected < rows.size {
      row = rows[now_selected]
      caption(width, room, look_of(row).style, other_width => explanation(row, other_width))
    } else {
      file = gone[now_selected - rows.size]
      caption(width, room, missing_style, other_width => missing_explanation(file, other_width))
    }
  })

  now_selected
}

// Draws a sentence below the table, in up to `room` lines. If it doesn't fit, its lines are filled
// to their ends, and if it still doesn't, names other than the new one are cut to a line's width.
// Seven lines of 76 columns then hold any new name.
fn caption(width: Size, room: Size, style: Style, sentence: fn(Size?) -> Text) {
  var lines = wrapped(sentence(none), width, room, keeps_words: true)
  if overflows(lines, width) {
    lines = wrapped(sentence(none), width, room, keeps_words: false)
  }

  if overflows(lines, width) {
    lines = wrapped(sentence(width), width, room, keeps_words: false)
  }

  height = min(max(lines.size, 2), room)
  if height < room { ui.separator() }
  ui.column(height: :fixed(height), () => for line in lines { ui.label(line, style: style) })
}

fn overflows(lines: [Text], width: Size) -> Bool {
  lines.any(line => unicode.display_width(line) > width)
}

// No space is dropped, since it may be part of a name. The last line has whatever is left.
fn wrapped(sentence: Str, width: Size, max_lines: Size, keeps_words: Bool) -> List<Text> {
  text = printf.replace_control_chars(sentence)
  var lines = List<Text>()
  var rest: Str = text
  while lines.size + 1 < max_lines and unicode.display_width(rest) > width {
    var line = unicode.truncate(rest, width, "")
    if keeps_words and line.find_last(' ') is some(space) { line.truncate(space + 1) }
    rest = rest[line.size..]
    lines.push(line)
  }

  lines.push(rest)
  lines
}

fn cell(row: Row, column: Size) {
  look = look_of(row)
  match column {
    0 => name_label(row.wish.file.name, if row.mark is :renamed { Style {} } else { look.style })
    1 => ui.label(look.sign, style: look.style)
    2 if row.wish.is_typed => ui.row(gap: 1, () => {
      name_label(row.wish.final_name(), look.style)
      ui.label("typed", style: Style { ..look.style, italic: true }, width: :fit)
    })
    2 => name_label(row.wish.final_name(), look.style)
    else => ui.label(look.word, style: look.style)
  }
}

fn missing_cell(file: Missing, column: Size) {
  match column {
    0 => name_label(file.name, missing_style)
    1 => ui.label("?", style: missing_style)
    2 => name_label(file.original, missing_style)
    else => ui.label("missing", style: missing_style)
  }
}

fn name_label(name: Str, style: Style) {
  ui.with_size(height: :fixed(1), (width, _) => ui.label(shortened(name, width), style: style))
}

// A long name loses its middle, since its number and its extension are at the ends.
fn shortened(name: Str, width: Size) -> Text {
  text = printf.replace_control_chars(name)
  if unicode.display_width(text) <= width { return text }
  unicode.truncate(text, width / 2) + unicode.truncate_start(text, width - width / 2, "")
}

pub fn quoted(name: Str, max_width: Size?) -> Text {
  "\"{if max_width is some(width) { shortened(name, width) } else { name }}\""
}

// Says what happens to one file. Its new name is whole, and any other is cut to `other_width`.
fn explanation(row: Row, other_width: Size?) -> Text {
  name = "\"{row.wish.final_name()}\""
  sentence = match row.mark {
    :same => "Stays {name}."
    :left_out if row.wish.is_doubtful => {
      "Is left out. Space would name it \"{row.wish.new_name}\"."
    }
    :left_out => "Is left out, and stays {name}."
    :renamed => "Becomes {name}."
    :chain => "Becomes {name}, which another file is giving up."
    :swap => "Swaps names with {name}."
    :clash(rival) if row.wish.is_left_out =>
      "Is left out, and {quoted(rival, other_width)} would take its name. It stays {name}."
    :clash(rival) if rival == row.wish.final_name() =>
      "{name} is taken by something that keeps its name."
    :clash(rival) => "Clashes with {quoted(rival, other_width)}: both would be called {name}."
    :invalid(flaw) => "Can't be renamed, as {flaw.message()}: {name}"
    :lookalike => "Can't become {name}."
  }

  likeness = if row.lookalike is some(other) {
    "Leave it out, as undo couldn't tell its name from {quoted(other, other_width)}. "
  } else {
    ""
  }

  doubt = if row.wish.is_doubtful { "Was edited or replaced. " } else { "" }
  doubt + likeness + sentence
}

fn missing_explanation(file: Missing, other_width: Size?) -> Text {
  other = if file.other_name is some(name) { " or {quoted(name, other_width)}" } else { "" }
  "Look for {quoted(file.name, other_width)}{other}. Its old name is \"{file.original}\"."
}

// Counts what the batch would do, or else what blocks it.
pub fn summary(preview: Preview, verb: Str) {
  problems = preview.problem_count()
  if problems > 0 {
    files = problems.with_noun("file", "files")
    return ui.label("Blocked by {files} in red", style: problem_style)
  }

  var parts: List<Text> = ["{preview.move_count().with_noun("file", "files")} to {verb}"]
  for (mark, words) in [
    (Mark.swap, "in swaps"),
    (Mark.chain, "in chains"),
    (Mark.left_out, "left out"),
  ] {
    count = preview.rows.count(row => row.mark == mark)
    if count > 0 { parts.push("{count.with_commas()} {words}") }
  }

  ui.label(parts.join(", "), style: Style { bold: true })
}
