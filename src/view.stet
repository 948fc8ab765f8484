// What the screen shows, and what each key does.
import printf
import tasks
import extra/term_ui as ui
import extra/tui { Run, Style }
import ./app { App, Dialog, Job }
import ./file_table { missing_style, problem_style }
import ./listing { File }
import ./step_form
import ./steps { Action, Add, ChangeCase, Cut, Number, Replace }
import ./undo { Missing, Undo }

table NewStep | key: Char | title: Str {
  replace     | 'r'       | "replace"
  set_name    | 'w'       | "whole name"
  add         | 'a'       | "add text"
  cut         | 'x'       | "cut"
  change_case | 'c'       | "case"
  number      | 'n'       | "number"
}

table starting_action(kind: NewStep) -> Action {
  :replace     => :replace(Replace {})
  :set_name    => :set_name("")
  :add         => :add(Add {})
  :cut         => :cut(Cut {})
  :change_case => :change_case(ChangeCase {})
  :number      => :number(Number {})
}

// What's to be done to the files of a preview.
const rename_verb = "rename"
const undo_verb = "put back"

pub fn show(edit app: App) {
  match copy app.mode {
    :browsing => ui.with_size((_, rows) => browse(edit app, rows))
    :editing(_) => edit_step(edit app)
    :picking(_) => edit_pick(edit app)
    :typing(file, _) => edit_name(edit app, file)
    :undoing(undo) => undo_screen(edit app, undo)
  }

  if app.dialog is some(dialog) { show_dialog(edit app, dialog) }
}

// The rows that the first screen needs for its borders, its keys and a short caption.
const frame_rows = 12

fn browse(edit app: App, rows: Size) {
  // The steps get at most half of what's left, and scroll, so that the files stay in sight.
  step_panel(edit app, ((rows - frame_rows) / 2).clamp(1, 6))
  files_to_rename(edit app)
  ui.row(gap: 2, () => {
    status_line(app)
    jump_to_problem(edit app)
  })

  ui.key_help()
  ui.autofocus(first_focus(app))

  for kind in NewStep.all {
    if ui.is_pressed(:char(kind.key)) { app.add_step(starting_action(kind)) }
  }

  if ui.is_pressed(:char('/')) { app.edit_pick() }
  if ui.is_pressed(:char('s')) { app.recall() }
  if ui.is_pressed(:char('o')) { app.next_order() }
  if ui.is_pressed(:char('g')) { app.ask_to_rename() }
  if ui.is_pressed(:char('u')) { app.open_undo() }
  if ui.is_pressed(:char('l')) { app.reload() }
  if ui.is_pressed(:char('q')) { ui.quit() }
  key_line([
    ("g", "go ahead"),
    ("/", "pick"),
    ("s", "same as last time"),
    ("u", "undo"),
    ("o", "order"),
    ("l", "look again"),
    ("q", "quit"),
  ])
}

fn first_focus(app: App) -> Str {
  if app.recipe.steps.is_empty() { "files" } else { "steps" }
}

fn jump_to_problem(edit app: App) {
  if app.preview.problem_count() == 0 { return }
  key_line([("p", "next red file")])
  if ui.is_pressed(:char('p')) {
    app.select_next_problem()
    ui.focus("files")
  }
}

fn status_line(app: App) {
  if app.is_unfinished {
    return ui.label(
      "The last run stopped halfway. Press u to put its files back.",
      style: problem_style,
    )
  }

  if app.notice.is_empty() { return file_table.summary(app.preview, rename_verb) }
  ui.label(app.notice, style: Style { color: :green, bold: true })
}

// The form takes the place of the stack, so that the preview stays in sight.
fn edit_step(edit app: App) {
  step = app.recipe.steps[app.selected_step]
  title = "Step {app.selected_step + 1}{if step.is_on { "" } else { " (off)" }}: {step_form.describe(step.action)}"
  var action = copy step.action, is_submitted = false
  ui.panel(printf.replace_control_chars(title), height: :fit, padding: (1, 0), () => {
    is_submitted = step_form.show(edit action)
  })

  if action != app.recipe.steps[app.selected_step].action { app.change_step(action) }
  below_form(edit app, is_submitted, form_keys: [("↑↓", "field"), ("←→", "change")])
}

fn edit_pick(edit app: App) {
  var pick = copy app.recipe.pick, is_submitted = false
  ui.panel("Pick files by name", height: :fit, padding: (1, 0), () => {
    is_submitted = ui.text_input("pick", edit pick, placeholder: "(every file)")
    ui.label(
      "Type part of a name, or a whole one with * for any characters.",
      style: ui.theme().muted,
    )
  })

  ui.autofocus("pick")
  app.change_pick(pick)
  below_form(edit app, is_submitted)
}

fn edit_name(edit app: App, file: File) {
  var text = app.recipe.typed_text(file), is_submitted = false
  ui.panel("Name for {file_table.quoted(file.name, 60)}", height: :fit, padding: (1, 0), () => {
    is_submitted = ui.text_input("name", edit text, placeholder: "(as the steps name it)")
    ui.label("Type the name without its extension.", style: ui.theme().muted)
  })

  // The line gets the focus by being the only control that takes it, so this moves nothing. It's
  // here because an autofocus acts only if the pass before didn't make the same call. Without it,
  // the first screen's would act anew when the form closes, and take her from her file to the
  // steps.
  ui.autofocus(first_focus(app))
  app.change_name(file, text)
  below_form(edit app, is_submitted, can_select: false)
  if app.mode is :browsing { ui.focus("files") }
}

// Draws the preview and the keys below a form, and ends the form at Enter or Esc. `can_select` says
// whether the mouse may select a file meanwhile.
fn below_form(
  edit app: App,
  is_submitted: Bool,
  form_keys: [(Str, Str)] = [],
  can_select: Bool = true,
) {
  file_panel(app.title(), picked_files(app), () => {
    // A list that takes no focus would still get the keys that the form has no use for.
    ui.on_event(event => event is :key(:up | :down | :home | :end | :page_up | :page_down, _))
    selected = file_table.show(app.preview, [], app.selected_file, rename_verb, takes_focus: false)
    if can_select { app.selected_file = selected }
  })

  file_table.summary(app.preview, rename_verb)
  key_line(form_keys + [("enter", "keep"), ("esc", "cancel")])
  if is_submitted or ui.is_pressed(:enter) {
    app.keep_edit()
  } else if ui.is_pressed(:escape) {
    app.cancel_edit()
  }
}

fn undo_screen(edit app: App, undo: Undo) {
  ui.panel("Undo", height: :fit, padding: (1, 0), () => {
    ui.text(
      "These are the files of batch {undo.run.heading.batch}, from {age(Clock.now() - undo.run.record.renamed_at)}."
    )
    if undo.run.heading.stage is not :done {
      ui.text(
        "It stopped halfway. Put its files back before you rename any more.",
        style: problem_style,
      )
    } else if app.is_unfinished {
      ui.text("An earlier batch stopped halfway. Undo this one to reach it.", style: problem_style)
    }

    if undo.strays.any(stray => stray.has_changed) {
      ui.text("Files in yellow have changed since, so they start left out.", style: Style {
        color: :yellow,
      })
    }

    if not undo.gone.is_empty() {
      them = if undo.gone.size == 1 { "it" } else { "them" }
      ui.text(
        "{missing_count(undo.gone)} You can bring {them} back and press l.",
        style: missing_style,
      )
    }
  })

  files_to_put_back(edit app, undo)
  ui.row(gap: 2, () => {
    file_table.summary(app.preview, undo_verb)
    jump_to_problem(edit app)
  })

  ui.key_help()
  if ui.is_pressed(:char('g')) { app.ask_to_undo() }
  if ui.is_pressed(:char('f')) { app.ask_to_forget() }
  if ui.is_pressed(:char('l')) { app.open_undo() }
  if ui.is_pressed(:escape) { app.reload() }
  if ui.is_pressed(:char('q')) { ui.quit() }
  key_line([
    ("g", "go ahead and undo"),
    ("f", "forget batch"),
    ("l", "look again"),
    ("esc", "back"),
    ("q", "quit"),
  ])
}

fn missing_count(gone: [Missing]) -> Text {
  "{gone.size.with_noun("file is", "files are")} missing."
}

fn age(time: Duration) -> Text {
  minutes = time.seconds() / 60
  match minutes {
    _ if minutes < 0 => "a time that this computer's clock hasn't reached"
    0 => "just now"
    1..=119 => "{minutes.with_noun("minute", "minutes")} ago"
    120..=2879 => "{minutes / 60} hours ago"
    else => "{minutes / 1440} days ago"
  }
}

fn key_line(keys: [(Str, Str)]) {
  ui.styled_text(keys.flat_map(((key, title)) => [
    Run { text: key, style: Style { bold: true } },
    Run { text: " {title}  ", style: ui.theme().muted },
  ]))
}

fn step_panel(edit app: App, max_steps: Size) {
  ui.panel("Steps", height: :fit, padding: (1, 0), () => {
    if not app.recipe.steps.is_empty() { step_list(edit app, max_steps) }
    menu = NewStep.all.map(kind => "{kind.key} {kind.title}").join("  ")
    ui.text("New step:  {menu}", style: Style { color: :cyan })
  })
}

fn step_list(edit app: App, max_steps: Size) {
  count = app.recipe.steps.size
  app.selected_step = ui.list(
    "steps",
    count,
    app.selected_step,
    height: :fixed(min(count, max_steps)),
    at => {
      step = app.recipe.steps[at]
      line =
        "{at + 1}. [{if step.is_on { "on " } else { "off" }}] {step_form.describe(step.action)}"
      ui.label(printf.replace_control_chars(line), style: Style { dim: not step.is_on })
    },
  )

  if ui.is_pressed(:enter, help: "edit") { app.edit_step() }
  if ui.is_pressed(:char(' '), help: "on/off") { app.toggle_step() }
  if ui.is_pressed(:char('['), help: "move up") { app.move_step(-1) }
  if ui.is_pressed(:char(']'), help: "move down") { app.move_step(1) }
  if ui.is_pressed(:char('d'), help: "delete") or ui.is_pressed(:delete) { app.delete_step() }
  if ui.is_pressed(:tab, help: "files") { ui.focus("files") }
}

// Says which files are picked, and in what order.
fn picked_files(app: App) -> Text {
  (count, recipe) = (app.preview.rows.size, app.recipe)
  all = app.file_count().with_noun("file", "files")
  if recipe.pick.is_empty() { return "{all}, {recipe.order.title}," }
  pick = file_table.quoted(recipe.pick, 30)
  "{count.with_commas()} of {all} match {pick}, {recipe.order.title},"
}

fn file_panel(folder: Str, listed: Str, content: fn()) {
  ui.panel(printf.replace_control_chars("{listed} in {folder}"), padding: (1, 0), content)
}

fn files_to_rename(edit app: App) {
  file_panel(app.title(), picked_files(app), () => {
    app.selected_file =
      file_table.show(app.preview, [], app.selected_file, rename_verb, takes_focus: true)
    if ui.is_pressed(:enter, help: "type name") { app.edit_name() }
    leave_out_keys(edit app)
    if not app.recipe.steps.is_empty() and ui.is_pressed(:tab, help: "steps") { ui.focus("steps") }
  })
}

fn files_to_put_back(edit app: App, undo: Undo) {
  file_panel(app.title(), app.preview.rows.size.with_noun("file", "files"), () => {
    app.selected_file =
      file_table.show(app.preview, undo.gone, app.selected_file, undo_verb, takes_focus: true)
    leave_out_keys(edit app)
  })
}

fn leave_out_keys(edit app: App) {
  if ui.is_pressed(:char(' '), help: "leave out/take in") { app.toggle_file() }
  if ui.is_pressed(:char('i'), help: "invert") { app.toggle_all_files() }
}

fn show_dialog(edit app: App, dialog: Dialog) {
  match dialog {
    :asking(job) => ui.dialog("asking", "Are you sure?", gap: 1, () => {
      ui.text(question(app, job))
      if ui.is_pressed(:char('y'), help: "yes") { app.confirm() }
      if ui.is_pressed(:char('n'), help: "no") or ui.is_pressed(:escape) { app.close_dialog() }
      ui.key_help()
    })
    :working(_) => ui.dialog("working", "Working", () => {
      ui.text("Please wait…")

      // The timer lets this be drawn first. A signal then waits for the job, as long as it can.
      if ui.after("work", 1ms) { tasks.uncanceled(forever, () => app.work(Clock.now())) }
    })
    :trouble(message) => ui.dialog("trouble", "Problem", width: :fixed(64), gap: 1, () => {
      ui.text(printf.replace_control_chars(message))
      if ui.is_pressed(:enter, help: "close") or ui.is_pressed(:escape) { app.close_dialog() }
      ui.key_help()
    })
  }
}

fn question(app: App, job: Job) -> Text {
  files = app.preview.move_count().with_noun("file", "files")
  match job {
    :rename => "Rename {files}?"
    :undo => "Put back {files}?{if app.mode is :undoing(undo) { last_warnings(undo) } else { "" }}"
    :forget =>
      "Forget this batch? Its files keep their present names, and it can't be undone later."
  }
}

// Says which files this undo would give up on.
fn last_warnings(undo: Undo) -> Text {
  var warnings = ""
  if not undo.gone.is_empty() {
    they = if undo.gone.size == 1 { "it" } else { "they" }
    warnings.add("\n\n{missing_count(undo.gone)}\nIf you go on, {they} can't be put back later.")
  }

  if undo.maybe_gone.first() is some(file) {
    (original, name) = (file_table.quoted(file.original, 40), file_table.quoted(file.name, 40))
    others = undo.maybe_gone.size - 1
    warnings.add(
      "\n\n{original} has changed. If it's another file, then {name} has gone.\nIf you go on, that can't be put back later."
    )
    if others > 0 {
      warnings.add("\nThe same goes for {others.with_noun("more file", "more files")}.")
    }
  }

  warnings
}
