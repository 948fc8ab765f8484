// What the tests in this folder share. They press keys in the real view, on a fake disk, and read
// back what it draws.
import io
import extra/term_ui as ui
import extra/tui
import ../app { App }
import ../helpers { add_files, contents, open_folder }
import ../view

pub const up = "\x1b[A"
pub const down = "\x1b[B"
pub const right = "\x1b[C"
pub const left = "\x1b[D"
pub const escape = "\x1b"
pub const backspace = "\x7f"
pub const delete = "\x1b[3~"
pub const shift_tab = "\x1b[Z"

// Goes from a number step's first field to its last, and says yes.
pub const go_on: Text = down.repeat(4) + right
pub const usual_steps: Text = "wInvoice\rn{go_on}\r"

pub data Screen { app: App, session: ui.Session, frame: tui.Frame }

// Opens the program on the folder, with these files added to it.
pub fn Screen.of(names: [Str]) -> Screen {
  add_files(names)
  size = (80, 24)
  var screen = Screen {
    app: App.open("scans"),
    session: ui.Session.new(size),
    frame: tui.Frame.new(size),
  }

  screen.press("")
  screen
}

pub fn Screen.resize(edit self, columns: Int, rows: Int) {
  @session.resize((columns, rows))
  @press("")
}

pub fn Screen.press(edit self, keys: Str) {
  @session.send_keys(keys, uses_alt: false)
  @frame = @session.render((edit provider) => with ui.View = edit provider { view.show(edit @app) })
}

// Types the keys, and lets the job that they confirm run.
pub fn Screen.run(edit self, keys: Str) {
  @press(keys)
  @session.advance(1s)
  @press("")
}

// Goes to the list of files, and down it to this one.
pub fn Screen.select(edit self, name: Str) {
  if @session.focused_name() != "files" { @press("\t") }
  at = @listed().find(name) else panic("{name} isn't listed")
  @press(up.repeat(@listed().size) + down.repeat(at))
}

pub fn Screen.type_name(edit self, name: Str, text: Str) {
  @select(name)
  @press("\r{text}\r")
}

// Looks for the text, taking any run of spaces on the screen as one.
pub fn Screen.shows(self, text: Str) -> Bool {
  @frame.text().lines().any(line => line.words().list().join(" ").contains(text))
}

pub fn Screen.is_red(self, text: Str) -> Bool {
  @frame.runs().any(row => row.any(run => run.text.contains(text) and run.style.color is :red))
}

// Returns all that the screen shows as one line, so that a sentence that wraps can be found.
pub fn Screen.unwrapped(self) -> Text { @frame.text().replace("│", " ").words().list().join(" ") }

// Goes down the list, and returns all that the screen shows on the way, as one line.
pub fn Screen.read_through(edit self, rows: Size) -> Text {
  var seen = List<Text>()
  for _ in 0..rows {
    seen.push(@unwrapped())
    @press(down)
  }

  seen.join(" ")
}

pub fn Screen.listed(self) -> List<Text> { @app.preview.rows.map(row => row.wish.file.name) }

pub fn Screen.final_names(self) -> List<Text> {
  @app.preview.rows.map(row => copy row.wish.final_name())
}

// A job that went well can still be followed by trouble, if the folder can't be read again.
pub fn Screen.message(self) -> Text {
  if @app.dialog is some(:trouble(text)) { @app.notice + text } else { @app.notice }
}

pub fn Screen.batch_on_offer(self) -> Int? {
  if @app.mode is :undoing(undo) { undo.run.heading.batch } else { none }
}

// Returns the batch that undo offers once the folder is opened again, and how many files it has.
pub fn offer_after_reopening() -> (Int?, Size) {
  var later = Screen.of([])
  if later.app.mode is :browsing { later.press("u") }
  (later.batch_on_offer(), later.listed().size)
}

pub fn files() -> Text { contents(open_folder()) }

pub fn scans(count: Size) -> List<Text> { List.filled_by(count, at => "scan{at + 1}.pdf") }

pub fn move_away(name: Str) { io.rename("scans/{name}", "./{name}") }

pub fn move_back(name: Str) { io.rename("./{name}", "scans/{name}") }
