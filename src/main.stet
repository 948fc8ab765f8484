// renamer FOLDER
import cli
import io
import screen_io { ScreenIo }
import terminal
import extra/term_ui as ui
import ./app { App }
import ./batch
import ./journal
import ./listing { Listing }
import ./routine
import ./view

// No file is ever overwritten or deleted. These are the only calls that change the disk, and each
// fails rather than replace what's there.
claim never uses files except [
  files.read,
  io.Folder.open_to_edit,
  io.Folder.lock,
  io.Folder.sync,
  io.Folder.make_folders,
  io.Folder.save_new,
  io.Folder.rename_new,
]

// Every rename is part of a run, so the claims on `carry_out` cover them all.
claim never uses io.Folder.rename_new except [batch.carry_out]
claim never uses io.Folder.rename_new except [batch.move_file, journal.advance]
claim never uses io.Folder.save_new except [journal.begin, routine.keep, routine.withdraw]
claim never uses routine.keep except [batch.rename]
claim never uses routine.withdraw except [batch.roll_back]
claim never uses journal.begin except [batch.carry_out, batch.forget]

// A run is the plan that was just checked, against the folder as it was read under the lock.
claim before batch.carry_out(_, run) inside batch.rename, batch.run_undo {
  io.Folder.lock returned _
    and last batch.plan(judged_by, _) returned entries
    and entries == run.record.entries
    and last Listing.read returned judged_by
}

// Renames the files in FOLDER by a stack of steps, with a preview and a journal for undo.
data Options { folder: cli.File }

Options is cli.Cli { folder as "FOLDER" }

// How long the program has to finish after a signal such as SIGTERM.
const time_to_stop = 5s

fn run_on_screen(edit app: App) -> ui.Ending {
  (ending, received) = terminal.full_screen(time_to_stop, screen => with ScreenIo = screen.io() {
    ui.run(edit app, (edit draft, edit provider) => with ui.View = edit provider {
      view.show(edit draft)
    })
  })

  if received is some(signal) { Signals.exit_with_signal(signal) }
  ending
}

fn main() -> u8 {
  options = cli.read<Options>("renamer") catch e { return cli.report(e) }
  var app = App.open(options.folder.path()) catch e { return io.report(1, "renamer: {e}") }
  ending = run_on_screen(edit app) catch e {
    return io.report(1, "renamer: can't use the terminal: {e}")
  }

  match ending {
    :quit => 0
    :interrupted => 130  // as a shell reports Ctrl-C
  }
}
