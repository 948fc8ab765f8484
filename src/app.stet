// The state of the interface, and what the user can do to it.
import io
import ./batch { Refusal, RolledBack, Stopped }
import ./listing { Listing }
import ./preview { Preview }
import ./recipe { Recipe }
import ./steps { Action, Step }

pub type Mode =
  | browsing
  // The selected step is changed in place, so that the preview follows each key. `before` is what
  // Esc brings back, and is none for a new step.
  | editing(before: Action?)

pub type Job = rename

pub type Dialog = asking(Job) | working(Job) | trouble(Text)

// The state is copied at every key, so whatever grows with the folder is Frozen.
pub type App {
  // The folder is opened afresh for each job, since an open one never recovers from a failed sync.
  path: Path,
  listing: Frozen<Listing>,
  pub readonly recipe: Recipe = Recipe {},
  pub readonly preview: Frozen<Preview>,
  pub readonly mode: Mode = :browsing,
  pub readonly dialog: Dialog? = none,
  // What came of the last thing that the user asked for. It lasts until the preview changes.
  pub readonly notice: Text = "",
  pub selected_step: Size = 0,
  pub selected_file: Size = 0,
}

pub fn App.open(path: Path) -> App {
  listing = Listing.read(io.Folder.open_to_read(path))
  preview = Frozen.of(Preview.of(listing, Recipe {}.wishes(listing)))
  App { path, listing: Frozen.of(listing), preview }
}

pub fn App.title(self) -> Text { @path.display() }

pub fn App.reload(edit self) {
  listing = Listing.read(io.Folder.open_to_read(@path)) catch e {
    return @report("The folder can't be read: {e}.")
  }

  @listing = Frozen.of(listing)
  @update_preview()
}

// Adds to what's already being reported, so that one failure never hides another.
fn App.report(edit self, trouble: Str) {
  @dialog =
    :trouble(if @dialog is some(:trouble(earlier)) { "{earlier} {trouble}" } else { trouble })
}

// Every change to the recipe or the listing ends with this.
fn App.update_preview(edit self) {
  @notice.clear()
  @preview = Frozen.of(Preview.of(@listing, @recipe.wishes(@listing)))
}

pub fn App.add_step(edit self, action: Action) {
  @selected_step = @recipe.steps.size
  @recipe.steps.push(Step { action })
  @mode = :editing(none)
  @update_preview()
}

pub fn App.edit_step(edit self) {
  step = @recipe.steps.get(@selected_step) else return
  @mode = :editing(step.action)
}

pub fn App.change_step(edit self, action: Action) {
  @recipe.steps[@selected_step].action = action
  @update_preview()
}

pub fn App.keep_edit(edit self) { @mode = :browsing }

pub fn App.cancel_edit(edit self) {
  :editing(before) = replace(edit @mode, :browsing) else panic("no step is being edited")
  if before is some(action) { @change_step(action) } else { @delete_step() }
}

pub fn App.toggle_step(edit self) {
  edit step = @recipe.steps.get(@selected_step) else return
  step.is_on = not step.is_on
  @update_preview()
}

pub fn App.delete_step(edit self) {
  if @selected_step >= @recipe.steps.size { return }
  _ = @recipe.steps.remove(@selected_step)
  @update_preview()
}

// Moves the selected step up the stack by -1, or down by 1.
pub fn App.move_step(edit self, by: Int) {
  to = @selected_step + by
  if not (@selected_step < @recipe.steps.size and 0 <= to < @recipe.steps.size) { return }
  @recipe.steps.swap(@selected_step, to)
  @selected_step = to
  @update_preview()
}

pub fn App.next_order(edit self) {
  @recipe.order = @recipe.order.next()
  @update_preview()
}

pub fn App.toggle_file(edit self) {
  row = @preview.rows.get(@selected_file) else return
  @recipe.toggle_files([row.wish.file.name])
  @update_preview()
}

pub fn App.toggle_all_files(edit self) {
  @recipe.toggle_files(@preview.rows.map(row => row.wish.file.name))
  @update_preview()
}

pub fn App.select_next_problem(edit self) {
  rows = @preview.rows
  for distance in 1..=rows.size {
    at = (@selected_file + distance) % rows.size
    if rows[at].mark.is_problem() {
      @selected_file = at
      return
    }
  }
}

pub fn App.ask_to_rename(edit self) {
  if @preview.problem_count() > 0 {
    @report("Nothing can be renamed while a file is red. Change the steps, or leave files out.")
  } else if @preview.move_count() == 0 {
    @notice = "No name would change."
  } else {
    @dialog = :asking(:rename)
  }
}

pub fn App.confirm(edit self) {
  if @dialog is some(:asking(job)) { @dialog = :working(job) }
}

pub fn App.close_dialog(edit self) { @dialog = none }

// Does the job that the user has confirmed.
pub fn App.work(edit self, now: Moment) {
  some(:working(job)) = @dialog.take() else return
  match job {
    :rename => @rename(now)
  }
}

fn App.rename(edit self, now: Moment) {
  count = @preview.move_count()
  batch.rename(io.Folder.open_to_edit(@path), @preview, now) catch e {
    @report(match e {
      Refusal(refusal) => "Nothing was renamed, because {refusal.message}."
      io.Error(cause) => "Nothing was renamed: {cause}."
      RolledBack(failure) =>
        "Renaming failed, so the files were given their old names again: {failure.cause}."
      Stopped(failure) => "Renaming stopped halfway: {failure.cause}. Undo can put the files back."
    })

    return @reload()
  }

  // If the steps stayed on, the preview would apply them a second time.
  for edit step in @recipe.steps { step.is_on = false }
  @reload()
  @notice = "Renamed {count.with_noun("file", "files")}. The steps are switched off."
}
