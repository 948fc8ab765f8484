// The state of the interface, and what the user can do to it.
import io
import ./listing { Listing }
import ./preview { Preview }
import ./recipe { Recipe }
import ./steps { Action, Step }

pub type Mode =
  | browsing
  // The selected step is changed in place, so that the preview follows each key. `before` is what
  // Esc brings back, and is none for a new step.
  | editing(before: Action?)

// The state is copied at every key, so whatever grows with the folder is Frozen.
pub type App {
  pub readonly title: Text,
  listing: Frozen<Listing>,
  pub readonly recipe: Recipe = Recipe {},
  pub readonly preview: Frozen<Preview>,
  pub readonly mode: Mode = :browsing,
  pub selected_step: Size = 0,
  pub selected_file: Size = 0,
}

pub fn App.open(folder: io.Folder) -> App {
  listing = Listing.read(folder)
  preview = Frozen.of(Preview.of(listing, Recipe {}.wishes(listing)))
  App { title: folder.name, listing: Frozen.of(listing), preview }
}

// Every change to the recipe or the listing ends with this.
fn App.update_preview(edit self) {
  @preview = Frozen.of(Preview.of(@listing, @recipe.wishes(@listing)))
}

pub fn App.add_step(edit self, action: Action) {
  @selected_step = @recipe.steps.size
  @recipe.steps.push(Step { action })
  @mode = :editing(none)
  @update_preview()
}

pub fn App.edit_step(edit self) {
  step = @recipe.steps.get(@selected_step) else return
  @mode = :editing(step.action)
}

pub fn App.change_step(edit self, action: Action) {
  @recipe.steps[@selected_step].action = action
  @update_preview()
}

pub fn App.keep_edit(edit self) { @mode = :browsing }

pub fn App.cancel_edit(edit self) {
  :editing(before) = replace(edit @mode, :browsing) else panic("no step is being edited")
  if before is some(action) { @change_step(action) } else { @delete_step() }
}

pub fn App.toggle_step(edit self) {
  edit step = @recipe.steps.get(@selected_step) else return
  step.is_on = not step.is_on
  @update_preview()
}

pub fn App.delete_step(edit self) {
  if @selected_step >= @recipe.steps.size { return }
  _ = @recipe.steps.remove(@selected_step)
  @update_preview()
}

// Moves the selected step up the stack by -1, or down by 1.
pub fn App.move_step(edit self, by: Int) {
  to = @selected_step + by
  if not (@selected_step < @recipe.steps.size and 0 <= to < @recipe.steps.size) { return }
  @recipe.steps.swap(@selected_step, to)
  @selected_step = to
  @update_preview()
}

pub fn App.next_order(edit self) {
  @recipe.order = @recipe.order.next()
  @update_preview()
}

pub fn App.toggle_file(edit self) {
  row = @preview.rows.get(@selected_file) else return
  @recipe.toggle_files([row.wish.file.name])
  @update_preview()
}

pub fn App.toggle_all_files(edit self) {
  @recipe.toggle_files(@preview.rows.map(row => row.wish.file.name))
  @update_preview()
}

pub fn App.select_next_problem(edit self) {
  rows = @preview.rows
  for distance in 1..=rows.size {
    at = (@selected_file + distance) % rows.size
    if rows[at].mark.is_problem() {
      @selected_file = at
      return
    }
  }
}
