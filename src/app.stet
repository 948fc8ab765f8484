// The state of the interface, and what the user can do to it.
import io
import ./batch { Confirmation, MaybeForgotten, Refusal, RolledBack, Stopped }
import ./journal
import ./listing { File, Listing }
import ./preview { Preview }
import ./recipe { Recipe }
import ./routine
import ./steps { Action, Step }
import ./typed { TypedName }
import ./undo { Missing, Undo }

pub type Mode =
  | browsing
  // The selected step is changed in place, so that the preview follows each key. `before` is what
  // Esc brings back, and is none for a new step.
  | editing(before: Action?)
  // So is the pick.
  | picking(before: Text)
  // And so is this file's typed name. `before` has those of all the files.
  | typing(file: File, before: Frozen<Map<Text, TypedName>>)
  // The preview is of this undo, and not of the steps.
  | undoing(Frozen<Undo>)

pub type Job = rename | undo | forget

pub type Dialog = asking(Job) | working(Job) | trouble(Text)

// The state is copied at every key, so whatever grows with the folder is Frozen.
pub type App {
  // The folder is opened afresh for each job, since an open one never recovers from a failed sync.
  path: Path,
  listing: Frozen<Listing>,
  pub readonly is_unfinished: Bool = false,
  pub readonly recipe: Recipe = Recipe {},
  pub readonly preview: Frozen<Preview>,
  pub readonly mode: Mode = :browsing,
  pub readonly dialog: Dialog? = none,
  // What came of the last thing that the user asked for. It lasts until the preview changes.
  pub readonly notice: Text = "",
  pub selected_step: Size = 0,
  pub selected_file: Size = 0,
}

// If the last run stopped halfway, it opens on the screen that can put that right.
pub fn App.open(path: Path) -> App {
  nothing = Listing { files: [] }
  var app = App { path, listing: Frozen.of(nothing), preview: Frozen.of(Preview.of(nothing, [])) }
  _ = app.read_folder()
  if app.is_unfinished { app.open_undo() }
  app
}

pub fn App.title(self) -> Text { @path.display() }

// Counts the folder's files, picked or not.
pub fn App.file_count(self) -> Size { @listing.files.size }

// The files that the undo on the screen can't find. Their rows come after the preview's.
fn App.gone(self) -> [Missing] {
  if @mode is :undoing(undo) { undo.gone } else { [] }
}

// Goes back to the steps, with what the folder holds now.
fn App.read_folder(edit self) -> io.Folder {
  @mode = :browsing
  @update_preview()  // Even if the folder can't be read, an undo's preview mustn't stay.
  folder = io.Folder.open_to_read(@path)
  (fresh, is_unfinished) = (Listing.read(folder), journal.is_unfinished(folder))
  @recipe.follow_inodes(@listing, fresh)
  (@listing, @is_unfinished) = (Frozen.of(fresh), is_unfinished)
  @update_preview()
  folder
}

pub fn App.reload(edit self) {
  _ = @read_folder() catch e { return @report("The folder can't be read: {e}.") }
}

pub fn App.open_undo(edit self) {
  earlier = copy @mode
  found = {
    folder = @read_folder()
    batch.find_undo(folder, @listing)
  } catch e {
    return @report("The journal can't be read: {e}.")
  }

  var undo = found else {
    @notice = "There's nothing to undo."
    return
  }

  if earlier is :undoing(shown) { undo.keep_choices(shown) }
  (@mode, @selected_file) = (:undoing(Frozen.of(undo)), 0)
  @update_preview()
}

// Opens the undo screen after a job on this batch has failed, and then gives the advice. If undo
// has gone on to another batch, it goes back to the steps, so that trying again can't act on that.
fn App.offer_undo(edit self, number: Int, advice: Str? = none) {
  claim if @mode is :undoing(undo) { undo.run.heading.batch == number }

  @open_undo()
  :undoing(undo) = @mode else return
  if undo.run.heading.batch != number {
    @report("Batch {number} is no longer the next to undo.")
    @reload()
  } else if advice is some(sentence) {
    @report(sentence)
  }
}

// Adds to what's already being reported, so that one failure never hides another.
fn App.report(edit self, trouble: Str) {
  @dialog =
    :trouble(if @dialog is some(:trouble(earlier)) { "{earlier} {trouble}" } else { trouble })
}

// Every change to the recipe, the undo or the listing ends with this.
fn App.update_preview(edit self) {
  @notice.clear()
  wishes = if @mode is :undoing(undo) {
    undo.strays.map(stray => stray.wish())
  } else {
    @recipe.wishes(@listing)
  }

  @preview = Frozen.of(Preview.of(@listing, wishes))
}

pub fn App.add_step(edit self, action: Action) {
  @selected_step = @recipe.steps.size
  @recipe.steps.push(Step { action })
  @mode = :editing(none)
  @update_preview()
}

pub fn App.edit_step(edit self) {
  step = @recipe.steps.get(@selected_step) else return
  @mode = :editing(step.action)
}

pub fn App.change_step(edit self, action: Action) {
  @recipe.steps[@selected_step].action = action
  @update_preview()
}

pub fn App.edit_pick(edit self) { @mode = :picking(@recipe.pick) }

pub fn App.change_pick(edit self, pick: Str) {
  if pick == @recipe.pick { return }
  (@recipe.pick, @selected_file) = (pick, 0)
  @update_preview()
}

pub fn App.edit_name(edit self) {
  row = @preview.rows.get(@selected_file) else return
  if not row.wish.is_left_out { @mode = :typing(row.wish.file, @recipe.typed) }
}

pub fn App.change_name(edit self, file: File, text: Str) {
  if text == @recipe.typed_text(file) { return }
  @recipe.type_name(file, text)
  @update_preview()
}

pub fn App.keep_edit(edit self) { @mode = :browsing }

pub fn App.cancel_edit(edit self) {
  match replace(edit @mode, :browsing) {
    :editing(some(action)) => @change_step(action)
    :editing(none) => @delete_step()
    :picking(pick) => @change_pick(pick)
    :typing(_, before) => {
      @recipe.typed = before
      @update_preview()
    }
    :browsing | :undoing(_) => panic("nothing is being edited")
  }
}

pub fn App.toggle_step(edit self) {
  edit step = @recipe.steps.get(@selected_step) else return
  step.is_on = not step.is_on
  @update_preview()
}

pub fn App.delete_step(edit self) {
  if @selected_step >= @recipe.steps.size { return }
  _ = @recipe.steps.remove(@selected_step)
  @update_preview()
}

// Moves the selected step up the stack by -1, or down by 1.
pub fn App.move_step(edit self, by: Int) {
  to = @selected_step + by
  if not (@selected_step < @recipe.steps.size and 0 <= to < @recipe.steps.size) { return }
  @recipe.steps.swap(@selected_step, to)
  @selected_step = to
  @update_preview()
}

pub fn App.next_order(edit self) {
  @recipe.order = @recipe.order.next()
  @update_preview()
}

// Brings back the steps, order and pick of the last finished batch.
pub fn App.recall(edit self) {
  found = routine.latest(io.Folder.open_to_read(@path)) catch e {
    return @report("The last batch's steps can't be read: {e}.")
  }

  kept = found else {
    // While a run is unfinished, its warning has the notice's place.
    message = "Nothing was kept from last time."
    if @is_unfinished { @report(message) } else { @notice = message }
    return
  }

  recipe = @recipe.with_routine(kept, @listing)
  is_name_lost = @recipe.typed.any((name, typed) => recipe.typed.get(name)?.text != typed.text)
  (@recipe, @selected_step, @selected_file) = (recipe, 0, 0)
  @update_preview()
  if is_name_lost { @notice = "Typed names are as in the last batch, too." }
}

pub fn App.toggle_file(edit self) {
  if @selected_file < @preview.rows.size { @toggle_rows(@selected_file, @selected_file + 1) }
}

pub fn App.toggle_all_files(edit self) { @toggle_rows(0, @preview.rows.size) }

fn App.toggle_rows(edit self, first: Size, end: Size) {
  if edit @mode is :undoing(frozen) {
    frozen.edit_value(
      (edit undo) => for edit stray in undo.strays[first..end] {
        stray.is_left_out = not stray.is_left_out
      }
    )
  } else {
    @recipe.toggle_files(@preview.rows[first..end].map(row => row.wish.file.name))
  }

  @update_preview()
}

pub fn App.select_next_problem(edit self) {
  rows = @preview.rows
  count = rows.size + @gone().size
  for distance in 1..=count {
    at = (@selected_file + distance) % count
    if at < rows.size and rows[at].mark.is_problem() {
      @selected_file = at
      return
    }
  }
}

pub fn App.ask_to_rename(edit self) {
  if @is_unfinished {
    @report("Nothing can be renamed, because {Refusal.unfinished.message}.")
  } else if @preview.problem_count() > 0 {
    @report("Nothing can be renamed while a file is red. Change the steps, or leave files out.")
  } else if @preview.move_count() == 0 {
    @notice = "No name would change."
  } else {
    @dialog = :asking(:rename)
  }
}

// An undo that moves nothing is allowed, since it's what closes a batch whose files are all gone.
pub fn App.ask_to_undo(edit self) {
  if @preview.problem_count() > 0 {
    @report("Nothing can be put back while a file is red. Leave it out, or move what's in its way.")
  } else {
    @dialog = :asking(:undo)
  }
}

pub fn App.ask_to_forget(edit self) { @dialog = :asking(:forget) }

pub fn App.confirm(edit self) {
  if @dialog is some(:asking(job)) { @dialog = :working(job) }
}

pub fn App.close_dialog(edit self) { @dialog = none }

// Does the job that the user has confirmed.
pub fn App.work(edit self, now: Moment) {
  some(:working(job)) = @dialog.take() else return
  match job {
    :rename => @rename(now)
    :undo => @undo()
    :forget => @forget()
  }
}

fn App.rename(edit self, now: Moment) {
  claim before batch.rename(_, shown, used, new_numbers, _) {
    shown.rows == (old @preview).rows
      and used == (old @recipe).routine(old @listing)
      and new_numbers == (old @recipe).new_numbers(old @listing)
  }

  count = @preview.move_count()
  (used, new_numbers) = (@recipe.routine(@listing), @recipe.new_numbers(@listing))
  batch.rename(io.Folder.open_to_edit(@path), @preview, used, new_numbers, now) catch e {
    @report(match e {
      Refusal(refusal) => "Nothing was renamed, because {refusal.message}."
      io.Error(cause) => "Nothing was renamed: {cause}."
      RolledBack(failure) =>
        "Renaming failed, so the files were given their old names again: {failure.cause}."
      Stopped(failure) => "Renaming stopped halfway: {failure.cause}."
    })

    Stopped(failure) = e else return @reload()
    return @offer_undo(failure.batch, "Undo can put the files back.")
  }

  // If the steps stayed on, the preview would apply them a second time.
  for edit step in @recipe.steps { step.is_on = false }
  @recipe.pick.clear()
  @recipe.drop_typed()
  @reload()
  @notice = "Renamed {count.with_noun("file", "files")}."
  if not @recipe.steps.is_empty() { @notice.add(" The steps are switched off.") }
}

// If the undo screen is open, it's on the batch that it was on before.
spec fn keeps_to_batch(now: Mode, before: Mode) -> Bool {
  if now is :undoing(undo) {
    before is :undoing(shown) and shown.run.heading.batch == undo.run.heading.batch
  }
}

fn App.undo(edit self) {
  claim keeps_to_batch(@mode, old @mode)

  :undoing(chosen) = copy @mode else panic("an undo is confirmed only on its own screen")
  confirmation = batch.undo(@path, chosen) catch e {
    @report(match e {
      Refusal(refusal) => "Nothing was put back, because {refusal.message}."
      io.Error(cause) => "Nothing was put back: {cause}."
      journal.Damaged(cause) => "Nothing was put back: {cause}."
      Stopped(failure) => "Undo stopped halfway: {failure.cause}."
    })

    advice: Str? = if e is Stopped(_) { "It's safe to try again." } else { none }
    return @offer_undo(chosen.run.heading.batch, advice)
  }

  moves = chosen.strays.map(stray => stray.wish()).filter(wish => wish.moves())
  @recipe.follow(moves)
  @recipe.drop_typed()
  @close_undo("Put back {moves.size.with_noun("file", "files")}", confirmation)
}

fn App.forget(edit self) {
  claim keeps_to_batch(@mode, old @mode)

  :undoing(shown) = copy @mode else panic("a batch is forgotten only on the undo screen")
  number = shown.run.heading.batch
  confirmation = batch.forget(io.Folder.open_to_edit(@path), shown.run) catch e {
    @report(match e {
      // Another renamer may have undone or forgotten it.
      Refusal(:folder_changed) => "Nothing was forgotten, because {Refusal.folder_changed.message}."
      Refusal(refusal) => "The batch is kept, because {refusal.message}."
      io.Error(cause) => "The batch is kept: {cause}."
      journal.Damaged(cause) => "The batch is kept: {cause}."
      MaybeForgotten(failure) => "It isn't known whether the batch is forgotten: {failure.cause}."
    })

    return @offer_undo(number)
  }

  @close_undo(
    "Batch {number} is forgotten",
    confirmation,
    detail: ", and its files keep their names",
  )
}

// Leaves the undo screen, and says what has taken effect.
fn App.close_undo(edit self, outcome: Str, confirmation: Confirmation, detail: Str = "") {
  if confirmation is :unconfirmed(cause) {
    @report("{outcome}, but the disk didn't confirm it: {cause}.")
  }

  @reload()
  @notice = "{outcome}{detail}."
}
