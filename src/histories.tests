// Draws long histories of one folder. Batches are made, undone in whole or in part, and forgotten,
// any run may be stopped at any point, and files arrive and are edited in between. The test knows
// each file by its contents, so it can tell where a file really is without asking the journal.
import file_details
import random
import system { FakeDisk, FileTime }
import ./batch { Refusal }
import ./helpers { forget_shown, open_folder, routine_of, undo_shown }
import ./journal { Heading, Run }
import ./listing { Listing }
import ./preview { Preview, Wish }
import ./routine
import ./stops { end_of_run }
import ./undo { Truth, Undo, is_left_by }

with Fs, Disk, FileInfo, FileControl = FakeDisk.new()

// There are few names, so that files often want each other's.
const names: List<Text> = ["a", "b", "c", "d", "e", "f", "g", "h"]
const first_names: List<Text> = ["a", "b", "c", "renaming-1-1 a"]
const max_files = 7
const turns = 24

// A run of `max_files` files ends within this many changes to the disk, and this many calls, or
// twice as many if the disk renames by linking.
const max_changes = end_of_run(max_files)
const max_calls = 170

// A file holds its id and its version, each in two digits.
data Contents { id: Int, version: Int }

// What a run was asked to do with one file.
data Promise { contents: Contents, original: Text, from: Text, to: Text }

type Job = rename(Preview) | undo(Undo) | forget(Run)

table Stop    | weight: F64 {
  not_stopped | 3.0
  power_cut   | 1.0
  kill        | 1.0
  disk_error  | 1.0
}

type History {
  rng: random.Rng,
  // If so, all files have one size and one date, so only the journal can tell them apart.
  looks_alike: Bool,
  // The present version of each file, by its id.
  versions: List<Int> = [],
  // By batch and run. A run that never reached the journal is overwritten by the next try.
  promises: Map<(Int, Int), List<Promise>> = Map(),
  has_forgotten: Bool = false,
}

// Maps each name to what it holds.
fn files() -> Map<Text, Contents> {
  scans = open_folder()
  Map.of(scans.list_names().filter(name => not name.starts_with(".")), name => {
    number = scans.read_text(name).to_int() else panic("{name} is damaged")
    (name, Contents { id: number / 100, version: number % 100 })
  })
}

fn name_of(files: Map<Text, Contents>, id: Int) -> Text {
  files.keys().first_where(name => files[name].id == id) else panic("file {id} is lost")
}

fn is_one_name(a: Str, b: Str) -> Bool {
  if Fs.ignores_case { a.equals_no_case_ascii(b) } else { a == b }
}

fn History.write(self, name: Str, id: Int, is_in_place: Bool = false) {
  number = id * 100 + @versions[id]
  scans = open_folder()
  text = number.zero_pad(4)
  if is_in_place { scans.open_to_write(name).write_at(0, text) } else { scans.save(name, text) }
  time = FileTime.from_seconds(if @looks_alike { 0 } else { number })
  file_details.set_metadata(scans, name, modified: time)
  scans.sync(name)
}

fn History.add_file(edit self, name: Str) {
  if @versions.size == max_files or open_folder().exists(name) { return }
  @versions.push(0)
  @write(name, @versions.size - 1)
}

fn History.edit_file(edit self) {
  id = @rng.below(@versions.size)
  @versions[id] += 1
  @write(name_of(files(), id), id)
}

// A disk that renames by linking can stop with a file under its temporary name as well as its real
// one. Undo has to make nothing of that, even if the file is edited. The user then deletes it.
fn History.remove_spare_name(edit self) {
  now = files()
  twins = now.keys().filter(name => now.count((_, other) => other == now[name]) > 1)
  if twins.is_empty() { return }

  run = journal.run_to_undo(open_folder()) else panic("no run has stopped")
  spares = twins.filter(name => run.record.entries.any(entry => entry.via == name))
  expect twins.size == 2 and spares.size == 1
  if @rng.chance(0.5) {
    id = now[spares[0]].id
    @versions[id] += 1
    @write(spares[0], id, is_in_place: true)
  }

  with_spare = batch.find_undo(open_folder(), Listing.read(open_folder()))
  open_folder().remove(spares[0])
  expect with_spare?.strays == @checked_undo()?.strays
}

// Returns the last run of the newest batch that stopped, or that left a file under a new name.
fn History.due_for_undo(self) -> Heading? {
  journal.headings(open_folder()).first_where(heading => {
    heading.stage is not :done
      or @promises[(heading.batch, heading.run)].any(promise => promise.to != promise.original)
  })
}

// `places` has each file's present name, by its original one.
fn truths_of(run: Run, listing: Listing, places: Map<Text, Text>) -> List<Truth> {
  files_by_name = Map.of(listing.files, file => (file.name, file))
  run.record.entries.map(entry => Truth { entry, file: files_by_name[places[entry.original]] })
}

// The proofs about undo take it as given that a stop leaves the folder like this.
fn expect_as_proofs_assume(run: Run, listing: Listing, truths: [Truth]) {
  claim is_left_by(run, listing, truths)
}

// Returns what the undo screen would show, once that's been compared with the truth.
fn History.checked_undo(self) -> Undo? {
  found = batch.find_undo(open_folder(), Listing.read(open_folder()))
  expect found?.run.heading == @due_for_undo()
  undo = try found
  heading = undo.run.heading
  expect journal.is_unfinished(open_folder()) == (heading.stage is not :done)

  now = files()
  var strays = List<(Text, Text)>(), gone = List<Text>(), places = Map<Text, Text>()
  for promise in @promises[(heading.batch, heading.run)] {
    // Only a forgotten batch, or the user, can have moved a file since its run ended.
    is_under_way = heading.stage is not :done and promise.from != promise.to
    place = if is_under_way { name_of(now, promise.contents.id) } else { promise.to }
    name = now.keys().first_where(name => is_one_name(name, place)) else {
      if is_under_way or place != promise.original { gone.push(promise.original) }
      continue
    }

    places[promise.original] = name
    if name == promise.original { continue }
    strays.push((name, promise.original))
    is_doubted = undo.strays.any(stray => stray.file.name == name and stray.has_changed)
    if now[name] == promise.contents or @looks_alike {
      expect not is_doubted
    } else if not is_under_way {
      expect is_doubted
    }
  }

  expect undo.strays.map(stray => (stray.file.name, stray.entry.original)) == strays
  expect undo.gone.map(file => file.original) == gone

  if heading.stage is not :done {
    listing = Listing.read(open_folder())
    expect_as_proofs_assume(undo.run, listing, truths_of(undo.run, listing, places))
  }

  undo
}

fn History.draw_rename(edit self) -> Preview {
  listing = Listing.read(open_folder())
  var wishes = List<Wish>()
  for at, name in @rng.sample(names, listing.files.size) {
    wishes.push(Wish {
      file: listing.files[at],
      new_name: if @rng.chance(0.2) { name.upper_ascii() } else { name },
      is_left_out: @rng.chance(0.15),
    })
  }

  Preview.of(listing, wishes)
}

fn History.draw_job(edit self) -> Job {
  found = @checked_undo()
  var undo = found else return :rename(@draw_rename())
  if @rng.chance(if undo.run.heading.stage is :done { 0.4 } else { 0.1 }) {
    return :rename(@draw_rename())
  }

  if @rng.chance(0.1) { return :forget(undo.run) }
  if @rng.chance(0.3) {
    for edit stray in undo.strays { stray.is_left_out = @rng.chance(0.4) }
  }

  :undo(undo)
}

// Notes what the job is to do, and returns that.
fn History.promise(edit self, job: Job) -> List<Promise> {
  now = files()
  var promises = List<Promise>(), run = (0, 0)
  match job {
    :rename(shown) => {
      newest = journal.headings(open_folder()).map(heading => heading.batch).max() else 0
      run = (max(newest, routine.newest_batch(open_folder())) + 1, 1)
      for row in shown.rows {
        (from, to) = (row.wish.file.name, row.wish.new_name)
        if not row.wish.is_left_out and from != to {
          promises.push(Promise { contents: now[from], original: from, from, to })
        }
      }

      // If a rename fails, the program starts a second run by itself.
      @promises[(run.0, 2)] = promises.map(it => Promise { ..it, from: it.to, to: it.original })
    }
    :undo(shown) => {
      heading = shown.run.heading
      run = (heading.batch, heading.run + 1)
      for stray in shown.strays {
        (from, original) = (stray.file.name, stray.entry.original)
        var promise = Promise { contents: now[from], original, from, to: original }
        if stray.is_left_out { promise.to = from }
        if stray.is_left_out and stray.has_changed {
          earlier = @promises[(heading.batch, heading.run)].filter(it => it.original == original)
          promise.contents = earlier[0].contents
        }

        promises.push(promise)
      }

      // If the disk doesn't confirm the undo, the program may end it by a run that moves nothing.
      @promises[(run.0, run.1 + 1)] = promises.filter(it => it.to != it.original)
    }
    :forget(shown) => {
      run = (shown.heading.batch, shown.heading.run + 1)
      @has_forgotten = true
    }
  }

  @promises[run] = copy promises
  promises
}

// Tries the job, and expects it to do just what was asked, or else to have a reason.
fn History.attempt(edit self, job: Job, stop: Stop) {
  before = files()
  promises = @promise(job)
  after = before.map((name, contents) => {
    (copy (promises.first_where(promise => promise.from == name)?.to else name), contents)
  })

  is_unfinished = @due_for_undo() is some(heading) and heading.stage is not :done
  has_clash = after.any(((name, _)) => after.count(((other, _)) => is_one_name(name, other)) > 1)
  must_refuse = has_clash or (is_unfinished and job is not :undo(_))

  scans = open_folder()
  scale = if Fs.supports_new_renames { 1 } else { 2 }
  match stop {
    :not_stopped => {}
    :power_cut => Disk.power_loss_after = @rng.below(scale * max_changes)
    :kill => Disk.snapshot_at = @rng.below(scale * max_changes)
    :disk_error => Fs.failing_calls = [@rng.below(scale * max_calls)]
  }

  var is_done = true, is_refused = false
  {
    match job {
      :rename(shown) => batch.rename(scans, shown, routine_of(""), [], Moment.epoch())
      :undo(shown) => undo_shown(shown)
      :forget(shown) => forget_shown(scans, shown)
    }
  } catch e {
    (is_done, is_refused) = (false, e is Refusal(_))
  }

  Fs.failing_calls = []
  if stop is :power_cut { Disk.restart(@rng.below(8)) }
  if stop is :not_stopped | :kill { expect is_done or is_refused }
  if is_done { expect not must_refuse and files() == Map.of_pairs(after) }
  if is_refused { expect must_refuse }
  if is_refused and stop is not :power_cut { expect files() == before }
}

fn History.play(edit self, turns_left: Int) {
  if not Fs.supports_new_renames { @remove_spare_name() }
  expect files().values().map(file => (file.id, file.version)).sorted()
    == List.filled_by(@versions.size, id => (id, @versions[id]))
  if turns_left == 0 { return @undo_everything() }

  if @rng.chance(0.15) { @add_file(names[@rng.below(names.size)]) }
  if @rng.chance(0.2) { @edit_file() }
  stop = Stop.all[@rng.weighted(Stop.all.map(stop => stop.weight)) else panic("no weights")]
  @attempt(@draw_job(), stop)
  if stop is not :kill { return @play(turns_left - 1) }
  with Fs, Disk, FileInfo, FileControl = Disk.at_snapshot() { @play(turns_left - 1) }
}

// Takes every file in, and moves aside whatever else has one of their old names.
fn History.undo_everything(edit self) {
  while @checked_undo() is some(found) {
    var undo = copy found
    for edit stray in undo.strays { stray.is_left_out = false }
    for name, contents in files() {
      if undo.strays.all(stray => stray.file.name != name)
          and undo.strays.any(stray => is_one_name(stray.entry.original, name)) {
        open_folder().rename_new(name, "aside {contents.id}")
      }
    }

    @attempt(:undo(undo), :not_stopped)
  }

  if @has_forgotten { return }
  for id, name in first_names { expect name_of(files(), id) == name }
}

test "whatever a folder's history, undo finds each file and gives it its old name" (seed: u32) {
  set_time_limit(120s)
  var rng = random.new(seed)
  Fs.ignores_case = rng.chance(0.5)
  Fs.supports_new_renames = each(true, false)
  looks_alike = rng.chance(0.5)
  var history = History { rng, looks_alike }
  for name in first_names { history.add_file(name) }
  history.play(turns)
}
