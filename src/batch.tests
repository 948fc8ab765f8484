import file_details
import system { FakeDisk }
import tasks
import ./helpers {
  contents, does_stick_keep, folder_with, forget_shown, open_folder, pending_undo, preview_of,
  rename_as, routine_of, undo_last, undo_shown,
}
import ./stops { after_placing, end_of_parking, end_of_run, parked_and_synced }

with Fs, Disk, FileInfo, FileControl = FakeDisk.new()

fn rename_shown(folder: io.Folder, shown: Preview) {
  rename(folder, shown, routine_of(""), [], Moment.epoch())
}

test "swaps, chains and rings go through, and survive a power cut" {
  Fs.supports_new_renames = each(true, false)
  folder = folder_with(["a", "b", "c", "d", "e", "f", "g", "h"])
  rename_as(folder, "a>b b>a c>d d>z e>f f>g g>e h>h")
  Disk.restart(0)
  expect contents(open_folder()) == "a=b b=a d=c e=g f=e g=f h=h z=d"
}

test "a name can change just its case on a disk that ignores case" {
  Fs.ignores_case = true
  folder = folder_with(["a", "b", "c"])
  rename_as(folder, "a>A b>C c>B")
  expect contents(folder) == "A=a B=c C=b"
}

// The fake disk doesn't ignore the case of Greek letters, so it can hold both alphas.
test "a file isn't renamed if undo would take its old name for another's" {
  Fs.ignores_case = true
  folder = folder_with(["a", "α", "Α"])
  expect rename_as(folder, each("α>x", "Α>y α>x")) fails Refusal.folder_changed
  rename_as(folder, "a>x")
  expect recover() == "a=a Α=Α α=α"
}

test "undo finds a file beside a newcomer whose name only looks like its own" {
  Fs.ignores_case = true
  folder = folder_with(["a"])
  (name, lookalike) = each(("α", "Α"), ("Α", "α"))
  rename_as(folder, "a>{name}")
  folder.save_new(lookalike, "newcomer")
  expect recover() == "a=a {lookalike}=newcomer"
}

test "temporary names keep clear of real ones" {
  folder = folder_with(["a", "b", "renaming-1-1 a"])
  var wishes = preview_of(folder, "a>x b>y").rows.map(row => row.wish)
  wishes[0].new_name = "renaming-2-2 b"
  rename_shown(folder, Preview.of(Listing.read(folder), wishes))
  expect contents(folder) == "renaming-1-1 a=renaming-1-1 a renaming-2-2 b=a y=b"
}

test "the longest names can be swapped" {
  folder = open_folder()
  (first, second) = ("é".repeat(127) + "1", "x".repeat(255))
  for name in [first, second] { folder.create_new(name, replacing: none).add(name) }
  rename_as(folder, "{first}>{second} {second}>{first}")
  expect folder.read_text(first) == second and folder.read_text(second) == first
}

test "a name is red just if the disk can't list a file under it, or a stick wouldn't" (
  start: List<u8>,
) {
  folder = folder_with(["old"])
  name = system.decode_file_name(start) + "x".repeat(each(0, 254, 255))
  listing = Listing.read(folder)
  shown = Preview.of(listing, [Wish { file: listing.files[0], new_name: name }])
  if shown.problem_count() == 0 {
    rename_shown(folder, shown)
    expect does_stick_keep(name) and contents(folder) == "{name}=old" and recover() == "old=old"
  } else if does_stick_keep(name) {
    _ = has_succeeded(() => folder.rename_new("old", name))
    expect Listing.read(folder).files.all(file => file.name != name)
  }
}

// Some of these look alike, and with just the first six no name has a letter to try the disk by.
const awkward_names: List<Text> = [
  "α",
  "Α",
  "й",
  "и\u{306}",
  "1",
  "2",
  "a",
  "B",
  "renaming-1-1 1",
  "x:",
]

test "a batch goes through just if nothing is red, and can then be undone" (
  choices: [(u8, u8, u8); 4],
  ignores_case: Bool,
) {
  Fs.ignores_case = ignores_case
  pool = awkward_names[..each(6, awkward_names.size)]
  folder = open_folder()
  var new_names = Map<Text, (Text, Bool)>()
  for (from, to, role) in choices {
    name = pool[from % pool.size]
    if folder.exists(name) { continue }
    if role % 8 == 7 { folder.make_folders(name) } else { folder.save_new(name, name) }
    target = if role % 2 == 0 { "new {to}" } else { copy pool[to % pool.size] }
    new_names[name] = (target, role % 8 == 6)
  }

  listing = Listing.read(folder)
  shown = Preview.of(listing, listing.files.map(file => {
    (new_name, is_left_out) = new_names[file.name]
    Wish { file, new_name, is_left_out }
  }))

  is_renamed = has_succeeded(() => rename_shown(folder, shown))
  expect is_renamed == (shown.problem_count() == 0)
  if is_renamed and shown.move_count() > 0 { undo_last(folder) }
  expect listing.files.all(file => folder.read_text(file.name) == file.name)
}

test "a batch with a clash is refused before anything is written" {
  folder = folder_with(["a", "b", "c"])
  expect rename_as(folder, each("a>x b>c", "a>x b>x", "a>x b>y/z")) fails Refusal.folder_changed
  expect folder.list_names() == ["a", "b", "c"]
}

test "a batch is refused if a file has arrived, changed or gone since the preview" {
  folder = folder_with(["a", "b"])
  shown = preview_of(folder, "a>x b>y")
  match each(0..3) {
    0 => folder.save_new("y", "new")
    1 => folder.save("b", "another scan")
    else => folder.remove("b")
  }

  before = contents(folder)
  expect rename_shown(folder, shown) fails Refusal.folder_changed
  expect contents(folder) == before
}

test "a new file that's in nobody's way doesn't stop a batch" {
  folder = folder_with(["a"])
  shown = preview_of(folder, "a>x")
  folder.save_new("b", "b")
  rename_shown(folder, shown)
  expect contents(folder) == "b=b x=a"
}

test "nothing moves if the journal can't be written" {
  folder = folder_with(["a"])
  Fs.free_bytes = 0
  expect rename_as(folder, "a>x") fails io.Error { reason: :full, .. }
  expect contents(folder) == "a=a"
}

test "nothing moves while another renamer is at work" {
  folder = folder_with(["a"])
  _other = open_folder().lock()
  expect rename_as(folder, "a>x") fails Refusal.in_use
}

test "no batch starts on top of one that stopped" {
  folder = folder_with(["a", "b", "c"])
  record = Record { renamed_at: Moment.epoch(), entries: [] }
  journal.begin(folder, Run { heading: Heading { batch: 1, run: 1 }, record })
  expect rename_as(folder, "c>z") fails Refusal.unfinished
}

test "no batch starts on top of an undo that stopped, whichever batch that was of" {
  folder = folder_with(["a", "b"])
  rename_as(folder, "a>x")
  rename_as(folder, "x>y")
  if each(true, false) { undo_last(folder) } else { forget_shown(folder, pending_undo(folder).run) }
  journal.begin(folder, pending_undo(folder).run.followed_by([]) else panic("no number"))
  expect rename_as(folder, "b>z") fails Refusal.unfinished
}

test "undo goes back a batch at a time" {
  Fs.ignores_case = each(false, true)
  folder = folder_with(["a", "b", "c"])
  rename_as(folder, "a>b b>a c>C")
  rename_as(folder, "a>b b>C C>d")
  undo_last(folder)
  expect contents(folder) == "C=c a=b b=a"
  undo_last(folder)
  expect contents(folder) == "a=a b=b c=c" and journal.run_to_undo(folder) is none
}

test "undo won't overwrite a file that has taken an old name, and can finish later" {
  folder = folder_with(["a", "b"])
  rename_as(folder, "a>x b>y")
  folder.save_new("a", "newcomer")
  expect undo_last(folder) fails Refusal.folder_changed
  expect contents(folder) == "a=newcomer x=a y=b"

  var partial = pending_undo(folder)
  partial.strays[0].is_left_out = true
  undo_shown(partial)
  expect contents(folder) == "a=newcomer b=b x=a"

  rename_as(folder, "a>kept")
  folder.remove("kept")
  undo_last(folder)  // This batch's only file is gone.
  undo_last(folder)
  expect contents(folder) == "a=a b=b"
}

test "a file that has changed is left out each time, until it's taken in" {
  folder = folder_with(["a", "b"])
  rename_as(folder, "a>x b>y")
  folder.save("x", "edited")
  for _ in 0..2 { undo_last(folder) }
  expect contents(folder) == "b=b x=edited"

  var chosen = pending_undo(folder)
  chosen.strays[0].is_left_out = false
  undo_shown(chosen)
  expect contents(folder) == "a=edited b=b"
}

test "a file that's gone doesn't hold up the others" {
  folder = folder_with(["a", "b"])
  rename_as(folder, "a>b b>a")
  folder.remove("b")
  expect pending_undo(folder).gone.map(file => file.original) == ["a"]
  undo_last(folder)
  expect contents(folder) == "b=b" and journal.run_to_undo(folder) is none
}

test "an undo that was previewed before someone else's run is refused" {
  folder = folder_with(["a", "b"])
  rename_as(folder, "a>b b>a")
  shown = pending_undo(folder)
  if each(true, false) { undo_last(folder) } else { rename_as(folder, "a>b b>a") }
  expect undo_shown(shown) fails Refusal.folder_changed
  expect contents(folder) == "a=a b=b"
}

test "a batch from before the rules about memory sticks can be undone" {
  (original, to) = (each("a", "a:b.", "a\tb "), each("x?", "x.", "x "))
  folder = folder_with([original])
  stamp = Listing.read(folder).files[0].stamp
  entry = Entry {
    original,
    from: original,
    via: parking_name("renaming-1-", 0, original),
    to,
    stamp,
  }

  record = Record { renamed_at: Moment.epoch(), entries: [entry] }
  carry_out(folder, Run { heading: Heading { batch: 1, run: 1 }, record }, typed: Set())
  expect contents(folder) == "{to}={original}" and recover() == "{original}={original}"
}

test "an edited journal can't send a file out of the folder, or onto another" {
  folder = folder_with(["a", "b"])
  rename_as(folder, "a>x")
  path = "{journal.folder_name}/0001-1.done.json"
  original = each("../a", "sub/a", "b", "", journal.folder_name)
  folder.save(
    path,
    folder.read_text(path).replace(`"original": "a"`, `"original": "` + original + `"`),
  )
  expect undo_last(folder) fails Refusal.folder_changed
  expect contents(folder) == "b=b x=a"
}

test "a job is refused if the journal has no number left for it" {
  folder = folder_with(["a"])
  rename_as(folder, "a>x")
  journals = folder.subfolder(journal.folder_name)
  journals.rename_new("0001-1.done.json", "{Int.max_value()}-{Int.max_value()}.done.json")
  expect rename_as(folder, "x>y") fails Refusal(_)
  expect undo_last(folder) fails Refusal(_)
  expect forget_shown(folder, pending_undo(folder).run) fails Refusal(_)
  expect contents(folder) == "x=a"
}

// The tests below stop this batch, which has a swap and a chain, at every point.
const tangle = "a>b b>a c>d d>e"
const before_tangle = "a=a b=b c=c d=d f=f"
const after_tangle = "a=b b=a d=c e=d f=f"
const max_changes = end_of_run(files: 4) + 2  // with some to spare
const max_calls = 170

fn tangled_folder() -> io.Folder { folder_with(["a", "b", "c", "d", "f"]) }

// Opens the folder as a new process would, and undoes whatever there is to undo.
fn recover() -> Text {
  folder = open_folder()
  if find_undo(folder, Listing.read(folder)) is some(found) { undo_shown(found) }
  contents(folder)
}

fn has_succeeded<E>(work: fn() fails E) -> Bool {
  work() catch _ { return false }
  true
}

test "the tests below reach past the end of a run" {
  folder = tangled_folder()
  Disk.power_loss_after = max_changes
  Fs.failing_calls = [max_calls - 1]
  rename_as(folder, tangle)
  Fs.failing_calls = []
  Disk.power_loss_after = max_changes
  undo_last(folder)
}

test "after a power cut at any point, undo puts everything back" {
  folder = tangled_folder()
  Disk.power_loss_after = each(0..=max_changes)
  is_renamed = has_succeeded(() => rename_as(folder, tangle))
  Disk.restart(each(0..8))
  if is_renamed { expect contents(open_folder()) == after_tangle }
  expect recover() == before_tangle
}

test "after a second power cut during undo, undo still puts everything back" {
  set_time_limit(120s)
  folder = tangled_folder()
  Disk.power_loss_after = each(0..=max_changes)
  _ = has_succeeded(() => rename_as(folder, tangle))
  seed = each(0..3)
  Disk.restart(seed)

  Disk.power_loss_after = each(0..=max_changes)
  _ = has_succeeded(() => _ = recover())
  Disk.restart(seed)
  expect recover() == before_tangle
}

test "a kill, and then a power cut during undo, lose nothing" {
  set_time_limit(120s)
  folder = tangled_folder()
  Disk.snapshot_at = each(0..=max_changes)
  rename_as(folder, tangle)
  with Fs, Disk, FileInfo, FileControl = Disk.at_snapshot() {
    Disk.power_loss_after = each(0..=max_changes)
    _ = has_succeeded(() => _ = recover())
    Disk.restart(each(0..3))
    expect recover() == before_tangle
  }
}

test "on a disk that renames by linking, a kill leaves at most one spare name" {
  Fs.supports_new_renames = false
  folder = tangled_folder()
  Disk.snapshot_at = each(0..=2 * max_changes)
  rename_as(folder, tangle)
  with Fs, Disk, FileInfo, FileControl = Disk.at_snapshot() {
    recovered = recover()
    expect recovered.starts_with(before_tangle) and recovered.count("=") <= 6
  }
}

test "a file that's edited while it has a spare name doesn't clash with itself" {
  Fs.supports_new_renames = false
  folder = folder_with(["a", "b"])
  linked_but_not_unlinked = 19  // The second file has its temporary name beside its old one.
  Disk.snapshot_at = linked_but_not_unlinked
  rename_as(folder, "a>b b>a")
  with Fs, Disk, FileInfo, FileControl = Disk.at_snapshot() {
    open_folder().open_to_write("b").write_at(1, "!")
    expect contents(open_folder()) == "b=b! renaming-1-1 a=a renaming-1-2 b=b!"
    expect recover() == "a=a b=b! renaming-1-2 b=b!"
  }
}

test "whichever call fails, the folder is as the failure says" {
  folder = tangled_folder()
  shown = preview_of(folder, tangle)
  Fs.failing_calls = [each(0..max_calls)]
  var expected: Str? = after_tangle
  rename_shown(folder, shown) catch e {
    // Once an open folder has failed to sync it never syncs again, so only then is the rest left
    // to undo, which opens it afresh.
    if e is Stopped(stopped) { expect stopped.cause.path == "scans" }
    expected = if e is Stopped(_) { none } else { before_tangle }
  }

  Fs.failing_calls = []
  if expected is some(files) { expect contents(folder) == files }
  Disk.restart(each(0..3))
  if expected is some(files) { expect contents(open_folder()) == files }
  expect recover() == before_tangle
}

test "if putting back fails too, undo does it later" {
  set_time_limit(120s)
  folder = tangled_folder()
  Fs.failing_changes = [each(0..=max_changes), each(0..=max_changes)]
  _ = has_succeeded(() => rename_as(folder, tangle))
  Fs.failing_changes = []
  if each(true, false) { Disk.restart(0) }
  expect recover() == before_tangle
}

// The folder has had a batch already, so there's a routine to lose.
fn used_folder() -> io.Folder {
  folder = tangled_folder()
  rename_as(folder, "f>g")
  undo_last(folder)
  folder
}

fn expect_routine_of_last_finished() {
  heading = journal.headings(open_folder())[0]
  is_finished = heading.batch == 2 and heading.stage is :done
  expected = routine_of(if is_finished { tangle } else { "f>g" })
  expect not is_finished or contents(open_folder()) == after_tangle
  expect routine.latest(open_folder()) == expected
  _ = recover()
  expect routine.latest(open_folder()) == expected
  rename_as(open_folder(), "a>z")
  expect routine.latest(open_folder()) == routine_of("a>z")
}

test "after a kill or a power cut, a batch's routine counts just if the batch finished" {
  folder = used_folder()
  if each(true, false) {
    Disk.snapshot_at = each(0..=max_changes)
    rename_as(folder, tangle)
    with Fs, Disk, FileInfo, FileControl = Disk.at_snapshot() { expect_routine_of_last_finished() }
  } else {
    Disk.power_loss_after = each(0..=max_changes)
    _ = has_succeeded(() => rename_as(folder, tangle))
    Disk.restart(each(0..4))
    expect_routine_of_last_finished()
  }
}

test "whichever call fails, the failed batch's routine doesn't count" {
  Fs.supports_new_renames = each(true, false)
  folder = used_folder()
  shown = preview_of(folder, tangle)
  Fs.failing_calls = [each(0..2 * max_calls)]
  is_renamed = has_succeeded(() => rename(folder, shown, routine_of(tangle), [], Moment.epoch()))
  Fs.failing_calls = []
  expect routine.latest(open_folder()) == routine_of(if is_renamed { tangle } else { "f>g" })
}

// Renames a to x and b to y, but another program makes a file just after the last check.
fn race_with_newcomer(folder: io.Folder, name: Str) {
  requests = requests_in(preview_of(folder, "a>x b>y"))
  record = Record { renamed_at: Moment.epoch(), entries: plan(Listing.read(folder), requests) }
  folder.save_new(name, "newcomer")
  carry_out_or_roll_back(folder, Run { heading: Heading { batch: 1, run: 1 }, record }, Set())
}

test "a file that arrives during a run isn't overwritten, or mistaken for one of the batch" {
  folder = folder_with(["a", "b"])
  name = each("x", "y", "renaming-1-2 b")
  expect race_with_newcomer(folder, name) fails RolledBack {
    cause: io.Error { reason: :exists, .. },
  }

  expect contents(folder) == "a=a b=b {name}=newcomer"
}

test "a failed batch isn't put back without a file that has been taken away" {
  folder = folder_with(["a", "b"])
  Disk.snapshot_at = after_placing(1, of: 2)
  rename_as(folder, "a>x b>y")
  with Fs, Disk, FileInfo, FileControl = Disk.at_snapshot() {
    stopped = open_folder()
    expect contents(stopped) == "renaming-1-2 b=b x=a"
    io.rename("scans/x", "x")
    expect not roll_back(stopped, 1)
      and pending_undo(stopped).gone.map(file => file.original) == ["a"]
    io.rename("x", "scans/x")
    expect recover() == "a=a b=b"
  }
}

test "a failed batch isn't put back if a newcomer may be standing in for one of its files" {
  folder = folder_with(["a", "b"])
  Disk.snapshot_at = end_of_parking(files: 2)
  rename_as(folder, "a>x b>y")
  with Fs, Disk, FileInfo, FileControl = Disk.at_snapshot() {
    stopped = open_folder()
    io.rename("scans/renaming-1-1 a", "parked")
    stopped.save_new("a", "newcomer")
    expect not roll_back(stopped, 1) and contents(stopped) == "a=newcomer renaming-1-2 b=b"
  }
}

test "a parked file isn't mistaken for a newcomer with the same size and date" {
  folder = folder_with(["a"])
  (stop, name) = each((end_of_parking(files: 1), "a"), (after_placing(0, of: 1), "x"))
  Disk.snapshot_at = stop
  rename_as(folder, "a>x")
  with Fs, Disk, FileInfo, FileControl = Disk.at_snapshot() {
    reopened = open_folder()
    expect contents(reopened) == "renaming-1-1 a=a"
    reopened.save_new(name, "b")
    file_details.set_metadata(reopened, name, modified: reopened.stat("renaming-1-1 a")?.modified)
    expect pending_undo(reopened).strays.map(stray => stray.file.name) == ["renaming-1-1 a"]
  }
}

test "of two renamers at once, one does its whole batch and the other does nothing" {
  folder = folder_with(["a", "b"])
  previews = [preview_of(folder, "a>x b>y"), preview_of(folder, "b>x a>z")]
  var results = List<Bool>()
  simulate(only: [], () => {
    results = tasks.map_index(
      2,
      at => has_succeeded(
        () => rename(open_folder(), previews[at], routine_of("{at}"), [], Moment.epoch())
      ),
    )
  })

  expect results[0] != results[1]
  expect routine.latest(folder) == routine_of(if results[0] { "0" } else { "1" })
  expect contents(folder) == if results[0] { "x=a y=b" } else { "x=b z=a" }
  expect recover() == "a=a b=b"
}

test "of an undo, a new batch and a forget at once, just one happens" {
  folder = folder_with(["a", "b"])
  rename_as(folder, "a>x")
  (next, shown) = (preview_of(folder, "x>y b>a"), pending_undo(folder))
  var results = List<Bool>()
  simulate(only: [], () => {
    // All three are under way before any can finish.
    folders = List.filled_by(2, _ => open_folder())
    results = tasks.map_index(3, at => has_succeeded(() => match at {
      0 => undo_shown(shown)
      1 => rename_shown(folders[0], next)
      else => forget_shown(folders[1], shown.run)
    }))
  })

  expect results.count(is_done => is_done) == 1
  expect contents(folder)
    == if results[0] { "a=a b=b" } else if results[1] { "a=b y=a" } else { "b=b x=a" }
}

test "a run that stopped halfway can't be forgotten" {
  folder = tangled_folder()
  Disk.power_loss_after = parked_and_synced(files: 4)
  expect rename_as(folder, tangle) fails Stopped { .. }
  Disk.restart(0)
  reopened = open_folder()
  expect forget_shown(reopened, pending_undo(reopened).run) fails Refusal.unfinished
}
