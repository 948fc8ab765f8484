// A typed name never goes to a file that has taken the place of its own.
import file_details
import io
import sim
import system { FakeDisk, FileTime }
import tasks
import ../helpers { open_folder }
import ../stops { end_of_run, routine_saved }
import ./screen { Screen, escape, files, move_away, move_back, offer_after_reopening, usual_steps }

with Fs, Disk, FileInfo, FileControl = FakeDisk.new()

test "a file that replaces one with a typed name is marked as changed, and named by the steps" {
  var screen = Screen.of(["scan.pdf"])
  screen.press("\rMemo\rn\r")
  move_away("scan.pdf")
  open_folder().save_new("scan.pdf", "another scan")
  screen.run(each("l", "gy"))
  screen.press(escape)
  expect screen.shows("scan.pdf → scan 001.pdf changed") and screen.shows("Was edited or replaced")
  expect files() == "scan.pdf=another scan"
  screen.select("scan.pdf")
  screen.press("\rx")
  expect screen.shows("scan.pdf → x.pdf typed") and not screen.shows("changed")
  screen.press(escape)
  move_back("scan.pdf")
  screen.press("l")
  expect screen.shows("scan.pdf → Memo.pdf typed")
}

// Says yes, and has another program act at the batch's first wait after this many changes.
fn Screen.confirm_beside(edit self, changes: Int, intrude: concurrent fn() fails io.Error) {
  due = Disk.changes_tried + changes
  _ = tasks.all(
    () => @run("y"),
    () => {
      while Disk.changes_tried < due { _ = tasks.sleep(10us) }
      sim.set_max_delay(0ms)  // So the batch can't go on in the middle.
      intrude()
    },
  )
}

fn replace_with_longer(name: Str) {
  io.rename("scans/{name}", "./{name}", durable: false)
  Fs.files["scans/{name}"] = copy "a longer newcomer".bytes
}

test "a batch is put back if a newcomer takes the place of a file with a typed name" {
  names = List.filled_by(500, at => "SCAN_{at + 1}.PDF")
  for name in names { Fs.files["scans/{name}"] = copy name.bytes }
  var screen = Screen.of([])
  screen.press("\x1b[F\rCredit note\r{usual_steps}g")
  screen.confirm_beside(routine_saved, () => replace_with_longer("SCAN_500.PDF"))

  folder = open_folder()
  expect not folder.exists("Credit note.PDF")
  expect screen.listed() == names and names[..499].all(name => folder.read_text(name) == name)
  expect folder.read_text("SCAN_500.PDF") == "a longer newcomer"
  expect screen.shows("given their old names") and screen.shows("SCAN_500.PDF\"")
  screen.press("\r")
  expect screen.shows("2. [on ]") and screen.shows("SCAN_500.PDF → Invoice 500.PDF changed")
}

test "whenever files are replaced during a batch, no typed name goes to a newcomer" {
  set_time_limit(120s)
  names: List<Text> = ["a", "b", "c"]
  var screen = Screen.of(["a", "b", "c"])
  screen.type_name("a", "b")
  screen.type_name("b", each("a", "Memo"))
  screen.press("n\rg")
  typed = screen.final_names()

  // A newcomer differs in its size or in its date, and comes only while its file is still there.
  (targets, is_longer) = (each("a", "b", "c", "a b", "b c", "a b c"), each(true, false))
  folder = open_folder()
  screen.confirm_beside(
    each(routine_saved..=end_of_run(files: 3)),
    () => for name in targets.words() {
      if Fs.files.get("scans/{name}") != (copy name.bytes) { continue }
      modified = folder.stat(name)?.modified
      replace_with_longer(name)
      if not is_longer { Fs.files["scans/{name}"] = copy "?".bytes }
      date: FileTime? = if is_longer { modified } else { FileTime.from_seconds(1) }
      file_details.set_metadata(folder, name, modified: date)
    },
  )

  held = names.map(name => {
    if not io.exists("./{name}") {
      copy name
    } else if is_longer {
      "a longer newcomer"
    } else {
      "?"
    }
  })

  if held[..2] == names[..2] {
    expect screen.shows("Renamed 3 files.") and typed.map(name => folder.read_text(name)) == held
  } else {
    expect screen.listed() == names and names.map(name => folder.read_text(name)) == held
    expect screen.message().contains("\"{if held[0] == "a" { "b" } else { "a" }}\"")
    expect offer_after_reopening() == (none, 3)
  }
}

test "a folder that takes the place of a file with a typed name isn't moved" {
  var screen = Screen.of(["a", "b"])
  screen.type_name("b", "Memo")
  screen.press("n\rg")
  screen.confirm_beside(routine_saved, () => {
    io.rename("scans/b", "./b", durable: false)
    Fs.files["scans/b/page"] = []
  })

  expect screen.message().contains(`"b": it has changed`) and screen.batch_on_offer() == 1
  screen.run("\rgy")
  expect screen.listed() == ["a"] and io.exists("scans/b/page")
}

// Makes files that have one size and date, and new inodes. None is freed until all are made.
fn make_twins(names: [Str]) {
  io.make_folders("scans")
  for name in names { Fs.files[name] = copy name.bytes }
  for name in names { move_back(name) }
}

test "a typed name doesn't pass to a file with its size and date, once its own is gone" {
  make_twins(["a", "b"])
  var screen = Screen.of([])
  screen.type_name("a", "Memo")
  io.rename("scans/b", "scans/a")
  screen.press("l")
  expect screen.shows("a = a changed")
}

test "a typed name stays when the disk gives every file a new inode" {
  make_twins(["a", "b"])
  var screen = Screen.of([])
  screen.type_name("a", "Memo")
  inode = screen.app.preview.rows[0].wish.file.inode
  make_twins(["a", "b"])
  screen.press("l")
  expect screen.shows("a → Memo typed") and screen.app.preview.rows[0].wish.file.inode != inode
}

test "wherever a swap of files with one size and date fails, a typed name goes only to its own" {
  set_time_limit(120s)
  for name in ["a", "b"] { Fs.files["scans/{name}"] = copy name.bytes }
  var screen = Screen.of([])
  expect screen.app.preview.rows[0].wish.file.stamp == screen.app.preview.rows[1].wish.file.stamp
  screen.type_name("a", "b")
  screen.type_name("b", "a")

  // If the disk goes on failing, the files can't be put back. The last few stops are past the end.
  stop = each(routine_saved..=end_of_run(files: 2) + 3)
  Fs.failing_changes = [stop] + List.filled(each(0, 50), 0)
  screen.run("gy")
  Fs.failing_changes = []
  screen.press("{escape}{escape}l")
  for row in screen.app.preview.rows {
    text = open_folder().read_text(row.wish.file.name)
    expect not row.wish.is_typed or row.wish.new_name == if text == "a" { "b" } else { "a" }
  }

  if files() == "a=a b=b" { expect screen.final_names() == ["b", "a"] }
}
