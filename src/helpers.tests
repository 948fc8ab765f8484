// Helpers that the tests share. Those that use the fake disk work in the folder "scans".
import io
import system { FileTime }
import ./batch { Confirmation }
import ./journal { Run }
import ./listing { File, Listing, Stamp }
import ./preview { Preview, Wish }
import ./routine { Routine }
import ./undo { Undo }

// Opens the folder afresh, as another process would, and makes it if it isn't there.
pub fn open_folder() -> io.Folder { io.Folder.open_or_create("scans") }

// Makes the folder with these files. Each holds its first name, so it can be recognized later.
pub fn folder_with(names: [Str]) -> io.Folder {
  folder = open_folder()
  for name in names { folder.save_new(name, name) }
  folder
}

pub fn add_files(names: [Str]) { _ = folder_with(names) }

// Returns each visible file as "name=contents", in order, with spaces between them.
pub fn contents(folder: io.Folder) -> Text {
  names = folder.list_names().filter(name => not name.starts_with("."))
  names.map(name => "{name}={folder.read_text(name)}").join(" ")
}

// Previews these renames, which are written as "a>b b>a".
pub fn preview_of(folder: io.Folder, renames: Str) -> Preview {
  listing = Listing.read(folder)
  var wishes = List<Wish>()
  for pair in renames.words() {
    (from, some(to)) = pair.cut('>') else panic("{pair} has no >")
    file = listing.files.first_where(each => each.name == from) else panic("there's no {from}")
    wishes.push(Wish { file, new_name: to })
  }

  Preview.of(listing, wishes)
}

pub fn rename_as(folder: io.Folder, renames: Str) {
  batch.rename(folder, preview_of(folder, renames), routine_of(renames), [], Moment.epoch())
}

pub fn pending_undo(folder: io.Folder) -> Undo {
  batch.find_undo(folder, Listing.read(folder)) else panic("there's nothing to undo")
}

// To these helpers, a job succeeds only if it's sure to last through a power cut.
fn fail_if_unconfirmed(confirmation: Confirmation) {
  if confirmation is :unconfirmed(cause) { fail cause }
}

pub fn undo_shown(shown: Undo) { fail_if_unconfirmed(batch.undo("scans", shown)) }

pub fn undo_last(folder: io.Folder) { undo_shown(pending_undo(folder)) }

pub fn forget_shown(folder: io.Folder, shown: Run) {
  fail_if_unconfirmed(batch.forget(folder, shown))
}

// A stand-in for a file's size and date. `time` is in seconds.
pub fn stamp_of(size: Int = 0, time: Int = 0, nanos: u32 = 0) -> Stamp {
  Stamp { size, modified: FileTime.from_seconds(time, nanos) }
}

// A stand-in for a listed file, which is on no disk.
pub fn file_of(name: Str, inode: Int = 0, size: Int = 0, time: Int = 0) -> File {
  File { name, stamp: stamp_of(size, time), inode }
}

// A routine that can be told from others by its pick.
pub fn routine_of(pick: Str) -> Routine { Routine { steps: [], order: :name, pick } }

// Lists what a memory stick takes, where the code lists what it doesn't.
pub fn does_stick_keep(name: Str) -> Bool {
  signs = " !#$%&'()+,-.;=@[]^_`\{}~".char_list()
  name.trim_suffix(".").trim_suffix(" ") == name and name.char_list().all(char => {
    char is 'a'..='z' | 'A'..='Z' | '0'..='9' or signs.has(char) or Int(char) >= 0xa0
  })
}
