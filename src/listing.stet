// What a folder holds at one moment.
import io
import system { FileTime }
import unicode

// Tells whether a file has changed. It has no inode number, since those don't last on a memory
// stick or in a copy of the folder.
pub data Stamp { size: Int, modified: FileTime }

pub data File { name: Text, stamp: Stamp }

pub data Listing {
  // The files that can be renamed, in the order of their names.
  files: List<File>,
  // Folders, links and hidden files. They're never renamed, but their names are taken.
  other_names: List<Text> = [],
}

pub fn Listing.read(folder: io.Folder) -> Listing {
  var files = List<File>(), other_names = List<Text>()
  for entry in folder.list() {
    if entry.stat.kind is :file and not entry.name.starts_with(".") {
      stamp = Stamp { size: entry.stat.size, modified: entry.stat.modified }
      files.push(File { name: entry.name, stamp })
    } else {
      other_names.push(entry.name)
    }
  }

  files.sort_by(file => natural_key(file.name))
  Listing { files, other_names }
}

// Sorts as a person would, so that "scan 9" comes before "Scan 10". Each number is written after
// its count of digits.
fn natural_key(name: Str) -> Text {
  var key = ""
  for run in unicode.lower(name).bytes.chunks_by(byte => byte.is_digit()) {
    text = run.utf8() else panic("cutting at a digit never splits a character")
    if run.all(byte => byte.is_digit()) {
      digits = text[text.skip(0, "0")..]
      key.add("{digits.size.zero_pad(3)}{digits}")
    } else {
      key.add(text)
    }
  }

  key
}
