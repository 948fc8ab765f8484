// What a folder holds at one moment.
import codec
import io
import json { Json }
import sha256 { Sha256 }
import system { FileTime }
import unicode
import ./steps { Name }

// Tells whether a file has changed. It has no inode number, since those don't last on a memory
// stick or in a copy of the folder.
pub data Stamp { size: Int, modified: FileTime }

pub Stamp is Json

fn Stamp.of(stat: io.Stat) -> Stamp { Stamp { size: stat.size, modified: stat.modified } }

// Returns none unless a plain file has the name.
pub fn Stamp.read(folder: io.Folder, name: Str) -> Stamp? {
  stat = try folder.stat(name)
  if stat.kind is :file { Stamp.of(stat) } else { none }
}

// `inode` is the disk's own number for the file. Undo uses it to see that two names are links to
// one file. A typed name keeps it, and is saved with it, to tell its file from another with the
// same name and stamp. It may not last from one listing to the next, as on a memory stick.
pub data File { name: Text, stamp: Stamp, inode: Int = 0 }

// What a file has under any of its names. The stamp is there since a freed inode is used again.
pub fn File.identity(self) -> (Int, Stamp) { (@inode, @stamp) }

pub fn File.is_link_to(self, other: File) -> Bool { @identity() == other.identity() }

// Returns a short text that tells these names, sizes and dates from any others.
pub fn fingerprint_of(files: [File]) -> Text {
  var hash = Sha256.new()
  for file in files {
    hash.add("{file.name}/{file.stamp.size}/{file.stamp.modified}/")
  }

  codec.hex(hash.digest())
}

pub data Listing {
  // The files that can be renamed, in the order of their names.
  files: List<File>,
  // Folders, links and hidden files. They're never renamed, but their names are taken.
  other_names: List<Text> = [],
  // True on a disk where "a" and "A" are one name, as on a Mac or a memory stick.
  ignores_case: Bool = false,
}

pub fn Listing.read(folder: io.Folder) -> Listing {
  var files = List<File>(), other_names = List<Text>()
  entries = folder.list()
  for entry in entries {
    if entry.stat.kind is :file and not entry.name.starts_with(".") {
      files.push(File { name: entry.name, stamp: Stamp.of(entry.stat), inode: entry.stat.inode })
    } else {
      other_names.push(entry.name)
    }
  }

  files.sort_by(file => sorting_key(file.name))
  Listing { files, other_names, ignores_case: is_case_ignored(folder, entries) }
}

pub fn Listing.names(self) -> List<Text> {
  // The claims about clashes cover only these names, so none may be missing.
  claim every file in @files { result.has(file.name) }
  claim every name in @other_names { result.has(name) }

  @files.map(file => file.name) + @other_names
}

// Two names are one name to the disk if they have the same key.
pub fn Listing.key(self, name: Str) -> Text {
  if @ignores_case { without_case(name) } else { name }
}

// Gives the same answer for texts that differ only in case, or in how an accent is written.
pub fn without_case(text: Str) -> Text { unicode.fold_simple(unicode.nfc(text)) }

// Asks the disk for a name in another case. If no name has a letter to try, it gives the answer
// that finds more clashes.
fn is_case_ignored(folder: io.Folder, entries: [io.Entry]) -> Bool {
  name = entries.first_where(entry => entry.name.bytes.any(byte => byte.is_letter()))?.name
    else return true
  respelled = if name == name.upper_ascii() { name.lower_ascii() } else { name.upper_ascii() }
  not entries.any(entry => entry.name == respelled) and folder.stat(respelled) is not none
}

// The extension only breaks ties, so that "Scan.pdf" comes before "Scan 2.pdf".
fn sorting_key(name: Str) -> (Text, Text) {
  parts = Name.split(name)
  (natural_key(parts.stem), natural_key(parts.extension))
}

// Sorts as a person would, so that "scan 9" comes before "Scan 10". Each number is written after
// its count of digits.
fn natural_key(name: Str) -> Text {
  var key = ""
  for run in unicode.lower(name).bytes.chunks_by(byte => byte.is_digit()) {
    text = run.utf8() else panic("cutting at a digit never splits a character")
    if run.all(byte => byte.is_digit()) {
      digits = text[text.skip(0, "0")..]
      key.add("{digits.size.zero_pad(3)}{digits}")
    } else {
      key.add(text)
    }
  }

  key
}
