// Works out from a run's journal where its files are now, and what undoing it would do.
import ./journal { Entry, Run, Stage }
import ./listing { File, Listing, Stamp }
import ./preview { Wish }

// A file that's away from its original name. If it `has_changed` since the run, it may be another
// file that has only taken the name.
pub data Stray { entry: Entry, file: File, has_changed: Bool, is_left_out: Bool }

// `gone` has the original names of the files that aren't where the run left them.
pub data Undo { run: Run, strays: List<Stray>, gone: List<Text> }

pub fn Undo.of(run: Run, listing: Listing) -> Undo {
  files = Map.of(listing.files, file => (listing.key(file.name), file))
  var strays = List<Stray>(), gone = List<Text>()
  for entry in run.record.entries {
    (parked, settled) = places(entry, run.heading.stage)
    at_parking = if parked is some(name) { files.get(listing.key(name)) } else { none }
    (file, has_changed) = identify(entry, at_parking, files.get(listing.key(settled))) else {
      gone.push(entry.original)
      continue
    }

    if file.name != entry.original {
      strays.push(Stray { entry, file, has_changed, is_left_out: has_changed })
    }
  }

  Undo { run, strays, gone }
}

// This leaves out the inodes, since a memory stick's can change from one listing to the next.
pub fn Undo.whereabouts(self) -> List<(Text, Stamp)> {
  @strays.map(stray => (stray.file.name, stray.file.stamp))
}

pub fn Stray.wish(self) -> Wish {
  Wish {
    file: @file,
    new_name: @entry.original,
    is_left_out: @is_left_out,
    is_doubtful: @has_changed,
    is_old_name: true,
  }
}

// Returns the temporary name that the file may have, and the one other name that it may have.
fn places(entry: Entry, stage: Stage) -> (Str?, Str) {
  match stage {
    _ if entry.from == entry.to => (none, entry.to)
    :parking => (entry.via, entry.from)
    :placing => (entry.via, entry.to)
    :done => (none, entry.to)
  }
}

// Says which is the entry's file, and whether that's in doubt. Both names are there if a newcomer
// has taken the settled one, and it may have the same stamp. They're also both there if a network
// disk, which renames by linking, was stopped halfway, and then they have one inode.
fn identify(entry: Entry, parked: read File?, settled: read File?) -> (File, Bool)? {
  if parked is some(file) and file.stamp == entry.stamp and settled?.inode != file.inode {
    return (file, false)
  }

  if settled is some(file) and file.stamp == entry.stamp { return (file, false) }
  if parked is some(file) { return (file, false) }
  (try settled, true)
}
