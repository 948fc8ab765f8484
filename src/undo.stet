// Works out from a run's journal where its files are now, and what undoing it would do.
import ./journal { Entry, Run, Stage }
import ./listing { File, Listing, Stamp }
import ./preview { Wish }

// A file that's away from its original name. If it `has_changed` since the run, it may be another
// file that has only taken the name.
pub data Stray { entry: Entry, file: File, has_changed: Bool, is_left_out: Bool }

// A file that isn't where the run left it, which is under `name`. If the run stopped, it may have
// been left under `other_name` instead.
pub data Missing { original: Text, name: Text, other_name: Text? }

// Once an undo is carried out, the journal no longer has the files that are `gone` or `maybe_gone`.
// The latter are of a stopped run, and a changed file has their original name. That's either the
// file itself, or a newcomer that hides its loss.
pub data Undo {
  run: Run,
  strays: List<Stray>,
  gone: List<Missing>,
  maybe_gone: List<Missing>,
  // The files that earlier looks had and this one hasn't, by batch and original name, each with
  // what the user chose for it.
  out_of_sight: Map<(Int, Text), Stray> = Map(),
}

// An entry of a run, and the file that it's really about, as that is now.
pub data Truth { entry: Entry, file: File }

// The entry's file is where a run that got to this stage can have left it, and nothing else in the
// folder passes for it. It may have been edited, and other files may have arrived.
pub spec fn Truth.fits(self, stage: Stage, listing: Listing) -> Bool {
  (entry, file) = (@entry, @file)
  settled = if stage is :parking { entry.from } else { entry.to }
  is_parked = stage is not :done and entry.from != entry.to and file.name == entry.via
  listing.files.has(file) and (is_parked or file.name == settled) and every other in listing.files {
    key = listing.key(other.name)
    other == file
      or (other.name != file.name
        and if is_parked and key == listing.key(settled) {
          not file.is_link_to(other) and (file.stamp == entry.stamp or other.stamp != entry.stamp)
        })
  }
}

// The folder is as the run can have left it, wherever it stopped, and only the run's own files have
// its temporary names.
pub spec fn is_left_by(run: Run, listing: Listing, truths: [Truth]) -> Bool {
  truths.map(truth => truth.entry) == run.record.entries and every truth in truths {
    truth.fits(run.heading.stage, listing) and every file in listing.files {
      if listing.key(file.name) == listing.key(truth.entry.via) and run.heading.stage is not :done {
        any owner in truths { owner.file == file }
      }
    }
  }
}

// The run left the file with its old name for certain. Or else it can have, and the file that has
// that name now has the size and date that the journal expects.
spec fn has_old_name(entry: Entry, stage: Stage, listing: Listing) -> Bool {
  key = listing.key(entry.original)
  is_under_way = stage is not :done and entry.from != entry.to
  settled = if is_under_way and stage is :parking { entry.from } else { entry.to }
  (not is_under_way and key == listing.key(entry.to))
    or (key == listing.key(settled)
      and listing.files.any(file => file.name == entry.original and file.stamp == entry.stamp))
    or (key == listing.key(entry.via) and listing.files.any(file => file.name == entry.original))
}

pub fn Undo.of(run: Run, listing: Listing) -> Undo {
  claim result.run == run

  // It finds just the files that are away from their original names, each by its own entry.
  claim every truths: List<Truth> {
    if journal.is_traceable(run.record.entries, listing) and is_left_by(run, listing, truths) {
      result.gone.is_empty()
        and result.strays.map(stray => Truth { entry: stray.entry, file: stray.file })
          == truths.filter(truth => truth.file.name != truth.entry.original)
    }
  }

  // Whatever has become of the folder, no file is dropped in silence.
  claim every entry in run.record.entries {
    result.strays.any(stray => stray.entry == entry)
      or result.gone.any(file => file.original == entry.original)
      or result.maybe_gone.any(file => file.original == entry.original)
      or has_old_name(entry, run.heading.stage, listing)
  }

  // Only a file that has changed starts left out.
  claim every stray in result.strays {
    if stray.is_left_out { stray.file.stamp != stray.entry.stamp }
  }

  files = Index.of(listing)
  var strays = List<Stray>(), gone = List<Missing>(), maybe_gone = List<Missing>()
  for at, entry in run.record.entries {
    invariant every truths: List<Truth> {
      if journal.is_traceable(run.record.entries, listing) and is_left_by(run, listing, truths) {
        gone.is_empty()
          and strays.map(stray => Truth { entry: stray.entry, file: stray.file })
            == truths[..at].filter(truth => truth.file.name != truth.entry.original)
      }
    }

    invariant every seen in run.record.entries[..at] {
      strays.any(stray => stray.entry == seen)
        or gone.any(file => file.original == seen.original)
        or maybe_gone.any(file => file.original == seen.original)
        or has_old_name(seen, run.heading.stage, listing)
    }

    prove every truths: List<Truth> {
      if journal.is_traceable(run.record.entries, listing) and is_left_by(run, listing, truths) {
        truths[at].entry == entry and truths[at].is_unrivaled(run.heading.stage, listing)
      }
    }

    (file, has_changed) = locate(entry, run.heading.stage, listing, files) else {
      is_put_back = run.heading.stage is :done and entry.to == entry.original
      if not is_put_back { gone.push(Missing.of(entry, run.heading.stage)) }
      continue
    }

    if file.name != entry.original {
      strays.push(Stray { entry, file, has_changed, is_left_out: has_changed })
    } else if has_changed and run.heading.stage is not :done {
      maybe_gone.push(Missing.of(entry, run.heading.stage))
    }
  }

  Undo { run, strays, gone, maybe_gone }
}

// Of two names, the one that comes first is never the original, which the user is shown anyway.
fn Missing.of(entry: Entry, stage: Stage) -> Missing {
  original = entry.original
  (some(parked), settled) = places(entry, stage)
    else return Missing { original, name: entry.to, other_name: none }
  (name, other_name) = if settled == original { (parked, settled) } else { (settled, parked) }
  Missing { original, name, other_name }
}

// Carries over what the user chose on every earlier look. She took a file in as it was then, so one
// that has changed again is left out again.
pub fn Undo.keep_choices(edit self, earlier: Undo) {
  var choices = copy earlier.out_of_sight
  for stray in earlier.strays {
    choices[(earlier.run.heading.batch, stray.entry.original)] = stray
  }

  for edit stray in @strays {
    chosen = choices.swap_remove((@run.heading.batch, stray.entry.original)) else continue
    if chosen.is_left_out or chosen.file.stamp == stray.file.stamp {
      stray.is_left_out = chosen.is_left_out
    }
  }

  @out_of_sight = choices
}

// This leaves out the inodes, since a memory stick's can change from one listing to the next.
pub fn Undo.whereabouts(self) -> List<(Text, Stamp)> {
  @strays.map(stray => (stray.file.name, stray.file.stamp))
}

pub fn Stray.wish(self) -> Wish {
  Wish {
    file: @file,
    new_name: @entry.original,
    is_left_out: @is_left_out,
    is_doubtful: @has_changed,
    is_old_name: true,
  }
}

// If the file isn't parked, nothing has its temporary name.
spec fn Truth.is_unrivaled(self, stage: Stage, listing: Listing) -> Bool {
  @fits(stage, listing)
    and (stage is :done
      or @entry.from == @entry.to
      or @file.name == @entry.via
      or every other in listing.files { listing.key(other.name) != listing.key(@entry.via) })
}

// A listing's files, ready to be looked up.
type Index { by_name: Map<Text, File>, by_key: Map<Text, File> }

fn Index.of(listing: Listing) -> Index {
  claim result.is_of(listing)

  Index {
    by_name: Map.of(listing.files, file => (file.name, file)),
    by_key: Map.of(listing.files, file => (listing.key(file.name), file)),
  }
}

spec fn Index.is_of(self, listing: Listing) -> Bool {
  (every file in listing.files { @by_name.has(file.name) })
    and (every name, file in @by_name { listing.files.has(file) and file.name == name })
    and every key, file in @by_key { listing.files.has(file) and listing.key(file.name) == key }
}

// A disk may respell a name, but it may also hold two with one key, so the exact one comes first.
fn Index.find(self, listing: Listing, name: Str) -> read File? {
  @by_name.get(name) else @by_key.get(listing.key(name))
}

fn locate(entry: Entry, stage: Stage, listing: Listing, files: Index) -> (File, Bool)? {
  proved require files.is_of(listing)

  claim every truth: Truth {
    if truth.entry == entry and truth.is_unrivaled(stage, listing) {
      result is some((file, _)) and file == truth.file
    }
  }

  claim if result is some((file, true)) { file.stamp != entry.stamp }
  claim if result is some((file, has_changed)) and file.name == entry.original {
    has_old_name(entry, stage, listing) or (has_changed and stage is not :done)
  }

  (parked, settled) = places(entry, stage)
  at_parking = if parked is some(name) { files.find(listing, name) } else { none }
  identify(entry, at_parking, files.find(listing, settled))
}

// Returns the temporary name that the file may have, and the one other name that it may have.
fn places(entry: Entry, stage: Stage) -> (Str?, Str) {
  match stage {
    _ if entry.from == entry.to => (none, entry.to)
    :parking => (entry.via, entry.from)
    :placing => (entry.via, entry.to)
    :done => (none, entry.to)
  }
}

// Says which is the entry's file, and whether that's in doubt. Both names are there if a newcomer
// has taken the settled one, and it may have the same stamp. They're also both there if a network
// disk, which renames by linking, was stopped halfway, and then they have one inode.
fn identify(entry: Entry, parked: read File?, settled: read File?) -> (File, Bool)? {
  if parked is some(spare) and settled is some(file) and spare.is_link_to(file) {
    return (file, file.stamp != entry.stamp)
  }

  if parked is some(file) and file.stamp == entry.stamp { return (file, false) }
  if settled is some(file) and file.stamp == entry.stamp { return (file, false) }
  if parked is some(file) { return (file, false) }
  (try settled, true)
}
