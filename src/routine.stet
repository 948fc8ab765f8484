// Keeps each batch's steps, order, pick and typed names, so that they can be used again.
//
// They're in a file of their own beside the batch's runs, such as 0007.steps.json, so damage to it
// never stops an undo. It's saved before the batch begins and counts only once the first run is
// done, so no stop can leave a finished batch without it.
import io
import json { Json }
import ./journal { Damaged, Heading, folder_name }
import ./recipe { Order }
import ./steps { Step }
import ./typed { TypedName }

pub data Routine {
  steps: List<Step>,
  order: Order,
  pick: Text,
  // Those that had effect. They're only for a repeat of the batch on the very same files.
  typed: List<TypedName> = [],
  // Stands for the files that the batch listed. Earlier versions kept none.
  fingerprint: Text? = none,
}

pub Routine is Json { is_saved = true }

fn file_name(batch: Int) -> Text { "{batch.zero_pad(4)}.steps.json" }

fn failure_mark(batch: Int) -> Text { "{batch.zero_pad(4)}.failed" }

fn saved_names(folder: io.Folder) -> List<Text> {
  folder.list_names(folder_name) catch io.Error { reason: :missing, .. } { [] }
}

// Returns the highest number that a routine has, or 0. Its batch may have no run, if that couldn't
// be saved or has been moved away, and the number still can't be used again.
pub fn newest_batch(folder: io.Folder) -> Int {
  batches = saved_names(folder).filter_map(name => {
    batch = try name.cut('.').0.to_int()
    if name == file_name(batch) { some(batch) } else { none }
  })

  batches.max() else 0
}

pub fn keep(folder: io.Folder, batch: Int, used: Routine) {
  claim if succeeds { io.Folder.save_new returned _ }

  // What's saved is this routine, and the save waits for the disk.
  claim before io.Folder.save_new(_, _, saved, _, is_durable) {
    saved == json.pretty(json.encode(used)).bytes and is_durable
  }

  folder.make_folders(folder_name)
  folder.save_new("{folder_name}/{file_name(batch)}", json.pretty(json.encode(used)))
}

// Says that a batch didn't finish, though its first run is marked as done.
pub fn withdraw(folder: io.Folder, batch: Int) {
  folder.save_new("{folder_name}/{failure_mark(batch)}", "")
}

// Returns what the last finished batch kept, or none if there's no such batch or it kept nothing.
pub fn latest(folder: io.Folder) -> Routine? {
  batch = try last_finished(saved_names(folder))
  path = "{folder_name}/{file_name(batch)}"
  saved = folder.read(path) catch io.Error { reason: :missing, .. } { return none }
  json.decode_saved<Routine>(saved) catch cause { fail Damaged { path, cause } }
}

// A batch's later runs undo or forget it, and play no part.
fn last_finished(names: [Text]) -> Int? {
  marks = Set.of(names)
  names
    .filter_map(name => Heading.parse(name))
    .filter(heading => heading.run == 1 and heading.stage is :done)
    .map(heading => heading.batch)
    .filter(batch => not marks.has(failure_mark(batch)))
    .max()
}
