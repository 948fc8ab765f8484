// Turns what the user confirmed into a plan, which has a journal entry for each file: its present
// name, its temporary name and its new one. Nothing here touches the disk.
part of batch

// `original` is the file's name before the batch.
data Request { original: Text, wish: Wish }

// These are all new names, so none is let off as an old one is.
fn requests_in(shown: Preview) -> List<Request> {
  shown.rows.filter(row => row.wish.moves()).map(row => Request {
    original: row.wish.file.name,
    wish: Wish { ..row.wish, is_old_name: false },
  })
}

fn requests_for(chosen: Undo) -> List<Request> {
  claim result.size == chosen.strays.size and every at, stray in chosen.strays {
    wish = result[at].wish
    result[at].original == stray.entry.original
      and wish.new_name == stray.entry.original
      and wish.is_old_name
      and wish.is_left_out == stray.is_left_out
      and wish.file.name == stray.file.name
      and (stray.is_left_out or wish.file == stray.file)
  }

  var requests = List<Request>()
  for stray in chosen.strays {
    var wish = stray.wish()

    // A doubtful file keeps its old stamp, so that the next undo doubts it too.
    if stray.is_left_out and stray.has_changed { wish.file.stamp = stray.entry.stamp }
    requests.push(Request { original: stray.entry.original, wish })
  }

  requests
}

fn wishes_in(requests: [Request]) -> List<Wish> { requests.map(request => request.wish) }

spec fn is_listed(file: File, listing: Listing) -> Bool {
  listing.files.has(file)
    and every other in listing.files { other.name != file.name or other == file }
}

spec fn has_no_lookalike(requests: [Request], at: Int, listing: Listing) -> Bool {
  if not (0 <= at < requests.size) { return false }
  key = listing.key(requests[at].wish.file.name)
  (every b, other in requests { at == b or listing.key(other.wish.file.name) != key })
    and every name in listing.names() {
      listing.key(name) != key or requests.any(holder => holder.wish.file.name == name)
    }
}

// Each file is still there, and is to end up with a possible name that nothing else will have. If
// that's a new name, nothing else has one that's like its present one.
spec fn is_harmless(requests: [Request], listing: Listing) -> Bool {
  every a, request in requests {
    key = listing.key(request.wish.final_name())
    is_listed(request.wish.file, listing)
      and (not request.wish.moves() or preview.is_possible(request.wish))
      and (every b, other in requests { a == b or listing.key(other.wish.final_name()) != key })
      and every name in listing.names() {
        listing.key(name) != key or requests.any(holder => holder.wish.file.name == name)
      }
      and (request.wish.is_old_name
        or not request.wish.moves()
        or has_no_lookalike(requests, a, listing))
  }
}

// Judges the requests again by what the folder holds now, since a preview may be hours old.
fn plan(listing: Listing, requests: [Request]) -> List<Entry> {
  // Each file goes from the name that the user saw to the name that she saw, and nowhere else.
  claim if succeeds {
    result.size == requests.size and every at, entry in result {
      entry.from == requests[at].wish.file.name
        and entry.to == requests[at].wish.final_name()
        and entry.original == requests[at].original
    }
  }

  // Nothing is sent anywhere unless it still has the size and date that it was shown with.
  claim if succeeds {
    every request in requests {
      shown = request.wish.file
      not request.wish.moves()
        or listing.files.any(file => file.name == shown.name and file.stamp == shown.stamp)
    }
  }

  // No two files are sent to one name.
  claim if succeeds {
    every a in 0..result.size {
      every b in 0..result.size {
        if a != b and result[a].from != result[a].to {
          listing.key(result[a].to) != listing.key(result[b].to)
        }
      }
    }
  }

  // No file is sent to a name that's in the folder, unless its holder is sent somewhere too.
  claim if succeeds {
    every entry in result {
      every name in listing.names() {
        if entry.from != entry.to and listing.key(entry.to) == listing.key(name) {
          result.any(holder => holder.from == name)
        }
      }
    }
  }

  claim if succeeds {
    journal.is_traceable(result, listing)
      and every at, entry in result { entry.stamp == requests[at].wish.file.stamp }
  }

  // No file gets a new name if undo couldn't tell its present one from another.
  claim if succeeds {
    every at, request in requests {
      request.wish.is_old_name
        or not request.wish.moves()
        or has_no_lookalike(requests, at, listing)
    }
  }

  // Swaps and chains go through, and so does anything else that harms nothing.
  claim if is_harmless(requests, listing) { succeeds }

  wishes = wishes_in(requests)
  stamps = Map.of(listing.files, file => (file.name, file.stamp))
  if wishes.any(wish => wish.moves() and stamps.get(wish.file.name) != wish.file.stamp)
      or Preview.of(listing, wishes).problem_count() > 0 {
    fail Refusal.folder_changed
  }

  prefix = unused_prefix(listing, wishes)
  var entries = List<Entry>()
  for at, request in requests {
    (original, file) = (request.original, request.wish.file)
    via = if request.wish.moves() { parking_name(prefix, at, original) } else { file.name }
    entries.push(Entry {
      original,
      from: file.name,
      via,
      to: request.wish.final_name(),
      stamp: file.stamp,
    })
  }

  if not are_parked_apart(listing, entries) { panic("a temporary name is in use") }
  entries
}

// If nothing is red, and the folder is as it was listed, the batch's plan is accepted.
pub proof fn green_is_accepted(listing: Listing, wishes: [Wish]) {
  require every wish in wishes { is_listed(wish.file, listing) and not wish.is_old_name }
  require Preview.of(listing, wishes).problem_count() == 0

  // `plan` never refuses such requests.
  claim is_harmless(requests_in(Preview.of(listing, wishes)), listing)

  spec shown = Preview.of(listing, wishes)
  spec requests = requests_in(shown)
  prove every row in shown.rows { not row.mark.is_problem() and row.lookalike is none }
  prove every request in requests { request.wish.moves() and wishes.has(request.wish) }
  prove every wish in wishes {
    if wish.moves() {
      requests.any(holder => holder.wish.file.name == wish.file.name)
    }
  }
}
