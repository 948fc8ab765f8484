// Makes the names that files are parked under during a run, and checks that they're free.
part of batch

// Returns a start for temporary names that no name has, before the run or after it.
fn unused_prefix(listing: Listing, wishes: [Wish]) -> Text {
  keys = (listing.names() + wishes.map(wish => wish.new_name)).map(name => listing.key(name))
  var number = 1
  loop {
    prefix = "renaming-{number}-"
    prefix_key = listing.key(prefix)
    if not keys.any(key => key.starts_with(prefix_key)) { return prefix }
    number += 1
  }
}

// A parked file isn't hidden and keeps the end of its name, so that after a crash its owner can
// still find it and open it.
fn parking_name(prefix: Str, position: Size, original: Str) -> Text {
  "{prefix}{position + 1} {original.last_bytes(100)}"
}

// The way that temporary names are made sees to this, but a proof can't follow them through
// Unicode's case folding.
fn are_parked_apart(listing: Listing, entries: [Entry]) -> Bool {
  proved require every entry in entries {
    if entry.from == entry.to { entry.via == entry.from }
  }

  claim if result { journal.is_traceable(entries, listing) }

  var parking = Set<Text>()
  for at, entry in entries {
    invariant every a in 0..at {
      if entries[a].from != entries[a].to {
        parking.has(listing.key(entries[a].via)) and every b in 0..at {
          b == a
            or entries[b].from == entries[b].to
            or listing.key(entries[a].via) != listing.key(entries[b].via)
        }
      }
    }

    if entry.from != entry.to and not parking.add(listing.key(entry.via)) { return false }
  }

  entries.all(
    entry => not parking.has(listing.key(entry.from)) and not parking.has(listing.key(entry.to))
  )
}
