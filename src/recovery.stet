// The proof that wherever a run stops, undo can give every file its old name back.
//
// `rename` claims that its run `can_be_undone`. `carry_out` claims that it makes only the moves of
// the journal's stage, which is why a stop leaves the folder as `is_left_by` says. The lemmas here
// go from those two to an undo that's accepted, and whose own run `can_be_undone` in its turn.
part of batch

spec fn can_be_undone(entries: [Entry], listing: Listing) -> Bool {
  journal.is_traceable(entries, listing) and every a, entry in entries {
    every b, other in entries {
      a == b or listing.key(entry.original) != listing.key(other.original)
    }
  }
}

// Nothing outside the batch has a name that undo would take for one of the old ones.
spec fn leaves_old_names_free(entries: [Entry], listing: Listing) -> Bool {
  every entry in entries {
    every name in listing.names() {
      listing.key(name) != listing.key(entry.original) or entries.any(holder => holder.from == name)
    }
  }
}

// No newcomer has taken an old name, and each is one that a listed file can have.
spec fn are_old_names_available(truths: [Truth], listing: Listing) -> Bool {
  every truth in truths {
    preview.is_possible(Wish {
      file: truth.file,
      new_name: truth.entry.original,
      is_old_name: true,
    })
      and every name in listing.names() {
        listing.key(name) != listing.key(truth.entry.original)
          or truths.any(holder => holder.file.name == name)
      }
  }
}

// It's the undo that was found, apart from which files the user has left out.
spec fn is_chosen_from(chosen: Undo, found: Undo) -> Bool {
  chosen.strays.size == found.strays.size and every at, stray in chosen.strays {
    stray.entry == found.strays[at].entry and stray.file == found.strays[at].file
  }
}

// With every file taken in, undo is accepted, and sends each file that's away to its old name.
pub proof fn undo_restores(run: Run, listing: Listing, truths: [Truth], chosen: Undo) {
  require can_be_undone(run.record.entries, listing), is_left_by(run, listing, truths)
  require are_old_names_available(truths, listing)
  require is_chosen_from(chosen, Undo.of(run, listing))
  require every stray in chosen.strays { not stray.is_left_out }

  spec away = truths.filter(truth => truth.file.name != truth.entry.original)

  // `plan` never refuses such requests.
  claim is_harmless(requests_for(chosen), listing)
  claim if plan(listing, requests_for(chosen)) returns entries {
    entries.size == away.size and every at, truth in away {
      entries[at].from == truth.file.name and entries[at].to == truth.entry.original
    }
  }

  spec requests = requests_for(chosen)
  prove requests.size == away.size
    and every at, truth in away { sends_home(requests[at].wish, truth) }
  prove every request in requests { is_listed(request.wish.file, listing) }
}

spec fn sends_home(wish: Wish, truth: Truth) -> Bool {
  wish.file == truth.file
    and wish.new_name == truth.entry.original
    and wish.is_old_name
    and not wish.is_left_out
}

// Whichever files are left out of an undo, its own run can be undone if it stops.
pub proof fn undo_can_be_undone(run: Run, listing: Listing, truths: [Truth], chosen: Undo) {
  require can_be_undone(run.record.entries, listing), is_left_by(run, listing, truths)
  require is_chosen_from(chosen, Undo.of(run, listing))
  claim if plan(listing, requests_for(chosen)) returns entries { can_be_undone(entries, listing) }
}

// A folder with no letters in its names is taken to ignore case, until it has a journal.
pub proof fn case_may_turn_out_to_count(entries: [Entry], earlier: Listing, later: Listing) {
  require can_be_undone(entries, earlier), earlier.ignores_case or not later.ignores_case
  claim can_be_undone(entries, later)
}
