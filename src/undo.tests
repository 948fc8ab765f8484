import ./helpers { file_of }
import ./journal { Heading, Record }
import ./preview { Preview }

// Some disks count 255 characters, where Linux's own count 255 bytes.
test "an old name isn't refused for its length" {
  file = file_of("a")
  original = "語".repeat(100)
  entry = Entry { original, from: original, via: "parked", to: file.name, stamp: file.stamp }
  run = Run {
    heading: Heading { batch: 1, run: 1, stage: :done },
    record: Record { renamed_at: Moment.epoch(), entries: [entry] },
  }

  listing = Listing { files: [file] }
  wishes = Undo.of(run, listing).strays.map(stray => stray.wish())
  expect Preview.of(listing, wishes).rows.map(row => row.mark) == [:renamed]
}
