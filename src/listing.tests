import file_details
import system { FakeDisk }
import ./helpers { folder_with, open_folder }

with Fs, Disk, FileInfo, FileControl = FakeDisk.new()

test "files are listed in the order that a person expects" {
  listing = Listing.read(folder_with(["Scan 10", "scan 9", "scan 010b", "é1", "b", "scan 0"]))
  expect listing.files.map(file => file.name)
    == ["b", "scan 0", "scan 9", "Scan 10", "scan 010b", "é1"]
}

test "a scanner's first file comes before the ones that it numbers" {
  listing = Listing.read(folder_with(["Scan 1.pdf", "Scan 2.pdf", "Scan.pdf"]))
  expect listing.files.map(file => file.name) == ["Scan.pdf", "Scan 1.pdf", "Scan 2.pdf"]
}

test "a series is listed in its order, however it's written" (numbers: List<u16>) {
  stem = each("Scan", "2027.01.06", "語")
  (opening, closing) = each((" ", ""), (" (", ")"), ("-", ""), ("_", ""), (".", ""), ("p", ""))
  endings = Set.of(numbers.first_items(5)).keys().sorted().map(it => "{opening}{it}{closing}")
  var series: List<Text> = ["{stem}.pdf"]
  for ending in endings {
    series.extend(["{stem}{ending}.pdf", "{stem}{ending} - Copy.jpg"])
  }

  folder = open_folder()
  for name in series { folder.save_new(name, "") }
  expect Listing.read(folder).files.map(file => file.name) == series
}

test "folders, links and hidden files only take up their names" {
  folder = folder_with(["a", ".hidden"])
  folder.make_folders("old")
  file_details.make_symlink_below(folder, "link", "a")
  listing = Listing.read(folder)
  expect listing.files.map(file => file.name) == ["a"]
  expect listing.other_names == [".hidden", "link", "old"]
}

test "it finds out whether the disk ignores case" {
  Fs.ignores_case = each(false, true)
  listing = Listing.read(folder_with(["1", each("a", "A", "Ab")]))
  expect (listing.key("É.pdf") == listing.key("e\u{301}.PDF")) == Fs.ignores_case
}

test "two spellings side by side show that case counts" {
  expect not Listing.read(folder_with(["a", "A"])).ignores_case
}

test "with no letters to try, case is taken to be ignored" {
  expect Listing.read(folder_with(["1"])).ignores_case
}
