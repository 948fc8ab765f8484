// Helpers for tests that run on a fake disk, in the folder "scans".
import io

// Makes the folder with these files. Each holds its first name, so it can be recognized later.
pub fn folder_with(names: [Str]) -> io.Folder {
  folder = io.Folder.open_or_create("scans")
  for name in names { folder.save_new(name, name) }
  folder
}
