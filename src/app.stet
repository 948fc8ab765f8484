// The state of the interface, and what the user can do to it.
import io
import ./listing { Listing }

// The state is copied at every key, so whatever grows with the folder is Frozen.
pub type App {
  pub readonly title: Text,
  pub readonly listing: Frozen<Listing>,
  pub selected_file: Size = 0,
}

pub fn App.open(folder: io.Folder) -> App {
  App { title: folder.name, listing: Frozen.of(Listing.read(folder)) }
}
