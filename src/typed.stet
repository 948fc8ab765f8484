// The names that the user has typed, each for one file.
import ./listing { File, Listing }
import ./steps { Name }

// `file` is as it was listed when the text was typed.
pub data TypedName { file: File, text: Text }

// A file that has changed may be a new scan under the same name, so it doesn't count.
pub fn TypedName.is_for(self, file: File, listing: Listing) -> Bool {
  if file.name != @file.name or file.stamp != @file.stamp { return false }

  // A memory stick's inodes can change, so a new one alone means nothing. But if the old one is
  // under another name, this file has only taken its place, as in a swap.
  file.inode == @file.inode or not listing.files.any(other => other.is_link_to(@file))
}

pub fn TypedName.new_name(self) -> Text {
  claim is_text_with_extension(result, @text, @file.name)

  Name { ..Name.split(@file.name), stem: @text }.joined()
}

pub spec fn is_text_with_extension(name: Str, text: Str, present_name: Str) -> Bool {
  extension = Name.split(present_name).extension
  name.bytes == if extension.size == 0 { text.bytes } else { text.bytes + ['.'] + extension.bytes }
}
