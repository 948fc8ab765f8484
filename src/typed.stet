// The names that the user has typed, each for one file.
import ./listing { File, Listing }
import ./steps { Name }

// It's for just this `file`, down to its size, date and inode, since one that differs in any of
// them may be another scan under the same name.
pub data TypedName { file: File, text: Text }

// Finds the file where inodes may have changed, as a memory stick's do. If its old inode is under
// another name, then what has its name has only taken its place, as in a swap.
pub fn TypedName.with_inode_in(self, listing: Listing) -> TypedName? {
  claim if result is some(found) {
    found.text == @text and found.file.name == @file.name and found.file.stamp == @file.stamp
  }

  file =
    try listing.files.first_where(each => each.name == @file.name and each.stamp == @file.stamp)
  if file != @file and listing.files.any(other => other.is_link_to(@file)) { return none }
  TypedName { file, text: @text }
}

pub fn TypedName.new_name(self) -> Text {
  claim is_text_with_extension(result, @text, @file.name)

  Name { ..Name.split(@file.name), stem: @text }.joined()
}

pub spec fn is_text_with_extension(name: Str, text: Str, present_name: Str) -> Bool {
  extension = Name.split(present_name).extension
  name.bytes == if extension.size == 0 { text.bytes } else { text.bytes + ['.'] + extension.bytes }
}
