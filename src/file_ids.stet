// The ids that the program knows its files by.

import ./host { Inode }

// Refers to a file. It only has a meaning in the address space that returned it.
pub type FileId { number: Int, internal readonly inode: Inode }

FileId is Ordered

FileId is Shown {
  fn text(self) -> Text { "{@number}" }
}

pub type FileIds { next_number: Int = 0 }

pub fn FileIds.new() -> FileIds { FileIds {} }

// Gives a new file an id that no other has had.
pub fn FileIds.open(edit self, inode: Inode) -> FileId {
  id = FileId { number: @next_number, inode }
  @next_number += 1
  id
}
