// The ids that the program knows its files by, and which of them are still open.

import ./host { Inode }

// Refers to a file. It only has a meaning in the address space that returned it.
pub type FileId { number: Int, internal readonly inode: Inode }

FileId is Ordered

FileId is Shown {
  fn text(self) -> Text { "{@number}" }
}

pub type FileIds {
  next_number: Int = 0,
  open_numbers: List<Int?> = [],  // For each inode, the number of its id, until that's closed.
}
  claim every open in @open_numbers {
    if open is some(number) { number < @next_number }
  }

pub fn FileIds.new() -> FileIds { FileIds {} }

// Gives a new file an id that no other has had.
pub fn FileIds.open(edit self, inode: Inode) -> FileId {
  claim @is_open(result) and not (old self).is_open(result) and not (old self).is_spent(result)
  claim every other: FileId {
    other == result or @is_open(other) == (old self).is_open(other)
  }

  claim @next_number > old @next_number

  require not @has_open(inode)

  id = FileId { number: @next_number, inode }
  @next_number += 1
  @open_numbers.grow_to(Int(u32(inode)) + 1, none)
  @open_numbers[u32(inode)] = id.number
  id
}

pub fn FileIds.close(edit self, id: FileId) {
  proved require @is_open(id)
  claim @is_spent(id)
  claim every other: FileId { other == id or @is_open(other) == (old self).is_open(other) }

  @open_numbers[u32(id.inode)] = none
}

pub inline fn FileIds.is_open(self, id: FileId) -> Bool { @open_number(id.inode) == id.number }

// Whether an inode's file is open.
pub fn FileIds.has_open(self, inode: Inode) -> Bool { @open_number(inode) is not none }

inline fn FileIds.open_number(self, inode: Inode) -> Int? { try @open_numbers.get(u32(inode)) }

// An id isn't open, and no file that's added later can be given it.
pub spec fn FileIds.is_spent(self, id: FileId) -> Bool {
  not @is_open(id) and id.number < @next_number
}
