// What a mapping is made from.

import ./file_ids { FileId }
import ./host { Inode }

// A file comes with an offset, which has to be a multiple of the small page size from 0 to 2^56.
// The program gives the file's id, and the layer works with its inode.
pub type Source<Id: Plain> = zeros | private(Id, Int) | shared(Id, Int)

pub fn Source.file(self) -> Id? {
  match self {
    :zeros => none
    :private(file, _) | :shared(file, _) => file
  }
}

pub fn Source.offset(self) -> Int {
  match self {
    :zeros => 0
    :private(_, offset) | :shared(_, offset) => offset
  }
}

pub fn by_inode(source: Source<FileId>) -> Source<Inode> {
  match source {
    :zeros => :zeros
    :private(file, offset) => :private(file.inode, offset)
    :shared(file, offset) => :shared(file.inode, offset)
  }
}
