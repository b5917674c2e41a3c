// What a mapping is made from.

import ./host { FileId }

// A file comes with an offset, which has to be a multiple of the small page size.
pub type Source = zeros | private(FileId, Size) | shared(FileId, Size)

pub fn Source.file(self) -> FileId? {
  match self {
    :zeros => none
    :private(file, _) | :shared(file, _) => file
  }
}

pub fn Source.offset(self) -> Size {
  match self {
    :zeros => 0
    :private(_, offset) | :shared(_, offset) => offset
  }
}
