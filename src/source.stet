// What a mapping is made from.

import ./host { FileId, Sharing }
import ./sizes { small_page_size }
import ./small_page { FilePage }

// A file comes with an offset, which has to be a multiple of the small page size.
pub type Source = zeros | private(FileId, Size) | shared(FileId, Size)

pub fn Source.file(self) -> FileId? {
  match self {
    :zeros => none
    :private(file, _) | :shared(file, _) => file
  }
}

pub fn Source.offset(self) -> Size {
  match self {
    :zeros => 0
    :private(_, offset) | :shared(_, offset) => offset
  }
}

// The file's page that lies this many small pages into the mapping, or none for zeros.
pub fn file_page_of(source: Source, pages_in: Size) -> (FilePage, Sharing)? {
  index = source.offset() / small_page_size + pages_in
  match source {
    :zeros => none
    :private(file, _) => (FilePage { file, index }, :private)
    :shared(file, _) => (FilePage { file, index }, :shared)
  }
}
