// What a mapping is made from.

import ./file_ids { FileId }
import ./host { no_file }
import ./sizes { page_of }
import ./small_page { FilePage, SmallPage }

// A file comes with an offset, which has to be a multiple of the small page size from 0 to 2^56.
pub type Source = zeros | private(FileId, Int) | shared(FileId, Int)

pub fn Source.file(self) -> FileId? {
  match self {
    :zeros => none
    :private(file, _) | :shared(file, _) => file
  }
}

pub fn Source.offset(self) -> Int {
  match self {
    :zeros => 0
    :private(_, offset) | :shared(_, offset) => offset
  }
}

// What the first of a run of pages is mapped from, as the layer sees it. It counts in small pages,
// and a mapping that grows can take it past the largest offset.
pub type PageSource = zeros | private(FilePage) | shared(FilePage)

pub inline fn by_page(source: Source) -> PageSource {
  proved require source.offset() >= 0
  claim (result is :zeros) == (source is :zeros)
  claim (result is :shared(_)) == (source is :shared(_, _))
  claim if source.file() is some(file) {
    result.page().file == file.inode and result.page().index == source.offset() / 4096
  }

  match source {
    :zeros => :zeros
    :private(file, offset) => :private(FilePage { file: file.inode, index: page_of(offset) })
    :shared(file, offset) => :shared(FilePage { file: file.inode, index: page_of(offset) })
  }
}

pub inline fn source_of(page: SmallPage) -> PageSource {
  if page.mapped_from.file == no_file { return :zeros }
  if page.is_shared { :shared(page.mapped_from) } else { :private(page.mapped_from) }
}

// The source of the following page.
pub inline fn PageSource.next(self) -> PageSource {
  match self {
    :zeros => :zeros
    :private(page) => :private(FilePage { ..page, index: page.index + 1 })
    :shared(page) => :shared(FilePage { ..page, index: page.index + 1 })
  }
}

pub inline fn PageSource.page(self) -> FilePage {
  match self {
    :zeros => FilePage { file: no_file, index: 0 }
    :private(page) | :shared(page) => page
  }
}
