// Remembers each call that made a mapping, for as long as any of its pages is left.

import ./host { FileId }
import ./sizes { Pages, page_of }
import ./source { Source }

pub type MappingId = distinct Int

// `pages` are those that were first mapped. Some may have been unmapped or replaced since.
pub data Mapping { name: Text, pages: Pages, source: Source }

// Where a run of the file's pages was mapped, as far as it was.
pub fn Mapping.pages_showing(self, file_pages: Pages) -> Pages {
  shift = @pages.first - page_of(@source.offset())
  first = max(@pages.first, file_pages.first + shift)
  end = min(@pages.end, file_pages.end + shift)
  if first < end { Pages { first, end } } else { Pages { first: 0, end: 0 } }
}

data Entry { mapping: Mapping, pages_left: Int }

pub type Mappings {
  entries: Map<MappingId, Entry>,
  by_file: Map<FileId, Set<MappingId>>,
  next_id: Int,
}

pub fn Mappings.new() -> Mappings { Mappings { entries: Map(), by_file: Map(), next_id: 0 } }

pub fn Mappings.add(edit self, take mapping: Mapping) -> MappingId {
  id = MappingId(@next_id)
  @next_id += 1
  if mapping.source.file() is some(file) { @by_file.get_or_insert(file, Set()).add(id) }
  @entries[id] = Entry { pages_left: mapping.pages.count(), mapping }
  id
}

pub fn Mappings.get(self, id: MappingId) -> read Mapping { @entries[id].mapping }

pub fn Mappings.of_file(self, file: FileId) -> List<MappingId> {
  @by_file.get(file)?.keys() else []
}

pub fn Mappings.release_page(edit self, id: MappingId) {
  edit entry = @entries[id]
  entry.pages_left -= 1
  if entry.pages_left > 0 { return }
  if entry.mapping.source.file() is some(file) { _ = @by_file[file].swap_remove(id) }
  _ = @entries.swap_remove(id)
}
