// Remembers each call that made a mapping, for as long as any of its pages is left.

import ./sizes { Pages }
import ./source { Source }

pub type MappingId = distinct Int

// `pages` are those that were first mapped. Some may have been unmapped or replaced since.
pub data Mapping { pages: Pages, source: Source }

data Entry { mapping: Mapping, pages_left: Int }

pub type Mappings { entries: Map<MappingId, Entry>, next_id: Int }

pub fn Mappings.new() -> Mappings { Mappings { entries: Map(), next_id: 0 } }

pub fn Mappings.add(edit self, take mapping: Mapping) -> MappingId {
  id = MappingId(@next_id)
  @next_id += 1
  @entries[id] = Entry { pages_left: mapping.pages.count(), mapping }
  id
}

pub fn Mappings.get(self, id: MappingId) -> read Mapping { @entries[id].mapping }

pub fn Mappings.release_page(edit self, id: MappingId) {
  edit entry = @entries[id]
  entry.pages_left -= 1
  if entry.pages_left == 0 { _ = @entries.swap_remove(id) }
}
