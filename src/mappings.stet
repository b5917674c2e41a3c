// Remembers each call that made a mapping, for as long as any of its pages is left.

import ./file_mappings { FileMappings }
import ./host { FileMode, Inode }
import ./sizes { Pages }
import ./source { PageSource }

// An id is used again once its mapping has gone.
pub type MappingId = distinct u32

// For each mapping that a move takes pages out of, the one that they become.
pub type Successors = Map<MappingId, MappingId>

pub data Mapping {
  name: Frozen<Text>,
  pages: Pages,  // These span all that it has had. Some may have been unmapped or replaced since.
  file: Inode?,  // A mapping of zeros has none.
  shift: Int,    // Adding this to a page's number gives its index in the file.
  pages_left: Int,
}

fn Mapping.file_pages(self) -> Pages { @pages.shifted(@shift) }

// Where a run of the file's pages was mapped, as far as it was.
pub fn Mapping.pages_showing(self, file_pages: Pages) -> Pages {
  first = max(@pages.first, file_pages.first - @shift)
  end = min(@pages.end, file_pages.end - @shift)
  if first < end { Pages { first, end } } else { Pages { first: 0, end: 0 } }
}

// A program makes most of its mappings under a few names, so those are shared.
const max_recent_names = 4

pub type Mappings {
  entries: List<Mapping> = [],
  free_ids: List<MappingId> = [],
  recent_names: List<Frozen<Text>> = [],

  // Each file's mappings. A sealed file has none here, since nothing ever looks for them.
  by_file: List<FileMappings?> = [],
}

pub fn Mappings.new() -> Mappings { Mappings {} }

pub fn Mappings.add_file(edit self, file: Inode, mode: FileMode) {
  @by_file.grow_to(Int(u32(file)) + 1, none)
  @by_file[u32(file)] = if mode is :sealed { none } else { FileMappings.new() }
}

pub inline fn Mappings.add(edit self, name: Str, pages: Pages, source: PageSource) -> MappingId {
  @insert(Mapping {
    name: @share_name(name),
    pages,
    file: if source is :zeros { none } else { source.page().file },
    shift: source.page().index - pages.first,
    pages_left: pages.count(),
  })
}

// Adds the mapping that some of another's pages become when they move.
pub fn Mappings.add_moved(edit self, id: MappingId, pages: Pages, distance: Int) -> MappingId {
  original = @get(id)
  @insert(Mapping {
    ..original,
    pages: pages.shifted(distance),
    shift: original.shift - distance,
    pages_left: pages.count(),
  })
}

inline fn Mappings.insert(edit self, take mapping: Mapping) -> MappingId {
  id = @free_ids.pop() else MappingId(u32(@entries.size))
  if mapping.file is some(file) and edit @by_file[u32(file)] is some(of_file) {
    of_file.add(id, mapping.file_pages())
  }

  if u32(id) < @entries.size { @entries[u32(id)] = mapping } else { @entries.push(mapping) }
  id
}

// Counts more pages with a mapping. They have to come after its first.
pub fn Mappings.extend(edit self, id: MappingId, added: Pages) {
  edit mapping = @entries[u32(id)]
  listed = mapping.file_pages()
  mapping.pages_left += added.count()
  mapping.pages.end = max(mapping.pages.end, added.end)
  if mapping.file is some(file) and edit @by_file[u32(file)] is some(of_file) {
    of_file.extend(id, listed, mapping.file_pages().end)
  }
}

pub fn Mappings.get(self, id: MappingId) -> read Mapping { @entries[u32(id)] }

// The mappings that were made of, or grown over, any of these pages of a writable file.
pub fn Mappings.overlapping(self, file: Inode, file_pages: Pages) -> List<MappingId> {
  of_file = @by_file[u32(file)] else panic("only a writable file's mappings are looked for")
  of_file.overlapping(file_pages)
}

pub inline fn Mappings.release_pages(edit self, id: MappingId, count: Int) {
  edit mapping = @entries[u32(id)]
  mapping.pages_left -= count
  if mapping.pages_left == 0 { @remove(id) }
}

fn Mappings.remove(edit self, id: MappingId) {
  mapping = @entries[u32(id)]
  if mapping.file is some(file) and edit @by_file[u32(file)] is some(of_file) {
    of_file.remove(id, mapping.file_pages())
  }

  @free_ids.push(id)
}

fn Mappings.share_name(edit self, name: Str) -> Frozen<Text> {
  for recent in @recent_names {
    if recent.value == name { return recent }
  }

  if @recent_names.size == max_recent_names { @recent_names.remove(0) }
  added = Frozen.of(copy name)
  @recent_names.push(added)
  added
}

pub spec fn Mappings.was_made_as(self, id: MappingId, name: Text, address: Int) -> Bool {
  @entries.get(u32(id)) is some(mapping)
    and mapping.name.value == name
    and mapping.pages.first * 4096 == address
}
