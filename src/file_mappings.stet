// Finds the mappings of one file that have some of its pages, without looking at the others.

import sorted { SortedSet }
import ./mappings { MappingId }
import ./sizes { Pages }

// A mapping's level is the greatest for which it has at least `1 << level` pages. So a window of
// that length at each end covers it exactly. Each set pairs a mapping with the first of the file's
// pages in each of its windows.
pub type FileMappings { levels: List<SortedSet<(Int, u32)>> = [] }

pub fn FileMappings.new() -> FileMappings { FileMappings {} }

pub fn FileMappings.add(edit self, id: MappingId, file_pages: Pages) {
  level = level_of(file_pages)
  @levels.grow_to(level + 1, SortedSet())
  _ = @levels[level].add((file_pages.first, u32(id)))
  if second_window(file_pages) is some(start) { _ = @levels[level].add((start, u32(id))) }
}

pub fn FileMappings.remove(edit self, id: MappingId, file_pages: Pages) {
  level = level_of(file_pages)
  _ = @levels[level].remove((file_pages.first, u32(id)))
  if second_window(file_pages) is some(start) { _ = @levels[level].remove((start, u32(id))) }
}

// Gives a mapping a later end. That usually moves just its second window.
pub fn FileMappings.extend(edit self, id: MappingId, file_pages: Pages, end: Int) {
  (level, grown) = (level_of(file_pages), Pages { ..file_pages, end })
  if level_of(grown) != level {
    @remove(id, file_pages)
    return @add(id, grown)
  }

  if second_window(file_pages) is some(start) { _ = @levels[level].remove((start, u32(id))) }
  if second_window(grown) is some(start) { _ = @levels[level].add((start, u32(id))) }
}

// The mappings that have any of these pages.
pub fn FileMappings.overlapping(self, file_pages: Pages) -> List<MappingId> {
  var ids = List<MappingId>()
  if file_pages.count() == 0 { return ids }
  for level, starts in @levels {
    earliest = file_pages.first - (1 << level) + 1
    for (_, id) in starts.iter().at_least((earliest, 0)).less_than((file_pages.end, 0)) {
      ids.push(MappingId(id))
    }
  }

  // A mapping may have been found by both of its windows.
  ids.sort_by_int(id => u32(id))
  ids.dedup()
  ids
}

// Where a mapping's second window starts, unless the first covers it all.
inline fn second_window(pages: Pages) -> Int? {
  start = pages.end - (1 << level_of(pages))
  if start == pages.first { none } else { start }
}

fn level_of(pages: Pages) -> Int { pages.count().bit_width() - 1 }
