// Finds the mappings of one file that are near some of its pages, without looking at the others.

import sorted { SortedSet }
import ./mappings { MappingId }
import ./sizes { Pages }

// A mapping's level is the least for which it has at most `1 << level` pages, so that's how far
// back a search has to start. Each set pairs a mapping with the first of the file's pages in it.
pub type FileMappings { levels: List<SortedSet<(Int, u32)>> = [] }

pub fn FileMappings.new() -> FileMappings { FileMappings {} }

pub fn FileMappings.add(edit self, id: MappingId, file_pages: Pages) {
  level = level_of(file_pages)
  @levels.grow_to(level + 1, SortedSet())
  _ = @levels[level].add((file_pages.first, u32(id)))
}

pub fn FileMappings.remove(edit self, id: MappingId, file_pages: Pages) {
  _ = @levels[level_of(file_pages)].remove((file_pages.first, u32(id)))
}

// Every mapping that has any of these pages, and some that end less than their length before them.
pub fn FileMappings.near(self, file_pages: Pages) -> List<MappingId> {
  var ids = List<MappingId>()
  for level, starts in @levels {
    earliest = file_pages.first - (1 << level) + 1
    for (_, id) in starts.iter().at_least((earliest, 0)).less_than((file_pages.end, 0)) {
      ids.push(MappingId(id))
    }
  }

  ids
}

fn level_of(pages: Pages) -> Int { (pages.count() - 1).bit_width() }
