// Counts the small pages that are mapped from each file, so that a closed one is kept just as long
// as it has any. A page counts even if it's past the end, or has had a private store.

import ./group { Change, Group, recounts_places }
import ./host { Inode, no_file }
import ./sizes { Places, all_places, count_of, has_place }

pub type PageCounts {
  by_file: List<Int> = [],
  emptied: List<Inode> = [],  // The files whose counts have fallen to 0, until they're taken.
}

pub fn PageCounts.new() -> PageCounts { PageCounts {} }

pub fn PageCounts.of(self, file: Inode) -> Int { @by_file.get(u32(file)) else 0 }

// Changes some of a group's places, and counts the pages that go and come.
pub inline fn PageCounts.apply(edit self, edit group: Group, places: Places, change: Change) {
  claim @are_in_step(old self, old group, group)

  replaced = change.replaced(places)
  @add_parts(group, replaced, -1)
  group.apply(places, change)
  proof recounts_places(old group, group, replaced)
  @add_parts(group, replaced, 1)
}

// Adds `change` to a file's count for each of these places that's mapped from it.
inline fn PageCounts.add_parts(edit self, group: Group, places: Places, change: Int) {
  claim every file: Inode {
    file == no_file or @of(file) == (old self).of(file) + change * group.count_from(file, places)
  }

  mapped = places & group.mapped()
  if mapped == 0 { return }
  if group.is_one_file() { return @add(group.parts[0].file, count_of(mapped) * change) }
  for place, part in group.parts {
    if has_place(mapped, place) { @add(part.file, change) }
  }
}

// A file that has lost its last page. It may have gained others since.
pub inline fn PageCounts.take_emptied(edit self) -> Inode? { @emptied.pop() }

inline fn PageCounts.add(edit self, file: Inode, change: Int) {
  claim every other: Inode {
    other == no_file or @of(other) == (old self).of(other) + if other == file { change } else { 0 }
  }

  if file == no_file { return }
  @by_file.grow_to(Int(u32(file)) + 1, 0)
  @by_file[u32(file)] += change
  if @by_file[u32(file)] == 0 { @emptied.push(file) }
}

// Each file's count has changed by as much as its share of one group has.
pub spec fn PageCounts.are_in_step(self, before: PageCounts, was: Group, now: Group) -> Bool {
  every file: Inode {
    file == no_file
      or @of(file) - before.of(file)
        == now.count_from(file, all_places) - was.count_from(file, all_places)
  }
}
