// The program's view of its address space, which is kept in groups of one host page.

part page_table_proofs

import sorted { SortedMap }
import ./group { Change, Group, counts_new_parts, empty_group, recounts_places }
import ./host { Inode, no_file }
import ./mappings { MappingId }
import ./page_counts { PageCounts }
import ./protection { Access }
import ./sizes { Place, Places, all_places, count_of, parts_per_host_page, place_of }
import ./small_page { Parts, SmallPage, as_mapped, as_own, fault_cause, is_kept, needs_own_copy }

// Most of an address space is never used, so the groups are allocated a chunk at a time.
const chunk_size = 64

// A program often maps again where it has just unmapped, so a few empty chunks stay where they are.
const max_idle_chunks = 16

// `used` has a bit for each group that may not be empty.
type Groups { at: [Group; chunk_size], used: u64 = 0 }
  claim every index in 0..chunk_size { ((@used >> index) & 1) != 0 or @at[index] == empty_group }

type Chunk = Box<Groups>

pub type PageTable {
  chunks: List<Chunk?>,
  numbers: SortedMap<Int, ()> = SortedMap(),  // Where there are chunks, to skip where there aren't.
  counts: PageCounts = PageCounts.new(),
  idle: Deque<Size> = Deque(),  // The last few chunks to be emptied. Some may be in use again.
  free: List<Chunk> = [],
}
  claim are_true_counts(@counts, @chunks)
  claim @numbers.is_valid()
  claim every number, chunk in @chunks { chunk is none or @numbers.has(number) }
  claim every chunk in @free { chunk.value.used == 0 }

pub fn PageTable.new(host_page_count: Size) -> PageTable {
  chunks: List<Chunk?> = List.filled(host_page_count.ceil_div(chunk_size), none)
  prove every file: Inode { pages_from(chunks, file, chunks.size * chunk_size) == 0 }

  PageTable { chunks }
}

// Returns none if the page isn't mapped, or is outside the address space.
pub fn PageTable.get(self, page: Int) -> SmallPage? {
  claim result == @group(page >> 2).small_page(place_of(page))
  claim result == @parts_of(page.floor_div(4))[page.floor_mod(4)]

  @group(page.floor_div(parts_per_host_page)).small_page(place_of(page))
}

// The page has to be mapped.
pub inline fn PageTable.mapping_of(self, page: Int) -> MappingId {
  @group(page >> 2).parts[place_of(page)].mapping
}

pub inline fn PageTable.group(self, host_page: Int) -> read Group {
  if host_page >= 0 and @chunks.get(host_page / chunk_size) is some(some(chunk)) {
    return chunk.value.at[host_page % chunk_size]
  }

  empty_group
}

// Changes a group without mapping or unmapping any of its parts.
pub inline fn PageTable.change(edit self, host_page: Size, change: fn(edit Group)) {
  claim every other: Int {
    other == host_page or @group(other) == (old self).group(other)
  }

  @need_chunk(host_page / chunk_size)
  spec before = @chunks
  is_emptied = edit_group(edit @chunks, host_page, (edit group) => {
    change(edit group)
    group.mapped() != 0 or group != empty_group
  })

  proof recounts_places(group_in(before, host_page), group_in(@chunks, host_page), 0)
  proof keeps_true_counts(@counts, before, @counts, @chunks, host_page)
  if is_emptied { @leave_idle(host_page / chunk_size) }
}

// Has `apply` make a change to some of a group's places, and counts the pages that come and go.
pub inline fn PageTable.apply(
  edit self,
  host_page: Size,
  places: Places,
  change: Change,
  apply: fn(edit Group, Places, Change),
) {
  claim every other: Int {
    other == host_page or @group(other) == (old self).group(other)
  }

  @need_chunk(host_page / chunk_size)
  spec before = self
  is_emptied = edit_group(edit @chunks, host_page, (edit group) => {
    @counts.add_parts(group, change.replaced(places), -1)
    spec was = group
    apply(edit group, places, change)
    proof recounts_places(was, group, change.replaced(places))
    proof counts_new_parts(group, places, change)
    match change {
      :map(new) => @counts.add(new.file, count_of(places & group.mapped()))
      :receive(_) => @counts.add_parts(group, places, 1)
      :unmap | :protect(_) => {}
    }

    change is not :unmap or group.mapped() != 0 or group.is_in_aliases
  })

  proof keeps_true_counts(before.counts, before.chunks, @counts, @chunks, host_page)
  if is_emptied { @leave_idle(host_page / chunk_size) }
}

// `change` says whether it may have left anything in the group. Returns whether the chunk is empty.
inline fn edit_group(
  edit chunks: [Chunk?],
  host_page: Size,
  change: fn(edit Group) -> Bool,
) -> Bool {
  edit chunk = chunks[host_page / chunk_size] else panic("a group that changes has a chunk")
  index = host_page % chunk_size
  if change(edit chunk.value.at[index]) {
    chunk.value.used |= u64(1) << index
    return false
  }

  chunk.value.used &= ~(u64(1) << index)
  chunk.value.used == 0
}

inline fn PageTable.need_chunk(edit self, number: Size) {
  claim @has_groups_of(old self)

  if @chunks[number] is none { @add_chunk(number) }
}

fn PageTable.add_chunk(edit self, number: Size) {
  proved require @chunks.get(number) is some(none)
  claim @has_groups_of(old self)

  @chunks[number] = @free.pop() else new_chunk()
  _ = @numbers.put(number, ())
  proof keeps_true_counts(@counts, old @chunks, @counts, @chunks, number * chunk_size)
}

// Leaves an empty chunk where it is for now, which may free an earlier one.
fn PageTable.leave_idle(edit self, number: Size) {
  claim @has_groups_of(old self)

  if @idle.has(number) { return }
  @idle.push_back(number)
  if @idle.size > max_idle_chunks and @idle.pop_front() is some(oldest) { @free_if_empty(oldest) }
}

fn PageTable.free_if_empty(edit self, number: Size) {
  claim @has_groups_of(old self)

  if not (@chunks[number] is some(chunk) and chunk.value.used == 0) { return }
  if @chunks[number].take() is some(unused) { @free.push(unused) }
  _ = @numbers.remove(number)
  proof keeps_true_counts(@counts, old @chunks, @counts, @chunks, number * chunk_size)
}

pub fn PageTable.has_page_from(self, file: Inode) -> Bool {
  claim result == @maps(file)

  require file != no_file

  proof counts_every_group(@chunks, file, @chunks.size * chunk_size)
  prove every host_page: Int {
    (group_in(@chunks, host_page).count_from(file, all_places) == 0)
      == every place in 0..4 { @group(host_page).file_at(place) != file }
  }

  @counts.of(file) > 0
}

// A file that has lost its last page. It may have gained others since.
pub inline fn PageTable.take_emptied_file(edit self) -> Inode? {
  claim @has_groups_of(old self)

  @counts.take_emptied()
}

// Visits every host page that may have something mapped, in order.
pub inline fn PageTable.for_each(self, visit: fn(Int, Group)) {
  var number = 0
  while number < @chunks.size {
    if @chunks[number] is some(chunk) {
      for at, group in chunk.value.at { visit(number * chunk_size + at, group) }
    }

    number = @chunk_after(number)
  }
}

// The next host page that may have something mapped, or one that's past the address space.
pub inline fn PageTable.next_after(self, host_page: Size) -> Int {
  claim result > host_page
  claim every other: Int {
    if host_page < other < result { @group(other) == empty_group }
  }

  number = host_page / chunk_size
  if @chunks[number] is none { @chunk_after(number) * chunk_size } else { host_page + 1 }
}

// The number of the next chunk, or the count of chunks if there's none.
fn PageTable.chunk_after(self, number: Size) -> Int {
  proved require number < @chunks.size
  claim result > number
  claim every other, chunk in @chunks {
    if number < other < result { chunk is none }
  }

  for entry in @numbers.iter().greater_than(number) { return entry.key }
  @chunks.size
}

fn new_chunk() -> Chunk { Box.of(Groups { at: [empty_group; chunk_size] }) }

pub spec fn PageTable.parts_of(self, host_page: Int) -> Parts { @group(host_page).small_pages() }

// Some page is mapped from this file, though it may be past the end or have had a private store.
pub spec fn PageTable.maps(self, file: Inode) -> Bool {
  any host_page: Int, place: Place { @group(host_page).file_at(place) == file }
}

pub spec fn PageTable.has_groups_of(self, other: PageTable) -> Bool {
  every host_page: Int { @group(host_page) == other.group(host_page) }
}

pub spec fn PageTable.has_pages_of(self, other: PageTable) -> Bool {
  every host_page: Int { @group(host_page).has_pages_of(other.group(host_page)) }
}

// Each page outside a range is as it was, except that a sealed one may have become the program's
// own if it shares a host page with the range.
pub spec fn PageTable.keeps_neighbors(self, before: PageTable, address: Int, size: Int) -> Bool {
  every host_page: Int, place: Place {
    (was, now) = (before.group(host_page).small_page(place), @group(host_page).small_page(place))
    now == was
      or address <= (host_page * 4 + place) * 4096 < address + size
      or (address - 16384 < host_page * 16384 < address + size and is_kept(was, now))
  }
}

pub spec fn PageTable.has_mappings_of(self, other: PageTable) -> Bool {
  every host_page: Int, place: Place {
    as_mapped(@group(host_page).small_page(place))
      == as_mapped(other.group(host_page).small_page(place))
  }
}

pub spec fn PageTable.has_faults_of(self, other: PageTable) -> Bool {
  every page: Int, access: Access {
    fault_cause(@get(page), access) == fault_cause(other.get(page), access)
  }
}

// Each page is as it was, unless it was private and has stopped following its file.
pub spec fn PageTable.has_only_detached(self, before: PageTable) -> Bool {
  every page: Int {
    @get(page) == before.get(page)
      or (needs_own_copy(before.get(page)) and @get(page) == as_own(before.get(page)))
  }
}
