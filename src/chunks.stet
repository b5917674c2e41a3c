// Stores a group for each host page. Most of an address space is never used, so the groups are
// allocated a chunk at a time, and a chunk that has been emptied is used again at any address.

import sorted { SortedMap }
import ./group { Group, empty_group }

const chunk_size = 64

// A program often maps again where it has just unmapped, so a few empty chunks stay where they are.
const max_idle_chunks = 16

// `in_use` has a bit for each group that has changed since it was last released.
type Groups { at: [Group; chunk_size], in_use: u64 = 0 }
  claim every index in 0..chunk_size { ((@in_use >> index) & 1) != 0 or @at[index] == empty_group }

type Chunk = Box<Groups>

// A chunk that's emptied is `idle` at its address. Once enough others have followed it, it's `free`
// for any address, unless it's in use again by then.
pub type Chunks {
  by_number: List<Chunk?>,
  present: SortedMap<Int, ()> = SortedMap(),  // The numbers that have a chunk, to skip the rest.
  idle: Deque<Size> = Deque(),
  free: List<Chunk> = [],
}
  claim @present.is_valid()
  claim every number, chunk in @by_number { chunk is none or @present.has(number) }
  claim every chunk in @free { chunk.value.in_use == 0 }

pub fn Chunks.new(host_page_count: Size) -> Chunks {
  claim every host_page: Int { result.group(host_page) == empty_group }

  Chunks { by_number: List.filled(host_page_count.ceil_div(chunk_size), none) }
}

// A host page that has no chunk, or is outside the address space, has an empty group.
pub inline fn Chunks.group(self, host_page: Int) -> read Group {
  if host_page >= 0 and @by_number.get(host_page / chunk_size) is some(some(chunk)) {
    return chunk.value.at[host_page % chunk_size]
  }

  empty_group
}

// A group that has been changed keeps its chunk in use until it's released.
pub inline fn Chunks.change(edit self, host_page: Size, change: fn(edit Group)) {
  claim @end() == (old self).end() and host_page < @end()
  claim every other: Int {
    other == host_page or @group(other) == (old self).group(other)
  }

  (number, index) = (host_page / chunk_size, host_page % chunk_size)
  if @by_number[number] is none { @add_chunk(number) }
  edit chunk = @by_number[number] else panic("a group that changes has a chunk")
  chunk.value.in_use |= u64(1) << index
  change(edit chunk.value.at[index])
}

// Empties a group if nothing needs it. A chunk whose groups are all released can be used again.
pub inline fn Chunks.release_if_unused(edit self, host_page: Size) {
  spec was = (old self).group(host_page)

  claim @end() == (old self).end() and host_page < @end()
  claim @group(host_page) == if was.is_needed() { was } else { empty_group }
  claim every other: Int {
    other == host_page or @group(other) == (old self).group(other)
  }

  (number, index) = (host_page / chunk_size, host_page % chunk_size)
  edit chunk = @by_number[number] else return
  if chunk.value.at[index].is_needed() { return }
  chunk.value.at[index] = empty_group
  chunk.value.in_use &= ~(u64(1) << index)
  if chunk.value.in_use == 0 { @leave_idle(number) }
}

fn Chunks.add_chunk(edit self, number: Size) {
  proved require @by_number.get(number) is some(none)
  claim @has_groups_of(old self)

  @by_number[number] = @free.pop() else Box.of(Groups { at: [empty_group; chunk_size] })
  _ = @present.put(number, ())
}

// Leaves an empty chunk where it is for now, which may free an earlier one.
fn Chunks.leave_idle(edit self, number: Size) {
  claim @has_groups_of(old self)

  if @idle.has(number) { return }
  @idle.push_back(number)
  if @idle.size > max_idle_chunks and @idle.pop_front() is some(oldest) { @free_if_empty(oldest) }
}

fn Chunks.free_if_empty(edit self, number: Size) {
  claim @has_groups_of(old self)

  if not (@by_number[number] is some(chunk) and chunk.value.in_use == 0) { return }
  if @by_number[number].take() is some(unused) { @free.push(unused) }
  _ = @present.remove(number)
}

// Visits every host page that has a chunk, in order.
pub inline fn Chunks.for_each(self, visit: fn(Int, Group)) {
  var number = 0
  while number < @by_number.size {
    if @by_number[number] is some(chunk) {
      for at, group in chunk.value.at { visit(number * chunk_size + at, group) }
    }

    number = @chunk_after(number)
  }
}

// The next host page whose group may not be empty, or one that's past the address space.
pub inline fn Chunks.next_after(self, host_page: Size) -> Int {
  claim result > host_page
  claim every other: Int {
    if host_page < other < result { @group(other) == empty_group }
  }

  number = host_page / chunk_size
  if @by_number[number] is none { @chunk_after(number) * chunk_size } else { host_page + 1 }
}

// The number of the next chunk, or the count of chunks if there's none.
fn Chunks.chunk_after(self, number: Size) -> Int {
  proved require number < @by_number.size
  claim result > number
  claim every other, chunk in @by_number {
    if number < other < result { chunk is none }
  }

  for entry in @present.iter().greater_than(number) { return entry.key }
  @by_number.size
}

// Every group from this host page on is empty.
pub spec fn Chunks.end(self) -> Int { @by_number.size * chunk_size }

pub spec fn Chunks.has_groups_of(self, other: Chunks) -> Bool {
  @end() == other.end() and every host_page: Int { @group(host_page) == other.group(host_page) }
}
