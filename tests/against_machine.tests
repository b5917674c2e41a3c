// Makes the same random calls on the package and on a plain small-page machine.

import random
import smallpages { Access, Fault, Memory, Protection, read_write }
import ./machine { Machine }

// There are few pages, so that calls often meet.
const page_count = 16

type Trial { memory: Memory, machine: Machine = Machine {}, rng: random.Rng }

test "the program sees the bytes and faults of a small-page machine" (seed: u64) {
  set_time_limit(120s)
  var trial = Trial { memory: Memory.new(page_count * 4096), rng: random.new(seed) }
  for _ in 0..80 {
    trial.step()
    trial.compare_pages()
    trial.check_fast_paths()
  }
}

fn Trial.step(edit self) {
  match @rng.below(12) {
    0..=3 => @map()
    4 => @unmap()
    5..=6 => @protect()
    7 => @read()
    else => @write()
  }
}

fn Trial.map(edit self) {
  (first, count) = @random_pages()
  protection = @random_protection()
  @memory.map_at(first * 4096, count * 4096 - @rng.below(4096), protection)
  @machine.map(first, count, protection)
}

fn Trial.unmap(edit self) {
  (first, count) = @random_pages()
  @memory.unmap(first * 4096, count * 4096 - @rng.below(4096))
  @machine.unmap(first, count)
}

fn Trial.protect(edit self) {
  (first, count) = @random_pages()
  protection = @random_protection()
  refusal = failure_of(() => @memory.protect(first * 4096, count * 4096, protection))
  expect refusal == @machine.protect(first, count, protection)
}

fn Trial.read(edit self) {
  (address, size) = @random_range(page_count)
  @compare_read(address, size, :load)
  @compare_read(address, size, :fetch)
}

fn Trial.write(edit self) {
  (address, size) = @random_range(page_count)
  bytes = @rng.bytes(size)
  fault = @machine.fault(address, size, :store)
  expect failure_of(() => @memory.write(address, bytes)) == fault
  if fault is none { @machine.write(address, bytes) }
}

fn Trial.compare_pages(self) {
  for page in 0..page_count {
    @compare_read(page * 4096, 4096, :load)
    @compare_read(page * 4096, 4096, :fetch)
  }
}

fn Trial.compare_read(self, address: Int, size: Size, access: Access) {
  var buffer = List.filled(size, u8(0xee))
  fault = failure_of(() => {
    if access is :fetch {
      @memory.fetch(address, edit buffer)
    } else {
      @memory.read(address, edit buffer)
    }
  })

  expect fault == @machine.fault(address, size, access)
  if fault is not none {
    expect buffer == List.filled(size, u8(0xee))
  } else if address % 4096 == 0 and size == 4096 {
    expect buffer == @machine.page_bytes(address / 4096)
  } else {
    expect buffer == @machine.read(address, size)
  }
}

// A host page is fast only if none of its parts would fault, and always if it's also uniform.
fn Trial.check_fast_paths(self) {
  for first in 0..page_count by 4 {
    for access in Access.all {
      all_parts_allow = @machine.fault(first * 4096, 4 * 4096, access) is none
      expect @memory.is_fast(first * 4096, access) == all_parts_allow
    }
  }
}

// Returns a first page and a count. Half of the runs are one whole host page.
fn Trial.random_pages(edit self) -> (Int, Int) {
  if @rng.chance(0.5) { return (@rng.below(page_count / 4) * 4, 4) }
  first = @rng.below(page_count)
  (first, 1 + @rng.below(min(7, page_count - first)))
}

fn Trial.random_protection(edit self) -> Protection {
  if @rng.chance(0.6) { return read_write }
  Protection {
    can_load: @rng.chance(0.7),
    can_store: @rng.chance(0.3),
    can_fetch: @rng.chance(0.5),
  }
}

// Returns a start and a size. Most ranges are short, and near the edge of a page.
fn Trial.random_range(edit self, pages: Int) -> (Size, Size) {
  near_edge = max(0, @rng.below(pages + 1) * 4096 - 8 + @rng.below(12))
  start = if @rng.chance(0.7) { near_edge } else { @rng.below(pages * 4096) }
  (start, @rng.below(if @rng.chance(0.9) { 10 } else { 10_000 }))
}

fn failure_of<E: Owned>(call: fn() fails E) -> E? {
  call() catch failure { return failure }
  none
}
