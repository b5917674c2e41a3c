// Remaps large buffers, which should take little memory and little time.

import smallpages { Memory, Source, read_write, small_page_size }
import ./support/checks { Wrong, add_holes, check_peak, check_time }

const mebibyte = 1 << 20
const gibibyte = 1 << 30
const max_peak = 100_000_000
const max_time = 2s
const max_runs = 3

type Backing = zeros | empty_file

fn main() {
  move_sparse_buffer()
  move_holes()
  check_peak("the moves", max_peak)

  for backing in Backing.all {
    check_time("growing {backing}", max_time, max_runs, () => grow_by_pages(backing))
  }

  check_time("moving back and forth", max_time, max_runs, move_back_and_forth)
}

fn move_sparse_buffer() {
  var memory = Memory.new()
  memory.map_at(0x4000, 512 * mebibyte, read_write)
  for at in 0..512 * mebibyte by 2 * mebibyte { memory.store8(0x4000 + at, 1) }

  _ = memory.remap(0x4000, 512 * mebibyte, gibibyte, :at(0x4000_0000))
  check_stores(memory, 0x4000_0000)
  _ = memory.remap(0x4000_0000, gibibyte, gibibyte, :at(0x8000_1000))
  check_stores(memory, 0x8000_1000)
}

fn check_stores(memory: Memory, start: Int) {
  for at in 0..512 * mebibyte by 2 * mebibyte {
    if memory.load16(start + at) != 1 { fail Wrong { what: "the store at {at} is lost" } }
  }
}

fn move_holes() {
  var memory = Memory.new()
  source = add_source(edit memory, :empty_file)
  memory.map_at(0x4000, gibibyte, read_write, source)
  _ = memory.remap(0x4000, gibibyte, gibibyte, :at(0x8000_0000))
  check_last_byte(memory, 0x8000_0000 + gibibyte)
}

fn grow_by_pages(backing: Backing) {
  var memory = Memory.new()
  source = add_source(edit memory, backing)
  memory.map_at(0x4000, small_page_size, read_write, source)
  for size in small_page_size..gibibyte by small_page_size {
    _ = memory.remap(0x4000, size, size + small_page_size)
  }

  check_last_byte(memory, 0x4000 + gibibyte)
}

fn move_back_and_forth() {
  var memory = Memory.new()
  (home, away, size) = (0x1000_0000, 0x4000_0000, 256 * mebibyte)
  memory.map_at(home, size, read_write)
  for at in 0..size by small_page_size { memory.store32(home + at, u32(at + 1)) }
  for _ in 0..100 {
    _ = memory.remap(home, size, size, :at(away))
    _ = memory.remap(away, size, size, :at(home))
  }

  for at in 0..size by small_page_size {
    if memory.load32(home + at) != at + 1 { fail Wrong { what: "the store at {at} is lost" } }
  }
}

fn add_source(edit memory: Memory, backing: Backing) -> Source {
  if backing is :zeros { :zeros } else { :shared(add_holes(edit memory, gibibyte), 0) }
}

fn check_last_byte(memory: Memory, end: Int) {
  if memory.load8(end - 1) != 0 { fail Wrong { what: "the byte before {end} isn't zero" } }
}
