// Private mappings of a sealed file that are made in several calls.

import smallpages { Fault, FileId, Memory, no_access, read_execute, read_only, read_write }
import ./helpers { small_memory }

fn add_program(edit memory: Memory) -> FileId {
  memory.add_file(List.filled_by(0xc000, at => u8(1 + at % 251)), :sealed)
}

fn map_code(edit memory: Memory, file: FileId) {
  memory.map_at(0x8000, 0x9000, read_execute, :private(file, 0), name: "code")
}

fn map_data(edit memory: Memory, file: FileId) {
  memory.map_at(0x11000, 0x3000, read_write, :private(file, 0x9000), name: "data")
}

fn expect_loaded(edit memory: Memory) {
  for address in 0x8000..=0x13000 by 0x1000 { expect memory.is_straight_through(address) }
  expect memory.load8(0x10000) == 139 and memory.load8(0x11000) == 219
  expect memory.store8(0x10000, 0) fails Fault { cause: :protected, .. }

  losses = memory.report().losses
  expect losses.map(loss => (loss.name, loss.page_count)) == [("code", 1), ("data", 3)]
  expect losses[0].accesses == [:fetch] and losses[1].accesses == [:store]
  expect losses.all(loss => loss.reason is :mixed_protections)
}

// How many of the four small pages at 0x4000 go straight through.
fn straight_count(memory: Memory) -> Int {
  [0x4000, 0x5000, 0x6000, 0x7000].count(address => memory.is_straight_through(address))
}

test "code and data that meet in a host page both go straight through" {
  var memory = small_memory()
  file = add_program(edit memory)
  map_code(edit memory, file)
  map_data(edit memory, file)
  expect_loaded(edit memory)
}

test "a store to the data copies just its host page, and doesn't reach the file" {
  var memory = small_memory()
  file = add_program(edit memory)
  map_code(edit memory, file)
  map_data(edit memory, file)
  memory.store8(0x11000, 0)
  expect memory.load8(0x11000) == 0
  expect memory.load8(0x10000) == 139 and memory.load8(0x12000) == 48

  var in_file = [u8(0)]
  expect memory.read_file(file, 0x9000, edit in_file) == 1 and in_file == [219]
  expect not memory.is_straight_through(0x11000) and memory.is_straight_through(0xc000)
}

test "a program that's loaded over reserved zeros goes straight through" {
  var memory = small_memory()
  file = add_program(edit memory)
  memory.map_at(0x8000, 0xc000, no_access)
  map_data(edit memory, file)
  map_code(edit memory, file)
  expect_loaded(edit memory)
}

test "a block that's mapped a page at a time goes straight through, and is fast" {
  var memory = small_memory()
  file = add_program(edit memory)
  for offset in 0..0x4000 by 0x1000 {
    memory.map_at(0x4000 + offset, 0x1000, read_write, :private(file, offset))
  }

  expect straight_count(memory) == 4
  expect memory.is_fast(0x4000, :load) and memory.is_fast(0x4000, :store)
  expect memory.report().losses.is_empty()
}

test "a page that's unmapped and mapped again goes straight through" {
  var memory = small_memory()
  file = add_program(edit memory)
  memory.map_at(0x4000, 0x4000, read_only, :private(file, 0))
  memory.unmap(0x5000, 0x1000)
  memory.map_at(0x5000, 0x1000, read_only, :private(file, 0x1000))
  expect straight_count(memory) == 4
  expect memory.load8(0x5000) == 81
}

test "a page that's mapped again loses its store, and its neighbor doesn't" {
  var memory = small_memory()
  file = add_program(edit memory)
  memory.map_at(0x4000, 0x4000, read_write, :private(file, 0))
  memory.store8(0x4000, 0)
  memory.store8(0x5000, 0)
  memory.map_at(0x5000, 0x1000, read_write, :private(file, 0x1000))
  expect memory.load8(0x4000) == 0 and memory.load8(0x5000) == 81
  expect memory.is_fast(0x4000, :load) and memory.is_fast(0x4000, :store)
}

test "a copy of two blocks goes straight through once its parts are from one" {
  var memory = small_memory()
  file = add_program(edit memory)
  memory.map_at(0x4000, 0x2000, read_only, :private(file, 0))
  memory.map_at(0x6000, 0x2000, read_only, :private(file, 0x6000))
  expect straight_count(memory) == 0
  expect memory.load8(0x6000) == 230

  memory.map_at(0x6000, 0x2000, read_only, :private(file, 0x2000))
  expect straight_count(memory) == 4
  expect memory.load8(0x6000) == 161
}

test "a store to a copy is kept when its neighbors come to line up with it" {
  var memory = small_memory()
  file = add_program(edit memory)
  memory.map_at(0x4000, 0x3000, read_write, :private(file, 0))
  memory.map_at(0x7000, 0x1000, read_write)
  expect memory.is_fast(0x4000, :store)
  memory.store8(0x4000, 0)

  memory.unmap(0x7000, 0x1000)
  expect memory.load8(0x4000) == 0
  memory.map_at(0x7000, 0x1000, read_write, :private(file, 0x3000))
  expect memory.load8(0x4000) == 0
}

test "a store stops counting once its host page is unmapped, or mapped over in one call" {
  var memory = small_memory()
  file = add_program(edit memory)
  memory.map_at(0x4000, 0x4000, read_write, :private(file, 0))
  memory.store8(0x4000, 0)
  match each(0..3) {
    0 => for address in 0x4000..0x8000 by 0x1000 { memory.unmap(address, 0x1000) }
    1 => memory.map_at(0x4000, 0x4000, read_write)
    else => memory.map_at(0x4000, 0x4000, read_write, :private(file, 0x1000))
  }

  memory.map_at(0x4000, 0x2000, read_write, :private(file, 0))
  memory.map_at(0x6000, 0x2000, read_write, :private(file, 0x2000))
  expect straight_count(memory) == 4
  expect memory.load8(0x4000) == 1
}

test "a write to a neighbor's file isn't a store to the host page" {
  var memory = small_memory()
  file = add_program(edit memory)
  other = memory.add_file("abc", :writable)
  memory.map_at(0x4000, 0x3000, read_write, :private(file, 0))
  memory.map_at(0x7000, 0x1000, read_write, :shared(other, 0))
  memory.write_file(other, 0, "x")

  // The neighbor has no bytes once its file is empty.
  memory.resize_file(other, 0)
  expect straight_count(memory) == 3
}

test "an awkward mapping that's made again shows its own file, and no earlier store" {
  var memory = small_memory()
  files = [add_program(edit memory), memory.add_file([7; 0xc000], :sealed)]
  for round in 0..40 {
    address = 0x4000 + round % 4 * 0x1000
    which = round / 12 % 2
    memory.map_at(address, 0x8000, read_write, :private(files[which], 0))
    expect memory.load8(address) == [1, 7][which]
    expect memory.load8(address + 0x6000) == [230, 7][which]
    if round % 5 == 0 { memory.store8(address + 0x6000, 0) }
  }
}

test "a store is kept when a neighbor's file is resized, even if that neighbor has gone" {
  var memory = small_memory()
  file = add_program(edit memory)
  other = memory.add_file([7; 0x4000], :writable)
  memory.map_at(0xc000, 0x4000, read_write, :shared(other, 0))
  memory.map_at(0x7000, 0x2000, read_write, :shared(other, 0))
  memory.map_at(0x4000, each(0x3000, 0x4000), read_write, :private(file, 0))
  memory.store8(0x4000, 0)
  memory.resize_file(other, 0)
  expect memory.load8(0x4000) == 0
}
