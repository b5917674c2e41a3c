// A hole is a block of a file that nothing has written.

import smallpages { FileId, Memory, read_only, read_write }
import ./helpers { bytes_at }

fn add_holes(edit memory: Memory, size: Size) -> FileId {
  file = memory.add_file([], :writable)
  memory.resize_file(file, size)
  file
}

fn expect_bytes(memory: Memory, addresses: [Int], byte: u8) {
  for address in addresses { expect memory.load8(address) == byte }
  for address in [0x50000, 0x60000] { expect bytes_at(memory, address, 0x8000) == [0; 0x8000] }
  for address in [0x10000, 0x14000, 0x20000, 0x24000] {
    expect memory.is_straight_through(address) and memory.is_fast(address, :load)
  }
}

test "a hole's first write is seen by every mapping that follows it, and by nothing else" {
  var memory = Memory.new()
  (first, second) = (add_holes(edit memory, 0x8000), add_holes(edit memory, 0x8000))
  memory.map_at(0x10000, 0x8000, read_write, :shared(first, 0))
  memory.map_at(0x20000, 0x8000, read_only, :shared(first, 0))
  memory.map_at(0x30000, 0x8000, read_write, :private(first, 0))
  memory.map_at(0x41000, 0x8000, read_only, :shared(first, 0))
  memory.map_at(0x50000, 0x8000, read_only, :shared(second, 0))
  memory.map_at(0x60000, 0x8000, read_only)
  expect_bytes(memory, [0x10000, 0x20000, 0x30000, 0x41000, 0x50000, 0x60000], 0)

  memory.store8(0x30000, 9)
  memory.store8(0x11000, 5)
  expect_bytes(memory, [0x21000, 0x31000, 0x42000], 5)

  memory.store8(0x10000, 6)
  expect_bytes(memory, [0x20000, 0x41000], 6)
  expect_bytes(memory, [0x30000], 9)

  memory.write_file(first, 0x4000, [8])
  expect_bytes(memory, [0x14000, 0x24000, 0x34000, 0x45000], 8)
}
