import smallpages { Fault, Loss, Memory, read_write }
import ./helpers { loads }

test "an address space may end partway through a host page" {
  var memory = Memory.new(0x5000)
  memory.map_at(0, 0x5000, read_write, name: "all")
  memory.store8(0x4fff, 9)
  expect memory.store16(0x4fff, 0x0101) fails Fault { address: 0x5000, cause: :unmapped, .. }
  expect memory.load8(0x4fff) == 9
  expect memory.is_fast(0, :store) and not memory.is_fast(0x4000, :store)
  expect memory.report().losses == [
    Loss {
      name: "all",
      mapped_at: 0,
      first_checked: 0x4000,
      page_count: 1,
      accesses: [:load, :store],
      reason: :unmapped_neighbor,
    },
  ]
}

test "an address space may have no bytes" {
  var memory = Memory.new(0)
  expect memory.map(1, read_write) fails :no_room
  expect memory.load8(0) fails Fault { cause: :unmapped, .. }
  expect memory.report().losses.is_empty()
}

test "an access of no bytes succeeds at any address" {
  var memory = Memory.new(), buffer = List<u8>()
  address = each(Int.min_value(), -1, 0, 0x4000, 1 << 32, Int.max_value())
  expect memory.read(address, edit buffer) succeeds
  expect memory.fetch(address, edit buffer) succeeds
  expect memory.write(address, []) succeeds
}

test "protecting no bytes only needs an aligned address" {
  var memory = Memory.new()
  expect memory.protect(each(-0x1000, 1 << 40), 0, read_write) succeeds
  expect memory.protect(0x4001, 0, read_write) fails :misaligned
}

test "a copy of an address space shares nothing with the original" {
  var memory = Memory.new()
  file = memory.add_file([7; 0x4000], :writable)
  memory.map_at(0x4000, 0x4000, read_write, :shared(file, 0))
  memory.map_at(0x8000, 0x4000, read_write)
  memory.store8(0x8000, 1)
  copied = copy memory

  memory.store8(0x4000, 2)
  memory.store8(0x8000, 3)
  memory.close_file(file)
  for address in [0x4000, 0x8000] { memory.unmap(address, 0x4000) }
  expect loads(copied, [0x4000, 0x8000]) == [7, 1]
  expect copied.file_size(file) == 0x4000
}
