import smallpages { Fault, FileMode, read_only, read_write }
import ./helpers { bytes_at, numbered_pages, small_memory }

test "an aligned mapping goes straight through, an awkward one is copied, and both read fast" {
  var memory = small_memory()
  file = memory.add_file(numbered_pages(0x8000), each(FileMode.all))
  first = each(0..=4)
  memory.map_at(0x4000, 0x4000, read_only, :private(file, first * 0x1000))
  expect memory.is_straight_through(0x4000) == (first is 0 | 4)
  expect memory.is_fast(0x4000, :load)
  expect bytes_at(memory, 0x4fff, 2) == [u8(first + 1), u8(first + 2)]
}

test "a store to a private mapping is seen nowhere else" {
  var memory = small_memory()
  file = memory.add_file(numbered_pages(0x4000), each(FileMode.all))
  address = each(0x4000, 0x5000)
  memory.map_at(address, 0x4000, read_write, :private(file, 0))
  memory.map_at(0x10000, 0x4000, read_write, :private(file, 0))
  memory.write(address, [9])
  expect bytes_at(memory, address, 2) == [9, 1] and bytes_at(memory, 0x10000, 2) == [1, 1]

  memory.map_at(address, 0x1000, read_write, :private(file, 0))
  expect bytes_at(memory, address, 2) == [1, 1]
}

test "stores to a sealed file's private mapping are fast from the start" {
  var memory = small_memory()
  file = memory.add_file(numbered_pages(0x8000), :sealed)
  memory.map_at(0x4000, 0x4000, read_write, :private(file, each(0, 0x1000)))
  expect memory.is_fast(0x4000, :store)
}

test "stores to a writable file's private mapping are fast once all four parts have had one" {
  var memory = small_memory()
  file = memory.add_file(numbered_pages(0x4000), :writable)
  memory.map_at(0x4000, 0x4000, read_write, :private(file, 0))
  for page in 4..8 {
    expect not memory.is_fast(0x4000, :store)
    memory.write(page * 0x1000, [9])
  }

  expect memory.is_fast(0x4000, :store)
}

test "a file ends in zeros up to its last small page, and then faults" {
  var memory = small_memory()
  file = memory.add_file(numbered_pages(0x1001), each(FileMode.all))
  address = each(0x4000, 0x5000)
  memory.map_at(address, 0x8000, read_only, :private(file, 0))
  expect bytes_at(memory, address + 0x1000, 2) == [2, 0]
  expect bytes_at(memory, address + each(0x1fff, 0x7000), 2) fails Fault {
    cause: :past_end_of_file,
    ..,
  }

  expect memory.write(address + 0x2000, [1]) fails Fault { cause: :protected, .. }
}

test "zeros that are mapped into a file's host page don't disturb the rest of it" {
  var memory = small_memory()
  file = memory.add_file(numbered_pages(0x4000), each(FileMode.all))
  memory.map_at(0x4000, 0x4000, read_write, :private(file, 0))
  memory.map_at(0x5000, 0x1000, read_write)
  expect bytes_at(memory, 0x4fff, 2) == [1, 0] and bytes_at(memory, 0x5fff, 2) == [0, 3]
}

test "a misaligned offset is refused, and the old mapping stays" {
  var memory = small_memory()
  file = memory.add_file("abc", :sealed)
  memory.map_at(0, 1, read_only)
  expect memory.map_at(0, 1, read_only, :private(file, 1)) fails :misaligned
  expect bytes_at(memory, 0, 1) == [0]
}

test "a store that faults on its second page has already made its first one private" {
  var memory = small_memory()
  file = memory.add_file(numbered_pages(0x1000), :writable)
  memory.map_at(0x4000, 0x2000, read_write, :private(file, 0))
  expect memory.store32(0x4ffe, 0) fails Fault { address: 0x5000, .. }
  memory.write_file(file, 0xffe, [9; 4])
  expect bytes_at(memory, 0x4ffe, 4) == [1, 1, 9, 9]
}
