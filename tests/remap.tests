import smallpages { Fault, Loss, Memory, Placement, Refusal, no_access, read_only, read_write }
import ./helpers { failure_of, file_bytes, loads, numbered_pages, small_memory }

// The byte that each of a run of small pages begins with.
fn first_bytes(memory: Memory, address: Int, count: Size) -> List<u8> {
  loads(memory, List.filled_by(count, page => address + page * 0x1000))
}

test "a buffer grows and shrinks in place" {
  var memory = Memory.new()
  memory.map_at(0x4000, 0x3000, read_write, name: "buffer")
  memory.store8(0x6fff, 7)
  expect memory.remap(0x4000, 0x3000, 0x3001) == 0x4000
  expect loads(memory, [0x6fff, 0x7fff]) == [7, 0] and memory.report().losses.is_empty()

  expect memory.remap(0x4000, 0x4000, 0x2000) == 0x4000
  expect memory.load8(0x6000) fails Fault { cause: :unmapped, .. }

  for (old_size, new_size) in [(0x2000, 0x3000), (0x3000, 0x2001)] {
    expect memory.remap(0x4000, old_size, new_size) == 0x4000
    expect memory.load8(0x6fff) == 0
    expect memory.report().losses == [
      Loss {
        name: "buffer",
        mapped_at: 0x4000,
        first_checked: 0x4000,
        page_count: 3,
        accesses: [:load, :store],
        reason: :unmapped_neighbor,
      },
    ]
  }
}

test "growth continues the last page's file and protection, even after a store to it" {
  var memory = small_memory()
  file = memory.add_file(numbered_pages(0x4000), :writable)
  memory.map_at(0, 0x1000, read_write)
  memory.map_at(0x1000, 0x1000, read_write, :private(file, 0x2000))
  memory.store8(0x1000, 9)
  memory.protect(0x1000, 1, read_only)
  expect memory.remap(0, 0x2000, 0x20000) == 0
  expect first_bytes(memory, 0, 3) == [0, 9, 4]
  expect memory.store8(0x2000, 1) fails Fault { cause: :protected, .. }
  expect memory.load8(0x3000) fails Fault { cause: :past_end_of_file, .. }

  // The second of these only touches pages that are far from where the mapping first ended.
  memory.resize_file(file, 0x20000)
  memory.write_file(file, 0x20000, [5])
  expect memory.load8(0x1f000) == 5
}

test "the page at address 0 has to be mapped too" {
  var memory = small_memory()
  memory.map_at(0x1000, 0x1000, read_write)
  expect memory.remap(0, each(0x1000, 0x2000), 0x1000) fails :not_mapped
}

test "moved private pages keep their stores and their faults, and go on following their file" {
  var memory = Memory.new()
  file = memory.add_file([7; 0x4000], :writable)
  memory.map_at(0x4000, 0x3000, read_write, :private(file, 0))
  memory.store8(0x6000, 9)
  memory.protect(0x5000, 0x1000, no_access)
  expect memory.remap(0x4000, 0x3000, 0x5000, :at(0x11000)) == 0x11000
  expect loads(memory, [0x11000, 0x13000, 0x14000]) == [7, 9, 7]
  expect memory.load8(0x12000) fails Fault { cause: :protected, .. }
  expect memory.load8(0x15000) fails Fault { cause: :past_end_of_file, .. }

  memory.write_file(file, 0, [8; 0x5000])
  expect loads(memory, [0x11000, 0x14000, 0x15000, 0x13000, 0x13001]) == [8, 8, 8, 9, 7]

  memory.resize_file(file, 0x2000)
  memory.resize_file(file, 0x5000)
  expect memory.load8(0x13000) == 0
}

test "a mapping goes straight through when it's moved into line, until it's moved out" {
  var memory = Memory.new()
  file = memory.add_file([7; 0x8000], :writable)
  memory.map_at(0x11000, 0x8000, read_write, :shared(file, 0), "galley")
  memory.store8(0x11000, 5)
  _ = memory.remap(0x11000, 0x8000, 0x8000, :at(0x20000))
  expect memory.load8(0x20000) == 5 and memory.report().losses.is_empty()
  for at in 0x20000..0x28000 by 0x1000 {
    expect memory.is_straight_through(at) and memory.is_fast(at, :store)
  }

  _ = memory.remap(0x20000, 0x8000, 0x8000, :at(0x31000))
  memory.store8(0x31001, 6)
  expect file_bytes(memory, file)[..3] == [5, 6, 7]
  for at in 0x31000..0x39000 by 0x1000 { expect not memory.is_straight_through(at) }
  losses = memory.report().losses
  expect losses.size > 0 and losses.all(loss => loss.name == "galley" and loss.mapped_at == 0x31000)

  sealed = memory.add_file([7; 0x8000], :sealed)
  memory.map_at(0x41000, 0x8000, read_write, :private(sealed, 0))
  _ = memory.remap(0x41000, 0x8000, 0x8000, :at(0x50000))
  for at in 0x50000..0x58000 by 0x1000 { expect memory.is_straight_through(at) }
}

test "stores to a sealed file's pages are kept at both ends of a move" {
  var memory = Memory.new()
  file = memory.add_file([7; 0x4000], :sealed)
  for address in [0x4000, 0x10000] {
    memory.map_at(address, 0x4000, read_write, :private(file, 0))
  }

  memory.map_at(0x14000, 0x1000, read_write)
  memory.store8(0x5000, 1)
  memory.store8(0x6000, 2)
  memory.store8(0x14000, 3)

  _ = memory.remap(0x5000, 0x1000, 0x1000, :at(0x11000))
  expect loads(memory, [0x10000, 0x11000, 0x6000]) == [7, 1, 2]
  expect memory.load8(0x5000) fails Fault { cause: :unmapped, .. }

  _ = memory.remap(0x10000, 0x5000, 0x6000, :at(0x7000))
  expect first_bytes(memory, 0x6000, 7) == [2, 7, 1, 7, 7, 3, 0]
  expect file_bytes(memory, file).all(byte => byte == 7)
}

test "the pages that move out of each mapping become one mapping, made where the first lands" {
  var memory = small_memory()
  memory.map_at(0x4000, 0x4000, read_write, name: "outer")
  memory.map_at(0x6000, 0x1000, read_write, name: "inner")
  expect memory.remap(0x5000, 0x3000, 0x3000, :at(0)) == 0
  expect memory.report().losses.map(loss => (loss.name, loss.mapped_at, loss.page_count))
    == [("outer", 0, 2), ("inner", 0x1000, 1), ("outer", 0x4000, 1)]
}

test "pages past the largest offset of a file can be moved and grown" {
  var memory = small_memory()
  file = memory.add_file([], :writable)
  memory.map_at(0x4000, 0x3000, read_write, :shared(file, (1 << 56) - 0x1000))
  _ = memory.remap(0x6000, 0x1000, 0x2000, :at(0x10000))
  _ = memory.remap(0x4000, 0x2000, 0x3000, :at(0x20000))
  memory.write_file(file, (1 << 56) - 1, [3])
  expect memory.load8(0x20fff) == 3
  expect memory.load8(each(0x10000, 0x11000, 0x22000)) fails Fault { cause: :past_end_of_file, .. }
}

test "the middle of a mapping moves when it can't grow in place" {
  var memory = Memory.new(0x20000)
  memory.map_at(0x4000, 0x4000, read_write)
  for page in 0..4 { memory.store8(0x4000 + page * 0x1000, u8(page + 1)) }
  expect memory.remap(0x5000, 0x2000, 0x6000) fails :no_room
  expect memory.remap(0x5000, 0x2000, 0x19000, :anywhere) fails :no_room

  address = memory.remap(0x5000, 0x2000, 0x6000, :anywhere)
  expect [0x9000, 0xd000, 0x11000, 0x15000, 0x19000].has(address)
  expect first_bytes(memory, address, 6) == [2, 3, 0, 0, 0, 0]
  expect memory.load8(each(0x5000, 0x6000)) fails Fault { cause: :unmapped, .. }
  expect loads(memory, [0x4000, 0x7000]) == [1, 4]
}

test "an awkward mapping that has to move is lined up with its file" {
  var memory = small_memory()
  file = memory.add_file(numbered_pages(0x10000), :writable)
  memory.map_at(0x5000, 0x3000, read_write, :shared(file, 0x2000))
  expect memory.remap(0x5000, 0x3000, 0x4000, :anywhere) == 0x5000

  address = memory.remap(0x6000, 0x1000, 0x2000, :anywhere)
  expect address % 0x4000 == 0x3000 and memory.is_straight_through(address)
  expect first_bytes(memory, address, 2) == [4, 5]
}

const refused: List<(Int, Int, Int, Placement, Refusal)> = [
  (0x4000, 0x2000, 0, :at(0x10001), :misaligned),
  (0x4001, 0, 0, :in_place, :misaligned),
  (0x4000, 0, 0x2000, :anywhere, :bad_size),
  (0x20000, 0x1000, Int.min_value(), :in_place, :bad_size),
  (0x4000, -1, 0x2000, :at(0x1f000), :bad_size),
  (0x4000, 0x2000, 0x2000, :at(0x1f000), :out_of_range),
  (0x4000, 0x2000, 0x2000, :at(-0x1000), :out_of_range),
  (0x4000, 0x2000, Int.max_value(), :at(0x4000), :out_of_range),
  (0x4000, Int.max_value(), 0x2000, :at(0x4000), :out_of_range),
  (Int.min_value(), 0x2000, 0x2000, :anywhere, :out_of_range),
  (0x4000, 0x2000, 0x2000, :at(0x4000), :overlapping),
  (0x4000, 0x3000, 0x1000, :at(0x5000), :overlapping),
  (0x4000, 0x2000, 0x1001, :at(0x3000), :overlapping),
  (0x4000, 0x3000, 0x1000, :at(0x10000), :not_mapped),
  (0x4000, 0xd000, 0x20000, :in_place, :not_mapped),
  (0x10000, 0x1000, 0x11000, :in_place, :no_room),
  (0x4000, 0x2000, Int.max_value(), :in_place, :no_room),
  (0x4000, 0x2000, Int.max_value(), :anywhere, :no_room),
]

test "the first refusal that applies is given, and it changes nothing" {
  var memory = Memory.new(0x20000)
  memory.map_at(0x4000, 0x2000, read_write)
  memory.map_at(0x10000, 0x1000, read_write)
  memory.store8(0x4000, 1)
  memory.store8(0x10000, 2)
  report = memory.report()
  for (address, old_size, new_size, placement, refusal) in refused {
    expect failure_of(() => _ = memory.remap(address, old_size, new_size, placement)) == refusal
    expect loads(memory, [0x4000, 0x10000]) == [1, 2] and memory.report() == report
  }
}

expect "{Refusal.overlapping}" == "the old and new ranges overlap"
