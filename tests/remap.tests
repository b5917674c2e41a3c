import smallpages { Fault, Loss, Memory, read_only, read_write }
import ./helpers { numbered_pages, small_memory }

fn loads(memory: Memory, addresses: [Int]) -> List<u8> {
  addresses.map(address => memory.load8(address))
}

// The byte that each of a run of small pages begins with.
fn first_bytes(memory: Memory, address: Int, count: Size) -> List<u8> {
  loads(memory, List.filled_by(count, page => address + page * 0x1000))
}

test "a buffer grows and shrinks in place" {
  var memory = Memory.new()
  memory.map_at(0x4000, 0x3000, read_write, name: "buffer")
  memory.store8(0x6fff, 7)
  expect memory.remap(0x4000, 0x3000, 0x3001) == 0x4000
  expect loads(memory, [0x6fff, 0x7fff]) == [7, 0] and memory.report().losses.is_empty()

  expect memory.remap(0x4000, 0x4000, 0x2000) == 0x4000
  expect memory.load8(0x6000) fails Fault { cause: :unmapped, .. }

  for (old_size, new_size) in [(0x2000, 0x3000), (0x3000, 0x2001)] {
    expect memory.remap(0x4000, old_size, new_size) == 0x4000
    expect memory.load8(0x6fff) == 0
    expect memory.report().losses == [
      Loss {
        name: "buffer",
        mapped_at: 0x4000,
        first_checked: 0x4000,
        page_count: 3,
        accesses: [:load, :store],
        reason: :unmapped_neighbor,
      },
    ]
  }
}

test "growth continues the last page's file and protection, even after a store to it" {
  var memory = small_memory()
  file = memory.add_file(numbered_pages(0x4000), :writable)
  memory.map_at(0, 0x1000, read_write)
  memory.map_at(0x1000, 0x1000, read_write, :private(file, 0x2000))
  memory.store8(0x1000, 9)
  memory.protect(0x1000, 1, read_only)
  expect memory.remap(0, 0x2000, 0x20000) == 0
  expect first_bytes(memory, 0, 3) == [0, 9, 4]
  expect memory.store8(0x2000, 1) fails Fault { cause: :protected, .. }
  expect memory.load8(0x3000) fails Fault { cause: :past_end_of_file, .. }

  // The second of these only touches pages that are far from where the mapping first ended.
  memory.resize_file(file, 0x20000)
  memory.write_file(file, 0x20000, [5])
  expect memory.load8(0x1f000) == 5
}

test "the page at address 0 has to be mapped too" {
  var memory = small_memory()
  memory.map_at(0x1000, 0x1000, read_write)
  expect memory.remap(0, each(0x1000, 0x2000), 0x1000) fails :not_mapped
}
