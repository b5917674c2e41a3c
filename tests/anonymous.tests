import smallpages { Fault, Memory, no_access, read_execute, read_only, read_write }
import ./helpers { bytes_at, small_memory }

test "a mapping ends at its last small page, and not at the host's" {
  var memory = small_memory()
  memory.map_at(0x5000, 1, read_write)
  expect bytes_at(memory, 0x5000, 0x1000).all(byte => byte == 0)
  address = each(0x4fff, 0x6000)
  expect bytes_at(memory, address, 1) fails Fault { cause: :unmapped, .. }
}

test "unmapping one small page leaves its neighbors alone" {
  var memory = small_memory()
  memory.map_at(0x4000, 0x4000, read_write)
  memory.write(0x4000, [7; 0x4000])
  unmapped = each(4..8)
  memory.unmap(unmapped * 0x1000, 0x1000)
  expect bytes_at(memory, unmapped * 0x1000, 1) fails Fault { cause: :unmapped, .. }
  for page in 4..8 {
    if page == unmapped { continue }
    expect bytes_at(memory, page * 0x1000, 0x1000).all(byte => byte == 7)
    memory.write(page * 0x1000, [8])
  }
}

test "mapping a missing neighbor brings back the fast path, and not the old bytes" {
  var memory = small_memory()
  memory.map_at(0x4000, 0x4000, read_write)
  memory.write(0x4fff, [1, 2])
  memory.unmap(0x5000, 0x1000)
  expect not memory.is_fast(0x4000, :load)
  memory.map_at(0x5000, 0x1000, read_write)
  expect memory.is_fast(0x4000, :load) and memory.is_fast(0x4000, :store)
  expect bytes_at(memory, 0x4fff, 2) == [1, 0]
}

test "giving pages back one at a time disturbs no other, and nor does using their memory again" {
  var memory = Memory.new()
  memory.map_at(0x4000, 0x4000, read_write)
  memory.store8(0x4000, 5)
  memory.store8(0x7fff, 6)
  for address in [0x4000, 0x5000, 0x6000] { memory.map_at(address, 0x1000, read_write) }
  expect memory.load8(0x4000) == 0 and memory.load8(0x7fff) == 6

  memory.map_at(0x7000, 0x1000, read_write)
  memory.map_at(0x10000, 0x4000, read_write)
  memory.store8(0x10000, 9)
  memory.store8(0x4001, 8)
  expect [0x4000, 0x4001, 0x7fff, 0x10000, 0x10001].map(at => memory.load8(at)) == [0, 8, 0, 9, 0]
  expect memory.report().losses.is_empty()
}

test "a range's bookkeeping is used again elsewhere without its pages, and disturbs no other" {
  var memory = Memory.new()
  for job in 0..100 {
    start = job << 20
    memory.map_at(start, 0x8000, read_write)
    expect memory.load8(start + 0x7fff) == 0
    expect memory.load8(start + 0xfffff) fails Fault { cause: :unmapped, .. }
    memory.map_at(start + 0xff000, 0x1000, read_write)
    memory.store8(start + 0x7fff, u8(job))
    memory.unmap(start, 1 << 20)

    // Some ranges are in use again by the time that they would have been taken.
    if job % 3 == 0 {
      memory.map_at(start, 0x1000, read_write)
      memory.store8(start, u8(job))
    }
  }

  for job in 0..100 by 3 { expect memory.load8(job << 20) == job }
  expect memory.report().losses.size == 34
}

test "code and data in one host page keep their own rights" {
  var memory = small_memory(), instruction = [u8(0); 2]
  memory.map_at(0x4000, 0x1000, read_execute)
  memory.map_at(0x5000, 0x3000, read_write)
  memory.fetch(0x4ffe, edit instruction)
  memory.write(0x5000, [1])
  expect memory.fetch(0x4fff, edit instruction) fails Fault {
    address: 0x5000,
    access: :fetch,
    cause: :protected,
  }

  expect memory.write(0x4fff, [1]) fails Fault {
    address: 0x4fff,
    access: :store,
    cause: :protected,
  }

  expect memory.is_fast(0x4000, :load)
}

test "a write that faults partway changes nothing" {
  var memory = small_memory()
  memory.map_at(0x4000, 0x4000, read_write)
  memory.protect(0x5000, 0x1000, read_only)
  expect memory.write(0x4fff, [1, 2]) fails Fault { address: 0x5000, .. }
  expect bytes_at(memory, 0x4fff, 2) == [0, 0]
}

test "protect stops at an unmapped page" {
  var memory = small_memory()
  memory.map_at(0x4000, 0x4000, read_write)
  memory.map_at(0x9000, 0x1000, read_write)
  expect memory.protect(0x4000, 0x6000, no_access) fails :not_mapped
  expect bytes_at(memory, 0x4000, 1) fails Fault { cause: :protected, .. }
  expect bytes_at(memory, 0x9000, 1) == [0]
}

test "addresses outside the address space fault, and don't wrap around" {
  var memory = small_memory()
  memory.map_at(0, memory.size, read_write)
  address = each(Int.min_value(), -1, memory.size - 1, memory.size, Int.max_value())
  expect bytes_at(memory, address, 2) fails Fault { cause: :unmapped, .. }
  expect memory.write(address, [1, 2]) fails Fault { cause: :unmapped, .. }
}

test "bad ranges are refused" {
  var memory = Memory.new(0x5000)
  expect memory.map_at(1, 1, read_write) fails :misaligned
  expect memory.map_at(0, each(0, -1, Int.min_value()), read_write) fails :bad_size
  expect memory.map_at(0x4000, each(0x1001, Int.max_value()), read_write) fails :out_of_range
  expect memory.unmap(each(-0x1000, 0x5000), 1) fails :out_of_range
  expect memory.unmap(0, 0) fails :bad_size
  memory.protect(0, 0, read_write)
}

expect "{Fault { address: 0x5000, access: :load, cause: :unmapped }}"
  == "can't load at 0x00005000: nothing is mapped there"
