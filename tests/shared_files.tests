import smallpages { Fault, Memory, read_only, read_write }
import ./helpers { bytes_at, loads, numbered_pages, small_memory }

test "a store to a shared copy reaches the file and the other copies, which still read fast" {
  var memory = small_memory()
  file = memory.add_file(numbered_pages(0x8000), :writable)
  memory.map_at(0x4000, 0x4000, read_write, :shared(file, 0x1000))
  memory.map_at(0x8000, 0x4000, read_only, :shared(file, 0x1000))
  memory.map_at(0xc000, 0x4000, read_only, :shared(file, 0))
  memory.write(0x4000, [9])
  address = each(0x4000, 0x8000, 0xd000)
  expect bytes_at(memory, address, 2) == [9, 2] and memory.is_fast(address, :load)
}

test "an aligned writer keeps the fast path, and a copy is checked only while that writer lasts" {
  var memory = small_memory()
  file = memory.add_file(numbered_pages(0x8000), :writable)
  memory.map_at(0x8000, 0x4000, read_only, :shared(file, 0x1000))
  memory.map_at(0x4000, 0x4000, read_write, :shared(file, 0))
  memory.write(0x5000, [9])
  expect memory.is_fast(0x5000, :store) and memory.is_straight_through(0x5000)
  expect bytes_at(memory, 0x8000, 1) == [9] and not memory.is_fast(0x8000, :load)

  memory.unmap(0x7000, 0x1000)
  expect bytes_at(memory, 0x8000, 1) == [9] and memory.is_fast(0x8000, :load)
}

test "a private mapping leaves its file one small page at a time" {
  var memory = small_memory()
  file = memory.add_file(numbered_pages(0x4000), :writable)
  private = each(0x8000, 0x9000)
  memory.map_at(private, 0x4000, read_write, :private(file, 0))
  memory.map_at(0x4000, 0x4000, read_write, :shared(file, 0))
  memory.write(0x4ffd, [7])
  memory.write(private + 0xffe, [8])
  memory.write(0x4ffd, [9; 4])
  expect bytes_at(memory, private + 0xffd, 4) == [7, 8, 1, 9]
}

test "zeros that are mapped beside a shared page never reach its file" {
  var memory = small_memory()
  file = memory.add_file(numbered_pages(0x4000), :writable)
  memory.map_at(0x4000, 0x4000, read_write, :shared(file, 0))
  memory.map_at(0x5000, 0x1000, read_write)
  memory.write(0x4fff, [9, 9])
  memory.map_at(0x4000, 0x4000, read_only, :shared(file, 0))
  expect bytes_at(memory, 0x4fff, 3) == [9, 2, 2]
}

test "a sealed file can't be shared for writing" {
  var memory = small_memory()
  file = memory.add_file("abc", :sealed)
  expect memory.map_at(0, 0x2000, read_write, :shared(file, 0)) fails :sealed_file
  memory.map_at(0, 0x2000, read_only, :shared(file, 0))
  expect memory.protect(each(0, 0x1000), 0x1000, read_write) fails :sealed_file
}

test "a run of stores to a shared copy stops when its page does" {
  var memory = small_memory()
  file = memory.add_file(numbered_pages(0x4000), :writable)
  memory.map_at(0x5000, 0x1000, read_write, :shared(file, 0))
  for at in 0..4 { memory.store8(0x5000 + at, 9) }

  match each(0..3) {
    0 => memory.protect(0x5000, 0x1000, read_only)
    1 => memory.unmap(0x5000, 0x1000)
    else => memory.resize_file(file, 0)
  }

  expect memory.store8(0x5004, 9) fails Fault { address: 0x5004, .. }
}

test "a run of stores to a shared copy reaches a copy that's mapped partway through" {
  var memory = small_memory(), in_file = [u8(0); 5]
  file = memory.add_file(numbered_pages(0x4000), :writable)
  memory.map_at(0x5000, 0x1000, read_write, :shared(file, 0))
  for at in 0..4 {
    if at == 2 { memory.map_at(0xa000, 0x1000, read_only, :private(file, 0)) }
    memory.store8(0x5000 + at, 9)
  }

  expect bytes_at(memory, each(0x5000, 0xa000), 5) == [9, 9, 9, 9, 1]
  expect memory.read_file(file, 0, edit in_file) == 5 and in_file == [9, 9, 9, 9, 1]
}

test "a long write takes its private pages from their file before it stores any byte" {
  var memory = Memory.new()
  file = memory.add_file([0; 0x1000], :writable)
  memory.map_at(0x4000, 0x1000, read_write, :shared(file, 0))
  memory.map_at(0x5000, 0x1000, read_write, :private(file, 0))
  memory.write(0x4800, [7; 0x900])
  expect loads(memory, [0x4000, 0x4800, 0x5000, 0x50ff, 0x5100, 0x5800]) == [0, 7, 7, 7, 0, 0]
}
