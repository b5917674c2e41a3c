import smallpages { Fault, Memory, Source, read_only, read_write }
import ./helpers { bytes_at, numbered_pages, small_memory }

test "a write to a file shows in its mappings, aligned or not" {
  var memory = small_memory()
  file = memory.add_file(numbered_pages(0x4000), :writable)
  address = each(0x4000, 0x5000)
  memory.map_at(address, 0x4000, read_only, each(Source.private(file, 0), Source.shared(file, 0)))
  memory.write_file(file, 0xfff, [8, 9])
  expect bytes_at(memory, address + 0xffe, 4) == [1, 8, 9, 2]
}

test "a file that grows stops faulting, and gains the fast path" {
  var memory = small_memory()
  file = memory.add_file([], :writable)
  memory.map_at(0x4000, 0x4000, read_write, :shared(file, 0))
  expect memory.write(0x4000, [1]) fails Fault { cause: :past_end_of_file, .. }
  memory.write_file(file, 0x3000, [9])
  expect bytes_at(memory, 0x6fff, 3) == [0, 9, 0] and memory.is_fast(0x4000, :store)
}

test "a file that shrinks takes even the written pages of a private mapping with it" {
  var memory = small_memory()
  file = memory.add_file(numbered_pages(0x4000), :writable)
  memory.map_at(0x4000, 0x4000, read_write, :private(file, 0))
  memory.write(0x4000, [9; 0x4000])
  memory.resize_file(file, 1)
  expect bytes_at(memory, 0x5000, 1) fails Fault { cause: :past_end_of_file, .. }
  memory.resize_file(file, 0x4000)
  expect bytes_at(memory, 0x4fff, 2) == [9, 0]
}

test "bytes stored after a file's end never become part of it" {
  var memory = small_memory(), buffer = [u8(0xee); 3]
  file = memory.add_file([1], :writable)
  address = each(0x4000, 0x5000)
  memory.map_at(address, 0x1000, read_write, :shared(file, 0))
  memory.write(address, [8, 9])
  expect memory.read_file(file, 0, edit buffer) == 1 and buffer == [8, 0xee, 0xee]
  expect bytes_at(memory, address, 2) == [8, 9]
  memory.resize_file(file, 2)
  expect bytes_at(memory, address, 2) == [8, 0]
}

test "writing no bytes past a file's end doesn't make it grow" {
  var memory = Memory.new()
  file = memory.add_file([0; 0x1000], :writable)
  memory.write_file(file, 0x8000, [])
  expect memory.file_size(file) == 0x1000
}

test "a file can be as large as a Size, and no larger" {
  var memory = small_memory()
  file = memory.add_file([], :writable)
  memory.map_at(0, 0x2000, read_only, :shared(file, (1 << 56) - 0x1000))
  memory.write_file(file, (1 << 56) - 1, [9])
  expect bytes_at(memory, 0xfff, 1) == [9]
  expect memory.write_file(file, 1 << 56, [9]) fails :file_too_large
}

test "a sealed file can't be changed" {
  var memory = small_memory()
  file = memory.add_file("abc", :sealed)
  expect memory.write_file(file, 0, "x") fails :sealed_file
  expect memory.resize_file(file, 0) fails :sealed_file
}
