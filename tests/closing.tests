import smallpages { Fault, FileMode, Memory, Refusal, Source, read_only, read_write }
import ./helpers { bytes_at, file_bytes, numbered_pages }

test "every call refuses a closed file" {
  var memory = Memory.new(), buffer = List.filled(each(0, 1), u8(0xee))
  file = memory.add_file([7; 0x4000], each(FileMode.all))
  memory.close_file(file)
  expect memory.read_file(file, 0, edit buffer) fails :closed_file
  expect buffer.all(byte => byte == 0xee)
  expect memory.write_file(file, 0, buffer) fails :closed_file
  expect memory.resize_file(file, 0) fails :closed_file
  expect memory.file_size(file) fails :closed_file
  for source in [Source.private(file, 0), Source.shared(file, 0)] {
    expect memory.map(0x4000, read_write, source) fails :closed_file
    expect memory.map_at(0x4000, 0x4000, read_write, source) fails :closed_file
  }

  expect memory.close_file(file) fails :closed_file
}

expect "{Refusal.closed_file}" == "the file is closed"

test "a closed file's refusal comes before any other" {
  var memory = Memory.new()
  file = memory.add_file([7; 0x1000], each(FileMode.all))
  memory.close_file(file)
  source = each(Source.private(file, 0), Source.shared(file, 0), Source.private(file, 1))
  expect memory.write_file(file, each(0, 1 << 56), [1]) fails :closed_file
  expect memory.map_at(0x4001, 0x1000, read_write, source) fails :closed_file
  for size in [0, 8 << 30] {
    expect memory.map(size, read_write, source) fails :closed_file
    expect memory.map_at(0x4000, size, read_write, source) fails :closed_file
  }
}

test "mapping a closed file leaves what was there" {
  var memory = Memory.new()
  memory.map_at(0x4000, 0x1000, read_write)
  memory.store8(0x4000, 1)
  report = memory.report()
  file = memory.add_file([7; 0x1000], :writable)
  memory.close_file(file)
  source = each(Source.private(file, 0), Source.shared(file, 0))
  expect memory.map_at(0x4000, 0x1000, read_write, source) fails :closed_file
  expect memory.load8(0x4000) == 1 and memory.report() == report
}

test "closing one file changes no other" {
  var memory = Memory.new()
  a = memory.add_file([7; 0x4000], :writable)
  b = memory.add_file([8; 0x4000], :writable)
  memory.map_at(0x10000, 0x4000, read_write, :shared(b, 0))
  memory.close_file(a)
  c = memory.add_file([9; 0x2000], :writable)
  expect memory.write_file(a, 0, [1]) fails :closed_file
  expect memory.close_file(a) fails :closed_file
  expect file_bytes(memory, b) == [8; 0x4000] and memory.load8(0x10000) == 8
  expect file_bytes(memory, c) == [9; 0x2000]
}

test "a closed file's id is refused however many files are added later" {
  var memory = Memory.new()
  first = memory.add_file([1], :writable)
  memory.close_file(first)
  for count in 0..70_000 {
    later = memory.add_file([], :writable)
    expect later != first
    expect memory.file_size(first) fails :closed_file
    if count < 69_000 { memory.close_file(later) }
  }
}

test "a closed file's mappings still share its bytes, and fault past its end" {
  var memory = Memory.new()
  file = memory.add_file(numbered_pages(0x4000), :writable)
  memory.resize_file(file, 0x8000)
  (writer, reader) = (each(0x10000, 0x11000), each(0x20000, 0x21000))
  memory.map_at(writer, 0x8000, read_write, :shared(file, 0))
  memory.map_at(reader, 0x9000, read_write, each(Source.private(file, 0), Source.shared(file, 0)))
  report = memory.report()
  memory.close_file(file)
  other = memory.add_file([9; 0x9000], :writable)
  expect memory.report() == report

  memory.write(writer + 0x3fff, [5, 6])
  expect bytes_at(memory, reader + 0x3ffe, 4) == [4, 5, 6, 0]
  expect memory.load8(reader + 0x8000) fails Fault { cause: :past_end_of_file, .. }
  expect file_bytes(memory, other) == [9; 0x9000]
}

test "a closed file's last page can still move and grow, even after a private store" {
  var memory = Memory.new()
  file = memory.add_file(numbered_pages(0x8000), each(FileMode.all))
  memory.map_at(0x4000, 0x1000, read_write, :private(file, 0))
  memory.store8(0x4fff, 7)
  memory.close_file(file)
  address = memory.remap(0x4000, 0x1000, 0x1000, :at(each(0x5000, 0x10000)))
  _ = memory.add_file([9; 0x8000], :writable)
  _ = memory.remap(address, 0x1000, 0x8000)
  expect bytes_at(memory, address + 0xfff, 2) == [7, 2] and memory.load8(address + 0x7fff) == 8
}

test "a closed file keeps its seal" {
  var memory = Memory.new()
  file = memory.add_file([7; 0x1000], :sealed)
  memory.map_at(0x4000, 0x1000, read_only, :shared(file, each(0, 0x4000)))
  memory.close_file(file)
  _ = memory.add_file([], :writable)
  expect memory.protect(0x4000, 0x1000, read_write) fails :sealed_file
}

test "a closed file's bytes don't show in the next file's hole" {
  var memory = Memory.new()
  file = memory.add_file([7; 0x4000], :writable)
  memory.map_at(0x4000, 0x4000, read_write, :shared(file, 0))
  memory.unmap(0x5000, 0x1000)
  _ = memory.remap(0x4000, 0x1000, 0x2000)
  memory.resize_file(file, 0x2000)
  expect memory.load8(0x5000) == 7
  expect memory.load8(0x7000) fails Fault { cause: :past_end_of_file, .. }
  memory.unmap(0x4000, 0x4000)
  memory.close_file(file)

  next = memory.add_file([], :writable)
  memory.resize_file(next, 0x4000)
  memory.write_file(next, 0, [1])
  expect file_bytes(memory, next) == List.filled_by(0x4000, at => u8(Int(at == 0)))
}

test "a closed file's awkward copies don't show in the next file's" {
  var memory = Memory.new()
  (mode, is_shared) = each((FileMode.sealed, false), (FileMode.writable, true))
  for job in 1..=20 {
    file = memory.add_file(List.filled(0x8000, u8(job)), mode)
    source: Source = if is_shared { :shared(file, 0) } else { :private(file, 0) }
    memory.map_at(0x5000, 0x8000, read_write, source)
    memory.store8(0x5000, 99)
    expect bytes_at(memory, 0x5001, 0x7fff) == List.filled(0x7fff, u8(job))
    expect file_bytes(memory, file)[0] == if is_shared { 99 } else { job }
    if job % 2 == 0 { memory.close_file(file) }
    memory.unmap(0x5000, 0x8000)
    if job % 2 == 1 { memory.close_file(file) }
  }
}
