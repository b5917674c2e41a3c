// File offsets and sizes that are out of range.

import smallpages { Fault, FileId, FileMode, Memory, Refusal, Source, read_write }
import ./helpers { bytes_at, failure_of, file_bytes, small_memory }

expect "{Refusal.bad_offset}" == "the offset is out of range"

test "a read or a write outside the range of offsets is refused, even of no bytes" {
  var memory = Memory.new(), buffer = List.filled(each(0, 1), u8(0xee))
  file = memory.add_file([7; 0x1000], each(FileMode.all))
  offset = each(-1, Int.min_value(), (1 << 56) + 1, Int.max_value())
  expect memory.read_file(file, offset, edit buffer) fails :bad_offset
  expect memory.write_file(file, offset, buffer) fails :bad_offset
  expect file_bytes(memory, file) == [7; 0x1000] and buffer.all(byte => byte == 0xee)

  memory.close_file(file)
  expect memory.read_file(file, offset, edit buffer) fails :closed_file
  expect memory.write_file(file, offset, buffer) fails :closed_file
}

test "a mapping's offset is refused before its address or its size" {
  var memory = Memory.new()
  file = memory.add_file([7; 0x1000], :writable)
  (offset, size) = (each(-1, -4096, (1 << 56) + 4096), each(0, 0x1000, 8 << 30))
  source = each(Source.private(file, offset), Source.shared(file, offset))
  expect memory.map(size, read_write, source) fails :bad_offset
  expect memory.map_at(0x4001, size, read_write, source) fails :bad_offset

  memory.close_file(file)
  expect memory.map(size, read_write, source) fails :closed_file
  expect memory.map_at(0x4001, size, read_write, source) fails :closed_file
}

test "a file can't be resized to below 0 or above 2^56, whether or not it's sealed" {
  var memory = Memory.new()
  file = memory.add_file([7; 0x1000], each(FileMode.all))
  expect memory.resize_file(file, -1) fails :bad_size
  expect memory.resize_file(file, (1 << 56) + 1) fails :file_too_large
  expect file_bytes(memory, file) == [7; 0x1000]

  memory.close_file(file)
  expect memory.resize_file(file, each(-1, (1 << 56) + 1)) fails :closed_file
}

test "an offset of 2^56 is in range, though no file has a byte there" {
  var memory = Memory.new(), buffer = [u8(0xee)]
  file = memory.add_file([7; 0x1000], :writable)
  expect memory.read_file(file, 1 << 56, edit buffer) == 0
  expect memory.write_file(file, 1 << 56, buffer) fails :file_too_large

  address = memory.map(0x1000, read_write, :shared(file, 1 << 56))
  _ = memory.remap(address, 0x1000, 0x8000)
  memory.resize_file(file, 1 << 56)
  expect memory.load8(address) fails Fault { cause: :past_end_of_file, .. }
}

// Every call that takes an offset in a file, or a file's size.
type Call = read | write | resize | map_private | map_shared | map_private_at | map_shared_at

// Most numbers are at one end of the range, or a byte or a page to either side.
type Step = Int where -2 <= it <= 2
type Number = any_int(Int) | near_start(Step, Step) | near_limit(Step, Step)

fn Number.value(self) -> Int {
  match self {
    :any_int(value) => value
    :near_start(pages, bytes) => pages * 0x1000 + bytes
    :near_limit(pages, bytes) => (1 << 56) + pages * 0x1000 + bytes
  }
}

type Length = Int where 0 <= it <= 0x5000

fn make(call: Call, edit memory: Memory, file: FileId, number: Int, size: Size) -> Refusal? {
  var buffer = List.filled(size, u8(9))
  failure_of(() => match call {
    :read => _ = memory.read_file(file, number, edit buffer)
    :write => memory.write_file(file, number, buffer)
    :resize => memory.resize_file(file, number)
    :map_private => _ = memory.map(size, read_write, :private(file, number))
    :map_shared => _ = memory.map(size, read_write, :shared(file, number))
    :map_private_at => memory.map_at(0x4000, size, read_write, :private(file, number))
    :map_shared_at => memory.map_at(0x4000, size, read_write, :shared(file, number))
  })
}

test "no offset or size stops the run, and a call that's refused for one changes nothing" (
  number: Number,
  mode: FileMode,
  size: Length,
) {
  for call in Call.all {
    var memory = small_memory()
    file = memory.add_file([7; 0x1000], mode)
    memory.map_at(0x4000, 0x2000, read_write, :private(file, 0))
    report = memory.report()
    refusal = make(call, edit memory, file, number.value(), size)
    if 0 <= number.value() <= 1 << 56 {
      expect refusal != :bad_offset
      if call is :resize { expect refusal is none | some(:sealed_file) }
    } else {
      too_far: Refusal = if number.value() < 0 { :bad_size } else { :file_too_large }
      expect refusal == if call is :resize { too_far } else { :bad_offset }
      expect file_bytes(memory, file) == [7; 0x1000] and memory.report() == report
      expect bytes_at(memory, 0x4000, 0x1000) == [7; 0x1000]
    }

    memory.close_file(file)
    expect make(call, edit memory, file, number.value(), size) == :closed_file
  }
}
