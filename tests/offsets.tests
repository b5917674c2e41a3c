// File offsets and sizes that are out of range.

import smallpages { FileId, FileMode, Memory, Refusal, Source, read_write }
import ./helpers { bytes_at, failure_of, file_bytes, small_memory }

test "a read outside the range of offsets is refused" {
  var memory = Memory.new(), buffer = [u8(0xee)]
  file = memory.add_file([7; 0x1000], :writable)
  for offset in [-1, Int.min_value(), (1 << 56) + 1, Int.max_value()] {
    refusal = failure_of(() => { _ = memory.read_file(file, offset, edit buffer) })
    expect refusal is some(reason) and "{reason}" == "the offset is out of range"
  }
}

// Every call that takes an offset in a file, or a file's size.
type Call = read | write | resize | map_private | map_shared | map_private_at | map_shared_at

// Most numbers are at one end of the range, or a byte or a page to either side.
type Step = Int where -2 <= it <= 2
type Number = any_int(Int) | near_start(Step, Step) | near_limit(Step, Step)

fn Number.value(self) -> Int {
  match self {
    :any_int(value) => value
    :near_start(pages, bytes) => pages * 0x1000 + bytes
    :near_limit(pages, bytes) => (1 << 56) + pages * 0x1000 + bytes
  }
}

type Length = Int where 0 <= it <= 0x5000

fn make(call: Call, edit memory: Memory, file: FileId, number: Int, size: Size) -> Refusal? {
  var buffer = List.filled(size, u8(9))
  failure_of(() => match call {
    :read => _ = memory.read_file(file, number, edit buffer)
    :write => memory.write_file(file, number, buffer)
    :resize => memory.resize_file(file, number)
    :map_private => _ = memory.map(size, read_write, :private(file, number))
    :map_shared => _ = memory.map(size, read_write, :shared(file, number))
    :map_private_at => memory.map_at(0x4000, size, read_write, :private(file, number))
    :map_shared_at => memory.map_at(0x4000, size, read_write, :shared(file, number))
  })
}

test "no offset or size stops the run, and a call that's refused for one changes nothing" (
  number: Number,
  mode: FileMode,
  size: Length,
) {
  for call in Call.all {
    var memory = small_memory()
    file = memory.add_file([7; 0x1000], mode)
    memory.map_at(0x4000, 0x2000, read_write, :private(file, 0))
    report = memory.report()
    refusal = make(call, edit memory, file, number.value(), size)
    if 0 <= number.value() <= 1 << 56 {
      expect refusal != :bad_offset
      if call is :resize { expect refusal is none | some(:sealed_file) }
    } else {
      too_far: Refusal = if number.value() < 0 { :bad_size } else { :file_too_large }
      expect refusal == if call is :resize { too_far } else { :bad_offset }
      expect file_bytes(memory, file) == [7; 0x1000] and memory.report() == report
      expect bytes_at(memory, 0x4000, 0x1000) == [7; 0x1000]
    }

    memory.close_file(file)
    expect make(call, edit memory, file, number.value(), size) == :closed_file
  }
}
