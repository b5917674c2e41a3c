// File offsets and sizes that are out of range.

import smallpages { Memory }
import ./helpers { failure_of }

test "a read outside the range of offsets is refused" {
  var memory = Memory.new(), buffer = [u8(0xee)]
  file = memory.add_file([7; 0x1000], :writable)
  for offset in [-1, Int.min_value(), (1 << 56) + 1, Int.max_value()] {
    refusal = failure_of(() => { _ = memory.read_file(file, offset, edit buffer) })
    expect refusal is some(reason) and "{reason}" == "the offset is out of range"
  }
}
