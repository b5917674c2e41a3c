// Writes a file of 256 MiB a line at a time and maps each new small page, and then cuts the lines
// off again. That takes a second or two, but minutes if each resize goes through the whole file.

import smallpages { Memory, read_write, small_page_size }
import ./support/checks { Wrong }

const file_size = 256 << 20
const line_size = 128
const time_limit = 30s

fn main() {
  deadline = Clock.monotonic() + time_limit
  var memory = Memory.new()
  file = memory.add_file([], :writable)
  for at in 0..file_size by line_size {
    memory.write_file(file, at, [7; line_size])
    if at % small_page_size == 0 {
      memory.map_at(at, small_page_size, read_write, :shared(file, at))
    }

    if memory.load8(at) != 7 { fail Wrong { what: "the line at {at} isn't shown" } }
    if Clock.monotonic() > deadline { fail Wrong { what: "out of time, growing to {at}" } }
  }

  for line in reverse 0..file_size / line_size {
    at = line * line_size
    memory.resize_file(file, at)
    expected: u8? = if at % small_page_size == 0 { none } else { 0 }
    if byte_at(memory, at) != expected { fail Wrong { what: "the line at {at} isn't gone" } }
    if Clock.monotonic() > deadline { fail Wrong { what: "out of time, cutting to {at}" } }
  }
}

fn byte_at(memory: Memory, address: Int) -> u8? {
  memory.load8(address) catch _ { return none }
}
