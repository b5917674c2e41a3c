// Appends to a file that has many mappings, none of which has the added pages.

import smallpages { Memory, read_only }
import ./support/checks { check_time }

const mapped_size = 0x41000
const final_size = 0x80000
const max_time = 1s

fn main() {
  var memory = Memory.new()
  file = memory.add_file([7; mapped_size], :writable)
  for _ in 0..10_000 { _ = memory.map(mapped_size, read_only, :shared(file, 0)) }

  check_time("appending", max_time, max_runs: 1, () => {
    for at in mapped_size..final_size { memory.write_file(file, at, [1]) }
  })
}
