// Maps each of many jobs at a new address in a space of 2^40 bytes. The bookkeeping for the earlier
// jobs' addresses should be used again.

import smallpages { Memory, read_write }
import ./support/checks { add_holes, check_peak }

const gibibyte = 1 << 30
const max_peak = 160_000_000

fn main() {
  var memory = Memory.new(1 << 40)
  for job in 0..200 {
    file = add_holes(edit memory, gibibyte)
    memory.map_at(job * gibibyte, gibibyte, read_write, :shared(file, 0))
    memory.unmap(job * gibibyte, gibibyte)
    memory.close_file(file)
  }

  check_peak("the jobs", max_peak)
}
