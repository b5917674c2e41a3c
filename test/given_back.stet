// Gives small pages back, by mapping zeros over them or unmapping them, which should leave little
// memory in use.

import smallpages { Memory, host_page_size, no_access, read_only, read_write, small_page_size }
import ./support/checks { Wrong, add_holes, check_peak }

const start = 0x4000
const size = 1 << 30

type Way = mapping_zeros | unmapping

fn main() {
  run_jobs()
  check_peak("jobs", 50_000_000)

  for way in Way.all {
    give_back_stores(way)
    check_peak("{way}", 100_000_000)
  }

  give_back_holes()
  check_peak("holes", 100_000_000)
}

fn run_jobs() {
  var memory = Memory.new(), total = 0
  memory.map_at(start, size, no_access)
  for job in 0..60_000 {
    address = start + job * host_page_size
    file = memory.add_file([u8(job % 256); small_page_size], :sealed)
    memory.map_at(address, small_page_size, read_only, :private(file, 0))
    total += memory.load8(address)
    memory.map_at(address, small_page_size, no_access)
    memory.close_file(file)
  }

  if total != 7_642_320 { fail Wrong { what: "the loads add up to {total}" } }
}

fn give_back_stores(way: Way) {
  var memory = Memory.new()
  memory.map_at(start, size, read_write)
  for address in start..start + size by host_page_size {
    memory.store8(address, 1)
    match way {
      :mapping_zeros => memory.map_at(address, small_page_size, read_write)
      :unmapping => memory.unmap(address, small_page_size)
    }
  }
}

fn give_back_holes() {
  var memory = Memory.new()
  file = add_holes(edit memory, size)
  memory.map_at(start, size, read_write, :shared(file, 0))
  for address in start..start + size by small_page_size {
    memory.map_at(address, small_page_size, read_write)
  }
}
