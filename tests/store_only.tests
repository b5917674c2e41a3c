// The right to store brings the right to load.

import smallpages { Fault, Memory, Protection, read_write }
import ./helpers { bytes_at }

const store_only = Protection { can_store: true }
const fetch_only = Protection { can_fetch: true }

test "a page that's mapped store-only can be loaded from, but not fetched from" {
  var memory = Memory.new(), instruction = [u8(0)]
  memory.map_at(0x4000, 0x4000, store_only)
  expect memory.load32(0x4000) == 0
  memory.store32(0x4000, 42)
  expect memory.load32(0x4000) == 42 and bytes_at(memory, 0x4000, 4) == [42, 0, 0, 0]
  expect memory.fetch(0x4000, edit instruction) fails Fault {
    address: 0x4000,
    access: :fetch,
    cause: :protected,
  }

  expect memory.is_fast(0x4000, :load) and memory.is_fast(0x4000, :store)
  expect memory.report().losses.is_empty()
}

test "a page that's made store-only is like its read-write neighbors, and a fetch-only one isn't" {
  var memory = Memory.new()
  memory.map_at(0x4000, 0x4000, read_write)
  memory.protect(0x5000, 0x1000, store_only)
  expect memory.is_fast(0x5000, :load) and memory.is_fast(0x5000, :store)
  expect memory.report().losses.is_empty()

  memory.protect(0x6000, 0x1000, fetch_only)
  expect memory.load32(0x5ffc) == 0
  expect memory.load32(0x5ffe) fails Fault { address: 0x6000, access: :load, cause: :protected }
}

test "a load from a store-only mapping of a file only faults past the file's end" {
  var memory = Memory.new()
  file = memory.add_file([7; 0x1000], :writable)
  memory.map_at(0x4000, 0x2000, store_only, :shared(file, 0))
  expect memory.load8(0x4000) == 7
  expect memory.load8(0x5000) fails Fault {
    address: 0x5000,
    access: :load,
    cause: :past_end_of_file,
  }
}
