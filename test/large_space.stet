// An address space of 2^40 bytes should take memory and time only for what's mapped in it.

import smallpages { Fault, Memory, host_page_size, read_write }
import unix

const space_size = 1 << 40
const gibibyte = 1 << 30
const max_peak = 160_000_000
const max_time = 1s

data Wrong { what: Text }

fn main() {
  use_new_addresses()
  :ok(_, _, peak) = Process.resource_usage() else fail Wrong { what: "the peak isn't known" }
  if peak >= max_peak { fail Wrong { what: "the jobs take {peak} bytes" } }
  Console.print("the jobs take {peak} bytes")

  clear_whole_space()
}

fn use_new_addresses() {
  var memory = Memory.new(space_size)
  for job in 0..200 {
    file = memory.add_file([], :writable)
    memory.resize_file(file, gibibyte)
    memory.map_at(job * gibibyte, gibibyte, read_write, :shared(file, 0))
    memory.unmap(job * gibibyte, gibibyte)
    memory.close_file(file)
  }
}

fn clear_whole_space() {
  var memory = Memory.new(space_size)
  addresses = [0x4000, space_size - host_page_size]
  start = Clock.monotonic()
  for round in 0..1000 {
    for address in addresses {
      memory.map_at(address, host_page_size, read_write)
      memory.store8(address, 1)
    }

    memory.unmap(0, space_size)
    if Clock.monotonic() - start >= max_time { fail Wrong { what: "out of time in round {round}" } }
  }

  Console.print("clearing the space takes {Clock.monotonic() - start}")
  for address in addresses {
    _ = memory.load8(address) catch Fault { cause: :unmapped, .. } { continue }
    fail Wrong { what: "{address} is still mapped" }
  }
}
