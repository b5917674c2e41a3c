// A call that reaches across a whole address space should take about as long however much of it is
// unmapped. This times every such call in a large space, and compares it with a small one.

import smallpages { Fault, Memory, host_page_size, read_only, read_write }
import ./support/checks { Wrong, best_time }

const small_size = 1 << 26
const large_size = 1 << 40
const calls_per_run = 20
const max_clearing_time = 1s

// Going through the large space costs thousands of times more.
const max_slowdown = 20

type Call = unmap | protect | remap | move_to_far_end | map_too_much | report

fn main() -> u8 {
  clear_whole_space()

  var status: u8 = 0, small = used_space(small_size), large = used_space(large_size)
  for call in Call.all {
    usual = best_time(calls_per_run, () => make(edit small, call))
    in_large = best_time(calls_per_run, () => make(edit large, call))
    if in_large > usual * max_slowdown {
      Log.line("{call} takes {in_large} and not {usual}")
      status = 1
    }
  }

  status
}

fn clear_whole_space() {
  var memory = Memory.new(large_size)
  addresses = [0x4000, large_size - host_page_size]
  start = Clock.monotonic()
  for round in 0..1000 {
    for address in addresses {
      memory.map_at(address, host_page_size, read_write)
      memory.store8(address, 1)
    }

    memory.unmap(0, large_size)
    if Clock.monotonic() - start >= max_clearing_time {
      fail Wrong { what: "out of time in round {round}" }
    }
  }

  Console.print("clearing the space takes {Clock.monotonic() - start}")
  for address in addresses {
    _ = memory.load8(address) catch Fault { cause: :unmapped, .. } { continue }
    fail Wrong { what: "{address} is still mapped" }
  }
}

// An empty space that has had pages mapped all over it.
fn used_space(size: Size) -> Memory {
  var memory = Memory.new(size)
  for address in 0..size by size / 4096 { memory.map_at(address, 1, read_write) }
  memory.unmap(0, size)
  memory
}

fn make(edit memory: Memory, call: Call) {
  last = memory.size - host_page_size
  for address in [0, last] { memory.map_at(address, host_page_size, read_write) }
  match call {
    :unmap => memory.unmap(0, memory.size)
    :protect => memory.protect(0, memory.size, read_only) catch :not_mapped {}
    :remap => _ = memory.remap(0, memory.size, 1) catch :not_mapped {}
    :move_to_far_end => _ = memory.remap(0, host_page_size, host_page_size, :at(last))
    :map_too_much => _ = memory.map(memory.size, read_write) catch :no_room {}
    :report => _ = memory.report()
  }
}
