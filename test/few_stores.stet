// Loads from a page of zeros that has had eight stores should be about as fast as from one that has
// had thousands.

import smallpages { Memory, host_page_size, read_write }
import ./support/checks { Wrong }

const load_count = 100_000_000
const spacing = 64

// The two pages take turns, and a busy machine gets more runs in which to show its best.
const min_runs = 5
const max_runs = 25

fn main() {
  var memory = Memory.new()
  (light, heavy) = (map_table(edit memory, 8), map_table(edit memory, 4096))
  var light_best = 1h, heavy_best = 1h
  for run in 1..=max_runs {
    light_best = min(light_best, time_loads(memory, light))
    heavy_best = min(heavy_best, time_loads(memory, heavy))
    if run >= min_runs and light_best * 2 <= heavy_best * 3 { return }
  }

  fail Wrong { what: "the loads take {light_best} after 8 stores, and {heavy_best} after 4,096" }
}

// Maps a page whose words are 1 to 8.
fn map_table(edit memory: Memory, store_count: Int) -> Int {
  start = memory.map(host_page_size, read_write)
  for i in 0..store_count { memory.store32(start + i % 8 * spacing, u32(i % 8 + 1)) }
  start
}

fn time_loads(memory: Memory, start: Int) -> Duration {
  began = Clock.monotonic()
  var sum = 0
  for i in 0..load_count { sum += memory.load32(start + i % 8 * spacing) }
  if sum != 450_000_000 { fail Wrong { what: "the words add up to {sum}" } }
  Clock.monotonic() - began
}
