// Adds and closes a file for each of many jobs, which should take little memory and little time.

import smallpages { FileMode, Memory, Source, host_page_size, read_write }
import unix

const mebibyte = 1 << 20
const max_peak = 50_000_000
const max_time = 2s

type Order = unmapped_first | closed_first

data Wrong { what: Text }

fn main() {
  for mode in FileMode.all {
    for order in Order.all {
      run_jobs(mode, order)
      check_peak("{mode} files, {order}")
    }
  }

  time = close_empty_files(100_000)
  if time >= max_time { fail Wrong { what: "the empty files take {time}" } }
  Console.print("the empty files take {time}")

  // These would pass the limit if each left even 16 bytes behind.
  _ = close_empty_files(4_000_000)
  check_peak("empty files")
}

fn run_jobs(mode: FileMode, order: Order) {
  var memory = Memory.new(), total = 0
  for job in 0..2000 {
    file = memory.add_file(List.filled(mebibyte, u8(job % 256)), mode)
    source: Source = if mode is :sealed { :private(file, 0) } else { :shared(file, 0) }
    address = memory.map(mebibyte, read_write, source)
    if order is :closed_first { memory.close_file(file) }
    total += memory.load8(address + mebibyte - 1)
    memory.unmap(address, mebibyte)
    if order is :unmapped_first { memory.close_file(file) }
  }

  if total != 250_008 { fail Wrong { what: "the loads add up to {total}" } }
}

fn close_empty_files(count: Int) -> Duration {
  start = Clock.monotonic()
  var memory = Memory.new()
  for _ in 0..10_000 { _ = memory.map(host_page_size, read_write) }
  for _ in 0..count {
    file = memory.add_file([], :writable)
    memory.resize_file(file, 1 << 30)
    memory.close_file(file)
  }

  Clock.monotonic() - start
}

fn check_peak(title: Str) {
  :ok(_, _, peak) = Process.resource_usage() else fail Wrong { what: "the peak isn't known" }
  if peak >= max_peak { fail Wrong { what: "{title}: {peak} bytes" } }
  Console.print("{title}: {peak} bytes")
}
