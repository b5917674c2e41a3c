// Adds and closes a file for each of many jobs, which should take little memory and little time.

import smallpages { FileMode, Memory, Source, host_page_size, read_write }
import ./support/checks { Wrong, add_holes, check_peak, check_time }

const mebibyte = 1 << 20
const max_peak = 50_000_000
const max_time = 2s

type Order = unmapped_first | closed_first

fn main() {
  for mode in FileMode.all {
    for order in Order.all {
      run_jobs(mode, order)
      check_peak("{mode} files, {order}", max_peak)
    }
  }

  check_time("closing empty files", max_time, max_runs: 1, () => close_empty_files(100_000))

  // These would pass the limit if each left even 16 bytes behind.
  close_empty_files(4_000_000)
  check_peak("empty files", max_peak)
}

fn run_jobs(mode: FileMode, order: Order) {
  var memory = Memory.new(), total = 0
  for job in 0..2000 {
    file = memory.add_file(List.filled(mebibyte, u8(job % 256)), mode)
    source: Source = if mode is :sealed { :private(file, 0) } else { :shared(file, 0) }
    address = memory.map(mebibyte, read_write, source)
    if order is :closed_first { memory.close_file(file) }
    total += memory.load8(address + mebibyte - 1)
    memory.unmap(address, mebibyte)
    if order is :unmapped_first { memory.close_file(file) }
  }

  if total != 250_008 { fail Wrong { what: "the loads add up to {total}" } }
}

fn close_empty_files(count: Int) {
  var memory = Memory.new()
  for _ in 0..10_000 { _ = memory.map(host_page_size, read_write) }
  for _ in 0..count { memory.close_file(add_holes(edit memory, 1 << 30)) }
}
