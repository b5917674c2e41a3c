// Maps an empty file of 2 GiB and uses little of it, which should take little memory.

import smallpages { FileId, Loss, Memory, Source, host_page_size, read_write, small_page_size }
import ./support/checks { Wrong, check_peak }

const start = 0x4000
const file_size = 2 << 30
const spacing = 2 << 20
const max_peak = 100_000_000

type Sharing = shared | private
type Order = grown_first | mapped_first

fn main() {
  for sharing in Sharing.all {
    for order in Order.all {
      use_scratch_file(sharing, order)
      check_peak("{sharing} and {order}", max_peak)
    }
  }
}

fn use_scratch_file(sharing: Sharing, order: Order) {
  var memory = Memory.new()
  file = memory.add_file([], :writable)
  source: Source = if sharing is :shared { :shared(file, 0) } else { :private(file, 0) }
  if order is :grown_first { memory.resize_file(file, file_size) }
  memory.map_at(start, file_size, read_write, source, "scratch")
  if order is :mapped_first { memory.resize_file(file, file_size) }

  for at in 0..file_size by host_page_size {
    if memory.load8(start + at) != 0 { fail Wrong { what: "the hole at {at} isn't zeros" } }
  }

  for at in 0..file_size by spacing { memory.store8(start + at, 1) }
  for at in 0..file_size by spacing {
    if memory.load16(start + at) != 1 { fail Wrong { what: "the store at {at} is lost" } }
    if pair_in_file(memory, file, at) != [u8(Int(sharing is :shared)), 0] {
      fail Wrong { what: "the file has the wrong bytes at {at}" }
    }
  }

  for at in 0..file_size by small_page_size {
    is_copy = sharing is :private and at % spacing < host_page_size
    if memory.is_straight_through(start + at) == is_copy or not memory.is_fast(start + at, :load) {
      fail Wrong { what: "the page at {at} isn't served as it should be" }
    }
  }

  if memory.report().losses != expected_losses(sharing) {
    fail Wrong { what: "the report is {memory.report()}" }
  }
}

fn pair_in_file(memory: Memory, file: FileId, offset: Size) -> [u8; 2] {
  var pair = [u8(0xee); 2]
  _ = memory.read_file(file, offset, edit pair)
  pair
}

fn expected_losses(sharing: Sharing) -> List<Loss> {
  if sharing is :shared { return [] }
  [
    Loss {
      name: "scratch",
      mapped_at: start,
      first_checked: start,
      page_count: file_size / small_page_size,
      accesses: [:store],
      reason: :copy_on_write,
    },
  ]
}
