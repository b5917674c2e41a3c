// Maps a sealed file of 64 MiB one small page at a time, in a random order.

import random
import smallpages { Memory, read_write, small_page_size }
import ./support/checks { Wrong }

const file_size = 64 << 20

fn main() {
  var memory = Memory.new()
  var rng = random.new(1)
  contents = rng.bytes(file_size)
  file = memory.add_file(contents, :sealed)

  var offsets = List.filled_by(file_size / small_page_size, page => page * small_page_size)
  rng.shuffle(edit offsets)
  for at in offsets {
    memory.map_at(at, small_page_size, read_write, :private(file, at))
  }

  for at in offsets {
    if not memory.is_straight_through(at) { fail Wrong { what: "the page at {at} is a copy" } }
    if memory.load8(at) != contents[at] { fail Wrong { what: "the byte at {at} isn't the file's" } }
  }

  if not memory.report().losses.is_empty() { fail Wrong { what: "the file isn't all fast" } }
}
