// Fills a 32-bit address space with a million mappings, and then unmaps every other one.

import smallpages { Memory, read_write, small_page_size }
import ./support/checks { Wrong }

fn main() {
  var memory = Memory.new()
  page_count = memory.size / small_page_size
  memory.map_at(0, 1, read_write)
  for _ in 1..page_count { _ = memory.map(1, read_write) }
  if not memory.report().losses.is_empty() { fail Wrong { what: "a full space isn't all fast" } }

  last_word = memory.size - 4
  memory.store32(last_word, 42)
  for page in 0..page_count by 2 { memory.unmap(page * small_page_size, 1) }
  if memory.load32(last_word) != 42 { fail Wrong { what: "the last page lost its bytes" } }
  if memory.report().losses.size != page_count / 2 {
    fail Wrong { what: "the report is incomplete" }
  }
}
