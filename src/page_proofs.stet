// Lemmas about where a small page's bytes are.

part of memory

// What the other calls claim of their neighbors, in these terms.
proof fn keeps_pages_outside(before: Memory, after: Memory, pages: Pages) {
  spec address = pages.first * 4096
  spec size = (pages.end - pages.first) * 4096

  require after.table.keeps_neighbors(before.table, address, size)
  require after.keeps_bytes_outside(before, address, size)

  claim every page: Int { is_in(pages, page) or after.keeps_page(before, page) }
}

// A page that isn't the program's own, and may not hold a store, has its file's bytes.
proof fn shows_its_file(memory: Memory, page: Int) {
  claim if not memory.is_own(page)
      and not (memory.host.has_had_store(page >> 2)
        and memory.page_at(page)?.contents is some(:sealed(_))) {
    memory.has_first_bytes(page)
  }
}

// A page of the program's own has its host page's bytes.
proof fn shows_its_host_page(memory: Memory, page: Int) {
  claim every at: PageOffset {
    if memory.is_own(page) {
      memory.page_byte(page, at) == memory.host.byte_at(page >> 2, place_of(page) * 4096 + at)
    }
  }

  claim if memory.is_own(page) and memory.is_settled() {
    memory.host.holding(page >> 2) is :zeros | :clean | :dirty
  }

  holds_part(memory, page >> 2, place_of(page))
}

// A page starts with the same bytes, whichever place it's put at.
proof fn starts_alike(memory: Memory, page: Int, at: PageOffset) {
  spec offset = place_of(page) * 4096 + at

  claim place_at(offset) == place_of(page)
  claim memory.page_byte(page, at) == memory.byte_at(page >> 2, offset)
  claim first_byte(memory.host, memory.page_at(page), at)
    == first_byte(memory.host, memory.table.group(page >> 2).small_page(place_at(offset)), offset)
}
