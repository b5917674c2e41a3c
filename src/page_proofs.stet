// Lemmas about where a small page's bytes are.

part of memory

// A page that isn't the program's own, and may not hold a store, has its file's bytes.
proof fn shows_its_file(memory: Memory, page: Int) {
  claim if not memory.is_own(page)
      and not (memory.host.has_had_store(page >> 2)
        and memory.page_at(page)?.contents is some(:sealed(_))) {
    memory.has_first_bytes(page)
  }
}

// A page of the program's own has its host page's bytes.
proof fn shows_its_host_page(memory: Memory, page: Int) {
  claim every at: PageOffset {
    if memory.is_own(page) {
      memory.page_byte(page, at) == memory.host.byte_at(page >> 2, place_of(page) * 4096 + at)
    }
  }

  claim if memory.is_own(page) and memory.is_settled() {
    memory.host.holding(page >> 2) is :zeros | :clean | :dirty
  }

  holds_part(memory, page >> 2, place_of(page))
}

// A page starts with the same bytes, whichever place it's put at.
proof fn starts_alike(memory: Memory, page: Int, at: PageOffset) {
  spec offset = place_of(page) * 4096 + at

  claim place_at(offset) == place_of(page)
  claim memory.page_byte(page, at) == memory.byte_at(page >> 2, offset)
  claim first_byte(memory.host, memory.page_at(page), at)
    == first_byte(memory.host, memory.table.group(page >> 2).small_page(place_at(offset)), offset)
}

// Puts what settling a host page does to its bytes in terms of small pages.
proof fn replaces_bytes(before: Memory, after: Memory, host_page: Int, replaced: Places) {
  require every other: Int, offset: Offset {
    if other != host_page or not has_place(replaced, place_at(offset)) {
      after.byte_at(other, offset) == before.byte_at(other, offset)
    } else if after.table.group(other).small_page(place_at(offset))?.contents is some(:own) {
      after.byte_at(other, offset) == 0
    }
  }

  require every offset: Offset {
    if has_place(replaced, place_at(offset))
        and after.table.group(host_page).small_page(place_at(offset))?.contents
          is some(:sealed(page)) {
      after.byte_at(host_page, offset) == after.host.file_byte(page.file, page.index, offset)
    }
  }

  claim every page: Int {
    if is_among(host_page, replaced, page) {
      after.has_first_bytes(page)
    } else {
      after.has_bytes_of(before, page, page)
    }
  }

  prove every page: Int, at: PageOffset {
    is_among(host_page, replaced, page) or after.page_byte(page, at) == before.page_byte(page, at)
  }

  prove every page: Int, at: PageOffset {
    if is_among(host_page, replaced, page) {
      after.page_byte(page, at) == first_byte(after.host, after.page_at(page), at)
    }
  } by {
    starts_alike(after, page, at)
  }
}
