// The terms that say what a small page has, and that it's unchanged.

part of memory

// Where a byte is in its small page.
type PageOffset = Int where 0 <= it < small_page_size

spec fn is_in(pages: Pages, page: Int) -> Bool { pages.first <= page < pages.end }

spec fn touches(pages: Pages, host_page: Int) -> Bool {
  pages.first / 4 <= host_page < pages.end.ceil_div(4)
}

spec fn pages_of(address: Int, size: Int) -> Pages {
  Pages { first: address / 4096, end: address / 4096 + size.ceil_div(4096) }
}

// The pages are in the largest address space that there can be.
spec fn is_addressable(pages: Pages) -> Bool { 0 <= pages.first <= pages.end <= 1 << 44 }

spec fn Memory.page_at(self, page: Int) -> SmallPage? {
  opaque

  @table.group(page >> 2).small_page(place_of(page))
}

spec fn Memory.page_byte(self, page: Int, at: PageOffset) -> u8? {
  opaque

  @byte_at(page >> 2, place_of(page) * 4096 + at)
}

spec fn Memory.is_own(self, page: Int) -> Bool { @page_at(page)?.contents is some(:own) }

spec fn Memory.is_blank(self, page: Int) -> Bool {
  @is_own(page) and every at: PageOffset { @page_byte(page, at) == 0 }
}

// The small pages that start in a range are all zeros.
spec fn Memory.has_zeros(self, start: Int, end: Int) -> Bool {
  every host_page: Int, offset: Offset {
    if start <= (host_page * 4 + place_at(offset)) * 4096 < end { @byte_at(host_page, offset) == 0 }
  }
}

// A page has the bytes that it would if it had just been mapped.
spec fn Memory.has_first_bytes(self, page: Int) -> Bool {
  every at: PageOffset {
    @page_byte(page, at) == first_byte(@host, @page_at(page), at)
  }
}

spec fn first_byte(host: Host, page: SmallPage?, offset: Offset) -> u8? {
  match page?.contents {
    some(:own) => 0
    some(:sealed(shown) | :file(shown, _)) => host.file_byte(shown.file, shown.index, offset)
    some(:past_end) | none => none
  }
}

spec fn Memory.has_bytes_of(self, before: Memory, from: Int, to: Int) -> Bool {
  every at: PageOffset { @page_byte(to, at) == before.page_byte(from, at) }
}

// A page has the entry in the table that it had, and the bytes.
spec fn Memory.keeps_page(self, before: Memory, page: Int) -> Bool {
  is_kept(before.page_at(page), @page_at(page)) and @has_bytes_of(before, page, page)
}

// Every small page that a range doesn't touch has the bytes that it had, and so does every file.
spec fn Memory.keeps_bytes_outside(self, before: Memory, address: Int, size: Int) -> Bool {
  @host.keeps_file_bytes(before.host) and @shows_same_bytes_outside(before, address, size)
}

// The same, except that a closed file may have gone with its last page.
spec fn Memory.keeps_used_bytes_outside(self, before: Memory, address: Int, size: Int) -> Bool {
  @keeps_files_in_use(before) and @shows_same_bytes_outside(before, address, size)
}

spec fn Memory.shows_same_bytes_outside(self, before: Memory, address: Int, size: Int) -> Bool {
  every host_page: Int, offset: Offset {
    address <= (host_page * 4 + place_at(offset)) * 4096 < address + size
      or @byte_at(host_page, offset) == before.byte_at(host_page, offset)
  }
}
