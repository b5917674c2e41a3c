// The terms that say what a small page has, and that it's unchanged. They go by the numbers of
// small pages, since that's what the program sees, and a move changes a page's place in its host
// page.

part of memory

// Where a byte is in its small page.
type PageOffset = Int where 0 <= it < small_page_size

spec fn is_in(pages: Pages, page: Int) -> Bool { pages.first <= page < pages.end }

spec fn touches(pages: Pages, host_page: Int) -> Bool {
  pages.first / 4 <= host_page < pages.end.ceil_div(4)
}

// A page is at one of these places in this host page.
spec fn is_among(host_page: Int, places: Places, page: Int) -> Bool {
  (page >> 2) == host_page and has_place(places, place_of(page))
}

// The pages that a range touches, if its address is a multiple of 4 KiB.
spec fn pages_of(address: Int, size: Int) -> Pages {
  Pages { first: address / 4096, end: address / 4096 + size.ceil_div(4096) }
}

// The pages are in the largest address space that there can be.
spec fn is_addressable(pages: Pages) -> Bool { 0 <= pages.first <= pages.end <= 1 << 44 }

// This is the table's `get`, but opaque, so that a proof which only carries pages about doesn't
// unpack their bits. The proofs of accesses need those bits, so they use `get` itself.
spec fn Memory.page_at(self, page: Int) -> SmallPage? {
  opaque

  @table.group(page >> 2).small_page(place_of(page))
}

// A byte of the program's memory, or none if its page has no bytes.
spec fn Memory.page_byte(self, page: Int, at: PageOffset) -> u8? {
  opaque

  @byte_at(page >> 2, place_of(page) * 4096 + at)
}

spec fn Memory.is_own(self, page: Int) -> Bool { @page_at(page)?.contents is some(:own) }

spec fn Memory.is_blank(self, page: Int) -> Bool {
  @is_own(page) and every at: PageOffset { @page_byte(page, at) == 0 }
}

spec fn Memory.are_blank(self, pages: Pages) -> Bool {
  every page: Int {
    if is_in(pages, page) { @is_blank(page) }
  }
}

// A page has the bytes that it would if it had just been mapped.
spec fn Memory.has_first_bytes(self, page: Int) -> Bool {
  every at: PageOffset {
    @page_byte(page, at) == first_byte(@host, @page_at(page), at)
  }
}

spec fn first_byte(host: Host, page: SmallPage?, offset: Offset) -> u8? {
  match page?.contents {
    some(:own) => 0
    some(:sealed(shown) | :file(shown, _)) => host.file_byte(shown.file, shown.index, offset)
    some(:past_end) | none => none
  }
}

spec fn Memory.has_bytes_of(self, before: Memory, from: Int, to: Int) -> Bool {
  every at: PageOffset { @page_byte(to, at) == before.page_byte(from, at) }
}

// A page has the entry in the table that it had, and the bytes.
spec fn Memory.keeps_page(self, before: Memory, page: Int) -> Bool {
  is_kept(before.page_at(page), @page_at(page)) and @has_bytes_of(before, page, page)
}

// Each page outside a run is kept, and one in a host page that the run doesn't touch has exactly
// the entry that it had. The bytes only count if the address space was settled, as it is between
// calls.
spec fn Memory.keeps_pages_outside(self, before: Memory, pages: Pages) -> Bool {
  has_entries = every page: Int {
    (was, now) = (before.page_at(page), @page_at(page))
    is_in(pages, page) or now == was or (touches(pages, page >> 2) and is_kept(was, now))
  }

  has_bytes = every page: Int { is_in(pages, page) or @has_bytes_of(before, page, page) }
  has_entries and (has_bytes or not before.is_settled())
}

spec fn Memory.keeps_every_byte(self, before: Memory) -> Bool {
  every page: Int { @has_bytes_of(before, page, page) }
}
