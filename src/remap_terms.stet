// The terms that a remap's claims are written in. A move changes a page's place in its host page,
// so these go by the numbers of small pages.

part of memory

// Where a byte is in its small page.
type PageOffset = Int where 0 <= it < small_page_size

spec fn Memory.page_at(self, page: Int) -> SmallPage? {
  opaque

  @table.group(page >> 2).small_page(place_of(page))
}

spec fn Memory.page_byte(self, page: Int, at: PageOffset) -> u8? {
  opaque

  @byte_at(page >> 2, place_of(page) * 4096 + at)
}

// The refusal that a remap's arguments call for, whatever is mapped.
spec fn Memory.refusal_for_arguments(
  self,
  address: Int,
  old_size: Int,
  new_size: Int,
  placement: Placement,
) -> Refusal? {
  if address % 4096 != 0 or (placement is :at(given) and given % 4096 != 0) { return :misaligned }
  if old_size <= 0 or new_size <= 0 { return :bad_size }
  if not @has_range(address, old_size) { return :out_of_range }
  :at(target) = placement else return none
  if not @has_range(target, new_size) { return :out_of_range }
  if target < address + old_size and address < target + new_size { :overlapping } else { none }
}

spec fn suits_placement(chosen: Int, address: Int, placement: Placement) -> Bool {
  match placement {
    :in_place => chosen == address
    :anywhere => chosen % 4096 == 0
    :at(given) => chosen == given
  }
}

spec fn pages_of(address: Int, size: Int) -> Pages {
  Pages { first: address / 4096, end: address / 4096 + size.ceil_div(4096) }
}

// The new range begins with the old one's pages, and any others continue the last of those. What's
// left of the old range is unmapped, and no other page has changed.
spec fn Memory.has_remapped(self, before: Memory, from: Pages, to: Pages) -> Bool {
  every page: Int {
    was_at = page - to.first + from.first
    if not is_in(to, page) {
      if is_in(from, page) { @page_at(page) is none } else { @keeps_page(before, page) }
    } else if was_at < from.end {
      @has_moved_page(before, was_at, page)
    } else {
      @continues(page, before.page_at(from.end - 1), was_at - from.end + 1)
    }
  }
}

// A page has the entry in the table that it had, and the bytes.
spec fn Memory.keeps_page(self, before: Memory, page: Int) -> Bool {
  is_kept(before.page_at(page), @page_at(page)) and @has_bytes_of(before, page, page)
}

// The page at `to` is the one that was at `from`, though it may belong to another mapping.
spec fn Memory.has_moved_page(self, before: Memory, from: Int, to: Int) -> Bool {
  is_moved(before.page_at(from), @page_at(to)) and @has_bytes_of(before, from, to)
}

// Some pages have moved, their old addresses are unmapped, and no page has changed but those that
// they replaced.
spec fn Memory.has_moved(self, before: Memory, pages: Pages, distance: Int) -> Bool {
  every page: Int {
    if is_in(pages, page) {
      @has_moved_page(before, page, page + distance) and @page_at(page) is none
    } else {
      is_in(pages, page - distance) or @keeps_page(before, page)
    }
  }
}

spec fn Memory.has_bytes_of(self, before: Memory, from: Int, to: Int) -> Bool {
  every at: PageOffset { @page_byte(to, at) == before.page_byte(from, at) }
}

// A page has the bytes that it would if it had just been mapped.
spec fn Memory.has_first_bytes(self, page: Int) -> Bool {
  every at: PageOffset {
    @page_byte(page, at) == first_byte(@host, @page_at(page), at)
  }
}

spec fn first_byte(host: Host, page: SmallPage?, offset: Offset) -> u8? {
  match page?.contents {
    some(:own) => 0
    some(:sealed(shown) | :file(shown, _)) => host.file_byte(shown.file, shown.index, offset)
    some(:past_end) | none => none
  }
}

spec fn Memory.is_own(self, page: Int) -> Bool { @page_at(page)?.contents is some(:own) }

spec fn Memory.is_blank(self, page: Int) -> Bool {
  @is_own(page) and every at: PageOffset { @page_byte(page, at) == 0 }
}

// The bytes of the `own` places among some pages are `distance` pages further on. The table is as
// it was, and so are the bytes of all but those two sets of pages.
spec fn Memory.has_carried(self, before: Memory, pages: Pages, distance: Int, own: Places) -> Bool {
  every page: Int {
    @page_at(page) == before.page_at(page)
      and if is_in(pages, page) and has_place(own, place_of(page)) {
        @has_bytes_of(before, page, page + distance)
      } else {
        (is_in(pages, page - distance) and has_place(own, place_of(page - distance)))
          or @has_bytes_of(before, page, page)
      }
  }
}

// A page is as a new mapping would have it, `count` pages after `last`. It has the same protection,
// and is either zeros, or the page that far on in the same file, with the same sharing.
spec fn Memory.continues(self, page: Int, last: SmallPage?, count: Int) -> Bool {
  opaque

  mapped = last else return false
  from = mapped.mapped_from
  source: PageSource = if mapped.is_shared { :shared(from) } else { :private(from) }
  @is_new_page(@page_at(page), mapped.protection, source, count)
    or (@is_new_page(@page_at(page), mapped.protection, :zeros, count) and @is_blank(page))
}

// What each step of a remap keeps: the address space is settled, no file has changed, and the
// copies are true if they were.
spec fn Memory.stays_sound(self, before: Memory) -> Bool {
  @is_settled()
    and @host.keeps_file_bytes(before.host)
    and (@has_true_copies() or not before.has_true_copies())
}

spec fn is_in(pages: Pages, page: Int) -> Bool { pages.first <= page < pages.end }

// The pages are in the largest address space that there can be.
spec fn is_addressable(pages: Pages) -> Bool { 0 <= pages.first <= pages.end <= 1 << 44 }

// Some pages can move this far without landing on any of their own addresses.
spec fn can_move(pages: Pages, distance: Int) -> Bool {
  is_addressable(pages)
    and 0 <= pages.first + distance
    and pages.end + distance <= 1 << 44
    and (pages.end <= pages.first + distance or pages.end + distance <= pages.first)
}

// They also lie in one host page.
spec fn is_one_step(pages: Pages, distance: Int) -> Bool {
  can_move(pages, distance)
    and pages.first < pages.end
    and (pages.first >> 2) == ((pages.end - 1) >> 2)
}
