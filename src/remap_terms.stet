// The terms that a remap's claims are written in.

part of memory

// The refusal that a remap's arguments call for, whatever is mapped.
spec fn Memory.refusal_for_arguments(
  self,
  address: Int,
  old_size: Int,
  new_size: Int,
  placement: Placement,
) -> Refusal? {
  if address % 4096 != 0 or (placement is :at(given) and given % 4096 != 0) { return :misaligned }
  if old_size <= 0 or new_size <= 0 { return :bad_size }
  if not @has_range(address, old_size) { return :out_of_range }
  :at(target) = placement else return none
  if not @has_range(target, new_size) { return :out_of_range }
  if target < address + old_size and address < target + new_size { :overlapping } else { none }
}

spec fn suits_placement(chosen: Int, address: Int, placement: Placement) -> Bool {
  match placement {
    :in_place => chosen == address
    :anywhere => chosen % 4096 == 0
    :at(given) => chosen == given
  }
}

// The new range begins with the old one's pages, and any others continue the last of those. What's
// left of the old range is unmapped, and no other page has changed.
spec fn Memory.has_remapped(self, before: Memory, from: Pages, to: Pages) -> Bool {
  every page: Int {
    was_at = page - to.first + from.first
    if not is_in(to, page) {
      if is_in(from, page) { @page_at(page) is none } else { @keeps_page(before, page) }
    } else if was_at < from.end {
      @has_moved_page(before, was_at, page)
    } else {
      @continues(page, before.page_at(from.end - 1), was_at - from.end + 1)
    }
  }
}

// The page at `to` is the one that was at `from`, though it may belong to another mapping.
spec fn Memory.has_moved_page(self, before: Memory, from: Int, to: Int) -> Bool {
  is_moved(before.page_at(from), @page_at(to)) and @has_bytes_of(before, from, to)
}

// Some pages have moved, their old addresses are unmapped, and no page has changed but those that
// they replaced.
spec fn Memory.has_moved(self, before: Memory, pages: Pages, distance: Int) -> Bool {
  every page: Int {
    if is_in(pages, page) {
      @has_moved_page(before, page, page + distance) and @page_at(page) is none
    } else {
      is_in(pages, page - distance) or @keeps_page(before, page)
    }
  }
}

// The bytes of the `own` places among some pages are `distance` pages further on. The table is as
// it was, and so are the bytes of all but those two sets of pages.
spec fn Memory.has_carried(self, before: Memory, pages: Pages, distance: Int, own: Places) -> Bool {
  every page: Int {
    @page_at(page) == before.page_at(page)
      and if is_in(pages, page) and has_place(own, place_of(page)) {
        @has_bytes_of(before, page, page + distance)
      } else {
        (is_in(pages, page - distance) and has_place(own, place_of(page - distance)))
          or @has_bytes_of(before, page, page)
      }
  }
}

// A page is as a new mapping would have it, `count` pages after `last`. It has the same protection,
// and is either zeros, or the page that far on in the same file, with the same sharing.
spec fn Memory.continues(self, page: Int, last: SmallPage?, count: Int) -> Bool {
  opaque

  mapped = last else return false
  from = mapped.mapped_from
  source: PageSource = if mapped.is_shared { :shared(from) } else { :private(from) }
  @is_new_page(@page_at(page), mapped.protection, source, count)
    or (@is_new_page(@page_at(page), mapped.protection, :zeros, count) and @is_blank(page))
}

// Some pages can move this far without landing on any of their own addresses.
spec fn can_move(pages: Pages, distance: Int) -> Bool {
  is_addressable(pages)
    and 0 <= pages.first + distance
    and pages.end + distance <= 1 << 44
    and (pages.end <= pages.first + distance or pages.end + distance <= pages.first)
}

// They also lie in one host page.
spec fn is_one_step(pages: Pages, distance: Int) -> Bool {
  can_move(pages, distance)
    and pages.first < pages.end
    and (pages.first >> 2) == ((pages.end - 1) >> 2)
}
