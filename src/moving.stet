// Moves pages to another address, one host page's parts at a time.

part of memory

// Moves mapped pages by `distance` small pages, to a range that's unmapped.
fn Memory.move_pages(edit self, pages: Pages, distance: Int) {
  proved require can_move(pages, distance)
  claim if (old self).is_settled() {
    @stays_sound(old self) and @has_moved(old self, pages, distance)
  }

  successors = @add_successors(pages, distance)
  @gaps.occupy(pages.shifted(distance))

  // The two ranges may meet in one host page. Starting at that end lets its parts leave before
  // others arrive, so that it never takes memory just to hold both.
  var left = pages
  while left.count() > 0 {
    invariant pages.first <= left.first <= left.end <= pages.end
    invariant if distance > 0 { left.first == pages.first } else { left.end == pages.end }
    invariant if (old self).is_settled() {
      done = if distance > 0 {
        Pages { first: left.end, end: pages.end }
      } else {
        Pages { first: pages.first, end: left.first }
      }

      @stays_sound(old self) and @has_moved(old self, done, distance)
    }

    (next, rest) = if distance > 0 { left.split_off_last() } else { left.split_off_first() }
    @move_parts(next, distance, successors)
    left = rest
  }

  @gaps.release(pages)
}

// Makes a mapping for the pages that are about to move out of each old one.
fn Memory.add_successors(edit self, pages: Pages, distance: Int) -> Successors {
  var successors = Successors(), first = pages.first
  while first < pages.end {
    id = @table.mapping_of(first)
    var end = first + 1
    while end < pages.end and @table.mapping_of(end) == id { end += 1 }
    run = Pages { first, end }
    match successors.get(id) {
      some(successor) => @mappings.extend(successor, run.shifted(distance))
      none => successors[id] = @mappings.add_moved(id, run, distance)
    }

    first = end
  }

  successors
}

// Moves pages that lie in one host page. They may land in two.
fn Memory.move_parts(edit self, pages: Pages, distance: Int, successors: Successors) {
  proved require is_one_step(pages, distance)
  claim if (old self).is_settled() {
    @stays_sound(old self) and @has_moved(old self, pages, distance)
  }

  from = pages.first_host_page()
  @learn_of_stores(from)
  spec known = self
  own = @table.group(from).own()
  moved = @table.group(from).moved(place_of(distance), successors)
  proof describes_moved(self, moved, pages, distance)
  @replace_pages(pages.shifted(distance), :receive(moved))

  // The parts that show a file have its bytes by now, but the program's own are zeros.
  prove every page: Int {
    if (old self).is_settled() and is_in(pages, page) {
      if known.is_own(page) {
        @is_own(page) and @is_blank(page + distance)
      } else {
        @has_bytes_of(known, page, page + distance)
      }
    }
  } by {
    follows_alike(known, self, page, page + distance)
  }

  spec received = self
  @carry_bytes(pages, distance, own)
  proof if (old self).is_settled() {
    arrives(old self, known, received, self, pages, distance, own)
  }

  spec arrived = self
  @replace_pages(pages, :unmap)

  // Unmapping the old pages leaves the new ones alone, even in the same host page.
  prove every page: Int {
    if (old self).is_settled() and is_in(pages, page) {
      @has_moved_page(old self, page, page + distance)
    }
  } by {
    prove @keeps_page(arrived, page + distance)
      and arrived.has_moved_page(old self, page, page + distance)
  }
}

// Has some pages receive other parts, or unmaps them. It leaves the gaps to its caller.
inline fn Memory.replace_pages(edit self, pages: Pages, change: Change) {
  proved require is_addressable(pages) and change is :receive(_) | :unmap
  claim if (old self).is_settled() { @stays_sound(old self) }
  claim every page: Int {
    if is_in(pages, page) { @page_at(page) == change.applied_to(none, place_of(page)) }
  }

  claim every page: Int {
    if (old self).is_settled() {
      if is_in(pages, page) { @has_first_bytes(page) } else { @keeps_page(old self, page) }
    }
  }

  for host_page in pages.first_host_page()..pages.end_host_page() {
    invariant if (old self).is_settled() { @stays_sound(old self) }
    invariant every page: Int {
      if is_in(pages, page) and (page >> 2) < host_page {
        @page_at(page) == change.applied_to(none, place_of(page))
      }
    }

    invariant every page: Int {
      if (old self).is_settled() {
        if is_in(pages, page) and (page >> 2) < host_page {
          @has_first_bytes(page)
        } else {
          @keeps_page(old self, page)
        }
      }
    }

    @change_group(host_page, pages.places_in(host_page), change)
  }
}

// Takes the bytes of the `own` places among some pages to where those have landed as zeros. The old
// pages may be left with any bytes.
inline fn Memory.carry_bytes(edit self, pages: Pages, distance: Int, own: Places) {
  spec is_ready = (old self).is_settled() and every page: Int {
    if is_in(pages, page) and has_place(own, place_of(page)) {
      (old self).is_own(page) and (old self).is_blank(page + distance)
    }
  }

  proved require is_one_step(pages, distance)
  claim if is_ready {
    @stays_sound(old self) and @has_carried(old self, pages, distance, own)
  }

  if own == all_places and pages.count() == parts_per_host_page and place_of(distance) == 0 {
    @swap_host_pages(pages.first_host_page(), pages.shifted(distance).first_host_page())
    return
  }

  for page in pages.first..pages.end {
    invariant if is_ready { @stays_sound(old self) }
    invariant every other: Int { @page_at(other) == (old self).page_at(other) }
    invariant every other: Int {
      from = other - distance
      if is_ready {
        is_done = pages.first <= from < page and has_place(own, place_of(from))
        if is_done {
          @has_bytes_of(old self, from, other)
        } else {
          @has_bytes_of(old self, other, other)
        }
      }
    }

    if has_place(own, place_of(page)) { @copy_page(page, page + distance) }
  }
}

// Trades the bytes of two host pages that are all the program's own. The first is about to go.
fn Memory.swap_host_pages(edit self, from: Int, to: Int) {
  spec is_ready = (old self).is_settled() and every page: Int {
    if (page >> 2) == from or (page >> 2) == to { (old self).is_own(page) }
  }

  proved require 0 <= from <= 1 << 44 and 0 <= to <= 1 << 44
  claim if is_ready { @stays_sound(old self) }
  claim every page: Int { @page_at(page) == (old self).page_at(page) }
  claim every page: Int {
    if is_ready and (page >> 2) == from {
      @has_bytes_of(old self, page, page + 4 * (to - from))
    } else if is_ready and (page >> 2) != to {
      @has_bytes_of(old self, page, page)
    }
  }

  proof shows_its_host_page(self, from * 4)
  proof shows_its_host_page(self, to * 4)
  @host.swap_frames(from, to)
  prove every other: Int {
    if is_ready {
      @is_settled_at(other) and (@has_true_copy_at(other, 0) or not (old self).has_true_copies())
    }
  } by {
    if other == from or other == to {
      takes_any_own_frame(old self, self, other)
    } else {
      stays_true(old @host, @host, other, @table.parts_of(other))
    }
  }

  prove every page: Int {
    if is_ready and (page >> 2) == from { @has_bytes_of(old self, page, page + 4 * (to - from)) }
  } by {
    shows_its_host_page(old self, page)
    shows_its_host_page(self, page + 4 * (to - from))
    prove (old self).is_own(page + 4 * (to - from))
  }

  prove every page: Int {
    if (page >> 2) != from and (page >> 2) != to { @has_bytes_of(old self, page, page) }
  }

  @note_rights_again(to)
}

// Copies a small page of the program's own over one that's all zeros.
fn Memory.copy_page(edit self, from: Int, to: Int) {
  spec is_ready = (old self).is_settled() and (old self).is_own(from) and (old self).is_blank(to)

  proved require 0 <= from and 0 <= to
  claim if is_ready { @stays_sound(old self) and @has_bytes_of(old self, from, to) }
  claim every page: Int { @page_at(page) == (old self).page_at(page) }
  claim every page: Int {
    if is_ready and page != to { @has_bytes_of(old self, page, page) }
  }

  proof shows_its_host_page(self, from)
  proof shows_its_host_page(self, to)

  // Zeros are skipped even if they had memory, or each awkward move would spread a store's frame.
  if @host.has_zeros(from * small_page_size, small_page_size) { return }

  // The two may be in one frame, so the bytes go by way of a buffer.
  var bytes = [u8(0); small_page_size]
  @host.read(from * small_page_size, edit bytes)
  @host.fill(to * small_page_size, bytes)
  proof shows_its_host_page(self, to)
  proof if is_ready { fills_own_page(old self, self, to) }
  prove if is_ready { @has_bytes_of(old self, from, to) }
  @note_rights_again(to / parts_per_host_page)
}
