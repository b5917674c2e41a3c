// Moves pages to another address, one host page's parts at a time.

part of memory

// Moves mapped pages by `distance` small pages, to a range that's unmapped.
fn Memory.move_pages(edit self, pages: Pages, distance: Int) {
  successors = @add_successors(pages, distance)
  @gaps.occupy(pages.shifted(distance))

  // The two ranges may meet in one host page. Starting at that end lets its parts leave before
  // others arrive, so that it never takes memory just to hold both.
  var left = pages
  while left.count() > 0 {
    (next, rest) = if distance > 0 { left.split_off_last() } else { left.split_off_first() }
    @move_parts(next, distance, successors)
    left = rest
  }

  @gaps.release(pages)
}

// Makes a mapping for the pages that are about to move out of each old one.
fn Memory.add_successors(edit self, pages: Pages, distance: Int) -> Successors {
  var successors = Successors(), first = pages.first
  while first < pages.end {
    id = @table.mapping_of(first)
    var end = first + 1
    while end < pages.end and @table.mapping_of(end) == id { end += 1 }
    run = Pages { first, end }
    match successors.get(id) {
      some(successor) => @mappings.extend(successor, run.shifted(distance))
      none => successors[id] = @mappings.add_moved(id, run, distance)
    }

    first = end
  }

  successors
}

// Moves pages that lie in one host page. They may land in two.
fn Memory.move_parts(edit self, pages: Pages, distance: Int, successors: Successors) {
  from = pages.first_host_page()
  landed = pages.shifted(distance)

  // A change to no parts still tells the table of the stores that only the host has seen.
  if @host.is_dirty(from) { @change_group(from, 0, :unmap) }
  own = @table.group(from).own()
  moved = @table.group(from).moved(place_of(distance), successors)
  for to in landed.first_host_page()..landed.end_host_page() {
    @change_group(to, landed.places_in(to), :receive(moved))
  }

  // The parts that show a file have its bytes by now, but the program's own are zeros.
  if own == all_places and pages.count() == parts_per_host_page and place_of(distance) == 0 {
    @swap_host_pages(from, landed.first_host_page())
  } else {
    for page in pages.first..pages.end {
      if has_place(own, place_of(page)) { @copy_page(page, page + distance) }
    }
  }

  @change_group(from, pages.places_in(from), :unmap)
}

// Trades the bytes of two host pages that are all the program's own.
fn Memory.swap_host_pages(edit self, from: Int, to: Int) {
  @host.swap_frames(from, to)
  @note_rights_again(to)
}

// Copies a small page of the program's own over one that's all zeros.
fn Memory.copy_page(edit self, from: Int, to: Int) {
  // Zeros are skipped even if they had memory, or each awkward move would spread a store's frame.
  if @host.has_zeros(from * small_page_size, small_page_size) { return }

  // The two may be in one frame, so the bytes go by way of a buffer.
  var bytes = [u8(0); small_page_size]
  @host.read(from * small_page_size, edit bytes)
  @host.fill(to * small_page_size, bytes)
  @note_rights_again(to / parts_per_host_page)
}
