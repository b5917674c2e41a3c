// Lemmas about the steps of a remap.

part of memory

// A host page that's all the program's own stays settled, whichever of its own frames it's given.
proof fn takes_any_own_frame(before: Memory, after: Memory, host_page: Int) {
  require 0 <= host_page <= 1 << 44
  require before.is_settled_at(host_page), identical(after, Memory { ..before, host: after.host })
  require every page: Int {
    if (page >> 2) == host_page { before.is_own(page) }
  }

  require after.host.keeps_rights_at(before.host, host_page)
  require after.host.holding(host_page) is :zeros | :clean | :dirty

  claim after.is_settled_at(host_page) and after.has_true_copy_at(host_page, 0)

  spec parts = before.table.parts_of(host_page)
  prove every place: Place { parts[place]?.contents is some(:own) } by {
    prove before.is_own(host_page * 4 + place)
  }

  still_serves(before.host.entry(host_page), after.host.entry(host_page), parts)
}

// Filling one page of the program's own changes no other.
proof fn fills_own_page(before: Memory, after: Memory, page: Int) {
  spec host_page = page >> 2

  require before.is_settled(), before.is_own(page)
  require identical(after, Memory { ..before, host: after.host })
  require after.host.keeps_others_and_spares(before.host, host_page),
    after.host.keeps_rights_at(before.host, host_page)
  require after.host.holding(host_page) == before.host.holding(host_page).filled()
  require every offset: Offset {
    place_at(offset) == place_of(page)
      or after.host.byte_at(host_page, offset) == before.host.byte_at(host_page, offset)
  }

  claim after.stays_sound(before)
  claim every other: Int { other == page or after.has_bytes_of(before, other, other) }

  spec parts = before.table.parts_of(host_page)
  shows_its_host_page(before, page)
  leaves_other_pages(before, after, host_page)
  still_serves(before.host.entry(host_page), after.host.entry(host_page), parts)
  prove before.is_settled_at(host_page)
  prove after.is_settled_at(host_page)
  prove if before.has_true_copy_at(host_page, 0) { after.has_true_copy_at(host_page, 0) }

  // The other host pages are no worse off, which leaves this one's other parts.
  prove every offset: Offset {
    place_at(offset) == place_of(page)
      or after.byte_at(host_page, offset) == before.byte_at(host_page, offset)
  }
}

// A page has its file's bytes wherever it is, unless it's the program's own.
proof fn follows_alike(before: Memory, after: Memory, from: Int, to: Int) {
  require without_mapping(after.page_at(to)) == without_mapping(before.page_at(from))
  require after.host.keeps_file_bytes(before.host), after.has_first_bytes(to)

  claim if before.is_own(from) {
    after.is_blank(to)
  } else if before.has_first_bytes(from) {
    after.has_bytes_of(before, from, to)
  }
}

proof fn continues_alike(memory: Memory, page: Int, was: SmallPage?, now: SmallPage?, count: Int) {
  claim if is_moved(was, now) and memory.continues(page, now, count) {
    memory.continues(page, was, count)
  }
}

// What a group's bits say of the pages that are moving out of it.
proof fn describes_moved(memory: Memory, moved: Group, pages: Pages, distance: Int) {
  spec group = memory.table.group(pages.first >> 2)

  require is_one_step(pages, distance)
  require every place: Place {
    without_mapping(moved.small_page(place_of(place + place_of(distance))))
      == without_mapping(group.small_page(place))
  }

  claim every page: Int {
    if is_in(pages, page) {
      has_place(group.own(), place_of(page)) == memory.is_own(page)
        and without_mapping(moved.small_page(place_of(page + distance)))
          == without_mapping(memory.page_at(page))
    }
  }

  places_describe_parts(group)
}

// Pages have arrived once their parts have been received, and their own bytes have been carried.
proof fn arrives(
  before: Memory,
  known: Memory,
  received: Memory,
  after: Memory,
  pages: Pages,
  distance: Int,
  own: Places,
) {
  require is_one_step(pages, distance), after.has_carried(received, pages, distance, own)
  require every page: Int { known.keeps_page(before, page) }
  require every page: Int {
    is_in(pages, page - distance) or received.keeps_page(known, page)
  }

  require every page: Int {
    if is_in(pages, page) {
      without_mapping(received.page_at(page + distance)) == without_mapping(known.page_at(page))
        and (has_place(own, place_of(page)) or received.has_bytes_of(known, page, page + distance))
    }
  }

  claim every page: Int {
    if is_in(pages, page) { after.has_moved_page(before, page, page + distance) }
  } by {
    prove known.keeps_page(before, page) and received.keeps_page(known, page)
    prove after.page_at(page + distance) == received.page_at(page + distance)
    prove if has_place(own, place_of(page)) {
      after.has_bytes_of(received, page, page + distance)
    } else {
      after.has_bytes_of(received, page + distance, page + distance)
    }
  }

  claim every page: Int {
    is_in(pages, page) or is_in(pages, page - distance) or after.keeps_page(before, page)
  }
}

// A remap is done once its kept pages are in place, and any others have been added after them.
proof fn completes_remap(before: Memory, placed: Memory, after: Memory, from: Pages, to: Pages) {
  spec distance = to.first - from.first
  spec end = min(from.end + distance, to.end)

  require is_addressable(from), is_addressable(to), from.first < from.end
  require every page: Int {
    is_in(to, page)
      or if is_in(from, page) {
        placed.page_at(page) is none
      } else {
        placed.keeps_page(before, page)
      }
  }

  require every page: Int {
    if from.first <= page < end - distance { placed.has_moved_page(before, page, page + distance) }
  }

  require every page: Int {
    if end <= page < to.end {
      after.continues(page, placed.page_at(end - 1), page - end + 1)
    } else {
      after.keeps_page(placed, page)
    }
  }

  claim after.has_remapped(before, from, to)

  prove every page: Int {
    if to.first <= page < end { after.has_moved_page(before, page - distance, page) }
  } by {
    prove placed.has_moved_page(before, page - distance, page)
  }

  spec last = before.page_at(from.end - 1)
  prove every page: Int {
    if end <= page < to.end { after.continues(page, last, page - end + 1) }
  } by {
    prove placed.has_moved_page(before, from.end - 1, end - 1)
    continues_alike(after, page, last, placed.page_at(end - 1), page - end + 1)
  }
}

// Removing unused files leaves a remap as it was done.
proof fn stays_remapped(start: Memory, before: Memory, after: Memory, from: Pages, to: Pages) {
  require is_addressable(from), is_addressable(to)
  require before.has_remapped(start, from, to), after.has_only_removed_unused(before)

  claim after.has_remapped(start, from, to)

  removal_is_unseen(before, after)
  prove every page: Int { after.page_at(page) == before.page_at(page) }
  spec last = start.page_at(from.end - 1)
  prove every page: Int {
    count = page - to.first + from.first - from.end + 1
    if before.continues(page, last, count) { after.continues(page, last, count) }
  } by {
    still_continues(before, after, page, last, page - to.first + from.first - from.end + 1)
  }
}

// An added page keeps its file in use, so that file's size and seal are as they were.
proof fn still_continues(before: Memory, after: Memory, page: Int, last: SmallPage?, count: Int) {
  require after.has_only_removed_unused(before), after.has_bytes_of(before, page, page)

  claim if before.continues(page, last, count) { after.continues(page, last, count) }

  prove after.page_at(page) == before.page_at(page)

  if before.page_at(page) is some(mapped) {
    prove before.table.group(page >> 2).file_at(place_of(page)) == mapped.mapped_from.file
    prove before.is_using(mapped.mapped_from.file)
  }
}
