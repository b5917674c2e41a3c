// Lemmas about what keeps an address space settled.

part of memory

// What `holds_detached` says about a group's bits.
proof fn detached_places(holding: Holding, group: Group, fresh: Places) {
  spec is_held = holds_detached(holding, group.small_pages(), fresh)

  claim if is_held and (group.own() & ~fresh) != 0 { holding is :zeros | :clean | :dirty }
  claim if is_held and (group.sealed() & ~fresh) != 0 { holding is not :zeros }
  claim if is_held
      and holding is :file(:private)
      and group.with_bytes() != 0
      and (group.sealed() & ~fresh) == group.with_bytes() {
    group.is_direct()
  }

  places_describe_parts(group)
  places_without(group.own(), fresh)
  places_without(group.sealed(), fresh)
  if is_held
      and holding is :file(:private)
      and group.with_bytes() != 0
      and (group.sealed() & ~fresh) == group.with_bytes() {
    first = first_place(group.with_bytes())
    prove has_place(group.with_bytes(), first)
    if group.small_pages()[first]?.contents is some(:sealed(page)) {
      prove lines_up(group.small_pages(), page.block(), :private)
    }
  }
}

proof fn still_serves(before: Entry, after: Entry, parts: Parts) {
  claim if serves(before, parts)
      and after.allowed() == before.allowed()
      and (after.notes == 0 or after == before) {
    serves(after, parts)
  }
}

// A change to some parts leaves the others' bytes where they were.
proof fn still_holds(was: Holding, now: Holding, before: Group, after: Group, replaced: Places) {
  claim if holds_detached(was, before.small_pages(), 0)
      and (now == was or (now is :nothing and (before.own() & ~replaced) == 0))
      and after.keeps_contents(before, replaced) {
    holds_detached(now, after.small_pages(), replaced)
  }

  places_describe_parts(before)
  places_without(before.own(), replaced)
}

proof fn copy_has_a_frame(memory: Memory, host_page: Int, place: Place) {
  claim if memory.is_settled_at(host_page)
      and memory.aliases.plan_of(host_page).copy_at(place) is not none {
    memory.host.holding(host_page) is :clean | :dirty
  }
}

// A change to one host page leaves the others no worse off.
proof fn leaves_other_pages(before: Memory, after: Memory, host_page: Int) {
  require after.host.keeps_others_except_spares(before.host, host_page)
  require every other: Int {
    other == host_page
      or (after.table.group(other) == before.table.group(other)
        and after.aliases.plan_of(other) == before.aliases.plan_of(other))
  }

  claim every other: Int { other == host_page or after.is_no_worse_at(before, other) }

  prove every other: Int {
    if other != host_page and before.has_true_copy_at(other, 0) { after.has_true_copy_at(other, 0) }
  } by {
    stays_true(before.host, after.host, other, before.table.parts_of(other))
  }
}

// An assembled page has its planned bytes if it has cleared the new parts, and left the others
// alone.
proof fn assembles_bytes(before: Host, after: Host, page: Int, group: Group, fresh: Places) {
  require after.keeps_file_bytes(before)
  require if after.has_had_store(page) { before.has_had_store(page) }
  require if before.has_had_store(page) and (group.sealed() & ~fresh) != 0 {
    after.has_had_store(page)
  }

  require every offset: Offset {
    place = place_at(offset)
    is_detached = has_place(group.own(), place) or has_place(group.sealed(), place)
    if has_place(fresh, place) {
      if has_place(group.own(), place) { after.byte_at(page, offset) == 0 }
    } else if before.holding(page).is_private() and is_detached {
      after.byte_at(page, offset) == before.byte_at(page, offset)
    }
  }

  spec parts = group.small_pages()

  claim if holds_detached(before.holding(page), parts, fresh)
      and not (before.has_had_store(page) and fresh != 0) {
    every offset: Offset {
      shown_byte(after, page, parts, offset) == planned_byte(before, page, parts, fresh, offset)
    }
  }

  places_describe_parts(group)
}

// An access that a settled host page's protection or notes let past is permitted.
proof fn permits_what_host_does(memory: Memory, address: Int, size: Size, access: Access) {
  spec host_page = host_page_of(address)
  spec entry = memory.host.entry(host_page)

  require memory.is_settled_at(host_page), is_in_one_host_page(address, size)

  claim if entry.allowed().has_right_to(access) { memory.permits_all(address, size, access) }
  claim if is_in_one_page(address, size)
      and part_has_right(entry.notes, place_of(page_of(address)), access) {
    memory.permits_all(address, size, access)
  }

  prove every page: Int {
    if size > 0 and address - 4096 < page * 4096 < address + size { (page >> 2) == host_page }
  }
}

// A store that needs no more than a check goes to a dirty page, or straight to a shared file.
proof fn takes_store(memory: Memory, address: Int, size: Size) {
  require memory.is_settled(), memory.is_immediate(address, size, :store)

  spec host_page = host_page_of(address)

  claim memory.has_noted_stores(address, size)
  claim if size > 0 and memory.is_all_private(address, size) {
    memory.host.has_had_store(host_page)
  }

  spec entry = memory.host.entry(host_page)
  prove memory.is_settled_at(host_page) and is_in_one_host_page(address, size)
  prove entry.takes_stores()
  prove entry.allowed().can_store
    or (is_in_one_page(address, size)
      and part_has_right(entry.notes, place_of(page_of(address)), :store))
  notices_stores(entry, memory.host.holding(host_page), memory.table.parts_of(host_page))
  prove memory.table.get(page_of(address))?.contents is some(:file(_, :shared))
    or memory.host.has_had_store(host_page)
}

proof fn notices_stores(entry: Entry, holding: Holding, parts: Parts) {
  require serves(entry, parts), is_as_planned(holding, parts), holds_detached(holding, parts, 0)
  require holding is :dirty | :file(:shared) | :nothing

  claim every place: Place {
    if entry.allowed().can_store or part_has_right(entry.notes, place, :store) {
      parts[place]?.contents is some(:file(_, :shared))
        or (is_detached(parts[place]) and holding is :dirty)
    }
  }
}

// Where a settled host page has a private part.
proof fn holds_part(memory: Memory, host_page: Int, place: Place) {
  spec holding = memory.host.holding(host_page)
  spec parts = memory.table.parts_of(host_page)

  claim if memory.is_settled_at(host_page) {
    match parts[place]?.contents {
      some(:own) => holding is :zeros | :clean | :dirty
      some(:sealed(_) | :file(_, :private)) => holding is :file(:private) | :clean | :dirty
      else => true
    }
  }
}

// A store to one host page keeps an address space settled.
proof fn stays_settled(before: Memory, after: Memory, host_page: Int) {
  spec (was, now) = (before.host.holding(host_page), after.host.holding(host_page))

  require identical(after, Memory { ..before, host: after.host })
  require after.host.keeps_other_entries(before.host, host_page),
    after.host.keeps_rights_at(before.host, host_page)
  require now == was or (was.is_private() and now is :dirty)

  claim if before.is_settled() { after.is_settled() }

  still_serves(
    before.host.entry(host_page),
    after.host.entry(host_page),
    before.table.parts_of(host_page),
  )
}
