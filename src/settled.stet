// What's true of an address space between calls: the host, the aliases and the routes all agree
// with the page table. A new one is settled, and every public method is proved to keep it so.
//
// These terms go by host page and place, since the host serves all four parts at once.
// `change_group` is where the two shapes meet: it tells its callers what happened in the terms of
// page_terms.stet.

part of memory

spec fn Memory.is_settled(self) -> Bool {
  @has_sound_routes() and every host_page: Int { @is_settled_at(host_page) }
}

// What each step of a call on mappings keeps: the address space is settled, no file has changed,
// and the copies are true if they were.
spec fn Memory.stays_sound(self, before: Memory) -> Bool {
  @is_settled()
    and @host.keeps_file_bytes(before.host)
    and (@has_true_copies() or not before.has_true_copies())
}

spec fn Memory.is_settled_at(self, host_page: Int) -> Bool {
  serves(@host.entry(host_page), @table.parts_of(host_page))
    and is_as_planned(@host.holding(host_page), @table.parts_of(host_page))
    and @is_ready_at(host_page, 0)
    and lists_copies(@aliases.plan_of(host_page), @table.group(host_page))
}

// A host page can be settled, if all but its `fresh` parts are as the host last saw them.
spec fn Memory.is_ready_at(self, host_page: Int, fresh: Places) -> Bool {
  holds_detached(@host.holding(host_page), @table.parts_of(host_page), fresh)
}

// One host page is settled if it was ready, and no other is worse off. It has the bytes that it
// should, unless it was dirty and needed `keep_stores` first.
spec fn Memory.has_settled(self, before: Memory, host_page: Int, fresh: Places) -> Bool {
  parts = before.table.parts_of(host_page)
  may_lose_stores =
    before.host.has_had_store(host_page) and (fresh != 0 or goes_straight_through(parts))
  has_bytes = every offset: Offset {
    @byte_at(host_page, offset) == planned_byte(before.host, host_page, parts, fresh, offset)
  }

  was_true = before.host.has_true_spares() and before.has_true_copy_at(host_page, fresh)
  is_done = @is_settled_at(host_page)
    and (has_bytes or may_lose_stores)
    and (@has_true_copy_at(host_page, 0) or not was_true)

  (is_done or not before.is_ready_at(host_page, fresh))
    and (@host.has_true_spares() or not before.host.has_true_spares())
    and every other: Int { other == host_page or @is_no_worse_at(before, other) }
}

spec fn Memory.is_no_worse_at(self, before: Memory, host_page: Int) -> Bool {
  if not before.is_ready_at(host_page, 0) { return true }
  @is_ready_at(host_page, 0)
    and (@is_settled_at(host_page) or not before.is_settled_at(host_page))
    and (@has_true_copy_at(host_page, 0)
      or not (before.host.has_true_spares() and before.has_true_copy_at(host_page, 0)))
    and every offset: Offset {
      @byte_at(host_page, offset) == before.byte_at(host_page, offset)
    }
}

// A part as the table would have it, if it knew of all the stores that the host does.
spec fn Memory.known_page(self, host_page: Int, place: Place) -> SmallPage? {
  page = @table.group(host_page).small_page(place)
  if @host.has_had_store(host_page) { as_detached(page) } else { page }
}

// What `page_byte` is made of.
spec fn Memory.byte_at(self, host_page: Int, offset: Offset) -> u8? {
  shown_byte(@host, host_page, @table.parts_of(host_page), offset)
}

// A part that may hold a store has the bytes in its host page, and any other has its file's.
spec fn shown_byte(host: Host, host_page: Int, parts: Parts, offset: Offset) -> u8? {
  opaque

  match parts[place_at(offset)]?.contents {
    some(:own) => host.byte_at(host_page, offset)
    some(:sealed(_)) if host.has_had_store(host_page) => host.byte_at(host_page, offset)
    some(:sealed(page) | :file(page, _)) => host.file_byte(page.file, page.index, offset)
    some(:past_end) | none => none
  }
}

// A `fresh` part that's the program's own starts as zeros.
spec fn planned_byte(
  host: Host,
  host_page: Int,
  parts: Parts,
  fresh: Places,
  offset: Offset,
) -> u8? {
  place = place_at(offset)
  if has_place(fresh, place) and parts[place]?.contents is some(:own) { return 0 }
  shown_byte(host, host_page, parts, offset)
}

spec fn Memory.is_settled_outside_all(self, runs: [Pages]) -> Bool {
  every host_page: Int {
    @is_settled_at(host_page)
      or (@is_ready_at(host_page, 0) and any pages in runs { touches(pages, host_page) })
  }
}

// A host page's protection suits these parts, and its notes let nothing past that would fault.
// Neither lets a store go unnoticed.
spec fn serves(entry: Entry, parts: Parts) -> Bool {
  opaque

  suits(entry.allowed(), parts)
    and (entry.notes == 0 or are_permitted(entry.notes, parts))
    and every place: Place {
      (not entry.allowed().can_store or not needs_own_copy(parts[place]))
        and if part_has_right(entry.notes, place, :store) {
          entry.takes_stores() and is_detached(parts[place])
        } else {
          true
        }
    }
}

// The host shows a file's own memory just where the plan says to, until a private page's first
// store.
spec fn is_as_planned(holding: Holding, parts: Parts) -> Bool {
  match direct_sharing(parts) {
    some(:shared) => holding is :file(:shared)
    some(:private) => holding is :file(:private) | :dirty
    none => holding is not :file(_) and (holding is :clean | :dirty or not shows_a_file(parts))
  }
}

spec fn shows_a_file(parts: Parts) -> Bool {
  opaque

  any part in parts { part?.contents is some(:file(_, _) | :sealed(_)) }
}

// Own parts are in the host page's own memory. Sealed ones aren't in zeros, and only borrow a
// file's memory if they line up.
spec fn holds_detached(holding: Holding, parts: Parts, fresh: Places) -> Bool {
  opaque

  every place: Place {
    has_place(fresh, place) or match parts[place]?.contents {
      some(:own) => holding is :zeros | :clean | :dirty
      some(:sealed(page)) => holding is not :zeros
        and if holding is :file(:private) {
          every other: Place {
            if not has_place(fresh, other) and parts[other]?.contents is some(:sealed(beside)) {
              beside.file == page.file and beside.index == 4 * page.block().index + other
            }
          }
        } else {
          true
        }
      else => true
    }
  }
}

// A recorded plan has just the copies that a host page holds, and the group knows if there are any.
spec fn lists_copies(plan: Plan, group: Group) -> Bool {
  opaque

  every place: Place {
    plan.copy_at(place) == copy_in(group.small_pages(), place)
      and (plan.copy_at(place) is none or group.is_in_aliases)
  }
}

// A page that has a route still allows stores, and still shows a shared file.
spec fn Memory.has_sound_routes(self) -> Bool {
  every host_page: Int, place: Place {
    if @routes.has(host_page, place) {
      may_store_to_file(@table.group(host_page).small_page(place))
        and @table.group(host_page).is_in_aliases
    }
  }
}

spec fn may_store_to_file(page: SmallPage?) -> Bool {
  permits(page, :store) and page?.contents is some(:file(_, :shared))
}
