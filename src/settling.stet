// Brings the host into line with the page table. Every change to the table ends here.

part of memory

// Changes some of a host page's parts, and settles it.
inline fn Memory.change_group(edit self, host_page: Size, places: Places, change: Change) {
  claim @host.keeps_seals(old @host) and @host.keeps_file_bytes(old @host)
  claim if (old self).is_settled() { @stays_sound(old self) }
  claim every page: Int {
    was = (old self).page_at(page)
    learns_of_store = (page >> 2) == host_page and (old @host).has_had_store(host_page)
    known = if learns_of_store { as_detached(was) } else { was }
    @page_at(page)
      == if is_among(host_page, places, page) {
        change.applied_to(known, place_of(page))
      } else {
        known
      }
  }

  // Only the replaced parts' bytes change, so no store to any other is lost. Those parts start
  // afresh, whatever stores their host page has had.
  claim every page: Int {
    if (old self).is_settled() {
      if is_among(host_page, change.replaced(places), page) {
        @has_first_bytes(page)
      } else {
        @has_bytes_of(old self, page, page)
      }
    }
  }

  replaced = change.replaced(places)
  var has_aliases = false
  @table.change(host_page, (edit group, edit counts) => {
    release_parts(edit @mappings, group, replaced)
    change_parts(edit @host, host_page, edit group, edit counts, places, change)
    prove every offset: Offset {
      if group.small_page(place_at(offset))?.contents is some(:sealed(page)) {
        shown_byte(@host, host_page, group.small_pages(), offset)
          == @host.file_byte(page.file, page.index, offset)
      }
    }

    if group.has_aliases() {
      has_aliases = true
    } else {
      apply_plan(edit @host, host_page, group, replaced, has_fast_writer: false)
    }
  })

  proof leaves_other_pages(old self, self, host_page)

  // A page that follows no file has no copies to record, so it's settled already.
  proof places_describe_parts(@table.group(host_page))
  prove @table.group(host_page).is_in_aliases == (old @table).group(host_page).is_in_aliases
  prove if not has_aliases {
    every place: Place { copy_in(@table.parts_of(host_page), place) is none }
  }

  prove if not has_aliases and (old self).is_settled_at(host_page) { @is_settled_at(host_page) }
  if has_aliases { @settle_with_aliases(host_page, replaced) }

  // Settling goes by host page and place. The rest of the steps gather what it has done, and put
  // that in terms of small pages.
  prove if (old self).is_settled() { @is_settled() }
  prove if (old self).is_settled() and (old self).has_true_copies() { @has_true_copies() }
  prove every other: Int {
    other == host_page or @table.group(other).has_pages_of((old @table).group(other))
  }

  prove every place: Place {
    was = (old self).known_page(host_page, place)
    @table.group(host_page).small_page(place)
      == if has_place(places, place) { change.applied_to(was, place) } else { was }
  }

  prove every other: Int, offset: Offset {
    if (old self).is_settled() {
      if other != host_page or not has_place(replaced, place_at(offset)) {
        @byte_at(other, offset) == (old self).byte_at(other, offset)
      } else if @table.group(other).small_page(place_at(offset))?.contents is some(:own) {
        @byte_at(other, offset) == 0
      }
    }
  }

  prove every offset: Offset {
    if (old self).is_settled()
        and has_place(replaced, place_at(offset))
        and @table.group(host_page).small_page(place_at(offset))?.contents is some(:sealed(page)) {
      @byte_at(host_page, offset) == @host.file_byte(page.file, page.index, offset)
    }
  }

  proof if (old self).is_settled() { replaces_bytes(old self, self, host_page, replaced) }
  if change is :unmap { @release_if_unused(host_page) }
}

// Giving up a host page's bookkeeping changes nothing that can be seen.
inline fn Memory.release_if_unused(edit self, host_page: Size) {
  claim every page: Int { @page_at(page) == (old self).page_at(page) }
  claim @keeps_every_byte(old self) and @table.has_mappings_of(old @table)
  claim every other: Int { @is_no_worse_at(old self, other) }
  claim if (old self).is_settled() { @stays_sound(old self) }

  @table.release_if_unused(host_page)
  prove every other: Int { @table.parts_of(other) == (old @table).parts_of(other) }
}

// Changes a group, and leaves its host page ready to be planned.
inline fn change_parts(
  edit host: Host,
  host_page: Size,
  edit group: Group,
  edit counts: PageCounts,
  places: Places,
  change: Change,
) {
  claim if (old host).has_true_spares()
      and is_true_copy(old host, host_page, (old group).small_pages(), 0) {
    host.has_true_spares()
      and is_true_copy(host, host_page, group.small_pages(), change.replaced(places))
  }

  claim host.keeps_others_except_spares(old host, host_page) and host.keeps_seals(old host)
  claim group.is_in_aliases == (old group).is_in_aliases
  claim counts.are_in_step(old counts, old group, group)
  claim every place: Place {
    page = (old group).small_page(place)
    was = if (old host).has_had_store(host_page) { as_detached(page) } else { page }
    group.small_page(place)
      == if has_place(places, place) { change.applied_to(was, place) } else { was }
  }

  claim if holds_detached((old host).holding(host_page), (old group).small_pages(), 0) {
    holds_detached(host.holding(host_page), group.small_pages(), change.replaced(places))
  }

  claim not host.has_had_store(host_page)
  claim every offset: Offset {
    has_place(change.replaced(places), place_at(offset))
      or shown_byte(host, host_page, group.small_pages(), offset)
        == shown_byte(old host, host_page, (old group).small_pages(), offset)
  }

  replaced = change.replaced(places)
  keep_stores(edit host, host_page, edit group)
  spec holding = host.holding(host_page)
  spec unchanged = group
  proof {
    recounts_places(old group, group, 0)
    places_describe_parts(group)
    places_without(group.own(), replaced)
  }

  if replaced != 0 { retire_copy(edit host, host_page, group, replaced) }
  loses_parts = (replaced & group.mapped()) != 0
  counts.apply(edit group, places, change)
  proof still_holds(holding, host.holding(host_page), unchanged, group, replaced)
  if loses_parts { free_if_blank(edit host, host_page, group, replaced) }
}

// Frees a host page's frame if it's left with nothing but zeros. The host doesn't say which parts
// its stores went to, so this looks at their bytes.
inline fn free_if_blank(edit host: Host, host_page: Size, group: Group, fresh: Places) {
  spec parts = group.small_pages()

  claim host.keeps_others_and_spares(old host, host_page)
  claim host.has_had_store(host_page) == (old host).has_had_store(host_page)
  claim if is_true_copy(old host, host_page, parts, fresh) {
    is_true_copy(host, host_page, parts, fresh)
  }

  claim if holds_detached((old host).holding(host_page), parts, fresh) {
    holds_detached(host.holding(host_page), parts, fresh)
  }

  claim every offset: Offset {
    has_place(fresh, place_at(offset))
      or shown_byte(host, host_page, parts, offset)
        == shown_byte(old host, host_page, parts, offset)
  }

  proof places_describe_parts(group)

  // A page that keeps none of its bytes is about to be started afresh anyway.
  kept = group.own() & ~fresh
  if kept == 0 or group.own() != group.with_bytes() or not host.is_clean(host_page) { return }
  for place in 0..parts_per_host_page {
    invariant every offset: Offset {
      if place_at(offset) < place and has_place(kept, place_at(offset)) {
        host.byte_at(host_page, offset) == 0
      }
    }

    address = host_page * host_page_size + place * small_page_size
    if has_place(kept, place) and not host.has_zeros(address, small_page_size) { return }
  }

  host.map_zeros(host_page)
}

// Tells the table of the stores that only the host has seen, and settles their host page.
inline fn Memory.learn_of_stores(edit self, host_page: Size) {
  claim if (old self).is_settled() { @stays_sound(old self) }
  claim every page: Int {
    if (old self).is_settled() { @keeps_page(old self, page) }
  }

  claim every page: Int {
    if (page >> 2) == host_page and not @is_own(page) { @has_first_bytes(page) }
  } by {
    shows_its_file(self, page)
  }

  if not @host.is_dirty(host_page) { return }
  @table.change(host_page, (edit group, _) => keep_stores(edit @host, host_page, edit group))
  proof leaves_other_pages(old self, self, host_page)
  spec kept = self
  group = @table.group(host_page)
  prove if (old self).is_settled() { @is_ready_at(host_page, 0) }
  if group.has_aliases() {
    @settle_with_aliases(host_page, fresh: 0)
  } else {
    apply_plan(edit @host, host_page, group, fresh: 0, has_fast_writer: false)
    proof leaves_other_pages(kept, self, host_page)
    proof places_describe_parts(group)
    prove every place: Place { copy_in(@table.parts_of(host_page), place) is none }
    prove if (old self).is_settled_at(host_page) { @is_settled_at(host_page) }
  }

  prove if (old self).is_settled() { @is_settled() }
  prove every other: Int, offset: Offset {
    if (old self).is_settled() { @byte_at(other, offset) == (old self).byte_at(other, offset) }
  }

  prove every page: Int {
    was = (old self).page_at(page)
    @page_at(page) == if (page >> 2) == host_page { as_detached(was) } else { was }
  }

  prove every page: Int, at: PageOffset {
    if (old self).is_settled() { @page_byte(page, at) == (old self).page_byte(page, at) }
  }
}

// Moves what the host knows of past stores into the table. Any sealed part of a dirty page may hold
// one, so its bytes are its own from now on, and the parts that are mapped next start clean.
inline fn keep_stores(edit host: Host, host_page: Size, edit group: Group) {
  claim if is_true_copy(old host, host_page, (old group).small_pages(), 0) {
    is_true_copy(host, host_page, group.small_pages(), 0)
  }

  claim if holds_detached((old host).holding(host_page), (old group).small_pages(), 0) {
    holds_detached(host.holding(host_page), group.small_pages(), 0)
  }

  claim host.keeps_others_and_spares(old host, host_page)
  claim host.keeps_rights(old host)
  claim every place: Place {
    was = (old group).small_page(place)
    group.small_page(place) == if (old host).is_dirty(host_page) { as_detached(was) } else { was }
  }

  claim not host.has_had_store(host_page)
  claim every offset: Offset {
    shown_byte(host, host_page, group.small_pages(), offset)
      == shown_byte(old host, host_page, (old group).small_pages(), offset)
  }

  if not host.is_dirty(host_page) { return }
  group.detach(group.sealed())
  host.mark_clean(host_page)
}

// Counts some parts out of their mappings, before they're replaced or unmapped.
inline fn release_parts(edit mappings: Mappings, group: Group, places: Places) {
  var left = places & group.mapped()
  if left == all_places and group.is_one_mapping() {
    return mappings.release_pages(group.parts[0].mapping, parts_per_host_page)
  }

  while left != 0 {
    mappings.release_pages(group.parts[first_place(left)].mapping, 1)
    left &= left - 1
  }
}

// Saves a host page's copies of sealed pages before some of its parts go, unless the rest have
// bytes of their own.
inline fn retire_copy(edit host: Host, host_page: Size, group: Group, going: Places) {
  claim if (old host).has_true_spares()
      and is_true_copy(old host, host_page, group.small_pages(), 0) {
    host.has_true_spares() and is_true_copy(host, host_page, group.small_pages(), 0)
  }

  claim host.holding(host_page) == (old host).holding(host_page)
    or (host.holding(host_page) is :nothing and (group.own() & ~going) == 0)
  claim host.keeps_others_except_spares(old host, host_page)
  claim if (group.own() & ~going) != 0 { host.keeps_bytes_at(old host, host_page) }

  if group.sealed() != 0 and (group.own() & ~going) == 0 and host.is_clean(host_page) {
    host.retire(host_page, group.labels())
  }
}

fn Memory.settle_pages(edit self, pages: Pages) {
  claim @table.has_mappings_of(old @table)
  claim if (old @routes).is_empty() { @routes.is_empty() }
  claim every other: Int { @is_no_worse_at(old self, other) }
  claim every other: Int {
    if touches(pages, other) and (old self).is_ready_at(other, 0) { @is_settled_at(other) }
  }

  for host_page in pages.first_host_page()..pages.end_host_page() {
    invariant @table.has_mappings_of(old @table)
    invariant if (old @host).has_true_spares() { @host.has_true_spares() }
    invariant every other: Int { @is_no_worse_at(old self, other) }
    invariant every other: Int {
      if pages.first_host_page() <= other < host_page and (old self).is_ready_at(other, 0) {
        @is_settled_at(other)
      }
    }

    spec before = self
    @table.change(host_page, (edit group, _) => keep_stores(edit @host, host_page, edit group))
    proof leaves_other_pages(before, self, host_page)
    prove @table.has_mappings_of(before.table)
    @settle_with_aliases(host_page, fresh: 0)
    prove @table.has_mappings_of(before.table)
    prove every other: Int { @is_no_worse_at(before, other) }
    prove every other: Int { @is_no_worse_at(old self, other) }
    @release_if_unused(host_page)
  }
}

// Settles a host page that follows a file, or did, and then those whose plans that has changed.
fn Memory.settle_with_aliases(edit self, host_page: Size, fresh: Places) {
  claim @host.keeps_file_bytes(old @host)
  claim @routes.is_empty()
  claim @host.keeps_seals(old @host)
  claim @table.has_pages_of(old @table)

  claim @has_settled(old self, host_page, fresh)

  @routes.forget_all()

  // This ends, because whether a host page is a fast writer depends on its own parts alone.
  var affected = @apply_and_record_plan(host_page, fresh)
  while affected.pop() is some(next) {
    invariant @table.has_pages_of(old @table) and @host.keeps_file_bytes(old @host)
    invariant @has_settled(old self, host_page, fresh)

    // A resize may have lined a copy up with its file. It settles that page itself, once it has
    // kept the page's stores.
    if not @table.group(next).is_direct() { affected.append(@apply_and_record_plan(next, 0)) }
  }
}

// Returns the host pages whose plans this may have changed.
fn Memory.apply_and_record_plan(edit self, host_page: Size, fresh: Places) -> List<Int> {
  claim @host.keeps_file_bytes(old @host)
  claim @host.keeps_seals(old @host)
  claim @table.has_pages_of(old @table)

  claim @has_settled(old self, host_page, fresh)

  has_fast_writer = @aliases.has_fast_writer(@table.group(host_page))
  var plan = Plan {}
  @table.change(host_page, (edit group, _) => {
    apply_plan(edit @host, host_page, group, fresh, has_fast_writer)
    plan = group.plan(has_fast_writer)
    group.is_in_aliases = plan.has_aliases()
  })

  affected = @aliases.record(host_page, plan)
  proof leaves_other_pages(old self, self, host_page)
  affected
}

// The host doesn't have the bytes of the `fresh` parts yet.
inline fn apply_plan(
  edit host: Host,
  host_page: Size,
  group: Group,
  fresh: Places,
  has_fast_writer: Bool,
) {
  claim if (old host).has_true_spares()
      and holds_detached((old host).holding(host_page), group.small_pages(), fresh)
      and is_true_copy(old host, host_page, group.small_pages(), fresh) {
    is_true_copy(host, host_page, group.small_pages(), 0)
  }

  claim if holds_detached((old host).holding(host_page), group.small_pages(), fresh) {
    is_as_planned(host.holding(host_page), group.small_pages())
      and holds_detached(host.holding(host_page), group.small_pages(), 0)
  }

  claim serves(host.entry(host_page), group.small_pages())
  claim if holds_detached((old host).holding(host_page), group.small_pages(), fresh)
      and not ((old host).has_had_store(host_page) and (fresh != 0 or group.is_direct())) {
    every offset: Offset {
      shown_byte(host, host_page, group.small_pages(), offset)
        == planned_byte(old host, host_page, group.small_pages(), fresh, offset)
    }
  }

  claim host.keeps_others_and_spares(old host, host_page)

  proof places_describe_parts(group)
  if group.with_bytes() == 0 { return host.unmap(host_page) }
  is_direct = group.is_direct()
  if is_direct {
    (block, sharing) = group.direct_block()
    host.map_file(host_page, block.file, block.index, sharing)
    prove lines_up(group.small_pages(), block, sharing)
  } else {
    assemble(edit host, host_page, group, fresh)
  }

  spec backed = host

  proof fast_rights_are_planned(group, has_fast_writer)
  is_stale = has_fast_writer and not is_direct
  host.protect(host_page, group.fast_rights(is_direct, is_stale))
  note_rights(edit host, host_page, group.rights_in_place(is_stale))
  prove every offset: Offset {
    shown_byte(host, host_page, group.small_pages(), offset)
      == shown_byte(backed, host_page, group.small_pages(), offset)
  }

  prove host.keeps_file_bytes(backed) and host.keeps_contents_at(backed, host_page)
  proof stays_true(backed, host, host_page, group.small_pages())
}

// Keeps the rights that only need a check where `passes_check` finds them.
inline fn note_rights(edit host: Host, host_page: Int, rights: PartRights) {
  claim host.keeps_contents_at(old host, host_page)
  claim host.keeps_others_and_spares(old host, host_page)
  claim host.protection_of(host_page) == (old host).protection_of(host_page)
  claim host.keeps_bytes_at(old host, host_page)
  claim every place: Place, access: Access {
    if part_has_right(host.notes_of(host_page), place, access) {
      part_has_right(rights, place, access)
        and (access is not :store or host.entry(host_page).takes_stores())
    }
  }

  host.set_notes(host_page, rights & for_every_part(host.readiness(host_page)))
}

inline fn assemble(edit host: Host, host_page: Size, group: Group, fresh: Places) {
  claim if (old host).has_true_spares()
      and holds_detached((old host).holding(host_page), group.small_pages(), fresh)
      and is_true_copy(old host, host_page, group.small_pages(), fresh)
      and host.holding(host_page) is not :file(_) {
    is_true_copy(host, host_page, group.small_pages(), 0)
  }

  claim if holds_detached((old host).holding(host_page), group.small_pages(), fresh)
      and group.with_bytes() != 0
      and not group.is_direct() {
    host.holding(host_page) is :clean | :dirty
      or (host.holding(host_page) is :zeros and group.own() == group.with_bytes())
  }

  claim host.keeps_others_and_spares(old host, host_page)
  claim if holds_detached((old host).holding(host_page), group.small_pages(), fresh)
      and not ((old host).has_had_store(host_page) and fresh != 0) {
    every offset: Offset {
      shown_byte(host, host_page, group.small_pages(), offset)
        == planned_byte(old host, host_page, group.small_pages(), fresh, offset)
    }
  }

  proof detached_places((old host).holding(host_page), group, fresh)
  proof detached_parts(group, fresh)

  // A private host page may hold bytes that exist nowhere else, so it stays while they're needed.
  kept = if host.is_private(host_page) { (group.own() | group.sealed()) & ~fresh } else { 0 }
  in_place = if kept != 0 { kept } else { start_copy(edit host, host_page, group) }
  missing = group.with_bytes() & ~in_place
  proof {
    places_describe_parts(group)
    places_without(group.with_bytes(), in_place)
    places_without(missing, group.own())
  }

  prove if (missing & ~group.own()) == 0 and (in_place & ~group.own()) == 0 {
    group.own() == group.with_bytes()
  }

  prove if kept != 0 and (group.sealed() & ~fresh) == 0 { (in_place & ~group.own()) == 0 }
  prove if kept != 0 and missing == 0 and (group.own() & ~fresh) == 0 {
    (group.sealed() & ~fresh) == group.with_bytes()
  }

  if missing != 0 { fill_parts(edit host, host_page, group, missing) }
  proof assembles_bytes(old host, host, host_page, group, fresh)
  proof if (old host).has_true_spares()
      and holds_detached((old host).holding(host_page), group.small_pages(), fresh)
      and is_true_copy(old host, host_page, group.small_pages(), fresh)
      and host.holding(host_page) is :clean {
    assembles_copy(old host, host, host_page, group, fresh)
  }
}

// Gives a host page private memory, and returns the parts that already have the right bytes.
inline fn start_copy(edit host: Host, host_page: Size, group: Group) -> Places {
  claim if (old host).has_true_spares() { has_copied(host, host_page, group, result) }
  claim host.keeps_others_and_spares(old host, host_page)
  claim host.holding(host_page) is :clean
    or (host.holding(host_page) is :zeros and (result & ~group.own()) == 0)
  claim every offset: Offset {
    if has_place(result, place_at(offset)) and has_place(group.own(), place_at(offset)) {
      host.byte_at(host_page, offset) == 0
    }
  }

  if group.sealed() != 0 {
    return host.map_spare(host_page, group.labels(), group.sealed())
  }

  if group.own() != 0 or not host.is_clean(host_page) { host.map_zeros(host_page) }
  group.own()
}

fn fill_parts(edit host: Host, host_page: Size, group: Group, places: Places) {
  spec was = (old host).holding(host_page)

  claim host.holding(host_page) == holding_after_fill(was, group, places)
  claim if was.is_private() and (old host).has_true_spares() {
    has_copied(host, host_page, group, places)
  }

  claim if was.is_private() { host.keeps_others_and_spares(old host, host_page) }
  claim every offset: Offset {
    place = place_at(offset)
    if not has_place(places, place) {
      host.byte_at(host_page, offset) == (old host).byte_at(host_page, offset)
    } else if has_place(group.own(), place) {
      host.byte_at(host_page, offset) == 0
    }
  }

  for place, part in group.parts {
    invariant every offset: Offset {
      at = place_at(offset)
      if was.is_private()
          and (old host).has_true_spares()
          and at < place
          and has_place(places, at)
          and not has_place(group.own(), at) {
        host.byte_at(host_page, offset)
          == (old host).file_byte(group.parts[at].file, group.parts[at].index, offset)
      }
    }

    invariant if was.is_private() { host.keeps_others_and_spares(old host, host_page) }
    invariant every offset: Offset {
      at = place_at(offset)
      if at >= place or not has_place(places, at) {
        host.byte_at(host_page, offset) == (old host).byte_at(host_page, offset)
      } else if has_place(group.own(), at) {
        host.byte_at(host_page, offset) == 0
      }
    }

    invariant host.holding(host_page) == holding_after_fill(was, group, places & ((1 << place) - 1))

    if not has_place(places, place) { continue }
    address = host_page * host_page_size + place * small_page_size
    if has_place(group.own(), place) {
      host.clear(address, small_page_size)
    } else {
      host.copy_from_file(part.file, part.original().offset(), address, small_page_size)
    }
  }
}

// Zeros need no frame to have some of their parts cleared.
spec fn holding_after_fill(was: Holding, group: Group, places: Places) -> Holding {
  if places == 0 or (was is :zeros and (places & ~group.own()) == 0) { was } else { was.filled() }
}
