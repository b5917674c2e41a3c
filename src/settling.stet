// Brings the host into line with the page table. Every change to the table ends here.

part of memory

// Changes some of a host page's parts, and settles it.
inline fn Memory.change_group(edit self, host_page: Size, places: Places, change: Change) {
  claim @host.keeps_files(old @host)
  claim if (old self).is_settled() { @is_settled() }
  claim every other: Int {
    other == host_page or @table.group(other).has_pages_of((old @table).group(other))
  }

  claim every place: Place {
    was = (old self).known_page(host_page, place)
    @table.group(host_page).small_page(place)
      == if has_place(places, place) { change.applied_to(was, place) } else { was }
  }

  replaced = change.replaced(places)
  var has_aliases = false
  @table.change(host_page, (edit group) => {
    keep_stores(edit @host, host_page, edit group)
    if replaced != 0 { retire_copy(edit @host, host_page, group, replaced) }
    release_parts(edit @mappings, group, replaced)
    group.apply(places, change)
    has_aliases = group.following() != 0 or group.is_in_aliases
    if not has_aliases {
      apply_plan(edit @host, host_page, group, replaced, has_fast_writer: false)
    }
  })

  prove every other: Int {
    other == host_page or @table.group(other) == (old @table).group(other)
  }

  prove every other: Int {
    if other != host_page and (old self).is_settled_at(other) { @is_settled_at(other) }
  }

  prove every place: Place {
    was = (old self).known_page(host_page, place)
    @table.group(host_page).small_page(place)
      == if has_place(places, place) { change.applied_to(was, place) } else { was }
  }

  proof places_describe_parts(@table.group(host_page))
  prove @table.group(host_page).is_in_aliases == (old @table).group(host_page).is_in_aliases
  prove if not has_aliases {
    every place: Place { copy_in(@table.parts_of(host_page), place) is none }
  }

  prove if not has_aliases and (old self).is_settled_at(host_page) { @is_settled_at(host_page) }
  prove if not has_aliases and (old self).has_sound_routes() { @has_sound_routes() }
  if has_aliases { @settle_with_aliases(host_page, replaced) }
}

// Moves what the host knows of past stores into the table. Any sealed part of a dirty page may hold
// one, so its bytes are its own from now on, and the parts that are mapped next start clean.
inline fn keep_stores(edit host: Host, host_page: Size, edit group: Group) {
  claim host.keeps_other_pages(old host, host_page)
  claim host.keeps_rights(old host)
  claim every place: Place {
    was = (old group).small_page(place)
    group.small_page(place) == if (old host).is_dirty(host_page) { as_detached(was) } else { was }
  }

  claim host.keeps_frame(old host, host_page)
  claim if (old host).is_dirty(host_page) {
    group.own() == ((old group).own() | (old group).sealed())
  }

  if not host.is_dirty(host_page) { return }
  group.detach(group.sealed())
  host.mark_clean(host_page)
}

// Counts some parts out of their mappings, before they're replaced or unmapped.
inline fn release_parts(edit mappings: Mappings, group: Group, places: Places) {
  var left = places & group.mapped()
  if left == all_places and group.is_one_mapping() {
    return mappings.release_pages(group.parts[0].mapping, parts_per_host_page)
  }

  while left != 0 {
    mappings.release_pages(group.parts[first_place(left)].mapping, 1)
    left &= left - 1
  }
}

// Saves a host page's copies of sealed pages before some of its parts go, unless the rest have
// bytes of their own.
inline fn retire_copy(edit host: Host, host_page: Size, group: Group, going: Places) {
  claim host.keeps_other_pages(old host, host_page)
  claim if (group.own() & ~going) != 0 { host.keeps_frame(old host, host_page) }

  if group.sealed() != 0 and (group.own() & ~going) == 0 and host.is_clean(host_page) {
    host.retire(host_page, group.labels())
  }
}

fn Memory.settle_pages(edit self, pages: Pages) {
  claim if (old @routes).is_empty() { @routes.is_empty() }
  claim every other: Int {
    if touches(pages, other) or (old self).is_settled_at(other) { @is_settled_at(other) }
  }

  for host_page in pages.first_host_page()..pages.end_host_page() {
    invariant every other: Int {
      if pages.first_host_page() <= other < host_page or (old self).is_settled_at(other) {
        @is_settled_at(other)
      }
    }

    @table.change(host_page, (edit group) => keep_stores(edit @host, host_page, edit group))
    @settle_with_aliases(host_page, fresh: 0)
  }
}

// Settles a host page that follows a file, or did, and then those whose plans that has changed.
fn Memory.settle_with_aliases(edit self, host_page: Size, fresh: Places) {
  claim @routes.is_empty()
  claim @host.keeps_files(old @host)
  claim @table.has_pages_of(old @table)

  claim every other: Int {
    if other == host_page or (old self).is_settled_at(other) { @is_settled_at(other) }
  }

  @routes.forget_all()

  // This ends, because whether a host page is a fast writer depends on its own parts alone.
  var affected = @apply_and_record_plan(host_page, fresh)
  while affected.pop() is some(next) {
    invariant @table.has_pages_of(old @table)
    invariant every other: Int {
      if other == host_page or (old self).is_settled_at(other) { @is_settled_at(other) }
    }

    // A resize may have lined a copy up with its file. It settles that page itself, once it has
    // kept the page's stores.
    if not @table.group(next).is_direct() { affected.append(@apply_and_record_plan(next, 0)) }
  }
}

// Returns the host pages whose plans this may have changed.
fn Memory.apply_and_record_plan(edit self, host_page: Size, fresh: Places) -> List<Int> {
  claim @host.keeps_files(old @host)
  claim @table.has_pages_of(old @table)

  claim every other: Int {
    if other == host_page or (old self).is_settled_at(other) { @is_settled_at(other) }
  }

  has_fast_writer = @aliases.has_fast_writer(@table.group(host_page))
  var plan = Plan {}
  @table.change(host_page, (edit group) => {
    apply_plan(edit @host, host_page, group, fresh, has_fast_writer)
    plan = group.plan(has_fast_writer)
    group.is_in_aliases = plan.has_aliases()
  })

  @aliases.record(host_page, plan)
}

// The host doesn't have the bytes of the `fresh` parts yet.
inline fn apply_plan(
  edit host: Host,
  host_page: Size,
  group: Group,
  fresh: Places,
  has_fast_writer: Bool,
) {
  claim serves(host.entry(host_page), group.small_pages())
  claim if (group.own() & ~fresh) != 0 { host.keeps_frame(old host, host_page) }
  claim host.keeps_other_pages(old host, host_page)

  if group.with_bytes() == 0 { return host.unmap(host_page) }
  is_direct = group.is_direct()
  if is_direct {
    (block, sharing) = group.direct_block()
    host.map_file(host_page, block.file, block.index, sharing)
  } else {
    assemble(edit host, host_page, group, fresh)
  }

  proof fast_rights_are_planned(group, has_fast_writer)
  is_stale = has_fast_writer and not is_direct
  host.protect(host_page, group.fast_rights(is_direct, is_stale))
  note_rights(edit host, host_page, group.rights_in_place(is_stale))
}

// Keeps the rights that only need a check where `passes_check` finds them.
inline fn note_rights(edit host: Host, host_page: Int, rights: PartRights) {
  claim host.keeps_other_pages(old host, host_page)
  claim host.protection_of(host_page) == (old host).protection_of(host_page)
  claim host.keeps_frame(old host, host_page)
  claim every place: Place, access: Access {
    if part_has_right(host.notes_of(host_page), place, access) {
      part_has_right(rights, place, access)
    }
  }

  host.set_notes(host_page, rights & for_every_part(host.readiness(host_page)))
}

inline fn assemble(edit host: Host, host_page: Size, group: Group, fresh: Places) {
  claim host.keeps_other_pages(old host, host_page)
  claim if (group.own() & ~fresh) != 0 { host.keeps_frame(old host, host_page) }

  // A private host page may hold bytes that exist nowhere else, so it stays while they're needed.
  kept = if host.is_private(host_page) { (group.own() | group.sealed()) & ~fresh } else { 0 }
  in_place = if kept != 0 {
    kept
  } else if group.sealed() != 0 {
    host.map_spare(host_page, group.labels(), group.sealed())
  } else {
    if group.own() != 0 or not host.is_clean(host_page) { host.map_zeros(host_page) }
    group.own()
  }

  missing = group.with_bytes() & ~in_place
  if missing != 0 { fill_parts(edit host, host_page, group, missing) }
}

fn fill_parts(edit host: Host, host_page: Size, group: Group, places: Places) {
  claim host.keeps_other_pages(old host, host_page)
  claim host.keeps_rights(old host) and host.keeps_frame(old host, host_page)

  for place, part in group.parts {
    if not has_place(places, place) { continue }
    address = host_page * host_page_size + place * small_page_size
    if has_place(group.own(), place) {
      host.clear(address, small_page_size)
    } else {
      host.copy_from_file(part.file, part.original().offset(), address, small_page_size)
    }
  }
}
