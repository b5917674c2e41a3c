// Lemmas that tie a group's bits to the small pages that they stand for.

part of group

// What each set of places says about the small pages.
pub proof fn places_describe_parts(group: Group) {
  claim every place in 0..4 { describes(group, place) }
}

pub spec fn describes(group: Group, place: Place) -> Bool {
  contents = group.small_page(place)?.contents
  has_place(group.with_bytes(), place) == (contents is some(:own | :sealed(_) | :file(_, _)))
    and has_place(group.own(), place) == (contents is some(:own))
    and has_place(group.sealed(), place) == (contents is some(:sealed(_)))
    and has_place(group.following(), place) == (contents is some(:file(_, _)))
    and has_place(group.shared(), place) == (contents is some(:file(_, :shared)))
}

proof fn places_are_sets(a: Places, b: Places) {
  claim (a == b) == every place in 0..4 { has_place(a, place) == has_place(b, place) } by bits
  claim (a == 0) == every place in 0..4 { not has_place(a, place) } by bits
}

proof fn clears_one_flag(flags: Flags, cleared: Flag, places: Places) {
  claim every flag: Flag, place: Place {
    is_set(flags & ~flag_at(cleared, places), flag, place)
      == (is_set(flags, flag, place) and not (flag == cleared and has_place(places, place)))
  }
}

proof fn sets_all_flags(flags: Flags, places: Places, new: Flags) {
  spec mask = u32(places * 0x1111_1111)

  claim every flag: Flag, place: Place {
    is_set((flags & ~mask) | (new & mask), flag, place)
      == is_set(if has_place(places, place) { new } else { flags }, flag, place)
  }
}

proof fn sets_rights(flags: Flags, places: Places, protection: Protection) {
  spec mask = u32(all_rights_at(places))
  spec after = (flags & ~mask) | (u32(for_every_part(protection.rights())) & mask)

  claim every flag: Flag, place: Place {
    is_set(after, flag, place) == match flag {
      :can_load if has_place(places, place) => protection.can_load
      :can_store if has_place(places, place) => protection.can_store
      :can_fetch if has_place(places, place) => protection.can_fetch
      else => is_set(flags, flag, place)
    }
  }
}

proof fn common_rights_by_place(rights: PartRights) {
  claim every access: Access {
    protection_with(common_rights(rights)).has_right_to(access)
      == every place in 0..4 { part_has_right(rights, place, access) }
  }
}

proof fn masks_by_place(rights: PartRights, places: Places, is_stale: Bool) {
  spec mask =
    for_every_part(if is_stale { all_rights } else { right_to(:store) }) & all_rights_at(places)

  claim every place: Place, access: Access {
    part_has_right(rights & ~mask, place, access)
      == (part_has_right(rights, place, access)
        and not (has_place(places, place) and (is_stale or access is :store)))
  }
}

proof fn fast_rights_by_place(group: Group, is_stale: Bool) {
  claim every access: Access {
    protection_with(common_rights(group.permitted())).has_right_to(access)
      == every place in 0..4 { permits(group.small_page(place), access) }
  }

  claim every access: Access {
    protection_with(common_rights(group.rights_in_place(is_stale))).has_right_to(access)
      == every place in 0..4 {
        permits(group.small_page(place), access) and not group.goes_to_file(place, access, is_stale)
      }
  }

  common_rights_by_place(group.permitted())
  common_rights_by_place(group.rights_in_place(is_stale))
}

pub proof fn fast_rights_are_planned(group: Group, has_fast_writer: Bool) {
  spec is_direct = group.is_direct()
  spec fast = protection_with(group.fast_rights(is_direct, has_fast_writer and not is_direct))

  claim fast == plan_for(group.small_pages(), has_fast_writer).protection
  claim suits(fast, group.small_pages())
  claim every place: Place {
    if fast.can_store { not needs_own_copy(group.small_page(place)) }
  }

  places_describe_parts(group)
  prove every access: Access {
    fast.has_right_to(access)
      == is_unobstructed(group.small_pages(), not is_direct, has_fast_writer, access)
  }

  spec planned = plan_for(group.small_pages(), has_fast_writer).protection
  prove every access: Access { fast.has_right_to(access) == planned.has_right_to(access) }
}

pub proof fn new_parts_match_source(
  new: NewParts,
  place: Place,
  protection: Protection,
  source: PageSource,
  is_sealed: Bool,
) {
  require new.flags == flags_for(protection, source, is_sealed)
  require 0 <= new.first_index + place <= 1 << 56

  spec original = FilePage { file: new.file, index: new.first_index + place }

  claim new.small_page(place) is some(page)
    and page.protection == protection
    and page.mapped_from == original
    and page.is_shared == (source is :shared(_))
    and page.contents == match source {
      _ if has_place(new.past_end, place) => Contents.past_end
      :zeros => :own
      :private(_) => if is_sealed { :sealed(original) } else { :file(original, :private) }
      :shared(_) => :file(original, :shared)
    }
}

pub proof fn detached_parts(group: Group, fresh: Places) {
  spec kept = (group.own() | group.sealed()) & ~fresh

  claim every place in 0..4 {
    has_place(kept, place)
      == ((has_place(group.own(), place) or has_place(group.sealed(), place))
        and not has_place(fresh, place))
  }

  claim if (group.sealed() & ~fresh) != 0 { kept != 0 }
  claim every place in 0..4 {
    if has_place(kept, place) { kept != 0 }
  }
}

// A group's count only changes by what happens at the replaced places.
pub proof fn recounts_places(before: Group, after: Group, replaced: Places) {
  require after.has_files_of(before, replaced)

  claim every file: Inode {
    after.count_from(file, all_places) - before.count_from(file, all_places)
      == after.count_from(file, replaced) - before.count_from(file, replaced)
  }
}
