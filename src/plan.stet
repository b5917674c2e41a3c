// Works out what a host page must contain and allow, from its four parts. These are the plain
// rules. group.stet has the faster ones that plan each host page, which are proved to agree with
// them.

import ./host { Sharing }
import ./protection { Access, PartRights, Protection, for_every_part, no_access, part_has_right }
import ./sizes { Place, parts_per_host_page }
import ./small_page { Block, FilePage, Parts, SmallPage, permits }

// A `direct` page is the host's own mapping of a file. An `assembled` one is private memory, which
// holds the bytes of its own and sealed parts, and a copy of the file page that's listed for each
// of the others.
pub type Backing = nothing | direct(Block, Sharing) | assembled([FilePage?; 4])

pub data Plan { backing: Backing = :nothing, protection: Protection = no_access }

pub fn Plan.copy_at(self, place: Place) -> FilePage? {
  if @backing is :assembled(copies) { copies[place] } else { none }
}

// The block of a file that this host page stores to without checks, if there is one.
pub fn Plan.fast_written_block(self) -> Block? {
  if @backing is :direct(block, :shared) and @protection.can_store { block } else { none }
}

// Whether the host page holds a copy that follows a file, or can make such a copy stale.
pub fn Plan.has_aliases(self) -> Bool {
  @fast_written_block() is not none
    or (@backing is :assembled(copies) and copies.any(page => page is not none))
}

// Why the host has to refuse an access to a whole page, so that each one is checked.
pub type Reason =
  | unmapped_neighbor
  | mixed_protections
  | end_of_file
  | copy_on_write
  | shared_copy
  | stale_copy

// `has_fast_writer` says whether any file page among the parts is stored to without checks.
pub fn plan_for(parts: Parts, has_fast_writer: Bool) -> Plan {
  claim suits(result.protection, parts)
  claim result.backing == backing_for(parts)
  claim every access: Access {
    result.protection.has_right_to(access)
      == is_unobstructed(parts, result.backing is :assembled(_), has_fast_writer, access)
  }

  // A store without checks never lands in a copy of a shared file, or in a page that's still
  // following its file.
  claim if result.protection.can_store and result.backing is not :direct(_, :shared) {
    every part in parts { is_detached(part) }
  }

  Plan {
    backing: backing_for(parts),
    protection: Protection {
      can_load: obstacle(parts, has_fast_writer, :load) is none,
      can_store: obstacle(parts, has_fast_writer, :store) is none,
      can_fetch: obstacle(parts, has_fast_writer, :fetch) is none,
    },
  }
}

// A file goes straight through if every part that has bytes is at its own place in the same block.
pub fn backing_for(parts: Parts) -> Backing {
  claim if result is :direct(block, sharing) { lines_up(parts, block, sharing) }
  claim every part in parts {
    if part?.contents is some(:file(page, sharing)) and lines_up(parts, page.block(), sharing) {
      result == :direct(page.block(), sharing)
    }
  }

  claim every part in parts {
    if part?.contents is some(:sealed(page)) and lines_up(parts, page.block(), :private) {
      result == :direct(page.block(), :private)
    }
  }

  claim (result is :nothing) == every part in parts { part?.contents is none | some(:past_end) }
  claim if result is :assembled(listed) {
    every place, part in parts { listed[place] is none or part?.contents is some(:file(_, _)) }
  }

  // Whatever happens to its neighbors, a part that has bytes keeps a place for them.
  claim every place, part in parts {
    match part?.contents {
      some(:own) => result is :assembled(listed) and listed[place] is none
      some(:sealed(_)) =>
        result is :direct(_, :private) or (result is :assembled(listed) and listed[place] is none)
      some(:file(page, _)) =>
        result is :direct(_, _) or (result is :assembled(listed) and listed[place] == page)
      else => true
    }
  }

  var backing = Backing.nothing, is_awkward = false
  var copies: [FilePage?; 4] = [none; 4]
  for place, part in parts {
    page = part else continue
    if page.contents is :own { is_awkward = true }
    (file_page, sharing) = page.contents.origin() else continue
    direct = Backing.direct(file_page.block(), sharing)
    if file_page.index % parts_per_host_page != place { is_awkward = true }
    if backing is not :nothing and backing != direct { is_awkward = true }
    backing = direct
    if page.contents is :file(_, _) { copies[place] = file_page }
  }

  if is_awkward { :assembled(copies) } else { backing }
}

// What keeps one kind of access off the fast path, if anything does.
pub fn obstacle(parts: Parts, has_fast_writer: Bool, access: Access) -> Reason? {
  claim (result is none)
    == is_unobstructed(parts, backing_for(parts) is :assembled(_), has_fast_writer, access)

  is_copied = backing_for(parts) is :assembled(_)
  for part in parts {
    page = part else return :unmapped_neighbor
    if not page.protection.allows(access) { return :mixed_protections }
    match page.contents {
      :own | :sealed(_) => {}
      :past_end => return :end_of_file

      // The host would copy all four parts, and the other three have to go on following the file.
      :file(_, :private) if access is :store => return :copy_on_write
      :file(_, :shared) if access is :store and is_copied => return :shared_copy
      :file(_, _) => if is_copied and has_fast_writer { return :stale_copy }
    }
  }

  none
}

// The accesses that each part allows, and that can then use the host page's own bytes. Any other
// either faults, or has to go to a file.
pub fn rights_in_place(parts: Parts, has_fast_writer: Bool) -> PartRights {
  is_stale = has_fast_writer and backing_for(parts) is :assembled(_)
  var rights: PartRights = 0
  for place, part in parts {
    page = part else continue
    granted = Protection { ..page.protection, can_load: page.protection.allows(:load) }
    allowed = match page.contents {
      :own | :sealed(_) => granted
      :file(_, _) if not is_stale => Protection { ..granted, can_store: false }
      :file(_, _) | :past_end => no_access
    }

    rights |= for_every_part(allowed.rights()) & (0x111 << place)
  }

  rights
}

// A host page's protection suits its parts if it lets through nothing that would fault on any of
// them, and, where the page is uniform, everything else.
pub spec fn suits(protection: Protection, parts: Parts) -> Bool {
  opaque

  every access: Access {
    if protection.has_right_to(access) {
      all_permit(parts, access)
    } else {
      not (all_permit(parts, access) and is_uniform(parts, access))
    }
  }
}

pub spec fn is_unobstructed(
  parts: Parts,
  is_copied: Bool,
  has_fast_writer: Bool,
  access: Access,
) -> Bool {
  every part in parts {
    permits(part, access)
      and if part?.contents is some(:file(_, sharing)) {
        if access is :store {
          sharing is :shared and not is_copied
        } else {
          not (is_copied and has_fast_writer)
        }
      } else {
        true
      }
  }
}

// None of these rights is to an access that would fault.
pub spec fn are_permitted(rights: PartRights, parts: Parts) -> Bool {
  opaque

  every place: Place, access: Access {
    if part_has_right(rights, place, access) { permits(parts[place], access) }
  }
}

pub spec fn all_permit(parts: Parts, access: Access) -> Bool {
  every part in parts { permits(part, access) }
}

// The parts are all detached, or all follow one block of a file in order. Stores to a file only
// count if it's shared, since a private page's first store has to be noticed.
pub spec fn is_uniform(parts: Parts, access: Access) -> Bool {
  match parts[0]?.contents {
    some(:file(page, sharing)) => lines_up(parts, page.block(), sharing)
      and (sharing is :shared or access is not :store)
      and every part in parts { not is_detached(part) }
    else => every part in parts { is_detached(part) }
  }
}

// The file's page that a part follows by way of a copy, if any.
pub spec fn copy_in(parts: Parts, place: Place) -> FilePage? {
  if parts[place]?.contents is some(:file(page, _)) and not goes_straight_through(parts) {
    page
  } else {
    none
  }
}

pub spec fn goes_straight_through(parts: Parts) -> Bool { direct_sharing(parts) is not none }

// How the host maps a file for these parts, if they go straight through.
pub spec fn direct_sharing(parts: Parts) -> Sharing? {
  opaque

  claim if result is some(sharing) {
    every part in parts {
      match part?.contents {
        some(:own) => false
        some(:sealed(_)) => sharing is :private
        some(:file(_, its_sharing)) => its_sharing == sharing
        else => true
      }
    }
  }

  if backing_for(parts) is :direct(_, sharing) { sharing } else { none }
}

// The part has bytes that only the program's stores to it can change.
pub spec fn is_detached(part: SmallPage?) -> Bool { part?.contents is some(:own | :sealed(_)) }

// Each part that has bytes shows those that the host would put there, if it mapped this block.
pub spec fn lines_up(parts: Parts, block: Block, sharing: Sharing) -> Bool {
  every place, part in parts {
    match part?.contents {
      some(:own) => false
      some(:file(page, its_sharing)) =>
        page.file == block.file and page.index == 4 * block.index + place and its_sharing == sharing
      some(:sealed(page)) =>
        page.file == block.file and page.index == 4 * block.index + place and sharing is :private
      else => true
    }
  }
}
