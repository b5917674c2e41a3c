// The terms that the report's claims are written in, and the lemmas that prove them.

part of memory

// A small page permits an access, and yet its host page doesn't.
spec fn Memory.has_lost(self, host_page: Int, place: Place, access: Access) -> Bool {
  opaque

  permits(@table.group(host_page).small_page(place), access)
    and not @host.protection_of(host_page).has_right_to(access)
}

spec fn Memory.mapping_at(self, host_page: Int, place: Place) -> MappingId {
  @table.group(host_page).parts[place].mapping
}

spec fn Memory.mapping_has_lost(self, id: MappingId, access: Access) -> Bool {
  opaque

  any host_page: Int, place: Place {
    @has_lost(host_page, place, access) and @mapping_at(host_page, place) == id
  }
}

spec fn Memory.names(self, loss: Loss, id: MappingId) -> Bool {
  @mappings.was_made_as(id, loss.name, loss.mapped_at)
}

// A loss names a mapping and at least one access, and that mapping has lost each of them.
spec fn Memory.is_true_loss(self, loss: Loss, id: MappingId) -> Bool {
  opaque

  claim if result { @names(loss, id) }

  @names(loss, id) and loss.accesses.size > 0 and every access: Access {
    if loss.accesses.has(access) { @mapping_has_lost(id, access) }
  }
}

spec fn Memory.are_true(self, losses: Losses) -> Bool {
  every key, loss in losses { @is_true_loss(loss, key.0) }
}

spec fn lists(losses: Losses, id: MappingId, access: Access) -> Bool {
  opaque

  any reason: Reason { lists_under(losses, id, reason, access) }
}

spec fn lists_under(losses: Losses, id: MappingId, reason: Reason, access: Access) -> Bool {
  opaque

  losses.get((id, reason)) is some(loss) and loss.accesses.has(access)
}

spec fn Memory.are_listed(self, losses: Losses, host_page: Int) -> Bool {
  every place: Place, access: Access {
    if @has_lost(host_page, place, access) { lists(losses, @mapping_at(host_page, place), access) }
  }
}

spec fn Memory.are_lost(self, rights: PartRights, host_page: Int) -> Bool {
  every place: Place, access: Access {
    part_has_right(rights, place, access) == @has_lost(host_page, place, access)
  }
}

proof fn lost_rights(memory: Memory, host_page: Int) {
  spec group = memory.table.group(host_page)

  claim every place: Place, access: Access {
    if memory.has_lost(host_page, place, access) { group.mapped() != 0 }
  }

  claim every rights: Rights {
    if protection_with(rights) == memory.host.protection_of(host_page) {
      memory.are_lost(group.permitted() & ~for_every_part(rights), host_page)
    }
  } by {
    removes_rights(group.permitted(), rights)
  }
}

proof fn removes_rights(rights: PartRights, removed: Rights) {
  claim every place: Place, access: Access {
    part_has_right(rights & ~for_every_part(removed), place, access)
      == (part_has_right(rights, place, access)
        and not protection_with(removed).has_right_to(access))
  }
}

proof fn adds_rights(rights: PartRights, added: PartRights, kind: Access) {
  claim every place: Place, access: Access {
    part_has_right(rights | (added & for_every_part(right_to(kind))), place, access)
      == (part_has_right(rights, place, access)
        or (access == kind and part_has_right(added, place, access)))
  }
}
