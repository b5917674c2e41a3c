// The kinds of access, and which of them a page allows.

import ./sizes { Place, Places }

pub type Access = load | store | fetch

// The rights that a page is asked to have.
pub data Protection { can_load: Bool = false, can_store: Bool = false, can_fetch: Bool = false }

pub const no_access = Protection {}
pub const read_only = Protection { can_load: true }
pub const read_write = Protection { can_load: true, can_store: true }
pub const read_execute = Protection { can_load: true, can_fetch: true }

// The right to store brings the right to load, as on x86. No other right implies another.
pub fn Protection.allows(self, access: Access) -> Bool {
  @has_right_to(access) or (access is :load and @can_store)
}

// The host takes its own protections literally.
internal fn Protection.has_right_to(self, access: Access) -> Bool {
  match access {
    :load => @can_load
    :store => @can_store
    :fetch => @can_fetch
  }
}

// A protection with one bit for each kind of access.
pub type Rights = u8 where it <= 7

pub const all_rights: Rights = 7

pub inline fn right_to(access: Access) -> Rights {
  match access {
    :load => 1
    :store => 2
    :fetch => 4
  }
}

internal fn Protection.rights(self) -> Rights {
  u8(Int(@can_load) + 2 * Int(@can_store) + 4 * Int(@can_fetch))
}

pub fn protection_with(rights: Rights) -> Protection {
  Protection {
    can_load: (rights & right_to(:load)) != 0,
    can_store: (rights & right_to(:store)) != 0,
    can_fetch: (rights & right_to(:fetch)) != 0,
  }
}

// The rights of each of a host page's parts. There are four bits for each kind of access, one for
// each place.
pub type PartRights = u16

pub inline fn all_rights_at(places: Places) -> PartRights { u16(places * 0x111) }

pub inline fn part_has_right(rights: PartRights, place: Place, access: Access) -> Bool {
  ((Int(rights) >> (4 * Int(access) + place)) & 1) != 0
}

pub inline fn for_every_part(rights: Rights) -> PartRights {
  u16(rights & 1) * 0xf + u16(rights & 2) * 0x78 + u16(rights & 4) * 0x3c0
}

// Adds the right to load to each part that has the right to store.
pub inline fn with_implied_loads(rights: PartRights) -> PartRights {
  rights | ((rights >> 4) & 0xf)
}

// The rights that all four parts have.
pub inline fn common_rights(rights: PartRights) -> Rights {
  pairs = rights & (rights >> 1)
  fours = pairs & (pairs >> 2) & 0x111
  u8((fours | (fours >> 3) | (fours >> 6)) & 7)
}

expect Access.all.filter(access => read_write.allows(access)) == [:load, :store]
expect Access.all.filter(access => read_execute.allows(access)) == [:load, :fetch]
expect Access.all.filter(access => Protection { can_store: true }.allows(access)) == [:load, :store]
expect Access.all.filter(access => Protection { can_fetch: true }.allows(access)) == [:fetch]
