// Works out what a host page must contain and allow, from its four parts.

import ./protection { Access, Protection, no_access }
import ./small_page { Parts, permits }

pub type Backing = nothing | assembled

pub data Plan { backing: Backing = :nothing, protection: Protection = no_access }

// Why the host has to refuse an access to a whole page, so that each one is checked.
pub type Reason = unmapped_neighbor | mixed_protections

pub fn plan_for(parts: Parts) -> Plan {
  // The host never lets through an access that would fault on any of the parts.
  claim every access: Access {
    if result.protection.allows(access) {
      every part in parts { permits(part, access) }
    }
  }

  // Uniform pages keep the fast path.
  claim if parts[0] is some(first) and (every part in parts { part == first }) {
    result.protection == first.protection
  }

  Plan {
    backing: if parts.all(part => part is none) { :nothing } else { :assembled },
    protection: Protection {
      can_load: obstacle(parts, :load) is none,
      can_store: obstacle(parts, :store) is none,
      can_fetch: obstacle(parts, :fetch) is none,
    },
  }
}

// What keeps one kind of access off the fast path, if anything does.
pub fn obstacle(parts: Parts, access: Access) -> Reason? {
  for part in parts {
    page = part else return :unmapped_neighbor
    if not page.protection.allows(access) { return :mixed_protections }
  }

  none
}
