// A page as the program sees it.

import ./protection { Access, Protection }

pub data SmallPage { protection: Protection }

// The four small pages that share a host page. One that isn't mapped is none.
pub type Parts = [SmallPage?; 4]

// Why an access faults.
pub type Cause = unmapped | protected

// The fault that a small-page machine would raise, if any.
pub fn fault_cause(page: SmallPage?, access: Access) -> Cause? {
  claim (result is none) == permits(page, access)

  mapped = page else return :unmapped
  if mapped.protection.allows(access) { none } else { :protected }
}

pub spec fn permits(page: SmallPage?, access: Access) -> Bool {
  page is some(mapped) and mapped.protection.allows(access)
}
