// A page as the program sees it.

import ./host { Inode, Sharing }
import ./mappings { MappingId }
import ./protection { Access, Protection }
import ./sizes { parts_per_host_page, small_page_size }

// A small page of a file, and a block of four, which is all that the host can map.
pub data FilePage { file: Inode, index: Size }
pub data Block { file: Inode, index: Size }

pub fn FilePage.offset(self) -> Int { @index * small_page_size }

pub fn FilePage.block(self) -> Block { Block { file: @file, index: @index / parts_per_host_page } }

// A page's `own` bytes exist nowhere else. A `file` page shows whatever the file holds now, and a
// private one becomes `own` at its first store. A page that's `past_end` of its file has no bytes.
//
// A private page of a sealed file has no changes to follow, so it's `sealed`, and its first store
// isn't checked. Only the host sees that store, and says that the whole host page is dirty.
pub type Contents = own | file(FilePage, Sharing) | sealed(FilePage) | past_end

// The file's page that these bytes come from, and how it's mapped.
pub fn Contents.origin(self) -> (FilePage, Sharing)? {
  match self {
    :file(page, sharing) => (page, sharing)
    :sealed(page) => (page, :private)
    :own | :past_end => none
  }
}

// A page remembers what it was mapped from even while it's `own` or `past_end`, since a resize can
// make it show that again. A page of zeros isn't shared, and is mapped from `no_file`.
pub data SmallPage {
  mapping: MappingId,
  protection: Protection,
  contents: Contents,
  mapped_from: FilePage = FilePage { file: Inode(0), index: 0 },
  is_shared: Bool = false,
}

// The four small pages that share a host page. One that isn't mapped is none.
pub type Parts = [SmallPage?; 4]

// A page as the table has it once it has learned of a store to its host page.
pub spec fn as_detached(page: SmallPage?) -> SmallPage? {
  if page is some(mapped) and mapped.contents is :sealed(_) {
    SmallPage { ..mapped, contents: :own }
  } else {
    page
  }
}

pub spec fn as_own(page: SmallPage?) -> SmallPage? {
  if page is some(mapped) and mapped.contents is not :past_end {
    SmallPage { ..mapped, contents: :own }
  } else {
    page
  }
}

// A page is as it was, unless it was sealed and has become the program's own.
pub spec fn is_kept(was: SmallPage?, now: SmallPage?) -> Bool {
  now == was or now == as_detached(was)
}

// Like `is_kept`, but the page may now belong to another mapping.
pub spec fn is_moved(was: SmallPage?, now: SmallPage?) -> Bool {
  is_kept(without_mapping(was), without_mapping(now))
}

// A page that's kept or moved faults just as it did.
claim every was: SmallPage?, now: SmallPage?, access: Access {
  if is_kept(was, now) or is_moved(was, now) {
    fault_cause(now, access) == fault_cause(was, access)
  }
}

pub spec fn without_mapping(page: SmallPage?) -> SmallPage? {
  if page is some(mapped) { SmallPage { ..mapped, mapping: MappingId(0) } } else { none }
}

// A page's mapping, protection and source, whatever its contents.
pub spec fn as_mapped(page: SmallPage?) -> SmallPage? {
  if page is some(mapped) { SmallPage { ..mapped, contents: :past_end } } else { none }
}

pub spec fn with_protection(page: SmallPage?, protection: Protection) -> SmallPage? {
  if page is some(mapped) { SmallPage { ..mapped, protection } } else { none }
}

pub spec fn needs_own_copy(page: SmallPage?) -> Bool { page?.contents is some(:file(_, :private)) }

// Why an access faults.
pub type Cause = unmapped | protected | past_end_of_file

// The fault that a small-page machine would raise, if any.
pub fn fault_cause(page: SmallPage?, access: Access) -> Cause? {
  claim (result is none) == permits(page, access)

  mapped = page else return :unmapped
  if not mapped.protection.allows(access) { return :protected }
  if mapped.contents is :past_end { :past_end_of_file } else { none }
}

pub spec fn permits(page: SmallPage?, access: Access) -> Bool {
  page is some(mapped) and mapped.protection.allows(access) and mapped.contents is not :past_end
}
