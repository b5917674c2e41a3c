// The terms that the claims on mapping and protecting are written in.

part of memory

spec fn Memory.has_range(self, address: Int, size: Int) -> Bool {
  address % 4096 == 0 and 0 <= address < address + size <= @size
}

// Whether a page is the one that a new mapping has `count` pages after its first.
spec fn Memory.is_new_page(
  self,
  page: SmallPage?,
  protection: Protection,
  source: PageSource,
  count: Int,
) -> Bool {
  opaque

  mapped = page else return false
  from = mapped.mapped_from
  is_as_asked = mapped.protection == protection
    and mapped.is_shared == (source is :shared(_))
    and (source is :zeros
      or (from.file == source.page().file and from.index == source.page().index + count))

  is_in_file = from.index * 4096 < @host.size_of(from.file)
  is_as_asked and match (source, mapped.contents) {
    (:zeros, :own) => true
    (:private(_) | :shared(_), :past_end) => not is_in_file
    (:private(_), :sealed(shown)) => is_in_file and shown == from and @host.has_sealed(from.file)
    (:private(_), :file(shown, :private)) =>
      is_in_file and shown == from and not @host.has_sealed(from.file)
    (:shared(_), :file(shown, :shared)) => is_in_file and shown == from
    else => false
  }
}

// A run of pages is as a new mapping would have it. The files' sizes and seals are those of
// `before`.
spec fn Memory.has_mapped(
  self,
  before: Memory,
  pages: Pages,
  protection: Protection,
  source: PageSource,
) -> Bool {
  every page: Int {
    if is_in(pages, page) {
      before.is_new_page(@page_at(page), protection, source, page - pages.first)
    }
  }
}

spec fn Memory.has_unmapped(self, pages: Pages) -> Bool {
  every page: Int {
    if is_in(pages, page) { @page_at(page) is none }
  }
}

// A page is mapped, and this protection wouldn't let it store to a sealed file.
spec fn Memory.can_protect(self, page: Int, protection: Protection) -> Bool {
  opaque

  @page_at(page) is some(mapped)
    and not (protection.can_store
      and mapped.is_shared
      and @host.has_sealed(mapped.mapped_from.file))
}

spec fn Memory.can_protect_all(self, first: Int, end: Int, protection: Protection) -> Bool {
  every page: Int {
    if first <= page < end { @can_protect(page, protection) }
  }
}

// What `can_protect` comes to in a group's bits.
proof fn can_protect_by_bits(
  memory: Memory,
  host_page: Size,
  place: Place,
  protection: Protection,
) {
  spec group = memory.table.group(host_page)

  claim memory.can_protect(host_page * 4 + place, protection)
    == (has_place(group.mapped(), place)
      and not (protection.can_store
        and has_place(group.mapped_as_shared(), place)
        and memory.host.has_sealed(group.parts[place].file)))
}
