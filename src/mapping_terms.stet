// The terms that the claims on mapping and protecting are written in.

part of memory

spec fn Memory.has_range(self, address: Int, size: Int) -> Bool {
  address % 4096 == 0 and 0 <= address < address + size <= @size
}

// Whether a page is the one that a new mapping has `count` pages after its first.
spec fn Memory.is_new_page(
  self,
  page: SmallPage?,
  protection: Protection,
  source: PageSource,
  count: Int,
) -> Bool {
  opaque

  mapped = page else return false
  from = mapped.mapped_from
  is_as_asked = mapped.protection == protection
    and mapped.is_shared == (source is :shared(_))
    and (source is :zeros
      or (from.file == source.page().file and from.index == source.page().index + count))

  is_in_file = from.index * 4096 < @host.size_of(from.file)
  is_as_asked and match (source, mapped.contents) {
    (:zeros, :own) => true
    (:private(_) | :shared(_), :past_end) => not is_in_file
    (:private(_), :sealed(shown)) => is_in_file and shown == from and @host.has_sealed(from.file)
    (:private(_), :file(shown, :private)) =>
      is_in_file and shown == from and not @host.has_sealed(from.file)
    (:shared(_), :file(shown, :shared)) => is_in_file and shown == from
    else => false
  }
}

// A part is mapped, and this protection wouldn't let it store to a sealed file.
spec fn Memory.can_protect(self, host_page: Int, place: Place, protection: Protection) -> Bool {
  opaque

  @table.group(host_page).small_page(place) is some(page)
    and not (protection.can_store and page.is_shared and @host.has_sealed(page.mapped_from.file))
}

spec fn Memory.can_protect_all(self, start: Int, end: Int, protection: Protection) -> Bool {
  every host_page: Int, place: Place {
    if start <= (host_page * 4 + place) * 4096 < end { @can_protect(host_page, place, protection) }
  }
}
