// The terms that the claims on the program's calls are written in.

part of memory

spec fn Memory.has_range(self, address: Int, size: Int) -> Bool {
  address % 4096 == 0 and 0 <= address < address + size <= @size
}

spec fn Memory.names_closed_file(self, source: Source) -> Bool {
  source.file() is some(file) and not @file_ids.is_open(file)
}

spec fn is_offset(offset: Int) -> Bool { 0 <= offset <= 1 << 56 }

// Whether a page is the one that a new mapping has `count` pages after its first.
spec fn Memory.is_new_page(
  self,
  page: SmallPage?,
  protection: Protection,
  source: PageSource,
  count: Int,
) -> Bool {
  opaque

  mapped = page else return false
  from = mapped.mapped_from
  is_as_asked = mapped.protection == protection
    and mapped.is_shared == (source is :shared(_))
    and (source is :zeros
      or (from.file == source.page().file and from.index == source.page().index + count))

  is_in_file = from.index * 4096 < @host.size_of(from.file)
  is_as_asked and match (source, mapped.contents) {
    (:zeros, :own) => true
    (:private(_) | :shared(_), :past_end) => not is_in_file
    (:private(_), :sealed(shown)) => is_in_file and shown == from and @host.has_sealed(from.file)
    (:private(_), :file(shown, :private)) =>
      is_in_file and shown == from and not @host.has_sealed(from.file)
    (:shared(_), :file(shown, :shared)) => is_in_file and shown == from
    else => false
  }
}

// A part is mapped, and this protection wouldn't let it store to a sealed file.
spec fn Memory.can_protect(self, host_page: Int, place: Place, protection: Protection) -> Bool {
  opaque

  @table.group(host_page).small_page(place) is some(page)
    and not (protection.can_store and page.is_shared and @host.has_sealed(page.mapped_from.file))
}

spec fn Memory.can_protect_all(self, start: Int, end: Int, protection: Protection) -> Bool {
  every host_page: Int, place: Place {
    if start <= (host_page * 4 + place) * 4096 < end { @can_protect(host_page, place, protection) }
  }
}

// Every small page that a range touches permits an access.
spec fn Memory.permits_all(self, address: Int, size: Int, access: Access) -> Bool {
  every page: Int {
    if size > 0 and address - 4096 < page * 4096 < address + size {
      permits(@table.get(page), access)
    }
  }
}

// Wherever a store would succeed, so does a load.
claim every memory: Memory, address: Int, size: Int {
  if memory.permits_all(address, size, :store) { memory.permits_all(address, size, :load) }
}

// An access lies in one host page, which is fast for it and has a frame that's ready.
spec fn Memory.needs_no_check(self, address: Int, size: Size, access: Access) -> Bool {
  address.floor_mod(16384) + size <= 16384
    and @is_fast(address, access)
    and @host.entry(host_page_of(address)).is_ready_for(access)
}

// A fast page is always ready for loads and fetches, however few stores it has had.
claim every memory: Memory, address: Int, access: Access {
  if memory.is_settled() and memory.is_fast(address, access) and access is not :store {
    memory.host.entry(host_page_of(address)).is_ready_for(access)
  }
}

// A fault is at the first byte of a range that can't be reached, and has that byte's cause.
spec fn Memory.is_first_fault(self, fault: Fault, address: Int, size: Int, access: Access) -> Bool {
  address <= fault.address < address + size
    and @permits_all(address, fault.address - address, access)
    and fault.access == access
    and fault_cause(@table.get(page_of(fault.address)), access) == fault.cause
}

// A part as the table would have it, if it knew of all the stores that the host does.
spec fn Memory.known_page(self, host_page: Int, place: Place) -> SmallPage? {
  page = @table.group(host_page).small_page(place)
  if @host.has_had_store(host_page) { as_detached(page) } else { page }
}

// A byte of the program's memory, or none if its small page has no bytes.
spec fn Memory.byte_at(self, host_page: Int, offset: Offset) -> u8? {
  shown_byte(@host, host_page, @table.parts_of(host_page), offset)
}

// A part that may hold a store has the bytes in its host page, and any other has its file's.
spec fn shown_byte(host: Host, host_page: Int, parts: Parts, offset: Offset) -> u8? {
  opaque

  match parts[place_at(offset)]?.contents {
    some(:own) => host.byte_at(host_page, offset)
    some(:sealed(_)) if host.has_had_store(host_page) => host.byte_at(host_page, offset)
    some(:sealed(page) | :file(page, _)) => host.file_byte(page.file, page.index, offset)
    some(:past_end) | none => none
  }
}

// Every small page that a range doesn't touch has the bytes that it had, and so does every file.
spec fn Memory.keeps_bytes_outside(self, before: Memory, address: Int, size: Int) -> Bool {
  @host.keeps_file_bytes(before.host) and @shows_same_bytes_outside(before, address, size)
}

// The same, except that a closed file may have gone with its last page.
spec fn Memory.keeps_used_bytes_outside(self, before: Memory, address: Int, size: Int) -> Bool {
  @keeps_files_in_use(before) and @shows_same_bytes_outside(before, address, size)
}

spec fn Memory.shows_same_bytes_outside(self, before: Memory, address: Int, size: Int) -> Bool {
  every host_page: Int, offset: Offset {
    address <= (host_page * 4 + place_at(offset)) * 4096 < address + size
      or @byte_at(host_page, offset) == before.byte_at(host_page, offset)
  }
}

// The small pages that start in a range are all zeros.
spec fn Memory.has_zeros(self, start: Int, end: Int) -> Bool {
  every host_page: Int, offset: Offset {
    if start <= (host_page * 4 + place_at(offset)) * 4096 < end { @byte_at(host_page, offset) == 0 }
  }
}

// Each page in a range permits a store, and has nothing to copy first.
spec fn Memory.takes_stores(self, address: Int, size: Int) -> Bool {
  every page: Int {
    if size > 0 and address - 4096 < page * 4096 < address + size {
      permits(@table.get(page), :store) and not needs_own_copy(@table.get(page))
    }
  }
}

// The host or the table knows of a store to each private page in a range, so it will be kept.
spec fn Memory.has_noted_stores(self, address: Int, size: Int) -> Bool {
  every page: Int {
    if size > 0 and address - 4096 < page * 4096 < address + size {
      @known_page(page >> 2, place_of(page))?.contents is some(:own | :file(_, :shared))
    }
  }
}

spec fn Memory.is_all_private(self, address: Int, size: Int) -> Bool {
  every page: Int {
    if size > 0 and address - 4096 < page * 4096 < address + size {
      @table.get(page)?.contents is not some(:file(_, :shared))
    }
  }
}

// A store has been noticed, has changed no mapping or protection, and has only changed a file if it
// touched a shared page.
spec fn Memory.has_stored(self, before: Memory, address: Int, size: Int) -> Bool {
  @has_noted_stores(address, size)
    and @table.has_only_detached(before.table)
    and (@host.keeps_file_bytes(before.host)
      or size == 0
      or not before.is_all_private(address, size))
}
