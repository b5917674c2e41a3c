// The terms that the claims on loads, stores and fetches are written in.

part of memory

// Every small page that a range touches permits an access.
spec fn Memory.permits_all(self, address: Int, size: Int, access: Access) -> Bool {
  every page: Int {
    if size > 0 and address - 4096 < page * 4096 < address + size {
      permits(@table.get(page), access)
    }
  }
}

// Wherever a store would succeed, so does a load.
claim every memory: Memory, address: Int, size: Int {
  if memory.permits_all(address, size, :store) { memory.permits_all(address, size, :load) }
}

// An access lies in one host page, which is fast for it and has a frame that's ready.
spec fn Memory.needs_no_check(self, address: Int, size: Size, access: Access) -> Bool {
  address.floor_mod(16384) + size <= 16384
    and @is_fast(address, access)
    and @host.entry(host_page_of(address)).is_ready_for(access)
}

// A fast page is always ready for loads and fetches, however few stores it has had.
claim every memory: Memory, address: Int, access: Access {
  if memory.is_settled() and memory.is_fast(address, access) and access is not :store {
    memory.host.entry(host_page_of(address)).is_ready_for(access)
  }
}

// A fault is at the first byte of a range that can't be reached, and has that byte's cause.
spec fn Memory.is_first_fault(self, fault: Fault, address: Int, size: Int, access: Access) -> Bool {
  address <= fault.address < address + size
    and @permits_all(address, fault.address - address, access)
    and fault.access == access
    and fault_cause(@table.get(page_of(fault.address)), access) == fault.cause
}

// Each page in a range permits a store, and has nothing to copy first.
spec fn Memory.takes_stores(self, address: Int, size: Int) -> Bool {
  every page: Int {
    if size > 0 and address - 4096 < page * 4096 < address + size {
      permits(@table.get(page), :store) and not needs_own_copy(@table.get(page))
    }
  }
}

// The host or the table knows of a store to each private page in a range, so it will be kept.
spec fn Memory.has_noted_stores(self, address: Int, size: Int) -> Bool {
  every page: Int {
    if size > 0 and address - 4096 < page * 4096 < address + size {
      @known_page(page >> 2, place_of(page))?.contents is some(:own | :file(_, :shared))
    }
  }
}

spec fn Memory.is_all_private(self, address: Int, size: Int) -> Bool {
  every page: Int {
    if size > 0 and address - 4096 < page * 4096 < address + size {
      @table.get(page)?.contents is not some(:file(_, :shared))
    }
  }
}

// A store has been noticed, has changed no mapping or protection, and has only changed a file if it
// touched a shared page.
spec fn Memory.has_stored(self, before: Memory, address: Int, size: Int) -> Bool {
  @has_noted_stores(address, size)
    and @table.has_only_detached(before.table)
    and (@host.keeps_file_bytes(before.host)
      or size == 0
      or not before.is_all_private(address, size))
}
