// A plain small-page machine, which says what the program should see. It has no host pages, and
// shares only its types with the package.

import smallpages { Access, Fault, Protection, Refusal }

pub data Page { protection: Protection, bytes: List<u8> }

pub data Machine { pages: Map<Int, Page> = Map() }

pub fn Machine.map(edit self, first: Int, count: Int, protection: Protection) {
  for page in first..first + count {
    @pages[page] = Page { protection, bytes: List.filled(4096, u8(0)) }
  }
}

pub fn Machine.unmap(edit self, first: Int, count: Int) {
  for page in first..first + count { _ = @pages.swap_remove(page) }
}

pub fn Machine.protect(edit self, first: Int, count: Int, protection: Protection) -> Refusal? {
  for number in first..first + count {
    edit page = @pages.get(number) else return :not_mapped
    page.protection = protection
  }

  none
}

pub fn Machine.fault(self, address: Int, size: Int, access: Access) -> Fault? {
  var at = address
  while at < address + size {
    page = @pages.get(at / 4096) else return Fault { address: at, access, cause: :unmapped }
    is_allowed = match access {
      :load => page.protection.can_load
      :store => page.protection.can_store
      :fetch => page.protection.can_fetch
    }

    if not is_allowed { return Fault { address: at, access, cause: :protected } }
    at = (at / 4096 + 1) * 4096
  }

  none
}

pub fn Machine.page_bytes(self, page: Int) -> [u8] { @pages[page].bytes }

pub fn Machine.read(self, address: Int, size: Size) -> List<u8> {
  List.filled_by(size, i => @page_bytes((address + i) / 4096)[(address + i) % 4096])
}

pub fn Machine.write(edit self, address: Int, bytes: [u8]) {
  for i, byte in bytes {
    @pages[(address + i) / 4096].bytes[(address + i) % 4096] = byte
  }
}
