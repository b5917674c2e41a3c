// A small-page address space, and the calls that change its mappings.

part accesses, settling

import ./failures { Fault, Refusal }
import ./host { Host }
import ./page_table { PageTable }
import ./plan { plan_for }
import ./protection { Access, Protection }
import ./sizes { Pages, host_page_size, pieces, small_page_size }
import ./small_page { SmallPage, fault_cause }

pub type Memory { pub readonly size: Size, host: Host, table: PageTable }

// Makes an empty address space, which by default is that of a 32-bit program.
pub fn Memory.new(size: Size = 1 << 32) -> Memory {
  require size % small_page_size == 0

  host_page_count = size.ceil_div(host_page_size)
  Memory { size, host: Host.new(host_page_count), table: PageTable.new(host_page_count) }
}

// Maps zeros in place of whatever is at an address. The size is rounded up to whole small pages.
pub fn Memory.map_at(edit self, address: Int, size: Int, protection: Protection) fails Refusal {
  pages = @pages_in(address, size)
  for page in pages.first..pages.end { @table.set(page, SmallPage { protection }) }
  @settle(pages)

  // A host page that has stayed mapped for its other parts still holds the old bytes.
  for page in pages.first..pages.end { @host.clear(page * small_page_size, small_page_size) }
}

// Unmaps every small page that a range touches. It doesn't matter if some aren't mapped.
pub fn Memory.unmap(edit self, address: Int, size: Int) fails Refusal {
  pages = @pages_in(address, size)
  for page in pages.first..pages.end { @table.set(page, none) }
  @settle(pages)
}

// Changes the protection of every small page that a range touches. As on Linux, it fails at the
// first page that can't be changed, and the pages before that one keep their new protection.
pub fn Memory.protect(edit self, address: Int, size: Int, protection: Protection) fails Refusal {
  if size == 0 and address % small_page_size == 0 { return }
  pages = @pages_in(address, size)
  for page in pages.first..pages.end {
    @set_protection(page, protection) catch refusal {
      @settle(Pages { first: pages.first, end: page })
      fail refusal
    }
  }

  @settle(pages)
}

fn Memory.set_protection(edit self, page: Int, protection: Protection) {
  if @table.get(page) is none { fail Refusal.not_mapped }
  @table.set(page, SmallPage { protection })
}

fn Memory.pages_in(self, address: Int, size: Int) -> Pages {
  if address % small_page_size != 0 { fail Refusal.misaligned }
  if size <= 0 { fail Refusal.bad_size }
  if not 0 <= address <= @size - size { fail Refusal.out_of_range }
  Pages { first: address / small_page_size, end: (address + size).ceil_div(small_page_size) }
}
