// A small-page address space, and the calls that change its mappings.

part accesses, files, report, settling, words

import unicode
import ./aliases { Aliases }
import ./failures { Fault, Refusal }
import ./gaps { Gaps }
import ./host { FileId, FileMode, Host }
import ./mappings { Mapping, MappingId, Mappings }
import ./page_table { PageTable }
import ./plan {
  Reason, all_permit, is_detached, is_uniform, obstacle, plan_for, rights_in_place, suits,
}
import ./protection { Access, PartRights, Protection, for_every_part, part_has_right }
import ./routes { Route, Routes }
import ./sizes {
  Pages, host_page_of, host_page_size, is_in_one_host_page, is_in_one_page, page_of,
  parts_per_host_page, pieces, place_of, small_page_size, within_host_page, within_page,
}
import ./small_page { Contents, FilePage, SmallPage, fault_cause, permits, when_dirty }
import ./source { Source, file_page_of }
import ./sparse { is_in_one_line }

pub type Memory {
  pub readonly size: Size,
  host: Host,
  table: PageTable,
  gaps: Gaps,
  mappings: Mappings = Mappings.new(),
  aliases: Aliases = Aliases.new(),
  routes: Routes = Routes.new(),
}
  claim every pub method {
    if (old self).is_settled() { @is_settled() }
  }

// Makes an empty address space, which by default is that of a 32-bit program.
pub fn Memory.new(size: Size = 1 << 32) -> Memory {
  claim result.is_settled()

  require size % small_page_size == 0

  host_page_count = size.ceil_div(host_page_size)
  Memory {
    size,
    host: Host.new(host_page_count),
    table: PageTable.new(host_page_count),
    gaps: Gaps.new(page_of(size)),
  }
}

// Maps zeros or a file wherever there's room, like mmap, and returns the address. Unless the
// address space is crowded, the mapping is aligned with its file and has its host pages to itself.
pub fn Memory.map(
  edit self,
  size: Int,
  protection: Protection,
  source: Source = :zeros,
  name: Str = "unnamed",
) -> Int fails Refusal {
  if size <= 0 { fail :bad_size }
  place = page_of(source.offset()) % parts_per_host_page
  first = @gaps.find(size.ceil_div(small_page_size), place) else fail :no_room
  address = first * small_page_size
  @map_at(address, size, protection, source, name)
  address
}

// Maps zeros or a file in place of whatever is at an address, like mmap with MAP_FIXED. The size is
// rounded up to whole small pages, and the name is for the report.
pub fn Memory.map_at(
  edit self,
  address: Int,
  size: Int,
  protection: Protection,
  source: Source = :zeros,
  name: Str = "unnamed",
) fails Refusal {
  pages = @pages_in(address, size)
  if source.offset() % small_page_size != 0 { fail :misaligned }
  @check_seal(source, protection)
  @gaps.occupy(pages)
  mapping = @mappings.add(name, pages, source)
  @keep_stores(pages)
  for page in pages.first..pages.end {
    invariant if (old self).is_settled() { @is_settled_outside(pages) }

    contents = @new_contents(source, page - pages.first)
    @replace_page(page, SmallPage { mapping, protection, contents })
  }

  @settle(pages)
  match source {
    :zeros => @clear(pages)
    :private(file, _) => if @host.is_sealed(file) { @copy_sealed_pages(pages) }
    :shared(_, _) => {}
  }
}

fn Memory.new_contents(self, source: Source, pages_in: Size) -> Contents {
  (page, sharing) = file_page_of(source, pages_in) else return :own
  if page.offset() >= @host.file_size(page.file) { return :past_end }
  if sharing is :private and @host.is_sealed(page.file) {
    :sealed(page)
  } else {
    :file(page, sharing)
  }
}

// Moves what the host knows of past stores into the table, before some pages are replaced. Their
// neighbors then keep those stores, and the new pages start clean.
fn Memory.keep_stores(edit self, pages: Pages) {
  for host_page in pages.first_host_page()..pages.end_host_page() {
    if not @host.is_dirty(host_page) { continue }
    for place, part in when_dirty(@table.group(host_page).parts) {
      @table.set(host_page * parts_per_host_page + place, part)
    }

    @host.mark_clean(host_page)
  }
}

// A host page that has stayed mapped still holds the bytes of its earlier parts.
fn Memory.clear(edit self, pages: Pages) {
  for page in pages.first..pages.end { @host.clear(page * small_page_size, small_page_size) }
}

// Fills the new sealed pages that don't go straight through. Their file never changes, so this is
// the only time that they're copied.
fn Memory.copy_sealed_pages(edit self, pages: Pages) {
  for page in pages.first..pages.end {
    if @table.get(page)?.contents is some(:sealed(original))
        and @table.group(page / parts_per_host_page).plan.backing is :assembled(_) {
      @copy_page(original, page)
    }
  }
}

fn Memory.copy_page(edit self, original: FilePage, page: Int) {
  @host.copy_from_file(original.file, original.offset(), page * small_page_size, small_page_size)
}

// Unmaps every small page that a range touches. It doesn't matter if some aren't mapped.
pub fn Memory.unmap(edit self, address: Int, size: Int) fails Refusal {
  claim succeeds == (address % 4096 == 0 and 0 <= address < address + size <= old @size)

  // The range's pages are gone, and every other keeps its mapping and its protection.
  claim every page: Int {
    if succeeds and address <= page * 4096 < address + size {
      @table.get(page) is none
    } else {
      @table.get(page) == (old @table).get(page)
    }
  }

  pages = @pages_in(address, size)
  @gaps.release(pages)
  for page in pages.first..pages.end {
    invariant if (old self).is_settled() { @is_settled_outside(pages) }
    invariant every other: Int {
      @table.get(other) == if pages.first <= other < page { none } else { (old @table).get(other) }
    }

    @replace_page(page, none)
  }

  @settle(pages)
}

// Changes the protection of every small page that a range touches. As on Linux, it fails at the
// first page that can't be changed, and the pages before that one keep their new protection.
pub fn Memory.protect(edit self, address: Int, size: Int, protection: Protection) fails Refusal {
  if size == 0 and address % small_page_size == 0 { return }
  pages = @pages_in(address, size)
  for page in pages.first..pages.end {
    invariant if (old self).is_settled() { @is_settled_outside(Pages { ..pages, end: page }) }

    @set_protection(page, protection) catch refusal {
      @settle(Pages { first: pages.first, end: page })
      fail refusal
    }
  }

  @settle(pages)
}

fn Memory.set_protection(edit self, page: Int, protection: Protection) {
  mapped = @table.get(page) else fail Refusal.not_mapped
  @check_seal(@mappings.get(mapped.mapping).source, protection)
  @table.set(page, SmallPage { ..mapped, protection })
}

fn Memory.replace_page(edit self, page: Int, replacement: SmallPage?) {
  if @table.get(page) is some(replaced) { @mappings.release_pages(replaced.mapping, 1) }
  @table.set(page, replacement)
}

fn Memory.check_seal(self, source: Source, protection: Protection) {
  if source is :shared(file, _) and protection.can_store and @host.is_sealed(file) {
    fail Refusal.sealed_file
  }
}

fn Memory.pages_in(self, address: Int, size: Int) -> Pages {
  if address % small_page_size != 0 { fail Refusal.misaligned }
  if size <= 0 { fail Refusal.bad_size }
  if not 0 <= address <= @size - size { fail Refusal.out_of_range }
  Pages { first: address / small_page_size, end: (address + size).ceil_div(small_page_size) }
}
