// A small-page address space, and the calls that change its mappings.

part accesses, files, report, settling, words

import unicode
import ./aliases { Aliases }
import ./failures { Fault, Refusal }
import ./gaps { Gaps }
import ./group { Group, fast_rights_are_planned, flags_for }
import ./host { FileId, FileMode, Host, Sharing }
import ./mappings { Mapping, MappingId, Mappings }
import ./page_table { PageTable }
import ./plan { Plan, Reason, all_permit, are_permitted, is_uniform, obstacle, suits }
import ./protection {
  Access, PartRights, Protection, all_rights_at, for_every_part, part_has_right, right_to,
}
import ./routes { Route, Routes }
import ./sizes {
  Pages, Place, Places, all_places, first_place, has_place, host_page_of, host_page_size,
  is_in_one_host_page, is_in_one_page, only_place, page_of, parts_per_host_page, pieces, place_of,
  places_before, small_page_size, within_host_page, within_page,
}
import ./small_page { FilePage, Parts, as_detached, fault_cause, permits }
import ./source { Source }
import ./sparse { is_in_one_line }

pub type Memory {
  pub readonly size: Size,
  host: Host,
  table: PageTable,
  gaps: Gaps,
  mappings: Mappings = Mappings.new(),
  aliases: Aliases = Aliases.new(),
  routes: Routes = Routes.new(),
}
  claim every pub method {
    if (old self).is_settled() { @is_settled() }
  }

// Makes an empty address space, which by default is that of a 32-bit program.
pub fn Memory.new(size: Size = 1 << 32) -> Memory {
  claim result.is_settled()

  require size % small_page_size == 0

  host_page_count = size.ceil_div(host_page_size)
  Memory {
    size,
    host: Host.new(host_page_count),
    table: PageTable.new(host_page_count),
    gaps: Gaps.new(page_of(size)),
  }
}

// Maps zeros or a file wherever there's room, like mmap, and returns the address. Unless the
// address space is crowded, the mapping is aligned with its file and has its host pages to itself.
pub fn Memory.map(
  edit self,
  size: Int,
  protection: Protection,
  source: Source = :zeros,
  name: Str = "unnamed",
) -> Int fails Refusal {
  if size <= 0 { fail :bad_size }
  place = page_of(source.offset()) % parts_per_host_page
  first = @gaps.find(size.ceil_div(small_page_size), place) else fail :no_room
  address = first * small_page_size
  @map_at(address, size, protection, source, name)
  address
}

// Maps zeros or a file in place of whatever is at an address, like mmap with MAP_FIXED. The size is
// rounded up to whole small pages, and the name is for the report.
pub fn Memory.map_at(
  edit self,
  address: Int,
  size: Int,
  protection: Protection,
  source: Source = :zeros,
  name: Str = "unnamed",
) fails Refusal {
  pages = @pages_in(address, size)
  if source.offset() % small_page_size != 0 { fail :misaligned }
  @check_seal(source, protection)
  @gaps.occupy(pages)
  mapping = @mappings.add(name, pages, source)
  file = source.file() else FileId(0)
  flags = flags_for(protection, source, source is not :zeros and @host.is_sealed(file))
  shift = page_of(source.offset()) - pages.first
  end_of_bytes = if source is :zeros { pages.end } else { @end_page_of(file) - shift }
  for host_page in pages.first_host_page()..pages.end_host_page() {
    places = pages.places_in(host_page)
    @change_group(host_page, replaced: places, change: (edit group) => {
      group.map(places, flags, mapping, file, host_page * parts_per_host_page + shift)
      if end_of_bytes < pages.end {
        group.put_past_end(places & ~places_before(end_of_bytes, host_page))
      }
    })
  }
}

// The first of a file's small pages that's past its end.
fn Memory.end_page_of(self, file: FileId) -> Int { @host.file_size(file).ceil_div(small_page_size) }

// Unmaps every small page that a range touches. It doesn't matter if some aren't mapped.
pub fn Memory.unmap(edit self, address: Int, size: Int) fails Refusal {
  claim succeeds == (address % 4096 == 0 and 0 <= address < address + size <= old @size)

  // The range's pages are gone, and every other is as it was, except that a sealed one may become
  // the program's own if it shares a host page with the range.
  claim every page: Int {
    (was, now) = ((old @table).get(page), @table.get(page))
    if succeeds and address <= page * 4096 < address + size {
      now is none
    } else if succeeds and address - 16384 < page.floor_div(4) * 16384 < address + size {
      now == was or now == as_detached(was)
    } else {
      now == was
    }
  }

  pages = @pages_in(address, size)
  @gaps.release(pages)
  for host_page in pages.first_host_page()..pages.end_host_page() {
    invariant every other: Int, place: Place {
      was = (old @table).group(other).small_page(place)
      now = @table.group(other).small_page(place)
      if not pages.first_host_page() <= other < host_page {
        now == was
      } else if pages.first <= other * 4 + place < pages.end {
        now is none
      } else {
        now == was or now == as_detached(was)
      }
    }

    places = pages.places_in(host_page) & @table.group(host_page).mapped()
    if places != 0 {
      @change_group(host_page, replaced: places, change: (edit group) => group.unmap(places))
    }
  }
}

// Changes the protection of every small page that a range touches. As on Linux, it fails at the
// first page that can't be changed, and the pages before that one keep their new protection.
pub fn Memory.protect(edit self, address: Int, size: Int, protection: Protection) fails Refusal {
  if size == 0 and address % small_page_size == 0 { return }
  pages = @pages_in(address, size)
  for host_page in pages.first_host_page()..pages.end_host_page() {
    (places, refusal) = @protectable(host_page, pages.places_in(host_page), protection)
    if places != 0 {
      @change_group(
        host_page,
        replaced: 0,
        change: (edit group) => group.protect(places, protection),
      )
    }

    if refusal is some(reason) { fail reason }
  }
}

// Those of some places that come before the first that can't take a protection, and why it can't.
inline fn Memory.protectable(
  self,
  host_page: Int,
  places: Places,
  protection: Protection,
) -> (Places, Refusal?) {
  group = @table.group(host_page)
  var refused = places & ~group.mapped()
  if protection.can_store and group.mapped_as_shared() != 0 {
    for place, part in group.parts {
      if has_place(places & group.mapped_as_shared(), place) and @host.is_sealed(part.file) {
        refused |= only_place(place)
      }
    }
  }

  if refused == 0 { return (places, none) }
  first = first_place(refused)
  refusal: Refusal = if has_place(group.mapped(), first) { :sealed_file } else { :not_mapped }
  (places & (only_place(first) - 1), refusal)
}

fn Memory.check_seal(self, source: Source, protection: Protection) {
  if source is :shared(file, _) and protection.can_store and @host.is_sealed(file) {
    fail Refusal.sealed_file
  }
}

fn Memory.pages_in(self, address: Int, size: Int) -> Pages {
  if address % small_page_size != 0 { fail Refusal.misaligned }
  if size <= 0 { fail Refusal.bad_size }
  if not 0 <= address <= @size - size { fail Refusal.out_of_range }
  Pages { first: address / small_page_size, end: (address + size).ceil_div(small_page_size) }
}
