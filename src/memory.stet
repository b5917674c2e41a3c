// A small-page address space, and the calls that change its mappings.

part accesses, access_terms, words
part files, file_terms
part mapping_terms
part page_terms, page_proofs
part remap, moving, remap_terms, remap_proofs
part report, report_terms
part settling, settled, settled_proofs, true_copies

import unicode
import ./addresses { choose_first_page }
import ./aliases { Aliases }
import ./failures { Fault, Refusal }
import ./file_ids { FileId, FileIds }
import ./gaps { Gaps }
import ./group {
  Change, Group, NewParts, detached_parts, fast_rights_are_planned, flags_for,
  new_parts_match_source, places_describe_parts, recounts_places,
}
import ./host { Entry, FileMode, Holding, Host, Inode, Sharing }
import ./mappings { Mapping, MappingId, Mappings, Successors }
import ./page_counts { PageCounts }
import ./page_table { PageTable }
import ./plan {
  Plan, Reason, all_permit, are_permitted, backing_for, copy_in, direct_sharing,
  goes_straight_through, is_detached, is_uniform, lines_up, obstacle, suits,
}
import ./protection {
  Access, PartRights, Protection, Rights, all_rights_at, for_every_part, part_has_right,
  protection_with, right_to,
}
import ./routes { Route, Routes }
import ./sizes {
  Offset, Pages, Place, Places, all_places, first_place, has_place, host_page_of, host_page_size,
  is_in_one_host_page, is_in_one_page, only_place, page_of, parts_per_host_page, pieces, place_at,
  place_of, places_before, places_without, small_page_size, within_host_page, within_page,
}
import ./small_page {
  Block, FilePage, Parts, SmallPage, as_detached, as_mapped, as_own, without_mapping, fault_cause,
  is_kept, is_moved, needs_own_copy, permits, with_protection,
}
import ./source { PageSource, Source, by_page, source_of }

pub type Memory {
  pub readonly size: Size,
  host: Host,
  table: PageTable,
  gaps: Gaps,
  file_ids: FileIds = FileIds.new(),
  mappings: Mappings = Mappings.new(),
  aliases: Aliases = Aliases.new(),
  routes: Routes = Routes.new(),
}
  claim every pub method {
    if (old self).is_settled() { @is_settled() }
  }
  // A file stays open until it's closed.
  claim every pub method except [close_file] {
    every file: FileId {
      if (old @file_ids).is_open(file) { @file_ids.is_open(file) }
    }
  }
  // A closed file's id stays closed.
  claim every pub method {
    every file: FileId {
      if (old @file_ids).is_spent(file) { @file_ids.is_spent(file) }
    }
  }

// Makes an empty address space, which by default is that of a 32-bit program.
pub fn Memory.new(size: Size = 1 << 32) -> Memory {
  claim result.is_settled() and result.has_true_copies()

  require size % small_page_size == 0

  host_page_count = size.ceil_div(host_page_size)
  Memory {
    size,
    host: Host.new(host_page_count),
    table: PageTable.new(host_page_count),
    gaps: Gaps.new(page_of(size)),
  }
}

// Maps zeros or a file wherever there's room, like mmap, and returns the address. The mapping is
// aligned with its file if any gap allows that, and has its host pages to itself if there's room.
pub fn Memory.map(
  edit self,
  size: Int,
  protection: Protection,
  source: Source = :zeros,
  name: Str = "unnamed",
) -> Int fails Refusal {
  claim (fails :closed_file) == (old self).names_closed_file(source)
  claim (fails :bad_offset)
    == not ((old self).names_closed_file(source) or is_offset(source.offset()))
  claim if fails { identical(self, old self) }
  claim if succeeds {
    result % 4096 == 0
      and @has_mapped(old self, pages_of(result, size), protection, by_page(source))
      and @keeps_pages_outside(old self, pages_of(result, size))
  }

  claim if (old self).is_settled() and succeeds and source is :zeros {
    @are_blank(pages_of(result, size))
  }

  claim if (old self).is_settled() {
    @keeps_files_in_use(old self) and @keeps_open_files(old self)
  }

  claim if (old self).is_settled() and (old self).has_true_copies() { @has_true_copies() }

  if source.file() is some(file) { @check_open(file) }
  check_offset(source.offset())
  if size <= 0 { fail :bad_size }
  count = size.ceil_div(small_page_size)
  first = choose_first_page(@gaps, count, by_page(source), place_for_zeros: 0) else fail :no_room
  address = first * small_page_size
  @map_at(address, size, protection, source, name)
  address
}

// Maps zeros or a file in place of whatever is at an address, like mmap with MAP_FIXED. The size is
// rounded up to whole small pages, and the name is for the report.
pub fn Memory.map_at(
  edit self,
  address: Int,
  size: Int,
  protection: Protection,
  source: Source = :zeros,
  name: Str = "unnamed",
) fails Refusal {
  claim (fails :closed_file) == (old self).names_closed_file(source)
  claim (fails :bad_offset)
    == not ((old self).names_closed_file(source) or is_offset(source.offset()))
  claim succeeds
    == ((old self).has_range(address, size)
      and not (old self).names_closed_file(source)
      and is_offset(source.offset())
      and source.offset() % 4096 == 0
      and not (source is :shared(shared, _)
        and protection.can_store
        and (old @host).has_sealed(shared.inode)))
  claim if fails { identical(self, old self) }
  claim if succeeds {
    @has_mapped(old self, pages_of(address, size), protection, by_page(source))
      and @keeps_pages_outside(old self, pages_of(address, size))
  }

  claim if (old self).is_settled() and succeeds and source is :zeros {
    @are_blank(pages_of(address, size))
  }

  claim if (old self).is_settled() {
    @keeps_files_in_use(old self) and @keeps_open_files(old self)
  }

  claim if (old self).is_settled() and (old self).has_true_copies() { @has_true_copies() }

  if source.file() is some(file) { @check_open(file) }
  check_offset(source.offset())
  pages = @pages_in(address, size)
  if source.offset() % small_page_size != 0 { fail :misaligned }
  start = by_page(source)
  @check_seal(start, protection)
  @map_pages(pages, @mappings.add(name, pages, start), protection, start)
  @remove_unused_files()
}

// Maps some of a mapping's pages. The source is that of the first of them.
inline fn Memory.map_pages(
  edit self,
  pages: Pages,
  mapping: MappingId,
  protection: Protection,
  source: PageSource,
) {
  proved require 0 <= pages.first < pages.end
  claim @host.keeps_seals(old @host)
  claim @has_mapped(old self, pages, protection, source) and @keeps_pages_outside(old self, pages)
  claim if (old self).is_settled() {
    @stays_sound(old self) and (source is not :zeros or @are_blank(pages))
  }

  require pages.count() <= (1 << 56) - source.page().index

  @gaps.occupy(pages)
  file = source.page().file
  flags = flags_for(protection, source, source is not :zeros and @host.is_sealed(file))
  shift = source.page().index - pages.first
  end_of_bytes = if source is :zeros { pages.end } else { @end_page_of(file) - shift }
  for host_page in pages.first_host_page()..pages.end_host_page() {
    invariant @keeps_pages_outside(old self, pages)
    invariant if (old self).is_settled() { @stays_sound(old self) }
    invariant every page: Int {
      if is_in(pages, page) and (page >> 2) < host_page {
        (old self).is_new_page(@page_at(page), protection, source, page - pages.first)
      }
    }

    invariant every page: Int {
      if (old self).is_settled()
          and source is :zeros
          and is_in(pages, page)
          and (page >> 2) < host_page {
        @is_blank(page)
      }
    }

    first_index = host_page * parts_per_host_page + shift
    past_end = if end_of_bytes < pages.end {
      all_places & ~places_before(end_of_bytes, host_page)
    } else {
      0
    }

    new = NewParts { flags, mapping, file, first_index, past_end }
    prove every place: Place {
      page = host_page * 4 + place
      if pages.first <= page < pages.end { has_place(past_end, place) == (page >= end_of_bytes) }
    }

    prove every place: Place {
      page = host_page * 4 + place
      if pages.first <= page < pages.end {
        (old self).is_new_page(new.small_page(place), protection, source, page - pages.first)
      }
    } by {
      new_parts_match_source(
        new,
        place,
        protection,
        source,
        source is not :zeros and (old @host).has_sealed(file),
      )
    }

    prove every page: Int {
      if is_in(pages, page) and (page >> 2) == host_page {
        (old self).is_new_page(
          new.small_page(place_of(page)),
          protection,
          source,
          page - pages.first,
        )
      }
    }

    @change_group(host_page, pages.places_in(host_page), :map(new))
  }
}

// The first of a file's small pages that's past its end.
fn Memory.end_page_of(self, file: Inode) -> Int { @host.file_size(file).ceil_div(small_page_size) }

// Unmaps every small page that a range touches. It doesn't matter if some aren't mapped.
pub fn Memory.unmap(edit self, address: Int, size: Int) fails Refusal {
  claim succeeds == (old self).has_range(address, size)
  claim if fails { identical(self, old self) }
  claim if succeeds {
    @has_unmapped(pages_of(address, size))
      and @keeps_pages_outside(old self, pages_of(address, size))
  }

  claim if (old self).is_settled() {
    @keeps_files_in_use(old self) and @keeps_open_files(old self)
  }

  claim if (old self).is_settled() and (old self).has_true_copies() { @has_true_copies() }

  @unmap_pages(@pages_in(address, size))
  @remove_unused_files()
}

fn Memory.unmap_pages(edit self, pages: Pages) {
  proved require is_addressable(pages) and pages.first < pages.end
  claim @has_unmapped(pages) and @keeps_pages_outside(old self, pages)
  claim if (old self).is_settled() { @stays_sound(old self) }

  @gaps.release(pages)
  var host_page = pages.first_host_page()
  while host_page < pages.end_host_page() {
    invariant host_page >= pages.first_host_page()
    invariant if (old self).is_settled() { @stays_sound(old self) }
    invariant every page: Int {
      if is_in(pages, page) and (page >> 2) < host_page { @page_at(page) is none }
    }

    places = pages.places_in(host_page) & @table.group(host_page).mapped()
    if places == 0 {
      host_page = @table.chunks.next_after(host_page)
    } else {
      @change_group(host_page, places, :unmap)
      host_page += 1
    }
  }
}

// Changes the protection of every small page that a range touches. As on Linux, it fails at the
// first page that can't be changed, and the pages before that one keep their new protection.
pub fn Memory.protect(edit self, address: Int, size: Int, protection: Protection) fails Refusal {
  spec is_valid = (old self).has_range(address, size)
  spec first = address / 4096
  spec end = first + size.ceil_div(4096)

  claim if size == 0 {
    succeeds == (address % 4096 == 0)
  } else {
    succeeds == (is_valid and (old self).can_protect_all(first, end, protection))
  }

  claim if is_valid {
    @keeps_pages_outside(old self, pages_of(address, size))
  } else {
    identical(self, old self)
  }

  claim every page: Int {
    was = (old self).page_at(page)
    if is_valid and first <= page < end {
      is_reached = (old self).can_protect_all(first, page + 1, protection)
      is_kept(if is_reached { with_protection(was, protection) } else { was }, @page_at(page))
    }
  }

  claim if (old self).is_settled() {
    @stays_sound(old self) and @keeps_every_byte(old self) and @keeps_open_files(old self)
  }

  if size == 0 and address % small_page_size == 0 { return }
  pages = @pages_in(address, size)
  for host_page in pages.first_host_page()..pages.end_host_page() {
    invariant if (old self).is_settled() { @stays_sound(old self) and @keeps_every_byte(old self) }
    invariant (old self).can_protect_all(first, min(host_page * 4, end), protection)
    invariant every page: Int {
      (was, now) = ((old self).page_at(page), @page_at(page))
      if not pages.first_host_page() <= (page >> 2) < host_page {
        now == was
      } else if is_in(pages, page) {
        is_kept(with_protection(was, protection), now)
      } else {
        is_kept(was, now)
      }
    }

    (places, refusal) = @protectable(host_page, pages.places_in(host_page), protection)
    prove every place in 0..4 {
      @can_protect(host_page * 4 + place, protection)
        == (old self).can_protect(host_page * 4 + place, protection)
    }

    prove every page: Int {
      if (page >> 2) == host_page {
        has_place(places, place_of(page))
          == (is_in(pages, page) and (old self).can_protect_all(first, page + 1, protection))
      }
    }

    if places != 0 { @change_group(host_page, places, :protect(protection)) }

    // A refusal here means that no later page is reached.
    prove every later: Int {
      if refusal is not none and later >= (host_page + 1) * 4 {
        not (old self).can_protect_all(first, later, protection)
      }
    }

    if refusal is some(reason) { fail reason }
  }
}

// Those of some places that come before the first that can't take a protection, and why it can't.
inline fn Memory.protectable(
  self,
  host_page: Size,
  places: Places,
  protection: Protection,
) -> (Places, Refusal?) {
  claim every place: Place {
    has_place(result.0, place)
      == (has_place(places, place) and every earlier in 0..4 {
        if earlier <= place and has_place(places, earlier) {
          @can_protect(host_page * 4 + earlier, protection)
        }
      })
  }

  claim (result.1 is none) == every place in 0..4 {
    if has_place(places, place) { @can_protect(host_page * 4 + place, protection) }
  }

  group = @table.group(host_page)
  var refused = places & ~group.mapped()
  if protection.can_store and group.mapped_as_shared() != 0 {
    for place, part in group.parts {
      invariant every other in 0..4 {
        has_place(refused, other)
          == (has_place(places, other)
            and (not has_place(group.mapped(), other)
              or (other < place
                and has_place(group.mapped_as_shared(), other)
                and @host.has_sealed(group.parts[other].file))))
      }

      if has_place(places & group.mapped_as_shared(), place) and @host.is_sealed(part.file) {
        refused |= only_place(place)
      }
    }
  }

  prove every place in 0..4 {
    has_place(refused, place)
      == (has_place(places, place) and not @can_protect(host_page * 4 + place, protection))
  } by {
    can_protect_by_bits(self, host_page, place, protection)
  }

  if refused == 0 { return (places, none) }
  first = first_place(refused)
  refusal: Refusal = if has_place(group.mapped(), first) { :sealed_file } else { :not_mapped }
  (places & (only_place(first) - 1), refusal)
}

fn Memory.check_seal(self, source: PageSource, protection: Protection) {
  if source is :shared(page) and protection.can_store and @host.is_sealed(page.file) {
    fail Refusal.sealed_file
  }
}

fn Memory.pages_in(self, address: Int, size: Int) -> Pages {
  claim if succeeds { result == pages_of(address, size) }

  if address % small_page_size != 0 { fail Refusal.misaligned }
  if size <= 0 { fail Refusal.bad_size }
  if not 0 <= address <= @size - size { fail Refusal.out_of_range }
  Pages { first: address / small_page_size, end: (address + size).ceil_div(small_page_size) }
}
