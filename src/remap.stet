// Grows, shrinks and moves pages that are already mapped.

part of memory

// Where a remapped range goes. `anywhere` stays in place if it can, and `at` replaces whatever is
// there.
pub type Placement = in_place | anywhere | at(Int)

// Resizes or moves a range whose pages are all mapped, like mremap, and returns its new address.
// The sizes are rounded up to whole small pages. Growth continues the range's last page.
pub fn Memory.remap(
  edit self,
  address: Int,
  old_size: Int,
  new_size: Int,
  placement: Placement = :in_place,
) -> Int fails Refusal {
  (from, to) = @ranges_for(address, old_size, new_size, placement)
  kept = Pages { first: from.first, end: from.first + min(from.count(), to.count()) }
  if kept.end < from.end { @unmap_pages(Pages { first: kept.end, end: from.end }) }
  if to.first != from.first {
    @unmap_pages(to)
    @move_pages(kept, to.first - from.first)
  }

  if kept.count() < to.count() { @grow(Pages { first: to.first + kept.count(), end: to.end }) }
  to.first * small_page_size
}

// A remap's old and new ranges. Every refusal comes from here, before anything has changed.
fn Memory.ranges_for(
  self,
  address: Int,
  old_size: Int,
  new_size: Int,
  placement: Placement,
) -> (Pages, Pages) fails Refusal {
  if address % small_page_size != 0 { fail :misaligned }
  if placement is :at(given) and given % small_page_size != 0 { fail :misaligned }
  if new_size <= 0 { fail :bad_size }
  from = @pages_in(address, old_size)
  fixed: Pages? = if placement is :at(given) { @pages_in(given, new_size) } else { none }
  if fixed is some(to) and to.first < from.end and from.first < to.end { fail :overlapping }
  if not @is_all_mapped(from) { fail :not_mapped }
  to = fixed else @find_room(from, new_size.ceil_div(small_page_size), placement) else fail :no_room
  (from, to)
}

// Where a range can have `count` pages without replacing any others.
fn Memory.find_room(self, from: Pages, count: Int, placement: Placement) -> Pages? {
  end = from.first + count
  if end <= from.end or @gaps.has_all(Pages { first: from.end, end }) {
    return Pages { first: from.first, end }
  }

  if placement is not :anywhere { return none }
  first = try @gaps.find(count, @best_place_for(from.first))
  Pages { first, end: first + count }
}

// A file's page would like to line up with its file, and a page of zeros to keep its place.
fn Memory.best_place_for(self, page: Int) -> Place {
  mapping = @mappings.get(@table.mapping_of(page))
  place_of(if mapping.file is none { page } else { page + mapping.shift })
}

// The gaps answer without a look at each page, but they leave out the one at address 0.
fn Memory.is_all_mapped(self, pages: Pages) -> Bool {
  @table.get(pages.first) is not none and not @gaps.has_any(pages)
}

fn Memory.unmap_pages(edit self, pages: Pages) {
  @unmap(pages.first * small_page_size, pages.count() * small_page_size) catch _ {
    panic("a remap's ranges are in the address space")
  }
}

// Maps pages that continue the one before them.
fn Memory.grow(edit self, added: Pages) {
  last = @table.get(added.first - 1) else panic("a range that grows is mapped")
  source: Source = match @mappings.get(last.mapping).file {
    none => :zeros
    some(file) => if last.is_shared { :shared(file, 0) } else { :private(file, 0) }
  }

  @mappings.extend(last.mapping, added)
  @map_pages(added, last.mapping, last.protection, source, skipped: last.mapped_from.index + 1)
}
