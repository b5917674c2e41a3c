// Grows, shrinks and moves pages that are already mapped.

part of memory

// Where a remapped range goes. `anywhere` stays in place if it can, and `at` replaces whatever is
// there.
pub type Placement = in_place | anywhere | at(Int)

// Resizes or moves a range whose pages are all mapped, like mremap, and returns its new address.
// The sizes are rounded up to whole small pages. Growth continues the range's last page.
pub fn Memory.remap(
  edit self,
  address: Int,
  old_size: Int,
  new_size: Int,
  placement: Placement = :in_place,
) -> Int fails Refusal {
  spec expected = (old self).refusal_for_arguments(address, old_size, new_size, placement)

  claim if fails refusal {
    identical(self, old self)
      and if expected is none { refusal is :not_mapped | :no_room } else { refusal == expected }
  }

  claim if succeeds {
    expected is none and suits_placement(result, address, placement)
  }

  claim if (old self).is_settled() {
    @keeps_files_in_use(old self) and @keeps_open_files(old self)
  }

  claim if (old self).is_settled() and (old self).has_true_copies() { @has_true_copies() }
  claim if (old self).is_settled() and succeeds {
    @has_remapped(old self, pages_of(address, old_size), pages_of(result, new_size))
  }

  (from, to) = @ranges_for(address, old_size, new_size, placement)
  @remap_pages(from, to)
  spec remapped = self
  @remove_unused_files()
  proof if (old self).is_settled() { stays_remapped(old self, remapped, self, from, to) }
  to.first * small_page_size
}

fn Memory.remap_pages(edit self, from: Pages, to: Pages) {
  proved require is_addressable(from) and from.first < from.end and to.first < to.end
  claim if (old self).is_settled() { @stays_sound(old self) and @has_remapped(old self, from, to) }

  // Nothing is proved of the gaps, so this checks the range that they gave.
  require 0 <= to.first and to.end <= page_of(@size)
  require to.first == from.first or to.end <= from.first or from.end <= to.first

  kept = Pages { first: from.first, end: from.first + min(from.count(), to.count()) }
  if kept.end < from.end { @unmap_pages(Pages { first: kept.end, end: from.end }) }
  if to.first != from.first {
    @unmap_pages(to)
    @move_pages(kept, to.first - from.first)
  }

  spec placed = self
  prove if (old self).is_settled() { @stays_sound(old self) }
  if kept.count() < to.count() { @grow(Pages { first: to.first + kept.count(), end: to.end }) }
  proof if (old self).is_settled() { completes_remap(old self, placed, self, from, to) }
}

// A remap's old and new ranges. Every refusal comes from here, before anything has changed.
fn Memory.ranges_for(
  self,
  address: Int,
  old_size: Int,
  new_size: Int,
  placement: Placement,
) -> (Pages, Pages) fails Refusal {
  spec expected = @refusal_for_arguments(address, old_size, new_size, placement)

  claim if fails refusal {
    if expected is none { refusal is :not_mapped | :no_room } else { refusal == expected }
  }

  claim if succeeds {
    expected is none
      and result.0 == pages_of(address, old_size)
      and result.1.end == result.1.first + new_size.ceil_div(4096)
      and suits_placement(result.1.first * 4096, address, placement)
  }

  if address % small_page_size != 0 { fail :misaligned }
  if placement is :at(given) and given % small_page_size != 0 { fail :misaligned }
  if new_size <= 0 { fail :bad_size }
  from = @pages_in(address, old_size)
  fixed: Pages? = if placement is :at(given) { @pages_in(given, new_size) } else { none }
  if fixed is some(to) and to.first < from.end and from.first < to.end { fail :overlapping }
  if not @is_all_mapped(from) { fail :not_mapped }
  to = fixed else @find_room(from, new_size.ceil_div(small_page_size), placement) else fail :no_room
  (from, to)
}

// Where a range can have `count` pages without replacing any others.
fn Memory.find_room(self, from: Pages, count: Int, placement: Placement) -> Pages? {
  end = from.first + count
  if end <= from.end or @gaps.has_all(Pages { first: from.end, end }) {
    return Pages { first: from.first, end }
  }

  if placement is not :anywhere { return none }

  // Zeros that keep their place can move a whole host page at a time.
  leader = @table.get(from.first) else panic("a range that moves is mapped")
  first = try choose_first_page(@gaps, count, source_of(leader), place_of(from.first))
  Pages { first, end: first + count }
}

// The gaps answer without a look at each page, but they leave out the one at address 0.
fn Memory.is_all_mapped(self, pages: Pages) -> Bool {
  @table.get(pages.first) is not none and not @gaps.has_any(pages)
}

// Maps pages that continue the one before them.
fn Memory.grow(edit self, added: Pages) {
  proved require 0 < added.first < added.end
  claim if (old self).is_settled() { @stays_sound(old self) }
  claim every page: Int {
    if (old self).is_settled() {
      if is_in(added, page) {
        @continues(page, (old self).page_at(added.first - 1), page - added.first + 1)
      } else {
        @keeps_page(old self, page)
      }
    }
  }

  last = @table.get(added.first - 1) else panic("a range that grows is mapped")
  source = source_of(last).next()
  @mappings.extend(last.mapping, added)
  @map_pages(added, last.mapping, last.protection, source)
  prove (old self).page_at(added.first - 1) == last
  prove every page: Int {
    if is_in(added, page) {
      @is_new_page(@page_at(page), last.protection, source, page - added.first)
    }
  }

  prove every page: Int {
    if is_in(added, page) {
      @is_new_page(@page_at(page), last.protection, source_of(last), page - added.first + 1)
    }
  }

  prove every page: Int {
    if (old self).is_settled() and source is :zeros and is_in(added, page) { @is_blank(page) }
  }
}
