// Says where the package may put a range, from the plain machine's pages. It all counts in small
// pages.

import smallpages { Placement, Refusal, Source }
import ./pair { Pair }

// Checks the page that `map` chose.
pub fn check_choice(pair: Pair, first: Int, count: Int, source: Source) {
  place = match source {
    :zeros => 0
    :private(_, offset) | :shared(_, offset) => offset / 4096 % 4
  }

  fitting = fitting_starts(pair, count)
  lined_up = fitting.filter(page => page % 4 == place)
  ideal = lined_up.filter(page => is_free(pair, page - place, (page + count).round_up(4)))
  expect fitting.has(first)
  expect ideal.is_empty() or ideal.has(first)
  if source is not :zeros and not lined_up.is_empty() { expect lined_up.has(first) }
}

pub fn remap_refusal(
  pair: Pair,
  first: Int,
  count: Int,
  new_count: Int,
  placement: Placement,
) -> Refusal? {
  if placement is :at(address) {
    if address / 4096 + new_count > pair.page_count() { return :out_of_range }
    if first - new_count < address / 4096 < first + count { return :overlapping }
  }

  if not pair.machine.has_all(first, count) { return :not_mapped }
  if remap_starts(pair, first, count, new_count, placement).is_empty() { :no_room } else { none }
}

// The pages at which a remapped range may start.
pub fn remap_starts(
  pair: Pair,
  first: Int,
  count: Int,
  new_count: Int,
  placement: Placement,
) -> List<Int> {
  if placement is :at(address) { return [address / 4096] }
  if new_count <= count or is_free(pair, first + count, first + new_count) { return [first] }
  if placement is :in_place { return [] }

  fitting = fitting_starts(pair, new_count)
  in_file = pair.machine.pages[first].origin.map(origin => origin.offset / 4096)
  lined_up = fitting.filter(page => page % 4 == (in_file else first) % 4)
  is_roomy = fitting.any(page => is_free(pair, page, page + new_count + 3))
  if is_roomy or (in_file is not none and not lined_up.is_empty()) { lined_up } else { fitting }
}

pub fn fitting_starts(pair: Pair, count: Int) -> List<Int> {
  List.filled_by(pair.page_count(), page => page).filter(page => is_free(pair, page, page + count))
}

// Whether `map` may use all of these pages.
fn is_free(pair: Pair, first: Int, end: Int) -> Bool {
  first > 0
    and end <= pair.page_count()
    and not pair.machine.pages.any((page, _) => first <= page < end)
}
