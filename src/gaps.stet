// The unmapped runs of an address space, and the choice of where a new mapping goes.

import sorted { SortedMap, SortedSet }
import ./sizes { Pages, parts_per_host_page }

// Gaps never touch each other. Each set pairs a measure of a gap with that gap's first page.
pub type Gaps {
  ends: SortedMap<Int, Int> = SortedMap(),
  by_size: SortedSet<(Int, Int)> = SortedSet(),
  by_whole_host_pages: SortedSet<(Int, Int)> = SortedSet(),
}

pub fn Gaps.new(page_count: Int) -> Gaps {
  var gaps = Gaps {}
  gaps.release(Pages { first: 0, end: page_count })
  gaps
}

// Finds room for some pages, the first of which would like to be at `place` in its host page. It
// prefers host pages that nothing else uses, but returns none only if no gap is large enough.
pub fn Gaps.find(self, count: Int, place: Int) -> Int? {
  host_pages = (place + count).ceil_div(parts_per_host_page)
  if best_fit(@by_whole_host_pages, host_pages) is some(first) {
    return first.round_up(parts_per_host_page) + place
  }

  roomy = best_fit(@by_size, count + parts_per_host_page - 1)
  first = try (roomy else best_fit(@by_size, count))
  aligned = first + (place - first).floor_mod(parts_per_host_page)
  end = @ends.get(first) else panic("every measured gap has an end")
  if aligned + count <= end { aligned } else { first }
}

pub fn Gaps.occupy(edit self, pages: Pages) {
  while @last_before(pages.end) is some(gap) and gap.end > pages.first {
    @remove(gap)
    @add(Pages { first: gap.first, end: pages.first })
    @add(Pages { first: pages.end, end: gap.end })
  }
}

pub fn Gaps.release(edit self, pages: Pages) {
  // The first page is never offered, since a program would take its address for a null pointer.
  var merged = Pages { first: max(pages.first, 1), end: pages.end }
  while @last_before(merged.end + 1) is some(gap) and gap.end >= merged.first {
    @remove(gap)
    merged = Pages { first: min(merged.first, gap.first), end: max(merged.end, gap.end) }
  }

  @add(merged)
}

fn best_fit(measures: SortedSet<(Int, Int)>, needed: Int) -> Int? {
  for (_, first) in measures.iter().at_least((needed, 0)) { return first }
  none
}

// The last gap that starts before a page.
fn Gaps.last_before(self, page: Int) -> Pages? {
  for (first, end) in @ends.iter().less_than(page).descending().pairs() {
    return Pages { first, end }
  }

  none
}

fn Gaps.add(edit self, gap: Pages) {
  if gap.count() <= 0 { return }
  _ = @ends.put(gap.first, gap.end)
  _ = @by_size.add((gap.count(), gap.first))
  _ = @by_whole_host_pages.add((whole_host_pages(gap), gap.first))
}

fn Gaps.remove(edit self, gap: Pages) {
  _ = @ends.remove(gap.first)
  _ = @by_size.remove((gap.count(), gap.first))
  _ = @by_whole_host_pages.remove((whole_host_pages(gap), gap.first))
}

fn whole_host_pages(gap: Pages) -> Int {
  max(0, gap.end / parts_per_host_page - gap.first.ceil_div(parts_per_host_page))
}
