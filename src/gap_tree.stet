// The gaps of an address space that has many, in trees.

import sorted { SortedMap, SortedSet }
import ./sizes { Measure, Pages, Place, parts_per_host_page, place_of }

// Gaps never touch each other. Each set pairs a measure of a gap with that gap's first page.
pub type GapTree {
  ends: SortedMap<Int, Int> = SortedMap(),

  // There's one for each place that a gap can start at.
  by_size: [SortedSet<(Int, Int)>; 4] = [SortedSet(), SortedSet(), SortedSet(), SortedSet()],
  by_whole_host_pages: SortedSet<(Int, Int)> = SortedSet(),
}

pub fn GapTree.of(gaps: [Pages]) -> GapTree {
  var tree = GapTree {}
  for gap in gaps { tree.add(gap) }
  tree
}

// The smallest gap that's large enough, and the lowest if there are several.
pub fn GapTree.best_fit(self, measure: Measure, needed: Int) -> Pages? {
  if measure is :small_pages { return @smallest_with(_ => needed) }
  (_, first) = try least(@by_whole_host_pages, needed)
  Pages { first, end: @ends.get(first) else panic("every measured gap has an end") }
}

// The same, where how many small pages a gap needs depends on the place that it starts at.
pub fn GapTree.smallest_with(self, needed: fn(Place) -> Int) -> Pages? {
  var best: (Int, Int)? = none
  for place in 0..parts_per_host_page {
    found = least(@by_size[place], needed(place)) else continue
    best = min(best else found, found)
  }

  (count, first) = try best
  Pages { first, end: first + count }
}

fn least(measured: SortedSet<(Int, Int)>, needed: Int) -> (Int, Int)? {
  for found in measured.iter().at_least((needed, 0)) { return found }
  none
}

pub fn GapTree.occupy(edit self, pages: Pages) {
  while @last_before(pages.end) is some(gap) and gap.end > pages.first {
    @remove(gap)
    @add(Pages { first: gap.first, end: pages.first })
    @add(Pages { first: pages.end, end: gap.end })
  }
}

pub fn GapTree.release(edit self, pages: Pages) {
  var merged = pages
  while @last_before(merged.end + 1) is some(gap) and gap.end >= merged.first {
    @remove(gap)
    merged = Pages { first: min(merged.first, gap.first), end: max(merged.end, gap.end) }
  }

  @add(merged)
}

// The last gap that starts before a page.
pub fn GapTree.last_before(self, page: Int) -> Pages? {
  for (first, end) in @ends.iter().less_than(page).descending().pairs() {
    return Pages { first, end }
  }

  none
}

fn GapTree.add(edit self, gap: Pages) {
  if gap.count() <= 0 { return }
  _ = @ends.put(gap.first, gap.end)
  _ = @by_size[place_of(gap.first)].add((gap.count(), gap.first))
  _ = @by_whole_host_pages.add((gap.measure(:whole_host_pages), gap.first))
}

fn GapTree.remove(edit self, gap: Pages) {
  _ = @ends.remove(gap.first)
  _ = @by_size[place_of(gap.first)].remove((gap.count(), gap.first))
  _ = @by_whole_host_pages.remove((gap.measure(:whole_host_pages), gap.first))
}
