// The gaps of an address space that has many, in trees.

import sorted { SortedMap, SortedSet }
import ./gaps { Need }
import ./sizes { Pages, place_of }

// Gaps never touch each other. Each set pairs a measure of a gap with that gap's first page.
pub type GapTree {
  ends: SortedMap<Int, Int> = SortedMap(),

  // There's one for each place that a gap can start at.
  by_size: [SortedSet<(Int, Int)>; 4] = [SortedSet(), SortedSet(), SortedSet(), SortedSet()],
  by_whole_host_pages: SortedSet<(Int, Int)> = SortedSet(),
}

pub fn GapTree.of(gaps: [Pages]) -> GapTree {
  var tree = GapTree {}
  for gap in gaps { tree.add(gap) }
  tree
}

pub fn GapTree.best_fit(self, need: Need) -> Pages? {
  match need {
    :host_pages(count) => {
      (_, first) = try least(@by_whole_host_pages, count)
      Pages { first, end: @ends.get(first) else panic("every measured gap has an end") }
    }
    :small_pages(counts) => {
      var best: (Int, Int)? = none
      for place, count in counts {
        found = least(@by_size[place], count) else continue
        best = min(best else found, found)
      }

      (size, first) = try best
      Pages { first, end: first + size }
    }
  }
}

fn least(measured: SortedSet<(Int, Int)>, needed: Int) -> (Int, Int)? {
  for found in measured.iter().at_least((needed, 0)) { return found }
  none
}

pub fn GapTree.occupy(edit self, pages: Pages) {
  while @last_before(pages.end) is some(gap) and gap.end > pages.first {
    @remove(gap)
    @add(Pages { first: gap.first, end: pages.first })
    @add(Pages { first: pages.end, end: gap.end })
  }
}

pub fn GapTree.release(edit self, pages: Pages) {
  var merged = pages
  while @last_before(merged.end + 1) is some(gap) and gap.end >= merged.first {
    @remove(gap)
    merged = Pages { first: min(merged.first, gap.first), end: max(merged.end, gap.end) }
  }

  @add(merged)
}

// The last gap that starts before a page.
pub fn GapTree.last_before(self, page: Int) -> Pages? {
  for (first, end) in @ends.iter().less_than(page).descending().pairs() {
    return Pages { first, end }
  }

  none
}

fn GapTree.add(edit self, gap: Pages) {
  if gap.count() <= 0 { return }
  _ = @ends.put(gap.first, gap.end)
  _ = @by_size[place_of(gap.first)].add((gap.count(), gap.first))
  _ = @by_whole_host_pages.add((gap.whole_host_pages(), gap.first))
}

fn GapTree.remove(edit self, gap: Pages) {
  _ = @ends.remove(gap.first)
  _ = @by_size[place_of(gap.first)].remove((gap.count(), gap.first))
  _ = @by_whole_host_pages.remove((gap.whole_host_pages(), gap.first))
}
