// The unmapped runs of an address space.

import ./gap_tree { GapTree }
import ./sizes { Pages, place_of }

// Most programs have few gaps, and a short list is several times faster than the trees.
const max_listed = 64

// A list is in order of address, and its gaps never touch each other.
type Store = list(List<Pages>) | tree(GapTree)

pub type Gaps { store: Store }

// How large a gap has to be: in whole host pages, or in small pages for each place that the gap
// could start at.
pub type Need = host_pages(Int) | small_pages([Int; 4])

pub fn Gaps.new(page_count: Int) -> Gaps {
  var gaps = Gaps { store: :list([]) }
  gaps.release(Pages { first: 0, end: page_count })
  gaps
}

// The smallest gap that meets a need, by the need's own measure, and the lowest if several tie.
pub inline fn Gaps.best_fit(self, need: Need) -> Pages? {
  match @store {
    :list(gaps) => match need {
      :host_pages(count) => smallest(gaps, gap => gap.whole_host_pages(), _ => count)
      :small_pages(counts) => smallest(gaps, gap => gap.count(), gap => counts[place_of(gap.first)])
    }
    :tree(tree) => tree.best_fit(need)
  }
}

pub fn Gaps.has_any(self, pages: Pages) -> Bool {
  @last_before(pages.end) is some(gap) and gap.end > pages.first
}

pub fn Gaps.has_all(self, pages: Pages) -> Bool {
  @last_before(pages.end) is some(gap) and gap.first <= pages.first and pages.end <= gap.end
}

pub fn Gaps.occupy(edit self, pages: Pages) {
  match edit @store {
    :list(gaps) => occupy_in_list(edit gaps, pages)
    :tree(tree) => tree.occupy(pages)
  }

  @outgrow_list()
}

pub fn Gaps.release(edit self, pages: Pages) {
  // The first page is never offered, since a program would take its address for a null pointer.
  offered = Pages { first: max(pages.first, 1), end: pages.end }
  if offered.count() <= 0 { return }
  match edit @store {
    :list(gaps) => release_in_list(edit gaps, offered)
    :tree(tree) => tree.release(offered)
  }

  @outgrow_list()
}

// The last gap that starts before a page.
fn Gaps.last_before(self, page: Int) -> Pages? {
  match @store {
    :list(gaps) => gaps.last_where(gap => gap.first < page)
    :tree(tree) => tree.last_before(page)
  }
}

inline fn Gaps.outgrow_list(edit self) {
  if @store is :list(gaps) and gaps.size > max_listed { @store = :tree(GapTree.of(gaps)) }
}

// The first of the smallest gaps whose size is at least what they need.
inline fn smallest(gaps: [Pages], size_of: fn(Pages) -> Int, needed: fn(Pages) -> Int) -> Pages? {
  first = try gaps.find_where(gap => size_of(gap) >= needed(gap))
  var best = gaps[first], least = size_of(best)
  for gap in gaps[first + 1..] {
    size = size_of(gap)
    if size < least and size >= needed(gap) { (best, least) = (gap, size) }
  }

  best
}

fn occupy_in_list(edit gaps: List<Pages>, pages: Pages) {
  var at = gaps.find_where(gap => gap.end > pages.first) else return
  if gaps[at].first < pages.first {
    end = replace(edit gaps[at].end, pages.first)
    at += 1
    if end > pages.end { gaps.insert(at, Pages { first: pages.end, end }) }
  }

  while at < gaps.size and gaps[at].end <= pages.end { gaps.remove(at) }
  if at < gaps.size { gaps[at].first = max(gaps[at].first, pages.end) }
}

fn release_in_list(edit gaps: List<Pages>, pages: Pages) {
  at = gaps.find_where(gap => gap.end >= pages.first) else gaps.size
  if at == gaps.size or gaps[at].first > pages.end { return gaps.insert(at, pages) }
  var end = max(gaps[at].end, pages.end)
  while at + 1 < gaps.size and gaps[at + 1].first <= end { end = max(end, gaps.remove(at + 1).end) }
  gaps[at] = Pages { first: min(gaps[at].first, pages.first), end }
}
