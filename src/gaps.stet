// The unmapped runs of an address space, and the choice of where a new mapping goes.

import ./gap_tree { GapTree }
import ./sizes { Measure, Pages, Place, pages_until, parts_per_host_page }

// Most programs have few gaps, and a short list is several times faster than the trees.
const max_listed = 64

// A list is in order of address, and its gaps never touch each other.
type Store = list(List<Pages>) | tree(GapTree)

pub type Gaps { store: Store }

pub fn Gaps.new(page_count: Int) -> Gaps {
  var gaps = Gaps { store: :list([]) }
  gaps.release(Pages { first: 0, end: page_count })
  gaps
}

// Finds room for some pages, the first of which would like to be at `place` in its host page. It
// prefers host pages that nothing else uses, but returns none only if no gap is large enough. A
// file's pages get that place if any gap allows it, since they'd have to be copied otherwise.
pub fn Gaps.find(self, count: Int, place: Place, is_file: Bool) -> Int? {
  host_pages = (place + count).ceil_div(parts_per_host_page)
  if @best_fit(:whole_host_pages, host_pages) is some(ideal) {
    return ideal.first.round_up(parts_per_host_page) + place
  }

  roomy = @best_fit(:small_pages, count + parts_per_host_page - 1)
  gap = try (roomy else @best_fit(:small_pages, count))
  aligned = gap.first + pages_until(place, gap.first)
  if aligned + count <= gap.end { return aligned }
  if is_file and @best_fit_at(place, count) is some(other) {
    return other.first + pages_until(place, other.first)
  }

  gap.first
}

pub fn Gaps.has_any(self, pages: Pages) -> Bool {
  @last_before(pages.end) is some(gap) and gap.end > pages.first
}

pub fn Gaps.has_all(self, pages: Pages) -> Bool {
  @last_before(pages.end) is some(gap) and gap.first <= pages.first and pages.end <= gap.end
}

pub fn Gaps.occupy(edit self, pages: Pages) {
  match edit @store {
    :list(gaps) => occupy_in_list(edit gaps, pages)
    :tree(tree) => tree.occupy(pages)
  }

  @outgrow_list()
}

pub fn Gaps.release(edit self, pages: Pages) {
  // The first page is never offered, since a program would take its address for a null pointer.
  offered = Pages { first: max(pages.first, 1), end: pages.end }
  if offered.count() <= 0 { return }
  match edit @store {
    :list(gaps) => release_in_list(edit gaps, offered)
    :tree(tree) => tree.release(offered)
  }

  @outgrow_list()
}

// The smallest gap that's large enough, and the lowest if there are several.
inline fn Gaps.best_fit(self, measure: Measure, needed: Int) -> Pages? {
  match @store {
    :tree(tree) => tree.best_fit(measure, needed)
    :list(gaps) => {
      var best: Pages? = none, smallest = Int.max_value()
      for gap in gaps {
        size = gap.measure(measure)
        if needed <= size < smallest { (best, smallest) = (gap, size) }
      }

      best
    }
  }
}

// The same, of the gaps that have room for some pages that start at a place.
fn Gaps.best_fit_at(self, place: Place, count: Int) -> Pages? {
  match @store {
    :tree(tree) => tree.smallest_with(start => count + pages_until(place, start))
    :list(gaps) => gaps
      .filter(gap => gap.count() >= count + pages_until(place, gap.first))
      .min_by(gap => gap.count())
  }
}

// The last gap that starts before a page.
fn Gaps.last_before(self, page: Int) -> Pages? {
  match @store {
    :list(gaps) => gaps.last_where(gap => gap.first < page)
    :tree(tree) => tree.last_before(page)
  }
}

inline fn Gaps.outgrow_list(edit self) {
  if @store is :list(gaps) and gaps.size > max_listed { @store = :tree(GapTree.of(gaps)) }
}

fn occupy_in_list(edit gaps: List<Pages>, pages: Pages) {
  var at = gaps.find_where(gap => gap.end > pages.first) else return
  if gaps[at].first < pages.first {
    end = replace(edit gaps[at].end, pages.first)
    at += 1
    if end > pages.end { gaps.insert(at, Pages { first: pages.end, end }) }
  }

  while at < gaps.size and gaps[at].end <= pages.end { gaps.remove(at) }
  if at < gaps.size { gaps[at].first = max(gaps[at].first, pages.end) }
}

fn release_in_list(edit gaps: List<Pages>, pages: Pages) {
  at = gaps.find_where(gap => gap.end >= pages.first) else gaps.size
  if at == gaps.size or gaps[at].first > pages.end { return gaps.insert(at, pages) }
  var end = max(gaps[at].end, pages.end)
  while at + 1 < gaps.size and gaps[at + 1].first <= end { end = max(end, gaps.remove(at + 1).end) }
  gaps[at] = Pages { first: min(gaps[at].first, pages.first), end }
}
