import random
import ./addresses { choose_first_page }
import ./host { Inode }
import ./sizes { Place, pages_until }
import ./small_page { FilePage }

type PageNumber = Int where 0 <= it < 24
data Change { from: PageNumber, to: PageNumber, is_release: Bool }

test "room is found whenever there is some, in host pages of its own if possible" (
  changes: List<Change>,
  is_tree: Bool,
  is_file: Bool,
) {
  var gaps = if is_tree { gaps_in_tree(24) } else { Gaps.new(24) }, is_free = [true; 24]
  for change in changes {
    pages = Pages { first: min(change.from, change.to), end: max(change.from, change.to) + 1 }
    if change.is_release { gaps.release(pages) } else { gaps.occupy(pages) }
    is_free[pages.first..pages.end].fill(change.is_release)
  }

  is_free[0] = false
  for count in 1..=24 {
    for first in 0..=24 - count {
      pages = Pages { first, end: first + count }
      expect gaps.has_any(pages) == is_free[first..pages.end].has(true)
      expect gaps.has_all(pages) == not is_free[first..pages.end].has(false)
    }

    for place in 0..4 {
      starts = List.filled_by(25 - count, first => first)
      fitting = starts.filter(first => not is_free[first..first + count].has(false))
      ideal = fitting.filter(first => {
        first % 4 == place and not is_free[first - place..(first + count).round_up(4)].has(false)
      })

      match gaps.find(count, place, is_file) {
        some(found) => expect fitting.has(found) and (ideal.is_empty() or ideal.has(found))
        none => expect fitting.is_empty()
      }

      is_roomy = fitting.any(first => [1, 2, 3].all(spare => fitting.has(first + spare)))
      if is_roomy or (is_file and fitting.any(first => first % 4 == place)) {
        expect gaps.find(count, place, is_file) is some(found) and found % 4 == place
      }

      expect gaps.find(count, place, is_file)
        == plain_choice(runs_of(is_free), count, place, is_file)
    }
  }
}

test "the list chooses what the trees do, before and after it's outgrown" (seed: u64) {
  var rng = random.new(seed), gaps = Gaps.new(2000), plain = gaps_in_tree(2000)
  for _ in 0..400 {
    first = rng.below(1800)
    pages = Pages { first, end: first + 1 + rng.below(if rng.chance(0.98) { 6 } else { 200 }) }
    if rng.chance(0.3) {
      gaps.release(pages)
      plain.release(pages)
    } else {
      gaps.occupy(pages)
      plain.occupy(pages)
    }

    (count, place, is_file) = (1 + rng.below(40), rng.below(4), rng.chance(0.5))
    expect gaps.find(count, place, is_file) == plain.find(count, place, is_file)
    var counts = [count; 4]
    for start, edit needed in counts { needed += pages_until(place, start) }
    expect gaps.best_fit(:small_pages(counts)) == plain.best_fit(:small_pages(counts))
  }
}

fn Gaps.find(self, count: Int, place: Place, is_file: Bool) -> Int? {
  if not is_file { return choose_first_page(self, count, :zeros, place) }
  choose_first_page(self, count, :private(FilePage { file: Inode(0), index: place }), 0)
}

fn gaps_in_tree(page_count: Int) -> Gaps {
  Gaps { store: :tree(GapTree.of([Pages { first: 1, end: page_count }])) }
}

// The order of preference, worked out by trying each page of each gap.
fn plain_choice(gaps: [Pages], count: Int, place: Place, is_file: Bool) -> Int? {
  by_size = gaps.sorted_by(gap => gap.count())
  for gap in gaps.sorted_by(gap => starts_in(gap, 4).count(first => first % 4 == 0)) {
    if starts_in(gap, (place + count).round_up(4)).first_where(at => at % 4 == 0) is some(at) {
      return at + place
    }
  }

  roomy = by_size.filter(gap => gap.count() >= count + 3)
  fitting = by_size.filter(gap => gap.count() >= count)
  for gap in roomy + if is_file { fitting } else { copy fitting.first_items(1) } {
    if starts_in(gap, count).first_where(at => at % 4 == place) is some(at) { return at }
  }

  fitting.first()?.first
}

fn starts_in(gap: Pages, count: Int) -> List<Int> {
  List.filled_by(max(0, gap.count() - count + 1), spare => gap.first + spare)
}

fn runs_of(is_free: [Bool]) -> List<Pages> {
  var runs = List<Pages>()
  for page in 0..is_free.size {
    if not is_free[page] { continue }
    if page == 0 or not is_free[page - 1] { runs.push(Pages { first: page, end: page }) }
    runs[runs.size - 1].end += 1
  }

  runs
}
