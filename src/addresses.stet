// Chooses where a range goes when the program leaves that open.

import ./gaps { Gaps, Need }
import ./sizes { Pages, Place, pages_until, parts_per_host_page, place_of }
import ./source { PageSource }

// The ways in which a gap can suit a range whose first page wants a place in its host page.
type Fit =
  | own_host_pages  // The range can have that place, and share no host page.
  | roomy           // It could have any place.
  | lined_up        // It can have that place.
  | tight           // It fits.

// The order of preference. Only a file's pages have to be copied if they're out of place, so zeros
// don't pass over a smaller gap to line up.
const fits_for_file: [Fit] = [:own_host_pages, :roomy, :lined_up, :tight]
const fits_for_zeros: [Fit] = [:own_host_pages, :roomy, :tight]

// Returns the first of `count` unmapped pages, or none if no gap is large enough. A file's page
// wants the place that it has in its block, and a page of zeros wants `place_for_zeros`.
pub inline fn choose_first_page(
  gaps: Gaps,
  count: Int,
  source: PageSource,
  place_for_zeros: Place,
) -> Int? {
  (fits, place) = match source {
    :zeros => (fits_for_zeros, place_for_zeros)
    :private(page) | :shared(page) => (fits_for_file, place_of(page.index))
  }

  for fit in fits {
    if gaps.best_fit(fit.need(count, place)) is some(gap) { return fit.start_in(gap, count, place) }
  }

  none
}

inline fn Fit.need(self, count: Int, place: Place) -> Need {
  match self {
    :own_host_pages => :host_pages((place + count).ceil_div(parts_per_host_page))
    :roomy => :small_pages([count + parts_per_host_page - 1; 4])
    :lined_up => :small_pages([
      count + pages_until(place, 0),
      count + pages_until(place, 1),
      count + pages_until(place, 2),
      count + pages_until(place, 3),
    ])
    :tight => :small_pages([count; 4])
  }
}

// Where a range starts in a gap that suits it this way. It gets its place if there's room.
inline fn Fit.start_in(self, gap: Pages, count: Int, place: Place) -> Int {
  if self is :own_host_pages { return gap.first.round_up(parts_per_host_page) + place }
  in_place = gap.first + pages_until(place, gap.first)
  if in_place + count <= gap.end { in_place } else { gap.first }
}
