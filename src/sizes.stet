// The two page sizes, and how a range is cut at their boundaries.

pub const small_page_size = 4096
pub const parts_per_host_page = 4
pub const host_page_size = small_page_size * parts_per_host_page

pub inline fn page_of(address: Int) -> Int { address >> 12 }
pub inline fn host_page_of(address: Int) -> Int { address >> 14 }

// Which of its host page's parts a small page is.
pub type Place = Int where 0 <= it < parts_per_host_page

pub inline fn place_of(page: Int) -> Place { page & (parts_per_host_page - 1) }

// A set of places, with one bit for each.
pub type Places = Int where 0 <= it <= all_places

pub const all_places = 0xf

pub inline fn only_place(place: Place) -> Places { 1 << place }

pub inline fn has_place(places: Places, place: Place) -> Bool { ((places >> place) & 1) != 0 }

pub inline fn count_of(places: Places) -> Int {
  claim result
    == Int(has_place(places, 0))
      + Int(has_place(places, 1))
      + Int(has_place(places, 2))
      + Int(has_place(places, 3))

  u8(places).count_ones()
}

pub inline fn first_place(places: Places) -> Place {
  require places != 0

  u32(places).trailing_zeros()
}

// Where a byte is in its host page.
pub type Offset = Int where 0 <= it < host_page_size

pub spec fn place_at(offset: Offset) -> Place { offset / small_page_size }

pub inline fn within_page(address: Int) -> Int { address & (small_page_size - 1) }
pub inline fn within_host_page(address: Int) -> Int { address & (host_page_size - 1) }

pub inline fn is_in_one_page(address: Int, size: Size) -> Bool {
  within_page(address) <= small_page_size - size
}

pub inline fn is_in_one_host_page(address: Int, size: Size) -> Bool {
  within_host_page(address) <= host_page_size - size
}

// A run of small pages, by their numbers. It stops just before `end`.
pub data Pages { first: Int, end: Int }

pub fn Pages.count(self) -> Int { @end - @first }

pub fn Pages.shifted(self, distance: Int) -> Pages {
  Pages { first: @first + distance, end: @end + distance }
}

// How many pages come before the first that's at a place in its host page.
pub inline fn pages_until(place: Place, page: Int) -> Int { place_of(place - page) }

// How many host pages lie wholly in a run.
pub inline fn Pages.whole_host_pages(self) -> Int { max(0, (@end >> 2) - ((@first + 3) >> 2)) }

// These two give the run of host pages that the small ones touch.
pub fn Pages.first_host_page(self) -> Int { @first / parts_per_host_page }
pub fn Pages.end_host_page(self) -> Int { @end.ceil_div(parts_per_host_page) }

// These two give the pages that a run has in its first or its last host page, and then the rest.
pub fn Pages.split_off_first(self) -> (Pages, Pages) {
  cut = min(@end, (@first_host_page() + 1) * parts_per_host_page)
  (Pages { first: @first, end: cut }, Pages { first: cut, end: @end })
}

pub fn Pages.split_off_last(self) -> (Pages, Pages) {
  cut = max(@first, (@end_host_page() - 1) * parts_per_host_page)
  (Pages { first: cut, end: @end }, Pages { first: @first, end: cut })
}

// The parts that a run has in one of the host pages that it touches.
pub inline fn Pages.places_in(self, host_page: Int) -> Places {
  claim if @first >= 0 and @first_host_page() <= host_page < @end_host_page() {
    every place: Place {
      has_place(result, place) == (@first <= host_page * 4 + place < @end)
    }
  }

  from_first = if host_page == @first >> 2 { all_places << place_of(@first) } else { all_places }
  to_end = if host_page == @end >> 2 { only_place(place_of(@end)) - 1 } else { all_places }
  from_first & to_end
}

// The parts of a host page that come before a small page.
pub inline fn places_before(page: Int, host_page: Int) -> Places {
  claim every place: Place { has_place(result, place) == (host_page * 4 + place < page) }

  (1 << (page - host_page * parts_per_host_page).clamp(0, parts_per_host_page)) - 1
}

// The part of a range that lies in one small page. `done` counts the range's bytes before it.
pub data Piece { start: Int, size: Int, done: Int }

pub type Pieces { start: Int, size: Int, pub readonly done: Int = 0 }

// Cuts a range of memory or of a file wherever a small page ends.
pub fn pieces(start: Int, size: Int) -> Pieces { Pieces { start, size } }

pub Pieces is Iterator {
  fn next(edit self) -> Piece? {
    if @done >= @size { return none }
    start = @start + @done
    size = min(@size - @done, small_page_size - start.floor_mod(small_page_size))
    piece = Piece { start, size, done: @done }
    @done += size
    piece
  }
}

expect pieces(4090, 4200).map(piece => piece.size) == [6, 4096, 98]
expect pieces(4090, 0).count() == 0

pub proof fn places_without(kept: Places, dropped: Places) {
  claim every place in 0..4 {
    has_place(kept & ~dropped, place) == (has_place(kept, place) and not has_place(dropped, place))
  }

  claim ((kept & ~dropped) == 0)
    == every place in 0..4 { has_place(dropped, place) or not has_place(kept, place) }
}

// The claims elsewhere use these too, so they're tied to the two page sizes here.
claim every address: Int {
  address == page_of(address) * 4096 + within_page(address) and 0 <= within_page(address) < 4096
}

claim every address: Int {
  address == host_page_of(address) * 16384 + within_host_page(address)
    and 0 <= within_host_page(address) < 16384
}
