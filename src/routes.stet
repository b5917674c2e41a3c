// Remembers where recent stores to copies of shared files went, so that the next can skip the
// search. A route is only made for a small page that allows stores, and that holds the only copy of
// its file's page. It has to be forgotten when either might change.

import ./ram { Frame }
import ./sizes { Place, place_of }

// No address is in this page.
const no_page = Int.min_value()

// A small page, and the two frames that its stores have to reach.
pub data Route {
  page: Int = no_page,
  copy_frame: Frame = 0,
  file_frame: Frame = 0,
  place_in_file: Place = 0,
}

const capacity = 16

pub type Routes { slots: [Route; capacity] }

pub fn Routes.new() -> Routes { Routes { slots: [Route {}; capacity] } }

// The only route that might be this page's.
pub inline fn Routes.slot_for(self, page: Int) -> read Route {
  claim if result.page == page and page != no_page { @has(page >> 2, place_of(page)) }

  @slots[page & (capacity - 1)]
}

pub inline fn Routes.remember(edit self, route: Route) {
  claim every host_page: Int, place: Place {
    if @has(host_page, place) {
      (old self).has(host_page, place) or route.page == host_page * 4 + place
    }
  }

  @slots[route.page & (capacity - 1)] = route
}

pub fn Routes.forget_all(edit self) {
  claim @is_empty()

  for edit route in @slots { route.page = no_page }
}

pub spec fn Routes.has(self, host_page: Int, place: Place) -> Bool {
  opaque

  any route in @slots {
    route.page != no_page and route.page == host_page * 4 + place
  }
}

pub spec fn Routes.is_empty(self) -> Bool {
  every host_page: Int, place: Place { not @has(host_page, place) }
}
