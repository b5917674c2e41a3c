// What's true of an address space between calls: the host, the aliases and the routes all agree
// with the page table. A new one is settled, and every public method is proved to keep it so.

part of memory

spec fn Memory.is_settled(self) -> Bool {
  @has_sound_routes() and every host_page: Int { @is_settled_at(host_page) }
}

spec fn Memory.is_settled_at(self, host_page: Int) -> Bool {
  serves(@host.entry(host_page), @table.parts_of(host_page))
    and lists_copies(@aliases.plan_of(host_page), @table.group(host_page))
}

spec fn Memory.is_settled_outside_all(self, runs: [Pages]) -> Bool {
  every host_page: Int {
    @is_settled_at(host_page) or any pages in runs { touches(pages, host_page) }
  }
}

spec fn touches(pages: Pages, host_page: Int) -> Bool {
  pages.first / 4 <= host_page < pages.end.ceil_div(4)
}

// A host page's protection suits these parts, and its notes let nothing past that would fault.
spec fn serves(entry: Entry, parts: Parts) -> Bool {
  opaque

  suits(entry.allowed(), parts) and (entry.notes == 0 or are_permitted(entry.notes, parts))
}

// A recorded plan has just the copies that a host page holds, and the group knows if there are any.
spec fn lists_copies(plan: Plan, group: Group) -> Bool {
  opaque

  every place: Place {
    plan.copy_at(place) == copy_in(group.small_pages(), place)
      and (plan.copy_at(place) is none or group.is_in_aliases)
  }
}

// A page that has a route still allows stores, and still shows a shared file.
spec fn Memory.has_sound_routes(self) -> Bool {
  every host_page: Int, place: Place {
    if @routes.has(host_page, place) {
      may_store_to_file(@table.group(host_page).small_page(place))
        and @table.group(host_page).is_in_aliases
    }
  }
}

spec fn may_store_to_file(page: SmallPage?) -> Bool {
  permits(page, :store) and page?.contents is some(:file(_, :shared))
}
