// The program's view of its address space, which is kept in groups of one host page.

import ./plan { Plan }
import ./sizes { parts_per_host_page }
import ./small_page { Parts, SmallPage }

// A host page's parts, and the plan that the host was last given for them.
pub data Group { parts: Parts = [none; 4], plan: Plan = Plan {} }

// Most of an address space is empty, so a group is only allocated while it's in use.
pub type PageTable { groups: List<Box<Group>?> }

pub fn PageTable.new(host_page_count: Size) -> PageTable {
  PageTable { groups: List.filled(host_page_count, none) }
}

// Returns none if the page isn't mapped, or is outside the address space.
pub fn PageTable.get(self, page: Int) -> SmallPage? {
  claim result == @parts_of(page.floor_div(4))[page.floor_mod(4)]

  if not 0 <= page < @groups.size * parts_per_host_page { return none }
  group = try @groups[page / parts_per_host_page]
  group.parts[page % parts_per_host_page]
}

pub fn PageTable.set(edit self, page: Int, value: SmallPage?) {
  claim every other: Int {
    other == page / 4 or @parts_of(other) == (old self).parts_of(other)
  }

  claim if page >= 0 {
    every other: Int {
      @get(other) == if other == page { value } else { (old self).get(other) }
    }
  }

  edit slot = @groups[page / parts_per_host_page]
  if slot is none and value is not none { slot = Box.of(Group {}) }
  if edit slot is some(group) { group.parts[page % parts_per_host_page] = value }
}

pub fn PageTable.group(self, host_page: Int) -> Group {
  if @groups[host_page] is some(group) { group.value } else { Group {} }
}

pub fn PageTable.set_plan(edit self, host_page: Int, plan: Plan) {
  claim @has_pages_of(old self)

  edit slot = @groups[host_page]
  if slot is some(group) and group.parts.all(part => part is none) { slot = none }
  if edit slot is some(group) { group.plan = plan }
}

pub spec fn PageTable.parts_of(self, host_page: Int) -> Parts {
  if 0 <= host_page < @groups.size and @groups[host_page] is some(group) {
    group.parts
  } else {
    [none; 4]
  }
}

pub spec fn PageTable.has_pages_of(self, other: PageTable) -> Bool {
  every host_page: Int { @parts_of(host_page) == other.parts_of(host_page) }
}
