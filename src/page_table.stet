// The program's view of its address space, which is kept in groups of one host page. Each change
// goes through here, so that the count of each file's pages stays right.

part page_table_proofs

import ./chunks { Chunks }
import ./group { Group, recounts_places }
import ./host { Inode, no_file }
import ./mappings { MappingId }
import ./page_counts { PageCounts }
import ./protection { Access }
import ./sizes { Place, all_places, parts_per_host_page, place_of }
import ./small_page { Parts, SmallPage, as_mapped, as_own, fault_cause, needs_own_copy }

pub type PageTable { pub readonly chunks: Chunks, counts: PageCounts = PageCounts.new() }
  claim are_true_counts(@counts, @chunks)

pub fn PageTable.new(host_page_count: Size) -> PageTable {
  chunks = Chunks.new(host_page_count)
  prove every file: Inode { pages_from(chunks, file, chunks.end()) == 0 } by {
    counts_every_group(chunks, file, chunks.end())
  }

  PageTable { chunks }
}

// Returns none if the page isn't mapped, or is outside the address space.
pub fn PageTable.get(self, page: Int) -> SmallPage? {
  claim result == @group(page >> 2).small_page(place_of(page))
  claim result == @parts_of(page.floor_div(4))[page.floor_mod(4)]

  @group(page.floor_div(parts_per_host_page)).small_page(place_of(page))
}

// The page has to be mapped.
pub inline fn PageTable.mapping_of(self, page: Int) -> MappingId {
  @group(page >> 2).parts[place_of(page)].mapping
}

pub inline fn PageTable.group(self, host_page: Int) -> read Group { @chunks.group(host_page) }

// Has `change` edit a group. Parts may only be mapped or unmapped by the counts' `apply`, or the
// table's claim couldn't be proved.
pub inline fn PageTable.change(
  edit self,
  host_page: Size,
  change: fn(edit Group, edit PageCounts),
) {
  claim every other: Int {
    other == host_page or @group(other) == (old self).group(other)
  }

  @chunks.change(host_page, (edit group) => {
    spec was = group
    change(edit group, edit @counts)
    proof if group.has_files_of(was, 0) { recounts_places(was, group, 0) }
  })

  proof keeps_true_counts(old @counts, old @chunks, @counts, @chunks, host_page)
}

// Gives up a host page's bookkeeping if nothing needs it. This has to follow any change that may
// leave a host page with nothing mapped, once that page has been settled.
pub inline fn PageTable.release_if_unused(edit self, host_page: Size) {
  claim @parts_of(host_page) == (old self).parts_of(host_page)
  claim every place: Place {
    @group(host_page).small_page(place) == (old self).group(host_page).small_page(place)
  }

  claim @group(host_page).is_in_aliases == (old self).group(host_page).is_in_aliases
  claim every other: Int {
    other == host_page or @group(other) == (old self).group(other)
  }

  spec before = @chunks
  @chunks.release_if_unused(host_page)
  proof recounts_places(before.group(host_page), @chunks.group(host_page), 0)
  proof keeps_true_counts(@counts, before, @counts, @chunks, host_page)
}

pub fn PageTable.has_page_from(self, file: Inode) -> Bool {
  claim result == @maps(file)

  require file != no_file

  proof counts_every_group(@chunks, file, @chunks.end())
  prove every host_page: Int {
    (group_in(@chunks, host_page).count_from(file, all_places) == 0)
      == every place in 0..4 { @group(host_page).file_at(place) != file }
  }

  @counts.of(file) > 0
}

// A file that has lost its last page. It may have gained others since.
pub inline fn PageTable.take_emptied_file(edit self) -> Inode? {
  claim @has_groups_of(old self)

  @counts.take_emptied()
}

pub spec fn PageTable.parts_of(self, host_page: Int) -> Parts { @group(host_page).small_pages() }

// Some page is mapped from this file, though it may be past the end or have had a private store.
pub spec fn PageTable.maps(self, file: Inode) -> Bool {
  any host_page: Int, place: Place { @group(host_page).file_at(place) == file }
}

pub spec fn PageTable.has_groups_of(self, other: PageTable) -> Bool {
  every host_page: Int { @group(host_page) == other.group(host_page) }
}

// The same, whatever Aliases has a plan for.
pub spec fn PageTable.has_pages_of(self, other: PageTable) -> Bool {
  every host_page: Int { @group(host_page).has_pages_of(other.group(host_page)) }
}

pub spec fn PageTable.has_mappings_of(self, other: PageTable) -> Bool {
  every host_page: Int, place: Place {
    as_mapped(@group(host_page).small_page(place))
      == as_mapped(other.group(host_page).small_page(place))
  }
}

pub spec fn PageTable.has_faults_of(self, other: PageTable) -> Bool {
  every page: Int, access: Access {
    fault_cause(@get(page), access) == fault_cause(other.get(page), access)
  }
}

// Each page is as it was, unless it was private and has stopped following its file.
pub spec fn PageTable.has_only_detached(self, before: PageTable) -> Bool {
  every page: Int {
    @get(page) == before.get(page)
      or (needs_own_copy(before.get(page)) and @get(page) == as_own(before.get(page)))
  }
}
