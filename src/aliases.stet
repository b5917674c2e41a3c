// Tracks where the pages of files have been copied to, and which can change behind a copy's back.
//
// A checked store is repeated in every copy. A store on the fast path isn't seen at all, so while a
// block has such a writer, its copies can't be trusted.

import ./group { Group }
import ./plan { Plan }
import ./sizes { Place, parts_per_host_page, place_of }
import ./small_page { Block, FilePage }

pub type Aliases {
  plans: Map<Int, Plan>,            // The last plan of each host page, if it has aliases.
  copies: Map<FilePage, Set<Int>>,  // The small pages that hold a copy.
  fast_writers: Map<Block, Int>,    // How many host pages store to a block without checks.
}
  // `copies` lists just the copies that the plans have.
  claim every original: FilePage, page: Int {
    lists(@copies, original, page) == (@plan_of(page >> 2).copy_at(place_of(page)) == original)
  }

pub fn Aliases.new() -> Aliases { Aliases { plans: Map(), copies: Map(), fast_writers: Map() } }

pub fn Aliases.copies_of(self, original: FilePage) -> read Set<Int>? {
  claim every page: Int {
    (result is some(pages) and pages.has(page))
      == (@plan_of(page >> 2).copy_at(place_of(page)) == original)
  }

  @copies.get(original)
}

// Whether any of the parts shows a file page that's written on the fast path.
pub fn Aliases.has_fast_writer(self, group: Group) -> Bool {
  if @fast_writers.is_empty() { return false }
  [0, 1, 2, 3].any(
    place => group.followed_at(place) is some(page) and @fast_writers.has(page.block())
  )
}

// Records a host page's change of plan. Returns the host pages that now have to be planned again,
// because a block that they copy has gained its first fast writer, or lost its last.
pub fn Aliases.record(edit self, host_page: Int, after: Plan) -> List<Int> {
  claim every place: Place { @plan_of(host_page).copy_at(place) == after.copy_at(place) }
  claim every other: Int {
    other == host_page or @plan_of(other) == (old self).plan_of(other)
  }

  before = @plans.swap_remove(host_page) else Plan {}
  if after.has_aliases() { @plans[host_page] = after }
  if before.backing != after.backing {
    for place in 0..parts_per_host_page {
      invariant every from: FilePage, to: Int {
        lists(@copies, from, to)
          == if (to >> 2) == host_page and place_of(to) < place {
            after.copy_at(place_of(to)) == from
          } else {
            lists(old @copies, from, to)
          }
      }

      page = host_page * parts_per_host_page + place
      if before.copy_at(place) is some(original) { remove_copy(edit @copies, original, page) }
      if after.copy_at(place) is some(original) { @copies.get_or_insert(original, Set()).add(page) }
    }
  }

  var affected = List<Int>()
  if before.fast_written_block() != after.fast_written_block() {
    if before.fast_written_block() is some(block) { affected.append(@count_writer(block, -1)) }
    if after.fast_written_block() is some(block) { affected.append(@count_writer(block, 1)) }
  }

  affected
}

fn remove_copy(edit copies: Map<FilePage, Set<Int>>, original: FilePage, page: Int) {
  claim every from: FilePage, to: Int {
    lists(copies, from, to) == (lists(old copies, from, to) and (from, to) != (original, page))
  }

  edit pages = copies[original]
  _ = pages.swap_remove(page)
  if pages.is_empty() { _ = copies.swap_remove(original) }
}

// Returns the host pages that are affected.
fn Aliases.count_writer(edit self, block: Block, change: Int) -> List<Int> {
  before = @fast_writers.get(block) else 0
  after = before + change
  if after == 0 { _ = @fast_writers.swap_remove(block) } else { @fast_writers[block] = after }
  if before == 0 or after == 0 { @host_pages_copying(block) } else { [] }
}

fn Aliases.host_pages_copying(self, block: Block) -> List<Int> {
  var host_pages = List<Int>()
  for place in 0..parts_per_host_page {
    original = FilePage { file: block.file, index: block.index * parts_per_host_page + place }
    pages = @copies_of(original) else continue
    for page in pages { host_pages.push(page / parts_per_host_page) }
  }

  host_pages.sort()
  host_pages.dedup()
  host_pages
}

pub spec fn Aliases.plan_of(self, host_page: Int) -> Plan { @plans.get(host_page) else Plan {} }

spec fn lists(copies: Map<FilePage, Set<Int>>, original: FilePage, page: Int) -> Bool {
  copies.get(original) is some(pages) and pages.has(page)
}
