// Brings the host into line with the page table. Every change to the table ends here.

part of memory

fn Memory.settle(edit self, pages: Pages) {
  claim @table.has_pages_of(old @table)

  claim every other: Int {
    if touches(pages, other) or (old self).is_settled_at(other) { @is_settled_at(other) }
  }

  for host_page in pages.first_host_page()..pages.end_host_page() {
    invariant every other: Int {
      if pages.first_host_page() <= other < host_page or (old self).is_settled_at(other) {
        @is_settled_at(other)
      }
    }

    // This ends, because whether a host page is a fast writer depends on its own parts alone.
    var affected = @apply_plan(host_page)
    while affected.pop() is some(next) {
      invariant every other: Int {
        if pages.first_host_page() <= other <= host_page or (old self).is_settled_at(other) {
          @is_settled_at(other)
        }
      }

      affected.append(@apply_plan(next))
    }
  }
}

// Returns the host pages whose plans this may have changed.
fn Memory.apply_plan(edit self, host_page: Int) -> List<Int> {
  claim @table.has_pages_of(old @table)

  claim every other: Int {
    if other == host_page or (old self).is_settled_at(other) { @is_settled_at(other) }
  }

  // A host page that may hold a private store isn't mapped again, which would make it clean.
  claim if (old @host).is_dirty(host_page) {
    every part in (old @table).parts_of(host_page) {
      if is_detached(part) { @host.is_dirty(host_page) }
    }
  }

  @routes.forget_all()
  group = @table.group(host_page)
  parts = if @host.is_dirty(host_page) { when_dirty(group.parts) } else { group.parts }
  has_fast_writer = @aliases.has_fast_writer(parts)
  plan = plan_for(parts, has_fast_writer)
  match plan.backing {
    :nothing => @host.unmap(host_page)
    :direct(block, sharing) => @host.map_file(host_page, block.file, block.index, sharing)
    :assembled(copies) => @assemble(host_page, copies)
  }

  @host.protect(host_page, plan.protection.rights())
  @note_rights(host_page, rights_in_place(parts, has_fast_writer))
  @table.set_plan(host_page, plan)
  @aliases.record(host_page, group.plan, plan)
}

// Keeps the rights that only need a check where `passes_check` finds them.
inline fn Memory.note_rights(edit self, host_page: Int, rights: PartRights) {
  @host.set_notes(host_page, rights & for_every_part(@host.readiness(host_page)))
}

fn Memory.assemble(edit self, host_page: Int, copies: [FilePage?; 4]) {
  claim every other: Int {
    other == host_page or @host.protection_of(other) == (old @host).protection_of(other)
  }

  // A private host page may hold bytes that exist nowhere else, so it's never mapped again.
  if not @host.is_private(host_page) { @host.map_zeros(host_page) }
  for place, wanted in copies {
    original = wanted else continue
    @copy_page(original, host_page * parts_per_host_page + place)
  }
}

spec fn Memory.is_settled_at(self, host_page: Int) -> Bool {
  suits(@host.protection_of(host_page), @table.parts_of(host_page))
}

// Every host page's protection suits its parts.
spec fn Memory.is_settled(self) -> Bool {
  every host_page: Int { @is_settled_at(host_page) }
}

spec fn Memory.is_settled_outside(self, pages: Pages) -> Bool {
  every host_page: Int { touches(pages, host_page) or @is_settled_at(host_page) }
}

spec fn Memory.is_settled_outside_all(self, runs: [Pages]) -> Bool {
  every host_page: Int {
    @is_settled_at(host_page) or any pages in runs { touches(pages, host_page) }
  }
}

spec fn touches(pages: Pages, host_page: Int) -> Bool {
  pages.first / 4 <= host_page < pages.end.ceil_div(4)
}
