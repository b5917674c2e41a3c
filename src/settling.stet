// Brings the host into line with the page table. Every change to the table ends here.

part of memory

fn Memory.settle(edit self, pages: Pages) {
  for host_page in pages.first_host_page()..pages.end_host_page() {
    // This ends, because whether a host page is a fast writer depends on its own parts alone.
    var affected = @apply_plan(host_page)
    while affected.pop() is some(other) { affected.append(@apply_plan(other)) }
  }
}

// Returns the host pages whose plans this may have changed.
fn Memory.apply_plan(edit self, host_page: Int) -> List<Int> {
  group = @table.group(host_page)
  plan = plan_for(group.parts, @aliases.has_fast_writer(group.parts))
  match plan.backing {
    :nothing => @host.unmap(host_page)
    :direct(block, sharing) => @host.map_file(host_page, block.file, block.index, sharing)
    :assembled(copies) => @assemble(host_page, copies)
  }

  @host.protect(host_page, plan.protection)
  @table.set_plan(host_page, plan)
  @aliases.record(host_page, group.plan, plan)
}

fn Memory.assemble(edit self, host_page: Int, copies: [FilePage?; 4]) {
  // A private host page may hold bytes that exist nowhere else, so it's never mapped again.
  if not @host.is_private(host_page) { @host.map_zeros(host_page) }
  for place, wanted in copies {
    original = wanted else continue
    address = host_page * host_page_size + place * small_page_size
    @host.copy_from_file(original.file, original.offset(), address, small_page_size)
  }
}
