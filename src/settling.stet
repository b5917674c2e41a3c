// Brings the host into line with the page table. Every change to the table ends here.

part of memory

fn Memory.settle(edit self, pages: Pages) {
  for host_page in pages.first_host_page()..pages.end_host_page() { @apply_plan(host_page) }
}

fn Memory.apply_plan(edit self, host_page: Int) {
  plan = plan_for(@table.group(host_page).parts)
  match plan.backing {
    :nothing => @host.unmap(host_page)
    :direct(block, sharing) => @host.map_file(host_page, block.file, block.index, sharing)
    :assembled(copies) => @assemble(host_page, copies)
  }

  @host.protect(host_page, plan.protection)
  @table.set_plan(host_page, plan)
}

fn Memory.assemble(edit self, host_page: Int, copies: [FilePage?; 4]) {
  // A private host page may hold bytes that exist nowhere else, so it's never mapped again.
  if not @host.is_private(host_page) { @host.map_zeros(host_page) }
  for place, wanted in copies {
    original = wanted else continue
    address = host_page * host_page_size + place * small_page_size
    @host.copy_from_file(original.file, original.offset(), address, small_page_size)
  }
}
