// Brings the host into line with the page table. Every change to the table ends here.

part of memory

fn Memory.settle(edit self, pages: Pages) {
  for host_page in pages.first_host_page()..pages.end_host_page() { @apply_plan(host_page) }
}

fn Memory.apply_plan(edit self, host_page: Int) {
  plan = plan_for(@table.group(host_page).parts)
  match plan.backing {
    :nothing => @host.unmap(host_page)

    // A private host page may hold bytes that exist nowhere else, so it's never mapped again.
    :assembled => if not @host.is_private(host_page) { @host.map_zeros(host_page) }
  }

  @host.protect(host_page, plan.protection)
  @table.set_plan(host_page, plan)
}
