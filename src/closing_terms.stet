// What it means to remove only the files that are unused, and why no page can tell.

part of memory

spec fn Memory.is_using(self, file: Inode) -> Bool { @file_ids.has_open(file) or @table.maps(file) }

// Each file that's open or still has a page is as it was, and no hole of any file has memory.
spec fn Memory.keeps_files_in_use(self, before: Memory) -> Bool {
  @host.keeps_holes(before.host) and every file: Inode {
    if @is_using(file) { @host.keeps_bytes_of(before.host, file) }
  }
}

// Each file that was open before a call is still open, with the size and the bytes that it had.
spec fn Memory.keeps_open_files(self, before: Memory) -> Bool {
  every file: FileId {
    if before.file_ids.is_open(file) {
      @file_ids.is_open(file) and @host.keeps_bytes_of(before.host, file.inode)
    }
  }
}

// Nothing has changed but files that are closed and have no page.
spec fn Memory.has_only_removed_unused(self, before: Memory) -> Bool {
  identical(self, Memory { ..before, host: @host, table: @table })
    and @table.has_groups_of(before.table)
    and @host.has_only_removed_files(before.host)
    and every file: Inode {
      if before.is_using(file) { @host.keeps_frames_of(before.host, file) }
    }
}

// Removing unused files changes no byte that the program can reach.
proof fn removal_is_unseen(before: Memory, after: Memory) {
  require after.has_only_removed_unused(before)

  claim if before.is_settled() { after.is_settled() }
  claim if before.has_true_copies() { after.has_true_copies() }
  claim after.keeps_files_in_use(before)
  claim every host_page: Int, offset: Offset {
    after.byte_at(host_page, offset) == before.byte_at(host_page, offset)
  }

  prove every host_page: Int, offset: Offset {
    after.byte_at(host_page, offset) == before.byte_at(host_page, offset)
  } by {
    uses_its_files(before, host_page)
  }

  prove every host_page: Int {
    if before.has_true_copy_at(host_page, 0) { after.has_true_copy_at(host_page, 0) }
  }
}

// Each file that a host page's parts show is in use.
proof fn uses_its_files(memory: Memory, host_page: Int) {
  claim every place: Place {
    if memory.table.parts_of(host_page)[place]?.contents is some(:sealed(page) | :file(page, _)) {
      memory.is_using(page.file)
    }
  }
}

proof fn stays_remapped(start: Memory, before: Memory, after: Memory, from: Pages, to: Pages) {
  require is_addressable(from), is_addressable(to)
  require before.has_remapped(start, from, to), after.has_only_removed_unused(before)

  claim after.has_remapped(start, from, to)

  removal_is_unseen(before, after)
  prove every page: Int { after.page_at(page) == before.page_at(page) }
  prove every page: Int, at: PageOffset { after.page_byte(page, at) == before.page_byte(page, at) }
  spec last = start.page_at(from.end - 1)
  prove every page: Int {
    count = page - to.first + from.first - from.end + 1
    if before.continues(page, last, count) { after.continues(page, last, count) }
  } by {
    still_continues(before, after, page, last, page - to.first + from.first - from.end + 1)
  }
}

// An added page keeps its file in use, so that file's size and seal are as they were.
proof fn still_continues(before: Memory, after: Memory, page: Int, last: SmallPage?, count: Int) {
  require after.has_only_removed_unused(before), after.has_bytes_of(before, page, page)

  claim if before.continues(page, last, count) { after.continues(page, last, count) }

  prove after.page_at(page) == before.page_at(page)

  if before.page_at(page) is some(mapped) {
    prove before.table.group(page >> 2).file_at(place_of(page)) == mapped.mapped_from.file
    prove before.is_using(mapped.mapped_from.file)
  }
}
