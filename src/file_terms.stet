// The terms that the claims on files are written in, and why no page can tell when an unused one is
// removed.

part of memory

spec fn Memory.names_closed_file(self, source: Source) -> Bool {
  source.file() is some(file) and not @file_ids.is_open(file)
}

spec fn is_offset(offset: Int) -> Bool { 0 <= offset <= 1 << 56 }

spec fn Memory.is_using(self, file: Inode) -> Bool { @file_ids.has_open(file) or @table.maps(file) }

// Each file that's open or still has a page is as it was, and no hole of any file has memory.
spec fn Memory.keeps_files_in_use(self, before: Memory) -> Bool {
  @host.keeps_holes(before.host) and every file: Inode {
    if @is_using(file) { @host.keeps_bytes_of(before.host, file) }
  }
}

// Each file that was open before a call is still open, with the size and the bytes that it had.
spec fn Memory.keeps_open_files(self, before: Memory) -> Bool {
  every file: FileId {
    if before.file_ids.is_open(file) {
      @file_ids.is_open(file) and @host.keeps_bytes_of(before.host, file.inode)
    }
  }
}

// Nothing has changed but files that are closed and have no page.
spec fn Memory.has_only_removed_unused(self, before: Memory) -> Bool {
  identical(self, Memory { ..before, host: @host, table: @table })
    and @table.has_groups_of(before.table)
    and @host.has_only_removed_files(before.host)
    and every file: Inode {
      if before.is_using(file) { @host.keeps_frames_of(before.host, file) }
    }
}

// Removing unused files changes no byte that the program can reach.
proof fn removal_is_unseen(before: Memory, after: Memory) {
  require after.has_only_removed_unused(before)

  claim if before.is_settled() { after.is_settled() }
  claim if before.has_true_copies() { after.has_true_copies() }
  claim after.keeps_files_in_use(before) and after.keeps_every_byte(before)

  prove every host_page: Int, offset: Offset {
    after.byte_at(host_page, offset) == before.byte_at(host_page, offset)
  } by {
    uses_its_files(before, host_page)
  }

  prove every host_page: Int {
    if before.has_true_copy_at(host_page, 0) { after.has_true_copy_at(host_page, 0) }
  }
}

// Each file that a host page's parts show is in use.
proof fn uses_its_files(memory: Memory, host_page: Int) {
  claim every place: Place {
    if memory.table.parts_of(host_page)[place]?.contents is some(:sealed(page) | :file(page, _)) {
      memory.is_using(page.file)
    }
  }
}
