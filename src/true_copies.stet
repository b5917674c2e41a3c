// What it means for the host's copies of sealed pages to be right. Closing a file and the calls
// that change mappings are proved to keep them so. That stores and the other calls on files don't
// spoil them is only tested.

part of memory

spec fn Memory.has_true_copies(self) -> Bool {
  @host.has_true_spares() and every host_page: Int { @has_true_copy_at(host_page, 0) }
}

spec fn Memory.has_true_copy_at(self, host_page: Int, fresh: Places) -> Bool {
  is_true_copy(@host, host_page, @table.parts_of(host_page), fresh)
}

// With true copies, the host itself has the program's bytes for every own or sealed part.
claim every memory: Memory, host_page: Int, offset: Offset {
  if memory.is_settled()
      and memory.has_true_copies()
      and is_detached(memory.table.parts_of(host_page)[place_at(offset)]) {
    memory.byte_at(host_page, offset) == memory.host.byte_at(host_page, offset)
  }
}

// Unless a host page is dirty, its sealed parts have their file's bytes, apart from `fresh` ones.
spec fn is_true_copy(host: Host, host_page: Int, parts: Parts, fresh: Places) -> Bool {
  opaque

  every offset: Offset {
    if not has_place(fresh, place_at(offset))
        and parts[place_at(offset)]?.contents is some(:sealed(page)) {
      has_file_byte(host, host_page, page, offset)
    }
  }
}

spec fn has_file_byte(host: Host, host_page: Int, page: FilePage, offset: Offset) -> Bool {
  claim if result and host.holding(host_page) is :clean | :file(_) {
    host.byte_at(host_page, offset) == host.file_byte(page.file, page.index, offset)
  }

  match host.holding(host_page) {
    :clean => host.byte_at(host_page, offset) == host.file_byte(page.file, page.index, offset)
    :file(_) => host.shows_block(host_page, page.file, page.index >> 2)
      and place_of(page.index) == place_at(offset)
    :nothing | :zeros | :dirty => true
  }
}

// Some parts of a host page have the bytes of the file's pages that they were mapped from.
spec fn has_copied(host: Host, host_page: Int, group: Group, places: Places) -> Bool {
  every offset: Offset {
    part = group.parts[place_at(offset)]
    if has_place(places, place_at(offset)) and not has_place(group.own(), place_at(offset)) {
      host.byte_at(host_page, offset) == host.file_byte(part.file, part.index, offset)
    }
  }
}

proof fn stays_true(before: Host, after: Host, page: Int, parts: Parts) {
  claim if is_true_copy(before, page, parts, 0)
      and after.keeps_file_bytes(before)
      and after.keeps_contents_at(before, page) {
    is_true_copy(after, page, parts, 0)
  }
}

// An assembled page is a true copy if it has kept some sealed parts, and copied the others.
proof fn assembles_copy(before: Host, after: Host, page: Int, group: Group, fresh: Places) {
  spec parts = group.small_pages()

  require holds_detached(before.holding(page), parts, fresh),
    is_true_copy(before, page, parts, fresh)
  require after.keeps_file_bytes(before), after.holding(page) is :clean
  require every offset: Offset {
    place = place_at(offset)
    part = group.parts[place]
    is_kept =
      not has_place(fresh, place) and before.holding(page) is :zeros | :clean | :file(:private)
    if has_place(group.sealed(), place) {
      after.byte_at(page, offset)
        == if is_kept {
          before.byte_at(page, offset)
        } else {
          after.file_byte(part.file, part.index, offset)
        }
    }
  }

  claim is_true_copy(after, page, parts, 0)

  places_describe_parts(group)
}
