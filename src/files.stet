// The program's calls on files.

part of memory

// Adds a file to the host. Seal one that needn't change, since that keeps the stores to its private
// mappings on the fast path.
pub fn Memory.add_file(edit self, contents: [u8], mode: FileMode) -> FileId {
  claim @file_ids.is_open(result) and not (old @file_ids).is_open(result)

  inode = @host.add_file(contents, mode)
  @mappings.add_file(inode, mode)
  @file_ids.open(inode)
}

// Like close. The id is refused from now on, but the pages that were mapped from the file carry on.
pub fn Memory.close_file(edit self, file: FileId) fails Refusal {
  claim succeeds == (old @file_ids).is_open(file)
  claim if fails refusal {
    refusal is :closed_file and identical(self, old self)
  } else {
    @file_ids.is_spent(file) and (@table.maps(file.inode) or @host.has_no_frames(file.inode))
  }

  // No other file changes or is closed, and no page changes.
  claim every other: FileId {
    other == file or @file_ids.is_open(other) == (old @file_ids).is_open(other)
  }

  claim @table.has_groups_of(old @table) and @keeps_every_byte(old self)
  claim @keeps_files_in_use(old self)
  claim if (old self).has_true_copies() { @has_true_copies() }

  @check_open(file)
  @file_ids.close(file)
  spec closed = self
  @remove_if_unused(file.inode)
  proof removal_is_unseen(closed, self)
}

// Every call that can take away a closed file's last page ends with this.
inline fn Memory.remove_unused_files(edit self) {
  claim @has_only_removed_unused(old self) and @keeps_files_in_use(old self)
  claim @keeps_every_byte(old self)
  claim every page: Int { @page_at(page) == (old self).page_at(page) }
  claim if (old self).is_settled() { @is_settled() }
  claim if (old self).has_true_copies() { @has_true_copies() }

  while @table.take_emptied_file() is some(file) {
    invariant @has_only_removed_unused(old self)

    @remove_if_unused(file)
  }

  proof removal_is_unseen(old self, self)
}

fn Memory.remove_if_unused(edit self, file: Inode) {
  claim @has_only_removed_unused(old self)
  claim @is_using(file) or @host.has_no_frames(file)

  if not (@file_ids.has_open(file) or @table.has_page_from(file)) { @host.remove_file(file) }
}

inline fn Memory.check_open(self, file: FileId) {
  if not @file_ids.is_open(file) { fail Refusal.closed_file }
}

inline fn check_offset(offset: Int) {
  if Size.of(offset) is none { fail Refusal.bad_offset }
}

pub fn Memory.file_size(self, file: FileId) -> Size fails Refusal {
  claim if @file_ids.is_open(file) { succeeds } else { fails :closed_file }

  @check_open(file)
  @host.file_size(file.inode)
}

// Like pread. Returns how many bytes were read, which is fewer than asked for at the file's end.
pub fn Memory.read_file(self, file: FileId, offset: Int, edit buffer: [u8]) -> Size fails Refusal {
  claim (fails :closed_file) == not @file_ids.is_open(file)
  claim if @file_ids.is_open(file) {
    if is_offset(offset) { succeeds } else { fails :bad_offset }
  }

  claim if fails { buffer == old buffer }

  @check_open(file)
  check_offset(offset)
  size = min(buffer.size, max(0, @file_size(file) - offset))
  for piece in pieces(offset, size) {
    bytes = @host.file_bytes(file.inode, piece.start, piece.size)
    buffer[piece.done..piece.done + piece.size].copy_from(bytes)
  }

  size
}

// Like pwrite. The file grows if it has to, and its mappings show the bytes at once.
pub fn Memory.write_file(edit self, file: FileId, offset: Int, bytes: [u8]) fails Refusal {
  claim (fails :closed_file) == not (old @file_ids).is_open(file)
  claim (fails :bad_offset) == ((old @file_ids).is_open(file) and not is_offset(offset))
  claim if fails { identical(self, old self) }
  claim @table.has_mappings_of(old @table)

  @check_open(file)
  check_offset(offset)
  if @host.is_sealed(file.inode) { fail :sealed_file }
  if bytes.is_empty() { return }
  end = Size.of(offset + bytes.size) else fail :file_too_large
  if end > @file_size(file) { @resize_file(file, end) }
  for piece in pieces(offset, bytes.size) {
    page = FilePage { file: file.inode, index: page_of(piece.start) }
    @write_through(page, piece.start % small_page_size, bytes[piece.done..piece.done + piece.size])
  }
}

// Like ftruncate. Mapped pages past the new end fault, even private ones that had been written.
pub fn Memory.resize_file(edit self, file: FileId, size: Int) fails Refusal {
  claim (fails :closed_file) == not (old @file_ids).is_open(file)
  claim (fails :bad_size) == ((old @file_ids).is_open(file) and size < 0)
  claim (fails :file_too_large) == ((old @file_ids).is_open(file) and size > 1 << 56)
  claim if fails { identical(self, old self) }
  claim @table.has_mappings_of(old @table)

  @check_open(file)
  if size < 0 { fail :bad_size }
  if Size.of(size) is none { fail :file_too_large }
  if @host.is_sealed(file.inode) { fail :sealed_file }
  old_size = @file_size(file)
  changed = Pages {
    first: page_of(min(size, old_size)),
    end: max(size, old_size).ceil_div(small_page_size),
  }

  @routes.forget_all()
  @host.resize_file(file.inode, size)

  // A host page can hold several of these mappings, so all are updated before any is settled.
  var moved = List<Pages>()
  for id in @mappings.overlapping(file.inode, changed) {
    // Only the runs that have been moved are left to settle.
    invariant if (old self).is_settled() { @is_settled_outside_all(moved) }

    moved.push(@move_end_of_file(id, changed, @end_page_of(file.inode)))
  }

  for done, pages in moved {
    invariant if (old self).is_settled() { @is_settled_outside_all(moved[done..]) }

    @settle_pages(pages)
  }
}

// Updates a mapping's view of the file's pages that a resize has changed, and returns where it is.
fn Memory.move_end_of_file(edit self, id: MappingId, changed: Pages, end_page: Int) -> Pages {
  claim @table.has_mappings_of(old @table)
  claim every other: Int {
    if (old self).is_ready_at(other, 0) { @is_ready_at(other, 0) }
  }

  claim every other: Int {
    touches(result, other) or @is_settled_at(other) == (old self).is_settled_at(other)
  }

  mapping = @mappings.get(id)
  pages = mapping.pages_showing(changed)
  end_of_bytes = end_page - mapping.shift
  for page in pages.first..pages.end {
    invariant every other: Int {
      if (old self).is_ready_at(other, 0) { @is_ready_at(other, 0) }
    }

    if @table.get(page)?.mapping != id { continue }
    part = only_place(place_of(page))
    host_page = page / parts_per_host_page
    spec was = @table.group(host_page)
    @table.change(host_page, (edit group, _) => {
      if page < end_of_bytes { group.bring_before_end(part) } else { group.put_past_end(part) }
    })

    prove every place: Place {
      now = @table.group(host_page).small_page(place)
      as_mapped(now) == as_mapped(was.small_page(place))
        and (now == was.small_page(place) or not is_detached(now))
    }
  }

  pages
}

// Stores bytes in one small page of a file, and in every copy of that page.
fn Memory.write_through(edit self, original: FilePage, skipped: Int, bytes: [u8]) {
  proved require 0 <= skipped < small_page_size
  claim every other: Int {
    if (old @host).has_had_store(other) { @host.has_had_store(other) }
  }

  claim if (old self).is_settled() { @is_settled() }

  was_hole = @host.store_in_file(original.file, original.offset() + skipped, bytes)
  if was_hole { @show_written_block(original.block()) }
  copies = @aliases.copies_of(original) else return
  for page in copies {
    invariant if (old self).is_settled() { @is_settled() }

    spec (host_page, entry) = (page >> 2, @host.entry(page >> 2))
    prove copies.has(page)
    proof copy_has_a_frame(self, host_page, place_of(page))
    prove if @is_settled() { @host.holding(host_page) is :clean | :dirty }
    @host.fill(page * small_page_size + skipped, bytes)
    proof still_serves(entry, @host.entry(host_page), @table.parts_of(host_page))
  }
}

// Shows a block's new frame in the host pages that went straight through to it as a hole.
fn Memory.show_written_block(edit self, block: Block) {
  claim @host.keeps_file_bytes(old @host) and @host.keeps_own_pages(old @host)
  claim if (old self).is_settled() { @is_settled() }

  first = block.index * parts_per_host_page
  file_pages = Pages { first, end: first + parts_per_host_page }
  for id in @mappings.overlapping(block.file, file_pages) {
    // Only an aligned mapping goes straight through, and it has the block in one host page.
    @refresh_if_hole(@mappings.get(id).pages_showing(file_pages).first_host_page())
  }
}

// The page may have been mapped over with another hole, and then it shows that one again.
fn Memory.refresh_if_hole(edit self, host_page: Size) {
  claim @host.keeps_file_bytes(old @host) and @host.keeps_own_pages(old @host)
  claim if (old self).is_settled() { @is_settled() }

  if not @host.shows_hole(host_page) { return }
  apply_plan(edit @host, host_page, @table.group(host_page), fresh: 0, has_fast_writer: false)
}
