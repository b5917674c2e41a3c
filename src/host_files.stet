// The host's files. They're kept in memory, in blocks of one host page.

part of host

// The host's number for a file. It's used again once that file has been removed.
pub type Inode = distinct u32

// What a page of zeros is mapped from.
pub const no_file = Inode(u32.max_value())

// A sealed file never changes, as with a running program's own executable.
pub type FileMode = writable | sealed

// A block that was never written is a hole. It has no frame, and reads as zeros.
type File { mode: FileMode, size: Size = 0, frames: Map<Int, Frame> = Map() }

pub fn Host.add_file(edit self, contents: [u8], mode: FileMode) -> Inode {
  file = @free_inodes.pop() else Inode(u32(@files.size))
  added = File { mode, size: contents.size }
  if u32(file) < @files.size { @file(file) = added } else { @files.push(added) }
  prove every owner: Owner {
    @frame_of(owner) is none or @frame_of(owner) == (old self).frame_of(owner)
  }

  for offset in 0..contents.size by host_page_size {
    _ = @store_in_file(file, offset, contents[offset..].first_items(host_page_size))
  }

  file
}

// Frees a file's memory. No page may still show it.
pub fn Host.remove_file(edit self, file: Inode) {
  claim @has_no_frames(file) and @has_only_removed_files(old self)
  claim every other: Inode { other == file or @keeps_frames_of(old self, other) }

  for block in @file(file).frames.keys() {
    invariant @keeps_seals(old self)
    invariant every other: Inode { @size_of(other) == (old self).size_of(other) }
    invariant every owner: Owner {
      (owner is :block(of, _) and of == file) or @frame_of(owner) == (old self).frame_of(owner)
    }

    @release_block(file, block)
  }

  spec released = self
  @file(file).frames = Map()
  @spares.forget(file)
  prove every owner: Owner {
    @frame_of(owner)
      == if owner is :block(of, _) and of == file { none } else { released.frame_of(owner) }
  }

  prove every other: Inode { other == file or @keeps_frames_of(old self, other) }
  prove every slot: Slot, offset: Offset {
    if (old self).is_true_spare(slot, offset) { @is_true_spare(slot, offset) }
  }

  @free_inodes.push(file)
}

pub fn Host.file_count(self) -> Int { @files.size - @free_inodes.size }

pub fn Host.file_size(self, file: Inode) -> Size { @file(file).size }

pub fn Host.is_sealed(self, file: Inode) -> Bool { @file(file).mode is :sealed }

// Replaces a page with a block of a file, which allows no access until `protect` is called.
pub fn Host.map_file(edit self, page: Int, file: Inode, block: Int, sharing: Sharing) {
  claim @shows_block(page, file, block)
  claim @holding(page) == :file(sharing)
  claim @keeps_others_and_spares(old self, page)

  @replace_entry(page, match (@file(file).frames.get(block), sharing) {
    (some(frame), :private) => Entry { frame, tenure: :borrowed }
    (some(frame), :shared) => Entry { frame, tenure: :shared }
    (none, :private) => Entry { tenure: :private_hole }
    (none, :shared) => Entry { tenure: :shared_hole }
  })
}

// Returns bytes that lie in one block.
pub fn Host.file_bytes(self, file: Inode, offset: Int, size: Int) -> [u8] {
  @ram.bytes(@locate_in_file(file, offset), size)
}

// Stores bytes that lie in one block. It doesn't change the file's size. Returns true if the block
// was a hole, and the caller then has to call `map_file` again for any page that shows it.
pub fn Host.store_in_file(edit self, file: Inode, offset: Int, bytes: [u8]) -> Bool {
  // No other byte of any file changes, so the rest of a hole is still zeros.
  claim every other: Inode, index: Int, at: Offset {
    was = (old self).file_byte(other, index, at)
    @file_byte(other, index, at)
      == if other == file { bytes.get(index * 4096 + at % 4096 - offset) else was } else { was }
  }

  // Nor does any page that doesn't show a file, or the frame that zeros and holes share.
  claim @keeps_own_pages(old self) and @has_blank_frame() == (old self).has_blank_frame()

  require is_in_one_host_page(offset, bytes.size)

  written = @file(file).frames.get(host_page_of(offset))
  frame = written else @fill_hole(file, host_page_of(offset))
  spec ready = self
  @ram.write(location_in(frame, offset), bytes)
  prove ready.frame_of(:block(file, host_page_of(offset))) == frame
  prove every page: Int { ready.frame_of(:page(page)) == @entry(page).owned_frame() }
  prove every page: Int { @entry(page).owned_frame() != frame }
  prove @keeps_own_pages(ready)
  written is none
}

// Copies bytes from one block of a file to one page, whatever its protection.
pub fn Host.copy_from_file(edit self, file: Inode, offset: Int, address: Int, size: Int) {
  claim every at: Offset {
    if (old self).has_true_spares()
        and (old self).holding(host_page_of(address)).is_private()
        and offset >= 0
        and offset % 4096 == 0
        and address % 4096 == 0
        and size == 4096
        and place_at(at) == place_of(page_of(address)) {
      @byte_at(host_page_of(address), at) == (old self).file_byte(file, page_of(offset), at)
    }
  }

  claim every at: Offset {
    0 <= at - within_host_page(address) < size
      or @byte_at(host_page_of(address), at) == (old self).byte_at(host_page_of(address), at)
  }

  claim @holding(host_page_of(address)) == (old self).holding(host_page_of(address)).filled()
  claim @keeps_other_entries(old self, host_page_of(address))
  claim if (old self).holding(host_page_of(address)).is_private() {
    @keeps_others_and_spares(old self, host_page_of(address))
  }

  claim @keeps_rights(old self)

  destination = @locate_for_fill(address)
  spec ready = self
  @ram.copy_bytes(@locate_in_file(file, offset), destination, size)
  proof if ready.holding(host_page_of(address)).is_private() {
    changes_one_page(ready, self, host_page_of(address))
  }
}

// Changes a file's size, and zeroes all that follows the shorter of its two ends. The caller has to
// replace any page whose block is cut off.
pub fn Host.resize_file(edit self, file: Inode, size: Size) {
  kept = min(size, @file_size(file))
  for block in @file(file).blocks_after(kept) { @release_block(file, block) }
  if @file(file).frames.has(kept / host_page_size) {
    _ = @store_in_file(file, kept, zeros[kept % host_page_size..])
  }

  @file(file).size = size
}

// The blocks that have a frame, and that a file of this size wouldn't reach. A cut may be far
// smaller than the file, or far larger than what it holds, so this searches whichever is less.
fn File.blocks_after(self, size: Size) -> List<Int> {
  first = size.ceil_div(host_page_size)
  count = @size.ceil_div(host_page_size) - first
  candidates = if count < @frames.size {
    List.filled_by(count, i => first + i)
  } else {
    @frames.keys()
  }

  candidates.filter(block => block >= first and @frames.has(block))
}

fn Host.release_block(edit self, file: Inode, block: Int) {
  frame = @file(file).frames.swap_remove(block) else panic("the block has a frame")
  prove (old self).frame_of(:block(file, block)) == frame
  @ram.release(frame)
  prove @keeps_other_frames(old self, :block(file, block))
  prove @frame_of(:block(file, block)) is none
}

fn Host.file(self, file: Inode) -> edit File { @files[u32(file)] }

pub fn Host.locate_in_file(self, file: Inode, offset: Int) -> Location {
  frame = @file(file).frames.get(offset / host_page_size) else zero_frame
  location_in(frame, offset)
}

// Gives a hole a frame of zeros.
fn Host.fill_hole(edit self, file: Inode, block: Int) -> Frame {
  proved require @frame_of(:block(file, block)) is none
  claim @frame_of(:block(file, block)) == result
    and @keeps_other_frames(old self, :block(file, block))
  claim every other: Inode, index: Int, offset: Offset {
    @file_byte(other, index, offset) == (old self).file_byte(other, index, offset)
  }

  claim @keeps_own_pages(old self) and @has_blank_frame() == (old self).has_blank_frame()

  frame = @ram.allocate_copy(zero_frame)
  @file(file).frames[block] = frame
  prove @keeps_other_frames(old self, :block(file, block))
  prove @frame_of(:block(file, block)) == frame and (old self).frame_of(:block(file, block)) is none
  prove every page: Int {
    (old self).frame_of(:page(page)) == @entry(page).owned_frame()
  }

  frame
}
