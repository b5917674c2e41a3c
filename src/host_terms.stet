// The terms that the host's claims are written in.

part of host

// What may own a frame.
type Owner = page(Int) | spare(Slot) | block(Inode, Int)

spec fn Host.frame_of(self, owner: Owner) -> Frame? {
  owned_frame(@entries, @spares, @files, owner)
}

spec fn owned_frame(entries: [Entry], spares: Spares, files: [File], owner: Owner) -> Frame? {
  opaque

  match owner {
    :page(page) => entries.get(page)?.owned_frame()
    :spare(slot) => spares.frame_at(slot)
    :block(id, block) => if files.get(u32(id)) is some(file) {
      file.frames.get(block)
    } else {
      none
    }
  }
}

spec fn Entry.owned_frame(self) -> Frame? {
  if @tenure is :clean | :dirty { @frame } else { none }
}

pub spec fn Host.entry(self, page: Int) -> Entry { @entries.get(page) else Entry {} }

pub spec fn Entry.takes_stores(self) -> Bool { @tenure is :dirty | :shared }

// The page has a frame that this access can use as it is.
pub spec fn Entry.is_ready_for(self, access: Access) -> Bool {
  if access is :store { @takes_stores() } else { @tenure is not :unmapped }
}

pub spec fn Entry.allowed(self) -> Protection { protection_with(@protection()) }

// What a page has. Its `zeros` take no memory, and its own frame is `clean` or `dirty`.
pub type Holding = nothing | zeros | clean | dirty | file(Sharing)

pub spec fn Host.holding(self, page: Int) -> Holding { @entry(page).holding() }

spec fn Entry.holding(self) -> Holding {
  opaque

  match @tenure {
    :unmapped => :nothing
    :borrowed => if @frame == zero_frame { :zeros } else { :file(:private) }
    :shared => if @frame == zero_frame { :nothing } else { :file(:shared) }
    :private_hole => :file(:private)
    :shared_hole => :file(:shared)
    :clean => :clean
    :dirty => :dirty
  }
}

pub spec fn Holding.is_private(self) -> Bool { self is :zeros | :clean | :dirty | :file(:private) }

// What a page has once the layer has put bytes in it.
pub spec fn Holding.filled(self) -> Holding {
  if self is :zeros | :file(:private) { :clean } else { self }
}

pub spec fn Host.protection_of(self, page: Int) -> Protection { @entry(page).allowed() }

pub spec fn Host.notes_of(self, page: Int) -> u16 { @entry(page).notes }

pub spec fn Host.has_had_store(self, page: Int) -> Bool { @holding(page) is :dirty }

// A page has the protection that it had, and either no notes or the entry that it had.
pub spec fn Host.keeps_rights_at(self, before: Host, page: Int) -> Bool {
  @protection_of(page) == before.protection_of(page)
    and (@notes_of(page) == 0 or @entry(page) == before.entry(page))
}

pub spec fn Host.keeps_rights(self, before: Host) -> Bool {
  every page: Int { @keeps_rights_at(before, page) }
}

pub spec fn Host.keeps_other_entries(self, before: Host, page: Int) -> Bool {
  every other: Int { other == page or @entry(other) == before.entry(other) }
}

// What the host would read from a page.
pub spec fn Host.byte_at(self, page: Int, offset: Offset) -> u8 {
  opaque

  entry = @entry(page)
  if entry.tenure is :unmapped or entry.frame == zero_frame {
    0
  } else {
    @ram.byte_at(entry.frame, offset)
  }
}

// The byte that belongs at an offset of a host page, if the part there shows this small page of a
// file.
pub spec fn Host.file_byte(self, file: Inode, index: Int, offset: Offset) -> u8 {
  opaque

  frame = @frame_of(:block(file, index >> 2)) else return 0
  @ram.byte_at(frame, place_of(index) * 4096 + offset % 4096)
}

pub spec fn Host.keeps_bytes_at(self, before: Host, page: Int) -> Bool {
  every offset: Offset { @byte_at(page, offset) == before.byte_at(page, offset) }
}

// A page holds what it did, whatever has happened to its rights.
pub spec fn Host.keeps_contents_at(self, before: Host, page: Int) -> Bool {
  @holding(page) == before.holding(page)
    and if @holding(page) is :file(_) {
      @entry(page).frame == before.entry(page).frame and @keeps_blocks(before)
    } else {
      @keeps_bytes_at(before, page)
    }
}

// A page has these bytes at an address, and otherwise those that it had.
pub spec fn Host.has_written(self, before: Host, address: Int, bytes: [u8]) -> Bool {
  (page, start) = (host_page_of(address), within_host_page(address))
  every offset: Offset {
    @byte_at(page, offset) == (bytes.get(offset - start) else before.byte_at(page, offset))
  }
}

// Every file has the size and the bytes that it had, and its holes still take no memory.
pub spec fn Host.keeps_file_bytes(self, before: Host) -> Bool {
  has_sizes = every file: Inode { @size_of(file) == before.size_of(file) }
  has_holes = every file: Inode, block: Int {
    (@frame_of(:block(file, block)) is none) == (before.frame_of(:block(file, block)) is none)
  }

  has_sizes and has_holes and every file: Inode, index: Int, offset: Offset {
    @file_byte(file, index, offset) == before.file_byte(file, index, offset)
  }
}

// One file has the size and the bytes that it had.
pub spec fn Host.keeps_bytes_of(self, before: Host, file: Inode) -> Bool {
  @size_of(file) == before.size_of(file) and every index: Int, offset: Offset {
    @file_byte(file, index, offset) == before.file_byte(file, index, offset)
  }
}

// They're also in the same frames.
pub spec fn Host.keeps_frames_of(self, before: Host, file: Inode) -> Bool {
  @keeps_bytes_of(before, file) and every block: Int {
    @frame_of(:block(file, block)) == before.frame_of(:block(file, block))
  }
}

pub spec fn Host.keeps_holes(self, before: Host) -> Bool {
  every file: Inode, block: Int {
    if before.frame_of(:block(file, block)) is none { @frame_of(:block(file, block)) is none }
  }
}

pub spec fn Host.has_no_frames(self, file: Inode) -> Bool {
  every block: Int { @frame_of(:block(file, block)) is none }
}

// Some files may have lost their blocks, but no page has changed and no spare has been spoiled.
pub spec fn Host.has_only_removed_files(self, before: Host) -> Bool {
  @keeps_seals(before)
    and @keeps_holes(before)
    and (@has_true_spares() or not before.has_true_spares())
    and every page: Int {
      @entry(page) == before.entry(page) and @keeps_bytes_at(before, page)
    }
}

// No file has changed or moved, and nor has any other page that has memory of its own. The spares
// may have.
pub spec fn Host.keeps_others_except_spares(self, before: Host, page: Int) -> Bool {
  @keeps_other_entries(before, page)
    and @keeps_file_bytes(before)
    and @keeps_blocks(before)
    and every other: Int {
      other == page or before.holding(other) is :file(_) or @keeps_bytes_at(before, other)
    }
}

// The same, and no spare has been spoiled either.
pub spec fn Host.keeps_others_and_spares(self, before: Host, page: Int) -> Bool {
  @keeps_others_except_spares(before, page) and (@has_true_spares() or not before.has_true_spares())
}

// Each page that didn't show a file is as it was.
pub spec fn Host.keeps_own_pages(self, before: Host) -> Bool {
  every page: Int {
    before.holding(page) is :file(_)
      or (@entry(page) == before.entry(page) and @keeps_bytes_at(before, page))
  }
}

pub spec fn Host.keeps_blocks(self, before: Host) -> Bool {
  every file: Inode, block: Int {
    if before.frame_of(:block(file, block)) is some(frame) {
      @frame_of(:block(file, block)) == frame
    }
  }
}

// A page's frame is that of a file's block, or the frame of zeros if the block is a hole.
pub spec fn Host.shows_block(self, page: Int, file: Inode, block: Int) -> Bool {
  (@frame_of(:block(file, block)) else zero_frame) == @entry(page).frame
}

// Each labeled part of each spare has the bytes of the file's page that its label stands for, and
// the frame of zeros still has zeros.
pub spec fn Host.has_true_spares(self) -> Bool {
  opaque

  claim if result { @has_blank_frame() }

  @has_blank_frame() and every slot: Slot, offset: Offset { @is_true_spare(slot, offset) }
}

pub spec fn Host.has_blank_frame(self) -> Bool {
  opaque

  every offset: Offset { @ram.byte_at(zero_frame, offset) == 0 }
}

spec fn Host.is_true_spare(self, slot: Slot, offset: Offset) -> Bool {
  frame = @frame_of(:spare(slot)) else return true
  @fits_label(@spares.labels_at(slot)[place_at(offset)], offset, @ram.byte_at(frame, offset))
}

pub spec fn Host.fits_label(self, label: Int, offset: Offset, byte: u8) -> Bool {
  label == no_label
    or byte == @file_byte(Inode(u32(label.floor_mod(1 << 32))), label.floor_div(1 << 32), offset)
}

pub spec fn Host.has_sealed(self, file: Inode) -> Bool { @files.get(u32(file))?.mode == :sealed }

pub spec fn Host.size_of(self, file: Inode) -> Int { @files.get(u32(file))?.size else 0 }

// The same files are sealed.
pub spec fn Host.keeps_seals(self, before: Host) -> Bool {
  every file: Inode { @has_sealed(file) == before.has_sealed(file) }
}

spec fn Host.is_unowned(self, frame: Frame) -> Bool {
  @ram.is_in_use(frame) and every owner: Owner { @frame_of(owner) != frame }
}

spec fn Host.keeps_other_frames(self, before: Host, changed: Owner) -> Bool {
  every owner: Owner {
    owner == changed or @frame_of(owner) == before.frame_of(owner)
  }
}

spec fn Host.keeps_all_frames(self, before: Host) -> Bool {
  every owner: Owner { @frame_of(owner) == before.frame_of(owner) }
}
