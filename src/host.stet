// The simulated host. It only maps and protects whole 16 KiB pages.

part host_files, host_proofs, host_terms

import ./protection { Access, Protection, Rights, all_rights, no_access, protection_with, right_to }
import ./ram { Frame, Location, Ram, location_in, zero_frame, zeros }
import ./sizes {
  Offset, Place, Places, has_place, host_page_of, host_page_size, is_in_one_host_page, page_of,
  place_at, place_of, within_host_page,
}
import ./spares { Labels, Slot, Spares, no_label }

// How a page holds its frame. A borrowed frame is copied before the page's first store, and a
// shared one belongs to a file. A page owns a clean or a dirty one, and a store makes it dirty.
// A page that shows a file's hole has the frame of zeros, so it's never ready for a store.
type Tenure = unmapped | borrowed | clean | dirty | shared | private_hole | shared_hole

// Whether the stores to a mapped file reach the file.
pub type Sharing = private | shared

// An unmapped page's entry is all zeros, so the unused parts of the table take no real memory.
pub type Entry {
  frame: Frame = zero_frame,
  tenure: Tenure = :unmapped,

  // The low four bits are the page's protection. The high four are those of its rights that the
  // frame is ready for, so that the fast path tests both with one bit.
  rights: u8 = 0,

  // Bits that are left for software, as in a real page table. The host gives them no meaning, and
  // clears them whenever the frame or the tenure changes.
  pub readonly notes: u16 = 0,
}
  claim ((@rights >> 4) & ~@rights) == 0
  claim ((@rights >> 4) & ~readiness_of(@tenure)) == 0
  claim (@rights & readiness_of(@tenure) & ~(@rights >> 4)) == 0

inline fn Entry.protection(self) -> Rights { @rights & all_rights }

// The accesses that can use the frame as it is.
inline fn readiness_of(tenure: Tenure) -> Rights {
  match tenure {
    :unmapped => 0
    :borrowed | :clean | :private_hole | :shared_hole => all_rights & ~right_to(:store)
    :dirty | :shared => all_rights
  }
}

inline fn Entry.protect(edit self, protection: Rights) {
  @rights = protection | ((protection & readiness_of(@tenure)) << 4)
}

inline fn Entry.hold(edit self, frame: Frame, tenure: Tenure) {
  protection = @protection()
  self = Entry { frame, tenure }
  @protect(protection)
}

pub type Host {
  entries: List<Entry>,
  ram: Ram,
  spares: Spares = Spares.new(),
  files: List<File> = [],
  free_inodes: List<Inode> = [],
}
  // No frame has two owners, or is free while it has one.
  claim every owner: Owner {
    if @frame_of(owner) is some(frame) { @ram.is_in_use(frame) }
  }
  claim every a: Owner, b: Owner {
    a == b or @frame_of(a) is none or @frame_of(a) != @frame_of(b)
  }
  claim every method except [add_file, bytes, file, frame_bytes] { @keeps_seals(old self) }

pub fn Host.new(page_count: Size) -> Host {
  Host { entries: List.filled(page_count, Entry {}), ram: Ram.new() }
}

// Replaces a page with zeros, which allow no access until `protect` is called.
pub fn Host.map_zeros(edit self, page: Int) {
  claim every offset: Offset { @byte_at(page, offset) == 0 }
  claim @holding(page) is :zeros
  claim @keeps_others_and_spares(old self, page)

  @replace_entry(page, Entry { tenure: :borrowed })
}

pub fn Host.unmap(edit self, page: Int) {
  claim @holding(page) is :nothing
  claim @keeps_others_and_spares(old self, page)
  claim @protection_of(page) == no_access and @notes_of(page) == 0

  @replace_entry(page, Entry {})
}

pub inline fn Host.is_clean(self, page: Int) -> Bool {
  claim result == (@holding(page) is :clean)

  @entries[page].tenure is :clean
}

// Unmaps a clean page, and keeps its frame as a spare.
pub inline fn Host.retire(edit self, page: Size, labels: Labels) {
  claim if (old self).has_true_spares() and every offset: Offset {
    (old self).fits_label(labels[place_at(offset)], offset, (old self).byte_at(page, offset))
  } {
    @has_true_spares()
  }

  claim @holding(page) is :nothing
  claim @keeps_others_except_spares(old self, page)

  require @is_clean(page)

  frame = replace(edit @entries[page], Entry {}).frame
  displaced = @spares.put(page, frame, labels)
  spec spare = Owner.spare(@spares.last_slot(page))
  prove (old self).frame_of(spare) == displaced and (old self).frame_of(:page(page)) == frame
  if displaced is some(unwanted) { @ram.release(unwanted) }
  prove every owner: Owner {
    @frame_of(owner)
      == if owner == :page(page) {
        none
      } else if owner == spare {
        frame
      } else {
        (old self).frame_of(owner)
      }
  }

  proof changes_one_page(old self, self, page)
}

// Replaces a page with a clean one, and returns those of the places that already hold what's
// wanted. The caller has to fill the others, which may hold anything.
pub inline fn Host.map_spare(edit self, page: Size, wanted: Labels, places: Places) -> Places {
  claim every offset: Offset {
    if (old self).has_true_spares() and has_place(result, place_at(offset)) {
      @fits_label(wanted[place_at(offset)], offset, @byte_at(page, offset))
    }
  }

  claim every place: Place {
    if has_place(result, place) { has_place(places, place) }
  }

  claim @holding(page) is :clean
  claim @keeps_others_and_spares(old self, page)

  (frame, found) = @spares.take_best(page, wanted, places) else (@ram.allocate(), 0)
  spec spare = Owner.spare(@spares.last_slot(page))
  prove @keeps_other_frames(old self, spare)
  prove if (old @ram).is_in_use(frame) {
    (old self).frame_of(spare) == frame and @frame_of(spare) is none
  } else {
    @frame_of(spare) == (old self).frame_of(spare)
  }

  proof changes_one_page(old self, self, page)
  @replace_entry(page, Entry { frame, tenure: :clean })

  found
}

// Has two pages trade their bytes without copying any. Each keeps its protection.
pub fn Host.swap_frames(edit self, page: Int, other: Int) {
  claim @holding(page) == (old self).holding(other) and @holding(other) == (old self).holding(page)
  claim every any_page: Int, offset: Offset {
    source = if any_page == page { other } else if any_page == other { page } else { any_page }
    @byte_at(any_page, offset) == (old self).byte_at(source, offset)
  }

  claim every third: Int {
    third == page or third == other or @entry(third) == (old self).entry(third)
  }

  claim @keeps_rights(old self) and @keeps_file_bytes(old self) and @keeps_blocks(old self)
  claim if (old self).has_true_spares() { @has_true_spares() }

  (was, others) = (@entries[page], @entries[other])
  @entries[page].hold(others.frame, others.tenure)
  @entries[other].hold(was.frame, was.tenure)
  prove every owner: Owner {
    @frame_of(owner) == (old self).frame_of(
      if owner == :page(page) {
        :page(other)
      } else if owner == :page(other) {
        :page(page)
      } else {
        owner
      }
    )
  }
}

pub fn Host.protect(edit self, page: Int, protection: Rights) {
  claim @keeps_contents_at(old self, page)
  claim @keeps_others_and_spares(old self, page)
  claim @protection_of(page) == protection_with(protection) and @keeps_bytes_at(old self, page)

  @entries[page].protect(protection)
  prove @keeps_all_frames(old self)
  proof changes_one_page(old self, self, page)
}

pub inline fn Host.rights(self, page: Int) -> Rights { @entries[page].protection() }

pub fn Host.set_notes(edit self, page: Int, notes: u16) {
  claim @keeps_contents_at(old self, page)
  claim @keeps_others_and_spares(old self, page)
  claim @protection_of(page) == (old self).protection_of(page) and @notes_of(page) == notes
  claim @keeps_bytes_at(old self, page)

  @entries[page].notes = notes
  proof changes_one_page(old self, self, page)
}

// Whether a page is mapped so that its stores are seen nowhere else.
pub fn Host.is_private(self, page: Int) -> Bool {
  claim result == @holding(page).is_private()

  @entries[page].tenure is :borrowed | :clean | :dirty | :private_hole
}

// Whether a page's own frame has had a store since it was mapped, or last marked clean.
pub fn Host.is_dirty(self, page: Int) -> Bool {
  claim result == (@holding(page) is :dirty)

  @entries[page].tenure is :dirty
}

pub fn Host.mark_clean(edit self, page: Int) {
  claim @keeps_bytes_at(old self, page)
  claim @holding(page)
    == if (old self).has_had_store(page) { :clean } else { (old self).holding(page) }
  claim @keeps_others_and_spares(old self, page)
  claim @keeps_rights(old self)

  if @is_dirty(page) { @entries[page].hold(@entries[page].frame, :clean) }
  prove @keeps_all_frames(old self)
  proof changes_one_page(old self, self, page)
}

pub fn Host.shows_file(self, page: Int) -> Bool {
  claim result == (@holding(page) is :file(_))

  @shows_hole(page)
    or (@entries[page].tenure is :borrowed | :shared and @entries[page].frame != zero_frame)
}

// Whether a page's block was a hole when it was mapped.
pub fn Host.shows_hole(self, page: Int) -> Bool {
  claim if result { @holding(page) is :file(_) }

  @entries[page].tenure is :private_hole | :shared_hole
}

pub inline fn Host.has_page_at(self, address: Int) -> Bool {
  0 <= host_page_of(address) < @entries.size
}

// Whether a page's protection allows an access.
pub inline fn Host.allows(self, address: Int, access: Access) -> Bool {
  @has_page_at(address) and (@entries[host_page_of(address)].protection() & right_to(access)) != 0
}

// The test that the host's hardware makes on every access. It passes if the page's protection
// allows the access, and its frame can be used as it is.
pub inline fn Host.lets_through(self, address: Int, access: Access) -> Bool {
  claim every at: Int {
    if result and host_page_of(at) == host_page_of(address) { @allows(at, access) }
  }

  (@entries[host_page_of(address)].rights & (right_to(access) << 4)) != 0
}

// The accesses that a page's frame is ready for, whatever its protection.
pub inline fn Host.readiness(self, page: Int) -> Rights { readiness_of(@entries[page].tenure) }

pub inline fn Host.notes_at(self, address: Int) -> u16 { @entries[host_page_of(address)].notes }

// Returns bytes that lie in one mapped page, whatever its protection.
pub inline fn Host.bytes(self, address: Int, size: Size) -> edit [u8] {
  @ram.bytes(@locate(address), size)
}

// Has `store` fill bytes that lie in one page. The page has to be ready for stores.
pub inline fn Host.store_in_place(edit self, address: Int, size: Size, store: fn(edit [u8])) {
  spec page = host_page_of(address)

  claim every other: Int { @entry(other) == (old self).entry(other) }
  claim if @has_had_store(page) { @keeps_others_and_spares(old self, page) }

  location = @locate(address)
  store(edit @ram.bytes(location, size))
  proof if @has_had_store(page) { changes_one_page(old self, self, page) }
}

// Whether some bytes that lie in one mapped page are all zeros.
pub fn Host.has_zeros(self, address: Int, size: Size) -> Bool {
  claim every offset: Offset {
    if result and 0 <= offset - within_host_page(address) < size {
      @byte_at(host_page_of(address), offset) == 0
    }
  }

  claim if @holding(host_page_of(address)) is :zeros { result }

  @locate(address).frame == zero_frame or @bytes(address, size) == zeros[..size]
}

// Like `bytes`, but into a buffer.
pub fn Host.read(self, address: Int, edit buffer: [u8]) {
  claim every i in 0..buffer.size {
    offset = within_host_page(address) + i
    if (@has_blank_frame() or @holding(host_page_of(address)) is :clean | :dirty)
        and @holding(host_page_of(address)) is not :nothing
        and offset < host_page_size {
      buffer[i] == @byte_at(host_page_of(address), offset)
    }
  }

  prove @frame_of(:page(host_page_of(address))) == @entry(host_page_of(address)).owned_frame()
  buffer.copy_from(@bytes(address, buffer.size))
}

// Stores the program's bytes, which lie in one page, whatever its protection. A store to a shared
// hole has to go to its file instead.
pub fn Host.store(edit self, address: Int, bytes: [u8]) {
  claim if (old self).holding(host_page_of(address)) is not :nothing {
    @has_written(old self, address, bytes)
  }

  spec was = (old self).holding(host_page_of(address))

  claim @holding(host_page_of(address))
    == if was is :nothing | :file(:shared) { was } else { :dirty }
  claim @keeps_other_entries(old self, host_page_of(address))
  claim if (old self).holding(host_page_of(address)).is_private() {
    @keeps_others_and_spares(old self, host_page_of(address))
  }

  claim @keeps_rights(old self)

  require is_in_one_host_page(address, bytes.size)

  page = host_page_of(address)
  if @entries[page].tenure is not :dirty | :shared { @make_dirty(page) }
  spec ready = self
  @ram.write(@locate(address), bytes)
  proof if ready.holding(host_page_of(address)).is_private() {
    changes_one_page(ready, self, host_page_of(address))
  }
}

// Like `store`, but for bytes that the layer puts there, so the page doesn't become dirty.
pub fn Host.fill(edit self, address: Int, bytes: [u8]) {
  claim if (old self).holding(host_page_of(address)) is not :nothing {
    @has_written(old self, address, bytes)
  }

  claim @holding(host_page_of(address)) == (old self).holding(host_page_of(address)).filled()
  claim @keeps_other_entries(old self, host_page_of(address))
  claim if (old self).holding(host_page_of(address)).is_private() {
    @keeps_others_and_spares(old self, host_page_of(address))
  }

  claim @keeps_rights(old self)

  require is_in_one_host_page(address, bytes.size)

  location = @locate_for_fill(address)
  spec ready = self
  @ram.write(location, bytes)
  proof if ready.holding(host_page_of(address)).is_private() {
    changes_one_page(ready, self, host_page_of(address))
  }

  prove if ready.holding(host_page_of(address)) is not :nothing {
    @has_written(ready, address, bytes)
  }
}

// Zeroes bytes that lie in one page. A page that was never written still takes no memory.
pub fn Host.clear(edit self, address: Int, size: Int) {
  spec was = (old self).holding(host_page_of(address))

  claim @holding(host_page_of(address)) == if was is :zeros { was } else { was.filled() }
  claim every offset: Offset {
    is_cleared = 0 <= offset - within_host_page(address) < size
    @byte_at(host_page_of(address), offset)
      == if is_cleared { 0 } else { (old self).byte_at(host_page_of(address), offset) }
  }

  claim @keeps_other_entries(old self, host_page_of(address))
  claim if (old self).holding(host_page_of(address)).is_private() {
    @keeps_others_and_spares(old self, host_page_of(address))
  }

  claim @keeps_rights(old self)

  if @entries[host_page_of(address)].frame != zero_frame or @shows_hole(host_page_of(address)) {
    location = @locate_for_fill(address)
    spec ready = self
    @ram.bytes(location, size).fill(0)
    proof if ready.holding(host_page_of(address)).is_private() {
      changes_one_page(ready, self, host_page_of(address))
    }
  }
}

pub fn Host.frames_in_use(self) -> Int { @ram.frames_in_use() - @spares.count() }

pub inline fn Host.frame_bytes(self, frame: Frame, offset: Int, size: Size) -> edit [u8] {
  @ram.bytes(Location { frame, offset }, size)
}

pub inline fn Host.locate(self, address: Int) -> Location {
  location_in(@entries[host_page_of(address)].frame, address)
}

fn Host.locate_for_fill(edit self, address: Int) -> Location {
  claim @keeps_others_and_spares(old self, address / host_page_size)
    and @keeps_bytes_at(old self, address / host_page_size)

  page = address / host_page_size
  if @entries[page].tenure is not :clean | :dirty | :shared { @copy_frame(page) }
  @locate(address)
}

fn Host.make_dirty(edit self, page: Int) {
  claim @keeps_others_and_spares(old self, page) and @keeps_bytes_at(old self, page)

  if @entries[page].tenure is not :clean { @copy_frame(page) }
  spec clean = self
  @entries[page].hold(@entries[page].frame, :dirty)
  prove @keeps_all_frames(clean)
  proof changes_one_page(clean, self, page)
}

inline fn Host.replace_entry(edit self, page: Int, replacement: Entry) {
  claim @keeps_others_and_spares(old self, page) and @entry(page) == replacement

  proved require if replacement.tenure is :clean | :dirty { @is_unowned(replacement.frame) }

  edit entry = @entries[page]
  if entry.tenure is :clean | :dirty { @ram.release(entry.frame) }
  spec was = entry
  entry = replacement
  prove (old self).frame_of(:page(page)) == was.owned_frame()
    and @frame_of(:page(page)) == replacement.owned_frame()
  prove @keeps_other_frames(old self, :page(page))
  proof changes_one_page(old self, self, page)
}

// Gives a borrowed page or a private hole a frame of its own, with the same bytes.
fn Host.copy_frame(edit self, page: Int) {
  claim @keeps_bytes_at(old self, page)
  claim @keeps_others_and_spares(old self, page)
  claim @keeps_rights(old self)

  edit entry = @entries[page]
  if entry.tenure is :unmapped { panic("a store to an unmapped host page") }
  if entry.tenure is :shared_hole { panic("a store to a shared hole that bypasses its file") }
  frame = @ram.allocate_copy(entry.frame)
  entry.hold(frame, :clean)
  prove @frame_of(:page(page)) == frame
  prove @keeps_other_frames(old self, :page(page))
  proof changes_one_page(old self, self, page)
}
