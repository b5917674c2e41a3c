// The simulated host. It only maps and protects whole 16 KiB pages.

part host_files

import ./protection { Access, Protection, Rights, all_rights, no_access, protection_with, right_to }
import ./ram { Frame, Location, Ram, location_in, zero_frame, zeros }
import ./sizes { Places, host_page_of, host_page_size, within_host_page }
import ./spares { Labels, Spares }
import ./sparse { SparsePage }

// How a page holds its frame. A borrowed frame is copied before the page's first store, and a
// shared one belongs to a file. A page owns a clean or a dirty one, and a store makes it dirty.
// A sparse page has no frame, and its entry has the number of a SparsePage instead.
type Tenure = unmapped | borrowed | sparse | clean | dirty | shared

// Whether the stores to a mapped file reach the file.
pub type Sharing = private | shared

// An unmapped page's entry is all zeros, so the unused parts of the table take no real memory.
pub type Entry {
  frame: Frame = zero_frame,
  tenure: Tenure = :unmapped,

  // The low four bits are the page's protection. The high four are those of its rights that the
  // frame is ready for, so that the fast path tests both with one bit.
  rights: u8 = 0,

  // Bits that are left for software, as in a real page table. The host gives them no meaning, and
  // clears them whenever the frame or the tenure changes.
  pub readonly notes: u16 = 0,
}
  claim ((@rights >> 4) & ~@rights) == 0

inline fn Entry.protection(self) -> Rights { @rights & all_rights }

// The accesses that can use the frame as it is.
inline fn Entry.readiness(self) -> Rights {
  match @tenure {
    :unmapped | :sparse => 0
    :borrowed | :clean => all_rights & ~right_to(:store)
    :dirty | :shared => all_rights
  }
}

inline fn Entry.protect(edit self, protection: Rights) {
  @rights = protection | ((protection & @readiness()) << 4)
}

inline fn Entry.hold(edit self, frame: Frame, tenure: Tenure) {
  @frame = frame
  @tenure = tenure
  @notes = 0
  @protect(@protection())
}

pub type Host {
  entries: List<Entry>,
  ram: Ram,
  spares: Spares = Spares.new(),
  sparse_pages: List<SparsePage> = [],
  free_sparse_pages: List<u32> = [],
  files: List<File> = [],
}
  claim every method except [add_file, bytes, file, frame_bytes] { @keeps_files(old self) }

pub fn Host.new(page_count: Size) -> Host {
  Host { entries: List.filled(page_count, Entry {}), ram: Ram.new() }
}

// Replaces a page with zeros, which allow no access until `protect` is called.
pub fn Host.map_zeros(edit self, page: Int) {
  claim @keeps_other_pages(old self, page)

  @replace_entry(page, Entry { tenure: :borrowed })
}

pub fn Host.unmap(edit self, page: Int) {
  claim @keeps_other_pages(old self, page)
  claim @protection_of(page) == no_access and @notes_of(page) == 0

  @replace_entry(page, Entry {})
}

pub inline fn Host.is_clean(self, page: Int) -> Bool { @entries[page].tenure is :clean }

// Unmaps a clean page, and keeps its frame as a spare.
pub inline fn Host.retire(edit self, page: Size, labels: Labels) {
  claim @keeps_other_pages(old self, page)

  require @is_clean(page)

  frame = replace(edit @entries[page], Entry {}).frame
  if @spares.put(page, frame, labels) is some(displaced) { @ram.release(displaced) }
}

// Replaces a page with a clean one, and returns those of the places that already hold what's
// wanted. The caller has to fill the others, which may hold anything.
pub inline fn Host.map_spare(edit self, page: Size, wanted: Labels, places: Places) -> Places {
  claim @keeps_other_pages(old self, page)

  (frame, found) = @spares.take_best(page, wanted, places) else (@ram.allocate(), 0)
  @replace_entry(page, Entry { frame, tenure: :clean })
  found
}

pub fn Host.protect(edit self, page: Int, protection: Rights) {
  claim @keeps_other_pages(old self, page)
  claim @protection_of(page) == protection_with(protection) and @keeps_frame(old self, page)

  @entries[page].protect(protection)
}

pub inline fn Host.rights(self, page: Int) -> Rights { @entries[page].protection() }

pub fn Host.set_notes(edit self, page: Int, notes: u16) {
  claim @keeps_other_pages(old self, page)
  claim @protection_of(page) == (old self).protection_of(page) and @notes_of(page) == notes
  claim @keeps_frame(old self, page)

  @entries[page].notes = notes
}

// Whether a page is mapped so that its stores are seen nowhere else.
pub fn Host.is_private(self, page: Int) -> Bool {
  @entries[page].tenure is :borrowed | :sparse | :clean | :dirty
}

// Whether a page's own frame has had a store since it was mapped, or last marked clean.
pub fn Host.is_dirty(self, page: Int) -> Bool { @entries[page].tenure is :dirty }

pub fn Host.mark_clean(edit self, page: Int) {
  claim @keeps_other_pages(old self, page)
  claim @keeps_rights(old self)

  if @is_dirty(page) { @entries[page].hold(@entries[page].frame, :clean) }
}

pub fn Host.shows_file(self, page: Int) -> Bool {
  @entries[page].tenure is :borrowed | :shared and @entries[page].frame != zero_frame
}

pub inline fn Host.has_page_at(self, address: Int) -> Bool {
  0 <= host_page_of(address) < @entries.size
}

// Whether a page's protection allows an access.
pub inline fn Host.allows(self, address: Int, access: Access) -> Bool {
  @has_page_at(address) and (@entries[host_page_of(address)].protection() & right_to(access)) != 0
}

// The test that the host's hardware makes on every access. It passes if the page's protection
// allows the access, and its frame can be used as it is.
pub inline fn Host.is_open(self, address: Int, access: Access) -> Bool {
  (@entries[host_page_of(address)].rights & (right_to(access) << 4)) != 0
}

// The accesses that a page's frame is ready for, whatever its protection.
pub inline fn Host.readiness(self, page: Int) -> Rights { @entries[page].readiness() }

pub inline fn Host.notes_at(self, address: Int) -> u16 { @entries[host_page_of(address)].notes }

// Returns bytes that lie in one page, whatever its protection. The page has to be ready.
pub inline fn Host.bytes(self, address: Int, size: Size) -> edit [u8] {
  @ram.bytes(@locate(address), size)
}

// Like `bytes`, but for any mapped page.
pub fn Host.read(self, address: Int, edit buffer: [u8]) {
  entry = @entries[host_page_of(address)]
  if entry.tenure is :sparse {
    buffer.fill(0)
    @sparse_pages[entry.frame].read_over_zeros(within_host_page(address), edit buffer)
  } else {
    buffer.copy_from(@bytes(address, buffer.size))
  }
}

pub inline fn Host.is_sparse_at(self, address: Int) -> Bool {
  @has_page_at(address) and @entries[host_page_of(address)].tenure is :sparse
}

pub inline fn Host.load_sparse_word(self, address: Int) -> u64 {
  require @is_sparse_at(address)

  @sparse_pages[@entries[host_page_of(address)].frame].load_word(within_host_page(address))
}

// Tries a store on a page that has no frame yet. If this returns false, call `store`.
pub inline fn Host.store_sparsely(
  edit self,
  page: Int,
  store: fn(edit SparsePage) -> Bool,
) -> Bool {
  edit entry = @entries[page]
  if entry.tenure is not :sparse {
    if entry.tenure is not :borrowed or entry.frame != zero_frame { return false }
    number = @free_sparse_pages.pop() else {
      @sparse_pages.push(SparsePage.new())
      u32(@sparse_pages.size - 1)
    }

    @sparse_pages[number].reset()
    entry.hold(number, :sparse)
  }

  store(edit @sparse_pages[entry.frame])
}

// Stores the program's bytes, which lie in one page, whatever its protection.
pub fn Host.store(edit self, address: Int, bytes: [u8]) {
  claim @keeps_other_pages(old self, host_page_of(address))
  claim @keeps_rights(old self)

  page = host_page_of(address)
  if @entries[page].tenure is not :dirty | :shared { @make_dirty(page) }
  @bytes(address, bytes.size).copy_from(bytes)
}

// Like `store`, but for bytes that the layer puts there, so the page doesn't become dirty.
pub fn Host.fill(edit self, address: Int, bytes: [u8]) {
  claim @keeps_other_pages(old self, host_page_of(address))
  claim @keeps_rights(old self)

  location = @locate_for_fill(address)
  @ram.bytes(location, bytes.size).copy_from(bytes)
}

// Zeroes bytes that lie in one page. A page that was never written still takes no memory.
pub fn Host.clear(edit self, address: Int, size: Int) {
  claim @keeps_other_pages(old self, host_page_of(address))
  claim @keeps_rights(old self)
  claim every page: Int { @keeps_frame(old self, page) }

  entry = @entries[host_page_of(address)]
  if entry.tenure is :sparse {
    @sparse_pages[entry.frame].clear(within_host_page(address), size)
  } else if entry.frame != zero_frame {
    location = @locate_for_fill(address)
    @ram.bytes(location, size).fill(0)
  }
}

pub fn Host.frames_in_use(self) -> Int { @ram.frames_in_use() - @spares.count() }

pub inline fn Host.frame_bytes(self, frame: Frame, offset: Int, size: Size) -> edit [u8] {
  @ram.bytes(Location { frame, offset }, size)
}

pub inline fn Host.locate(self, address: Int) -> Location {
  location_in(@entries[host_page_of(address)].frame, address)
}

fn Host.locate_for_fill(edit self, address: Int) -> Location {
  page = address / host_page_size
  if @entries[page].tenure is :unmapped | :borrowed | :sparse { @copy_frame(page) }
  @locate(address)
}

fn Host.make_dirty(edit self, page: Int) {
  if @entries[page].tenure is not :clean { @copy_frame(page) }
  @entries[page].hold(@entries[page].frame, :dirty)
}

inline fn Host.replace_entry(edit self, page: Int, replacement: Entry) {
  edit entry = @entries[page]
  if entry.tenure is :sparse { @free_sparse_pages.push(entry.frame) }
  if entry.tenure is :clean | :dirty { @ram.release(entry.frame) }
  entry = replacement
}

// Gives a borrowed or sparse page a frame of its own, with the same bytes.
fn Host.copy_frame(edit self, page: Int) {
  claim @keeps_other_pages(old self, page)
  claim @keeps_rights(old self)

  edit entry = @entries[page]
  if entry.tenure is :unmapped { panic("a store to an unmapped host page") }
  frame = @ram.allocate_copy(if entry.tenure is :sparse { zero_frame } else { entry.frame })
  if entry.tenure is :sparse {
    @sparse_pages[entry.frame].read_over_zeros(
      0,
      edit @ram.bytes(Location { frame }, host_page_size),
    )
    @free_sparse_pages.push(entry.frame)
  }

  entry.hold(frame, :clean)
}

pub spec fn Host.entry(self, page: Int) -> Entry { @entries.get(page) else Entry {} }

pub spec fn Entry.allowed(self) -> Protection { protection_with(@protection()) }

pub spec fn Host.protection_of(self, page: Int) -> Protection { @entry(page).allowed() }

pub spec fn Host.notes_of(self, page: Int) -> u16 { @entry(page).notes }

pub spec fn Host.has_had_store(self, page: Int) -> Bool { @entry(page).tenure is :dirty }

// A page has the protection that it had, and either the same notes or none.
pub spec fn Host.keeps_rights_at(self, before: Host, page: Int) -> Bool {
  @protection_of(page) == before.protection_of(page)
    and (@notes_of(page) == 0 or @notes_of(page) == before.notes_of(page))
}

pub spec fn Host.keeps_rights(self, before: Host) -> Bool {
  every page: Int { @keeps_rights_at(before, page) }
}

pub spec fn Host.keeps_other_pages(self, before: Host, page: Int) -> Bool {
  every other: Int { other == page or @entry(other) == before.entry(other) }
}

// If a page had a frame of its own, it still has that one.
pub spec fn Host.keeps_frame(self, before: Host, page: Int) -> Bool {
  if before.entries.get(page) is some(was) and was.tenure is :clean | :dirty {
    @entries.get(page) is some(now) and now.tenure is :clean | :dirty and now.frame == was.frame
  } else {
    true
  }
}
