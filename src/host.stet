// The simulated host. It maps and protects whole 16 KiB pages, and knows nothing of small ones.

part host_files

import ./protection { Access, Protection, Rights, all_rights, protection_with, right_to }
import ./ram { Frame, Location, Ram, location_in, zero_frame, zeros }
import ./sizes { host_page_of, host_page_size }

// How a page holds its frame. A borrowed frame is copied before the page's first store, and a
// shared one belongs to a file. A page owns a clean or a dirty one, and a store makes it dirty.
type Tenure = unmapped | borrowed | clean | dirty | shared

// Whether the stores to a mapped file reach the file.
pub type Sharing = private | shared

// An unmapped page's entry is all zeros, so the unused parts of the table take no real memory.
data Entry {
  frame: Frame = zero_frame,
  tenure: Tenure = :unmapped,

  // The low four bits are the page's protection. The high four are those of its rights that the
  // frame is ready for, so that the fast path tests both with one bit.
  rights: u8 = 0,

  // Bits that are left for software, as in a real page table. The host gives them no meaning, and
  // clears them whenever the frame or the tenure changes.
  notes: u16 = 0,
}

inline fn Entry.protection(self) -> Rights { @rights & 0xf }

// The accesses that can use the frame as it is.
inline fn Entry.readiness(self) -> Rights {
  if @tenure is :dirty | :shared { all_rights } else { all_rights & ~right_to(:store) }
}

inline fn Entry.protect(edit self, protection: Rights) {
  @rights = protection | ((protection & @readiness()) << 4)
}

inline fn Entry.hold(edit self, frame: Frame, tenure: Tenure) {
  @frame = frame
  @tenure = tenure
  @notes = 0
  @protect(@protection())
}

pub type Host { entries: List<Entry>, ram: Ram, files: List<File> = [] }

pub fn Host.new(page_count: Size) -> Host {
  Host { entries: List.filled(page_count, Entry {}), ram: Ram.new() }
}

// Replaces a page with zeros, which allow no access until `protect` is called.
pub fn Host.map_zeros(edit self, page: Int) { @replace_entry(page, Entry { tenure: :borrowed }) }

pub fn Host.unmap(edit self, page: Int) { @replace_entry(page, Entry {}) }

pub fn Host.protect(edit self, page: Int, protection: Rights) { @entries[page].protect(protection) }

pub fn Host.set_notes(edit self, page: Int, notes: u16) { @entries[page].notes = notes }

// Whether a page is mapped so that its stores are seen nowhere else.
pub fn Host.is_private(self, page: Int) -> Bool {
  @entries[page].tenure is :borrowed | :clean | :dirty
}

// Whether a private page has had a store since it was mapped, or last marked clean.
pub fn Host.is_dirty(self, page: Int) -> Bool { @entries[page].tenure is :dirty }

pub fn Host.mark_clean(edit self, page: Int) {
  if @is_dirty(page) { @entries[page].hold(@entries[page].frame, :clean) }
}

pub fn Host.shows_file(self, page: Int) -> Bool {
  @entries[page].tenure is :borrowed | :shared and @entries[page].frame != zero_frame
}

pub inline fn Host.has_page_at(self, address: Int) -> Bool {
  0 <= host_page_of(address) < @entries.size
}

// Whether a page's protection allows an access.
pub inline fn Host.allows(self, address: Int, access: Access) -> Bool {
  @has_page_at(address) and (@entries[host_page_of(address)].protection() & right_to(access)) != 0
}

// The test that the host's hardware makes on every access. It passes if the page's protection
// allows the access, and its frame can be used as it is.
pub inline fn Host.is_open(self, address: Int, access: Access) -> Bool {
  (@entries[host_page_of(address)].rights & (right_to(access) << 4)) != 0
}

// The accesses that a page's frame is ready for, whatever its protection.
pub inline fn Host.readiness(self, page: Int) -> Rights { @entries[page].readiness() }

pub inline fn Host.notes_at(self, address: Int) -> u16 { @entries[host_page_of(address)].notes }

// Returns bytes that lie in one page, whatever its protection. The page has to be ready.
pub inline fn Host.bytes(self, address: Int, size: Size) -> edit [u8] {
  @ram.bytes(@locate(address), size)
}

// Stores the program's bytes, which lie in one page, whatever its protection.
pub fn Host.store(edit self, address: Int, bytes: [u8]) {
  page = host_page_of(address)
  if @entries[page].tenure is :unmapped | :borrowed | :clean { @make_dirty(page) }
  @bytes(address, bytes.size).copy_from(bytes)
}

// Like `store`, but for bytes that the layer puts there, so the page doesn't become dirty.
pub fn Host.fill(edit self, address: Int, bytes: [u8]) {
  location = @locate_for_fill(address)
  @ram.bytes(location, bytes.size).copy_from(bytes)
}

// Zeroes bytes that lie in one page. A page that was never written still takes no memory.
pub fn Host.clear(edit self, address: Int, size: Int) {
  if @entries[address / host_page_size].frame != zero_frame { @fill(address, zeros[..size]) }
}

pub fn Host.frames_in_use(self) -> Int { @ram.frames_in_use() }

pub inline fn Host.frame_bytes(self, frame: Frame, offset: Int, size: Size) -> edit [u8] {
  @ram.bytes(Location { frame, offset }, size)
}

pub inline fn Host.locate(self, address: Int) -> Location {
  location_in(@entries[host_page_of(address)].frame, address)
}

fn Host.locate_for_fill(edit self, address: Int) -> Location {
  page = address / host_page_size
  if @entries[page].tenure is :unmapped | :borrowed { @copy_frame(page) }
  @locate(address)
}

fn Host.make_dirty(edit self, page: Int) {
  if @entries[page].tenure is not :clean { @copy_frame(page) }
  @entries[page].hold(@entries[page].frame, :dirty)
}

fn Host.replace_entry(edit self, page: Int, entry: Entry) {
  if @entries[page].tenure is :clean | :dirty { @ram.release(@entries[page].frame) }
  @entries[page] = entry
}

// Gives a page its own copy of the frame that it has borrowed.
fn Host.copy_frame(edit self, page: Int) {
  if @entries[page].tenure is :unmapped { panic("a store to an unmapped host page") }
  frame = @ram.allocate_copy(@entries[page].frame)
  @entries[page].hold(frame, :clean)
}

pub spec fn Host.protection_of(self, page: Int) -> Protection {
  protection_with(@entries.get(page)?.protection() else 0)
}
