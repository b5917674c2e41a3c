// A plain small-page machine, which says what the program should see. It has no host pages, and
// shares only its types with the package.

import smallpages { Access, Fault, FileId, Protection, Refusal, Source }

// The bytes are padded to a whole page. A closed file is kept for ever.
pub data File { size: Int, bytes: List<u8>, is_sealed: Bool, is_closed: Bool = false }

pub data Origin { file: FileId, offset: Int, is_shared: Bool }

// A page shows its own bytes if it has any, and otherwise its file's.
pub data Page {
  mapping: Int,
  name: Text,
  mapped_at: Int,
  protection: Protection,
  origin: Origin?,
  own: List<u8>?,
}

pub data Machine {
  pages: Map<Int, Page> = Map(),
  files: Map<FileId, File> = Map(),
  mapping_count: Int = 0,
}

pub fn Machine.add_file(edit self, file: FileId, contents: [u8], is_sealed: Bool) {
  @files[file] = File { size: 0, bytes: [], is_sealed }
  @write_file(file, 0, contents)
}

pub fn Machine.close_file(edit self, file: FileId) -> Refusal? {
  if replace(edit @files[file].is_closed, true) { :closed_file } else { none }
}

pub fn Machine.is_closed(self, source: Source) -> Bool {
  source is :private(file, _) | :shared(file, _) and @files[file].is_closed
}

// Why a file can't be written or resized, if it can't.
pub fn Machine.refusal_to_change(self, file: FileId) -> Refusal? {
  if @files[file].is_closed { return :closed_file }
  if @files[file].is_sealed { :sealed_file } else { none }
}

pub fn Machine.write_file(edit self, file: FileId, offset: Int, bytes: [u8]) {
  if bytes.size > 0 and offset + bytes.size > @files[file].size {
    @resize_file(file, offset + bytes.size)
  }

  for i, byte in bytes { @files[file].bytes[offset + i] = byte }
}

pub fn Machine.resize_file(edit self, id: FileId, size: Int) {
  edit file = @files[id]
  file.bytes.truncate(min(size, file.size))
  file.bytes.grow_to(size.round_up(4096), 0)
  file.size = size
  for _, edit page in @pages {
    if page.origin is some(origin) and origin.file == id and origin.offset >= size {
      page.own = none
    }
  }
}

pub fn Machine.map(
  edit self,
  first: Int,
  count: Int,
  protection: Protection,
  source: Source,
  name: Str,
) -> Refusal? {
  if @is_closed(source) { return :closed_file }
  @mapping_count += 1
  for i in 0..count {
    origin: Origin? = match source {
      :zeros => none
      :private(file, offset) => Origin { file, offset: offset + i * 4096, is_shared: false }
      :shared(file, offset) => Origin { file, offset: offset + i * 4096, is_shared: true }
    }

    if @breaks_seal(origin, protection) { return :sealed_file }
    own: List<u8>? = if origin is none { List.filled(4096, u8(0)) } else { none }
    @pages[first + i] = Page {
      mapping: @mapping_count,
      name,
      mapped_at: first * 4096,
      protection,
      origin,
      own,
    }
  }

  none
}

pub fn Machine.unmap(edit self, first: Int, count: Int) {
  for page in first..first + count { _ = @pages.swap_remove(page) }
}

pub fn Machine.protect(edit self, first: Int, count: Int, protection: Protection) -> Refusal? {
  for number in first..first + count {
    if not @pages.has(number) { return :not_mapped }
    if @breaks_seal(@pages[number].origin, protection) { return :sealed_file }
    @pages[number].protection = protection
  }

  none
}

pub fn Machine.has_all(self, first: Int, count: Int) -> Bool {
  @pages.count((number, _) => first <= number < first + count) == count
}

// Carries out a remap that isn't refused.
pub fn Machine.remap(edit self, first: Int, count: Int, new_first: Int, new_count: Int) {
  old_pages = List.filled_by(count, i => @pages[first + i])
  @unmap(first, count)
  for i in 0..new_count {
    @pages[new_first + i] = if i >= count {
      page_after(@pages[new_first + i - 1])
    } else if new_first == first {
      old_pages[i]
    } else {
      leader = old_pages[..i].find_where(page => page.mapping == old_pages[i].mapping) else i
      Page {
        ..old_pages[i],
        mapping: @mapping_count + 1 + leader,
        mapped_at: (new_first + leader) * 4096,
      }
    }
  }

  @mapping_count += count
}

fn page_after(page: Page) -> Page {
  origin = page.origin else return Page { ..page, own: List.filled(4096, u8(0)) }
  Page { ..page, origin: Origin { ..origin, offset: origin.offset + 4096 }, own: none }
}

fn Machine.breaks_seal(self, origin: Origin?, protection: Protection) -> Bool {
  origin is some(from) and from.is_shared and @files[from.file].is_sealed and protection.can_store
}

pub fn Machine.fault(self, address: Int, size: Int, access: Access) -> Fault? {
  var at = address
  while at < address + size {
    page = @pages.get(at / 4096) else return Fault { address: at, access, cause: :unmapped }
    is_allowed = match access {
      :load => page.protection.can_load or page.protection.can_store
      :store => page.protection.can_store
      :fetch => page.protection.can_fetch
    }

    if not is_allowed { return Fault { address: at, access, cause: :protected } }
    if page.origin is some(origin) and origin.offset >= @files[origin.file].size {
      return Fault { address: at, access, cause: :past_end_of_file }
    }

    at = (at / 4096 + 1) * 4096
  }

  none
}

pub fn Machine.page_bytes(self, number: Int) -> [u8] {
  if @pages[number].own is some(bytes) { return bytes }
  origin = @pages[number].origin else panic("a page has bytes or a file")
  @files[origin.file].bytes[origin.offset..origin.offset + 4096]
}

pub fn Machine.read(self, address: Int, size: Size) -> List<u8> {
  List.filled_by(size, i => @page_bytes((address + i) / 4096)[(address + i) % 4096])
}

pub fn Machine.write(edit self, address: Int, bytes: [u8]) -> Fault? {
  fault = @fault(address, bytes.size, :store)
  for at in address..(fault?.address else (address + bytes.size)) {
    if @pages[at / 4096].own is none and @pages[at / 4096].origin?.is_shared == false {
      @pages[at / 4096].own = copy @page_bytes(at / 4096)
    }
  }

  if fault is none {
    for i, byte in bytes {
      @write_byte((address + i) / 4096, (address + i) % 4096, byte)
    }
  }

  fault
}

fn Machine.write_byte(edit self, number: Int, at: Int, byte: u8) {
  if @pages[number].origin is some(origin) and origin.is_shared {
    @files[origin.file].bytes[origin.offset + at] = byte
    return
  }

  if edit @pages[number].own is some(bytes) { bytes[at] = byte }
}
