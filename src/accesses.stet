// The program's reads and writes. The host tries each one first, and only one that it refuses is
// checked against the small pages. These are a program's inner loop, so the fast path is inlined
// into the caller, where the size is often a constant.

part of memory

// Whether the host lets this access through with no check.
pub fn Memory.is_fast(self, address: Int, access: Access) -> Bool {
  spec parts = @table.parts_of(address.floor_div(16384))

  claim if @is_settled() and result { all_permit(parts, access) }
  claim if @is_settled() and all_permit(parts, access) and is_uniform(parts, access) { result }

  @host.allows(address, access)
}

// Whether the host shows a file's own memory at this address, and not a copy.
pub fn Memory.is_straight_through(self, address: Int) -> Bool {
  spec host_page = address.floor_div(16384)
  spec has_bytes = @table.get(page_of(address))?.contents is some(:own | :sealed(_) | :file(_, _))

  claim if @is_settled() {
    result
      == (has_bytes and match backing_for(@table.parts_of(host_page)) {
        :direct(_, sharing) => sharing is :shared or not @host.has_had_store(host_page)
        :assembled(_) | :nothing => false
      })
  }

  page = @table.get(page_of(address)) else return false
  page.contents is not :past_end and @host.shows_file(address / host_page_size)
}

// Fills a buffer from memory. If any byte faults, the buffer is left as it was.
pub inline fn Memory.read(self, address: Int, edit buffer: [u8]) fails Fault {
  claim if @is_settled() {
    if fails fault {
      @is_first_fault(fault, address, buffer.size, :load)
    } else {
      @permits_all(address, buffer.size, :load)
    }
  }

  @read_as(:load, address, edit buffer)
}

// Like `read`, but for instructions, so the pages have to be executable.
pub inline fn Memory.fetch(self, address: Int, edit buffer: [u8]) fails Fault {
  claim if @is_settled() {
    if fails fault {
      @is_first_fault(fault, address, buffer.size, :fetch)
    } else {
      @permits_all(address, buffer.size, :fetch)
    }
  }

  @read_as(:fetch, address, edit buffer)
}

// Copies bytes into memory. If any byte faults, none is written.
pub inline fn Memory.write(edit self, address: Int, bytes: [u8]) fails Fault {
  claim if (old self).is_settled() {
    if fails fault {
      (old self).is_first_fault(fault, address, bytes.size, :store)
    } else {
      (old self).permits_all(address, bytes.size, :store)
        and @has_stored(old self, address, bytes.size)
    }
  }

  claim if (old self).needs_no_check(address, bytes.size, :store) {
    Memory.passes_check never called and Memory.allows never called
  }

  if not @store_at_once(address, bytes.size, (edit target) => target.copy_from(bytes)) {
    @write_in_pieces(address, bytes)
  }
}

// Has `store` fill each place that a store must reach, or returns false if there's more to do.
inline fn Memory.store_at_once(edit self, address: Int, size: Size, store: fn(edit [u8])) -> Bool {
  claim if (old self).is_settled() and result {
    (old self).permits_all(address, size, :store) and @has_stored(old self, address, size)
  }

  claim if (old self).needs_no_check(address, size, :store) { result }

  if @is_immediate(address, size, :store) {
    proof if @is_settled() { takes_store(self, address, size) }
    @host.store_in_place(address, size, store)
    return true
  }

  route = @routes.slot_for(page_of(address))
  if route.page != page_of(address) or not is_in_one_page(address, size) { return false }
  prove if @is_settled() { may_store_to_file(@table.get(page_of(address))) }
  in_file = route.place_in_file * small_page_size + within_page(address)
  store(edit @host.frame_bytes(route.copy_frame, within_host_page(address), size))
  store(edit @host.frame_bytes(route.file_frame, in_file, size))
  true
}

inline fn Memory.read_as(self, access: Access, address: Int, edit buffer: [u8]) {
  claim if @needs_no_check(address, buffer.size, access) {
    Memory.passes_check never called and Memory.allows never called
  }

  if @is_immediate(address, buffer.size, access) {
    buffer.copy_from(@host.bytes(address, buffer.size))
  } else {
    @read_in_pieces(access, address, edit buffer)
  }
}

// Whether an access can go to the host's bytes with nothing more to do. That's so on the fast path,
// and for most of those that pass their check.
inline fn Memory.is_immediate(self, address: Int, size: Size, access: Access) -> Bool {
  claim if @is_settled() and result { @permits_all(address, size, access) }
  claim if @needs_no_check(address, size, access) { result }

  if not (@host.has_page_at(address) and is_in_one_host_page(address, size)) { return false }
  proof if @is_settled() { permits_what_host_does(self, address, size, access) }
  if @host.lets_through(address, access) { return true }
  is_in_one_page(address, size) and @passes_check(address, access)
}

// Checks an access against its small page. The layer keeps the parts' rights in the host's notes,
// which the refused access has just loaded.
inline fn Memory.passes_check(self, address: Int, access: Access) -> Bool {
  part_has_right(@host.notes_at(address), place_of(page_of(address)), access)
}

fn Memory.write_in_pieces(edit self, address: Int, bytes: [u8]) {
  claim if (old self).is_settled() {
    if fails fault {
      (old self).is_first_fault(fault, address, bytes.size, :store)
    } else {
      (old self).permits_all(address, bytes.size, :store)
        and @has_stored(old self, address, bytes.size)
    }
  }

  claim if (old self).is_settled() { @is_settled() }

  @ready_for_store(address, bytes.size)
  for piece in pieces(address, bytes.size) {
    invariant if (old self).is_settled() {
      @is_settled()
        and @has_noted_stores(address, _rest.done)
        and (@host.keeps_file_bytes(old @host)
          or not (old self).is_all_private(address, bytes.size))
    }

    prove address - 4096 < page_of(piece.start) * 4096 < address + bytes.size
    prove if (old self).is_settled() {
      permits(@table.get(page_of(piece.start)), :store)
        and not needs_own_copy(@table.get(page_of(piece.start)))
    }

    spec before = self
    @write_piece(piece.start, bytes[piece.done..piece.done + piece.size])

    // The earlier pieces' stores are still noted, and so is this one's.
    prove if before.has_noted_stores(address, piece.done) { @has_noted_stores(address, piece.done) }
    prove if (old self).is_settled() { @has_noted_stores(piece.start, piece.size) }
  }
}

// A real machine readies each page in turn before it stores anything. So a private page stops
// following its file even if a later page faults.
inline fn Memory.ready_for_store(edit self, address: Int, size: Size) {
  claim @table.has_only_detached(old @table)
  claim if (old self).is_settled() {
    @is_settled()
      and @host.keeps_file_bytes(old @host)
      and if fails fault {
        (old self).is_first_fault(fault, address, size, :store)
      } else {
        (old self).permits_all(address, size, :store) and @takes_stores(address, size)
      }
  }

  for piece in pieces(address, size) {
    invariant @table.has_faults_of(old @table) and @table.has_only_detached(old @table)
    invariant if (old self).is_settled() {
      @host.keeps_file_bytes(old @host) and @takes_stores(address, _rest.done)
    }

    invariant if (old self).is_settled() {
      @is_settled() and (old self).permits_all(address, _rest.done, :store)
    }

    prove fault_cause(@table.get(page_of(piece.start)), :store)
      == fault_cause((old @table).get(page_of(piece.start)), :store)

    @check_access(piece.start, :store)
    spec table = @table
    if @file_to_use(piece.start, :store) is some((original, :private)) {
      @copy_on_write(page_of(piece.start), original)
    }

    prove @table.has_only_detached(table)
    prove if (old self).is_settled() {
      permits(@table.get(page_of(piece.start)), :store)
        and not needs_own_copy(@table.get(page_of(piece.start)))
    }
  }
}

// The host page's copy may be stale, so the page starts from what the file holds now.
fn Memory.copy_on_write(edit self, page: Int, original: FilePage) {
  claim @table.has_faults_of(old @table)
  claim if needs_own_copy((old @table).get(page)) { @table.has_only_detached(old @table) }
  claim not needs_own_copy(@table.get(page))
  claim if (old self).is_settled()
      and (old @table).get(page)?.contents == :file(original, :private) {
    @is_settled() and @host.keeps_file_bytes(old @host)
  }

  proof holds_part(self, page >> 2, place_of(page))
  @host.copy_from_file(original.file, original.offset(), page * small_page_size, small_page_size)
  host_page = page / parts_per_host_page
  @table.change(host_page, (edit group, _) => group.detach(only_place(place_of(page))))
  prove if (old self).is_settled()
      and (old @table).get(page)?.contents == :file(original, :private) {
    @host.holding(host_page) is :clean | :dirty and @is_ready_at(host_page, 0)
  }

  proof if (old @host).holding(host_page).is_private() {
    leaves_other_pages(old self, self, host_page)
  }

  @settle_with_aliases(host_page, fresh: 0)
  prove every other: Int, place: Place {
    was = (old @table).group(other).small_page(place)
    @table.group(other).small_page(place)
      == if other == host_page and place == place_of(page) { as_own(was) } else { was }
  }
}

// Writes bytes that lie in one small page, which is ready for them.
fn Memory.write_piece(edit self, address: Int, bytes: [u8]) {
  spec contents = (old @table).get(page_of(address))?.contents

  claim every page: Int {
    if (old @host).has_had_store(page) { @host.has_had_store(page) }
  }

  claim if (old self).is_settled() and contents is some(:own | :sealed(_)) {
    @host.keeps_file_bytes(old @host)
      and (contents == :own or @host.has_had_store(host_page_of(address)))
  }

  claim if (old self).is_settled() and permits((old @table).get(page_of(address)), :store) {
    @is_settled()
  }

  if @file_to_use(address, :store) is some((original, :shared)) {
    @write_through(original, within_page(address), bytes)
    @remember_route(page_of(address), original)
  } else {
    @store_in_host(address, bytes)
  }
}

fn Memory.remember_route(edit self, page: Int, original: FilePage) {
  claim if (old self).is_settled() and may_store_to_file((old @table).get(page)) { @is_settled() }

  copies = @aliases.copies_of(original) else return
  if copies.size > 1 or not copies.has(page) { return }
  prove if @is_settled() { @table.group(page >> 2).is_in_aliases }
  @routes.remember(Route {
    page,
    copy_frame: @host.locate(page * small_page_size).frame,
    file_frame: @host.locate_in_file(original.file, original.offset()).frame,
    place_in_file: place_of(original.index),
  })
}

// A store that makes a page dirty also makes it ready for more, so its rights are noted again.
fn Memory.store_in_host(edit self, address: Int, bytes: [u8]) {
  spec contents = (old @table).get(page_of(address))?.contents

  claim every page: Int {
    if (old @host).has_had_store(page) { @host.has_had_store(page) }
  }

  claim if (old self).is_settled() and contents is some(:own | :sealed(_)) {
    @host.keeps_file_bytes(old @host)
      and (contents == :own or @host.has_had_store(host_page_of(address)))
  }

  claim if (old self).is_settled() { @is_settled() }

  host_page = host_page_of(address)
  proof holds_part(self, host_page, place_of(page_of(address)))
  before = @host.readiness(host_page)
  @host.store(address, bytes)
  proof stays_settled(old self, self, host_page)
  if @host.readiness(host_page) != before { @note_rights_again(host_page) }
}

// The host clears a page's notes whenever its frame or its tenure changes.
inline fn Memory.note_rights_again(edit self, host_page: Int) {
  claim if (old self).is_settled() { @stays_sound(old self) }
  claim every other: Int { @host.holding(other) == (old @host).holding(other) }
  claim if (old self).is_settled() { @keeps_every_byte(old self) }

  group = @table.group(host_page)
  note_rights(edit @host, host_page, group.rights_in_place(@aliases.has_fast_writer(group)))
  prove if (old self).is_settled_at(host_page) {
    serves(@host.entry(host_page), group.small_pages())
  }

  proof leaves_other_pages(old self, self, host_page)
  proof stays_true(old @host, @host, host_page, group.small_pages())
}

// Reads bytes that lie in one small page, which is known to allow it.
fn Memory.read_piece(self, access: Access, address: Int, edit buffer: [u8]) {
  if @file_to_use(address, access) is some((original, _)) {
    offset = original.offset() + within_page(address)
    buffer.copy_from(@host.file_bytes(original.file, offset, buffer.size))
  } else {
    @host.read(address, edit buffer)
  }
}

// The file's page that an access has to use, if any. The fast path never asks, except at the first
// store to a shared hole.
inline fn Memory.file_to_use(self, address: Int, access: Access) -> (FilePage, Sharing)? {
  claim match result {
    some((original, sharing)) => @table.get(page_of(address))?.contents == :file(original, sharing)
    none =>
      @is_fast(address, access) or @table.get(page_of(address))?.contents is not some(:file(_, _))
  }

  claim if @is_settled() and access is :store and result is none {
    not needs_own_copy(@table.get(page_of(address)))
  }

  proof places_describe_parts(@table.group(host_page_of(address)))
  prove if @is_settled() { @is_settled_at(host_page_of(address)) }

  if @host.has_page_at(address) and @host.lets_through(address, access) { return none }
  group = @table.group(host_page_of(address))
  place = place_of(page_of(address))
  sharing: Sharing = if has_place(group.shared(), place) { :shared } else { :private }
  (try group.followed_at(place), sharing)
}

fn Memory.read_in_pieces(self, access: Access, address: Int, edit buffer: [u8]) {
  claim if @is_settled() {
    if fails fault {
      @is_first_fault(fault, address, buffer.size, access)
    } else {
      @permits_all(address, buffer.size, access)
    }
  }

  if not buffer.is_empty() and is_in_one_page(address, buffer.size) {
    @check_access(address, access)
    return @read_piece(access, address, edit buffer)
  }

  for piece in pieces(address, buffer.size) { @check_access(piece.start, access) }
  for piece in pieces(address, buffer.size) {
    @read_piece(access, piece.start, edit buffer[piece.done..piece.done + piece.size])
  }
}

fn Memory.check_access(self, address: Int, access: Access) {
  claim if fails fault {
    fault.address == address
      and fault.access == access
      and fault_cause(@table.get(page_of(address)), access) == fault.cause
  }

  // Skipping the check on the fast path never hides a fault.
  claim if @is_settled() { succeeds == permits(@table.get(page_of(address)), access) }

  if @allows(address, access) { return }
  if fault_cause(@table.get(page_of(address)), access) is some(cause) {
    fail Fault { address, access, cause }
  }
}

inline fn Memory.allows(self, address: Int, access: Access) -> Bool {
  @host.allows(address, access)
    or part_has_right(
      @table.group(host_page_of(address)).permitted(),
      place_of(page_of(address)),
      access,
    )
}
