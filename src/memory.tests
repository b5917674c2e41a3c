import random
import ./protection { read_write }
import ./random_calls { Action, Call, Mix }

test "a host page's memory is given back with its last part" {
  var memory = Memory.new(0x4000)
  memory.map_at(0, 0x4000, read_write)
  memory.write(0, [1; 0x4000])
  for page in 0..4 {
    expect memory.host.frames_in_use() == 1
    memory.unmap(page * 0x1000, 0x1000)
  }

  expect memory.host.frames_in_use() == 0
}

test "only an awkward file mapping takes memory of its own" {
  var memory = Memory.new(0x10000)
  file = memory.add_file([1; 0x8000], each(FileMode.all))
  source = each(Source.private(file, 0), Source.shared(file, 0))
  memory.map_at(0x1000, 0x8000, protection.read_only, source)
  expect memory.host.frames_in_use() == 2 + 3
  memory.unmap(0, 0x10000)
  memory.map_at(0x4000, 0x8000, protection.read_only, source)
  expect memory.host.frames_in_use() == 2
}

test "an aligned file that's mapped a page at a time takes no memory of its own" {
  var memory = Memory.new(0x8000)
  file = memory.add_file([1; 0x8000], each(FileMode.all))
  for at in 0..0x8000 by 0x1000 { memory.map_at(at, 0x1000, read_write, :private(file, at)) }
  expect memory.host.frames_in_use() == 2
}

test "zeros take a frame at their first store, and not before" {
  var memory = Memory.new(0x8000)
  memory.map_at(0, 0x8000, read_write)
  if each(true, false) { memory.protect(0x3000, 0x2000, protection.read_only) }
  memory.map_at(0x1000, 0x1000, read_write)
  expect memory.load64(0x101c) == 0 and memory.host.frames_in_use() == 0

  memory.store32(0x101e, 0x0403_0201)
  expect memory.host.frames_in_use() == 1
  expect memory.load16(0x1020) == 0x0403 and memory.load64(0x101c) == 0x0403_0201_0000
}

type Spot = Int where 0 <= it < 0x4000 - 100
data Store { at: Spot, size: Int where 1 <= it <= 100 }

test "a uniform page takes loads and fetches at once, and stores after its first" (
  stores: List<Store>,
) {
  var memory = Memory.new(0x4000)
  file = memory.add_file([1; 0x5000], :sealed)
  source = each<Source>(:zeros, :private(file, 0), :private(file, 0x1000))
  memory.map_at(0, 0x4000, Protection { ..read_write, can_fetch: true }, source)
  expect memory.host.lets_through(0, :load) and memory.host.lets_through(0, :fetch)
  for store in stores {
    if store.size == 4 {
      memory.store32(store.at, 9)
    } else {
      memory.write(store.at, List.filled(store.size, u8(9)))
    }

    expect Access.all.all(access => memory.host.lets_through(0, access))
  }
}

test "a file that goes straight through takes a frame for each written block, and no other" (
  seed: u64,
) {
  var memory = Memory.new(0x60000), written = Set<Int>()
  file = memory.add_file([], :writable)
  memory.resize_file(file, each(0, 0x20000))
  actions = Action.all.filter(action => action is not :map_zeros | :store)
  mix = Mix { actions, page_count: 16, max_size: 16, shared_protection: read_write }
  for drawn in mix.draw(seed) {
    call = lined_up(drawn)
    match call.action {
      :protect => call.make(edit memory, [file]) catch :not_mapped {}
      :read => call.make(edit memory, [file]) catch Fault(_) {}
      :remap => {
        // The pages go away and come back, so they still line up with their neighbors.
        (size, away) = (call.size, Placement.at(0x40000 + call.offset))
        moved = memory.remap(call.address, size, size + 0x1000, away) catch :not_mapped { continue }
        expect memory.host.frames_in_use() == written.size
        _ = memory.remap(moved, size + 0x1000, size, :at(call.address))
      }
      else => call.make(edit memory, [file])
    }

    if call.action is :write_file { written.add(call.address / 0x4000) }
    if call.action is :resize_file { written.retain(block => block * 0x4000 < call.address) }
    expect memory.host.frames_in_use() == written.size
  }
}

// Moves a call so that the file's private pages line up from 0, and its shared ones from 0x20000.
fn lined_up(call: Call) -> Call {
  offset = call.address
  address = match call.action {
    :map_shared => 0x20000 + offset
    :remap => call.size / 0x1000 % 2 * 0x20000 + offset
    :protect | :unmap | :read => 2 * offset
    :resize_file => offset + call.size - 1
    else => offset
  }

  Call { ..call, address, offset }
}

test "spare copies don't pile up" {
  var memory = Memory.new(0x8000)
  file = memory.add_file([1; 0x20000], :sealed)
  for page in 0..100 {
    memory.map_at(0x1000, 0x6000, read_write, :private(file, page % 25 * 0x1000))
  }

  memory.unmap(0, 0x8000)
  expect memory.host.frames_in_use() == 8
}

// The mappings that have a page in an address space of eight.
fn Memory.mappings_in_table(self) -> Set<MappingId> {
  Set.of([0, 1, 2, 3, 4, 5, 6, 7].filter_map(page => @table.get(page)?.mapping))
}

// A resize only finds the mappings on this list.
test "a file's mappings are listed for just as long as they have a page" (seed: u64) {
  var memory = Memory.new(0x8000)
  file = memory.add_file([], :writable)
  mix = Mix {
    actions: [:map_shared, :unmap],
    offset_count: 1,
    max_size: 8,
    shared_protection: read_write,
  }

  for call in mix.draw(seed) {
    // The range stays in the address space, and ends one byte into its last page.
    fitting = Call { ..call, size: min(call.size, memory.size - call.address) - 0xfff }
    fitting.make(edit memory, [file])
    expect Set.of(memory.mappings.overlapping(file.inode, Pages { first: 0, end: 8 }))
      == memory.mappings_in_table()
  }
}

test "a page in the middle of another mapping is counted out of its own" {
  var memory = Memory.new(0x4000)
  file = memory.add_file([], :writable)
  memory.map_at(0, 0x4000, read_write, :shared(file, 0))
  memory.map_at(each(0..4) * 0x1000, 0x1000, read_write, :shared(file, 0))
  memory.unmap(0, 0x4000)
  expect memory.mappings.overlapping(file.inode, Pages { first: 0, end: 8 }).is_empty()
}

test "a host page that receives only zeros gets no frame, whatever it held" {
  var memory = Memory.new(0x20000)
  file = memory.add_file([1; 0x8000], :sealed)
  memory.map_at(0x8000, 0x8000, read_write, :private(file, 0))
  from = each(0x1000, 0x13000)
  memory.map_at(from, 0x6000, read_write)
  _ = memory.remap(from, 0x6000, 0x8000, :at(0x8000))
  expect memory.host.frames_in_use() == 2
}

test "zeros get no frame in the host page that a file's page is leaving" {
  var memory = Memory.new(0x10000)
  file = memory.add_file([1; 0x4000], :sealed)
  (of_file, to) = each((0x8000, 0xb000), (0x7000, 0x3000))
  memory.map_at(0x7000, 0x2000, read_write)
  memory.map_at(of_file, 0x1000, read_write, :private(file, of_file % 0x4000))
  _ = memory.remap(0x7000, 0x2000, 0x2000, :at(to))
  expect memory.host.frames_in_use() == 1
}

test "one store keeps one frame, however often it's moved" {
  var memory = Memory.new(0x80000), address = 0
  memory.map_at(address, 0x20000, read_write)
  memory.store8(0x10fff, 1)
  for move in 1..=8 {
    address = memory.remap(address, 0x20000, 0x20000, :at(move % 2 * 0x40000 + move * 0x1000))
    expect memory.host.frames_in_use() == 1 and memory.load8(address + 0x10fff) == 1
  }
}

test "a moved page's loads need no more than a check" {
  var memory = Memory.new(0x10000)
  memory.map_at(0, 0x4000, read_write)
  memory.write(0, [1; 0x4000])
  memory.protect(0, 0x1000, protection.no_access)
  address = memory.remap(0, 0x4000, 0x4000, :at(each(8..12) * 0x1000))
  for page in 1..4 {
    expect memory.is_immediate(address + page * 0x1000, 1, :load)
  }
}

test "a move by a multiple of 16 KiB hands over a whole host page's frame" {
  var memory = Memory.new(0x20000)
  file = memory.add_file([1; 0x10000], each(FileMode.all))
  memory.map_at(0x3000, 0x6000, read_write, each(Source.zeros, Source.private(file, 0x3000)))
  memory.write(0x3000, [2; 0x6000])
  frame = memory.host.locate(0x4000).frame
  _ = memory.remap(0x3000, 0x6000, 0x6000, :at(0x13000))
  expect memory.host.locate(0x14000).frame == frame
}

test "a remapped mapping is listed for just as long as it has a page" (seed: u64) {
  var memory = Memory.new(0x8000)
  file = memory.add_file([], :writable)
  memory.map_at(0, 0x8000, read_write, :shared(file, 0))
  for call in (Mix { actions: [:remap] }).draw(seed) {
    call.make(edit memory, [file]) catch _ {}
    listed = memory.mappings.overlapping(file.inode, Pages { first: 0, end: 1 << 44 })
    expect Set.of(listed) == memory.mappings_in_table()
    expect listed.size == memory.mappings_in_table().size
  }
}

const use_of_files = Mix {
  actions: [:map_zeros, :map_private, :map_shared, :unmap, :remap, :store, :resize_file],
  file_count: 3,
}

fn Memory.add_three_files(edit self) -> List<FileId> {
  [FileMode.sealed, :writable, :writable].map(mode => @add_file([1; 0x5000], mode))
}

fn Memory.shows(self, file: FileId) -> Bool {
  @mappings_in_table().any(id => @mappings.get(id).file == file.inode)
}

test "the table knows which files have a page" (seed: u64) {
  var memory = Memory.new(0x8000)
  files = memory.add_three_files()
  for call in use_of_files.draw(seed) {
    call.make(edit memory, files) catch _ {}
    for file in files {
      expect memory.table.has_page_from(file.inode) == memory.shows(file)
    }
  }
}

// A random call only stores ones, so a page of zeros that has had a store shows it.
fn Memory.is_unused_or_unmapped(self, page: Int) -> Bool {
  mapped = @table.get(page) else return true
  @mappings.get(mapped.mapping).file is none and @host.bytes(page * 0x1000, 1) == [0]
}

test "a host page with only unused zeros takes no memory, whatever was there before" (seed: u64) {
  var memory = Memory.new(0x8000)
  files = memory.add_three_files()
  memory.map_at(0, 0x8000, read_write)
  if each(true, false) { memory.write(0, [1; 0x8000]) }
  for call in use_of_files.draw(seed) {
    call.make(edit memory, files) catch _ {}
    for host_page in 0..2 {
      if [0, 1, 2, 3].all(place => memory.is_unused_or_unmapped(host_page * 4 + place)) {
        expect not (memory.host.is_clean(host_page) or memory.host.is_dirty(host_page))
      }
    }
  }
}

test "a closed file's frames are given back with its last page, however that goes" {
  var memory = Memory.new(0x10000)
  file = memory.add_file([1; 0x8000], each(FileMode.all))
  memory.map_at(0, 0x10000, read_write)
  source = each(Source.private(file, 0), Source.shared(file, 0))
  memory.map_at(0, 0x9000, protection.read_only, source)
  memory.close_file(file)
  memory.unmap(0, 0x8000)
  expect memory.host.frames_in_use() == 2

  match each(0..4) {
    0 => memory.unmap(0x8000, 0x1000)
    1 => memory.map_at(0x8000, 0x1000, read_write)
    2 => _ = memory.remap(0xc000, 0x1000, 0x2000, :at(0x7000))
    else => {
      memory.map_at(0x7000, 0x1000, read_write)
      _ = memory.remap(0x7000, 0x2000, 0x1000)
    }
  }

  expect memory.host.frames_in_use() == 0
}

test "a file is removed once, as soon as it's closed and has no page" (seed: u64) {
  var memory = Memory.new(0x8000), closed = Set<FileId>(), rng = random.new(seed)
  files = memory.add_three_files()

  // Some runs map a good deal before closing a file, and end with some still open.
  chance_of_closing = each(0.5, 0.02)
  for call in use_of_files.draw(rng.next()) {
    call.make(edit memory, files) catch _ {}
    if rng.chance(chance_of_closing) and not closed.has(files[call.file]) {
      memory.close_file(files[call.file])
      closed.add(files[call.file])
    }

    unused = files.filter(file => closed.has(file) and not memory.shows(file))
    expect memory.host.file_count() == files.size - unused.size
  }

  memory.unmap(0, 0x8000)
  for file in files {
    if not closed.has(file) { memory.close_file(file) }
  }

  expect memory.host.file_count() == 0 and memory.host.frames_in_use() == 0
}

const stretch = 8 << 20

// Has a call's pages stand for stretches, and takes one end of its range `extra` bytes off an edge.
fn stretched(call: Call, extra: Int) -> Call {
  scale = stretch / 0x1000
  is_remap = call.action is :remap
  Call {
    ..call,
    address: call.address * scale + if is_remap or call.action is :unmap { extra } else { 0 },
    size: call.size * scale - if is_remap { 0 } else { extra },
    new_size: call.new_size * scale - extra,
    placement: if call.placement is :at(to) { :at(to * scale + extra) } else { call.placement },
  }
}

// The table keeps its groups a MiB at a time.
test "the table keeps little for ranges that have been unmapped, however that happened" (
  seed: u64,
) {
  set_time_limit(120s)
  var memory = Memory.new(12 * stretch), rng = random.new(seed)
  file = memory.add_file([], :writable)
  mix = Mix { actions: use_of_files.actions, offset_count: 1, shared_protection: read_write }
  for call in mix.draw(rng.next()) {
    stretched(call, rng.below(8) * 0x1000).make(edit memory, [file]) catch _ {}
    var kept = Set<Int>(), in_use = Set<Int>()
    memory.table.chunks.for_each((host_page, group) => {
      if host_page % 64 == 0 { kept.add(host_page / 64) }
      if group.mapped() != 0 { in_use.add(host_page / 64) }
    })

    expect kept.size <= in_use.size + 16
  }
}
