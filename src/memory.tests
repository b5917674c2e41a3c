import ./protection { read_write }

test "a host page's memory is given back with its last part" {
  var memory = Memory.new(0x4000)
  memory.map_at(0, 0x4000, read_write)
  memory.write(0, [1; 0x4000])
  for page in 0..4 {
    expect memory.host.frames_in_use() == 1
    memory.unmap(page * 0x1000, 0x1000)
  }

  expect memory.host.frames_in_use() == 0
}

test "only an awkward file mapping takes memory of its own" {
  var memory = Memory.new(0x10000)
  file = memory.add_file([1; 0x8000], each(FileMode.all))
  source = each(Source.private(file, 0), Source.shared(file, 0))
  memory.map_at(0x1000, 0x8000, protection.read_only, source)
  expect memory.host.frames_in_use() == 2 + 3
  memory.unmap(0, 0x10000)
  memory.map_at(0x4000, 0x8000, protection.read_only, source)
  expect memory.host.frames_in_use() == 2
}

test "an aligned file that's mapped a page at a time takes no memory of its own" {
  var memory = Memory.new(0x8000)
  file = memory.add_file([1; 0x8000], each(FileMode.all))
  for at in 0..0x8000 by 0x1000 { memory.map_at(at, 0x1000, read_write, :private(file, at)) }
  expect memory.host.frames_in_use() == 2
}

test "zeros take a frame at their first store, and not before" {
  var memory = Memory.new(0x8000)
  memory.map_at(0, 0x8000, read_write)
  if each(true, false) { memory.protect(0x3000, 0x2000, protection.read_only) }
  memory.map_at(0x1000, 0x1000, read_write)
  expect memory.load64(0x101c) == 0 and memory.host.frames_in_use() == 0

  memory.store32(0x101e, 0x0403_0201)
  expect memory.host.frames_in_use() == 1
  expect memory.load16(0x1020) == 0x0403 and memory.load64(0x101c) == 0x0403_0201_0000
}

type Spot = Int where 0 <= it < 0x4000 - 100
data Store { at: Spot, size: Int where 1 <= it <= 100 }

test "a uniform page takes loads and fetches at once, and stores after its first" (
  stores: List<Store>,
) {
  var memory = Memory.new(0x4000)
  file = memory.add_file([1; 0x5000], :sealed)
  source = each<Source>(:zeros, :private(file, 0), :private(file, 0x1000))
  memory.map_at(0, 0x4000, Protection { ..read_write, can_fetch: true }, source)
  expect memory.host.lets_through(0, :load) and memory.host.lets_through(0, :fetch)
  for store in stores {
    if store.size == 4 {
      memory.store32(store.at, 9)
    } else {
      memory.write(store.at, List.filled(store.size, u8(9)))
    }

    expect Access.all.all(access => memory.host.lets_through(0, access))
  }
}

type Step = map_private | map_shared | protect | unmap | resize | read | write_file | remap
data FileCall { step: Step, first: Int where 0 <= it < 16, count: Int where 1 <= it <= 16 }

test "a file that goes straight through takes a frame for each written block, and no other" (
  calls: List<FileCall>,
) {
  var memory = Memory.new(0x60000), written = Set<Int>(), buffer = [u8(0); 8]
  file = memory.add_file([], :writable)
  memory.resize_file(file, each(0, 0x20000))
  for call in calls {
    (offset, size) = (call.first * 0x1000, call.count * 0x1000)
    match call.step {
      :map_private => memory.map_at(offset, size, read_write, :private(file, offset))
      :map_shared => memory.map_at(0x20000 + offset, size, read_write, :shared(file, offset))
      :protect => memory.protect(2 * offset, size, protection.read_execute) catch :not_mapped {}
      :unmap => memory.unmap(2 * offset, size)
      :remap => {
        // The pages go away and come back, so they still line up with their neighbors.
        address = call.count % 2 * 0x20000 + offset
        away = memory.remap(address, size, size + 0x1000, :at(0x40000 + offset)) catch :not_mapped {
          continue
        }

        expect memory.host.frames_in_use() == written.size
        _ = memory.remap(away, size + 0x1000, size, :at(address))
      }
      :resize => {
        memory.resize_file(file, offset + size - 1)
        written.retain(block => block * 0x4000 < offset + size - 1)
      }
      :read => {
        memory.read(2 * offset, edit buffer) catch _ {}
        memory.fetch(2 * offset, edit buffer) catch _ {}
      }
      :write_file => {
        memory.write_file(file, offset, [1])
        written.add(offset / 0x4000)
      }
    }

    expect memory.host.frames_in_use() == written.size
  }
}

test "spare copies don't pile up" {
  var memory = Memory.new(0x8000)
  file = memory.add_file([1; 0x20000], :sealed)
  for page in 0..100 {
    memory.map_at(0x1000, 0x6000, read_write, :private(file, page % 25 * 0x1000))
  }

  memory.unmap(0, 0x8000)
  expect memory.host.frames_in_use() == 8
}

type PageNumber = Int where 0 <= it < 8
data Call { from: PageNumber, to: PageNumber, is_unmap: Bool }

// A resize only finds the mappings on this list.
test "a file's mappings are listed for just as long as they have a page" (calls: List<Call>) {
  var memory = Memory.new(0x8000)
  file = memory.add_file([], :writable)
  for call in calls {
    (address, size) = (min(call.from, call.to) * 0x1000, (call.from - call.to).abs() * 0x1000 + 1)
    if call.is_unmap {
      memory.unmap(address, size)
    } else {
      memory.map_at(address, size, read_write, :shared(file, 0))
    }

    in_table = [0, 1, 2, 3, 4, 5, 6, 7].filter_map(page => memory.table.get(page)?.mapping)
    expect Set.of(memory.mappings.overlapping(file.inode, Pages { first: 0, end: 8 }))
      == Set.of(in_table)
  }
}

test "a page in the middle of another mapping is counted out of its own" {
  var memory = Memory.new(0x4000)
  file = memory.add_file([], :writable)
  memory.map_at(0, 0x4000, read_write, :shared(file, 0))
  memory.map_at(each(0..4) * 0x1000, 0x1000, read_write, :shared(file, 0))
  memory.unmap(0, 0x4000)
  expect memory.mappings.overlapping(file.inode, Pages { first: 0, end: 8 }).is_empty()
}

test "a host page that receives only zeros gets no frame, whatever it held" {
  var memory = Memory.new(0x20000)
  file = memory.add_file([1; 0x8000], :sealed)
  memory.map_at(0x8000, 0x8000, read_write, :private(file, 0))
  from = each(0x1000, 0x13000)
  memory.map_at(from, 0x6000, read_write)
  _ = memory.remap(from, 0x6000, 0x8000, :at(0x8000))
  expect memory.host.frames_in_use() == 2
}

test "zeros get no frame in the host page that a file's page is leaving" {
  var memory = Memory.new(0x10000)
  file = memory.add_file([1; 0x4000], :sealed)
  (of_file, to) = each((0x8000, 0xb000), (0x7000, 0x3000))
  memory.map_at(0x7000, 0x2000, read_write)
  memory.map_at(of_file, 0x1000, read_write, :private(file, of_file % 0x4000))
  _ = memory.remap(0x7000, 0x2000, 0x2000, :at(to))
  expect memory.host.frames_in_use() == 1
}

test "one store keeps one frame, however often it's moved" {
  var memory = Memory.new(0x80000), address = 0
  memory.map_at(address, 0x20000, read_write)
  memory.store8(0x10fff, 1)
  for move in 1..=8 {
    address = memory.remap(address, 0x20000, 0x20000, :at(move % 2 * 0x40000 + move * 0x1000))
    expect memory.host.frames_in_use() == 1 and memory.load8(address + 0x10fff) == 1
  }
}

test "a moved page's loads need no more than a check" {
  var memory = Memory.new(0x10000)
  memory.map_at(0, 0x4000, read_write)
  memory.write(0, [1; 0x4000])
  memory.protect(0, 0x1000, protection.no_access)
  address = memory.remap(0, 0x4000, 0x4000, :at(each(8..12) * 0x1000))
  for page in 1..4 {
    expect memory.is_immediate(address + page * 0x1000, 1, :load)
  }
}

test "a move by a multiple of 16 KiB hands over a whole host page's frame" {
  var memory = Memory.new(0x20000)
  file = memory.add_file([1; 0x10000], each(FileMode.all))
  memory.map_at(0x3000, 0x6000, read_write, each(Source.zeros, Source.private(file, 0x3000)))
  memory.write(0x3000, [2; 0x6000])
  frame = memory.host.locate(0x4000).frame
  _ = memory.remap(0x3000, 0x6000, 0x6000, :at(0x13000))
  expect memory.host.locate(0x14000).frame == frame
}

data Remap {
  from: PageNumber,
  to: PageNumber,
  count: Int where 1 <= it <= 3,
  new_count: Int where 1 <= it <= 4,
}

test "a remapped mapping is listed for just as long as it has a page" (remaps: List<Remap>) {
  var memory = Memory.new(0x8000)
  file = memory.add_file([], :writable)
  memory.map_at(0, 0x8000, read_write, :shared(file, 0))
  for Remap { from, to, count, new_count } in remaps {
    placement: Placement = if from == to { :anywhere } else { :at(to * 0x1000) }
    _ = memory.remap(from * 0x1000, count * 0x1000, new_count * 0x1000, placement) catch _ {}
    in_table = Set.of([0, 1, 2, 3, 4, 5, 6, 7].filter_map(page => memory.table.get(page)?.mapping))
    listed = memory.mappings.overlapping(file.inode, Pages { first: 0, end: 1 << 44 })
    expect Set.of(listed) == in_table and listed.size == in_table.size
  }
}

type Action = map_zeros | map_private | map_shared | unmap | move | store | resize
data Use { action: Action, file: Int where 0 <= it < 3, pages: Remap }

// Many of these calls are refused or fault.
fn Memory.try_use(edit self, files: [FileId], use: Use) {
  (file, from, to) = (files[use.file], use.pages.from * 0x1000, use.pages.to * 0x1000)
  (size, new_size) = (use.pages.count * 0x1000, use.pages.new_count * 0x1000)
  {
    match use.action {
      :map_zeros => @map_at(to, new_size, read_write)
      :map_private => @map_at(to, new_size, read_write, :private(file, from))
      :map_shared => @map_at(to, new_size, protection.read_only, :shared(file, from))
      :unmap => @unmap(from, new_size)
      :move => _ = @remap(from, size, new_size, if from == to { :anywhere } else { :at(to) })
      :store => @store8(to, 1)
      :resize => @resize_file(file, to)
    }
  } catch _ {}
}

fn Memory.shows(self, file: FileId) -> Bool {
  [0, 1, 2, 3, 4, 5, 6, 7]
    .filter_map(page => @table.get(page)?.mapping)
    .any(id => @mappings.get(id).file == file.inode)
}

test "the table knows which files have a page" (calls: List<Use>) {
  var memory = Memory.new(0x8000)
  files = [FileMode.sealed, :writable, :writable].map(mode => memory.add_file([1; 0x5000], mode))
  for call in calls {
    memory.try_use(files, call)
    for file in files {
      expect memory.table.has_page_from(file.inode) == memory.shows(file)
    }
  }
}

// `try_use` only stores ones, so a page of zeros that has had a store shows it.
fn Memory.is_unused_or_unmapped(self, page: Int) -> Bool {
  mapped = @table.get(page) else return true
  @mappings.get(mapped.mapping).file is none and @host.bytes(page * 0x1000, 1) == [0]
}

test "a host page with only unused zeros takes no memory, whatever was there before" (
  calls: List<Use>,
) {
  var memory = Memory.new(0x8000)
  files = [FileMode.sealed, :writable, :writable].map(mode => memory.add_file([1; 0x5000], mode))
  memory.map_at(0, 0x8000, read_write)
  if each(true, false) { memory.write(0, [1; 0x8000]) }
  for call in calls {
    memory.try_use(files, call)
    for host_page in 0..2 {
      if [0, 1, 2, 3].all(place => memory.is_unused_or_unmapped(host_page * 4 + place)) {
        expect not (memory.host.is_clean(host_page) or memory.host.is_dirty(host_page))
      }
    }
  }
}

test "a closed file's frames are given back with its last page, however that goes" {
  var memory = Memory.new(0x10000)
  file = memory.add_file([1; 0x8000], each(FileMode.all))
  memory.map_at(0, 0x10000, read_write)
  source = each(Source.private(file, 0), Source.shared(file, 0))
  memory.map_at(0, 0x9000, protection.read_only, source)
  memory.close_file(file)
  memory.unmap(0, 0x8000)
  expect memory.host.frames_in_use() == 2

  match each(0..4) {
    0 => memory.unmap(0x8000, 0x1000)
    1 => memory.map_at(0x8000, 0x1000, read_write)
    2 => _ = memory.remap(0xc000, 0x1000, 0x2000, :at(0x7000))
    else => {
      memory.map_at(0x7000, 0x1000, read_write)
      _ = memory.remap(0x7000, 0x2000, 0x1000)
    }
  }

  expect memory.host.frames_in_use() == 0
}

test "a file is removed once, as soon as it's closed and has no page" (calls: List<(Use, Bool)>) {
  var memory = Memory.new(0x8000), closed = Set<FileId>()
  files = [FileMode.sealed, :writable, :writable].map(mode => memory.add_file([1; 0x5000], mode))
  for (call, closes) in calls {
    memory.try_use(files, call)
    if closes and not closed.has(files[call.file]) {
      memory.close_file(files[call.file])
      closed.add(files[call.file])
    }

    unused = files.filter(file => closed.has(file) and not memory.shows(file))
    expect memory.host.file_count() == files.size - unused.size
  }

  memory.unmap(0, 0x8000)
  for file in files {
    if not closed.has(file) { memory.close_file(file) }
  }

  expect memory.host.file_count() == 0 and memory.host.frames_in_use() == 0
}

// Here a call's pages stand for stretches of 8 MiB. The table keeps its groups a MiB at a time.
test "the table keeps little for ranges that have been unmapped, however that happened" (
  calls: List<(Use, PageNumber)>,
) {
  stretch = 8 << 20
  var memory = Memory.new(12 * stretch)
  file = memory.add_file([], :writable)
  for (Use { action, pages, .. }, extra) in calls {
    (from, to) = (pages.from * stretch + extra * 0x1000, pages.to * stretch)
    (size, new_size) = (pages.count * stretch, pages.new_count * stretch - extra * 0x1000)
    {
      match action {
        :map_zeros => memory.map_at(to, new_size, read_write)
        :map_private => memory.map_at(to, new_size, read_write, :private(file, 0))
        :map_shared => memory.map_at(to, new_size, read_write, :shared(file, 0))
        :unmap => memory.unmap(from, new_size)
        :move => _ = memory.remap(from, size, new_size, :at(to + extra * 0x1000))
        :store => memory.store8(to, 1)
        :resize => memory.resize_file(file, pages.from * stretch)
      }
    } catch _ {}

    var kept = Set<Int>(), in_use = Set<Int>()
    memory.table.chunks.for_each((host_page, group) => {
      if host_page % 64 == 0 { kept.add(host_page / 64) }
      if group.mapped() != 0 { in_use.add(host_page / 64) }
    })

    expect kept.size <= in_use.size + 16
  }
}
