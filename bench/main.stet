// Times each path, and then the calls on a whole 32-bit address space. It needs over 4 GB.

import smallpages { Memory, host_page_size, read_only, read_write, small_page_size }

const region_size = 1 << 18
const access_count = 20_000_000

fn main() {
  time_accesses()
  time_whole_space()
  time_many_mappings()
  time_large_file()
  time_tiny_spaces()
}

fn time_accesses() {
  var plain = List.filled(region_size, u8(0))
  time_words("plain array, store", address => {
    plain.store_le32(address, u32(address))
    0
  })

  time_words("plain array, load", address => plain.load_le32(address))

  var memory = Memory.new()
  memory.map_at(0, region_size, read_write)
  time_region("uniform", edit memory)

  file = memory.add_file(List.filled(2 * region_size, u8(1)), :writable)
  memory.map_at(0, region_size, read_write, :shared(file, small_page_size))
  time_region("shared copy", edit memory)

  _ = memory.map(2 * region_size, read_write, :shared(file, 0))
  time_region("stale copy", edit memory)

  memory.map_at(0, region_size, read_write)
  for end in host_page_size..=region_size by host_page_size {
    memory.unmap(end - small_page_size, small_page_size)
  }

  time_region("beside an unmapped page", edit memory)

  memory.map_at(0, region_size, read_write)
  for address in 0..region_size by small_page_size { memory.store32(address, 1) }
  time_words("seldom stored to, load", address => memory.load32(address))
  var record = [u8(0); 40]
  time_words("seldom stored to, read 40 bytes", address => {
    memory.read(address, edit record)
    record.load_le32(0)
  })
}

fn time_region(title: Str, edit memory: Memory) {
  time_words("{title}, store", address => {
    memory.store32(address, u32(address))
    0
  })

  time_words("{title}, load", address => memory.load32(address))
}

// Visits scattered words in the first half of each of the region's host pages.
fn time_words<E>(title: Str, access: fn(Int) -> u32 fails E) fails E {
  start = Clock.monotonic()
  var checksum: u32 = 0
  for i in 0..access_count {
    checksum +%= access((i * 4100) & (region_size - 1) & ~0x2000)
  }

  nanoseconds = (Clock.monotonic() - start).float_seconds() * 1e9 / F64(access_count)
  Console.print("{title.pad_end(44)}{nanoseconds.to_fixed(1)} ns  (checksum {checksum.hex(8)})")
}

fn time_whole_space() {
  var memory = Memory.new()
  size = memory.size
  time("map 4 GiB", () => memory.map_at(0, size, read_write))
  time("write to every page", () => {
    for address in 0..size by small_page_size { memory.store8(address, 1) }
  })

  time("write 1 KiB to every host page of 1 GiB", () => {
    for address in 0..1 << 30 by host_page_size { memory.write(address, [1; 1024]) }
  })

  time("protect 4 GiB", () => memory.protect(0, size, read_only))
  time("unmap 4 GiB", () => memory.unmap(0, size))
}

fn time_many_mappings() {
  var memory = Memory.new()
  page_count = memory.size / small_page_size
  time("fill 4 GiB with mappings of one page", () => {
    for _ in 1..page_count { _ = memory.map(1, read_write) }
  })

  time("unmap every other one", () => {
    for page in 0..page_count by 2 { memory.unmap(page * small_page_size, 1) }
  })

  time("report on the rest", () => {
    if memory.report().losses.size != page_count / 2 { panic("each has an unmapped neighbor") }
  })
}

fn time_large_file() {
  size = 1 << 30
  var memory = Memory.new()
  file = memory.add_file(List.filled(size, u8(1)), :writable)
  time(
    "map a 1 GiB file straight through",
    () => memory.map_at(0, size, read_only, :shared(file, 0)),
  )
  time(
    "map it as a copy",
    () => memory.map_at(size, size, read_only, :shared(file, small_page_size)),
  )
  time("make the first mapping writable", () => memory.protect(0, size, read_write))
  time("cut the file to nothing", () => memory.resize_file(file, 0))
}

fn time_tiny_spaces() {
  time("make and use 100,000 tiny spaces", () => {
    for _ in 0..100_000 {
      var memory = Memory.new(4 * host_page_size)
      memory.store8(memory.map(1, read_write), 1)
    }
  })
}

fn time<E>(title: Str, work: fn() fails E) fails E {
  start = Clock.monotonic()
  work()
  Console.print("{title.pad_end(44)}{(Clock.monotonic() - start).ms()} ms")
}
