import ./protection { read_only }

test "a protection covers one whole host page" {
  var host = Host.new(3)
  host.map_zeros(1)
  host.protect(1, read_only.rights())
  expect host.allows(0x4000, :load) and host.allows(0x7fff, :load)
  expect not host.allows(0x4000, :store)
  expect not host.allows(each(-1, 0x3fff, 0x8000, 0xc000), :load)
}

test "a page of zeros takes memory only once it's written" {
  var host = Host.new(2)
  host.map_zeros(0)
  host.map_zeros(1)
  host.clear(0, 100)
  expect host.frames_in_use() == 0
  host.store(1, [7])
  expect host.frames_in_use() == 1
  expect host.bytes(0, 2) == [0, 7] and host.bytes(0x4000, 2) == [0, 0]
}

test "a frame is reused without its old bytes" {
  var host = Host.new(2)
  host.map_zeros(0)
  host.store(0, [1, 2])
  host.unmap(0)
  host.map_zeros(1)
  host.store(0x4000, [9])
  expect host.bytes(0x4000, 2) == [9, 0]
  expect host.ram.frame_count() == 2
}

test "a shared page is the file, and a private one is until its first store" {
  var host = Host.new(2)
  file = host.add_file("abc", :writable)
  host.map_file(0, file, 0, :shared)
  host.map_file(1, file, 0, :private)
  host.store(0, "x")
  expect host.bytes(0x4000, 3) == "xbc".bytes and host.frames_in_use() == 1
  host.store(0x4001, "y")
  _ = host.store_in_file(file, 2, "z")
  expect host.bytes(0x4000, 3) == "xyc".bytes
  expect host.bytes(0, 3) == "xbz".bytes and host.file_bytes(file, 0, 3) == "xbz".bytes
}

test "a file that shrinks and grows again has zeros, which take no memory" {
  var host = Host.new(0)
  file = host.add_file([7; 0x9000], :writable)
  host.resize_file(file, 1)
  host.resize_file(file, 1 << 50)
  expect host.file_bytes(file, 0, 2) == [7, 0]
  expect host.file_bytes(file, each(0x3fff, 0x4000, 0x8000), 1) == [0]
  expect host.frames_in_use() == 1
}

test "a cut releases just the blocks after it, whether the file is full or mostly holes" {
  var host = Host.new(0)
  file = host.add_file([7; 6 * 0x4000], :writable)
  host.resize_file(file, each(6 * 0x4000, 7 * 0x4000, 1 << 56))
  kept = each(1..=6)
  host.resize_file(file, kept * 0x4000 - each(0, 0x3fff))
  expect host.frames_in_use() == kept
  expect host.file_bytes(file, (kept - 1) * 0x4000, 1) == [7]
  expect host.file_bytes(file, kept * 0x4000, 1) == [0]
}

test "only a store makes a page dirty, and only marking or replacing it makes it clean" {
  var host = Host.new(1)
  file = host.add_file("abc", :sealed)
  host.map_file(0, file, 0, :private)
  host.fill(0, "x")
  host.clear(1, 1)
  host.copy_from_file(file, 0, 2, 1)
  expect not host.is_dirty(0) and not host.shows_file(0)

  host.store(1, "y")
  host.fill(0, "z")
  expect host.is_dirty(0)
  host.mark_clean(0)
  expect not host.is_dirty(0) and host.bytes(0, 3) == "zya".bytes

  host.store(0, "x")
  expect host.is_dirty(0)
  host.map_file(0, file, 0, :private)
  expect not host.is_dirty(0) and host.frames_in_use() == 1
}

test "a spare that's displaced from a full shelf gives its frame back" {
  var host = Host.new(200)
  for page in 0..200 { _ = host.map_spare(page, [no_label; 4], 0) }
  for page in 0..200 { host.retire(page, [no_label; 4]) }
  expect host.frames_in_use() == 0 and host.spares.count() * host_page_size == 1536 * 1024
}
