import ./protection { read_write }

test "a host page's memory is given back with its last part" {
  var memory = Memory.new(0x4000)
  memory.map_at(0, 0x4000, read_write)
  memory.store8(0, 1)
  for page in 0..4 {
    expect memory.host.frames_in_use() == 1
    memory.unmap(page * 0x1000, 0x1000)
  }

  expect memory.host.frames_in_use() == 0
}

test "only an awkward file mapping takes memory of its own" {
  var memory = Memory.new(0x10000)
  file = memory.add_file([1; 0x8000], each(FileMode.all))
  source = each(Source.private(file, 0), Source.shared(file, 0))
  memory.map_at(0x1000, 0x8000, protection.read_only, source)
  expect memory.host.frames_in_use() == 2 + 3
  memory.unmap(0, 0x10000)
  memory.map_at(0x4000, 0x8000, protection.read_only, source)
  expect memory.host.frames_in_use() == 2
}

test "an aligned file that's mapped a page at a time takes no memory of its own" {
  var memory = Memory.new(0x8000)
  file = memory.add_file([1; 0x8000], each(FileMode.all))
  for at in 0..0x8000 by 0x1000 { memory.map_at(at, 0x1000, read_write, :private(file, at)) }
  expect memory.host.frames_in_use() == 2
}
