import smallpages { Fault, read_only, read_write }
import ./helpers { small_memory }

test "words are little-endian, and may cross either kind of page" {
  var memory = small_memory()
  memory.map_at(0, each(0x5000, 0x8000), read_write)
  address = each(0x1000, 0x4000) - each(0..=8)
  memory.store64(address, 0x0807_0605_0403_0201)
  expect memory.load8(address) == 1 and memory.load16(address + 1) == 0x0302
  expect memory.load32(address + 3) == 0x0706_0504

  memory.store8(address, 0xa1)
  memory.store16(address + 1, 0xa3a2)
  memory.store32(address + 3, 0xa7a6_a5a4)
  expect memory.load64(address) == 0x08a7_a6a5_a4a3_a2a1
}

test "a word that leaves a fast page is checked on the next, and stores nothing if it faults" {
  var memory = small_memory()
  memory.map_at(0, 0x4000, read_write)
  expect memory.load16(0x3fff) fails Fault { address: 0x4000, access: :load, cause: :unmapped }
  memory.map_at(0x4000, 0x4000, read_only)
  expect memory.store16(0x3fff, 0xffff) fails Fault { address: 0x4000, cause: :protected, .. }
  expect memory.load16(0x3fff) == 0
}

test "a word outside the address space faults" {
  var memory = small_memory()
  memory.map_at(0, memory.size, read_write)
  address = each(Int.min_value(), -1, memory.size - 7, Int.max_value())
  expect memory.load64(address) fails Fault { cause: :unmapped, .. }
  expect memory.store64(address, 1) fails Fault { cause: :unmapped, .. }
}

test "a checked word that leaves its small page is checked on the next" {
  var memory = small_memory()
  memory.map_at(0, 0x3000, read_write)
  memory.write(0, [1; 0x3000])
  memory.protect(0x2000, 0x1000, read_only)
  expect memory.store32(0x1ffd, 0) fails Fault { address: 0x2000, cause: :protected, .. }
  expect memory.load32(0x1ffd) == 0x0101_0101
  expect memory.load32(0x2ffd) fails Fault { address: 0x3000, cause: :unmapped, .. }
}
