import smallpages { read_only, read_write }
import ./helpers { bytes_at, numbered_pages, small_memory }

test "a file goes straight through at any offset when the address is left open" {
  var memory = small_memory()
  file = memory.add_file(numbered_pages(0x10000), :writable)
  _ = memory.map(1, read_write)
  first = each(0..5)
  address = memory.map(0x8000, read_only, :shared(file, first * 0x1000))
  _ = memory.map(1, read_write)
  expect memory.is_straight_through(address) and memory.is_straight_through(address + 0x7fff)
  expect bytes_at(memory, address, 1) == [u8(first + 1)]
}

test "every small page but the null one is handed out before there's no room" {
  var memory = small_memory(), addresses = List<Int>()
  for _ in 1..64 { addresses.push(memory.map(1, read_write)) }
  expect addresses.sorted() == List.filled_by(63, i => (i + 1) * 0x1000)
  expect memory.map(1, read_write) fails :no_room
  memory.unmap(0, 0x2000)
  expect memory.map(1, read_write) == 0x1000
}

test "impossible sizes are refused" {
  var memory = small_memory()
  expect memory.map(each(0, Int.min_value()), read_write) fails :bad_size
  expect memory.map(each(memory.size, Int.max_value()), read_write) fails :no_room
}
