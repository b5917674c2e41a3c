import random
import smallpages { FileId, Memory, Source, read_only, read_write }
import ./helpers { bytes_at, loads, numbered_pages, small_memory }

test "a file goes straight through at any offset when the address is left open" {
  var memory = small_memory()
  file = memory.add_file(numbered_pages(0x10000), :writable)
  _ = memory.map(1, read_write)
  first = each(0..5)
  address = memory.map(0x8000, read_only, :shared(file, first * 0x1000))
  _ = memory.map(1, read_write)
  expect memory.is_straight_through(address) and memory.is_straight_through(address + 0x7fff)
  expect bytes_at(memory, address, 1) == [u8(first + 1)]
}

// Its only gaps are two of nine pages, at 0x1000 and 0x10000.
fn crowded_memory() -> (Memory, FileId) {
  var memory = small_memory()
  memory.map_at(0, memory.size, read_write)
  for address in [0x1000, 0x10000] { memory.unmap(address, 0x9000) }
  file = memory.add_file(numbered_pages(0xc000), :writable)
  (memory, file)
}

test "a file takes a gap that lines up, though another is lower" {
  var (memory, file) = crowded_memory()
  expect memory.map(0x9000, read_write, :shared(file, 0)) == 0x10000
  expect memory.is_straight_through(0x10000) and memory.is_straight_through(0x14000)
}

test "a file takes the lowest gap if that lines up, or if none does" {
  var (memory, file) = crowded_memory()
  expect memory.map(0x9000, read_write, :shared(file, each(0x1000, 0x2000))) == 0x1000
}

test "a file's pages that move anywhere take a gap that lines up" {
  var (memory, file) = crowded_memory()
  memory.map_at(0x20000, 0x8000, read_write, :shared(file, 0))
  expect memory.remap(0x20000, 0x8000, 0x9000, :anywhere) == 0x10000
}

test "zeros take the lowest of the tightest gaps, since they have no file to line up with" {
  var (memory, _) = crowded_memory()
  if each(true, false) {
    expect memory.map(0x9000, read_write) == 0x1000
  } else {
    expect memory.remap(0x20000, 0x8000, 0x9000, :anywhere) == 0x1000
  }
}

test "a moved range that spans several mappings is placed by its first page" {
  var memory = small_memory()
  file = memory.add_file([7; 0x8000], :writable)
  memory.map_at(0x4000, 0x1000, read_write)
  memory.map_at(0x5000, 0x1000, read_write, :shared(file, 0))
  memory.map_at(0x6000, 0x1000, read_write)
  expect memory.remap(0x4000, 0x2000, 0x5000, :anywhere) == 0x8000
  expect loads(memory, [0x8000, 0x9000, 0xcfff]) == [0, 7, 7]
  for address in 0x8000..0xd000 by 0x1000 { expect not memory.is_straight_through(address) }
}

test "each small mapping gets a host page to itself" {
  var memory = Memory.new()
  for expected in [0x4000, 0x8000, 0xc000] { expect memory.map(0x1000, read_write) == expected }
}

// Few gaps are kept in a list, and many in trees. None has much to spare.
test "a file lines up whenever some gap allows it, whether it's mapped or moved" (seed: u64) {
  var rng = random.new(seed), memory = Memory.new(0x100_0000), gaps = List<(Int, Int)>(), end = 8
  (count, index) = (2 + rng.below(9), rng.below(8))
  memory.map_at(0, memory.size, read_write)
  for at in 0..each(3, 100) {
    first = end + 1 + rng.below(4)
    end = first + if at == 0 or rng.below(at + 1) < 2 { count + rng.below(3) } else { count - 1 }
    memory.unmap(first * 0x1000, (end - first) * 0x1000)
    gaps.push((first, end))
  }

  file = memory.add_file(numbered_pages(0x1000), :writable)
  source = each(Source.private(file, index * 0x1000), Source.shared(file, index * 0x1000))
  memory.map_at(0x1000, 0x1000, read_write, source)
  address = if each(true, false) {
    memory.map(count * 0x1000, read_write, source)
  } else {
    memory.remap(0x1000, 0x1000, count * 0x1000, :anywhere)
  }

  fitting = gaps.flat_map(
    ((first, last)) => List.filled_by(last - first - count + 1, spare => first + spare)
  )
  lined_up = fitting.filter(page => page % 4 == index % 4)
  expect (if lined_up.is_empty() { fitting } else { lined_up }).has(address / 0x1000)
}

test "every small page but the null one is handed out before there's no room" {
  var memory = small_memory(), addresses = List<Int>()
  for _ in 1..64 { addresses.push(memory.map(1, read_write)) }
  expect addresses.sorted() == List.filled_by(63, i => (i + 1) * 0x1000)
  expect memory.map(1, read_write) fails :no_room
  memory.unmap(0, 0x2000)
  expect memory.map(1, read_write) == 0x1000
}

test "impossible sizes are refused" {
  var memory = small_memory()
  expect memory.map(each(0, Int.min_value()), read_write) fails :bad_size
  expect memory.map(each(memory.size, Int.max_value()), read_write) fails :no_room
}
