// A long run of an old typesetting program. It prints each part's time, and a checksum.

import smallpages {
  FileId, Memory, no_access, read_execute, read_only, read_write, small_page_size,
}

const mebibyte = 1 << 20

const code = 0x0804_8000
const code_size = 2 * mebibyte
const globals = code + code_size + small_page_size
const globals_size = mebibyte / 2
const heap = 0x1000_0000
const busy_heap_size = 4 * mebibyte
const output = 0x4000_1000
const output_size = 4 * mebibyte
const fonts = 0x5000_0000
const stack = 0xbfff_0000
const stack_size = 3 * small_page_size

fn main() {
  var memory = Memory.new()
  time("load the program", () => load_program(edit memory))
  time("grow the heap", () => grow_heap(edit memory))
  time("fetch", () => fetch_code(memory))
  time("load and store in the heap", () => scatter(edit memory, heap, busy_heap_size, 100_000_000))
  time("copy in the heap", () => copy_records(edit memory))
  time("load and store, checked", () => scatter(edit memory, stack, stack_size, 50_000_000))
  time("store to the output", () => write_output(edit memory))
  time("map scratch and fonts", () => map_rounds(edit memory))
  time("report", () => ask_for_reports(memory))
}

fn load_program(edit memory: Memory) -> Int {
  executable = add_sealed_file(edit memory, code_size + globals_size)
  memory.map_at(code, code_size, read_execute, :private(executable, 0), name: "code")
  memory.map_at(globals, globals_size, read_write, :private(executable, code_size), name: "data")
  memory.map_at(stack, stack_size, read_write, name: "stack")
  memory.load32(globals)
}

fn grow_heap(edit memory: Memory) -> Int {
  for address in heap..heap + 64 * mebibyte by small_page_size {
    memory.map_at(address, small_page_size, read_write, name: "heap")
    memory.store32(address, u32(address))
  }

  memory.load32(heap + 63 * mebibyte)
}

// Runs through the code, with a jump after every 16 instructions.
fn fetch_code(memory: Memory) -> Int {
  var dice = Dice {}, instruction = [u8(0); 4], checksum: u32 = 0
  var address = code
  for count in 0..100_000_000 {
    if count % 16 == 0 { address = code + dice.below(mebibyte / 4 - 16) * 4 }
    memory.fetch(address, edit instruction)
    checksum +%= instruction.load_le32(0)
    address += 4
  }

  checksum
}

fn scatter(edit memory: Memory, start: Int, size: Int, access_count: Int) -> Int {
  var dice = Dice {}, checksum: u32 = 0
  for count in 0..access_count / 2 {
    checksum +%= memory.load32(start + dice.below(size / 4) * 4)
    memory.store32(start + dice.below(size / 4) * 4, u32(count))
  }

  checksum
}

fn copy_records(edit memory: Memory) -> Int {
  var dice = Dice {}, record = [u8(0); 40], checksum: u32 = 0
  for _ in 0..20_000_000 {
    memory.read(heap + dice.below(busy_heap_size - 40), edit record)
    memory.write(heap + dice.below(busy_heap_size - 40), record)
    checksum +%= record.load_le32(0)
  }

  checksum
}

fn write_output(edit memory: Memory) -> Int {
  file = memory.add_file([], :writable)
  memory.resize_file(file, output_size)
  memory.map_at(output, output_size, read_write, :shared(file, 0), name: "output")
  for count in 0..20_000_000 { memory.store32(output + count * 4 % output_size, u32(count)) }

  var last = [u8(0); 4]
  _ = memory.read_file(file, output_size - 4, edit last)
  last.load_le32(0)
}

fn map_rounds(edit memory: Memory) -> Int {
  font_file = add_sealed_file(edit memory, 32 * small_page_size)
  var dice = Dice {}, checksum: u32 = 0
  for round in 0..200_000 {
    size = (1 + dice.below(32)) * small_page_size
    scratch = memory.map(size, read_write, name: "scratch")
    for at in 0..size by small_page_size { memory.store32(scratch + at, u32(round)) }
    memory.protect(scratch, small_page_size, no_access)
    memory.unmap(scratch, size)

    font = fonts + round % 4 * small_page_size
    memory.map_at(font, size, read_only, :private(font_file, 0), name: "font")
    for at in 0..size by small_page_size { checksum +%= memory.load32(font + at) }
    checksum +%= u32(scratch)
  }

  checksum
}

fn ask_for_reports(memory: Memory) -> Int {
  var size = 0
  for _ in 0..100 { size += "{memory.report()}".size }
  size
}

fn add_sealed_file(edit memory: Memory, size: Size) -> FileId {
  memory.add_file(List.filled_by(size, at => u8(at % 251)), :sealed)
}

// A generator that's cheap enough not to hide the cost of an access.
type Dice { state: u64 = 1 }

fn Dice.below(edit self, limit: Int) -> Int {
  @state = @state *% 6_364_136_223_846_793_005 +% 1_442_695_040_888_963_407
  (Int(@state >> 32) * limit) >> 32
}

fn time<E>(title: Str, work: fn() -> Int fails E) fails E {
  start = Clock.monotonic()
  checksum = work()
  milliseconds = "{(Clock.monotonic() - start).ms()}"
  Console.print("{title.pad_end(28)}{milliseconds.pad_start(5)} ms  (checksum {checksum.hex(8)})")
}
