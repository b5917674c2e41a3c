// A short run of bench/typesetter.stet's work, beside a plain small-page machine. Unlike random
// calls, it stays with a page for many accesses, which is when the package's shortcuts apply.

import random
import smallpages {
  FileId, FileMode, Memory, Protection, Source, no_access, read_execute, read_only, read_write,
}
import ./helpers { bytes_at, failure_of }
import ./machine { Machine }

const code = 0x10000
const globals = 0x19000
const heap = 0x20000
const stack = 0x30000
const output = 0x35000
const fonts = 0x40000

// The size of each region but the stack and the fonts.
const size = 0x8000

type Run { memory: Memory, machine: Machine = Machine {}, rng: random.Rng }

test "the typesetter sees the bytes and faults of a small-page machine" (seed: u64) {
  set_time_limit(120s)
  var run = Run { memory: Memory.new(0x80000), rng: random.new(seed) }
  executable = run.add_file(2 * size, :sealed)
  galley = run.add_file(size, :writable)
  run.map_at(code, size, read_execute, :private(executable, 0))
  run.map_at(globals, 0x4000, read_write, :private(executable, size))
  run.map_at(stack, 0x3000, read_write, :zeros)
  run.map_at(output, size, read_write, :shared(galley, 0))
  for address in heap..heap + size by 4096 {
    run.map_at(address, 4096, read_write, :zeros)
    run.store_word(address)
  }

  for start in [code, globals, heap, stack, output] {
    for _ in 0..150 { run.access(start + run.random_offset()) }
  }

  for round in 0..40 { run.map_round(executable, fonts + round % 4 * 4096) }

  var written = List.filled(size, u8(0))
  expect run.memory.read_file(galley, 0, edit written) == size
  expect written == run.machine.files[galley].bytes
  run.compare_pages(0, run.memory.size)
}

fn Run.map_round(edit self, font_file: FileId, font: Int) {
  count = 1 + @rng.below(12)
  scratch = @memory.map(count * 4096, read_write)
  expect @machine.map(scratch / 4096, count, read_write, :zeros, "") is none
  for page in 0..count { @store_word(scratch + page * 4096 + @rng.below(4096)) }
  @memory.protect(scratch, 4096, no_access)
  expect @machine.protect(scratch / 4096, 1, no_access) is none
  @access(scratch + 4090 + @rng.below(12))
  @compare_pages(scratch, count * 4096)
  @memory.unmap(scratch, count * 4096)
  @machine.unmap(scratch / 4096, count)

  @map_at(font, count * 4096, read_only, :private(font_file, 0))
  @compare_pages(fonts, 16 * 4096)
}

fn Run.access(edit self, address: Int) {
  match @rng.below(5) {
    0 => @load_word(address)
    1 => @fetch(address)
    2 => {
      bytes = @rng.bytes(40)
      expect failure_of(() => @memory.write(address, bytes)) == @machine.write(address, bytes)
    }
    else => @store_word(address)
  }
}

fn Run.load_word(self, address: Int) {
  fault = failure_of(() => {
    word = @memory.load32(address)
    expect word == @machine.read(address, 4).load_le32(0)
  })

  expect fault == @machine.fault(address, 4, :load)
}

fn Run.fetch(self, address: Int) {
  var instruction = [u8(0); 4]
  fault = failure_of(() => @memory.fetch(address, edit instruction))
  expect fault == @machine.fault(address, 4, :fetch)
  if fault is none { expect instruction[..] == @machine.read(address, 4) }
}

fn Run.store_word(edit self, address: Int) {
  word = u32.wrap(@rng.next())
  expect failure_of(() => @memory.store32(address, word))
    == @machine.write(address, word.le_bytes())
}

fn Run.compare_pages(self, start: Int, length: Int) {
  for address in start..start + length by 4096 {
    if @machine.fault(address, 1, :load) is none {
      expect bytes_at(@memory, address, 4096) == @machine.page_bytes(address / 4096)
    }
  }
}

fn Run.map_at(edit self, address: Int, length: Int, protection: Protection, source: Source) {
  @memory.map_at(address, length, protection, source)
  expect @machine.map(address / 4096, length / 4096, protection, source, "") is none
}

fn Run.add_file(edit self, length: Size, mode: FileMode) -> FileId {
  contents = @rng.bytes(length)
  file = @memory.add_file(contents, mode)
  @machine.add_file(file, contents, mode is :sealed)
  file
}

// Many are near the edge of a small page.
fn Run.random_offset(edit self) -> Int {
  if @rng.chance(0.7) {
    @rng.below(size)
  } else {
    @rng.below(size / 4096 + 1) * 4096 - @rng.below(8)
  }
}
