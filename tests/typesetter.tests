// A short run of bench/typesetter.stet's work, beside a plain small-page machine. Unlike random
// calls, it stays with a page for many accesses, which is when the package's shortcuts apply.

import random
import smallpages {
  FileId, Memory, Protection, Source, no_access, read_execute, read_only, read_write,
}
import ./pair { Pair }

const code = 0x10000
const globals = 0x19000
const heap = 0x20000
const stack = 0x30000
const output = 0x35000
const fonts = 0x40000

// The size of each region but the stack and the fonts.
const size = 0x8000

type Run { pair: Pair, rng: random.Rng }

test "the typesetter sees the bytes and faults of a small-page machine" (seed: u64) {
  set_time_limit(120s)
  var run = Run { pair: Pair { memory: Memory.new(0x80000) }, rng: random.new(seed) }
  executable = run.pair.add_file(run.rng.bytes(2 * size), :sealed)
  galley = run.pair.add_file(run.rng.bytes(size), :writable)
  run.map_at(code, size, read_execute, :private(executable, 0))
  run.map_at(globals, 0x4000, read_write, :private(executable, size))
  run.map_at(stack, 0x3000, read_write, :zeros)
  run.map_at(output, size, read_write, :shared(galley, 0))
  for address in heap..heap + size by 4096 {
    run.map_at(address, 4096, read_write, :zeros)
    run.store_word(address)
  }

  for start in [code, globals, heap, stack, output] {
    for _ in 0..150 { run.access(start + run.random_offset()) }
  }

  for round in 0..40 { run.map_round(executable, fonts + round % 4 * 4096) }

  run.pair.compare_file(galley, 0, size)
  run.pair.compare_pages(0, run.pair.memory.size)
}

fn Run.map_round(edit self, font_file: FileId, font: Int) {
  length = (1 + @rng.below(12)) * 4096
  scratch = @pair.map(length, read_write, :zeros) else panic("there's room for the scratch")
  for at in 0..length by 4096 { @store_word(scratch + at + @rng.below(4096)) }
  expect @pair.protect(scratch, 4096, no_access) is none
  @access(scratch + 4090 + @rng.below(12))
  @pair.compare_pages(scratch, length)
  @pair.unmap(scratch, length)

  @map_at(font, length, read_only, :private(font_file, 0))
  @pair.compare_pages(fonts, 16 * 4096)
}

fn Run.access(edit self, address: Int) {
  match @rng.below(5) {
    0 => @pair.compare_words(address)
    1 => @pair.compare_read(address, 4, :fetch)
    2 => @pair.write(address, @rng.bytes(40))
    else => @store_word(address)
  }
}

fn Run.store_word(edit self, address: Int) { @pair.store(address, 4, @rng.next()) }

fn Run.map_at(edit self, address: Int, length: Int, protection: Protection, source: Source) {
  expect @pair.map_at(address, length, protection, source) is none
}

// Many are near the edge of a small page.
fn Run.random_offset(edit self) -> Int {
  if @rng.chance(0.7) {
    @rng.below(size)
  } else {
    @rng.below(size / 4096 + 1) * 4096 - @rng.below(8)
  }
}
