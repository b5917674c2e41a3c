// Lays out an old typesetting program as its loader would, and shows what that costs on the new
// host.

import smallpages { Memory, no_access, read_execute, read_only, read_write }

const text_start = 0x0804_8000
const data_start = 0x0805_1000
const stack_start = 0xbffe_0000

fn main() {
  var memory = Memory.new()
  load_program(edit memory)

  // The layer chooses these two addresses, so both files go straight through.
  font_file = memory.add_file("Garamond".repeat(4096), :sealed)
  font = memory.map(0x8000, read_only, :private(font_file, 0), name: "font")
  galley_file = memory.add_file([0; 0x4000], :writable)
  galley = memory.map(0x4000, read_write, :shared(galley_file, 0), name: "galley")

  memory.store64(galley, memory.load64(font))
  var title = [u8(0); 8]
  size = memory.read_file(galley_file, 0, edit title)
  Console.print("The galley is set in {title[..size].utf8_lossy()}.")

  // Code and data meet inside one host page, and each keeps its own rights.
  memory.store32(data_start, 1)
  memory.store32(data_start - 4, 1) catch fault { Console.print("A stray store: {fault}.") }

  Console.print("\n{memory.report()}")
}

fn load_program(edit memory: Memory) {
  executable = memory.add_file([0x90; 0xc000], :sealed)
  memory.map_at(text_start, 0x9000, read_execute, :private(executable, 0), name: "text")
  memory.map_at(data_start, 0x3000, read_write, :private(executable, 0x9000), name: "data")
  memory.map_at(data_start + 0x3000, 0x21000, read_write, name: "heap")
  memory.map_at(stack_start, 0x20000, read_write, name: "stack")
  memory.protect(stack_start, 0x1000, no_access)
}
