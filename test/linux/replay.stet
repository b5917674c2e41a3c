// Repeats the calls that record.c made on a real kernel, and fails at the first other outcome.

import io
import smallpages { Fault, FileId, Memory, Protection, Refusal, Source, no_access }

// The fixed mappings, and the accesses to them, are all below this.
const fence = 0x11000

const sealed_size = 35_000

// The one mapping whose address the package chose.
data Placed { address: Int = 0, size: Int = 0 }

fn main() -> u8 {
  var memory = Memory.new(), placed = Placed {}
  memory.map_at(fence, 1, no_access)
  var writable = memory.add_file([], :writable)
  sealed = memory.add_file(List.filled_by(sealed_size, at => u8(at % 251)), :sealed)
  recording = io.read_stdin().utf8_lossy()
  lines = recording.lines()
  for index, line in lines {
    if line == "replace_file = ok" {
      memory.close_file(writable)
      writable = memory.add_file([], :writable)
      continue
    }

    (call, expected) = line.trim_prefix("placed ").trim_prefix("sealed ").cut_text(" = ")
    start = if line.starts_with("placed ") { placed.address } else { 0 }
    file = if line.starts_with("sealed ") { sealed } else { writable }
    outcome = replay(edit memory, edit placed, file, call, start) catch failure {
      match failure {
        Fault(fault) => "{fault.cause.name} at {fault.address - start}"
        Refusal(refusal) => "{refusal.name}"
      }
    }

    if expected != outcome {
      Log.line("line {index + 1} is {line}, but the package gave {outcome}")
      return 1
    }
  }

  Console.print("{lines.size} calls agree")
  0
}

// The address of a load or a store counts from `start`.
fn replay(edit memory: Memory, edit placed: Placed, file: FileId, call: Str, start: Int) -> Text {
  words = call.words().list()
  numbers = words[1..].map(word => word.to_int() else panic("an argument is a number"))
  match (words[0], numbers[..]) {
    ("map_zeros", [address, size, bits, _]) => memory.map_at(address, size, protection(bits))
    ("map_private", [address, size, bits, offset]) =>
      memory.map_at(address, size, protection(bits), :private(file, offset))
    ("map_shared", [address, size, bits, offset]) =>
      memory.map_at(address, size, protection(bits), :shared(file, offset))
    ("place_private", [size, bits, offset]) =>
      placed.replace(edit memory, size, protection(bits), :private(file, offset))
    ("place_shared", [size, bits, offset]) =>
      placed.replace(edit memory, size, protection(bits), :shared(file, offset))
    ("unmap", [address, size]) => memory.unmap(address, size)
    ("protect", [address, size, bits]) => memory.protect(address, size, protection(bits))
    ("grow", [address, size]) => _ = memory.remap(address, 1, size)
    ("move", [address, size, to]) => _ = memory.remap(address, 1, size, :at(to))
    ("resize_file", [size]) => memory.resize_file(file, size)
    ("write_file", [offset, value]) => memory.write_file(file, offset, u32(value).le_bytes())
    ("store", [1, at, value]) => memory.store8(start + at, u8.wrap(value))
    ("store", [2, at, value]) => memory.store16(start + at, u16.wrap(value))
    ("store", [4, at, value]) => memory.store32(start + at, u32.wrap(value))
    ("store", [8, at, value]) => memory.store64(start + at, u64(value))
    ("load", [1, at]) => return "{memory.load8(start + at)}"
    ("load", [2, at]) => return "{memory.load16(start + at)}"
    ("load", [4, at]) => return "{memory.load32(start + at)}"
    ("load", [8, at]) => return "{memory.load64(start + at)}"
    ("read", [address, size]) => {
      var buffer = List.filled(size, u8(0))
      memory.read(address, edit buffer)
      return "{checksum(buffer)}"
    }
    ("read_file", [offset, size]) => {
      var buffer = List.filled(size, u8(0))
      count = memory.read_file(file, offset, edit buffer)
      return "{checksum(buffer[..count])}"
    }
    else => panic("an unknown call")
  }

  "ok"
}

fn Placed.replace(edit self, edit memory: Memory, size: Int, allowed: Protection, source: Source) {
  if @size > 0 { memory.unmap(@address, @size) }
  @address = memory.map(size, allowed, source)
  @size = size
}

fn checksum(bytes: [u8]) -> u32 {
  var sum = u32(bytes.size)
  for byte in bytes { sum = sum *% 31 +% u32(byte) }
  sum
}

fn protection(bits: Int) -> Protection {
  Protection { can_load: (bits & 1) != 0, can_store: (bits & 2) != 0 }
}
