// Repeats the calls that record.c made on a real kernel, and fails at the first other outcome.

import io
import smallpages { Fault, FileId, Memory, Protection, Refusal }

fn main() -> u8 {
  var memory = Memory.new()
  file = memory.add_file([], :writable)
  recording = io.read_stdin().utf8_lossy()
  lines = recording.lines()
  for index, line in lines {
    (call, expected) = line.cut_text(" = ")
    outcome = replay(edit memory, file, call) catch failure {
      match failure {
        Fault(fault) => "{fault.cause.name} at {fault.address}"
        Refusal(refusal) => "{refusal.name}"
      }
    }

    if expected != outcome {
      Log.line("line {index + 1} is {line}, but the package gave {outcome}")
      return 1
    }
  }

  Console.print("{lines.size} calls agree")
  0
}

fn replay(edit memory: Memory, file: FileId, call: Str) -> Text {
  words = call.words().list()
  numbers = words[1..].map(word => word.to_int() else panic("an argument is a number"))
  match (words[0], numbers[..]) {
    ("map_zeros", [address, size, bits, _]) => memory.map_at(address, size, protection(bits))
    ("map_private", [address, size, bits, offset]) =>
      memory.map_at(address, size, protection(bits), :private(file, offset))
    ("map_shared", [address, size, bits, offset]) =>
      memory.map_at(address, size, protection(bits), :shared(file, offset))
    ("unmap", [address, size]) => memory.unmap(address, size)
    ("protect", [address, size, bits]) => memory.protect(address, size, protection(bits))
    ("resize_file", [size]) => memory.resize_file(file, size)
    ("write_file", [offset, value]) => memory.write_file(file, offset, u32(value).le_bytes())
    ("store", [address, value]) => memory.store32(address, u32(value))
    ("load", [address]) => return "{memory.load32(address)}"
    else => panic("an unknown call")
  }

  "ok"
}

fn protection(bits: Int) -> Protection {
  Protection { can_load: (bits & 1) != 0, can_store: (bits & 2) != 0 }
}
