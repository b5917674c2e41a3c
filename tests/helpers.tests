import smallpages { Memory }

// An address space of 16 host pages.
pub fn small_memory() -> Memory { Memory.new(0x40000) }

pub fn bytes_at(memory: Memory, address: Int, size: Size) -> List<u8> {
  var buffer = List.filled(size, u8(0xee))
  memory.read(address, edit buffer)
  buffer
}
