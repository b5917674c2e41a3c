import smallpages { FileId, Memory }

// An address space of 16 host pages.
pub fn small_memory() -> Memory { Memory.new(0x40000) }

pub fn bytes_at(memory: Memory, address: Int, size: Size) -> List<u8> {
  var buffer = List.filled(size, u8(0xee))
  memory.read(address, edit buffer)
  buffer
}

pub fn loads(memory: Memory, addresses: [Int]) -> List<u8> {
  addresses.map(address => memory.load8(address))
}

pub fn file_bytes(memory: Memory, file: FileId) -> List<u8> {
  var bytes = List.filled(memory.file_size(file), u8(0))
  _ = memory.read_file(file, 0, edit bytes)
  bytes
}

// A file's contents, in which each byte is one more than the number of its small page.
pub fn numbered_pages(size: Size) -> List<u8> { List.filled_by(size, at => u8(at / 0x1000 + 1)) }

pub fn failure_of<E: Owned>(call: fn() fails E) -> E? {
  call() catch failure { return failure }
  none
}
