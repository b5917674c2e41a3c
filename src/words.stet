// Loads and stores of little-endian numbers, which needn't be aligned. These are a program's inner
// loop, so the fast path is inlined into the caller.

part of memory

pub inline fn Memory.load8(self, address: Int) -> u8 fails Fault { @load_word<1>(address)[0] }

pub inline fn Memory.load16(self, address: Int) -> u16 fails Fault {
  @load_word<2>(address).load_le16(0)
}

pub inline fn Memory.load32(self, address: Int) -> u32 fails Fault {
  @load_word<4>(address).load_le32(0)
}

pub inline fn Memory.load64(self, address: Int) -> u64 fails Fault {
  @load_word<8>(address).load_le64(0)
}

pub inline fn Memory.store8(edit self, address: Int, value: u8) fails Fault {
  @store_word(address, [value])
}

pub inline fn Memory.store16(edit self, address: Int, value: u16) fails Fault {
  @store_word(address, value.le_bytes())
}

pub inline fn Memory.store32(edit self, address: Int, value: u32) fails Fault {
  @store_word(address, value.le_bytes())
}

pub inline fn Memory.store64(edit self, address: Int, value: u64) fails Fault {
  @store_word(address, value.le_bytes())
}

inline fn Memory.load_word<size>(self, address: Int) -> [u8; size] {
  if not @is_fast_word(address, size, :load) { return @load_in_pieces<size>(address) }
  var word = [u8(0); size]
  word.copy_from(@host.bytes(address, size))
  word
}

inline fn Memory.store_word<size>(edit self, address: Int, word: [u8; size]) {
  if @is_fast_word(address, size, :store) {
    @host.store(address, word)
  } else {
    @write(address, word)
  }
}

inline fn Memory.is_fast_word(self, address: Int, size: Int, access: Access) -> Bool {
  claim if result {
    every at in address..address + size { @is_fast(at, access) }
  }

  @host.allows(address, access) and address % host_page_size + size <= host_page_size
}

fn Memory.load_in_pieces<size>(self, address: Int) -> [u8; size] {
  var word = [u8(0); size]
  @read(address, edit word)
  word
}
