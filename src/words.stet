// Loads and stores of little-endian numbers, which needn't be aligned. A number stays in a register
// on the fast path, and is only turned into bytes off it.

part of memory

pub inline fn Memory.load8(self, address: Int) -> u8 fails Fault {
  claim if @is_settled() {
    if fails fault {
      @is_first_fault(fault, address, 1, :load)
    } else {
      @permits_all(address, 1, :load)
    }
  }

  u8.wrap(@load_word(address, 1, bytes => bytes[0]))
}

pub inline fn Memory.load16(self, address: Int) -> u16 fails Fault {
  claim if @is_settled() {
    if fails fault {
      @is_first_fault(fault, address, 2, :load)
    } else {
      @permits_all(address, 2, :load)
    }
  }

  u16.wrap(@load_word(address, 2, bytes => bytes.load_le16(0)))
}

pub inline fn Memory.load32(self, address: Int) -> u32 fails Fault {
  claim if @is_settled() {
    if fails fault {
      @is_first_fault(fault, address, 4, :load)
    } else {
      @permits_all(address, 4, :load)
    }
  }

  u32.wrap(@load_word(address, 4, bytes => bytes.load_le32(0)))
}

pub inline fn Memory.load64(self, address: Int) -> u64 fails Fault {
  claim if @is_settled() {
    if fails fault {
      @is_first_fault(fault, address, 8, :load)
    } else {
      @permits_all(address, 8, :load)
    }
  }

  @load_word(address, 8, bytes => bytes.load_le64(0))
}

pub inline fn Memory.store8(edit self, address: Int, value: u8) fails Fault {
  claim if (old self).is_settled() {
    if fails fault {
      (old self).is_first_fault(fault, address, 1, :store)
    } else {
      (old self).permits_all(address, 1, :store) and @has_stored(old self, address, 1)
    }
  }

  @store_word(address, 1, value, (edit bytes) => { bytes[0] = value })
}

pub inline fn Memory.store16(edit self, address: Int, value: u16) fails Fault {
  claim if (old self).is_settled() {
    if fails fault {
      (old self).is_first_fault(fault, address, 2, :store)
    } else {
      (old self).permits_all(address, 2, :store) and @has_stored(old self, address, 2)
    }
  }

  @store_word(address, 2, value, (edit bytes) => bytes.store_le16(0, value))
}

pub inline fn Memory.store32(edit self, address: Int, value: u32) fails Fault {
  claim if (old self).is_settled() {
    if fails fault {
      (old self).is_first_fault(fault, address, 4, :store)
    } else {
      (old self).permits_all(address, 4, :store) and @has_stored(old self, address, 4)
    }
  }

  @store_word(address, 4, value, (edit bytes) => bytes.store_le32(0, value))
}

pub inline fn Memory.store64(edit self, address: Int, value: u64) fails Fault {
  claim if (old self).is_settled() {
    if fails fault {
      (old self).is_first_fault(fault, address, 8, :store)
    } else {
      (old self).permits_all(address, 8, :store) and @has_stored(old self, address, 8)
    }
  }

  @store_word(address, 8, value, (edit bytes) => bytes.store_le64(0, value))
}

inline fn Memory.load_word(self, address: Int, size: Size, decode: fn([u8]) -> u64) -> u64 {
  proved require size > 0
  claim if @needs_no_check(address, size, :load) {
    Memory.passes_check never called and Memory.allows never called
  }

  if @is_immediate(address, size, :load) { return decode(@host.bytes(address, size)) }
  @load_slowly(address, size)
}

inline fn Memory.store_word(
  edit self,
  address: Int,
  size: Size,
  value: u64,
  encode: fn(edit [u8]),
) {
  proved require size > 0
  claim if (old self).needs_no_check(address, size, :store) {
    Memory.passes_check never called and Memory.allows never called
  }

  if @store_at_once(address, size, encode) { return }
  @store_slowly(address, size, value)
}

fn Memory.load_slowly(self, address: Int, size: Size) -> u64 {
  proved require size > 0
  claim if @is_settled() {
    if fails fault {
      @is_first_fault(fault, address, size, :load)
    } else {
      @permits_all(address, size, :load)
    }
  }

  var word = [u8(0); 8]
  @read_in_pieces(:load, address, edit word[..size])
  word.load_le64(0)
}

fn Memory.store_slowly(edit self, address: Int, size: Size, value: u64) {
  proved require size > 0
  claim if (old self).is_settled() { @is_settled() }
  claim if (old self).is_settled() {
    if fails fault {
      (old self).is_first_fault(fault, address, size, :store)
    } else {
      (old self).permits_all(address, size, :store) and @has_stored(old self, address, size)
    }
  }

  @write_in_pieces(address, value.le_bytes()[..size])
}
