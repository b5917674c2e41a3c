// The host's physical memory.

import ./sizes { Offset, host_page_size, within_host_page }

// The number of a page of physical memory.
pub type Frame = u32

// This frame is never written. It stands in for every page of zeros until that page's first store.
pub const zero_frame: Frame = 0

pub const zeros = [u8(0); host_page_size]

// A byte of physical memory.
pub data Location { frame: Frame, offset: Int = 0 }

// Where an address of memory, or an offset in a file, lies in the frame that holds it.
pub inline fn location_in(frame: Frame, address: Int) -> Location {
  Location { frame, offset: within_host_page(address) }
}

pub type Ram { frames: List<[u8; host_page_size]>, free: List<Frame> = [] }
  claim @frames.size > 0
  claim every frame in @free { 0 < frame < @frames.size }
  claim every j in 0..@free.size {
    every i in 0..j { @free[i] != @free[j] }
  }

pub fn Ram.new() -> Ram { Ram { frames: [zeros] } }

// Returns bytes that lie in one frame.
pub inline fn Ram.bytes(self, start: Location, size: Size) -> edit [u8] {
  @frames[start.frame][start.offset..start.offset + size]
}

pub inline fn Ram.write(edit self, start: Location, bytes: [u8]) {
  claim every frame: Frame, offset: Offset {
    was = (old self).byte_at(frame, offset)
    @byte_at(frame, offset)
      == if frame == start.frame { bytes.get(offset - start.offset) else was } else { was }
  }

  @bytes(start, bytes.size).copy_from(bytes)
}

// The frame may still hold its last owner's bytes.
pub fn Ram.allocate(edit self) -> Frame {
  claim every other: Frame, offset: Offset {
    @byte_at(other, offset) == (old self).byte_at(other, offset)
  }

  claim not (old self).is_in_use(result)
  claim every other: Frame {
    @is_in_use(other) == (other == result or (old self).is_in_use(other))
  }

  @free.pop() else {
    @frames.push(zeros)
    u32(@frames.size - 1)
  }
}

pub fn Ram.allocate_copy(edit self, original: Frame) -> Frame {
  claim every other: Frame, offset: Offset {
    @byte_at(other, offset)
      == if other != result {
        (old self).byte_at(other, offset)
      } else if original == zero_frame {
        0
      } else {
        (old self).byte_at(original, offset)
      }
  }

  claim not (old self).is_in_use(result)
  claim every other: Frame {
    @is_in_use(other) == (other == result or (old self).is_in_use(other))
  }

  is_new = @free.is_empty()
  frame = @allocate()
  if original != zero_frame {
    @copy_bytes(Location { frame: original }, Location { frame }, host_page_size)
  } else if not is_new {
    @frames[frame].fill(0)
  }

  frame
}

pub fn Ram.release(edit self, frame: Frame) {
  proved require @is_in_use(frame)
  claim every other: Frame {
    @is_in_use(other) == (other != frame and (old self).is_in_use(other))
  }

  @free.push(frame)
}

// Copies bytes from one frame to another.
pub fn Ram.copy_bytes(edit self, from: Location, to: Location, size: Size) {
  claim every frame: Frame, offset: Offset {
    @byte_at(frame, offset)
      == if frame == to.frame and to.offset <= offset < to.offset + size {
        (old self).byte_at(from.frame, from.offset + offset - to.offset)
      } else {
        (old self).byte_at(frame, offset)
      }
  }

  @frames.edit_two(from.frame, to.frame, (edit source, edit target) => {
    target[to.offset..][..size].copy_from(source[from.offset..][..size])
  })
}

pub fn Ram.frame_count(self) -> Int { @frames.size }

pub fn Ram.frames_in_use(self) -> Int { @frames.size - 1 - @free.size }

pub spec fn Ram.is_in_use(self, frame: Frame) -> Bool {
  0 < frame < @frames.size and not @free.has(frame)
}

pub spec fn Ram.byte_at(self, frame: Frame, offset: Offset) -> u8 {
  if @frames.get(frame) is some(bytes) { bytes[offset] } else { 0 }
}
