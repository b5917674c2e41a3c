// The two ways that a call can fail.

import ./protection { Access }
import ./small_page { Cause }

// An access that a small-page machine would answer with a signal. The address is that of the first
// byte that couldn't be reached.
pub data Fault { address: Int, access: Access, cause: Cause }

Fault is Shown {
  fn text(self) -> Text {
    why = match @cause {
      :unmapped => "nothing is mapped there"
      :protected => "the page's protection forbids it"
      :past_end_of_file => "the page is past the end of its file"
    }

    "can't {@access.name} at 0x{u64.wrap(@address).hex(8)}: {why}"
  }
}

// A request that a small-page machine would answer with an error number.
pub type Refusal =
  | misaligned
  | bad_size
  | out_of_range
  | no_room
  | not_mapped
  | sealed_file
  | file_too_large
  | overlapping
  | closed_file
  | bad_offset

Refusal is Shown {
  fn text(self) -> Text {
    match self {
      :misaligned => "the address or offset isn't a multiple of 4096"
      :bad_size => "the size is too small"
      :out_of_range => "the range is outside the address space"
      :no_room => "the address space has no gap that large"
      :not_mapped => "part of the range isn't mapped"
      :sealed_file => "the file is sealed"
      :file_too_large => "the file would have more than 2^56 bytes"
      :overlapping => "the old and new ranges overlap"
      :closed_file => "the file is closed"
      :bad_offset => "the offset is out of range"
    }
  }
}
