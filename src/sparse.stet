// Pages of zeros that have had only a few small stores. Such a page keeps just the lines that were
// stored to, so it doesn't take a frame, or the time to clear one.

const line_size = 32
const max_lines = 8

// A frame is quicker to reach, so a page that keeps being stored to gets one.
const max_stores = 32

type LineCount = u8 where it <= max_lines

pub type SparsePage {
  line_count: LineCount = 0,
  store_count: u8 = 0,
  line_numbers: [u16; max_lines] = [0; max_lines],

  // The padding lets a word at the end of the last line be moved as eight bytes.
  bytes: [u8; max_lines * line_size + 7] = [0; max_lines * line_size + 7],
}
  // No line is kept twice.
  claim every line in 0..Int(@line_count) {
    every earlier in 0..line { @line_numbers[earlier] != @line_numbers[line] }
  }

pub fn SparsePage.new() -> SparsePage { SparsePage {} }

// Makes the whole page zeros again.
pub inline fn SparsePage.reset(edit self) {
  claim every at: Int { @byte_at(at) == 0 }

  (@line_count, @store_count) = (0, 0)
}

pub inline fn is_in_one_line(offset: Int, size: Size) -> Bool {
  within_line(offset) + size <= line_size
}

// Returns a number whose low bytes are those from an offset, as far as the end of its line.
pub inline fn SparsePage.load_word(self, offset: Size) -> u64 {
  claim every i in 0..8 {
    if is_in_one_line(offset, i + 1) { byte_of(result, i) == @byte_at(offset + i) }
  }

  start = @find_line(offset) else return 0
  @bytes.load_le64(start + within_line(offset))
}

// Like `store`, for a number of up to eight bytes that lies in one line.
pub inline fn SparsePage.store_word(edit self, offset: Size, size: Size, value: u64) -> Bool {
  claim every other: Int {
    if is_word(value, size) and is_in_one_line(offset, size) {
      @byte_at(other)
        == if result and offset <= other < offset + size {
          byte_of(value, other - offset)
        } else {
          (old self).byte_at(other)
        }
    }
  }

  if not @count_store() { return false }
  start = @find_line(offset) else {
    added = @add_line(offset) else return false
    put_word(edit @bytes, added + within_line(offset), value)
    return true
  }

  at = start + within_line(offset)
  proof if is_word(value, size) { splices_word(@bytes.load_le64(at), value, size) }
  kept = @bytes.load_le64(at) & ~(u64.max_value() >> (64 - 8 * size))
  put_word(edit @bytes, at, kept | value)
  true
}

inline fn put_word(edit bytes: [u8], at: Int, word: u64) {
  claim every i in 0..bytes.size {
    bytes[i] == if at <= i < at + 8 { byte_of(word, i - at) } else { (old bytes)[i] }
  }

  bytes.store_le64(at, word)
}

// Returns false if the page needs a frame instead. It may then have stored some of the bytes.
pub fn SparsePage.store(edit self, offset: Size, bytes: [u8]) -> Bool {
  claim every at: Int {
    if offset <= at < offset + bytes.size {
      not result or @byte_at(at) == bytes[at - offset]
    } else {
      @byte_at(at) == (old self).byte_at(at)
    }
  }

  if not @count_store() { return false }
  var done = 0
  while done < bytes.size {
    invariant every at: Int {
      @byte_at(at)
        == if offset <= at < offset + done { bytes[at - offset] } else { (old self).byte_at(at) }
    }

    start = (@find_line(offset + done) else @add_line(offset + done)) else return false
    skipped = within_line(offset + done)
    piece = bytes[done..].first_items(line_size - skipped)
    @bytes[start + skipped..][..piece.size].copy_from(piece)
    done += piece.size
  }

  true
}

// Reads into a buffer that's all zeros.
pub fn SparsePage.read_over_zeros(self, offset: Size, edit buffer: [u8]) {
  claim every i in 0..buffer.size {
    if (old buffer)[i] == 0 { buffer[i] == @byte_at(offset + i) }
  }

  for line in 0..Int(@line_count) {
    overlap = @overlap(line, offset, buffer.size) else continue
    buffer[overlap.in_range..][..overlap.size].copy_from(@bytes[overlap.in_bytes..][..overlap.size])
  }
}

pub fn SparsePage.clear(edit self, offset: Size, size: Size) {
  claim every at: Int {
    @byte_at(at) == if offset <= at < offset + size { 0 } else { (old self).byte_at(at) }
  }

  for line in 0..Int(@line_count) {
    invariant every at: Int {
      @byte_at(at)
        == if offset <= at < offset + size and @line_of(at) < line {
          0
        } else {
          (old self).byte_at(at)
        }
    }

    overlap = @overlap(line, offset, size) else continue
    @bytes[overlap.in_bytes..][..overlap.size].fill(0)
  }
}

// What a line and a range of the page have in common, and where that starts in each.
data Overlap { in_bytes: Int, in_range: Int, size: Int }

inline fn SparsePage.overlap(self, line: Int, offset: Size, size: Size) -> Overlap? {
  line_start = Int(@line_numbers[line]) * line_size
  start = max(offset, line_start)
  end = min(offset + size, line_start + line_size)
  if start >= end { return none }
  Overlap {
    in_bytes: line * line_size + start - line_start,
    in_range: start - offset,
    size: end - start,
  }
}

inline fn SparsePage.count_store(edit self) -> Bool {
  if @store_count >= max_stores { return false }
  @store_count += 1
  true
}

// Where the line that holds an offset starts in `bytes`.
inline fn SparsePage.find_line(self, offset: Size) -> Int? {
  claim result == if @line_of(offset) < max_lines { @line_of(offset) * line_size } else { none }

  for line in 0..Int(@line_count) {
    if @line_numbers[line] == offset / line_size { return line * line_size }
  }

  none
}

inline fn SparsePage.add_line(edit self, offset: Size) -> Int? {
  proved require @line_of(offset) == max_lines
  claim every at: Int { @byte_at(at) == (old self).byte_at(at) }
  claim if result is some(added) {
    @line_of(offset) == @line_count - 1 and added == @line_of(offset) * line_size
  }

  line = @line_count
  if line == max_lines { return none }
  @line_count = line + 1
  @line_numbers[line] = u16(offset / line_size)
  start = Int(line) * line_size
  @bytes[start..start + line_size].fill(0)
  start
}

inline fn within_line(offset: Int) -> Int { offset & (line_size - 1) }

pub spec fn SparsePage.byte_at(self, offset: Int) -> u8 {
  line = @line_of(offset)
  if line < max_lines { @bytes[line * line_size + offset.floor_mod(line_size)] } else { 0 }
}

// Which line holds an offset, or `max_lines` if none does.
spec fn SparsePage.line_of(self, offset: Int) -> Int {
  line_numbered(@line_numbers, @line_count, offset.floor_div(line_size))
}

spec fn line_numbered(numbers: [u16; max_lines], count: LineCount, number: Int) -> Int {
  opaque

  claim if result == max_lines {
    every line in 0..Int(count) { numbers[line] != number }
  } else {
    0 <= result < count and numbers[result] == number
  }

  numbers[..count].find_where(each => each == number) else max_lines
}

// A number fits in this many bytes.
pub spec fn is_word(value: u64, size: Int) -> Bool {
  opaque

  claim if result { 1 <= size <= 8 }

  1 <= size <= 8 and value < 1 << (8 * size)
}

pub spec fn byte_of(word: u64, position: Int) -> u8 {
  opaque

  word.le_bytes().get(position) else 0
}

proof fn splices_word(word: u64, value: u64, size: Int) {
  require is_word(value, size)

  spec spliced = (word & ~(u64.max_value() >> (64 - 8 * size))) | value

  claim every i in 0..8 {
    byte_of(spliced, i) == if i < size { byte_of(value, i) } else { byte_of(word, i) }
  }

  claim every i in size..8 { byte_of(value, i) == 0 }
}
