// Pages of zeros that have had only a few small stores. Such a page keeps just the lines that were
// stored to, so it doesn't take a frame, or the time to clear one.

const line_size = 32
const max_lines = 8

// A frame is quicker to reach, so a page that keeps being stored to gets one.
const max_stores = 32

type LineCount = u8 where it <= max_lines

pub type SparsePage {
  line_count: LineCount = 0,
  store_count: u8 = 0,
  line_numbers: [u16; max_lines] = [0; max_lines],

  // The padding lets a word at the end of the last line be moved as eight bytes.
  bytes: [u8; max_lines * line_size + 7] = [0; max_lines * line_size + 7],
}

pub fn SparsePage.new() -> SparsePage { SparsePage {} }

// Makes the whole page zeros again.
pub inline fn SparsePage.reset(edit self) { (@line_count, @store_count) = (0, 0) }

pub inline fn is_in_one_line(offset: Int, size: Size) -> Bool {
  within_line(offset) + size <= line_size
}

// Returns a number whose low bytes are those from an offset, as far as the end of its line.
pub inline fn SparsePage.load_word(self, offset: Size) -> u64 {
  start = @find_line(offset) else return 0
  @bytes.load_le64(start + within_line(offset))
}

// Like `store`, for a number of up to eight bytes that lies in one line.
pub inline fn SparsePage.store_word(edit self, offset: Size, size: Size, value: u64) -> Bool {
  if not @count_store() { return false }
  start = @find_line(offset) else {
    added = @add_line(offset) else return false
    @bytes.store_le64(added + within_line(offset), value)
    return true
  }

  at = start + within_line(offset)
  kept = @bytes.load_le64(at) & ~(u64.max_value() >> (64 - 8 * size))
  @bytes.store_le64(at, kept | value)
  true
}

// Returns false if the page needs a frame instead. It may then have stored some of the bytes.
pub fn SparsePage.store(edit self, offset: Size, bytes: [u8]) -> Bool {
  if not @count_store() { return false }
  var done = 0
  while done < bytes.size {
    start = (@find_line(offset + done) else @add_line(offset + done)) else return false
    skipped = within_line(offset + done)
    piece = bytes[done..].first_items(line_size - skipped)
    @bytes[start + skipped..][..piece.size].copy_from(piece)
    done += piece.size
  }

  true
}

// Reads into a buffer that's all zeros.
pub fn SparsePage.read_over_zeros(self, offset: Size, edit buffer: [u8]) {
  for line in 0..Int(@line_count) {
    overlap = @overlap(line, offset, buffer.size) else continue
    buffer[overlap.in_range..][..overlap.size].copy_from(@bytes[overlap.in_bytes..][..overlap.size])
  }
}

pub fn SparsePage.clear(edit self, offset: Size, size: Size) {
  for line in 0..Int(@line_count) {
    overlap = @overlap(line, offset, size) else continue
    @bytes[overlap.in_bytes..][..overlap.size].fill(0)
  }
}

// What a line and a range of the page have in common, and where that starts in each.
data Overlap { in_bytes: Int, in_range: Int, size: Int }

inline fn SparsePage.overlap(self, line: Int, offset: Size, size: Size) -> Overlap? {
  line_start = Int(@line_numbers[line]) * line_size
  start = max(offset, line_start)
  end = min(offset + size, line_start + line_size)
  if start >= end { return none }
  Overlap {
    in_bytes: line * line_size + start - line_start,
    in_range: start - offset,
    size: end - start,
  }
}

inline fn SparsePage.count_store(edit self) -> Bool {
  if @store_count >= max_stores { return false }
  @store_count += 1
  true
}

// Where the line that holds an offset starts in `bytes`.
inline fn SparsePage.find_line(self, offset: Size) -> Int? {
  for line in 0..Int(@line_count) {
    if @line_numbers[line] == offset / line_size { return line * line_size }
  }

  none
}

inline fn SparsePage.add_line(edit self, offset: Size) -> Int? {
  line = @line_count
  if line == max_lines { return none }
  @line_count = line + 1
  @line_numbers[line] = u16(offset / line_size)
  start = Int(line) * line_size
  @bytes[start..start + line_size].fill(0)
  start
}

inline fn within_line(offset: Int) -> Int { offset & (line_size - 1) }
