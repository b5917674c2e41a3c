import random

// A little more than a page can hold, so that stores often meet, and sometimes don't fit.
const span = 12 * line_size

test "a sparse page holds what a plain one would, until it asks for a frame" (seed: u64) {
  var rng = random.new(seed), page = SparsePage.new(), plain = [u8(0); span]
  for _ in 0..60 {
    size = 1 + rng.below(if rng.chance(0.8) { 8 } else { 100 })
    offset = rng.below(span - size + 1)
    bytes = rng.bytes(size)
    plain[offset..][..size].copy_from(bytes)
    fits = if size <= 8 and is_in_one_line(offset, size) {
      page.store_word(offset, size, bytes.load_le64_padded())
    } else {
      page.store(offset, bytes)
    }

    if not fits {
      page.reset()
      plain.fill(0)
    } else if rng.chance(0.2) {
      cleared = rng.below(span - size + 1)
      page.clear(cleared, size)
      plain[cleared..][..size].fill(0)
    }

    var seen = [u8(0); span]
    cut = rng.below(span)
    page.read_over_zeros(0, edit seen[..cut])
    page.read_over_zeros(cut, edit seen[cut..])
    expect seen == plain and u8.wrap(page.load_word(cut)) == plain[cut]
  }
}
