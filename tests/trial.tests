// Draws random calls, and makes each on both the package and the plain machine.

import random
import smallpages { FileId, FileMode, Memory, Placement, Protection, Source, read_write }
import ./expected_paths { check_fast_paths, check_report, check_straight_through }
import ./pair { Pair }

// There are few pages, so that calls often meet.
pub const page_count = 16
const file_page_count = 10

// The first two files are writable, and the third is sealed.
pub data Trial { pair: Pair, files: List<FileId> = [], rng: random.Rng }

pub fn Trial.new(seed: u64) -> Trial {
  var trial = Trial { pair: Pair { memory: Memory.new(page_count * 4096) }, rng: random.new(seed) }
  for mode in [FileMode.writable, :writable, :sealed] { trial.files.push(trial.add_file(mode)) }
  trial
}

pub fn Trial.check(self) {
  @pair.compare_pages(0, page_count * 4096)
  check_fast_paths(@pair)
  check_straight_through(@pair)
  check_report(@pair)
}

pub fn Trial.step(edit self) {
  match @rng.below(21) {
    0..=3 => @map()
    4 => @unmap()
    5..=6 => @protect()
    7 => @read()
    8 => @resize_file()
    9 => @write_file()
    10 => @read_file()
    11..=13 => @store_and_load_word(@random_range(page_count).0)
    14 => @pair.compare_words(@random_range(page_count).0)
    15 => @map_anywhere()
    16..=17 => @remap()
    else => @write()
  }
}

fn Trial.map(edit self) {
  (first, count) = @random_pages()
  @map_from(@random_source(first), first, count)
}

// Maps a few pages of the sealed file, which mostly line up with their neighbors.
pub fn Trial.map_sealed_pages(edit self) {
  first = @rng.below(page_count)
  count = 1 + @rng.below(min(4, page_count - first))
  index = if @rng.chance(0.85) { first % 12 } else { @rng.below(file_page_count) }
  @map_from(:private(@files[2], index * 4096), first, count)
}

pub fn Trial.map_aligned(edit self) {
  (first, count) = @random_pages()
  (file, offset) = (@random_file(), (first % 4 + 4 * @rng.below(2)) * 4096)
  source: Source = if @rng.chance(0.7) { :shared(file, offset) } else { :private(file, offset) }
  @map_from(source, first, count)
}

pub fn Trial.map_from(edit self, source: Source, first: Int, count: Int) {
  protection = @random_protection()
  name = "mapping {@rng.next()}"
  size = count * 4096 - @rng.below(4096)
  _ = @pair.map_at(first * 4096, size, protection, source, name)
}

pub fn Trial.map_anywhere(edit self) {
  (count, source, protection) = (1 + @rng.below(6), @random_source(0), @random_protection())
  name = "mapping {@rng.next()}"
  _ = @pair.map(count * 4096 - @rng.below(4096), protection, source, name)
}

pub fn Trial.unmap(edit self) {
  (first, count) = @random_pages()
  @pair.unmap(first * 4096, count * 4096 - @rng.below(4096))
}

pub fn Trial.remap(edit self) {
  (first, count) = @mostly_mapped_pages()
  new_count = if @rng.chance(0.3) { count } else { 1 + @rng.below(8) }
  (size, new_size) = (count * 4096 - @rng.below(4096), new_count * 4096 - @rng.below(4096))
  @pair.remap(first * 4096, size, new_size, @random_placement(first))
}

pub fn Trial.protect(edit self) {
  (first, count) = @random_pages()
  _ = @pair.protect(first * 4096, count * 4096, @random_protection())
}

fn Trial.read(edit self) {
  (address, size) = @random_range(page_count)
  @pair.compare_read(address, size, :load)
  @pair.compare_read(address, size, :fetch)
}

fn Trial.write(edit self) {
  (address, size) = @random_range(page_count)
  @pair.write(address, @rng.bytes(size))
}

pub fn Trial.store_and_load_word(edit self, address: Int) {
  (size, word) = (1 << @rng.below(4), @rng.next())
  @pair.store(address, size, word)
  @pair.compare_words(address)
}

fn Trial.add_file(edit self, mode: FileMode) -> FileId {
  @pair.add_file(@rng.bytes(file_page_count * 4096 - @rng.below(10_000)), mode)
}

pub fn Trial.close_file(edit self) { @pair.close_file(@files[@rng.below(3)]) }

pub fn Trial.replace_closed_files(edit self) {
  for at, file in copy @files {
    mode: FileMode = if @pair.machine.files[file].is_sealed { :sealed } else { :writable }
    if @pair.machine.files[file].is_closed { @files[at] = @add_file(mode) }
  }
}

fn Trial.resize_file(edit self) {
  size = max(@random_range(file_page_count).0, @random_range(file_page_count).0)
  _ = @pair.resize_file(@random_file(), size)
}

// Cuts each writable file to nothing, and grows it again.
pub fn Trial.make_holes(edit self) {
  for file in [@files[0], @files[1]] {
    for size in [0, file_page_count * 4096 - @rng.below(20_000)] {
      expect @pair.resize_file(file, size) is none
    }
  }
}

fn Trial.write_file(edit self) {
  (offset, size) = @random_range(file_page_count)
  bytes = @rng.bytes(size)
  @pair.write_file(@random_file(), offset, bytes)
}

fn Trial.read_file(edit self) {
  file = @random_file()
  (offset, _) = @random_range(file_page_count)
  @compare_file(file, offset)
}

pub fn Trial.compare_file(self, file: FileId, offset: Size) {
  @pair.compare_file(file, offset, file_page_count * 4096)
}

// Most calls use the first file, so that its mappings often overlap.
fn Trial.random_file(edit self) -> FileId {
  @files[if @rng.chance(0.6) { 0 } else { @rng.below(3) }]
}

// More than half of the file mappings are aligned.
fn Trial.random_source(edit self, first: Int) -> Source {
  index = if @rng.chance(0.5) { first % 4 + 4 * @rng.below(2) } else { @rng.below(8) }
  match @rng.below(6) {
    0 => :zeros
    1 | 2 => :private(@random_file(), index * 4096)
    else => :shared(@random_file(), index * 4096)
  }
}

// Returns a first page and a count. Half of the runs are one whole host page.
pub fn Trial.random_pages(edit self) -> (Int, Int) {
  if @rng.chance(0.5) { return (@rng.below(page_count / 4) * 4, 4) }
  first = @rng.below(page_count)
  (first, 1 + @rng.below(min(7, page_count - first)))
}

// Like `random_pages`, but it tries a few times for a run that's all mapped.
fn Trial.mostly_mapped_pages(edit self) -> (Int, Int) {
  for _ in 0..5 {
    (first, count) = @random_pages()
    if @pair.machine.has_all(first, count) { return (first, count) }
  }

  @random_pages()
}

// More than half of the moves to a given address are by a multiple of 16 KiB.
fn Trial.random_placement(edit self, first: Int) -> Placement {
  match @rng.below(4) {
    0 => :in_place
    1 => :anywhere
    2 => :at(@rng.below(page_count) * 4096)
    else => :at((@rng.below(page_count / 4) * 4 + first % 4) * 4096)
  }
}

fn Trial.random_protection(edit self) -> Protection {
  if @rng.chance(0.6) { return read_write }
  Protection {
    can_load: @rng.chance(0.7),
    can_store: @rng.chance(0.3),
    can_fetch: @rng.chance(0.5),
  }
}

// Returns a start and a size. Most ranges are short, and near the edge of a page.
pub fn Trial.random_range(edit self, pages: Int) -> (Size, Size) {
  near_edge = max(0, @rng.below(pages + 1) * 4096 - 8 + @rng.below(12))
  start = if @rng.chance(0.7) { near_edge } else { @rng.below(pages * 4096) }
  (start, @rng.below(if @rng.chance(0.9) { 10 } else { 10_000 }))
}
