// Makes the same random calls on the package and on a plain small-page machine.

import random
import smallpages {
  Access, Fault, FileId, Loss, Memory, Placement, Protection, Refusal, Source, read_write,
}
import ./helpers { failure_of }
import ./machine { Machine, Origin }

// There are few pages, so that calls often meet.
const page_count = 16
const file_page_count = 10

type Trial {
  memory: Memory,
  machine: Machine = Machine {},
  files: List<FileId> = [],
  rng: random.Rng,

  // The host pages that have had a store since they were last empty, or mapped over in one call.
  // A host page counts too once it has received a private page from one of them.
  stored_to: Set<Int> = Set(),
}

test "the program sees the bytes and faults of a small-page machine" (seed: u64) {
  set_time_limit(120s)
  var trial = Trial.new(seed)
  for _ in 0..150 {
    trial.step()
    trial.check()
  }
}

test "a sealed file goes straight through however its pages were mapped" (seed: u64) {
  set_time_limit(120s)
  var trial = Trial.new(seed)
  for _ in 0..100 {
    if trial.rng.chance(0.6) { trial.map_sealed_pages() } else { trial.step() }
    trial.check()
  }
}

test "a mapping that's left to find its own address goes where there's room" (seed: u64) {
  set_time_limit(120s)
  var trial = Trial.new(seed)
  for _ in 0..60 {
    match trial.rng.below(3) {
      0 => trial.map_anywhere()
      1 => trial.unmap()
      else => trial.step()
    }

    trial.check()
  }
}

// Few host pages in the other runs are all zeros.
test "zeros that have had only a few stores keep their bytes and their protections" (seed: u64) {
  set_time_limit(120s)
  var trial = Trial.new(seed)
  for _ in 0..30 {
    (first, count) = trial.random_pages()
    trial.map_from(:zeros, first, count)
    addresses = List.filled_by(4, _ => trial.random_range(page_count).0)
    for address in addresses { trial.store_and_load_word(address) }
    if trial.rng.chance(0.7) { trial.protect() } else { trial.unmap() }
    for address in addresses { trial.compare_words(address) }
    trial.check()
  }
}

test "a sealed file that's often mapped awkwardly keeps its bytes, whatever happens between" (
  seed: u64,
) {
  set_time_limit(120s)
  var trial = Trial.new(seed)
  for _ in 0..60 {
    (first, count) = trial.random_pages()
    trial.map_from(
      :private(trial.files[2], (first % 4 + 1 + trial.rng.below(2)) * 4096),
      first,
      count,
    )
    trial.step()
    trial.check()
  }
}

// The files in the other runs start full, and seldom get a hole.
test "holes read as zeros, and every mapping that follows one sees its first write" (seed: u64) {
  set_time_limit(120s)
  var trial = Trial.new(seed)
  for _ in 0..12 {
    trial.make_holes()
    for _ in 0..3 { trial.map_aligned() }
    for _ in 0..6 {
      trial.step()
      trial.check()
    }
  }
}

test "remapped pages show the bytes and faults of a small-page machine, then and later" (
  seed: u64,
) {
  set_time_limit(120s)
  var trial = Trial.new(seed)
  for _ in 0..150 {
    match trial.rng.below(40) {
      0 => trial.make_holes()
      1..=3 => trial.map_sealed_pages()
      4..=19 => trial.remap()
      else => trial.step()
    }

    trial.check()
  }
}

test "closing files and adding others disturbs no page and no other file" (seed: u64) {
  set_time_limit(120s)
  var trial = Trial.new(seed)
  for _ in 0..150 {
    match trial.rng.below(20) {
      0..=1 => trial.close_file()
      2..=4 => trial.replace_closed_files()
      5..=7 => trial.map_sealed_pages()
      8..=9 => trial.unmap()
      else => trial.step()
    }

    trial.check()
  }

  for file, _ in trial.machine.files { trial.compare_file(file, 0) }
}

fn Trial.new(seed: u64) -> Trial {
  var trial = Trial { memory: Memory.new(page_count * 4096), rng: random.new(seed) }
  for is_sealed in [false, false, true] { trial.files.push(trial.add_file(is_sealed)) }
  trial
}

fn Trial.check(self) {
  @compare_pages()
  @check_fast_paths()
  @check_straight_through()
  @check_report()
}

fn Trial.step(edit self) {
  match @rng.below(21) {
    0..=3 => @map()
    4 => @unmap()
    5..=6 => @protect()
    7 => @read()
    8 => @resize_file()
    9 => @write_file()
    10 => @read_file()
    11..=13 => @store_and_load_word(@random_range(page_count).0)
    14 => @compare_words(@random_range(page_count).0)
    15 => @map_anywhere()
    16..=17 => @remap()
    else => @write()
  }
}

fn Trial.map(edit self) {
  (first, count) = @random_pages()
  @map_from(@random_source(first), first, count)
}

// Maps a few pages of the sealed file, which mostly line up with their neighbors.
fn Trial.map_sealed_pages(edit self) {
  first = @rng.below(page_count)
  count = 1 + @rng.below(min(4, page_count - first))
  index = if @rng.chance(0.85) { first % 12 } else { @rng.below(file_page_count) }
  @map_from(:private(@files[2], index * 4096), first, count)
}

fn Trial.map_aligned(edit self) {
  (first, count) = @random_pages()
  (file, offset) = (@random_file(), (first % 4 + 4 * @rng.below(2)) * 4096)
  source: Source = if @rng.chance(0.7) { :shared(file, offset) } else { :private(file, offset) }
  @map_from(source, first, count)
}

fn Trial.map_from(edit self, source: Source, first: Int, count: Int) {
  protection = @random_protection()
  name = "mapping {@rng.next()}"
  size = count * 4096 - @rng.below(4096)
  refusal = failure_of(() => @memory.map_at(first * 4096, size, protection, source, name))
  expect refusal == @machine.map(first, count, protection, source, name)
  if refusal is none {
    @stored_to.retain(host_page => not first <= host_page * 4 <= first + count - 4)
  }
}

// The package chooses the address, so this checks its choice, and then maps the same pages.
fn Trial.map_anywhere(edit self) {
  (count, source, protection) = (1 + @rng.below(6), @random_source(0), @random_protection())
  name = "mapping {@rng.next()}"
  place = match source {
    :zeros => 0
    :private(_, offset) | :shared(_, offset) => offset / 4096 % 4
  }

  fitting = List.filled_by(page_count, page => page).filter(page => @is_free(page, page + count))
  ideal =
    fitting.filter(page => page % 4 == place and @is_free(page - place, (page + count).round_up(4)))

  address = @memory.map(count * 4096 - @rng.below(4096), protection, source, name) catch refusal {
    match fitting.first() {
      some(first) => expect refusal == @machine.map(first, count, protection, source, name)
      none => expect refusal == if @machine.is_closed(source) { :closed_file } else { :no_room }
    }

    return
  }

  expect address % 4096 == 0 and fitting.has(address / 4096)
  expect ideal.is_empty() or ideal.has(address / 4096)
  if source is not :zeros and fitting.any(page => page % 4 == place) {
    expect address / 4096 % 4 == place
  }

  expect @machine.map(address / 4096, count, protection, source, name) is none
}

// Whether `map` may use all of these pages.
fn Trial.is_free(self, first: Int, end: Int) -> Bool {
  first > 0 and end <= page_count and not @machine.pages.any((page, _) => first <= page < end)
}

fn Trial.unmap(edit self) {
  (first, count) = @random_pages()
  @memory.unmap(first * 4096, count * 4096 - @rng.below(4096))
  @machine.unmap(first, count)
  @forget_stores_to_empty_pages()
}

fn Trial.forget_stores_to_empty_pages(edit self) {
  @stored_to.retain(
    host_page => [0, 1, 2, 3].any(place => @machine.pages.has(host_page * 4 + place))
  )
}

fn Trial.remap(edit self) {
  (first, count) = @mostly_mapped_pages()
  new_count = if @rng.chance(0.3) { count } else { 1 + @rng.below(8) }
  (size, new_size) = (count * 4096 - @rng.below(4096), new_count * 4096 - @rng.below(4096))
  placement = @random_placement(first)
  expected = @remap_refusal(first, count, new_count, placement)
  address = @memory.remap(first * 4096, size, new_size, placement) catch refusal {
    expect refusal == expected
    return
  }

  expect expected is none and address % 4096 == 0
  expect @allowed_starts(first, count, new_count, placement).has(address / 4096)
  @remap_machine(first, count, address / 4096, new_count)
}

fn Trial.remap_refusal(
  self,
  first: Int,
  count: Int,
  new_count: Int,
  placement: Placement,
) -> Refusal? {
  if placement is :at(address) {
    if address / 4096 + new_count > page_count { return :out_of_range }
    if first - new_count < address / 4096 < first + count { return :overlapping }
  }

  if not @machine.has_all(first, count) { return :not_mapped }
  if @allowed_starts(first, count, new_count, placement).is_empty() { :no_room } else { none }
}

// The pages at which a remapped range may start.
fn Trial.allowed_starts(
  self,
  first: Int,
  count: Int,
  new_count: Int,
  placement: Placement,
) -> List<Int> {
  if placement is :at(address) { return [address / 4096] }
  if new_count <= count or @is_free(first + count, first + new_count) { return [first] }
  if placement is :in_place { return [] }

  fitting =
    List.filled_by(page_count, page => page).filter(page => @is_free(page, page + new_count))
  in_file = @machine.pages[first].origin.map(origin => origin.offset / 4096)
  lined_up = fitting.filter(page => page % 4 == (in_file else first) % 4)
  is_roomy = fitting.any(page => @is_free(page, page + new_count + 3))
  if is_roomy or (in_file is not none and not lined_up.is_empty()) { lined_up } else { fitting }
}

fn Trial.remap_machine(edit self, first: Int, count: Int, new_first: Int, new_count: Int) {
  with_stores = List.filled_by(min(count, new_count), i => i).filter(i => {
    @stored_to.has((first + i) / 4) and @machine.pages[first + i].origin?.is_shared != true
  })

  @machine.remap(first, count, new_first, new_count)
  @forget_stores_to_empty_pages()
  if new_first != first {
    @stored_to.retain(host_page => not new_first <= host_page * 4 <= new_first + new_count - 4)
    for i in with_stores { @stored_to.add((new_first + i) / 4) }
  }
}

fn Trial.protect(edit self) {
  (first, count) = @random_pages()
  protection = @random_protection()
  refusal = failure_of(() => @memory.protect(first * 4096, count * 4096, protection))
  expect refusal == @machine.protect(first, count, protection)
}

fn Trial.read(edit self) {
  (address, size) = @random_range(page_count)
  @compare_read(address, size, :load)
  @compare_read(address, size, :fetch)
}

fn Trial.write(edit self) {
  (address, size) = @random_range(page_count)
  bytes = @rng.bytes(size)
  expect failure_of(() => @memory.write(address, bytes)) == @write_to_machine(address, bytes)
}

// A store counts for each host page that it reaches before any fault.
fn Trial.write_to_machine(edit self, address: Int, bytes: [u8]) -> Fault? {
  fault = @machine.write(address, bytes)
  for at in address..(fault?.address else (address + bytes.size)) { @stored_to.add(at / 16384) }
  fault
}

fn Trial.store_and_load_word(edit self, address: Int) {
  (size, word) = (1 << @rng.below(4), @rng.next())
  fault = failure_of(() => match size {
    1 => @memory.store8(address, u8.wrap(word))
    2 => @memory.store16(address, u16.wrap(word))
    4 => @memory.store32(address, u32.wrap(word))
    else => @memory.store64(address, word)
  })

  expect fault == @write_to_machine(address, word.le_bytes()[..size])
  @compare_words(address)
}

fn Trial.compare_words(self, address: Int) {
  for size in [1, 2, 4, 8] {
    var word: u64 = 0
    fault = failure_of(() => {
      word = match size {
        1 => @memory.load8(address)
        2 => @memory.load16(address)
        4 => @memory.load32(address)
        else => @memory.load64(address)
      }
    })

    expect fault == @machine.fault(address, size, :load)
    if fault is none {
      expect word == @machine.read(address, size).load_le64_padded()
    }
  }
}

fn Trial.add_file(edit self, is_sealed: Bool) -> FileId {
  contents = @rng.bytes(file_page_count * 4096 - @rng.below(10_000))
  file = @memory.add_file(contents, if is_sealed { :sealed } else { :writable })
  @machine.add_file(file, contents, is_sealed)
  file
}

fn Trial.close_file(edit self) {
  file = @files[@rng.below(3)]
  expect failure_of(() => @memory.close_file(file)) == @machine.close_file(file)
}

fn Trial.replace_closed_files(edit self) {
  for at, file in copy @files {
    if @machine.files[file].is_closed { @files[at] = @add_file(@machine.files[file].is_sealed) }
  }
}

fn Trial.resize_file(edit self) {
  size = max(@random_range(file_page_count).0, @random_range(file_page_count).0)
  file = @random_file()
  refusal = failure_of(() => @memory.resize_file(file, size))
  expect refusal == @machine.refusal_to_change(file)
  if refusal is none { @machine.resize_file(file, size) }
}

// Cuts each writable file to nothing, and grows it again.
fn Trial.make_holes(edit self) {
  for file in [@files[0], @files[1]] {
    for size in [0, file_page_count * 4096 - @rng.below(20_000)] {
      @memory.resize_file(file, size)
      @machine.resize_file(file, size)
    }
  }
}

fn Trial.write_file(edit self) {
  (offset, size) = @random_range(file_page_count)
  bytes = @rng.bytes(size)
  file = @random_file()
  refusal = failure_of(() => @memory.write_file(file, offset, bytes))
  expect refusal == @machine.refusal_to_change(file)
  if refusal is none { @machine.write_file(file, offset, bytes) }
}

fn Trial.read_file(edit self) {
  file = @random_file()
  (offset, _) = @random_range(file_page_count)
  @compare_file(file, offset)
}

fn Trial.compare_file(self, file: FileId, offset: Size) {
  var buffer = List.filled(file_page_count * 4096, u8(0))
  expected = @machine.files[file]
  if expected.is_closed {
    expect @memory.read_file(file, offset, edit buffer) fails :closed_file
    expect @memory.file_size(file) fails :closed_file
    return
  }

  size = @memory.read_file(file, offset, edit buffer)
  expect @memory.file_size(file) == expected.size
  expect buffer[..size]
    == expected.bytes[min(offset, expected.size)..expected.size].first_items(buffer.size)
}

fn Trial.compare_pages(self) {
  for page in 0..page_count {
    @compare_read(page * 4096, 4096, :load)
    @compare_read(page * 4096, 4096, :fetch)
    @compare_words(page * 4096)
  }
}

fn Trial.compare_read(self, address: Int, size: Size, access: Access) {
  var buffer = List.filled(size, u8(0xee))
  fault = failure_of(() => {
    if access is :fetch {
      @memory.fetch(address, edit buffer)
    } else {
      @memory.read(address, edit buffer)
    }
  })

  expect fault == @machine.fault(address, size, access)
  if fault is not none {
    expect buffer == List.filled(size, u8(0xee))
  } else if address % 4096 == 0 and size == 4096 {
    expect buffer == @machine.page_bytes(address / 4096)
  } else {
    expect buffer == @machine.read(address, size)
  }
}

// A host page is fast only if none of its parts would fault, and always if it's also uniform.
fn Trial.check_fast_paths(self) {
  for first in 0..page_count by 4 {
    for access in Access.all {
      all_parts_allow = @machine.fault(first * 4096, 4 * 4096, access) is none
      is_fast = @memory.is_fast(first * 4096, access)
      if is_fast { expect all_parts_allow }
      if all_parts_allow and @is_uniform(first, access) { expect is_fast }
      if all_parts_allow and @aligned_origin(first) is some(origin) and origin.is_shared {
        expect @memory.is_straight_through(first * 4096)
      }
    }
  }
}

// A host page goes straight through just if all its parts that have bytes line up with one block of
// a file, and are all shared or all private. A private one needn't, once it has been stored to.
fn Trial.check_straight_through(self) {
  for first in 0..page_count by 4 {
    places = [0, 1, 2, 3].filter(place => @has_bytes(first + place))
    starts = places.map(place => {
      @machine.pages[first + place].origin.map(origin => Origin {
        ..origin,
        offset: origin.offset - place * 4096,
      })
    })

    straight = [0, 1, 2, 3].filter(place => @memory.is_straight_through((first + place) * 4096))
    if starts.first() is some(some(start))
        and start.offset % 16384 == 0
        and starts.all(other => other == start) {
      may_be_a_copy = not start.is_shared and @stored_to.has(first / 4)
      expect straight == places or (may_be_a_copy and straight.is_empty())
    } else {
      expect straight.is_empty()
    }
  }
}

fn Trial.has_bytes(self, number: Int) -> Bool {
  page = @machine.pages.get(number) else return false
  origin = page.origin else return true
  origin.offset < @machine.files[origin.file].size
}

// The report names exactly the accesses that are allowed, and yet aren't fast.
fn Trial.check_report(self) {
  var expected = Set<(Text, Int, Access)>(), reported = Set<(Text, Int, Access)>()
  for number, page in @machine.pages {
    for access in Access.all {
      if @is_checked(number, access) { expected.add((page.name, page.mapped_at, access)) }
    }
  }

  losses = @memory.report().losses
  for loss in losses {
    for access in loss.accesses { reported.add((loss.name, loss.mapped_at, access)) }
  }

  expect reported == expected
  expect losses.map(loss => loss.first_checked).is_sorted()
  for loss in losses {
    @check_loss(
      loss,
      losses.filter(other => other.name == loss.name and other.mapped_at == loss.mapped_at),
    )
  }
}

// A page may be counted under several reasons, so a count is only exact if its mapping has just
// one.
fn Trial.check_loss(self, loss: Loss, of_mapping: [Loss]) {
  checked = @machine.pages.keys().sorted().filter(number => {
    @machine.pages[number].name == loss.name
      and @machine.pages[number].mapped_at == loss.mapped_at
      and Access.all.any(access => @is_checked(number, access))
  })

  expect loss.accesses == Access.all.filter(access => loss.accesses.has(access))
  expect of_mapping[0].first_checked == checked[0] * 4096 and checked.has(loss.first_checked / 4096)
  expect 1 <= loss.page_count <= checked.size <= of_mapping.sum(other => other.page_count)

  first = loss.first_checked / 16384 * 4
  expect [0, 1, 2, 3].any(place => @gives_reason(first + place, loss))
  if loss.reason is :stale_copy {
    expect [0, 1, 2, 3].any(place => @has_fast_writer(first + place))
  }
}

// Whether some mapping stores without checks to the file's page that this one shows.
fn Trial.has_fast_writer(self, number: Int) -> Bool {
  shown = @machine.pages.get(number)?.origin else return false
  @machine.pages.any((other, page) => {
    page.origin == Origin { ..shown, is_shared: true } and @memory.is_fast(other * 4096, :store)
  })
}

fn Trial.is_checked(self, number: Int, access: Access) -> Bool {
  @machine.fault(number * 4096, 1, access) is none and not @memory.is_fast(number * 4096, access)
}

// Whether a small page is of the kind that a loss blames.
fn Trial.gives_reason(self, number: Int, loss: Loss) -> Bool {
  page = @machine.pages.get(number) else return loss.reason is :unmapped_neighbor
  is_copy = page.own is none and not @memory.is_straight_through(number * 4096)
  match loss.reason {
    :unmapped_neighbor => false
    :mixed_protections =>
      loss.accesses.any(access => @machine.fault(number * 4096, 1, access)?.cause == :protected)
    :end_of_file => not @has_bytes(number)
    :copy_on_write => page.own is none and page.origin?.is_shared == false
    :shared_copy => is_copy and page.origin?.is_shared == true
    :stale_copy => is_copy and page.origin is not none
  }
}

fn Trial.is_uniform(self, first: Int, access: Access) -> Bool {
  if @aligned_origin(first) is some(origin) and (origin.is_shared or access is not :store) {
    return true
  }

  [0, 1, 2, 3].all(place => {
    page = @machine.pages[first + place]
    page.own is not none
      or (page.origin is some(from) and not from.is_shared and @machine.files[from.file].is_sealed)
  })
}

// Where a fully mapped host page comes from, if it shows one whole block of a file.
fn Trial.aligned_origin(self, first: Int) -> Origin? {
  origin = try @machine.pages[first].origin
  is_one_run = [0, 1, 2, 3].all(place => {
    page = @machine.pages[first + place]
    page.own is none and page.origin == Origin { ..origin, offset: origin.offset + place * 4096 }
  })

  if is_one_run and origin.offset % 16384 == 0 { origin } else { none }
}

// Most calls use the first file, so that its mappings often overlap.
fn Trial.random_file(edit self) -> FileId {
  @files[if @rng.chance(0.6) { 0 } else { @rng.below(3) }]
}

// More than half of the file mappings are aligned.
fn Trial.random_source(edit self, first: Int) -> Source {
  index = if @rng.chance(0.5) { first % 4 + 4 * @rng.below(2) } else { @rng.below(8) }
  match @rng.below(6) {
    0 => :zeros
    1 | 2 => :private(@random_file(), index * 4096)
    else => :shared(@random_file(), index * 4096)
  }
}

// Returns a first page and a count. Half of the runs are one whole host page.
fn Trial.random_pages(edit self) -> (Int, Int) {
  if @rng.chance(0.5) { return (@rng.below(page_count / 4) * 4, 4) }
  first = @rng.below(page_count)
  (first, 1 + @rng.below(min(7, page_count - first)))
}

// Like `random_pages`, but it tries a few times for a run that's all mapped.
fn Trial.mostly_mapped_pages(edit self) -> (Int, Int) {
  for _ in 0..5 {
    (first, count) = @random_pages()
    if @machine.has_all(first, count) { return (first, count) }
  }

  @random_pages()
}

// More than half of the moves to a given address are by a multiple of 16 KiB.
fn Trial.random_placement(edit self, first: Int) -> Placement {
  match @rng.below(4) {
    0 => :in_place
    1 => :anywhere
    2 => :at(@rng.below(page_count) * 4096)
    else => :at((@rng.below(page_count / 4) * 4 + first % 4) * 4096)
  }
}

fn Trial.random_protection(edit self) -> Protection {
  if @rng.chance(0.6) { return read_write }
  Protection {
    can_load: @rng.chance(0.7),
    can_store: @rng.chance(0.3),
    can_fetch: @rng.chance(0.5),
  }
}

// Returns a start and a size. Most ranges are short, and near the edge of a page.
fn Trial.random_range(edit self, pages: Int) -> (Size, Size) {
  near_edge = max(0, @rng.below(pages + 1) * 4096 - 8 + @rng.below(12))
  start = if @rng.chance(0.7) { near_edge } else { @rng.below(pages * 4096) }
  (start, @rng.below(if @rng.chance(0.9) { 10 } else { 10_000 }))
}
