// Makes each call on both the package and the plain machine, and expects the same outcome.

import smallpages {
  Access, Fault, FileId, FileMode, Memory, Placement, Protection, Refusal, Source,
}
import ./expected_addresses { check_choice, fitting_starts, remap_refusal, remap_starts }
import ./helpers { failure_of }
import ./machine { Machine }

pub data Pair {
  memory: Memory,
  machine: Machine = Machine {},

  // The host pages that have had a store since they were last empty, or mapped over in one call.
  // A host page counts too once it has received a private page from one of them.
  stored_to: Set<Int> = Set(),
}

pub fn Pair.page_count(self) -> Int { @memory.size / 4096 }

pub fn Pair.map_at(
  edit self,
  address: Int,
  size: Int,
  protection: Protection,
  source: Source,
  name: Str = "unnamed",
) -> Refusal? {
  (first, count) = (address / 4096, size.ceil_div(4096))
  refusal = failure_of(() => @memory.map_at(address, size, protection, source, name))
  expect refusal == @machine.map(first, count, protection, source, name)
  if refusal is none { @forget_stores_within(first, count) }
  refusal
}

// The package chooses the address, so this checks its choice, and then maps the same pages.
pub fn Pair.map(
  edit self,
  size: Int,
  protection: Protection,
  source: Source,
  name: Str = "unnamed",
) -> Int? {
  count = size.ceil_div(4096)
  address = @memory.map(size, protection, source, name) catch refusal {
    match fitting_starts(self, count).first() {
      some(first) => expect refusal == @machine.map(first, count, protection, source, name)
      none => expect refusal == if @machine.is_closed(source) { :closed_file } else { :no_room }
    }

    return none
  }

  expect address % 4096 == 0
  check_choice(self, address / 4096, count, source)
  expect @machine.map(address / 4096, count, protection, source, name) is none
  address
}

pub fn Pair.unmap(edit self, address: Int, size: Int) {
  @memory.unmap(address, size)
  @machine.unmap(address / 4096, size.ceil_div(4096))
  @forget_stores_to_empty_pages()
}

pub fn Pair.protect(edit self, address: Int, size: Int, protection: Protection) -> Refusal? {
  refusal = failure_of(() => @memory.protect(address, size, protection))
  expect refusal == @machine.protect(address / 4096, size.ceil_div(4096), protection)
  refusal
}

pub fn Pair.remap(edit self, address: Int, size: Int, new_size: Int, placement: Placement) {
  (first, count, new_count) = (address / 4096, size.ceil_div(4096), new_size.ceil_div(4096))
  expected = remap_refusal(self, first, count, new_count, placement)
  new_address = @memory.remap(address, size, new_size, placement) catch refusal {
    expect refusal == expected
    return
  }

  expect expected is none and new_address % 4096 == 0
  expect remap_starts(self, first, count, new_count, placement).has(new_address / 4096)
  @remap_machine(first, count, new_address / 4096, new_count)
}

pub fn Pair.write(edit self, address: Int, bytes: [u8]) {
  expect failure_of(() => @memory.write(address, bytes)) == @write_to_machine(address, bytes)
}

// Stores the low 1, 2, 4 or 8 bytes of a word.
pub fn Pair.store(edit self, address: Int, size: Size, word: u64) {
  fault = failure_of(() => match size {
    1 => @memory.store8(address, u8.wrap(word))
    2 => @memory.store16(address, u16.wrap(word))
    4 => @memory.store32(address, u32.wrap(word))
    else => @memory.store64(address, word)
  })

  expect fault == @write_to_machine(address, word.le_bytes()[..size])
}

pub fn Pair.add_file(edit self, contents: [u8], mode: FileMode) -> FileId {
  file = @memory.add_file(contents, mode)
  @machine.add_file(file, contents, mode is :sealed)
  file
}

pub fn Pair.close_file(edit self, file: FileId) {
  expect failure_of(() => @memory.close_file(file)) == @machine.close_file(file)
}

pub fn Pair.resize_file(edit self, file: FileId, size: Int) -> Refusal? {
  refusal = failure_of(() => @memory.resize_file(file, size))
  expect refusal == @machine.refusal_to_change(file)
  if refusal is none { @machine.resize_file(file, size) }
  refusal
}

pub fn Pair.write_file(edit self, file: FileId, offset: Int, bytes: [u8]) {
  refusal = failure_of(() => @memory.write_file(file, offset, bytes))
  expect refusal == @machine.refusal_to_change(file)
  if refusal is none { @machine.write_file(file, offset, bytes) }
}

pub fn Pair.compare_file(self, file: FileId, offset: Size, max_size: Size) {
  var buffer = List.filled(max_size, u8(0))
  expected = @machine.files[file]
  if expected.is_closed {
    expect @memory.read_file(file, offset, edit buffer) fails :closed_file
    expect @memory.file_size(file) fails :closed_file
    return
  }

  size = @memory.read_file(file, offset, edit buffer)
  expect @memory.file_size(file) == expected.size
  expect buffer[..size]
    == expected.bytes[min(offset, expected.size)..expected.size].first_items(buffer.size)
}

pub fn Pair.compare_pages(self, start: Int, size: Int) {
  for address in start..start + size by 4096 {
    @compare_read(address, 4096, :load)
    @compare_read(address, 4096, :fetch)
    @compare_words(address)
  }
}

pub fn Pair.compare_words(self, address: Int) {
  for size in [1, 2, 4, 8] {
    var word: u64 = 0
    fault = failure_of(() => {
      word = match size {
        1 => @memory.load8(address)
        2 => @memory.load16(address)
        4 => @memory.load32(address)
        else => @memory.load64(address)
      }
    })

    expect fault == @machine.fault(address, size, :load)
    if fault is none {
      expect word == @machine.read(address, size).load_le64_padded()
    }
  }
}

pub fn Pair.compare_read(self, address: Int, size: Size, access: Access) {
  var buffer = List.filled(size, u8(0xee))
  fault = failure_of(() => {
    if access is :fetch {
      @memory.fetch(address, edit buffer)
    } else {
      @memory.read(address, edit buffer)
    }
  })

  expect fault == @machine.fault(address, size, access)
  if fault is not none {
    expect buffer == List.filled(size, u8(0xee))
  } else if address % 4096 == 0 and size == 4096 {
    expect buffer == @machine.page_bytes(address / 4096)
  } else {
    expect buffer == @machine.read(address, size)
  }
}

// A store counts for each host page that it reaches before any fault.
fn Pair.write_to_machine(edit self, address: Int, bytes: [u8]) -> Fault? {
  fault = @machine.write(address, bytes)
  for at in address..(fault?.address else (address + bytes.size)) { @stored_to.add(at / 16384) }
  fault
}

fn Pair.remap_machine(edit self, first: Int, count: Int, new_first: Int, new_count: Int) {
  with_stores = List.filled_by(min(count, new_count), i => i).filter(i => {
    @stored_to.has((first + i) / 4) and @machine.pages[first + i].origin?.is_shared != true
  })

  @machine.remap(first, count, new_first, new_count)
  @forget_stores_to_empty_pages()
  if new_first != first {
    @forget_stores_within(new_first, new_count)
    for i in with_stores { @stored_to.add((new_first + i) / 4) }
  }
}

fn Pair.forget_stores_to_empty_pages(edit self) {
  @stored_to.retain(
    host_page => [0, 1, 2, 3].any(place => @machine.pages.has(host_page * 4 + place))
  )
}

// For the host pages that one call has wholly mapped over.
fn Pair.forget_stores_within(edit self, first: Int, count: Int) {
  @stored_to.retain(host_page => not first <= host_page * 4 <= first + count - 4)
}
