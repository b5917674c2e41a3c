// A call on a few pages should take about as long in a crowded address space as in a nearly empty
// one. This times every such call in every kind of crowd, and compares it with a crowd that's a
// thousand times smaller.

import smallpages { FileId, Memory, Source, host_page_size, read_only, read_write, small_page_size }
import ./support/checks { add_holes, best_time }

const few = 32
const many = 1000 * few
const calls_per_run = 1000

// Trees and cache misses cost a few times more. Going through the crowd costs far more.
const max_slowdown = 20

// The crowd is all below this, and the calls work above it.
const scratch = 1 << 30

type Crowd =
  | file_blocks
  | one_long_mapping
  | short_mappings
  | mappings_of_many_lengths
  | awkward_mappings
  | mappings_of_one_page
  | mappings_past_the_end
  | gaps
  | files
  | names

type Call =
  | grow_file
  | cut_file
  | write_to_hole
  | map_zeros
  | map_file
  | map_awkwardly
  | protect
  | remap_zeros
  | remap_file
  | first_store
  | add_file
  | close_file
  | read_and_write_file

// The calls all use this file, near its end.
data Space { memory: Memory, file: FileId }

fn main() -> u8 {
  var status: u8 = 0
  for crowd in Crowd.all {
    var small = Space.new(crowd, few), large = Space.new(crowd, many)
    for call in Call.all {
      usual = best_time(calls_per_run, () => small.make(call))
      crowded = best_time(calls_per_run, () => large.make(call))
      if crowded > usual * max_slowdown {
        Log.line("{call} takes {crowded} and not {usual}, among {crowd}")
        status = 1
      }
    }
  }

  status
}

fn Space.new(crowd: Crowd, count: Int) -> Space {
  var memory = Memory.new()
  size = (count + 32) * small_page_size
  file = add_holes(edit memory, size)
  for page in 0..count {
    at = page * small_page_size
    match crowd {
      :file_blocks => memory.write_file(file, at, "x")
      :one_long_mapping => if page == 0 { memory.map_at(0, 2 * size, read_write, :shared(file, 0)) }
      :short_mappings => memory.map_at(at, 1, read_write, :shared(file, at))
      :mappings_of_many_lengths =>
        memory.map_at(at, (1 + page % 20) * small_page_size, read_write, :private(file, at))
      :awkward_mappings => memory.map_at(at + small_page_size, 1, read_write, :shared(file, at))
      :mappings_of_one_page => memory.map_at(4 * at, 1, read_write, :shared(file, 0))
      :mappings_past_the_end => memory.map_at(at, 1, read_write, :shared(file, 2 * size + at))
      :gaps => memory.map_at(2 * at, 1, read_write)
      :files => memory.map_at(at, 1, read_write, :shared(memory.add_file([], :writable), 0))
      :names => memory.map_at(at, 1, read_write, name: "{page}")
    }
  }

  Space { memory, file }
}

fn Space.make(edit self, call: Call) {
  size = @memory.file_size(@file)
  last_page = (size - 1) / small_page_size * small_page_size
  match call {
    :map_zeros => @memory.unmap(@memory.map(1, read_write), 1)
    :map_file => @memory.unmap(@memory.map(1, read_write, :shared(@file, last_page)), 1)
    :map_awkwardly => {
      @memory.map_at(scratch, 1, read_write, :shared(@file, last_page))
      @memory.store8(scratch, 1)
    }
    :protect => {
      @memory.map_at(scratch, 1, read_write)
      @memory.protect(scratch, 1, read_only)
    }
    :remap_zeros => @remap(:zeros)
    :remap_file => @remap(:shared(@file, last_page))
    :first_store => {
      @memory.map_at(scratch, 1, read_write, :private(@file, last_page))
      @memory.store8(scratch, @memory.load8(scratch))
    }
    :add_file => _ = @memory.add_file([], :writable)
    :close_file => {
      // Mapping this file takes the last page of the one before.
      file = @memory.add_file("x", :writable)
      @memory.map_at(scratch, 1, read_write, :shared(file, 0))
      @memory.close_file(file)
      @memory.close_file(@memory.add_file("x", :sealed))
    }
    :read_and_write_file => {
      var byte = [u8(0)]
      _ = @memory.read_file(@file, last_page, edit byte)
      @memory.write_file(@file, last_page, byte)
    }
    :grow_file => @memory.write_file(@file, size, "x")
    :cut_file => @memory.resize_file(@file, size - 1)
    :write_to_hole => {
      @memory.write_file(@file, size + host_page_size, "x")
      @memory.resize_file(@file, size)
    }
  }
}

// Grows a page in place, moves the first half to make it grow again, and moves that back.
fn Space.remap(edit self, source: Source) {
  @memory.map_at(scratch, 1, read_write, source)
  _ = @memory.remap(scratch, 1, 2 * small_page_size)
  moved = @memory.remap(scratch, 1, 2 * small_page_size, :anywhere)
  _ = @memory.remap(moved, 2 * small_page_size, 2 * small_page_size, :at(scratch))
  _ = @memory.remap(scratch, 2 * small_page_size, 1)
}
