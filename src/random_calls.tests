// Draws random calls for memory.tests, which looks inside the address space after each.

import random
import ./file_ids { FileId }
import ./memory { Memory, Placement }
import ./protection { Protection, read_execute, read_only, read_write }

const max_calls = 200

pub type Action =
  | map_zeros
  | map_private
  | map_shared
  | unmap
  | protect
  | remap
  | read
  | store
  | write_file
  | resize_file

// What a run's calls are drawn from. The numbers count small pages.
pub data Mix {
  actions: List<Action>,
  file_count: Int = 1,
  page_count: Int = 8,    // Addresses are below this.
  offset_count: Int = 8,  // The offsets that are mapped are below this.
  max_size: Int = 4,
  shared_protection: Protection = read_only,
}

// The numbers are in bytes, and each action uses those that it needs.
pub data Call {
  action: Action,
  file: Int,
  address: Int,
  size: Int,
  offset: Int,
  new_size: Int,
  placement: Placement,
  shared_protection: Protection,
}

pub fn Mix.draw(self, seed: u64) -> List<Call> {
  var rng = random.new(seed)
  List.filled_by(rng.below(max_calls + 1), _ => {
    (page, target) = (rng.below(@page_count), rng.below(@page_count))
    Call {
      action: @actions[rng.below(@actions.size)],
      file: rng.below(@file_count),
      address: page * 0x1000,
      size: (1 + rng.below(@max_size)) * 0x1000,
      offset: rng.below(@offset_count) * 0x1000,
      new_size: (1 + rng.below(@max_size)) * 0x1000,
      placement: if target == page { :anywhere } else { :at(target * 0x1000) },
      shared_protection: @shared_protection,
    }
  })
}

// Many calls are refused or fault. A store is of a 1, at the start of a page.
pub fn Call.make(self, edit memory: Memory, files: [FileId]) {
  file = files[@file]
  match @action {
    :map_zeros => memory.map_at(@address, @size, read_write)
    :map_private => memory.map_at(@address, @size, read_write, :private(file, @offset))
    :map_shared => memory.map_at(@address, @size, @shared_protection, :shared(file, @offset))
    :unmap => memory.unmap(@address, @size)
    :protect => memory.protect(@address, @size, read_execute)
    :remap => _ = memory.remap(@address, @size, @new_size, @placement)
    :read => {
      var buffer = [u8(0); 8]
      memory.read(@address, edit buffer) catch _ {}
      memory.fetch(@address, edit buffer)
    }
    :store => memory.store8(@address, 1)
    :write_file => memory.write_file(file, @address, [1])
    :resize_file => memory.resize_file(file, @address)
  }
}
