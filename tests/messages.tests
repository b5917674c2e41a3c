import smallpages { Memory, Refusal, read_only, read_write }
import ./helpers { failure_of }

test "a fault and the report say what a file's mappings lack" {
  var memory = Memory.new()
  file = memory.add_file([0; 0xd000], :writable)
  memory.map_at(0x4000, 0x4000, read_only, :shared(file, 0xc000), "tail")
  memory.map_at(0x8000, 0x4000, read_write, :private(file, 0x4000), "private")
  memory.map_at(0xc000, 0x4000, read_write, :shared(file, 0x5000), "writer")
  memory.map_at(0x10000, 0x4000, read_write, :shared(file, 0), "aligned")
  memory.map_at(0x14000, 0x4000, read_only, :shared(file, 0x1000), "reader")
  expect failure_of(() => _ = memory.load8(0x5000)) is some(fault)
    and "{fault}" == "can't load at 0x00005000: the page is past the end of its file"
  expect "{memory.report()}" == """
    mapping  from        pages  checked  because
    tail     0x00004000      1  load     part of the host page is past the end of a file
    private  0x00008000      4  store    a private page still follows a writable file
    writer   0x0000c000      4  store    the host page holds a copy of a shared file
    reader   0x00014000      4  load     an aligned mapping can write to the copied file
    """
}

expect "{Refusal.misaligned}" == "the address or offset isn't a multiple of 4096"
expect "{Refusal.bad_size}" == "the size is too small"
expect "{Refusal.out_of_range}" == "the range is outside the address space"
expect "{Refusal.no_room}" == "the address space has no gap that large"
expect "{Refusal.not_mapped}" == "part of the range isn't mapped"
expect "{Refusal.sealed_file}" == "the file is sealed"
expect "{Refusal.file_too_large}" == "the file would have more than 2^56 bytes"
