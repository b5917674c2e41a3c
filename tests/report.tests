import smallpages { Loss, Memory, Reason, no_access, read_only, read_write }
import ./helpers { numbered_pages, small_memory }

fn reasons(memory: Memory) -> List<(Text, Reason)> {
  memory.report().losses.map(loss => (loss.name, loss.reason))
}

test "neighbors that agree aren't named" {
  var memory = small_memory()
  memory.map_at(0, 0x1000, read_write)
  memory.map_at(0x1000, 0x7000, read_write)
  expect "{memory.report()}" == "Every mapping has the fast path."
}

test "a guard page isn't named, but the stack beside it is" {
  var memory = small_memory()
  memory.map_at(0x4000, 0x8000, read_write, name: "stack")
  memory.map_at(0x4000, 0x1000, no_access, name: "guard")
  expect memory.report().losses == [
    Loss {
      name: "stack",
      mapped_at: 0x4000,
      first_checked: 0x5000,
      page_count: 3,
      accesses: [:load, :store],
      reason: :mixed_protections,
    },
  ]

  expect "{memory.report()}" == """
    mapping  from        pages  checked      because
    stack    0x00005000      3  load, store  the host page has mixed protections
    """
}

test "each mapping is named with its own reason" {
  var memory = small_memory()
  file = memory.add_file(numbered_pages(0xd000), :writable)
  memory.map_at(0, 0x1000, read_write, name: "short")
  memory.map_at(0x4000, 0x4000, read_only, :shared(file, 0xc000), "tail")
  memory.map_at(0x8000, 0x4000, read_write, :private(file, 0x4000), "private")
  memory.map_at(0xc000, 0x4000, read_write, :shared(file, 0x5000), "awkward writer")
  memory.map_at(0x10000, 0x4000, read_write, :shared(file, 0), "aligned writer")
  memory.map_at(0x14000, 0x4000, read_only, :shared(file, 0x1000), "awkward reader")
  expect reasons(memory) == [
    ("short", :unmapped_neighbor),
    ("tail", :end_of_file),
    ("private", :copy_on_write),
    ("awkward writer", :shared_copy),
    ("awkward reader", :stale_copy),
  ]
}

test "a mapping keeps its name and address while others come and go" {
  var memory = small_memory()
  memory.map_at(0x4000, 0x2000, read_write, name: "first")
  memory.unmap(0x4000, 0x1000)
  for round in 0..20 {
    memory.map_at(0x8000 + round % 2 * 0x1000, 1, read_write, name: "{round / 2}")
  }

  expect memory.report().losses.map(loss => (loss.name, loss.mapped_at))
    == [("first", 0x4000), ("9", 0x8000), ("9", 0x9000)]
}
