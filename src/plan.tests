import ./host { Inode }
import ./mappings { MappingId }
import ./protection { read_execute, read_only, read_write }
import ./small_page { SmallPage }

fn own(protection: Protection) -> SmallPage? {
  SmallPage { mapping: MappingId(0), protection, contents: :own }
}

fn of_file(index: Size, sharing: Sharing) -> SmallPage? {
  mapped_from = FilePage { file: Inode(0), index }
  SmallPage {
    mapping: MappingId(0),
    protection: read_write,
    contents: :file(mapped_from, sharing),
    mapped_from,
    is_shared: sharing is :shared,
  }
}

test "a uniform page gets its parts' protection" {
  expect plan_for([own(read_write); 4], false).protection == read_write
}

test "a mixed page allows only what all of its parts do" {
  parts = [own(read_write), own(read_write), own(read_execute), own(read_write)]
  expect plan_for(parts, false).protection == read_only
  expect obstacle(parts, false, each(Access.store, Access.fetch)) == :mixed_protections
}

test "a page with an unmapped part stays mapped, and allows nothing" {
  var parts = [own(read_write); 4]
  parts[each(0..4)] = none
  expect plan_for(parts, false).backing is not :nothing
  expect plan_for(parts, false).protection == no_access
}

expect plan_for([none; 4], false) == Plan {}

test "parts at their own places in one block go straight through" {
  parts = [none, of_file(9, :private), none, of_file(11, :private)]
  expect backing_for(parts) == :direct(Block { file: Inode(0), index: 2 }, :private)
}

test "a part that's out of place, from another block or not from a file makes a page awkward" {
  last = each(of_file(10, :private), of_file(15, :private), own(read_write))
  expect backing_for([none, of_file(9, :private), none, last]) is :assembled(_)
}
