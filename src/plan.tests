import ./protection { read_execute, read_only, read_write }
import ./small_page { SmallPage }

fn own(protection: Protection) -> SmallPage? { SmallPage { protection } }

test "a uniform page gets its parts' protection" {
  expect plan_for([own(read_write); 4]).protection == read_write
}

test "a mixed page allows only what all of its parts do" {
  parts = [own(read_write), own(read_write), own(read_execute), own(read_write)]
  expect plan_for(parts).protection == read_only
  expect obstacle(parts, each(Access.store, Access.fetch)) == :mixed_protections
}

test "a page with a hole stays mapped, and allows nothing" {
  var parts = [own(read_write); 4]
  parts[each(0..4)] = none
  expect plan_for(parts).backing is not :nothing
  expect plan_for(parts).protection == no_access
}

expect plan_for([none; 4]) == Plan {}
