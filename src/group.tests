import random
import ./plan { rights_in_place }

// Most parts agree, since groups of unrelated parts would almost never be fast or line up.
fn random_group(edit rng: random.Rng) -> Group {
  var group = empty_group
  for flag in Flag.all {
    places = if rng.chance(0.2) { rng.below(16) } else if rng.chance(0.8) { all_places } else { 0 }
    group.flags |= flag_at(flag, places)
  }

  for place, edit part in group.parts {
    part.file = Inode(if rng.chance(0.05) { 1 } else { 0 })
    part.index = if rng.chance(0.1) { rng.below(12) } else { 4 + place }
  }

  group
}

test "a group is planned as its plain parts would be" (seed: u64, has_fast_writer: Bool) {
  var rng = random.new(seed)
  for _ in 0..300 {
    group = random_group(edit rng)
    parts = group.small_pages()
    expect group.plan(has_fast_writer) == plan_for(parts, has_fast_writer)
    expect group.rights_in_place(has_fast_writer and not group.is_direct())
      == rights_in_place(parts, has_fast_writer)
  }
}
