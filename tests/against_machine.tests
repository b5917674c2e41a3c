// Makes the same random calls on the package and on a plain small-page machine.

import ./trial { Trial, page_count }

test "the program sees the bytes and faults of a small-page machine" (seed: u64) {
  set_time_limit(120s)
  var trial = Trial.new(seed)
  for _ in 0..150 {
    trial.step()
    trial.check()
  }
}

test "a sealed file goes straight through however its pages were mapped" (seed: u64) {
  set_time_limit(120s)
  var trial = Trial.new(seed)
  for _ in 0..100 {
    if trial.rng.chance(0.6) { trial.map_sealed_pages() } else { trial.step() }
    trial.check()
  }
}

test "a mapping that's left to find its own address goes where there's room" (seed: u64) {
  set_time_limit(120s)
  var trial = Trial.new(seed)
  for _ in 0..60 {
    match trial.rng.below(3) {
      0 => trial.map_anywhere()
      1 => trial.unmap()
      else => trial.step()
    }

    trial.check()
  }
}

// Few host pages in the other runs are all zeros.
test "zeros that have had only a few stores keep their bytes and their protections" (seed: u64) {
  set_time_limit(120s)
  var trial = Trial.new(seed)
  for _ in 0..30 {
    (first, count) = trial.random_pages()
    trial.map_from(:zeros, first, count)
    addresses = List.filled_by(4, _ => trial.random_range(page_count).0)
    for address in addresses { trial.store_and_load_word(address) }
    if trial.rng.chance(0.7) { trial.protect() } else { trial.unmap() }
    for address in addresses { trial.pair.compare_words(address) }
    trial.check()
  }
}

test "a sealed file that's often mapped awkwardly keeps its bytes, whatever happens between" (
  seed: u64,
) {
  set_time_limit(120s)
  var trial = Trial.new(seed)
  for _ in 0..60 {
    (first, count) = trial.random_pages()
    trial.map_from(
      :private(trial.files[2], (first % 4 + 1 + trial.rng.below(2)) * 4096),
      first,
      count,
    )
    trial.step()
    trial.check()
  }
}

// The files in the other runs start full, and seldom get a hole.
test "holes read as zeros, and every mapping that follows one sees its first write" (seed: u64) {
  set_time_limit(120s)
  var trial = Trial.new(seed)
  for _ in 0..12 {
    trial.make_holes()
    for _ in 0..3 { trial.map_aligned() }
    for _ in 0..6 {
      trial.step()
      trial.check()
    }
  }
}

test "remapped pages show the bytes and faults of a small-page machine, then and later" (
  seed: u64,
) {
  set_time_limit(120s)
  var trial = Trial.new(seed)
  for _ in 0..150 {
    match trial.rng.below(40) {
      0 => trial.make_holes()
      1..=3 => trial.map_sealed_pages()
      4..=19 => trial.remap()
      else => trial.step()
    }

    trial.check()
  }
}

test "closing files and adding others disturbs no page and no other file" (seed: u64) {
  set_time_limit(120s)
  var trial = Trial.new(seed)
  for _ in 0..150 {
    match trial.rng.below(20) {
      0..=1 => trial.close_file()
      2..=4 => trial.replace_closed_files()
      5..=7 => trial.map_sealed_pages()
      8..=9 => trial.unmap()
      else => trial.step()
    }

    trial.check()
  }

  for file, _ in trial.pair.machine.files { trial.compare_file(file, 0) }
}
