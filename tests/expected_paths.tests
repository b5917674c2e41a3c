// Checks the fast paths, what goes straight through and the report, against the plain machine's
// pages.

import smallpages { Access, Loss }
import ./machine { Origin }
import ./pair { Pair }

// A host page is fast only if none of its parts would fault, and always if it's also uniform.
pub fn check_fast_paths(pair: Pair) {
  for first in 0..pair.page_count() by 4 {
    for access in Access.all {
      all_parts_allow = pair.machine.fault(first * 4096, 4 * 4096, access) is none
      is_fast = pair.memory.is_fast(first * 4096, access)
      if is_fast { expect all_parts_allow }
      if all_parts_allow and is_uniform(pair, first, access) { expect is_fast }
      if all_parts_allow and aligned_origin(pair, first) is some(origin) and origin.is_shared {
        expect pair.memory.is_straight_through(first * 4096)
      }
    }
  }
}

// A host page goes straight through just if all its parts that have bytes line up with one block of
// a file, and are all shared or all private. A private one needn't, once it has been stored to.
pub fn check_straight_through(pair: Pair) {
  for first in 0..pair.page_count() by 4 {
    places = [0, 1, 2, 3].filter(place => has_bytes(pair, first + place))
    starts = places.map(place => {
      pair.machine.pages[first + place].origin.map(origin => Origin {
        ..origin,
        offset: origin.offset - place * 4096,
      })
    })

    straight = [0, 1, 2, 3].filter(place => pair.memory.is_straight_through((first + place) * 4096))
    if starts.first() is some(some(start))
        and start.offset % 16384 == 0
        and starts.all(other => other == start) {
      may_be_a_copy = not start.is_shared and pair.stored_to.has(first / 4)
      expect straight == places or (may_be_a_copy and straight.is_empty())
    } else {
      expect straight.is_empty()
    }
  }
}

fn has_bytes(pair: Pair, number: Int) -> Bool {
  page = pair.machine.pages.get(number) else return false
  origin = page.origin else return true
  origin.offset < pair.machine.files[origin.file].size
}

// The report names exactly the accesses that are allowed, and yet aren't fast.
pub fn check_report(pair: Pair) {
  var expected = Set<(Text, Int, Access)>(), reported = Set<(Text, Int, Access)>()
  for number, page in pair.machine.pages {
    for access in Access.all {
      if is_checked(pair, number, access) { expected.add((page.name, page.mapped_at, access)) }
    }
  }

  losses = pair.memory.report().losses
  for loss in losses {
    for access in loss.accesses { reported.add((loss.name, loss.mapped_at, access)) }
  }

  expect reported == expected
  expect losses.map(loss => loss.first_checked).is_sorted()
  for loss in losses {
    check_loss(
      pair,
      loss,
      losses.filter(other => other.name == loss.name and other.mapped_at == loss.mapped_at),
    )
  }
}

// A page may be counted under several reasons, so a count is only exact if its mapping has just
// one.
fn check_loss(pair: Pair, loss: Loss, of_mapping: [Loss]) {
  checked = pair.machine.pages.keys().sorted().filter(number => {
    pair.machine.pages[number].name == loss.name
      and pair.machine.pages[number].mapped_at == loss.mapped_at
      and Access.all.any(access => is_checked(pair, number, access))
  })

  expect loss.accesses == Access.all.filter(access => loss.accesses.has(access))
  expect of_mapping[0].first_checked == checked[0] * 4096 and checked.has(loss.first_checked / 4096)
  expect 1 <= loss.page_count <= checked.size <= of_mapping.sum(other => other.page_count)

  first = loss.first_checked / 16384 * 4
  expect [0, 1, 2, 3].any(place => gives_reason(pair, first + place, loss))
  if loss.reason is :stale_copy {
    expect [0, 1, 2, 3].any(place => has_fast_writer(pair, first + place))
  }
}

// Whether some mapping stores without checks to the file's page that this one shows.
fn has_fast_writer(pair: Pair, number: Int) -> Bool {
  shown = pair.machine.pages.get(number)?.origin else return false
  pair.machine.pages.any((other, page) => {
    page.origin == Origin { ..shown, is_shared: true } and pair.memory.is_fast(other * 4096, :store)
  })
}

fn is_checked(pair: Pair, number: Int, access: Access) -> Bool {
  pair.machine.fault(number * 4096, 1, access) is none
    and not pair.memory.is_fast(number * 4096, access)
}

// Whether a small page is of the kind that a loss blames.
fn gives_reason(pair: Pair, number: Int, loss: Loss) -> Bool {
  page = pair.machine.pages.get(number) else return loss.reason is :unmapped_neighbor
  is_copy = page.own is none and not pair.memory.is_straight_through(number * 4096)
  match loss.reason {
    :unmapped_neighbor => false
    :mixed_protections =>
      loss.accesses.any(access => pair.machine.fault(number * 4096, 1, access)?.cause == :protected)
    :end_of_file => not has_bytes(pair, number)
    :copy_on_write => page.own is none and page.origin?.is_shared == false
    :shared_copy => is_copy and page.origin?.is_shared == true
    :stale_copy => is_copy and page.origin is not none
  }
}

fn is_uniform(pair: Pair, first: Int, access: Access) -> Bool {
  if aligned_origin(pair, first) is some(origin) and (origin.is_shared or access is not :store) {
    return true
  }

  [0, 1, 2, 3].all(place => {
    page = pair.machine.pages[first + place]
    page.own is not none
      or (page.origin is some(from)
        and not from.is_shared
        and pair.machine.files[from.file].is_sealed)
  })
}

// Where a fully mapped host page comes from, if it shows one whole block of a file.
fn aligned_origin(pair: Pair, first: Int) -> Origin? {
  origin = try pair.machine.pages[first].origin
  is_one_run = [0, 1, 2, 3].all(place => {
    page = pair.machine.pages[first + place]
    page.own is none and page.origin == Origin { ..origin, offset: origin.offset + place * 4096 }
  })

  if is_one_run and origin.offset % 16384 == 0 { origin } else { none }
}
