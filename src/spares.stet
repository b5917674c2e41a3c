// Frames that no page uses, but that still hold copies of sealed pages. A program often maps the
// same file at the same awkward address again, and then only the parts that differ need copying.

import ./host { Inode }
import ./ram { Frame }
import ./sizes { Place, Places, has_place }

// Says which sealed page each part of a frame holds. A label's low 32 bits are its file's inode.
pub type Labels = [Int; 4]

// Stands for a part that holds anything else.
pub const no_label = -1

data Spare { frame: Frame? = none, labels: Labels = [no_label; 4] }

// A shelf has room for a page's three awkward alignments, and for a few mixtures of them.
const shelf_size = 6

// Together the shelves hold at most 1.5 MiB.
const shelf_count = 16

pub type Position = Int where 0 <= it < shelf_size

// `last` is where a frame was last put or taken.
data Shelf { spares: [Spare; shelf_size] = [Spare {}; shelf_size], last: Position = 0 }

pub type Spares { shelves: Box<[Shelf; shelf_count]> }

// Where a spare is kept.
pub data Slot { shelf: Int where 0 <= it < shelf_count, position: Position }

pub fn Spares.new() -> Spares {
  claim every slot: Slot { result.frame_at(slot) is none }

  Spares { shelves: Box.of([Shelf {}; shelf_count]) }
}

// Keeps the frame that a host page had. Returns the one that it displaces, if any.
pub inline fn Spares.put(edit self, host_page: Size, frame: Frame, labels: Labels) -> Frame? {
  claim every slot: Slot {
    @labels_at(slot)
      == if slot == @last_slot(host_page) { labels } else { (old self).labels_at(slot) }
  }

  claim result == (old self).frame_at(@last_slot(host_page))
    and @frame_at(@last_slot(host_page)) == frame
  claim every other: Slot {
    other == @last_slot(host_page) or @frame_at(other) == (old self).frame_at(other)
  }

  edit shelf = @shelves.value[host_page % shelf_count]
  if shelf.spares[shelf.last].frame is not none { shelf.last = next(shelf.last) }
  replace(edit shelf.spares[shelf.last], Spare { frame, labels }).frame
}

// A spare that lacks something scores one for each part that it has, which is less than these.
const vacant_score = 4
const complete_score = 5

// Takes the spare that has most of what a host page wants, and says which parts it has. While the
// shelf has room, it only gives one that has them all, so that the others aren't overwritten.
pub inline fn Spares.take_best(
  edit self,
  host_page: Size,
  wanted: Labels,
  places: Places,
) -> (Frame, Places)? {
  claim every slot: Slot { @labels_at(slot) == (old self).labels_at(slot) }
  claim every place: Place {
    if result is some((_, had)) and has_place(had, place) {
      has_place(places, place) and @labels_at(@last_slot(host_page))[place] == wanted[place]
    }
  }

  claim if result is some((taken, _)) { (old self).frame_at(@last_slot(host_page)) == taken }
  claim every slot: Slot {
    is_taken = result is not none and slot == @last_slot(host_page)
    @frame_at(slot) == if is_taken { none } else { (old self).frame_at(slot) }
  }

  edit shelf = @shelves.value[host_page % shelf_count]

  // Usually one is exactly right, which is quicker to find than to score them all.
  for at, edit spare in shelf.spares {
    if spare.labels == wanted and spare.frame.take() is some(frame) {
      shelf.last = at
      return (frame, places)
    }
  }

  var best = next(shelf.last), best_score = 0
  for at, spare in shelf.spares {
    found = spare.matches(wanted) & places
    score = if spare.frame is none {
      vacant_score
    } else if found == places {
      complete_score
    } else {
      u8(found).count_ones()
    }

    if score > best_score { (best, best_score) = (at, score) }
  }

  shelf.last = best
  edit chosen = shelf.spares[best]
  (try chosen.frame.take(), chosen.matches(wanted) & places)
}

// Takes a file's labels off the spares, or the next file to have its inode would get its bytes.
pub fn Spares.forget(edit self, file: Inode) {
  claim every slot: Slot { @frame_at(slot) == (old self).frame_at(slot) }
  claim every slot: Slot, place: Place {
    was = (old self).labels_at(slot)[place]
    @labels_at(slot)[place] == if was.floor_mod(1 << 32) == u32(file) { no_label } else { was }
  }

  for done, edit shelf in @shelves.value {
    // The earlier shelves have lost the file's labels, and the rest are as they were.
    invariant every slot: Slot {
      was = (old @shelves).value[slot.shelf].spares[slot.position]
      @shelves.value[slot.shelf].spares[slot.position]
        == if slot.shelf < done { was.without(file) } else { was }
    }

    shelf.forget(file)
  }
}

inline fn Shelf.forget(edit self, file: Inode) {
  claim every at: Position { @spares[at] == (old @spares)[at].without(file) }

  for edit spare in @spares { spare = spare.without(file) }
}

inline fn Spare.without(self, file: Inode) -> Spare {
  labels = [
    unless_from(file, @labels[0]),
    unless_from(file, @labels[1]),
    unless_from(file, @labels[2]),
    unless_from(file, @labels[3]),
  ]

  Spare { ..self, labels }
}

inline fn unless_from(file: Inode, label: Int) -> Int {
  if u32.wrap(label) == u32(file) { no_label } else { label }
}

pub fn Spares.count(self) -> Int {
  @shelves.value.sum(shelf => shelf.spares.count(spare => spare.frame is not none))
}

inline fn Spare.matches(self, wanted: Labels) -> Places {
  Int(@labels[0] == wanted[0])
    + 2 * Int(@labels[1] == wanted[1])
    + 4 * Int(@labels[2] == wanted[2])
    + 8 * Int(@labels[3] == wanted[3])
}

inline fn next(position: Position) -> Position { (position + 1) % shelf_size }

pub spec fn Spares.frame_at(self, slot: Slot) -> Frame? {
  opaque

  @shelves.value[slot.shelf].spares[slot.position].frame
}

// Where a host page's frame was last put or taken.
pub spec fn Spares.last_slot(self, host_page: Size) -> Slot {
  opaque

  Slot { shelf: host_page % shelf_count, position: @shelves.value[host_page % shelf_count].last }
}

pub spec fn Spares.labels_at(self, slot: Slot) -> Labels {
  opaque

  @shelves.value[slot.shelf].spares[slot.position].labels
}

// A slot is empty, or as it was.
pub spec fn Spares.keeps_slot(self, before: Spares, slot: Slot) -> Bool {
  @frame_at(slot) is none
    or (@frame_at(slot) == before.frame_at(slot) and @labels_at(slot) == before.labels_at(slot))
}
