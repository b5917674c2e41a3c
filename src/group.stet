// A host page's four parts, packed so that one operation changes or plans all of them. plan.stet
// has the same rules in plain words.

part group_proofs

import ./host { Inode, Sharing, no_file }
import ./mappings { MappingId, Successors }
import ./plan {
  Plan, are_permitted, backing_for, copy_in, direct_sharing, is_detached, is_unobstructed, lines_up,
  plan_for, suits,
}
import ./protection {
  Access, PartRights, Protection, Rights, all_rights, all_rights_at, common_rights, for_every_part,
  part_has_right, protection_with, right_to, with_implied_loads,
}
import ./sizes { Place, Places, all_places, first_place, has_place, parts_per_host_page, place_of }
import ./small_page {
  Block, Contents, FilePage, Parts, SmallPage, as_detached, as_mapped, as_own, needs_own_copy,
  permits, with_protection, without_mapping,
}
import ./source { PageSource }
import ./spares { Labels, no_label }

// The first three are the part's rights. Each of the rest only counts if the one before it is set.
type Flag =
  | can_load
  | can_store
  | can_fetch
  | is_mapped
  | has_bytes
  | is_from_file
  | follows_file
  | is_shared

// Four bits for each Flag, one for each place.
pub type Flags = u32

inline fn flag_at(flag: Flag, places: Places) -> Flags { u32(places) << (4 * Int(flag)) }

// The flags of a host page that's wholly in a new mapping, and not past the end of its file.
pub inline fn flags_for(protection: Protection, source: PageSource, is_sealed: Bool) -> Flags {
  own = flag_at(:is_mapped, all_places) | flag_at(:has_bytes, all_places)
  sealed = own | flag_at(:is_from_file, all_places)
  following = sealed | flag_at(:follows_file, all_places)
  contents = match source {
    :zeros => own
    :private(_) => if is_sealed { sealed } else { following }
    :shared(_) => following | flag_at(:is_shared, all_places)
  }

  contents | u32(for_every_part(protection.rights()))
}

// The call that mapped a part, and the file's page that it chose, if any. One that was never mapped
// has no file, like zeros, so that a small mapping of zeros passes `is_one_file`.
pub data Part { mapping: MappingId = MappingId(0), file: Inode = no_file, index: Size = 0 }

pub inline fn Part.original(self) -> FilePage { FilePage { file: @file, index: @index } }

pub type Group {
  pub readonly parts: [Part; 4],
  flags: Flags,

  // Whether Aliases has a plan for this host page, which saves looking for one.
  pub is_in_aliases: Bool = false,
}

pub const empty_group = Group { parts: [Part {}; 4], flags: 0 }

// A group is needed while it has a part, and after that until Aliases has forgotten its plan.
pub inline fn Group.is_needed(self) -> Bool { @mapped() != 0 or @is_in_aliases }

inline fn Group.with_flag(self, flag: Flag) -> Places {
  Int(@flags >> (4 * Int(flag))) & all_places
}

pub inline fn Group.mapped(self) -> Places { @with_flag(:is_mapped) }
pub inline fn Group.with_bytes(self) -> Places { @mapped() & @with_flag(:has_bytes) }
inline fn Group.from_file(self) -> Places { @with_bytes() & @with_flag(:is_from_file) }
pub inline fn Group.own(self) -> Places { @with_bytes() & ~@with_flag(:is_from_file) }
pub inline fn Group.sealed(self) -> Places { @from_file() & ~@with_flag(:follows_file) }
pub inline fn Group.following(self) -> Places { @from_file() & @with_flag(:follows_file) }
pub inline fn Group.shared(self) -> Places { @following() & @with_flag(:is_shared) }

// Unlike `shared`, this includes the parts that are past the end of their file.
pub inline fn Group.mapped_as_shared(self) -> Places { @mapped() & @with_flag(:is_shared) }

// Whether Aliases has a plan for this host page, or may need one.
pub inline fn Group.has_aliases(self) -> Bool { @following() != 0 or @is_in_aliases }

pub inline fn Group.is_one_mapping(self) -> Bool {
  first = @parts[0].mapping
  @parts[1].mapping == first and @parts[2].mapping == first and @parts[3].mapping == first
}

pub inline fn Group.is_one_file(self) -> Bool {
  first = @parts[0].file
  @parts[1].file == first and @parts[2].file == first and @parts[3].file == first
}

// The parts as they are after a move that takes each one `turn` places further round a host page.
pub inline fn Group.moved(self, turn: Place, successors: Successors) -> Group {
  claim every place: Place {
    without_mapping(result.small_page(place_of(place + turn)))
      == without_mapping(@small_page(place))
  }

  Group {
    parts: [
      @parts[place_of(0 - turn)].moved(successors),
      @parts[place_of(1 - turn)].moved(successors),
      @parts[place_of(2 - turn)].moved(successors),
      @parts[place_of(3 - turn)].moved(successors),
    ],
    flags: turned(@flags, turn),
  }
}

inline fn turned(flags: Flags, turn: Place) -> Flags {
  claim every flag: Flag, place: Place {
    is_set(result, flag, place_of(place + turn)) == is_set(flags, flag, place)
  }

  unwrapped = u32(all_places >> turn) * 0x1111_1111
  ((flags & unwrapped) << turn) | ((flags & ~unwrapped) >> (parts_per_host_page - turn))
}

// A part that's staying behind may have no successor.
inline fn Part.moved(self, successors: Successors) -> Part {
  Part { ..self, mapping: successors.get(@mapping) else @mapping }
}

// What a call does to some of a host page's parts. Those that it `receive`s are at the same places
// in the other group.
pub type Change = map(NewParts) | receive(Group) | unmap | protect(Protection)

// Parts of one mapping. `first_index` is the file's page that would be at place 0.
pub data NewParts {
  flags: Flags,
  mapping: MappingId,
  file: Inode,
  first_index: Int,
  past_end: Places,
}

// Those of the changed places that are mapped anew or unmapped.
pub inline fn Change.replaced(self, places: Places) -> Places {
  if self is :protect(_) { 0 } else { places }
}

pub inline fn Group.apply(edit self, places: Places, change: Change) {
  claim @keeps_contents(old self, change.replaced(places))
  claim @is_in_aliases == old @is_in_aliases
  claim every place: Place {
    was = (old self).small_page(place)
    @small_page(place) == if has_place(places, place) { change.applied_to(was, place) } else { was }
  }

  match change {
    :map(new) => @map(places, new)
    :receive(other) => @receive(places, other)
    :unmap => @unmap(places)
    :protect(protection) => @protect(places, protection)
  }
}

inline fn Group.map(edit self, places: Places, new: NewParts) {
  claim every place: Place {
    @small_page(place)
      == if has_place(places, place) { new.small_page(place) } else { (old self).small_page(place) }
  }

  proof sets_all_flags(@flags, places, new.flags)
  @set_flags(u32(places) * 0x1111_1111, new.flags)
  proof clears_one_flag(@flags, :has_bytes, places & new.past_end)
  @put_past_end(places & new.past_end)
  for place in 0..parts_per_host_page {
    if has_place(places, place) {
      @parts[place] = Part { mapping: new.mapping, file: new.file, index: new.first_index + place }
    }
  }
}

inline fn Group.receive(edit self, places: Places, other: Group) {
  claim every place: Place {
    @small_page(place)
      == if has_place(places, place) {
        other.small_page(place)
      } else {
        (old self).small_page(place)
      }
  }

  proof sets_all_flags(@flags, places, other.flags)
  @set_flags(u32(places) * 0x1111_1111, other.flags)
  for place in 0..parts_per_host_page {
    if has_place(places, place) { @parts[place] = other.parts[place] }
  }
}

inline fn Group.unmap(edit self, places: Places) {
  claim every place: Place {
    @small_page(place) == if has_place(places, place) { none } else { (old self).small_page(place) }
  }

  @flags &= ~flag_at(:is_mapped, places)
}

inline fn Group.protect(edit self, places: Places, protection: Protection) {
  claim every place: Place {
    was = (old self).small_page(place)
    @small_page(place)
      == if has_place(places, place) { with_protection(was, protection) } else { was }
  }

  proof sets_rights(@flags, places, protection)

  @set_flags(u32(all_rights_at(places)), u32(for_every_part(protection.rights())))
}

// Makes some parts' bytes their own.
pub inline fn Group.detach(edit self, places: Places) {
  claim if places == (old self).sealed() {
    every place: Place {
      @small_page(place) == as_detached((old self).small_page(place))
    }
  }

  claim every place: Place {
    was = (old self).small_page(place)
    @small_page(place) == if has_place(places, place) { as_own(was) } else { was }
  }

  claim if places == (old self).sealed() { @own() == ((old self).own() | places) }

  proof clears_one_flag(@flags, :is_from_file, places)
  proof places_describe_parts(self)
  @flags &= ~flag_at(:is_from_file, places)
}

pub inline fn Group.put_past_end(edit self, places: Places) {
  claim every place: Place {
    @small_page(place) == (old self).small_page(place) or not is_detached(@small_page(place))
  }

  claim every place: Place {
    as_mapped(@small_page(place)) == as_mapped((old self).small_page(place))
  }

  @flags &= ~flag_at(:has_bytes, places)
}

// Those of the parts that were past the end of their file show it again.
pub fn Group.bring_before_end(edit self, places: Places) {
  claim every place: Place {
    @small_page(place) == (old self).small_page(place) or not is_detached(@small_page(place))
  }

  claim every place: Place {
    as_mapped(@small_page(place)) == as_mapped((old self).small_page(place))
  }

  regained = places & ~@with_bytes()
  @flags |= flag_at(:has_bytes, regained)
    | flag_at(:is_from_file, regained)
    | flag_at(:follows_file, regained)
}

inline fn Group.set_flags(edit self, mask: Flags, flags: Flags) {
  @flags = (@flags & ~mask) | (flags & mask)
}

// The accesses that don't fault.
pub inline fn Group.permitted(self) -> PartRights {
  claim every place: Place, access: Access {
    part_has_right(result, place, access) == permits(@small_page(place), access)
  }

  with_implied_loads(u16.wrap(@flags)) & all_rights_at(@with_bytes())
}

// Whether the host page goes straight through.
pub inline fn Group.is_direct(self) -> Bool {
  claim result == (backing_for(@small_pages()) is :direct(_, _))
  claim direct_sharing(@small_pages())
    == if not result { none } else if @shared() != 0 { Sharing.shared } else { Sharing.private }
  claim if result { @own() == 0 }

  proof {
    places_describe_parts(self)
    places_are_sets(@with_bytes(), 0)
    places_are_sets(@own(), 0)
    places_are_sets(@shared(), @with_bytes())
  }

  places = @with_bytes()
  if places == 0 or @own() != 0 or (@shared() != 0 and @shared() != places) { return false }
  first = @parts[first_place(places)]
  start = first.index - first_place(places)
  prove if backing_for(@small_pages()) is :direct(block, _) {
    start == 4 * block.index and first.file == block.file
  }

  if place_of(start) != 0 { return false }
  for place in 1..parts_per_host_page {
    part = @parts[place]
    if has_place(places, place) and (part.file != first.file or part.index != start + place) {
      return false
    }
  }

  prove every place in 0..4 {
    if has_place(places, place) {
      @parts[place].file == first.file and @parts[place].index == start + place
    }
  }

  prove start % 4 == 0 and start >= 0
  prove lines_up(
    @small_pages(),
    Block { file: first.file, index: start / 4 },
    if @shared() != 0 { :shared } else { :private },
  )
  true
}

// What a host page that goes straight through shows.
pub inline fn Group.direct_block(self) -> (Block, Sharing) {
  claim if @is_direct() { backing_for(@small_pages()) == :direct(result.0, result.1) }

  proof places_describe_parts(self)

  block = @parts[first_place(@with_bytes())].original().block()
  (block, if @shared() != 0 { :shared } else { :private })
}

// A host page `is_stale` if it's a copy, and has a file page that's stored to without checks.
pub inline fn Group.rights_in_place(self, is_stale: Bool) -> PartRights {
  claim every place: Place, access: Access {
    part_has_right(result, place, access)
      == (permits(@small_page(place), access) and not @goes_to_file(place, access, is_stale))
  }

  claim are_permitted(result, @small_pages())
  claim every place: Place {
    if part_has_right(result, place, :store) { is_detached(@small_page(place)) }
  }

  proof masks_by_place(@permitted(), @following(), is_stale)
  to_file = for_every_part(if is_stale { all_rights } else { right_to(:store) })
  @permitted() & ~(to_file & all_rights_at(@following()))
}

pub inline fn Group.fast_rights(self, is_direct: Bool, is_stale: Bool) -> Rights {
  claim every access: Access {
    protection_with(result).has_right_to(access) == every place in 0..4 {
      permits(@small_page(place), access)
        and ((is_direct and @shared() != 0) or not @goes_to_file(place, access, is_stale))
    }
  }

  proof fast_rights_by_place(self, is_stale)
  common_rights(
    if is_direct and @shared() != 0 { @permitted() } else { @rights_in_place(is_stale) }
  )
}

pub fn Group.plan(self, has_fast_writer: Bool) -> Plan {
  claim result == plan_for(@small_pages(), has_fast_writer)
  claim every place: Place { result.copy_at(place) == copy_in(@small_pages(), place) }

  proof fast_rights_are_planned(self, has_fast_writer)
  proof places_describe_parts(self)
  is_direct = @is_direct()
  protection = protection_with(@fast_rights(is_direct, has_fast_writer and not is_direct))
  if @with_bytes() == 0 { return Plan { backing: :nothing, protection } }
  if is_direct {
    (block, sharing) = @direct_block()
    return Plan { backing: :direct(block, sharing), protection }
  }

  Plan {
    backing: :assembled([@followed_at(0), @followed_at(1), @followed_at(2), @followed_at(3)]),
    protection,
  }
}

// A number for each sealed part's page. A sealed file is all in memory, so its indexes are small.
pub inline fn Group.labels(self) -> Labels {
  claim every place: Place {
    if @small_page(place)?.contents is some(:sealed(page)) {
      result[place] >= 0
        and result[place].floor_div(1 << 32) == page.index
        and result[place].floor_mod(1 << 32) == u32(page.file)
    } else {
      result[place] == no_label
    }
  }

  proof places_describe_parts(self)

  [@label(0), @label(1), @label(2), @label(3)]
}

inline fn Group.label(self, place: Place) -> Int {
  part = @parts[place]
  if has_place(@sealed(), place) { (part.index << 32) + u32(part.file) } else { no_label }
}

// The file's page that a part follows, if it follows one.
pub inline fn Group.followed_at(self, place: Place) -> FilePage? {
  if has_place(@following(), place) { @parts[place].original() } else { none }
}

pub fn Group.small_pages(self) -> Parts {
  [@small_page(0), @small_page(1), @small_page(2), @small_page(3)]
}

pub fn Group.small_page(self, place: Place) -> SmallPage? { unpack(@flags, @parts[place], place) }

fn unpack(flags: Flags, part: Part, place: Place) -> SmallPage? {
  if not is_set(flags, :is_mapped, place) { return none }
  protection = Protection {
    can_load: is_set(flags, :can_load, place),
    can_store: is_set(flags, :can_store, place),
    can_fetch: is_set(flags, :can_fetch, place),
  }

  SmallPage {
    mapping: part.mapping,
    protection,
    contents: unpack_contents(flags, part, place),
    mapped_from: part.original(),
    is_shared: is_set(flags, :is_shared, place),
  }
}

fn unpack_contents(flags: Flags, part: Part, place: Place) -> Contents {
  if not is_set(flags, :has_bytes, place) { return :past_end }
  if not is_set(flags, :is_from_file, place) { return :own }
  if not is_set(flags, :follows_file, place) { return :sealed(part.original()) }
  :file(part.original(), if is_set(flags, :is_shared, place) { :shared } else { :private })
}

fn is_set(flags: Flags, flag: Flag, place: Place) -> Bool {
  ((flags >> (4 * Int(flag) + place)) & 1) != 0
}

pub spec fn Change.applied_to(self, page: SmallPage?, place: Place) -> SmallPage? {
  match self {
    :map(new) => new.small_page(place)
    :receive(other) => other.small_page(place)
    :unmap => none
    :protect(protection) => with_protection(page, protection)
  }
}

pub spec fn NewParts.small_page(self, place: Place) -> SmallPage? {
  index = Size.of(@first_index + place) else return none
  part = Part { mapping: @mapping, file: @file, index }
  page = unpack(@flags, part, place) else return none
  if has_place(@past_end, place) { SmallPage { ..page, contents: :past_end } } else { page }
}

pub spec fn Group.keeps_contents(self, before: Group, replaced: Places) -> Bool {
  opaque

  every place: Place {
    has_place(replaced, place) or @small_page(place)?.contents == before.small_page(place)?.contents
  }
}

// The file that a part was mapped from, or none if it isn't mapped.
pub spec fn Group.file_at(self, place: Place) -> Inode? {
  opaque

  claim result == @small_page(place)?.mapped_from.file

  if has_place(@mapped(), place) { @parts[place].file } else { none }
}

// Apart from the replaced places, the same parts are mapped, and from the same files.
pub spec fn Group.has_files_of(self, before: Group, replaced: Places) -> Bool {
  every place: Place {
    has_place(replaced, place) or @file_at(place) == before.file_at(place)
  }
}

// How many of some places are mapped from a file.
pub spec fn Group.count_from(self, file: Inode, places: Places) -> Int {
  opaque

  claim result >= 0

  Int(has_place(places, 0) and @file_at(0) == file)
    + Int(has_place(places, 1) and @file_at(1) == file)
    + Int(has_place(places, 2) and @file_at(2) == file)
    + Int(has_place(places, 3) and @file_at(3) == file)
}

pub spec fn Group.has_pages_of(self, other: Group) -> Bool {
  @parts == other.parts and @flags == other.flags
}

spec fn Group.goes_to_file(self, place: Place, access: Access, is_stale: Bool) -> Bool {
  has_place(@following(), place) and (is_stale or access is :store)
}
