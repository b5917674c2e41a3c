// Names the mappings that have lost the fast path, and says why.

part of memory

// One reason why some of a mapping's pages are checked. A mapping may have several.
pub data Loss {
  name: Text,
  mapped_at: Int,      // The address that the mapping was made at.
  first_checked: Int,  // The address of the first page that's affected.
  page_count: Int,     // How many small pages are affected.
  accesses: List<Access>,
  reason: Reason,
}

// The losses are in the order of their addresses.
pub data Report { losses: List<Loss> }

type Losses = Map<(MappingId, Reason), Loss>

// A page has lost the fast path if an access that it allows has to be checked. One that would fault
// anyway doesn't count, so a guard page isn't named, though its neighbors are.
pub fn Memory.report(self) -> Report {
  // Every lost access is listed under its mapping's name, and nothing else is.
  claim every host_page: Int, place: Place, access: Access {
    if @has_lost(host_page, place, access) {
      any loss in result.losses {
        @names(loss, @mapping_at(host_page, place)) and loss.accesses.has(access)
      }
    }
  }

  claim every loss in result.losses {
    any id: MappingId { @is_true_loss(loss, id) }
  }

  var losses = Losses()
  @table.chunks.for_each((host_page, group) => {
    invariant @are_true(losses)
    invariant every earlier: Int {
      if earlier < host_page { @are_listed(losses, earlier) }
    }

    proof lost_rights(self, host_page)
    prove group == @table.group(host_page)
    if group.mapped() == 0 { return }
    checked = group.permitted() & ~for_every_part(@host.rights(host_page))
    if checked != 0 { @add_losses(edit losses, host_page, group, checked) }
  })

  prove every host_page: Int { @are_listed(losses, host_page) }
  Report { losses: losses.values() }
}

fn Memory.add_losses(self, edit losses: Losses, host_page: Int, group: Group, checked: PartRights) {
  proved require group == @table.group(host_page) and @are_lost(checked, host_page)
  claim if @are_true(old losses) { @are_true(losses) }
  claim @are_listed(losses, host_page)
  claim every id: MappingId, access: Access {
    if lists(old losses, id, access) { lists(losses, id, access) }
  }

  checked_by_reason = sort_by_reason(checked, group, @aliases.has_fast_writer(group))
  for place in 0..parts_per_host_page {
    invariant every earlier: Place, reason: Reason, access: Access {
      if earlier < place and part_has_right(checked_by_reason[Int(reason)], earlier, access) {
        lists(losses, @mapping_at(host_page, earlier), access)
      }
    }

    for done, reason in Reason.all {
      invariant every earlier: Reason, access: Access {
        if Int(earlier) < done and part_has_right(checked_by_reason[Int(earlier)], place, access) {
          lists(losses, @mapping_at(host_page, place), access)
        }
      }

      lost = checked_by_reason[Int(reason)]
      if (lost & all_rights_at(only_place(place))) != 0 {
        @add_loss(edit losses, host_page, place, reason, lost)
      }
    }
  }
}

inline fn sort_by_reason(
  checked: PartRights,
  group: Group,
  has_fast_writer: Bool,
) -> [PartRights; Reason.all.size] {
  claim every place: Place, access: Access {
    part_has_right(checked, place, access)
      == any reason: Reason { part_has_right(result[Int(reason)], place, access) }
  }

  parts = group.small_pages()
  var by_reason = [PartRights(0); Reason.all.size]
  for done, access in Access.all {
    invariant every place: Place, other: Access {
      (Int(other) < done and part_has_right(checked, place, other))
        == any reason: Reason { part_has_right(by_reason[Int(reason)], place, other) }
    }

    lost = checked & for_every_part(right_to(access))
    proof adds_rights(0, checked, access)
    if lost == 0 { continue }
    why = obstacle(parts, has_fast_writer, access) else panic("a checked access has an obstacle")
    proof adds_rights(by_reason[Int(why)], checked, access)
    by_reason[Int(why)] |= lost
  }

  by_reason
}

// Counts one small page against its mapping.
inline fn Memory.add_loss(
  self,
  edit losses: Losses,
  host_page: Int,
  place: Place,
  reason: Reason,
  lost: PartRights,
) {
  spec id = @mapping_at(host_page, place)

  proved require any access: Access { part_has_right(lost, place, access) }
  proved require every access: Access {
    if part_has_right(lost, place, access) { @has_lost(host_page, place, access) }
  }

  claim if @are_true(old losses) { @are_true(losses) }
  claim every other: MappingId, access: Access {
    if lists(old losses, other, access) or (other == id and part_has_right(lost, place, access)) {
      lists(losses, other, access)
    }
  }

  mapping = @table.group(host_page).parts[place].mapping
  edit loss = losses.get_or_insert_by((mapping, reason), () => {
    new_loss(@mappings.get(mapping), host_page * parts_per_host_page + place, reason)
  })

  loss.page_count += 1
  spec before = loss.accesses
  for access in Access.all {
    if part_has_right(lost, place, access) { loss.add_access(access) }
  }

  prove every access: Access {
    loss.accesses.has(access) == (before.has(access) or part_has_right(lost, place, access))
  }

  prove if @are_true(old losses) { @is_true_loss(loss, id) }
  prove every other: MappingId, why: Reason, access: Access {
    if lists_under(old losses, other, why, access) { lists_under(losses, other, why, access) }
  }

  prove every access: Access {
    if part_has_right(lost, place, access) { lists_under(losses, id, reason, access) }
  }
}

// Keeps the accesses in the order of their declaration.
fn Loss.add_access(edit self, access: Access) {
  claim every other: Access {
    @accesses.has(other) == (other == access or (old @accesses).has(other))
  }

  if @accesses.has(access) { return }
  @accesses.insert(@accesses.count(other => Int(other) < Int(access)), access)
}

fn new_loss(mapping: Mapping, page: Int, reason: Reason) -> Loss {
  Loss {
    name: mapping.name.value,
    mapped_at: mapping.pages.first * small_page_size,
    first_checked: page * small_page_size,
    page_count: 0,
    accesses: [],
    reason,
  }
}

Report is Shown {
  fn text(self) -> Text {
    if @losses.is_empty() { return "Every mapping has the fast path." }
    var rows: List<List<Text>> = [["mapping", "from", "pages", "checked", "because"]]
    for loss in @losses {
      accesses = loss.accesses.map(access => access.name).join(", ")
      rows.push([
        loss.name,
        "0x{loss.first_checked.hex(8)}",
        "{loss.page_count}",
        accesses,
        explain(loss.reason),
      ])
    }

    unicode.format_table(rows, [:left, :left, :right]).trim_end()
  }
}

table explain(reason: Reason) -> Str {
  :unmapped_neighbor => "part of the host page isn't mapped"
  :mixed_protections => "the host page has mixed protections"
  :end_of_file       => "part of the host page is past the end of a file"
  :copy_on_write     => "a private page still follows a writable file"
  :shared_copy       => "the host page holds a copy of a shared file"
  :stale_copy        => "an aligned mapping can write to the copied file"
}
