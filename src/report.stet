// Names the mappings that have lost the fast path, and says why.

part of memory

// One reason why some of a mapping's pages are checked. A mapping may have several.
pub data Loss {
  name: Text,
  mapped_at: Int,      // The address that the mapping was made at.
  first_checked: Int,  // The address of the first page that's affected.
  page_count: Int,     // How many small pages are affected.
  accesses: List<Access>,
  reason: Reason,
}

// The losses are in the order of their addresses.
pub data Report { losses: List<Loss> }

// A page has lost the fast path if an access that it allows has to be checked. One that would fault
// anyway doesn't count, so a guard page isn't named, though its neighbors are.
pub fn Memory.report(self) -> Report {
  var losses = Map<(MappingId, Reason), Loss>()
  @table.for_each((host_page, group) => {
    if group.mapped() == 0 { return }
    checked = group.permitted() & ~for_every_part(@host.rights(host_page))
    if checked != 0 { @add_losses(edit losses, host_page, group, checked) }
  })

  Report { losses: losses.values() }
}

fn Memory.add_losses(
  self,
  edit losses: Map<(MappingId, Reason), Loss>,
  host_page: Int,
  group: Group,
  checked: PartRights,
) {
  parts = group.small_pages()
  has_fast_writer = @aliases.has_fast_writer(group)
  var checked_by_reason = [PartRights(0); Reason.all.size]
  for access in Access.all {
    lost = checked & for_every_part(right_to(access))
    if lost != 0 and obstacle(parts, has_fast_writer, access) is some(reason) {
      checked_by_reason[Int(reason)] |= lost
    }
  }

  for place, part in group.parts {
    for reason in Reason.all {
      lost = checked_by_reason[Int(reason)] & all_rights_at(only_place(place))
      if lost == 0 { continue }
      edit loss = losses.get_or_insert_by((part.mapping, reason), () => {
        new_loss(@mappings.get(part.mapping), host_page * parts_per_host_page + place, reason)
      })

      loss.page_count += 1
      for access in Access.all {
        if part_has_right(lost, place, access) { loss.add_access(access) }
      }
    }
  }
}

// Keeps the accesses in the order of their declaration.
fn Loss.add_access(edit self, access: Access) {
  if @accesses.has(access) { return }
  @accesses.insert(@accesses.count(other => Int(other) < Int(access)), access)
}

fn new_loss(mapping: Mapping, page: Int, reason: Reason) -> Loss {
  Loss {
    name: mapping.name.value,
    mapped_at: mapping.pages.first * small_page_size,
    first_checked: page * small_page_size,
    page_count: 0,
    accesses: [],
    reason,
  }
}

Report is Shown {
  fn text(self) -> Text {
    if @losses.is_empty() { return "Every mapping has the fast path." }
    var rows: List<List<Text>> = [["mapping", "from", "pages", "checked", "because"]]
    for loss in @losses {
      accesses = loss.accesses.map(access => access.name).join(", ")
      rows.push([
        loss.name,
        "0x{loss.first_checked.hex(8)}",
        "{loss.page_count}",
        accesses,
        explain(loss.reason),
      ])
    }

    unicode.format_table(rows, [:left, :left, :right]).trim_end()
  }
}

table explain(reason: Reason) -> Str {
  :unmapped_neighbor => "part of the host page isn't mapped"
  :mixed_protections => "the host page has mixed protections"
  :end_of_file       => "part of the host page is past the end of a file"
  :copy_on_write     => "a private page still follows a writable file"
  :shared_copy       => "the host page holds a copy of a shared file"
  :stale_copy        => "an aligned mapping can write to the copied file"
}
