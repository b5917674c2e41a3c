// Lemmas that follow from each frame having one owner.

part of host

// A change to one page's memory is seen nowhere else.
proof fn changes_one_page(before: Host, after: Host, page: Int) {
  require after.keeps_other_entries(before, page), identical(after.files, before.files)
  require every frame: Frame, offset: Offset {
    after.ram.byte_at(frame, offset) == before.ram.byte_at(frame, offset)
      or after.entry(page).owned_frame() == frame
  }

  claim after.keeps_others_except_spares(before, page)
  claim after.has_blank_frame() == before.has_blank_frame()
  claim every slot: Slot, offset: Offset {
    if before.is_true_spare(slot, offset) and after.spares.keeps_slot(before.spares, slot) {
      after.is_true_spare(slot, offset)
    }
  }

  claim if every slot: Slot { after.spares.keeps_slot(before.spares, slot) } {
    after.keeps_others_and_spares(before, page)
  }

  prove every other: Int {
    after.frame_of(:page(other)) == after.entry(other).owned_frame()
  }

  prove after.frame_of(:page(page)) == after.entry(page).owned_frame()

  prove after.keeps_file_bytes(before)
}
