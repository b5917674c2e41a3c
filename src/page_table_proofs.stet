// What it means for the table's counts to be right, and why they stay so.

part of page_table

spec fn are_true_counts(counts: PageCounts, chunks: Chunks) -> Bool {
  opaque

  every file: Inode {
    file == no_file or counts.of(file) == pages_from(chunks, file, chunks.end())
  }
}

// How many small pages are mapped from a file, in the host pages before `end`.
spec fn pages_from(chunks: Chunks, file: Inode, end: Int) -> Int {
  claim result >= 0

  if end <= 0 { return 0 }
  pages_from(chunks, file, end - 1) + group_in(chunks, end - 1).count_from(file, all_places)
}

spec fn group_in(chunks: Chunks, host_page: Int) -> Group {
  opaque

  chunks.group(host_page)
}

// A file's count is 0 just if no host page adds to it.
proof fn counts_every_group(chunks: Chunks, file: Inode, end: Int) {
  claim (pages_from(chunks, file, end) == 0) == every host_page in 0..end {
    group_in(chunks, host_page).count_from(file, all_places) == 0
  }

  if end > 0 { counts_every_group(chunks, file, end - 1) }
}

// The counts stay right if they change by as much as the one changed group's do.
proof fn keeps_true_counts(
  was: PageCounts,
  before: Chunks,
  now: PageCounts,
  after: Chunks,
  changed: Int,
) {
  require are_true_counts(was, before), after.end() == before.end(), 0 <= changed < after.end()
  require every other: Int {
    other == changed or group_in(after, other) == group_in(before, other)
  }

  require now.are_in_step(was, group_in(before, changed), group_in(after, changed))

  claim are_true_counts(now, after)
}
