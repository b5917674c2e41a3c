// The program's calls on files.

part of memory

// Adds a file to the host. Seal one that needn't change, since that keeps the stores to its private
// mappings on the fast path.
pub fn Memory.add_file(edit self, contents: [u8], mode: FileMode) -> FileId {
  @host.add_file(contents, mode)
}

// Stores bytes in one small page of a file, and in every copy of that page.
fn Memory.write_through(edit self, original: FilePage, within_page: Int, bytes: [u8]) {
  @host.store_in_file(original.file, original.offset() + within_page, bytes)
  copies = @aliases.copies_of(original) else return
  for page in copies { @host.store(page * small_page_size + within_page, bytes) }
}
