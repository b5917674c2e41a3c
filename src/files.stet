// The program's calls on files.

part of memory

// Adds a file to the host. Seal one that needn't change, since that keeps the stores to its private
// mappings on the fast path.
pub fn Memory.add_file(edit self, contents: [u8], mode: FileMode) -> FileId {
  @host.add_file(contents, mode)
}
