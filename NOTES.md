# Notes

README.md explains the words that these rules use.

## Rules that must always hold
1. The program sees exactly the bytes and faults that it would on a small-page machine.
2. Unmapping one small page never disturbs its neighbors.
3. A host page is accessed without checks only when all of its parts allow that access.
4. Uniform pages keep the fast path, however few stores they have had.
5. Aligned file mappings go straight through, and only awkward ones are copied.
6. The report names every mapping that has lost the fast path, and no other.
7. A private store never reaches the file, and is never lost when a neighbor is mapped or unmapped.
8. Wherever a store would succeed, so does a load.
9. A hole reads as zeros until it's written. Writing it changes no other block, file or mapping of
   zeros.
10. A page that a remap keeps or moves shows the same bytes and faults as it would have without the
    remap, then and later.
11. A remap changes no file, and no page outside its old and new ranges. A refused one changes
    nothing.
12. A file stays open until it's closed, and closing it changes no other file. From then on, however
    many files are added, a call that's passed its id is refused as closed and changes nothing. That
    comes before any other refusal, even for a read or a write of no bytes.
13. No file offset or size stops the run. An offset below 0 or above 2^56 is refused as a bad
    offset, even for no bytes, and a resize to such a size as too small or too large. Only a closed
    file's refusal comes before these, and the call changes nothing.
14. Using memory again never changes a byte that the program can reach.

## Other rules

### Bytes and faults
- The small-page machine is Linux on x86 with 4 KiB pages, also where POSIX leaves the choice open.
- The right to store brings the right to load for fast paths and the report, as it does for faults.
  No other right implies another, so a load from a fetch-only page faults.
- A page that both forbids an access and is past the end of its file gives the protection fault.
- A private small page follows its file until its own first store.
- A `write` that faults stores nothing, though a real string instruction would leave some bytes. The
  private pages before the fault still stop following their file.
- `protect` stops at the first page that it can't change, and the earlier ones stay changed. A range
  that leaves the address space, and any other refused call, changes nothing.
- What a shared mapping stores after a file's end, in its last small page, is seen by the file's
  other mappings but not by `read_file`. It's zeroed when the file is resized or grows. Real file
  systems differ on this.
- Shrinking a file discards the private pages past its new end, even those that were written.
- A hole's first write, by any route, is seen at once by every mapping that follows it. A block
  that's cut off is a hole if the file grows again, but one that was written with zeros isn't.
- A closed file's mappings keep their faults and their fast paths, and a sealed file's shared pages
  still can't be made writable.

### Fast paths and the report
- Exact bytes outrank the fast path. So a host page is uniform when its four parts have one
  protection, and are either all the program's own memory or one aligned block of a file. A private
  page of a sealed file counts as either. Other pages keep the fast path for each kind of access
  that is safe without a check.
- Stores to a private mapping of a writable file are checked until all four parts have had one, even
  if it's aligned.
- A host page goes straight through when all its parts that have bytes are private and line up with
  one block of a sealed file, whatever calls mapped them and whatever was there before. Once the
  program has stored to it, it may stay a copy until all of it is unmapped, or one call maps over
  all of it. A store that faults on a later page counts. So may a private page that's moved in from
  a host page that counted as stored to.
- The report leaves out an access that would fault anyway, so it never names a guard page.
- The report counts added pages with the mapping that they continue. The pages that one call moves
  out of one mapping become a mapping of their own, with the same name, made where the first lands.

### Addresses and remapping
- `map`, and a remap that may go anywhere, choose among the pages that were unmapped before the
  call, and never the one at address 0, though `map_at` may use it. The addresses aren't those that
  Linux would choose.
- A range's first page decides how it's placed, even if the range spans several mappings. A file's
  page lines up with its file whenever some gap allows that. A moved page of zeros keeps its place
  within a host page if any gap has 12 KiB to spare, even if a file's pages follow it.
- All of a remap's old range has to be mapped, even a tail that's about to be cut. It may span
  several mappings even where Linux would refuse that.
- A remap gives the first of these refusals that applies: misaligned, bad size, out of range,
  overlapping, not mapped, no room. Growth in place past the end of the address space has no room.
- Added pages have the protection, name and sharing of the range's last page. They're zeros if that
  was mapped from zeros. Otherwise they're its file's next pages, as if newly mapped, even if it has
  been stored to or they're past the file's end.

### Time and memory
- A call on a few pages doesn't slow down among many other mappings, blocks or files, except as
  README.md's limits say.
- A host page takes no memory once all its mapped parts were mapped as zeros and haven't been stored
  to since, whatever was there before. So replacing or unmapping a part may read the other 12 KiB.
- A move that copies skips the small pages that are all zeros, and frees the old ones as it goes. A
  host page that receives only zeros gets no memory, unless it also shows a file and so has to
  become a copy. Copies of files are made again at the new address.
- A hole that goes straight through takes no memory until it's written, even if it's moved or the
  file grew under the mapping. Its first write takes time for its own block alone.
- A remap in place takes time for the pages that it adds or cuts, and not for the rest of the range.
- A file's resize takes time only for the pages that it adds or cuts, in each mapping that was made
  of them or grown over them and still has a page. A mapping that one remap moved with others' pages
  between its own counts as made of the file's pages in between too. A resize that starts or stops a
  block's fast stores also takes time for the awkward copies of that block's other pages, since they
  become stale or stop being so.
- Closing a file takes time for that file alone. Its memory and its bookkeeping are used again, for
  other files and pages, as soon as it's closed and no page that was mapped from it is left.
- Unmapping and the report take time for what's mapped, however large the range or the address
  space.
