# Notes

## Open questions about the spec
- **May a resize take time for an awkward copy of another page in the same block?** When it gives an
  aligned shared mapping its fast stores, or takes them away, the block's copies become stale or stop
  being so. They have to be planned again for rule 1, so here they cost that resize some time.
- **What was a moved mapping made of?** If one remap moves pages of a mapping that has others' pages
  between them, it's taken to be made of the file's pages in between too, as it was before the move.
- **Which file does a moved range line up with, if it spans several mappings?** Here its first page
  decides. A range that starts with zeros is placed as zeros are, even if a file's pages follow.

## Rules that must always hold
1. The program sees exactly the bytes and faults that it would on a small-page machine.
2. Unmapping one small page never disturbs its neighbors.
3. A host page is accessed without checks only when all of its parts allow that access.
4. Uniform pages keep the fast path, however few stores they have had.
5. Aligned file mappings go straight through, and only awkward ones are copied.
6. The report names every mapping that has lost the fast path, and no other.
7. A private store never reaches the file, and is never lost when a neighbor is mapped or unmapped.
8. Wherever a store would succeed, so does a load.
9. A hole, which is a 16 KiB block of a file that nothing has written, reads as zeros until it's
   written. Writing it changes no other block, file or mapping of zeros.
10. A page that a remap keeps or moves shows the same bytes and faults as it would have without the
    remap, then and later.
11. A remap changes no file, and no page outside its old and new ranges.
12. A refused remap changes nothing.
13. A closed file's id is refused from then on, however many files are added later, and the refused
    call changes nothing.
14. Closing one file changes no other file.
15. No file offset or size stops the run, and a call that's refused for one changes nothing.
16. Using memory again never changes a byte that the program can reach.
17. A file stays open until it's closed.

## Other rules
- The small-page machine is Linux on x86 with 4 KiB pages, also where POSIX leaves the choice open.
- Faults, fast paths and the report treat a page that may be stored to as if it had been given the
  right to load too. No other right implies another, so a load from a fetch-only page faults.
- Exact bytes outrank the fast path. So a host page is uniform when its four parts have one
  protection, and are either all the program's own memory or one aligned block of a file. A private
  page of a sealed file counts as either. Other pages keep the fast path for each kind of access that
  is safe without a check.
- A private small page follows its file until its own first store. So stores to a private mapping of
  a writable file are checked until all four parts have had one, even if it's aligned.
- A hole that goes straight through takes no memory until it's written, even if the file grew under
  the mapping. Its first write, by any route, is seen at once by every mapping that follows it. A
  block that's cut off is a hole if the file grows again, but one that was written with zeros isn't.
- A long `write` that faults stores nothing, though a real string instruction would leave some bytes.
- A long `write` stops all its private pages following their files before it stores any byte.
- A host page where a shared and a private mapping meet may be a copy, even if both are aligned.
- A host page goes straight through when all its parts that have bytes are private and line up with
  one block of a sealed file, whatever calls mapped them and whatever was there before. Once the
  program has stored to it, it may stay a copy until all of it is unmapped, or one call maps over
  all of it. A store that faults on a later page counts. So may a private page that's moved in from
  a host page that counted as stored to.
- A page that both forbids an access and is past the end of its file gives the protection fault.
- What a shared mapping stores after a file's end, in its last small page, is seen by the file's
  other mappings but not by `read_file`. It's zeroed when the file is resized or grows. Real file
  systems differ on this.
- When a write faults, the private pages before the fault still stop following their file.
- `protect` stops at the first page that it can't change, and the earlier ones stay changed. A range
  that leaves the address space, and any other refused call, changes nothing.
- Shrinking a file discards the private pages past its new end, even those that were written.
- `map` never returns address 0, but `map_at` may use it. Its addresses aren't those that Linux
  would choose.
- A small mapping that's made anywhere has a host page to itself while there's room, so it can use
  four times its size in addresses and memory.
- The report leaves out an access that would fault anyway, so it never names a guard page.
- A remap's old range may be part of a mapping, or span several, even where Linux would refuse that.
  All of it has to be mapped, even a tail that's about to be cut.
- Growth continues the range's last page, with its protection, name and sharing. The added pages are
  zeros if that was mapped from zeros. Otherwise they're its file's next pages, as if newly mapped,
  even if it has been stored to or they're past the file's end.
- Mapping a file anywhere lines it up whenever some gap allows that. The page at address 0 isn't part
  of any gap.
- A remap that may go anywhere only moves to pages that were unmapped before the call. Its first page
  lines up with its file whenever some gap allows that. If that page was mapped from zeros, it keeps
  its place within a host page if any gap has 12 KiB to spare.
- A remap gives the first of these refusals that applies: misaligned, bad size, out of range,
  overlapping, not mapped, no room. Growth in place past the end of the address space has no room.
- The report counts added pages with the mapping that they continue. The pages that one call moves
  out of one mapping become a mapping of their own, with the same name, made where the first lands.
- Resizing in place takes time for the pages added or cut, and not for the rest of the range. A move
  by a multiple of 16 KiB doesn't copy whole host pages of the program's own memory.
- A host page that receives only zeros which had no memory gets none, unless it also shows a file and
  so has to become a copy. Nor does a moved hole that goes straight through.
- Closing an open file is never refused, and takes time for that file alone.
- Every call that's passed a closed file's id is refused as closed, before any other refusal, and even
  for a read or a write of no bytes.
- A closed file's mappings carry on, with their bytes, faults, sharing and fast paths. They can still
  be protected, moved and grown, and a sealed file's shared pages still can't be made writable. One
  page may keep all of the file's memory, even if it's past the end or has had a private store.
- An id from another address space may be taken for one of this one's files, so the caller must keep
  them apart.
- A file's memory and its bookkeeping are used again, for other files and pages, as soon as it's
  closed and no page that was mapped from it is left.
- Reading, writing or mapping a file at an offset below 0 or above 2^56 is refused for its offset,
  even for no bytes. Resizing to below 0 is refused as too small, and to above 2^56 as too large.
  These come after the refusal for a closed file, and before any other.
- A host page takes no memory once all its mapped parts were mapped as zeros and haven't been stored
  to since, whatever was there before.
- A mapping costs a resize no time unless it was made of, or grown over, a page that the resize
  touches. The open questions have two cases at the edge of this.
- A call on a page of a writable file may take longer for each awkward mapping of that page.
- An unmapped range's bookkeeping is used again anywhere, though 8 bytes may stay for each host page.
  It's given up a MiB of addresses at a time, once nothing is mapped there.
- Unmapping and the report take time for what's mapped, however large the range or the address space.
