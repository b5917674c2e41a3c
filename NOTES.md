# Notes

## Open questions about the spec
- **Which small-page machine?** The spec names none. This package follows Linux with 4 KiB pages,
  also where POSIX leaves the choice open.
- **Is a page uniform as soon as its four protections agree?** Not always, or the program would see
  wrong bytes. A write to a copy of a shared file has to reach the file, for example. Exact bytes
  come first, so a host page is uniform when its four parts have one protection, and are either all
  the program's own memory or one aligned block of a file. Other pages keep the fast path for each
  kind of access that is safe without a check.

## Rules that must always hold
1. The program sees exactly the bytes and faults that it would on a small-page machine.
2. Unmapping one small page never disturbs its neighbors.
3. A host page is accessed without checks only when all of its parts allow that access.
4. Uniform pages keep the fast path.
5. Aligned file mappings go straight through, and only awkward ones are copied.
6. The report names every mapping that has lost the fast path, and no other.

## Other rules
- Loading, storing and fetching are separate rights. None implies another.
- A page that both forbids an access and is past the end of its file gives the protection fault.
- What a shared mapping stores after a file's end, in its last small page, is seen by the file's
  other mappings but not by `read_file`. It's zeroed when the file is resized or grows.
