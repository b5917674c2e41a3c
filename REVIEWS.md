# Reviews

## 2027-01-08, at 63b3f02

No wrong byte, fault or refusal turned up, and no panic. There are two bugs, both of memory that
isn't used again.

### What was tried
All of it ran in built programs that import the package, as a user's would.
- 43 million random steps against a newly written model, comparing bytes, faults, refusals, files,
  that no fast path hides a fault, and the report's names and accesses. They mixed mapping, remapping,
  protecting, stores, resizes, and closing and adding files. The address spaces had 1 to 1,001 small
  pages, often ending inside a host page, and some files were mapped just below 2^56 bytes.
- Addresses and sizes from -2^63 to 2^63 - 1, accesses of no bytes, and an address space of no bytes.
- Names that are empty, wide or have control characters, and a report of 500,000 rows.
- Time and peak memory: a million files closed while mapped, 300,000 jobs that move a closed file's
  pages, sparse files of up to 2^55 bytes, and appending to a file that has 1,000 mappings.

### Bugs

**1. Zeros that were never stored to hold memory, if they replaced part of a host page.** A program
that reserves an arena, and gives pages back by mapping zeros over them, grows with every job.
- *Input.* `map_at(0x4000, 1 << 30, no_access)`. Then, for each job from 0 to 59,999, with
  `at = 0x4000 + job * 0x4000`: add a sealed file of 0x1000 bytes, call
  `map_at(at, 0x1000, read_only, :private(file, 0))`, load a byte, call
  `map_at(at, 0x1000, no_access)`, and close the file. Nothing is ever stored.
- *Right answer.* A peak of about 10 MB, which is what it takes if the files and mappings are of 0x4000
  bytes. README.md says that "a host page of zeros takes no memory until its first store", and the
  ticket that "a run's peak depends on the files that it's still using".
- *What it did.* It peaked at 996 MB, which is four times the size of all the files together.
- *Other ways to see it.* 20,000 such jobs of 0x5000 bytes, placed end to end, peak at 254 MB. Grow an
  empty file to 1 GiB, map it shared at 0x4000, and map zeros over it 4 KiB at a time: that peaks at
  1,103 MB, against 10 MB at 16 KiB a time.

**2. The bookkeeping of an unmapped range isn't used again at another address.** This only matters
in an address space that's far larger than the default.
- *Input.* `Memory.new(1 << 40)`, a size that README.md says works. For each job from 0 to 199: add an
  empty writable file, grow it to 1 GiB, map it shared at `job << 30`, unmap it and close it.
- *Right answer.* About the 23 MB that one job takes, since nothing is mapped or open between jobs.
  README.md says that "other memory that's unmapped is used again", and the ticket's rule on a run's
  peak applies here too.
- *What it did.* It peaked at 1,083 MB.

### For the owner to decide
- **One page keeps all of a closed file** (the open question in NOTES.md). 1,000 jobs that each close a
  sealed file of 1 MiB, and keep one private page that they've stored to, peak at 1,072 MB. That's as
  much as the run that the ticket complains of.
- **An id from another address space can be taken for one of this one's files.** Add one file to each
  of two address spaces, and pass the second's id to the first's `close_file`. That succeeds, and
  closes the first's own file for good. README.md says that such an id has no meaning. Should it be
  refused?
- **Many awkward mappings of the same page of a writable file slow the calls on that page.** With
  32,000 of them, a `write_file` of one byte takes 0.6 ms. Mapping that block aligned, shared and
  writable and unmapping it takes 54 ms, against 15 µs with 32. README.md lists as tested that "a call
  on a few pages doesn't slow down among many other mappings", with no such exception.

### What README.md calls proved
It now names these gaps in the claims. None showed a wrong answer when it was tried.
- No claim says that a file stays open until it's closed. An `unmap` that closed and freed an open file
  along with its last page would meet its claim to change no file.
- "Give no hole memory" is proved of the file's own blocks. An awkward copy or a private store still
  takes memory, and no claim bounds that.
- A host page that goes straight through doesn't count as owning its memory, so "no frame is free
  while it has an owner" doesn't rule out its showing freed memory.
- The proof on copies of sealed files leaves out `add_file`, which every run that has one calls.
