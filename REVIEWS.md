# Reviews

## 2027-01-08, at 63b3f02

No wrong byte, fault or refusal turned up, and no panic. There are two bugs, both of memory that
isn't used again.

### What was tried
All of it ran in built programs that import the package, as a user's would.
- 43 million random steps against a newly written model, comparing bytes, faults, refusals, files,
  that no fast path hides a fault, and the report's names and accesses. They mixed mapping, remapping,
  protecting, stores, resizes, and closing and adding files. The address spaces had 1 to 1,001 small
  pages, often ending inside a host page, and some files were mapped just below 2^56 bytes.
- Addresses and sizes from -2^63 to 2^63 - 1, accesses of no bytes, and an address space of no bytes.
- Names that are empty, wide or have control characters, and a report of 500,000 rows.
- Time and peak memory: a million files closed while mapped, 300,000 jobs that move a closed file's
  pages, sparse files of up to 2^55 bytes, and appending to a file that has 1,000 mappings.

### Bugs

**1. Zeros that were never stored to hold memory, if they replaced part of a host page.** A program
that reserves an arena, and gives pages back by mapping zeros over them, grows with every job.
- *Input.* `map_at(0x4000, 1 << 30, no_access)`. Then, for each job from 0 to 59,999, with
  `at = 0x4000 + job * 0x4000`: add a sealed file of 0x1000 bytes, call
  `map_at(at, 0x1000, read_only, :private(file, 0))`, load a byte, call
  `map_at(at, 0x1000, no_access)`, and close the file. Nothing is ever stored.
- *Right answer.* A peak of about 10 MB, which is what it takes if the files and mappings are of 0x4000
  bytes. README.md says that "a host page of zeros takes no memory until its first store", and the
  ticket that "a run's peak depends on the files that it's still using".
- *What it did.* It peaked at 996 MB, which is four times the size of all the files together.
- *Other ways to see it.* 20,000 such jobs of 0x5000 bytes, placed end to end, peak at 254 MB. Grow an
  empty file to 1 GiB, map it shared at 0x4000, and map zeros over it 4 KiB at a time: that peaks at
  1,103 MB, against 10 MB at 16 KiB a time.

**2. The bookkeeping of an unmapped range isn't used again at another address.** This only matters
in an address space that's far larger than the default.
- *Input.* `Memory.new(1 << 40)`, a size that README.md says works. For each job from 0 to 199: add an
  empty writable file, grow it to 1 GiB, map it shared at `job << 30`, unmap it and close it.
- *Right answer.* About the 23 MB that one job takes, since nothing is mapped or open between jobs.
  README.md says that "other memory that's unmapped is used again", and the ticket's rule on a run's
  peak applies here too.
- *What it did.* It peaked at 1,083 MB.

### For the owner to decide
- **One page keeps all of a closed file** (the open question in NOTES.md). 1,000 jobs that each close a
  sealed file of 1 MiB, and keep one private page that they've stored to, peak at 1,072 MB. That's as
  much as the run that the ticket complains of.
- **An id from another address space can be taken for one of this one's files.** Add one file to each
  of two address spaces, and pass the second's id to the first's `close_file`. That succeeds, and
  closes the first's own file for good. README.md says that such an id has no meaning. Should it be
  refused?
- **Many awkward mappings of the same page of a writable file slow the calls on that page.** With
  32,000 of them, a `write_file` of one byte takes 0.6 ms. Mapping that block aligned, shared and
  writable and unmapping it takes 54 ms, against 15 µs with 32. README.md lists as tested that "a call
  on a few pages doesn't slow down among many other mappings", with no such exception.

### What README.md calls proved
It now names these gaps in the claims. None showed a wrong answer when it was tried.
- No claim says that a file stays open until it's closed. An `unmap` that closed and freed an open file
  along with its last page would meet its claim to change no file.
- "Give no hole memory" is proved of the file's own blocks. An awkward copy or a private store still
  takes memory, and no claim bounds that.
- A host page that goes straight through doesn't count as owning its memory, so "no frame is free
  while it has an owner" doesn't rule out its showing freed memory.
- The proof on copies of sealed files leaves out `add_file`, which every run that has one calls.

## 2027-01-08, second review, at 43ea920

The code is as it was for the review above, so its bugs are still open. This one found two more, both
of time. No byte, fault, address or row of the report broke a rule.

### What was tried
All but the demo and the benchmarks ran in a separate project that added the package by `stet add`.
- 20 million random steps against another new model, for what the last one left out: where `map` and
  `remap` go, when they have no room, exactly which accesses are fast, what goes straight through, and
  the report's counts, addresses, reasons and order. There were up to 3,001 small pages and 558 gaps.
- Copying an address space, changing the original, and carrying on with the copy.
- A long `write` and a `store64` across two views of one file page, here and on a real Linux kernel.
- Time and peak memory: a window that slides along a growing log, 1,000 buffers that grow in turn,
  protecting and storing page by page, emptying and regrowing a mapped file, and 100,000 new spaces.
- README.md's example, the demo, both benchmarks, and file ids as the keys of a Map.

### Bugs

**1. Appending to a file is slowed by mappings that never had the added pages.**
- *Input.* Add a writable file of 0x41000 bytes, and call `map(0x41000, read_only, :shared(file, 0))`
  10,000 times. Then append a byte at a time with `write_file`, until the file has 0x80000 bytes.
- *Right answer.* About 60 ms, which is what it takes if the mappings are of 0x40000 bytes. README.md
  says that a resize "takes time for the pages that it adds or cuts, in each mapping that was made of
  them", and no mapping was made of these. It also says that "a call on a few pages doesn't slow down
  among many other mappings".
- *What it did.* It took 10 to 12 s, and 1.1 s with 1,000 mappings. As many appends again, from 0x80000
  on, took about 60 ms.

**2. Unmapping takes time for pages that were never mapped.** This only matters in an address space
that's far larger than the default.
- *Input.* `Memory.new(1 << 40)`, a size that README.md says works. For each of 1,000 jobs: map 0x4000
  bytes of zeros, store a byte, and clear the space for the next job with `unmap(0, memory.size)`.
- *Right answer.* A second at most, since only one host page is ever mapped. In the default space the
  same jobs take 0.55 s.
- *What it did.* It took 129 s.

### For the owner to decide
- **A long `write` that succeeds can leave other bytes than a string instruction does.** Map a writable
  file of 0x1000 zeros read-write, shared at 0x4000 and private at 0x5000. Call
  `write(0x4800, [7; 0x900])`. The byte at 0x5800 is then 0, where `rep movsb` on Linux leaves 7,
  because there the private page follows the file until the copy reaches it. A copy in another order
  could leave 0, and a `store64` across the two pages agrees with Linux. But NOTES.md lists a
  difference only for a long `write` that faults. Should this one be listed too, or mended?
- **Small calls of `map` use up four times their size.** After 200,000 calls of
  `map(0x1000, read_write)`, a `map` of 1 GiB has no room, with 3.2 GiB unmapped. After 262,143, nor
  has one of 16 KiB. With a store to each, 100,000 such pages peak at 1,623 MB, against 411 MB when
  they're mapped four at a time. An old program that gets its memory a page at a time would meet both,
  and neither README.md nor NOTES.md warns of it.
- **A negative offset or size of a file stops the caller.** Passing an Int of -1 to `read_file`,
  `write_file` or `resize_file`, or mapping `:private(file, -4096)`, panics at the call, since those
  take a `Size`. So does resizing to more than 2^56 bytes. README.md says that a call fails with a
  `Refusal` where a real machine would return an error. Should these, or should it tell the caller to
  check what the old program passes?
