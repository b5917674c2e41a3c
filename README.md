# smallpages

A Stet package that gives an old program 4 KiB mappings and protections on a simulated host whose
pages are 16 KiB. The program sees the bytes and faults that it would on Linux with small pages,
apart from the few differences in NOTES.md.

Aligned file mappings go straight through, and awkward ones are copied. A host page allows only what
all four of its parts allow, and any other access is checked against the small pages. A report names
the mappings that pay for such checks.

## Using it

Add this folder to your project with `stet add DIR local/smallpages`.

```stet
import local/smallpages { Memory, read_only, read_write }

fn main() {
  var memory = Memory.new()
  heap = memory.map(0x8000, read_write, name: "heap")
  memory.protect(heap, 0x1000, read_only)

  memory.store32(heap + 0x1000, 42)
  memory.store32(heap, 42) catch fault { Console.print("{fault}") }
  Console.print("{memory.report()}")
}
```
```text
can't store at 0x00004000: the page's protection forbids it
mapping  from        pages  checked  because
heap     0x00005000      3  store    the host page has mixed protections
```

demo/main.stet loads a whole program, with files. Try it with
`stet build demo/main.stet -o tmp/demo && tmp/demo`.

| Call | What it does |
|-|-|
| `Memory.new(size)` | Makes an address space, of 4 GiB by default. Empty, it takes well under 1 MB of real memory. The size has to be a multiple of 4 KiB. |
| `map(size, protection, source, name)` | Maps at an address that suits the host, and returns it. A file lines up if any gap allows that. |
| `map_at(address, size, protection, source, name)` | Maps over whatever is there, like `MAP_FIXED`. |
| `unmap(address, size)`, `protect(address, size, protection)` | Like `munmap` and `mprotect`. |
| `remap(address, old_size, new_size, placement)` | Grows, shrinks or moves mapped pages, like `mremap`, and returns their address. |
| `load8` to `load64`, `store8` to `store64` | Access a little-endian number at any address. |
| `read`, `write`, `fetch` | Access a run of bytes. `fetch` reads instructions. |
| `add_file(contents, mode)` | Adds a `:writable` or `:sealed` file. Files live in the simulated host's memory. |
| `read_file`, `write_file`, `resize_file`, `file_size` | Like `pread`, `pwrite`, `ftruncate` and `fstat`. |
| `close_file(file)` | Closes a file, like `close`. Its mappings carry on. |
| `report()` | Names the mappings that have lost the fast path. Print it, or read its `losses`. |
| `is_fast(address, access)`, `is_straight_through(address)` | Say how the host serves one address. |

A protection gives the rights to load, store and fetch, and the right to store brings the right to
load. A source is `:zeros` (the default), `:private(file, offset)` or `:shared(file, offset)`. An
access fails with a `Fault` where a real machine would raise a signal, and the other calls fail with
a `Refusal` where it would return an error.

A file's offsets and its size go from 0 to 2^56. Any other offset is refused as `:bad_offset`, even
for no bytes, and any other size as `:bad_size` or `:file_too_large`. Only `:closed_file` comes before
these.

### Remapping

`buffer = memory.remap(buffer, size, 2 * size, :anywhere)` doubles a buffer. Every page of the old
range has to be mapped, but it may be part of a mapping, or span several. Shrinking unmaps the tail,
and growth continues the last page, with zeros or its file's next pages. A page that moves keeps its
bytes, protection, name, sharing and place in its file.

| Placement | Where the range goes |
|-|-|
| `:in_place` (the default) | It never moves. Growth has `:no_room` unless the added pages are unmapped and in the address space. |
| `:anywhere` | It stays in place if it can. Otherwise it moves to a gap, lined up with its first page's file if any gap allows that, and never to address 0. |
| `:at(address)` | It always moves, and replaces whatever is there. It's refused as `:overlapping` if the two ranges share a small page. |

### Closing files

`memory.close_file(file)` is never refused for an open file. From then on, every call that's passed
its id is refused as `:closed_file`, before any other refusal. No later file gets that id.

As on Linux, pages that were mapped from the file keep their bytes and their sharing, and can still be
protected, moved and grown. The file's memory is used again once it's closed and its last page is
unmapped or replaced.

### Limits

- **A closed file.** Its mappings carry on, and one page may keep all of its memory, even a page that's
  past the end or has had a private store.
- **Files' ids.** An id from another address space isn't always refused, and may be taken for one of
  this one's files. The caller has to keep them apart.
- **Awkward mappings.** A call on a page of a writable file may take longer for each awkward mapping
  of that page, since each has a copy to keep up.
- **Long writes.** A `write` stops all its private pages following their files before it stores any
  byte. So if it crosses a shared view of a file's page and then a private one, the private one
  doesn't show what was stored through the other, as it would after `rep movsb`.
- **Small mappings.** `map` gives each a host page to itself while there's room. So one of 4 KiB can
  use 16 KiB of addresses, and as much memory once it's stored to.

## Reading the report

| Reason | What's checked | To get the fast path back |
|-|-|-|
| `unmapped_neighbor` | Every access | Start and end the mapping on a multiple of 16 KiB. |
| `mixed_protections` | What a neighbor forbids | Change protections only at multiples of 16 KiB. |
| `end_of_file` | Every access | Pad the file to a multiple of 16 KiB. |
| `copy_on_write` | Stores, until each private part has had one | Add the file as `:sealed`. |
| `shared_copy` | Stores, which have to reach the file | Align the mapping with its file, as `map` does. |
| `stale_copy` | Loads and fetches, while an aligned mapping can write to the original | The same. |

An aligned mapping is copied too in a host page that it shares with other bytes: zeros, another
block, a private page that has been stored to, or a private mapping beside a shared one.

## Speed and memory

bench/typesetter.stet is a long run of a typesetting program, with 310 million accesses and 200,000
rounds of mapping. On one x86-64 machine it took about 1.2 s and 82 MB. These times are from
bench/main.stet on that machine, where a plain array's access took 0.6 ns.

| A 32-bit access | Time |
|-|-|
| On the fast path, or checked against its small page | 1 to 2 ns |
| A store to a shared copy | 22 ns, or in the typesetter's runs of stores to one page, 2.5 ns |
| A checked store to a shared page that goes straight through | 25 ns |
| A load from a stale copy | 15 ns |

A host page of zeros takes no memory until its first store, which has to clear 16 KiB. It gives
that memory up again when a part is replaced or unmapped and only zeros are left, so such a call may
read the other 12 KiB. The host keeps up to 1.5 MiB of copies that awkward mappings of sealed files
have finished with, in case they're mapped again. Other memory that's unmapped is used again, but
isn't given back until the address space is dropped.

A 16 KiB block of a file takes memory once it's written, and keeps it until it's cut off or the file
is freed. Before that write it's a *hole*. A mapping that goes straight through to a hole takes only
bookkeeping, which is about 35 MB for 2 GiB. An awkward copy of a hole takes its full size, as any
copy does.

Freeing a closed file takes time for its written blocks, and leaves no record of it behind. A run of
2,000 jobs that each add, map, unmap and close a file of 1 MiB peaks at about 5 MB.

A remap in place takes time only for the pages that it adds or cuts. A move by a multiple of 16 KiB
hands over whole host pages of the program's own memory, at about 2 ms for 256 MiB. Any other move
copies them, at about 90 ms for 256 MiB, and frees the old ones as it goes. It skips small pages that
are all zeros, so they take no memory. Copies of files are made again at the new address.

A file's resize takes time for the pages that it adds or cuts, in each mapping that was made of them
or grown over them and still has a page. The rest of the file and its other mappings cost nothing,
except for awkward copies of a block whose fast stores the resize starts or stops. A hole's first
write likewise takes time for its own block.

An address space reserves 8 bytes for each host page, so one of 2^40 bytes works, and one of
2^47 may run out of memory. Those bytes stay once they're used. The rest of the bookkeeping comes in
4.5 KiB for each MiB of addresses, and is used again anywhere once that MiB has nothing mapped.
`unmap` and `report` skip such addresses, however many there are.

## What's proved

These hold for a new address space, and after any calls on it that don't panic. The numbers are
those of the rules in NOTES.md.

The proofs are about the package's records: what each small page is mapped from, what it permits, and
which bytes it should show. Those are its file's bytes, unless it's the program's *own* memory, as
zeros are, or may hold a private store. **That a load returns those bytes, and that a store changes
just the right ones, is only tested.** So are a run's time and peak memory.

- **Faults (1).** Each load, store, `read`, `write` and `fetch` succeeds exactly when every small page
  that it touches permits it, on or off the fast path. A fault gives the first byte that can't be
  reached. A store that succeeds changes no mapping or protection.
- **Loads (8).** Wherever a store would succeed, so does a load.
- **Mapping (1).** `map_at`, `unmap` and `protect` are refused exactly when they should be, and
  otherwise map, unmap or protect the pages as asked. If `map` succeeds, it maps them at the address
  that it returns. A new mapping of zeros has only zeros. `write_file` and `resize_file` change no
  page's protection, nor what it was mapped from, nor whether it's shared.
- **Neighbors (2, 7).** `map`, `map_at`, `unmap` and `protect` change no file, and no page outside
  their range. `protect` changes no byte at all.
- **Remapping (10, 11).** Each page that `remap` keeps or moves has the bytes, faults, protection,
  sharing and place in its file that it had. Each added page has the last one's protection, and is
  either zeros or its file's next page. What's left of the old range is unmapped. No file changes, nor
  any page outside the two ranges. In place or at a given address, it returns that address. That a
  range which moves anywhere lands in the address space, clear of its old pages, is checked on every
  call.
- **Refused remaps (11).** A refused remap changes nothing. It's refused as misaligned, for its size,
  as out of range or as overlapping exactly when it should be, in that order. When it's refused as not
  mapped or for lack of room is only tested.
- **The fast path (3, 4).** An access to a host page is fast only if all four parts permit it. It's
  then always fast if the page is *uniform*: each part is the program's own or a private page of a
  sealed file, or all four show one aligned block of a file. The exception is a store to a private
  mapping that still follows a writable file. A load or a fetch within a fast host page is never
  checked, however few stores that page has had. Nor is a store, once the host has made the page
  ready for stores.
- **Straight through (5).** A host page goes straight through, and `is_straight_through` says so,
  exactly when all its parts that have bytes line up with one block of a file, and are all shared, or
  all private with no store on record.
- **The report (6).** It lists each access that a small page permits but that isn't fast, under the
  name on record for that page's mapping, and lists nothing else. That each has a reason is checked
  on every call.
- **Private stores (7).** A store that succeeds is on record for each private page that it touched, so
  mapping or unmapping a neighbor can't lose it. If it touched no shared page, it changed no file.
- **Holes (9).** A hole is still a hole after `map`, `map_at`, `unmap`, `protect` or `remap`, and after
  a store that succeeds and touches no shared page. A copy of it may take memory all the same. The
  step that puts bytes in a file changes only those, so the rest of a hole is still zeros, and other
  files and mappings of zeros are as they were. That it's given the right bytes and offset is only
  tested.
- **Offsets (13).** For an open file, `read_file`, `write_file`, `map` and `map_at` are refused for
  their offset exactly when it's below 0 or above 2^56. `resize_file` is refused as too small or too
  large exactly when its size is. A refused call on a file changes nothing. That no offset or size
  makes a call panic is only tested.
- **Closing (12).** Closing an open file succeeds, and its id is never open again. `map`,
  `map_at` and the calls on a file are refused as closed exactly when its id isn't open, whatever else
  is wrong, and then change nothing. Closing a file closes no other, and changes no page and no file.
  No other call closes a file. `map`, `map_at`, `unmap`, `protect` and `remap` keep the size and the
  bytes of every file that was open before them.
- **The host's memory (14).** Memory that belongs to a file or to a host page is never free, and never
  belongs to a second one. A page keeps its bytes when it gets memory of its own. A page that goes
  straight through only borrows its file's memory, and that it never shows freed memory is only
  tested. Freeing a host page's zeros, or an unmapped range's bookkeeping, changes no page that's
  left.

Where a rule says that no file changes, it leaves out one that was closed and has no page left. Where
it says that a page is as it was, a private page of a sealed file may have become the program's own,
with the same bytes and faults.

One rule is proved of only some calls: every copy of a sealed file's private page has the file's
bytes, until its host page is stored to. `map`, `map_at`, `unmap`, `protect`, `remap` and `close_file`
keep that true. That stores, `add_file`, `write_file` and `resize_file` do is only tested.

The claims are at the top of each function. Their terms are in src/*_terms.stet, and src/settled.stet
says what holds between calls.

## What's only tested

- That a load returns a page's bytes, and a store changes just those that it was given. The proofs
  cover some of the host's steps, but not a whole access. Nor do they say that a fault leaves the
  buffer and the memory as they were, or which cause it gives.
- That copies of writable files, and of shared mappings, keep up with their files.
- That a host page which goes straight through shows the right block. For private pages of a sealed
  file, that's proved of the calls on mappings.
- That a hole's first write is seen by every mapping that follows it, and by no other. Also that a
  resize gives no hole memory. test/scratch_file.stet measures the peak for an empty file of 2 GiB.
- What the calls on files do to bytes, and which pages they put past the end. That includes that a
  resize finds every mapping, and keeps its neighbors' stores.
- That a store is counted against a host page only if there was one, and for no longer than NOTES.md
  says.
- Which address `map` chooses, that it's free and lines up if it can, and when there's no room.
- Which refusal a call gives, apart from a closed file's, those for a file's offset or new size, and a
  remap's first four.
- That a remap finds out whether its old range is all mapped, and whether there's room. That growth in
  place and a move anywhere only use unmapped pages, and which address the latter chooses. Whether
  growth adds zeros or a file's pages.
- That later writes and resizes of a file reach the pages that a remap moved or added, and which
  mapping the report counts those with.
- What a remap costs. test/large_remaps.stet measures time and memory for buffers of up to 1 GiB.
- That a closed file's memory is freed as soon as it has no page, and that a file which is added later
  disturbs no other. test/batch_jobs.stet measures time and memory for up to 4 million files.
- The report's counts, addresses, reasons, order and text, and that a mapping keeps its name.
- That a uniform page's first store leaves it ready for more. Also that loads and fetches from other
  copies of files are fast, unless the copy is stale. test/few_stores.stet times the loads from a
  page that has had eight stores.
- That memory is used again, and that a call on a few pages doesn't slow down among many other
  mappings, blocks or files (test/crowds.stet, test/appending.stet).
- That a host page of unused zeros takes no memory (test/given_back.stet), and that unmapped addresses
  cost little memory and no time (test/jobs_at_new_addresses.stet, test/skipping_unmapped.stet).

Indexes and arithmetic that the compiler couldn't prove are checked at run time.

Random calls of every kind are compared with a plain small-page machine (tests/machine.tests). After
each one the test checks every page's bytes, the fast paths, what goes straight through, and the
report. Some runs stay with pages of zeros, with holes, with saved copies, with `map`, with `remap`
or with closing files. A short run of the typesetter's work is compared with that machine too.

test/against_linux.sh compares 500,000 calls with a real Linux kernel, where a read-only file stands
in for a sealed one. It closes writable files while they're mapped. It leaves out `write`, `fetch`,
calls on a closed file's id, remaps of more than one old page or to anywhere, and the places where
NOTES.md says that real machines differ.
