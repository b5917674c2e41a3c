# smallpages

This Stet package gives an old program the 4 KiB memory pages that it expects, on a simulated host
whose pages are 16 KiB. You make the program's calls on it, such as `mmap`, `mprotect` and each load
and store. The program sees the bytes and faults that it would on Linux with small pages, apart from
the few differences under Limits and in NOTES.md.

## How it works

A *small page* is one of the program's 4 KiB pages. A *host page* is one of the host's 16 KiB pages,
and its four *parts* are small pages. The host can only map or protect a whole host page, so it
allows just what all four parts allow. Those accesses take the *fast path*. Any other is *checked*
against its small page, and a report names the mappings that pay for such checks.

Files live in the host's memory, in *blocks* of 16 KiB. A host page goes *straight through* if it
shows a block itself, with no copy. For that its parts have to *line up*, each at the place that it
has in the block. A mapping that doesn't line up is *awkward*, and its bytes are copied. So are
those of one that shares its host page with zeros, another block or a private page that has been
stored to, or where a private mapping meets a shared one.

A *sealed* file can never change, like a running program's own executable. A *hole* is a block that
nothing has written. It reads as zeros, and takes no memory.

## Using it

Add this folder to your project with `stet add DIR local/smallpages`, and run this with `stet run`.

```stet
import local/smallpages { Memory, read_only, read_write }

fn main() {
  var memory = Memory.new()
  heap = memory.map(0x8000, read_write, name: "heap")
  memory.protect(heap, 0x1000, read_only)

  memory.store32(heap + 0x1000, 42)
  memory.store32(heap, 42) catch fault { Console.print("{fault}") }
  Console.print("{memory.report()}")
}
```
```text
can't store at 0x00004000: the page's protection forbids it
mapping  from        pages  checked  because
heap     0x00005000      3  store    the host page has mixed protections
```

To see a whole program loaded, with files, run `stet run demo/main.stet` in this folder.

| Call | What it does |
|-|-|
| `Memory.new(size)` | Makes an address space, of 4 GiB by default. The size has to be a multiple of 4 KiB. |
| `map(size, protection, source, name)` | Maps at an address that suits the host, and returns it. |
| `map_at(address, size, protection, source, name)` | Maps over whatever is there, like `MAP_FIXED`. |
| `unmap(address, size)`, `protect(address, size, protection)` | Work like `munmap` and `mprotect`. |
| `remap(address, old_size, new_size, placement)` | Grows, shrinks or moves mapped pages, like `mremap`, and returns their address. |
| `load8` to `load64`, `store8` to `store64` | Access a little-endian number at any address. |
| `read`, `write`, `fetch` | Access a run of bytes. `fetch` reads instructions. |
| `add_file(contents, mode)` | Adds a `:writable` or `:sealed` file, and returns an id that no other file gets. |
| `read_file`, `write_file`, `resize_file`, `file_size` | Work like `pread`, `pwrite`, `ftruncate` and `fstat`. Offsets and sizes go from 0 to 2^56. |
| `close_file(file)` | Closes a file. That's never refused if it's open. |
| `report()` | Names the mappings that have lost the fast path. Print it, or read its `losses`. |
| `is_fast(address, access)`, `is_straight_through(address)` | Say how the host serves one address. |

A protection gives the rights to load, store and fetch, and the right to store brings the right to
load. A source is `:zeros` (the default), `:private(file, offset)` or `:shared(file, offset)`. An
access fails with a `Fault` where a real machine would raise a signal, and the other calls fail with
a `Refusal` where it would return an error.

A remap's old range may be part of a mapping, or span several. Shrinking unmaps its tail, and growth
continues its last page. A page that moves keeps its bytes, protection, name, sharing and place in
its file. The placement says where the range goes:
- With `:in_place`, the default, it never moves, and only grows over unmapped pages.
- With `:anywhere`, it stays in place if it can, and otherwise moves to a gap.
- With `:at(address)`, it always moves, and replaces whatever is there. It's refused as
  `:overlapping` if the two ranges share a small page.

## Reading the report

| Reason | What's checked | To get the fast path back |
|-|-|-|
| `unmapped_neighbor` | Every access | Start and end the mapping on a multiple of 16 KiB. |
| `mixed_protections` | What a neighbor forbids | Change protections only at multiples of 16 KiB. |
| `end_of_file` | Every access | Pad the file to a multiple of 16 KiB. |
| `copy_on_write` | Stores, until each private part has had one | Add the file as `:sealed`. |
| `shared_copy` | Stores, which have to reach the file | Line the mapping up with its file, as `map` does. |
| `stale_copy` | Loads and fetches, while a mapping that lines up can write to the original | Do the same. |

## Limits

- **A closed file.** As on Linux, its mappings keep their bytes and their sharing, and can still be
  protected, moved and grown. One page may keep all of the file's memory, even a page that's past
  the end or has had a private store.
- **Files' ids.** An id from another address space isn't always refused, and may be taken for one of
  this one's files. The caller has to keep them apart.
- **Awkward mappings.** A call on a page of a writable file may take longer for each awkward mapping
  of that page, since each has a copy to keep up. A copy takes its full size, even of a hole.
- **Long writes.** A `write` stops all its private pages following their files before it stores any
  byte. So if it crosses a shared view of a file's page and then a private one, the private one
  doesn't show what was stored through the other, as it would after `rep movsb`.
- **Small mappings.** `map` gives each a host page to itself while there's room. So one of 4 KiB can
  use 16 KiB of addresses, and as much memory once it's stored to.
- **Large address spaces.** An empty one of 4 GiB takes well under 1 MB, but each host page reserves
  8 bytes, which stay once they're used. So a space of 2^40 bytes works, and one of 2^47 may run out
  of memory. Each MiB of addresses also takes 4.5 KiB until nothing is mapped there, and that's then
  used again anywhere.
- **Unmapped memory.** It's used again, but isn't given back until the address space is dropped. A
  file keeps a written block until it's cut off or the file is freed. The host also keeps up to
  1.5 MiB of finished copies of sealed files, in case they're mapped again.

## Speed

These times are from one x86-64 machine, where a plain array's access took 0.6 ns. bench/main.stet
measures the accesses, and bench/typesetter.stet times a long run of a typesetting program.

| Work | Time |
|-|-|
| A 32-bit access, on the fast path or checked against its small page | 1 to 2 ns |
| A store to a shared copy | 22 ns, or 2.5 ns in a run of stores to one page |
| A checked store to a shared page that goes straight through | 25 ns |
| A load from a stale copy | 15 ns |
| A move of 256 MiB by a multiple of 16 KiB, which hands over the program's own host pages | 2 ms |
| Any other move of 256 MiB, which copies them | 90 ms |
| The typesetter's 310 million accesses and 200,000 rounds of mapping, in 82 MB | 1.2 s |

## What's proved

These hold for a new address space, and after any calls on it that don't panic. The numbers are
those of the rules in NOTES.md. The proofs are about the package's records of what each small page
is mapped from, what it permits, and which bytes it should show. **That a load returns those bytes,
and that a store changes just the right ones, is only tested.**

- **Accesses fault exactly when they should (1, 8).** One succeeds just if every small page that it
  touches permits it, and a fault gives the first byte that can't be reached. Wherever a store would
  succeed, so does a load.
- **Mapping does what it's asked, and no more (1, 2, 7).** `map_at`, `unmap` and `protect` are
  refused exactly when they should be. They and `map` set up their pages as asked, and new zeros are
  all zeros. They change no file and no page outside their range, and `protect` changes no byte at
  all.
- **A remap keeps its pages (10, 11).** Each page that it keeps or moves has the bytes, faults,
  protection, sharing and place in its file that it had. Each added page has the last one's
  protection, and is zeros or its file's next page. The rest of the old range is unmapped, and no
  file or other page changes. A refused remap changes nothing. It's refused as misaligned, for its
  size, as out of range or as overlapping exactly when it should be.
- **The fast path is safe, and isn't lost needlessly (3, 4).** An access is fast only if all four
  parts permit it. It's then always fast if each part is the program's own memory or a private page
  of a sealed file, or if all four line up with one block. The exception is a store to a private
  mapping that still follows a writable file. A fast load or fetch within one host page is never
  checked, and nor is a fast store once the host has made the page ready for stores.
- **What lines up goes straight through (5).** A host page does so exactly when its parts that have
  bytes line up with one block, and are all shared, or all private with no store on record.
- **The report is exact (6).** It lists each access that's permitted but isn't fast, under the name
  on record for its mapping, and nothing else.
- **A private store stays private (7, 9).** A store that succeeds changes no mapping or protection,
  and is on record for each private page that it touched, so mapping or unmapping a neighbor can't
  lose it. If it touched no shared page, it changed no file. Such a store leaves every hole a hole,
  as do the calls on mappings.
- **A file stays open until it's closed (12).** Its id is then never open again, and a call is
  refused as closed exactly when it's passed an id that isn't open. Closing changes no page and no
  other file.
- **Calls on files check their numbers (13).** A read, write or mapping of an open file is refused
  for its offset, and a resize for its size, exactly when that's out of range. A refused call on a
  file changes nothing. Writing or resizing a file changes no page's protection, source or sharing.
- **Memory has one owner (14).** What belongs to a file or a host page is never free, and never
  belongs to a second one. Freeing a host page's zeros, or an unmapped range's bookkeeping, changes
  no page that's left.

Where no file changes, that leaves out one that was closed and has no page left. Where a page is as
it was, a private page of a sealed file may have become the program's own, with the same bytes and
faults.

Three things aren't proved but are checked on every call: that a range which moves anywhere lands in
the address space and clear of its old pages, that each loss in the report has a reason, and any
index or arithmetic that the compiler couldn't prove safe.

## What's only tested

- **Bytes.** The tests alone show that loads and stores reach the right bytes, that a fault leaves
  them as they were, and which cause it gives. They also show what the calls on files do to bytes
  and to the pages past the end, even pages that were moved or added.
- **Copies and shared memory.** They show that copies keep up with their files, that a hole's first
  write reaches just the mappings that follow it, and that a page which goes straight through shows
  the right block and never freed memory. For a sealed file's private pages, the calls on mappings
  and `close_file` are proved to keep the copies right, but the other calls aren't.
- **Choices.** They show which address `map` or `remap` chooses and that it's free, when there's no
  room, whether a remap's range is all mapped, and whether growth adds zeros or a file's pages. They
  also show which refusal a call gives where that isn't proved above, and that no offset or size
  makes a call panic.
- **Fast paths.** They show that a page's first store leaves it ready for more, that a store is only
  counted against a host page as NOTES.md says, and that loads from other copies are fast unless the
  copy is stale.
- **The report's details.** They show its counts, addresses, reasons, order and text, and that a
  mapping keeps its name.
- **Time and memory.** They show all that's said of these, including when a closed file is freed,
  and that using its memory for a later file disturbs no other.

Most of these tests compare random calls of every kind with a plain small-page machine, and check
every page after each call. One script also compares 500,000 calls with a real Linux kernel. It
leaves out `write`, `fetch`, closed files' ids, remaps of several old pages or to anywhere, and the
places where real machines differ.

## Working on it

Run `stet test` as you work. Before a change lands, run `stet prove --thorough` and
`stet test --thorough --scripts`.

| Where | What's there |
|-|-|
| smallpages.stet | It has the public names. |
| src/ | Start at memory.stet. Claims are at the top of each function, in the terms of the `_terms` files, and settled.stet says what holds between calls. The tests here look inside the package. |
| tests/ | These tests use the public names, and `stet test` runs them. machine.tests is the plain machine. |
| test/ | These scripts only run with `--scripts`. Each is a process of its own, so it can measure real time and peak memory, or ask the kernel. |
