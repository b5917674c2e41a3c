# smallpages

A Stet package that gives an old program 4 KiB mappings and protections on a simulated host whose
pages are 16 KiB. The program sees the bytes and faults that it would on Linux with small pages.

Aligned file mappings go straight through, and awkward ones are copied. A host page allows only what
all four of its parts allow, and any other access is checked against the small pages. A report names
the mappings that pay for such checks.

## Using it

Add this folder to your project with `stet add DIR local/smallpages`.

```stet
import local/smallpages { Memory, read_only, read_write }

fn main() {
  var memory = Memory.new()
  heap = memory.map(0x8000, read_write, name: "heap")
  memory.protect(heap, 0x1000, read_only)

  memory.store32(heap + 0x1000, 42)
  memory.store32(heap, 42) catch fault { Console.print("{fault}") }
  Console.print("{memory.report()}")
}
```
```text
can't store at 0x00004000: the page's protection forbids it
mapping  from        pages  checked  because
heap     0x00005000      3  store    the host page has mixed protections
```

demo/main.stet loads a whole program, with files. Try it with
`stet build demo/main.stet -o tmp/demo && tmp/demo`.

| Call | What it does |
|-|-|
| `Memory.new(size)` | Makes an address space, of 4 GiB by default. Empty, it takes well under 1 MB of real memory. |
| `map(size, protection, source, name)` | Maps at an address that suits the host, and returns it. |
| `map_at(address, size, protection, source, name)` | Maps over whatever is there, like `MAP_FIXED`. |
| `unmap(address, size)`, `protect(address, size, protection)` | Like `munmap` and `mprotect`. |
| `load8` to `load64`, `store8` to `store64` | Access a little-endian number at any address. |
| `read`, `write`, `fetch` | Access a run of bytes. `fetch` reads instructions. |
| `add_file(contents, mode)` | Adds a `:writable` or `:sealed` file. Files live in the simulated host's memory. |
| `read_file`, `write_file`, `resize_file`, `file_size` | Like `pread`, `pwrite`, `ftruncate` and `fstat`. |
| `report()` | Names the mappings that have lost the fast path. Print it, or read its `losses`. |
| `is_fast(address, access)`, `is_straight_through(address)` | Say how the host serves one address. |

A source is `:zeros` (the default), `:private(file, offset)` or `:shared(file, offset)`. An access
fails with a `Fault` where a real machine would raise a signal, and the other calls fail with a
`Refusal` where it would return an error.

## Reading the report

| Reason | What's checked | To get the fast path back |
|-|-|-|
| `unmapped_neighbor` | Every access | Start and end the mapping on a multiple of 16 KiB. |
| `mixed_protections` | What a neighbor forbids | Change protections only at multiples of 16 KiB. |
| `end_of_file` | Every access | Pad the file to a multiple of 16 KiB. |
| `copy_on_write` | Stores, until each private part has had one | Add the file as `:sealed`. |
| `shared_copy` | Stores, which have to reach the file | Align the mapping with its file, as `map` does. |
| `stale_copy` | Loads and fetches, while an aligned mapping can write to the original | The same. |

## Speed and memory

bench/typesetter.stet is a long run of a typesetting program, with 310 million accesses and 200,000
rounds of mapping. On one x86-64 machine it took about 1 s and 22 MB. These times are from
bench/main.stet on that machine, where a plain array's access took 0.6 ns.

| A 32-bit access | Time |
|-|-|
| On the fast path, or checked against its small page | 1 to 2 ns |
| A load from zeros that have had only a few stores | 5 ns |
| A store to a shared copy | 22 ns, or in the typesetter's runs of stores to one page, 2.5 ns |
| A load from a stale copy | 15 ns |

A host page of zeros keeps just the bytes around its stores, in about 300 bytes, until it has had
32 stores or they don't fit. It's as free of checks as any other page, but slower to reach until
then. The host also keeps up to 1.5 MiB of copies that awkward mappings of sealed files have
finished with, in case they're mapped again. Other memory that's unmapped is used again, but isn't
given back until the address space is dropped.

## What's proved

These hold for a new address space, and after any calls on it that don't panic.
- A host page allows an access without checks only if all four of its parts allow it. The test for a
  fault, which asks the host first, always agrees with the layer's table of small pages. Nor does the
  quick check of a small page let through an access that the table forbids.
- A uniform host page has the fast path for all that its parts allow. It's uniform if the parts are
  all the program's own memory or private pages of sealed files, or are one aligned block of a file.
  The exception is stores to a private mapping that still follows a writable file.
- `unmap` removes just the small pages in its range from that table. Every other keeps its mapping
  and its protection.
- A host page that shows a file, sealed or not, is planned to go straight through exactly when every
  part that has bytes lines up with one block of that file, and they're all shared or all private.
  A private part that may hold a store doesn't line up. Telling which ones may is only tested.
- Once the host says that a page's frame has had a store, the page's private parts of sealed files
  are counted as the program's own memory. Neither planning a host page nor saving its copies takes
  its frame away, so long as it keeps a part that's the program's own. That the counting always comes
  before those two is only tested.

## What's only tested

The bytes themselves are only tested, including that neighbors keep theirs after an `unmap`, and
those of saved copies and of pages that have no frame yet. So are what the other calls put in the
table, that each read and write tests all of its pages, that a run of stores to a shared copy stops
when its page changes, that the host maps what was planned, the choice of addresses, and the report.
Indexes and arithmetic that the compiler couldn't prove are checked at run time.

Random calls are compared with a plain small-page machine (tests/machine.tests), and after each one
the test checks which host pages go straight through. A short run of the typesetter's work is
compared with that machine too. test/against_linux.sh compares 400,000 calls with a real Linux
kernel. That comparison leaves out fetches, sealed files, and the places where NOTES.md says that
real machines differ.
