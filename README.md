# compactfit

A real-time allocator whose memory use follows from its counts of objects. It uses the compact-fit method: pages are divided among size classes, objects are reached through handles, and each class has a *tolerance*, which is the most partly used pages that it may have. When a free would exceed that, one object moves into the hole.

Add it with `stet add DIR local/compactfit`, where DIR is this folder.

```stet
import local/compactfit { Heap, Layout, Limits, SizeClass }

fn main() {
  layout = Layout.new(4096, [SizeClass { size: 32, tolerance: 2 }, SizeClass { size: 2048 }])
  pages = layout.page_budget([500, 3])  // Enough for 500 small objects and 3 large ones.
  var heap = Heap.new(layout, Limits { pages, objects: 503, slice_size: 256 })

  first = heap.allocate(2000)
  _ = heap.allocate(2000)
  third = heap.allocate(2000)  // This one needs a second page.

  heap.free(first)  // The third starts to move into the hole.
  heap.write(third, 0, "still here")
  while heap.pending_moves() > 0 { heap.step() }

  Console.print(heap.bytes(third)[..10].utf8_lossy())  // still here
  Console.print("{heap.usage(1).pages} page")  // 1 page
}
```

demo/main.stet is a longer program, which spreads its steps over a controller's ticks. Build it with `stet build demo/main.stet -o tmp/demo`.

## Calls
| Call | What it does | The most that it copies |
|-|-|-|
| `allocate(size)` | Makes an object in the smallest class that holds it. **Its bytes aren't cleared,** and may be an earlier object's. | Nothing |
| `free(handle)` | Frees an object, and may move one other. | One slice |
| `step()` | Continues the oldest pending move. `pending_moves()` counts them. | One slice |
| `bytes(handle)` | Borrows an object's bytes. | Nothing |
| `write(handle, offset, bytes)` | Overwrites part of an object. | Your bytes, twice during a move |
| `has(handle)`, `usage(class)`, `free_pages()` | Say what the heap holds. A class is named by its position in the layout. | Nothing |

None of these has a loop or asks the system for memory. `Heap.new` takes and touches all of it, so call that at startup. A handle belongs to the heap that it came from, and `handle.to_bytes()` and `Handle.from_bytes` let you store one inside an object.

## How much memory it takes
Take a class with n objects, p slots to a page and tolerance k, and let j be the smaller of k and n.
- **With no move pending,** it uses at most j + ⌊(n − j) / p⌋ pages. That's `layout.max_pages(class, n)`, and `layout.page_budget(counts)` adds it up over the classes. With the default tolerance of one, it uses exactly ⌈n / p⌉.
- **An object that's larger than `slice_size` moves in slices.** The free copies the first, and you call `step()` for each of the rest. Until then the move can hold one extra page, which is *draining* and isn't counted as partly used. If another class needs that page, its allocation fails with `:pages_draining`, and succeeds after enough steps.
- **Even if you never call `step()`,** a class uses at most ⌈m / p⌉ pages, where m is the most objects that it has had at once.

Beside its pages, a heap keeps 24 bytes for each object that its limits allow, and 44 for each page. If a class is larger than a slice, add up to 48 for each object, and if one is 65,534 bytes or larger, add 4. The layout has a table of 4 bytes for each size up to the largest class, in steps of the largest power of two that divides every class's size.

## What's proved
These hold for every call that returns.
- A `free` or a `step` moves at most one slice of bytes, and a `write` stores your bytes at most twice. Those three, `allocate` and `bytes` always end, and never allocate from the system.
- The count of partly used pages that a class keeps never exceeds its tolerance.
- A free begins at most one move, and none in a class whose count is below its tolerance.
- Pages that keep a tolerance, with none empty, number at most `max_pages`. With tolerance one, that's the fewest possible.
- A free is refused exactly when its handle refers to nothing, and it leaves other handles live. A freed handle never refers to anything again.
- A call that's refused changes nothing.
- A handle's bytes read back as the same handle.

## What's only tested
That objects keep their bytes through moves and never overlap, that the heap's counts match its real pages, that a class at its tolerance only moves an object for a hole in a full page, the two bounds for pending moves, which allocations, reads and writes are refused, and that no page is lost. tests/ checks these against a plain model after every call, and compares the heap's counts, refusals and bytes with those of a slow heap that makes the same choices. test/soak.stet runs 300,000 objects in exactly their budget of pages. That the calls have no loops is seen by reading the code, and isn't proved. Indexes and sums that the compiler can't prove safe are checked at run time, so a bug there would panic.

## Speed
bench/main.stet frees objects at random and replaces them. These are its mean times on one x86-64 machine, with tolerance one and 256-byte slices. A large heap does the same work in each call, but waits for cache misses.

| Objects | Their size | `allocate` | `free` | `step` |
|-:|-:|-:|-:|-:|
| 1,000 | 64 | 9 ns | 19 ns | |
| 4,000,000 | 64 | 11 ns | 171 ns | |
| 1,000 | 4,096 | 11 ns | 35 ns | 16 ns |
| 100,000 | 4,096 | 16 ns | 156 ns | 42 ns |

bench/controller.stet turns over up to 150,400 objects of five classes in 20 MB of pages, with random reads and writes in between. Its 100 million calls take about 10 s there and 26.5 MB, counting the caller's own work and lists. Most of that time is cache misses: with a hundredth as many objects, the same calls take 2 s. That machine is shared, and its times can double from one run to the next.
