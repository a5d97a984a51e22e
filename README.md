# compactfit

compactfit is a memory allocator for Stet programs that run for a long time and can't afford to pause, such as controllers. You say how many objects of each size you'll have at once, and it tells you how much memory that needs, however long you go on allocating and freeing. It takes all of that memory at startup, and after that no call does more work because the heap is larger, fuller or older.

Its rules on your bytes, its counts of pages and its refusals are [proved](#whats-proved). Its ceiling on work, its figures in bytes and its choice of which object moves are [only tested](#whats-only-tested).

## Getting started
Run these commands in an empty folder, with this package's folder in place of DIR. In a project that you already have, leave out the first.

```sh
echo 'stet 2' > package.stet
stet add DIR local/compactfit
```

Then save this as main.stet, and run `stet run main.stet`:

```stet
import local/compactfit { Heap, Layout, Limits, SizeClass }

fn main() {
  layout = Layout.new(4096, [SizeClass { size: 32, tolerance: 2 }, SizeClass { size: 2048 }])
  pages = layout.page_budget([500, 3])  // Enough for 500 small objects and 3 large ones.
  var heap = Heap.new(take layout, Limits { pages, objects: 503, slice_size: 256 })

  first = heap.allocate(2000)
  _ = heap.allocate(2000)
  third = heap.allocate(2000)  // This one needs a second page.

  heap.free(first)  // The third starts to move into the hole.
  heap.write(third, 0, "still here")
  while heap.pending_moves() > 0 { heap.step() }

  Console.print(heap.bytes(third)[..10].utf8_lossy())  // still here
  Console.print("{heap.usage(1).pages} page")  // 1 page
}
```

It prints `still here` and then `1 page`.

A heap's memory is divided into *pages*, which here have 4,096 bytes. A *layout* lists the *size classes* from smallest to largest, and each page in use holds the objects of one class. You reach an object through its *handle*, because the heap may move it.

Each class has a *tolerance*, which is the most partly used pages that it may have, and is one unless you give another. When a free would exceed that, one object moves into the hole. This is the compact-fit method. An object that's larger than `slice_size` moves one *slice* at a time, so call `step()` when you have time to spare. You can read and write it throughout.

demo/main.stet is a longer program, which spreads its steps over a controller's ticks. Run it from this folder with `stet run demo/main.stet`.

## Calls
| Call | What it does | The most that it copies |
|-|-|-|
| `allocate(size)` | Makes an object in the smallest class that holds it. **Its bytes aren't cleared,** and may be an earlier object's. | Nothing |
| `free(handle)` | Frees an object, and may move one other. | One slice |
| `step()` | Continues the oldest pending move. `pending_moves()` counts them. | One slice |
| `bytes(handle)` | Borrows an object's bytes. | Nothing |
| `write(handle, offset, bytes)` | Overwrites part of an object. | Your bytes, twice during a move |
| `has(handle)`, `usage(class)`, `free_pages()` | Say what the heap holds. A class is named by its position in the layout. | Nothing |
| `set_reserve(class, count)`, `reserve_of(class)` | Set and read how many objects a class is sure to have room for. | Nothing |
| `set_cap(class, count)`, `remove_cap(class)`, `cap_of(class)` | Set, take off and read the count of objects at which a class's allocations are refused. `cap_of` gives `none` for no cap. | Nothing |
| `spare_pages()`, `spare_objects()` | Say what's neither in use nor reserved. | Nothing |
| `room(class)` | Says exactly how many allocations in a class would now succeed in a row. | Nothing |

None of these has a loop or asks the system for memory. `Layout.new` and `Heap.new` take and touch all of it, so call those at startup.

A handle belongs to the heap that it came from, and another heap may take it for one of its own. Once its object is freed, `free`, `bytes` and `write` refuse it as `:stale_handle`. A write that doesn't fit its object is refused as `:out_of_bounds`.

**A heap can't be copied,** and nor can a record that holds one, so a program that uses a heap after moving it doesn't compile. You can move it, keep it in a record, return it, lend it with `edit`, and share it among cores through a `locked port`, as test/cores.stet does. Stet makes one exception, for a test that writes `copy heap`. Layouts and handles can be copied.

## How many pages you need
Take a class with n objects, p slots to a page and tolerance k, and let j be the smaller of k and n.
- **With no move pending,** it uses at most j + ⌊(n − j) / p⌋ pages. That's `layout.max_pages(class, n)`, and `layout.page_budget(counts)` adds it up over the classes. With the default tolerance of one, it uses exactly ⌈n / p⌉.
- **An object that's larger than `slice_size` moves in slices.** The free copies the first, and you call `step()` for each of the rest. Until then the move can hold one extra page, which is *draining* and isn't counted as partly used. If another class needs that page, its allocation fails with `:pages_draining`, and succeeds after enough steps, unless the page will go back to a reserve.
- **Even if you never call `step()`,** a class uses at most ⌈m / p⌉ pages, where m is the most objects that it has had at once.

## Reserves
A page budget only holds while every class keeps to its count. To protect a class from the others, give it a *reserve*. While it has fewer objects than that, its allocations succeed, even if you never call `step()`. Size the heap for the reserves, and add some spare room for the classes to share:

```stet
import local/compactfit { Heap, Layout, Limits, SizeClass }

const messages = 0
const frames = 1

fn main() {
  layout = Layout.new(4096, [SizeClass { size: 128 }, SizeClass { size: 2048 }])
  reserves: [Size; 2] = [1000, 400]
  pages = layout.pages_to_reserve(reserves) + 16  // 232 for the reserves, and 16 spare.
  objects = reserves.sum() + 500  // Spare pages are no use without spare objects.
  var heap = Heap.new(take layout, Limits { pages, objects, slice_size: 256 })
  for class, count in reserves { heap.set_reserve(class, count) }

  while heap.room(messages) > 0 { _ = heap.allocate(100) }  // A burst takes all that it can.

  Console.print("{heap.usage(messages).objects} messages")  // 1500 messages
  Console.print("room for {heap.room(frames)} frames")  // room for 400 frames
}
```

A reserve starts at zero, and isn't a cap. You can set it at any time, and that moves no object. A class with reserve r and p slots to a page *ties up* the larger of r and its count of objects, and the larger of ⌈r / p⌉ and its own pages, draining ones included. The rest is *spare*, so what a class frees goes back to its own reserve first. With a tolerance above one, a class that has gone past its reserve and shrunk again can still hold extra pages, up to `max_pages` in all.

## Caps
That burst took all 500 spare objects. To leave some for the other classes, give its class a *cap*:

```stet
import local/compactfit { Heap, Layout, Limits, SizeClass }

const messages = 0
const frames = 1

fn main() {
  layout = Layout.new(4096, [SizeClass { size: 128 }, SizeClass { size: 2048 }])
  var heap = Heap.new(take layout, Limits { pages: 248, objects: 1900, slice_size: 256 })
  heap.set_reserve(messages, 1000)
  heap.set_reserve(frames, 400)
  heap.set_cap(messages, 1200)

  loop { _ = heap.allocate(100) catch :at_cap { break } }  // The same burst, in the same heap.

  Console.print("{heap.usage(messages).objects} messages")  // 1200 messages
  Console.print("room for {heap.room(frames)} frames")  // room for 420 frames
}
```

A class starts with no cap. You can set any count at any time, and `remove_cap(class)` takes the cap off, if there is one. A cap ties up no room, and frees and moves nothing, so a class that's over its new cap keeps its objects, and can allocate again once it has fewer than the cap.

**A cap doesn't cut into a reserve.** A class is *at its cap* when it has at least as many objects as its cap, and isn't short of its reserve. So to stop a class altogether, set both to zero.

Check a number from outside first, as in `cap = Cap.of(number) else fail …`. `set_cap` takes only a count, so passing it the result of `Cap.of` without looking doesn't compile.

## Refusals
An allocation or a reserve is refused if it would take either spare count below zero, and an allocation has two more reasons. Both fail with an `AllocateError`, which is the first of these that fits:
1. `:too_large`, if no class holds the object.
2. `:at_cap`, if the object's class is at its cap. It doesn't go to a larger class instead.
3. `:too_many_objects`, if there are too few spare objects.
4. `:pages_draining`, if the same call would succeed once steps had finished every pending move.
5. `:out_of_pages`.

## Links between objects
To link one object to another, write `handle.to_bytes()` into it, which takes exactly 12 bytes, and read it back with `Handle.from_bytes`. Twelve zeros read as `none`, which can stand for a missing link. Any other length fails with `:wrong_length`, a `HandleError`, so pass just the link's own bytes, as in `Handle.from_bytes(heap.bytes(node)[4..16])`.

**Write a new object's links before you read them,** even those that are missing. Its old bytes can be a live handle, so following a link that you never wrote could change or free an unrelated object.

## How much memory it takes
Most of a heap's memory is usually its pages. Beside those, it keeps:
- **24 bytes for each object** that its limits allow. If a class is larger than a slice, add up to 48, and if one is 65,534 bytes or larger, add 4.
- **44 bytes for each page.**
- **96 bytes for each class,** of which 16 are in the layout. Your own list of classes takes 16 more for each, while you keep it.
- **The layout's table,** which has 4 bytes for each size up to the largest class, in steps of the largest power of two that divides every class's size. So a single odd size makes the table four times as large as the largest class.

**The table is held twice if you keep a layout of your own,** and so are the layout's 16 bytes for each class. Stet copies a layout without a warning, and these are the likely places:
- At `Heap.new`, if you use your layout afterward, or if it's a `const` or a parameter without `take`. To avoid that, write `Heap.new(take layout, limits)`, which makes each of those an error, and ask `heap.layout` from then on.
- At `layout = heap.layout`, if you use that name after a call that changes the heap. That copy can come long after startup, so write `heap.layout.class_of(size)` in full each time.

`stet check FILE FUNCTION --copies` shows both. With one object, and one page of the largest class's size:

| Classes | Page | Table | For the classes | In all |
|-|-:|-:|-:|-:|
| One of 100,000,001 bytes | 100 MB | 400 MB | | 500 MB |
| The same, with the table held twice | 100 MB | 800 MB | | 900 MB |
| A million, of 4, 8, 12 and so on up to 4,000,000 bytes | 4 MB | 4 MB | 96 MB | 104 MB |

## In a program that mustn't panic
**A file that says `must not panic` can't be released if it calls `allocate`, `free`, `bytes`, `write` or `step`,** or `Heap.new`. Stet reports that each may panic. That line needs a proof of each guard inside this package, and doesn't accept the claims that `bytes`, `write` and `step` never panic.

Write `must only panic explicitly` instead, which has your own code's guards proved. To cover the heap's calls too, put `claim never panics` on your functions that read, write or step:

```stet
must only panic explicitly

import local/compactfit { Handle, Heap, Layout, Limits, SizeClass }

fn tick(edit heap: Heap, status: Handle) {
  claim never panics

  if not heap.bytes(status).starts_with("ok") { heap.write(status, 0, "ok") }
  heap.step()
}

fn main() {
  layout = Layout.new(4096, [SizeClass { size: 32 }])
  var heap = Heap.new(take layout, Limits { pages: 1, objects: 100, slice_size: 256 })
  status = heap.allocate(2)
  tick(edit heap, status)
  heap.free(status)
}
```

That claim can't be proved of a function that calls `allocate` or `free`, since those do panic if a 64-bit counter runs out. Leave it off there, and see "Panics and work" below for what they promise.

## What's proved
These hold for any layout, any limits and any order of calls. The claims are in src/heap.stet, src/handle.stet and src/theorems.stet, and the terms that they use are in src/terms.stet.

**Your bytes**
- `bytes` returns what was last written to an object, before, during and after a move. A `write` changes just the bytes that it names.
- No `allocate`, `free`, `write` or `step` changes another object's size or bytes, or makes its handle stale. So objects never overlap.
- A freed handle never refers to anything again, and a handle's 12 bytes read back as the same handle.

**Memory**
- `usage` gives a class's real counts of objects and of partly used pages, as counted from the objects' own sizes and addresses. Its other pages are full or draining.
- No class exceeds its tolerance. Apart from draining pages, which never outnumber its pending moves, it has at most `max_pages`. With tolerance one and no move pending, it has exactly the fewest possible.
- `max_pages` is the most pages that so many objects could occupy within the tolerance, and no more.
- A class only takes a page when all of its own are full, which gives the bound for a program that never calls `step`.
- Every page is either free or counted by one class, and a class with no objects has no pages.
- Give a heap `page_budget(counts)` pages and room for that many objects. Then an allocation that keeps every class within its count is never refused, if its class isn't at its cap, no move is pending and no reserve is above its class's count.

**Reserves**
- While a class has fewer objects than its reserve, an allocation in it succeeds, whatever its cap is.
- `spare_pages` and `spare_objects` are exactly what no class ties up.
- `room` is zero just when the class's next allocation would be refused, and each one that succeeds lowers it by one.
- Only `set_reserve` changes a reserve, and just the one that it names. It moves no object, and changes no object's bytes, no class's usage and not the count of free pages. Lowering a reserve always succeeds.
- `pages_to_reserve` is the sum of ⌈r / p⌉ over the classes. That a new heap grants the reserves with that many pages, and not with fewer, is only tested.

**Caps**
- An allocation is refused as `:at_cap` exactly when its class has at least as many objects as its cap, and isn't short of its reserve. So no allocation takes a class past the larger of the two.
- A new heap has no caps. Only `set_cap` and `remove_cap` change one, and just the one that they name. Only `remove_cap` takes one off, and it changes nothing if there's none.
- Setting a cap or taking it off is never refused. It frees and moves no object, and changes no object's bytes, no class's usage and neither spare count. Nor does it change another class's room, or the answer to its next allocation.

**Moves**
- A `free` begins a move exactly when its hole would give its class one more partly used page than it tolerates, and sends at most one object to a new place. No other call adds a pending move, and an `allocate` only changes where an object is going when it calls one off.
- A `step` finishes the move at the front of the queue, or gets a whole slice further with it. A `write` never sets that move back.

**Refusals**
- An allocation gets the smallest class that holds it, and is `:too_large` if there's none.
- If its class isn't at its cap, it's refused exactly when it would leave a spare count below zero. With no reserves, that's when the heap has its limit of objects, or when the class is full and no page is free.
- A reserve is refused exactly when it would leave a spare count below zero, whatever the cap.
- A refusal gives the first reason that fits. It's `:pages_draining` exactly when the same call would succeed after enough steps.
- A `free`, `bytes` or `write` is refused exactly when its handle refers to nothing, or the write doesn't fit its object.
- A call that's refused changes nothing.

**Panics and work**
- None of the calls in the table panics, whatever handle, offset or count it's given, except in these cases:
  - It names a class that isn't in the layout.
  - A size, reserve or cap is negative, or a size is over 2^56. That panics in the caller, so check a number from outside first. `Size.of`, `Reserve.of` and `Cap.of` give `none` for a bad one.
  - A 64-bit counter runs out in `allocate` or `free`. That takes about 2^62 allocations, or 2^63 moves in one class. Those figures come from reading the code, and aren't proved.
- `Handle.from_bytes` never panics, whatever bytes it's given, and fails exactly when there aren't 12.
- `allocate`, `free`, `step`, `bytes`, `write`, `set_reserve`, `set_cap` and `remove_cap` always end, and never allocate from the system.
- A `free` or a `step` makes at most one copy, of at most a slice, and a `write` stores your bytes at most twice. That counts the calls of `Memory.copy_part` and `Memory.store`. That no other code copies is only tested.

The proofs stop at startup: `Layout.new` and `Heap.new` are proved to give a valid layout and an empty heap if they return, but panic if the machine hasn't the memory. A size, tolerance or limit that's outside its type's range panics in the caller, and so does asking a layout about a class that it doesn't have. `page_budget` and `pages_to_reserve` panic unless they're given one count for each class, or if their total overflows an Int, which takes counts far beyond any heap's. Nothing stops a handle from another heap, or a made-up one, from matching a live object.

A program that imports the package proves some of its claims again when it's released, which adds about half a minute the first time.

## What's only tested
Tests check each of these on some heaps, and no proof covers them.
- **Each call has a fixed ceiling on its work.** Only the limits on copying are proved. test/no_loops.tests reads the source, and fails if a call on a heap can reach a loop, or a call of std that isn't on its short list. It can't see an operator that loops, such as `==` on two lists. test/ceiling.stet times the same calls in a tiny heap and in six huge ones, one of them with 8,000 reserves and caps, and fails if they take a hundred times as long.
- **All memory is touched at startup.** On Linux, test/page_faults.sh fills and empties heaps of 101 layouts, and fails if a call takes a page fault. Memory isn't locked, so a system with swap can still take it back.
- **The heap makes the choices that it should.** Those are which object moves, which page a new object gets, that moves finish oldest first, and that a free copies a whole first slice. test/models/same_answers.tests compares the heap's counts, refusals and bytes with those of a plain, slow heap that makes the same choices.
- **The figures in bytes are right.** slow/memory.sh, which is run by hand, compares them with the peak memory of 301 programs on 64-bit Linux, to within 6 MiB.
- **Some mistakes don't compile.** The compiler refuses a copy of a heap, which is a `unique type`, and a cap that may be missing. test/misuse.sh tries both from a project that adds the package. slow/must_not_panic.sh proves the example under "In a program that mustn't panic" in one, and checks that `must not panic` is still rejected.

test/models/rules.tests also checks the proved rules after every call, and test/soak.stet runs 300,000 objects in exactly their budget of pages.

## Speed
bench/main.stet frees objects at random and replaces them. These are its mean times on one x86-64 machine, with tolerance one and 256-byte slices. A large heap does the same work in each call, but waits for cache misses.

| Objects | Their size | `allocate` | `free` | `step` |
|-:|-:|-:|-:|-:|
| 1,000 | 64 | 9 ns | 19 ns | |
| 4,000,000 | 64 | 11 ns | 171 ns | |
| 1,000 | 4,096 | 11 ns | 35 ns | 16 ns |
| 100,000 | 4,096 | 16 ns | 156 ns | 42 ns |

bench/controller.stet turns over up to 150,400 objects of five classes in 20 MB of pages, with random reads and writes in between. Its 100 million calls take about 10 s there and 26.5 MB, counting the caller's own work and lists. Most of that time is cache misses: with a hundredth as many objects, the same calls take 2 s. That machine is shared, and its times can double from one run to the next.

## Working on the package
A change has to pass `stet prove --thorough`, and then `stet test --thorough --scripts`. NOTES.md lists the rules that it has to keep.

| Place | What's there |
|-|-|
| src/ | The package's code is here, and src/heap.stet is the place to start. A .tests file here tests a module's insides, and a .fakes file lets other tests look at them. |
| test/cases/ | These tests are worked examples, with a file for each feature. |
| test/models/ | These tests make random calls, and compare the heap with two separate models. |
| test/support/ | The tests' shared helpers and the plain heap are here. |
| test/ | The .stet and .sh files are scripts, which `--scripts` runs. no_loops.tests checks the source. |
| slow/ | These scripts take too long for every change, so run them by hand. |
| probes/ | Each program here checks one heap, for the script of the same name in test/ or slow/. |
| bench/ | These are benchmarks, which only report times. |

The proofs are in layers. src/links.stet, src/pool.stet and src/memory.stet each keep their own rules. src/proofs/sound.stet says what holds between any two of the heap's helpers, and src/proofs/balanced.stet what also holds between calls. The `ProofOnly` fields that they use are never worked out, and none is kept for each object or page.
