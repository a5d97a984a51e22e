# Reviews

## 2027-01-08, after caps were added (7d39f2a)
**No bug found.**

### What was tried
All of it ran in programs that import the package with `stet add`.
- 20,000 random heaps, with up to 1,000 operations each, against a new model written from the tickets. It checked bytes, stale handles, page counts, spare counts, room and each reason for a refusal, while caps and reserves changed during moves. The heaps had up to 36 classes, sizes around 65,534, zero pages or objects, and tolerances, slices and caps up to the largest Int.
- The largest inputs: 5 GB of pages, a class of 2^32 − 1 bytes, and 32 million objects with 7 million moves pending. No byte that was checked was lost, and the calls in the 5 GB and 32 million heaps took no page fault.
- One record used more than 2^31 times, past where its serial number changes form. Neither its first handle nor its latest freed one came back.
- Offsets and counts at both ends of Int, the README's three examples, and a release of the third.
- bench/controller.stet before and after caps. It prints the same, and is no slower.

### For the owner to decide
Each was seen, and could hurt a user, but is documented or follows from what is.
1. **A reserve overrides a lower cap, and nothing says so at the call.** In the README's heap, `set_cap(messages, 0)` succeeds and reads back as 0, and then 1,000 messages are still allocated. The ticket for caps says that they're refused, and the one for reserves says that they succeed. This is the open question in NOTES.md.
2. **Checking a cap with `Size.of` or `Cap.of` can take the cap off.** Both give `none` for a negative number, and `set_cap` takes that as "no cap". With a cap of 3, `set_cap(class, Size.of(-1))` compiled and returned, and 16 allocations then succeeded. A plain −1 panics, as it should. Should taking a cap off be a call of its own?
3. **A class that overran its count can still hold a page after it's back within it.** With 64-byte pages, 16-byte slices and the budget for 4 objects of 16 bytes and 2 of 32, allocate 3 large and free the first. A small one is then refused as `:pages_draining`. Reserves guard against this.

The owner has already accepted these, and they're still so:
- The first handles of two like heaps are the same, so one read the other heap's object and then freed it, with no error.
- A new object showed the bytes of a freed one, even from another class.
- One class of 2^32 − 1 bytes takes a table of 16 GiB, beside its 4 GiB page.

### What's called proved
The claims support the README's list, but for one sentence. They allow a panic for a full counter at any time: a copy that panicked after 2^32 moves still passed `stet prove`. The committed code doesn't do that, and the README now says that how long a counter lasts isn't proved.

## 2027-01-08, a second look at the same code (e52014f)
**No bug found.** This one looked at how a program holds and uses a heap, and at builds other than `stet build`.

### What was tried
All but the demo ran in programs that import the package with `stet add`.
- Linked lists kept inside 3,000 random heaps, with slices of 1 to 13 bytes, so that a stored handle could span slices. Each heap had exactly its page budget, was swapped for a copy of itself now and then, and in many cases was never stepped. No byte was lost, nothing was refused, and no class passed ⌈m / p⌉ pages. Plain, development, release and JavaScript builds gave the same answers.
- One record used 5 million times in JavaScript, which takes its serial number past 2^53. No freed handle came back.
- Every object size up to 70 with every slice up to 72, written at the edge of the copied part before each step. The bytes and the number of steps were right.
- Four cores sharing one heap through a `locked port`, for 1.2 million allocations and frees. Every object kept its bytes, and every page came back.
- Page faults in a release, on 1,001 layouts. Also in a program's very first calls, in a copied heap, with a `const` layout and after running a child process. There were none.
- The README's bytes for each object, page and move, against resident memory with 10 million objects or pages. They match. It leaves out about 80 bytes for each class.
- The time of a free, as the tolerance, slice, page size and order of frees changed: 6 to 113 ns. A heap of 4 million classes starts in 0.3 s.
- Bad layouts, heaps too large for the machine, and the demo. Changing a heap's layout, and using an object's borrowed bytes across a call that changes the heap, don't compile.

### For the owner to decide
Each was seen, and follows from Stet's rules or from what's documented.
1. **A heap can be copied by accident, and the copies accept each other's handles.** Write `var controller = Controller { heap }`, and then allocate from both `controller.heap` and `heap`. `stet check` gives no warning. With 100,000 pages of 4,096 bytes, that line took 285 ms, and memory went from 416 to 830 MB. The two allocations got the same handle, so one's handle read the other's bytes. Likewise, after going back to a saved copy, a handle that had been freed worked again, and one given out since the save was given out again. The README doesn't mention copies. Should a heap be a `unique type`?
2. **Using a layout after `Heap.new` copies its table.** With one class of 100,000,001 bytes, a later `layout.max_pages` made `Heap.new` take about 380 MB more, which the README's figures don't include. The caller could use `heap.layout` instead. It only matters for a large class of an odd size.
3. **A link that was never written isn't `none`, and may be live.** Store a handle at offset 4 of a 16-byte object, free the object while its page is still in use, and allocate another. `Handle.from_bytes` of the new one's last 12 bytes was that live handle. This is the accepted rule on old bytes, but here one missed write could free an unrelated object.
4. **`Handle.from_bytes` panics unless it's given exactly 12 bytes,** as when it's given all of a 16-byte object. Its result is optional, so a caller may expect `none`, and the README's list of panics doesn't have it.
5. **A file that says `must not panic` can't be released if it calls `step`, `write` or `allocate`.** `stet prove` says that each may panic, although `step` and `write` are proved not to. `claim never panics` on a caller of `step` is proved, and `must only panic explicitly` works with all three. This may be the toolchain's limit, but a controller is likely to meet it.
