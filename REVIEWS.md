# Reviews

## 2027-01-08, after caps were added (7d39f2a)
**No bug found.**

### What was tried
All of it ran in programs that import the package with `stet add`.
- 20,000 random heaps, with up to 1,000 operations each, against a new model written from the tickets. It checked bytes, stale handles, page counts, spare counts, room and each reason for a refusal, while caps and reserves changed during moves. The heaps had up to 36 classes, sizes around 65,534, zero pages or objects, and tolerances, slices and caps up to the largest Int.
- The largest inputs: 5 GB of pages, a class of 2^32 − 1 bytes, and 32 million objects with 7 million moves pending. No byte that was checked was lost, and the calls in the 5 GB and 32 million heaps took no page fault.
- One record used more than 2^31 times, past where its serial number changes form. Neither its first handle nor its latest freed one came back.
- Offsets and counts at both ends of Int, the README's three examples, and a release of the third.
- bench/controller.stet before and after caps. It prints the same, and is no slower.

### For the owner to decide
Each was seen, and could hurt a user, but is documented or follows from what is.
1. **A reserve overrides a lower cap, and nothing says so at the call.** In the README's heap, `set_cap(messages, 0)` succeeds and reads back as 0, and then 1,000 messages are still allocated. The ticket for caps says that they're refused, and the one for reserves says that they succeed. This is the open question in NOTES.md.
2. **Checking a cap with `Size.of` or `Cap.of` can take the cap off.** Both give `none` for a negative number, and `set_cap` takes that as "no cap". With a cap of 3, `set_cap(class, Size.of(-1))` compiled and returned, and 16 allocations then succeeded. A plain −1 panics, as it should. Should taking a cap off be a call of its own?
3. **A class that overran its count can still hold a page after it's back within it.** With 64-byte pages, 16-byte slices and the budget for 4 objects of 16 bytes and 2 of 32, allocate 3 large and free the first. A small one is then refused as `:pages_draining`. Reserves guard against this.

The owner has already accepted these, and they're still so:
- The first handles of two like heaps are the same, so one read the other heap's object and then freed it, with no error.
- A new object showed the bytes of a freed one, even from another class.
- One class of 2^32 − 1 bytes takes a table of 16 GiB, beside its 4 GiB page.

### What's called proved
The claims support the README's list, but for one sentence. They allow a panic for a full counter at any time: a copy that panicked after 2^32 moves still passed `stet prove`. The committed code doesn't do that, and the README now says that how long a counter lasts isn't proved.
