# Notes

## Open questions
- **May a free be refused while a move is pending?** The spec doesn't say. Here it never is, so several moves can be pending at once. A page whose objects are all on their way out is *draining*. It isn't counted as partly used, and it stays with its class until those moves end. So a class can be over its budget by at most one page for each pending move.
- **Does the ceiling on work cover the caller's own bytes?** Here a write of any length that fits its object is accepted, and its work depends on that length alone, so one of 256 MB takes about 0.1 s. Making the heap is the one call whose work grows with the heap. The alternative is to refuse a write that's longer than a slice, and have callers split it.
- **Should a heap refuse another heap's handles?** Here it can't tell. Two heaps with the same layout give their first objects equal handles, so freeing one in the wrong heap succeeds, and frees an unrelated object. The alternative is a tag that the caller gives each heap and that its handles carry, which makes them longer than 12 bytes or shortens their serial numbers.
- **May a new object show an earlier one's bytes?** Here it does, until it's written, and those may include a stored handle that's still live. Clearing it would make an allocation's work grow with its size, so the alternative is to clear it in slices.
- **May the table of classes be larger than a page?** It's what finds a size's class in one lookup, and it can be four times as large as the largest class: 256 MB for a class of 64 MB and one byte. The alternative is a binary search, which needs no table but takes up to 30 turns.

## Rules that must always hold
1. My object holds what I last wrote to it, before, during and after a move, whatever happens to other objects.
2. No class has more partly used pages than its tolerance, so I can work out its pages from its count of objects.
3. With tolerance one and no move pending, a class uses exactly the fewest pages possible.
4. A free moves at most one object, and only when its class would exceed its tolerance.
5. No call does more work because the heap is larger, fuller or older, and no free or step copies more than one slice. After startup, none waits for the system to map memory.
6. A freed object's handle never reaches anything again, and a call that's refused changes nothing.
7. No page or handle is ever lost: what I free can be used again, by any class.
8. No valid call on a heap panics, in any time that a controller could run for.

## Other rules
- Classes are listed from smallest to largest. Class and page sizes are from 4 bytes to just under 4 GiB, and no object spans pages.
- An object has exactly the size that was asked for, which may be zero. A write past that is refused, even if its slot has room.
- Slots are packed end to end, with no padding for alignment.
- A handle's 12 bytes mean something only to the heap that it came from. They don't say which of two objects is older.
- An allocation is refused as `:too_large` first, then as `:too_many_objects`, and last for lack of a page.
- A pending move can end without a step: when its object is freed, or when an allocation takes the hole in its place. A later free can also send the object to another hole, which starts its move again at the back of the queue.
