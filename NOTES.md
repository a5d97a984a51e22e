# Notes

## Open questions
None.

## Rules that must always hold
1. My object holds what I last wrote to it, before, during and after a move, whatever happens to other objects. No cap costs me an object that I have, or any of its bytes.
2. No class has more partly used pages than its tolerance, so I can work out its pages from its count of objects. With tolerance one and no move pending, it uses exactly the fewest possible.
3. A free moves at most one object, and only when its class would exceed its tolerance.
4. No call does more work because the heap is larger, fuller or older, or has more classes or reserves, and no free or step copies more than one slice. After startup, none waits for the system to map memory.
5. A freed object's handle never reaches anything again.
6. A call that's refused changes nothing.
7. No page or handle is ever lost: what I free goes back to its class's reserve first, and any class that isn't at its cap can use the rest.
8. No valid call on a heap panics, in any time that a controller could run for.
9. While a class has fewer objects than its reserve, an allocation in it succeeds, whatever its cap is and the other classes have done, and even if I never call a step. Otherwise, if it has at least as many objects as its cap, it's *at its cap*: an allocation in it is refused, and doesn't go to a larger class.
10. No room is held back beyond what the reserves tie up: an allocation that isn't too large or at its cap, or a new reserve, is accepted exactly when it leaves neither spare count below zero.
11. A class's room is exactly how many of its allocations would now succeed in a row.
12. With the page budget for my counts, no move pending and no reserve above its class's count, an allocation within those counts succeeds, unless its class is at its cap.
13. A cap ties up no room, limits only its own class, and only comes off when I ask for just that.
14. A heap is never duplicated, so its memory is taken once. A program that would copy one doesn't compile.
15. No bytes that I read as a handle, of any length, make the program panic. Any length but 12 is refused with an error, and never looks like a missing link.

## Other rules
- Class and page sizes are from 4 bytes to just under 4 GiB, and no object spans pages.
- An object has exactly the size that was asked for, which may be zero. A write past that is refused, even if its slot has room.
- Slots are packed end to end, with no padding for alignment.
- A handle's 12 bytes don't say which of two objects is older.
- A class's cap and its reserve can be set in either order, and read back as they were set.
- A pending move can end without a step: when its object is freed, or when an allocation takes the hole in its place. A later free can also send the object to another hole, which starts its move again at the back of the queue.
- A free is never refused for a pending move, so several can be pending at once. A page whose objects are all on their way out stays with its class until those moves end.
