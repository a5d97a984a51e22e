# Notes

## Open questions
None.

## Rules that must always hold
1. My object holds what I last wrote to it, before, during and after a move, whatever happens to other objects.
2. No class has more partly used pages than its tolerance, so I can work out its pages from its count of objects.
3. With tolerance one and no move pending, a class uses exactly the fewest pages possible.
4. A free moves at most one object, and only when its class would exceed its tolerance.
5. No call does more work because the heap is larger, fuller or older, or has more classes or reserves, and no free or step copies more than one slice. After startup, none waits for the system to map memory.
6. A freed object's handle never reaches anything again, and a call that's refused changes nothing.
7. No page or handle is ever lost: what I free goes back to its class's reserve first, and any class that isn't at its cap can use the rest.
8. No valid call on a heap panics, in any time that a controller could run for.
9. While a class has fewer objects than its reserve, an allocation in it succeeds, whatever its cap is and the other classes have done, and even if I never call a step.
10. No room is held back beyond what the reserves tie up: an allocation that isn't too large or at its cap, or a new reserve, is accepted exactly when it leaves neither spare count below zero.
11. A class's room is exactly how many of its allocations would now succeed in a row.
12. With the page budget for my counts, no move pending and no reserve above its class's count, an allocation within those counts succeeds, unless its class is at its cap.
13. A class is *at its cap* when it has at least as many objects as its cap, and isn't short of its reserve. An allocation in it is then refused, and doesn't go to a larger class.
14. A cap never costs me an object that I have, or any of its bytes.
15. A cap ties up no room, and limits only its own class.
16. A heap is never duplicated, so its memory is taken once, and a freed handle never works again. A program that would copy one doesn't compile.
17. A cap only comes off when I ask for just that.
18. No bytes that I read as a handle, of any length, make the program panic. Any length but 12 is refused with an error, and never looks like a missing link.

## Other rules
- Classes are listed from smallest to largest. Class and page sizes are from 4 bytes to just under 4 GiB, and no object spans pages.
- An object has exactly the size that was asked for, which may be zero. A write past that is refused, even if its slot has room.
- Slots are packed end to end, with no padding for alignment.
- A handle's 12 bytes mean something only to the heap that it came from. They don't say which of two objects is older.
- An allocation is refused as `:too_large` first, and as `:at_cap` next. Then it, or a reserve, is refused as `:too_many_objects`, then as `:pages_draining` if steps alone would let the same call succeed, and last as `:out_of_pages`.
- A reserve starts at zero, can be set at any time, and isn't a cap. Setting one moves no object, and changes no class's usage or the count of free pages.
- A class starts with no cap. One can be set or taken off at any time, and is never refused: it may be zero, less than the class has, or more than the heap could hold. Setting one or taking it off frees and moves nothing, and changes no class's usage and neither spare count.
- A cap that's below its class's reserve doesn't cut into the reserve: with a reserve of 5 and a cap of 3, five allocations succeed and the sixth is at its cap. Both can be set in either order, and read back as they were set.
- A negative number isn't a count, for a reserve or a cap. It panics in the caller, as a negative size does.
- A pending move can end without a step: when its object is freed, or when an allocation takes the hole in its place. A later free can also send the object to another hole, which starts its move again at the back of the queue.
- A free is never refused for a pending move, so several can be pending at once. A page whose objects are all on their way out is *draining*. It isn't counted as partly used, and it stays with its class until those moves end.
- A write of any length that fits its object is accepted, and its work may depend on that length.
- A heap needn't recognize another heap's handles, so freeing one in the wrong heap may free an unrelated object.
- A new object may show an earlier one's bytes until it's written.
- The table of classes may be four times as large as the largest class.
