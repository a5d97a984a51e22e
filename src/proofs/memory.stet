// What a Memory's claims mean.

part of memory

spec fn start_of(page: Int, page_size: Int) -> Int { (page - 1) * page_size }

// Each page has given out its slots in order, and each of those is either taken or on its stack.
spec fn are_formatted(formats: [Format], stacks: [List<Int>], page_size: Int, size: Int) -> Bool {
  opaque

  size == (formats.size - 1) * page_size
    and stacks.size == formats.size
    and every page, format in formats {
      format.slot_size >= 4
        and format.slots * format.slot_size <= page_size
        and format.taken >= 0
        and format.free_slots.unused_from == (format.taken + stacks[page].size) * format.slot_size
        and format.free_slots.unused_from <= page_size
    }
}

// Each slot is inside the used part of its page, and ends before the next one starts.
spec fn are_apart(carved: [Int], formats: [Format], page_size: Int, size: Int) -> Bool {
  opaque

  carved.size == size
    and (every slot, page in carved {
      page == no_page
        or (0 < page < formats.size
          and start_of(page, page_size) <= slot
          and slot + formats[page].slot_size <= size
          and slot + formats[page].slot_size
            <= start_of(page, page_size) + formats[page].free_slots.unused_from)
    })
    and every slot, page in carved {
      every later in slot + 1..carved.size {
        page == no_page or carved[later] == no_page or slot + formats[page].slot_size <= later
      }
    }
}

spec fn are_counted(page_of: [Int], carved: [Int], formats: [Format]) -> Bool {
  opaque

  page_of.size == carved.size
    and (every slot, page in page_of { page == no_page or page == carved[slot] })
    and every page in 1..formats.size { formats[page].taken == page_of.count_of(page) }
}

// A page's stack has only its own free slots, and none of them twice.
spec fn are_stacked(
  stacks: [List<Int>],
  formats: [Format],
  page_of: [Int],
  carved: [Int],
  page_size: Int,
) -> Bool {
  opaque

  stacks.size == formats.size and every page in 1..stacks.size {
    stack = stacks[page]
    formats[page].free_slots.first
        == offset_below(stack, stack.size, formats[page], start_of(page, page_size))
      and (every slot in stack { carved.get(slot) == page and page_of.get(slot) == no_page })
      and every upper in 0..stack.size {
        every lower in 0..upper { stack[lower] != stack[upper] }
      }
  }
}

// Each free slot starts with the offset of the one below it.
spec fn are_linked(stacks: [List<Int>], formats: [Format], bytes: [u8], page_size: Int) -> Bool {
  opaque

  stacks.size == formats.size and every page in 1..stacks.size {
    every depth, slot in stacks[page] {
      0 <= slot <= bytes.size - 4
        and bytes.load_le32(slot)
          == offset_below(stacks[page], depth, formats[page], start_of(page, page_size))
    }
  }
}

spec fn offset_below(stack: [Int], depth: Int, format: Format, start: Int) -> Int {
  if 0 < depth <= stack.size { stack[depth - 1] - start } else { format.free_slots.unused_from }
}

spec fn are_stored(contents: [List<u8>], page_of: [Int], formats: [Format], bytes: [u8]) -> Bool {
  opaque

  contents.size == page_of.size and every slot, page in page_of {
    page == no_page
      or (0 < page < formats.size
        and contents[slot].size == formats[page].slot_size
        and slot + contents[slot].size <= bytes.size
        and every at, byte in contents[slot] { byte == bytes[slot + at] })
  }
}

spec fn is_same_outside(bytes: [u8], was: [u8], slot: Int, size: Int) -> Bool {
  bytes.size == was.size and every at, byte in bytes { slot <= at < slot + size or byte == was[at] }
}

proof fn page_is_inside(
  formats: [Format],
  stacks: [List<Int>],
  page_size: Int,
  size: Int,
  page: Int,
) {
  require are_formatted(formats, stacks, page_size, size)
    and 0 < page < formats.size
    and page_size > 0

  claim 0 <= start_of(page, page_size) <= size - page_size
  claim every other in 1..formats.size {
    other == page
      or start_of(other, page_size) + page_size <= start_of(page, page_size)
      or start_of(page, page_size) + page_size <= start_of(other, page_size)
  }
}

// A slot that's taken is inside its page, and its contents are its bytes.
pub proof fn Memory.describe(self, slot: Int) {
  require @is_taken(slot)

  spec page = @page_of[slot]

  claim 0 < page < @formats.size and page == slot / @page_size + 1
  claim @contents[slot].size == @formats[page].slot_size >= 4
  claim 0 <= start_of(page, @page_size) <= slot < start_of(page, @page_size) + @page_size
  claim slot + @contents[slot].size <= @bytes.size
  claim @contents[slot] == @bytes[slot..slot + @contents[slot].size]
}
