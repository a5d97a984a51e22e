// The free slots of one page. They form a stack, linked through their own first four bytes, that
// ends at the part of the page that has never been used. So a page needs no formatting when it
// joins a class, however many slots it has.

pub type FreeSlots { pub readonly first: u32, pub readonly unused_from: u32 }

pub fn FreeSlots.new() -> FreeSlots { FreeSlots { first: 0, unused_from: 0 } }

// Returns the offset of a free slot. The page has to have one.
pub fn FreeSlots.pop(edit self, page: [u8], slot_size: u32) -> u32 {
  require @first <= page.size - 4

  offset = @first
  if offset == @unused_from {
    @unused_from += slot_size
    @first = @unused_from
  } else {
    @first = page.load_le32(offset)
  }

  offset
}

// This overwrites the start of the slot.
pub fn FreeSlots.push(edit self, edit page: [u8], offset: u32) {
  require offset <= page.size - 4

  page.store_le32(offset, @first)
  @first = offset
}
