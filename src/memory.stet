// The pages' bytes, divided into slots.
//
// For proofs, each slot that's taken has contents of its own. Every call here claims which slot's
// contents it changes, which is only true because no two slots overlap, and because a free slot's
// link is never written over a taken one.

part proofs/memory

import ./layout { ByteSize }
import ./links { Capacity }
import ./place { Address }
import ./slots { FreeSlots }

// Memory that's filled with zeros is only mapped when it's first used, which would stall that call.
const unwritten_byte: u8 = 0xa5

// Pages are numbered from one.
pub const no_page = 0

// How a page is divided. `free_slots` is a copy of what the page's owner keeps.
pub spec data Format { slot_size: Int, slots: Int, taken: Int, free_slots: FreeSlots }

pub type Memory {
  pub readonly bytes: List<u8>,
  pub readonly page_size: ByteSize,
  pub readonly formats: ProofOnly<List<Format>>,
  // For each address where a slot that's taken starts, its page and its bytes.
  pub readonly page_of: ProofOnly<List<Int>>,
  pub readonly contents: ProofOnly<List<List<u8>>>,
  // Like `page_of`, but it also has the slots that were taken and are now free.
  carved: ProofOnly<List<Int>>,
  // The addresses of each page's free slots, from the bottom of its stack.
  stacks: ProofOnly<List<List<Int>>>,
}
  claim 1 <= @formats.size <= 1 << 32
    and @page_of.size == @bytes.size
    and @contents.size == @bytes.size
  claim are_formatted(@formats, @stacks, @page_size, @bytes.size)
  claim are_apart(@carved, @formats, @page_size, @bytes.size)
  claim are_counted(@page_of, @carved, @formats)
  claim are_stacked(@stacks, @formats, @page_of, @carved, @page_size)
  claim are_linked(@stacks, @formats, @bytes, @page_size)
  claim are_stored(@contents, @page_of, @formats, @bytes)

pub fn Memory.new(pages: Capacity, page_size: ByteSize) -> Memory {
  claim result.formats.size == pages + 1 and result.page_size == page_size
  claim every format in result.formats { format.taken == 0 and format.slots == 0 }
  claim every page in result.page_of { page == no_page }

  bytes = List.filled(pages * page_size, unwritten_byte)
  spec unused = Format { slot_size: 4, slots: 0, taken: 0, free_slots: FreeSlots.new() }
  spec size = bytes.size
  Memory {
    bytes,
    page_size,
    formats: proof_only(range_list(0, pages + 1).map(_ => unused)),
    page_of: proof_only(range_list(0, size).map(_ => no_page)),
    contents: proof_only(range_list(0, size).map(_ => List<u8>())),
    carved: proof_only(range_list(0, size).map(_ => no_page)),
    stacks: proof_only(range_list(0, pages + 1).map(_ => List<Int>())),
  }
}

// Divides a page anew. None of its bytes are touched.
pub inline fn Memory.format(edit self, page: u32, slot_size: u32, slots: u32) -> FreeSlots {
  spec format = Format { slot_size, slots, taken: 0, free_slots: FreeSlots.new() }

  proved require 0 < page < @formats.size and @formats[page].taken == 0
  proved require slot_size >= 4 and slots * slot_size <= @page_size
  claim never panics
  claim result == format.free_slots and @formats == (old @formats).with_item_at(page, format)
  claim @page_of == old @page_of and @contents == old @contents

  @formats = proof_only(@formats.with_item_at(page, format))
  @carved = proof_only(@carved.map(other => if other == page { no_page } else { other }))
  @stacks = proof_only(@stacks.with_item_at(page, []))
  FreeSlots.new()
}

pub inline fn Memory.take_slot(
  edit self,
  edit free_slots: FreeSlots,
  page: u32,
  slot_size: u32,
) -> Address {
  spec was = (old @formats)[page]

  proved require 0 < page < @formats.size
  proved require was.free_slots == free_slots
    and was.slot_size == slot_size
    and was.taken < was.slots
  claim never panics
  claim @formats
    == (old @formats).with_item_at(page, Format { ..was, taken: was.taken + 1, free_slots })
  claim (old @page_of).get(result) == no_page
    and @page_of == (old @page_of).with_item_at(result, page)
  claim @contents == (old @contents).with_item_at(result, @contents[result])

  start = (Int(page) - 1) * @page_size
  proof page_is_inside(@formats, @stacks, @page_size, @bytes.size, page)
  spec stack = @stacks[page]
  prove if stack.size == 0 { free_slots.unused_from + slot_size <= @page_size }
  address = start + free_slots.pop(@bytes[start..], slot_size)
  prove address
    == if stack.size == 0 {
      start_of(page, @page_size) + was.free_slots.unused_from
    } else {
      stack[stack.size - 1]
    }

  @formats =
    proof_only(@formats.with_item_at(page, Format { ..was, taken: was.taken + 1, free_slots }))
  @page_of = proof_only(@page_of.with_item_at(address, page))
  @contents = proof_only(@contents.with_item_at(address, @bytes[address..address + slot_size]))
  @carved = proof_only(@carved.with_item_at(address, page))
  @stacks = proof_only(@stacks.with_item_at(page, stack[..max(stack.size - 1, 0)]))
  address
}

pub inline fn Memory.release_slot(
  edit self,
  edit free_slots: FreeSlots,
  page: u32,
  address: Address,
) {
  spec was = (old @formats)[page]

  proved require 0 < page < @formats.size
  proved require @page_of.get(address) == page and was.free_slots == free_slots
  claim never panics
  claim @formats
    == (old @formats).with_item_at(page, Format { ..was, taken: was.taken - 1, free_slots })
  claim @page_of == (old @page_of).with_item_at(address, no_page) and @contents == old @contents

  start = (Int(page) - 1) * @page_size
  proof @describe(address)
  free_slots.push(edit @bytes[start..], u32(address - start))
  prove @bytes.load_le32(address) == was.free_slots.first
  @formats =
    proof_only(@formats.with_item_at(page, Format { ..was, taken: was.taken - 1, free_slots }))
  @page_of = proof_only(@page_of.with_item_at(address, no_page))
  @stacks = proof_only(@stacks.with_item_at(page, @stacks[page] + [address]))
}

// Borrows the start of a slot.
pub inline fn Memory.load(self, slot: Address, size: u32) -> [u8] {
  proved require @has_room(slot, 0, size)
  claim never panics
  claim result == @contents[slot][..size]

  @bytes[slot..slot + size]
}

pub fn Memory.store(edit self, slot: Address, offset: Int, bytes: [u8]) {
  proved require @has_room(slot, offset, bytes.size)
  claim never panics
  claim @has_stored(old self, slot, offset, bytes)

  proof @describe(slot)
  @bytes[slot + offset..slot + offset + bytes.size].copy_from(bytes)
  @contents = proof_only(@contents.with_item_at(slot, overwritten(@contents[slot], offset, bytes)))
}

// Copies part of one slot to the same part of another.
pub fn Memory.copy_part(edit self, from: Address, to: Address, offset: Int, size: Int) {
  spec part = (old @contents)[from][offset..offset + size]

  proved require @has_room(from, offset, size) and @has_room(to, offset, size)
  claim never panics
  claim @has_stored(old self, to, offset, part)

  proof @describe(from)
  proof @describe(to)
  @bytes.copy_items(from + offset, to + offset, size)
  @contents = proof_only(@contents.with_item_at(to, overwritten(@contents[to], offset, part)))
  prove is_same_outside(@bytes, old @bytes, to, (old @contents)[to].size)
}

// Returns the page of a slot that's taken.
pub inline fn Memory.page_at(self, slot: Address) -> u32 {
  proved require @is_taken(slot)
  claim never panics
  claim result == @page_of[slot]

  u32(slot / @page_size + 1)
}

pub spec fn Memory.is_taken(self, slot: Int) -> Bool {
  0 <= slot < @page_of.size and @page_of[slot] != no_page
}

pub spec fn Memory.has_room(self, slot: Int, offset: Int, size: Int) -> Bool {
  @is_taken(slot) and 0 <= offset and 0 <= size and offset + size <= @contents[slot].size
}

// All that has changed is that these bytes were stored in this slot.
pub spec fn Memory.has_stored(self, was: Memory, slot: Int, offset: Int, bytes: [u8]) -> Bool {
  was.is_taken(slot)
    and @formats == was.formats
    and @page_of == was.page_of
    and @contents == was.contents.with_item_at(slot, overwritten(was.contents[slot], offset, bytes))
}

// What `bytes` become when `part` is written over them at `offset`.
pub spec fn overwritten(bytes: [u8], offset: Int, part: [u8]) -> [u8] {
  opaque

  claim result.size == bytes.size
  claim every at in 0..result.size {
    result[at] == if offset <= at < offset + part.size { part[at - offset] } else { bytes[at] }
  }

  range_list(0, bytes.size).map(at => part.get(at - offset) else bytes.get(at) else 0)
}
