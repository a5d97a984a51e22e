// Where an object's bytes are, in one word, so that four objects' records fit in a cache line.
//
// The low 16 bits are the object's size and the other 48 are its address, which is enough for any
// list. The two highest values of the size mark the rare objects that need a second lookup.

pub type Address = Int where 0 <= it <= (1 << 48) - 1
pub type Place = distinct u64

// The object has an address, but its size is kept elsewhere.
const large_mark = 0xfffe

// In place of an address, the object has the number of the move that knows both.
const moving_mark = 0xffff

pub fn is_large(size: Size) -> Bool { size >= large_mark }

pub fn Place.at(address: Address, size: Size) -> Place {
  claim result.address() == address and not result.is_moving() and result.has_size(size)
  claim result.move_number() is none
  claim if is_large(size) { result.size() is none } else { result.size() == size }

  Place(u64(address) * 0x1_0000 + u64(min(size, large_mark)))
}

pub fn Place.moving(number: u32) -> Place {
  claim result.address() == number and result.is_moving()
  claim result.move_number() == number and result.size() is none

  Place(u64(number) * 0x1_0000 + moving_mark)
}

// This means nothing for an object that's moving.
pub fn Place.address(self) -> Address { Int(u64(self) >> 16) }

// Returns none for an object that's large or moving.
pub fn Place.size(self) -> u16? {
  size = u16.wrap(u64(self))
  if size < large_mark { size } else { none }
}

pub fn Place.move_number(self) -> u32? {
  if u16.wrap(u64(self)) == moving_mark { u32(@address()) } else { none }
}

pub spec fn Place.is_moving(self) -> Bool { u16.wrap(u64(self)) == moving_mark }

// The place has this size, or else the mark that says that it's large.
pub spec fn Place.has_size(self, size: Int) -> Bool { u16.wrap(u64(self)) == min(size, large_mark) }
