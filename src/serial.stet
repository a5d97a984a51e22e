// The number that tells one use of an object's record from all its others. It only ever goes up,
// and it's odd while the record holds an object.
//
// A caller has this number before the record has been loaded, so it also carries two hints that let
// the processor get ahead. From the top, its bits are:
//
//   32  how many objects the record has held
//   26  the cache line where the object was made, and where it most likely still is
//    5  the object's class
//    1  whether the record is in use
//
// Once a record has held 2^31 objects, its number just counts, and that lasts for centuries more.

pub type Serial = distinct u64

const first_without_hints: u64 = 1 << 63
const unknown_class = 31

pub fn Serial.is_in_use(self) -> Bool { u64(self) % 2 == 1 }

// The number for a vacant record's next object.
pub fn Serial.on_allocate(self, address: Size, class: Size) -> Serial {
  claim u64(result) > u64(self) and result.is_in_use()
  claim result.class() is none or result.class() == class
  claim u64(result) <= max(u64(self) + 2, first_without_hints + (1 << 32))
  claim never panics except [counter_is_full]

  if u64(self) >= first_without_hints { return @plus(1 + u64(self) % 2) }

  uses = u64(self) / (1 << 32) + 1
  line = if address < 1 << 32 { u64(address) / 64 } else { 0 }
  Serial(uses * (1 << 32) + line * 64 + u64(min(class, unknown_class)) * 2 + 1)
}

pub fn Serial.on_free(self) -> Serial { @plus(1) }

// This can be wrong, so it's only good for a prefetch.
pub fn Serial.likely_address(self) -> Int { Int(u32.wrap(u64(self))) }

pub fn Serial.class(self) -> Size? {
  class = Int(u64(self) / 2 % 32)
  if u64(self) < first_without_hints and class != unknown_class { class } else { none }
}

fn Serial.plus(self, count: u64) -> Serial {
  Serial(u64(self).checked_add(count) else counter_is_full())
}

// The only panic that a call on a heap can reach. It takes about 2^62 objects in one record, or
// 2^63 moves in one class, which is over a century at one a nanosecond.
pub fn counter_is_full() -> never { panic("a 64-bit counter has run out") }
