// The reasons that a call can be refused, and their messages.

part of heap

// Why some bytes couldn't be read as a handle.
pub table HandleError | reason: Str {
  wrong_length        | "a handle has exactly 12 bytes"
}

pub HandleError is Shown {
  fn text(self) -> Text { @reason }
}

// Why an allocation or a reserve was refused.
pub table AllocateError | reason: Str {
  too_large             | "the object is larger than the largest size class"
  too_many_objects      | "the heap's limit on objects leaves too few that aren't in use or reserved"
  out_of_pages          | "the heap has too few pages that aren't in use or reserved"
  pages_draining        | "the heap has too few spare pages until more of its pending moves finish"
  at_cap                | "the object's size class is at its cap"
}

pub AllocateError is Shown {
  fn text(self) -> Text { @reason }
}

// Why a free, a read or a write was refused.
pub table AccessError | reason: Str {
  stale_handle        | "the handle refers to no object"
  out_of_bounds       | "the bytes aren't all inside the object"
}

pub AccessError is Shown {
  fn text(self) -> Text { @reason }
}
