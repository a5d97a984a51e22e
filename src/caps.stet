// Limiting how many objects a class may have. A cap ties up no room, so it never affects the spare
// counts.

part of heap

// How many more objects the class's cap allows, if it has one. A reserve is a promise, so a cap
// that's below it only applies once the reserve is filled.
fn Class.room_under_cap(self) -> Int? {
  most = max(try @cap, Int(@reserve))
  max(most - @object_count, 0)
}

fn State.set_cap(edit self, class_index: Size, count: Cap?) {
  proved require @is_balanced() and class_index < @classes.size
  claim never panics
  claim @is_balanced() and @has_moves_begun_of(old self)
  claim @caps == (old @caps).with_item_at(class_index, count)

  @classes[class_index].cap = count
  @caps = proof_only(@caps.with_item_at(class_index, count))
  proof @one_class_changed(old self, class_index)
}
