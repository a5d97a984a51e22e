// Tests that have to reach a heap's private records. The rest are in test/.

test "a record that has held billions of objects still tells them apart" {
  classes = [layout.SizeClass { size: 8 }, layout.SizeClass { size: 16 }]
  var heap = Heap.new(Layout.new(64, classes), Limits { pages: 1, objects: 1, slice_size: 16 })
  heap.state.objects.at(Id<Object>(1)).serial = Serial((1 << 63) - (3 << 32))

  var freed = List<Handle>()
  for round in 0..100 {
    handle = heap.allocate(8 + round % 2)
    heap.write(handle, 0, "new")
    expect heap.bytes(handle).starts_with("new") and not freed.any(old_one => heap.has(old_one))
    heap.free(handle)
    freed.push(handle)
    audit(heap)
  }
}

test "a handle that's made up from a vacant record's own number reaches nothing" {
  classes = [layout.SizeClass { size: 8 }]
  var heap = Heap.new(Layout.new(64, classes), Limits { pages: 1, objects: 1, slice_size: 16 })
  handle = heap.allocate(8)
  heap.free(handle)
  forged = Handle {
    index: handle.index,
    serial: heap.state.objects.at(Id<Object>(handle.index)).serial,
  }

  expect heap.free(forged) fails :stale_handle
}
