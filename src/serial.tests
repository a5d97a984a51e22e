test "a new object's number has its cache line and its class" {
  serial = Serial(0).on_allocate(1000, 3).on_free().on_allocate(5000, 30)
  expect serial.likely_address() / 64 == 5000 / 64 and serial.class() == 30
}

test "a hint that doesn't fit is left out" {
  expect Serial(0).on_allocate(0, each(31, 32, 1 << 40)).class() is none
  expect Serial(0).on_allocate(each(1 << 32, 1 << 47), 2) == Serial(0).on_allocate(0, 2)
}
