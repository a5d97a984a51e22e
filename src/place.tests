test "a place keeps any address, and the sizes that aren't large" {
  address = each(0, 1 << 32, (1 << 48) - 1)
  expect Place.at(address, 65_533).size() == 65_533
  large = Place.at(address, each(65_534, 65_535, 65_536, 0xffff_ffff))
  expect large.address() == address and large.size() is none and large.move_number() is none
}

expect Place.moving(0xffff_ffff).move_number() == 0xffff_ffff
