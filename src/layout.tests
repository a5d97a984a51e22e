fn layout_of(page_size: ByteSize, sizes: [Int]) -> Layout {
  Layout.new(page_size, sizes.map(size => SizeClass { size }))
}

test "classes have to ascend and to fit in a page" {
  expect layout_of(64, []) fails :no_classes
  expect layout_of(64, [16, 8]) fails :not_ascending(1)
  expect layout_of(64, [8, 16, 16]) fails :not_ascending(2)
  expect layout_of(64, [8, 65]) fails :larger_than_page(1)
  expect layout_of(64, [4, 64]) succeeds
}

fn error_text(sizes: [Int]) -> Text? {
  _ = layout_of(64, sizes) catch error { return "{error}" }
  none
}

test error_text {
  []      => "a layout needs at least one size class"
  [16, 8] => "size class 1 isn't larger than the one before it"
  [8, 65] => "size class 1 is larger than a page"
}

test "a size gets the first class that holds it" (first: u8, others: List<u8>) {
  scale = each(1, 3, 8)
  var sizes = (others + [first]).map(n => (Int(n) + 4) * scale).sorted()
  sizes.dedup()
  layout = layout_of(4096, sizes)
  for size in 0..=260 * scale {
    expect layout.class_of(size) == sizes.find_where(limit => size <= limit)
  }

  expect layout.class_of(1 << 56) is none
}

fn pages_at_four_a_page(tolerance: Tolerance, objects: Size) -> Size {
  Layout.new(70, [SizeClass { size: 16, tolerance }]).max_pages(0, objects)
}

test pages_at_four_a_page {
  1, 0                  => 0
  1, 4                  => 1
  1, 5                  => 2
  3, 0                  => 0
  3, 2                  => 2
  3, 6                  => 3
  3, 7                  => 4
  Int.max_value(), 1000 => 1000
}

test "a heap's budget adds up those of its classes" {
  layout = Layout.new(64, [SizeClass { size: 8 }, SizeClass { size: 32, tolerance: 2 }])
  expect layout.page_budget([0, 0]) == 0
  expect layout.page_budget([9, 4]) == 2 + 3
}
