// Moves, as a user sees them.

import compactfit { Usage }
import /src/heap { bytes_left_to_copy }
import ../support/helpers { allocate, large, new_heap, pattern, small, start_move, three_sizes }

test "a hole that would make a second partly used page is filled from the first" {
  var heap = new_heap(pages: 8, slice_size: each(16, 64))
  handles = allocate(edit heap, small, 5)
  heap.free(handles[0])
  expect heap.usage(small) is Usage { pages: 1, partial_pages: 0, moves_begun: 1, .. }
  for number in 1..5 { expect heap.bytes(handles[number]) == pattern(number) }
}

test "nothing moves until a class would exceed its tolerance" {
  var heap = new_heap(pages: 8, small_tolerance: 3)
  handles = allocate(edit heap, small, 16)
  for number in [0, 4, 8, 9] { heap.free(handles[number]) }
  expect heap.usage(small) is Usage { partial_pages: 3, moves_begun: 0, .. }

  heap.free(handles[12])
  expect heap.usage(small) is Usage { partial_pages: 3, moves_begun: 1, .. }
}

test "a large move takes a call for each slice, and then gives up its page" {
  var heap = new_heap(pages: 2, slice_size: 5)
  handles = start_move(edit heap, small)
  for _ in 0..3 {
    expect heap.usage(small) is Usage { pages: 2, draining_pages: 1, pending_moves: 1, .. }
    heap.step()
    expect heap.bytes(handles[4]) == pattern(4)
  }

  expect heap.pending_moves() == 0 and heap.usage(small).pages == 1
}

test "any write at any point in a move is kept" {
  var heap = new_heap(pages: 2, slice_size: 5)
  handles = start_move(edit heap, small)
  for _ in 0..each(0..3) { heap.step() }
  start = each(0..16)
  end = each(start..17)
  var expected = pattern(4)
  expected[start..end].fill(0xff)

  heap.write(handles[4], start, expected[start..end])
  while heap.pending_moves() > 0 {
    expect heap.bytes(handles[4]) == expected
    heap.step()
  }

  expect heap.bytes(handles[4]) == expected
}

test "freeing a moving object frees both of its slots" {
  var heap = new_heap(pages: 2, slice_size: 5)
  handles = start_move(edit heap, small)
  heap.free(handles[4])
  expect heap.usage(small) is Usage { objects: 3, pages: 1, pending_moves: 0, .. }
}

test "an allocation takes the hole, and spares the moving object its move" {
  var heap = new_heap(pages: 2, slice_size: 5)
  handles = start_move(edit heap, small)
  newcomer = allocate(edit heap, small)[0]
  expect heap.usage(small) is Usage { objects: 5, pages: 2, pending_moves: 0, .. }
  expect heap.bytes(handles[4]) == pattern(4) and heap.bytes(newcomer) == pattern(0)
}

test "a moving object is sent on when its target's page has to empty" {
  var heap = new_heap(pages: 8, slice_size: 5)
  handles = allocate(edit heap, small, 9)
  for number in 0..5 { heap.free(handles[number]) }
  expect heap.usage(small) is Usage { pages: 2, pending_moves: 1, moves_begun: 2, .. }

  for _ in 0..3 { heap.step() }
  expect heap.usage(small) is Usage { pages: 1, pending_moves: 0, .. }
  for number in 5..9 { expect heap.bytes(handles[number]) == pattern(number) }
}

test "frees go on being accepted however many moves are pending" {
  var heap = new_heap(pages: 100, objects: 400, slice_size: 8)
  handles = allocate(edit heap, small, 400)
  for number in 0..400 by 4 { heap.free(handles[number]) }
  expect heap.usage(small) is Usage { pages: 100, draining_pages: 25, pending_moves: 75, .. }

  for _ in 0..75 { heap.step() }
  expect heap.usage(small) is Usage { pages: 75, pending_moves: 0, .. }
  for number, handle in handles {
    if number % 4 > 0 { expect heap.bytes(handle) == pattern(number) }
  }
}

test "an allocation is told when finishing a move would give it a page" {
  var heap = new_heap(pages: 2, slice_size: 5, sizes: three_sizes)
  _ = start_move(edit heap, small)
  expect heap.allocate(64) fails :pages_draining
  while heap.pending_moves() > 0 { heap.step() }
  expect heap.allocate(64) succeeds
  expect heap.allocate(64) fails :out_of_pages
}

test "every object can be moving at once, and the oldest moves finish first" {
  var heap = new_heap(pages: 7, slice_size: 8)
  handles = allocate(edit heap, small, 28)
  for page in 0..4 {
    heap.free(handles[page * 4])
    for hole in 0..3 { heap.free(handles[16 + page * 3 + hole]) }
  }

  expect heap.usage(small) is Usage { objects: 12, pending_moves: 12, .. }
  for _ in 0..3 { heap.step() }
  for number in 1..4 { expect bytes_left_to_copy(heap, handles[number]) == 0 }
}

test "an object of exactly one slice moves at once, though its slot is larger" {
  var heap = new_heap(pages: 4, slice_size: 20)
  handles = List.filled_by(3, _ => heap.allocate(20))
  heap.free(handles[0])
  expect heap.usage(large) is Usage { pages: 1, pending_moves: 0, moves_begun: 1, .. }
}

test "an object of one byte more than a slice needs a step" {
  var heap = new_heap(pages: 4, slice_size: 20)
  handles = List.filled_by(3, _ => heap.allocate(21))
  heap.free(handles[0])
  expect heap.usage(large) is Usage { pages: 2, draining_pages: 1, pending_moves: 1, .. }
  heap.step()
  expect heap.usage(large).pages == 1
}

test "steps finish the oldest move first, though another class's is shorter" {
  var heap = new_heap(pages: 4, slice_size: 8)
  larges = allocate(edit heap, large, 3)
  smalls = allocate(edit heap, small, 5)
  heap.free(larges[0])
  heap.free(smalls[0])

  for (large_moves, small_moves, free_pages) in [(1, 1, 0), (1, 1, 0), (0, 1, 1), (0, 0, 2)] {
    heap.step()
    expect heap.usage(large).pending_moves == large_moves
    expect heap.usage(small).pending_moves == small_moves
    expect heap.free_pages() == free_pages
  }
}
