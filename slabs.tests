const halves = 39  // The class with two slots to a chunk.

test "a slab hands out each of its slots in order, and then has no room" {
  class = each(0..class_count)
  size = sizes.block_size(class)
  var slabs = Slabs.new()
  expect slabs.open(class, 3) == 3 * chunk_size
  for slot in 1..chunk_size / size { expect slabs.allocate(class) == 3 * chunk_size + slot * size }
  expect slabs.allocate(class) is none
}

test "the lowest free slot is used first" {
  var slabs = Slabs.new()
  _ = slabs.open(0, 0)
  for _ in 1..4096 { _ = slabs.allocate(0) }
  for offset in [65_520, 1024, 40_000] { expect slabs.free(offset) == 16 }
  for offset in [1024, 40_000, 65_520] { expect slabs.allocate(0) == offset }
}

test "only the start of a live block can be freed" {
  var slabs = Slabs.new()
  expect slabs.open(2, 0) == 0 and slabs.allocate(2) == 48

  // 65,520 is a multiple of 48, but it's in the scrap after the last slot.
  for offset in [1, 16, 96, 65_520, chunk_size] { expect slabs.free(offset) is none }
  expect slabs.size_at(48) == 48 and slabs.free(48) == 48
  expect slabs.size_at(48) is none and slabs.free(48) is none
}

test "an emptied slab can serve another class" {
  var slabs = Slabs.new()
  _ = slabs.free(slabs.open(0, 7))
  expect slabs.used_chunks() == 0 and slabs.allocate(0) is none
  expect slabs.reopen(halves) == 7 * chunk_size and slabs.reopen(halves) is none
  expect slabs.allocate(halves) == 7 * chunk_size + chunk_size / 2
}

test "a list keeps its order when one of its slabs is moved to fill a gap" {
  order = each([1, 2, 3], [1, 3, 2], [3, 1, 2])
  var slabs = Slabs.new()
  for chunk in 0..4 {
    _ = slabs.open(halves, chunk)
    _ = slabs.allocate(halves)
  }

  for chunk in order { _ = slabs.free(chunk * chunk_size) }
  for offset in [0, chunk_size / 2] { _ = slabs.free(offset) }
  expect slabs.close_emptied() == 0 and slabs.close_emptied() is none
  for chunk in reverse order { expect slabs.allocate(halves) == chunk * chunk_size }
  expect slabs.allocate(halves) is none
}

test "a wrong guess at a slab's position doesn't free another chunk's block" {
  chunks = [5, 5 + guess_count]
  var slabs = Slabs.new()
  for chunk in chunks {
    _ = slabs.open(halves, chunk)
    _ = slabs.allocate(halves)
  }

  for chunk in chunks { expect slabs.free(chunk * chunk_size) is not none }
  expect slabs.free((5 + 2 * guess_count) * chunk_size + chunk_size / 2) is none

  // Closing the first slab moves the second, so the guess for it is out of date.
  expect slabs.free(chunks[0] * chunk_size + chunk_size / 2) is not none
  expect slabs.close_emptied() == chunks[0]
  expect slabs.free(chunks[0] * chunk_size + chunk_size / 2) is none
  expect slabs.free(chunks[1] * chunk_size + chunk_size / 2) is not none
}

test "trimming waits until the map is far too large, and keeps the slabs that are left" {
  var slabs = Slabs.new()
  for chunk in 0..100 { _ = slabs.open(halves, chunk) }
  for chunk in 0..98 { _ = slabs.free(chunk * chunk_size) }
  while slabs.close_emptied() is not none {}
  slabs.trim(expected_growth: 23)
  expect slabs.most_slabs == 100
  slabs.trim(expected_growth: 22)
  expect slabs.most_slabs == 2
  for chunk in [99, 98] {
    expect slabs.allocate(halves) == chunk * chunk_size + chunk_size / 2
  }
}

test "a slab's blocks are only copied while it has some" {
  var slabs = Slabs.new()
  offset = slabs.open(0, 3)
  expect slabs.blocks_in(3)?.size_at(0) == 16 and slabs.blocks_in(2) is none

  expect slabs.free(offset) == 16
  expect slabs.blocks_in(3) is none
}
