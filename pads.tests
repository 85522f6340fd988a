import ./helpers { pad_at }

test "a pad that's alone has no neighbor" { expect nearest_neighbor([pad_at(0)], 0) is none }

test "the nearest neighbor may lie in any direction, and anywhere in the list" {
  pads = [pad_at(6), pad_at(0), pad_at(0, y: 5.5), pad_at(-3, y: -4)]
  expect nearest_neighbor(pads, 1) == Neighbor { index: 3, pitch: 5 }
  expect nearest_neighbor(pads, 0) == Neighbor { index: 1, pitch: 6 }
}

test "a pitch is rounded down, and a tie goes to the first pad" {
  pads = [pad_at(2, y: 2), pad_at(-2, y: 2), pad_at(0)]
  expect nearest_neighbor(pads, 2) == Neighbor { index: 0, pitch: 2.8284 }
}

test "two pads in one place have a pitch of zero" {
  expect nearest_neighbor([pad_at(1, y: 1), pad_at(1, y: 1)], 0) == Neighbor { index: 1, pitch: 0 }
}

test "the farthest corners can be measured" {
  pads = [pad_at(-100_000, y: -100_000), pad_at(100_000, y: 100_000)]
  expect nearest_neighbor(pads, 0) == Neighbor { index: 1, pitch: 282_842.7124 }
}
