import ./samples { highest_id, range_of }

test "a range includes both of its ends" {
  range = range_of((2, 3), (5, 7))
  vendor = u32(each(0..10))
  product = u32(each(0..10))
  expect range.has(Device { vendor, product }) == (vendor is 2 | 3 and product is 5 | 6 | 7)
  expect range.device_count() == 6
}

test "a range can't run backward" {
  expect IdRange.between(5, 4) is none
  expect IdRange.between(5, 5) == IdRange.only(5)
}

test "the widest range is counted exactly" {
  expect range_of((0, highest_id), (0, highest_id)).device_count() == 0x1_0000_0000_0000_0000
}

test "ranges overlap only if both their vendors and their products do" {
  range = range_of((2, 4), (5, 7))
  expect range.overlap(range_of((4, 9), (0, 5))) == range_of((4, 4), (5, 5))
  expect range.overlap(range_of((3, 3), (0, highest_id))) == range_of((3, 3), (5, 7))
  expect range.overlap(range_of((5, 9), (5, 7))) is none
  expect range.overlap(range_of((2, 4), (8, 9))) is none
}
