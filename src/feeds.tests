fn stretch(from_microns: Int, to_microns: Int, feed: Feed) -> Stretch {
  Stretch { from: from_microns * 1000, to: to_microns * 1000, feed }
}

const ten_mm = stretch(0, 10_000, 1000)

test "a move stays whole unless its feed changes" {
  expect pieces(ten_mm, []) == [ten_mm]
  expect pieces(ten_mm, [stretch(2000, 4000, 1500)]) == [ten_mm]
  expect pieces(ten_mm, [stretch(10_000, 11_000, 200)]) == [ten_mm]
  expect pieces(ten_mm, [stretch(0, 20_000, 200)]) == [stretch(0, 10_000, 200)]
}

test "where slowdowns overlap, the slowest wins" {
  expect pieces(ten_mm, [stretch(4000, 5000, 100), stretch(2000, 8000, 300)]) == [
    stretch(0, 2000, 1000),
    stretch(2000, 4000, 300),
    stretch(4000, 5000, 100),
    stretch(5000, 8000, 300),
    stretch(8000, 10_000, 1000),
  ]
}

test "a slowdown grows, so as not to leave a sliver" {
  expect pieces(ten_mm, [stretch(9999, 12_000, 200)])
    == [stretch(0, 9900, 1000), stretch(9900, 10_000, 200)]
  expect pieces(ten_mm, [stretch(1, 9999, 200)]) == [stretch(0, 10_000, 200)]
  expect pieces(stretch(0, 150, 1000), [stretch(149, 150, 200)]) == [stretch(0, 150, 200)]
}
