fn stretch(from_mm: Int, to_mm: Int, feed: Feed) -> Stretch {
  Stretch { from: from_mm * 1_000_000, to: to_mm * 1_000_000, feed }
}

test "one slowdown spans several moves" {
  var schedule = Schedule.new()
  schedule.slow(stretch(8, 13, 200))
  expect schedule.release(stretch(0, 10, 900)) == [stretch(0, 8, 900), stretch(8, 10, 200)]
  expect schedule.release(stretch(10, 11, 150)) == [stretch(10, 11, 150)]
  expect schedule.release(stretch(11, 20, 900)) == [stretch(11, 13, 200), stretch(13, 20, 900)]
  expect schedule.ahead.is_empty()
}

test "slowdowns merge only if they touch and have the same feed" {
  var schedule = Schedule.new()
  for mm in 0..100 { schedule.slow(stretch(mm, mm + 5, 200)) }
  schedule.slow(stretch(105, 106, 200))
  schedule.slow(stretch(50, 60, 100))
  expect schedule.ahead == [stretch(0, 104, 200), stretch(105, 106, 200), stretch(50, 60, 100)]
}
