import ./samples { leafing, mild_days }

test "a day's warmth is its exact mean above the base, and never negative" {
  day = mild_days(1)[0]
  expect daily_warmth(leafing(), day) == 10
  expect daily_warmth(leafing(), Day { ..day, high: 20.01 }) == 10.005
  expect daily_warmth(leafing(), Day { ..day, low: -20, high: 6 }) == 0
}

test "a stage ends on the day that completes its warmth" {
  climate = Climate.new(mild_days(30))
  expect stage_end(climate, leafing(), 3) == 8
  expect stage_end(climate, Stage { ..leafing(), degree_days: 50.001 }, 3) == 9
  expect stage_end(climate, Stage { ..leafing(), degree_days: 0.001 }, 3) == 4
}

test "a stage stops when its time or the records run out" {
  climate = Climate.new(mild_days(30))
  stalled = Stage { ..leafing(), base_temperature: 15 }
  expect stage_end(climate, stalled, 3) == 13
  expect stage_end(climate, Stage { ..stalled, max_days: 9_999 }, 3) == 30
  expect stage_end(climate, leafing(), 30) == 30
}
