import ./samples { leafing, mild_days }

test "one killing night isn't averaged away" {
  var days = mild_days(10)
  at = each(0, 4, 9)
  days[at].low = 0.01
  expect hard_shortage(leafing(), days) is none
  days[at].low = 0
  expect hard_shortage(leafing(), days) == :killing_night(days[at])
}

test "one scorching day kills a stage that has a limit for heat" {
  var days = mild_days(5)
  days[2].high = 34.99
  expect hard_shortage(leafing(), days) is none
  days[2].high = 35
  expect hard_shortage(leafing(), days) == :killing_heat(days[2])
  expect hard_shortage(Stage { ..leafing(), killing_heat: none }, days) is none
}

test "every day's length has to be within the limits" {
  var days = mild_days(5)
  (days[1].day_length, days[3].day_length) = (10, 16)
  expect hard_shortage(leafing(), days) is none and daylight_shortage(leafing(), days) is none
  (days[1].day_length, days[3].day_length) = (9.99, 16.01)
  expect hard_shortage(leafing(), days) == :days_too_long(days[3])
  expect daylight_shortage(leafing(), days) == :days_too_short(days[1])
}

test "a stage rides out a dull day if its mean light is enough" {
  var days = mild_days(5)
  days[0].light = 2
  expect daylight_shortage(leafing(), days) is none
  days[0].light = 1.99
  expect daylight_shortage(leafing(), days) == :too_little_light(9.99)
}

test "an unfinished stage lacks warmth only if it had all of its days" {
  slow = Stage { ..leafing(), degree_days: 101 }
  expect hard_shortage(slow, mild_days(10)) == :too_little_warmth(100)
  expect hard_shortage(slow, mild_days(each(0, 9))) == :records_end
}

test "as each shortage is mended, the next in order is named" {
  // These days have every shortage at once, but for the end of the records.
  var stage = Stage { ..leafing(), degree_days: 100, max_days: 5, min_light: 13 }
  var days = mild_days(5)
  (days[0].day_length, days[1].day_length, days[2].high, days[3].low) = (4, 20, 40, 0)
  expect hard_shortage(stage, days) == :killing_night(days[3])
  days[3].low = 10
  expect hard_shortage(stage, days) == :killing_heat(days[2])
  days[2].high = 20
  expect hard_shortage(stage, days) == :too_little_warmth(50)
  stage.max_days = 6
  expect hard_shortage(stage, days) == :days_too_long(days[1])
  days[1].day_length = 12
  expect hard_shortage(stage, days) == :records_end
  stage.degree_days = 50
  expect hard_shortage(stage, days) is none
  expect daylight_shortage(stage, days) == :too_little_light(12)
  stage.min_light = 12
  expect daylight_shortage(stage, days) == :days_too_short(days[0])
}

test "of several days that break a limit, the first is named" {
  days = mild_days(5)
  stage = leafing()
  expect hard_shortage(Stage { ..stage, killing_cold: 10 }, days) == :killing_night(days[0])
  expect hard_shortage(Stage { ..stage, killing_heat: 20 }, days) == :killing_heat(days[0])
  expect hard_shortage(Stage { ..stage, max_day_length: 11 }, days) == :days_too_long(days[0])
  expect daylight_shortage(Stage { ..stage, min_day_length: 13 }, days) == :days_too_short(days[0])
}

test "a killing night is named before any other shortage" {
  var days = mild_days(2)
  days[0] = Day { ..days[0], high: 40, day_length: 24 }
  days[1].low = -1
  expect hard_shortage(leafing(), days) == :killing_night(days[1])
}
