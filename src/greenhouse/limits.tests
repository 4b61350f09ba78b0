import ./samples { leafing, mild_days }

test "one killing night isn't averaged away" {
  var days = mild_days(10)
  at = each(0, 4, 9)
  days[at].low = 0.01
  expect hard_shortage(leafing(), days) is none
  days[at].low = 0
  expect hard_shortage(leafing(), days) == :killing_night(days[at])
}

test "one scorching day kills a stage that has a limit for heat" {
  var days = mild_days(5)
  days[2].high = 34.99
  expect hard_shortage(leafing(), days) is none
  days[2].high = 35
  expect hard_shortage(leafing(), days) == :killing_heat(days[2])
  expect hard_shortage(Stage { ..leafing(), killing_heat: none }, days) is none
}

test "every day's length has to be within the limits" {
  var days = mild_days(5)
  (days[1].day_length, days[3].day_length) = (10, 16)
  expect hard_shortage(leafing(), days) is none and daylight_shortage(leafing(), days) is none
  (days[1].day_length, days[3].day_length) = (9.99, 16.01)
  expect hard_shortage(leafing(), days) == :days_too_long(days[3])
  expect daylight_shortage(leafing(), days) == :days_too_short(days[1])
}

test "a stage rides out a dull day if its mean light is enough" {
  var days = mild_days(5)
  days[0].light = 2
  expect daylight_shortage(leafing(), days) is none
  days[0].light = 1.99
  expect daylight_shortage(leafing(), days) == :too_little_light(9.99)
}

test "an unfinished stage lacks warmth only if it had all of its days" {
  slow = Stage { ..leafing(), degree_days: 101 }
  expect hard_shortage(slow, mild_days(10)) == :too_little_warmth(100)
  expect hard_shortage(slow, mild_days(each(0, 9))) == :records_end
}

test "a killing night is named before any other shortage" {
  var days = mild_days(2)
  days[0] = Day { ..days[0], high: 40, day_length: 24 }
  days[1].low = -1
  expect hard_shortage(leafing(), days) == :killing_night(days[1])
}
