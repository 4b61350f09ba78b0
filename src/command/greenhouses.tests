// The records and crops that several of the command's test files share.
import ../greenhouse/climate { Day }
import ../greenhouse/crops { Crop, Stage }
import ../greenhouse/samples { mild_days, salad }
import ../greenhouse/units { DailyLight }
import ../main { with_files }

// The salad takes eight days. Its first two sowings are fine, the third meets a frost, the next two
// need lamps, and the last outlasts the records.
pub fn salad_days() -> List<Day> {
  var days = mild_days(40)
  days[18].low = -1.5
  for number in 24..40 {
    days[number].light = if number < 31 { 9.28 } else { 8.56 }
  }

  days
}

pub fn with_salad(scene: fn()) { with_files(salad_days(), [salad()], scene) }

// Days with a mean of 10 °C, and 12 mol of light in 12 hours.
pub fn steady_days(count: Size, from: Str) -> List<Day> {
  mild_days(count, from).map(day => Day { ..day, low: 8, high: 12 })
}

// A stage that three of those days complete.
pub fn steady_stage(name: crops.Name) -> Stage {
  Stage { name, base_temperature: 0, degree_days: 30, max_days: 10, killing_cold: 0 }
}

// Steady days from May 1, with 10 mol of light in 16 hours.
pub fn may_days(count: Size) -> List<Day> {
  steady_days(count, from: "2026-05-01").map(day => Day { ..day, light: 10, day_length: 16 })
}

// Two steady days complete it.
pub fn bean() -> Crop {
  Crop {
    name: "Bean",
    stages: [Stage { ..steady_stage("growing"), degree_days: 20, min_light: 8 }],
  }
}

// Three dark days with a mean of 10 °C, the last of which is very short.
pub fn october_days() -> List<Day> {
  var days = mild_days(3, from: "2026-10-01")
    .map(day => Day { ..day, low: 5, high: 15, light: 1, day_length: 10 })
  days[2].day_length = 2
  days
}

// The three October days complete it, and can be lengthened to 12 hours.
pub fn short_day_crop(name: Str, min_light: DailyLight) -> Crop {
  Crop { name, stages: [Stage { ..steady_stage("leafing"), min_light, max_day_length: 12 }] }
}

// Five years with frosty winters, a few odd nights and days, and three odd Octobers.
fn five_years() -> List<Day> {
  var days = steady_days(1826, from: "2021-01-01")
  frosts = ["2021-06-10", "2021-07-10", "2022-05-04", "2023-06-10", "2023-10-05", "2024-02-29"]
  for edit day in days {
    today = "{day.date}"
    if today[5..] >= "12-20" or today[5..] <= "01-10" { (day.low, day.high) = (-2, 2) }
    if frosts.any(frost => frost == today) { (day.low, day.high) = (-1, 21) }
    if today == "2024-07-10" or today == "2025-06-10" { day.high = 31 }
    if "2022-10-01" <= today <= "2022-10-10" { day.light = 8 }
    if "2024-10-05" <= today <= "2024-10-08" { (day.light, day.day_length) = (6, 11) }
    if "2025-10-01" <= today <= "2025-10-10" { (day.low, day.high, day.day_length) = (6, 10, 13.5) }
  }

  days
}

// A crop that each kind of odd weather in those five years affects.
pub fn with_five_years_of_cress(scene: fn()) {
  stages = [
    Stage { ..steady_stage("germination"), degree_days: 20, min_day_length: 12 },
    Stage { ..steady_stage("leafing"), killing_heat: 30, min_light: 10, max_day_length: 16 },
  ]
  with_files(five_years(), [Crop { name: "Cress", stages }], scene)
}

// Crops that pass always, on all but a few dates, on only a few, never, and only with lamps.
// There's a year and a half of records, so the dates from July on have just one trial.
pub fn with_each_kind_of_calendar(scene: fn()) {
  var days = steady_days(546, from: "2025-01-01")
  (days[68].low, days[68].high) = (4, 16)  // March 10
  for april in 90..120 { days[april].day_length = 10 }
  crops = [
    Crop { name: "Kale", stages: [steady_stage("leafing")] },
    Crop { name: "Basil", stages: [Stage { ..steady_stage("leafing"), killing_cold: 5 }] },
    Crop { name: "Bean", stages: [Stage { ..steady_stage("flowering"), max_day_length: 11 }] },
    Crop { name: "Melon", stages: [Stage { ..steady_stage("ripening"), base_temperature: 9 }] },
    Crop { name: "Lettuce", stages: [Stage { ..steady_stage("leafing"), min_light: 13 }] },
  ]
  with_files(days, crops, scene)
}

// One dim leap year, with a frost on March 1.
pub fn with_dim_leap_year(scene: fn()) {
  var days = steady_days(366, from: "2024-01-01")
  for edit day in days { (day.light, day.day_length) = (5.2, 10) }
  (days[60].low, days[60].high) = (-1, 21)
  stage = steady_stage("leafing")
  crops = [
    Crop { name: "Spinach", stages: [Stage { ..stage, min_light: 8, max_day_length: 14.1 }] },
    Crop { name: "Leek", stages: [Stage { ..stage, degree_days: 700, max_days: 90 }] },
  ]
  with_files(days, crops, scene)
}
