// Finds the lamp hours that make up for a stage's dim or short days.
import ./climate { Day }
import ./crops { Stage }
import ./limits { light_of }
import ./units { DayLength, Hours }

// A lamp's brightness at the leaves, in µmol/m²/s. Full sun is about 2,000.
pub type Lamp = Int where 1 <= it <= 10_000

pub const timer_step: Hours = 0.25
const timer_steps_per_day = 96

// The lightings that can be suggested, from the least. A day's worth of steps lengthens the days as
// far as the stage allows, and a second adds hours in daylight.
const last_setting = 2 * timer_steps_per_day
type TimerSetting = Int where 0 <= it <= last_setting

// Hours and Moles both count in hundredths.
const seconds_per_hour_unit = 36
const micromoles_per_mole_unit = 10_000

// The lamp lengthens each shorter day of a stage to `day_length`, and also runs for `in_daylight`
// hours of each day's daylight, or all of it if there's less. `total_hours` counts both kinds.
pub data Lighting { day_length: DayLength, in_daylight: DayLength = 0, total_hours: Hours }

// How long the lamp has to run to lengthen this day to `target`.
pub fn lamp_hours(day: Day, target: DayLength) -> DayLength {
  claim day.day_length + result == max(day.day_length, target)

  if day.day_length < target { target - day.day_length } else { 0 }
}

// How long the lamp runs in this day's daylight, which adds light but no day length.
pub fn hours_in_daylight(day: Day, in_daylight: DayLength) -> DayLength {
  claim result <= day.day_length and result <= in_daylight
  claim result == day.day_length or result == in_daylight

  min(day.day_length, in_daylight)
}

pub spec fn hours_of(days: [Day], target: DayLength, in_daylight: DayLength) -> Int {
  days.sum(day => lamp_hours(day, target).units + hours_in_daylight(day, in_daylight).units)
}

// How long the lamp runs over all these days, in daylight and outside it.
pub fn total_hours(days: [Day], target: DayLength, in_daylight: DayLength) -> Hours {
  claim result.units == hours_of(days, target, in_daylight)

  Hours.units(
    days.sum(day => lamp_hours(day, target).units + hours_in_daylight(day, in_daylight).units)
  )
}

// Whether daylight and this many hundredths of a lamp hour add up to the stage's light, in µmol.
pub spec fn is_bright_enough(stage: Stage, days: [Day], lamp: Lamp, hours: Int) -> Bool {
  light_of(days) * 10_000 + hours * 36 * lamp >= stage.min_light.units * 10_000 * days.size
}

pub spec fn is_enough(
  stage: Stage,
  days: [Day],
  lamp: Lamp,
  target: DayLength,
  in_daylight: DayLength,
) -> Bool {
  is_bright_enough(stage, days, lamp, hours_of(days, target, in_daylight))
    and (every day in days {
      day.day_length + lamp_hours(day, target) >= stage.min_day_length
    })
}

// Each figure is a whole quarter of an hour, unless the days are lengthened to the stage's maximum,
// and no shorter quarter would do. The lamp only runs in daylight if that maximum isn't enough.
pub spec fn is_shortest(stage: Stage, days: [Day], lamp: Lamp, lighting: Lighting) -> Bool {
  (lighting.day_length == stage.max_day_length
      or (lighting.day_length.units % 25 == 0 and lighting.in_daylight == 0))
    and lighting.in_daylight.units % 25 == 0
    and (every shorter: DayLength {
      if shorter < lighting.day_length and shorter.units % 25 == 0 {
        not is_enough(stage, days, lamp, shorter, 0)
      }
    })
    and (every shorter: DayLength {
      if shorter < lighting.in_daylight and shorter.units % 25 == 0 {
        not is_enough(stage, days, lamp, stage.max_day_length, shorter)
      }
    })
}

// Returns the shortest lighting that is enough, or none if the stage's longest day isn't, even with
// the lamp on from its start to its end.
pub fn suggest(stage: Stage, days: [Day], lamp: Lamp) -> Lighting? {
  claim (result is not none) == is_enough(stage, days, lamp, stage.max_day_length, 24)
  claim if result is some(lighting) {
    lighting.day_length <= stage.max_day_length
      and is_enough(stage, days, lamp, lighting.day_length, lighting.in_daylight)
      and lighting.total_hours.units == hours_of(days, lighting.day_length, lighting.in_daylight)
      and is_shortest(stage, days, lamp, lighting)
  }

  // More light never hurts, so each try rules out half of the settings that are left.
  var low: TimerSetting = 0, high: TimerSetting = last_setting
  var best = try try_setting(stage, days, lamp, high)
  while low < high {
    invariant low <= high and try_setting(stage, days, lamp, high) == best

    // The answer is never below `low`, since the setting before it has been tried.
    invariant low == 0 or try_setting(stage, days, lamp, low - 1) is none

    middle = (low + high) / 2
    if try_setting(stage, days, lamp, middle) is some(lighting) {
      (high, best) = (middle, lighting)
    } else {
      low = middle + 1
    }
  }

  proof less_falls_short_too(stage, days, lamp, low)
  best
}

fn try_setting(stage: Stage, days: [Day], lamp: Lamp, setting: TimerSetting) -> Lighting? {
  target = min(timer_step * setting, stage.max_day_length)
  try_lighting(stage, days, lamp, target, timer_step * max(setting - timer_steps_per_day, 0))
}

// If the setting before this one isn't enough, then no shorter quarter of an hour is.
proof fn less_falls_short_too(stage: Stage, days: [Day], lamp: Lamp, setting: TimerSetting) {
  require setting == 0 or try_setting(stage, days, lamp, setting - 1) is none

  claim every shorter: DayLength {
    if shorter.units <= 25 * (setting - 1) and shorter <= stage.max_day_length {
      not is_enough(stage, days, lamp, shorter, 0)
    }
  }

  claim every shorter: DayLength {
    if shorter.units <= 25 * (setting - 97) {
      not is_enough(stage, days, lamp, stage.max_day_length, shorter)
    }
  }
}

fn try_lighting(
  stage: Stage,
  days: [Day],
  lamp: Lamp,
  target: DayLength,
  in_daylight: DayLength,
) -> Lighting? {
  claim (result is not none) == is_enough(stage, days, lamp, target, in_daylight)
  claim if result is some(lighting) {
    lighting.day_length == target
      and lighting.in_daylight == in_daylight
      and lighting.total_hours.units == hours_of(days, target, in_daylight)
  }

  if days.any(day => max(day.day_length, target) < stage.min_day_length) { return none }
  hours = total_hours(days, target, in_daylight)
  shortfall = stage.min_light.units * days.size - days.sum(day => day.light.units)
  if hours.units * seconds_per_hour_unit * lamp < shortfall * micromoles_per_mole_unit {
    return none
  }

  Lighting { day_length: target, in_daylight, total_hours: hours }
}

// When there's no suggestion, no other use of the lamp would do, even with different hours on each
// day. A timetable has each day's lamp hours outside daylight, and those in it.
pub proof fn no_timetable_is_overlooked(
  stage: Stage,
  days: [Day],
  lamp: Lamp,
  timetable: [(DayLength, DayLength)],
) {
  require timetable.size == days.size
  require every at, day in days {
    (by_night, by_day) = timetable[at]
    day.day_length + by_night <= stage.max_day_length and by_day <= day.day_length
  }

  require is_bright_enough(stage, days, lamp, timetable.sum(hours => hours.0.units + hours.1.units))

  claim is_enough(stage, days, lamp, stage.max_day_length, 24)
}
