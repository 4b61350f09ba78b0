// Finds the lamp hours that make up for a stage's dim or short days.
import ./climate { Day }
import ./crops { Stage }
import ./limits { light_of }
import ./units { DayLength, Hours }

// A lamp's brightness at the leaves, in µmol/m²/s. Full sun is about 2,000.
pub type Lamp = Int where 1 <= it <= 10_000

pub const quarter_hour: Hours = 0.25
const quarters_per_day = 96

// `suggest` searches the settings in steps of a quarter of an hour, from the least. A day's worth
// of steps lengthens the days as far as the stage allows, and a second adds hours in daylight.
const last_step = 2 * quarters_per_day
type SearchStep = Int where 0 <= it <= last_step

// Hours and Moles both count in hundredths.
const seconds_per_hour_unit = 36
const micromoles_per_mole_unit = 10_000

// The lamp lengthens each shorter day of a stage to `day_length`, and also runs for `in_daylight`
// hours of each day's daylight, or all of it if there's less.
pub data LampSetting { day_length: DayLength, in_daylight: DayLength = 0 }

// The setting that's suggested for a stage, and how long it runs over all of that stage's days.
pub data Lighting { setting: LampSetting, total_hours: Hours }

// How long the lamp runs to lengthen this day.
pub fn LampSetting.hours_outside_daylight(self, day: Day) -> DayLength {
  claim day.day_length + result == max(day.day_length, @day_length)

  if day.day_length < @day_length { @day_length - day.day_length } else { 0 }
}

// How long the lamp runs in this day's daylight, which adds light but no day length.
pub fn LampSetting.hours_in_daylight(self, day: Day) -> DayLength {
  claim result <= day.day_length and result <= @in_daylight
  claim result == day.day_length or result == @in_daylight

  min(day.day_length, @in_daylight)
}

pub spec fn hours_of(days: [Day], setting: LampSetting) -> Int {
  days.sum(day => setting.hours_outside_daylight(day).units + setting.hours_in_daylight(day).units)
}

// How long the lamp runs over all these days, in daylight and outside it.
pub fn LampSetting.total_hours(self, days: [Day]) -> Hours {
  claim result.units == hours_of(days, self)

  Hours.units(days.sum(day => @hours_outside_daylight(day).units + @hours_in_daylight(day).units))
}

// The lamp is on from the start of the stage's longest day to its end.
pub spec fn fullest_setting(stage: Stage) -> LampSetting {
  LampSetting { day_length: stage.max_day_length, in_daylight: 24 }
}

// Whether daylight and this many hundredths of a lamp hour add up to the stage's light, in µmol.
pub spec fn is_bright_enough(stage: Stage, days: [Day], lamp: Lamp, hours: Int) -> Bool {
  light_of(days) * 10_000 + hours * 36 * lamp >= stage.min_light.units * 10_000 * days.size
}

pub spec fn is_enough(stage: Stage, days: [Day], lamp: Lamp, setting: LampSetting) -> Bool {
  is_bright_enough(stage, days, lamp, hours_of(days, setting))
    and (every day in days {
      day.day_length + setting.hours_outside_daylight(day) >= stage.min_day_length
    })
}

// Each figure is a whole quarter of an hour, unless the days are lengthened to the stage's maximum,
// and no shorter quarter would do. The lamp only runs in daylight if that maximum isn't enough.
pub spec fn is_shortest(stage: Stage, days: [Day], lamp: Lamp, setting: LampSetting) -> Bool {
  (setting.day_length == stage.max_day_length
      or (setting.day_length.units % 25 == 0 and setting.in_daylight == 0))
    and setting.in_daylight.units % 25 == 0
    and (every day_length: DayLength {
      if day_length < setting.day_length and day_length.units % 25 == 0 {
        not is_enough(stage, days, lamp, LampSetting { day_length })
      }
    })
    and (every in_daylight: DayLength {
      if in_daylight < setting.in_daylight and in_daylight.units % 25 == 0 {
        not is_enough(stage, days, lamp, LampSetting { ..fullest_setting(stage), in_daylight })
      }
    })
}

// Returns the shortest lighting that is enough, or none if even the fullest setting isn't.
pub fn suggest(stage: Stage, days: [Day], lamp: Lamp) -> Lighting? {
  claim (result is not none) == is_enough(stage, days, lamp, fullest_setting(stage))
  claim if result is some(lighting) {
    lighting.setting.day_length <= stage.max_day_length
      and is_enough(stage, days, lamp, lighting.setting)
      and lighting.total_hours.units == hours_of(days, lighting.setting)
      and is_shortest(stage, days, lamp, lighting.setting)
  }

  // More light never hurts, so each try rules out half of the steps that are left.
  var low: SearchStep = 0, high: SearchStep = last_step
  var best = try try_setting(stage, days, lamp, setting_at(stage, high))
  while low < high {
    invariant low <= high and try_setting(stage, days, lamp, setting_at(stage, high)) == best

    // The answer is never below `low`, since the step before it has been tried.
    invariant low == 0 or try_setting(stage, days, lamp, setting_at(stage, low - 1)) is none

    middle = (low + high) / 2
    if try_setting(stage, days, lamp, setting_at(stage, middle)) is some(lighting) {
      (high, best) = (middle, lighting)
    } else {
      low = middle + 1
    }
  }

  proof less_falls_short_too(stage, days, lamp, low)
  best
}

fn setting_at(stage: Stage, step: SearchStep) -> LampSetting {
  LampSetting {
    day_length: min(quarter_hour * step, stage.max_day_length),
    in_daylight: quarter_hour * max(step - quarters_per_day, 0),
  }
}

// If the step before this one isn't enough, then no shorter setting is.
proof fn less_falls_short_too(stage: Stage, days: [Day], lamp: Lamp, step: SearchStep) {
  require step == 0 or try_setting(stage, days, lamp, setting_at(stage, step - 1)) is none

  spec failed_step = step - 1

  claim every day_length: DayLength {
    if day_length.units <= 25 * failed_step and day_length <= stage.max_day_length {
      not is_enough(stage, days, lamp, LampSetting { day_length })
    }
  }

  // Only the steps after the first day's worth add hours in daylight.
  claim every in_daylight: DayLength {
    if in_daylight.units <= 25 * (failed_step - quarters_per_day) {
      not is_enough(stage, days, lamp, LampSetting { ..fullest_setting(stage), in_daylight })
    }
  }
}

// Returns none if the setting isn't enough.
fn try_setting(stage: Stage, days: [Day], lamp: Lamp, setting: LampSetting) -> Lighting? {
  claim (result is not none) == is_enough(stage, days, lamp, setting)
  claim if result is some(lighting) {
    lighting.setting == setting and lighting.total_hours.units == hours_of(days, setting)
  }

  if days.any(day => max(day.day_length, setting.day_length) < stage.min_day_length) { return none }
  hours = setting.total_hours(days)
  shortfall = stage.min_light.units * days.size - days.sum(day => day.light.units)
  if hours.units * seconds_per_hour_unit * lamp < shortfall * micromoles_per_mole_unit {
    return none
  }

  Lighting { setting, total_hours: hours }
}

// When there's no suggestion, no other use of the lamp would do, even with different hours on each
// day. A timetable has each day's lamp hours outside daylight, and those in it.
pub proof fn no_timetable_is_overlooked(
  stage: Stage,
  days: [Day],
  lamp: Lamp,
  timetable: [(DayLength, DayLength)],
) {
  require timetable.size == days.size
  require every at, day in days {
    (by_night, by_day) = timetable[at]
    day.day_length + by_night <= stage.max_day_length and by_day <= day.day_length
  }

  require is_bright_enough(stage, days, lamp, timetable.sum(hours => hours.0.units + hours.1.units))

  claim is_enough(stage, days, lamp, fullest_setting(stage))
}
