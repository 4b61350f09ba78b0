// Finds the lamp hours that make up for a stage's dim or short days.
import ./climate { Day }
import ./crops { Stage }
import ./limits { light_of }
import ./units { DayLength, Hours }

// A lamp's brightness at the leaves, in µmol/m²/s. Full sun is about 2,000.
pub type Lamp = Int where 1 <= it <= 10_000

const timer_step: Hours = 0.25
const timer_steps_per_day = 96

// Hours and Moles both count in hundredths.
const seconds_per_hour_unit = 36
const micromoles_per_mole_unit = 10_000

// The lamp lengthens each shorter day of a stage to `day_length`, which takes `total_hours` in all.
pub data Lighting { day_length: DayLength, total_hours: Hours }

// How long the lamp has to run to lengthen this day to `target`.
pub fn lamp_hours(day: Day, target: DayLength) -> DayLength {
  claim day.day_length + result == max(day.day_length, target)

  if day.day_length < target { target - day.day_length } else { 0 }
}

pub spec fn hours_of(days: [Day], target: DayLength) -> Int {
  days.sum(day => lamp_hours(day, target).units)
}

// Whether daylight and this many hundredths of a lamp hour add up to the stage's light, in µmol.
pub spec fn is_bright_enough(stage: Stage, days: [Day], lamp: Lamp, hours: Int) -> Bool {
  light_of(days) * 10_000 + hours * 36 * lamp >= stage.min_light.units * 10_000 * days.size
}

pub spec fn is_enough(stage: Stage, days: [Day], lamp: Lamp, target: DayLength) -> Bool {
  is_bright_enough(stage, days, lamp, hours_of(days, target))
    and (every day in days {
      day.day_length + lamp_hours(day, target) >= stage.min_day_length
    })
}

// The target is a whole quarter of an hour or the stage's maximum, and no shorter quarter would do.
pub spec fn is_shortest(stage: Stage, days: [Day], lamp: Lamp, target: DayLength) -> Bool {
  (target.units % 25 == 0 or target == stage.max_day_length)
    and (every shorter: DayLength {
      if shorter < target and shorter.units % 25 == 0 { not is_enough(stage, days, lamp, shorter) }
    })
}

// Returns the shortest lighting that is enough, or none if the stage's longest day isn't.
pub fn suggest(stage: Stage, days: [Day], lamp: Lamp) -> Lighting? {
  claim (result is not none) == is_enough(stage, days, lamp, stage.max_day_length)
  claim if result is some(lighting) {
    lighting.day_length <= stage.max_day_length
      and is_enough(stage, days, lamp, lighting.day_length)
      and lighting.total_hours.units == hours_of(days, lighting.day_length)
      and is_shortest(stage, days, lamp, lighting.day_length)
  }

  longest = try try_lighting(stage, days, lamp, stage.max_day_length)
  for step in 0..timer_steps_per_day {
    invariant every shorter: DayLength {
      if shorter.units < 25 * step and shorter.units % 25 == 0 {
        not is_enough(stage, days, lamp, shorter)
      }
    }

    target = timer_step * step
    if target >= stage.max_day_length { break }
    if try_lighting(stage, days, lamp, target) is some(lighting) { return lighting }
  }

  longest
}

fn try_lighting(stage: Stage, days: [Day], lamp: Lamp, target: DayLength) -> Lighting? {
  claim (result is not none) == is_enough(stage, days, lamp, target)
  claim if result is some(lighting) {
    lighting.day_length == target and lighting.total_hours.units == hours_of(days, target)
  }

  if days.any(day => max(day.day_length, target) < stage.min_day_length) { return none }
  hours = days.sum(day => lamp_hours(day, target).units)
  shortfall = stage.min_light.units * days.size - days.sum(day => day.light.units)
  if hours * seconds_per_hour_unit * lamp < shortfall * micromoles_per_mole_unit { return none }
  Lighting { day_length: target, total_hours: Hours.units(hours) }
}

// When there's no suggestion, no other timetable outside daylight would do, even with different
// hours on each day.
pub proof fn no_timetable_is_overlooked(
  stage: Stage,
  days: [Day],
  lamp: Lamp,
  timetable: [DayLength],
) {
  require timetable.size == days.size
  require every at, day in days { day.day_length + timetable[at] <= stage.max_day_length }
  require is_bright_enough(stage, days, lamp, timetable.sum(hours => hours.units))

  claim is_enough(stage, days, lamp, stage.max_day_length)
}
