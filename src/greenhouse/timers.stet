// Finds the one setting of the lamp's timer that gets a stage through every year that can pass.
import ./climate { Climate, Day }
import ./crops { Crop, Stage }
import ./lamps { Lamp, hours_in_daylight, hours_of, is_enough, lamp_hours, timer_step }
import ./limits { has_enough_daylight, meets_hard_limits }
import ./sowings { Outcome, Sowing, StageRun, is_justified, is_sound }
import ./trials { MonthDay, sow_yearly }
import ./units { DayLength, Hours }

// It's set as a Lighting is. `total_hours` has what it would run in each passing trial, in order.
pub data Timer { day_length: DayLength, in_daylight: DayLength, total_hours: List<Hours> }

// Hours a day to add to a timer, in case next year is duller than any that's recorded.
pub type Spare = Hours
  where 0 <= it <= 6 and it.units % timer_step.units == 0,
    "must be a whole number of quarter hours from 0 to 6"

// Takes a crop, its trials on one date, and a stage's place in it. Returns none if no passing trial
// needs lamps in that stage.
pub fn set_timer(
  climate: Climate,
  crop: Crop,
  trials: [Sowing],
  stage: Size,
  spare: Spare = 0,
) -> Timer? {
  require stage < crop.stages.size
  require every trial in trials { trial.verdict() == :unsuitable or stage < trial.runs.size }

  // It has the greatest of each figure that a passing trial is advised, and only spare time makes
  // it any longer. A failed trial doesn't count.
  spec runs = passing_runs(trials, stage)
  claim (result is none) == every run in runs { run.lighting() is none }
  claim if result is some(timer) {
    every run in runs {
      if run.lighting() is some(advised) {
        advised.day_length <= timer.day_length and advised.in_daylight <= timer.in_daylight
      }
    }
  }

  claim if spare == 0 and result is some(timer) {
    (any run in runs { run.lighting()?.day_length == timer.day_length })
      and (any run in runs { run.lighting()?.in_daylight == timer.in_daylight })
  }

  // Its hours are counted in every passing trial, even one that needed no lamps.
  claim if result is some(timer) {
    timer.total_hours.size == runs.size and every at, run in runs {
      timer.total_hours[at].units
        == hours_of(climate.days(run.start, run.end), timer.day_length, timer.in_daylight)
    }
  }

  passing = trials.filter(trial => trial.verdict() != :unsuitable).map(trial => trial.runs[stage])
  advice = passing.filter_map(run => run.lighting())
  longest_day = try advice.map(lighting => lighting.day_length).max()
  most_in_daylight = try advice.map(lighting => lighting.in_daylight).max()
  (day_length, in_daylight) = add_spare(crop.stages[stage], longest_day, most_in_daylight, spare)
  total_hours = passing.map(run => {
    lamps.total_hours(climate.days(run.start, run.end), day_length, in_daylight)
  })

  Timer { day_length, in_daylight, total_hours }
}

// Returns the longer setting's day length and hours in daylight. The days never pass the stage's
// maximum, so time that doesn't fit there goes in daylight.
fn add_spare(
  stage: Stage,
  day_length: DayLength,
  in_daylight: DayLength,
  spare: Spare,
) -> (DayLength, DayLength) {
  require day_length <= stage.max_day_length

  by_night: Hours = if in_daylight > 0 { 0 } else { min(spare, stage.max_day_length - day_length) }

  // No day has more than 24 hours of daylight, so a larger figure would light nothing more.
  (day_length + by_night, min(in_daylight + spare - by_night, 24))
}

// How this stage went in each of the trials that pass.
pub spec fn passing_runs(trials: [Sowing], stage: Size) -> [StageRun] {
  require every trial in trials { trial.verdict() == :unsuitable or stage < trial.runs.size }

  trials.filter(trial => trial.verdict() != :unsuitable).map(trial => trial.runs[stage])
}

// With the timer set, or the lamp off if there's none, a trial that passes still meets all of the
// stage's limits, and has no day that's longer than its maximum, however much spare time is added.
pub proof fn a_timer_suits_every_passing_trial(
  climate: Climate,
  crop: Crop,
  lamp: Lamp,
  date: MonthDay,
  trial: Sowing,
  at: Size,
  spare: Spare,
) {
  require climate.repeats() and at < crop.stages.size
  require sow_yearly(climate, crop, lamp, date).has(trial) and trial.verdict() != :unsuitable
  require set_timer(climate, crop, sow_yearly(climate, crop, lamp, date), at, spare) returns _

  spec timer = set_timer(climate, crop, sow_yearly(climate, crop, lamp, date), at, spare)
  spec stage = crop.stages[at]
  spec days = climate.days(trial.runs[at].start, trial.runs[at].end)

  claim meets_hard_limits(stage, days)
  claim if timer is some(setting) {
    is_enough(stage, days, lamp, setting.day_length, setting.in_daylight) and every day in days {
      day.day_length + lamp_hours(day, setting.day_length) <= stage.max_day_length
    }
  } else {
    has_enough_daylight(stage, days)
  }

  yearly = sow_yearly(climate, crop, lamp, date)
  runs = passing_runs(yearly, at)
  run = trial.runs[at]
  prove runs.has(run)
  prove is_justified(run.outcome, stage, days, lamp) and run.outcome is not :ruled_out(_)
  prove every other in yearly {
    if other.verdict() != :unsuitable { is_sound(other.runs[at], climate, stage, lamp) }
  }

  prove every other in runs { is_sound(other, climate, stage, lamp) }
  if timer is some(setting) {
    a_longer_setting_is_enough(run.outcome, stage, days, lamp, setting)
  }
}

// A timer is longer by just its spare time, unless that takes it to 24 hours in daylight. The time
// goes in daylight if the timer already runs then, and otherwise only once the days are at their
// maximum.
pub proof fn spare_time_is_added(
  climate: Climate,
  crop: Crop,
  trials: [Sowing],
  at: Size,
  spare: Spare,
) {
  require set_timer(climate, crop, trials, at, 0) returns _
  require set_timer(climate, crop, trials, at, spare) returns _

  spec without_spare = set_timer(climate, crop, trials, at, 0)
  spec with_spare = set_timer(climate, crop, trials, at, spare)

  claim (with_spare is none) == (without_spare is none)
  claim if without_spare is some(plain) and with_spare is some(longer) {
    added = longer.day_length + longer.in_daylight - plain.day_length - plain.in_daylight
    (added == spare or (added < spare and longer.in_daylight == 24))
      and if plain.in_daylight > 0 {
        longer.day_length == plain.day_length
      } else {
        longer.in_daylight == 0 or longer.day_length == crop.stages[at].max_day_length
      }
  }
}

// On any day at all, the lamp runs at least as long with spare time, both by night and in daylight.
pub proof fn spare_time_never_takes_light_away(
  climate: Climate,
  crop: Crop,
  trials: [Sowing],
  at: Size,
  spare: Spare,
  day: Day,
) {
  require set_timer(climate, crop, trials, at, 0) returns _
  require set_timer(climate, crop, trials, at, spare) returns _

  claim if set_timer(climate, crop, trials, at, 0) is some(plain) {
    set_timer(climate, crop, trials, at, spare) is some(longer)
      and lamp_hours(day, longer.day_length) >= lamp_hours(day, plain.day_length)
      and hours_in_daylight(day, longer.in_daylight) >= hours_in_daylight(day, plain.in_daylight)
  }
}

// More light never hurts.
proof fn a_longer_setting_is_enough(
  outcome: Outcome,
  stage: Stage,
  days: [Day],
  lamp: Lamp,
  timer: Timer,
) {
  require is_justified(outcome, stage, days, lamp) and outcome is not :ruled_out(_)
  require if outcome is :needs_lamps(_, advised) {
    advised.day_length <= timer.day_length and advised.in_daylight <= timer.in_daylight
  }

  claim is_enough(stage, days, lamp, timer.day_length, timer.in_daylight)
}
