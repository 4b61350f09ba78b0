// Finds the one setting of the lamp's timer that gets a stage through every year that can pass.
import ./climate { Climate, Day }
import ./crops { Crop, Stage }
import ./lamps { Lamp, LampSetting, hours_of, is_enough, quarter_hour }
import ./limits { has_enough_daylight, meets_hard_limits }
import ./sowings { Outcome, Sowing, StageRun, is_justified, is_sound }
import ./trials { MonthDay, sow_yearly }
import ./units { Hours }

// `total_hours` has what the setting would run in each passing trial, in order.
pub data Timer { setting: LampSetting, total_hours: List<Hours> }

// Hours a day to add to a timer, in case next year is duller than any that's recorded.
pub type Spare = Hours
  where 0 <= it <= 6 and it.units % quarter_hour.units == 0,
    "must be a whole number of quarter hours from 0 to 6"

// Takes a crop and its trials on one date, and returns each stage's timer, if it has one.
pub fn set_timers(
  climate: Climate,
  crop: Crop,
  trials: [Sowing],
  spare: Spare = 0,
) -> List<Timer?> {
  claim result.size == crop.stages.size
  claim every at, timer in result { timer == set_timer(climate, crop, trials, at, spare) }

  List.filled_by(crop.stages.size, at => set_timer(climate, crop, trials, at, spare))
}

// Takes a crop, its trials on one date, and a stage's place in it. Returns none if no passing trial
// needs lamps in that stage.
pub fn set_timer(
  climate: Climate,
  crop: Crop,
  trials: [Sowing],
  stage: Size,
  spare: Spare = 0,
) -> Timer? {
  require stage < crop.stages.size
  require every trial in trials { trial.verdict() == :unsuitable or stage < trial.runs.size }

  // It has the greatest of each figure that a passing trial is advised, and only spare time makes
  // it any longer. A failed trial doesn't count.
  spec runs = passing_runs(trials, stage)
  claim (result is none) == every run in runs { run.lighting() is none }
  claim if result is some(timer) {
    every run in runs {
      if run.lighting() is some(advised) { is_at_least(timer.setting, advised.setting) }
    }
  }

  claim if spare == 0 and result is some(timer) {
    (any run in runs {
      run.lighting()?.setting.day_length == timer.setting.day_length
    })
      and (any run in runs {
        run.lighting()?.setting.in_daylight == timer.setting.in_daylight
      })
  }

  // Its hours are counted in every passing trial, even one that needed no lamps.
  claim if result is some(timer) {
    timer.total_hours.size == runs.size and every at, run in runs {
      timer.total_hours[at].units == hours_of(climate.days(run.start, run.end), timer.setting)
    }
  }

  passing = trials.filter(trial => trial.verdict() != :unsuitable).map(trial => trial.runs[stage])
  advised = passing.filter_map(run => run.lighting()?.setting)
  greatest = LampSetting {
    day_length: try advised.map(each => each.day_length).max(),
    in_daylight: try advised.map(each => each.in_daylight).max(),
  }

  setting = add_spare(crop.stages[stage], greatest, spare)
  total_hours = passing.map(run => setting.total_hours(climate.days(run.start, run.end)))
  Timer { setting, total_hours }
}

// The days never pass the stage's maximum, so time that doesn't fit there goes in daylight.
fn add_spare(stage: Stage, setting: LampSetting, spare: Spare) -> LampSetting {
  require setting.day_length <= stage.max_day_length

  room = stage.max_day_length - setting.day_length
  by_night: Hours = if setting.in_daylight > 0 { 0 } else { min(spare, room) }
  LampSetting {
    day_length: setting.day_length + by_night,

    // No day has more than 24 hours of daylight, so a larger figure would light nothing more.
    in_daylight: min(setting.in_daylight + spare - by_night, 24),
  }
}

pub spec fn is_at_least(setting: LampSetting, other: LampSetting) -> Bool {
  setting.day_length >= other.day_length and setting.in_daylight >= other.in_daylight
}

// How this stage went in each of the trials that pass.
pub spec fn passing_runs(trials: [Sowing], stage: Size) -> [StageRun] {
  require every trial in trials { trial.verdict() == :unsuitable or stage < trial.runs.size }

  trials.filter(trial => trial.verdict() != :unsuitable).map(trial => trial.runs[stage])
}

// With the timer set, or the lamp off if there's none, a trial that passes still meets all of the
// stage's limits, and has no day that's longer than its maximum, however much spare time is added.
pub proof fn a_timer_suits_every_passing_trial(
  climate: Climate,
  crop: Crop,
  lamp: Lamp,
  date: MonthDay,
  trial: Sowing,
  at: Size,
  spare: Spare,
) {
  require climate.repeats() and at < crop.stages.size
  require sow_yearly(climate, crop, lamp, date).has(trial) and trial.verdict() != :unsuitable
  require set_timer(climate, crop, sow_yearly(climate, crop, lamp, date), at, spare) returns _

  spec timer = set_timer(climate, crop, sow_yearly(climate, crop, lamp, date), at, spare)
  spec stage = crop.stages[at]
  spec days = climate.days(trial.runs[at].start, trial.runs[at].end)

  claim meets_hard_limits(stage, days)
  claim if timer?.setting is some(setting) {
    is_enough(stage, days, lamp, setting) and every day in days {
      day.day_length + setting.hours_outside_daylight(day) <= stage.max_day_length
    }
  } else {
    has_enough_daylight(stage, days)
  }

  yearly = sow_yearly(climate, crop, lamp, date)
  runs = passing_runs(yearly, at)
  run = trial.runs[at]
  prove runs.has(run)
  prove is_justified(run.outcome, stage, days, lamp) and run.outcome is not :ruled_out(_)
  prove every other in yearly {
    if other.verdict() != :unsuitable { is_sound(other.runs[at], climate, stage, lamp) }
  }

  prove every other in runs { is_sound(other, climate, stage, lamp) }
  if timer?.setting is some(setting) {
    a_longer_setting_is_enough(run.outcome, stage, days, lamp, setting)
  }
}

// A timer is longer by just its spare time, unless that takes it to 24 hours in daylight. The time
// goes in daylight if the timer already runs then, and otherwise only once the days are at their
// maximum.
pub proof fn spare_time_is_added(
  climate: Climate,
  crop: Crop,
  trials: [Sowing],
  at: Size,
  spare: Spare,
) {
  require set_timer(climate, crop, trials, at, 0) returns _
  require set_timer(climate, crop, trials, at, spare) returns _

  spec without_spare = set_timer(climate, crop, trials, at, 0)
  spec with_spare = set_timer(climate, crop, trials, at, spare)

  claim (with_spare is none) == (without_spare is none)
  claim if without_spare?.setting is some(plain) and with_spare?.setting is some(longer) {
    added = longer.day_length + longer.in_daylight - plain.day_length - plain.in_daylight
    (added == spare or (added < spare and longer.in_daylight == 24))
      and if plain.in_daylight > 0 {
        longer.day_length == plain.day_length
      } else {
        longer.in_daylight == 0 or longer.day_length == crop.stages[at].max_day_length
      }
  }
}

// On any day at all, the lamp runs at least as long with spare time, both by night and in daylight.
pub proof fn spare_time_never_takes_light_away(
  climate: Climate,
  crop: Crop,
  trials: [Sowing],
  at: Size,
  spare: Spare,
  day: Day,
) {
  require set_timer(climate, crop, trials, at, 0) returns _
  require set_timer(climate, crop, trials, at, spare) returns _

  claim if set_timer(climate, crop, trials, at, 0)?.setting is some(plain) {
    set_timer(climate, crop, trials, at, spare)?.setting is some(longer)
      and longer.hours_outside_daylight(day) >= plain.hours_outside_daylight(day)
      and longer.hours_in_daylight(day) >= plain.hours_in_daylight(day)
  }
}

// More light never hurts.
proof fn a_longer_setting_is_enough(
  outcome: Outcome,
  stage: Stage,
  days: [Day],
  lamp: Lamp,
  setting: LampSetting,
) {
  require is_justified(outcome, stage, days, lamp) and outcome is not :ruled_out(_)
  require if outcome is :needs_lamps(_, advised) { is_at_least(setting, advised.setting) }

  claim is_enough(stage, days, lamp, setting)
}
