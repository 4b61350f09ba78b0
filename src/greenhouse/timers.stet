// Finds the one setting of the lamp's timer that gets a stage through every year that can pass.
import ./climate { Climate }
import ./lamps { hours_of }
import ./sowings { Sowing, StageRun }
import ./units { DayLength, Hours }

// It's set as a Lighting is. `total_hours` has what it would run in each passing trial, in order.
pub data Timer { day_length: DayLength, in_daylight: DayLength, total_hours: List<Hours> }

// Takes a date's trials and a stage's place in their crop. Returns none if no passing trial needs
// lamps in that stage.
pub fn set_timer(climate: Climate, trials: [Sowing], stage: Size) -> Timer? {
  require every trial in trials { trial.verdict() == :unsuitable or stage < trial.runs.size }

  // It has the greatest of each figure that a passing trial is advised. A failed one doesn't count.
  spec runs = passing_runs(trials, stage)
  claim (result is none) == every run in runs { run.lighting() is none }
  claim if result is some(timer) {
    (every run in runs {
      if run.lighting() is some(advised) {
        advised.day_length <= timer.day_length and advised.in_daylight <= timer.in_daylight
      }
    })
      and (any run in runs { run.lighting()?.day_length == timer.day_length })
      and (any run in runs { run.lighting()?.in_daylight == timer.in_daylight })
  }

  // Its hours are counted in every passing trial, even one that needed no lamps.
  claim if result is some(timer) {
    timer.total_hours.size == runs.size and every at, run in runs {
      timer.total_hours[at].units
        == hours_of(climate.days(run.start, run.end), timer.day_length, timer.in_daylight)
    }
  }

  passing = trials.filter(trial => trial.verdict() != :unsuitable).map(trial => trial.runs[stage])
  advice = passing.filter_map(run => run.lighting())
  day_length = try advice.map(lighting => lighting.day_length).max()
  in_daylight = try advice.map(lighting => lighting.in_daylight).max()
  total_hours = passing.map(run => {
    lamps.total_hours(climate.days(run.start, run.end), day_length, in_daylight)
  })

  Timer { day_length, in_daylight, total_hours }
}

// How this stage went in each of the trials that pass.
pub spec fn passing_runs(trials: [Sowing], stage: Size) -> [StageRun] {
  require every trial in trials { trial.verdict() == :unsuitable or stage < trial.runs.size }

  trials.filter(trial => trial.verdict() != :unsuitable).map(trial => trial.runs[stage])
}
