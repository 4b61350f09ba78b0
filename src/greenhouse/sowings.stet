// Follows one sowing through its stages.
import ./climate { Climate, Day }
import ./crops { Crop, Name, Stage }
import ./growth
import ./lamps { Lamp, Lighting }
import ./limits {
  Shortage, ShortageKind, has_enough_daylight, is_foremost, meets_hard_limits, suffers,
}
import ./units { Hours }

// Marginal means that it only passes with lamps.
pub type Verdict = suitable | marginal | unsuitable

pub type Outcome = met | needs_lamps(Shortage, Lighting) | ruled_out(Shortage)

// A stage has the climate's days from `start` up to, but not including, `end`.
pub data StageRun { start: Size, end: Size, outcome: Outcome }

// There's a run for each of the crop's stages, in order, as far as the first that's ruled out.
pub data Sowing { start: Size, runs: List<StageRun> }

// What rules a sowing out, without the figures, so that different sowings can have the same cause.
pub data Cause { stage: Name, shortage: ShortageKind }

pub fn Sowing.verdict(self) -> Verdict {
  claim (result == :suitable) == every run in @runs { run.outcome is :met }
  claim (result == :unsuitable) == any run in @runs { run.outcome is :ruled_out(_) }

  if @runs.any(run => run.outcome is :ruled_out(_)) { return :unsuitable }
  if @runs.all(run => run.outcome is :met) { :suitable } else { :marginal }
}

// The number of the last growing day, or none if the sowing is ruled out.
pub fn Sowing.harvest_day(self) -> Size? {
  claim (result is none) == (@verdict() == :unsuitable or @runs.is_empty())
  claim if result is some(day) { day + 1 == @runs[@runs.size - 1].end }

  if @verdict() == :unsuitable { none } else { (try @runs.last()).end - 1 }
}

// Takes the crop that was sown, and returns none if the sowing passes.
pub fn Sowing.cause(self, crop: Crop) -> Cause? {
  require @runs.size <= crop.stages.size

  claim (result is not none) == (@verdict() == :unsuitable)
  claim if result is some(cause) {
    any at, run in @runs {
      run.outcome is :ruled_out(shortage)
        and cause.shortage == shortage.kind()
        and cause.stage == crop.stages[at].name
    }
  }

  for at, run in @runs {
    if run.outcome is :ruled_out(shortage) {
      return Cause { stage: crop.stages[at].name, shortage: shortage.kind() }
    }
  }

  none
}

// The lamp hours of all the stages together, in daylight and outside it.
pub fn Sowing.lamp_hours(self) -> Hours {
  claim result.units == @runs.sum(run => if run.outcome is :needs_lamps(_, lighting) {
    lighting.total_hours.units
  } else {
    0
  })

  @runs.filter_map(run => run.lighting()).sum(lighting => lighting.total_hours)
}

pub fn StageRun.lighting(self) -> Lighting? {
  if @outcome is :needs_lamps(_, lighting) { lighting } else { none }
}

// What each outcome promises about a stage's days.
pub spec fn is_justified(outcome: Outcome, stage: Stage, days: [Day], lamp: Lamp) -> Bool {
  match outcome {
    :met => meets_hard_limits(stage, days) and has_enough_daylight(stage, days)
    :needs_lamps(shortage, lighting) => meets_hard_limits(stage, days)
      and suffers(stage, days, shortage)
      and is_foremost(stage, days, shortage)
      and lamps.is_enough(stage, days, lamp, lighting.setting)
      and lighting.setting.day_length <= stage.max_day_length
      and lighting.total_hours.units == lamps.hours_of(days, lighting.setting)
      and lamps.is_shortest(stage, days, lamp, lighting.setting)
    :ruled_out(shortage) => suffers(stage, days, shortage)
      and is_foremost(stage, days, shortage)
      and is_beyond_the_lamp(shortage, stage, days, lamp)
      and not (meets_hard_limits(stage, days)
        and lamps.is_enough(stage, days, lamp, lamps.fullest_setting(stage)))
  }
}

// Whether the lamp can't mend this shortage, by day or by night, whatever else is wrong.
pub spec fn is_beyond_the_lamp(shortage: Shortage, stage: Stage, days: [Day], lamp: Lamp) -> Bool {
  match shortage {
    :days_too_short(_) => false
    :too_little_light(_) => {
      most_hours = lamps.hours_of(days, lamps.fullest_setting(stage))
      not lamps.is_bright_enough(stage, days, lamp, most_hours)
    }
    :killing_night(_)
      | :killing_heat(_)
      | :too_little_warmth(_)
      | :days_too_long(_)
      | :records_end => true
  }
}

fn judge(stage: Stage, days: [Day], lamp: Lamp) -> Outcome {
  claim is_justified(result, stage, days, lamp)

  if limits.hard_shortage(stage, days) is some(shortage) { return :ruled_out(shortage) }
  shortage = limits.daylight_shortage(stage, days) else return :met
  lighting = lamps.suggest(stage, days, lamp) else return :ruled_out(shortage)
  :needs_lamps(shortage, lighting)
}

// The stage runs until it has its warmth, or its time or the records run out, and no longer. It
// only blames the records if they do end, and has the outcome that its days call for.
pub spec fn is_sound(run: StageRun, climate: Climate, stage: Stage, lamp: Lamp) -> Bool {
  run.start <= run.end <= climate.horizon()
    and run.end - run.start <= stage.max_days
    and growth.warmth_between(climate, stage, run.start, run.end - 1) < stage.degree_days.units
    and (growth.warmth_between(climate, stage, run.start, run.end) >= stage.degree_days.units
      or run.end - run.start == stage.max_days
      or run.end == climate.horizon())
    and (run.outcome is not :ruled_out(:records_end) or run.end == climate.horizon())
    and is_justified(run.outcome, stage, climate.days(run.start, run.end), lamp)
}

// The harm that must never come to a crop that's let through, in terms of the climate's own days.
pub spec fn is_harmless(run: StageRun, climate: Climate, stage: Stage) -> Bool {
  run.start < run.end <= climate.horizon()
    and (every number in run.start..run.end { climate.day(number).low > stage.killing_cold })
    and (every number in run.start..run.end {
      if run.outcome is :needs_lamps(_, lighting) {
        day = climate.day(number)
        day.day_length + lighting.setting.hours_outside_daylight(day) <= stage.max_day_length
      }
    })
}

fn run_stage(climate: Climate, stage: Stage, lamp: Lamp, start: Size) -> StageRun {
  require start <= climate.horizon()

  claim result.start == start and is_sound(result, climate, stage, lamp)
  claim result.outcome is :ruled_out(_) or is_harmless(result, climate, stage)

  end = growth.stage_end(climate, stage, start)
  proof warmth_adds_up(climate, stage, start, climate.days(start, end))
  StageRun { start, end, outcome: judge(stage, climate.days(start, end), lamp) }
}

// The hours that the lamp runs on each of a stage's days, added up.
pub spec fn lamp_hours_of(run: StageRun, climate: Climate) -> Int {
  :needs_lamps(_, lighting) = run.outcome else return 0
  if not (run.start <= run.end <= climate.horizon()) { return 0 }
  lamps.hours_of(climate.days(run.start, run.end), lighting.setting)
}

// Sows the crop on the recorded day with this number.
pub fn sow(climate: Climate, crop: Crop, lamp: Lamp, start: Size) -> Sowing {
  require start < climate.records.size

  // Each growing day belongs to exactly one stage, since each stage starts where the last ended.
  claim 1 <= result.runs.size <= crop.stages.size
  claim result.start == start and result.runs[0].start == start
  claim every at in 1..result.runs.size { result.runs[at].start == result.runs[at - 1].end }

  // Each stage is judged by its own limits and its own days, and a sowing that passes skips none.
  claim every at, run in result.runs { is_sound(run, climate, crop.stages[at], lamp) }
  claim if result.verdict() != :unsuitable { result.runs.size == crop.stages.size }

  // Nothing grows on after a stage that's ruled out.
  claim every at in 1..result.runs.size { result.runs[at - 1].outcome is not :ruled_out(_) }

  // No stage gets through a killing night, or is lit beyond its maximum day length.
  claim every at, run in result.runs {
    run.outcome is :ruled_out(_) or is_harmless(run, climate, crop.stages[at])
  }

  // Its lamp hours are those of every day of every stage.
  claim result.lamp_hours().units == result.runs.sum(run => lamp_hours_of(run, climate))

  var runs = List<StageRun>(), next = start
  for stage in crop.stages {
    run = run_stage(climate, stage, lamp, next)
    runs.push(run)
    if run.outcome is :ruled_out(_) { break }
    next = run.end
  }

  Sowing { start, runs }
}

// A stage is advanced by the same warmth that it's then judged on.
proof fn warmth_adds_up(climate: Climate, stage: Stage, start: Size, days: [Day]) {
  require start + days.size <= climate.horizon()
  require every at, day in days { day == climate.day(start + at) }

  claim growth.warmth_between(climate, stage, start, start + days.size)
    == limits.warmth_of(stage, days)

  if days.size > 0 { warmth_adds_up(climate, stage, start, days[..days.size - 1]) }
}

// SPEC.md's rules as a gardener meets them. Every day from sowing to harvest is in exactly one
// stage, its night spares that stage, and its daylight and lamp hours keep to that stage's limits.
pub proof fn every_growing_day_is_safe(
  climate: Climate,
  crop: Crop,
  lamp: Lamp,
  start: Size,
  number: Size,
) {
  require start < climate.records.size
  require sow(climate, crop, lamp, start).harvest_day() is some(last) and start <= number <= last

  spec runs = sow(climate, crop, lamp, start).runs

  claim any run in runs { run.start <= number < run.end }
  claim every at, run in runs {
    every earlier in 0..at { runs[earlier].end <= run.start }
  }

  claim every at, run in runs {
    if run.start <= number < run.end {
      day = climate.day(number)
      stage = crop.stages[at]
      lit = day.day_length + (run.lighting()?.setting.hours_outside_daylight(day) else 0)
      day.low > stage.killing_cold and stage.min_day_length <= lit <= stage.max_day_length
    }
  }
}
