// Advances a stage by accumulated warmth.
import ./climate { Climate, Day }
import ./crops { Stage }
import ./units { DegreeDays }

pub fn daily_warmth(stage: Stage, day: Day) -> DegreeDays {
  // A cold day never undoes growth.
  claim result >= 0

  // It's how far the mean of the low and the high is above the base, here in thousandths.
  spec mean = (10 * day.low.units + 10 * day.high.units) / 2
  claim result.units == max(mean - 10 * stage.base_temperature.units, 0)

  // Half of a number of hundredths is five times as many thousandths.
  twice_the_excess = day.low.units + day.high.units - 2 * stage.base_temperature.units
  DegreeDays.units(5 * max(twice_the_excess, 0))
}

pub fn total_warmth(stage: Stage, days: [Day]) -> DegreeDays {
  days.sum(day => daily_warmth(stage, day))
}

pub spec fn warmth_between(climate: Climate, stage: Stage, start: Int, end: Int) -> Int {
  if not (0 <= start < end <= climate.horizon()) { return 0 }
  warmth_between(climate, stage, start, end - 1) + daily_warmth(stage, climate.day(end - 1)).units
}

// Returns the number of the day after the stage's last one.
pub fn stage_end(climate: Climate, stage: Stage, start: Size) -> Size {
  require start <= climate.horizon()

  spec needed = stage.degree_days.units

  claim start <= result <= climate.horizon() and result - start <= stage.max_days

  // It ends as soon as it has its warmth, and no sooner, unless its time or the records run out.
  claim warmth_between(climate, stage, start, result - 1) < needed
  claim warmth_between(climate, stage, start, result) >= needed
    or result - start == stage.max_days
    or result == climate.horizon()

  latest_end = start + min(stage.max_days, climate.horizon() - start)
  var warmth: DegreeDays = 0
  for number in start..latest_end {
    invariant warmth.units == warmth_between(climate, stage, start, number)

    warmth += daily_warmth(stage, climate.day(number))
    if warmth >= stage.degree_days { return number + 1 }
  }

  latest_end
}
