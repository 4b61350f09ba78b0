// Tests the days that a stage would meet against its limits, and names what they're short of.
import ./climate { Day }
import ./crops { Stage }
import ./growth { daily_warmth, total_warmth }
import ./units { DegreeDays, Moles }

// A case that holds a Day holds the first one to break the limit. Records that repeat only end with
// the calendar, so for those `records_end` means that the stage never gets its warmth.
pub type Shortage =
  | killing_night(Day)
  | killing_heat(Day)
  | too_little_warmth(gathered: DegreeDays)
  | days_too_long(Day)
  | records_end
  | too_little_light(daily_mean: Moles)
  | days_too_short(Day)

// A shortage without its figures.
pub type ShortageKind =
  | killing_night
  | killing_heat
  | too_little_warmth
  | days_too_long
  | records_end
  | too_little_light
  | days_too_short

pub fn Shortage.kind(self) -> ShortageKind {
  claim Int(result) + 1 == rank(self)

  match self {
    :killing_night(_) => :killing_night
    :killing_heat(_) => :killing_heat
    :too_little_warmth(_) => :too_little_warmth
    :days_too_long(_) => :days_too_long
    :records_end => :records_end
    :too_little_light(_) => :too_little_light
    :days_too_short(_) => :days_too_short
  }
}

// The limits that no lamp can help with.
pub spec fn meets_hard_limits(stage: Stage, days: [Day]) -> Bool {
  warmth_of(stage, days) >= stage.degree_days.units
    and (every day in days { day.low > stage.killing_cold })
    and (every day in days {
      not (stage.killing_heat is some(limit) and day.high >= limit)
    })
    and (every day in days { day.day_length <= stage.max_day_length })
}

// The limits that a lamp can help with.
pub spec fn has_enough_daylight(stage: Stage, days: [Day]) -> Bool {
  light_of(days) >= stage.min_light.units * days.size
    and (every day in days { day.day_length >= stage.min_day_length })
}

// Whether the days really have this shortage.
pub spec fn suffers(stage: Stage, days: [Day], shortage: Shortage) -> Bool {
  match shortage {
    :killing_night(day) => days.has(day) and day.low <= stage.killing_cold
    :killing_heat(day) => days.has(day) and stage.killing_heat is some(limit) and day.high >= limit
    :too_little_warmth(gathered) => gathered.units == warmth_of(stage, days)
      and gathered < stage.degree_days
      and days.size >= stage.max_days
    :days_too_long(day) => days.has(day) and day.day_length > stage.max_day_length
    :records_end => warmth_of(stage, days) < stage.degree_days.units and days.size < stage.max_days
    :too_little_light(mean) => light_of(days) < stage.min_light.units * days.size
      and mean.units * days.size <= light_of(days) < (mean.units + 1) * days.size
    :days_too_short(day) => days.has(day) and day.day_length < stage.min_day_length
  }
}

// Where a shortage comes in the order that they're named in.
pub spec fn rank(shortage: Shortage) -> Int {
  match shortage {
    :killing_night(_) => 1
    :killing_heat(_) => 2
    :too_little_warmth(_) => 3
    :days_too_long(_) => 4
    :records_end => 5
    :too_little_light(_) => 6
    :days_too_short(_) => 7
  }
}

// Whether the days have no shortage that should be named before this one.
pub spec fn is_foremost(stage: Stage, days: [Day], shortage: Shortage) -> Bool {
  every other: Shortage {
    if suffers(stage, days, other) { rank(shortage) <= rank(other) }
  }
}

pub spec fn warmth_of(stage: Stage, days: [Day]) -> Int {
  days.sum(day => daily_warmth(stage, day).units)
}

pub spec fn light_of(days: [Day]) -> Int { days.sum(day => day.light.units) }

// `days` are all of the stage's days, as `growth.stage_end` finds them.
pub fn hard_shortage(stage: Stage, days: [Day]) -> Shortage? {
  claim (result is none) == meets_hard_limits(stage, days)
  claim if result is some(shortage) {
    suffers(stage, days, shortage) and is_foremost(stage, days, shortage)
  }

  if days.first_where(day => day.low <= stage.killing_cold) is some(day) {
    return :killing_night(day)
  }

  if stage.killing_heat is some(limit) and days.first_where(day => day.high >= limit) is some(day) {
    return :killing_heat(day)
  }

  warmth = total_warmth(stage, days)
  is_unfinished = warmth < stage.degree_days
  if is_unfinished and days.size >= stage.max_days { return :too_little_warmth(warmth) }
  if days.first_where(day => day.day_length > stage.max_day_length) is some(day) {
    return :days_too_long(day)
  }

  if is_unfinished { :records_end } else { none }
}

pub fn daylight_shortage(stage: Stage, days: [Day]) -> Shortage? {
  claim (result is none) == has_enough_daylight(stage, days)
  claim if result is some(shortage) { suffers(stage, days, shortage) }
  claim if result is some(shortage) and meets_hard_limits(stage, days) {
    is_foremost(stage, days, shortage)
  }

  light = Moles.units(days.sum(day => day.light.units))

  // The mean is rounded down, so that one that falls short never reads as enough.
  if light < stage.min_light * days.size { return :too_little_light(light.div(days.size, :down)) }
  :days_too_short(try days.first_where(day => day.day_length < stage.min_day_length))
}
