// What a crop needs at each stage of its growth.
import json { Json }
import ./units { DailyLight, DayLength, DegreeDays, Temperature }

pub type Name = Text where not it.is_blank(), "can't be blank"
pub type WarmthNeeded = DegreeDays where it > 0, "must be more than 0"
pub type DaysAllowed = Int where it > 0, "must be more than 0", it <= 9_999, "must be at most 9,999"

pub data Stage {
  name: Name,
  base_temperature: Temperature,      // Only a daily mean above this adds warmth.
  degree_days: WarmthNeeded,          // The warmth that completes the stage.
  max_days: DaysAllowed,              // A stage that would take longer has too little warmth.
  killing_cold: Temperature,          // One low at or below this kills the crop.
  killing_heat: Temperature? = none,  // So does one high at or above this.
  min_light: DailyLight = 0,          // The stage's mean has to reach this.
  min_day_length: DayLength = 0,
  max_day_length: DayLength = 24,
} where min_day_length <= max_day_length, "min_day_length is above max_day_length"

pub type Stages = List<Stage> where it.size > 0, "must have at least one stage"

// Timers and lamp advice give a stage by its name, so a name has to mean just one.
pub data Crop { name: Name, stages: Stages }
  where repeated_name(stages) is none, "two stages have the same name"

pub Crop is Json

// Returns a name that two of the stages share, exactly as it's written.
pub fn repeated_name(stages: [Stage]) -> Name? {
  claim (result is none) == every at, stage in stages {
    every earlier in 0..at { stages[earlier].name != stage.name }
  }

  claim if result is some(name) {
    any at, stage in stages {
      stage.name == name and (any earlier in 0..at { stages[earlier].name == name })
    }
  }

  var seen = Set<Text>()
  for at, stage in stages {
    invariant every name: Text {
      seen.has(name) == any earlier in 0..at { stages[earlier].name == name }
    }

    if not seen.add(stage.name) { return stage.name }
  }

  none
}
