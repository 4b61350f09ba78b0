import ./climate { Climate }
import ./samples { kale, mild_days }
import ./sowings { sow }

type Year = fine | cool | dim | frost | heat | late_frost

const frost = Cause { stage: "stage 0", shortage: :killing_night }
const heat = Cause { stage: "stage 0", shortage: :killing_heat }

// Each trial has twelve days to itself. The crop has two stages of five days.
fn weigh_years(years: [Year], odds: Odds = default_odds) -> Outlook {
  var days = mild_days(12 * years.size)
  for at, year in years {
    match year {
      :fine => {}
      :cool => days[12 * at].high = 10
      :dim => days[12 * at].light = 1.1
      :frost => days[12 * at].low = -1
      :heat => days[12 * at].high = 40
      :late_frost => days[12 * at + 9].low = -1
    }
  }

  climate = Climate.new(days)
  crop = kale(2)
  weigh(List.filled_by(years.size, at => sow(climate, crop, 250, 12 * at)), crop, odds)
}

test "each trial that passes has a harvest, counted from its sowing day" {
  expect weigh_years([:fine, :frost, :cool, :dim]) == Outlook {
    kind: :avoid(frost),
    years: 4,
    harvests: [
      Harvest { day: 10, lamp_hours: 0 },
      Harvest { day: 11, lamp_hours: 0 },
      Harvest { day: 10, lamp_hours: 1.25 },
    ],
  }
}

test "one year in a hundred is enough to need lamps, or to be a risk" {
  var years = List.filled(100, Year.fine)
  expect weigh_years(years, odds: 100).kind == :sow
  years[each(0, 99)] = :dim
  expect weigh_years(years, odds: 100).kind == :sow_with_lamps
  years[50] = :frost
  expect weigh_years(years, odds: 99).kind == :risk(frost)
  expect weigh_years(years, odds: 100).kind == :avoid(frost)
}

test "the share of a date's trials that pass isn't rounded" {
  expect weigh_years([:fine, :fine, :frost], odds: 66).kind == :risk(frost)
  expect weigh_years([:fine, :fine, :frost], odds: 67).kind == :avoid(frost)
  expect weigh_years([:frost], odds: 1).kind == :avoid(frost)
}

test "the commonest cause is named, and of tied ones the latest" {
  expect weigh_years([:frost, :frost, :heat]).kind == :avoid(frost)
  expect weigh_years([:frost, :heat, :heat, :frost, :fine]).kind == :avoid(frost)
  expect weigh_years([:frost, :frost, :heat, :heat]).kind == :avoid(heat)
}

test "the latest trial doesn't settle a tie that its own cause isn't in" {
  dark = Cause { ..frost, shortage: :too_little_light }
  expect commonest([frost, heat, frost, heat, dark]) == heat
  expect commonest([heat, heat, frost, frost, dark]) == frost
}

test "one shortage in two stages is two causes" {
  expect weigh_years([:frost, :late_frost, :heat]).kind == :avoid(heat)
}
