import ./climate { Day }
import ./samples { leafing, mild_days }
import ./units

// In the 16 hours that `leafing` allows, this lamp gives 5.76 mol.
const lamp = 100

// The crop takes five days, so each sowing meets only its own week.
fn assess_cress(take days: List<Day>) -> Assessment {
  assess(Climate.new(days), Crop { name: "Cress", stages: [leafing()] }, lamp)
}

table light_for(verdict: Verdict) -> units.DailyLight {
  :suitable   => 12
  :marginal   => 9
  :unsuitable => 1
}

test "there's a sowing on every seventh recorded day" {
  expect assess_cress(mild_days(1)).weeks.map(sowing => sowing.start) == [0]
  expect assess_cress(mild_days(14)).weeks.map(sowing => sowing.start) == [0, 7]
  expect assess_cress(mild_days(15)).weeks.map(sowing => sowing.start) == [0, 7, 14]
}

test "a frost splits a window, and so does a need for lamps" {
  var days = mild_days(42)
  days[15].low = -3
  for number in 28..42 { days[number].light = 9 }
  assessment = assess_cress(days)
  expect assessment.verdict() == :suitable
  expect assessment.windows() == [
    Window { start: 0, end: 2, verdict: :suitable },
    Window { start: 3, end: 4, verdict: :suitable },
    Window { start: 4, end: 6, verdict: :marginal },
  ]
}

test "any five weeks fall into the fewest windows that hold just those that pass" {
  verdicts = List.filled_by(5, _ => each(Verdict.all))
  var days = mild_days(35)
  for number, edit day in days { day.light = light_for(verdicts[number / 7]) }

  var expected = List<Window>(), start = 0
  for alike in verdicts.chunks_by(verdict => verdict) {
    if alike[0] != :unsuitable {
      expected.push(Window { start, end: start + alike.size, verdict: alike[0] })
    }

    start += alike.size
  }

  assessment = assess_cress(days)
  expect assessment.windows() == expected
  expect assessment.verdict() == verdicts.min_by(verdict => Int(verdict))
}

test "two weeks share a window only if each date between them does at least as well" {
  (weekly, between, odd_day) =
    (each(Verdict.suitable, Verdict.marginal), each(Verdict.all), each(1..7))
  var days = mild_days(8).map(day => Day { ..day, light: light_for(weekly) })
  days[odd_day].light = light_for(between)
  crop = Crop { name: "Cress", stages: [crops.Stage { ..leafing(), degree_days: 1 }] }
  assessment = assess(Climate.new(days), crop, lamp)
  is_split = Int(between) > Int(weekly)
  expect assessment.windows().map(window => (window.start, window.end))
    == if is_split { [(0, 1), (1, 2)] } else { [(0, 2)] }
  expect assessment.setbacks[1].map(sowing => sowing.start) == if is_split { [odd_day] } else { [] }
  expect assessment.verdict() == weekly
}

test "a crop is marginal if it always needs lamps, and unsuitable if they're never enough" {
  expect assess_cress(mild_days(30).map(day => Day { ..day, light: 9 })).verdict() == :marginal
  dark = assess_cress(mild_days(30).map(day => Day { ..day, light: 1 }))
  expect dark.verdict() == :unsuitable and dark.windows().is_empty()
}
