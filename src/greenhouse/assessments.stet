// Judges a crop against a greenhouse. Start here: `assess` is the library's main call.
import ./climate { Climate }
import ./crops { Crop }
import ./lamps { Lamp }
import ./sowings { Sowing, Verdict, sow }

const days_per_week = 7

// There's a sowing for each week of the records.
pub data Assessment { weeks: List<Sowing> }

// The weeks from `start` up to, but not including, `end`, which all have this verdict.
pub data Window { start: Size, end: Size, verdict: Verdict }

pub fn assess(climate: Climate, crop: Crop, lamp: Lamp) -> Assessment {
  // Every weekly sowing is tried.
  claim 7 * (result.weeks.size - 1) < climate.records.size <= 7 * result.weeks.size
  claim every week, sowing in result.weeks { sowing == sow(climate, crop, lamp, 7 * week) }

  week_count = climate.records.size.ceil_div(days_per_week)
  Assessment {
    weeks: List.filled_by(week_count, week => sow(climate, crop, lamp, week * days_per_week)),
  }
}

// A crop is as good as its best sowing.
pub fn Assessment.verdict(self) -> Verdict {
  claim (result == :suitable) == any sowing in @weeks { sowing.verdict() == :suitable }
  claim (result == :unsuitable) == every sowing in @weeks { sowing.verdict() == :unsuitable }

  if @weeks.any(sowing => sowing.verdict() == :suitable) { return :suitable }
  if @weeks.any(sowing => sowing.verdict() == :marginal) { :marginal } else { :unsuitable }
}

// Returns each unbroken run of suitable weeks, and each of marginal weeks, in order.
pub fn Assessment.windows(self) -> List<Window> {
  // No window includes a sowing that's ruled out, or hides that one needs lamps.
  claim every window in result {
    window.start < window.end <= @weeks.size
      and window.verdict != :unsuitable
      and every week in window.start..window.end { @weeks[week].verdict() == window.verdict }
  }

  // Every sowing that passes is in a window.
  claim every week, sowing in @weeks {
    sowing.verdict() == :unsuitable or any window in result { window.start <= week < window.end }
  }

  // They're in order, and two that touch have different verdicts.
  claim every at in 1..result.size {
    (before, after) = (result[at - 1], result[at])
    before.end < after.start or (before.end == after.start and before.verdict != after.verdict)
  }

  var windows = List<Window>()
  for week, sowing in @weeks {
    verdict = sowing.verdict()
    if verdict == :unsuitable { continue }
    if edit windows.last() is some(last) and last.end == week and last.verdict == verdict {
      last.end = week + 1
    } else {
      windows.push(Window { start: week, end: week + 1, verdict })
    }
  }

  windows
}

// A gardener reads a window as a range of dates. A sowing on any of them passes, and needs no lamps
// unless the window is marginal.
pub proof fn every_date_in_a_window_passes(
  climate: Climate,
  crop: Crop,
  lamp: Lamp,
  window: Window,
  number: Size,
) {
  require number < climate.records.size
  require assess(climate, crop, lamp).windows().has(window)

  spec weeks = assess(climate, crop, lamp).weeks
  spec verdict = sow(climate, crop, lamp, number).verdict()

  claim if weeks[window.start].start <= number <= weeks[window.end - 1].start {
    verdict == :suitable or (verdict == :marginal and window.verdict == :marginal)
  }
}
