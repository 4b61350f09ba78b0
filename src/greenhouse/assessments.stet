// Judges a crop against a greenhouse. Start here: `assess` is the library's main call.
import ./climate { Climate }
import ./crops { Crop }
import ./lamps { Lamp }
import ./sowings { Sowing, Verdict, sow }

const days_per_week = 7

// There's a sowing for each week of the records. If a week passes with the same verdict as the one
// before it, its setbacks are the sowings on the six dates between them that do worse.
pub data Assessment { weeks: List<Sowing>, setbacks: List<List<Sowing>> }
  where setbacks.size == weeks.size

// The weeks from `start` up to, but not including, `end`, which all have this verdict. The dates
// between them do at least as well.
pub data Window { start: Size, end: Size, verdict: Verdict }

pub spec fn pass_alike(before: Sowing, after: Sowing) -> Bool {
  before.verdict() == after.verdict() and after.verdict() != :unsuitable
}

pub spec fn does_as_well(sowing: Sowing, verdict: Verdict) -> Bool {
  sowing.verdict() == :suitable or (sowing.verdict() == :marginal and verdict == :marginal)
}

// Whether these are just the sowings that do worse than `verdict` on the six days before `end`.
pub spec fn are_setbacks(
  setbacks: [Sowing],
  climate: Climate,
  crop: Crop,
  lamp: Lamp,
  end: Int,
  verdict: Verdict,
) -> Bool {
  7 <= end < climate.records.size
    and (every sowing in setbacks {
      end - 7 < sowing.start < end
        and sowing == sow(climate, crop, lamp, sowing.start)
        and not does_as_well(sowing, verdict)
    })
    and (every start in end - 6..end {
      sowing = sow(climate, crop, lamp, start)
      does_as_well(sowing, verdict) or setbacks.has(sowing)
    })
}

pub fn assess(climate: Climate, crop: Crop, lamp: Lamp) -> Assessment {
  // Every weekly sowing is tried.
  claim 7 * (result.weeks.size - 1) < climate.records.size <= 7 * result.weeks.size
  claim every week, sowing in result.weeks { sowing == sow(climate, crop, lamp, 7 * week) }

  // A week's setbacks are the dates before it that fall short, and no others.
  claim every week, setbacks in result.setbacks {
    if week > 0 and pass_alike(result.weeks[week - 1], result.weeks[week]) {
      are_setbacks(setbacks, climate, crop, lamp, 7 * week, result.weeks[week].verdict())
    } else {
      setbacks.is_empty()
    }
  }

  weeks = sow_weekly(climate, crop, lamp)
  setbacks = List.filled_by(weeks.size, week => {
    verdict = weeks[week].verdict()
    if week == 0 or verdict == :unsuitable or verdict != weeks[week - 1].verdict() { return [] }
    setbacks_before(climate, crop, lamp, weeks[week].start, verdict)
  })

  Assessment { weeks, setbacks }
}

// Just the weekly sowings, which take as little as a seventh of the time that `assess` does.
pub fn sow_weekly(climate: Climate, crop: Crop, lamp: Lamp) -> List<Sowing> {
  week_count = climate.records.size.ceil_div(days_per_week)
  List.filled_by(week_count, week => sow(climate, crop, lamp, week * days_per_week))
}

// The sowings on the six days before `end` that do worse than `verdict`.
fn setbacks_before(
  climate: Climate,
  crop: Crop,
  lamp: Lamp,
  end: Size,
  verdict: Verdict,
) -> List<Sowing> {
  require days_per_week <= end < climate.records.size and verdict != :unsuitable

  claim are_setbacks(result, climate, crop, lamp, end, verdict)

  var setbacks = List<Sowing>()
  for start in end - days_per_week + 1..end {
    sowing = sow(climate, crop, lamp, start)
    if sowing.verdict() != :suitable and sowing.verdict() != verdict { setbacks.push(sowing) }
  }

  setbacks
}

// A crop is as good as its best weekly sowing.
pub fn Assessment.verdict(self) -> Verdict {
  claim (result == :suitable) == any sowing in @weeks { sowing.verdict() == :suitable }
  claim (result == :unsuitable) == every sowing in @weeks { sowing.verdict() == :unsuitable }

  best_verdict(@weeks)
}

pub fn best_verdict(weeks: [Sowing]) -> Verdict {
  if weeks.any(sowing => sowing.verdict() == :suitable) { return :suitable }
  if weeks.any(sowing => sowing.verdict() == :marginal) { :marginal } else { :unsuitable }
}

// Returns each run of suitable weeks, and each of marginal weeks, that no setback breaks, in order.
pub fn Assessment.windows(self) -> List<Window> {
  // No window includes a sowing that's ruled out, or hides that one needs lamps.
  claim every window in result {
    window.start < window.end <= @weeks.size
      and window.verdict != :unsuitable
      and every week in window.start..window.end { @weeks[week].verdict() == window.verdict }
      and every week in window.start + 1..window.end { @setbacks[week].is_empty() }
  }

  // Every weekly sowing that passes is in a window.
  claim every week, sowing in @weeks {
    sowing.verdict() == :unsuitable or any window in result { window.start <= week < window.end }
  }

  // They're in order, and two that touch have different verdicts or a setback between them.
  claim every at in 1..result.size {
    (before, after) = (result[at - 1], result[at])
    before.end < after.start
      or (before.end == after.start
        and (before.verdict != after.verdict or not @setbacks[after.start].is_empty()))
  }

  var windows = List<Window>()
  for week, sowing in @weeks {
    verdict = sowing.verdict()
    if verdict == :unsuitable { continue }
    if edit windows.last() is some(last)
        and last.end == week
        and last.verdict == verdict
        and @setbacks[week].is_empty() {
      last.end = week + 1
    } else {
      windows.push(Window { start: week, end: week + 1, verdict })
    }
  }

  windows
}

// A gardener reads a window as a range of dates. A sowing on any of them passes, and needs no lamps
// unless the window is marginal.
pub proof fn every_date_in_a_window_passes(
  climate: Climate,
  crop: Crop,
  lamp: Lamp,
  window: Window,
  number: Size,
) {
  require number < climate.records.size
  require assess(climate, crop, lamp).windows().has(window)

  spec weeks = assess(climate, crop, lamp).weeks
  spec verdict = sow(climate, crop, lamp, number).verdict()

  claim if weeks[window.start].start <= number <= weeks[window.end - 1].start {
    verdict == :suitable or (verdict == :marginal and window.verdict == :marginal)
  }
}
