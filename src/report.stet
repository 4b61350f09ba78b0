// Puts the library's answers into words for a gardener.
import printf
import unicode
import ./greenhouse/assessments { Assessment }
import ./greenhouse/climate { Climate }
import ./greenhouse/crops { Crop }
import ./greenhouse/limits { Shortage }
import ./greenhouse/sowings { Sowing, Verdict }

// A crop's verdict, its sowing windows, and what rules out the other dates.
pub fn summary(climate: Climate, crop: Crop, assessment: Assessment) -> Text {
  windows = assessment.windows().map(window => {
    window_row(climate, assessment.weeks[window.start..window.end], window.verdict)
  })

  ruled_out = assessment.weeks.chunks_by(sowing => cause(crop, sowing)).filter_map(weeks => {
    row: List<Text> = ["not", sowing_dates(climate, weeks), try cause(crop, weeks[0])]
    row
  })

  heading(crop, assessment.verdict()) + indented_table(windows + ruled_out)
}

fn window_row(climate: Climate, weeks: [Sowing], verdict: Verdict) -> List<Text> {
  harvests = weeks.filter_map(sowing => sowing.harvest_day()).sorted()
  var details = "harvest {span(harvests.map(day => "{climate.day(day).date}"))}"
  if verdict == :marginal {
    hours = weeks.map(sowing => sowing.lamp_hours()).sorted()
    details += ", with {span(hours.map(each => number(each)))} lamp hours"
  }

  ["sow", sowing_dates(climate, weeks), details]
}

// What rules a sowing out, without the figures, so that neighboring weeks can share a line.
fn cause(crop: Crop, sowing: Sowing) -> Text? {
  last = sowing.runs.size - 1
  :ruled_out(shortage) = sowing.runs[last].outcome else return none
  "{crop.stages[last].name}: {label(shortage)}"
}

fn label(shortage: Shortage) -> Text {
  match shortage {
    :killing_night(_) => "killing night"
    :killing_heat(_) => "killing heat"
    :too_little_warmth(_) => "too little warmth"
    :days_too_long(_) => "days too long"
    :records_end => "the records end"
    :too_little_light(_) => "too little light"
    :days_too_short(_) => "days too short"
  }
}

fn heading(crop: Crop, verdict: Verdict) -> Text {
  "{printf.replace_control_chars(crop.name)}: {verdict.name}\n"
}

fn sowing_dates(climate: Climate, weeks: [Sowing]) -> Text {
  span(weeks.map(sowing => "{climate.day(sowing.start).date}"))
}

// Takes values in order, and gives "first to last", or just the one if those are the same.
fn span(values: [Text]) -> Text {
  require values.size > 0

  (first, last) = (values[0], values[values.size - 1])
  if first == last { first } else { "{first} to {last}" }
}

fn number<D: Decimal>(value: D) -> Text { value.text().without_trailing_zeros() }

fn indented_table(rows: [List<Text>]) -> Text {
  unicode.format_table(rows, []).lines().map(line => "  {line}\n").join("")
}
