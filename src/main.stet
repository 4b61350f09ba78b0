// The command that drives the library in greenhouse/.
import cli
import io
import system
import time { Date }
import unicode
import ./greenhouse/assessments { assess, sow_weekly }
import ./greenhouse/calendars { plan_year }
import ./greenhouse/climate { Climate }
import ./greenhouse/crops { Crop }
import ./greenhouse/lamps { Lamp }
import ./greenhouse/outlooks { Odds, default_odds }
import ./greenhouse/parsing
import ./greenhouse/sowings { sow }
import ./greenhouse/timers { Spare, set_timers }
import ./greenhouse/trials { LessThanAYear, MonthDay, sow_yearly }
import ./report

// Judges crops against a greenhouse's light, warmth and day length.
data Options {
  climate: cli.File,  // daily records, as CSV: date, low, high, light, day_length
  crops: cli.File,    // each crop's needs at every stage, as JSON
  lamp: Lamp = 200,   // your lamp's brightness at the leaves, in µmol/m²/s
  crop: Text?,        // judge only the crop with this name
  weeks: Bool,        // list every weekly sowing, with the figures behind its verdict
  sow: Date?,         // follow a sowing on this date day by day, with each day's lamp hours
  calendar: Bool,     // say when to sow, from every recorded year
  odds: Odds?,        // the percentage of years that a risk on the calendar has to pass, or else 80
  on: Text?,          // try this date in every year, and say how to set the lamp's timer
  spare: Spare?,      // hours a day to add to each timer of --on, in quarters from 0 to 6
}
  where [calendar, weeks, sow is not none, on is not none].count(is_given => is_given) <= 1,
    "give only one of --calendar, --on, --weeks and --sow",
    calendar or odds is none, "--odds needs --calendar",
    on is not none or spare is none, "--spare needs --on"

Options is cli.Cli {
  climate as "CLIMATE",
  crops as "CROPS",
  crop as "--crop NAME",
  on as "--on MM-DD",
  spare as "--spare HOURS"
}

type BadInput { message: Text }

fn load<T: Owned, E: Shown>(file: cli.File, parse: fn(Str) -> T fails E) -> T {
  text = io.read_text(file.path()) catch e { fail BadInput { message: "{e}" } }
  parse(text) catch e { fail BadInput { message: "{file.text()}: {e}" } }
}

fn chosen_crops(options: Options) -> List<Crop> {
  var crops = load(options.crops, parsing.parse_crops)
  if crops.is_empty() {
    fail BadInput { message: "{options.crops.text()}: there are no crops" }
  }

  name = options.crop else return crops
  crops.retain(crop => unicode.name_key(crop.name) == unicode.name_key(name))
  if crops.is_empty() { fail BadInput { message: "no crop is named {name}" } }
  crops
}

fn report_on(climate: Climate, crop: Crop, options: Options) -> Text {
  if options.sow is some(date) {
    start = climate.find(date) else fail BadInput { message: "{date} isn't in the records" }
    return report.daily(climate, crop, sow(climate, crop, options.lamp, start))
  }

  if options.calendar {
    calendar = plan_year(climate, crop, options.lamp, options.odds else default_odds)
    return report.sowing_calendar(climate, crop, calendar)
  }

  if options.on is some(text) {
    date = MonthDay.parse(text) else fail BadInput {
      message: "--on takes a date that every year has, as MM-DD, and not {text}",
    }

    trials = sow_yearly(climate, crop, options.lamp, date)
    timers = set_timers(climate, crop, trials, options.spare else 0)
    return report.yearly(climate, crop, date, trials, timers)
  }

  if options.weeks {
    return report.weekly(climate, crop, sow_weekly(climate, crop, options.lamp))
  }

  report.summary(climate, crop, assess(climate, crop, options.lamp))
}

fn run(options: Options) -> Text {
  climate = load(options.climate, parsing.parse_climate)
  crops = chosen_crops(options)
  sections = crops.map(crop => report_on(climate, crop, options)) catch LessThanAYear(_) {
    fail BadInput { message: "{options.climate.text()}: this report needs a year of records" }
  }

  (sections + [report.assumptions(climate, options.lamp)]).join("\n")
}

fn main() -> u8 {
  options = cli.read<Options>("greenhouse") catch e { return cli.report(e) }
  output = run(options) catch e {
    return io.report(2, "greenhouse: {system.unquoted_line(e.message)}")
  }

  io.with_stdout(add => add(output)) catch e {
    return io.report(3, "greenhouse: output was lost: {e}")
  }

  0
}
