// The command that drives the library in greenhouse/.
import cli
import io
import system
import ./greenhouse/assessments { assess }
import ./greenhouse/lamps { Lamp }
import ./greenhouse/parsing
import ./report

// Judges crops against a greenhouse's light, warmth and day length.
data Options {
  climate: cli.File,  // daily records, as CSV: date, low, high, light, day_length
  crops: cli.File,    // each crop's needs at every stage, as JSON
  lamp: Lamp = 200,   // your lamp's brightness at the leaves, in µmol/m²/s
}

Options is cli.Cli { climate as "CLIMATE", crops as "CROPS" }

type BadInput { message: Text }

fn load<T: Owned, E: Shown>(file: cli.File, parse: fn(Str) -> T fails E) -> T {
  text = io.read_text(file.path()) catch e { fail BadInput { message: "{e}" } }
  parse(text) catch e { fail BadInput { message: "{file.text()}: {e}" } }
}

fn run(options: Options) -> Text {
  climate = load(options.climate, parsing.parse_climate)
  crops = load(options.crops, parsing.parse_crops)
  sections = crops.map(crop => report.summary(climate, crop, assess(climate, crop, options.lamp)))
  (sections + ["Lamp hours are for a lamp of {options.lamp} µmol/m²/s.\n"]).join("\n")
}

fn main() -> u8 {
  options = cli.read<Options>("greenhouse") catch e { return cli.report(e) }
  output = run(options) catch e {
    return io.report(2, "greenhouse: {system.unquoted_line(e.message)}")
  }

  io.with_stdout(add => add(output)) catch e {
    return io.report(3, "greenhouse: output was lost: {e}")
  }

  0
}
