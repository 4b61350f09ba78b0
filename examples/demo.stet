// Calls the library directly, to find when radishes can be sown in the sample greenhouse.
import /src/greenhouse/assessments { assess }
import /src/greenhouse/crops { Crop, Stage }
import /src/greenhouse/parsing { parse_climate }

const records: Str = embed "reykjavik.csv"

fn main() {
  climate = parse_climate(records)
  sprouting = Stage {
    name: "sprouting",
    base_temperature: 3,
    degree_days: 50,
    max_days: 21,
    killing_cold: -3,
  }

  swelling = Stage {
    ..sprouting,
    name: "swelling",
    degree_days: 300,
    max_days: 60,
    min_light: 9,
    max_day_length: 16,
  }

  assessment = assess(climate, Crop { name: "Radish", stages: [sprouting, swelling] }, 200)

  Console.print("Radish: {assessment.verdict().name}")
  for window in assessment.windows() {
    first = climate.day(assessment.weeks[window.start].start).date
    last = climate.day(assessment.weeks[window.end - 1].start).date
    Console.print("{first} to {last}: {window.verdict.name}")
  }
}
