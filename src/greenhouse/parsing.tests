import ./samples { mild_days, salad }

const header = "date,low,high,light,day_length\n"

fn climate_error(rows: Str) -> Text {
  _ = parse_climate(header + rows) catch e { return "{e}" }
  "accepted"
}

test "a climate's columns are found by name, and its readings are rounded" {
  text =
    "Day_Length, date,low,high,light,note\r\n11.99666, 2026-01-01,10.004,20,12,windy\r\n,,,,,\r\n"
  expect parse_climate(text).records == mild_days(1)
}

test "semicolons can go with either decimal mark, but not with both" {
  nordic = "date;low;high;light;day_length\n2026-01-01;-1,500;20,5;12;12\n"
  expect parse_climate(nordic).records[0].low == -1.5
  expect parse_climate(nordic.replace(",", ".")).records[0].low == -1.5
  expect parse_climate(nordic.replace("-1,", "-1.")) fails csv.RecordError { .. }
}

test "a reading that's missing or impossible is refused" {
  expect climate_error("2026-01-01,-999,20,12,12") == "line 2: low must be -100 to 100 °C"
  expect climate_error("2026-01-01,10,1e300,12,12") == "line 2: high must be -100 to 100 °C"
  expect climate_error("2026-01-01,10,20,-1,12") == "line 2: light must be 0 to 500 mol/m²"
  expect climate_error("2026-01-01,10,20,12,24.01") == "line 2: day_length must be 0 to 24 hours"
  expect climate_error("2026-01-01,{each("", "NaN", "mild")},20,12,12").contains("line 2")
  expect climate_error("") == "there are no days"
}

const salad_json = `[{"name": "Salad", "stages": [`
  + `{"name": "sprouting", "base_temperature": 5, "degree_days": 25, "max_days": 10,`
  + ` "killing_cold": -5},`
  + `{"name": "leafing", "base_temperature": 5, "degree_days": 50, "max_days": 10,`
  + ` "killing_cold": 0, "killing_heat": 35, "min_light": 10,`
  + ` "min_day_length": 10, "max_day_length": 16}]}]`

test "crops are read with their optional limits" { expect parse_crops(salad_json) == [salad()] }

test "a limit that's misspelled, missing or impossible is refused" {
  (right, wrong) = each(
    ("max_day_length", "max_daylength"),
    (`"killing_cold": 0,`, ""),
    (`"degree_days": 50`, `"degree_days": 0`),
    (`"max_days": 10`, `"max_days": 0`),
    (`"max_day_length": 16`, `"max_day_length": 9`),
    (`"max_day_length": 16`, `"max_day_length": 25`),
    ("Salad", " "),
  )
  expect parse_crops(salad_json.replace(right, wrong)) fails json.Error { .. }
}

expect parse_crops(`[{"name": "Salad", "stages": []}]`) fails json.Error { .. }
