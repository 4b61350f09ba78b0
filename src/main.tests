// Runs the real main on a simulated machine, for advice.tests and for the tests in command/, which
// has a file for each subject.
import json
import server/scenarios { CommandResult, write_file }
import ./greenhouse/climate { Day }

// Runs the scene on a machine that has these as days.csv and crops.json.
pub fn with_files(days: [Day], crops: [Crop], scene: fn()) {
  scenarios.run(main, autostart: false, () => {
    write_files(days, crops)
    scene()
  })
}

pub fn write_files(days: [Day], crops: [Crop]) {
  write_file("days.csv", to_csv(days))
  write_file("crops.json", json.encode(crops))
}

pub fn to_csv(days: [Day]) -> Text {
  rows = days.map(day => "{day.date},{day.low},{day.high},{day.light},{day.day_length}\n")
  "date,low,high,light,day_length\n" + rows.join("")
}

pub fn printed(text: Str, lamp: Int = 200) -> CommandResult {
  CommandResult { stdout: "{text}\n\nLamp hours are for a lamp of {lamp} µmol/m²/s.\n" }
}

pub fn printed_for_years(text: Str, last_date: Str, lamp: Int = 200) -> CommandResult {
  ending = "Days after {last_date} repeat the last recorded year.\n"
  CommandResult { stdout: printed(text, lamp).stdout + ending }
}

pub fn refused(message: Str) -> CommandResult {
  CommandResult { exit_code: 2, stderr: "greenhouse: {message}\n" }
}
