# What This Greenhouse Can Grow

Judges crops against a northern greenhouse's light, warmth and day length. It advances each weekly
sowing by accumulated warmth, tests the days that each stage would meet, and names the shortage that
rules a date out. A crop is **suitable** if some weekly sowing passes by daylight alone, **marginal**
if one only passes with lamps, and otherwise **unsuitable**. With less than a year of records, that
reads "unsuitable so far". With a year or more, it also makes a sowing calendar from all of them.

## The command

    stet build
    tmp/main examples/reykjavik.csv examples/crops.json

Among the lines that this prints:

    Spinach: marginal
      sow  2026-09-03 to 2026-10-15  harvest 2026-10-14 to 2026-12-30, with 14.8 to 673.5 lamp hours
      not  2026-06-25 to 2026-08-27  leafing: days too long
      not  2026-10-22 to 2026-12-03  leafing: too little warmth

Every date in a `sow` range passes, and without lamps if the line names none. Harvest dates, lamp
hours, `not` ranges, a crop's verdict and `--weeks` come from the weekly sowings alone, so a date in
between may need more lamp hours. `--sow` gives any date's own plan.

Lamps first lengthen a stage's days. If its maximum day length isn't enough, they run in daylight
too, which adds light but no day length: "lengthen days to 14 h, and add 1.25 h a day in daylight,
with 398.25 lamp hours". Totals count both kinds. In `--sow`, such a stage's `lamp hours` are those
outside daylight, and a last column has those `in daylight`.

| Add | To |
|-|-|
| `--weeks` | list every weekly sowing, with the figures behind its verdict |
| `--sow 2026-09-10` | follow one sowing day by day, with each day's lamp hours |
| `--calendar` | see when to sow next year, and how often that has worked |
| `--odds 60` | with `--calendar`, set the percentage of years that a `risk` has to pass, from 1 to 100 (80 by default) |
| `--on 10-08` | see one date in every year, and how to set your lamp's timer |
| `--spare 0.5` | with `--on`, set every timer that many hours a day longer, in quarter hours from 0 to 6 (0 by default) |
| `--crop spinach` | judge one crop |
| `--lamp 300` | give your lamp's brightness at the leaves, from 1 to 10,000 µmol/m²/s (200 by default) |

Give at most one of `--weeks`, `--sow`, `--calendar` and `--on`. It exits with 0 whatever the verdicts
are, 2 for bad input, and 3 if its output was lost. The figures in examples/ are made up, and aren't
growing advice.

**The climate** is CSV in UTF-8, with a row for every day and no gaps. Its columns are `date` (as
2026-01-31), `low` and `high` (-100 to 100 °C), `light` (0 to 500 mol/m²) and `day_length` (0 to 24
hours), each just once, in any capitals. Any others are ignored, and may share a name. Readings are
rounded to hundredths. Semicolons or tabs may separate the cells, and then decimal commas work too.
Give a year or more, and the last year repeats for sowings that outlast the records.

**Don't use `"` as a ditto mark.** A cell that begins with a quote runs on to the next one, over any
records in between. So a quoted cell that holds both a line break and a date written like 2026-01-31
is bad input, wherever it is. One that holds just one of the two is fine. In a cell that begins with
anything else, leaving spaces aside, a quote is ordinary text, as in `5" of snow`.

**Every reading in those ranges is taken as real.** If your logger writes 99.9 for "no reading",
replace it first, or it will count as that much warmth or light.

**The crops** are a JSON list, as in examples/crops.json. Each has a `name` and its `stages`, which
have these fields. Temperatures, light and hours take up to two decimal places.

| Field | Meaning |
|-|-|
| `name` | such as "flowering", and different for each of a crop's stages |
| `base_temperature` | only a daily mean above this adds warmth |
| `degree_days` | the warmth that completes the stage |
| `max_days` | from 1 to 9,999: a stage that would take longer has too little warmth |
| `killing_cold` | one low at or below this kills the crop |
| `killing_heat` (optional) | so does one high at or above this |
| `min_light` (optional) | mol/m² a day, as a mean over the stage |
| `min_day_length`, `max_day_length` (optional) | hours, on every day, with lamp hours outside daylight counted in |

A crop with two stages of the same name is bad input, even if `--crop` picks another, since a timer
has to say which stage it's for. Names are compared exactly as they're written, and different crops
may use the same ones.

## The sowing calendar

`--calendar` and `--on` need a year of records or more. A date's **trials** are its sowings in every
year that records it, each judged as `--sow` judges it. February 29 is never a sowing date.

    tmp/main examples/five-years.csv examples/crops.json --crop spinach --calendar

That made-up sample's calendar begins:

    Spinach: marginal
      sow   Aug 31 to Oct 16  5 of 5 years, harvest on day 34 to 87, with 0 to 748.1 lamp hours
      risk  Oct 17            4 of 5 years, harvest on day 74 to 87, with 641.8 to 743.45 lamp hours; leafing: too little warmth
      not   Jan 29 to Feb 6   leafing: days too long

A date is `sow` if every trial passes, `risk` if some fail but at least 80% pass, and otherwise `not`.
The cause is the commonest among its failed trials. A line's count is that of its worst date, and
its harvest days and lamp hours range over all its passing trials. The sowing day is day 1. Here a
crop is suitable if it has a `sow` line without lamps, marginal if it has any other `sow` or `risk`
line, and otherwise unsuitable. That may differ from the summary's verdict.

    tmp/main examples/five-years.csv examples/crops.json --crop spinach --on 10-08

That lists the date's trials, and then a timer for each stage that needs lamps:

    Spinach on Oct 8: passes in 5 of 5 years
      2022-10-08  marginal  harvest 2022-12-06
                            leafing: too little light (1.83 of 8 mol/m² a day); lengthen days to 14 h, and add 1.5 h a day in daylight, with 441.2 lamp hours
      …
      Timer for leafing: lengthen days to 14 h, and add 1.75 h a day in daylight, with 453.95 to 659.9 lamp hours

The timer is one setting that would have done in every year that passes. So it can run for longer than
the calendar's lamp hours, which give each year only what that year needed.

Next year may be duller still. Add `--spare 0.5`, and that timer runs half an hour a day longer:

      Timer for leafing: lengthen days to 14 h, and add 2.25 h a day in daylight, with 479.45 to 693.9 lamp hours

Spare time goes on a timer's hours in daylight if it has any, up to 24, and otherwise on its day
length. **It never takes the days past the stage's maximum:** what doesn't fit goes in daylight.

## The library

It's in src/greenhouse/, and does no input or output. `assessments.assess(climate, crop, lamp)`
returns every weekly sowing, with `verdict()`, `windows()`, and the `setbacks` between weeks that
split a window. `assessments.sow_weekly` returns just the weeks, and `sowings.sow` follows one date.
`calendars.plan_year(climate, crop, lamp, odds)` returns every date's outlook, with `verdict()`,
`lines()`, and a line's `worst_date` and `harvests`. `trials.sow_yearly` returns one date's trials,
and `timers.set_timer(climate, crop, trials, stage, spare)` finds a stage's timer from them.
examples/demo.stet is a short program to start from:

    stet build examples/demo.stet -o tmp/demo
    tmp/demo

## What's proved

These hold for every climate, crop and lamp, in the answers that the library returns.

**A sowing**
- It passes only when all its stages finish in time and meet their own limits, with the suggested
  lamp hours if it's marginal.
- No stage gets through a night at or below its killing cold, with or without lamps.
- Each date from sowing to harvest belongs to exactly one stage. A day's warmth is its mean
  temperature above the stage's base, and no stage runs on once it has its warmth.
- A stage really has the shortage that's named, with the figure that's given. If it has several, the
  first in NOTES.md's order is named. Short days never rule it out.

**Its lamps**
- Suggested lighting never makes a day longer than the stage's maximum.
- The lamp only runs in daylight if lengthening the days to that maximum isn't enough, and then for
  no longer than the daylight lasts.
- No shorter quarter of an hour would do, for the day length or for the hours in daylight.
- A total of lamp hours counts every day's hours, in daylight and outside it.
- A stage is only ruled out for light if no use of the lamp would do within its maximum day length,
  by day or by night, even with different hours on each day.

**Sowing windows**
- Every weekly sowing is tried, and a crop's verdict is the best of theirs. The windows hold exactly
  the weekly sowings that pass, in order.
- Every date in a window passes, and without lamps if the window is suitable.
- Two neighboring weeks that pass with the same verdict share a window, unless a date between them
  does worse. Every such date is among the `setbacks`.

**The calendar**
- Calendars and trials are refused exactly when there's less than a year of records.
- Every date has a trial in each year that records it, oldest first, and at least one.
- A date is `sow` exactly when every trial passes, and `not` exactly when the share that passes is
  below the odds. A crop's verdict is that of its best date.
- A date's cause is the commonest among its failed trials, and in a tie, the latest.
- Every date is on exactly one line. Neighboring dates share a line if they have the same kind and
  cause, and for `sow`, if both or neither need lamps. A line never mixes dates that differ in those.
- Every date on a `sow` line passes in all its trials, and without lamps unless the line is marked as
  needing them.

**Timers**
- A stage has a timer exactly when a passing trial needs lamps in it.
- With no spare time, the timer has the longest day, and the most hours in daylight, that any passing
  trial is advised.
- With the timers set, and the lamp off in other stages, every passing trial still passes, and no day
  is longer than its stage's maximum. That holds with any spare time.
- A timer's lamp hours are what it would run in each passing trial.
- Spare time never takes light away: on every day, the lamp runs at least as long as without it.
- All the spare time is added to the timer's setting, which stops at 24 hours in daylight. It goes in
  daylight if the timer already runs then. Otherwise it lengthens the days, and only what's beyond
  the stage's maximum goes in daylight.

**Records, once they've been read**
- They're accepted exactly when there's at least one, no date is missing or repeated, and no low is
  above its high. None is then lost or changed.
- They repeat exactly when they cover a year. Each day of their last year then comes round in turn,
  starting from the date a year before the first unrecorded one (March 1 for a February 29).

**Stage names**
- The check on a crop finds a repeated name exactly when two of its stages share one, and the name
  that it gives is such a name.

**Where the proofs stop**
- They begin with days and crops that have already been read, and end with the library's answers,
  before those are put into words. They don't rule out a panic, or running out of memory.
- They treat the repeated year as real weather. A trial that outlasts the records still counts as a
  year of its own, so "4 of 5 years" may count one winter twice.
- A longer timer setting isn't always more light. Spare time adds none on a day that's already longer
  than the setting, or whose daylight is already all lit.

**Only tested**
- Reading and rounding the files, the limits that a crop gets by default, and which fault in the
  records is named.
- That quotes and other columns never lose or change a day, and that no two of a crop's stages are
  printed under one name.
- That the day named in a shortage is the first to break the limit.
- That the calendar's 365 dates are all there and in order.
- A calendar line's figures: that its count of years is its worst date's, and its harvest days and
  lamp hours.
- The whole command: its options, and all that it prints, such as a window's range of lamp hours.

On random greenhouses, tests follow the printed `--sow` plans, sow on every date of the printed
windows and `sow` lines, and run the printed timers, with and without spare time. They check that
spare time changes no other line, and compare the library with a plain day-by-day model. Random
files with quotes and repeated names in their other columns have to give exactly the days that were
written, though one with a quote that begins a cell wrongly may be refused.

**Checked at run time:** the ranges of the inputs, that each of a crop's stages has its own name, the
day numbers that a caller of the library passes, and that no arithmetic overflows.
