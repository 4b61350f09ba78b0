# What This Greenhouse Can Grow

Judges crops against a northern greenhouse's light, warmth and day length. It advances each weekly
sowing by accumulated warmth, tests the days that each stage would meet, and names the shortage that
rules a date out. A crop is **suitable** if some weekly sowing passes by daylight alone, **marginal**
if one only passes with lamps, and otherwise **unsuitable**. With less than a year of records, that
reads "unsuitable so far".

## The command

    stet build
    tmp/main examples/reykjavik.csv examples/crops.json

Among the lines that this prints:

    Spinach: marginal
      sow  2026-09-03 to 2026-10-15  harvest 2026-10-14 to 2026-12-30, with 14.8 to 673.5 lamp hours
      not  2026-06-25 to 2026-08-27  leafing: days too long
      not  2026-10-22 to 2026-12-03  leafing: too little warmth

Every date in a `sow` range passes, and without lamps if the line names none. Harvest dates, lamp
hours, `not` ranges, a crop's verdict and `--weeks` come from the weekly sowings alone, so a date in
between may need more lamp hours. `--sow` gives any date's own plan.

Lamps first lengthen a stage's days. If its maximum day length isn't enough, they run in daylight
too, which adds light but no day length: "lengthen days to 14 h, and add 1.25 h a day in daylight,
with 398.25 lamp hours". Totals count both kinds. In `--sow`, such a stage's `lamp hours` are those
outside daylight, and a last column has those `in daylight`.

| Add | To |
|-|-|
| `--weeks` | list every weekly sowing, with the figures behind its verdict |
| `--sow 2026-09-10` | follow one sowing day by day, with each day's lamp hours |
| `--crop spinach` | judge one crop |
| `--lamp 300` | give your lamp's brightness at the leaves, from 1 to 10,000 µmol/m²/s (200 by default) |

It exits with 0 whatever the verdicts are, 2 for bad input, and 3 if its output was lost. The
figures in examples/ are made up, and aren't growing advice.

**The climate** is CSV in UTF-8, with a row for every day and no gaps. Its columns are `date` (as
2026-01-31), `low` and `high` (-100 to 100 °C), `light` (0 to 500 mol/m²) and `day_length` (0 to 24
hours), and any others are ignored. Readings are rounded to hundredths. Semicolons or tabs may
separate the cells, and then decimal commas work too. Give a year or more, and the last year repeats
for sowings that outlast the records.

**Every reading in those ranges is taken as real.** If your logger writes 99.9 for "no reading",
replace it first, or it will count as that much warmth or light.

**The crops** are a JSON list, as in examples/crops.json. Each has a `name` and its `stages`, which
have these fields. Temperatures, light and hours take up to two decimal places.

| Field | Meaning |
|-|-|
| `name` | such as "flowering" |
| `base_temperature` | only a daily mean above this adds warmth |
| `degree_days` | the warmth that completes the stage |
| `max_days` | from 1 to 9,999: a stage that would take longer has too little warmth |
| `killing_cold` | one low at or below this kills the crop |
| `killing_heat` (optional) | so does one high at or above this |
| `min_light` (optional) | mol/m² a day, as a mean over the stage |
| `min_day_length`, `max_day_length` (optional) | hours, on every day, with lamp hours outside daylight counted in |

## The library

It's in src/greenhouse/, and does no input or output. `assessments.assess(climate, crop, lamp)`
returns every weekly sowing, with `verdict()`, `windows()`, and the `setbacks` between weeks that
split a window. `assessments.sow_weekly` returns just the weeks, and `sowings.sow` follows one date.
examples/demo.stet is a short program to start from:

    stet build examples/demo.stet -o tmp/demo
    tmp/demo

## What's proved

For every climate, crop and lamp, in the answers that the library returns:

- A sowing passes only when all its stages complete in time and meet their own limits, with the
  suggested lamp hours if it's marginal.
- No stage gets through a night at or below its killing cold, with or without lamps, whether that
  night is a recorded one or comes after the records.
- Each date from sowing to harvest belongs to exactly one stage, and none is skipped. A day's warmth
  is its mean temperature above the stage's base, and no stage runs on once it has its warmth.
- On every day, daylight and the lamp hours outside it together stay within the stage's maximum. The
  lamp only runs in daylight if lengthening the days to that maximum isn't enough, and never for
  longer than the day has. For either figure, no shorter quarter of an hour would be enough. A
  stage's total is the sum of its days' lamp hours of both kinds, and a sowing's is that of its stages'.
- A stage really meets the shortage that's named, with the figure that's given, and has none that
  comes before it in NOTES.md's order. Short days never rule it out.
- If a stage is ruled out for light, no use of the lamp would do, by day or by night, within its
  maximum day length, even with different hours on each day.
- Every weekly sowing is tried, and a crop's verdict is the best of theirs. The windows hold exactly
  the weekly sowings that pass, in order.
- Every date from a window's first sowing to its last passes, and without lamps if the window is
  suitable. Neighboring weeks that pass with the same verdict are only split by a date between them
  that does worse, and every such date is among the setbacks.
- Records are accepted exactly when there's at least one, no date is missing or repeated, and no
  low is above its high. None is lost or changed.
- Records repeat exactly when they cover a year. Each day of their last year then comes round in
  turn, starting from the date a year before the first unrecorded one (March 1 for a February 29).

**Where the proofs stop.** They begin with days and crops that have already been read, and end with
the library's answers, before those are put into words. They're about calls that return, so they
don't rule out a panic, or running out of memory.

**Only tested:** reading and rounding the files, the limits that a crop gets by default, which fault
in the records is named, that the day named in a shortage is the first to break the limit, and the
whole command: its options, and all that it prints, such as a window's range of lamp hours. Two tests
follow the printed `--sow` plans for random greenhouses, and check them against the crops' limits.
Another sows on every date of their printed windows. The library is also compared with a plain
day-by-day model on random climates and crops.

**Checked at run time:** the ranges of the inputs, the day numbers that a caller of the library
passes, and that no arithmetic overflows.
