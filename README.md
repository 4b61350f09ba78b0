# What This Greenhouse Can Grow

This program tells you which crops will grow in a northern greenhouse, and when to sow them. You
give it the greenhouse's daily records, and what each crop needs at each stage of its growth. It
follows a sowing from every week, advancing it by accumulated warmth, and tests the light, warmth
and day length that each stage would meet. Then it says when to sow, how many lamp hours that takes,
and which shortage rules out the other dates. It's a library, with a small command that drives it.

## Try it

Build the command, and judge one of the sample crops against a year of records. The figures in
examples/ are made up, and aren't growing advice.

    $ stet build
    $ tmp/main examples/reykjavik.csv examples/crops.json --crop spinach
    Spinach: marginal
      sow  2026-01-01                harvest 2026-04-04, with 269.2 lamp hours
      sow  2026-09-03 to 2026-10-15  harvest 2026-10-14 to 2026-12-30, with 14.8 to 673.5 lamp hours
      sow  2026-12-31                harvest 2027-04-04, with 269.2 lamp hours
      not  2026-01-08 to 2026-01-29  germination: too little warmth
      not  2026-02-05                leafing: days too long
      not  2026-02-12                germination: too little warmth
      not  2026-02-19 to 2026-05-28  leafing: days too long
      not  2026-06-04 to 2026-06-18  leafing: killing heat
      not  2026-06-25 to 2026-08-27  leafing: days too long
      not  2026-10-22 to 2026-12-03  leafing: too little warmth
      not  2026-12-10 to 2026-12-17  germination: too little warmth
      not  2026-12-24                leafing: too little warmth

    Lamp hours are for a lamp of 200 µmol/m²/s.
    Days after 2026-12-31 repeat the last recorded year.

A crop is **suitable** if some weekly sowing passes by daylight alone, **marginal** if one only
passes with lamps, and otherwise **unsuitable**. With less than a year of records, that reads
"unsuitable so far". Every date in a `sow` range passes, and without lamps if the line names none.
The rest of this summary comes from the weekly sowings alone, so a date between two of them may need
more lamp hours, or may pass inside a `not` range. A `not` line names just one shortage, though
there may be others.

## Your two files

**The climate** is a CSV file in UTF-8, with a row for every day and no gaps. Its columns are `date`
(as 2026-01-31), `low` and `high` (-100 to 100 °C), `light` (0 to 500 mol/m²) and `day_length` (0 to
24 hours), each just once, in any capitals. Any others are ignored, and may share a name. Readings
are rounded to hundredths. Commas, semicolons, tabs or bars (`|`) may separate the cells, and with
any but commas, decimal commas work too. There are three things to watch for:

- **Don't use `"` as a ditto mark.** A cell that begins with a quote runs on to the next quote, over
  any records in between. So the file is refused if a quoted cell holds both a line break and a date
  written like 2026-01-31. A quote after other text in a cell is harmless, as in `5" of snow`.
- **Every reading within those ranges is taken as real.** If your logger writes 99.9 for "no
  reading", replace it first, or it will count as that much warmth or light.
- **The last year repeats,** if you give a year or more, for sowings that outlast the records. It's
  treated as real weather, so a count such as "4 of 5 years" may include one winter twice, and an
  earlier, harder winter doesn't come round again.

**The crops** are a JSON list, as in examples/crops.json. Each has a `name` and its `stages`, which
have these fields and no others. Temperatures, light and hours take up to two decimal places.

| Field | Meaning |
|-|-|
| `name` | This is a name such as "flowering". The file is refused if two of one crop's stages have exactly the same name. |
| `base_temperature` | A day's warmth is how far the mean of its low and high is above this. |
| `degree_days` | This much warmth completes the stage. |
| `max_days` | A stage that would take longer has too little warmth. It can be from 1 to 9,999. |
| `killing_cold` | One low at or below this kills the crop. |
| `killing_heat` (optional) | One high at or above this kills the crop. |
| `min_light` (optional) | The stage needs this many mol/m² a day, as a mean over all its days. |
| `min_day_length`, `max_day_length` (optional) | Every day's hours have to be within these, counting lamp hours outside daylight. They're 0 and 24 by default. |

## Options

| Add | To |
|-|-|
| `--crop spinach` | judge just one crop |
| `--lamp 300` | give your lamp's brightness at the leaves, from 1 to 10,000 µmol/m²/s (200 by default) |
| `--weeks` | list every weekly sowing, with the figures behind its verdict |
| `--sow 2026-09-10` | follow one sowing day by day, with each day's lamp hours |
| `--calendar` | see when to sow next year, and how often that has worked |
| `--odds 60` | with `--calendar`, set the percentage of years that a `risk` has to pass, from 1 to 100 (80 by default) |
| `--on 10-08` | see one date in every year, and how to set your lamp's timer |
| `--spare 0.5` | with `--on`, set every timer that many hours a day longer, in quarter hours from 0 to 6 (0 by default) |

Give at most one of `--weeks`, `--sow`, `--calendar` and `--on`. The command exits with 0 whatever
the verdicts are, 2 for bad input, and 3 if its output was lost.

## Planning next year

`--calendar` and `--on` need a year of records or more. A date's **trials** are its sowings in every
year that records it. February 29 is never a sowing date. Here, … stands for lines that are left
out.

    $ tmp/main examples/five-years.csv examples/crops.json --crop spinach --calendar
    Spinach: marginal
      sow   Aug 31 to Oct 16  5 of 5 years, harvest on day 34 to 87, with 0 to 748.1 lamp hours
      risk  Oct 17            4 of 5 years, harvest on day 74 to 87, with 641.8 to 743.45 lamp hours; leafing: too little warmth
      not   Jan 29 to Feb 6   leafing: days too long
      …

A date is `sow` if every trial passes, `risk` if some fail but at least 80% pass, and otherwise
`not`. Its cause is the commonest among its failed trials. A line's count is that of its worst date,
and its harvest days and lamp hours range over all its passing trials. The sowing day is day 1. Here
a crop is suitable if it has a `sow` line without lamps, marginal if it has any other `sow` or
`risk` line, and otherwise unsuitable. That may differ from the summary's verdict.

## Lamps and timers

Lamps first lengthen a stage's days. If its maximum day length isn't enough, they run in daylight
too, which adds light but no day length. Totals count both kinds of hour. In the table that `--sow`
prints, `lamp hours` are those outside daylight, and a last column has any that are `in daylight`.

`--on` lists a date's trials, and then gives a timer for each stage that needs lamps:

    $ tmp/main examples/five-years.csv examples/crops.json --crop spinach --on 10-08
    Spinach on Oct 8: passes in 5 of 5 years
      2022-10-08  marginal  harvest 2022-12-06
                            leafing: too little light (1.83 of 8 mol/m² a day); lengthen days to 14 h, and add 1.5 h a day in daylight, with 441.2 lamp hours
      …
      Timer for leafing: lengthen days to 14 h, and add 1.75 h a day in daylight, with 453.95 to 659.9 lamp hours
      …

The timer is one setting that would have done in every year that passes. So it can run for longer
than the calendar's lamp hours, which give each year only what that year needed.

Next year may be duller still. With `--spare 0.5`, that timer adds 2.25 hours a day in daylight in
place of 1.75. Spare time goes on a timer's hours in daylight if it has any, up to 24, and otherwise
on its day length. It never takes the days past the stage's maximum, since what doesn't fit goes in
daylight. It adds no light on a day that's already longer than the setting, or whose daylight is
already all lit.

## The library

The library is in src/greenhouse/, and does no input or output. examples/demo.stet is a short
program to start from, which you can run with
`stet build examples/demo.stet -o tmp/demo && tmp/demo`.

- `assessments.assess(climate, crop, lamp)` returns every weekly sowing, with `verdict()`,
  `windows()`, and the `setbacks` between weeks that split a window. `assessments.sow_weekly`
  returns just the weeks, and `sowings.sow` follows one date.
- `calendars.plan_year(climate, crop, lamp, odds)` returns every date's outlook, with `verdict()`,
  `lines()`, and a line's `worst_date` and `harvests`.
- `trials.sow_yearly` returns one date's trials. From them,
  `timers.set_timer(climate, crop, trials, stage, spare)` finds a stage's timer, which has a
  `setting` and its `total_hours`, and `timers.set_timers` finds every stage's.

The command is src/main.stet, and src/report.stet words its answers. Its tests are in src/command/.
To check a change, run `stet prove --thorough` and then `stet test --thorough --scripts`. NOTES.md
has the rules that must always hold, and the finer ones that this page leaves out.

## What's proved

These hold for every climate, crop and lamp. The proofs begin with days and crops that have already
been read, and end with the library's answers, before those are put into words. They don't rule out
a panic, or running out of memory.

- **A sowing** passes only when all its stages finish in time and meet their own limits, with the
  suggested lamp hours if it's marginal. No stage gets through a killing night, and each growing day
  belongs to exactly one stage. A stage really has the shortage that's named, with the figure given.
- **Suggested lighting** never makes a day longer than the stage's maximum, and no shorter quarter
  of an hour would do. The lamp only runs in daylight if that maximum isn't enough, and a total
  counts every day's hours. A stage is only ruled out for light if no use of the lamp would do
  within that maximum, by day or by night.
- **Every weekly sowing** is tried, and a crop's verdict is the best of theirs. The windows hold
  exactly those that pass. Every date in a window passes, and without lamps if the window is
  suitable.
- **The calendar** tries a date in each year that records it. The date is `sow` exactly when every
  trial passes, and `not` exactly when the share that passes is below the odds. Its cause is the
  commonest, and in a tie, the latest. Every date is on exactly one line, which it shares with the
  neighbors that have the same kind and cause, and for `sow`, the same need for lamps or none.
- **With the timers set,** every passing trial still passes, and no day is longer than its stage's
  maximum, with any spare time. Without spare time, a timer has the longest day, and the most hours
  in daylight, that any passing trial is advised. Spare time is added as described above, and never
  takes light away.
- **Records** are accepted exactly when there's at least one, no date is missing or repeated, and no
  low is above its high. None is then lost or changed. They repeat exactly when they cover a year,
  and each day of their last year then comes round in turn.
- **A repeated stage name** is found exactly when a crop has one.

## What's only tested

- Reading and rounding the files is only tested. That includes the limits that a crop gets by
  default, which fault is named, and that quotes and other columns never lose or change a day.
- Tests alone check that the day named in a shortage is the first to break the limit, that the
  calendar's 365 dates are in order, and that a calendar line has the right count, harvest days and
  lamp hours.
- The whole command is only tested: its options, and all that it prints, including that no two of a
  crop's stages are printed under one name.

On random greenhouses, src/advice.tests follows the printed plans, windows, calendars and timers,
and src/greenhouse/model.tests compares the library with a plain day-by-day model. The ranges of the
inputs, a crop's stage names, the day numbers that a caller passes, and overflow in arithmetic are
checked as the program runs.
