# Reviews

## 2027-01-08, of 67ddc20

One small bug, in reading the climate. No wrong verdict, window, calendar or timer was found.

### Bug: records are refused if two of the ignored columns share a name

A logger that puts a quality flag after each reading writes a file like this:

    date,low,flag,high,flag,light,day_length
    2026-01-01,10,ok,20,ok,12,12

- **Run:** `tmp/main flags.csv examples/crops.json`
- **The right answer** is the report that the file gets without those two columns, since README.md
  names five columns and says that "any others are ignored".
- **The program** exits with 2, and prints only `greenhouse: flags.csv: two columns have the same
  name, on line 1`. It doesn't say which. With one `flag` renamed, it prints the report.

So does examples/reykjavik.csv with two more columns named `note`, or `note` and `Note`. Two unnamed
columns are accepted. A second `low` is refused, and rightly.

### For the owner to decide

These follow the rules as they're written, but could hurt a gardener. "Bean" has one stage, with
`base_temperature` 5, `degree_days` 100, `max_days` 30 and `killing_cold` 0. A mild day is
`10,20,12,12`, and a frost is the same with a low of -5.

1. **A calendar can count one season twice.** Take mild days from 2022-01-01 to 2026-10-31, with a
   frost on 2023-11-05. Bean gets `risk  Oct 27 to Oct 31  4 of 5 years`. Only four Novembers are
   recorded, and 3 of 4 would be `not`: the fifth trial passes on November 2025 over again. The
   closing line says that the last year repeats, but not which trials or counts rest on that.
2. **The summary can rule out a crop that would grow.** Take 2026 with a frost every night, but for
   July 3 to 17. It prints `Bean: unsuitable` and `not  2026-01-01 to 2026-12-31`, since only weekly
   dates are tried. Yet July 3 to 8 all pass, as `--calendar` shows.
3. **Spare time can add much less light than it seems to, with no warning.** On five-years.csv,
   `--crop spinach --on 10-08 --lamp 135 --spare 0.5` goes from 8 to 8.5 h a day in daylight. That
   adds about 5 lamp hours to a stage of 51 to 68 days, and not 25 to 34, since most of its daylight
   is lit already. With days of no daylight that are lengthened to 24 h, it adds none.
4. **Ditto marks in a note can drop the last record, with no warning.** Give reykjavik.csv a `note`
   column, with a lone `"` on each of its last two rows. As CSV, that's one quoted cell, so December
   31 is lost, and the year counts as less than a year. Earlier in the file, it's refused as a gap.
5. **A date inside a window can need more lamp hours than the window names.** Give Bean 30 degree
   days and a `min_light` of 8, in a mild 2026 with a light of 7, but 0 on July 3 to 5. The window
   says 4.5 to 24 lamp hours, and July 3 needs 33.75. README.md warns of this.

A logger's 99.9 still counts as warmth: two such days make Bean suitable in a frozen year. The owner
has already settled that. Where spare time goes at a stage's maximum is still open in NOTES.md.

### What was tried

- A separate model, written for this review, on 400 random greenhouses of 1 to 1,900 days, with leap
  days, polar nights, ties, stages that share a name, and maxima that aren't a quarter of an hour.
  All 4,130 runs of the summary, `--weeks`, `--calendar` and `--on` with `--spare` agreed with it.
- `--sow` across every `sow` and `not` range of both samples. No date in a `not` range passes there.
- Odd files: byte-order marks, line endings, encodings, separators, decimal commas, quotes, rows that
  are reversed, doubled, short or cut off, the years 1 and 9999, a link, a pipe, and the program's own
  output. Odd crops: huge and null figures, accents and control characters. The edges of `--spare`
  and `--on`, and examples/demo.stet. Nothing panicked.
- Size: 300 crops on a century take 4 s, or 16 s with `--calendar`. The sample crops on 9,999 years
  take 6 s, or 37 s with `--calendar`.

## 2027-01-08, second review, of 32939c8

No new bug. The one above, with two ignored columns that share a name, is still there.

### For the owner to decide

These follow the written rules too, and aren't in the list above. Bean, a mild day and a frost are as
they are there.

1. **A date can be `sow` though a recorded frost would have killed it.** Take mild days from
   2022-11-01 to 2025-12-31, with a frost on 2022-11-05. Bean gets `sow  Nov 6 to Oct 31  3 of 3
   years`. Sown on October 27 to 31, it would have met that frost, but those dates have no trial in
   2022. With a mild October 2022 added, they're `not`.
2. **A frost in the dullest year makes the timer much shorter.** Give Bean a `min_light` of 8, in
   mild years from 2022 to 2026 with a light of 7, but 2 in 2023. `--on 10-08` lengthens days to
   20.5 h. Add a frost on 2023-10-10, and it's 13.5 h, since only passing trials count. The ticket
   takes the timer to be enough "for the dullest year that I've recorded". Here it isn't, even with
   `--spare 6`, and 2023's line names only the frost.
3. **A timer doesn't say which of two stages with one name it's for.** Give Bean its stage twice,
   both named "growing": the first with a `max_day_length` of 12, and the second with a `min_light`
   of 13. On the days of item 1, `--on 05-01` prints `Timer for growing: lengthen days to 13.5 h`.
   That's for the second, and breaks the first one's maximum. Only `--sow` tells them apart.
4. **Mending the shortage that's named may not save the crop.** On reykjavik.csv, `--crop spinach
   --sow 2026-06-04` names killing heat, for 30.2 °C against a limit of 30. No report says that
   its days are also over 20 h, against a limit of 14, so airing the greenhouse wouldn't be enough.
5. **A quote in a note has the whole file refused,** even between tabs, where programs often don't
   quote cells. `sowed "Roma"` or `5" of snow` in an ignored column exits with 2. It isn't strict
   CSV, and the message gives the line and the cure.
6. **A `sow` line can span a February 29 that fails.** Give Bean a `killing_cold` of -10, and a
   second stage of 10 degree days that dies at 0. Take mild years from 2023 to 2025, with
   `-1,31,12,12` on 2024-03-10. The calendar says `sow  Jan 1 to Dec 31`, and 2024-02-29 is killed.
   NOTES.md warns of this.
7. **Another Stet project can't `stet add` the library,** from the top or from src/greenhouse/, since
   neither is a package. Calling it from inside this project works, as README.md shows.

### What was tried

- `--sow`, which the first review's model left out. A new model agreed with every line and cell of
  2,533 plans, on 600 random greenhouses with shuffled rows and up to five stages. They had stages
  that start after the last record, run through the repeated year more than once, or cross February
  in 1900, 2000 and 2100.
- 10,000 copies of the samples with a few bytes changed, through all five reports. Each exited with
  0, or with 2 and no report. None panicked.
- Notes, blank rows, a repeated header and a `sep=` line, with each separator. Dates with times and
  zones, the year 0, and odd ways to write a number in either file. Crops with one name, Icelandic
  capitals in `--crop`, swapped files, file names that aren't UTF-8, and a closed output. An option
  that's given twice takes its last value, so `--crop tomato --crop spinach` judges only spinach.
- The library, from a caller of my own, on all 5,475 trials of five-years.csv. A brighter lamp never
  lost a harvest, moved one or took more hours. Reversed records and an empty list of trials were fine.
- Long crops on a century, in the summary and `--calendar`: one of six years takes 5 s, one of 26
  years under 20 s, and one with 200 stages 2 s and about 160 MB.
