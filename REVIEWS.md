# Reviews

## 2027-01-08, of 67ddc20

One small bug, in reading the climate. No wrong verdict, window, calendar or timer was found.

### Bug: records are refused if two of the ignored columns share a name

A logger that puts a quality flag after each reading writes a file like this:

    date,low,flag,high,flag,light,day_length
    2026-01-01,10,ok,20,ok,12,12

- **Run:** `tmp/main flags.csv examples/crops.json`
- **The right answer** is the report that the file gets without those two columns, since README.md
  names five columns and says that "any others are ignored".
- **The program** exits with 2, and prints only `greenhouse: flags.csv: two columns have the same
  name, on line 1`. It doesn't say which. With one `flag` renamed, it prints the report.

So does examples/reykjavik.csv with two more columns named `note`, or `note` and `Note`. Two unnamed
columns are accepted. A second `low` is refused, and rightly.

### For the owner to decide

These follow the rules as they're written, but could hurt a gardener. "Bean" has one stage, with
`base_temperature` 5, `degree_days` 100, `max_days` 30 and `killing_cold` 0. A mild day is
`10,20,12,12`, and a frost is the same with a low of -5.

1. **A calendar can count one season twice.** Take mild days from 2022-01-01 to 2026-10-31, with a
   frost on 2023-11-05. Bean gets `risk  Oct 27 to Oct 31  4 of 5 years`. Only four Novembers are
   recorded, and 3 of 4 would be `not`: the fifth trial passes on November 2025 over again. The
   closing line says that the last year repeats, but not which trials or counts rest on that.
2. **The summary can rule out a crop that would grow.** Take 2026 with a frost every night, but for
   July 3 to 17. It prints `Bean: unsuitable` and `not  2026-01-01 to 2026-12-31`, since only weekly
   dates are tried. Yet July 3 to 8 all pass, as `--calendar` shows.
3. **Spare time can add much less light than it seems to, with no warning.** On five-years.csv,
   `--crop spinach --on 10-08 --lamp 135 --spare 0.5` goes from 8 to 8.5 h a day in daylight. That
   adds about 5 lamp hours to a stage of 51 to 68 days, and not 25 to 34, since most of its daylight
   is lit already. With days of no daylight that are lengthened to 24 h, it adds none.
4. **Ditto marks in a note can drop the last record, with no warning.** Give reykjavik.csv a `note`
   column, with a lone `"` on each of its last two rows. As CSV, that's one quoted cell, so December
   31 is lost, and the year counts as less than a year. Earlier in the file, it's refused as a gap.
5. **A date inside a window can need more lamp hours than the window names.** Give Bean 30 degree
   days and a `min_light` of 8, in a mild 2026 with a light of 7, but 0 on July 3 to 5. The window
   says 4.5 to 24 lamp hours, and July 3 needs 33.75. README.md warns of this.

A logger's 99.9 still counts as warmth: two such days make Bean suitable in a frozen year. The owner
has already settled that. Where spare time goes at a stage's maximum is still open in NOTES.md.

### What was tried

- A separate model, written for this review, on 400 random greenhouses of 1 to 1,900 days, with leap
  days, polar nights, ties, stages that share a name, and maxima that aren't a quarter of an hour.
  All 4,130 runs of the summary, `--weeks`, `--calendar` and `--on` with `--spare` agreed with it.
- `--sow` across every `sow` and `not` range of both samples. No date in a `not` range passes there.
- Odd files: byte-order marks, line endings, encodings, separators, decimal commas, quotes, rows that
  are reversed, doubled, short or cut off, the years 1 and 9999, a link, a pipe, and the program's own
  output. Odd crops: huge and null figures, accents and control characters. The edges of `--spare`
  and `--on`, and examples/demo.stet. Nothing panicked.
- Size: 300 crops on a century take 4 s, or 16 s with `--calendar`. The sample crops on 9,999 years
  take 6 s, or 37 s with `--calendar`.
