# Notes

## Rules that must always hold
1. A sowing passes only when every stage meets its own limits.
2. One killing night is never averaged away, and no lamp makes up for it.
3. Each growing day belongs to exactly one stage.
4. If I run the lamps as suggested, or set the timers as `--on` shows, every sowing that's counted as
   passing does pass. No suggestion and no timer makes a day longer than its stage's maximum.
5. A sowing date is only ruled out by a shortage that it really meets, and that my lamp can't mend.
   It's ruled out for light only if no use of my lamp, by day or by night, within the stage's maximum
   day length would save it.
6. Every weekly sowing is tried, and every date in a printed sowing window passes, without lamps if
   the window names none.
7. No bad year is averaged away: every date on a calendar's `sow` line passes in every year that
   records it, and without lamps if the line names none.
8. Spare time never takes light away: on every day of every passing trial, the lamp runs at least as
   long as it would without it.
9. Every day in my file is read as I wrote it, or the file is refused. The names and contents of my
   other columns never change a verdict or a figure.
10. Every timer and every piece of lamp advice names exactly one of its crop's stages.

## Other rules
These are the ones that neither SPEC.md nor README.md gives.

### Reading the files
- The separator is the one that sets the five columns apart in the header. If several do, it's the
  one with which the rows can be read, and a file that can be read with two is bad input.
- A row of blank cells is skipped. One with a note but no date or readings is bad input.
- A cell with only spaces or tabs before its first quote is bad input, and so is one with text after
  its closing quote.
- A quoted cell with a line break and a date is refused by the line on which its row begins. Any
  digits in the form 2026-01-31 count as a date, even 2026-02-30. A lone CR is a line break too.
- A reading halfway between two hundredths is rounded to the even one. A crop's limit that has too
  many decimal places is refused.
- Different crops may use the same stage names. A crop that repeats one is refused even if `--crop`
  picks another.

### A sowing
- The sowing day is the first stage's first day. A stage ends on the day that completes its warmth,
  and the next starts the day after, from nothing: spare warmth isn't carried over.
- A sowing is ruled out by its first stage that lamps can't save. Of that stage's shortages, the
  first of these is named: killing night, killing heat, too little warmth, days too long, the end of
  the records, too little light, days too short.
- Short days alone never rule a sowing out, since the lamp can always lengthen them.
- With less than a year of records, a sowing that outlasts them doesn't pass. "Unsuitable so far"
  only heads a crop in the summary and `--weeks`, whatever ruled it out. Each sowing, and `--sow`,
  still say "unsuitable".
- A repeated year starts from the date a year before the first unrecorded one, or March 1 for a
  February 29. It keeps all of its 365 or 366 days, so each leap day can shift it by a day against
  the calendar. It repeats until the calendar ends, on 9999-12-31. A stage that's still unfinished
  then is "never warm enough", which takes the place of the end of the records.
- If two of a crop's stage names differ only in characters that a report replaces or leaves out, such
  as a tab and a line break, each of its stages is printed with its number: "leafing (stage 2)".

### Sowing windows
- Weekly sowings start on the first recorded day, and stop at the last one. A window that spans the
  end of the records and their start shows as two.
- Two neighboring weekly sowings with the same passing verdict share a window only if each of the six
  dates between them does at least as well. Each of those dates that's ruled out has a `not` line of
  its own, in date order among the others. One that only needs lamps splits the window, with no line.
  The dates beside a week that's ruled out, or between weeks with different verdicts, aren't tried.

### Lamps and timers
- Lamps add no warmth. Shading and heating are never suggested.
- Lamps lengthen all the days of a stage to one length, which is a whole quarter of an hour, or the
  stage's maximum if that comes first.
- The hours in daylight are whole quarters too, and the same on every day of the stage, but a day
  with less daylight gets just what it has. So the figure may be above what any day has: 10.25 h,
  where all of a 10.1 h day is needed.
- A timer's lamp hours are what it would run in each passing trial, even one that needed no lamps.
- `--spare` gives no timer to a stage that has none, and leaves each trial's own advice as it is.
- Spare time that doesn't fit within the stage's maximum day length goes in daylight unrounded: with
  a maximum of 14.1 h, half an hour turns 14 h into 14.1 h, and 0.4 h in daylight.
- `--spare` without `--on` is bad input, even if it's 0.

### The calendar
- Crops grow through February 29, but a line that spans it says nothing about sowing on it.
- A date's share of passing trials is compared with `--odds` without rounding.
- Two failed trials have the same cause if they have the same stage and shortage.
- December 31 and January 1 are neighbors, and the whole year reads `Jan 1 to Dec 31`. Lines go
  `sow`, `risk`, `not`, each in order of their first dates.
- A line's worst date has the lowest share of passes, and then the fewest trials. Its lamp hours are
  left out if no trial needs any.
