# Notes

## Rules that must always hold
1. A sowing passes only when every stage meets its own limits.
2. One killing night is never averaged away, and no lamp makes up for it.
3. Each growing day belongs to exactly one stage.
4. Suggested lighting never exceeds the crop's maximum day length.
5. If I run the lamps as suggested, the sowing passes, and no day is longer than its stage's maximum.
6. A sowing date is only ruled out by a shortage that it really meets, and that my lamp can't mend.
   It's ruled out for light only if no use of my lamp, by day or by night, within the stage's maximum
   day length would save it.
7. Every weekly sowing is tried, and no sowing window includes one that's ruled out.
8. Every date in a printed sowing window passes, and without lamps if the window names none.
9. No bad year is averaged away: every date on a calendar's `sow` line passes in every year that
   records it, and without lamps if the line names none.
10. With the timers set as `--on` shows, every trial counted as passing does pass, and no day is
    longer than its stage's maximum.
11. Spare time never takes light away: on every day of every passing trial, the lamp runs at least as
    long as it would without it.
12. With no spare time, every answer is as before.
13. No record is lost without a word: every day in my file is read as I wrote it, or the file is
    refused.
14. Every timer and every piece of lamp advice names exactly one of its crop's stages.
15. The names and contents of my other columns never change a verdict or a figure.

## Other rules
- In the summary and `--weeks`, a crop is marginal if no weekly sowing reaches harvest by daylight
  alone, but one does with lamps. One that passes unaided makes it suitable, however narrowly, and in
  whichever recorded year.
- With less than a year of records, a sowing that outlasts them doesn't pass. The summary and
  `--weeks` then head an unsuitable crop "unsuitable so far (less than a year of records)", whatever
  ruled it out. That isn't a fourth verdict: each sowing, and `--sow`, still say "unsuitable".
- Light is a mean over one stage, and never across two, so a dark month passes if the rest of the
  stage is bright enough. Killing cold, killing heat and day length are tested on every single day.
- Each stage has its own maximum day length, which is 24 hours if it's left out.
- If two of a crop's stage names differ only in characters that a report replaces or leaves out, such
  as a tab and a line break, each of its stages is printed with its number: "leafing (stage 2)".
- `max_days` is at most 9,999. A larger one is bad input, and the message names the field.
- Any reading within README.md's ranges is taken as real, even a logger's 99.9 for "no reading", or
  degrees Fahrenheit.
- A quoted cell with a line break and a date is refused by the line on which its row begins. Any
  digits in the form 2026-01-31 count as a date, even 2026-02-30. A lone CR is a line break too.
- A row of blank cells is skipped. One with a note but no date or readings is bad input.
- A cell with only spaces or tabs before its first quote is bad input, and so is one with text after
  its closing quote.
- The separator is the one that sets the five columns apart in the header. If several do, it's the
  one with which the rows can be read, and a file that can be read with two is bad input.
- A reading is rounded to the nearest hundredth, and a tie to the even one. A crop's limit that has
  too many decimal places is refused.
- A day's warmth is the mean of its low and high, less the stage's base temperature, and at least 0.
- The sowing day is the first stage's first day. A stage ends on the day that completes its warmth,
  and the next starts the day after, from nothing: spare warmth isn't carried over.
- Weekly sowings start on the first recorded day, and stop at the last one. A window that spans the
  end of the records and their start shows as two.
- Two neighboring weekly sowings with the same passing verdict share a window only if each of the six
  dates between them does at least as well. Each of those dates that's ruled out has a `not` line of
  its own, in date order among the others. One that only needs lamps splits the window, with no line.
  The dates beside a week that's ruled out, or between weeks with different verdicts, aren't tried.
- A sowing is ruled out by its first stage that lamps can't save. Of that stage's shortages, the
  first of these is named: killing night, killing heat, too little warmth, days too long, the end of
  the records, too little light, days too short.
- Lamps add light and day length, but no warmth. Shading and heating are never suggested.
- Lamps lengthen all the days of a stage to one length: the shortest whole quarter of an hour that
  is enough, or the stage's maximum if that comes first.
- Only if the maximum isn't enough does the lamp also run in daylight, for the shortest whole quarter
  of an hour that is. That figure is the same on every day of the stage, but a day with less daylight
  gets just what it has. These hours add no day length. Every total of lamp hours counts both kinds.
  The figure may be above what any day has: 10.25 h, where all of a 10.1 h day is needed.
- If the records cover a year or more, their last year repeats after them, so that an autumn sowing
  meets a winter. An earlier, harder winter doesn't repeat.
- A repeated year keeps all of its 365 or 366 days, so each leap day can shift it by a day against
  the calendar. It repeats until the calendar ends, on 9999-12-31. A stage that's still unfinished
  then is "never warm enough", which takes the place of the end of the records.
- The calendar has 365 dates. February 29 is never a sowing date, though crops grow through it, so a
  line that spans it says nothing about sowing on it.
- A date's trials are its sowings in every year that records it, each judged as `--sow` judges it.
  So the last of them may grow on into the repeated year.
- A date is `sow` if every trial passes, `risk` if some fail but at least `--odds` percent pass,
  compared without rounding, and otherwise `not`.
- A `risk` or `not` date's cause is the commonest among its failed trials, and of tied ones, that of
  the latest trial. Causes are the same if they have the same stage and shortage.
- Neighboring dates share a line if they have the same kind and cause, and for `sow`, if both or
  neither have a trial that needs lamps. December 31 and January 1 are neighbors, and the whole year
  reads `Jan 1 to Dec 31`. Lines go `sow`, `risk`, `not`, each in order of their first dates.
- A line's count is that of its worst date: the lowest share, and then the fewest trials. Harvest
  days, where the sowing day is day 1, and lamp hours range over all its passing trials, each lit by
  its own advice. Lamp hours are left out if none needs any.
- In `--calendar`, a crop is suitable if it has a `sow` line without lamps, marginal if it has any
  other `sow` or `risk` line, and otherwise unsuitable.
- `--on` gives a timer for each stage that needs lamps in a passing trial: the greatest day length and
  the greatest hours in daylight that any passing trial is advised for it. Its lamp hours are what
  that setting would run in each passing trial, even one that needed no lamps.
- `--spare` sets each timer that much longer, and its lamp hours are those of the longer setting. The
  time goes on its hours in daylight if it has any, and otherwise on its day length. A stage without
  a timer doesn't get one, and each trial keeps its own advice.
- Spare time that doesn't fit within the stage's maximum day length goes in daylight, unrounded: with
  a maximum of 14.1 h, half an hour turns 14 h into 14.1 h, and 0.4 h in daylight.
- A timer's hours in daylight stop at 24, which already lights all of any day's daylight.
- These are bad input: `--calendar` or `--on` with less than a year of records; two of `--calendar`,
  `--on`, `--weeks` and `--sow`; `--odds` outside 1 to 100, or without `--calendar`; an `--on`
  that isn't one of the 365 dates, written as MM-DD; and a `--spare` that isn't a whole number of
  quarter hours from 0 to 6, or any `--spare` without `--on`, even 0.
