# Notes

## Open questions
SPEC.md leaves these open. Each is followed by what the program does today.

- **May lamps run in daylight?** Every lamp hour is counted as lengthening the day, so a suggestion
  is safe whenever the lamp is switched on. That rules out sowings that a lamp could save: in
  examples/, all five weeks of spinach that lack light would pass with the lamp on by day too.
- **Is a crop "unsuitable" when the records are too short to tell?** Yes. A sowing that outlasts less
  than a year of records doesn't pass, and their end is named as the reason. So the sample's first
  199 days call the tomato unsuitable, though its whole year doesn't. That could be a fourth verdict.
- **What is "marginal"?** A crop that no weekly sowing brings to harvest by daylight alone, but that
  at least one does with lamps. One sowing that passes unaided makes a crop suitable, however
  narrowly it passes, and in whichever of the recorded years.
- **May light be averaged?** Yes, over one stage and never across two, since a plant rides out a
  dull day. So a month of darkness passes too, if the rest of the stage is bright enough. Killing
  cold, killing heat and day length are tested on every single day.
- **Has a crop one maximum day length?** Each stage has its own, which is 24 hours if it's left out.
- **What happens after the last record?** If the records cover a year or more, their last year
  repeats, so that an autumn sowing meets a winter. An earlier, harder winter doesn't.
- **Should `max_days` have a ceiling?** It has none. A stage that never gets its warmth is followed
  for all of those days, so 9,999,999 takes about 7 seconds for each year of records. 9,999 is quick.
- **Should odd readings be refused?** Only those outside README.md's ranges are. A logger's 99.9 for
  "no reading" counts as real warmth or light, and so may degrees Fahrenheit.

## Rules that must always hold
1. A sowing passes only when every stage meets its own limits.
2. One killing night is never averaged away, and no lamp makes up for it.
3. Each growing day belongs to exactly one stage.
4. Suggested lighting never exceeds the crop's maximum day length.
5. If I run the lamps as suggested, the sowing passes.
6. A sowing date is only ruled out by a shortage that it really meets, and that lengthening its
   days with my lamp can't mend.
7. Every weekly sowing is tried, and no sowing window includes one that's ruled out.
8. Every date in a printed sowing window passes, and without lamps if the window names none.

## Other rules
- A reading is rounded to the nearest hundredth, and a tie to the even one. A crop's limit that has
  too many decimal places is refused.
- A day's warmth is the mean of its low and high, less the stage's base temperature, and at least 0.
- The sowing day is the first stage's first day. A stage ends on the day that completes its warmth,
  and the next starts the day after, from nothing: spare warmth isn't carried over.
- Weekly sowings start on the first recorded day, and stop at the last one. A window that spans the
  end of the records and their start shows as two.
- Two neighboring weekly sowings with the same passing verdict share a window only if each of the six
  dates between them does at least as well. Each of those dates that's ruled out has a `not` line of
  its own, in date order among the others. One that only needs lamps splits the window, with no line.
- A sowing is ruled out by its first stage that lamps can't save. Of that stage's shortages, the
  first of these is named: killing night, killing heat, too little warmth, days too long, the end of
  the records, too little light, days too short.
- Lamps add light and day length, but no warmth. Shading and heating are never suggested.
- Lamps lengthen all the days of a stage to one length: the shortest whole quarter of an hour that
  is enough, or the stage's maximum if that comes first.
- A repeated year keeps all of its 365 or 366 days, so each leap day can shift it by a day against
  the calendar. It repeats until the calendar ends, on 9999-12-31. A stage that's still unfinished
  then is "never warm enough", which takes the place of the end of the records.
