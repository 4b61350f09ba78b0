# Notes

## Open questions
SPEC.md leaves these open. Each is followed by what the program does today.

- **What is "marginal"?** A crop that no weekly sowing brings to harvest by daylight alone, but that
  at least one does with lamps. One sowing that passes unaided makes a crop suitable, however
  narrowly it passes, and in whichever of the recorded years.
- **May light be averaged?** Yes, over one stage and never across two, since a plant rides out a
  dull day. Killing cold, killing heat and day length are tested on every single day.
- **May lamps run in daylight?** Every lamp hour is counted as lengthening the day, so a suggestion
  is safe whenever the lamp is switched on. Lamps at noon could save some sowings that are ruled out.
- **Has a crop one maximum day length?** Each stage has its own, which is 24 hours if it's left out.
- **What happens after the last record?** If the records cover a year or more, their last year
  repeats, so that an autumn sowing meets a winter. If not, a sowing that outlasts them doesn't
  pass, and the end of the records is named as the reason.

## Rules that must always hold
1. A sowing passes only when every stage meets its own limits.
2. One killing night is never averaged away, and no lamp makes up for it.
3. Each growing day belongs to exactly one stage.
4. Suggested lighting never exceeds the crop's maximum day length.
5. If I run the lamps as suggested, the sowing passes.
6. A sowing date is only ruled out by a shortage that it really meets, and that lengthening its
   days with my lamp can't mend.
7. Every weekly sowing is tried, and no sowing window includes one that's ruled out.

## Other rules
- A reading is rounded to the nearest hundredth, and a tie to the even one. A crop's limit that has
  too many decimal places is refused.
- A day's warmth is the mean of its low and high, less the stage's base temperature, and at least 0.
- The sowing day is the first stage's first day. A stage ends on the day that completes its warmth,
  and the next starts the day after, from nothing: spare warmth isn't carried over.
- Weekly sowings start on the first recorded day, and stop at the last one. A window that spans the
  end of the records and their start shows as two.
- A sowing is ruled out by its first stage that lamps can't save. Of that stage's shortages, the
  first of these is named: killing night, killing heat, too little warmth, days too long, the end of
  the records, too little light, days too short.
- Lamps add light and day length, but no warmth. Shading and heating are never suggested.
- Lamps lengthen all the days of a stage to one length: the shortest whole quarter of an hour that
  is enough, or the stage's maximum if that comes first.
- A repeated year keeps all of its 365 or 366 days, so each leap day can shift it by a day against
  the calendar. It repeats until the calendar ends, on 9999-12-31. A stage that's still unfinished
  then is "never warm enough", which takes the place of the end of the records.
