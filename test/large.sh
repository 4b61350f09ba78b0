#!/bin/sh
# Runs the built program, $PROGRAM, on a century of records, and on stages of the most days allowed.
set -eu

examples=$(dirname "$0")/../examples

# The sample year a hundred times over, with February 28 doubled in leap years.
awk 'NR == 1 { print; next }
  { days[NR] = substr($0, 5) }
  END {
    for (year = 1927; year <= 2026; year++) for (at = 2; at <= NR; at++) {
      print year days[at]
      if (year % 4 == 0 && days[at] ~ /^-02-28/) print year "-02-29" substr(days[at], 7)
    }
  }' "$examples/reykjavik.csv" > century.csv
cp "$examples/crops.json" .

# 36,525 days have 5,218 weekly sowings, for each of the three crops.
"$PROGRAM" century.csv crops.json --weeks > out
test "$(grep -c '^  [0-9]' out)" = 15654

cat > never.json <<'END'
[{"name": "Cacao", "stages": [{"name": "germination", "base_temperature": 50, "degree_days": 1,
  "max_days": 9999, "killing_cold": -50}]}]
END
"$PROGRAM" century.csv never.json > out
grep -qF 'not  1927-01-01 to 2026-12-26  germination: too little warmth' out

# The most work for a summary: every date is sown, grows for 26 years, and needs the lamp in daylight.
cat > slow.json <<'END'
[{"name": "Oak", "stages": [{"name": "growing", "base_temperature": -50, "degree_days": 590000,
  "max_days": 9999, "killing_cold": -50, "min_light": 27.5}]}]
END
{ head -n 1 century.csv; tail -n 3652 century.csv; } > decade.csv
"$PROGRAM" decade.csv slow.json > out
grep -q '^  sow  2017-01-01 to 2026-12-27 .* lamp hours$' out

# A calendar sows on every date too, and --on has a trial in each year.
"$PROGRAM" century.csv crops.json --calendar > out
grep -q '^  sow  Apr 10 to Jun 19  100 of 100 years, ' out
"$PROGRAM" decade.csv slow.json --calendar > out
grep -q '^  sow  Jan 1 to Dec 31  10 of 10 years, .* lamp hours$' out
"$PROGRAM" century.csv slow.json --on 02-28 > out
grep -qF 'Oak on Feb 28: passes in 100 of 100 years' out
grep -q '^  Timer for growing: .* in daylight, with .* lamp hours$' out

# That timer is already over 18 hours in daylight, so the most spare time takes it to all 24.
"$PROGRAM" century.csv slow.json --on 02-28 --spare 6 > out
grep -q '^  Timer for growing: lengthen days to 24 h, and add 24 h a day in daylight, with ' out

# A logger's own columns change nothing, and ditto marks in them can't hide the last night.
awk -F, -v OFS=, '{ $2 = $2 ",flag"; $3 = $3 ",flag"; print $0, "5\" of snow" }' century.csv > log.csv
"$PROGRAM" century.csv crops.json > plain
"$PROGRAM" log.csv crops.json > out
cmp plain out
sed '36525,$s/5" of snow$/"/' log.csv > ditto.csv
code=0
"$PROGRAM" ditto.csv crops.json 2> err || code=$?
test "$code" = 2
grep -qF 'line 36525: a quoted cell holds a line break and a date' err
