import ./samples { mild_days, salad }
import ./sowings { Cause }

const frost = Cause { stage: "leafing", shortage: :killing_night }

fn outlook(kind: Kind, passes: Size = 1, years: Size = 1) -> Outlook {
  Outlook { kind, years, harvests: List.filled(passes, Harvest { day: 8, lamp_hours: 0 }) }
}

// A calendar on which the dates from each of these on have its kind.
fn calendar_of(changes: [(Int, Kind)]) -> Calendar {
  outlooks = List.filled_by(365, date => {
    outlook((changes.last_where(change => change.0 <= date) else panic("no kind for January 1")).1)
  })

  Calendar { outlooks }
}

fn spans(changes: [(Int, Kind)]) -> List<(Int, Int)> {
  calendar_of(changes).lines().map(line => (Int(line.first), Int(line.last)))
}

test "a line goes on past December 31, unless it's the whole year" {
  expect spans([(0, :sow)]) == [(0, 364)]
  expect spans([(0, :sow), (1, :risk(frost)), (364, :sow)]) == [(1, 363), (364, 0)]
  expect spans([(0, :sow), (40, :risk(frost)), (41, :sow)]) == [(40, 40), (41, 39)]
  expect spans([(0, :sow), (364, :risk(frost))]) == [(0, 363), (364, 364)]
}

test "neighbors don't share a line if their kind, their cause or their need for lamps differs" {
  (before, after) = each(
    (Kind.sow, Kind.sow_with_lamps),
    (Kind.risk(frost), Kind.avoid(frost)),
    (Kind.risk(frost), Kind.risk(Cause { ..frost, stage: "sprouting" })),
    (Kind.avoid(frost), Kind.avoid(Cause { ..frost, shortage: :killing_heat })),
  )
  expect spans([(0, before), (100, after)]) == [(0, 99), (100, 364)]
}

test "a line's worst date has the lowest share, and then the fewest trials" {
  var calendar = Calendar { outlooks: List.filled(365, outlook(:risk(frost), 9, 10)) }
  line = Line { first: 363, last: 2, kind: :risk(frost) }
  calendar.outlooks[3] = outlook(:avoid(frost), 0, 10)
  calendar.outlooks[364] = outlook(:risk(frost), 8, 9)
  calendar.outlooks[0] = outlook(:risk(frost), 8, 10)
  expect calendar.worst_date(line) == 0
  fewest = each(363, 2)
  calendar.outlooks[fewest] = outlook(:risk(frost), 4, 5)
  expect calendar.worst_date(line) == fewest
  expect calendar.harvests(line).size == 4 + 8 + 8 + 9 + 9
}

test "a crop is as good as its best date" {
  (best, verdict) = each(
    (Kind.sow, Verdict.suitable),
    (Kind.sow_with_lamps, Verdict.marginal),
    (Kind.risk(frost), Verdict.marginal),
    (Kind.avoid(frost), Verdict.unsuitable),
  )
  expect calendar_of([(0, :avoid(frost)), (364, best)]).verdict() == verdict
}

test "nothing is sown on February 29, but a crop that's growing meets its frost" {
  // The salad sprouts for three days, and this frost only kills it in the five that follow.
  var days = mild_days(366, from: "2024-01-01")
  days[59].low = -1
  days[59].high = 31
  lines = plan_year(Climate.new(days), salad(), 200).lines()
  expect lines.map(line => (month_day(line.first).day, month_day(line.last).day, line.kind))
    == [(22, 26, :avoid(frost)), (27, 21, :sow)]
  expect plan_year(Climate.new(days.first_items(365)), salad(), 200) fails LessThanAYear {}
}
