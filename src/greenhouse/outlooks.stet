// Weighs one date's trials, to say whether it's a date to sow on.
import ./crops { Crop }
import ./sowings { Cause, Sowing }
import ./units { Hours }

// The percentage of a date's trials that have to pass for it to be worth the risk.
pub type Odds = Int where 1 <= it <= 100

pub const default_odds: Odds = 80

// A date is `sow_with_lamps` if every trial passes, and some need lamps. Reports call `avoid`
// "not".
pub type Kind = sow | sow_with_lamps | risk(Cause) | avoid(Cause)

// A trial that passes. Its sowing day is day 1.
pub data Harvest { day: Int, lamp_hours: Hours }

// A date has a trial in each of `years`, and a harvest for each of those that passes.
pub data Outlook { kind: Kind, years: Size, harvests: List<Harvest> }
  where years > 0 and harvests.size <= years

pub spec fn passes(trials: [Sowing]) -> Int {
  trials.count(trial => trial.verdict() != :unsuitable)
}

// Takes a date's trials, oldest first, and the crop that was sown.
pub fn weigh(trials: [Sowing], crop: Crop, odds: Odds) -> Outlook {
  require trials.size > 0
  require every trial in trials { 1 <= trial.runs.size <= crop.stages.size }

  claim result.years == trials.size and result.harvests.size == passes(trials)

  // No bad year is averaged away, and no need for lamps is hidden.
  claim (result.kind == :sow) == every trial in trials { trial.verdict() == :suitable }
  claim (result.kind is :sow | :sow_with_lamps)
    == every trial in trials { trial.verdict() != :unsuitable }
  claim (result.kind is :avoid(_)) == (100 * passes(trials) < odds * trials.size)
  claim if result.kind is :risk(cause) | :avoid(cause) {
    is_commonest(cause, trials.filter_map(trial => trial.cause(crop)))
  }

  harvests = trials.filter_map(trial => harvest(trial))
  kind: Kind = match commonest(trials.filter_map(trial => trial.cause(crop))) {
    some(cause) if 100 * harvests.size >= odds * trials.size => :risk(cause)
    some(cause) => :avoid(cause)
    none if trials.any(trial => trial.verdict() == :marginal) => :sow_with_lamps
    none => :sow
  }

  Outlook { kind, years: trials.size, harvests }
}

fn harvest(trial: Sowing) -> Harvest? {
  Harvest { day: (try trial.harvest_day()) - trial.start + 1, lamp_hours: trial.lamp_hours() }
}

pub spec fn times(cause: Cause, causes: [Cause]) -> Int { causes.count(each => each == cause) }

// No other cause is commoner, and none that's as common was met later.
pub spec fn is_commonest(cause: Cause, causes: [Cause]) -> Bool {
  causes.has(cause) and every at, other in causes {
    times(other, causes) < times(cause, causes)
      or (times(other, causes) == times(cause, causes) and causes[at..].has(cause))
  }
}

fn commonest(causes: [Cause]) -> Cause? {
  claim if result is some(cause) { is_commonest(cause, causes) } else { causes.is_empty() }

  var counts = Map<Cause, Int>(), leader: Cause? = none, most = 0
  for at, cause in causes {
    invariant every other: Cause { (counts.get(other) else 0) == times(other, causes[..at]) }
    invariant every other: Cause { times(other, causes[..at]) <= most }
    invariant if leader is some(best) {
      is_commonest(best, causes[..at]) and most == times(best, causes[..at])
    } else {
      at == 0 and most == 0
    }

    edit count = counts.get_or_insert(cause, 0)
    count += 1

    // A cause that draws level takes the lead, so the latest wins a tie.
    if count >= most { (leader, most) = (cause, count) }
  }

  leader
}
