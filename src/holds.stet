// What a storm means for a lift: its worst period, and when it has to stop.
import ./lifts { LiftOutlook }
import ./places { Limit }
import ./storm { Storm }

pub data Hold { start: Moment, end: Moment }

pub spec fn is_held_at(holds: [Hold], moment: Moment) -> Bool {
  any hold in holds { hold.start <= moment < hold.end }
}

// The holds are in time order, with a break after each, and none is outside the storm.
pub spec fn are_apart(holds: [Hold], storm: Storm) -> Bool {
  every hold in holds { storm.start() <= hold.start < hold.end <= storm.end() }
    and every at in 1..holds.size { holds[at - 1].end < holds[at].start }
}

// `when` is the start of the worst period. A lift with no limit has no holds.
pub data LiftInStorm { worst: LiftOutlook, when: Moment, holds: List<Hold> }

// `outlooks` has the lift's outlook in each period.
pub fn assess(storm: Storm, outlooks: [LiftOutlook], limit: Limit?) -> LiftInStorm {
  require outlooks.size == storm.periods.size

  claim are_apart(result.holds, storm)
  claim every at, period in storm.periods {
    every moment: Moment {
      if period.covers(moment) {
        is_held_at(result.holds, moment)
          == (limit is some(speed) and outlooks[at].strongest.as_printed() >= speed)
      }
    }
  }

  // The row is that of a period which none beats, and no earlier one equals.
  claim any at, period in storm.periods {
    result.when == period.start
      and identical(result.worst, outlooks[at])
      and every other, outlook in outlooks {
        (printed, worst) = (outlook.strongest.as_printed(), result.worst.strongest.as_printed())
        printed < worst or (printed == worst and other >= at)
      }
  }

  // Of several that are equal, this finds the first.
  worst = outlooks.find_max_by(outlook => outlook.strongest.as_printed())
    else panic("a storm has a period")
  is_held = outlooks.map(outlook => limit is some(speed) and outlook.strongest.puts_on_hold(speed))
  LiftInStorm {
    worst: outlooks[worst],
    when: storm.periods[worst].start,
    holds: joined(storm, is_held),
  }
}

// Returns a hold for each run of periods that are on hold.
fn joined(storm: Storm, is_held: [Bool]) -> List<Hold> {
  require is_held.size == storm.periods.size

  claim are_apart(result, storm)
  claim every at, period in storm.periods {
    every moment: Moment {
      if period.covers(moment) { is_held_at(result, moment) == is_held[at] }
    }
  }

  var holds = List<Hold>()
  for at, period in storm.periods {
    invariant if at > 0 {
      is_held[at - 1] == (holds.size > 0 and holds[holds.size - 1].end == storm.periods[at - 1].end)
    }

    if not is_held[at] { continue }
    if at > 0 and is_held[at - 1] {
      holds[holds.size - 1].end = period.end
    } else {
      holds.push(Hold { start: period.start, end: period.end })
    }
  }

  holds
}
