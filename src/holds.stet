// What a storm means for a lift: its worst period, and when it has to stop.
import ./lifts { LiftOutlook }
import ./places { Limit }
import ./storm { Storm }

pub data Hold { start: Moment, end: Moment }

// `when` is the start of the worst period. A lift with no limit has no holds.
pub data LiftInStorm { worst: LiftOutlook, when: Moment, holds: List<Hold> }

// `outlooks` has the lift's outlook in each period.
pub fn assess(storm: Storm, outlooks: [LiftOutlook], limit: Limit?) -> LiftInStorm {
  require outlooks.size == storm.periods.size

  // Of several that are equal, this finds the first.
  worst = outlooks.find_max_by(outlook => outlook.strongest.as_printed())
    else panic("a storm has a period")
  is_held = outlooks.map(outlook => limit is some(speed) and outlook.strongest.puts_on_hold(speed))
  LiftInStorm {
    worst: outlooks[worst],
    when: storm.periods[worst].start,
    holds: joined(storm, is_held),
  }
}

// Returns a hold for each run of periods that are on hold.
fn joined(storm: Storm, is_held: [Bool]) -> List<Hold> {
  require is_held.size == storm.periods.size

  var holds = List<Hold>()
  for at, period in storm.periods {
    if not is_held[at] { continue }
    if at > 0 and is_held[at - 1] {
      holds[holds.size - 1].end = period.end
    } else {
      holds.push(Hold { start: period.start, end: period.end })
    }
  }

  holds
}
