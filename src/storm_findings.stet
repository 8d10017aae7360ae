// Everything that a storm's report says, before it's put into words. wind_findings.stet does the
// same for one wind.
part proofs/storm_findings

import ./drift { Rate }
import ./footprint { Part }
import ./forecast { Speed }
import ./grid { Grid }
import ./holds { LiftInStorm }
import ./lifts { LiftOutlook }
import ./patterns { Patterns }
import ./places { Place, Places }
import ./slopes { SlopeOutlook }
import ./solver
import ./storm { Period, Storm }
import ./terrain { Terrain }
import ./totals { DeepSlab, Total }
import ./wind { Winds }

pub data StormFindings {
  totals: Grid<Total>,
  weakest_wind: F64,
  slopes: List<SlopeOutlook>,
  lifts: List<LiftInStorm>,
  peak_winds: Winds,  // those of the storm's peak
}

// Over this cell, the wind that the period gives alone reaches the threshold.
spec fn reaches(period: Period, ground: Terrain, threshold: Speed, column: Int, row: Int) -> Bool {
  opaque

  wind.alone(ground, period.forecast) returns winds
    and drift.speed_at(winds, period.forecast.speed, column, row) >= threshold
}

// A slope with these parts is unchanged when the wind nowhere on it reaches the threshold, in any
// period. If it does, snow that collects on any of the slope isn't overlooked.
spec fn is_true_to(
  outlook: SlopeOutlook,
  parts: [Part],
  storm: Storm,
  ground: Terrain,
  threshold: Speed,
) -> Bool {
  opaque

  is_windy = any part in parts {
    any period in storm.periods {
      reaches(period, ground, threshold, part.cell.column, part.cell.row)
    }
  }

  is_gaining = any patch in outlook.patches { patch.total.change >= 0.5 }
  if outlook.label == :unchanged { not (is_windy and is_gaining) } else { is_windy }
}

// All of the storm's winds come from one direction. Its calms have one too, which may be another.
spec fn is_steady(storm: Storm) -> Bool {
  every a in storm.periods {
    every b in storm.periods {
      if (a.forecast.speed == 0.0) == (b.forecast.speed == 0.0) {
        identical(a.forecast.from, b.forecast.from)
      }
    }
  }
}

pub fn of(
  ground: Terrain,
  places: Places,
  storm: Storm,
  threshold: Speed,
  deep_slab: DeepSlab? = none,
) -> StormFindings {
  claim if succeeds {
    result.slopes.size == places.slopes.size and result.lifts.size == places.lifts.size
  }

  claim if succeeds {
    identical(
      result.slopes,
      slopes.assess(places.slopes, ground, result.totals, threshold, deep_slab),
    )
  }

  claim if succeeds {
    every at, slope in places.slopes {
      is_true_to(result.slopes[at], footprint.of_slope(slope, ground), storm, ground, threshold)
    }
  }

  // A lift's holds cover exactly the periods whose wind, run alone, puts it on hold.
  claim if succeeds {
    every at, lift in places.lifts {
      holds.are_apart(result.lifts[at].holds, storm) and every period in storm.periods {
        outlook = lifts.assess(lift, ground, wind.alone(ground, period.forecast))
        every moment: Moment {
          if period.covers(moment) {
            holds.is_held_at(result.lifts[at].holds, moment)
              == (places.limits.get(at) is some(limit) and outlook.strongest.puts_on_hold(limit))
          }
        }
      }
    }
  }

  // No period, run alone, prints a stronger crosswind than the lift's row does.
  claim if succeeds {
    every at, lift in places.lifts {
      every period in storm.periods {
        outlook = lifts.assess(lift, ground, wind.alone(ground, period.forecast))
        outlook.strongest.as_printed() <= result.lifts[at].worst.strongest.as_printed()
      }
    }
  }

  // Solving is what takes the time. However long a steady storm is, each of the four stabilities is
  // solved at most once for its winds, and once for its calms.
  claim if is_steady(storm) { solver.solve.calls.size <= 8 }

  Gathered { sums, weakest_wind, crosswinds, peak_winds } =
    take gather(ground, places.lifts, storm, threshold)
  outlooks = slopes.assess(places.slopes, ground, sums, threshold, deep_slab)
  proof all_follow_the_winds(outlooks, places.slopes, sums, storm, ground, threshold, deep_slab)
  StormFindings {
    totals: sums,
    weakest_wind,
    slopes: outlooks,
    lifts: List.filled_by(places.lifts.size, at => {
      holds.assess(storm, crosswinds.map(each => each[at]), places.limits.get(at))
    }),
    peak_winds,
  }
}

// All that's kept of a storm's periods. Their own grids are dropped once they're added, so a longer
// storm needs no more of them.
data Gathered {
  sums: Grid<Total>,
  weakest_wind: F64,
  crosswinds: List<List<LiftOutlook>>,  // by period, and then by lift
  peak_winds: Winds,
}

// Runs each period's wind in turn. proofs/storm_findings.stet has the terms that the claims use.
fn gather(ground: Terrain, lift_lines: [Place], storm: Storm, threshold: Speed) -> Gathered {
  claim if succeeds {
    has_top_winds(result.sums, storm, storm.periods.size, ground, threshold)
  }

  claim if succeeds {
    has_crosswinds(result.crosswinds, storm, storm.periods.size, ground, lift_lines)
  }

  claim if is_steady(storm) { solver.solve.calls.size <= 8 }

  var sums = ground.heights.map(_ => totals.before_storm), weakest_wind = F64.infinity()
  var crosswinds = List<List<LiftOutlook>>(), peak_winds: Winds? = none, solved = Patterns()
  peak = storm.peak()
  for now, period in storm.periods {
    // Each period so far has had the wind that it gives alone, over the cells and on the lifts.
    invariant has_top_winds(sums, storm, now, ground, threshold)
    invariant has_crosswinds(crosswinds, storm, now, ground, lift_lines)
    invariant solved.are_over(ground) and solves_each_once(solved, storm)

    proof patterns.are_few(solved)
    winds = solved.near_ground(ground, period.forecast)
    rates = drift.over(winds, period.forecast.speed, ground.cell_size, threshold)
    spec before = sums
    sums = totals.after(sums, rates, period.days())
    proof keeps_top_winds(before, winds, rates, sums, storm, now, ground, threshold)
    weakest_wind = min(weakest_wind, drift.weakest_wind(rates))
    crosswinds.push(lift_lines.map(lift => lifts.assess(lift, ground, winds)))
    if period.start == peak.start { peak_winds = winds }
  }

  Gathered {
    sums,
    weakest_wind,
    crosswinds,
    peak_winds: peak_winds else panic("the peak is one of the periods"),
  }
}
