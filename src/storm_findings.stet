// Everything that a storm's report says, before it's put into words. wind_findings.stet does the
// same for one wind.
part proofs/storm_findings

import ./drift { Rate }
import ./footprint { Part }
import ./forecast { Forecast, Speed }
import ./grid { Grid }
import ./holds { LiftInStorm }
import ./lifts { LiftOutlook }
import ./patterns { Patterns }
import ./places { Places }
import ./slopes { SlopeOutlook }
import ./solver
import ./storm { Period, Storm }
import ./terrain { Terrain }
import ./totals { DeepSlab, Total }
import ./wind { Winds }

pub data StormFindings {
  totals: Grid<Total>,
  weakest_wind: F64,
  slopes: List<SlopeOutlook>,
  lifts: List<LiftInStorm>,
  peak_winds: Winds,  // those of the storm's peak
}

// Over this cell, the wind that the period gives alone reaches the threshold.
spec fn reaches(period: Period, ground: Terrain, threshold: Speed, column: Int, row: Int) -> Bool {
  opaque

  Forecast { speed, from, stability } = period.forecast
  wind.pattern(ground, from, stability) returns unit
    and drift.speed_at(wind.at_speed(unit, speed), speed, column, row) >= threshold
}

// A slope with these parts is unchanged when the wind nowhere on it reaches the threshold, in any
// period. If it does, snow that collects on any of the slope isn't overlooked.
spec fn is_true_to(
  outlook: SlopeOutlook,
  parts: [Part],
  storm: Storm,
  ground: Terrain,
  threshold: Speed,
) -> Bool {
  opaque

  is_windy = any part in parts {
    any period in storm.periods {
      reaches(period, ground, threshold, part.cell.column, part.cell.row)
    }
  }

  is_gaining = any patch in outlook.patches { patch.total.change >= 0.5 }
  if outlook.label == :unchanged { not (is_windy and is_gaining) } else { is_windy }
}

// All of the storm's winds come from one direction. Its calms have one too, which may be another.
spec fn is_steady(storm: Storm) -> Bool {
  every a in storm.periods {
    every b in storm.periods {
      if (a.forecast.speed == 0.0) == (b.forecast.speed == 0.0) {
        identical(a.forecast.from, b.forecast.from)
      }
    }
  }
}

pub fn of(
  ground: Terrain,
  places: Places,
  storm: Storm,
  threshold: Speed,
  deep_slab: DeepSlab? = none,
) -> StormFindings {
  claim if succeeds {
    result.slopes.size == places.slopes.size and result.lifts.size == places.lifts.size
  }

  claim if succeeds {
    identical(
      result.slopes,
      slopes.assess(places.slopes, ground, result.totals, threshold, deep_slab),
    )
  }

  claim if succeeds {
    every at, slope in places.slopes {
      is_true_to(result.slopes[at], footprint.of(slope, ground), storm, ground, threshold)
    }
  }

  // A lift's holds cover exactly the periods whose wind, run alone, puts it on hold.
  claim if succeeds {
    every at, lift in places.lifts {
      holds.are_apart(result.lifts[at].holds, storm) and every period in storm.periods {
        Forecast { speed, from, stability } = period.forecast
        unit = wind.pattern(ground, from, stability)
        alone = lifts.assess(lift, ground, wind.at_speed(unit, speed))
        every moment: Moment {
          if period.covers(moment) {
            holds.is_held_at(result.lifts[at].holds, moment)
              == (places.limits.get(at) is some(limit) and alone.strongest.puts_on_hold(limit))
          }
        }
      }
    }
  }

  // No period, run alone, prints a stronger crosswind than the lift's row does.
  claim if succeeds {
    every at, lift in places.lifts {
      every period in storm.periods {
        Forecast { speed, from, stability } = period.forecast
        unit = wind.pattern(ground, from, stability)
        alone = lifts.assess(lift, ground, wind.at_speed(unit, speed))
        alone.strongest.as_printed() <= result.lifts[at].worst.strongest.as_printed()
      }
    }
  }

  // Solving is what takes the time. However long a steady storm is, each of the four stabilities is
  // solved at most once for its winds, and once for its calms.
  claim if is_steady(storm) { solver.solve.calls.size <= 8 }

  // A period's grids are dropped once they're added, so a longer storm needs no more of them.
  var sums = ground.heights.map(_ => totals.before_storm)
  var weakest_wind = F64.infinity()
  var crosswinds = List<List<LiftOutlook>>()  // by period, and then by lift
  var peak_winds: Winds? = none
  var solved = Patterns()
  peak = storm.peak()
  for now, period in storm.periods {
    invariant sums.columns == ground.heights.columns and sums.rows == ground.heights.rows
    invariant crosswinds.size == now
    invariant solved.are_over(ground)
    invariant if is_steady(storm) {
      solver.solve.calls.size == solved.kept.size and every slot, pattern in solved.kept {
        every each in storm.periods {
          if (each.forecast.speed == 0.0) == slot.is_calm {
            identical(each.forecast.from, pattern.from)
          }
        }
      }
    }

    invariant every done, outlooks in crosswinds {
      forecast = storm.periods[done].forecast
      wind.pattern(ground, forecast.from, forecast.stability) returns unit
        and outlooks.size == places.lifts.size
        and every at, lift in places.lifts {
          identical(outlooks[at], lifts.assess(lift, ground, wind.at_speed(unit, forecast.speed)))
        }
    }

    invariant has_top_winds(sums, storm, now, ground, threshold)

    proof patterns.are_few(solved)
    winds = solved.near_ground(ground, period.forecast)
    rates = drift.over(winds, period.forecast.speed, ground.cell_size, threshold)
    spec before = sums
    sums = totals.after(sums, rates, period.days())
    proof keeps_top_winds(before, winds, rates, sums, storm, now, ground, threshold)
    weakest_wind = min(weakest_wind, drift.weakest_wind(rates))
    crosswinds.push(places.lifts.map(lift => lifts.assess(lift, ground, winds)))
    if period.start == peak.start { peak_winds = winds }
  }

  outlooks = slopes.assess(places.slopes, ground, sums, threshold, deep_slab)
  prove every at, slope in places.slopes {
    is_true_to(outlooks[at], footprint.of(slope, ground), storm, ground, threshold)
  } by {
    follows_the_winds(
      outlooks[at],
      footprint.of(slope, ground),
      sums,
      storm,
      ground,
      threshold,
      deep_slab,
    )
  }

  StormFindings {
    totals: sums,
    weakest_wind,
    slopes: outlooks,
    lifts: List.filled_by(places.lifts.size, at => {
      holds.assess(storm, crosswinds.map(each => each[at]), places.limits.get(at))
    }),
    peak_winds: peak_winds else panic("the peak is one of the periods"),
  }
}
