// Everything that a storm's report says, before it's put into words.
import ./drift { Drift }
import ./footprint
import ./forecast { Speed }
import ./grid { Grid }
import ./holds { LiftInStorm }
import ./lifts { LiftOutlook }
import ./places { Place, Places }
import ./slopes { SlopeOutlook }
import ./storm { Storm }
import ./terrain { Terrain }
import ./totals { Total }
import ./wind { Winds }

pub data Aftermath {
  drifts: Grid<Drift>,
  weakest_wind: F64,
  slopes: List<SlopeOutlook>,
  slabs: List<F64>,  // the deepest on each slope
  lifts: List<LiftInStorm>,
  peak_winds: Winds,  // those of the storm's peak
}

pub fn of(ground: Terrain, places: Places, storm: Storm, threshold: Speed) -> Aftermath {
  // A period's grids are dropped once they're added, so a longer storm needs no more of them.
  var sums = ground.heights.map(_ => totals.before_storm)
  var crosswinds = List<List<LiftOutlook>>()  // by period, and then by lift
  var peak_winds: Winds? = none
  peak = storm.peak()
  for period in storm.periods {
    winds = wind.near_ground(ground, period.forecast)
    daily = drift.over(winds, period.forecast.speed, ground.cell_size, threshold)
    sums = totals.after(sums, daily, period.days())
    crosswinds.push(places.lifts.map(lift => lifts.assess(lift, ground, winds)))
    if period.start == peak.start { peak_winds = winds }
  }

  drifts = sums.map(total => total.drift)
  Aftermath {
    drifts,
    weakest_wind: sums.cells.map(total => total.weakest_wind).min() else panic("a grid has a cell"),
    slopes: slopes.assess(places.slopes, ground, drifts, threshold),
    slabs: places.slopes.map(slope => deepest_slab(slope, ground, sums)),
    lifts: List.filled_by(places.lifts.size, at => {
      holds.assess(storm, crosswinds.map(outlooks => outlooks[at]), places.limits.get(at))
    }),
    peak_winds: peak_winds else panic("the peak is one of the periods"),
  }
}

fn deepest_slab(slope: Place, ground: Terrain, sums: Grid<Total>) -> F64 {
  slabs = footprint.of(slope, ground).map(part => sums.at(part.cell.column, part.cell.row).slab)
  slabs.max() else panic("a slope has a cell")
}
