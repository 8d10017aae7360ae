// Why a storm's labels and crosswinds follow the winds that its periods give alone.
part of storm_findings

// One of the storm's first `count` periods reaches the threshold over this cell.
spec fn has_reached(
  storm: Storm,
  count: Int,
  ground: Terrain,
  threshold: Speed,
  column: Int,
  row: Int,
) -> Bool {
  opaque

  any at, period in storm.periods {
    at < count and reaches(period, ground, threshold, column, row)
  }
}

// The top winds so far reach the threshold in just those cells.
spec fn has_top_winds(
  sums: Grid<Total>,
  storm: Storm,
  count: Int,
  ground: Terrain,
  threshold: Speed,
) -> Bool {
  opaque

  every row in 0..sums.rows {
    every column in 0..sums.columns {
      top = sums.at(column, row).top_wind
      not top.is_nan()
        and (top >= threshold) == has_reached(storm, count, ground, threshold, column, row)
    }
  }
}

// Each of the first `count` periods has each lift's outlook, in the wind that it gives alone.
spec fn has_crosswinds(
  crosswinds: [List<LiftOutlook>],
  storm: Storm,
  count: Int,
  ground: Terrain,
  lift_lines: [Place],
) -> Bool {
  crosswinds.size == count <= storm.periods.size and every done, outlooks in crosswinds {
    wind.alone(ground, storm.periods[done].forecast) returns winds
      and outlooks.size == lift_lines.size
      and every at, lift in lift_lines {
        identical(outlooks[at], lifts.assess(lift, ground, winds))
      }
  }
}

// In a steady storm, each pattern that's kept was solved once, and fits every period of its slot.
spec fn solves_each_once(solved: Patterns, storm: Storm) -> Bool {
  not is_steady(storm)
    or (solver.solve.calls.size == solved.kept.size and every slot, pattern in solved.kept {
      every each in storm.periods {
        if (each.forecast.speed == 0.0) == slot.is_calm {
          identical(each.forecast.from, pattern.from)
        }
      }
    })
}

proof fn keeps_top_winds(
  before: Grid<Total>,
  winds: Winds,
  rates: Grid<Rate>,
  sums: Grid<Total>,
  storm: Storm,
  now: Size,
  ground: Terrain,
  threshold: Speed,
) {
  require now < storm.periods.size and has_top_winds(before, storm, now, ground, threshold)
  require totals.has_top_winds_of(sums, before, rates)
  require wind.are_from(winds, ground, storm.periods[now].forecast)
  require drift.has_speeds_of(rates, winds, storm.periods[now].forecast.speed)

  claim has_top_winds(sums, storm, now + 1, ground, threshold)
}

proof fn follows_the_winds(
  outlook: SlopeOutlook,
  parts: [Part],
  sums: Grid<Total>,
  storm: Storm,
  ground: Terrain,
  threshold: Speed,
  deep_slab: DeepSlab?,
) {
  require has_top_winds(sums, storm, storm.periods.size, ground, threshold)
  require slopes.are_read_from(outlook.patches, parts, sums)
  require outlook.label == slopes.label_of(outlook.patches, threshold, deep_slab)

  claim is_true_to(outlook, parts, storm, ground, threshold)

  prove every at, part in parts {
    (outlook.patches[at].total.top_wind >= threshold)
      == has_reached(storm, storm.periods.size, ground, threshold, part.cell.column, part.cell.row)
  }
}

proof fn all_follow_the_winds(
  outlooks: [SlopeOutlook],
  outlines: [Place],
  sums: Grid<Total>,
  storm: Storm,
  ground: Terrain,
  threshold: Speed,
  deep_slab: DeepSlab?,
) {
  require has_top_winds(sums, storm, storm.periods.size, ground, threshold)
  require identical(outlooks, slopes.assess(outlines, ground, sums, threshold, deep_slab))

  claim every at, slope in outlines {
    is_true_to(outlooks[at], footprint.of_slope(slope, ground), storm, ground, threshold)
  } by {
    follows_the_winds(
      outlooks[at],
      footprint.of_slope(slope, ground),
      sums,
      storm,
      ground,
      threshold,
      deep_slab,
    )
  }
}
