// What a storm has done to each cell, added up a period at a time.
import ./drift { Drift }
import ./grid { Grid }

pub data Total {
  drift: Drift,  // the top wind, the whole change and the slab
  weakest_wind: F64,
}

// No wind has blown yet, so the first is both the top one and the weakest.
pub const before_storm = Total {
  drift: Drift { speed: -F64.infinity(), change: 0.0, slab: 0.0 },
  weakest_wind: F64.infinity(),
}

pub fn Total.after(self, daily: Drift, days: F64) -> Total {
  change = daily.change * days
  Total {
    drift: Drift {
      speed: if daily.speed > @drift.speed { daily.speed } else { @drift.speed },
      change: @drift.change + change,

      // Once the slab is gone, the wind takes older snow, which a later gain doesn't have to repay.
      slab: max(@drift.slab + change, 0.0),
    },
    weakest_wind: min(@weakest_wind, daily.speed),
  }
}

// Each cell's top wind is the greater of its top wind before, and its wind now.
pub spec fn has_top_winds_of(totals: Grid<Total>, before: Grid<Total>, now: Grid<Drift>) -> Bool {
  totals.columns == before.columns == now.columns
    and totals.rows == before.rows == now.rows
    and every row in 0..now.rows {
      every column in 0..now.columns {
        (top, speed) = (before.at(column, row).drift.speed, now.at(column, row).speed)
        identical(totals.at(column, row).drift.speed, if speed > top { speed } else { top })
      }
    }
}

pub fn after(totals: Grid<Total>, drifts: Grid<Drift>, days: F64) -> Grid<Total> {
  require totals.columns == drifts.columns and totals.rows == drifts.rows

  claim has_top_winds_of(result, totals, drifts)

  grid.filled_by(totals.columns, totals.rows, (column, row) => {
    totals.at(column, row).after(drifts.at(column, row), days)
  })
}
