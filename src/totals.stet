// What the wind has done to each cell after some time, which is what the slopes are judged by.
// A storm is judged at its end. One wind is judged after one day, so its depths print as cm/day.
import ./drift { Rate }
import ./grid { Grid }

pub data Total {
  top_wind: F64,  // in m/s
  change: F64,    // in centimeters, and positive where snow has collected
  slab: F64,      // the centimeters of fresh snow that are left at the end
}

// A smaller depth than this many centimeters doesn't count as a gain or a loss, or print as a slab.
pub const noticeable = 0.5

// The slab that the forecaster counts as deep, in centimeters.
pub type DeepSlab = F64 where 0.5 <= it <= 1000.0, "has to be from 0.5 to 1000 cm"

pub fn Total.gains(self) -> Bool { @change >= noticeable }
pub fn Total.loses(self) -> Bool { @change <= -noticeable }
pub fn Total.has_slab(self, deep: DeepSlab) -> Bool { @slab >= deep }

pub fn of_one_day(rate: Rate) -> Total {
  Total { top_wind: rate.speed, change: rate.cm_per_day, slab: max(rate.cm_per_day, 0.0) }
}

// Returns the totals that one wind is judged by.
pub fn after_one_day(rates: Grid<Rate>) -> Grid<Total> {
  claim result.columns == rates.columns and result.rows == rates.rows
  claim every at, rate in rates.cells {
    identical(result.cells[at].top_wind, rate.speed)
      and identical(result.cells[at].change, rate.cm_per_day)
  }

  rates.map(rate => of_one_day(rate))
}

// No wind has blown yet, so the first will be the top one.
pub const before_storm = Total { top_wind: -F64.infinity(), change: 0.0, slab: 0.0 }

pub fn Total.after(self, rate: Rate, days: F64) -> Total {
  change = rate.cm_per_day * days
  Total {
    top_wind: if rate.speed > @top_wind { rate.speed } else { @top_wind },
    change: @change + change,

    // Once the slab is gone, the wind takes older snow, which a later gain doesn't have to repay.
    slab: max(@slab + change, 0.0),
  }
}

// Each cell's top wind is the greater of its top wind before, and its wind now.
pub spec fn has_top_winds_of(totals: Grid<Total>, before: Grid<Total>, now: Grid<Rate>) -> Bool {
  totals.columns == before.columns == now.columns
    and totals.rows == before.rows == now.rows
    and every row in 0..now.rows {
      every column in 0..now.columns {
        (top, speed) = (before.at(column, row).top_wind, now.at(column, row).speed)
        identical(totals.at(column, row).top_wind, if speed > top { speed } else { top })
      }
    }
}

pub fn after(totals: Grid<Total>, rates: Grid<Rate>, days: F64) -> Grid<Total> {
  require totals.columns == rates.columns and totals.rows == rates.rows

  claim has_top_winds_of(result, totals, rates)

  grid.filled_by(totals.columns, totals.rows, (column, row) => {
    totals.at(column, row).after(rates.at(column, row), days)
  })
}
