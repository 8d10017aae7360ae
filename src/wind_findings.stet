// Everything that one wind's report says, before it's put into words. storm_findings.stet does the
// same for a storm. The claims here join each label and crosswind to the wind that was solved for
// this ground and this forecast.
import ./drift { Rate }
import ./footprint { Part }
import ./forecast { Forecast, Speed }
import ./grid { Grid }
import ./lifts { LiftOutlook }
import ./places { Places }
import ./slopes { SlopeOutlook }
import ./terrain { Terrain }
import ./totals { Total }
import ./wind { Winds }

pub data WindFindings {
  winds: Winds,
  weakest_wind: F64,
  totals: Grid<Total>,  // after one day
  slopes: List<SlopeOutlook>,
  lifts: List<LiftOutlook>,
}

spec fn speed_at(winds: Winds, forecast: Forecast, part: Part) -> F64 {
  drift.speed_at(winds, forecast.speed, part.cell.column, part.cell.row)
}

// What the forecaster may rely on, of a slope with these parts.
spec fn is_true_to(
  outlook: SlopeOutlook,
  parts: [Part],
  winds: Winds,
  forecast: Forecast,
  threshold: Speed,
) -> Bool {
  opaque

  // It's judged by at least one cell, and by the mountain's own wind in each.
  is_read = parts.size > 0 and outlook.patches.size == parts.size and every at, part in parts {
    winds.has(part.cell.column, part.cell.row)
      and identical(outlook.patches[at].total.top_wind, speed_at(winds, forecast, part))
  }

  // It's unchanged if that wind is below the threshold in all of them.
  is_calm = every part in parts { speed_at(winds, forecast, part) < threshold }

  // If the wind reaches the threshold in one, snow that collects in any other isn't overlooked.
  is_collecting = any part in parts { speed_at(winds, forecast, part) >= threshold }
    and any patch in outlook.patches { patch.total.change >= 0.5 }

  is_read and if outlook.label == :unchanged { not is_collecting } else { not is_calm }
}

proof fn follows_the_wind(
  outlook: SlopeOutlook,
  parts: [Part],
  winds: Winds,
  forecast: Forecast,
  rates: Grid<Rate>,
  daily: Grid<Total>,
  threshold: Speed,
) {
  require drift.has_speeds_of(rates, winds, forecast.speed)
  require daily.columns == rates.columns and daily.rows == rates.rows
  require every at, rate in rates.cells { identical(daily.cells[at].top_wind, rate.speed) }
  require slopes.are_read_from(outlook.patches, parts, daily)
  require outlook.label == slopes.label_of(outlook.patches, threshold)

  claim is_true_to(outlook, parts, winds, forecast, threshold)
}

pub fn of(ground: Terrain, places: Places, forecast: Forecast, threshold: Speed) -> WindFindings {
  claim if succeeds { identical(result.winds, wind.near_ground(ground, forecast)) }
  claim if succeeds {
    identical(
      result.totals,
      totals.after_one_day(drift.over(result.winds, forecast.speed, ground.cell_size, threshold)),
    )
  }

  claim if succeeds {
    identical(result.slopes, slopes.assess(places.slopes, ground, result.totals, threshold))
  }

  claim if succeeds { result.slopes.size == places.slopes.size }
  claim if succeeds {
    every at, slope in places.slopes {
      is_true_to(
        result.slopes[at],
        footprint.of_slope(slope, ground),
        result.winds,
        forecast,
        threshold,
      )
    }
  }

  claim if succeeds {
    result.lifts.size == places.lifts.size and every at, lift in places.lifts {
      identical(result.lifts[at], lifts.assess(lift, ground, result.winds))
    }
  }

  winds = wind.near_ground(ground, forecast)
  rates = drift.over(winds, forecast.speed, ground.cell_size, threshold)
  daily = totals.after_one_day(rates)
  outlooks = slopes.assess(places.slopes, ground, daily, threshold)
  prove every at, slope in places.slopes {
    is_true_to(outlooks[at], footprint.of_slope(slope, ground), winds, forecast, threshold)
  } by {
    follows_the_wind(
      outlooks[at],
      footprint.of_slope(slope, ground),
      winds,
      forecast,
      rates,
      daily,
      threshold,
    )
  }

  crosswinds = places.lifts.map(lift => lifts.assess(lift, ground, winds))
  WindFindings {
    winds,
    weakest_wind: drift.weakest_wind(rates),
    totals: daily,
    slopes: outlooks,
    lifts: crosswinds,
  }
}
