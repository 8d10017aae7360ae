// Everything that a report says, before it's put into words. The claims here join each label and
// crosswind to the wind that was solved for this ground and this forecast.
import ./drift { Drift }
import ./footprint { Part }
import ./forecast { Forecast, Speed }
import ./grid { Grid }
import ./lifts { LiftOutlook }
import ./places { Places }
import ./slopes { SlopeOutlook }
import ./terrain { Terrain }
import ./wind { Winds }

pub data Findings {
  winds: Winds,
  drifts: Grid<Drift>,
  slopes: List<SlopeOutlook>,
  lifts: List<LiftOutlook>,
}

spec fn speed_at(winds: Winds, forecast: Forecast, part: Part) -> F64 {
  drift.speed_at(winds, forecast.speed, part.cell.column, part.cell.row)
}

// What the forecaster may rely on, of a slope with these parts.
spec fn is_true_to(
  outlook: SlopeOutlook,
  parts: [Part],
  winds: Winds,
  forecast: Forecast,
  threshold: Speed,
) -> Bool {
  opaque

  // It's judged by at least one cell, and by the mountain's own wind in each.
  is_read = parts.size > 0 and outlook.patches.size == parts.size and every at, part in parts {
    winds.has(part.cell.column, part.cell.row)
      and identical(outlook.patches[at].drift.speed, speed_at(winds, forecast, part))
  }

  // It's unchanged if that wind is below the threshold in all of them.
  is_calm = every part in parts { speed_at(winds, forecast, part) < threshold }

  // If the wind reaches the threshold in one, snow that collects in any other isn't overlooked.
  is_collecting = any part in parts { speed_at(winds, forecast, part) >= threshold }
    and any patch in outlook.patches { patch.drift.change >= 0.5 }

  is_read and if outlook.label == :unchanged { not is_collecting } else { not is_calm }
}

proof fn follows_the_wind(
  outlook: SlopeOutlook,
  parts: [Part],
  winds: Winds,
  forecast: Forecast,
  drifts: Grid<Drift>,
  threshold: Speed,
) {
  require drift.has_speeds_of(drifts, winds, forecast.speed)
  require slopes.are_read_from(outlook.patches, parts, drifts)
  require outlook.label == slopes.label_of(outlook.patches, threshold)

  claim is_true_to(outlook, parts, winds, forecast, threshold)
}

pub fn of(ground: Terrain, places: Places, forecast: Forecast, threshold: Speed) -> Findings {
  claim if succeeds { identical(result.winds, wind.near_ground(ground, forecast)) }
  claim if succeeds {
    identical(result.drifts, drift.over(result.winds, forecast.speed, ground.cell_size, threshold))
  }

  claim if succeeds {
    identical(result.slopes, slopes.assess(places.slopes, ground, result.drifts, threshold))
  }

  claim if succeeds { result.slopes.size == places.slopes.size }
  claim if succeeds {
    every at, slope in places.slopes {
      is_true_to(result.slopes[at], footprint.of(slope, ground), result.winds, forecast, threshold)
    }
  }

  claim if succeeds {
    result.lifts.size == places.lifts.size and every at, lift in places.lifts {
      identical(result.lifts[at], lifts.assess(lift, ground, result.winds))
    }
  }

  winds = wind.near_ground(ground, forecast)
  drifts = drift.over(winds, forecast.speed, ground.cell_size, threshold)
  outlooks = slopes.assess(places.slopes, ground, drifts, threshold)
  prove every at, slope in places.slopes {
    is_true_to(outlooks[at], footprint.of(slope, ground), winds, forecast, threshold)
  } by {
    follows_the_wind(outlooks[at], footprint.of(slope, ground), winds, forecast, drifts, threshold)
  }

  crosswinds = places.lifts.map(lift => lifts.assess(lift, ground, winds))
  Findings { winds, drifts, slopes: outlooks, lifts: crosswinds }
}
