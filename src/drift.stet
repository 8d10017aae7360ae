// Where the wind takes snow from, and where it leaves it.
//
// Above a threshold, the wind can carry a load of snow that grows with the cube of its speed. The
// load travels with the wind, and takes some distance to catch up with what the wind can carry. So
// snow is picked up where the wind quickens, and dropped where it slows or its streams crowd
// together.
import vectors { Vec2, Vec3 }
import ./forecast { Speed }
import ./grid { Grid, Side }
import ./wind { Winds }

// Fresh, dry snow starts to drift in about this wind, in m/s.
pub const default_threshold = 5.0

// Lettau's law is load = factor × speed² × (speed - threshold), in kilograms a second across each
// meter. This factor gives about 0.1 at 15 m/s, as Tabler's field measurements do.
const load_factor = 5e-5

// The distance in which a load gets most of the way to what the wind can carry, in meters.
const settling_distance = 50.0

// Turns kilograms a second on a square meter into centimeters a day of drifts that weigh 300 kg/m³.
const to_depth_per_day = 86_400.0 * 100.0 / 300.0

// In m/s. Rounding moves the wind over level ground by far less than this, on any real grid.
const noise = 5e-7

// How fast one wind changes the snow on a cell, for as long as it blows.
pub data Rate {
  speed: F64,       // of the wind, in m/s
  cm_per_day: F64,  // positive where snow collects
}

pub fn weakest_wind(rates: Grid<Rate>) -> F64 {
  rates.cells.min_by(rate => rate.speed)?.speed else panic("a grid has a cell")
}

// What one cell's wind does to snow.
data Carrier { heading: Vec2<F64>, capacity: F64 }

fn Carrier.new(wind: Vec3<F64>, threshold: Speed) -> Carrier {
  speed = wind.length()
  capacity = if speed > threshold { load_factor * speed * speed * (speed - threshold) } else { 0.0 }
  Carrier { heading: wind.xy().normalize_or_zero(), capacity }
}

// The speed of the wind over a cell. Within half a millionth of a m/s of the forecast, it's that.
pub spec fn speed_at(winds: Winds, forecast_speed: Speed, column: Int, row: Int) -> F64 {
  opaque

  if not winds.has(column, row) { return F64.nan() }
  speed = winds.at(column, row).length()
  if (speed - forecast_speed).abs() < 5e-7 { forecast_speed } else { speed }
}

// Each cell has the speed of its own wind.
pub spec fn has_speeds_of(rates: Grid<Rate>, winds: Winds, forecast_speed: Speed) -> Bool {
  rates.columns == winds.columns and rates.rows == winds.rows and every row in 0..winds.rows {
    every column in 0..winds.columns {
      identical(rates.at(column, row).speed, speed_at(winds, forecast_speed, column, row))
    }
  }
}

pub fn over(winds: Winds, forecast_speed: Speed, cell_size: F64, threshold: Speed) -> Grid<Rate> {
  claim has_speeds_of(result, winds, forecast_speed)

  carriers = winds.map(each => Carrier(each, threshold))
  loads = steady_loads(carriers, cell_size / settling_distance)
  grid.filled_by(winds.columns, winds.rows, (column, row) => {
    excess = loads.at(column, row) - carriers.at(column, row).capacity
    speed = winds.at(column, row).length()
    Rate {
      // A wind that the ground has left alone gets the forecast's very number, so that the solver's
      // noise can't decide a tie with the threshold.
      speed: if (speed - forecast_speed).abs() < noise { forecast_speed } else { speed },
      cm_per_day: excess / settling_distance * to_depth_per_day,
    }
  })
}

// Sweeps the grid from each corner in turn, so that every stream is followed downwind by some
// sweep. The loads rise from zero toward a limit, so the sweeps come to an end.
fn steady_loads(carriers: Grid<Carrier>, catch_up: F64) -> Grid<F64> {
  var loads = carriers.map(_ => 0.0)
  loop {
    var is_steady = true
    for (eastward, northward) in [(true, true), (false, true), (false, false), (true, false)] {
      for y in 0..loads.rows {
        for x in 0..loads.columns {
          column = if eastward { x } else { loads.columns - 1 - x }
          row = if northward { y } else { loads.rows - 1 - y }
          load = balanced_load(carriers, loads, column, row, catch_up)
          if load - loads.at(column, row) > 1e-12 * (1.0 + load) { is_steady = false }
          loads.set(column, row, load)
        }
      }
    }

    if is_steady { return loads }
  }
}

// Returns the load at which the snow that leaves a cell is what arrives, plus what's picked up
// there.
fn balanced_load(
  carriers: Grid<Carrier>,
  loads: Grid<F64>,
  column: Int,
  row: Int,
  catch_up: F64,
) -> F64 {
  own = carriers.at(column, row)
  var arriving = 0.0
  for side in Side.all {
    (x, y) = (column + side.column_step, row + side.row_step)

    // Air from beyond the grid has the edge's wind, and brings a full load.
    (heading, load) = if loads.has(x, y) {
      (carriers.at(x, y).heading, loads.at(x, y))
    } else {
      (own.heading, own.capacity)
    }

    arriving += load * max(-heading.dot(side.direction()), 0.0)
  }

  (arriving + catch_up * own.capacity) / (own.heading.x.abs() + own.heading.y.abs() + catch_up)
}
