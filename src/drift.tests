import math
import vectors { vec3 }
import ./forecast { Forecast }
import ./samples

test "an even wind carries snow past, and changes nothing" {
  blowing =
    each(vec3(20.0, 0.0, 0.0), vec3(-9.0, 14.0, 0.0), vec3(-3.0, -30.0, 5.0), vec3(0.0, 0.0, 0.0))
  for cell in over(grid.filled_by(5, 4, (_, _) => blowing), blowing.length(), 10.0, 5.0).cells {
    expect cell.cm_per_day.abs() < 1e-6
  }
}

test "a load is dropped over some distance behind a shelter" {
  winds = grid.filled_by(4, 1, (column, _) => vec3(if column == 0 { 15.0 } else { 2.0 }, 0.0, 0.0))

  // The load is 0.1125 kg/m/s, which would lay 64.8 cm a day on 50 m. Each cell takes half of it.
  for at, change in [0.0, 32.4, 16.2, 8.1] {
    expect (over(winds, 15.0, 50.0, 5.0).cells[at].cm_per_day - change).abs() < 1e-9
  }
}

test "a ridge is scoured to windward, and loaded in its lee" {
  ridge = samples.shaped(81, 1, (x, _) => 50.0 * (-x * x / 20_000.0).exp())
  (from, windward, lee) = each((270.0, 32, 52), (90.0, 48, 28))
  winds = wind.near_ground(ridge, Forecast { speed: 12.0, from, stability: :neutral })
  rates = over(winds, 12.0, 10.0, 5.0)
  expect rates.at(windward, 0).cm_per_day <= -0.5 and rates.at(lee, 0).cm_per_day >= 0.5
}

// The winds may whirl or collide. The edge is calm, so no snow comes in or goes out.
test "snow is only moved, and never from a calm cell" (inner: [(i8, i8); 16], threshold: u8) {
  winds = grid.filled_by(6, 6, (column, row) => {
    (u, v) = if 1 <= column <= 4 and 1 <= row <= 4 {
      inner[4 * row + column - 5]
    } else {
      (i8(0), i8(0))
    }

    vec3(F64(u), F64(v), 0.0)
  })

  limit = F64(threshold) / 2.0
  cells = over(winds, 0.0, 10.0, limit).cells
  moved = math.sum_of(cells, cell => cell.cm_per_day.abs())
  expect math.sum_of(cells, cell => cell.cm_per_day).abs() <= 1e-6 * (1.0 + moved)
  expect cells.all(cell => cell.speed >= limit or cell.cm_per_day >= 0.0)
  if cells.all(cell => cell.speed < limit) { expect moved == 0.0 }
}

test "a forecast that's exactly at the threshold reaches it all over level ground" {
  level = samples.shaped(9, 7, (_, _) => 1000.0)
  winds = wind.near_ground(level, Forecast { speed: 5.0, from: 250.0, stability: :neutral })
  expect over(winds, 5.0, 10.0, 5.0).cells.all(cell => cell.speed >= 5.0)
}

test "a wind that the ground has changed is compared with the threshold as it is" {
  speeds = [4.9999996, 5.1444444, 8.999999]
  winds = grid.filled_by(3, 1, (column, _) => vec3(speeds[column], 0.0, 0.0))
  expect over(winds, 9.0, 10.0, 5.0).cells.map(cell => cell.speed) == speeds
}
