import ./samples

type Pace = Int where 0 <= it <= 2
type Turn = Int where 0 <= it <= 4
type Blows = List<(Pace, Turn, Stability)> where it.size <= 20

fn bits_of(winds: Winds) -> List<(u64, u64, u64)> {
  winds.cells.map(each => (each.x.bits(), each.y.bits(), each.z.bits()))
}

test "whatever blew before, a forecast has the very wind that it gives alone" (blows: Blows) {
  ground = samples.shaped(3, 2, (x, y) => 20.0 + x + x * y / 10.0)
  var solved = Patterns()
  for (pace, turn, stability) in blows {
    from = [0.0, -0.0, 360.0, 270.0, 270.001][turn]
    forecast = Forecast { speed: [0.0, 4.0, 9.7][pace], from, stability }
    expect bits_of(solved.near_ground(ground, forecast))
      == bits_of(wind.near_ground(ground, forecast))
  }
}
