import vectors { vec3 }
import ./samples

test "the ground is shaded in round bands, under its slopes and lifts" {
  ground = samples.shaped(10, 6, (x, _) => 1000.0 + x)
  named = places.parse("slope A: -50,10 -30,10 -30,30 -50,30\nlift B: -25,-25 45,-25", ground)
  expect heights(ground, named, 10) == """
    Ground, with north at the top
    ┌──────────┐
    │S1·░░▒▒▓▓█│
    │ ··░░▒▒▓▓█│
    │ ·•••L1•••│
    └──────────┘
    [ ] 940+  [·] 960+  [░] 980+  [▒] 1000+  [▓] 1020+  [█] 1040+ m

    """
}

test "rounding errors in an even wind don't show" {
  winds = grid.filled_by(10, 2, (column, _) => vec3(8.0 + 1e-9 * F64(column - 5), 0.0, 0.0))
  expect speeds(winds, 10).lines()[2..] == ["│          │", "└──────────┘", "[ ] 8+ m/s"]
}

test "every value has a shade" (values: List<i16>, extra: i16) {
  all = (values + [extra]).map(value => F64(value) / 7.0)
  bands = Bands(all)
  for a in all {
    for b in all {
      if a <= b {
        expect (shades.find(bands.shade(a)) else 9) <= (shades.find(bands.shade(b)) else -1)
      }
    }
  }
}

test "an arrow flies with the wind, beside the bearing that it comes from" {
  expect direction([vec3(5.0, 0.0, 0.0)]) == " →270 "
  expect direction([vec3(0.001, -5.0, 0.0)]) == " ↓000 "
  expect direction([vec3(-5.0, 0.0, 0.0), vec3(0.0, 5.0, 0.0)]) == " ↖135 "
  expect direction([vec3(0.0, 0.0, 0.0)]) == " calm "
}

test "drifts are marked by their depth" {
  changes = [-9.0, -5.0, -4.9, -0.5, -0.4, 0.4, 0.5, 4.9, 5.0, 9.0]
  drifts = grid.filled_by(10, 1, (column, _) => Drift { speed: 9.0, change: changes[column] })
  expect drifting(drifts, samples.shaped(10, 1, (_, _) => 0.0), Places {}, 10).lines()[2]
    == "│==--  ░░██│"
}
