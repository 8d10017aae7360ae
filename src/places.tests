import ./samples

// It runs from -50,-50 to 50,50.
fn ground() -> Terrain { samples.shaped(10, 10, (_, _) => 0.0) }

fn refusal(text: Str) -> Text {
  _ = parse(text, ground()) catch e { return e.text() }
  "accepted"
}

test "slopes and lifts are read in order, and may share a name" {
  text = "\u{feff}# The resort\r\n\nslope  Côte #2: top : 0,0 10,0 -5.5,50\nlift\tCôte #2: top: 1,2 1,2 3,4\n"
  corners: List<Point> = [
    Point { x: 0.0, y: 0.0 },
    Point { x: 10.0, y: 0.0 },
    Point { x: -5.5, y: 50.0 },
  ]
  ends: List<Point> = [Point { x: 1.0, y: 2.0 }, Point { x: 3.0, y: 4.0 }]
  expect parse(text, ground()) == Places {
    slopes: [Place { name: "Côte #2: top", points: corners }],
    lifts: [Place { name: "Côte #2: top", points: ends }],
  }

  expect parse("", ground()) == Places {}
}

test "a mistake is refused, with its line" {
  expect refusal("\nrun A: 0,0 1,1") == "line 2: expected slope or lift at the start"
  expect refusal("lift A 0,0 1,1") == "line 1: expected a colon after the name"
  expect refusal("lift : 0,0 1,1") == "line 1: a lift needs a name"
  expect refusal("lift A\u{1b}[2J: 0,0 1,1") == "line 1: the name has a control character"
  expect refusal("lift A: 1,1 1,1") == "line 1: a lift needs at least 2 different points"
  expect refusal("slope A: 0,0 1,1") == "line 1: a slope needs at least 3 different points"
  expect refusal("lift A: 0, 0 1,1") == "line 1: expected a point such as 400,950, but found 0,"
  expect refusal("lift A: 0,0 1,51")
    == "line 1: 1,51 is outside the grid, which runs from -50,-50 to 50,50"
  expect refusal("slope Bowl: 0,0 1,1 1,0\nslope BOWL: 0,0 2,2 2,0")
    == "line 2: there's already a slope named BOWL"
}
