// The table of slopes in one wind: their labels, and which ground each is judged by.
import server/scenarios { CommandResult }
import ./command { run_on }
import ./inputs { at_origin, example_mountain, smooth_ridge, steep_ridge }

const smooth_ridge_slopes = """
  slope West: 760,0 960,0 960,20 760,20
  slope East: 1100,0 1300,0 1300,20 1100,20
  slope Both: 760,0 1300,0 1300,20 760,20
  slope Foot: 1240,0 1400,0 1400,20 1240,20
  """

// Returns the labels that those slopes get.
fn labels(forecast: Str) -> List<Text> {
  lines = run_on(smooth_ridge(), forecast, smooth_ridge_slopes).stdout
    .lines()
    .map(line => line.words().map(word => "{word}"))
  lines.filter(words => words.first() is some("S1" | "S2" | "S3" | "S4")).map(words => words[2])
}

test "the windward slope is scoured and the lee is loading, unless the wind is too weak"
    with scenarios {
  expect labels("--speed 12 --from 270") == ["scoured", "loading", "mixed", "loading"]

  // The wind also slows as it nears the windward foot, until it's 300 m from the crest.
  expect labels("--speed 12 --from 90") == ["loading", "scoured", "mixed", "loading"]
  for forecast in [
    "--speed 3 --from 270",
    "--speed 12 --from 270 --threshold 20",
    "--speed 12 --from 0",
  ] {
    expect labels(forecast) == List.filled(4, "unchanged")
  }
}

test "a calm slope that collects snow is unchanged, with a warning" with scenarios {
  forecast = "--speed 20 --from 270 --threshold 20"
  expect labels(forecast)[3] == "unchanged"
  expect run_on(smooth_ridge(), forecast, smooth_ridge_slopes).stdout
      .lines()
      .filter(line => line.starts_with("Warning"))
    == ["Warning: no snow drifts on Foot, but some blows in and settles there."]
}

// A wind from the west, and what the summary says of it over the steep ridge.
table Westerly | speed: Int | winds: Str    | drifting: Str {
  light        | 5          | "3.2 to 8.9"  | "36%"
  fresh        | 10         | "6.3 to 17.7" | "100%"
}

// Checks the whole report for some slopes on the steep ridge, given their table.
fn expect_slopes(
  places: Str,
  wind: Westerly,
  expected: Str,
  corner: Str = at_origin,
  rows: Size = 2,
) {
  outcome = run_on(steep_ridge(rows, corner), "--speed {wind.speed} --from 270 --no-maps", places)
  expect outcome == CommandResult {
    stdout: """
      Forecast  {wind.speed} m/s from 270°, in neutral air
      Ground    14 by {rows} cells of 30 m, from 2000 to 2100 m high
      Wind      {wind.winds} m/s, at 10 m above the ground
      Drifting  on {wind.drifting} of the ground, where the wind reaches 5 m/s

      {expected}

      """,
  }
}

test "the threshold is judged on all of a slope's ground" with scenarios {
  places = """
    slope Sheltered: 240,0 300,0 300,30 240,30
    slope Reaching up: 237,0 300,0 300,30 237,30
    """
  expected = """
    Slope           Label      Top wind  Losing  Gaining  Deepest gain
    S1 Sheltered    unchanged   4.4 m/s      0%     100%    2.1 cm/day
    S2 Reaching up  loading     5.7 m/s      0%     100%    2.7 cm/day
    Warning: no snow drifts on Sheltered, but some blows in and settles there.
    """
  expect_slopes(places, :light, expected)
}

test "a couloir is still loading when its apron is added" with scenarios {
  places = """
    slope Couloir: 180,20 390,20 390,28 180,28
    slope Couloir and apron: 180,20 390,20 390,10 420,10 420,28 180,28
    """
  expected = """
    Slope                 Label    Top wind  Losing  Gaining  Deepest gain
    S1 Couloir            loading   7.9 m/s      0%      71%    2.7 cm/day
    S2 Couloir and apron  loading   7.9 m/s      0%      54%    2.7 cm/day
    """
  expect_slopes(places, :light, expected)
}

test "each cell counts by how much of the slope lies in it" with scenarios {
  places = """
    slope Four fifths: 195,0 270,0 270,30 195,30
    slope Just under: 194,0 270,0 270,30 194,30
    slope Mostly lee: 204,0 270,0 270,30 204,30
    slope Sliver: 209.9,0 330,0 330,30 209.9,30
    """
  expected = """
    Slope           Label    Top wind  Losing  Gaining  Deepest gain
    S1 Four fifths  loading  15.9 m/s     20%      80%   29.9 cm/day
    S2 Just under   mixed    15.9 m/s     21%      79%   29.9 cm/day
    S3 Mostly lee   loading  15.9 m/s      9%      91%   29.9 cm/day
    S4 Sliver       loading  15.9 m/s     <1%     >99%   29.9 cm/day
    """
  expect_slopes(places, :fresh, expected)
}

test "a share that ties is rounded up, and four fifths is enough, wherever the grid is"
    with scenarios {
  (corner, x, y) = each(
    ("xllcorner 0 yllcorner 0", 0.0, 0.0),
    ("xllcorner 524100.37 yllcorner 4194290.11", 524_100.37, 4_194_290.11),
    ("xllcenter -536871099.3 yllcenter 536870915.7", -536_871_114.3, 536_870_900.7),
  )

  // Snow is lost to the west of x = 210, and gained to its east.
  outlines: List<(Text, List<(F64, F64)>)> = [
    ("Tie", [(203.3, 1.1), (236.8, 8.3), (236.8, 21.4), (203.3, 14.2)]),
    ("Under", [(203.299, 1.1), (236.8, 8.3), (236.8, 21.4), (203.299, 14.2)]),
    ("Eighth", [(206.9, 1.1), (231.7, 8.3), (231.7, 21.4), (206.9, 14.2)]),
  ]
  places = outlines.map(((name, corners)) => {
    points = corners.map(((east, north)) => "{(x + east).to_fixed(3)},{(y + north).to_fixed(3)}")
    "slope {name}: {points.join(" ")}\n"
  })

  expected = """
    Slope      Label    Top wind  Losing  Gaining  Deepest gain
    S1 Tie     loading  15.9 m/s     20%      80%   29.9 cm/day
    S2 Under   mixed    15.9 m/s     20%      80%   29.9 cm/day
    S3 Eighth  loading  15.9 m/s     13%      88%   29.9 cm/day
    """
  expect_slopes(places.join(""), :fresh, expected, corner)
}

test "an outline may run either way round, or cross itself" with scenarios {
  places = """
    slope Fan: 150,30 270,0 270,60
    slope Fan backwards: 270,60 270,0 150,30 270,60
    slope Bow tie: 180,0 330,60 330,0 180,60
    """
  expected = """
    Slope             Label  Top wind  Losing  Gaining  Deepest gain
    S1 Fan            mixed  17.7 m/s     25%      75%   29.9 cm/day
    S2 Fan backwards  mixed  17.7 m/s     25%      75%   29.9 cm/day
    S3 Bow tie        mixed  15.9 m/s     32%      68%   29.9 cm/day
    """
  expect_slopes(places, :fresh, expected)
}

test "a cell that's only touched doesn't count, in large map coordinates" with scenarios {
  places = """
    slope Lee: 431210.37,4493000.11 431300.37,4493000.11 431300.37,4493060.11 431210.37,4493060.11
    slope Windward: 431030.37,4493030.11 431120.37,4493030.11 431120.37,4493060.11 431030.37,4493060.11
    slope Corner: 431210.37,4493030.11 431240.37,4493000.11 431240.37,4493060.11
    """
  expected = """
    Slope        Label    Top wind  Losing  Gaining  Deepest gain
    S1 Lee       loading  11.4 m/s      0%     100%   29.9 cm/day
    S2 Windward  scoured  11.4 m/s    100%       0%             -
    S3 Corner    loading  11.4 m/s      0%     100%   29.9 cm/day
    """
  expect_slopes(places, :fresh, expected, "xllcorner 431000.37 yllcorner 4493000.11")
}

test "an outline with no area has the cells that it runs through, and a speck has its own"
    with scenarios {
  places = """
    slope Fence: 200,10 250,10 290,10
    slope Speck: 211,1 212,1 212,2
    """
  expected = """
    Slope     Label    Top wind  Losing  Gaining  Deepest gain
    S1 Fence  mixed    15.9 m/s     25%      75%   29.9 cm/day
    S2 Speck  loading  11.4 m/s      0%     100%   29.9 cm/day
    """
  expect_slopes(places, :fresh, expected)
}

test "a line has all the ground that it runs over, however it's drawn" with scenarios {
  places = """
    slope Traverse: 5,140 33,126 195,45
    slope Same line: 195,45 105,90 5,140
    slope Corner to corner: 120,0 150,30 180,60
    slope Clipped: 100,69 110,79 131,100
    slope Border: 210,70 210,80 210,100
    """
  expected = """
    Slope                Label    Top wind  Losing  Gaining  Deepest gain
    S1 Traverse          scoured   8.9 m/s     30%       0%             -
    S2 Same line         scoured   8.9 m/s     30%       0%             -
    S3 Corner to corner  scoured   8.9 m/s    100%       0%             -
    S4 Clipped           scoured   8.1 m/s     67%       0%             -
    S5 Border            loading   5.7 m/s      0%     100%    2.8 cm/day
    """
  expect_slopes(places, :light, expected, rows: 6)
}

test "a traverse of the example mountain is scoured" with scenarios {
  places = "slope Traverse: 720,1260 960,1180 1350,1050"
  expect run_on(example_mountain, "--speed 5 --from 270", places).stdout
    .contains("S1 Traverse  scoured   7.9 m/s     23%")
}
