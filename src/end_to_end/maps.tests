// The maps, in one wind and in a storm.
import server/scenarios { CommandResult }
import ./command { run_on }
import ./inputs { dogleg_places, hill_grid, level, smooth_ridge, steep_ridge }

fn sections_of(outcome: CommandResult) -> List<Text> {
  outcome.stdout.split_text("\n\n").map(section => "{section}")
}

test "the maps come before the tables, on any grid and at any width" with scenarios {
  (grid, width) = each((level, 10), (level, 1000), (smooth_ridge(), 10), (smooth_ridge(), 72))
  places = "slope Bowl: 0,0 20,0 20,20\nlift Chair: 0,0 300,20"
  sections = run_on(grid, "--speed 12 --from 250 --width {width}", places).stdout
    .split_text("\n\n")
    .map(section => "{section.lines()[0].cut_text("  ").0}")
  expect sections == [
    "Forecast",
    "Ground, with north at the top",
    "Wind speed",
    "Wind direction",
    "Drifting snow",
    "Slope",
    "Lift",
  ]
}

test "a storm's wind maps show the earliest period with the highest forecast speed" with scenarios {
  storm = """
    2027-01-09 00:00 11.9 270 very-stable
    2027-01-09 06:00 12 40
    2027-01-09 09:00 12 270
    2027-01-10 00:00 end
    """
  shown = sections_of(run_on(steep_ridge(), "--width 30", places: "", storm: storm))
  alone = sections_of(run_on(steep_ridge(), "--speed 12 --from 40 --width 30"))
  expect shown.size == 5 and shown[1] == alone[1]
  expect shown[2] == alone[2].replace("Wind speed", "Wind speed at 2027-01-09 06:00")
  expect shown[3] == alone[3].replace("Wind direction", "Wind direction at 2027-01-09 06:00")
}

test "a storm's drift map shows the totals" with scenarios {
  // These winds make a day of one, with a calm in the middle.
  storm = """
    2027-01-09 00:00 7 270
    2027-01-09 18:00 0 0
    2027-01-10 06:00 7 270
    2027-01-10 12:00 end
    """
  places = "lift Tow: 150,5 165,55"
  shown = sections_of(run_on(steep_ridge(), "--width 14", places, storm))
  alone = sections_of(run_on(steep_ridge(), "--speed 7 --from 270 --width 14", places))
  expect shown[4] == alone[4].replace("cm/day", "cm")
  expect shown[4].contains("█") and shown[4].ends_with("[█] 5+ cm")
}

test "one wind's whole report has four maps, with the places on two of them" with scenarios {
  expect run_on(hill_grid, "--speed 10 --from 250 --width 24", dogleg_places) == CommandResult {
    stdout: """
      Forecast  10 m/s from 250°, in neutral air
      Ground    12 by 8 cells of 50 m, from 2000 to 2107 m high
      Wind      8.0 to 13.7 m/s, at 10 m above the ground
      Drifting  on 100% of the ground, where the wind reaches 5 m/s

      Ground, with north at the top
      ┌────────────────────────┐
      │        ···•··          │
      │      ··░░░•░░··        │
      │      ░░▒▒▓•▒▒░░··      │
      │    ··░░▓•█•▓▓S2··      │
      │    ··S1L1██▓▓▒▒··      │
      │      ··▒•▒▒▒▒░░··      │
      │      ·•·•░░░░··        │
      │ • • •    ··            │
      └────────────────────────┘
      [ ] 2000+  [·] 2020+  [░] 2040+  [▒] 2060+  [▓] 2080+  [█] 2100+ m

      Wind speed
      ┌────────────────────────┐
      │····░░░░░░▒▒░░░░········│
      │····░░░░▒▒▒▒░░░░········│
      │······░░▒▒▒▒▒▒░░··  ····│
      │······░░▒▒▒▒▒▒░░········│
      │········░░▒▒▒▒░░········│
      │········░░▒▒▒▒▒▒░░······│
      │········░░▒▒▒▒▒▒░░······│
      │········░░░░░░░░░░░░····│
      └────────────────────────┘
      [ ] 6+  [·] 8+  [░] 10+  [▒] 12+ m/s

      Wind direction
      ┌────────────────────────┐
      │ ↗246  →252  →260  →252 │
      │ ↗243  →249  →262  →251 │
      │ ↗241  ↗246  →257  →249 │
      │ ↗242  ↗246  →248  ↗245 │
      │ ↗245  →251  ↗243  ↗243 │
      │ →250  →259  ↗243  ↗243 │
      │ →253  →261  ↗246  ↗244 │
      │ →253  →259  →250  ↗246 │
      └────────────────────────┘
      Arrows fly with the wind. Numbers are the bearing that it comes from.

      Drifting snow
      ┌────────────────────────┐
      │  ---------•░░████░░░░  │
      │  ----====-•░░██████░░░░│
      │  ----=====•░░██████░░░░│
      │    --===•=•  S2████░░░░│
      │    --S1L1====██████░░░░│
      │  ░░  --=•====  ████░░░░│
      │  ░░░░-•=•====--░░░░░░░░│
      │ • • •--------░░░░░░░░░░│
      └────────────────────────┘
      Scoured [=] 5+  [-] 0.5+   Loading [░] 0.5+  [█] 5+ cm/day

      Slope         Label    Top wind  Losing  Gaining  Deepest gain
      S1 West Face  scoured  13.7 m/s     96%       0%             -
      S2 East Bowl  loading  13.6 m/s      9%      83%   13.1 cm/day

      Lift       Strongest crosswind  From      Where
      L1 Dogleg             11.6 m/s  the left  448 m of 518 m

      Lift          Limit  On hold
      L1 Dogleg  13.0 m/s  no

      """,
  }
}

test "a storm's whole report has those maps too, with a time and another unit" with scenarios {
  storm = """
    2027-01-09 00:00 11.9 270 very-stable
    2027-01-09 12:00 12 40
    2027-01-09 18:00 12 270
    2027-01-10 06:00 end
    """
  expect run_on(hill_grid, "--width 24", dogleg_places, storm) == CommandResult {
    stdout: """
      Storm     2027-01-09 00:00 to 2027-01-10 06:00
      Ground    12 by 8 cells of 50 m, from 2000 to 2107 m high
      Wind      5.4 to 21.5 m/s, at 10 m above the ground
      Drifting  on 100% of the ground, where the wind reaches 5 m/s

      Ground, with north at the top
      ┌────────────────────────┐
      │        ···•··          │
      │      ··░░░•░░··        │
      │      ░░▒▒▓•▒▒░░··      │
      │    ··░░▓•█•▓▓S2··      │
      │    ··S1L1██▓▓▒▒··      │
      │      ··▒•▒▒▒▒░░··      │
      │      ·•·•░░░░··        │
      │ • • •    ··            │
      └────────────────────────┘
      [ ] 2000+  [·] 2020+  [░] 2040+  [▒] 2060+  [▓] 2080+  [█] 2100+ m

      Wind speed at 2027-01-09 12:00
      ┌────────────────────────┐
      │░░░░░░░░░░░░············│
      │░░░░░░▒▒▒▒░░····  ······│
      │░░░░░░▒▒▒▒▒▒░░··········│
      │··░░░░▒▒▒▒▓▓▒▒░░░░······│
      │······░░▒▒▒▒▓▓▒▒░░░░····│
      │········░░▒▒▒▒▒▒▒▒░░░░░░│
      │····    ··░░▒▒▒▒░░░░░░░░│
      │······  ····░░░░░░░░░░░░│
      └────────────────────────┘
      [ ] 8+  [·] 10+  [░] 12+  [▒] 14+  [▓] 16+ m/s

      Wind direction at 2027-01-09 12:00
      ┌────────────────────────┐
      │ ↙040  ↙050  ↙048  ↙038 │
      │ ↙038  ↙048  ↙044  ↙035 │
      │ ↙034  ↙043  ↙037  ↙033 │
      │ ↙031  ↙037  ↙033  ↙032 │
      │ ↙030  ↙037  ↙036  ↙033 │
      │ ↙032  ↙042  ↙041  ↙035 │
      │ ↙036  ↙049  ↙046  ↙038 │
      │ ↙039  ↙051  ↙048  ↙039 │
      └────────────────────────┘
      Arrows fly with the wind. Numbers are the bearing that it comes from.

      Drifting snow
      ┌────────────────────────┐
      │    --=====•==████████░░│
      │    =======•==████████░░│
      │  ░░--=====•==████████░░│
      │░░░░░░--=•=•  S2████████│
      │░░░░░░S1L1==--████████░░│
      │  ░░░░===•====████████░░│
      │  ░░--=•=•====████████░░│
      │ • •-•======--████████░░│
      └────────────────────────┘
      Scoured [=] 5+  [-] 0.5+   Loading [░] 0.5+  [█] 5+ cm

      Slope         Label    Top wind  Losing  Gaining  Deepest gain  Mean change  Fresh slab
      S1 West Face  scoured  20.5 m/s     82%      18%        2.4 cm     -13.4 cm      2.5 cm
      S2 East Bowl  loading  19.7 m/s     16%      78%       34.3 cm     +20.5 cm     34.3 cm

      Lift       Strongest crosswind  From      Where           When
      L1 Dogleg             21.0 m/s  the left  513 m of 518 m  2027-01-09 00:00

      Lift          Limit  On hold
      L1 Dogleg  13.0 m/s  2027-01-09 00:00 to 2027-01-09 12:00
      L1 Dogleg  13.0 m/s  2027-01-09 18:00 to 2027-01-10 06:00

      """,
  }
}

test "a calm has no arrows, and a key with no room is named below the map" with scenarios {
  places = """
    slope Whole: 0,0 600,0 600,400 0,400
    slope Knob: 260,210 290,210 290,240
    slope Same knob: 255,205 295,205 255,245
    """
  expect run_on(hill_grid, "--speed 0 --from 360 --width 12", places) == CommandResult {
    stdout: """
      Forecast  0 m/s from 360°, in neutral air
      Ground    12 by 8 cells of 50 m, from 2000 to 2107 m high
      Wind      0.0 to 0.0 m/s, at 10 m above the ground
      Drifting  on 0% of the ground, where the wind reaches 5 m/s

      Ground, with north at the top
      ┌────────────┐
      │    ····    │
      │  ·░S2▓▒·   │
      │  ·░S1▓░·   │
      │    ····    │
      └────────────┘
      [ ] 2000+  [·] 2020+  [░] 2040+  [▒] 2060+  [▓] 2080+ m
      No room for S3.

      Wind speed
      ┌────────────┐
      │            │
      │            │
      │            │
      │            │
      └────────────┘
      [ ] 0+ m/s

      Wind direction
      ┌────────────┐
      │ calm  calm │
      │ calm  calm │
      │ calm  calm │
      │ calm  calm │
      └────────────┘
      Arrows fly with the wind. Numbers are the bearing that it comes from.

      Drifting snow
      ┌────────────┐
      │            │
      │    S2      │
      │    S1      │
      │            │
      └────────────┘
      Scoured [=] 5+  [-] 0.5+   Loading [░] 0.5+  [█] 5+ cm/day
      No room for S3.

      Slope         Label      Top wind  Losing  Gaining  Deepest gain
      S1 Whole      unchanged   0.0 m/s      0%       0%             -
      S2 Knob       unchanged   0.0 m/s      0%       0%             -
      S3 Same knob  unchanged   0.0 m/s      0%       0%             -

      """,
  }
}
