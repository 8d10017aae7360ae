// Puts the forecaster's report together.
import unicode
import ./canvas { Width }
import ./drift { Drift }
import ./findings
import ./forecast { Forecast, Speed }
import ./grid { Grid }
import ./lifts { LiftOutlook }
import ./maps
import ./places { Limit, Places }
import ./slopes { Patch, SlopeOutlook }
import ./terrain { Terrain }
import ./wind

pub fn write(
  ground: Terrain,
  places: Places,
  forecast: Forecast,
  threshold: Speed,
  map_width: Width?,
) -> Text {
  found = findings.of(ground, places, forecast, threshold)
  (winds, drifts) = (found.winds, found.drifts)
  var sections: List<Text> = [summary(ground, forecast, drifts, threshold)]
  if map_width is some(width) {
    sections.push(maps.heights(ground, places, width))
    sections.push(maps.speeds(winds, width))
    sections.push(maps.directions(winds, width))
    sections.push(maps.drifting(drifts, ground, places, width))
  }

  if found.slopes.size > 0 { sections.push(slope_table(found.slopes)) }
  if found.lifts.size > 0 { sections.push(lift_table(found.lifts)) }
  if places.limits.size > 0 {
    sections.push(hold_table(places, (at, limit) => {
      [if found.lifts[at].strongest.puts_on_hold(limit) { "yes" } else { "no" }]
    }))
  }

  sections.join("\n")
}

fn summary(ground: Terrain, forecast: Forecast, drifts: Grid<Drift>, threshold: Speed) -> Text {
  speeds = drifts.cells.map(cell => cell.speed)
  weakest = speeds.min() else panic("a grid has a cell")
  strongest = speeds.max() else panic("a grid has a cell")
  """
    Forecast  {forecast.speed} m/s from {forecast.from}°, in {forecast.stability.name.replace("_", " ")} air
    Ground    {drifts.columns} by {drifts.rows} cells of {ground.cell_size} m, from {ground.lowest().round_to(0)} to {ground.highest().round_to(0)} m high
    Wind      {weakest.to_fixed(1)} to {strongest.to_fixed(1)} m/s, at {wind.reading_height} m above the ground
    Drifting  on {share(drifts.cells, cell => cell.speed >= threshold)} of the ground, where the wind reaches {threshold} m/s

    """
}

// Returns a share of some cells, or of an area. It's only 0% for none, and only 100% for all. Half
// a percent rounds up, even if the part falls short of it by `doubt`.
fn percentage(part: i128, whole: i128, doubt: i128 = 0) -> Text {
  percent = (200 * (part + doubt) + whole) / (2 * whole)
  if percent == 0 and part > 0 { return "<1%" }
  if percent == 100 and part < whole { ">99%" } else { "{percent}%" }
}

// Returns the percentage of cells that pass a test.
fn share(cells: [Drift], passes: fn(Drift) -> Bool) -> Text {
  percentage(cells.count(passes), cells.size)
}

// Returns the percentage of a slope's area that passes a test.
fn area_share(patches: [Patch], passes: fn(Drift) -> Bool) -> Text {
  percentage(
    slopes.area_where(patches, passes),
    slopes.area_where(patches, _ => true),
    slopes.doubt_where(patches, _ => true),
  )
}

fn slope_table(outlooks: [SlopeOutlook]) -> Text {
  var rows: List<List<Text>> = [["Slope", "Label", "Top wind", "Losing", "Gaining", "Deepest gain"]]
  var warnings = ""
  for at, outlook in outlooks {
    deepest = outlook.deepest_gain()
    rows.push([
      "{maps.slope_key(at)} {outlook.name}",
      outlook.label.name,
      "{outlook.top_wind().to_fixed(1)} m/s",
      area_share(outlook.patches, cell => cell.loses()),
      area_share(outlook.patches, cell => cell.gains()),
      if deepest >= drift.noticeable { "{deepest.to_fixed(1)} cm/day" } else { "-" },
    ])

    if outlook.collects_in_shelter() {
      warnings += "Warning: no snow drifts on {outlook.name}, but some blows in and settles there.\n"
    }
  }

  unicode.format_table(rows, [:left, :left, :right, :right, :right, :right]) + warnings
}

fn lift_table(outlooks: [LiftOutlook]) -> Text {
  var rows: List<List<Text>> = [["Lift", "Strongest crosswind", "From", "Where"]]
  for at, outlook in outlooks {
    crosswind = outlook.strongest
    speed = crosswind.as_printed()
    (from, place) = if speed == 0 {
      ("-", "-")
    } else {
      (
        "the {crosswind.from.name}",
        "{crosswind.distance.to_fixed(0)} m of {outlook.length.to_fixed(0)} m",
      )
    }

    rows.push(["{maps.lift_key(at)} {outlook.name}", "{speed} m/s", from, place])
  }

  unicode.format_table(rows, [:left, :right, :left, :left])
}

// Each lift that has a limit gets a row for each of its answers.
fn hold_table(places: Places, answers: fn(Int, Limit) -> List<Text>) -> Text {
  var rows: List<List<Text>> = [["Lift", "Limit", "On hold"]]
  for at, lift in places.lifts {
    limit = places.limits.get(at) else continue
    for answer in answers(at, limit) {
      rows.push(["{maps.lift_key(at)} {lift.name}", "{limit} m/s", answer])
    }
  }

  unicode.format_table(rows, [:left, :right, :left])
}

test "a share is rounded, but never to none or all" {
  cells = List.filled_by(1000, at => Drift { speed: F64(at), change: 0.0 })
  expect [0.0, 1.0, 125.0, 999.0, 1000.0].map(limit => share(cells, cell => cell.speed < limit))
    == ["0%", "<1%", "13%", ">99%", "100%"]
}
