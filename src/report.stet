// Puts the forecaster's report together.
import unicode
import ./canvas { Width }
import ./cliffs
import ./forecast { Forecast, Speed }
import ./grid { Grid }
import ./holds { Hold, LiftInStorm }
import ./lifts { LiftOutlook }
import ./maps
import ./places { Limit, Places }
import ./slopes { Patch, SlopeOutlook }
import ./storm { Storm, time_text }
import ./storm_findings
import ./terrain { Terrain }
import ./totals { DeepSlab, Total, noticeable }
import ./wind
import ./wind_findings

pub fn write_wind(
  ground: Terrain,
  places: Places,
  forecast: Forecast,
  threshold: Speed,
  map_width: Width?,
) -> Text {
  found = wind_findings.of(ground, places, forecast, threshold)
  (winds, totals) = (found.winds, found.totals)
  air = forecast.stability.name.replace("_", " ")
  heading = "Forecast  {forecast.speed} m/s from {forecast.from}°, in {air} air"
  var sections: List<Text> = [summary(heading, ground, totals, found.weakest_wind, threshold)]
  if map_width is some(width) {
    sections.push(maps.heights(ground, places, width))
    sections.push(maps.speeds(winds, width))
    sections.push(maps.directions(winds, width))
    sections.push(maps.drifting(totals, ground, places, width))
  }

  if found.slopes.size > 0 { sections.push(slope_table(found.slopes)) }
  if found.lifts.size > 0 { sections.push(lift_table(found.lifts)) }
  if places.limits.size > 0 {
    sections.push(hold_table(places, (at, limit) => {
      [if found.lifts[at].strongest.puts_on_hold(limit) { "yes" } else { "no" }]
    }))
  }

  sections.join("\n") + cliff_warnings(places, ground)
}

pub fn write_storm(
  ground: Terrain,
  places: Places,
  storm: Storm,
  threshold: Speed,
  map_width: Width?,
  deep_slab: DeepSlab? = none,
) -> Text {
  found = storm_findings.of(ground, places, storm, threshold, deep_slab)
  heading = "Storm     {time_text(storm.start())} to {time_text(storm.end())}"
  var sections: List<Text> = [summary(heading, ground, found.totals, found.weakest_wind, threshold)]
  if map_width is some(width) {
    sections.push(maps.heights(ground, places, width))
    sections.push(maps.speeds(found.peak_winds, width, storm.peak().start))
    sections.push(maps.directions(found.peak_winds, width, storm.peak().start))
    sections.push(maps.drifting(found.totals, ground, places, width, "cm"))
  }

  if found.slopes.size > 0 { sections.push(storm_slope_table(found.slopes, deep_slab)) }
  if found.lifts.size > 0 { sections.push(storm_lift_table(found.lifts)) }
  if places.limits.size > 0 {
    sections.push(hold_table(places, (at, _) => hold_times(found.lifts[at].holds)))
  }

  sections.join("\n") + cliff_warnings(places, ground)
}

fn summary(
  heading: Str,
  ground: Terrain,
  totals: Grid<Total>,
  weakest: F64,
  threshold: Speed,
) -> Text {
  strongest = totals.cells.map(cell => cell.top_wind).max() else panic("a grid has a cell")
  """
    {heading}
    Ground    {totals.columns} by {totals.rows} cells of {ground.cell_size} m, from {ground.lowest().round_to(0)} to {ground.highest().round_to(0)} m high
    Wind      {weakest.to_fixed(1)} to {strongest.to_fixed(1)} m/s, at {wind.reading_height} m above the ground
    Drifting  on {share(totals.cells, cell => cell.top_wind >= threshold)} of the ground, where the wind reaches {threshold} m/s

    """
}

// Returns a share of some cells, or of an area. It's only 0% for none, and only 100% for all. Half
// a percent rounds up, even if the part falls short of it by `doubt`.
fn percentage(part: i128, whole: i128, doubt: i128 = 0) -> Text {
  percent = (200 * (part + doubt) + whole) / (2 * whole)
  if percent == 0 and part > 0 { return "<1%" }
  if percent == 100 and part < whole { ">99%" } else { "{percent}%" }
}

// Returns the percentage of cells that pass a test.
fn share(cells: [Total], passes: fn(Total) -> Bool) -> Text {
  percentage(cells.count(passes), cells.size)
}

// Returns the percentage of a slope's area that passes a test.
fn area_share(patches: [Patch], passes: fn(Total) -> Bool) -> Text {
  percentage(
    slopes.area_where(patches, passes),
    slopes.area_where(patches, _ => true),
    slopes.doubt_where(patches, _ => true),
  )
}

const slope_headings: List<Text> = [
  "Slope", "Label", "Top wind", "Losing", "Gaining", "Deepest gain",
]

fn slope_table(outlooks: [SlopeOutlook]) -> Text {
  var rows: List<List<Text>> = [slope_headings]
  for at, outlook in outlooks { rows.push(slope_row(at, outlook, "cm/day")) }
  unicode.format_table(rows, [:left, :left, :right, :right, :right, :right]) + warnings(outlooks)
}

fn storm_slope_table(outlooks: [SlopeOutlook], deep_slab: DeepSlab?) -> Text {
  var rows: List<List<Text>> = [slope_headings + ["Mean change", "Fresh slab"]]
  if deep_slab is not none { rows[0].push("Deep slab") }
  for at, outlook in outlooks {
    var row = slope_row(at, outlook, "cm")
      + ["{signed(outlook.mean_change())} cm", depth(outlook.deepest_slab(), "cm")]
    if deep_slab is some(deep) {
      row.push(area_share(outlook.patches, cell => cell.has_slab(deep)))
    }

    rows.push(row)
  }

  unicode.format_table(rows, [:left, :left, :right, :right, :right, :right, :right, :right, :right])
    + warnings(outlooks)
}

fn slope_row(at: Int, outlook: SlopeOutlook, unit: Str) -> List<Text> {
  [
    "{maps.slope_key(at)} {outlook.name}",
    outlook.label.name,
    "{outlook.top_wind().to_fixed(1)} m/s",
    area_share(outlook.patches, cell => cell.loses()),
    area_share(outlook.patches, cell => cell.gains()),
    depth(outlook.deepest_gain(), unit),
  ]
}

fn depth(snow: F64, unit: Str) -> Text {
  if snow >= noticeable { "{snow.to_fixed(1)} {unit}" } else { "-" }
}

fn signed(change: F64) -> Text {
  size = change.abs().to_fixed(1)
  if size == "0.0" { size } else if change > 0.0 { "+{size}" } else { "-{size}" }
}

fn warnings(outlooks: [SlopeOutlook]) -> Text {
  outlooks
    .filter(outlook => outlook.collects_in_shelter())
    .map(
      outlook => "Warning: no snow drifts on {outlook.name}, but some blows in and settles there.\n"
    )
    .join("")
}

const lift_headings: List<Text> = ["Lift", "Strongest crosswind", "From", "Where"]

fn lift_table(outlooks: [LiftOutlook]) -> Text {
  var rows: List<List<Text>> = [lift_headings]
  for at, outlook in outlooks { rows.push(lift_row(at, outlook)) }
  unicode.format_table(rows, [:left, :right, :left, :left])
}

fn storm_lift_table(found: [LiftInStorm]) -> Text {
  var rows: List<List<Text>> = [lift_headings + ["When"]]
  for at, lift in found {
    when = if lift.worst.strongest.as_printed() == 0 { "-" } else { time_text(lift.when) }
    rows.push(lift_row(at, lift.worst) + [when])
  }

  unicode.format_table(rows, [:left, :right, :left, :left, :left])
}

fn lift_row(at: Int, outlook: LiftOutlook) -> List<Text> {
  crosswind = outlook.strongest
  speed = crosswind.as_printed()
  (from, place) = if speed == 0 {
    ("-", "-")
  } else {
    (
      "the {crosswind.from.name}",
      "{crosswind.distance.to_fixed(0)} m of {outlook.length.to_fixed(0)} m",
    )
  }

  ["{maps.lift_key(at)} {outlook.name}", "{speed} m/s", from, place]
}

fn hold_times(stops: [Hold]) -> List<Text> {
  if stops.is_empty() { return ["no"] }
  stops.map(hold => "{time_text(hold.start)} to {time_text(hold.end)}")
}

// Each lift that has a limit gets a row for each of its answers.
fn hold_table(places: Places, answers: fn(Int, Limit) -> List<Text>) -> Text {
  var rows: List<List<Text>> = [["Lift", "Limit", "On hold"]]
  for at, lift in places.lifts {
    limit = places.limits.get(at) else continue
    for answer in answers(at, limit) {
      rows.push(["{maps.lift_key(at)} {lift.name}", "{limit} m/s", answer])
    }
  }

  unicode.format_table(rows, [:left, :right, :left])
}

// Returns a blank line and a warning for each place that's near a cliff, or nothing if none is.
fn cliff_warnings(places: Places, ground: Terrain) -> Text {
  near = cliffs.nearby(places, ground)
  names = near.slopes.map(at => "{maps.slope_key(at)} {places.slopes[at].name}")
    + near.lifts.map(at => "{maps.lift_key(at)} {places.lifts[at].name}")
  if names.is_empty() { return "" }
  "\n"
    + names.map(name => "Warning: {name} is near a cliff, so its wind may be far off.\n").join("")
}

test "a share is rounded, but never to none or all" {
  cells = List.filled_by(1000, at => Total { top_wind: F64(at), change: 0.0, slab: 0.0 })
  expect [0.0, 1.0, 125.0, 999.0, 1000.0].map(limit => share(cells, cell => cell.top_wind < limit))
    == ["0%", "<1%", "13%", ">99%", "100%"]
}
