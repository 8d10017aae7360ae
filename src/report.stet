// Puts the forecaster's report together.
import unicode { Align }
import ./canvas { Width }
import ./cliffs
import ./forecast { Forecast, Speed }
import ./grid { Grid }
import ./holds { Hold, LiftInStorm }
import ./lifts { LiftOutlook }
import ./maps
import ./places { Limit, Places }
import ./slopes { Patch, SlopeOutlook }
import ./storm { Storm, time_text }
import ./storm_findings
import ./terrain { Terrain }
import ./totals { DeepSlab, Total, noticeable }
import ./wind { Winds }
import ./wind_findings

// One wind's report and a storm's have the same sections. This is what goes in them.
data Contents {
  heading: Text,
  weakest_wind: F64,
  totals: Grid<Total>,
  totals_unit: Text,
  mapped_winds: Winds,
  mapped_start: Moment?,  // of the storm's period that has those winds
  slope_rows: List<Row>,
  shelter_warnings: List<Text>,
  lift_rows: List<Row>,
  on_hold: List<List<Text>>,  // each lift's answers, which only print if it has a limit
}

pub fn write_wind(
  ground: Terrain,
  places: Places,
  forecast: Forecast,
  threshold: Speed,
  map_width: Width?,
) -> Text {
  found = wind_findings.of(ground, places, forecast, threshold)
  air = forecast.stability.name.replace("_", " ")
  contents = Contents {
    heading: "Forecast  {forecast.speed} m/s from {forecast.from}°, in {air} air",
    weakest_wind: found.weakest_wind,
    totals: found.totals,
    totals_unit: "cm/day",
    mapped_winds: found.winds,
    mapped_start: none,
    slope_rows: List.filled_by(found.slopes.size, at => slope_row(at, found.slopes[at], "cm/day")),
    shelter_warnings: shelter_warnings(found.slopes),
    lift_rows: List.filled_by(found.lifts.size, at => lift_row(at, found.lifts[at])),
    on_hold: List.filled_by(
      found.lifts.size,
      at => yes_or_no(found.lifts[at], places.limits.get(at)),
    ),
  }

  assemble(contents, ground, places, threshold, map_width)
}

pub fn write_storm(
  ground: Terrain,
  places: Places,
  storm: Storm,
  threshold: Speed,
  map_width: Width?,
  deep_slab: DeepSlab? = none,
) -> Text {
  found = storm_findings.of(ground, places, storm, threshold, deep_slab)
  contents = Contents {
    heading: "Storm     {time_text(storm.start())} to {time_text(storm.end())}",
    weakest_wind: found.weakest_wind,
    totals: found.totals,
    totals_unit: "cm",
    mapped_winds: found.peak_winds,
    mapped_start: storm.peak().start,
    slope_rows: List.filled_by(
      found.slopes.size,
      at => storm_slope_row(at, found.slopes[at], deep_slab),
    ),
    shelter_warnings: shelter_warnings(found.slopes),
    lift_rows: List.filled_by(found.lifts.size, at => storm_lift_row(at, found.lifts[at])),
    on_hold: found.lifts.map(lift => hold_times(lift.holds)),
  }

  assemble(contents, ground, places, threshold, map_width)
}

fn assemble(
  contents: Contents,
  ground: Terrain,
  places: Places,
  threshold: Speed,
  map_width: Width?,
) -> Text {
  var sections: List<Text> = [summary(contents, ground, threshold)]
  if map_width is some(width) {
    sections.push(maps.heights(ground, places, width))
    sections.push(maps.speeds(contents.mapped_winds, width, contents.mapped_start))
    sections.push(maps.directions(contents.mapped_winds, width, contents.mapped_start))
    sections.push(maps.drifting(contents.totals, ground, places, width, contents.totals_unit))
  }

  if places.slopes.size > 0 {
    sections.push(table_of(contents.slope_rows) + contents.shelter_warnings.join(""))
  }

  if places.lifts.size > 0 { sections.push(table_of(contents.lift_rows)) }
  if places.limits.size > 0 { sections.push(table_of(hold_rows(places, contents.on_hold))) }
  warnings = cliff_warnings(places, ground)
  if warnings.size > 0 { sections.push(warnings.join("")) }
  sections.join("\n")
}

fn summary(contents: Contents, ground: Terrain, threshold: Speed) -> Text {
  Contents { heading, weakest_wind, totals, .. } = contents
  strongest = totals.cells.map(cell => cell.top_wind).max() else panic("a grid has a cell")
  """
    {heading}
    Ground    {totals.columns} by {totals.rows} cells of {ground.cell_size} m, from {ground.lowest().round_to(0)} to {ground.highest().round_to(0)} m high
    Wind      {weakest_wind.to_fixed(1)} to {strongest.to_fixed(1)} m/s, at {wind.reading_height} m above the ground
    Drifting  on {share(totals.cells, cell => cell.top_wind >= threshold)} of the ground, where the wind reaches {threshold} m/s

    """
}

// Returns a share of some cells, or of an area. It's only 0% for none, and only 100% for all. Half
// a percent rounds up, even if the part falls short of it by `doubt`.
fn percentage(part: i128, whole: i128, doubt: i128 = 0) -> Text {
  percent = (200 * (part + doubt) + whole) / (2 * whole)
  if percent == 0 and part > 0 { return "<1%" }
  if percent == 100 and part < whole { ">99%" } else { "{percent}%" }
}

// Returns the percentage of cells that pass a test.
fn share(cells: [Total], passes: fn(Total) -> Bool) -> Text {
  percentage(cells.count(passes), cells.size)
}

// Returns the percentage of a slope's area that passes a test.
fn area_share(patches: [Patch], passes: fn(Total) -> Bool) -> Text {
  percentage(
    slopes.area_where(patches, passes),
    slopes.area_where(patches, _ => true),
    slopes.doubt_where(patches, _ => true),
  )
}

// What the tables and the cliffs' warnings call the place at this position in its list.
fn slope_title(at: Int, name: Str) -> Text { "{maps.slope_key(at)} {name}" }
fn lift_title(at: Int, name: Str) -> Text { "{maps.lift_key(at)} {name}" }

// An entry of a table, with the heading and the alignment of its column.
data Entry { heading: Text, align: Align, text: Text }
type Row = List<Entry>

fn left(heading: Str, text: Str) -> Entry { Entry { heading, align: :left, text } }
fn right(heading: Str, text: Str) -> Entry { Entry { heading, align: :right, text } }

// There's at least one row, and they all have the same columns.
fn table_of(rows: [Row]) -> Text {
  var lines: List<List<Text>> = [rows[0].map(entry => entry.heading)]
  for row in rows { lines.push(row.map(entry => entry.text)) }
  unicode.format_table(lines, rows[0].map(entry => entry.align))
}

fn slope_row(at: Int, slope: SlopeOutlook, unit: Str) -> Row {
  [
    left("Slope", slope_title(at, slope.name)),
    left("Label", slope.label.name),
    right("Top wind", "{slope.top_wind().to_fixed(1)} m/s"),
    right("Losing", area_share(slope.patches, cell => cell.loses())),
    right("Gaining", area_share(slope.patches, cell => cell.gains())),
    right("Deepest gain", depth(slope.deepest_gain(), unit)),
  ]
}

fn storm_slope_row(at: Int, slope: SlopeOutlook, deep_slab: DeepSlab?) -> Row {
  var row = slope_row(at, slope, "cm")
  row.push(right("Mean change", "{signed(slope.mean_change())} cm"))
  row.push(right("Fresh slab", depth(slope.deepest_slab(), "cm")))
  if deep_slab is some(deep) {
    row.push(right("Deep slab", area_share(slope.patches, cell => cell.has_slab(deep))))
  }

  row
}

fn depth(snow: F64, unit: Str) -> Text {
  if snow >= noticeable { "{snow.to_fixed(1)} {unit}" } else { "-" }
}

fn signed(change: F64) -> Text {
  size = change.abs().to_fixed(1)
  if size == "0.0" { size } else if change > 0.0 { "+{size}" } else { "-{size}" }
}

// Returns a line for each calm slope that collects snow.
fn shelter_warnings(outlooks: [SlopeOutlook]) -> List<Text> {
  outlooks
    .filter(slope => slope.collects_in_shelter())
    .map(slope => "Warning: no snow drifts on {slope.name}, but some blows in and settles there.\n")
}

fn lift_row(at: Int, lift: LiftOutlook) -> Row {
  crosswind = lift.strongest
  place = "{crosswind.distance.to_fixed(0)} m of {lift.length.to_fixed(0)} m"
  [
    left("Lift", lift_title(at, lift.name)),
    right("Strongest crosswind", "{crosswind.as_printed()} m/s"),
    left("From", unless_calm(lift, "the {crosswind.from.name}")),
    left("Where", unless_calm(lift, place)),
  ]
}

fn storm_lift_row(at: Int, lift: LiftInStorm) -> Row {
  lift_row(at, lift.worst) + [left("When", unless_calm(lift.worst, time_text(lift.when)))]
}

// A crosswind that prints as 0 has no side, place or time.
fn unless_calm(lift: LiftOutlook, text: Str) -> Text {
  if lift.strongest.as_printed() == 0 { "-" } else { text }
}

fn yes_or_no(lift: LiftOutlook, limit: Limit?) -> List<Text> {
  if limit is some(speed) and lift.strongest.puts_on_hold(speed) { ["yes"] } else { ["no"] }
}

fn hold_times(stops: [Hold]) -> List<Text> {
  if stops.is_empty() { return ["no"] }
  stops.map(hold => "{time_text(hold.start)} to {time_text(hold.end)}")
}

// Each lift that has a limit gets a row for each of its answers.
fn hold_rows(places: Places, answers: [List<Text>]) -> List<Row> {
  var rows = List<Row>()
  for at, lift in places.lifts {
    limit = places.limits.get(at) else continue
    title = lift_title(at, lift.name)
    for answer in answers[at] {
      rows.push([left("Lift", title), right("Limit", "{limit} m/s"), left("On hold", answer)])
    }
  }

  rows
}

// Returns a line for each place that's near a cliff.
fn cliff_warnings(places: Places, ground: Terrain) -> List<Text> {
  near = cliffs.nearby(places, ground)
  titles = near.slopes.map(at => slope_title(at, places.slopes[at].name))
    + near.lifts.map(at => lift_title(at, places.lifts[at].name))
  titles.map(title => "Warning: {title} is near a cliff, so its wind may be far off.\n")
}

test "a share is rounded, but never to none or all" {
  cells = List.filled_by(1000, at => Total { top_wind: F64(at), change: 0.0, slab: 0.0 })
  expect [0.0, 1.0, 125.0, 999.0, 1000.0].map(limit => share(cells, cell => cell.top_wind < limit))
    == ["0%", "<1%", "13%", ">99%", "100%"]
}
