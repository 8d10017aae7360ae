// Puts the forecaster's report together.
import unicode { Align }
import ./canvas { Width }
import ./cliffs
import ./forecast { Forecast, Speed }
import ./grid { Grid }
import ./holds { Hold, LiftInStorm }
import ./lifts { LiftOutlook }
import ./maps
import ./places { Limit, Places }
import ./slopes { Patch, SlopeOutlook }
import ./storm { Storm, time_text }
import ./storm_findings
import ./terrain { Terrain }
import ./totals { DeepSlab, Total, noticeable }
import ./wind { Winds }
import ./wind_findings

// One wind's report and a storm's have the same sections. This is what goes in them.
data Contents {
  heading: Text,
  weakest_wind: F64,
  totals: Grid<Total>,
  snow_unit: Text,
  mapped_winds: Winds,
  mapped_start: Moment?,  // of the storm's period that has those winds
  slopes: List<SlopeOutlook>,
  more_slope_columns: List<Column>,
  lifts: List<LiftOutlook>,
  more_lift_columns: List<Column>,
  on_hold: List<List<Text>>,  // each lift's answers, which only print if it has a limit
}

pub fn write_wind(
  ground: Terrain,
  places: Places,
  forecast: Forecast,
  threshold: Speed,
  map_width: Width?,
) -> Text {
  found = wind_findings.of(ground, places, forecast, threshold)
  air = forecast.stability.name.replace("_", " ")
  on_hold =
    List.filled_by(found.lifts.size, at => yes_or_no(found.lifts[at], places.limits.get(at)))
  contents = Contents {
    heading: "Forecast  {forecast.speed} m/s from {forecast.from}°, in {air} air",
    weakest_wind: found.weakest_wind,
    totals: found.totals,
    snow_unit: "cm/day",
    mapped_winds: found.winds,
    mapped_start: none,
    slopes: found.slopes,
    more_slope_columns: [],
    lifts: found.lifts,
    more_lift_columns: [],
    on_hold,
  }

  assemble(contents, ground, places, threshold, map_width)
}

pub fn write_storm(
  ground: Terrain,
  places: Places,
  storm: Storm,
  threshold: Speed,
  map_width: Width?,
  deep_slab: DeepSlab? = none,
) -> Text {
  found = storm_findings.of(ground, places, storm, threshold, deep_slab)
  more_slope_columns = storm_slope_columns(found.slopes, deep_slab)
  contents = Contents {
    heading: "Storm     {time_text(storm.start())} to {time_text(storm.end())}",
    weakest_wind: found.weakest_wind,
    totals: found.totals,
    snow_unit: "cm",
    mapped_winds: found.peak_winds,
    mapped_start: storm.peak().start,
    slopes: found.slopes,
    more_slope_columns,
    lifts: found.lifts.map(lift => lift.worst),
    more_lift_columns: [Column("When", :left, found.lifts.map(lift => worst_time(lift)))],
    on_hold: found.lifts.map(lift => hold_times(lift.holds)),
  }

  assemble(contents, ground, places, threshold, map_width)
}

fn assemble(
  contents: Contents,
  ground: Terrain,
  places: Places,
  threshold: Speed,
  map_width: Width?,
) -> Text {
  var sections: List<Text> = [summary(contents, ground, threshold)]
  if map_width is some(width) {
    sections.push(maps.heights(ground, places, width))
    sections.push(maps.speeds(contents.mapped_winds, width, contents.mapped_start))
    sections.push(maps.directions(contents.mapped_winds, width, contents.mapped_start))
    sections.push(maps.drifting(contents.totals, ground, places, width, contents.snow_unit))
  }

  if places.slopes.size > 0 {
    sections.push(slope_table(contents.slopes, contents.snow_unit, contents.more_slope_columns))
  }

  if places.lifts.size > 0 {
    sections.push(lift_table(contents.lifts, contents.more_lift_columns))
  }

  if places.limits.size > 0 { sections.push(hold_table(places, contents.on_hold)) }
  warnings = cliff_warnings(places, ground)
  if warnings.size > 0 { sections.push(warnings.join("")) }
  sections.join("\n")
}

fn summary(contents: Contents, ground: Terrain, threshold: Speed) -> Text {
  Contents { heading, weakest_wind, totals, .. } = contents
  strongest = totals.cells.map(cell => cell.top_wind).max() else panic("a grid has a cell")
  """
    {heading}
    Ground    {totals.columns} by {totals.rows} cells of {ground.cell_size} m, from {ground.lowest().round_to(0)} to {ground.highest().round_to(0)} m high
    Wind      {weakest_wind.to_fixed(1)} to {strongest.to_fixed(1)} m/s, at {wind.reading_height} m above the ground
    Drifting  on {share(totals.cells, cell => cell.top_wind >= threshold)} of the ground, where the wind reaches {threshold} m/s

    """
}

// Returns a share of some cells, or of an area. It's only 0% for none, and only 100% for all. Half
// a percent rounds up, even if the part falls short of it by `doubt`.
fn percentage(part: i128, whole: i128, doubt: i128 = 0) -> Text {
  percent = (200 * (part + doubt) + whole) / (2 * whole)
  if percent == 0 and part > 0 { return "<1%" }
  if percent == 100 and part < whole { ">99%" } else { "{percent}%" }
}

// Returns the percentage of cells that pass a test.
fn share(cells: [Total], passes: fn(Total) -> Bool) -> Text {
  percentage(cells.count(passes), cells.size)
}

// Returns the percentage of a slope's area that passes a test.
fn area_share(patches: [Patch], passes: fn(Total) -> Bool) -> Text {
  percentage(
    slopes.area_where(patches, passes),
    slopes.area_where(patches, _ => true),
    slopes.doubt_where(patches, _ => true),
  )
}

// What the tables and the cliffs' warnings call the place at this position in its list.
fn slope_title(at: Int, name: Str) -> Text { "{maps.slope_key(at)} {name}" }
fn lift_title(at: Int, name: Str) -> Text { "{maps.lift_key(at)} {name}" }

// A column of a table, with an entry for each place.
data Column { heading: Text, align: Align, entries: List<Text> }

fn Column.new(heading: Str, align: Align, take entries: List<Text>) -> Column {
  Column { heading, align, entries }
}

fn table_of(columns: [Column]) -> Text {
  var rows: List<List<Text>> = [columns.map(column => column.heading)]
  for at in 0..columns[0].entries.size { rows.push(columns.map(column => column.entries[at])) }
  unicode.format_table(rows, columns.map(column => column.align))
}

fn slope_table(outlooks: [SlopeOutlook], unit: Str, more: [Column]) -> Text {
  columns: List<Column> = [
    Column("Slope", :left, List.filled_by(outlooks.size, at => slope_title(at, outlooks[at].name))),
    Column("Label", :left, outlooks.map(slope => "{slope.label.name}")),
    Column("Top wind", :right, outlooks.map(slope => "{slope.top_wind().to_fixed(1)} m/s")),
    Column(
      "Losing",
      :right,
      outlooks.map(slope => area_share(slope.patches, cell => cell.loses())),
    ),
    Column(
      "Gaining",
      :right,
      outlooks.map(slope => area_share(slope.patches, cell => cell.gains())),
    ),
    Column("Deepest gain", :right, outlooks.map(slope => depth(slope.deepest_gain(), unit))),
  ]

  table_of(columns + more) + shelter_warnings(outlooks).join("")
}

fn storm_slope_columns(outlooks: [SlopeOutlook], deep_slab: DeepSlab?) -> List<Column> {
  var columns: List<Column> = [
    Column("Mean change", :right, outlooks.map(slope => "{signed(slope.mean_change())} cm")),
    Column("Fresh slab", :right, outlooks.map(slope => depth(slope.deepest_slab(), "cm"))),
  ]

  if deep_slab is some(deep) {
    shares = outlooks.map(slope => area_share(slope.patches, cell => cell.has_slab(deep)))
    columns.push(Column("Deep slab", :right, shares))
  }

  columns
}

fn depth(snow: F64, unit: Str) -> Text {
  if snow >= noticeable { "{snow.to_fixed(1)} {unit}" } else { "-" }
}

fn signed(change: F64) -> Text {
  size = change.abs().to_fixed(1)
  if size == "0.0" { size } else if change > 0.0 { "+{size}" } else { "-{size}" }
}

// Returns a line for each calm slope that collects snow.
fn shelter_warnings(outlooks: [SlopeOutlook]) -> List<Text> {
  outlooks
    .filter(slope => slope.collects_in_shelter())
    .map(slope => "Warning: no snow drifts on {slope.name}, but some blows in and settles there.\n")
}

fn lift_table(outlooks: [LiftOutlook], more: [Column]) -> Text {
  speeds = outlooks.map(lift => "{lift.strongest.as_printed()} m/s")
  sides = outlooks.map(lift => unless_calm(lift, "the {lift.strongest.from.name}"))
  distances = outlooks.map(lift => {
    unless_calm(lift, "{lift.strongest.distance.to_fixed(0)} m of {lift.length.to_fixed(0)} m")
  })

  columns: List<Column> = [
    Column("Lift", :left, List.filled_by(outlooks.size, at => lift_title(at, outlooks[at].name))),
    Column("Strongest crosswind", :right, speeds),
    Column("From", :left, sides),
    Column("Where", :left, distances),
  ]

  table_of(columns + more)
}

// A crosswind that prints as 0 has no side, place or time.
fn unless_calm(lift: LiftOutlook, entry: Str) -> Text {
  if lift.strongest.as_printed() == 0 { "-" } else { entry }
}

fn worst_time(lift: LiftInStorm) -> Text { unless_calm(lift.worst, time_text(lift.when)) }

fn yes_or_no(lift: LiftOutlook, limit: Limit?) -> List<Text> {
  if limit is some(speed) and lift.strongest.puts_on_hold(speed) { ["yes"] } else { ["no"] }
}

fn hold_times(stops: [Hold]) -> List<Text> {
  if stops.is_empty() { return ["no"] }
  stops.map(hold => "{time_text(hold.start)} to {time_text(hold.end)}")
}

// Each lift that has a limit gets a row for each of its answers.
fn hold_table(places: Places, answers: [List<Text>]) -> Text {
  var rows: List<List<Text>> = [["Lift", "Limit", "On hold"]]
  for at, lift in places.lifts {
    limit = places.limits.get(at) else continue
    for answer in answers[at] {
      rows.push([lift_title(at, lift.name), "{limit} m/s", answer])
    }
  }

  unicode.format_table(rows, [:left, :right, :left])
}

// Returns a line for each place that's near a cliff.
fn cliff_warnings(places: Places, ground: Terrain) -> List<Text> {
  near = cliffs.nearby(places, ground)
  titles = near.slopes.map(at => slope_title(at, places.slopes[at].name))
    + near.lifts.map(at => lift_title(at, places.lifts[at].name))
  titles.map(title => "Warning: {title} is near a cliff, so its wind may be far off.\n")
}

test "a share is rounded, but never to none or all" {
  cells = List.filled_by(1000, at => Total { top_wind: F64(at), change: 0.0, slab: 0.0 })
  expect [0.0, 1.0, 125.0, 999.0, 1000.0].map(limit => share(cells, cell => cell.top_wind < limit))
    == ["0%", "<1%", "13%", ">99%", "100%"]
}
