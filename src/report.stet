// Puts the forecaster's report together.
import unicode
import ./forecast { Forecast }
import ./lifts { LiftOutlook }
import ./places { Places }
import ./terrain { Terrain }
import ./wind { Winds }

pub fn write(ground: Terrain, places: Places, forecast: Forecast) -> Text {
  winds = wind.near_ground(ground, forecast)
  var sections: List<Text> = [summary(ground, forecast, winds)]
  if places.lifts.size > 0 {
    sections.push(lift_table(places.lifts.map(lift => lifts.assess(lift, ground, winds))))
  }

  sections.join("\n")
}

fn summary(ground: Terrain, forecast: Forecast, winds: Winds) -> Text {
  speeds = winds.cells.map(each => each.length())
  weakest = speeds.min() else panic("a grid has a cell")
  strongest = speeds.max() else panic("a grid has a cell")
  """
    Forecast  {forecast.speed} m/s from {forecast.from}°, in {forecast.stability.name.replace("_", " ")} air
    Ground    {winds.columns} by {winds.rows} cells of {ground.cell_size} m, from {ground.lowest().to_fixed(0)} to {ground.highest().to_fixed(0)} m high
    Wind      {weakest.to_fixed(1)} to {strongest.to_fixed(1)} m/s, at {wind.reading_height} m above the ground

    """
}

fn lift_table(outlooks: [LiftOutlook]) -> Text {
  var rows: List<List<Text>> = [["Lift", "Strongest crosswind", "From", "Where"]]
  for outlook in outlooks {
    crosswind = outlook.strongest
    speed = crosswind.speed.to_fixed(1)
    (from, place) = if speed == "0.0" {
      ("-", "-")
    } else {
      (
        "the {crosswind.from.name}",
        "{crosswind.distance.to_fixed(0)} m of {outlook.length.to_fixed(0)} m",
      )
    }

    rows.push([outlook.name, "{speed} m/s", from, place])
  }

  unicode.format_table(rows, [:left, :right, :left, :left])
}
