// Holds drawn storms to what their lines give, when each is run alone and added up by hand.
import ./forecast { Forecast, Stability }
import ./report
import ./samples
import ./storm { time_text }
import ./wind_findings

fn ground() -> Terrain {
  samples.shaped(4, 2, (x, y) => 20.0 * (-(x * x + 2.0 * x * y + 3.0 * y * y) / 300.0).exp())
}

fn resort(limit: Str = "5") -> Places {
  places.parse(
    """
      slope West: -20,-10 3,-10 -4,10 -20,10
      slope Corner: 12,2 19,2 19,9
      slope Line: -15,5 0,0 15,-5
      lift Free: -20,0 20,0
      lift Chair: -5,-10 5,10
      limit Chair: {limit}
      """,
    ground(),
  )
}

// There are few winds, so that they often repeat, and tie.
type Pace = Int where 0 <= it <= 3
type Quarter = Int where 0 <= it <= 3
type Minutes = Int where 2 <= it <= 3000
data Line { pace: Pace, quarter: Quarter, is_stable: Bool, minutes: Minutes }
type Lines = List<Line> where 1 <= it.size <= 5

fn Line.forecast(self) -> Forecast {
  stability: Stability = if @is_stable { :stable } else { :neutral }
  Forecast { speed: [0.0, 4.0, 9.0, 9.01][@pace], from: 90.0 * F64(@quarter), stability }
}

fn minute(at: Int) -> Text { time_text(Moment.epoch() + 1m * at) }
fn start_of(lines: [Line], at: Int) -> Int { lines[..at].sum(line => Int(line.minutes)) }

fn row(start: Int, wind: Forecast) -> Text {
  "{minute(start)} {wind.speed} {wind.from} {wind.stability.name}\n"
}

// `more` goes after the line at that position.
fn storm_of(lines: [Line], at: Int = 0, more: Str = "") -> Storm {
  var rows = List.filled_by(lines.size, each => row(start_of(lines, each), lines[each].forecast()))
  rows[at] += more
  storm.parse("{rows.join("")}{minute(start_of(lines, lines.size))} end", :unstable)
}

// Returns what follows the chair's name, in each row that it has in a report.
fn chair_rows(output: Str) -> List<Text> {
  rows = output.lines().filter_map(line => line.strip_prefix("L2 Chair"))
  rows.map(line => line.words().list().join(" "))
}

test "a lift's row and its holds come from the periods that give them alone" (
  lines: Lines,
  limiting: u8,
) {
  alone = lines.map(
    line => chair_rows(report.write_wind(ground(), resort(), line.forecast(), 5.0, none))[0]
  )
  printed = alone.map(each => each.cut(' ').0.to_float() else panic("a row starts with a speed"))

  // The limit is one of the crosswinds, so there's always a tie.
  limit = max(printed[Int(limiting) % lines.size], 0.1).to_fixed(1)
  is_held = lines.map(line => {
    report.write_wind(ground(), resort(limit), line.forecast(), 5.0, none).ends_with("yes\n")
  })

  var worst = 0, stops = List<Text>()
  for at in 0..lines.size {
    if printed[at] > printed[worst] { worst = at }
    if is_held[at] and (at == 0 or not is_held[at - 1]) {
      until = at + (is_held[at..].find(false) else lines.size - at)
      stops.push("{minute(start_of(lines, at))} to {minute(start_of(lines, until))}")
    }
  }

  if stops.is_empty() { stops.push("no") }
  when = if printed[worst] == 0.0 { "-" } else { minute(start_of(lines, worst)) }
  shown = chair_rows(report.write_storm(ground(), resort(limit), storm_of(lines), 5.0, none))
  expect shown[0] == "{alone[worst]} {when}"
  expect shown[1..] == stops.map(stop => "{limit} m/s {stop}")
}

fn is_near(a: F64, b: F64) -> Bool { (a - b).abs() <= 1e-9 }

test "a slope has the sum of what each period gives alone" (lines: Lines, is_old_snow: Bool) {
  threshold: Speed = if is_old_snow { 10.0 } else { 5.0 }
  alone = lines.map(line => wind_findings.of(ground(), resort(), line.forecast(), threshold))
  found = of(ground(), resort(), storm_of(lines), threshold)
  expect found.weakest_wind
    == alone.flat_map(run => run.totals.cells.map(cell => cell.top_wind)).min()
  for at, outlook in found.slopes {
    var deepest = 0.0, volume = 0.0, area = 0.0
    for place, patch in outlook.patches {
      var total = 0.0, slab = 0.0, top = 0.0
      for period, line in lines {
        daily = alone[period].slopes[at].patches[place].total
        total += daily.change * F64(line.minutes) / 1440.0
        slab += daily.change * F64(line.minutes) / 1440.0
        if slab < 0.0 { slab = 0.0 }
        top = max(top, daily.top_wind)
      }

      expect is_near(patch.total.change, total) and patch.total.top_wind == top
      expect is_near(patch.total.slab, slab)
      deepest = max(deepest, slab)
      volume += total * F64(patch.area.size)
      area += F64(patch.area.size)
    }

    expect is_near(outlook.deepest_slab(), deepest)
      and is_near(outlook.mean_change(), volume / area)
    if alone.all(run => run.slopes[at].top_wind() < threshold) {
      expect outlook.label == :unchanged
    }
  }
}

test "splitting a period changes nothing in the report" (lines: Lines, which: u8, offset: u16) {
  at = Int(which) % lines.size
  cut = start_of(lines, at) + 1 + Int(offset) % (lines[at].minutes - 1)
  split = storm_of(lines, at, row(cut, lines[at].forecast()))
  expect report.write_storm(ground(), resort(), split, 5.0, 20)
    == report.write_storm(ground(), resort(), storm_of(lines), 5.0, 20)
  expect report.write_storm(ground(), resort(), split, 5.0, 20, 2.0)
    == report.write_storm(ground(), resort(), storm_of(lines), 5.0, 20, 2.0)
}

// Returns the words of each row in a report's table of slopes, and all of its other lines.
fn slopes_and_rest(output: Str) -> (List<List<Text>>, List<Text>) {
  var rows = List<List<Text>>(), rest = List<Text>()
  for section in output.split_text("\n\n") {
    for line in section.lines() {
      if section.starts_with("Slope") and not line.starts_with("Warning") {
        rows.push(line.words().map(word => "{word}"))
      } else {
        rest.push(line)
      }
    }
  }

  (rows, rest)
}

test "a deep slab adds a column, and otherwise only turns more slopes to loading as it shrinks" (
  lines: Lines,
  is_old_snow: Bool,
) {
  threshold: Speed = if is_old_snow { 10.0 } else { 5.0 }
  winds = storm_of(lines)
  (usual, rest) = slopes_and_rest(report.write_storm(ground(), resort(), winds, threshold, 20))
  var labels = usual.map(words => words[2])
  for deep in [1000.0, 8.0, 2.0, 0.5] {
    shown = slopes_and_rest(report.write_storm(ground(), resort(), winds, threshold, 20, deep))
    expect shown.1 == rest and shown.0.size == 4 and shown.0[0] == usual[0] + ["Deep", "slab"]
    for at in 1..shown.0.size {
      words = shown.0[at]
      expect words[..2] == usual[at][..2] and words[3..words.size - 1] == usual[at][3..]
      expect words[2] == labels[at] or words[2] == "loading"
      labels[at] = words[2]
    }
  }
}
