// Labels each slope by what drifting does to it.
import ./drift { Drift }
import ./forecast { Speed }
import ./grid { Grid }
import ./outline
import ./places { Place }
import ./terrain { Terrain }

pub type Label = scoured | loading | mixed | unchanged

// Losses or gains name a slope if they cover at least this many times the other's area.
const dominance = 4

pub fn label_of(cells: [Drift], threshold: Speed) -> Label {
  spec is_calm = every cell in cells { not (cell.speed >= threshold) }
  spec lost = cells.count(cell => cell.change <= -0.5)
  spec gained = cells.count(cell => cell.change >= 0.5)

  // A slope is unchanged when the wind nowhere reaches the threshold.
  claim if every cell in cells { cell.speed < threshold } { result == :unchanged }
  claim (result == :unchanged) == (is_calm or lost + gained == 0)
  claim (result == :scoured) == (not is_calm and lost > 0 and 5 * lost >= 4 * (lost + gained))
  claim (result == :loading) == (not is_calm and gained > 0 and 5 * gained >= 4 * (lost + gained))

  // A windy slope that collects snow anywhere is never passed off as unchanged.
  claim if not is_calm and cells.any(cell => cell.gains()) { result != :unchanged }

  if not cells.any(cell => cell.speed >= threshold) { return :unchanged }
  losing = cells.count(cell => cell.loses())
  gaining = cells.count(cell => cell.gains())
  if losing + gaining == 0 { return :unchanged }
  if losing >= dominance * gaining { return :scoured }
  if gaining >= dominance * losing { :loading } else { :mixed }
}

pub data SlopeOutlook { name: Text, label: Label, cells: List<Drift> }

// Returns one outlook for each slope, in order.
pub fn assess(
  slopes: [Place],
  ground: Terrain,
  drifts: Grid<Drift>,
  threshold: Speed,
) -> List<SlopeOutlook> {
  claim result.size == slopes.size
  claim every at, outlook in result {
    outlook.name == slopes[at].name and outlook.label == label_of(outlook.cells, threshold)
  }

  slopes.map(slope => {
    cells: List<Drift> =
      outline.cells_of(slope, ground).map(cell => drifts.at(cell.column, cell.row))
    SlopeOutlook { name: slope.name, label: label_of(cells, threshold), cells }
  })
}

// Returns true if snow blows in from elsewhere and settles, though the label doesn't say so.
pub fn SlopeOutlook.collects_in_shelter(self) -> Bool {
  @label == :unchanged and @cells.any(cell => cell.gains())
}
