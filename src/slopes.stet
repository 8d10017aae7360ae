// Labels each slope by what drifting does to it.
import math
import ./footprint { Area, Part }
import ./forecast { Speed }
import ./grid { Grid }
import ./places { Place }
import ./terrain { Terrain }
import ./totals { DeepSlab, Total }

pub type Label = scoured | loading | mixed | unchanged

// Losses or gains name a slope if they cover at least four fifths of the area that changes.
fn is_most(part: i128, changing: i128) -> Bool { 5 * part >= 4 * changing }

// The part of a slope that lies in one cell.
pub data Patch { total: Total, area: Area }

// Returns the area of the patches that pass a test.
pub fn area_where(patches: [Patch], passes: fn(Total) -> Bool) -> i128 {
  patches.sum(patch => if passes(patch.total) { i128(patch.area.size) } else { 0 })
}

// Returns how far off that area could be.
pub fn doubt_where(patches: [Patch], passes: fn(Total) -> Bool) -> i128 {
  patches.sum(patch => if passes(patch.total) { i128(patch.area.doubt) } else { 0 })
}

spec fn area_under(patches: [Patch], deep: DeepSlab) -> Int {
  patches.sum(patch => if patch.total.slab >= deep { patch.area.size } else { 0 })
}

// Returns true if at least a quarter of the whole area has a deep slab.
fn carries_slab(patches: [Patch], deep: DeepSlab) -> Bool {
  claim if result {
    10_000 * area_under(patches, deep) >= 2_499 * patches.sum(patch => patch.area.size)
  }

  claim result
    == (4 * (area_under(patches, deep) + patches.sum(patch => patch.area.doubt))
      >= patches.sum(patch => patch.area.size))

  covered = area_where(patches, cell => cell.has_slab(deep))
  prove 10_000 * patches.sum(patch => patch.area.doubt) <= patches.sum(patch => patch.area.size)
  4 * (covered + doubt_where(patches, _ => true)) >= area_where(patches, _ => true)
}

pub fn label_of(patches: [Patch], threshold: Speed, deep_slab: DeepSlab? = none) -> Label {
  spec is_calm = every patch in patches { not (patch.total.top_wind >= threshold) }
  spec lost = patches.sum(patch => if patch.total.change <= -0.5 { patch.area.size } else { 0 })
  spec gained = patches.sum(patch => if patch.total.change >= 0.5 { patch.area.size } else { 0 })
  spec margin = patches.sum(patch => {
    if patch.total.change <= -0.5 or patch.total.change >= 0.5 { patch.area.doubt } else { 0 }
  })

  spec whole = patches.sum(patch => patch.area.size)
  spec whole_margin = patches.sum(patch => patch.area.doubt)
  spec covered = if deep_slab is some(deep) { area_under(patches, deep) } else { 0 }

  spec by_slab = not is_calm and covered > 0 and 4 * (covered + whole_margin) >= whole
  spec by_totals = not is_calm and not by_slab

  // These three claims define the labels. Any other slope is mixed.
  claim (result == :unchanged) == (is_calm or (by_totals and lost + gained == 0))
  claim (result == :scoured)
    == (by_totals and lost > 0 and 5 * (lost + margin) >= 4 * (lost + gained))
  claim (result == :loading)
    == (by_slab or (by_totals and gained > 0 and 5 * (gained + margin) >= 4 * (lost + gained)))

  // The other five follow from those. They say what the forecaster relies on, and would fail if the
  // definitions had a slip that the code shared.

  // A slope is unchanged when the wind nowhere reaches the threshold, however deep its slab is.
  claim if every patch in patches { patch.total.top_wind < threshold } { result == :unchanged }

  // The margin only settles ties. It never turns less than 79.99% into four fifths, or less than
  // 24.99% into a quarter.
  claim if result == :scoured { 10_000 * lost >= 7_999 * (lost + gained) }
  claim if result == :loading {
    (gained > 0 and 10_000 * gained >= 7_999 * (lost + gained)) or 10_000 * covered >= 2_499 * whole
  }

  // A slope with a deep slab on a quarter of its area is never called scoured or mixed.
  claim if 4 * covered >= whole { result != :scoured and result != :mixed }

  // A windy slope that collects snow anywhere, however small the spot, is never passed off as
  // unchanged.
  claim if not is_calm and patches.any(patch => patch.total.gains()) { result != :unchanged }

  if not patches.any(patch => patch.total.top_wind >= threshold) { return :unchanged }
  if deep_slab is some(deep) and carries_slab(patches, deep) { return :loading }
  losing = area_where(patches, cell => cell.loses())
  gaining = area_where(patches, cell => cell.gains())
  changing = losing + gaining
  if changing == 0 { return :unchanged }
  doubt = doubt_where(patches, cell => cell.loses() or cell.gains())
  prove 0 <= 10_000 * margin <= lost + gained
  if is_most(losing + doubt, changing) { return :scoured }
  if is_most(gaining + doubt, changing) { :loading } else { :mixed }
}

pub data SlopeOutlook { name: Text, label: Label, patches: List<Patch> } where patches.size > 0

pub fn SlopeOutlook.top_wind(self) -> F64 {
  claim any patch in @patches { identical(patch.total.top_wind, result) }
  claim every patch in @patches { not (patch.total.top_wind > result) }

  @patches.map(patch => patch.total.top_wind).max() else panic("a slope has a cell")
}

// Returns the greatest change, which isn't a gain if none of the slope is gaining.
pub fn SlopeOutlook.deepest_gain(self) -> F64 {
  claim any patch in @patches { identical(patch.total.change, result) }
  claim every patch in @patches { not (patch.total.change > result) }

  @patches.map(patch => patch.total.change).max() else panic("a slope has a cell")
}

pub fn SlopeOutlook.deepest_slab(self) -> F64 {
  @patches.map(patch => patch.total.slab).max() else panic("a slope has a cell")
}

// Returns the mean of the changes, in which each cell counts by how much of the slope lies in it.
pub fn SlopeOutlook.mean_change(self) -> F64 {
  math.sum_of(@patches, patch => patch.total.change * F64(patch.area.size))
    / math.sum_of(@patches, patch => F64(patch.area.size))
}

// There's a patch for each part of a footprint, with that part's area and its own cell's total.
pub spec fn are_read_from(patches: [Patch], parts: [Part], totals: Grid<Total>) -> Bool {
  patches.size == parts.size and every at, part in parts {
    totals.has(part.cell.column, part.cell.row)
      and identical(patches[at].total, totals.at(part.cell.column, part.cell.row))
      and patches[at].area == part.area
  }
}

fn patches_of(parts: [Part], totals: Grid<Total>) -> List<Patch> {
  claim are_read_from(result, parts, totals)

  parts.map(part => Patch { total: totals.at(part.cell.column, part.cell.row), area: part.area })
}

// Returns one outlook for each slope, in order.
pub fn assess(
  slopes: [Place],
  ground: Terrain,
  totals: Grid<Total>,
  threshold: Speed,
  deep_slab: DeepSlab? = none,
) -> List<SlopeOutlook> {
  claim result.size == slopes.size
  claim every at, outlook in result {
    outlook.name == slopes[at].name
      and outlook.label == label_of(outlook.patches, threshold, deep_slab)
  }

  claim every at, outlook in result {
    are_read_from(outlook.patches, footprint.of_slope(slopes[at], ground), totals)
  }

  slopes.map(slope => {
    patches = patches_of(footprint.of_slope(slope, ground), totals)
    SlopeOutlook { name: slope.name, label: label_of(patches, threshold, deep_slab), patches }
  })
}

// Returns true if snow blows in from elsewhere and settles, though the label doesn't say so.
pub fn SlopeOutlook.collects_in_shelter(self) -> Bool {
  @label == :unchanged and @patches.any(patch => patch.total.gains())
}

// A slope's top wind and deepest gain are at least those of any area whose cells it has.
pub proof fn covers_its_parts(
  slopes: [Place],
  ground: Terrain,
  totals: Grid<Total>,
  threshold: Speed,
  deep_slab: DeepSlab?,
  outer: Size,
  inner: Size,
) {
  require outer < slopes.size, inner < slopes.size

  claim if assess(slopes, ground, totals, threshold, deep_slab) returns outlooks {
    if footprint.of_slope(slopes[outer], ground) returns whole
        and footprint.of_slope(slopes[inner], ground) returns within {
      if every part in within {
        any other in whole { other.cell == part.cell }
      } {
        not (outlooks[inner].top_wind() > outlooks[outer].top_wind())
          and not (outlooks[inner].deepest_gain() > outlooks[outer].deepest_gain())
      }
    }
  }
}

// A deep slab changes nothing about a slope but its label. All its numbers come from its patches.
pub proof fn keeps_the_numbers(
  slopes: [Place],
  ground: Terrain,
  totals: Grid<Total>,
  threshold: Speed,
  deep: DeepSlab,
) {
  claim if assess(slopes, ground, totals, threshold, none) returns plain
      and assess(slopes, ground, totals, threshold, deep) returns outlooks {
    outlooks.size == plain.size and every at, outlook in outlooks {
      outlook.name == plain[at].name and identical(outlook.patches, plain[at].patches)
    }
  }
}

// A slope that's loading with one deep slab is loading with any smaller one.
pub proof fn loads_with_a_smaller_slab(
  patches: [Patch],
  threshold: Speed,
  deep: DeepSlab,
  smaller: DeepSlab,
) {
  require smaller <= deep

  claim if label_of(patches, threshold, deep) == :loading {
    label_of(patches, threshold, smaller) == :loading
  }
}
