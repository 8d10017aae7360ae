# Notes

## Open questions
- **Is "the wind nowhere reaches the drifting threshold" about the slope or the whole mountain?** It's
  read as the slope, which meets both readings. But a calm slope just behind a windy crest does collect
  snow. Such a slope keeps the label `unchanged`, and the report warns about it by name.

## Rules that must always hold
1. Air never passes through a face marked as ground.
2. No air is created or lost: what enters a cell of air leaves it.
3. The wind is the smallest change to the forecast that keeps rules 1 and 2.
4. Each slope gets exactly one label: scoured, loading, mixed or unchanged.
5. A slope is unchanged when the wind nowhere on it reaches the drifting threshold.
6. No point of a lift has a stronger crosswind than the one that's reported.
7. A grid with a missing height is refused.

## Other rules
- Before it's changed, the forecast wind is the same at every height. Level ground leaves it as it is.
- A vertical change to the wind counts 0.5, 1, 4 or 16 times a horizontal one, from unstable air to
  very stable.
- Beyond the grid, the ground carries on at the heights of its edge, so results near an edge are rougher.
- Every wind is read 10 m above the ground, even where a lift's cable hangs higher. Drifting uses the
  whole wind, including its climb along a slope. A crosswind is horizontal.
- A wind that equals the threshold reaches it.
- Blown snow takes about 50 m to be picked up or to settle, and drifts weigh 300 kg/m³.
- A height is missing if it's the header's `NODATA_value`, isn't a number, or is outside -1000 to
  9000 m, as the usual gap markers are.
- A grid's rows may wrap over lines. But if it has as many lines as rows, each must have `ncols` heights.
- Cells are from 0.1 m to 100 km wide, which refuses a grid in degrees. Speeds are from 0 to 200 m/s.
- Ground that's too jagged to solve, such as kilometer-high spikes on meter-wide cells, is refused.
- A slope has the cells whose centers are inside its outline. If there are none, it has those that the
  outline runs through. Slopes may overlap.
- A point outside the grid is refused. So are two slopes, or two lifts, whose names match, whatever their case.
- A character on a map shows the mean of its cells, so a table can show a peak that the map doesn't.
