# Notes

## Open questions
None.

## Rules that must always hold
1. Air never passes through a face marked as ground.
2. No air is created or lost: what enters a cell of air leaves it.
3. The wind is the smallest change to the forecast that keeps rules 1 and 2. Near a cliff, it can be far
   from that. In stable air the error reaches beyond rule 15's warnings, and a gentler sharp edge on
   coarse cells gets none.
4. Each slope gets exactly one label: scoured, loading, mixed or unchanged.
5. A slope is unchanged when the wind nowhere on it reaches the drifting threshold, even if snow
   blows onto it from elsewhere. In a storm, that means in any period, and however deep its slab is.
6. No point of a lift has a stronger crosswind than the one that's reported, allowing 0.01 m/s for
   rounding.
7. No report comes from a grid with a missing height. That includes two cells that share a side and
   differ by more than 500 m, and also by more than five cell widths.
8. A slope's top wind and deepest gain are at least those of any area inside it.
9. A line's row in the table depends only on the ground that it runs over, and not on which points were
   used to draw it.
10. A lift's holds cover exactly the periods whose wind, run alone, puts it on hold.
11. Splitting a period in two, with the same wind, changes nothing in the report.
12. With `--slab`, a slope with a deep slab on at least a quarter of its area is never called scoured or
    mixed. It's loading, unless rule 5 makes it unchanged.
13. Giving `--slab` changes no number that the report has without it.
14. If a slope is loading with one `--slab`, it's loading with any smaller one.
15. Every place near a cliff gets exactly one warning that says so, and no other place does.
16. Giving a whole outline twice changes nothing in the report.
17. Each period of a storm has the wind that its forecast gives alone.
18. A storm keeps no more than a fixed number of grids in memory, however long it is.

## Other rules
- Before it's changed, the forecast wind is the same at every height. Level ground leaves it as it is.
- A vertical change to the wind counts 0.5, 1, 4 or 16 times a horizontal one, from unstable air to
  very stable.
- Beyond the grid, the ground carries on at the heights of its edge, so results near an edge are rougher.
  Snow is taken to arrive there with a full load, which can hide drifting in the windward edge's cells.
- Every wind is read 10 m above the ground, even where a lift's cable hangs higher. Drifting uses the
  whole wind, including its climb along a slope. A crosswind is horizontal.
- Between the cells' centers, a lift's wind is a blend of the four around it.
- A wind that equals the threshold reaches it, to any number of decimals. One that's within half a
  millionth of a m/s of the forecast speed is taken to be that speed, as it is on level ground.
- Blown snow takes about 50 m to be picked up or to settle, and drifts weigh 300 kg/m³.
- A height is missing if it's the header's `NODATA_value`, isn't a number, or is outside -500 to
  9000 m, as the usual gap markers are.
- Steps are looked at last, so a grid's other faults are reported first. The message names the first
  step in the file, and quotes its heights as they're written. The limit allows 1e-11 m for rounding.
- A cliff's least step and its reach each allow 1e-10 m for rounding.
- A line of any file may end with LF, CR LF or a bare CR.
- If a grid has as many lines as rows, each must have `ncols` heights. That and swapped sizes are reported
  before a missing height.
- Cells are from 0.1 m to 100 km wide, which refuses a grid in degrees. Speeds are from 0 to 200 m/s.
- Ground that's too jagged to solve, such as 500 m spikes on 10 cm cells in very stable air, is
  refused. So is any for which the solved wind doesn't conserve air, with a message that says so.
- Coordinates are trusted to about 15 digits, which is 10 nanometers in UTM. An outline that reaches
  less far than that into a cell only touches it, and a share that's that near to four fifths, to a
  quarter or to half a percent counts as reaching it.
- A line that's that near to a corner or a border is on it. An outline that's smaller than that all over
  has the one cell that it's in.
- Slopes may overlap.
- A slope that runs back and forth between two points is a line, though those two alone are too few. A lift
  whose points are given twice keeps them all, and so has a span from its end back to its start.
- On a map, a slope's key is amid the cells whose centers it holds, or else those that its outline runs
  through. A lift's is halfway along it. If another key is there, it moves to the nearest of those cells
  that has room, and smaller places choose first. If none has, it's named below the map.
- A point outside the grid is refused, but one that's on its edge to those 15 digits isn't.
- A point in a name is refused whether or not there are spaces between it and the colon, and whatever runs
  on from it, as in `Drop: 1,200m`. A point has no space inside it, so `Gates: 1, 2 and 3` is a name.
- Two slopes, or two lifts, whose names match are refused, whatever their case.
- A character on a map shows the mean of its cells, so a table can show a peak that the map doesn't.
- A limit is written with digits and at most one decimal, so `15.50`, `+15` and `1e1` are refused. A limit
  for no lift is looked at last, so the places file's other faults are reported first.
- A storm's times are written in full, as `2027-01-09 06:00`, with no seconds.
- A storm with no `end` is refused without naming a line. An `end` with no wind before it is at fault
  itself, and so is the first line that follows `end`.
- A storm file that isn't UTF-8 can't be read, like the other files, so it exits with 2.
- A storm is refused if any of its winds would be refused alone.
- In a storm, the wind maps' titles end with the period's start, as in `Wind speed at 2027-01-09 18:00`.
  The drift map's marks begin at 0.5 and 5 cm, however long the storm is.
- `--slab` is written as the other options' numbers are, so `+10` and `1e1` are both 10.
