# Notes

## Rules that must always hold
1. Air never passes through a face marked as ground.
2. No air is created or lost: what enters a cell of air leaves it.
3. The wind is the smallest change to the forecast that keeps rules 1 and 2. Near a cliff it can be far
   from that, so every place near a cliff gets exactly one warning that says so, and no other place does.
4. No report comes from a grid with a missing height. That includes two cells that share a side and
   differ by more than 500 m, and also by more than five cell widths.
5. Each slope gets exactly one label: scoured, loading, mixed or unchanged.
6. No point of a lift has a crosswind more than 0.01 m/s above the one that's found. That's before the
   table rounds it to a tenth.
7. A slope is unchanged when the wind nowhere on it reaches the drifting threshold, in any period of a
   storm, however much snow blows onto it and however deep its slab is. With `--slab`, any other slope that
   has a deep slab on at least a quarter of its area is loading.
8. `--slab` changes no number that the report has without it, and a slope that's loading with one depth
   is loading with any smaller one.
9. A slope's top wind and deepest gain are at least those of any area inside it.
10. A line's row in the table depends only on the ground that it runs over, and not on which points were
    used to draw it.
11. Giving a whole outline twice changes nothing in the report.
12. Each period of a storm has the wind that its forecast gives alone, and a lift's holds cover exactly the
    periods whose wind puts it on hold.
13. Splitting a period in two, with the same wind, changes nothing in the report.
14. A storm keeps no more than a fixed number of grids in memory, however long it is.

## Other rules
### Wind and snow
- Before it's changed, the forecast wind is the same at every height.
- A vertical change to the wind counts 0.5, 1, 4 or 16 times a horizontal one, from unstable air to
  very stable.
- Beyond the grid, the ground carries on at the heights of its edge, and snow arrives with a full load.
- Every wind is read 10 m above the ground, even where a lift's cable hangs higher. Drifting uses the
  whole wind, including its climb along a slope. A crosswind is horizontal.
- Between the cells' centers, a lift's wind is a blend of the four around it.
- A wind that equals the threshold reaches it, to any number of decimals.
- Blown snow takes about 50 m to be picked up or to settle, and drifts weigh 300 kg/m³.
- Ground that's too jagged to solve, such as 500 m spikes on 10 cm cells in very stable air, is refused.
  A storm is refused if any of its winds would be refused alone.

### Files and options
- A file has to be UTF-8, or it can't be read. Its lines may end with LF, CR LF or a bare CR.
- Cells are from 0.1 m to 100 km wide, which refuses a grid in degrees. Speeds are from 0 to 200 m/s.
- If a grid has as many lines as rows, each must have `ncols` heights.
- A grid's uneven rows and swapped sizes are reported before a missing height, and too great a step is
  reported last. That message names the first step in the file, and quotes its heights as they're written.
- A point outside the grid is refused.
- A point in a name is refused whether or not there are spaces between it and the colon, and whatever runs
  on from it, as in `Drop: 1,200m`. A point has no space inside it, so `Gates: 1, 2 and 3` is a name.
- Two slopes, or two lifts, whose names match are refused, whatever their case.
- An option's number may have a sign or an exponent, so `--slab +10` and `--slab 1e1` are both 10. A lift's
  limit may have neither, and `15.50` has too many decimals.
- A limit for no lift is reported after the places file's other faults.
- A storm's times are written in full, as `2027-01-09 06:00`, with no seconds.
- A storm with no `end` is refused without naming a line. An `end` with no wind before it is at fault
  itself, and so is the first line that follows `end`.

### Places
- Slopes may overlap.
- A slope that runs back and forth between two points is a line, though those two alone are too few.
- A lift whose points are given twice has a span from its end back to its start.
- Coordinates are trusted to about 15 digits, which is 10 nanometers in UTM. A point that's that near to
  the grid's edge is on it, and so is a line that's that near to a corner or a border. An outline that
  reaches less far than that into a cell only touches it, and one that's smaller than that all over has
  the one cell that it's in.
- A share that's within those 15 digits of four fifths, a quarter or half a percent counts as reaching it.
- A cliff's least step and its reach each allow 1e-10 m for rounding.

### Maps
- A character on a map shows the mean of its cells, so a table can show a peak that the map doesn't.
- A slope's key is amid the cells whose centers it holds, or else those that its outline runs
  through. A lift's is halfway along it. If another key is there, it moves to the nearest of those cells
  that has room, and smaller places choose first. If none has, it's named below the map.
- In a storm, the wind maps' titles end with the period's start, as in `Wind speed at 2027-01-09 18:00`.
  The drift map's marks begin at 0.5 and 5 cm, however long the storm is.
