# skiwind

skiwind is a command for a ski resort's snow forecaster. It turns one regional wind forecast into the wind
over the mountain, and says which slopes will be scoured, which will collect snow and which lifts face
crosswinds. It can also add up a whole storm, and say when each lift must stop. It works by finding the
smallest change to the forecast that flows around the ground without creating or losing air.

Read its [limits](#limits) before you rely on a report.

## Running it
From this folder, build the command, and run it on the example mountain in a 9 m/s wind from the west:

    stet build -o tmp/skiwind
    tmp/skiwind example/mountain.asc example/places.txt --speed 9 --from 270 --stability stable

The report has a summary, and then maps of the ground, the wind's speed, its direction and the drifts.
It ends with these tables:

    Slope          Label      Top wind  Losing  Gaining  Deepest gain
    S1 West Face   scoured    15.8 m/s     78%       0%             -
    S2 East Bowl   loading    13.0 m/s      0%      99%   27.4 cm/day
    S3 South Spur  mixed      18.7 m/s     56%      44%   24.5 cm/day
    S4 Nursery     unchanged   9.0 m/s      0%       0%             -

    Lift                    Strongest crosswind  From       Where
    L1 Summit Express                  15.7 m/s  the left   1248 m of 1312 m
    L2 Valley T-bar                     0.8 m/s  the right  702 m of 702 m
    L3 Little Peak Gondola             12.1 m/s  the left   1373 m of 1373 m

    Lift                  Limit  On hold
    L1 Summit Express  15.0 m/s  yes
    L2 Valley T-bar    18.0 m/s  no

## What you supply
- **The heights** are an Esri ASCII grid in meters, which most mapping programs can export. Its rows may
  wrap over lines.
- **The places** are only needed for the tables. Each line is `slope NAME: X,Y X,Y X,Y …` for an outline, or
  `lift NAME: X,Y X,Y …` for a line, in the grid's coordinates. A line that begins with `#` is ignored.
  `limit NAME: 15`, before or after its lift, is the crosswind at which that lift must stop. It's from
  0.1 to 200 m/s, with one decimal at most.
- **`--speed`** is in m/s, at 10 m above open ground, and **`--from`** is in degrees clockwise from north.
- **`--storm FILE`** takes the place of those two, as shown below.
- **`--slab CM`**, with `--storm`, is the depth of slab that you count as deep, from 0.5 to 1000 cm.
- **`--stability`** is `unstable`, `neutral` (the default), `stable` or `very-stable`.
- **`--threshold`** is the wind at which snow starts to drift. The default, 5 m/s, suits fresh, dry snow.
- **`--width`** sets the maps' width, and **`--no-maps`** leaves them out.

The command exits with 1 if a file is refused, 2 for a wrong option or a file that can't be read, and 3 if
the report couldn't be written.

## Reading the report
Each slope gets one of four labels, by what happens in the cells of the grid that it covers.

| Label | Meaning |
|-|-|
| unchanged | The wind nowhere on the slope reaches the threshold, or no cell is losing or gaining |
| scoured | At least four fifths of the area that changes is losing |
| loading | At least four fifths of the area that changes is gaining |
| mixed | Anything else |

A cell is *losing* or *gaining* if its snow changes by at least 0.5 cm a day. Top wind, Deepest gain
and the threshold look at all of a slope's cells. Losing, Gaining and the four fifths above go by area,
so each cell counts by how much of the slope lies in it.

A slope is *calm* if the wind nowhere on it reaches the threshold. It's unchanged even if snow blows onto it
from elsewhere, and then **a warning follows the table**.

A crosswind's side and distance are for a rider who sets off from the lift's first point. A lift
is *on hold* when its strongest crosswind, as printed, is at least its limit.

The report ends with a warning for each place that's [near a cliff](#cliffs), slopes first:

    Warning: L1 Rim is near a cliff, so its wind may be far off.

## A whole storm
Each line of a storm has a time, a speed, a direction and, if it isn't `--stability`'s, a stability. Its
wind lasts until the next line's time, which makes a *period*. Times must rise, and have no zones or clock
changes. The last line is `end`. This is example/storm.txt, without its comments:

    2027-01-09 06:00 8 250
    2027-01-09 18:00 14 280 stable
    2027-01-10 03:00 6 340
    2027-01-10 09:00 12 80
    2027-01-10 18:00 end

Run it with:

    tmp/skiwind example/mountain.asc example/places.txt --storm example/storm.txt

The report ends like this:

    Slope          Label      Top wind  Losing  Gaining  Deepest gain  Mean change  Fresh slab
    S1 West Face   mixed      26.0 m/s     35%      61%        8.0 cm      -2.8 cm     13.3 cm
    S2 East Bowl   loading    22.6 m/s      0%     100%       38.3 cm     +12.9 cm     38.3 cm
    S3 South Spur  mixed      29.8 m/s     56%      43%       38.5 cm      -3.1 cm     38.5 cm
    S4 Nursery     unchanged  13.4 m/s      0%       0%             -       0.0 cm           -

    Lift                    Strongest crosswind  From      Where             When
    L1 Summit Express                  23.1 m/s  the left  1264 m of 1312 m  2027-01-09 18:00
    L2 Valley T-bar                     7.2 m/s  the left  702 m of 702 m    2027-01-10 03:00
    L3 Little Peak Gondola             18.4 m/s  the left  1373 m of 1373 m  2027-01-09 18:00

    Lift                  Limit  On hold
    L1 Summit Express  15.0 m/s  2027-01-09 18:00 to 2027-01-10 03:00
    L1 Summit Express  15.0 m/s  2027-01-10 09:00 to 2027-01-10 18:00
    L2 Valley T-bar    18.0 m/s  no

- **Totals.** Each period has the wind and the drifting that its forecast gives alone. A cell's total is
  the sum of each period's cm/day times its days, and it's losing or gaining from 0.5 cm. The labels,
  shares, Deepest gain, the warning and the drift map go by those totals. Mean change is their mean,
  by area.
- **Winds.** Top wind, the summary's Wind and the threshold look at all periods. The two wind maps show
  the earliest period with the highest forecast speed.
- **Fresh slab** is the slope's deepest at the end. A cell's slab starts at 0, and each period adds its
  gain or takes its loss, never going below 0. So **a slope that's stripped and then reloaded can carry a
  slab whatever its label says,** and one that's deeper than its Deepest gain. `--slab` brings that
  into the labels.
- **Lifts.** A lift's row is from the earliest period with its strongest crosswind, as printed, and When is
  that period's start. Periods on hold that follow one another make one hold.

### Deep slabs
Fresh slab may be just one cell. To see how much of each slope is left with a deep slab, say what's deep:

    tmp/skiwind example/mountain.asc example/places.txt --storm example/storm.txt --slab 10

The slopes' table gets a last column, and South Spur is now loading:

    Slope          Label      Top wind  Losing  Gaining  Deepest gain  Mean change  Fresh slab  Deep slab
    S1 West Face   mixed      26.0 m/s     35%      61%        8.0 cm      -2.8 cm     13.3 cm        25%
    S2 East Bowl   loading    22.6 m/s      0%     100%       38.3 cm     +12.9 cm     38.3 cm        50%
    S3 South Spur  loading    29.8 m/s     56%      43%       38.5 cm      -3.1 cm     38.5 cm        42%
    S4 Nursery     unchanged  13.4 m/s      0%       0%             -       0.0 cm           -         0%

- **Deep slab** is the share of the slope's whole area whose slab at the storm's end is at least that
  depth, before any rounding. It's weighed and printed as Losing and Gaining are.
- **A slope is loading if that share is at least a quarter,** whatever its totals say. With less, it keeps
  its usual label. This goes by the share itself, so West Face's 24.7% prints as 25% but isn't enough.
- **A calm slope is still unchanged,** however deep a slab blows onto it. Its share is shown, and so is
  the warning.

Nothing else in the report changes.

## Which cells a place has
A slope has every cell of which its outline encloses some area, but not one that it only touches. The
outline may run either way round. If it crosses itself, ground that it goes around twice is outside. But
an outline that's one list of points, given two or more times over, is that list once, on the maps too.
Any copy may end with its first point.

An outline that encloses no area, such as a line, has every cell in which it runs for some length,
however short, but not one that it only touches at a point. Each counts once, and all count the same.
Along a border it has the cells to the east or north, and along the grid's edge, those beside it. A lift's
cells, for the cliffs' warnings, are found in the same way.

## Limits
### The model
- **It conserves air and knows nothing else about it.** It has no gusts, trees, lee eddies or downslope
  storms, so it overstates the wind behind a sharp crest.
- **Use the depths only to compare slopes.** They assume an endless supply of loose snow, and haven't been
  checked against measurements.

### The grid
- **The grid should reach well beyond the slopes and lifts.** Results near an edge are rougher, and drifting
  at the windward edge can be hidden. A tiny grid can understate the top wind by a few percent.
- **Cropping can also take a lift off hold.** On the example mountain, in a neutral wind of 9 m/s from 270°,
  a close crop took Summit Express from 14.2 to 12.1 m/s.
- **A grid with a missing height is refused.** A height is missing if it's the header's `NODATA_value`,
  isn't a number, or is outside -500 to 9000 m. Sea at 0 m is ground.
- **A very high cliff is refused, and a shallow gap can go unnoticed.** Gaps are often filled with 0 and not
  declared, so a height also counts as missing if two cells that share a side differ by more than 500 m, and
  by more than five cell widths. A true cliff of that size is refused, and an undeclared gap with a smaller
  step passes for ground.
- **A wrapped grid can be mistaken for a swapped one.** If `ncols` and `nrows` differ, and there are `ncols`
  lines with `nrows` heights each, the two seem to be swapped, and the grid is refused. A file that wraps to
  just that shape is refused too, so give each of its rows a line.
- **A swap can go unnoticed.** That check needs the header and the heights on separate lines, with each key
  beside its value.

### The places
- **A stray point can overstate a lift's crosswind.** Every span counts, however short, and such a point
  can make one that runs across the line.
- **A line that's joined onto the end of a comment is part of that comment,** so its place is lost with no
  warning.
- **A name may have colons, but not one that's followed by an X,Y point.** That's how two places look when
  their lines are joined, so the line is refused.

### Cliffs
The grid can't show a cliff's face, so **near a cliff, the wind can be far from the smallest change.** At
10 m/s, a lift 10 m behind the rim of a 100 m cliff shows 13.9 m/s in 1 m cells, where the exact answer
is 16.5. Finer cells can make it worse. That's why such places get a warning, in one wind or in a storm.

- **A cliff** is two cells that share a side and differ by more than 5 m, and also by more than two cell
  widths.
- **A place is near it** if one of its cells is at most twice that step from either of the two, from center
  to center on the map.
- **A place with no warning can still be off.** In stable air the error reaches beyond the warnings, and a
  gentler sharp edge on coarse cells gets none.

### Time and memory
These figures are for four cores.

- **One wind** on 200 by 200 heights takes under a second. A million heights take about 10 seconds and
  1.1 GB, and a high cliff on fine cells can make that two minutes.
- **The memory is for a roughly square grid.** One of 100000 by 1 took 3.8 GB.
- **A storm** of 72 different hourly winds on 200 by 200 heights takes about 11 seconds and 80 MB. A longer
  one takes more time, but keeps no more grids: 200 winds took 29 seconds and about the same memory.
- **A storm from one direction is much quicker,** since a change of speed needs no new solving. On a million
  heights, 72 hourly westerlies take about 20 seconds and 1.1 GB. Each other stability adds the time of one
  wind, and so does each change of direction. With all four stabilities, and calms between, it took
  57 seconds and 1.3 GB.

## What's proved, checked and tested
`stet prove` proves the claims in the code for every input, and `stet test --scripts` runs the tests.

### Proved
These hold for any run that ends with a report. They cover the judging, but not what goes in or comes out.

- **Air.** None flows through a face marked as ground. What enters a cell of air leaves it, exactly, and
  two neighbors agree on the flow between them. No wind is reported until it has been checked against
  those flows, as described below.
- **Heights.** A grid that's accepted has as many heights as its `ncols` and `nrows` say, and each cell
  has the number from its own place in the file. Each is from -500 to 9000, and none is the header's
  `NODATA_value`. No report is written for a grid with a step over the limit above, give or take 1e-11 m
  for rounding, and that check refuses no other grid.
- **Labels.** Each slope gets exactly one label, by the table above, from the wind and snow in its own
  cells. It has at least one cell. The allowance for rounded coordinates never lets less than 79.99% pass
  for four fifths. In a storm, the table is applied to the totals, unless a deep slab decides the label.
- **Calm slopes.** A slope is unchanged if it's calm: the wind is below the threshold in all its cells,
  and in every period of a storm. If it isn't calm, and any cell is gaining, it's never unchanged. A wind
  within half a millionth of a m/s of the forecast speed counts as that speed.
- **Deep slabs.** A slope with a deep slab on a quarter of its area is loading, unless it's calm, and so
  is never scoured or mixed. With less than 24.99%, it keeps its usual label. Given the same totals and
  slabs, `--slab` changes only a slope's label, and a slope that's loading with one depth is loading with
  any smaller one.
- **Top wind and deepest gain** are the greatest in any of a slope's cells. So they're at least those of
  any other slope whose cells it has.
- **Crosswinds.** Some point of a lift has the crosswind that's found, and none has more than 0.01 m/s
  above it. The table then rounds it to a tenth, so it may print up to 0.06 m/s too low. This holds for
  each period of a storm too, on grids of up to 100,000 cells a side and in winds of up to 1000 m/s.
- **Cliffs.** Given how far each cell's cliffs reach, the cells that count as near are just those in reach of
  one.
- **A storm's holds** cover exactly the periods whose wind, run alone, puts the lift on hold. They're in
  time order, within the storm, and have a break between them. No period has a stronger crosswind, as
  printed, than the lift's row.
- **Each period of a storm** has the very wind that its forecast gives alone. At most eight solved winds are
  kept for reuse. If a storm's winds have one direction, and its calms have one, at most eight are solved.
- **Splitting a period** in two, with the same wind, gives the very same storm, and so the same report.

### Checked on every run
If either check fails, the grid is refused with a message that says why.

- The equations for the smallest change are solved, in every cell, to a millionth of the forecast wind.
- In every cell, the vertical wind that the report reads is the one that the proved flows need, to a
  ten-thousandth of the forecast wind plus the rounding of the flows. The report's horizontal wind is
  read from those same flows.

### Only tested
- **Reading the input** is only tested: the options, the places, the limits and the storm's file, and
  handing them to the proved code. So are reading a grid's corner and cell size, refusing uneven rows or
  swapped sizes, and accepting a good grid.
- **The smallest change** is compared with a separate model built from the cells' shapes, on grids of up to
  a thousand heights. The model shares the solver's cells, and so its lid and sides.
- **The wind at 10 m** is within 1% of the forecast speed of the exact solutions for a long ridge and for
  round hills, with the wind at a slant to the grid, in each stability, and on slopes of up to 35° in neutral
  air. Those hills are smooth, and at least 20 cells across. No test compares rougher ground with an exact
  solution, and beside a cliff the wind is known to be off.
- **Cropping** a smooth mountainside, where the ground beyond is level with the grid's edge, changes the wind
  by less than 5% of the forecast speed. On a tiny, rough grid it can be more.
- **Drifting** only moves snow, and never takes it from a calm cell. Level ground drifts just if the forecast
  reaches the threshold, on speeds of up to 12 decimals.
- **A slope's cells,** its area in each, and its printed shares are compared with a separate model of the
  ground inside its outline. An outline gives the same report however often it's given.
- **A line's cells** are compared with an exact model, whichever points it's drawn with, and in large
  coordinates.
- **A lift's place and direction** on the grid are only tested. So are a crosswind's side, distance and
  When, and the `yes` or `no` for a single forecast.
- **Finding the cliffs,** their reach and the places near them is compared with an exact model, with steps
  and distances that tie.
- **A storm's totals,** slabs, top winds, mean changes and printed lift rows and holds are compared with its
  winds run alone and added up. `--slab` leaves the totals, the slabs and the rest of the report alone.
- **The output** is only tested: the rounding, the printed tables, the maps, the messages and the exit codes.

## Finding your way in the code
The modules are in src/, and most have their tests beside them. NOTES.md has the rules that must always hold.

| Job | Modules |
|-|-|
| Reading the options and the files | main, terrain, places, storm, text_file |
| Solving the wind | wind, which uses mesh, equations, solver, multigrid, flow and balance |
| Moving the snow | drift for one wind's rate in cm/day, and totals for the depths in cm |
| Finding a place's cells | footprint for the tables and warnings, and map_cells for the maps |
| Judging the places | slopes, lifts, holds, cliffs |
| Putting those steps together | wind_findings for one wind, and storm_findings and patterns for a storm |
| Printing | report, maps, canvas |

The tests in src/end_to_end/ run the whole command on a simulated machine, and the scripts in test/ run
the built one on large grids.
