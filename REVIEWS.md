# Reviews

## 2027-01-09, of c28d2fa

### Bugs
**1. A storm on a large grid takes minutes where seconds would do.** The input is a 5 km resort at 5 m,
and three days of hourly winds from the west. README.md gives a time for each of those sizes alone.

    awk 'BEGIN { print "ncols 1000\nnrows 1000\nxllcorner 0\nyllcorner 0\ncellsize 5"
      for (y = 4997.5; y > 0; y -= 5) { for (x = 2.5; x < 5000; x += 5)
        printf "%.2f ", 1800 + 700*exp(-((x-2500)^2 + (y-2500)^2)/1e6) + 2*sin(x/70)*cos(y/110)
        print "" } }' > tmp/peak.asc
    awk 'BEGIN { for (h = 0; h < 72; h++)
      printf "2027-01-%02d %02d:00 %.1f 270\n", 9 + h/24, h%24, 10 + 5*sin(h/3)
      print "2027-01-12 00:00 end" }' > tmp/storm.txt
    printf '%s\n' 'slope West: 1800,2300 2300,2300 2300,2700 1800,2700' \
      'slope East: 2700,2300 3200,2300 3200,2700 2700,2700' \
      'lift Chair: 2500,0 2500,2500' 'limit Chair: 15' > tmp/places.txt
    tmp/main tmp/peak.asc tmp/places.txt --storm tmp/storm.txt --slab 10

- Right: the report in well under a minute. These winds differ only in speed, and the flow scales with
  speed. A throwaway copy that found the flow just once printed the same report, byte for byte, in 22 s.
- Seen: the right report after **7 min 20 s** on four cores, with nothing printed meanwhile. One wind
  alone takes 7 s. Small grids show it too: 4,320 hourly winds from 36 directions took 127 s on the
  example mountain.

**2. Two places on one line are accepted, and the first is lost.** This is what `cat` makes of two places
files, if the first has no final newline. Run it on example/mountain.asc with `--speed 9 --from 270`:

    slope East Bowl: 1650,1150 2050,1150 2050,1700 1650,1700slope West Face: 1050,1200 1400,1200 1400,1750 1050,1750

- Right: a refusal that names line 1, with exit code 1. README.md gives a line one name and one outline,
  and each slope has to get its label. East Bowl alone is loading, with 16.1 cm/day.
- Seen: exit code 0, no warning, and one row, which begins with East Bowl but has West Face's numbers.
  The garbled name is the only sign.

      S1 East Bowl: 1650,1150 2050,1150 2050,1700 1650,1700slope West Face  scoured  14.7 m/s  100%  0%  -

- Lifts do the same, and so does a remark after the points. `lift A: 1900,200 1500,1450 # was: 100,100 200,200`
  reports the old line's 6.5 m/s, where the lift has 14.2. A remark with no colon is refused.

### For the owner to decide
README.md or NOTES.md names each of these gaps. All were tried on the example mountain.
- **A calm slope is unchanged under any slab** (the open question in NOTES.md). Take 12 m/s from 270°,
  very stable, for three days, with `--slab 10`. `slope Pocket: 1700,1400 1800,1400 1800,1500 1700,1500`
  is `unchanged`, with a Fresh slab of 165.5 cm and a Deep slab of 100%. The warning is printed. The
  ticket says loading and SPEC.md says unchanged. This is the gap likeliest to hurt someone.
- **An undeclared gap with a step under 500 m passes for ground.** Lower the mountain by 1500 m, and put 0
  in row 43, column 46. At 9 m/s from 270°, Nursery goes from unchanged to mixed, with 5.0 cm/day. The only
  sign is "from 0" in the summary.
- **The windward edge hides loading, with no warning.** Crop the grid at x = 1650, East Bowl's west side.
  At 9 m/s from 270°, the deepest gain in the bowl's first 50 m falls from 16.1 to 1.2 cm/day.
- **A stray point can put a lift on hold.** At that wind, `300,1400 650,1425 1000,1450` has 0.6 m/s. With
  `650,1425.1` after its middle point, it has 7.0. This errs on the safe side.

### Also tried, with nothing wrong
- 20,000 triangles and rectangles in 500 drawn storms, in small and UTM coordinates, against exact areas:
  labels, top winds and all three shares. 230 had a deep slab on exactly a quarter. In each storm,
  `--slab` changed no other number, nor the summary or the maps.
- The edges of `--slab` and of limits. Storms of one minute, of no wind, across 1970 and of 10,000 years.
- Names in other scripts and cases, bare CRs, files read from a pipe, and a full disk.
- One hill at cells of 100 m down to 4 m, whose answers converge. Cliffs of up to 400 m, grids of 1 by 1
  and 20,000 by 1, and cells of 0.1 m and 100 km.
- An outline of 100,000 points (0.5 s), and 2,000 slopes on a million heights (12 s).

## 2027-01-09, of 29ed7e1
A second look, at what the review above left out. The code hasn't changed, so its two bugs still stand.

### Bugs
**1. Beside a sheer cliff the wind isn't the smallest change, and fine cells make it worse.** A lift that
should be on hold isn't, and a calm slope is loading. The input is a 100 m cliff across level ground, in
cells of 1 m, as a laser survey gives. The lift runs 10 m behind the rim.

    awk -v c=1 'BEGIN { print "ncols", 2000/c, "\nnrows", 100/c, "\nxllcorner 0\nyllcorner 0\ncellsize", c
      for (y = 0; y < 100; y += c) { for (x = c/2; x < 2000; x += c)
        printf "%d ", (x < 1000 ? 2000 : 2100)
        print "" } }' > tmp/cliff.asc
    printf '%s\n' 'slope Foot: 950,20 990,20 990,80 950,80' \
      'lift Rim: 1010,20 1010,80' 'limit Rim: 15' > tmp/cliff.txt
    tmp/main tmp/cliff.asc tmp/cliff.txt --speed 10 --from 270 --no-maps

- Right: the first row below, by NOTES.md's rules 3 and 5. In neutral air the smallest change is potential
  flow, which is known exactly for a step of height H. With ζ in the upper half plane, the place is
  (H/π)(√(ζ²−1) + arcosh ζ), and the speed is 10 |√((ζ−1)/(ζ+1))|. A separate solver on rectangular cells
  agreed with that to 0.1 m/s.
- Seen: the other rows, by changing `c`, with exit code 0 and no word about the cliff. Below 5 m, each
  finer grid is further from the answer. README.md says that rough ground is untested, but not that it's
  this far off.

  | | Foot's top wind | Foot's label | Rim's crosswind | On hold |
  |-|-|-|-|-|
  | **Exact** | 3.7 m/s | unchanged | 16.5 m/s | yes |
  | Cells of 5 m | 5.5 | **loading** | 16.1 | yes |
  | Cells of 2 m | 6.5 | **loading** | 14.9 | **no** |
  | Cells of 1 m | 7.1 | **loading** | 13.9 | **no** |

- It takes a nearly vertical face. Rim's crosswind is 0.8 m/s low at 88°, and right to 0.1 at 85°. But the
  cliff needn't be high: 10 m from the foot of a 30 m one, the wind is 6.4 m/s where it should be 3.6.

**2. A cliff on a large grid takes up to two minutes.** This is the lesser bug.

    awk -v H=300 'BEGIN { print "ncols 1000\nnrows 1000\nxllcorner 0\nyllcorner 0\ncellsize 1"
      for (y = 999.5; y > 0; y--) { for (x = 0.5; x < 1000; x++)
        printf "%.2f ", 2000 + 0.3*x + (x + 0.3*y + 40*sin(y/60) > 650 ? H : 0)
        print "" } }' > tmp/wall.asc
    tmp/main tmp/wall.asc --speed 10 --from 270 --stability very-stable --no-maps

- Right: README.md says that a million heights take about 10 seconds. With `H=0`, these take 8.
- Seen: **2 min 8 s** on four cores, and 66 s in neutral air. With `H=100`, it's 76 s and 37 s. I haven't
  shown that it can be done faster, so it may be README.md that has to change.

### For the owner to decide
README.md or NOTES.md names each of these gaps. All were tried on the example mountain, at 9 m/s from 270°,
and none gives a warning.
- **A grid that's cropped to a lift can take it off hold.** With a limit of 14, Summit Express is on hold at
  14.2 m/s. Keep just x from 1400 to 2000 and y from 100 to 1550, and it's 12.1 and `no`. With 300 m to
  spare east, west and north, it's 13.3. README.md's advice on cropping names only slopes and top winds.
- **Swapping `ncols` and `nrows` scrambles the mountain,** since rows may wrap. Each of the file's 48 lines
  has 72 heights, but `ncols 48` and `nrows 72` are accepted. That lift then has 9.1 m/s and `no`, and East
  Bowl's deepest gain falls from 16.1 to 1.1 cm/day.
- **An outline whose points are pasted twice is judged by its rim alone,** since it encloses nothing.
  `1400,500 1800,500 1800,1100 1400,1100` is loading, but mixed when it's given twice on its line. That
  changed the labels of 110 of 570 rectangles.

### Also tried, with nothing wrong
- Straight ramps of 35° to 80°, in neutral to very stable air, against exact solutions: within 0.9 m/s of
  them in a wind of 10. A wind along a smooth 60° face is left alone, at 0°, 20° and 45° to the grid.
- 150 drawn rough mountains, each turned, mirrored, and moved to UTM with `XLLCENTER`: the same tables.
  Their maps drew at widths from 10 to 1000. On 200 other grids, a key was within a character of its ground.
- A million rough heights at 1 m and 5 m, and a million in whole meters: none refused, in 7 to 26 s.
- Level ground at just the threshold, on grids of up to a million heights and 20,000 a side.
- The example grid cut short by 1 to 8 bytes, each file joined to itself, files in the wrong order, a link,
  a folder, UTF-16, a closed output, and the report piped back in as a grid.
