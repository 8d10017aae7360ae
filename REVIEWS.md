# Reviews

## 2027-01-09, of c28d2fa

### Bugs
**1. A storm on a large grid takes minutes where seconds would do.** The input is a 5 km resort at 5 m,
and three days of hourly winds from the west. README.md gives a time for each of those sizes alone.

    awk 'BEGIN { print "ncols 1000\nnrows 1000\nxllcorner 0\nyllcorner 0\ncellsize 5"
      for (y = 4997.5; y > 0; y -= 5) { for (x = 2.5; x < 5000; x += 5)
        printf "%.2f ", 1800 + 700*exp(-((x-2500)^2 + (y-2500)^2)/1e6) + 2*sin(x/70)*cos(y/110)
        print "" } }' > tmp/peak.asc
    awk 'BEGIN { for (h = 0; h < 72; h++)
      printf "2027-01-%02d %02d:00 %.1f 270\n", 9 + h/24, h%24, 10 + 5*sin(h/3)
      print "2027-01-12 00:00 end" }' > tmp/storm.txt
    printf '%s\n' 'slope West: 1800,2300 2300,2300 2300,2700 1800,2700' \
      'slope East: 2700,2300 3200,2300 3200,2700 2700,2700' \
      'lift Chair: 2500,0 2500,2500' 'limit Chair: 15' > tmp/places.txt
    tmp/main tmp/peak.asc tmp/places.txt --storm tmp/storm.txt --slab 10

- Right: the report in well under a minute. These winds differ only in speed, and the flow scales with
  speed. A throwaway copy that found the flow just once printed the same report, byte for byte, in 22 s.
- Seen: the right report after **7 min 20 s** on four cores, with nothing printed meanwhile. One wind
  alone takes 7 s. Small grids show it too: 4,320 hourly winds from 36 directions took 127 s on the
  example mountain.

**2. Two places on one line are accepted, and the first is lost.** This is what `cat` makes of two places
files, if the first has no final newline. Run it on example/mountain.asc with `--speed 9 --from 270`:

    slope East Bowl: 1650,1150 2050,1150 2050,1700 1650,1700slope West Face: 1050,1200 1400,1200 1400,1750 1050,1750

- Right: a refusal that names line 1, with exit code 1. README.md gives a line one name and one outline,
  and each slope has to get its label. East Bowl alone is loading, with 16.1 cm/day.
- Seen: exit code 0, no warning, and one row, which begins with East Bowl but has West Face's numbers.
  The garbled name is the only sign.

      S1 East Bowl: 1650,1150 2050,1150 2050,1700 1650,1700slope West Face  scoured  14.7 m/s  100%  0%  -

- Lifts do the same, and so does a remark after the points. `lift A: 1900,200 1500,1450 # was: 100,100 200,200`
  reports the old line's 6.5 m/s, where the lift has 14.2. A remark with no colon is refused.

### For the owner to decide
README.md or NOTES.md names each of these gaps. All were tried on the example mountain.
- **A calm slope is unchanged under any slab** (the open question in NOTES.md). Take 12 m/s from 270°,
  very stable, for three days, with `--slab 10`. `slope Pocket: 1700,1400 1800,1400 1800,1500 1700,1500`
  is `unchanged`, with a Fresh slab of 165.5 cm and a Deep slab of 100%. The warning is printed. The
  ticket says loading and SPEC.md says unchanged. This is the gap likeliest to hurt someone.
- **An undeclared gap with a step under 500 m passes for ground.** Lower the mountain by 1500 m, and put 0
  in row 43, column 46. At 9 m/s from 270°, Nursery goes from unchanged to mixed, with 5.0 cm/day. The only
  sign is "from 0" in the summary.
- **The windward edge hides loading, with no warning.** Crop the grid at x = 1650, East Bowl's west side.
  At 9 m/s from 270°, the deepest gain in the bowl's first 50 m falls from 16.1 to 1.2 cm/day.
- **A stray point can put a lift on hold.** At that wind, `300,1400 650,1425 1000,1450` has 0.6 m/s. With
  `650,1425.1` after its middle point, it has 7.0. This errs on the safe side.

### Also tried, with nothing wrong
- 20,000 triangles and rectangles in 500 drawn storms, in small and UTM coordinates, against exact areas:
  labels, top winds and all three shares. 230 had a deep slab on exactly a quarter. In each storm,
  `--slab` changed no other number, nor the summary or the maps.
- The edges of `--slab` and of limits. Storms of one minute, of no wind, across 1970 and of 10,000 years.
- Names in other scripts and cases, bare CRs, files read from a pipe, and a full disk.
- One hill at cells of 100 m down to 4 m, whose answers converge. Cliffs of up to 400 m, grids of 1 by 1
  and 20,000 by 1, and cells of 0.1 m and 100 km.
- An outline of 100,000 points (0.5 s), and 2,000 slopes on a million heights (12 s).
