#!/bin/sh
# Runs the built program on a million heights: a 5 km square of ridges and gullies, in 5 m cells.
set -eu

awk 'BEGIN {
  print "ncols 1000\nnrows 1000\nxllcorner 0\nyllcorner 0\ncellsize 5"
  for (y = 4997.5; y > 0; y -= 5) {
    for (x = 2.5; x < 5000; x += 5) {
      peak = 700 * exp(-((x - 2500) ^ 2 + (y - 2500) ^ 2) / 1000 ^ 2)
      printf "%.2f ", 1800 + peak + 2 * sin(x / 70) * cos(y / 110)
    }
    print ""
  }
}' > large.asc

cat > places <<END
slope West: 1800,2300 2300,2300 2300,2700 1800,2700
slope East: 2700,2300 3200,2300 3200,2700 2700,2700
slope All: 0,0 5000,0 5000,5000 0,5000
lift Chair: 2500,0 2500,2500
END

"$PROGRAM" large.asc places --speed 12 --from 270 > out
for row in '^S1 West  *scoured ' '^S2 East  *loading ' '^S3 All  *mixed ' '^L1 Chair .* the left '; do
  grep -q "$row" out || { echo "expected $row, but got: $(tail -n 8 out)"; exit 1; }
done
