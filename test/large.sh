#!/bin/sh
# Runs the built program on a million heights, with large and ragged slopes.
set -eu

awk -v cell=5 -f "$(dirname "$0")/peak.awk" > peak.asc

cat > places <<END
slope West: 1800,2300 2300,2300 2300,2700 1800,2700
slope East: 2700,2300 3200,2300 3200,2700 2700,2700
slope All: 0,0 5000,0 5000,5000 0,5000
slope Couloir: 2700,2500.5 4900,2500.5 4900,2480 4950,2480 4950,2502 2700,2502
lift Chair: 2500,0 2500,2500
END

# A ragged outline of 100,000 corners, around the east slope.
awk 'BEGIN {
  printf "slope Ragged:"
  for (at = 0; at < 100000; at++) {
    radius = 240 + 5 * sin(at)
    printf " %.3f,%.3f", 2950 + radius * cos(at / 15915.5), 2500 + radius * sin(at / 15915.5)
  }
  print ""
}' >> places

"$PROGRAM" peak.asc places --speed 12 --from 270 > out
for row in '^S1 West  *scoured ' '^S2 East  *loading ' '^S3 All  *mixed ' \
  '^S4 Couloir  *mixed  *16.8 m/s  *13%  *39%  *12.2 cm/day' \
  '^S5 Ragged  *loading ' '^L1 Chair .* the left '; do
  grep -q "$row" out || { echo "expected $row, but got: $(tail -n 8 out)"; exit 1; }
done
