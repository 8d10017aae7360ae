#!/bin/sh
# Runs the built program on 72 hourly winds from the west, over a million heights. They may take ten
# times as long as one wind does. That's in processor time, since other scripts run beside this one.
set -eu

awk -v cell=5 -f "$(dirname "$0")/peak.awk" > peak.asc

cat > places <<END
slope West: 1800,2300 2300,2300 2300,2700 1800,2700
slope East: 2700,2300 3200,2300 3200,2700 2700,2700
lift Chair: 2500,0 2500,2500
limit Chair: 15
END

awk 'BEGIN {
  for (hour = 0; hour < 72; hour++) {
    printf "2027-01-%02d %02d:00 %.1f 270\n", 9 + hour / 24, hour % 24, 10 + 5 * sin(hour / 3)
  }
  print "2027-01-12 00:00 end"
}' > storm

# The last line of `times` has the child's user and system time, as in 0m17.2s 0m1.4s.
("$PROGRAM" peak.asc places --speed 10 --from 270 > out; times > spent)
allowed=$(awk -F '[ms ]+' 'END { printf "%d", 10 * (60 * ($1 + $3) + $2 + $4) }' spent)
(ulimit -t "$allowed"; exec "$PROGRAM" peak.asc places --storm storm --slab 10 > out) ||
  { echo "the storm failed, or took over $allowed s of processor time"; exit 1; }

cat > expected <<END
Slope    Label    Top wind  Losing  Gaining  Deepest gain  Mean change  Fresh slab  Deep slab
S1 West  scoured  21.5 m/s    100%       0%             -     -19.4 cm           -         0%
S2 East  loading  21.5 m/s      0%     100%       32.0 cm     +23.5 cm     32.0 cm       100%

Lift      Strongest crosswind  From      Where             When
L1 Chair             22.8 m/s  the left  2438 m of 2500 m  2027-01-09 05:00

Lift         Limit  On hold
L1 Chair  15.0 m/s  2027-01-09 00:00 to 2027-01-09 10:00
L1 Chair  15.0 m/s  2027-01-09 19:00 to 2027-01-10 05:00
L1 Chair  15.0 m/s  2027-01-10 14:00 to 2027-01-11 00:00
L1 Chair  15.0 m/s  2027-01-11 09:00 to 2027-01-11 19:00
END
sed -n '/^Slope/,$p' out | diff expected -
