#!/bin/sh
# Runs the built program on 72 different hourly winds over 200 by 200 heights, and holds a lift's
# holds to what those winds give alone. Then it runs a storm that leaves a deep slab.
set -eu

awk -v cell=25 -f "$(dirname "$0")/peak.awk" > peak.asc

cat > places <<END
slope West: 1800,2300 2300,2300 2300,2700 1800,2700
slope East: 2700,2300 3200,2300 3200,2700 2700,2700
lift Chair: 2500,0 2500,2500
limit Chair: 15
END

# The wind veers from the southwest to the northwest, and rises and falls as it goes.
awk 'BEGIN {
  for (hour = 0; hour < 72; hour++) {
    printf "2027-01-%02d %02d:00 %.1f %d\n", 9 + hour / 24, hour % 24, 10 + 5 * sin(hour / 3), 234 + hour
  }
}' > winds
{ cat winds; echo '2027-01-12 00:00 end'; } > storm

"$PROGRAM" peak.asc places --storm storm > out
for row in '^S1 West  *scoured ' '^S2 East  *loading '; do
  grep -q "$row" out || { echo "expected $row, but got: $(tail -n 14 out)"; exit 1; }
done

while read -r date time speed from; do
  echo "$date $time $("$PROGRAM" peak.asc places --speed "$speed" --from "$from" | tail -n 1)"
done < winds > alone

echo '2027-01-12 00:00 no' | cat alone - | awk '
  $NF == "yes" && !start { start = $1 " " $2 }
  $NF == "no" && start { print "L1 Chair  15.0 m/s  " start " to " $1 " " $2; start = "" }
' > expected
[ "$(wc -l < expected)" -eq 4 ] || { echo "expected a hold for each of four gales: $(cat alone)"; exit 1; }
sed '1,/On hold$/d' out | diff expected -

# A late wind from the east reloads the west slope, though all of it is losing in total.
printf '2027-01-09 00:00 12 270\n2027-01-12 00:00 12 90\n2027-01-12 12:00 end\n' > swing
"$PROGRAM" peak.asc places --storm swing --slab 2 > out
row='^S1 West  *loading .* m/s  *100%  *0% .* 100%$'
grep -q "$row" out || { echo "expected $row, but got: $(tail -n 14 out)"; exit 1; }
