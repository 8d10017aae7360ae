# Prints the scripts' mountain: a 5 km square with one peak, and ridges and gullies all over it.
# Give it the width of a cell in meters, as in `awk -v cell=5 -f peak.awk`.
BEGIN {
  print "ncols " 5000 / cell "\nnrows " 5000 / cell "\nxllcorner 0\nyllcorner 0\ncellsize " cell
  for (y = 5000 - cell / 2; y > 0; y -= cell) {
    for (x = cell / 2; x < 5000; x += cell) {
      peak = 700 * exp(-((x - 2500) ^ 2 + (y - 2500) ^ 2) / 1000 ^ 2)
      printf "%.2f ", 1800 + peak + 2 * sin(x / 70) * cos(y / 110)
    }
    print ""
  }
}
