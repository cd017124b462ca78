# Prints a made-up scan of a trackway, in tenths of a millimeter at survey coordinates: a tilted,
# rippled slab that's 2 m wide, with footprints 5 cm deep, as three overlapping stations see it.
#
#   awk -v lines=3300 -f trackway.awk
#
# Each station has `lines` scan lines of 2,000 points. 3,300 make 6 m, and 20 million points. They're
# 1 mm apart, with 0.5 mm of noise. One in 100 is repeated, and one in 1,000 is a stray.
#
# For a later season, add `-v wear=30`. Its footprints are that much deeper, and its noise is new.
# For new noise alone, add `-v seed=77`.

# Park and Miller's generator, so that every awk prints the same scan. Returns from 0 to 1.
function luck() {
  seed = seed * 16807 % 2147483647
  return seed / 2147483647
}

function height(x, y,    step, along, across, distance) {
  step = int(x / 7500)
  along = (x - 3750 - 7500 * step) / 1500
  across = (y - 7500 - 5000 * (step % 2)) / 1200
  distance = along * along + across * across
  return 0.12 * x + 0.05 * y + 60 * sin(x / 130 + y / 400) - (distance > 9 ? 0 : (500 + wear) * exp(-distance))
}

BEGIN {
  if (!seed) seed = 1 + wear
  for (station = 0; station < 3; station++) {
    for (row = 0; row < lines; row++) {
      for (column = 0; column < 2000; column++) {
        x = 10 * row + station * (4.09 * lines + 3.3)
        y = 10 * column + station * 3.3
        z = height(x, y) + 10 * luck() + (luck() < 0.001 ? 20000 * luck() : 0)
        x += 10 * luck()
        y += 10 * luck()
        line = sprintf("%.0f %.0f %.0f", 5123450000 + x, 43210980000 + y, 12340000 + z)
        print line
        if (luck() < 0.01) print line
      }
    }
  }
}
