# Prints a made-up scan of a three-toed footprint in tilted, rippled rock, with some dust above it
# and some points that were scanned twice.
#
#   awk -v side=300 -v spacing=4 -v noise=1 -f footprint.awk
#
# It has side x side points, `spacing` units apart. `noise` is how far one may be from its true place.

# Park and Miller's generator, so that every awk prints the same scan. Returns from -1 to 1.
function jitter() {
  seed = seed * 16807 % 2147483647
  return seed / 1073741823.5 - 1
}

# An oval hollow around (cu, cv), whose long axis leans away from the v axis.
function hollow(u, v, cu, cv, lean, width, reach,    across, along, distance) {
  across = (u - cu - lean * (v - cv)) / width
  along = (v - cv) / reach
  distance = across * across + along * along
  return distance > 9 ? 0 : exp(-distance)
}

function height(u, v,    track) {
  track = hollow(u, v, 0.5, 0.3, 0, 0.1, 0.12) + hollow(u, v, 0.5, 0.64, 0, 0.04, 0.2)
  track += hollow(u, v, 0.33, 0.55, -0.6, 0.04, 0.15) + hollow(u, v, 0.67, 0.55, 0.6, 0.04, 0.15)
  return 0.1 * u + 0.04 * v + 0.003 * sin(60 * u + 25 * v) - 0.06 * track
}

BEGIN {
  seed = 1
  size = side * spacing
  for (row = 0; row < side; row++) {
    for (column = 0; column < side; column++) {
      x = column * spacing + noise * jitter()
      y = row * spacing + noise * jitter()
      z = size * height(x / size, y / size) + noise * (jitter() + jitter()) / 2
      luck = jitter()
      if (luck > 0.998) z += size * (jitter() + 1) / 4
      line = sprintf("%d %d %d", 500000.5 + x, 4200000.5 + y, 90000.5 + z)
      print line
      if (luck < -0.99) print line
    }
  }
}
