# Checks a summary of trackway.awk's two seasons, on standard input, against the formula for their
# ground. Lost minus gained has to be within 2% of what that lost in the rectangle.
#
#   awk -v within=X1,Y1,X2,Y2 -f trackway.awk -f true-wear.awk

$1 == "volume-lost" { measured += $2 }
$1 == "volume-gained" { measured -= $2 }

END {
  split(within, edge, ",")
  for (x = edge[1] - 5123450000 + 50; x < edge[3] - 5123450000; x += 100) {
    for (y = edge[2] - 43210980000 + 50; y < edge[4] - 43210980000; y += 100) {
      wear = 0
      was = height(x, y)
      wear = 30
      lost += (was - height(x, y)) * 100 * 100
    }
  }

  if (measured <= 0.98 * lost || measured >= 1.02 * lost) {
    printf "%s lost %.3f liters, but the summary gives %.3f\n", within, lost / 1e9, measured / 1e9
    exit 1
  }
}
