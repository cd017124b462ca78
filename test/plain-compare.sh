# A plain `compare`, for scripts to source. It's exact for coordinates that awk can hold.

# Takes a scan's text, the side and the fewest points. Prints "x y height" for each covered square.
plain_heights() {
  awk -v side="$2" '
    function corner(at) { return at - (at % side + side) % side }
    { printf "%.0f %.0f %s\n", corner($1), corner($2), $3 }
  ' "$1" | sort -k1,1n -k2,2n -k3,3n | awk -v fewest="$3" '
    function finish() { if (count >= fewest) print square, z[int((count + 1) / 2)] }
    $1 " " $2 != square { finish(); square = $1 " " $2; count = 0 }
    { z[++count] = $3 }
    END { finish() }
  '
}

# Takes two scans' text, the side, the fewest points and the threshold. Prints the listing.
plain_compare() {
  plain_heights "$1" "$3" "$4" > old-heights
  plain_heights "$2" "$3" "$4" | awk -v threshold="$5" '
    FILENAME == "old-heights" { old[$1, $2] = $3; next }
    ($1, $2) in old {
      change = $3 - old[$1, $2]
      if (change >= threshold || -change >= threshold) print $1, $2, old[$1, $2], $3, change
    }
  ' old-heights -
}

# Takes the side, and a rectangle as X1,Y1,X2,Y2. Keeps a listing's lines for the squares inside it.
plain_within() {
  awk -v side="$1" -v within="$2" '
    BEGIN { split(within, edge, ",") }
    $1 >= edge[1] && $2 >= edge[2] && $1 + side <= edge[3] && $2 + side <= edge[4]
  '
}
