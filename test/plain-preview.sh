# A plain `preview`, for scripts to source. It's exact for coordinates that awk can hold.

# Takes a scan's text, its lowest "x y z" and the cubes' side. Prints the preview's lines, sorted.
plain_preview() {
  awk -v low="$2" -v side="$3" '
    BEGIN { split(low, origin) }
    function corner(axis) { return $axis - ($axis - origin[axis]) % side }
    { printf "%.0f %.0f %.0f %s\n", corner(1), corner(2), corner(3), side }
  ' "$1" | sort -u
}
