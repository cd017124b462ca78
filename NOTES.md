# Notes

## Rules that must always hold
1. I get back exactly the points that I put in, each as many times as I put it in.
2. A preview at any depth shows every cube that holds a point, once, and no other cube. It needs only
   the start of the file.
3. A point is written directly only if its cube holds no other position.
4. A damaged or incomplete file is refused, even if the damage is outside the rectangle that I compare.
   It never gives me wrong points, or a crash.
5. A run that fails never harms my scan or an earlier output, and never leaves half a file.
6. A scan with no points never replaces a file that has anything in it, by `compress` or `decompress`.
   A preview or a comparison with no lines isn't a scan, and does replace its output.
7. A file from an earlier season still decodes.
8. In a comparison, every point counts in exactly one square, and a square's line depends only on the
   points in that square.
9. Ground that either scan doesn't cover is never reported as a change.
10. Swapping the scans lists the same squares with each change negated, and the summary always agrees
    with the listing.
11. `--within` only chooses squares, and never moves one or changes its line. No ground outside the
    rectangle is listed or counted, so a square that an edge cuts is left out, even if all of its points
    are inside.
12. I'm warned exactly when an edge of `--within` isn't on a multiple of `--cell`, or a scan's last line
    holds a point and has no newline. A warning never changes the output or the exit code, and a run that
    fails gives none.

## Other rules

### Scans as text
- A line with anything more than three integers, such as a color, is refused, since dropping it would
  lose data.
- A coordinate is any signed 64-bit integer. Only its value is kept, so `+007` comes back as `7`.
- Numbers are separated by spaces or tabs. Blank lines, CR LF and a byte-order mark are accepted. A CR
  by itself counts as a space, and doesn't end a line.

### Compressed files
- The same points make the same file, whatever their order and the number of cores. The same file
  lists its points in the same order.
- In a noisy scan, once the cubes are smaller than the gaps between points, a point that has its cube to
  itself is isolated even if other cubes touch that one. It's written directly.
- Files may grow no further for the sake of speed. Version 2 of the format was 5% larger than version 1
  on a season's trackway, as much as 11% on other noisy scans, and 19% and 71% on two with no noise. Those
  are measurements, and not upper limits.
- A build from before version 2 can't read it.
- Every checksum that a command needs is checked before it prints anything. A forged file that passes
  them may be refused only after some lines have been printed, but it never leaves a file behind, and
  never gives more lines than `info` says that it has points.

### Previews
- The bounding cube starts at the lowest x, y and z, and its side is the smallest power of two that
  holds every point. So two seasons' previews line up only if their scans have the same lowest x, y and z.
- A preview's cubes aren't sorted. One that's deeper than the tree shows cubes of side 1.

### Comparisons
- `--cell` is from 1 to 1,000,000,000. A square includes its low edges, and not its high ones.
- `--min-points` and `--threshold` have no upper limit, and every number that `compare` prints is exact.
- `compare` opens both inputs before it reads either, and decodes both before it prints anything, so
  even a forged file prints nothing. If both are damaged, the message names just one.
- A pipe that's named as both inputs is read once, and compared with itself.

### Options and outputs
- A flag such as `--summary` may be given twice. A message names an option by its long spelling.
- `-o` replaces a file that's already there. A command is refused if its output, named or redirected,
  is an input's own file. It can't tell which file a pipe is fed from.
- For rule 6, `-o /dev/stdout` is a link to the file that it's redirected to, even by `>>`.
- If two runs save to one file at once and one scan is empty, either may be refused. Only a write in the
  instant before the empty scan takes the file's place can go unnoticed.
- A power loss, or any signal but Ctrl-C, SIGTERM and SIGHUP, may leave a hidden, unfinished file beside
  the output. The next save to that name removes it.
