# Notes

## Open questions about the spec
- **May `decompress -o` replace a file with a scan that has no points?** Taken as no, since its output
  is a scan too (rule 12), though the ticket only says what `compress` does. It exits with 1 in the same
  way. A preview or a comparison with no lines isn't a scan, and replaces its output.

## Rules that must always hold
1. I get back exactly the points that I put in, each as many times as I put it in.
2. A preview at any depth shows every cube that holds a point, once, and no other cube.
3. A point is written directly only if its cube holds no other position.
4. A preview needs only the start of the file.
5. A damaged or incomplete file is refused. It never gives me wrong points, or a crash.
6. A run that fails never harms my scan or an earlier output, and never leaves half a file.
7. A file from an earlier season still decodes.
8. In a comparison, every point counts in exactly one square, and a square's line depends only on the
   points in that square.
9. Ground that either scan doesn't cover is never reported as a change.
10. Swapping the scans lists the same squares with each change negated, and the summary always agrees
    with the listing.
11. With `--within`, no ground outside the rectangle is ever listed or counted. So a square that an edge
    cuts is left out, even if all of its points are inside.
12. A scan with no points never replaces a file that has anything in it.
13. I'm warned exactly when an edge of `--within` isn't on a multiple of `--cell`, or a scan's last line
    holds a point and has no newline. A warning never changes the output or the exit code, and a run that
    fails gives none.

## Other rules
- A scan is a collection of positions, each with a count, so decoding may list the points in another
  order.
- On disk a scan is text, with three integers on each line. A line with anything more, such as a color,
  is refused, since dropping it would lose data.
- A coordinate is any signed 64-bit integer. A scan can be empty, and has at most 4,294,967,295 points.
- Numbers are separated by spaces or tabs. Blank lines, CR LF and a byte-order mark are accepted. A CR
  by itself counts as a space, and doesn't end a line.
- Only the values are kept, so `+007` comes back as `7`.
- The bounding cube starts at the lowest x, y and z, and its side is the smallest power of two that
  holds every point.
- Previews from different seasons don't share a grid. Two line up only if their scans have the same
  lowest x, y and z.
- A preview that's deeper than the tree shows cubes of side 1. Its cubes aren't sorted.
- In a noisy scan, once the cubes are smaller than the gaps between points, a point that has its cube to
  itself is isolated even if other cubes touch that one. It's written directly.
- Files may grow no further for the sake of speed. Version 2 of the format is 5% larger than version 1
  on a season's trackway, up to 9% on other noisy scans, and 19% on a scan with no noise. A build from
  before version 2 can't read it.
- The same points make the same file, whatever their order and the number of cores. The same file
  lists its points in the same order.
- Every checksum that a command needs is checked before it prints anything. A forged file that passes
  them may be refused only after some lines have been printed, but it never leaves a file behind, and
  never gives more lines than `info` says that it has points.
- `-o` replaces a file that's already there. A command is refused if its output, named or redirected,
  is an input's own file. It can't tell which file a pipe is fed from.
- A flag such as `--summary` may be given twice. A message names an option by its long spelling.
- For rule 12, `-o /dev/stdout` is a link to the file that it's redirected to, even by `>>`.
- If two runs save to one file at once and one scan is empty, either may be refused. Only a write in the
  instant before the empty scan takes the file's place can go unnoticed.
- Ctrl-C, SIGTERM and SIGHUP leave no unfinished file. A power loss, SIGKILL or another signal may leave
  a hidden one beside the output, which the next save to that name removes.
- Two costs are accepted: the time that `-o` takes to be able to clean up after a signal, and the memory
  that `compress` takes for a position such as `0 0 0` that's repeated far from the rest.
- `compare` cuts the ground into squares whose corners are the multiples of `--cell`, which is from 1 to
  1,000,000,000. A square includes its low edges, and not its high ones.
- A scan covers a square if it has at least `--min-points` there, and its height is their lower median z.
  Repeated and isolated points all count.
- `--min-points` and `--threshold` have no upper limit, and every number that `compare` prints is exact.
- `compare` opens both inputs before it reads either, and decodes both before it prints anything, so
  even a forged file prints nothing. If both are damaged, the message names just one.
- A pipe that's named as both of `compare`'s inputs is read once, and compared with itself.
- Empty ground between points costs `compare` no time or memory.
- `--within` only chooses squares. It doesn't move them or change their heights, so each line is one that
  `compare` prints without it. A rectangle that holds no whole square lists nothing, and exits with 0.
- Damage to a scan is refused even if it's outside the rectangle.
