# Notes

## Open questions about the spec
- **How much may a "compact" file grow for the sake of speed?** Taken as a little. Version 2 of the
  format is 5% larger than version 1 on a season's trackway, and up to 9% on other noisy scans. On
  a scan with no noise it's 19% larger, at a third of a bit a point. A build from before version 2
  can't read it.
- **Is a point "isolated" if it has its cube to itself, but other cubes touch that one?** Taken as
  yes in a noisy scan, once the cubes are smaller than the gaps between points. Neighbors tell next
  to nothing there, so such a point is written directly.
- **Does "exactly the same points" include their order?** Taken as no. A scan is a collection of
  positions, each with a count, so decoding may list the points in another order.
- **What does a scan look like on disk?** Taken as text, with three integers on each line. A line
  with anything more, such as a color, is refused, since dropping it would lose data.
- **Should previews from different seasons share a grid?** Taken as no, since the spec splits "the
  scan's bounding cube". Two previews line up only if their scans have the same lowest x, y and z.

## Rules that must always hold
1. I get back exactly the points that I put in, each as many times as I put it in.
2. A preview at any depth shows every cube that holds a point, once, and no other cube.
3. A point is written directly only if its cube holds no other position.
4. A preview needs only the start of the file.
5. A damaged or incomplete file is refused. It never gives me wrong points, or a crash.
6. A run that fails never harms my scan or an earlier output, and never leaves half a file.
7. A file from an earlier season still decodes.

## Other rules
- A coordinate is any signed 64-bit integer. A scan can be empty, and has at most 4,294,967,295 points.
- Numbers are separated by spaces or tabs. Blank lines, CR LF and a byte-order mark are accepted. A CR
  by itself counts as a space, and doesn't end a line.
- Only the values are kept, so `+007` comes back as `7`.
- The bounding cube starts at the lowest x, y and z, and its side is the smallest power of two that
  holds every point.
- A preview that's deeper than the tree shows cubes of side 1. Its cubes aren't sorted.
- The same points make the same file, whatever their order and the number of cores. The same file
  lists its points in the same order.
- Every checksum that a command needs is checked before it prints anything. A forged file that passes
  them may be refused only after some lines have been printed, but it never leaves a file behind, and
  never gives more lines than `info` says that it has points.
- `-o` replaces a file that's already there. A command is refused if its output, named or redirected,
  is its input's own file. It can't tell which file a pipe is fed from.
- Ctrl-C, SIGTERM and SIGHUP leave no unfinished file. A power loss, SIGKILL or another signal may leave
  a hidden one beside the output, which the next save to that name removes.
