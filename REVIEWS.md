# Reviews

## 2027-01-08, at 4dc12c8

**No bug found.** Four cases that could hurt a user are left for the owner to decide.

### For the owner to decide, worst first

1. **If `decompress` fails in a pipe, `compress` replaces its output with an empty scan.** The read-me
   says to decompress an old file and compress it again, and this is one way to do that:

       head -c -1 test/version-1.fso > old.fso
       octscan decompress old.fso | octscan compress - -o old.fso

   `decompress` says that the scan ends too soon. `compress` exits with 0, and old.fso now has no
   points. Before, `preview old.fso -d 64` still gave all 1,600 of its positions. NOTES.md allows an
   empty scan, and says that a pipe's source can't be known, but its rule 6 could lead a ranger to think
   that this is safe. Should an empty input be able to replace a file?
2. **`--within` leaves out the squares that its edges cut, with no warning.** This is the open question
   in NOTES.md. The read-me's footprint has a `volume-lost` of 117,790,000. Cut in two at
   x = 5123453750, its halves have 55,890,000 and 56,290,000, which add up to 4.8% less. Should an edge
   that isn't on a multiple of `--cell` be refused, or get a warning?
3. **A text scan that's cut short inside its last number is accepted.**
   `printf '1 2 12345\n1 2 12' | octscan compress - -o cut.fso` exits with 0, and stores `1 2 12`. A cut
   trackway got a point at z = 12345, where the rock is near 12345870. The missing newline is the only
   sign. Should that get a warning?
4. **Given twice, `--within` uses only the last rectangle,** with no warning. So a ranger who names two
   footprints gets the volume of one. Should the second be refused?

One smaller thing: the read-me's rule for `compare`'s memory leaves out the bricks that are being decoded.
With `--cell 1000000000`, 20 million points at a spacing of 1 took 345 MB as a flat sheet with one z, and
2 GB as a solid block with 306.

### What was tried

- About 4,700 generated pairs of scans against a separate model in Python: round trips, previews from
  just the bytes that `info` names, and `compare` with each of its options. They had surfaces, lattices,
  thin and empty scans, repeats, the 64-bit extremes, padded and signed numbers, and CR LF. In about 960,
  one scan was written by the version 1 build. All agreed, and shuffling the points never changed a file.
- 28,000 files that were cut short or had a flipped bit. All were refused, with nothing printed. Of
  42,000 that were altered and given valid checksums, none caused a panic or a hang. About a quarter
  were accepted, as the read-me warns that they may be.
- The read-me's trackways, and 15 awkward scans of 1 to 20 million points, such as one position, a solid
  block and dust over all of space. Each came back exactly, and no command took over 7 s. The limit of
  4,294,967,295 points wasn't tried.
- Links, odd names, named pipes, pipes that stall for 70 s, a full output, signals, `nohup`, one core, two
  runs with one output, and a scan that's cut, replaced or added to while it's read.

## 2027-01-08, a second review, at d660015

**No bug found.** This looked where the review above didn't, and its four cases are still open.

### For the owner to decide, worst first

The program does what README.md says in each of these. old.fso and new.fso are the read-me's trackways,
and the first two cases use `--cell 100 --min-points 20 --summary`.

1. **The read-me's way to get a footprint's volume comes out 30% low.** It says that the footprint "lost
   0.12 liters". By the formula in test/trackway.awk, the ground in that rectangle lost 0.167. The example
   has `--threshold 10`, so it leaves out all the wear that's under 1 mm deep. With no threshold it gives
   0.168. The whole site's "0.93 liters" is low in the same way. Yet with no threshold, noise counts as
   wear: two scans of the unworn site (the second with `seed = 77`) give 0.44 liters lost, and 0.44 gained.
   Should the read-me warn of both, and show lost minus gained with no threshold (0.166 for the footprint)?
2. **A small error in alignment looks like real wear.** Compared with itself, with 10 (1 mm) added to each
   x, old.fso has a `volume-lost` of 0.058 liters in that rectangle, with no threshold. That's a third of
   the real wear above. The read-me warns of shifts, but not that one so small matters. Should it?
3. **Beams that are written as `0 0 0` count as ground.** The read-me names only their cost in memory. If
   the site includes the origin, they can set that square's height: `1 1 900`, `2 2 900` against the same
   with `0 0 0` twice lists `0 0 900 0 -900` at `--cell 10`. Should the read-me say to remove them first?
4. **A closed standard input, named as /dev/stdin, is read as an empty scan.**
   `octscan compress /dev/stdin -o F <&-` exits with 0 and empties F, while `-` exits with 2 and keeps it.
   It's unlikely, and is the same question as the first one above.

Two smaller things:
- NOTES.md's figures for how much larger version 2 is aren't upper limits. On 4 million points, a grid with
  a spacing of 1000 and a little noise in z was 11% larger, and a smooth surface with no noise was 71% larger
  (62,511 bytes against 36,663).
- The order of the lines matters to `compress`'s memory. 20 million noisy points took 174 MB in rows, and
  597 MB shuffled.

### What was tried

- The limit itself: 4,294,967,295 distinct points through a pipe, which took 21 GB to compress. Also a text
  file of 4.7 GB with 260 million noisy points, and a trackway with 100 million `0 0 0`. Each came back with
  the same count and the same sum of its lines' hashes. A bad line at the end of the large file got its
  right number.
- 30 scans of 1 to 12 million points, such as grids, profiles, polar sweeps, a wall, and part clean and part
  noisy, each written by this build and by the version 1 build. The round trips were exact, the previews at
  two depths agreed, and `compare` found no change between the versions.
- 1,924 texts with a line's end at or near the edge of a read or of a core's part, as files and through
  pipes. They had lines of up to 16 MB, CR LF, a mark, no last newline and bad lines. All gave the right
  points, or the right line number.
- Sockets, terminals and non-blocking pipes as input and output, a reset connection, a terminal that hangs
  up, closed streams, and a preview from a pipe that stays open after just the bytes that `info` names.
- 4,000 runs that got one or two signals at a random moment, Ctrl-C twice during a slow sync, runs that were
  suspended for 140 s, limits on file size and open files, and a failed write, sync and rename. The output
  was always the old file or the whole new one, and no hidden file was seen afterward.
- Odd spellings of the options and of the output's path. Under valgrind, which has no AVX-512, one scan gave
  the same file and the same listing.
- Not tried: a user other than root, a disk with FAT, and another kind of processor.
