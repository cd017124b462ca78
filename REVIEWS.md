# Reviews

## 2027-01-08, at 4dc12c8

**No bug found.** Four cases that could hurt a user are left for the owner to decide.

### For the owner to decide, worst first

1. **If `decompress` fails in a pipe, `compress` replaces its output with an empty scan.** The read-me
   says to decompress an old file and compress it again, and this is one way to do that:

       head -c -1 test/version-1.fso > old.fso
       octscan decompress old.fso | octscan compress - -o old.fso

   `decompress` says that the scan ends too soon. `compress` exits with 0, and old.fso now has no
   points. Before, `preview old.fso -d 64` still gave all 1,600 of its positions. NOTES.md allows an
   empty scan, and says that a pipe's source can't be known, but its rule 6 could lead a ranger to think
   that this is safe. Should an empty input be able to replace a file?
2. **`--within` leaves out the squares that its edges cut, with no warning.** This is the open question
   in NOTES.md. The read-me's footprint has a `volume-lost` of 117,790,000. Cut in two at
   x = 5123453750, its halves have 55,890,000 and 56,290,000, which add up to 4.8% less. Should an edge
   that isn't on a multiple of `--cell` be refused, or get a warning?
3. **A text scan that's cut short inside its last number is accepted.**
   `printf '1 2 12345\n1 2 12' | octscan compress - -o cut.fso` exits with 0, and stores `1 2 12`. A cut
   trackway got a point at z = 12345, where the rock is near 12345870. The missing newline is the only
   sign. Should that get a warning?
4. **Given twice, `--within` uses only the last rectangle,** with no warning. So a ranger who names two
   footprints gets the volume of one. Should the second be refused?

One smaller thing: the read-me's rule for `compare`'s memory leaves out the bricks that are being decoded.
With `--cell 1000000000`, 20 million points at a spacing of 1 took 345 MB as a flat sheet with one z, and
2 GB as a solid block with 306.

### What was tried

- About 4,700 generated pairs of scans against a separate model in Python: round trips, previews from
  just the bytes that `info` names, and `compare` with each of its options. They had surfaces, lattices,
  thin and empty scans, repeats, the 64-bit extremes, padded and signed numbers, and CR LF. In about 960,
  one scan was written by the version 1 build. All agreed, and shuffling the points never changed a file.
- 28,000 files that were cut short or had a flipped bit. All were refused, with nothing printed. Of
  42,000 that were altered and given valid checksums, none caused a panic or a hang. About a quarter
  were accepted, as the read-me warns that they may be.
- The read-me's trackways, and 15 awkward scans of 1 to 20 million points, such as one position, a solid
  block and dust over all of space. Each came back exactly, and no command took over 7 s. The limit of
  4,294,967,295 points wasn't tried.
- Links, odd names, named pipes, pipes that stall for 70 s, a full output, signals, `nohup`, one core, two
  runs with one output, and a scan that's cut, replaced or added to while it's read.
