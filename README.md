# octscan

octscan is for rangers who scan fossil footprints with a laser each season, to track erosion. It
compresses a scan into a small file without losing a point, and can show a coarse preview from just the
start of that file. It also compares two seasons' scans, to show where the ground has worn away, and by
how much.

## Compressing a scan

A scan is a text file with one point on each line, written as the integers `x y z`. It can have up to
4,294,967,295 points. Run these two lines in the project's folder, to build the command and make up a
scan of a footprint:

    stet release -o out/octscan
    awk -v side=300 -v spacing=4 -v noise=1 -f test/footprint.awk > out/track.xyz

Then compress it. The command prints nothing when all is well, and here 1.9 MB becomes 62 KB:

    $ out/octscan compress out/track.xyz -o out/track.fso

    $ wc -c < out/track.xyz
    1899828

    $ wc -c < out/track.fso
    62000

`decompress` returns every point as many times as it was scanned, but **not in the same order**. So sort
both files to see that they match:

    $ out/octscan decompress out/track.fso -o out/decoded.xyz

    $ sort out/track.xyz > out/sorted.xyz

    $ sort out/decoded.xyz | cmp - out/sorted.xyz && echo "The points are the same."
    The points are the same.

`preview` prints `x y z side` for each cube that holds points, where `x y z` is its lowest corner. Depth 0
is the *bounding cube*, which holds the whole scan, and each depth after it halves the side. The start
of the file is enough for a coarse preview:

    $ head -c 1000 out/track.fso | out/octscan preview - --depth 3
    499999 4199999 89989 256
    500255 4199999 89989 256
    499999 4200255 89989 256
    ...

`info` checks the file's checksums, and says how many of its bytes each depth's preview needs:

    $ out/octscan info out/track.fso
    points 90468
    lowest 499999 4199999 89989
    highest 501197 4201197 90712
    depth 0: side 2048, 68 bytes
    depth 1: side 1024, 86 bytes
    ...

### Files, options and exit codes

- `-` reads standard input. Without `-o`, `decompress`, `preview` and `compare` print.
- An option that takes a value is refused if it's given twice, by either spelling.
- **A scan with no points never replaces a file that has anything in it,** even through a link. Blank
  lines count as empty. It may still go to a new name, a file of no bytes, a pipe or a device.
- If a scan's last line holds a point and has no newline, `compress` keeps the point, and warns on standard
  error that the scan may be cut short. **A cut between lines can't be detected.**
- The exit code is 1 for a bad scan, a damaged file or an empty scan that's refused, and 2 for a wrong
  command line or a file that can't be read or written. If a pipe's reader stops early, as `head` does,
  a listing ends with 141.

### Renewing an old file

The program writes version 2 of its format, and reads versions 1 and 2. Version 1 is slower to decode,
so renew an old file if you'll use it often. Go through a text file, and join the commands by `&&`, so
that the second runs only if the first succeeds:

    out/octscan decompress out/track.fso -o out/renewing.xyz &&
        out/octscan compress out/renewing.xyz -o out/track.fso &&
        rm out/renewing.xyz

**Don't use a pipe for this. A pipe that stops partway can't be detected.** If `decompress` fails or is
killed after it has printed some points, `octscan decompress F | octscan compress - -o F` replaces F
with just those.

## Comparing two seasons

`octscan compare OLD NEW --cell N` reads two compressed scans, of either version. Seen from above, it
cuts the ground into squares of side N, whose corners are the multiples of N. A scan *covers* a square
if it has at least `--min-points` there (1 by default), and its *height* is their median z, or the lower
of two middle values. Repeated and isolated points all count.

This makes up two seasons of a trackway, with 20 million points each, in tenths of a millimeter. The
footprints are up to 3 mm deeper in the second. It lists each square centimeter that moved by 1 mm or
more:

    awk -v lines=3300 -f test/trackway.awk | out/octscan compress - -o out/old.fso
    awk -v lines=3300 -v wear=30 -f test/trackway.awk | out/octscan compress - -o out/new.fso

    $ out/octscan compare out/old.fso out/new.fso --cell 100 --min-points 20 --threshold 10
    5123452000 43210987100 12340532 12340522 -10
    5123452000 43210987800 12340476 12340466 -10
    5123452100 43210987100 12340486 12340476 -10
    ...

Each comparison takes 0.8 s and 440 MB.

- A line is `x y old new change`, where `x y` is the square's lowest corner, and the change is the new
  height minus the old. There's one for each square that both scans cover, if its change is at least
  `--threshold` either way (0 by default). They're sorted by x, then y.
- In the summary, `compared` counts the squares that both scans cover, whatever the threshold, and
  `only-old` and `only-new` those that just one does. The other four add up the listing's lines.
- **The scans aren't aligned for you.** They have to be surveyed in the same coordinates, since a shift
  or a tilt between them shows up as change. **Even a small shift looks like wear.** With no wear at all,
  a shift of just 1 mm in x gives the footprint in the example below 0.058 liters lost and 0.026 gained.
- **Remove any beams that are written as `0 0 0` first.** Some scanners write that for a beam that
  doesn't return. Those lines count as ground, and can set a square's height if the site includes the
  origin.
- **An overhang gets one height,** the median of all the points above and below it in that square.
- One input may be `-`, and the output may be neither. If an input is damaged, nothing is printed, and
  the message names it.

### How much has worn away

**Use `--summary` with no threshold, and take `volume-lost` minus `volume-gained`.**

    $ out/octscan compare out/old.fso out/new.fso --cell 100 --min-points 20 --summary
    compared 120000
    only-old 0
    only-new 0
    lowered 46412
    raised 29060
    volume-lost 1715050000
    volume-gained 369650000

Volumes are in the scans' units, cubed, so here a liter is 1,000,000,000. The site lost
1,715,050,000 − 369,650,000 = 1,345,400,000, or 1.35 liters.

**A threshold leaves shallow wear out.** It's good for finding where the ground moved, but not how much.
`--threshold 10` drops all wear that's under 1 mm deep, and gives only 0.93 liters.

**Noise adds to both volumes,** so neither means much by itself. Two scans of the unworn site give 0.44
liters each way, which cancel:

    awk -v lines=3300 -v seed=77 -f test/trackway.awk | out/octscan compress - -o out/again.fso

    $ out/octscan compare out/old.fso out/again.fso --cell 100 --min-points 20 --summary
    compared 120000
    only-old 0
    only-new 0
    lowered 34638
    raised 34709
    volume-lost 442810000
    volume-gained 444440000

### One footprint's volume

`--within X1,Y1,X2,Y2` compares only the ground with X1 ≤ x < X2 and Y1 ≤ y < Y2, in the scans' own
coordinates and at any z. The rest is left out of the listing, and of all seven numbers of the summary.
This rectangle goes around the first footprint above:

    $ out/octscan compare out/old.fso out/new.fso --cell 100 --min-points 20 \
        --within 5123451000,43210985000,5123456500,43210990000 --summary
    compared 2750
    only-old 0
    only-new 0
    lowered 2194
    raised 223
    volume-lost 168450000
    volume-gained 2840000

It lost 168,450,000 − 2,840,000 = 165,610,000, or 0.166 liters. By the formula that made the ground, it
lost 0.167.

- **Put the edges on multiples of `--cell`.** A square that an edge cuts through is left out, since its
  volume would include ground outside the rectangle. If any of the four numbers isn't a multiple, a
  warning on standard error gives the rectangle that was really compared, such as `10,10,30,30` for
  `--cell 10 --within 5,5,35,35`, or says that no whole square is left, in which case nothing is listed.
  The exit code is still 0.
- The four numbers are 64-bit integers, with no spaces. X1 has to be less than X2, and Y1 less than Y2.
- Both scans are still decoded in full, so it takes about the same time and memory as the whole site.

## Size and speed

These are made-up scans, timed on four cores, with output to a new file by `-o`. Each time is the
median of seven runs, and includes the cost of being ready for Ctrl-C. No real scan has been tried.
`slow/trackway.sh out/octscan` times and checks a season's scan of a trackway, which has 20 million
noisy points. That's 640 MB as text, and 29.5 MB here.

| Trackway | Time | Memory |
|-|-:|-:|
| `compress` | 0.1 s | 150 MB |
| `decompress` | 0.22 s | 74 MB |
| `preview`, cubes of side 256 | under 0.01 s | 14 MB |
| `preview`, cubes of side 8 | 0.18 s | 52 MB |
| `compare` two, `--cell 1000000000` | 0.5 s | 110 MB |
| `compare` two, `--cell 100` | 0.8 s | 440 MB |
| `compare` two, `--cell 10` | 2.3 s | 1.5 GB |
| `compare` two, `--cell 1` | 2.1 s | 1.8 GB |

Just writing 640 MB to that disk takes about 0.16 s, and when it's busy, `decompress` can take 0.6 s.

`compare` needs 65 to 90 bytes for each distinct z in each square of the larger scan, and empty ground
costs it no time or memory. **It also needs memory for the bricks that are being decoded.** A *brick* is
a cube of side 1024, so the more densely the points fill space, the more that takes. At
`--cell 1000000000`, 20 million points took about 350 MB as a flat sheet, and 2 GB as a solid block.
From two trackways in version 1, `--cell 100` takes 5.7 s and 2.2 GB.

The scans below are from test/footprint.awk. In the last, most bricks have only one point, which makes
it slow for its size.

| Scan | Points | Bits a point | In version 1 | Compress | Decompress | Memory |
|-|-:|-:|-:|-:|-:|-:|
| `spacing=1 noise=0` | 4 million | 0.32 | 0.27 | 0.04 s | 0.07 s | 100 MB |
| `spacing=20 noise=8` | 4 million | 15.3 | 14.1 | 0.03 s | 0.06 s | 56 MB |
| `spacing=4 noise=1.5` | 10 million | 5.5 | 5.5 | 0.3 s | 0.6 s | 83 MB |
| `spacing=4 noise=1.5` | 41 million | 5.4 | 5.5 | 1.2 s | 2.7 s | 240 MB |
| `spacing=1000 noise=400` | 4 million | 31.7 | 30.9 | 0.4 s | 0.4 s | 450 MB |

The third is 216 MB as text, 21.7 MB after `xz`, and 6.9 MB here.

**Shuffled lines take about three times the memory to compress,** compared with lines in the scanner's
rows. A position that has a brick to itself takes about 28 bytes for each time that it was scanned.
That adds up if a scanner writes `0 0 0` for every beam that doesn't return.

## What's proved, and what's tested

Some of this program is *proved*, which means that a computer has checked that it's right for every
possible input. The rest is *tested*, which means that it gave the right answers on many examples.

It's proved that a line of your scan is read as the right three numbers, and that a point is stored by
itself only when no other position shares its cube. So is the arithmetic of a comparison, which turns a
square's points into a height, and two seasons' heights into changes and volumes. It's only tested that
you get all of your points back, that a preview shows the right cubes, and that a damaged file is
refused. The tests use made-up scans, and no real scan has been tried.

**No command is proved from end to end.** The steps below are proved one by one, and the way that they're
joined is only tested. A proof covers every input to its step, but doesn't rule out a crash or a hang,
except where that's said. "How it works", below, explains the terms.

### What's proved about reading a scan
- The fast parser gets the same points and the same first bad line from a piece of text as a plain
  reading does (src/lines.stet). Cutting a file into pieces, and putting those together, is only tested.
- A scan is refused for its size exactly when it has more points than the limit. That the limit is
  4,294,967,295 is only tested.
- The file's header has the number of points, and the smallest box that holds them all. Its bytes read
  back as that number and box. The bounding cube holds the box, and one of half its side wouldn't.
- Sorting the points into bricks loses none. A brick that's coded is given just its own points, each as
  often as it was scanned.

### What's proved about isolated points
- `compress` writes a point directly only if the scan has no other position in its cube.
- Above the bricks, the count that goes with it is how often it was scanned.
- Its bits read back as the same position, if the decoder has come to the same cube and the same place in
  the file, and expects as many bits for each coordinate. That it does is only tested.

### What's proved about coding and printing
- Inside a brick, grouping positions finds precisely the cubes that hold them, and which of each cube's
  eight parts do. Listing those parts gives precisely the next level's cubes, each once.
- At a noisy scan's finest levels, a cube is marked for splitting exactly if it holds several positions,
  and the decoder divides the cubes by those marks.
- Inside a brick, just the positions that were scanned more than once are marked as repeated, each with
  the right count. A decoded brick gives each position once, and once more for each repeat.
- Both arithmetic coders (one above the bricks, and one inside them) read back what they wrote, and use
  exactly those bytes, if the decoder makes the same predictions. Even the least likely value can be
  coded. That a batch of bytes is coded in order, each by its own prediction, is only tested.
- The line that's printed for a decoded point has its coordinates in plain decimal, and parses back to
  the same point.
- No file can make the code that takes the header and the levels apart (src/container.stet) overflow
  or index out of range. Fetching their bytes, and decoding the levels safely, is only tested.

### What's proved about a comparison
- A point is in exactly one square. When a batch of decoded positions is counted, each counts in its
  square as often as it was scanned, and in no other.
- From those counts, a square gets a height exactly if it has enough points. That's the lower median of
  its own points.
- With a rectangle, no ground outside it has a height. Of the squares that got one, just those that are
  wholly inside are kept, unchanged. Without a rectangle, they all are.
- The rectangle that's worked out for the warning has just the ground of the squares that are wholly
  inside, and there's none if no square is. It differs from the given one exactly if an edge isn't on a
  multiple of the side. Printing the warning is only tested.
- From two scans' heights, a square is listed exactly if both cover it and its change reaches the
  threshold. It's listed once, with those two heights, in order of x and then y.
- Swapping the two scans' heights lists the same squares, each with its old and new height swapped.
- A square's line has its exact corner, heights and change, in plain decimal.
- The summary's first three numbers count the squares that both scans cover, and that just one does.
  The other four are the exact counts and volumes of the listed squares that went down, and up.

### What's only tested
- `decompress` returns exactly the same points, with duplicates counted. Beyond the proved steps, that
  takes these:
  - The encoder and the decoder walk the levels in step, and make the same predictions.
  - Every brick and position that hasn't been written directly stays in the tree, at every level.
  - Above the bricks, the occupied cubes are found, coded and decoded correctly.
  - The counts, and which positions they belong to, are coded and decoded correctly.
  - The header and the levels go into the file and come out again, and every line is written.
- `preview` shows precisely the cubes that hold points, at each depth, and needs just the bytes that
  `info` says. It's compared with cubes that are worked out by plain division. It shares the proved steps
  of decoding, but none of its own is proved: stopping at the right depth, finding an isolated point's
  cube, and working out the side.
- Both are also compared with version 1, whose writer is kept in the tests.
- `compare` as a whole agrees with a plain model, and on large scans with one in awk. Beyond the proved
  steps, that takes decoding every position, joining the batches' counts, reading the options and passing
  them on (the rectangle too), writing every line, and putting each of the summary's numbers beside its
  name.
- Lost minus gained, in the two examples of wear above, is within 2% of what the made-up ground lost.
  `slow/readme.sh` runs this page's examples, and checks that they print what's shown.
- A position leaves the tree as soon as no other is in its cube or in one that touches it. Inside a
  brick it may leave sooner.
- `decompress` and `compare` refuse a file that's cut short or has a flipped bit, and `preview` does so
  for the part that it reads. Forged levels don't crash the decoder, whose indexes and sums are checked
  at run time, or make it list more lines than the header has points. The checksums are CRC-32s, so they
  stop accidents and not forgers.
- The output is never an input's own file, however either is named or redirected. A pipe hides its
  source, so that isn't covered.
- A scan with no points never replaces a file that has anything in it, by `compress` or `decompress`.
- An option that's given twice is refused. Each warning appears exactly when this page says, never in a
  run that fails, and never changes the output or the exit code.
- A file from `-o` is the old one or the whole new one after a kill, a power loss or a disk failure.
  That's tried for all four commands that write one, on small and large inputs. A usual run tries
  only some of the faults in decompressing or comparing a large file.
- Ctrl-C, SIGTERM and SIGHUP stop a command that's writing, and leave no unfinished file.
- A scan with too many points exits with 1 and keeps the earlier output. `slow/too-many.sh` tries that
  at its real size, which takes 18 GB of memory.
- Files in versions 1 and 2 of the format still decode.

## How it works

The compressor splits a scan's bounding cube into eight, again and again, which makes a *tree* with a
*level* for each size of cube. It arithmetic-codes which parts hold points, using the neighbors that are
already decoded as clues. Isolated points skip the tree and are written directly. Levels are stored from
coarse to fine, which is why the start of a file is enough for a preview.

The lowest ten levels hold nearly all of the work. They're coded in *bricks*, which are the cubes of
side 1024, so that a brick's sorted arrays stay in the cache. A trial on one brick decides whether the
scan is *clean*, and worth predicting from all 26 neighbors, or *noisy*, and coded more quickly from
the six that share a face.

| In src/ | Job |
|-|-|
| main | The commands |
| inputs, text_file, compressed_file | Opening a command's inputs, and reading each kind |
| outputs | Printing or saving what a command writes |
| xyz, layout, stencil | Scans as text, and the fast ways to parse and print it |
| compressor, scan_decoder | From points to levels, and back |
| listing | From decoded points or cubes to lines |
| ground, comparison | From points to the heights of squares, and from two scans' heights to changes |
| container, tree, brick_format | The file's layout, and what a level holds |
| space, morton, keys | The bounding cube, and the sorted order |
| trail, bricks | Holding the points, and sorting them into bricks |
| brick_encoder, brick_decoder, cubes | The walk through a brick's levels |
| surroundings, predictor | A clean scan's clues, and what it learns from them |
| faces, histogram | The same for a noisy scan |
| range_coder | The bricks' arithmetic coder |
| encoder, decoder | The walk through the levels above the bricks, which in version 1 is all of them |
| cube_sets, neighbors, model, network, arithmetic | Those levels' clues, predictions and arithmetic coder |
| direct | Isolated points |
| lines | What a scan's text means, for the proofs |
| plain_bounds | The box around some points, for the tests |
| commands/ | Tests of whole commands by subject, with their helpers in main.tests |
| proofs/ | The lemmas for the module of the same name, and the coders' round trips |
