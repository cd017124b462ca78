# octscan

A lossless compressor for laser scans. It splits a scan's bounding cube into eight, again and again,
and arithmetic-codes which parts hold points, using the neighbors that are already decoded as clues.
Isolated points skip the tree and are written directly. Levels are stored from coarse to fine, so the
start of a file is enough for a preview.

## Using it

A scan is text, with the integers `x y z` on each line. This builds the command, makes up a footprint
and compresses it:

    stet release -o out/octscan
    awk -v side=300 -v spacing=4 -v noise=1 -f test/footprint.awk > out/track.xyz

    out/octscan compress out/track.xyz -o out/track.fso
    out/octscan decompress out/track.fso -o out/decoded.xyz
    out/octscan info out/track.fso
    head -c 1000 out/track.fso | out/octscan preview - --depth 3

- `decompress` returns every point as many times as it was scanned, but **not in the same order**.
- `preview` prints `x y z side` for each cube that holds points, where `x y z` is its lowest corner.
  Depth 0 is the bounding cube, and each depth after it halves the side.
- `info` checks the file's checksums, and says how many of its bytes each depth's preview needs.
- `-` reads standard input. Without `-o`, `decompress` and `preview` print.
- The exit code is 1 for a bad scan or a damaged file, and 2 for a wrong command line or a file that
  can't be read or written.

## Size and speed

These are made-up scans from test/footprint.awk, timed on four cores. No real scan has been tried.

| Scan | Points | Bits a point | Compress | Decompress | Memory |
|-|-:|-:|-:|-:|-:|
| `spacing=1 noise=0` | 4 million | 0.27 | 0.6 s | 0.5 s | 0.3 GB |
| `spacing=20 noise=8` | 4 million | 14.1 | 1.0 s | 1.0 s | 0.4 GB |
| `spacing=4 noise=1.5` | 10 million | 5.5 | 2.8 s | 2.7 s | 1.0 GB |
| `spacing=4 noise=1.5` | 41 million | 5.5 | 11 s | 11 s | 3.9 GB |

The third is 216 MB as text, 21.7 MB after `xz`, and 7.1 MB here.

## What's proved, and what's tested

**Proved**
- A point is written directly only if all the points that the encoder found in its cube are at one
  position. Sorting the points into their cubes is only tested.
- The bounding cube holds every point, and a cube of half its side wouldn't hold the box around them.
  Measuring a point from its corner loses nothing, anywhere in the range of 64 bits.
- No file can make the code that reads the header and the blocks overflow or index out of range.

**Only tested**
- Decoding returns exactly the same points, with duplicates counted.
- A preview at each depth has precisely the cubes that hold points, and needs just the bytes that
  `info` says. It's compared with cubes that are worked out by plain division.
- A position leaves the tree exactly when no other is in its cube or in one that touches it.
- `decompress` refuses a file that's cut short or has a flipped bit, and `preview` does so for the
  part that it reads. Forged levels don't crash the decoder, whose indexes and sums are checked at run
  time. The checksums are CRC-32s, so they stop accidents and not forgers.
- The output never replaces the input, and is the old file or the whole new one after a kill, a power
  loss or a disk failure.
- A file in version 1 of the format still decodes.

## Where things are

| In src/ | Job |
|-|-|
| main, files, xyz | The commands, their files, and scans as text |
| container, tree | The file's layout, and what a level holds |
| encoder, decoder | The walk through the levels |
| space, morton | The bounding cube, and the sorted order |
| grid, neighbors | Which cubes touch |
| model, network, arithmetic | Predicting each bit, and coding it |
| direct | Isolated points |
