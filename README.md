# octscan

A lossless compressor for laser scans. It splits a scan's bounding cube into eight, again and again,
and arithmetic-codes which parts hold points, using the neighbors that are already decoded as clues.
Isolated points skip the tree and are written directly. Levels are stored from coarse to fine, so the
start of a file is enough for a preview.

The lowest ten levels hold nearly all of the work. They're coded in *bricks*, which are the cubes of
side 1024, so that a brick's sorted arrays stay in the cache. A trial on one brick decides whether the
scan is *clean*, and worth predicting from all 26 neighbors, or *noisy*, and coded more quickly from
the six that share a face.

## Using it

A scan is text, with the integers `x y z` on each line. This builds the command, makes up a footprint
and compresses it:

    stet release -o out/octscan
    awk -v side=300 -v spacing=4 -v noise=1 -f test/footprint.awk > out/track.xyz

    out/octscan compress out/track.xyz -o out/track.fso
    out/octscan decompress out/track.fso -o out/decoded.xyz
    out/octscan info out/track.fso
    head -c 1000 out/track.fso | out/octscan preview - --depth 3

- `decompress` returns every point as many times as it was scanned, but **not in the same order**.
- `preview` prints `x y z side` for each cube that holds points, where `x y z` is its lowest corner.
  Depth 0 is the bounding cube, and each depth after it halves the side.
- `info` checks the file's checksums, and says how many of its bytes each depth's preview needs.
- `-` reads standard input. Without `-o`, `decompress` and `preview` print.
- The exit code is 1 for a bad scan or a damaged file, and 2 for a wrong command line or a file that
  can't be read or written. If a pipe's reader stops early, as `head` does, a listing ends with 141.

## Size and speed

These are made-up scans, timed on four cores, with output to a file. No real scan has been tried.
`slow/trackway.sh out/octscan` times and checks a season's scan of a trackway, which has 20 million
noisy points. That's 640 MB as text, and 29.5 MB here.

| Trackway | Time | Memory |
|-|-:|-:|
| `compress` | 0.3 s | 150 MB |
| `decompress` | 0.46 s | 74 MB |
| `preview`, cubes of side 256 | 0.01 s | 13 MB |
| `preview`, cubes of side 8 | 0.38 s | 50 MB |

Just writing 640 MB to that disk takes 0.35 to 0.4 s. The scans below are from test/footprint.awk. In
the last, most bricks have only one point, which makes it slow for its size.

| Scan | Points | Bits a point | In version 1 | Compress | Decompress | Memory |
|-|-:|-:|-:|-:|-:|-:|
| `spacing=1 noise=0` | 4 million | 0.32 | 0.27 | 0.1 s | 0.15 s | 90 MB |
| `spacing=20 noise=8` | 4 million | 15.3 | 14.1 | 0.1 s | 0.15 s | 50 MB |
| `spacing=4 noise=1.5` | 10 million | 5.5 | 5.5 | 0.7 s | 1.0 s | 80 MB |
| `spacing=4 noise=1.5` | 41 million | 5.4 | 5.5 | 2.7 s | 4.3 s | 240 MB |
| `spacing=1000 noise=400` | 4 million | 31.7 | 30.9 | 1.2 s | 1.0 s | 440 MB |

The third is 216 MB as text, 21.7 MB after `xz`, and 6.9 MB here.

A position that has a brick to itself takes about 28 bytes of memory for each time that it was scanned.
That adds up if a scanner writes `0 0 0` for every beam that doesn't return.

The program writes version 2 of its format, and reads versions 1 and 2. Version 1 is no quicker to
decode than it was, so decompress an old file and compress it again if you'll use it often.

## What's proved, and what's tested

The proofs cover every input, for calls that return. They don't rule out a panic, except where that's
said. The whole round trip and the whole preview are **not** proved: their main steps are, and the
way that those are joined is tested.

**Proved, from text to keys**
- The parser gets the same points and the same first bad line from a piece of text as a plain reading
  does (src/lines.stet), even where it takes lines in batches. Cutting a file into pieces, and putting
  those together, is only tested.
- A scan is refused for its size exactly when it has more than 4,294,967,295 points. Otherwise the
  header has their number.
- The header's box holds every point, and has a point on each side. The bounding cube holds that box,
  and one of half its side wouldn't. The header's bytes read back as the same box and number.
- Nothing is lost between a point and its key. Every point is in one of the listed bricks, and a
  brick's encoder gets a key for each time that a position in it was scanned, and no other.

**Proved, of direct coding**
- `compress` writes a point directly only if the scan has no other position in its cube, both above
  the bricks and inside them. No other code of its own puts a position in a level's plain bits.
- Above the bricks, the count that goes with it is how often it was scanned.
- The bits of a direct position read back as that position, in either place, if the decoder has come
  to the same cube and the same bit, with the same widths. That holds for a thin scan too, whose
  higher bits are left out. Inside the bricks, it's only tested that each side is given the scan's box
  to work the widths out from.

**Proved, of the other steps of a round trip and a preview**
- Grouping a brick's keys finds precisely the cubes that hold them, and the parts of each that do.
  Listing those parts gives precisely the occupied cubes of the next level, each once.
- In a scattered level, a cube's bit is set exactly if it holds several positions, and the decoder
  divides the cubes by those bits.
- A brick's encoder marks exactly the positions that were scanned more than once, and works out the
  right count for each. The lister takes each of a decoded brick's positions once, and once more for
  each repeat.
- Both arithmetic coders read back what they wrote, and use exactly those bytes, if the decoder is
  given the same chances. No symbol's share is ever empty, and a histogram's search finds the byte
  whose share was written. That a batch of bytes is written with each one's share, in order, is only
  tested.
- Each line that's printed, with a stencil or without, has its point's coordinates in plain decimal.
  A point's line parses back to the same point.
- No file can make the code that takes the header and the blocks apart (src/container.stet) overflow
  or index out of range. Fetching their bytes from the file is only tested.

**Only tested**
- Decoding returns exactly the same points, with duplicates counted. Beyond the proved steps, that
  takes these:
  - The two sides walk the levels in step, and work out the same clues and chances.
  - Every brick and position that hasn't been written directly stays in the tree. That includes the
    levels that are made ahead, from which the others are removed.
  - Above the bricks, occupancies are made, coded and turned back into cubes correctly.
  - Counts, and the gaps between repeats, turn into symbols and back.
  - Levels go into the file and come out again, and every page of lines is written.
- A preview at each depth has precisely the cubes that hold points, and needs just the bytes that
  `info` says. It's compared with cubes that are worked out by plain division.
- Both are also compared with version 1, whose writer is kept in the tests.
- A position leaves the tree as soon as no other is in its cube or in one that touches it. Inside a
  brick it may leave sooner.
- `decompress` refuses a file that's cut short or has a flipped bit, and `preview` does so for the
  part that it reads. Forged levels don't crash the decoder, whose indexes and sums are checked at run
  time, or make it list more lines than the header has points. The checksums are CRC-32s, so they stop
  accidents and not forgers.
- The output is never the input's own file, however either is named or redirected.
- A file from `-o` is the old one or the whole new one after a kill, a power loss or a disk failure.
  That's tried for all three commands that write one, on small and large inputs. A usual run tries
  only some of the faults in decompressing a large file.
- Ctrl-C, SIGTERM and SIGHUP stop a command that's writing, and leave no unfinished file.
- A scan with too many points exits with 1 and keeps the earlier output. `slow/too-many.sh` tries that
  at its real size, which takes 18 GB of memory.
- Files in versions 1 and 2 of the format still decode.

## Where things are

| In src/ | Job |
|-|-|
| main, files | The commands, and their files |
| xyz, layout, stencil | Scans as text, and the fast ways to parse and print it |
| compressor, listing | From points to levels, and from levels to lines |
| container, tree, brick_format | The file's layout, and what a level holds |
| space, morton, keys | The bounding cube, and the sorted order |
| trail, bricks | Holding the points, and sorting them into bricks |
| brick_encoder, brick_decoder, cubes | The walk through a brick's levels |
| surroundings, predictor | A clean scan's clues, and what it learns from them |
| faces, histogram | The same for a noisy scan |
| range_coder | The bricks' arithmetic coder |
| encoder, decoder | The walk through the levels above the bricks, which in version 1 is all of them |
| grid, neighbors, model, network, arithmetic | Those levels' clues, predictions and arithmetic coder |
| direct | Isolated points |
| lines | What a scan's text means, for the proofs |
| proofs/ | The lemmas for the module of the same name, and the coders' round trips |
