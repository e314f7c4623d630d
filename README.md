# Guide Star Centroider
Finds the guide star in each frame of a night's half-float cutouts, to a fraction of a pixel. It prints a line for each frame, and flags the stars that a guider should skip.

## Running it
Build it with `stet release -o out/centroider`. This makes a file with a good star and a saturated one, and measures it:

    python3 - > night.gsc <<'END'
    import math, struct, sys
    for height in (1000, 5000):
        pixels = [100 + height * math.exp(-((x - 15.3)**2 + (y - 16.6)**2) / 4.5)
                  for y in range(32) for x in range(32)]
        sys.stdout.buffer.write(b"GSC1" + struct.pack("<H1024e", 32, *pixels))
    END
    out/centroider --saturation 4000 --window 15 night.gsc

It prints:

    frame=1 status=ok x=15.300 y=16.600 flux=14135.981 window=13 excluded=0
    frame=2 status=saturated x=- y=- flux=- window=- excluded=0

`--window` is the side of the starting window in pixels, from 3 up. About four times the star's full width at half maximum works well. `--saturation` is compared with the pixels as they were saved, and half floats are coarse (60,010 is saved as 60,000), so set it a little below the sensor's ceiling.

With no file, or `-`, it reads standard input, and answers each frame as it arrives. With several files, each line ends in `file=NAME`, and each file's frames count from 1. It exits with 1 if a file is damaged or can't be read, and with 2 for a wrong option. A flagged star isn't an error.

| Field | Meaning |
|-|-|
| `x`, `y` | The centroid's column and row. The center of the cutout's first pixel is at 0, 0. |
| `flux` | The sum over the final window, less the background |
| `window` | The final window's side. It's centered within 0.005 pixels of the centroid. |
| `excluded` | How many of the cutout's pixels are NaN or infinite |

| Status | Meaning |
|-|-|
| `ok` | The centroid can be used. No other status has one. |
| `saturated` | A pixel is at or above the level, or the star's window touches one that overflowed to +infinity. |
| `clipped` | The window would cross the cutout's edge. |
| `faint` | The peak or the flux is no more than five times its noise, as under a cloud. |
| `unsettled` | The centroid was still moving after 100 passes. |
| `blank` | No pixel is finite. |

The background is the median of the finite pixels. The window starts on the brightest one. At each pass it moves onto the centroid of the light that it holds, and shrinks by an eighth, down to half its starting size. It stops when the centroid moves by 0.005 pixels or less.

Ten hours of 32 × 32 cutouts at ten frames a second (360,000 frames, 740 MB) take about 1.3 s and 13 MB on one x86-64 core. Memory grows with the largest frame, at about twice its size.

## The file format
A file is any number of frames, end to end, so files can be joined with `cat`. Numbers are little-endian, and there's no checksum.

| Bytes | Holds |
|-|-|
| 4 | `GSC1` |
| 2 | The cutout's side in pixels, from 1 to 65,535. Frames may differ. |
| 2 × side² | The pixels as IEEE 754 half floats, row by row |

## What's proved
These hold for the measurement of any frame, with any settings:
- A centroid lies inside its final window, and that window lies inside the cutout.
- A frame with a finite pixel at or above the level is saturated, and so has no centroid. No other frame is, unless it has a pixel of +infinity.
- A star whose starting window would cross the edge is clipped, unless it's saturated or faint. No window that crosses the edge is ever measured, and a star is only clipped for a window that does.
- The background is the median of the finite pixels alone, and the count of the others is exact.
- Measuring a frame always ends, and neither it nor decoding the pixels allocates or frees memory. Reading files and printing lines do.

## What's only tested, or checked as it runs
- The proofs tell which pixels are finite, and which is brighter, by their bit patterns. That this agrees with their values is tested on all 65,536 patterns.
- That a good star is `ok`, and how accurate its centroid and flux are, is tested on synthetic stars and against a plain version. A noiseless star of 1.9 to 4.7 pixels at half maximum is found to 0.01 pixels with a window of 15. No real camera's frames were tried.
- The noise estimate, `faint`, `unsettled`, a star that drifts over the edge being `clipped`, and one with +infinity in its window being `saturated` are tested.
- Reading files, reporting damage and wording each line are tested.
- Each pass checks that its centroid is inside its window, and each frame that its peak is found. A failure there would be a bug, and would stop the program.
