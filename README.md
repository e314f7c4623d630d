# Guide Star Centroider
Finds the guide star in each frame of a night's half-float cutouts, to a fraction of a pixel. It prints a line for each frame, and flags the stars that a guider should skip.

## Running it
Build it with `stet release -o out/centroider`. This makes a file with a good star and a saturated one, and measures it:

    python3 - > night.gsc <<'END'
    import math, struct, sys
    for height in (1000, 5000):
        pixels = [100 + height * math.exp(-((x - 15.3)**2 + (y - 16.6)**2) / 4.5)
                  for y in range(32) for x in range(32)]
        sys.stdout.buffer.write(b"GSC1" + struct.pack("<H1024e", 32, *pixels))
    END
    out/centroider --saturation 4000 --window 15 night.gsc

It prints:

    frame=1 status=ok x=15.300 y=16.600 flux=14135.981 window=13 excluded=0
    frame=2 status=saturated x=- y=- flux=- window=- excluded=0

`--window` is the side of the starting window in pixels, from 3 up. About four times the star's full width at half maximum works well.

`--saturation` is a reading, such as the sensor's ceiling. Half floats are coarse, so it's rounded down to a finite one before the saved pixels are compared with it: 60010 and 60031 act as 60,000, 4095 as 4,094, and anything above 65,504 as 65,504. A few readings just under the level are flagged too.

`--noise` (`-n`) is the least noise of one pixel, in the pixels' own units, and may be a fraction. Give the camera's read noise, and at least 1 for whole-number pixels. A frame is judged against the larger of this and its own noise. Without it, or with 0, **a cloud can still pass for a star** if the frame hides its noise, as when a dark-subtracted sky is nearly all 0, or whole-number pixels have a noise under three counts.

**Hot pixels and cosmic rays aren't removed.** One that outshines the star can be measured in its place, and one in a clouded frame can be `ok`.

With no file, or `-`, it reads standard input, and answers each frame as it arrives. With several files, each line ends in `file=NAME`, and each file's frames count from 1. It exits with 1 if a file is damaged or can't be read, with 2 for a wrong option, with 101 if its output can't be written, and with 141 if that's a pipe that has closed. A flagged star isn't an error.

| Field | Meaning |
|-|-|
| `x`, `y` | The centroid's column and row. The center of the cutout's first pixel is at 0, 0. |
| `flux` | The sum over the final window, less the background |
| `window` | The final window's side. It's centered within 0.005 pixels of the centroid, in x and in y. |
| `excluded` | How many of the cutout's pixels are NaN or infinite |

| Status | Meaning |
|-|-|
| `ok` | The centroid can be used. No other status has one. |
| `saturated` | A pixel is at or above the rounded level, or one that overflowed to +infinity has a star's light beside it or touches the window. |
| `clipped` | The window would cross the cutout's edge. |
| `faint` | The peak or the flux is no more than five times its noise, as under a cloud. |
| `unsettled` | The centroid was still moving after 100 passes. |
| `blank` | No pixel is finite. |

The background is the median of the finite pixels. The window starts on the brightest one. At each pass it moves onto the centroid of the light that it holds, and shrinks by an eighth, down to half its starting size. It stops when the centroid moves by 0.005 pixels or less.

Ten hours of 32 × 32 cutouts at ten frames a second (360,000 frames, 740 MB) take about 1.3 s and 13 MB on one x86-64 core, or about twice as long if the sky is clipped to 0. Memory grows with the largest frame, at about twice its size. A damaged header can make it hold as much of the file as it promises, up to 8.6 GB.

## The file format
A file is any number of frames, end to end, so whole files can be joined with `cat`. Numbers are little-endian, and there's no checksum.

| Bytes | Holds |
|-|-|
| 4 | `GSC1` |
| 2 | The cutout's side in pixels, from 1 to 65,535. Frames may differ. |
| 2 × side² | The pixels as IEEE 754 half floats, row by row |

## What's proved
These hold for the measurement of any frame, with any settings:
- A centroid lies inside its final window, and that window lies inside the cutout. The window is centered on it to 0.005 pixels in x and in y, and is from half to all of its starting size.
- The level is rounded down to a finite half float that isn't above it, and the next finite one, if there is one, is above it.
- A frame with a finite pixel at or above the rounded level is saturated, and so has no centroid. So is one with a burnt-out core, as NOTES.md defines it. Any other frame is saturated just when its search reaches a window that touches +infinity, at any pass.
- A star whose search reaches a window that crosses the edge, at any pass, is clipped, unless that window touches +infinity. No other star is. One with no room for its starting window can only be faint if its peak is.
- No light is ever taken from a window that crosses the edge or touches +infinity.
- What's subtracted at every pass is the median of the finite pixels alone, and the count of the others is exact. The noise is that median less their 16th percentile, or the given noise if that's larger, and a floored sky is also judged by its bright side, as NOTES.md says.
- A frame whose peak is no more than five times the given noise above the background is faint or saturated, and so never `ok`.
- Giving a noise, or a larger one, leaves a frame's status, centroid, flux and window as they were, or else makes it faint. It never hides a finite pixel at the level, or a burnt-out core.
- Each frame gets the first status that applies, in the order that NOTES.md gives, and by the limits above: five times the noise, 0.005 pixels, 100 passes and an eighth of the window at each. So a star that passes them all is `ok`. src/rules.stet states this in full.
- Measuring a frame always ends, and neither it nor decoding the pixels allocates or frees memory. Reading files and printing lines do.

These hold for any file or pipe, if nothing changes the file while it's read:
- Frames are read in order and numbered from 1. Each is whole, has the file's own side and pixels, and gets one line.
- A file only counts as read if its frames account for every byte. Damage is only reported where no whole frame starts, and with the right frame and byte.

## Where the proofs stop
- **Adding up a window is only tested.** The proofs say which window and which background go into that sum, and what's done with the centroid and the flux that come out, but not that those two are right. They're compared with a plain version, on random bit patterns and on windows of up to 290 pixels.
- **Accuracy is only tested,** on synthetic stars. A noiseless star of 1.9 to 4.7 pixels at half maximum is found to 0.01 pixels with a window of 15. No real camera's frames were tried.
- **That a cloud is flagged is only tested,** on synthetic skies with normal noise, some of them clipped near their median or coarsely counted. With `--noise`, that includes skies that are up to 39 parts in 40 at 0, and whole-number pixels with a noise of 0.2 to 2. The proofs say that the limits are applied, and not that they tell a star from noise.
- **That a burnt-out star has such a core is only tested,** on synthetic stars of 1.6 to 9.4 pixels at half maximum, overexposed by up to 15 times.
- **The proofs go by bit patterns** to tell which pixels are finite, which is brighter and what each rank's value is. That this agrees with the pixels' values is tested on all 65,536 patterns. That a reading at the level is never saved below the rounded level rests on this too, and is tested through the command on drawn readings.
- **The command is only tested:** reading the options, passing the level through its rounding, opening each file, passing the settings and each frame to the measurement, wording each line and message, and the exit code for several files.
- **The format can't show all damage.** A changed pixel, or a file that's cut exactly between two frames, reads as a whole file. If more data follows a frame that was cut short, that frame is filled out from it and gets a line, which may be `ok` and wrong, and the damage only shows at the next one.
- **Two things are checked as it runs.** Each pass checks that its centroid is inside its window, and each frame that its peak is found. A failure there would be a bug, and would stop the program. The proofs are about runs that don't stop.
