# Guide Star Centroider
Finds the guide star in each frame of a night's half-float cutouts, to a fraction of a pixel. It prints a line for each frame, and flags the stars that a guider should skip.

## Running it
Build it with `stet release -o out/centroider`. This makes a file with a good star and a saturated one, and measures it:

    python3 - > night.gsc <<'END'
    import math, struct, sys
    for height in (1000, 5000):
        pixels = [100 + height * math.exp(-((x - 15.3)**2 + (y - 16.6)**2) / 4.5)
                  for y in range(32) for x in range(32)]
        sys.stdout.buffer.write(b"GSC1" + struct.pack("<H1024e", 32, *pixels))
    END
    out/centroider --saturation 4000 --window 15 night.gsc

It prints:

    frame=1 status=ok x=15.300 y=16.600 flux=14135.981 window=13 excluded=0
    frame=2 status=saturated x=- y=- flux=- window=- excluded=0

`--window` is the side of the starting window in pixels, from 3 up. About four times the star's full width at half maximum works well, unless it has a close neighbor.

`--saturation` is a reading, such as the sensor's ceiling. Half floats are coarse, so it's rounded down to a finite one before the saved pixels are compared with it: 60010 and 60031 act as 60,000, 4095 as 4,094, and anything above 65,504 as 65,504. A few readings just under the level are flagged too.

`--noise` (`-n`) is the least noise of one pixel, in the pixels' own units, and may be a fraction. Give the camera's read noise, and at least 1 for whole-number pixels. A frame is judged against the larger of this and its own noise. Without it, or with 0, **a cloud can still pass for a star** if the frame hides its noise, as when a dark-subtracted sky is nearly all 0, or whole-number pixels have a noise under three counts.

With no file, or `-`, it reads standard input, and answers each frame as it arrives. With several files, each line ends in `file=NAME`, and each file's frames count from 1. It exits with 1 if a file is damaged or can't be read, with 2 for a wrong option or list, with 101 if its output can't be written, and with 141 if that's a pipe that has closed. A flagged star isn't an error.

An option that's given twice is wrong, in either spelling and even with the same value. To use two lists of bad pixels, join them into one file. A file of frames may be named twice.

| Field | Meaning |
|-|-|
| `x`, `y` | The centroid's column and row. The center of the cutout's first pixel is at 0, 0. |
| `flux` | The sum over the final window, less the background |
| `window` | The final window's side. It's centered within 0.005 pixels of the centroid, in x and in y. |
| `excluded` | How many of the cutout's pixels were saved as NaN or infinite, listed or not |
| `removed` | With `--bad-pixels` or `--spikes`, how many that were saved as finite were listed or were spikes |

| Status | Meaning |
|-|-|
| `ok` | The centroid can be used. No other status has one. |
| `saturated` | An unlisted pixel is at or above the rounded level. Or a listed one is, or one overflowed to +infinity, and it has a star's light beside it or touches the window. |
| `clipped` | The window would cross the cutout's edge, or into its padding. |
| `faint` | The peak or the flux is no more than five times its noise, as under a cloud. |
| `unsettled` | The centroid was still moving after 100 passes. |
| `lost` | With `--near`, the box has no finite pixel, or a star that would be `ok` has its centroid outside the box. |
| `blank` | No unlisted pixel is finite. |

The background is the median of the finite pixels. The window starts on the *peak*, which is the brightest of them, or the brightest in the box of `--near`. At each pass it moves onto the centroid of the light that it holds, and shrinks by an eighth, down to half its starting size. It stops when the centroid moves by 0.005 pixels or less.

*Padding* is the whole rows and columns that have no finite pixel, running unbroken from an edge, once listed pixels and spikes are removed. A camera may add it at the sensor's edge. Its inner border counts as the cutout's edge at each pass: a window may touch it, but not cross it. The coordinates and the counts are still those of the whole cutout. Any other NaN, even a whole column across the star, only adds no light, so **the star can be `ok` and shifted by it.**

Ten hours of 32 × 32 cutouts at ten frames a second (360,000 frames, 740 MB) take about 1.3 s and 13 MB on one x86-64 core, or two to three times as long if the sky is clipped to 0. Memory grows with the largest frame, at about twice its size. A damaged header can make it hold as much of the file as it promises, up to 8.6 GB.

## Two stars in a cutout
`--near X,Y,REACH` says where your star is, so that a brighter one isn't measured in its place. It takes three whole numbers from 0 to 65,534, with commas and no spaces:

    out/centroider -s 4000 -w 9 --near 15,17,2 night.gsc

The *box* is the pixels whose column is within REACH of X and whose row is within REACH of Y. It serves every frame, and may reach beyond the cutout. Make it large enough for your star's drift, and keep the neighbor out of it.

The peak is the brightest finite pixel in the box, once listed pixels and spikes are removed. The background and the noise still come from the whole cutout, and the window may leave the box. A frame is `lost` if the box has no finite pixel, or if it would be `ok` with its `x` more than REACH + 0.5 from X, or its `y` from Y. The window has then slid onto something else.

These figures are tested at every angle, for a star that's 1,000 high on a noise of 8, with a neighbor nine pixels away. Both are round, of the same shape, and 3.5 pixels wide at half maximum. Every frame was `ok`, and the errors are in pixels.

| Shape | Neighbor's brightness | `--window` | 99 in 100 within | All within |
|-|-|-|-|-|
| Gaussian | The same | 9 | 0.05 | 0.1 |
| Gaussian | 20 times | 7 | 0.05 | 0.1 |
| Gaussian | 50 times | 7 | 0.05 | 0.3 |
| Gaussian | 50 times | 6 | 0.05 | 0.1 |
| Moffat, β = 2.5 | Twice | 5 | 0.07 | 0.1 |
| Moffat, β = 2.5 | 10 times | 5 | 0.15 | 0.3 |

The limits:
- **A close neighbor calls for a smaller window.** Its light pulls on any window that it reaches, and the star is then `lost`, or `ok` and off by as much as the box allows. The window is square, so it reaches furthest on the diagonal. There, a Gaussian neighbor fifty times as bright makes most frames `lost` at `-w 9`, and a few `ok` but wrong. Keep `--window` no larger than the distance between the stars, and smaller if the neighbor is brighter.
- **Real stars have broad wings,** more like a Moffat's than a Gaussian's, and no window is clear of a bright neighbor's. Beside a Moffat fifty times as bright, even `-w 5` leaves the star `lost`, or more often `ok` and over 0.3 pixels off.
- **On a sky that's clipped to 0, a steep slope or a broad glow can pass for a star.** The noise of such a sky, or of a coarsely counted one, is read from its brighter pixels. So that a neighbor isn't taken for noise, one outside the box only counts if one of the eight around it is finite and no higher than the median. That leaves out most of any smooth light too, so a glow that's `faint` without `--near` can be `ok` with it.
- **A saturated neighbor still makes the frame `saturated`,** even outside the box, and that comes before `lost`. Shorten the exposure, or move the cutout off it.

## Hot pixels and cosmic rays
Left in, one that outshines the star is measured in its place, and one in a clouded frame can be `ok`. So list the camera's bad pixels from darks, and have the rest removed as spikes. Take ten or more darks with the lens covered, at the night's exposure and temperature, and with the cutout at the same place on the sensor.

This makes darks and a night for a camera with a noise of 8, a warm column, a hot pixel, and another that's stuck at the level. Each frame has a cosmic ray too, and the night's second is clouded:

    python3 - <<'END'
    import math, random, struct
    random.seed(1)
    def frame(height):
        pixels = [random.gauss(135 if x == 25 else 100, 8)
                  + height * math.exp(-((x - 15.3)**2 + (y - 16.6)**2) / 4.5)
                  for y in range(32) for x in range(32)]
        pixels[2 * 32 + 29], pixels[9 * 32 + 8] = 4000, 1500
        pixels[24 * 32 + random.randrange(8, 24)] += 2000
        return b"GSC1" + struct.pack("<H1024e", 32, *pixels)
    open("darks.gsc", "wb").write(b"".join(frame(0) for _ in range(10)))
    open("night.gsc", "wb").write(frame(1000) + frame(0))
    END
    out/centroider --find-bad 16 darks.gsc > bad.txt
    out/centroider -s 4000 -w 15 -n 8 --bad-pixels bad.txt --spikes 80 night.gsc

bad.txt then has a line for each pixel of column 25, as well as `29 2` and `8 9`, and the night's lines are:

    frame=1 status=ok x=15.293 y=16.619 flux=13794.872 window=9 excluded=0 removed=35
    frame=2 status=faint x=- y=- flux=- window=- excluded=0 removed=35

Each HEIGHT is in the pixels' own units, finite and above 0.

`--find-bad HEIGHT` prints the list in place of the usual lines, and takes no other option. A pixel is bad in a frame if it isn't finite, or is more than HEIGHT above or below that frame's median. Those that are bad in more than half of all the frames are printed, by row and then column. **Give about twice the darks' noise, and ten darks or more.** A warm column's light adds up, so one that's only three times the noise can pass for a star unless it's listed. Ten darks then list about two good pixels in a million, but five list one in 1,000. If a file is damaged or unreadable, or the frames differ in side, it names the file, prints no list and exits with 1.

`--bad-pixels LIST` reads a pixel from each line as `X Y`, its column and row from 0 to 65,534, and skips blank lines and those that begin with `#`. Pixels beyond a frame's side are ignored there. A listed pixel is measured as NaN, or as +infinity if it's at or above the rounded level. So a stuck pixel only makes a frame `saturated` if it's a burnt-out core or a window touches it.

`--spikes HEIGHT` then removes each pixel that's more than HEIGHT above the median, if at least four of the eight around it are finite, unlisted and under a sixteenth as far above it. The frame is measured afresh without them. A frame that's already `blank`, or `saturated` by a finite pixel or a burnt-out core, is left alone. **Give about ten times the night sky's noise.** At five times, it nibbles at faint stars. At twenty, a weak hit in a clouded frame can be `ok`.

The limits:
- **A thick hit, or one on the star, can pass,** and so can one in a corner of the cutout. It can then move the centroid, or be taken for the star.
- **`--spikes` eats into stars under two pixels wide at half maximum.** They can still be `ok`, and off by a pixel or more. Defocus a little, or use the list alone.
- **Columns that are about as warm as the height of `--find-bad`, or less, are only partly listed.** One alone made under one clouded frame in 1,000 `ok`. But six side by side, at 2.5 times the noise, made about one in ten. If the list has part of a column, add the rest by hand.
- A removed pixel isn't filled in, so one on the star shifts its centroid, and a listed column did by up to 0.7 pixels. Keep the star off the listed pixels.
- A hit that reaches the level makes its frame `saturated`.

The ten hours above take about half as long again with a list, and three times as long with `--spikes` too. Memory is about four times the largest frame's size with either option, and six times with `--find-bad`.

## The file format
A file is any number of frames, end to end, so whole files can be joined with `cat`. Numbers are little-endian, and there's no checksum.

| Bytes | Holds |
|-|-|
| 4 | `GSC1` |
| 2 | The cutout's side in pixels, from 1 to 65,535. Frames may differ. |
| 2 × side² | The pixels as IEEE 754 half floats, row by row |

## What's proved
The proofs cover reading frames, removing pixels, measuring and counting darks. Reading the options, printing the answers and accuracy are only tested, as the next section says. Here, "the level" is the rounded one.

**Measuring,** for any frame and settings. With `--bad-pixels` or `--spikes`, these are about the frame that's left once those pixels are removed:
- A centroid lies inside its final window, and that window lies inside the cutout. The window is centered on it to 0.005 pixels in x and in y, and is from half to all of its starting size.
- With `--near`, a centroid lies in the box or on its outer edge, and the window starts on the first of the box's brightest finite pixels. Without it, no frame is `lost`.
- A box that covers the whole cutout gives the same status, centroid, flux, window and counts as no box.
- The level is the largest finite half float that isn't above the one you gave.
- A frame is `saturated`, and has no centroid, just when it has a finite pixel at or above the level, or a burnt-out core (a +infinity with a star's light beside it), or a window touches +infinity. A lone +infinity that no window touches is only counted.
- A star is `clipped` just when its window crosses the edge or into padding, at any pass, without touching +infinity. So no star is `ok` if any of its windows did. A frame whose peak is `faint` gets no window, so it's never `clipped`.
- The background is the median of the finite pixels alone, and the count of the others is exact.
- The noise is that median less the 16th percentile, or `--noise` if that's larger. A sky that's clipped or coarsely counted can also be judged by its brighter pixels, as NOTES.md says.
- A frame whose peak is no more than five times `--noise` above the background is `faint` or `saturated`.
- Giving `--noise`, or raising it, either changes nothing or makes the frame `faint`. It never hides a finite pixel at the level, or a burnt-out core.
- Each frame gets the first status that applies, in the order that NOTES.md gives and by the limits on this page, and a star that passes every check is `ok`. src/rules.stet states this in full.
- Measuring a frame always ends. Decoding, removing and measuring its pixels never allocate or free memory. Reading files, making room for a larger frame and printing lines do.

**Bad pixels and spikes,** for any frame, list and height:
- Just the listed pixels and the spikes are removed, by the rules above, and `excluded` and `removed` are exact. src/cleaning_rules.stet states this in full.
- Whatever a listed pixel holds, the status, centroid, flux and window are those that NaN there would give, or else the frame is `saturated`.
- No star is `ok` if any of its windows touched a pixel at or above the level, listed or not. An unlisted finite one makes the frame `saturated` wherever it is, even if it looks like a spike.
- `--find-bad` finds just the pixels that were bad in more than half of the darks, by row and then column. A dark whose side differs from the first one's is refused.
- It only prints once it has read as many files as it was given, each of them whole and with every frame counted. It exits with 0 just then.

**Reading,** for any file or pipe, if nothing changes the file or adds to it meanwhile:
- Frames are read in order and numbered from 1, each with the file's own side and pixels. When they're measured, there are as many lines as frames.
- A file only counts as read if its frames account for every byte. Damage is only reported where no whole frame starts, and with the right frame and byte.

## Where the proofs stop
- **The command is only tested:** reading the options and the list, opening each file, handing the rounded level, the other settings and each frame to the proved code, what each line and message says, printing the list of `--find-bad`, and the exit code for several files.
- **The arithmetic of the centroid and the flux is only tested.** The proofs say which window and background go in, and what's done with the answer. But they use the code's own formulas, so they wouldn't catch a wrong one. Tests compare the answers with a plain version, on random pixels and on windows of up to 290 pixels.
- **That the rules give the right answer for a real sky is only tested,** and only on synthetic frames. No real camera's were tried. The tests cover:
  - **Accuracy.** A noiseless Gaussian star of 1.9 to 4.7 pixels at half maximum is found to 0.01 pixels with a window of 15.
  - **Flagging a cloud,** on skies with normal noise, some of them clipped near their median or coarsely counted. With `--noise`, that includes skies that are up to 39 parts in 40 at 0, and whole-number pixels with a noise of 0.2 to 2.
  - **Telling a hit from a star,** with the heights advised above, on hot, stuck and dead pixels, warm columns, tracks of up to three pixels, and stars 3.5 pixels wide.
  - **Noticing a burnt-out core,** on stars 1.6 to 9.4 pixels wide, overexposed by up to 15 times.
  - **Measuring a star beside a neighbor,** at every half degree for the table above, whose sky isn't clipped. Skies that are clipped or coarsely counted are tried with Gaussian stars 3.5 to 6 pixels wide, at any angle. A centroid is proved to be in the box, but its light may be the neighbor's.
- **The proofs go by bit patterns** to tell which pixels are finite and which are brighter. That this agrees with the pixels' values is tested on all 65,536 patterns. That a reading at the level you gave is never saved below the rounded one is also only tested.
- **The format can't show all damage.** A changed pixel, or a file that's cut exactly between two frames, reads as a whole file. If more data follows a frame that was cut short, that frame is filled out from it and gets a line, which may be `ok` and wrong. The damage only shows at the next frame.
- **Two things are checked as it runs.** Each pass checks that its centroid is inside its window, and each frame with no box checks that its peak is found. A failure there would be a bug, and would stop the program. The proofs are about runs that don't stop.
