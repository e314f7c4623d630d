# Manual
[README.md](README.md) shows how to measure a night, and what's proved. This page has the harder jobs and the details.

- [Two stars in a cutout](#two-stars-in-a-cutout)
- [Hot pixels and cosmic rays](#hot-pixels-and-cosmic-rays)
- [How a frame is measured](#how-a-frame-is-measured)
- [Files, options and exit codes](#files-options-and-exit-codes)
- [The file format](#the-file-format)
- [Speed and memory](#speed-and-memory)

## Two stars in a cutout
`--near X,Y,REACH` says where your star is, so that a brighter one isn't measured in its place. It takes three whole numbers from 0 to 65,534, with commas and no spaces:

    out/centroider -s 4000 -w 9 --near 15,17,2 night.gsc

The *box* is the pixels whose column is within REACH of X and whose row is within REACH of Y. It serves every frame, and may reach beyond the cutout. Make it large enough for your star's drift, and keep the neighbor out of it.

The peak is the brightest finite pixel in the box, once listed pixels and spikes are removed. The background and the noise still come from the whole cutout, and the window may leave the box. A frame is `lost` if the box has no finite pixel, or if it would be `ok` with its `x` more than REACH + 0.5 from X, or its `y` from Y. The window has then slid onto something else.

These figures are tested at every angle, for a star that's 1,000 high on a noise of 8, with a neighbor nine pixels away. Both are round, of the same shape, and 3.5 pixels wide at half maximum. Every frame was `ok`, and the errors are in pixels.

| Shape | Neighbor's brightness | `--window` | 99 in 100 within | All within |
|-|-|-|-|-|
| Gaussian | The same | 9 | 0.05 | 0.1 |
| Gaussian | 20 times | 7 | 0.05 | 0.1 |
| Gaussian | 50 times | 7 | 0.05 | 0.3 |
| Gaussian | 50 times | 6 | 0.05 | 0.1 |
| Moffat, β = 2.5 | Twice | 5 | 0.07 | 0.1 |
| Moffat, β = 2.5 | 10 times | 5 | 0.15 | 0.3 |

These are the limits of `--near`:
- **A close neighbor calls for a smaller window.** Its light pulls on any window that it reaches, and the star is then `lost`, or `ok` and off by as much as the box allows. The window is square, so it reaches furthest on the diagonal. There, a Gaussian neighbor fifty times as bright makes most frames `lost` at `-w 9`, and a few `ok` but wrong. Keep `--window` no larger than the distance between the stars, and smaller if the neighbor is brighter.
- **Real stars have broad wings,** more like a Moffat's than a Gaussian's, and no window is clear of a bright neighbor's. Beside a Moffat fifty times as bright, even `-w 5` leaves the star `lost`, or more often `ok` and over 0.3 pixels off.
- **On a sky that's clipped to 0, a steep slope or a broad glow can pass for a star.** The noise of such a sky, or of a coarsely counted one, is read from its brighter pixels. So that a neighbor isn't taken for noise, one outside the box only counts if one of the eight around it is finite and no higher than the median. That leaves out most of any smooth light too, so a glow that's `faint` without `--near` can be `ok` with it.
- **A saturated neighbor still makes the frame `saturated`,** even outside the box, and that comes before `lost`. Shorten the exposure, or move the cutout off it.

## Hot pixels and cosmic rays
A hot pixel or a cosmic ray that outshines the star is measured in its place, and one in a clouded frame can be `ok`. So list the camera's bad pixels from darks, and have the rest removed as spikes. Take ten or more darks with the lens covered, at the night's exposure and temperature, and with the cutout at the same place on the sensor.

This makes darks and a night for a camera with a noise of 8, a warm column, a hot pixel, and another that's stuck at the level. Each frame has a cosmic ray too, and the night's second is clouded:

    python3 - <<'END'
    import math, random, struct
    random.seed(1)
    def frame(height):
        pixels = [random.gauss(135 if x == 25 else 100, 8)
                  + height * math.exp(-((x - 15.3)**2 + (y - 16.6)**2) / 4.5)
                  for y in range(32) for x in range(32)]
        pixels[2 * 32 + 29], pixels[9 * 32 + 8] = 4000, 1500
        pixels[24 * 32 + random.randrange(8, 24)] += 2000
        return b"GSC1" + struct.pack("<H1024e", 32, *pixels)
    open("darks.gsc", "wb").write(b"".join(frame(0) for _ in range(10)))
    open("night.gsc", "wb").write(frame(1000) + frame(0))
    END
    out/centroider --find-bad 16 darks.gsc > bad.txt
    out/centroider -s 4000 -w 15 -n 8 --bad-pixels bad.txt --spikes 80 night.gsc

bad.txt then has a line for each pixel of column 25, as well as `29 2` and `8 9`, and the night's lines are:

    frame=1 status=ok x=15.293 y=16.619 flux=13794.872 window=9 excluded=0 removed=35
    frame=2 status=faint x=- y=- flux=- window=- excluded=0 removed=35

Each HEIGHT is in the pixels' own units, finite and above 0.

`--find-bad HEIGHT` prints the list in place of the usual lines, and takes no other option. A pixel is bad in a frame if it isn't finite, or is more than HEIGHT above or below that frame's median. Those that are bad in more than half of all the frames are printed, by row and then column. **Give about twice the darks' noise, and ten darks or more.** A warm column's light adds up, so one that's only three times the noise can pass for a star unless it's listed. Ten darks then list about two good pixels in a million, but five list one in 1,000. If a file is damaged or unreadable, or the frames differ in side, it names the file, prints no list and exits with 1.

`--bad-pixels LIST` reads a pixel from each line as `X Y`, its column and row from 0 to 65,534, and skips blank lines and those that begin with `#`. Pixels beyond a frame's side are ignored there. A listed pixel is measured as NaN, or as +infinity if it's at or above the rounded level. So a stuck pixel only makes a frame `saturated` if it's a burnt-out core or a window touches it.

`--spikes HEIGHT` then removes each pixel that's more than HEIGHT above the median, if at least four of the eight around it are finite, unlisted and under a sixteenth as far above it. The frame is measured afresh without them. A frame that's already `blank`, or `saturated` by a finite pixel or a burnt-out core, is left alone. **Give about ten times the night sky's noise.** At five times, it nibbles at faint stars. At twenty, a weak hit in a clouded frame can be `ok`.

These are the limits of the list and of `--spikes`:
- **A thick hit, or one on the star, can pass,** and so can one in a corner of the cutout. It can then move the centroid, or be taken for the star.
- **`--spikes` eats into stars under two pixels wide at half maximum.** They can still be `ok`, and off by a pixel or more. Defocus a little, or use the list alone.
- **Columns that are about as warm as the height of `--find-bad`, or less, are only partly listed.** One alone made under one clouded frame in 1,000 `ok`. But six side by side, at 2.5 times the noise, made about one in ten. If the list has part of a column, add the rest by hand.
- A removed pixel isn't filled in, so one on the star shifts its centroid, and a listed column did by up to 0.7 pixels. The frame stays `ok`, so keep the star off the listed pixels.
- A hit that reaches the level makes its frame `saturated`.

## How a frame is measured
The *background* is the median of the finite pixels. The *noise* is that median less their 16th percentile, or `--noise` if that's larger. A sky that's clipped or coarsely counted is also judged by its brighter pixels, as [NOTES.md](NOTES.md) says.

The window starts on the *peak*, which is the brightest finite pixel, or the brightest in the box of `--near`. At each pass it moves onto the centroid of the light that it holds, and shrinks by an eighth, down to half its starting size. It stops when the centroid moves by 0.005 pixels or less, so the final window is centered that near to the centroid, in x and in y.

Half floats are coarse, so the saturation level is rounded down to a finite one before the saved pixels are compared with it. Thus 60010 and 60031 act as 60,000, 4095 acts as 4,094, and anything above 65,504 acts as 65,504. A few readings just under the level are flagged too.

A pixel that overflowed to +infinity makes a frame `saturated` if it has a star's light beside it, which makes it a *burnt-out core*, or if the window touches it.

*Padding* is the whole rows and columns that have no finite pixel, running unbroken from an edge, once listed pixels and spikes are removed. A camera may add it at the sensor's edge. Its inner border counts as the cutout's edge at each pass, so a window may touch it, but not cross it. The coordinates and the counts are still those of the whole cutout.

## Files, options and exit codes
With no file, or with `-`, the program reads standard input, and answers each frame as it arrives. With several files, each line ends in `file=NAME`, and each file's frames count from 1. A file of frames may be named twice.

An option that's given twice is wrong, in either spelling and even with the same value. To use two lists of bad pixels, join them into one file.

| Exit code | Meaning |
|-|-|
| 0 | Every file was read whole. A flagged star isn't an error. |
| 1 | A file is damaged or can't be read. |
| 2 | An option is wrong, or the list of bad pixels is wrong or can't be read. |
| 101 | The output can't be written. |
| 141 | The output is a pipe that has closed. |

## The file format
A file is any number of frames, end to end, so whole files can be joined with `cat`. Numbers are little-endian, and there's no checksum.

| Bytes | Holds |
|-|-|
| 4 | `GSC1` |
| 2 | The cutout's side in pixels, from 1 to 65,535. Frames may differ. |
| 2 × side² | The pixels as IEEE 754 half floats, row by row |

## Speed and memory
Ten hours of 32 × 32 cutouts at ten frames a second (360,000 frames, 740 MB) take about 1.3 s and 13 MB on one x86-64 core. They take two to three times as long if the sky is clipped to 0, about half as long again with a list of bad pixels, and three times as long with `--spikes` too.

Memory grows with the largest frame. It's about twice that frame's size, four times with `--bad-pixels` or `--spikes`, and six times with `--find-bad`. A damaged header can make the program hold as much of the file as the header promises, up to 8.6 GB.
