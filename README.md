# Guide Star Centroider
An autoguider has to know where its guide star is in every frame, to a fraction of a pixel. This command reads the small square cutouts that the camera saved around the star, and prints the star's position in each one. When a star can't be trusted, it prints the reason instead, so that the guider can skip that frame.

This page covers that job. [MANUAL.md](MANUAL.md) covers a second star in the cutout, hot pixels and cosmic rays, the file format, the exit codes and the other details.

## Measuring a night
Build the program with `stet release -o out/centroider`. This example makes a file with a good star and a saturated one, and measures it:

    python3 - > night.gsc <<'END'
    import math, struct, sys
    for height in (1000, 5000):
        pixels = [100 + height * math.exp(-((x - 15.3)**2 + (y - 16.6)**2) / 4.5)
                  for y in range(32) for x in range(32)]
        sys.stdout.buffer.write(b"GSC1" + struct.pack("<H1024e", 32, *pixels))
    END
    out/centroider --saturation 4000 --window 15 night.gsc

It prints:

    frame=1 status=ok x=15.300 y=16.600 flux=14135.981 window=13 excluded=0
    frame=2 status=saturated x=- y=- flux=- window=- excluded=0

There are three settings to choose, and the first two are required.
- **`--saturation`** (`-s`) is the reading at which the camera saturates, such as the sensor's ceiling.
- **`--window`** (`-w`) is the side of the square in which the star is first measured, from 3 pixels up. The window then centers on the star and shrinks. About four times the star's full width at half maximum works well, unless the star has a close neighbor.
- **`--noise`** (`-n`) is the least noise of one pixel, in the pixels' own units, and may be a fraction. Give the camera's read noise, and at least 1 for whole-number pixels. A frame is judged against the larger of this and its own noise.

To follow a camera as it works, pipe its frames to the program and name no file.

## Reading a line
| Field | Meaning |
|-|-|
| `x`, `y` | These are the centroid's column and row. The center of the cutout's first pixel is at 0, 0. |
| `flux` | This is the sum over the final window, less the background. |
| `window` | This is the final window's side. |
| `excluded` | This many of the cutout's pixels were saved as NaN or infinite, whether or not they're listed as bad. |
| `removed` | With `--bad-pixels` or `--spikes`, this many that were saved as finite were listed or were spikes. |

| Status | Meaning |
|-|-|
| `ok` | The centroid can be used. No other status has one. |
| `saturated` | A pixel is at or above the saturation level. MANUAL.md gives the exceptions, for a listed pixel and for +infinity. |
| `clipped` | The window would cross the cutout's edge, or into its padding. |
| `faint` | The star's peak or its flux is no more than five times its noise, as under a cloud. |
| `unsettled` | The centroid was still moving after 100 passes. |
| `lost` | The star isn't in the box that `--near` gives. |
| `blank` | No pixel is finite, apart from any that are listed as bad. |

## Limits
In these cases, a line can be `ok` and wrong:
- **A cloud can pass for a star without `--noise`,** or with 0, if the frame hides its noise. That happens when a dark-subtracted sky is nearly all 0, or when whole-number pixels have a noise under three counts.
- **A cloud on an electron-multiplying camera can pass for a star** even with the read noise given, since most of that camera's noise is on the bright side.
- **A satellite's trail pulls the centroid.** One that was twice as bright as the star, and three pixels from it, moved it by over two pixels.
- **A neighbor, a hot pixel or a cosmic ray can pull the centroid, or be measured in the star's place.** MANUAL.md has the options for [neighbors](MANUAL.md#two-stars-in-a-cutout) and for [bad pixels](MANUAL.md#hot-pixels-and-cosmic-rays), with their figures and their own limits.
- **A NaN on the star shifts it.** One that isn't padding only adds no light, even if it's a whole column. A single one in the core shifted a star 1.9 pixels wide by 0.13. A guider that minds can skip lines whose `excluded` isn't 0.
- **The format can't show all damage.** A changed pixel, or a file that's cut exactly between two frames, reads as a whole file. If more data follows a frame that was cut short, that frame is filled out from it and gets a line. The damage only shows at the next frame.

There are other limits too:
- **A sky that isn't flat is taken for noise.** Six columns of 32 that were padded with 0, on a sky of 500, made every frame `faint`.
- **A star that's over about half as wide as its cutout,** at half maximum, is `faint` however bright, because its light is taken for noise too. With `--near` on a clipped sky, it may be `ok`.
- **A steady star's `flux` varies** with the window at which it settles, by about 20% at `-w 9`.
- **A list of bad pixels can be empty with no warning.** Empty darks give an empty list, with exit code 0. A list whose lines end in a bare CR, and whose first is a comment, is read as empty.

## What's proved
The compiler proves the rules below for every input. "The level" is the saturation level, rounded down to a half float, and [MANUAL.md](MANUAL.md#how-a-frame-is-measured) explains the other terms.

**Measuring.** These hold for the frame that's left once any listed pixels and spikes are removed.
- A centroid lies inside its final window, and that window lies inside the cutout. The window is centered on it to 0.005 pixels in x and in y, and is from half to all of its starting size.
- A frame is `saturated`, and has no centroid, just when it has a finite pixel at or above the level or a burnt-out core, or when a window touches +infinity. The level is the largest finite half float that isn't above the one you gave.
- A star is `clipped` just when one of its windows crosses the edge or into padding, without touching +infinity. A frame whose peak is `faint` gets no window.
- The background is the median of the finite pixels alone, and the count of the others is exact. The noise is that median less the 16th percentile, or `--noise` if that's larger.
- A frame whose peak is no more than five times `--noise` above the background is `faint` or `saturated`. Giving `--noise`, or raising it, either changes nothing or makes the frame `faint`, and never hides a finite pixel at the level or a burnt-out core.
- With `--near`, the window starts on the box's peak, and a centroid lies in the box or on its outer edge. A box that covers the whole cutout changes nothing, and with no box, no frame is `lost`.
- Each frame gets the first status that applies, in the order that [NOTES.md](NOTES.md) gives, and a star that passes every check is `ok`. src/rules.stet states this in full, but for the arithmetic of the centroid and the flux.
- Measuring a frame always ends. Decoding, removing and measuring its pixels never allocate or free memory, though reading files, making room for a larger frame and printing do.

**Bad pixels and spikes.**
- Just the listed pixels and the spikes are removed, and `excluded` and `removed` are exact. src/cleaning_rules.stet states this in full.
- Whatever a listed pixel holds, the status, centroid, flux and window are those that NaN there would give, or else the frame is `saturated`.
- No star is `ok` if any of its windows touched a pixel at or above the level, listed or not. An unlisted finite one makes the frame `saturated` wherever it is, even if it looks like a spike.
- `--find-bad` finds just the pixels that were bad in more than half of the darks, by row and then column, and refuses a dark whose side differs from the first one's. It only prints once it has read as many files as it was given, each whole and with every frame counted. It exits with 0 just then.

**Reading.** These hold for any file or pipe, if nothing changes the file or adds to it meanwhile.
- Frames are read in order and numbered from 1, each with the file's own side and pixels. When they're measured, there are as many lines as frames.
- A file only counts as read if its frames account for every byte. Damage is only reported where no whole frame starts, and with the right frame and byte.

## What's only tested
- **The command around the proved code is only tested.** That covers reading the options and the list, opening each file, passing on the settings and the frames, the words of each line and message, printing the list of `--find-bad`, and the exit code for several files.
- **The arithmetic of the centroid and the flux is only tested.** The proofs use the code's own formulas, so they wouldn't catch a wrong one. Tests compare the answers with a plain version, on random pixels and on windows of up to 290 pixels.
- **That the rules suit a real sky is only tested,** and only on synthetic frames. No real camera's were tried.
  - A noiseless Gaussian star of 1.9 to 4.7 pixels at half maximum is found to 0.01 pixels, with a window of 15.
  - Clouds are tried on skies with normal noise, some of them clipped near their median or coarsely counted. With `--noise`, that includes skies that are up to 39 parts in 40 at 0, and whole-number pixels with a noise of 0.2 to 2.
  - MANUAL.md's advice for bad pixels is tried on hot, stuck and dead pixels, warm columns, tracks of up to three pixels, and stars 3.5 pixels wide.
  - Burnt-out cores are tried on stars 1.6 to 9.4 pixels wide, overexposed by up to 15 times.
  - MANUAL.md's figures for a neighbor are tried at every half degree, on a sky that isn't clipped. Clipped and coarsely counted skies are tried with Gaussian stars 3.5 to 6 pixels wide, at any angle. A centroid is proved to be in the box, but its light may be the neighbor's.
- **That bit patterns agree with the pixels' values is only tested,** on all 65,536 of them. The proofs go by the patterns to tell which pixels are finite and which are brighter. It's also only tested that a reading at the level you gave is never saved below the rounded one.

Two things are checked as the program runs. Each pass checks that its centroid is inside its window, and each frame with no box checks that its peak is found. A failure there would be a bug, and would stop the program, and the proofs are about runs that don't stop.
