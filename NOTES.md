# Notes
README.md and MANUAL.md give the rules that a user needs, and the terms that are used here.

## Rules that must always hold
1. A reported centroid lies inside its final window, and that window lies inside the cutout.
2. A star with a pixel at or above the saturation level is `saturated`, and never gets a centroid. So is any frame in which a reading reached the level and was saved as a finite pixel, whether rounded to the nearest or down, even if it looks like a spike or is outside the box of `--near`. The only exception is a listed pixel, which is then measured as +infinity. Listed or not, no such pixel is touched by any window of a star that's `ok`.
3. A star whose window would cross the cutout's edge, or into its padding, is `clipped`. No star is `ok` if any of its windows did.
4. NaN and infinite pixels are counted, and never reach the background median.
5. Every frame that's measured gets one line, in order, and a damaged file is never passed off as a whole one. `--find-bad` only prints a list when every file was read whole.
6. Measuring a frame always ends, and never touches the heap.
7. No star is `ok` unless its peak is more than five times the given noise above the background. Giving a noise, or a larger one, only ever changes a line to `faint`. It never moves a centroid, and never hides an unlisted finite pixel at the level.
8. What a listed pixel holds never moves a centroid. The status, centroid, flux and window are those that NaN there would give, or else the frame is `saturated`.
9. With `--near`, every printed centroid lies in the box, or on its outer edge. A box that covers the whole cutout gives the same line as no box.
10. No option that's given is silently dropped. One that's given twice, or that can't be used with `--find-bad`, is refused, and that includes `--noise 0`.

## Other rules
### The order of the statuses
Once its listed pixels and spikes are removed, a frame gets the first of these that applies:
1. `blank`, if no pixel is finite, even if some are +infinity.
2. `saturated`, by a finite pixel at the level or a burnt-out core, anywhere in the cutout.
3. `lost`, if the box has no finite pixel, as when it's wholly beyond the cutout.
4. `faint`, by its peak.
5. At each pass, `saturated` if the window touches +infinity, then `clipped`, and then `faint` if it has no pixel above the background.
6. `unsettled`, if the passes run out.
7. `faint`, by its flux.
8. `lost`, by its final centroid. A window may leave the box and come back.

### Saturation
- The level is compared with the pixels before the background is subtracted. It has to be finite and above 0 as given, before it's rounded down. It's read as a 64-bit float, so to about 16 digits, from 5e-324 to 1e308. One under the least half float, 6e-8, acts as 0.
- A +infinity is a burnt-out core if one of the eight pixels around it is finite, unlisted and at least a sixteenth of the way from the background to 65,520. Any other is a stray, as the core of a star under 1.6 pixels wide at half maximum may be.

### The window
- If pixels tie for brightest, the window starts on the first, row by row.
- The eighth that it loses and the half that it keeps are both rounded up, and it never shrinks below 3 pixels.
- It counts the covered part of each pixel on its rim. A pixel below the background lowers the flux, but has no weight in the centroid. A −infinity adds no light, like a NaN.
- Padding may be any mix of NaN and infinities, and is found afresh in each frame.

### Faint stars
- A flux's noise is the noise of one pixel times the window's side.
- A sky is *floored* if its 16th percentile equals the median or the dimmest pixel, as when the camera clips it to 0. Whatever noise is given, the peak and the flux are then also judged against its bright side. That side's noise is the height above the median that over 16% of the finite pixels outside the window reach, so a window much narrower than its star can take the star's wings for noise.
- On a floored sky, the flux needs a further 0.4 times that noise for each pixel of the window, which is what clipping adds.
- A pixel outside the box that doesn't count as a floored sky's noise is still one of those that the 16% is of.

### Bad pixels and spikes
- A listed pixel that was saved as +infinity is at the level, so it stays +infinity.
- Spikes are all found together, once. Every height is taken from the median of the finite, unlisted pixels. Places beyond the edge aren't neighbors, so a corner is never a spike.
- For `--find-bad`, a frame's median is that of its finite pixels. The first frame of all the files sets the side, and every file that's at fault is named.

### Input
- A named file is read up to the size that it had when it was opened. An empty one has no frames, and isn't an error.
- A damaged file's frames are printed up to the damage. The rest of that file is skipped, and later files are still read.
- The numbers of `--near` and of a list are decimal digits with no sign, and may have leading zeros.
- In a list, a comment may be indented and in any encoding, but can't follow a pixel on its line. A byte-order mark is skipped. Lines count from 1, skipped ones included, and only the first wrong one is named. An empty list is allowed, and still adds `removed`.
