# Notes

## Open questions
None.

## Rules that must always hold
1. A reported centroid lies inside its final window, and that window lies inside the cutout.
2. A star with a pixel at or above the saturation level is reported as saturated, and never gets a centroid. So is any frame in which a reading reached the level and was saved as a finite pixel, whether rounded to the nearest or down. The only exception is a listed pixel, which is then measured as +infinity. An unlisted finite one always makes the frame `saturated`, even if it looks like a spike or is outside the box of `--near`.
3. A star whose window would cross the cutout's edge, or into its padding, is reported as clipped. No star is `ok` if any of its windows crossed into padding.
4. NaN and infinite pixels are counted, and never reach the background median.
5. Every frame that's measured gets one line, in order, and a damaged file is never passed off as a whole one. `--find-bad` only prints a list when every file was read whole.
6. Measuring a frame always ends, and never touches the heap.
7. Giving a noise, or a larger one, only ever changes a line to `faint`. It never moves a centroid, and never hides an unlisted finite pixel at the level.
8. No star is `ok` unless its peak is more than five times the given noise above the background.
9. What a listed pixel holds never moves a centroid. The status, centroid, flux and window are those that NaN there would give, or else the frame is `saturated`.
10. No star is `ok` if any of its windows touched a pixel at or above the level, listed or not.
11. With `--near`, every printed centroid lies in the box, or on its outer edge.
12. A box that covers the whole cutout gives the same line as no box.
13. No option that's given is silently dropped. One that's given twice, or that can't be used with `--find-bad`, is refused.

## Other rules
- A frame gets the first status that applies: `blank`, `saturated` by a finite pixel or a burnt-out core, `lost` if the box has no finite pixel, `faint` by its peak, then at each pass `saturated` by +infinity, `clipped`, and `faint` by its flux, and last `lost` by its centroid. The flux is judged once the centroid has settled, against the noise times the window's side, but a window with no pixel above the background is `faint` at once.
- The saturation level applies to the whole cutout, before the background is subtracted. It has to be finite and above 0 as given, before it's rounded down. It's read as a 64-bit float, so to about 16 digits, from 5e-324 to 1e308. One under the least half float, 6e-8, acts as 0.
- A +infinity is a burnt-out core, anywhere in the cutout, if one of the eight pixels around it is finite and at least a sixteenth of the way from the background to 65,520. A cutout that's all +infinity is `blank`.
- Any other +infinity is a stray. It's counted and excluded, and only makes the frame `saturated` if a window touches it. The core of a star under 1.6 pixels wide at half maximum can be taken for one.
- The peak is the brightest finite pixel in the box, or in the cutout if there's no box. If pixels tie for brightest, the window starts on the first, row by row.
- Only the final centroid is held to the box, so a window may leave it and come back. A box that's wholly beyond the cutout, or has only NaN, −infinity and stray +infinity, is `lost`. The numbers of `--near` take no sign, and may have leading zeros.
- Padding may be any mix of NaN and infinities, and is found afresh in each frame. A window that crosses into it and touches a +infinity is `saturated`. One finite pixel keeps its row and its column from being padding, and so all those further in.
- A window may touch the cutout's edge. The eighth that it loses and the half that it keeps are both rounded up. It never shrinks below 3 pixels, and it counts the covered part of each pixel on its rim.
- A pixel below the background lowers the flux, but has no weight in the centroid.
- A NaN or −infinity in the window that isn't padding adds no light, and is counted. The star can still be `ok`, even with one in its core, which shifts the centroid: by 0.13 pixels on a star 1.9 pixels wide. A guider that minds can skip lines whose `excluded` isn't 0.
- The noise is the larger of `--noise` and the frame's own, which is the median less the 16th percentile. A peak or a flux of exactly five times its noise is `faint`. Since a faint peak comes first, a given noise can also turn `clipped`, `unsettled`, a centroid's `lost` or a stray +infinity's `saturated` into `faint`.
- Whatever noise is given, if the 16th percentile equals the median or the dimmest pixel, as when the camera clips the sky to 0, the sky is *floored*, and the peak and the flux are also judged against its bright side, whose noise is the height above the median that over 16% of the finite pixels outside the window reach. With `--near`, a pixel outside the box only counts as reaching a height if one of the eight around it is finite and no higher than the median, but it's still one of those that the 16% is of. On such a sky, the flux needs a further 0.4 times that noise for each pixel of the window, which is what clipping adds. A window much narrower than its star can take the star's wings for noise.
- A star that's over about half as wide as its cutout, at half maximum, is `faint` however bright, because its light is taken for the sky's noise. With `--near` on a floored sky, it may be `ok`.
- A named file is read up to the size that it had when it was opened. To follow a camera, use a pipe.
- A damaged file's frames are printed up to the damage, which is reported with its frame and byte. The rest of that file is skipped, and later files are still read. An empty file has no frames, and isn't an error.
- The rules above apply to a frame once its listed pixels and spikes are removed, but `excluded` counts the pixels as they were saved. A listed pixel is NaN, or +infinity if it's at or above the rounded level, as one that was saved as +infinity is. So it's never a burnt-out core's rim, and a frame whose finite pixels are all listed is `blank`.
- Spikes are looked for after the list is applied, and not in a frame that's then `blank`, or `saturated` by a finite pixel or a burnt-out core. They're all found together, once, and the frame is measured afresh with them as NaN.
- A spike is a finite, unlisted pixel whose height is more than HEIGHT, with at least four finite, unlisted pixels among the eight around it whose own heights are under a sixteenth of its height. Every height is taken from the median of the finite, unlisted pixels. Places beyond the edge don't count, so a corner is never a spike.
- In a list, a number is decimal digits with no sign. A comment may be indented and in any encoding, but can't follow a pixel on its line. A byte-order mark is skipped. Lines count from 1, skipped ones included, and only the first wrong one is named. An empty list is allowed, and still adds `removed`.
- For `--find-bad`, a frame's median is that of its finite pixels, and a pixel that's exactly HEIGHT from it is good. The frames of all files count together, and the first one sets the side. Each file that's damaged, unreadable or has another side is named. `--noise 0` is another option too, and is refused.
