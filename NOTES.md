# Notes

## Open questions
- **Is +infinity saturated, or just excluded?** SPEC.md says both that a pixel at or above the level is saturated and that infinite pixels are excluded. A 16-bit camera's 65,535 overflows to +infinity as a half float, so excluding it would give a centroid for a star with a hole burnt in it. For now it's always counted and kept out of the median, and it also makes the star `saturated` if one of the star's windows touches it.
- **Are hot pixels removed before the cutouts are saved?** We assume so. The peak is the brightest pixel, so a hot pixel or a cosmic ray that outshines the star is measured in its place.
- **What does the camera software write?** SPEC.md gives no layout, so README.md defines one.

## Rules that must always hold
1. A reported centroid lies inside its final window, and that window lies inside the cutout.
2. A star with a pixel at or above the saturation level is reported as saturated, and never gets a centroid.
3. A star whose window would cross the cutout's edge is reported as clipped.
4. NaN and infinite pixels are counted, and never reach the background median.
5. Every frame gets one line, in order, and a damaged file is never passed off as a whole one.
6. Measuring a frame always ends, and never touches the heap.
