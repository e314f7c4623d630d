# Guide Star Centroider
Finds the guide star in each frame of a night's half-float cutouts.

## The file format
A file is any number of frames, end to end, so files can be joined with `cat`. Numbers are little-endian, and there's no checksum.

| Bytes | Holds |
|-|-|
| 4 | `GSC1` |
| 2 | The cutout's side in pixels, from 1 to 65,535. Frames may differ. |
| 2 × side² | The pixels as IEEE 754 half floats, row by row |
