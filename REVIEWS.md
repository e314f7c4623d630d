# Reviews

## 2027-01-07, at c6a1452
One bug, which loses good frames. No panic or slow case was found, and no wrong centroid beyond the gaps below.

### Bug: on a clipped sky, a bright neighbor makes the chosen star `faint`
These three frames have the same star at 5, 10, which is 1,000 high on a noise of 8. The first has no neighbor, and its sky is clipped to 0. The second has a neighbor nine pixels away and twenty times as bright. The third has both the neighbor and the clipping. Nothing is near the level.

    python3 - > pair.gsc <<'END'
    import math, random, struct, sys
    def star(x, y, column, height):
        return height * math.exp(-((x - column)**2 + (y - 10)**2) / 4.5)
    for neighbor, floor in ((0, 0), (20000, -math.inf), (20000, 0)):
        random.seed(1)
        pixels = [max(floor, random.gauss(0, 8) + star(x, y, 5, 1000) + star(x, y, 14, neighbor))
                  for y in range(20) for x in range(20)]
        sys.stdout.buffer.write(b"GSC1" + struct.pack("<H400e", 20, *pixels))
    END
    tmp/main -s 60000 -w 9 -n 8 --near 5,10,2 pair.gsc

The program printed:

    frame=1 status=ok x=4.999 y=10.005 flux=13914.859 window=9 excluded=0
    frame=2 status=ok x=5.002 y=9.997 flux=11510.823 window=5 excluded=0
    frame=3 status=faint x=- y=- flux=- window=- excluded=0

**Frame 3 should be `ok` at about 5, 10,** as frame 2 is. Its peak is 125 times the noise. The ticket for `--near` says that what's elsewhere in the cutout shouldn't compete with the star, "however bright", and README.md's advice for a neighbor was followed. A window of 3, 5 or 7 gives `faint` too.

It can cost a whole night, which then looks like cloud. In a 32 × 32 cutout, with stars 6 pixels wide and 13 apart and a neighbor ten times as bright, 100 of 100 frames were `faint` on a clipped sky, and all were `ok` on an unclipped one. Stars 3.5 pixels wide in that cutout weren't affected.

The answer does follow NOTES.md's rule for a floored sky, and the ticket keeps the noise of the whole cutout. It's listed as a bug because the same star is `ok` with either the neighbor or the clipping alone, and no document warned of it.

### Gaps for the owner to decide
Each was seen, and all but the last are named in README.md or NOTES.md. Unless it says otherwise, the star is 1,000 high and 3.5 pixels wide, on a noise of 8.

These give a wrong centroid as `ok`:
- **A cloud, with no `--noise`.** On a sky that's 96% zeros, 282 of 500 starless frames were `ok`. With `-n 8`, none was. Should the option be required?
- **A frame that's cut short, with more frames after it,** as when a crashed camera's file is appended to. For 345 of the 1,024 cuts between pixels, its line was `ok` and over half a pixel off. The error and exit code 1 come after that line, and none of the later frames is measured.
- **A close neighbor with too large a window.** At five pixels, 95% as bright, with `-w 15` and a REACH of 3, every frame was about 2.4 pixels off.
- **Cosmic rays that `--spikes 80` passes.** A 3 × 3 hit of 2,000 was measured in the star's place in all 100 frames. One pixel of 2,000 on the star moved it by 0.3.
- **`--spikes` on a sharp star.** At 1.2 pixels wide, it was up to 1.3 pixels off, against 0.04 without the option.
- **A listed or NaN pixel on the star.** One moved it by up to 0.1 pixels, and a listed column by 0.3. `removed` is the same whether or not they're on the star.
- **A burnt-out star that's a pixel wide or less** can be taken for a stray +infinity. Without `--near`, a second star is then `ok` in its place.

These lose frames or pixels:
- **A saturated neighbor outside the box** made all 100 frames `saturated`. This is the open question in NOTES.md.
- **A file that grows while it's read** is only read to its old size, with exit code 0 if that ends a frame.
- **Two inputs give an empty list with no warning.** `--find-bad` on empty darks prints nothing and exits with 0. A list whose lines end in a bare CR, and whose first is a comment, is read as one comment.

### What was tried
- A separate model, written in Python, agreed on all of 12,000 drawn frames. They mixed every option for measuring, sides of 1 to 33, up to three stars, clipped and whole-number skies, and bad pixels. None was `unsettled`.
- Stars of 1.2 to 6 pixels, defocused rings, neighbors up to 500 times as bright, a box whose star has gone, and clouds on coarse and clipped skies.
- The edges of the options' ranges, odd numbers and file names, and lists with CR LF, byte-order marks and UTF-16.
- Files cut in a header or near a frame's end, or truncated, replaced or overwritten while read. Links, named pipes, sockets, non-blocking pipes, a full disk, 30,000 files, and the program's own output as its input.
- 360,000 frames (under 2 s), a list of four million pixels (0.4 s), and the largest frame through a pipe (73 s and 16 GB).
