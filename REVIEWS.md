# Reviews

## 2027-01-07, a second review, at c503901
The code is the same as in the review below, whose bug and gaps still stand. This one looked at cameras and skies that aren't flat, and at how the command is driven. It found one small bug, and no panic or slow case.

### Bug: a neighbor on the diagonal loses a star that README.md says is found
README.md says of stars 3.5 pixels wide and nine apart: "At `-w 9`, even one fifty times as bright left it within 0.05." Both of these frames fit that. The neighbor is along the row in the first, and along the diagonal in the second. The sky isn't clipped.

    python3 - > diagonal.gsc <<'END'
    import math, struct, sys
    def star(dx, dy, height):
        return height * 0.5 ** ((dx * dx + dy * dy) / 1.75**2)
    for across, down in ((9, 0), (6.364, 6.364)):
        pixels = [100 + star(x - 11.7, y - 11.7, 1000) + star(x - 11.7 - across, y - 11.7 - down, 50000)
                  for y in range(32) for x in range(32)]
        sys.stdout.buffer.write(b"GSC1" + struct.pack("<H1024e", 32, *pixels))
    END
    tmp/main -s 60000 -w 9 -n 8 --near 12,12,2 diagonal.gsc

The program printed:

    frame=1 status=ok x=11.698 y=11.695 flux=11199.892 window=5 excluded=0
    frame=2 status=lost x=- y=- flux=- window=- excluded=0

**By README.md, frame 2 should be `ok` within 0.05 of 11.7, 11.7,** as frame 1 is. With a noise of 8 and the star anywhere in its pixel, 74 of 100 frames were `lost` at 45° from the row, 18 at 30°, and none at 15° or 0°. The tests only put the neighbor along the row.

It's small: none of those frames had a wrong centroid, and all were `ok` with `-w 7`, or with a neighbor twenty times as bright. README.md does advise a smaller window for a much brighter neighbor, so it may be the figure that's wrong.

### More gaps for the owner to decide
Each was seen. They aren't called bugs, since they follow the written rules or a common convention. Only the stuck pixel is plainly warned of. Unless it says otherwise, the cutout is 32 × 32, the star is 1,000 high and 3.5 pixels wide, the noise is 8, and the options are `-w 15 -n 8`.

These give a wrong centroid as `ok`:
- **A warm column passes for a star under a cloud, with all of README.md's advice followed.** A column that's 35 above the rest is too low for `--find-bad 40`, which lists nothing, and for `--spikes 80`. Then 83 of 500 starless frames were `ok`. With `--find-bad 20` it was listed, and none was. A column that's 30 above gave 34 of 500 with `--find-bad 40`.
- **A second `--bad-pixels` silently replaces the first.** With one hot pixel of 2,000 in each of two lists, the first list's was `ok` in the star's place, ten pixels off, with exit code 0. Joining the lists gave the star. A second `--near` wins too, and the first isn't even checked. Should a repeated option be refused?
- **A neighbor with broad wings, as real stars have.** With Moffat profiles (β = 2.5), one that's nine pixels along the row and twenty times as bright made 51 of 100 frames `ok` and 0.5 to 1.9 pixels off, at `-w 9 --near 12,12,2`. Another 39 were `lost`. README.md's figures are for Gaussian stars, and don't say so.
- **A star that's half hidden by NaN isn't `clipped`,** as when a camera pads a cutout at the sensor's edge. With NaN up to the star's center, all 200 frames were `ok` and 1.4 pixels off. Two more columns made it 3.1. NOTES.md only gives the shift for one pixel.
- **A cloud on an electron-multiplying camera,** whose noise is mostly on the bright side. At one electron a pixel and a gain of 200, 58 of 200 starless frames were `ok`, and 45 with `--spikes 80`. The read noise, which README.md says to give, is far too low a `--noise` there.
- **A trail.** A satellite twice as bright as the star and three pixels from it moved every centroid by 2.7, with or without `--near`. A star smeared over 12 pixels was up to 1.8 off at `-w 9`, and 0.5 at `-w 15`.

These lose frames:
- **A sky that isn't flat is taken for noise.** All 200 frames were `faint` with six columns padded with 0 on a sky of 500, though none was with five. So were all with a slope of 20 a pixel, and all of a color camera's raw frames on a sky of 600, with red and blue at 0.5 and 0.4 of green.
- **A listed pixel that's stuck at the level, 6.7 pixels from the star,** made all 100 frames `saturated`. With `-w 9`, all were `ok`.

Also, **a steady star's `flux` jumps** with the pass at which its window settles: from 11,174 to 13,632 over 500 frames at `-w 9`, and by 4% at `-w 15`.

### What was tried
- Neighbors five to nine pixels away at several angles, a box with only a neighbor's wing, dim and wide stars, stars at the edge, banded rows, negative skies, pixels scaled from 0 to 1, clouds in cutouts of 8 to 128, and `--spikes` on stars 2 to 2.5 pixels wide. Beyond the above, the worst was 2% of clouded frames `ok` with a weak hit on a sloping sky, and 3% `ok` and a pixel off for a dim, wide star on the edge at `-w 3`.
- A pipe that stalls inside a frame for 400 s, input in single bytes or from a terminal, standard input named twice or partly read, closed streams, signals while waiting and while busy, and three runs writing to one file or pipe. No line was torn.
- A file of 4.5 GB with damage at its end, which was reported at the right byte. Also 200,000 small frames after one of 4,096 × 4,096, a window of 4,000, and lists of a million pixels, each in about two seconds or less.
- README.md's release command, on a clean clone. That build and tmp/main both give all 24 of the given cases.

## 2027-01-07, at c6a1452
One bug, which loses good frames. No panic or slow case was found, and no wrong centroid beyond the gaps below.

### Bug: on a clipped sky, a bright neighbor makes the chosen star `faint`
These three frames have the same star at 5, 10, which is 1,000 high on a noise of 8. The first has no neighbor, and its sky is clipped to 0. The second has a neighbor nine pixels away and twenty times as bright. The third has both the neighbor and the clipping. Nothing is near the level.

    python3 - > pair.gsc <<'END'
    import math, random, struct, sys
    def star(x, y, column, height):
        return height * math.exp(-((x - column)**2 + (y - 10)**2) / 4.5)
    for neighbor, floor in ((0, 0), (20000, -math.inf), (20000, 0)):
        random.seed(1)
        pixels = [max(floor, random.gauss(0, 8) + star(x, y, 5, 1000) + star(x, y, 14, neighbor))
                  for y in range(20) for x in range(20)]
        sys.stdout.buffer.write(b"GSC1" + struct.pack("<H400e", 20, *pixels))
    END
    tmp/main -s 60000 -w 9 -n 8 --near 5,10,2 pair.gsc

The program printed:

    frame=1 status=ok x=4.999 y=10.005 flux=13914.859 window=9 excluded=0
    frame=2 status=ok x=5.002 y=9.997 flux=11510.823 window=5 excluded=0
    frame=3 status=faint x=- y=- flux=- window=- excluded=0

**Frame 3 should be `ok` at about 5, 10,** as frame 2 is. Its peak is 125 times the noise. The ticket for `--near` says that what's elsewhere in the cutout shouldn't compete with the star, "however bright", and README.md's advice for a neighbor was followed. A window of 3, 5 or 7 gives `faint` too.

It can cost a whole night, which then looks like cloud. In a 32 × 32 cutout, with stars 6 pixels wide and 13 apart and a neighbor ten times as bright, 100 of 100 frames were `faint` on a clipped sky, and all were `ok` on an unclipped one. Stars 3.5 pixels wide in that cutout weren't affected.

The answer does follow NOTES.md's rule for a floored sky, and the ticket keeps the noise of the whole cutout. It's listed as a bug because the same star is `ok` with either the neighbor or the clipping alone, and no document warned of it.

### Gaps for the owner to decide
Each was seen, and all but the last are named in README.md or NOTES.md. Unless it says otherwise, the star is 1,000 high and 3.5 pixels wide, on a noise of 8.

These give a wrong centroid as `ok`:
- **A cloud, with no `--noise`.** On a sky that's 96% zeros, 282 of 500 starless frames were `ok`. With `-n 8`, none was. Should the option be required?
- **A frame that's cut short, with more frames after it,** as when a crashed camera's file is appended to. For 345 of the 1,024 cuts between pixels, its line was `ok` and over half a pixel off. The error and exit code 1 come after that line, and none of the later frames is measured.
- **A close neighbor with too large a window.** At five pixels, 95% as bright, with `-w 15` and a REACH of 3, every frame was about 2.4 pixels off.
- **Cosmic rays that `--spikes 80` passes.** A 3 × 3 hit of 2,000 was measured in the star's place in all 100 frames. One pixel of 2,000 on the star moved it by 0.3.
- **`--spikes` on a sharp star.** At 1.2 pixels wide, it was up to 1.3 pixels off, against 0.04 without the option.
- **A listed or NaN pixel on the star.** One moved it by up to 0.1 pixels, and a listed column by 0.3. `removed` is the same whether or not they're on the star.
- **A burnt-out star that's a pixel wide or less** can be taken for a stray +infinity. Without `--near`, a second star is then `ok` in its place.

These lose frames or pixels:
- **A saturated neighbor outside the box** made all 100 frames `saturated`. This is the open question in NOTES.md.
- **A file that grows while it's read** is only read to its old size, with exit code 0 if that ends a frame.
- **Two inputs give an empty list with no warning.** `--find-bad` on empty darks prints nothing and exits with 0. A list whose lines end in a bare CR, and whose first is a comment, is read as one comment.

### What was tried
- A separate model, written in Python, agreed on all of 12,000 drawn frames. They mixed every option for measuring, sides of 1 to 33, up to three stars, clipped and whole-number skies, and bad pixels. None was `unsettled`.
- Stars of 1.2 to 6 pixels, defocused rings, neighbors up to 500 times as bright, a box whose star has gone, and clouds on coarse and clipped skies.
- The edges of the options' ranges, odd numbers and file names, and lists with CR LF, byte-order marks and UTF-16.
- Files cut in a header or near a frame's end, or truncated, replaced or overwritten while read. Links, named pipes, sockets, non-blocking pipes, a full disk, 30,000 files, and the program's own output as its input.
- 360,000 frames (under 2 s), a list of four million pixels (0.4 s), and the largest frame through a pipe (73 s and 16 GB).
