#!/usr/bin/env python3
"""Runs the built program, $PROGRAM, on a night of frames whose stars are at known positions."""
import math
import os
import random
import struct
import subprocess
import threading

SIDE = 32
SIGMA = 1.5
FRAMES_IN_A_NIGHT = 360_000  # ten hours, at ten frames a second
rng = random.Random(1)


def header(side):
    return b"GSC1" + struct.pack("<H", side)


def starlight(x, y, height, column, row):
    """Returns what a Gaussian star at x, y adds to the pixel at this column and row."""
    return height * math.exp(-((column - x) ** 2 + (row - y) ** 2) / (2 * SIGMA**2))


def frame(x, y, height, bad_pixels, hits=()):
    """Each of the hits is a column, a row and what it adds to that pixel."""
    pixels = [
        round(rng.gauss(200, 8) + starlight(x, y, height, column, row))
        for row in range(SIDE)
        for column in range(SIDE)
    ]
    for column, row, added in hits:
        pixels[row * SIDE + column] += added
    pixels[:bad_pixels] = [math.nan, math.inf, -math.inf][:bad_pixels]
    return header(SIDE) + struct.pack(f"<{SIDE * SIDE}e", *pixels)


def sample(index):
    """Returns a frame, and the status, position and count of bad pixels that it should get."""
    x, y, height, status = rng.uniform(12, 20), rng.uniform(12, 20), 1000, "ok"
    if index % 20 == 1:
        height, status = 6000, "saturated"
    elif index % 20 == 2:
        x, status = rng.uniform(26, 31), "clipped"
    elif index % 20 == 3:
        height, status = 0, "faint"
    bad_pixels = index % 4 if index % 7 == 0 else 0
    return frame(x, y, height, bad_pixels), status, x, y, bad_pixels


def run(pieces, *options, window=15):
    """Pipes the pieces through the program, and yields the fields of each line."""
    command = [os.environ["PROGRAM"], "--saturation", "4000", "--window", str(window), *options]
    with subprocess.Popen(command, stdin=subprocess.PIPE, stdout=subprocess.PIPE) as program:

        def feed():
            with program.stdin:
                program.stdin.writelines(pieces)

        threading.Thread(target=feed, daemon=True).start()
        for line in program.stdout:
            yield dict(field.split("=") for field in line.decode().split())
    assert program.returncode == 0, program.returncode


def find_bad(darks, height):
    command = [os.environ["PROGRAM"], "--find-bad", str(height)]
    return subprocess.check_output(command, input=b"".join(darks)).decode()


def cosmic_ray(x, y):
    """Returns a track of one to three pixels that misses the star at x, y."""
    while True:
        column, row = rng.randrange(2, SIDE - 4), rng.randrange(2, SIDE - 2)
        if math.hypot(column + 1 - x, row - y) > 7:
            length = rng.randint(1, 3)
            return [(column + step, row, rng.uniform(500, 1500)) for step in range(length)]


def test_a_night():
    samples = [sample(index) for index in range(500)]
    count = 0
    for fields in run(samples[index % len(samples)][0] for index in range(FRAMES_IN_A_NIGHT)):
        _, status, x, y, bad_pixels = samples[count % len(samples)]
        count += 1
        assert fields["frame"] == str(count), fields
        assert (fields["status"], fields["excluded"]) == (status, str(bad_pixels)), fields
        if status == "ok":
            assert math.hypot(float(fields["x"]) - x, float(fields["y"]) - y) < 0.08, (fields, x, y)
            assert abs(float(fields["flux"]) / (1000 * math.tau * SIGMA**2) - 1) < 0.04, fields
    assert count == FRAMES_IN_A_NIGHT, count


def test_a_large_frame(side):
    sky = struct.pack("<e", 200)
    star_row = sky * (side - 11) + struct.pack("<2e", 500, 300) + sky * 9
    rows = [sky * side] * (side - 10) + [star_row] + [sky * side] * 9
    pieces = [header(side)] + rows
    [fields] = run(pieces)
    expected = (f"{side - 10.75:.3f}", f"{side - 10:.3f}", "400")
    assert (fields["x"], fields["y"], fields["flux"]) == expected, fields

    assert list(run(pieces, "--near", "65534,65534,65534")) == [fields]
    assert list(run(pieces, "--near", f"{side - 11},{side - 10},0")) == [fields]
    [beside] = run(pieces, "--near", f"{side - 10},{side - 10},0")
    assert beside["status"] == "lost", beside

    # The star's two pixels are bad in a dark, and are spikes if they aren't listed.
    assert find_bad(pieces, 50) == f"{side - 11} {side - 10}\n{side - 10} {side - 10}\n"
    with open("bad.txt", "w") as file:
        file.write(f"{side - 10} {side - 10}\n")
    [fields] = run(pieces, "--bad-pixels", "bad.txt", "--spikes", "50")
    assert (fields["status"], fields["removed"]) == ("faint", "2"), fields


def test_a_large_padded_frame(side):
    """All but its last 100 columns are padding, which a window on column 7 of them touches."""
    nan, sky, star = (struct.pack("<e", value) for value in (math.nan, 200, 500))
    for column, status in [(7, "ok"), (6, "clipped")]:
        rows = [nan * (side - 100) + sky * 100] * side
        rows[side // 2] = nan * (side - 100) + sky * column + star + sky * (99 - column)
        [fields] = run([header(side)] + rows)
        assert (fields["status"], fields["excluded"]) == (status, str(side * (side - 100))), fields


def test_a_large_glow(side):
    """On a sky of 0, the last third of the rows have a light that's only noise without a box."""
    sky, glow, star = (struct.pack("<e", value) for value in (0, 300, 500))
    rows = [sky * side] * (side - side // 3) + [glow * side] * (side // 3)
    rows[20] = sky * 20 + star + sky * (side - 21)
    pieces = [header(side)] + rows
    assert [fields["status"] for fields in run(pieces)] == ["faint"]
    assert [fields["status"] for fields in run(pieces, "--near", "20,20,2")] == ["ok"]


def test_from_darks_to_a_night():
    """Does the job as MANUAL.md says to, with two and ten times the noise of 8 for heights."""
    # One is stuck above the level, two are side by side, and one is dead.
    defects = [(1, 0, 5000), (8, 8, 1500), (9, 8, 1500), (25, 30, -200)]
    defects += [(28, row, 35) for row in range(SIDE)]  # a warm column
    darks = [frame(0, 0, 0, 0, defects + cosmic_ray(0, 0)) for _ in range(10)]
    listed = find_bad(darks, 16)
    in_order = sorted((row, column) for column, row, _ in defects)
    assert listed == "".join(f"{column} {row}\n" for row, column in in_order), listed

    # A million pixels beyond the frame's side would take minutes if each frame went through them.
    with open("bad.txt", "w") as file:
        file.writelines(f"{SIDE + index % 1000} {index // 1000}\n" for index in range(1_000_000))
        file.write(listed)

    stars = [(rng.uniform(14, 18), rng.uniform(14, 18), height) for height in [1000, 0] * 300]
    night = [frame(x, y, height, 0, defects + cosmic_ray(x, y)) for x, y, height in stars]
    assert {fields["status"] for fields in run(night)} == {"saturated"}

    repeats = 60  # which makes an hour
    count = 0
    for fields in run(night * repeats, "--noise", "8", "--bad-pixels", "bad.txt", "--spikes", "80"):
        x, y, height = stars[count % len(stars)]
        count += 1
        assert fields["status"] == ("ok" if height else "faint"), fields
        if height:
            assert math.hypot(float(fields["x"]) - x, float(fields["y"]) - y) < 0.08, (fields, x, y)
    assert count == repeats * len(night), count


def test_a_star_and_its_neighbor():
    """The neighbor is about nine pixels away, and is by turns 95% as bright and twice as bright."""

    def neighbor_at(x, y, height):
        return [
            (column, row, starlight(x, y, height, column, row))
            for row in range(SIDE)
            for column in range(SIDE)
        ]

    stars = [(rng.uniform(11, 13), rng.uniform(15, 17)) for _ in range(300)]
    night = [
        frame(x, y, 1000, 0, neighbor_at(x + rng.uniform(8.5, 9.5), y + rng.uniform(-1, 1), height))
        for (x, y), height in zip(stars, [950, 2000] * 150)
    ]
    unboxed = list(run(night, window=9))
    is_neighbor = [float(fields["x"]) > 18 for fields in unboxed]
    assert any(is_neighbor[0::2]) and all(is_neighbor[1::2])
    assert list(run(night, "--near", "16,16,16", window=9)) == unboxed

    boxed = list(run(night, "--near", "12,16,2", window=9))
    assert len(boxed) == len(stars), len(boxed)
    for fields, (x, y) in zip(boxed, stars):
        assert fields["status"] == "ok", fields
        assert math.hypot(float(fields["x"]) - x, float(fields["y"]) - y) < 0.08, (fields, x, y)

    # With the star gone, the box has only the sky and the neighbor's wing.
    gone = [frame(x, y, 0, 0, neighbor_at(x + 6, y, 950)) for x, y in stars]
    statuses = {fields["status"] for fields in run(gone, "--near", "12,16,2", window=9)}
    assert statuses == {"faint", "lost"}, statuses


if __name__ == "__main__":
    test_a_night()
    test_from_darks_to_a_night()
    test_a_star_and_its_neighbor()
    test_a_large_frame(4096)
    test_a_large_padded_frame(4096)
    test_a_large_glow(4096)
