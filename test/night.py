#!/usr/bin/env python3
"""Runs the built program, $PROGRAM, on a night of frames whose stars are at known positions."""
import math
import os
import random
import struct
import subprocess
import threading

SIDE = 32
FRAMES_IN_A_NIGHT = 360_000  # ten hours, at ten frames a second
rng = random.Random(1)


def frame(x, y, height, bad_pixels):
    pixels = [
        round(
            rng.gauss(200, 8)
            + height * math.exp(-((column - x) ** 2 + (row - y) ** 2) / (2 * 1.5**2))
        )
        for row in range(SIDE)
        for column in range(SIDE)
    ]
    pixels[:bad_pixels] = [math.nan, math.inf, -math.inf][:bad_pixels]
    return b"GSC1" + struct.pack(f"<H{SIDE * SIDE}e", SIDE, *pixels)


def sample(index):
    """Returns a frame, and the status, position and count of bad pixels that it should get."""
    x, y, height, status = rng.uniform(12, 20), rng.uniform(12, 20), 1000, "ok"
    if index % 20 == 1:
        height, status = 6000, "saturated"
    elif index % 20 == 2:
        x, status = rng.uniform(26, 31), "clipped"
    elif index % 20 == 3:
        height, status = 0, "faint"
    bad_pixels = index % 4 if index % 7 == 0 else 0
    return frame(x, y, height, bad_pixels), status, x, y, bad_pixels


def run(pieces):
    """Pipes the pieces through the program, and yields the fields of each line."""
    command = [os.environ["PROGRAM"], "--saturation", "4000", "--window", "15"]
    with subprocess.Popen(command, stdin=subprocess.PIPE, stdout=subprocess.PIPE) as program:

        def feed():
            with program.stdin:
                program.stdin.writelines(pieces)

        threading.Thread(target=feed, daemon=True).start()
        for line in program.stdout:
            yield dict(field.split("=") for field in line.decode().split())
    assert program.returncode == 0, program.returncode


def test_a_night():
    samples = [sample(index) for index in range(500)]
    count = 0
    for fields in run(samples[index % len(samples)][0] for index in range(FRAMES_IN_A_NIGHT)):
        _, status, x, y, bad_pixels = samples[count % len(samples)]
        count += 1
        assert fields["frame"] == str(count), fields
        assert (fields["status"], fields["excluded"]) == (status, str(bad_pixels)), fields
        if status == "ok":
            assert math.hypot(float(fields["x"]) - x, float(fields["y"]) - y) < 0.08, (fields, x, y)
            assert abs(float(fields["flux"]) / (1000 * math.tau * 1.5**2) - 1) < 0.04, fields
    assert count == FRAMES_IN_A_NIGHT, count


def test_a_large_frame(side):
    sky = struct.pack("<e", 200)
    star_row = sky * (side - 11) + struct.pack("<2e", 500, 300) + sky * 9
    rows = [sky * side] * (side - 10) + [star_row] + [sky * side] * 9
    [fields] = run([b"GSC1" + struct.pack("<H", side)] + rows)
    expected = (f"{side - 10.75:.3f}", f"{side - 10:.3f}", "400")
    assert (fields["x"], fields["y"], fields["flux"]) == expected, fields


if __name__ == "__main__":
    test_a_night()
    test_a_large_frame(4096)
