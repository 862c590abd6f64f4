#!/usr/bin/env python3
"""Compares the built program's searches of a million stars with a full scan in plain trigonometry."""
import os
import random
import subprocess
from math import asin, cos, degrees, radians, sin, sqrt


def skycat(*arguments, stdin=None):
    command = [os.environ["PROGRAM"], *map(str, arguments)]
    return subprocess.run(command, input=stdin, check=True, capture_output=True, text=True)


def distance(ra, dec, other_ra, other_dec):
    north = sin(radians(other_dec - dec) / 2) ** 2
    east = cos(radians(dec)) * cos(radians(other_dec)) * sin(radians(other_ra - ra) / 2) ** 2
    return degrees(2 * asin(min(1, sqrt(north + east))))


def full_scan(stars, ra, dec, radius, count):
    found = []
    for _, number, star_ra, star_dec in stars:
        if abs(star_dec - dec) <= radius and distance(ra, dec, star_ra, star_dec) <= radius:
            found.append(number)
            if len(found) == count:
                break
    return found


def compare_searches(stars):
    rng = random.Random(1)
    centers = [(0, 90), (77, -90), (0, 0), (45, 0), (359.99, 45)]
    centers += [(round(rng.uniform(0, 359), 4), round(rng.uniform(-90, 90), 4)) for _ in range(5)]
    for ra, dec in centers:
        for radius, count in [(0.3, 5), (2, 1000), (40, 20), (120, 5000)]:
            answer = skycat("search", "sky", ra, dec, radius, "-n", count, "--explain")
            numbers = [int(line.split()[0]) for line in answer.stdout.splitlines()]
            assert numbers == full_scan(stars, ra, dec, radius, count), (ra, dec, radius, count)
            if radius < 1:
                pages_read = int(answer.stderr.split()[2].rstrip(","))
                assert pages_read <= 50, (ra, dec, pages_read)


lines = skycat("invent", 1_000_000).stdout
skycat("create", "sky")
skycat("load", "sky", "-", stdin=lines)
assert skycat("list", "sky").stdout == lines

rows = map(str.split, lines.splitlines())
stars = sorted((float(mag), int(number), float(ra), float(dec)) for number, ra, dec, mag in rows)
compare_searches(stars)

# Without the brightest stars, and most of those near the south pole, triangles have to rejoin.
gone = {star[1] for star in stars[:5000]}
gone |= {number for _, number, _, dec in stars if dec < -75 and number % 10 != 0}
skycat("remove", "sky", *gone)
stars = [star for star in stars if star[1] not in gone]
compare_searches(stars)

summary = skycat("check", "sky").stdout
assert summary.startswith(f"sound: {len(stars):,} stars") and " 0 free" not in summary, summary
