#!/usr/bin/env python3
"""Compares the built program's answers on a million stars with a full scan in plain trigonometry."""
import os
import random
import subprocess
from bisect import bisect
from itertools import islice
from math import asin, atan2, cos, degrees, radians, sin, sqrt


def skycat(*arguments, stdin=None):
    command = [os.environ["PROGRAM"], *map(str, arguments)]
    return subprocess.run(command, input=stdin, check=True, capture_output=True, text=True)


def distance(ra, dec, other_ra, other_dec):
    north = sin(radians(other_dec - dec) / 2) ** 2
    east = cos(radians(dec)) * cos(radians(other_dec)) * sin(radians(other_ra - ra) / 2) ** 2
    return degrees(2 * asin(min(1, sqrt(north + east))))


def brightest_first(lines):
    # Sorting first leaves the stars in order in memory, which makes a scan several times quicker.
    rows = map(str.split, sorted(lines.splitlines(), key=lambda line: float(line.split()[3])))
    return sorted((float(mag), int(number), float(ra), float(dec)) for number, ra, dec, mag in rows)


def full_scan(stars, ra, dec, radius, count):
    found = []
    for _, number, star_ra, star_dec in stars:
        if abs(star_dec - dec) <= radius and distance(ra, dec, star_ra, star_dec) <= radius:
            found.append(number)
            if len(found) == count:
                break
    return found


def pages_read(answer):
    return int(answer.stderr.split()[2].rstrip(","))


rng = random.Random(1)
centers = [(0, 90), (77, -90), (0, 0), (45, 0), (359.99, 45)]
centers += [(round(rng.uniform(0, 359), 4), round(rng.uniform(-90, 90), 4)) for _ in range(5)]


def compare_searches(stars):
    for ra, dec in centers:
        for radius, count in [(0.3, 5), (2, 1000), (40, 20), (120, 5000)]:
            answer = skycat("search", "sky", ra, dec, radius, "-n", count, "--explain")
            numbers = [int(line.split()[0]) for line in answer.stdout.splitlines()]
            assert numbers == full_scan(stars, ra, dec, radius, count), (ra, dec, radius, count)
            if radius < 1:
                assert pages_read(answer) <= 50, (ra, dec, answer.stderr)


def position_angle(ra, dec, star_ra, star_dec):
    if abs(dec) == 90:
        return "-"
    turn, dec, star_dec = radians(star_ra - ra), radians(dec), radians(star_dec)
    north = cos(dec) * sin(star_dec) - sin(dec) * cos(star_dec) * cos(turn)
    return f"{round(degrees(atan2(cos(star_dec) * sin(turn), north)), 1) % 360:.1f}"


def within(by_dec, ra, dec, radius):
    first, end = (bisect(by_dec, dec + side * radius, key=lambda star: star[3]) for side in (-1, 1))
    return [star for star in by_dec[first:end] if distance(ra, dec, *star[2:]) <= radius]


def is_crowded(by_dec, star, clear, margin):
    others = (other for other in within(by_dec, *star[2:], clear) if other != star)
    return any(round(other[0] - star[0], 3) < margin for other in others)


def compare_guides(stars, marked):
    by_dec = sorted(stars, key=lambda star: star[3])
    for ra, dec in centers:
        for inner, outer, count, bright, faint, clear, margin in [
            (0.1, 0.5, 5, -99, 99, 0.01, 2),
            (0.1, 0.5, 1000, -99, 99, 0.01, 2),
            (1, 2, 20, 15, 17.5, 0.15, 1.5),
        ]:
            usable = (
                (star[1], position_angle(ra, dec, *star[2:]))
                for star in sorted(within(by_dec, ra, dec, outer))
                if distance(ra, dec, *star[2:]) >= inner
                and bright <= star[0] <= faint
                and star[1] not in marked
                and not is_crowded(by_dec, star, clear, margin)
            )
            request = [ra, dec, inner, outer, "-n", count, "--clear", clear, "--margin", margin]
            request += ["--bright-limit", bright, "--faint-limit", faint]
            answer = skycat("guide", "sky", *request, "--explain")
            rows = map(str.split, answer.stdout.splitlines())
            assert [(int(row[0]), row[5]) for row in rows] == list(islice(usable, count)), request
            if outer < 1:
                assert pages_read(answer) < 200, (request, answer.stderr)


lines = skycat("invent", 1_000_000).stdout
skycat("create", "sky")
skycat("load", "sky", "-", stdin=lines)
assert skycat("list", "sky").stdout == lines

stars = brightest_first(lines)
compare_searches(stars)

marked = set(range(1, 1_000_000, 20))
skycat("mark", "sky", *marked)
compare_guides(stars, marked)

# The largest guide there is offers every star that isn't marked, as none shares a position.
offered = skycat("guide", "sky", 0, 0, 0, 180, "-n", 1_000_000, "--clear", 0).stdout.splitlines()
steady = [star[1] for star in stars if star[1] not in marked]
assert [int(line.split()[0]) for line in offered] == steady

# Without the brightest stars, and most of those near the south pole, triangles have to rejoin.
gone = {star[1] for star in stars[:5000]}
gone |= {number for _, number, _, dec in stars if dec < -75 and number % 10 != 0}
skycat("remove", "sky", *gone)
stars = [star for star in stars if star[1] not in gone]
compare_searches(stars)

listed = skycat("list", "sky").stdout.splitlines()
assert {int(line.split()[0]) for line in listed if line.endswith(" unsteady")} == marked - gone

summary = skycat("check", "sky").stdout
assert summary.startswith(f"sound: {len(stars):,} stars") and " 0 free" not in summary, summary

# A revised list gives a million stars new places, and brings back those that were removed.
revised = skycat("invent", 1_000_000, "--seed", 2).stdout
skycat("load", "sky", "-", "--replace", stdin=revised)
kept = marked - gone
assert skycat("list", "sky").stdout.splitlines() == [
    line + " unsteady" * (number in kept) for number, line in enumerate(revised.splitlines(), 1)
]
compare_searches(brightest_first(revised))
assert skycat("check", "sky").stdout.startswith("sound: 1,000,000 stars")
