#!/usr/bin/env python3
"""Compares the printed regions of an elbow arm with ones found from the textbook's determinant."""
import itertools
import json
import math
import os
import re
import subprocess

UPPER, FORE, THRESHOLD = 0.43, 0.35, 0.002
LIMITS = [(-160, 160), (-45, 110), (-135, 135)]
STEPS = [70, 2, 3.5]  # None divides its range, and the grid has several slices.


def determinant(_, shoulder, elbow):
    shoulder, elbow = math.radians(shoulder), math.radians(elbow)
    radius = UPPER * math.cos(shoulder) + FORE * math.cos(shoulder + elbow)
    return -UPPER * FORE * math.sin(elbow) * radius


def spans(limits, step):
    low, high = limits
    starts = [low + n * step for n in range(math.ceil((high - low) / step))]
    return [(start, min(start + step, high)) for start in starts]


def share_face(a, b):
    different = [(x, y) for x, y in zip(a, b) if x != y]
    return len(different) == 1 and bool(set(different[0][0]) & set(different[0][1]))


def expected_regions():
    """Returns each region's smallest determinant, by its set of cells."""
    smallest = {}
    for cell in itertools.product(*map(spans, LIMITS, STEPS)):
        values = [determinant(*corner) for corner in itertools.product(*cell)]
        if min(values) < 0 < max(values) or min(map(abs, values)) < THRESHOLD:
            smallest[cell] = min(map(abs, values))

    regions, left = {}, set(smallest)
    while left:
        region = [left.pop()]
        for cell in region:
            neighbors = {other for other in left if share_face(cell, other)}
            left -= neighbors
            region += neighbors
        regions[frozenset(region)] = min(smallest[cell] for cell in region)
    return regions


def printed_regions():
    links = [{"length": 0, "twist": 90}, {"length": UPPER}, {"length": FORE}]
    joints = [{**link, "min": low, "max": high} for link, (low, high) in zip(links, LIMITS)]
    with open("arm.json", "w") as file:
        json.dump({"joints": joints}, file)

    options = ["--step", ",".join(map(str, STEPS)), "--threshold", str(THRESHOLD)]
    report = subprocess.check_output([os.environ["PROGRAM"], "arm.json", *options], text=True)
    regions = {}
    for section in report.split("\nRegion ")[1:]:
        cells = [
            tuple((float(a), float(b)) for a, b in re.findall(r"\[(.*?),(.*?)\]", line))
            for line in section.splitlines()
            if line.startswith("    [")
        ]
        assert len(cells) == len(set(cells)), "a cell is listed twice"
        regions[frozenset(cells)] = float(re.search(r"\|determinant\| (\S+)", section)[1])
    return regions


expected, printed = expected_regions(), printed_regions()
assert len(expected) == 2
assert printed.keys() == expected.keys(), "the regions differ"
for cells, smallest in expected.items():
    assert math.isclose(printed[cells], smallest, rel_tol=1e-5, abs_tol=1e-15)
