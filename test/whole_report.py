#!/usr/bin/env python3
"""Compares every line of the report with a plain model's, for chosen arms and for random ones.

The model shares nothing with the program. Its floats round differently, so a determinant or a
position only has to be near the model's.
"""
import functools
import itertools
import json
import math
import os
import random
import re
import subprocess
from decimal import Decimal


def dot(a, b):
    return sum(x * y for x, y in zip(a, b))


def cross(a, b):
    return [a[i - 2] * b[i - 1] - a[i - 1] * b[i - 2] for i in range(3)]


def plus(a, b, times):
    return [x + y * times for x, y in zip(a, b)]


def turned(a, b, degrees):
    cos, sin = math.cos(math.radians(degrees)), math.sin(math.radians(degrees))
    return [x * cos + y * sin for x, y in zip(a, b)], [y * cos - x * sin for x, y in zip(a, b)]


def volume(vectors):
    """The size of the box that the vectors span, which is the product of their singular values."""
    if not vectors:
        return 1
    first, *rest = sorted(vectors, key=lambda v: -dot(v, v))
    square = dot(first, first)
    return square and square**0.5 * volume([plus(v, first, -dot(v, first) / square) for v in rest])


def square_determinant(rows):
    """Gaussian elimination, a column at a time."""
    if not rows:
        return 1
    at = max(range(len(rows)), key=lambda at: abs(rows[at][0]))
    (pivot, *top), rest = rows[at], rows[:at] + rows[at + 1 :]
    return pivot and (-1) ** at * pivot * square_determinant(
        [plus(row[1:], top, -row[0] / pivot) for row in rest]
    )


def plain(number):
    return f"{Decimal(number).normalize():f}"


def counted(count, noun):
    return f"{count:,} {noun}{'' if count == 1 else 's'}"


class Arm:
    def __init__(self, joints, orientation):
        self.joints, self.orientation = joints, orientation
        is_planar = all(j["twist"] % 180 == 0 for j in joints[:-1])
        moving, turning = ([0, 1], [5]) if is_planar else ([0, 1, 2], [3, 4, 5])
        self.rows = moving + turning if orientation else moving
        self.directions = len(self.rows)
        self.scale = self.reach() ** min(len(joints), len(moving))
        self.detail = self.scale * 1e-12  # Differences that are finer than this don't count.

    def reach(self):
        """Stretches out each run of parallel axes, and leaves out the height of the first."""
        bends = itertools.accumulate((j["twist"] % 180 != 0 for j in self.joints), initial=0)
        total = 0
        for bend, pairs in itertools.groupby(zip(bends, self.joints), key=lambda pair: pair[0]):
            run = [joint for _, joint in pairs]
            twists = itertools.accumulate((j["twist"] for j in run), initial=0)
            height = sum(j["offset"] * math.cos(math.radians(t)) for j, t in zip(run, twists))
            if self.orientation and run[-1] is self.joints[-1]:
                run, height = run[:-1], 0
            total += math.hypot(sum(abs(j["length"]) for j in run), height if bend else 0)
        return total

    def hand(self, pose):
        """Returns the hand's position, and the Jacobian's columns, with the rates of turning last."""
        x, y, z, at, axes = [1, 0, 0], [0, 1, 0], [0, 0, 1], [0, 0, 0], []
        for joint, angle in zip(self.joints, pose):
            axes.append((at, z))
            x, y = turned(x, y, float(angle) + joint["angle_offset"])
            at = plus(plus(at, z, joint["offset"]), x, joint["length"])
            y, z = turned(y, z, joint["twist"])
        return at, [cross(axis, plus(at, origin, -1)) + axis for origin, axis in axes]

    def determinant(self, pose):
        columns = [[column[row] for row in self.rows] for column in self.hand(pose)[1]]
        if len(columns) == self.directions:
            value = square_determinant(columns)
        else:
            value = volume(min(columns, list(zip(*columns)), key=len))
        return value if abs(value) > self.detail else 0


class Model:
    """A cell is a tuple that has its place along each joint."""

    def __init__(self, joints, steps, threshold, orientation, holds):
        self.arm = Arm(joints, orientation)
        self.steps = [Decimal(str(step)) for step in steps]
        self.threshold = threshold or self.arm.scale / 1000
        self.edges = []
        for joint, step in zip(joints, self.steps):
            low, high = Decimal(str(joint["min"])), Decimal(str(joint["max"]))
            starts = itertools.takewhile(lambda edge: edge < high, itertools.count(low, step))
            self.edges.append([*starts, high])
        for number, angle in holds.items():
            self.edges[number - 1] = [Decimal(str(angle))] * 2
            self.steps[number - 1] = None

        self.counts = [len(edges) - 1 for edges in self.edges]
        self.values = {pose: self.arm.determinant(pose) for pose in itertools.product(*self.edges)}
        self.singular = {}
        for cell in itertools.product(*map(range, self.counts)):
            values = [self.values[pose] for pose in self.corners(cell)]
            smallest = min(map(abs, values))
            if smallest == 0 or self.threshold - smallest > self.arm.detail:
                self.singular[cell] = smallest, "below threshold"
            elif min(values) < 0 < max(values):
                self.singular[cell] = smallest, "changes sign"

    def spans(self, cell):
        return [edges[place : place + 2] for edges, place in zip(self.edges, cell)]

    def corners(self, cell):
        """In grid order, in which joint 1 changes fastest."""
        return [pose[::-1] for pose in itertools.product(*self.spans(cell)[::-1])]

    def regions(self):
        found, left = [], set(self.singular)
        while left:
            region = [left.pop()]
            for cell in region:
                for joint, move in itertools.product(range(len(cell)), (-1, 1)):
                    neighbor = (*cell[:joint], cell[joint] + move, *cell[joint + 1 :])
                    if neighbor in left:
                        left.remove(neighbor)
                        region.append(neighbor)
            found.append(sorted(region, key=lambda cell: cell[::-1]))
        return sorted(found, key=lambda region: (-len(region), region[0][::-1]))

    def check_magnitude(self, text, expected):
        """Six digits are printed, so rounding moves a number by at most 5 in a million."""
        assert text == f"{float(text):.6g}", text
        is_near = math.isclose(float(text), expected, rel_tol=6e-6, abs_tol=self.arm.scale * 1e-13)
        assert is_near and (expected != 0 or text == "0"), f"{text} should be {expected}"


@functools.cache
def pattern(template):
    return re.compile(re.escape(template).replace("%", "(.*)"))


class Lines:
    def __init__(self, text):
        self.rest = iter(text.split("\n"))

    def expect(self, *lines):
        for line in lines:
            printed = next(self.rest)
            assert printed == line, f"\nexpected: {line}\n printed: {printed}"

    def read(self, template):
        """Returns what the next line has in place of each % in the template."""
        printed = next(self.rest)
        found = pattern(template).fullmatch(printed)
        assert found, f"\nexpected: {template}\n printed: {printed}"
        return found.groups()


def check_heading(lines, model):
    rows = [["Joint", "Min", "Max", "Step", "Cells"]]
    for joint, (edges, step, count) in enumerate(zip(model.edges, model.steps, model.counts), 1):
        size = plain(step) if step else "held"
        rows.append([str(joint), plain(edges[0]), plain(edges[-1]), size, f"{count:,}"])
    widths = [max(map(len, column)) for column in zip(*rows)]
    lines.expect(*("  ".join(map(str.rjust, row, widths)) for row in rows), "")

    cells = counted(math.prod(model.counts), "cell")
    model.check_magnitude(*lines.read(f"Sweeping {cells} with a threshold of %."), model.threshold)
    if model.arm.orientation:
        lines.expect("The hand's orientation counts.")
    if len(model.counts) != model.arm.directions:
        lines.expect(
            f"Warning: {len(model.counts)} joints move the hand in {model.arm.directions}"
            " directions, so the determinant has no sign.",
            "A singular pose is found only if a corner near it is below the threshold.",
        )


def check_summary(lines, model, number, region):
    extents = " ".join(
        f"[{plain(edges[min(places)])}, {plain(edges[max(places) + 1])}]"
        for edges, places in zip(model.edges, zip(*region))
    )
    lines.expect("", f"Region {number}: {counted(len(region), 'cell')} within {extents}")

    smallest = min(model.singular[cell][0] for cell in region)
    model.check_magnitude(*lines.read("  smallest |determinant| %"), smallest)
    poses = (pose for cell in region for pose in model.corners(cell))
    pose = next(pose for pose in poses if abs(model.values[pose]) - smallest <= model.arm.detail)
    lines.expect(f"  with the joints at ({', '.join(map(plain, pose))})")

    for text, expected in zip(lines.read("  and the hand at (%, %, %)"), model.arm.hand(pose)[0]):
        assert re.fullmatch(r"-?\d+(\.\d{0,5}[1-9])?", text) and text != "-0", text
        assert abs(float(text) - expected) < 6e-7, f"{text} should be {expected}"


def check_cells(lines, model, region):
    formats = []
    for edges, step in zip(model.edges, model.steps):
        angles = edges[0], edges[-1], step or 0
        places = max(len(plain(angle).partition(".")[2]) for angle in angles)
        formats.append(f"{max(len(f'{edge:.{places}f}') for edge in edges)}.{places}f")

    for cell in region:
        smallest, reason = model.singular[cell]
        spans = [f"[{a:{form}}, {b:{form}}]" for (a, b), form in zip(model.spans(cell), formats)]
        [padded] = lines.read(f"    {' '.join(spans)}  %  {reason}")
        assert padded == padded.strip().ljust(11), repr(padded)
        model.check_magnitude(padded.strip(), smallest)


def blocks(count, limit):
    """Gathers a joint's cells into the shortest runs of which there are no more than the limit."""
    size = next(size for size in itertools.count(1) if size * limit >= count)
    return [range(start, start + size) for start in range(0, count, size)]


def check_picture(lines, model, regions, min_cells, across, up):
    rows, columns = blocks(model.counts[up], 24), blocks(model.counts[across], 64)
    shadows = [{(cell[up], cell[across]) for cell in region} for region in regions]

    def symbol(row, column):
        block = set(itertools.product(row, column))
        numbers = [number for number, shadow in enumerate(shadows, 1) if shadow & block]
        if len(numbers) == 1 and len(regions[numbers[0] - 1]) < min_cells:
            return "#"
        return "*" if len(numbers) > 1 else ".123456789#"[min(sum(numbers), 10)]

    top = plain(model.edges[up][-1])
    labels = [plain(model.edges[up][row.start]) for row in rows]
    margin = max(map(len, [top, *labels]))
    ends = [model.edges[across][column.start] for column in columns] + [model.edges[across][-1]]
    sizes = [end - start for start, end in zip(ends, ends[1:])]
    widths = [math.ceil(64 // len(columns) * size / sizes[0]) for size in sizes]
    border = f"+{'-' * sum(widths)}+"
    lines.expect("", f"Joint {up + 1} (up) against joint {across + 1} (across)")
    lines.expect(f"{top:>{margin}} {border}")
    for row, label in reversed(list(zip(rows, labels))):
        symbols = "".join(symbol(row, column) * width for column, width in zip(columns, widths))
        lines.expect(f"{label:>{margin}} |{symbols}|")

    left, right = plain(model.edges[across][0]), plain(model.edges[across][-1])
    lines.expect(f"{'':{margin}} {border}")
    lines.expect(f"{'':{margin}} {left}{right:>{len(border) - len(left)}}")
    lines.expect(". clear   1-9 that region   # a later region   * several regions")


def check_report(lines, model, regions, min_cells, brief, across, up):
    check_heading(lines, model)
    cells = counted(len(model.singular), "singular cell")
    total = f"{cells} in {counted(len(regions), 'region')}"
    lines.expect(f"Found {total if regions else 'no singular cells'}.")
    if specks := sum(len(region) < min_cells for region in regions):
        lines.expect(f"Left out {counted(specks, 'region')} with fewer than {min_cells:,} cells.")
    for number, region in enumerate(regions, 1):
        if len(region) >= min_cells:
            check_summary(lines, model, number, region)
            if not brief:
                check_cells(lines, model, region)
    check_picture(lines, model, regions, min_cells, across - 1, up - 1)
    assert list(lines.rest) == [""], "the report goes on after the picture"


def check(joints, steps, threshold=None, picture=None, brief=False, orientation=False, holds={}):
    """Checks the whole report, with and without --min-cells, and returns its number of regions."""
    with open("arm.json", "w") as file:
        json.dump({"joints": joints}, file)

    options = ["--step", ",".join(map(str, steps))]
    options += ["--threshold", str(threshold)] if threshold else []
    options += ["--picture", *map(str, picture)] if picture else []
    options += ["--brief"] if brief else []
    options += ["--orientation"] if orientation else []
    options += ["--hold", ",".join(f"{n}={angle}" for n, angle in holds.items())] if holds else []

    model = Model(joints, steps, threshold, orientation, holds)
    regions = model.regions()
    swept = [number for number in range(1, len(joints) + 1) if number not in holds]
    across, up = picture or (swept if len(swept) == 2 else [n for n in swept if n > 1][:2])

    # These put --min-cells at the middle region's size, and just above it.
    middle = len(regions[len(regions) // 2]) if regions else 1
    for min_cells in None, middle, middle + 1:
        given = options + (["--min-cells", str(min_cells)] if min_cells else [])
        report = subprocess.check_output([os.environ["PROGRAM"], "arm.json", *given], text=True)
        try:
            check_report(Lines(report), model, regions, min_cells or 1, brief, across, up)
        except Exception:
            print("with", json.dumps({"joints": joints}), *given)
            raise
    return len(regions)


def joint(length, low, high, twist=0, offset=0, angle_offset=0):
    return dict(
        length=length, min=low, max=high, twist=twist, offset=offset, angle_offset=angle_offset
    )


def check_chosen_arms():
    # Each side of the picture has several cells to a block, and the grid has several slices.
    elbow = [joint(0, -160, 160, 90, 0.67), joint(0.43, -45, 110), joint(0.35, -135, 135)]
    assert check(elbow, [70, 1.25, 3.5], threshold=0.002) == 2

    # Seen along the elbow, the two regions lie behind one another.
    assert check(elbow, [7, 5, 10], picture=(2, 1), brief=True) == 2

    # There are more regions than digits, and several have one size.
    assert check([joint(400, -0.5, 0.25), joint(300, -1000, 1100.5)], [0.5, 12.25]) == 12

    assert check([joint(1, 0, 90), joint(1, -90, 90)], [360, 360]) == 1
    assert check([joint(1, 0, 90), joint(1, 10, 90)], [0.05, 360]) == 0


def check_random_arm(rng, orientation=False, may_hold=False):
    count = rng.choice([3, 3, 4, 6, 6, 6, 7, 8] if orientation else [2, 2, 2, 3, 3, 3, 3, 4, 5, 8])
    twists = rng.choice([[0, 180], [0, 90, -90, 37.5], [90, -90]])
    if orientation and count < 6:
        twists = [0, 180]
    joints, steps = [], []
    for _ in range(count):
        low, width = round(rng.uniform(-200, 50), rng.randrange(3)) + 0.0, rng.randrange(90, 600)
        length, offset = round(rng.uniform(0.1, 2), 2), round(rng.uniform(-1, 1), 2)
        high = round(low + width, 2)
        joints.append(joint(length, low, high, rng.choice(twists), offset, rng.randrange(-90, 90)))
        cells = rng.uniform(0.5, {2: 100, 3: 30, 4: 8, 5: 5, 6: 3, 7: 2, 8: 1.7}[count])
        steps.append(round(width / cells, rng.choice([1, 2, 6])))

    holds = {}
    if may_hold and count > 2:
        for number in rng.sample(range(1, count + 1), rng.randint(1, count - 2)):
            low, high = joints[number - 1]["min"], joints[number - 1]["max"]
            inside = round(rng.uniform(low + 1, high - 1), rng.choice([0, 1, 6])) + 0.0
            holds[number] = rng.choice([low, high, inside, inside])

    # This threshold marks about a tenth of the corners. With joints held, it may equal many of them.
    arm = Arm(joints, orientation)
    poses = [[holds.get(n, rng.uniform(0, 360)) for n in range(1, count + 1)] for _ in range(10)]
    sample = [abs(arm.determinant(pose)) for pose in poses]
    threshold = None if rng.random() < 0.3 else max(min(sample), arm.scale * 1e-6)
    picture = rng.choice([None, rng.sample([n for n in range(1, count + 1) if n not in holds], 2)])
    return check(joints, steps, threshold, picture, rng.random() < 0.2, orientation, holds)


def check_round_arm(rng):
    """Round lengths and angles give many ties, exact zeros and determinants at the threshold."""
    orientation = rng.random() < 0.3
    count = 6 if orientation else rng.choice([2, 2, 3, 3, 4])
    unit, step = rng.choice([0.001, 0.1, 100]), rng.choice([30, 60, 20])
    joints = []
    for _ in range(count):
        low = 10 * rng.randrange(-18, 18)
        high = low + step * rng.randint(1, {2: 12, 3: 6, 4: 3, 6: 2}[count])
        length, offset = rng.randint(1, 4) * unit, rng.choice([0, 0, unit])
        joints.append(joint(length, low, high, rng.choice([0, 90, -90, 180]), offset))

    values = Model(joints, [step] * count, None, orientation, {}).values.values()
    threshold = rng.choice([None, 1e-30, abs(rng.choice([*values]))])
    return check(joints, [step] * count, threshold, orientation=orientation)


check_chosen_arms()
region_counts = [check_random_arm(random.Random(seed)) for seed in range(40)]
assert sum(count > 1 for count in region_counts) >= 10, "too few arms have several regions"
region_counts = [check_random_arm(random.Random(seed), orientation=True) for seed in range(40, 70)]
assert sum(count > 0 for count in region_counts) >= 20, "too few arms have a region"
region_counts = [
    check_random_arm(random.Random(seed), orientation=seed % 2 == 0, may_hold=True)
    for seed in range(70, 120)
]
assert sum(count > 0 for count in region_counts) >= 25, "too few arms have a region"
region_counts = [check_round_arm(random.Random(seed)) for seed in range(120, 180)]
assert sum(count > 0 for count in region_counts) >= 30, "too few arms have a region"
