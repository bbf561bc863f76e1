#!/usr/bin/env python3
"""The riders wait while a plan is made, so a search that finds nothing has to give up in time."""
import os
import random
import resource
import subprocess

# Each of these plans takes a second or two. The rest is for a slower machine.
CPU_SECONDS = 12


def grid(name, side, minutes):
    """Map lines for a square of lanes, and the lanes' names."""
    lines, lanes = [], []
    for x in range(side):
        for y in range(side):
            lane = f"{name}{x}.{y}"
            lanes.append(lane)
            lines.append(f"lane {lane} {minutes}")
            if x > 0:
                lines.append(f"gate west{lane} {lane} {name}{x - 1}.{y}")
            if y > 0:
                lines.append(f"gate north{lane} {lane} {name}{x}.{y - 1}")
    return lines, lanes


def pasture(name, lane, minutes):
    return [f"pasture {name} water {minutes}", f"gate to{name} {name} {lane}"]


def plan_within(seconds, title, lines):
    with open("map", "w") as map_file:
        map_file.write("\n".join(["dark 20:00", "rider Ana", "rider Beto"] + lines))
    result = subprocess.run(
        [os.environ["PROGRAM"], "plan", "map", "--start", "07:00"],
        capture_output=True, text=True,
        preexec_fn=lambda: resource.setrlimit(resource.RLIMIT_CPU, (seconds, seconds)),
    )
    assert result.returncode >= 0, f"{title}: no plan after {seconds} seconds"
    return result


def expect_quick_plan(title, lines):
    result = plan_within(CPU_SECONDS, title, lines)
    assert result.returncode == 1 and "no way to" in result.stdout, (title, result)


def swap_with_no_spare():
    """Two herds can't swap among many lanes, and the only spare is across the river."""
    lines, lanes = grid("L", 7, 5)
    for n, lane in enumerate(lanes[::3]):
        lines += pasture(f"P{n}", lane, 10)
    lines += [f"herd H{n} 100 P{n} P{1 - n if n < 2 else n}" for n in range(len(lanes[::3]))]
    lines.append("lane Across 10")
    for n in range(7):
        lines += pasture(f"Q{n}", "Across", 7 + n)
    return lines + [f"herd G{n} 100 Q{n} Q{n}" for n in range(5)]


def hopeless_farm(rng):
    """Two herds that can never pass each other, so every search runs to its end on the other land."""
    lines = ["pasture X water 5", "pasture Y water 5", "gate XY X Y"]
    lines += ["herd XY 100 X Y", "herd YX 100 Y X"]
    for part, sides, spares in (("A", [3, 5, 7, 9], [0, 0, 1]), ("B", [1, 2, 3], [1, 2, 10])):
        land, lanes = grid(part, rng.choice(sides), rng.randint(2, 8))
        herds = rng.choice([4, 8, 30])
        for n in range(herds + rng.choice(spares)):
            land += pasture(f"P{part}{n}", rng.choice(lanes), rng.randint(3, 15))
        lines += land + [f"herd {part}{n} 100 P{part}{n} P{part}{n}" for n in range(herds)]
    return lines


def drought(rng):
    """Every herd starts dry, half of them can't get home, and some water is out of their reach."""
    lines, lanes = grid("L", 10, 20)
    for n in range(60):
        for name, ground in ((f"P{n}", "dry"), (f"Q{n}", rng.choice(["water", "dry"]))):
            lines += [f"pasture {name} {ground} 5", f"gate to{name} {name} {rng.choice(lanes)}"]
        lines.append(f"herd H{n} 100 P{n} Q{n}")
    for n in range(20):
        lines += pasture(f"S{n}", rng.choice(lanes), 5)
    return lines + ["pasture Island water 5"] + [f"rider R{n}" for n in range(18)]


def row_of_swaps(count):
    """On each lane an outer and an inner herd swap, which takes two spares and a rider's two hours."""
    lines = []
    for n in range(count):
        lines += [f"lane L{n} 5"] + ([f"gate toL{n} L{n} L{n - 1}"] if n > 0 else [])
        for name in (f"S{n}", f"T{n}", f"Outer{n}"):
            lines += pasture(name, f"L{n}", 10)
        lines += pasture(f"Inner{n}", f"Outer{n}", 10)
        lines += [f"herd A{n} 100 Outer{n} Inner{n}", f"herd B{n} 100 Inner{n} Outer{n}"]
    return lines


# This one takes about six seconds. Ten riders need three rounds, if none of them is ever idle.
swaps = plan_within(4 * CPU_SECONDS, "30 swaps", row_of_swaps(30) + [f"rider R{n}" for n in range(8)])
assert swaps.returncode == 0, swaps
assert max(row.split()[1] for row in swaps.stdout.splitlines()[1:]) == "13:00", swaps.stdout

expect_quick_plan("a swap with no spare", swap_with_no_spare())
for seed in range(16):
    expect_quick_plan(f"seed {seed}", hopeless_farm(random.Random(seed)))
for seed in range(4):
    expect_quick_plan(f"drought {seed}", drought(random.Random(seed)))
