#!/usr/bin/env python3
"""Runs a day on a far larger farm than any real one, and plays its riders through a pipe."""
import os
import random
import re
import subprocess
import time

SIDE, HERDS, RIDERS = 15, 120, 30
rng = random.Random(1)

# A grid of lanes, each with two pastures. Every destination is occupied at first.
lines = ["dark 23:00"] + [f"rider R{n}" for n in range(RIDERS)]
pastures = []
for x in range(SIDE):
    for y in range(SIDE):
        lines.append(f"lane L{x}.{y} {rng.randint(1, 4)}")
        for pasture in (f"P{x}.{y}", f"Q{x}.{y}"):
            pastures.append(pasture)
            lines += [f"pasture {pasture} water 2", f"gate to{pasture} L{x}.{y} {pasture}"]
        if x > 0:
            lines.append(f"gate west{x}.{y} L{x}.{y} L{x - 1}.{y}")
        if y > 0:
            lines.append(f"gate north{x}.{y} L{x}.{y} L{x}.{y - 1}")

starts = rng.sample(pastures, HERDS)
destinations = {f"H{n}": starts[n - n % 3 + (n + 1) % 3] for n in range(HERDS)}
positions = {f"H{n}": start for n, start in enumerate(starts)}
lines += [f"herd {herd} 100 {positions[herd]} {destinations[herd]}" for herd in positions]
with open("map", "w") as map_file:
    map_file.write("\n".join(lines))

# In this time zone it's between 01:00 and 02:00 now.
env = dict(os.environ, TZ=f"FARM{time.gmtime().tm_hour - 1}")
program = subprocess.Popen(
    [os.environ["PROGRAM"], "run", "map", "day"],
    stdin=subprocess.PIPE, stdout=subprocess.PIPE, text=True, bufsize=1, env=env,
)

unconfirmed, most_at_once = {}, 0
for line in program.stdout:
    if order := re.search(r"move (\d+): take (\w+), 100 head, (.*)\. About", line):
        number, herd = order[1], order[2]
        route = [word for word in order[3].split() if not word.startswith("[")]
        taken = {pasture for other, pasture in positions.items() if other != herd}
        taken.update(place for _, places in unconfirmed.values() for place in places)
        assert route[0] == positions[herd] and taken.isdisjoint(route), line
        unconfirmed[number] = (herd, route)
        most_at_once = max(most_at_once, len(unconfirmed))
        program.stdin.write(f"{number} {herd} {route[0]} 99\n")  # This is only news.
        program.stdin.write(f"{number} {herd} {route[1]}\n")  # So is this, from a lane.
        program.stdin.write(f"{number} {herd} {route[-1]} 100\n")
    elif answer := re.search(r"move (\d+): copied", line):
        herd, route = unconfirmed.pop(answer[1])
        positions[herd] = route[-1]
    assert "Say again" not in line and "doesn't fit" not in line, line

assert program.wait() == 0
assert positions == destinations
assert most_at_once >= 10, most_at_once
