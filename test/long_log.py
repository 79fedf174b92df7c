#!/usr/bin/env python3
"""With thousands of entries in the log, the sheets of a long tunnel take seconds."""
import random
import resource
from math import ceil, cos, radians, sin

from sites import ORIGIN, describe, sheets_within

LENGTH, ENTRIES = 57_000, 5_000

# No site needs much over a quarter of this processor time.
MOST_SECONDS = 45


def dot(a, b):
    return sum(x * y for x, y in zip(a, b))


def moved(place, way, distance):
    return [x + y * distance for x, y in zip(place, way)]


class Mountain:
    """Lies as it's described, around a level route that runs north from the origin."""

    def __init__(self, length=LENGTH):
        self.length = length
        self.faults, self.layers, self.planes = [], [], []

    def restored(self, place, faults):
        """Undoes the youngest faults. Also says how near the place is to one of them."""
        nearest = LENGTH
        for _, normal, level, movement in self.planes[:faults]:
            height = dot(normal, place) - level
            nearest = min(nearest, abs(height))
            if height > 0:
                place = moved(place, movement, -1)
        return place, nearest

    def plane(self, name, chainage, dip, direction, tilt, throw=0):
        steep, toward = radians(dip), radians(direction)
        normal = [sin(steep) * sin(toward), sin(steep) * cos(toward), cos(steep)]
        down = [cos(steep) * sin(toward), cos(steep) * cos(toward), -sin(steep)]
        origin, _ = self.restored([0, chainage, 0], len(self.faults))
        self.planes.append((name, normal, dot(normal, origin), moved([0, 0, 0], down, throw)))
        return {"chainage": chainage, "dip": dip, "dip_direction": direction,
                "uncertainty": 15, "angle_uncertainty": tilt}

    def add_fault(self, chainage, dip, direction, tilt, throw):
        name = f"F{len(self.faults)}"
        self.faults.append({
            "name": name, "plane": self.plane(name, chainage, dip, direction, tilt, throw),
            "slip": {"distance": abs(throw), "rake": -90 if throw > 0 else 90, "uncertainty": 2},
            "zone": {"rock": "Rock 11", "width": 6, "uncertainty": 3}})

    def add_layer(self, chainage, dip, direction, tilt):
        name = f"L{len(self.layers)}"
        self.layers.append({"name": name, "rock": f"Rock {len(self.layers) % 11}",
                            "base": self.plane(f"Base of {name}", chainage, dip, direction, tilt)})

    def find(self, number, chainage, draw):
        """A find of a plane straight above or below the axis, or none if it's across a fault."""
        name, normal, level, _ = self.planes[number]
        younger = min(number, len(self.faults))
        up = (level - dot(normal, self.restored([0, chainage, 0], younger)[0])) / normal[2]
        up += draw.uniform(-0.4, 0.4)
        place, nearest = self.restored([0, chainage, up], younger)
        if abs(dot(normal, place) - level) < 0.5 and nearest > 1:
            return {"boundary": name, "uncertainty": 0.5, "chainage": chainage, "up": up}

    def description(self, log):
        return describe("Base tunnel", diameter=9.5, start=ORIGIN,
                        legs=[{"kind": "straight", "length": self.length}],
                        layers=self.layers, faults=self.faults, log=log)


def crossed_by_faults(draw, tilt):
    mountain = Mountain()
    for n in range(60):
        mountain.add_fault(513.5 + 940 * n, 70 + n % 15, draw.uniform(150, 210), tilt,
                           40 - 80 * (n % 2))
    return mountain


def logged_site(mountain, tilt, has_flat_base, draw):
    """A flat base follows the tunnel, and gets all the finds. Or else each plane gets its share."""
    for n in range(149):
        mountain.add_layer(200 + 375 * n, 0 if has_flat_base and n == 0 else 60 + n % 20, 190, tilt)
    planes = [fault["plane"] for fault in mountain.faults] + [l["base"] for l in mountain.layers]
    log = []
    while len(log) < ENTRIES:
        if has_flat_base:
            entry = mountain.find(len(mountain.faults), draw.uniform(0, LENGTH), draw)
        else:
            number = draw.randrange(len(planes))
            entry = mountain.find(number, planes[number]["chainage"] + draw.uniform(-9, 9), draw)
        if entry:
            log.append({"name": f"E{len(log)}", **entry})
    return mountain.description(log)


def site_in_doubt(draw, length, faults, tilt, finds):
    """Faults strike in any direction, so each find of a flat base may be on either side of many."""
    mountain, step, log = Mountain(length), length // faults, []
    for n in range(faults):
        mountain.add_fault(182 % step + step * n, 70 + n % 15, draw.uniform(0, 360), tilt,
                           40 - 80 * (n % 2))
    for n in range(faults):
        mountain.add_layer(177 % step + step * n, 60 + n % 20 if n else 0, 190, tilt)
    while len(log) < finds:
        if entry := mountain.find(faults, draw.uniform(0, length), draw):
            log.append({"name": f"E{len(log)}", **entry})
    return mountain.description(log)


def check_log(label, site, seconds=MOST_SECONDS, options=()):
    run = sheets_within(seconds, label, site, options)
    unconfirmed = sum(entry.get("confirmed") is False for entry in site["log"])
    assert run.stdout.count(">unconfirmed<") == unconfirmed
    assert run.stdout.count(">agrees<") == len(site["log"]) - unconfirmed
    return run.stdout


draw = random.Random(1)
check_log("finds of every plane", logged_site(crossed_by_faults(draw, 1), 1, False, draw))
for tilt in (0, 1):
    check_log("finds of one base", logged_site(crossed_by_faults(draw, tilt), tilt, True, draw))

# The tunnel follows a fault, so every find may be on either side of it.
site = logged_site(Mountain(), 0, True, draw)
site["faults"] = [{"name": "F", "slip": {"distance": 40, "rake": -90, "uncertainty": 2},
                   "plane": {"point": {"east": 3, "north": 0, "elevation": 0},
                             "dip": 90, "dip_direction": 90, "uncertainty": 10}}]
check_log("finds in doubt", site)

site["log"] = [{"name": f"E{n}", "rock": "Rock 0", "chainage": n * 11.4} for n in range(ENTRIES)]
check_log("rocks", site)

site = logged_site(crossed_by_faults(draw, 1), 1, False, draw)
for entry in site["log"][::2]:
    entry["confirmed"] = False
with_all = check_log("unconfirmed finds", site)
site["log"] = site["log"][1::2]
plain = check_log("just the confirmed ones", site)
assert with_all.split("<h2>Log<")[0] == plain.split("<h2>Log<")[0]

# A shift's sheets get 30 seconds on four cores.
check_log("a shift among faults in doubt", site_in_doubt(random.Random(1), 10_000, 30, 10, 2_000),
          seconds=4 * 30, options=["--from", "5000", "--to", "5050"])


def seconds_for(label, site, seconds):
    before = resource.getrusage(resource.RUSAGE_CHILDREN).ru_utime
    check_log(label, site, seconds, options=["--to", "50"])
    return resource.getrusage(resource.RUSAGE_CHILDREN).ru_utime - before


# However many faults are in doubt, a log makes the sheets only a few times slower.
for seed in range(6):
    draw = random.Random(seed)
    shape = {"faults": draw.randint(8, 25), "tilt": draw.randint(4, 15),
             "finds": draw.randint(300, 1_500)}
    site = site_in_doubt(draw, 1_000, **shape)
    unlogged = seconds_for(f"no log, {shape}", {**site, "log": []}, MOST_SECONDS)
    seconds_for(f"a log, {shape}", site, 2 + ceil(4 * unlogged))
