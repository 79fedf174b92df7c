#!/usr/bin/env python3
"""The sheets take seconds, even where many faults are in doubt at once."""
import random

from sites import ON_NATIONAL_GRID, describe, sheets_within

# No site needs much over a quarter of this processor time.
MOST_SECONDS = 30


def any_site(seed, length, layers, faults, shift, tilt, slip):
    """Faults strike in any direction. The last three numbers are uncertainties."""
    draw = random.Random(seed)

    def plane(chainage, dip, dip_direction):
        return {"chainage": chainage, "dip": dip, "dip_direction": dip_direction % 360,
                "uncertainty": shift, "angle_uncertainty": tilt}

    def layer(number):
        chainage = (number + 0.5) * length / layers
        return {"rock": f"Rock {number % 11}",
                "base": plane(chainage, draw.uniform(35, 50), draw.uniform(-20, 20))}

    def fault(number):
        return {"name": f"F{number}",
                "plane": plane(draw.uniform(0, length), draw.uniform(50, 88), draw.uniform(0, 360)),
                "slip": {"distance": draw.uniform(5, 60), "rake": draw.uniform(-180, 180),
                         "uncertainty": slip},
                "zone": {"rock": "Rock 11", "width": 4, "uncertainty": 2}}

    return describe(
        "Faulted ground", diameter=10, start=ON_NATIONAL_GRID,
        legs=[{"kind": "straight", "length": length, "grade": 0.5}],
        layers=[layer(number) for number in range(layers)],
        faults=[fault(number) for number in range(faults)])


def check_site(**shape):
    run = sheets_within(MOST_SECONDS, shape, any_site(**shape))
    assert "either side" in run.stderr and run.stdout.rstrip().endswith("</html>")


check_site(seed=4, length=10_000, layers=30, faults=30, shift=20, tilt=5, slip=5)

# Each kind of uncertainty can put a swarm of faults in doubt, for every point and every meter.
for seed, (shift, tilt, slip) in enumerate([(40, 0, 0), (0, 15, 0), (1, 0, 30), (20, 10, 5)]):
    check_site(seed=seed, length=250, layers=10, faults=20, shift=shift, tilt=tilt, slip=slip)
